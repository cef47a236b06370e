import random { Rng }

const pixel_count = 7

// Every way to put the edges in order inside their windows.
fn arrangements(windows: [Window]) -> List<List<Int>> {
  var found: List<List<Int>> = [[]]
  for window in windows {
    var longer = List<List<Int>>()
    for start in found {
      for pixel in window.low..=window.high {
        if start.all(earlier => earlier <= pixel) { longer.push(start + [pixel]) }
      }
    }

    found = longer
  }

  found
}

fn meets(pixels: [Int], wanted: [Demand]) -> Bool {
  wanted.all(demand => {
    size = pixels[demand.span.end] - pixels[demand.span.start]
    match demand.fit {
      :at_least => size >= demand.size
      :at_most => size <= demand.size
      :exactly => size == demand.size
    }
  })
}

fn random_solver(edit rng: Rng) -> Solver {
  pixels = List.filled_by(2 + rng.below(4), _ => Int(rng.below(pixel_count))).sorted()
  windows = pixels.map(pixel => Window {
    low: max(pixel - rng.below(pixel_count), 0),
    high: min(pixel + rng.below(pixel_count), pixel_count - 1),
  })

  Solver(pixels, windows)
}

fn random_demands(edit rng: Rng, edge_count: Size) -> List<Demand> {
  List.filled_by(1 + rng.below(3), _ => {
    (a, b) = (rng.below(edge_count), rng.below(edge_count))
    fit = Fit.all[rng.below(3)]
    Demand { span: Span { start: min(a, b), end: max(a, b) }, fit, size: rng.below(4) }
  })
}

test "demands are granted exactly when some arrangement meets them" (seed: u64) {
  var rng = random.new(seed)
  var solver = random_solver(edit rng)
  var possible = arrangements(solver.windows)
  for _ in 0..12 {
    wanted = random_demands(edit rng, solver.pixels.size)
    before = copy solver.pixels
    is_granted = solver.grant(wanted) is none
    expect is_granted == possible.any(pixels => meets(pixels, wanted))

    if is_granted and rng.below(3) > 0 {
      possible.retain(pixels => meets(pixels, wanted))
    } else {
      if is_granted { solver.undo() }
      expect solver.pixels == before
    }

    expect possible.has(solver.pixels)
  }
}

fn expect_rules_out(conflict: Conflict, wanted: [Demand], possible: [List<Int>]) {
  expect conflict.excess > 0
  for change in -4..=4 {
    if conflict.excess + change * conflict.chain.growth <= 0 { continue }
    changed = wanted.map(demand => Demand { ..demand, size: demand.size + change })
    expect not possible.any(pixels => meets(pixels, changed))
  }
}

test "a conflict rules out every change of size that leaves it an excess" (seed: u64) {
  var rng = random.new(seed)
  var solver = random_solver(edit rng)
  var possible = arrangements(solver.windows)
  for _ in 0..12 {
    wanted = random_demands(edit rng, solver.pixels.size)
    conflict = solver.grant(wanted) else {
      possible.retain(pixels => meets(pixels, wanted))
      continue
    }

    expect_rules_out(conflict, wanted, possible)
  }
}

test "a sweep makes way for demands that can be met, and explains those that can't" (seed: u64) {
  var rng = random.new(seed)
  var solver = random_solver(edit rng)
  var possible = arrangements(solver.windows)
  for _ in 0..12 {
    wanted = random_demands(edit rng, solver.pixels.size)
    before = copy solver.pixels

    // This starts a grant, as a sweep is always part of one.
    expect solver.grant([]) is none
    if solver.make_way(wanted) is some(conflict) {
      expect_rules_out(conflict, wanted, possible)
    } else {
      expect possible.has(solver.pixels)
      expect meets(solver.pixels, wanted) == possible.any(pixels => meets(pixels, wanted))
    }

    solver.undo()
    expect solver.pixels == before
    if solver.grant(wanted) is none { possible.retain(pixels => meets(pixels, wanted)) }
  }
}

test "a chase finds room for demands exactly when there is some" (seed: u64) {
  var rng = random.new(seed)
  var solver = random_solver(edit rng)
  var possible = arrangements(solver.windows)
  for _ in 0..12 {
    wanted = random_demands(edit rng, solver.pixels.size)

    // This starts a grant, as a chase is always part of one.
    expect solver.grant([]) is none
    match solver.chase(
      solver.links + wanted.flat_map(demand => demand.links(solver.latest_grant))
    ) {
      :solved(pixels) => expect possible.has(pixels) and meets(pixels, wanted)
      :refused(conflict) => expect_rules_out(conflict, wanted, possible)
    }

    if solver.grant(wanted) is none { possible.retain(pixels => meets(pixels, wanted)) }
  }
}

test "what's foreseen to be refused has no room, even after grants have been revoked" (seed: u64) {
  var rng = random.new(seed)
  var solver = random_solver(edit rng)
  var granted = Map<Grant, List<Demand>>()
  all = arrangements(solver.windows)
  for _ in 0..20 {
    if rng.below(4) == 0 and rng.choice(granted.keys()) is some(grant) {
      solver.revoke(grant)
      _ = granted.swap_remove(grant)
    }

    if rng.below(4) == 0 { solver.probe.blocks = solver.blocks() }
    wanted = random_demands(edit rng, solver.pixels.size)
    if solver.find_conflict(wanted) is some(conflict) {
      // The grants up to the one that it blames are enough to rule the demands out.
      possible = all.filter(pixels => {
        granted.all((grant, earlier) => grant > conflict.chain.blocker or meets(pixels, earlier))
      })

      expect_rules_out(conflict, wanted, possible)
    } else if solver.grant(wanted) is none {
      granted[solver.latest_grant] = wanted
    }
  }
}

test "a conflict names the grant that's in the way, and revoking that makes room" {
  var solver = Solver([0, 2, 4, 6], [0, 2, 4, 6].map(_ => Window { low: 0, high: 6 }))
  expect solver.grant(demands([Span { start: 0, end: 1 }], :exactly, 4)) is none
  in_the_way = solver.latest_grant
  expect solver.grant(demands([Span { start: 2, end: 3 }], :at_most, 5)) is none

  wanted = demands([Span { start: 1, end: 2 }], :exactly, 3)
  expect solver.grant(wanted)?.chain.blocker == in_the_way
  solver.revoke(in_the_way)
  expect solver.grant(wanted) is none
}

fn largest_error(pixels: [Int], targets: [Int]) -> Int {
  errors = List.filled_by(pixels.size, edge => (pixels[edge] * per_pixel - targets[edge]).abs())
  errors.max() else panic("there are edges")
}

test "settling picks a solution that's within half a pixel of the best" (seed: u64) {
  var rng = random.new(seed)
  var solver = random_solver(edit rng)
  var possible = arrangements(solver.windows)
  targets = solver.pixels.map(pixel => pixel * per_pixel + rng.below(per_pixel) - per_pixel / 2)
  for _ in 0..6 {
    wanted = random_demands(edit rng, solver.pixels.size)
    if solver.grant(wanted) is none { possible.retain(pixels => meets(pixels, wanted)) }

    solver.settle(targets)
    expect possible.has(solver.pixels)
    error = largest_error(solver.pixels, targets)
    expect possible.all(pixels => error <= largest_error(pixels, targets) + per_pixel / 2)

    nearest = targets.map(subpixels.nearest)
    if possible.has(nearest) { expect solver.pixels == nearest }
  }
}

test "nudging grants each demand that needs no edge to move over a pixel" (seed: u64) {
  var rng = random.new(seed)
  var solver = random_solver(edit rng)
  (before, windows) = (copy solver.pixels, copy solver.windows)
  var possible = arrangements(windows)
  possible.retain(pixels => largest_error(pixels, before.map(at => at * per_pixel)) <= per_pixel)

  // There are enough of these for the windows to be tightened along the way.
  wanted = List.filled_by(30, _ => random_demands(edit rng, before.size)).flat_map(few => few)
  for demand in wanted {
    if possible.any(pixels => meets(pixels, [demand])) {
      possible.retain(pixels => meets(pixels, [demand]))
    }
  }

  solver.grant_by_nudging(wanted)
  expect possible.has(solver.pixels) and solver.windows == windows
}

test "what was foreseen is forgotten when the grant in the way is taken back" {
  var solver =
    Solver([0, 2, 6], [(0, 0), (0, 6), (6, 6)].map(((low, high)) => Window { low, high }))
  wanted = demands([Span { start: 1, end: 2 }], :exactly, 3)
  expect solver.grant(demands([Span { start: 0, end: 1 }], :at_least, 4)) is none
  expect solver.find_conflict(wanted)?.chain.blocker == solver.latest_grant

  if each(true, false) { solver.revoke(solver.latest_grant) } else { solver.undo() }
  expect solver.find_conflict(wanted) is none
}
