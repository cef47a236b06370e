// Rounding errors add up along a run of fixed sizes, so that the last of many equal rows can be
// several pixels from its exact place. What lies in and around the run has to move with it. This
// works out the targets for the first three passes in placing.stet.
import graph { UnionFind }

import ./solver { Solver, Span }
import ./subpixels { per_pixel }

// Edges at fixed distances from each other, in order. `drift` is how far their errors differ, in
// subpixels.
pub data Run { edges: List<Size>, drift: Int }

// Returns the runs that drift by more than a pixel, starting with the worst. A run with no
// matching item is only strokes, which have nothing inside them, so it needn't disturb any other
// edge.
pub fn drifting_runs(solver: Solver, exact: [Int], matching: Set<Span>) -> List<Run> {
  var sets = UnionFind()
  for span in solver.fixed_spans() { _ = sets.union(span.start, span.end) }

  starts = Set.of(matching.map(span => span.start))
  labels = sets.labels(exact.size)
  var runs = List<Run>()
  for _, edges in List.filled_by(exact.size, edge => Size(edge)).group_by(edge => labels[edge]) {
    if not edges.any(edge => starts.has(edge)) { continue }
    errors = edges.map(edge => solver.pixels[edge] * per_pixel - exact[edge]).sorted()
    drift = errors[errors.size - 1] - errors[0]
    if drift > per_pixel { runs.push(Run { edges, drift }) }
  }

  runs.sort_by_int(run => -run.drift)
  runs
}

// Returns targets for a sheet's edges, so that all which follows the matching items takes on their
// drift. Only the outermost ones count, since drift that's inside another ends there.
pub fn drift_onward(solver: Solver, exact: [Int], matching: Set<Span>, start: Size) -> List<Int> {
  push_onward(solver, follow_runs(solver, exact, matching, start), outermost(matching), start)
}

// After the pinned start, each run begins where it should and passes its drift on, so no gap has to
// take any of it.
fn follow_runs(solver: Solver, exact: [Int], matching: Set<Span>, start: Size) -> List<Int> {
  ends = Set.of(edges_of(outermost(matching)))

  // For each of those edges that's in a run, the one before it.
  var previous = Map<Size, Size>()
  for run in drifting_runs(solver, exact, matching) {
    edges = run.edges.filter(edge => edge >= start and ends.has(edge))
    for at in 1..edges.size { previous[edges[at]] = edges[at - 1] }
  }

  var targets = copy exact, shift = 0
  for edge in start..exact.size {
    if previous.get(edge) is some(earlier) {
      distance = (solver.pixels[edge] - solver.pixels[earlier]) * per_pixel
      shift = targets[earlier] + distance - exact[edge]
    }

    targets[edge] += shift
  }

  targets
}

// Where the gaps between matching items are too small to take their error, each pushes the next
// further from its target. A space that would take over a pixel of that passes the whole pixels on
// instead.
fn push_onward(solver: Solver, targets: [Int], matching: [Span], start: Size) -> List<Int> {
  ends = Set.of(edges_of(matching).filter(edge => edge >= start))
  pushes = solver.pushes(targets, ends)
  if ends.all(edge => pushes[edge] <= per_pixel) { return copy targets }

  var after_spaces = Set<Size>()
  for at in 1..matching.size {
    if matching[at].start > matching[at - 1].end { after_spaces.add(matching[at].start) }
  }

  var pushed = copy targets, push = 0, passed_on = 0
  for edge in start..targets.size {
    if ends.has(edge) {
      taken = push - pushes[edge]
      if after_spaces.has(edge) and taken > per_pixel { passed_on += taken - taken % per_pixel }
      push = pushes[edge]
    }

    pushed[edge] += push + passed_on
  }

  pushed
}

pub fn edges_of(spans: [Span]) -> List<Size> { spans.flat_map(span => [span.start, span.end]) }

// Returns the spans that lie inside no other, in order.
pub fn outermost(spans: Set<Span>) -> List<Span> { layers(spans).first() else [] }

// Groups spans by how deeply they lie inside the others, outermost first.
pub fn layers(spans: Set<Span>) -> List<List<Span>> {
  var found = List<List<Span>>()
  for span in spans.keys().sorted_by(span => (span.start, -span.end)) {
    // Within a layer, the last span reaches furthest.
    depth = found.partition_point(layer => layer[layer.size - 1].end >= span.end)
    if depth == found.size { found.push([]) }
    found[depth].push(span)
  }

  found
}

// Moves each edge by its shift if it has one, and at least one edge has to. The gaps between two of
// those share the difference by the squares of their sizes, so that wide open spaces take most of
// it and small items keep their shape.
pub fn spread_shifts(exact: [Int], shifts: [Int?]) -> List<Int> {
  var anchors = List<Anchor>()
  for edge, shift in shifts {
    if shift is some(distance) { anchors.push(Anchor { edge, shift: distance }) }
  }

  // The total weight of the gaps before each edge.
  var weights = List.filled(exact.size, i128(0))
  for edge in 1..exact.size {
    gap = i128(exact[edge] - exact[edge - 1])
    weights[edge] = weights[edge - 1] + gap * gap
  }

  List.filled_by(exact.size, edge => {
    next = anchors.partition_point(anchor => anchor.edge < edge)
    (before, after) = (anchors[max(next - 1, 0)], anchors[min(next, anchors.size - 1)])
    total = weights[after.edge] - weights[before.edge]
    if total == 0 { return exact[edge] + after.shift }

    part = weights[edge] - weights[before.edge]
    share = i128(after.shift - before.shift).mul_div(part, total, :half_even)
      else panic("a share is no larger than the whole")

    exact[edge] + before.shift + Int(share)
  })
}

type Anchor { edge: Size, shift: Int }
