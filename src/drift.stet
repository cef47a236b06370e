// Rounding errors add up along a run of fixed sizes, so that the last of many equal rows can be
// several pixels from its exact place. What lies in and around the run has to move with it.
import graph { UnionFind }

import ./solver { Solver, Span }
import ./subpixels { per_pixel }

// Edges at fixed distances from each other, in order. `drift` is how far their errors differ, in
// subpixels.
pub data Run { edges: List<Size>, drift: Int }

// Returns the runs that drift by more than a pixel, starting with the worst. A run with no carrier
// is only strokes, which have nothing inside them, so it needn't disturb any other edge.
pub fn drifting_runs(solver: Solver, exact: [Int], carriers: Set<Span>) -> List<Run> {
  var sets = UnionFind()
  for span in solver.fixed_spans() { _ = sets.union(span.start, span.end) }

  starts = Set.of(carriers.map(span => span.start))
  labels = sets.labels(exact.size)
  var runs = List<Run>()
  for _, edges in List.filled_by(exact.size, edge => Size(edge)).group_by(edge => labels[edge]) {
    if not edges.any(edge => starts.has(edge)) { continue }
    errors = edges.map(edge => solver.pixels[edge] * per_pixel - exact[edge]).sorted()
    drift = errors[errors.size - 1] - errors[0]
    if drift > per_pixel { runs.push(Run { edges, drift }) }
  }

  runs.sort_by_int(run => -run.drift)
  runs
}

// Returns targets for an axis that's open at its far end. After the pinned start, each run begins
// where it should and passes its drift on to all that follows, so no gap has to take any of it.
// Only the outermost carriers count, since drift that's inside another one ends there.
pub fn drift_onward(solver: Solver, exact: [Int], carriers: Set<Span>, start: Size) -> List<Int> {
  outermost = layers(carriers).first() else return copy exact
  ends = Set.of(outermost.flat_map(span => [span.start, span.end]))

  // For each of those edges that's in a run, the one before it.
  var previous = Map<Size, Size>()
  for run in drifting_runs(solver, exact, carriers) {
    edges = run.edges.filter(edge => edge >= start and ends.has(edge))
    for at in 1..edges.size { previous[edges[at]] = edges[at - 1] }
  }

  var targets = copy exact, shift = 0
  for edge in start..exact.size {
    if previous.get(edge) is some(earlier) {
      distance = (solver.pixels[edge] - solver.pixels[earlier]) * per_pixel
      shift = targets[earlier] + distance - exact[edge]
    }

    targets[edge] += shift
  }

  targets
}

// Groups spans by how deeply they lie inside the others, outermost first.
pub fn layers(spans: Set<Span>) -> List<List<Span>> {
  var found = List<List<Span>>()
  for span in spans.keys().sorted_by(span => (span.start, -span.end)) {
    // Within a layer, the last span reaches furthest.
    depth = found.partition_point(layer => layer[layer.size - 1].end >= span.end)
    if depth == found.size { found.push([]) }
    found[depth].push(span)
  }

  found
}

// Moves each edge by its shift if it has one, and at least one edge has to. The gaps between two of
// those share the difference by the squares of their sizes, so that wide open spaces take most of
// it and small items keep their shape.
pub fn carry_along(exact: [Int], shifts: [Int?]) -> List<Int> {
  var anchors = List<Anchor>()
  for edge, shift in shifts {
    if shift is some(distance) { anchors.push(Anchor { edge, shift: distance }) }
  }

  // The total weight of the gaps before each edge.
  var weights = List.filled(exact.size, i128(0))
  for edge in 1..exact.size {
    gap = i128(exact[edge] - exact[edge - 1])
    weights[edge] = weights[edge - 1] + gap * gap
  }

  List.filled_by(exact.size, edge => {
    next = anchors.partition_point(anchor => anchor.edge < edge)
    (before, after) = (anchors[max(next - 1, 0)], anchors[min(next, anchors.size - 1)])
    total = weights[after.edge] - weights[before.edge]
    if total == 0 { return exact[edge] + after.shift }

    part = weights[edge] - weights[before.edge]
    share = i128(after.shift - before.shift).mul_div(part, total, :half_even)
      else panic("a share is no larger than the whole")

    exact[edge] + before.shift + Int(share)
  })
}

type Anchor { edge: Size, shift: Int }
