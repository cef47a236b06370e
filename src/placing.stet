// Places an axis's edges once its requests have been granted. A matching item is one that a request
// names, unless the request was left alone. Their errors add up, so they can end far from their
// exact places, and the other edges should follow them and not stay near their own.
//
// There are four passes, each for one rule:
// 1. `aim`: on a sheet, the far edge takes the drift. Elsewhere, edges aim for their exact places.
//    This is first, as it decides where the runs of matching items go.
// 2. `share_out_drift`: the largest spaces take most of the error. It holds the runs where they
//    are, and moves the other edges along with them.
// 3. `move_contents`: what's inside a matching item moves with it. It works from the outside in,
//    and comes after the second pass, which may move the matching items that aren't in a run.
// 4. `restore_shapes`: contents keep their places, and a sheet's headings their sizes, wherever
//    there's room. The first three only choose targets, which usually does that. This one grants
//    limits, which costs more, so it comes last and only acts if they missed. They then run again
//    within those limits.
import ./axis { Axis, AxisItem }
import ./drift { drift_onward, drifting_runs, edges_of, layers, outermost, spread_shifts }
import ./shapes { contents_of, headings, is_kept, nest, places, restore, sizes }
import ./solver { Span }
import ./subpixels { per_pixel }

pub fn place_matching(edit axis: Axis, matching: Set<Span>, items: [AxisItem]) {
  claim axis.solver.builds_on(old axis.solver)

  follow_targets(edit axis, matching)
  if restore_shapes(edit axis, matching, items) { follow_targets(edit axis, matching) }
}

fn follow_targets(edit axis: Axis, matching: Set<Span>) {
  claim axis.solver.builds_on(old axis.solver)

  placed = aim(edit axis, matching)
  share_out_drift(edit axis, matching, placed)
  move_contents(edit axis, matching)
}

// Returns the edges that have to stay where they now are.
fn aim(edit axis: Axis, matching: Set<Span>) -> List<Size> {
  claim axis.solver.builds_on(old axis.solver)

  if not axis.is_sheet {
    axis.place()
    return axis.pinned()
  }

  // Each of the outermost matching items goes where those before it leave it.
  axis.solver.settle(drift_onward(axis.solver, axis.exact, matching, axis.frame.start))
  axis.pinned() + edges_of(outermost(matching))
}

// The runs that drift most are held first, and move the others. Those within a factor of two are
// held together, so there are only a few rounds.
fn share_out_drift(edit axis: Axis, matching: Set<Span>, placed: [Size]) {
  claim axis.solver.builds_on(old axis.solver)

  var held = Set.of(placed)
  runs = drifting_runs(axis.solver, axis.exact, matching)
  for round in runs.chunks_by(run => run.drift.bit_width()) {
    held.extend(round.flat_map(run => run.edges))
    _ = move_along_with(edit axis, held)
  }
}

// Items can be out of place without being in a run, as when the gaps between them are too small to
// take their error. So those that are over a pixel out take their contents with them.
fn move_contents(edit axis: Axis, matching: Set<Span>) {
  claim axis.solver.builds_on(old axis.solver)

  var held = Set.of(axis.pinned()), targets = copy axis.exact
  for layer in layers(matching) {
    edges = edges_of(layer)
    held.extend(edges)
    if edges.any(edge => (axis.solver.pixels[edge] * per_pixel - targets[edge]).abs() > per_pixel) {
      targets = move_along_with(edit axis, held)
    }
  }
}

// Keeps the held edges where they are, and moves the rest along with them. Returns their targets.
fn move_along_with(edit axis: Axis, held: Set<Size>) -> List<Int> {
  claim axis.solver.builds_on(old axis.solver)

  var shifts = List<Int?>.filled(axis.exact.size, none)
  for edge in held {
    shifts[edge] = axis.solver.pixels[edge] * per_pixel - axis.exact[edge]
  }

  targets = spread_shifts(axis.exact, shifts)
  axis.solver.settle(targets, held.keys())
  targets
}

// Returns whether any item was out of shape, and had room to be restored.
fn restore_shapes(edit axis: Axis, matching: Set<Span>, items: [AxisItem]) -> Bool {
  claim axis.solver.builds_on(old axis.solver)

  nested = nest(items, matching)
  contents = contents_of(nested)
  var turns = List.filled(1, places(contents, matching, axis.exact, axis.solver.pixels))
  if axis.is_sheet {
    turns.extend(headings(nested, matching, axis.exact.size).map(layer => sizes(layer, axis.exact)))
  }

  if turns.all(turn => turn.all(shape => is_kept(shape, axis.solver))) { return false }

  var has_moved = false
  for turn in turns {
    if restore(edit axis.solver, turn) { has_moved = true }
  }

  if not has_moved { return false }

  // The edges will move no further than they must, which could leave contents pressed at both ends.
  unmarked = contents.values().flat_map(spans => spans.filter(span => not matching.has(span)))
  _ = restore(edit axis.solver, sizes(unmarked, axis.exact))
  true
}
