// Grants demands on a frame's two axes as one. Their grants share one sequence of numbers, so it's
// clear which of two came later.
import ./axis { Axis }
import ./solver { Conflict, Demand, Grant }
import ./strokes { build_on }

pub fn latest_grant(axes: [Axis; 2]) -> Grant {
  max(axes[0].solver.latest_grant, axes[1].solver.latest_grant)
}

// Grants all of the demands and returns none, or changes neither axis and says why not.
pub fn grant(edit axes: [Axis; 2], wanted: [List<Demand>; 2]) -> Conflict? {
  claim build_on(axes, old axes) and latest_grant(axes) > latest_grant(old axes)

  latest = latest_grant(axes)
  if foresee(edit axes, wanted) is some(conflict) {
    axes[0].solver.skip_to(latest + 1)
    return conflict
  }

  axes[0].solver.skip_to(latest)
  axes[1].solver.skip_to(latest)
  if axes[0].solver.grant_and_learn(wanted[0]) is some(conflict) { return conflict }
  conflict = try axes[1].solver.grant_and_learn(wanted[1])
  axes[0].solver.undo()
  conflict
}

// Says why the demands can't be met, if that's plain without a search.
pub fn foresee(edit axes: [Axis; 2], wanted: [List<Demand>; 2]) -> Conflict? {
  axes[0].solver.foresee(wanted[0]) else axes[1].solver.foresee(wanted[1])
}

pub fn revoke(edit axes: [Axis; 2], number: Grant) {
  proved require number > 0
  claim every earlier: [Axis; 2] {
    if build_on(old axes, earlier) and number > latest_grant(earlier) { build_on(axes, earlier) }
  }

  axes[0].solver.revoke(number)
  axes[1].solver.revoke(number)
}
