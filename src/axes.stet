// Grants demands on a frame's axes as one. It has one or two, and there's a list of demands for
// each. Their grants share one sequence of numbers, so it's clear which of two came later.
import ./axis { Axis }
import ./solver { Conflict, Demand, Grant }

// All that the earlier axes had granted is still granted.
pub spec fn keep_grants(axes: [Axis], earlier: [Axis]) -> Bool {
  axes.size == earlier.size and every at, axis in axes { axis.solver.builds_on(earlier[at].solver) }
}

pub fn latest_grant(axes: [Axis]) -> Grant {
  claim every axis in axes { axis.solver.latest_grant <= result }
  claim result == 0 or any axis in axes { axis.solver.latest_grant == result }

  var latest: Grant = 0
  for axis in axes { latest = max(latest, axis.solver.latest_grant) }
  latest
}

// Grants all of the demands and returns none, or changes no axis and says why not.
pub fn grant(edit axes: [Axis], wanted: [List<Demand>]) -> Conflict? {
  require not axes.is_empty()
  claim keep_grants(axes, old axes) and latest_grant(axes) > latest_grant(old axes)

  latest = latest_grant(axes)
  if foresee(edit axes, wanted) is some(conflict) {
    axes[0].solver.skip_to(latest + 1)
    return conflict
  }

  for edit axis in axes { axis.solver.skip_to(latest) }
  for at in 0..axes.size {
    invariant keep_grants(axes, old axes) and every other, axis in axes {
      if other < at {
        axis.solver.latest_grant > latest and axis.solver.undoes_to((old axes)[other].solver)
      } else {
        axis.solver.latest_grant >= latest
      }
    }

    conflict = axes[at].solver.grant_and_learn(wanted[at]) else continue
    for done in 0..at {
      invariant keep_grants(axes, old axes) and axes[at].solver.latest_grant > latest

      axes[done].solver.undo()
    }

    return conflict
  }

  none
}

// Says why the demands can't be met, if that's plain without a search.
pub fn foresee(edit axes: [Axis], wanted: [List<Demand>]) -> Conflict? {
  claim keep_grants(axes, old axes)

  for at, edit axis in axes {
    if axis.solver.foresee(wanted[at]) is some(conflict) { return conflict }
  }

  none
}

pub fn revoke(edit axes: [Axis], number: Grant) {
  proved require number > 0
  claim every earlier: List<Axis> {
    if keep_grants(old axes, earlier) and number > latest_grant(earlier) {
      keep_grants(axes, earlier)
    }
  }

  for edit axis in axes { axis.solver.revoke(number) }
}
