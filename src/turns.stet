// Gives a frame's wishes room: all at once if they fit, and otherwise in turn.
import ./axes as together { keep_grants }
import ./axis { Axis }
import ./linking { Turn }
import ./negotiating { Negotiable, can_negotiate, grant_wish, reconsider }
import ./solver { Demand }
import ./wishes { Wish, is_on }

pub fn grant_turns(edit axes: [Axis], turns: [Turn]) {
  claim keep_grants(axes, old axes)

  for batch in batches(turns) {
    if not grant_at_once(edit axes, batch) { grant_in_turn(edit axes, batch) }
  }
}

// Returns the turns that compete for room. Unless a square ties the axes together, each has its own
// batch, so that a lack of room on one doesn't slow down the other.
fn batches(turns: [Turn]) -> List<List<Turn>> {
  if turns.any(turn => is_on(turn.wish.members, 0) and is_on(turn.wish.members, 1)) {
    return [copy turns]
  }

  turns.group_by(turn => is_on(turn.wish.members, 0)).values()
}

// Usually the wishes all fit at their ideal sizes. Then one grant does it, and the solver needn't
// push the rest of a long list aside for each of its sections.
fn grant_at_once(edit axes: [Axis], turns: [Turn]) -> Bool {
  claim keep_grants(axes, old axes)

  var ideals = List.filled(axes.size, List<Demand>())
  for turn in turns {
    wish = match turn.standing {
      :alone => turn.wish
      :leads(_, whole_set) => whole_set
      :follows(_) => continue
    }

    if not wish.may_have(wish.ideal_size()) { return false }
    for at, wanted in wish.at_size(wish.ideal_size(), axes.size) { ideals[at].extend(wanted) }
  }

  together.grant(edit axes, ideals) is none
}

fn grant_in_turn(edit axes: [Axis], turns: [Turn]) {
  claim keep_grants(axes, old axes)

  var negotiable = Negotiable(), refused = List<Wish>(), granted_sets = Set<Size>()
  for at, turn in turns {
    invariant can_negotiate(axes, negotiable, old axes)

    for axis in 0..axes.size {
      var preparation = axes[axis].solver.start_preparing(at, turns.size)
      while preparation.next_turn() is some(coming) {
        likely = likely_demands(edit axes, turns[coming].wish)
        preparation.add(edit axes[axis].solver, likely[axis])
      }
    }

    // Linked wishes can only all be met at one size, so they're first tried as one.
    if turn.standing is :leads(set, whole_set)
        and grant_wish(edit axes, edit negotiable, whole_set) {
      granted_sets.add(set)
      continue
    }

    if turn.standing is :follows(set) and granted_sets.has(set) { continue }
    if not grant_wish(edit axes, edit negotiable, turn.wish) { refused.push(turn.wish) }
  }

  reconsider(edit axes, edit negotiable, refused)
}

// Returns a wish's demands at the closest size that isn't plainly ruled out, if there is one.
fn likely_demands(edit axes: [Axis], wish: Wish) -> List<List<Demand>> {
  claim keep_grants(axes, old axes)

  var size: Int? = wish.ideal_size()
  while size is some(tried) and wish.may_have(tried) {
    wanted = wish.at_size(tried, axes.size)
    conflict = together.foresee(edit axes, wanted) else return wanted
    size = wish.size_after(tried, conflict)
  }

  List.filled(axes.size, List<Demand>())
}
