// Grants a wish at the closest size that fits. If none does, the earlier wish that's in its way is
// asked to change by a pixel.
import ./axes as together { keep_grants, latest_grant }
import ./axis { Axis }
import ./solver { Grant }
import ./subpixels { per_pixel }
import ./wishes { Wish }

// Trying other sizes means granting all of the members again. To keep the work in proportion, it's
// done for the first wish that this one blocks, and then once at the end for all of the others.
pub type Granted { wish: Wish, size: Int, was_asked: Bool = false }

// The grants whose size hasn't changed, and so still may.
pub type Negotiable = Map<Grant, Granted>

type Outcome = granted(Int) | blocked_by(Grant)

type Refusal { wish: Wish, blocker: Grant }

// Nothing that the base had granted has been revoked, or can be.
pub spec fn can_negotiate(axes: [Axis], negotiable: Negotiable, base: [Axis]) -> Bool {
  keep_grants(axes, base) and every grant, _ in negotiable { grant > latest_grant(base) }
}

// Returns whether the wish was granted.
pub fn grant_wish(edit axes: [Axis], edit negotiable: Negotiable, wish: Wish) -> Bool {
  proved require not negotiable.has(0)
  claim every base: List<Axis> {
    if can_negotiate(old axes, old negotiable, base) { can_negotiate(axes, negotiable, base) }
  }

  match grant_closest_size(edit axes, wish) {
    :granted(size) => {
      negotiable[latest_grant(axes)] = Granted { wish, size }
      true
    }
    :blocked_by(grant) => {
      if negotiable.get(grant)?.was_asked == true { return false }
      earlier = negotiable.swap_remove(grant) else return false
      together.revoke(edit axes, grant)
      if negotiate(edit axes, earlier, [wish]) { return true }
      negotiable[latest_grant(axes)] = Granted { ..earlier, was_asked: true }
      false
    }
  }
}

// A size that has changed may have been what was in a refused wish's way, and one that hasn't may
// still make room.
pub fn reconsider(edit axes: [Axis], edit negotiable: Negotiable, refused: [Wish]) {
  proved require not negotiable.has(0)
  claim every base: List<Axis> {
    if can_negotiate(old axes, old negotiable, base) { keep_grants(axes, base) }
  }

  refusals = retry(edit axes, refused)
  var has_changed = false
  for grant, blocked in refusals.group_by(refusal => refusal.blocker) {
    invariant not negotiable.has(0) and every base: List<Axis> {
      if can_negotiate(old axes, old negotiable, base) { can_negotiate(axes, negotiable, base) }
    }

    earlier = negotiable.swap_remove(grant) else continue
    together.revoke(edit axes, grant)
    if negotiate(edit axes, earlier, blocked.map(refusal => refusal.wish)) { has_changed = true }
  }

  if has_changed { _ = retry(edit axes, refusals.map(refusal => refusal.wish)) }
}

// Grants the wishes that fit as things stand, and returns the rest.
fn retry(edit axes: [Axis], wishes: [Wish]) -> List<Refusal> {
  claim keep_grants(axes, old axes)

  var refusals = List<Refusal>()
  for wish in wishes {
    if grant_closest_size(edit axes, wish) is :blocked_by(blocker) {
      refusals.push(Refusal { wish, blocker })
    }
  }

  refusals
}

fn grant_closest_size(edit axes: [Axis], wish: Wish) -> Outcome {
  claim keep_grants(axes, old axes)
  claim result is not :granted(_) or latest_grant(axes) > latest_grant(old axes)

  var size: Int? = wish.ideal_size(), blocker: Grant = 0
  while size is some(tried) and wish.may_have(tried) {
    conflict = together.grant(edit axes, wish.at_size(tried, axes.size)) else return :granted(tried)
    blocker = max(blocker, conflict.chain.blocker)
    size = wish.size_after(tried, conflict)
  }

  :blocked_by(blocker)
}

// Grants a revoked share again, a pixel larger or smaller if that makes room for one of the wishes.
// Equal columns with equal gutters often fill their row at only one of those sizes.
fn negotiate(edit axes: [Axis], earlier: Granted, wishes: [Wish]) -> Bool {
  claim keep_grants(axes, old axes) and latest_grant(axes) > latest_grant(old axes)

  step = if earlier.wish.mean > earlier.size * per_pixel { 1 } else { -1 }
  for size in [earlier.size + step, earlier.size - step] {
    if not earlier.wish.may_have(size) { continue }
    if together.grant(edit axes, earlier.wish.at_size(size, axes.size)) is not none { continue }
    trial = latest_grant(axes)
    for wish in wishes {
      if grant_closest_size(edit axes, wish) is :granted(_) { return true }
    }

    together.revoke(edit axes, trial)
  }

  if together.grant(edit axes, earlier.wish.at_size(earlier.size, axes.size)) is not none {
    panic("this size fitted before")
  }

  false
}
