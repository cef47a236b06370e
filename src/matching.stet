// Gives matching items one size, in the room that the strokes left.
import graph { UnionFind }

import ./axis { Axis, hides_nothing, keeps_sizes }
import ./solver { Demand, Grant, Solver, Span, demands }
import ./subpixels { per_pixel }

// The items of one request that are on this axis. It's split if the request has others elsewhere.
pub data Share { members: List<Member>, is_split: Bool }

// The size is in subpixels. It's scaled from the item's own size, as the distance between its
// scaled edges can be a subpixel off.
pub data Member { span: Span, size: Int }

// A share that could be evened out, with its mean size in subpixels.
type Wish { members: List<Member>, mean: Int }

// Trying other sizes means granting all of the members again. To keep the work in proportion, it's
// done for the first wish that this one blocks, and then once at the end for all of the others.
type Granted { wish: Wish, size: Int, was_asked: Bool = false }

// The grants whose size hasn't changed, and so still may.
type Negotiable = Map<Grant, Granted>

type Outcome = granted(Int) | blocked_by(Grant)

type Refusal { wish: Wish, blocker: Grant }

// Nothing that the base had granted has been revoked, or can be.
spec fn can_negotiate(solver: Solver, negotiable: Negotiable, base: Solver) -> Bool {
  solver.builds_on(base) and every grant, _ in negotiable { grant > base.latest_grant }
}

// Starts from an axis that's been placed, and places it again. Shares that come earlier get room
// first. `items` is the span of every item on the axis, and those in `panels` keep their sizes.
pub fn equalize(edit axis: Axis, shares: [Share], items: [Span], panels: [Span]) {
  claim axis.solver.builds_on(old axis.solver)
  claim hides_nothing(axis.solver.pixels, old axis.solver.pixels, items)
  claim keeps_sizes(axis.solver.pixels, old axis.solver.pixels, panels)
  claim if shares.is_empty() { axis.solver.pixels == old axis.solver.pixels }

  (wishes, leaders) = link(shares)
  if wishes.is_empty() { return }

  axis.prevent_crushing(items, panels)

  var linked = List.filled(wishes.size, List<Member>())
  for at, wish in wishes { linked[leaders[at]].extend(wish.members) }

  // Usually they all fit at their ideal sizes. Then one grant does it, and the solver needn't push
  // the rest of a long list aside for each of its sections.
  merged = linked.filter(members => not members.is_empty()).map(members => Wish(members))
  ideals = merged.flat_map(wish => wish.at_size(wish.ideal_size()))
  if axis.solver.grant(ideals) is not none {
    grant_in_turn(edit axis.solver, wishes, leaders, linked)
  }

  for wish in wishes {
    axis.carriers.extend(wish.members.map(member => member.span))
  }

  axis.place()
}

// `linked` has the members of each set of wishes, under its leader.
fn grant_in_turn(edit solver: Solver, wishes: [Wish], leaders: [Size], linked: [List<Member>]) {
  claim solver.builds_on(old solver)

  // Wishes that share a span can only all be met at one size, so they're first tried as one.
  var negotiable = Negotiable(), refused = List<Wish>()
  var is_merged = List.filled(wishes.size, false)
  for at, wish in wishes {
    invariant can_negotiate(solver, negotiable, old solver)

    if linked[at].size > wish.members.size {
      is_merged[at] = grant_wish(edit solver, edit negotiable, Wish(linked[at]))
    }

    if not is_merged[leaders[at]] and not grant_wish(edit solver, edit negotiable, wish) {
      refused.push(wish)
    }
  }

  reconsider(edit solver, edit negotiable, refused)
}

// Returns the shares that should be evened out, and for each of those, the first that it shares a
// span with, directly or through others. A share is left alone if it would tie together sizes that
// are over a pixel apart, since evening those out would change the layout and not just round it.
fn link(shares: [Share]) -> (List<Wish>, List<Size>) {
  claim if shares.is_empty() { result.0.is_empty() }

  var wishes = List<Wish>(), sets = UnionFind(), owners = Map<Span, Size>()

  // The smallest and the largest size in each set of wishes, under the first of them.
  var extremes = Map<Size, [Int; 2]>()
  for share in shares {
    // These are bound to be equal anyway. If there are more elsewhere, their best chance to match
    // is for each share to take its nearest size.
    members = share.members
    if not share.is_split and members.all(member => member.span == members[0].span) { continue }

    var sizes = members.map(member => member.size)
    for member in members {
      if owners.get(member.span) is some(owner) { sizes.extend(extremes[sets.find(owner)]) }
    }

    sizes.sort()
    (smallest, largest) = (sizes[0], sizes[sizes.size - 1])
    if largest - smallest > per_pixel { continue }

    at = wishes.size
    for member in members { _ = sets.union(at, owners.get_or_insert(member.span, at)) }
    extremes[sets.find(at)] = [smallest, largest]
    wishes.push(Wish(members))
  }

  leaders = List.filled_by(wishes.size, at => sets.find(at))
  (wishes, leaders)
}

fn grant_wish(edit solver: Solver, edit negotiable: Negotiable, wish: Wish) -> Bool {
  proved require not negotiable.has(0)
  claim every base: Solver {
    if can_negotiate(old solver, old negotiable, base) { can_negotiate(solver, negotiable, base) }
  }

  match grant_closest_size(edit solver, wish) {
    :granted(size) => {
      negotiable[solver.latest_grant] = Granted { wish, size }
      true
    }
    :blocked_by(grant) => {
      if negotiable.get(grant)?.was_asked == true { return false }
      earlier = negotiable.swap_remove(grant) else return false
      solver.revoke(grant)
      if negotiate(edit solver, earlier, [wish]) { return true }
      negotiable[solver.latest_grant] = Granted { ..earlier, was_asked: true }
      false
    }
  }
}

// A size that has changed may have been what was in a refused wish's way, and one that hasn't may
// still make room.
fn reconsider(edit solver: Solver, edit negotiable: Negotiable, refused: [Wish]) {
  proved require not negotiable.has(0)
  claim every base: Solver {
    if can_negotiate(old solver, old negotiable, base) { solver.builds_on(base) }
  }

  refusals = retry(edit solver, refused)
  var has_changed = false
  for grant, blocked in refusals.group_by(refusal => refusal.blocker) {
    invariant not negotiable.has(0) and every base: Solver {
      if can_negotiate(old solver, old negotiable, base) { can_negotiate(solver, negotiable, base) }
    }

    earlier = negotiable.swap_remove(grant) else continue
    solver.revoke(grant)
    if negotiate(edit solver, earlier, blocked.map(refusal => refusal.wish)) { has_changed = true }
  }

  if has_changed {
    _ = retry(edit solver, refusals.map(refusal => refusal.wish))
  }
}

// Grants the wishes that fit as things stand, and returns the rest.
fn retry(edit solver: Solver, wishes: [Wish]) -> List<Refusal> {
  claim solver.builds_on(old solver)

  var refusals = List<Refusal>()
  for wish in wishes {
    if grant_closest_size(edit solver, wish) is :blocked_by(blocker) {
      refusals.push(Refusal { wish, blocker })
    }
  }

  refusals
}

fn Wish.new(members: [Member]) -> Wish {
  sizes = members.map(member => member.size)
  smallest = sizes.min() else panic("a wish has members")
  Wish { members: copy members, mean: smallest + sizes.sum(size => size - smallest) / sizes.size }
}

fn Wish.ideal_size(self) -> Int { subpixels.nearest(@mean) }

fn Wish.at_size(self, size: Int) -> List<Demand> {
  demands(@members.map(member => member.span), :exactly, size)
}

// The sizes that fit have no gaps between them, so each conflict shows which way to go and how far.
// If one points nowhere, or back the way we came, then no size fits.
fn grant_closest_size(edit solver: Solver, wish: Wish) -> Outcome {
  claim solver.builds_on(old solver) and solver.latest_grant > old solver.latest_grant

  ideal = wish.ideal_size()
  var size = ideal, blocker: Grant = 0
  while solver.grant(wish.at_size(size)) is some(conflict) {
    blocker = max(blocker, conflict.chain.blocker)
    direction = -conflict.chain.growth.sign()
    if direction == 0 or direction == (ideal - size).sign() { return :blocked_by(blocker) }
    size += direction * conflict.excess.ceil_div(conflict.chain.growth.abs())
  }

  :granted(size)
}

// Grants a revoked share again, a pixel larger or smaller if that makes room for one of the wishes.
// Equal columns with equal gutters often fill their row at only one of those sizes.
fn negotiate(edit solver: Solver, earlier: Granted, wishes: [Wish]) -> Bool {
  claim solver.builds_on(old solver) and solver.latest_grant > old solver.latest_grant

  step = if earlier.wish.mean > earlier.size * per_pixel { 1 } else { -1 }
  for size in [earlier.size + step, earlier.size - step] {
    if solver.grant(earlier.wish.at_size(size)) is not none { continue }
    trial = solver.latest_grant
    for wish in wishes {
      if grant_closest_size(edit solver, wish) is :granted(_) { return true }
    }

    solver.revoke(trial)
  }

  if solver.grant(earlier.wish.at_size(earlier.size)) is not none {
    panic("this size fitted before")
  }

  false
}
