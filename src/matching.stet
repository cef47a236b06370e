// Gives matching items one size, in the room that the strokes left.
import graph { UnionFind }

import ./axes as both { latest_grant }
import ./axis { Axis, hides_nothing, keeps_sizes }
import ./placing { place_matching }
import ./solver { Conflict, Demand, Grant, Leeway, Span, demands, meets_all }
import ./strokes { build_on }
import ./subpixels { per_pixel }

// The widths or heights of one request that are in this frame. It's split if the request has others
// elsewhere.
pub data Share { members: List<Member>, is_split: Bool }

// The size is in subpixels. It's scaled from the item's own size, as the distance between its
// scaled edges can be a subpixel off. No request takes a member out of its leeway, unless its share
// is left alone.
pub data Member { place: Place, size: Int, leeway: Leeway? = none }

spec fn Member.keeps_to_leeway(self, axes: [Axis; 2]) -> Bool {
  if @place is :on(axis, span) and axis < 2 and @leeway is some(leeway) {
    leeway.low <= span.size_in(axes[axis].solver.pixels) <= leeway.high
  }
}

spec fn Member.is_held_by(self, wanted: [Demand], axis: Size) -> Bool {
  if @place is :on(at, span) and at == axis and @leeway is some(leeway) {
    wanted.has(Demand { span, fit: :at_least, size: leeway.low })
      and wanted.has(Demand { span, fit: :at_most, size: leeway.high })
  }
}

// A member lies on one of the frame's axes, or stands for a set that's been settled further out.
pub type Place = on(Size, Span) | outside(OuterSet)

// A set of linked wishes in an enclosing frame, and the size in pixels that one of its members got.
pub data OuterSet { frame: Size, leader: Size, pixels: Int }

// How a frame's wishes are linked. Each set goes by the first of its wishes, which is its leader.
pub type Ties {
  leaders: List<Size>,

  // The first wish for each place.
  owners: Map<Place, Size>,

  // The smallest and the largest size in each set, under its leader.
  extremes: Map<Size, [Int; 2]>,
}

// Returns the members that hold a share in an inner frame to the size that a place got in this one,
// and tie it to all that the place is tied to. A split share must have named the place.
pub fn Ties.stand_ins(self, frame: Size, place: Place, pixels: Int) -> List<Member> {
  leader = @leaders[@owners[place]]
  @extremes[leader].map(size => Member {
    place: :outside(OuterSet { frame, leader, pixels }),
    size,
  })
}

pub fn is_on(members: [Member], axis: Size) -> Bool {
  members.any(member => member.place is :on(at, _) and at == axis)
}

// The span of every item on an axis, and of the panels among them, which keep their sizes.
pub data Guarded {
  items: List<Span> = [],
  panels: List<Span> = [],

  // For each item, its parent's index among them, if it's there.
  parents: List<Size?> = [],
}

// A share that could be evened out, with its mean size in subpixels, and the sizes in pixels of the
// sets further out that it's tied to. Its leeway is what all of its members' have in common.
type Wish { members: List<Member>, mean: Int, outer_sizes: List<Int>, leeway: Leeway }

// Trying other sizes means granting all of the members again. To keep the work in proportion, it's
// done for the first wish that this one blocks, and then once at the end for all of the others.
type Granted { wish: Wish, size: Int, was_asked: Bool = false }

// The grants whose size hasn't changed, and so still may.
type Negotiable = Map<Grant, Granted>

type Outcome = granted(Int) | blocked_by(Grant)

type Refusal { wish: Wish, blocker: Grant }

// Nothing that the base had granted has been revoked, or can be.
spec fn can_negotiate(axes: [Axis; 2], negotiable: Negotiable, base: [Axis; 2]) -> Bool {
  build_on(axes, base) and every grant, _ in negotiable { grant > latest_grant(base) }
}

// Starts from a frame's axes once they've been placed, and places them again. Shares that come
// earlier get room first.
pub fn equalize(edit axes: [Axis; 2], shares: [Share], guarded: [Guarded; 2]) -> Ties {
  claim build_on(axes, old axes)
  claim every at in 0..2 {
    hides_nothing(axes[at].solver.pixels, (old axes)[at].solver.pixels, guarded[at].items)
      and keeps_sizes(axes[at].solver.pixels, (old axes)[at].solver.pixels, guarded[at].panels)
  }

  // However the requests are settled, none takes a member out of its leeway.
  claim every wish in link(shares).0 {
    every member in wish.members { member.keeps_to_leeway(axes) }
  }

  (wishes, ties) = link(shares)
  if wishes.is_empty() { return ties }

  members = wishes.flat_map(wish => wish.members)
  for edit axis in axes { axis.solver.allow_chasing() }
  axes[0].prevent_crushing(guarded[0].items, guarded[0].panels, leeways_on(members, 0))
  axes[1].prevent_crushing(guarded[1].items, guarded[1].panels, leeways_on(members, 1))
  spec protected = axes

  leaders = ties.leaders
  var linked = List.filled(wishes.size, List<Member>())
  for at, wish in wishes { linked[leaders[at]].extend(wish.members) }

  // Usually they all fit at their ideal sizes. Then one grant does it, and the solver needn't push
  // the rest of a long list aside for each of its sections.
  for turns in batches(wishes) {
    merged = turns.filter(at => leaders[at] == at).map(at => Wish(linked[at]))
    var ideals = [List<Demand>(), List<Demand>()]
    for wish in merged {
      for at, wanted in wish.at_size(wish.ideal_size()) { ideals[at].extend(wanted) }
    }

    if merged.any(wish => not wish.may_have(wish.ideal_size()))
        or both.grant(edit axes, ideals) is not none {
      grant_in_turn(edit axes, turns, wishes, leaders, linked)
    }
  }

  // An axis that nothing is wished of stays as it is.
  for at, spans in spans_of(members) {
    if spans.is_empty() { continue }
    place_matching(edit axes[at], Set.of(spans), guarded[at].items, guarded[at].parents)
  }

  // The edges still meet the demands that protected them.
  proof axes[0].solver.meets_earlier(protected[0].solver)
  proof axes[1].solver.meets_earlier(protected[1].solver)
  prove meets_all(axes[0].solver.pixels, leeways_on(members, 0))
  prove meets_all(axes[1].solver.pixels, leeways_on(members, 1))
  prove every member in members { member.keeps_to_leeway(axes) }
  ties
}

// Returns the demands that keep the members on an axis within their leeways.
fn leeways_on(members: [Member], axis: Size) -> List<Demand> {
  claim every member in members { member.is_held_by(result, axis) }

  var wanted = Set<Demand>()
  for index, member in members {
    invariant every done in members[..index] { done.is_held_by(wanted.keys(), axis) }

    if member.place is :on(at, span) and at == axis and member.leeway is some(leeway) {
      wanted.extend(leeway.demands(span))
    }
  }

  wanted.keys()
}

// Returns the indexes of the wishes that compete for room. Unless a square ties the axes together,
// each has its own batch, so that a lack of room on one doesn't slow down the other.
fn batches(wishes: [Wish]) -> List<List<Size>> {
  turns = List.filled_by(wishes.size, at => Size(at))
  if wishes.any(wish => is_on(wish.members, 0) and is_on(wish.members, 1)) { return [turns] }
  turns.group_by(at => is_on(wishes[at].members, 0)).values()
}

// Grants the wishes whose indexes are in `turns`. `linked` has the members of each set of wishes,
// under its leader.
fn grant_in_turn(
  edit axes: [Axis; 2],
  turns: [Size],
  wishes: [Wish],
  leaders: [Size],
  linked: [List<Member>],
) {
  claim build_on(axes, old axes)

  // Wishes that share a place can only all be met at one size, so they're first tried as one.
  var negotiable = Negotiable(), refused = List<Wish>()
  var is_merged = List.filled(wishes.size, false)
  for turn, at in turns {
    invariant can_negotiate(axes, negotiable, old axes)

    for axis in 0..2 {
      var preparation = axes[axis].solver.start_preparing(turn, turns.size)
      while preparation.next_turn() is some(coming) {
        likely = likely_demands(edit axes, wishes[turns[coming]])
        preparation.add(edit axes[axis].solver, likely[axis])
      }
    }

    wish = wishes[at]
    if linked[at].size > wish.members.size {
      is_merged[at] = grant_wish(edit axes, edit negotiable, Wish(linked[at]))
    }

    if not is_merged[leaders[at]] and not grant_wish(edit axes, edit negotiable, wish) {
      refused.push(wish)
    }
  }

  reconsider(edit axes, edit negotiable, refused)
}

// Returns a wish's demands at the closest size that isn't plainly ruled out, if there is one.
fn likely_demands(edit axes: [Axis; 2], wish: Wish) -> [List<Demand>; 2] {
  claim build_on(axes, old axes)

  var size: Int? = wish.ideal_size()
  while size is some(tried) and wish.may_have(tried) {
    conflict = both.foresee(edit axes, wish.at_size(tried)) else return wish.at_size(tried)
    size = wish.size_after(tried, conflict)
  }

  [[], []]
}

// Returns the shares that should be evened out, and which of those share a place, directly or
// through others. A share is left alone if it would tie together sizes that are over a pixel apart,
// since evening those out would change the layout and not just round it.
fn link(shares: [Share]) -> (List<Wish>, Ties) {
  var wishes = List<Wish>(), sets = UnionFind(), owners = Map<Place, Size>()
  var extremes = Map<Size, [Int; 2]>()
  for share in shares {
    // These are bound to be equal anyway. If there are more elsewhere, their best chance to match
    // is for each share to take its nearest size.
    members = share.members
    if not share.is_split and members.all(member => member.place == members[0].place) { continue }

    var sizes = members.map(member => member.size)
    for member in members {
      if owners.get(member.place) is some(owner) { sizes.extend(extremes[sets.find(owner)]) }
    }

    sizes.sort()
    (smallest, largest) = (sizes[0], sizes[sizes.size - 1])
    if largest - smallest > per_pixel { continue }

    at = wishes.size
    for member in members { _ = sets.union(at, owners.get_or_insert(member.place, at)) }
    extremes[sets.find(at)] = [smallest, largest]
    wishes.push(Wish(members))
  }

  leaders = List.filled_by(wishes.size, at => sets.find(at))
  (wishes, Ties { leaders, owners, extremes })
}

fn grant_wish(edit axes: [Axis; 2], edit negotiable: Negotiable, wish: Wish) -> Bool {
  proved require not negotiable.has(0)
  claim every base: [Axis; 2] {
    if can_negotiate(old axes, old negotiable, base) { can_negotiate(axes, negotiable, base) }
  }

  match grant_closest_size(edit axes, wish) {
    :granted(size) => {
      negotiable[latest_grant(axes)] = Granted { wish, size }
      true
    }
    :blocked_by(grant) => {
      if negotiable.get(grant)?.was_asked == true { return false }
      earlier = negotiable.swap_remove(grant) else return false
      both.revoke(edit axes, grant)
      if negotiate(edit axes, earlier, [wish]) { return true }
      negotiable[latest_grant(axes)] = Granted { ..earlier, was_asked: true }
      false
    }
  }
}

// A size that has changed may have been what was in a refused wish's way, and one that hasn't may
// still make room.
fn reconsider(edit axes: [Axis; 2], edit negotiable: Negotiable, refused: [Wish]) {
  proved require not negotiable.has(0)
  claim every base: [Axis; 2] {
    if can_negotiate(old axes, old negotiable, base) { build_on(axes, base) }
  }

  refusals = retry(edit axes, refused)
  var has_changed = false
  for grant, blocked in refusals.group_by(refusal => refusal.blocker) {
    invariant not negotiable.has(0) and every base: [Axis; 2] {
      if can_negotiate(old axes, old negotiable, base) { can_negotiate(axes, negotiable, base) }
    }

    earlier = negotiable.swap_remove(grant) else continue
    both.revoke(edit axes, grant)
    if negotiate(edit axes, earlier, blocked.map(refusal => refusal.wish)) { has_changed = true }
  }

  if has_changed { _ = retry(edit axes, refusals.map(refusal => refusal.wish)) }
}

// Grants the wishes that fit as things stand, and returns the rest.
fn retry(edit axes: [Axis; 2], wishes: [Wish]) -> List<Refusal> {
  claim build_on(axes, old axes)

  var refusals = List<Refusal>()
  for wish in wishes {
    if grant_closest_size(edit axes, wish) is :blocked_by(blocker) {
      refusals.push(Refusal { wish, blocker })
    }
  }

  refusals
}

fn Wish.new(members: [Member]) -> Wish {
  sizes = members.map(member => member.size)
  smallest = sizes.min() else panic("a wish has members")
  leeways = members.filter_map(member => member.leeway)
  Wish {
    members: copy members,
    leeway: Leeway {
      low: leeways.map(leeway => leeway.low).max() else Int.min_value(),
      high: leeways.map(leeway => leeway.high).min() else Int.max_value(),
    },
    mean: smallest + sizes.sum(size => size - smallest) / sizes.size,
    outer_sizes: members.filter_map(member => if member.place is :outside(set) {
      set.pixels
    } else {
      none
    }),
  }
}

fn Wish.ideal_size(self) -> Int {
  @outer_sizes.first() else min(max(subpixels.nearest(@mean), @leeway.low), @leeway.high)
}

// A wish has to stay in its leeway. One that's tied to sets further out can only have the size that
// they all got.
fn Wish.may_have(self, size: Int) -> Bool {
  @leeway.has(size) and @outer_sizes.all(outer => outer == size)
}

fn Wish.at_size(self, size: Int) -> [List<Demand>; 2] {
  spans = spans_of(@members)
  [demands(spans[0], :exactly, size), demands(spans[1], :exactly, size)]
}

// Returns the members' spans on each axis.
fn spans_of(members: [Member]) -> [List<Span>; 2] {
  var spans = [List<Span>(), List<Span>()]
  for member in members {
    if member.place is :on(axis, span) { spans[axis].push(span) }
  }

  spans
}

// Returns the next size to try. The sizes that fit have no gaps between them, so each conflict
// shows which way to go and how far. If one points nowhere, or back the way we came, then no size
// fits.
fn Wish.size_after(self, tried: Int, conflict: Conflict) -> Int? {
  direction = -conflict.chain.growth.sign()
  if direction == 0 or direction == (@ideal_size() - tried).sign() { return none }
  tried + direction * conflict.excess.ceil_div(conflict.chain.growth.abs())
}

fn grant_closest_size(edit axes: [Axis; 2], wish: Wish) -> Outcome {
  claim build_on(axes, old axes)
  claim result is not :granted(_) or latest_grant(axes) > latest_grant(old axes)

  var size: Int? = wish.ideal_size(), blocker: Grant = 0
  while size is some(tried) and wish.may_have(tried) {
    conflict = both.grant(edit axes, wish.at_size(tried)) else return :granted(tried)
    blocker = max(blocker, conflict.chain.blocker)
    size = wish.size_after(tried, conflict)
  }

  :blocked_by(blocker)
}

// Grants a revoked share again, a pixel larger or smaller if that makes room for one of the wishes.
// Equal columns with equal gutters often fill their row at only one of those sizes.
fn negotiate(edit axes: [Axis; 2], earlier: Granted, wishes: [Wish]) -> Bool {
  claim build_on(axes, old axes) and latest_grant(axes) > latest_grant(old axes)

  step = if earlier.wish.mean > earlier.size * per_pixel { 1 } else { -1 }
  for size in [earlier.size + step, earlier.size - step] {
    if not earlier.wish.may_have(size) { continue }
    if both.grant(edit axes, earlier.wish.at_size(size)) is not none { continue }
    trial = latest_grant(axes)
    for wish in wishes {
      if grant_closest_size(edit axes, wish) is :granted(_) { return true }
    }

    both.revoke(edit axes, trial)
  }

  if both.grant(edit axes, earlier.wish.at_size(earlier.size)) is not none {
    panic("this size fitted before")
  }

  false
}
