// The items that should have one size, and the sizes that they may take.
import ./solver { Conflict, Demand, Leeway, Span, demands }
import ./subpixels

// The size is in subpixels. It's scaled from the item's own size, as the distance between its
// scaled edges can be a subpixel off. No request takes a member out of its leeway, unless its share
// is left alone.
pub data Member { place: Place, size: Int, leeway: Leeway? = none }

// A member lies on one of the frame's axes, or stands for a set that's been settled further out.
pub type Place = on(Size, Span) | outside(OuterSet)

// A set of linked wishes in an enclosing frame, and the size in pixels that one of its members got.
pub data OuterSet { frame: Size, leader: Size, pixels: Int }

// A share that could be evened out, with its mean size in subpixels, and the sizes in pixels of the
// sets further out that it's tied to. Its leeway is what all of its members' have in common.
pub type Wish {
  pub readonly members: List<Member>,
  pub readonly mean: Int,
  outer_sizes: List<Int>,
  leeway: Leeway,
}

pub fn Wish.new(members: [Member]) -> Wish {
  sizes = members.map(member => member.size)
  smallest = sizes.min() else panic("a wish has members")
  leeways = members.filter_map(member => member.leeway)
  Wish {
    members: copy members,
    leeway: Leeway {
      low: leeways.map(leeway => leeway.low).max() else Int.min_value(),
      high: leeways.map(leeway => leeway.high).min() else Int.max_value(),
    },
    mean: smallest + sizes.sum(size => size - smallest) / sizes.size,
    outer_sizes: members.filter_map(member => if member.place is :outside(set) {
      set.pixels
    } else {
      none
    }),
  }
}

pub fn Wish.ideal_size(self) -> Int {
  @outer_sizes.first() else min(max(subpixels.nearest(@mean), @leeway.low), @leeway.high)
}

// A wish has to stay in its leeway. One that's tied to sets further out can only have the size that
// they all got.
pub fn Wish.may_have(self, size: Int) -> Bool {
  @leeway.has(size) and @outer_sizes.all(outer => outer == size)
}

// Returns a list of demands for each axis.
pub fn Wish.at_size(self, size: Int, axis_count: Size) -> List<List<Demand>> {
  List.filled_by(axis_count, axis => demands(spans_on(@members, axis), :exactly, size))
}

// Returns the next size to try. The sizes that fit have no gaps between them, so each conflict
// shows which way to go and how far. If one points nowhere, or back the way we came, then no size
// fits.
pub fn Wish.size_after(self, tried: Int, conflict: Conflict) -> Int? {
  direction = -conflict.chain.growth.sign()
  if direction == 0 or direction == (@ideal_size() - tried).sign() { return none }
  tried + direction * conflict.excess.ceil_div(conflict.chain.growth.abs())
}

pub fn spans_on(members: [Member], axis: Size) -> List<Span> {
  members.filter_map(member => if member.place is :on(at, span) and at == axis {
    span
  } else {
    none
  })
}

pub fn is_on(members: [Member], axis: Size) -> Bool {
  members.any(member => member.place is :on(at, _) and at == axis)
}

// Returns the demands that keep the members on an axis within their leeways.
pub fn leeways_on(members: [Member], axis: Size) -> List<Demand> {
  claim every member in members { member.is_held_by(result, axis) }

  var wanted = Set<Demand>()
  for index, member in members {
    invariant every done in members[..index] { done.is_held_by(wanted.keys(), axis) }

    if member.place is :on(at, span) and at == axis and member.leeway is some(leeway) {
      wanted.extend(leeway.demands(span))
    }
  }

  wanted.keys()
}

pub spec fn keep_to_leeways(members: [Member], axis: Int, pixels: [Int]) -> Bool {
  every member in members {
    if member.place is :on(at, span) and at == axis and member.leeway is some(leeway) {
      leeway.low <= span.size_in(pixels) <= leeway.high
    }
  }
}

pub spec fn Member.is_held_by(self, wanted: [Demand], axis: Size) -> Bool {
  if @place is :on(at, span) and at == axis and @leeway is some(leeway) {
    wanted.has(Demand { span, fit: :at_least, size: leeway.low })
      and wanted.has(Demand { span, fit: :at_most, size: leeway.high })
  }
}
