// Splits the requests among the frames, and grants each frame's widths and heights together.
//
// A request's share in a frame names items. Once those are measured in the frame's edges, they're
// the share's members, and src/matching.stet makes a wish of them unless they're left alone.
part of pixelsnap

// An item's width or its height.
type Length { item: ItemId, dimension: Dimension }

// The lengths of one request whose home is one frame. It's split if the request has others
// elsewhere.
type Share {
  lengths: List<Length>,
  is_square: Bool,
  is_split: Bool,

  // The other side of a square, if its home is further out. That side can't give way to this one,
  // or a frame's contents could move what's outside it.
  follows: Length?,
}

fn Share.has(self, dimension: Dimension) -> Bool {
  @lengths.any(length => length.dimension == dimension)
}

fn Request.lengths(self) -> List<Length> {
  match self {
    :equal(items, dimension) => items.map(item => Length { item, dimension })
    :square(item) => Dimension.all.map(dimension => Length { item, dimension })
  }
}

// Returns a square's side whose home is further out than the frame. Both homes are among the item
// and its ancestors, so that's the earlier one.
fn Request.side_outside(self, frame: Size, groupings: [Grouping; 2]) -> Length? {
  if self is not :square(_) { return none }
  @lengths().first_where(length => length.home(groupings) < frame)
}

fn Length.home(self, groupings: [Grouping; 2]) -> Size {
  groupings[Int(@dimension)].homes[Int(@item)]
}

// Moves the edges of a draft's groups to where the requests need them.
fn Layout.grant_requests(self, edit groups: [Groups; 2], groupings: [Grouping; 2], scale: Fraction)
    fails LayoutError {
  proved require @is_grouping(groupings[0], :width) and @is_grouping(groupings[1], :height)
  claim if fails { not @is_in_range(scale) }
  claim @stem_from(groups[0], (old groups)[0], :width)
  claim @stem_from(groups[1], (old groups)[1], :height)

  shares = @shares(groupings)
  var ties = Map<Size, Ties>()

  // A frame comes after those around it, whose sizes it may have to follow.
  for frame in shares.keys().sorted() {
    invariant @stem_from(groups[0], (old groups)[0], :width)
    invariant @stem_from(groups[1], (old groups)[1], :height)

    members = @members(shares[frame], groups, groupings, ties, scale)
    ties[frame] = @grant_shares(edit groups, groupings, frame, shares[frame], members)
  }
}

// Returns each frame's shares of the requests, in the order that they were made.
fn Layout.shares(self, groupings: [Grouping; 2]) -> Map<Size, List<Share>> {
  claim if @requests.is_empty() { result.is_empty() }

  var shares = Map<Size, List<Share>>()
  for request in @requests {
    parts = request.lengths().group_by(length => length.home(groupings))
    for frame, lengths in parts {
      shares.get_or_insert(frame, []).push(Share {
        lengths,
        is_square: request is :square(_),
        is_split: parts.size > 1,
        follows: request.side_outside(frame, groupings),
      })
    }
  }

  shares
}

// Returns the members of each of a frame's shares that has anything to even out. This frame's
// groups are still as they were drafted. The frames further out have been granted their shares, and
// `ties` has how those were linked.
fn Layout.members(
  self,
  shares: [Share],
  groups: [Groups; 2],
  groupings: [Grouping; 2],
  ties: Map<Size, Ties>,
  scale: Fraction,
) -> List<List<Member>> fails LayoutError {
  claim if fails { not @is_in_range(scale) }

  shares.filter_map(share => {
    var members = share.lengths.map(length => {
      (extent, axis) = (@items[length.item].along(length.dimension), Int(length.dimension))
      group = groups[axis][length.home(groupings)]
      Member {
        place: :on(axis, extent.span(group.edges)),
        size: scaled(extent.size, scale),
        leeway: if share.is_square { extent.leeway(group.size_of(extent), scale) } else { none },
      }
    })

    if share.follows is some(outer) {
      (extent, axis) = (@items[outer.item].along(outer.dimension), Int(outer.dimension))
      frame = outer.home(groupings)
      group = groups[axis][frame]
      place = Place.on(axis, extent.span(group.edges))
      members.extend(ties[frame].stand_ins(frame, place, group.size_of(extent)))
    }

    // Members in one place are bound to be equal. But if there are more elsewhere, their best
    // chance to match is for each share to take its nearest size.
    is_needed = share.is_split or members.any(member => member.place != members[0].place)
    if is_needed { members } else { none }
  })
}

// Returns the sizes within a pixel of a side's exact one, unless it's further off in the draft.
fn Extent.leeway(self, drafted: Int, scale: Fraction) -> Leeway? {
  claim (result is not none) == subpixels.is_near(drafted, @size, scale)
  claim if result is some(leeway) {
    every size: Int { leeway.has(size) == subpixels.is_near(size, @size, scale) }
  }

  (low, high) = subpixels.near(@size, scale)
  leeway = Leeway { low, high }
  if leeway.has(drafted) { leeway } else { none }
}

fn Layout.grant_shares(
  self,
  edit groups: [Groups; 2],
  groupings: [Grouping; 2],
  frame: Size,
  shares: [Share],
  members: [List<Member>],
) -> Ties {
  proved require @is_grouping(groupings[0], :width) and @is_grouping(groupings[1], :height)
  proved require not @requests.is_empty()
  claim @stem_from(groups[0], (old groups)[0], :width)
  claim @stem_from(groups[1], (old groups)[1], :height)

  // A frame needn't have a group in both dimensions, so only those with shares lend their axes.
  has_widths = shares.any(share => share.has(:width))
  has_heights = shares.any(share => share.has(:height))
  var axes = [Axis.blank(), Axis.blank()], items = [List<AxisItem>(), List<AxisItem>()]
  if has_widths {
    items[0] = @axis_items(groupings[0].items[frame], groups[0][frame].edges, :width)
    swap(edit axes[0], edit groups[0][frame].axis)
  }

  if has_heights {
    items[1] = @axis_items(groupings[1].items[frame], groups[1][frame].edges, :height)
    swap(edit axes[1], edit groups[1][frame].axis)
  }

  ties = equalize(edit axes, members, items)
  if has_widths {
    swap(edit axes[0], edit groups[0][frame].axis)
    proof @guarding_works(items[0], groups[0][frame], (old groups)[0][frame], frame, :width)
  }

  if has_heights {
    swap(edit axes[1], edit groups[1][frame].axis)
    proof @guarding_works(items[1], groups[1][frame], (old groups)[1][frame], frame, :height)
  }

  ties
}

fn Layout.axis_items(self, items: [Size], edges: Edges, dimension: Dimension) -> List<AxisItem> {
  claim every frame: Size {
    if @lists_items(items, frame, dimension) { @has_axis_items(result, edges, frame, dimension) }
  }

  indexes = Map.of_pairs(List.filled_by(items.size, index => (items[index], Size(index))))
  items.map(at => AxisItem {
    span: @items[at].along(dimension).span(edges),
    is_panel: @role(at, dimension) == :panel,
    parent: if at == 0 { none } else { indexes.get(@items[at].parent) },
  })
}
