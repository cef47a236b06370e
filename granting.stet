// Splits the requests among the frames, and grants each frame's widths and heights together.
part of pixelsnap

// An item's width or its height.
type Length { item: ItemId, dimension: Dimension }

// The lengths of one request whose home is one frame.
type Portion { lengths: List<Length>, is_split: Bool }

fn Request.lengths(self) -> List<Length> {
  match self {
    :equal(items, dimension) => items.map(item => Length { item, dimension })
    :square(item) => Dimension.all.map(dimension => Length { item, dimension })
  }
}

fn Length.home(self, groupings: [Grouping; 2]) -> Size {
  groupings[Int(@dimension)].homes[Int(@item)]
}

// Moves the edges of a draft's groups to where the requests need them.
fn Layout.grant_requests(self, edit groups: [Groups; 2], groupings: [Grouping; 2], scale: Fraction)
    fails LayoutError {
  claim if fails { not @is_in_range(scale) }

  for frame, portions in @portions(groupings) {
    shares = portions.map(portion => @share(portion, frame, groups, scale))
    @grant_shares(edit groups, groupings, frame, shares)
  }
}

// Returns each frame's portions of the requests, in the order that they were made.
fn Layout.portions(self, groupings: [Grouping; 2]) -> Map<Size, List<Portion>> {
  claim if @requests.is_empty() { result.is_empty() }

  var portions = Map<Size, List<Portion>>()
  for request in @requests {
    parts = request.lengths().group_by(length => length.home(groupings))
    for frame, lengths in parts {
      portions.get_or_insert(frame, []).push(Portion { lengths, is_split: parts.size > 1 })
    }
  }

  portions
}

fn Layout.share(self, portion: Portion, frame: Size, groups: [Groups; 2], scale: Fraction) -> Share
    fails LayoutError {
  claim if fails { not @is_in_range(scale) }

  members = portion.lengths.map(length => {
    (extent, axis) = (@items[length.item].along(length.dimension), Int(length.dimension))
    place = Place { axis, span: extent.span(groups[axis][frame].edges) }
    Member { place, size: scaled(extent.size, scale) }
  })

  Share { members, is_split: portion.is_split }
}

fn Layout.grant_shares(
  self,
  edit groups: [Groups; 2],
  groupings: [Grouping; 2],
  frame: Size,
  shares: [Share],
) {
  // A frame needn't have a group in both dimensions, so only those with shares lend their axes.
  dimensions =
    Dimension.all.filter(dimension => shares.any(share => is_on(share.members, Int(dimension))))
  var axes = [Axis.blank(), Axis.blank()]
  var items = [List<Span>(), List<Span>()], panels = [List<Span>(), List<Span>()]
  for dimension in dimensions {
    at = Int(dimension)
    edit group = groups[at][frame]
    contents = groupings[at].items[frame]
    items[at] = @spans(contents, group.edges, dimension)
    panels[at] =
      @spans(contents.filter(item => @role(item, dimension) == :panel), group.edges, dimension)
    swap(edit axes[at], edit group.axis)
  }

  equalize(edit axes, shares, items, panels)
  for dimension in dimensions {
    swap(edit axes[Int(dimension)], edit groups[Int(dimension)][frame].axis)
  }
}
