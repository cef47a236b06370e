// Splits the requests among the frames, and grants each frame's widths and heights together.
//
// A request's share in a frame names items. Once those are measured in the frame's edges, they're
// the share's members, and src/matching.stet makes a wish of them unless they're left alone.
part of pixelsnap

// An item's width or its height.
type Length { item: ItemId, dimension: Dimension }

// The lengths of one request whose home is one frame. It's split if the request has others
// elsewhere.
type Share {
  lengths: List<Length>,
  is_square: Bool,
  is_split: Bool,

  // The other side of a square, if its home is further out. That side can't give way to this one,
  // or a frame's contents could move what's outside it.
  follows: Length?,
}

// A frame's shares, in the order that their requests were made, and the dimensions that they're in.
// It needn't have a group in both, so its axes are numbered as in that list.
type Agenda { shares: List<Share>, dimensions: List<Dimension> }

fn Agenda.new(take shares: List<Share>) -> Agenda {
  dimensions = Dimension.all.filter(dimension => {
    shares.any(share => share.lengths.any(length => length.dimension == dimension))
  })

  Agenda { shares, dimensions }
}

fn Agenda.place(self, dimension: Dimension, span: Span) -> Place {
  :on(@dimensions.find(dimension) else panic("a share is in this dimension"), span)
}

fn Request.lengths(self) -> List<Length> {
  match self {
    :equal(items, dimension) => items.map(item => Length { item, dimension })
    :square(item) => Dimension.all.map(dimension => Length { item, dimension })
  }
}

// Returns a square's side whose home is further out than the frame. Both homes are among the item
// and its ancestors, so that's the earlier one.
fn Request.side_outside(self, frame: Size, groupings: [Grouping; 2]) -> Length? {
  if self is not :square(_) { return none }
  @lengths().first_where(length => length.home(groupings) < frame)
}

fn Length.home(self, groupings: [Grouping; 2]) -> Size {
  groupings[Int(@dimension)].homes[Int(@item)]
}

// Returns where the edges of a draft's groups go, once the requests have moved them.
fn Layout.grant_requests(
  self,
  take groups: [Groups; 2],
  groupings: [Grouping; 2],
  scale: Fraction,
) -> [Rulers; 2] fails LayoutError {
  spec drafted = old groups

  proved require @is_grouping(groupings[0], :width) and @is_grouping(groupings[1], :height)
  proved require every at in 0..2 {
    every _, group in groups[at] { group.axis.solver.pixels.size == group.edges.values.size }
  }

  claim if fails { not @is_in_range(scale) }
  claim if succeeds { @are_granted(result[0], drafted[0], :width) }
  claim if succeeds { @are_granted(result[1], drafted[1], :height) }

  agendas = @agendas(groupings)
  var rulers = [rulers_of(groups[0]), rulers_of(groups[1])], ties = Map<Size, Ties>()
  proof @unmoved_rulers_are_granted(rulers[0], groups[0], :width)
  proof @unmoved_rulers_are_granted(rulers[1], groups[1], :height)

  // A frame comes after those around it, whose sizes it may have to follow.
  for frame in agendas.keys().sorted() {
    invariant @are_granted(rulers[0], drafted[0], :width) and is_part_of(groups[0], drafted[0])
    invariant @are_granted(rulers[1], drafted[1], :height) and is_part_of(groups[1], drafted[1])

    members = @members(frame, agendas, rulers, groupings, ties, scale)
    dimensions = agendas[frame].dimensions
    items = dimensions.map(dimension => {
      edges = rulers[Int(dimension)][frame].edges
      @axis_items(groupings[Int(dimension)].items[frame], edges, dimension)
    })

    var axes = take_axes(edit groups, frame, dimensions)
    ties[frame] = equalize(edit axes, members, items)
    prove every at, dimension in dimensions {
      drafted[Int(dimension)].get(frame) is some(group)
        and axes[at].solver.pixels.size == group.axis.solver.pixels.size
        and @may_move_to(axes[at].solver.pixels, group, frame, dimension)
    } by {
      group = drafted[Int(dimensions[at])][frame]
      @guarding_works(items[at], axes[at].solver, group, frame, dimensions[at])
    }

    move_rulers(edit rulers, frame, dimensions, axes)
  }

  rulers
}

// A group isn't needed once its axis has been taken, as its ruler has its edges.
fn take_axes(edit groups: [Groups; 2], frame: Size, dimensions: [Dimension]) -> List<Axis> {
  claim is_part_of(groups[0], (old groups)[0]) and is_part_of(groups[1], (old groups)[1])
  claim result.size == dimensions.size and every at, dimension in dimensions {
    (old groups)[Int(dimension)].get(frame) is some(group) and identical(result[at], group.axis)
  }

  var axes = List<Axis>()
  for dimension in dimensions {
    group = groups[Int(dimension)].swap_remove(frame) else panic("a share's home has a group")
    axes.push(take group.axis)
  }

  axes
}

fn move_rulers(edit rulers: [Rulers; 2], frame: Size, dimensions: [Dimension], axes: [Axis]) {
  proved require axes.size == dimensions.size and every at, dimension in dimensions {
    rulers[Int(dimension)].get(frame) is some(ruler)
      and ruler.pixels.size == axes[at].solver.pixels.size
  }

  claim every dimension: Dimension {
    every other, before in (old rulers)[Int(dimension)] {
      rulers[Int(dimension)].get(other) is some(ruler)
        and ruler.edges == before.edges
        and (ruler.pixels == before.pixels
          or (other == frame and any at, axis in axes {
            dimensions[at] == dimension and ruler.pixels == axis.solver.pixels
          }))
    }
  }

  for at, axis in axes {
    proof axis.solver.keeps_order()
    rulers[Int(dimensions[at])][frame].move_to(axis.solver.pixels)
  }
}

fn Layout.agendas(self, groupings: [Grouping; 2]) -> Map<Size, Agenda> {
  claim if @requests.is_empty() { result.is_empty() }

  var shares = Map<Size, List<Share>>()
  for request in @requests {
    parts = request.lengths().group_by(length => length.home(groupings))
    for frame, lengths in parts {
      shares.get_or_insert(frame, []).push(Share {
        lengths,
        is_square: request is :square(_),
        is_split: parts.size > 1,
        follows: request.side_outside(frame, groupings),
      })
    }
  }

  var agendas = Map<Size, Agenda>()
  for frame, list in take shares { agendas[frame] = Agenda(list) }
  agendas
}

// Returns the members of each of a frame's shares that has anything to even out. This frame's
// rulers are still as they were drafted. The frames further out have been granted their shares, and
// `ties` has how those were linked.
fn Layout.members(
  self,
  frame: Size,
  agendas: Map<Size, Agenda>,
  rulers: [Rulers; 2],
  groupings: [Grouping; 2],
  ties: Map<Size, Ties>,
  scale: Fraction,
) -> List<List<Member>> fails LayoutError {
  claim if fails { not @is_in_range(scale) }

  agenda = agendas[frame]
  agenda.shares.filter_map(share => {
    var members = share.lengths.map(length => {
      extent = @items[length.item].along(length.dimension)
      ruler = rulers[Int(length.dimension)][frame]
      span = extent.span(ruler.edges)
      Member {
        place: agenda.place(length.dimension, span),
        size: scaled(extent.size, scale),
        leeway: if share.is_square {
          extent.leeway(span.length(ruler.pixels), scale)
        } else {
          none
        },
      }
    })

    if share.follows is some(side) {
      outer = side.home(groupings)
      ruler = rulers[Int(side.dimension)][outer]
      span = @items[side.item].along(side.dimension).span(ruler.edges)
      place = agendas[outer].place(side.dimension, span)
      members.extend(ties[outer].stand_ins(outer, place, span.length(ruler.pixels)))
    }

    // Members in one place are bound to be equal. But if there are more elsewhere, their best
    // chance to match is for each share to take its nearest size.
    is_needed = share.is_split or members.any(member => member.place != members[0].place)
    if is_needed { members } else { none }
  })
}

// Returns the sizes within a pixel of a side's exact one, unless it's further off in the draft.
fn Extent.leeway(self, drafted: Int, scale: Fraction) -> Leeway? {
  claim (result is not none) == subpixels.is_within_a_pixel(drafted, @size, scale)
  claim if result is some(leeway) {
    every size: Int {
      leeway.has(size) == subpixels.is_within_a_pixel(size, @size, scale)
    }
  }

  (low, high) = subpixels.sizes_within_a_pixel(@size, scale)
  leeway = Leeway { low, high }
  if leeway.has(drafted) { leeway } else { none }
}

fn Layout.axis_items(self, items: [Size], edges: Edges, dimension: Dimension) -> List<AxisItem> {
  claim every frame: Size {
    if @lists_items(items, frame, dimension) { @has_axis_items(result, edges, frame, dimension) }
  }

  indexes = Map.of_pairs(List.filled_by(items.size, index => (items[index], Size(index))))
  items.map(at => AxisItem {
    span: @items[at].along(dimension).span(edges),
    is_panel: @role(at, dimension) == :panel,
    parent: if at == 0 { none } else { indexes.get(@items[at].parent) },
  })
}
