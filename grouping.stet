// Snaps the contents of each panel and sheet by themselves, and puts the results together.
//
// A group's frame is its panel or its sheet, or the root for the items outside them all. An item's
// home is the frame of the group that it's snapped in. Both are indexes of items. A group's pixels
// are counted from its frame's start, except that the root's are from the device's origin.
part of pixelsnap

// Each item's home in one dimension, and the items of each home. A panel with no contents isn't a
// home. One that is comes after its own home.
type Grouping { homes: List<Size>, items: Map<Size, List<Size>> }

// The edges of a group's items and of its frame.
type Group { edges: Edges, far_edge: FarEdge, axis: Axis }

// These are by frame.
type Groups = Map<Size, Group>
type Rulers = Map<Size, Ruler>

fn Layout.grouping(self, dimension: Dimension) -> Grouping {
  claim @is_grouping(result, dimension)

  var homes = List<Size>()
  for at, item in @items {
    invariant homes.size == at and every i, home in homes { home == @home(i, dimension) }

    if at == 0 or @role(at, dimension) == :sheet {
      homes.push(at)
    } else if @role(item.parent, dimension) == :panel {
      homes.push(item.parent)
    } else {
      homes.push(homes[item.parent])
    }
  }

  items = List.filled_by(homes.size, at => Size(at)).group_by(at => homes[at])
  Grouping { homes, items }
}

// Drafts the groups of the panels and sheets, once the root's has been drafted.
fn Layout.draft_contents(
  self,
  edit groups: Groups,
  grouping: Grouping,
  thicknesses: Thicknesses,
  widths: [Int],
  dimension: Dimension,
  scale: Fraction,
  max_shift: Size?,
) fails LayoutError {
  proved require scale.numerator > 0
    and @has_thicknesses(thicknesses)
    and @is_grouping(grouping, dimension)
  proved require groups.has(0)
    and (every frame, _ in groups { frame == 0 })
    and @are_groups(groups, dimension, scale, max_shift)
  claim if fails { not @is_in_range(scale) }
  claim if succeeds {
    identical(groups.get(0), (old groups).get(0))
      and @has_every_group(groups, dimension)
      and @are_groups(groups, dimension, scale, max_shift)
  }

  for frame, items in grouping.items {
    invariant identical(groups.get(0), (old groups).get(0))
    invariant every other: Size {
      groups.has(other) == (other == 0 or (grouping.items.has(other) and not _rest.has(other)))
    }

    invariant @are_groups(groups, dimension, scale, max_shift)

    if frame == 0 { continue }
    prove @home(items[0], dimension) == frame

    extent = @items[frame].along(dimension)
    far_edge: FarEdge = if extent.role == :sheet {
      :free
    } else {
      :at(groups[grouping.homes[frame]].size_of(extent))
    }

    groups[frame] =
      @draft_group(frame, items, far_edge, thicknesses, widths, dimension, scale, max_shift)
  }
}

fn Layout.draft_group(
  self,
  frame: Size,
  items: [Size],
  far_edge: FarEdge,
  thicknesses: Thicknesses,
  widths: [Int],
  dimension: Dimension,
  scale: Fraction,
  max_shift: Size?,
) -> Group fails LayoutError {
  proved require scale.numerator > 0 and @has_thicknesses(thicknesses)
  proved require @lists_items(items, frame, dimension) and @suits(far_edge, frame, dimension)
  claim if fails { not @is_in_range(scale) }
  claim if succeeds {
    result.far_edge == far_edge
      and result.axis.solver.pixels.size == result.edges.values.size
      and @confines_edges(result, frame, dimension, scale, max_shift)
  }

  edges = @edges(frame, items, dimension)
  var axis = @axis(edges, frame, far_edge, dimension, scale, max_shift)
  hold_to_widths(edit axis, @families(frame, items, edges, thicknesses, dimension, scale), widths)
  axis.place()
  Group { edges, far_edge, axis }
}

fn Group.size_of(self, extent: Extent) -> Int {
  span = extent.span(@edges)
  @axis.solver.pixels[span.end] - @axis.solver.pixels[span.start]
}

fn rulers_of(groups: Groups) -> Rulers {
  proved require every _, group in groups {
    group.axis.solver.pixels.size == group.edges.values.size
  }

  claim are_rulers_of(result, groups)

  var rulers = Rulers()
  for frame, group in groups {
    proof group.axis.solver.keeps_order()
    rulers[frame] = Ruler(group.edges, group.axis.solver.pixels)
  }

  rulers
}

fn Layout.rects(
  self,
  groupings: [Grouping; 2],
  across: Rulers,
  down: Rulers,
  scale: Fraction,
) -> List<PixelRect> {
  proved require @is_grouping(groupings[0], :width) and @is_grouping(groupings[1], :height)
  claim result.size == @items.size
  claim @is_assembled(result, across, :width, scale) and @is_assembled(result, down, :height, scale)

  var rects = List<PixelRect>()
  for at in 0..@items.size {
    // Adding a rectangle doesn't change where the earlier ones are measured from.
    invariant @is_assembled(rects, across, :width, scale)
      and @is_assembled(rects, down, :height, scale)

    (x_home, y_home) = (groupings[0].homes[at], groupings[1].homes[at])
    (x, width) = @measure(at, x_home, across[x_home], rects, :width, scale)
    (y, height) = @measure(at, y_home, down[y_home], rects, :height, scale)
    rects.push(PixelRect { x, y, width, height })
  }

  rects
}

// Returns an item's start on the device, and its size. The ruler is its home's, and the rectangles
// are those of the earlier items, which include its ancestors.
fn Layout.measure(
  self,
  at: Size,
  home: Size,
  ruler: Ruler,
  rects: [PixelRect],
  dimension: Dimension,
  scale: Fraction,
) -> (Int, Int) {
  proved require at < @items.size and rects.size == at and home == @home(at, dimension)
  spec base = @origin_of(at, rects, dimension, scale)

  claim ruler.puts(@items[at].along(dimension).start, result.0 - base)
  claim ruler.puts(@items[at].along(dimension).end, result.0 - base + result.1)

  (extent, parent) = (@items[at].along(dimension), @items[at].parent)
  origin = if home == 0 {
    0
  } else if extent.role == :sheet {
    offset = subpixels.between(@items[parent].along(dimension).start, extent.start, scale)
    proof subpixels.rounding_an_offset_twice_is_harmless(
      @items[parent].along(dimension).start,
      extent.start,
      scale,
    )
    rects[parent].start(dimension) + subpixels.nearest(offset)
  } else {
    rects[home].start(dimension)
  }

  start = ruler.pixel(extent.start)
  (origin + start, ruler.pixel(extent.end) - start)
}

fn PixelRect.start(self, dimension: Dimension) -> Int {
  if dimension == :width { @x } else { @y }
}
