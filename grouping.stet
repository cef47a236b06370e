// Snaps the contents of each panel and sheet by themselves, and puts the results together.
//
// A group's frame is its panel or its sheet, or the root for the items outside them all. An item's
// home is the frame of the group that it's snapped in. Both are indexes of items. A group's pixels
// are counted from its frame's start, except that the root's are from the device's origin.
part of pixelsnap

// Each item's home in one dimension, and the items of each home. A panel with no contents isn't a
// home. One that is comes after its own home.
type Grouping { homes: List<Size>, items: Map<Size, List<Size>> }

// The edges of a group's items and of its frame.
type Group { edges: Edges, axis: Axis }

// These are by frame.
type Groups = Map<Size, Group>
type Rulers = Map<Size, Ruler>

fn Layout.grouping(self, dimension: Dimension) -> Grouping {
  var homes = List<Size>()
  for at, item in @items {
    if at == 0 or @role(at, dimension) == :sheet {
      homes.push(at)
    } else if @role(item.parent, dimension) == :panel {
      homes.push(item.parent)
    } else {
      homes.push(homes[item.parent])
    }
  }

  items = List.filled_by(homes.size, at => Size(at)).group_by(at => homes[at])
  Grouping { homes, items }
}

// Drafts the groups of the panels and sheets, once the root's has been drafted.
fn Layout.draft_contents(
  self,
  edit groups: Groups,
  grouping: Grouping,
  thicknesses: Edges,
  widths: [Int],
  dimension: Dimension,
  scale: Fraction,
  max_shift: Size?,
) fails LayoutError {
  for frame, items in grouping.items {
    if frame == 0 { continue }

    extent = @items[frame].along(dimension)
    far_edge: FarEdge = if extent.role == :sheet {
      :free
    } else {
      :at(groups[grouping.homes[frame]].size_of(extent))
    }

    edges = @edges([frame] + items, dimension)
    var axis = @axis(edges, frame, far_edge, dimension, scale, max_shift)
    hold_to_widths(edit axis, @settled(items, edges, thicknesses, widths, dimension, scale))
    axis.place()
    groups[frame] = Group { edges, axis }
  }
}

// Returns the strokes among a group's items, thinnest first. There's a width for each thickness.
fn Layout.settled(
  self,
  items: [Size],
  edges: Edges,
  thicknesses: Edges,
  widths: [Int],
  dimension: Dimension,
  scale: Fraction,
) -> List<Settled> fails LayoutError {
  var spans = Map<Size, List<Span>>()
  for at in items {
    extent = @items[at].along(dimension)
    if not extent.is_stroke or extent.size.numerator == 0 { continue }
    spans.get_or_insert(thicknesses.rank(extent.size), []).push(extent.span(edges))
  }

  spans.keys().sorted().map(rank => Settled {
    thickness: scaled(thicknesses.positions[rank], scale),
    width: widths[rank],
    spans: spans[rank],
  })
}

fn Group.size_of(self, extent: Extent) -> Int {
  span = extent.span(@edges)
  @axis.solver.pixels[span.end] - @axis.solver.pixels[span.start]
}

fn Layout.rects(
  self,
  groupings: [Grouping; 2],
  across: Rulers,
  down: Rulers,
  scale: Fraction,
) -> List<PixelRect> {
  var rects = List<PixelRect>()
  for at in 0..@items.size {
    (x_home, y_home) = (groupings[0].homes[at], groupings[1].homes[at])
    (x, width) = @measure(at, x_home, across[x_home], rects, :width, scale)
    (y, height) = @measure(at, y_home, down[y_home], rects, :height, scale)
    rects.push(PixelRect { x, y, width, height })
  }

  rects
}

// Returns an item's start on the device, and its size. The ruler is its home's, and the rectangles
// are those of the earlier items, which include its ancestors.
fn Layout.measure(
  self,
  at: Size,
  home: Size,
  ruler: Ruler,
  rects: [PixelRect],
  dimension: Dimension,
  scale: Fraction,
) -> (Int, Int) {
  (extent, parent) = (@items[at].along(dimension), @items[at].parent)
  origin = if home == 0 {
    0
  } else if extent.role == :sheet {
    offset = subpixels.between(@items[parent].along(dimension).start, extent.start, scale)
    rects[parent].start(dimension) + subpixels.nearest(offset)
  } else {
    rects[home].start(dimension)
  }

  start = ruler.pixel(extent.start)
  (origin + start, ruler.pixel(extent.end) - start)
}

fn PixelRect.start(self, dimension: Dimension) -> Int {
  if dimension == :width { @x } else { @y }
}
