// The terms that the package's claims use, and the lemmas that prove them.
part of pixelsnap

type Side = start | end

spec fn Extent.edge(self, side: Side) -> Fraction {
  if side == :start { @start } else { @end }
}

spec fn PixelRect.edge(self, dimension: Dimension, side: Side) -> Int {
  match dimension {
    :width => if side == :start { @x } else { @x + @width }
    :height => if side == :start { @y } else { @y + @height }
  }
}

// The frame of the group that an item is snapped in: itself if it's a sheet, or else the nearest
// panel or sheet among its ancestors, or else the root.
spec fn home_among(items: [Item], i: Int, dimension: Dimension) -> Int {
  decreases i
  claim result == 0
    or (0 < result <= i < items.size and items[result].along(dimension).role != :ordinary)
  claim if 0 < i < items.size { (result == i) == (items[i].along(dimension).role == :sheet) }

  if i <= 0 or i >= items.size { return 0 }
  if items[i].along(dimension).role == :sheet { return i }
  parent = items[i].parent
  if parent >= i { return 0 }
  if items[parent].along(dimension).role == :panel {
    parent
  } else {
    home_among(items, parent, dimension)
  }
}

spec fn Layout.home(self, i: Int, dimension: Dimension) -> Int { home_among(@items, i, dimension) }

// The item is snapped in the frame's group, or is the frame.
spec fn Layout.is_in(self, i: Int, frame: Int, dimension: Dimension) -> Bool {
  0 <= i < @items.size and (i == frame or @home(i, dimension) == frame)
}

// In the frame's group, an edge that was at or before another still is. Edges that coincided are
// each at or before the other, so they still coincide.
spec fn Layout.keeps_order(self, rects: [PixelRect], frame: Int, dimension: Dimension) -> Bool {
  every i in 0..@items.size {
    every j in 0..@items.size {
      every a: Side, b: Side {
        if @is_in(i, frame, dimension)
            and @is_in(j, frame, dimension)
            and is_at_most(@items[i].along(dimension).edge(a), @items[j].along(dimension).edge(b)) {
          rects[i].edge(dimension, a) <= rects[j].edge(dimension, b)
        }
      }
    }
  }
}

// In the frame's group, no edge is further than max_shift from its place, and the root's are on it.
spec fn Layout.stays_close(
  self,
  rects: [PixelRect],
  frame: Int,
  dimension: Dimension,
  scale: Fraction,
  max_shift: Size?,
) -> Bool {
  rects.size == @items.size and 0 <= frame < @items.size and every i in 0..@items.size {
    every side: Side {
      if @is_in(i, frame, dimension) {
        @is_close(rects, i, side, frame, dimension, scale, max_shift)
      }
    }
  }
}

spec fn Layout.is_close(
  self,
  rects: [PixelRect],
  i: Int,
  side: Side,
  frame: Int,
  dimension: Dimension,
  scale: Fraction,
  max_shift: Size?,
) -> Bool {
  require 0 <= i < @items.size and 0 <= frame < @items.size and rects.size == @items.size

  position = @items[i].along(dimension).edge(side)
  place = if frame == 0 {
    nearest_pixel(position, scale)
  } else {
    @items[frame].along(dimension).place_for(position, rects[frame], dimension, scale)
  }

  reach = if i == 0 { 0 } else { min(max_shift else subpixels.max_pixel, subpixels.max_pixel) }
  -reach <= rects[i].edge(dimension, side) - place <= reach
}

// The pixel that's nearest to a position's offset from this panel or sheet, which was snapped to
// the rectangle. It stops at a panel's far edge.
spec fn Extent.place_for(
  self,
  position: Fraction,
  rect: PixelRect,
  dimension: Dimension,
  scale: Fraction,
) -> Int {
  nearest = rect.edge(dimension, :start) + nearest_offset(@start, position, scale)
  end = rect.edge(dimension, :end)
  if @role == :sheet { return nearest }
  if not is_at_most(@end, position) { return min(nearest, end) }
  if not is_at_most(position, @end) { return max(nearest, end) }
  end
}

// The rules on edges hold in every item's group, and each sheet starts at its parent's start plus
// its own rounded offset.
spec fn Layout.has_tidy_edges(
  self,
  rects: [PixelRect],
  dimension: Dimension,
  scale: Fraction,
  max_shift: Size?,
) -> Bool {
  rects.size == @items.size and every i, item in @items {
    (frame, extent) = (@home(i, dimension), item.along(dimension))
    @stays_close(rects, frame, dimension, scale, max_shift)
      and @keeps_order(rects, frame, dimension)
      and if extent.role == :sheet {
        offset = nearest_offset(@items[item.parent].along(dimension).start, extent.start, scale)
        rects[i].edge(dimension, :start) == rects[item.parent].edge(dimension, :start) + offset
      }
  }
}

spec fn PixelRect.length(self, dimension: Dimension) -> Int {
  @edge(dimension, :end) - @edge(dimension, :start)
}

spec fn Layout.is_marked(self, stroke: Stroke) -> Bool {
  Int(stroke.item) < @items.size and @items[Int(stroke.item)].along(stroke.thickness).is_stroke
}

spec fn Layout.are_as_thick(self, a: Stroke, b: Stroke) -> Bool {
  first = @items[Int(a.item)].along(a.thickness).size
  second = @items[Int(b.item)].along(b.thickness).size
  is_at_most(first, second) and is_at_most(second, first)
}

spec fn Stroke.pixels(self, rects: [PixelRect]) -> Int { rects[Int(@item)].length(@thickness) }

// A stroke that isn't reported is visible, and matches every other such stroke of its thickness.
spec fn Layout.strokes_match(self, rects: [PixelRect], reported: [Stroke]) -> Bool {
  every a: Stroke, b: Stroke {
    if @is_marked(a) and @is_marked(b) and not reported.has(a) and not reported.has(b) {
      a.pixels(rects) >= 1 and (not @are_as_thick(a, b) or a.pixels(rects) == b.pixels(rects))
    }
  }
}

// A stroke that isn't reported has its exact thickness, rounded down or up, and never down to
// nothing.
spec fn Layout.strokes_are_rounded(
  self,
  rects: [PixelRect],
  reported: [Stroke],
  scale: Fraction,
) -> Bool {
  every stroke: Stroke {
    if @is_marked(stroke) and not reported.has(stroke) {
      subpixels.is_rounding(stroke.pixels(rects), @thickness(stroke), scale)
    }
  }
}

// What's reported is a stroke, and isn't as wide as any unreported stroke of its thickness.
spec fn Layout.reports_only_odd_strokes(self, rects: [PixelRect], reported: [Stroke]) -> Bool {
  every a in reported {
    @is_marked(a) and every b: Stroke {
      if @is_marked(b) and not reported.has(b) and @are_as_thick(a, b) {
        a.pixels(rects) != b.pixels(rects)
      }
    }
  }
}

spec fn Layout.thickness(self, stroke: Stroke) -> Fraction {
  @items[Int(stroke.item)].along(stroke.thickness).size
}

// Every position and size is within 2^40 pixels of zero.
spec fn Layout.is_in_range(self, scale: Fraction) -> Bool {
  every item in @items {
    every dimension: Dimension {
      extent = item.along(dimension)
      subpixels.is_in_range(subpixels.exactly(extent.start, scale))
        and subpixels.is_in_range(subpixels.exactly(extent.end, scale))
        and subpixels.is_in_range(subpixels.exactly(extent.size, scale))
    }
  }
}

// These are the strokes' thicknesses, and no others.
spec fn Layout.has_thicknesses(self, thicknesses: Thicknesses) -> Bool {
  (every stroke: Stroke {
    if @is_marked(stroke) { thicknesses.values.has(@thickness(stroke)) }
  })
    and every size in thicknesses.values {
      any stroke: Stroke { @is_marked(stroke) and @thickness(stroke) == size }
    }
}

spec fn Layout.lists_other_widths(
  self,
  rects: [PixelRect],
  reported: [Stroke],
  thicknesses: Thicknesses,
  widths: [Int],
) -> Bool {
  every stroke: Stroke {
    reported.has(stroke)
      == (@is_marked(stroke) and not @has_family_width(stroke, rects, thicknesses, widths))
  }
}

proof fn Layout.widths_are_rounded(
  self,
  rects: [PixelRect],
  reported: [Stroke],
  thicknesses: Thicknesses,
  widths: [Int],
  scale: Fraction,
) {
  require scale.numerator > 0 and rects.size == @items.size and @has_thicknesses(thicknesses)
  require @lists_other_widths(rects, reported, thicknesses, widths)
  require widths.size == thicknesses.values.size and every at, width in widths {
    is_rounded(width, subpixels.exactly(thicknesses.values[at], scale))
  }

  claim @strokes_are_rounded(rects, reported, scale)

  prove every stroke: Stroke {
    if @is_marked(stroke) and not reported.has(stroke) {
      subpixels.is_rounding(stroke.pixels(rects), @thickness(stroke), scale)
    }
  } by {
    rank_keeps_value(thicknesses, @thickness(stroke), scale)
    subpixels.rounds_the_exact_length(stroke.pixels(rects), @thickness(stroke), scale)
  }
}

spec fn Layout.has_family_width(
  self,
  stroke: Stroke,
  rects: [PixelRect],
  thicknesses: Thicknesses,
  widths: [Int],
) -> Bool {
  family = thicknesses.rank(@items[Int(stroke.item)].along(stroke.thickness).size)
  family < widths.size and stroke.pixels(rects) == widths[family]
}

spec fn Request.is_met(self, rects: [PixelRect]) -> Bool {
  match self {
    :equal(items, dimension) => (every item in items { Int(item) < rects.size })
      and every a in items {
        every b in items {
          rects[Int(a)].length(dimension) == rects[Int(b)].length(dimension)
        }
      }
    :square(item) =>
      Int(item) < rects.size and rects[Int(item)].length(:width) == rects[Int(item)].length(:height)
  }
}

spec fn Layout.lists_unmet_requests(self, rects: [PixelRect], listed: [RequestId]) -> Bool {
  every id: RequestId {
    listed.has(id) == (Int(id) < @requests.size and not @requests[Int(id)].is_met(rects))
  }
}

// The rectangles have the group's edges where the ruler does, counting from the frame's start.
spec fn Layout.is_measured(
  self,
  rects: [PixelRect],
  frame: Int,
  dimension: Dimension,
  ruler: Ruler,
) -> Bool {
  rects.size == @items.size and 0 <= frame < @items.size and every i in 0..@items.size {
    every side: Side {
      origin = if frame == 0 { 0 } else { rects[frame].edge(dimension, :start) }
      if @is_in(i, frame, dimension) {
        ruler.puts(@items[i].along(dimension).edge(side), rects[i].edge(dimension, side) - origin)
      }
    }
  }
}

// These are the group's edges, and no others.
spec fn Layout.has_edges(self, edges: Edges, frame: Int, dimension: Dimension) -> Bool {
  0 <= frame < @items.size
    and (every i, item in @items {
      every side: Side {
        if @is_in(i, frame, dimension) { edges.values.has(item.along(dimension).edge(side)) }
      }
    })
    and every position in edges.values {
      any i, item in @items {
        @is_in(i, frame, dimension)
          and (item.along(dimension).start == position or item.along(dimension).end == position)
      }
    }
}

spec fn Layout.can_place(
  self,
  pixels: [Int],
  edges: Edges,
  frame: Int,
  far_edge: FarEdge,
  dimension: Dimension,
  scale: Fraction,
  max_shift: Size?,
) -> Bool {
  require 0 <= frame < @items.size

  extent = @items[frame].along(dimension)
  origin = if frame == 0 { fraction.zero } else { extent.start }
  exact = edges.values.map(position => subpixels.exactly_between(origin, position, scale))
  is_arrangement(pixels, exact, extent.span(edges), far_edge, max_shift)
}

proof fn rank_keeps_value(ranking: Ranking, value: Fraction, scale: Fraction) {
  require ranking.values.has(value) and scale.numerator > 0
  claim ranking.rank(value) < ranking.values.size
  claim subpixels.exactly(ranking.values[ranking.rank(value)], scale)
    == subpixels.exactly(value, scale)

  // The value at that rank may be another fraction, but each is at most the other.
  ranking.rank_finds(value)
  subpixels.scaling_keeps_order(ranking.values[ranking.rank(value)], value, scale)

  // The same holds the other way around, so the two are equal.
  subpixels.scaling_keeps_order(value, ranking.values[ranking.rank(value)], scale)
}

proof fn rank_keeps_offset(edges: Edges, origin: Fraction, position: Fraction, scale: Fraction) {
  require edges.values.has(position) and scale.numerator > 0
  claim edges.rank(position) < edges.values.size
  claim subpixels.rounded(
    subpixels.exactly_between(origin, edges.values[edges.rank(position)], scale)
  ) == nearest_offset(origin, position, scale)

  // As in `rank_keeps_value`, the edge at that rank and the position are each at most the other.
  subpixels.offsets_keep_order(origin, edges.values[edges.rank(position)], position, scale)

  // This is the other way around.
  subpixels.offsets_keep_order(origin, position, edges.values[edges.rank(position)], scale)
  subpixels.rounding_an_offset_twice_is_harmless(origin, position, scale)
}

proof fn Layout.arranging_stays_close(
  self,
  rects: [PixelRect],
  frame: Int,
  far_edge: FarEdge,
  dimension: Dimension,
  ruler: Ruler,
  scale: Fraction,
  max_shift: Size?,
) {
  require scale.numerator > 0
    and @has_edges(ruler.edges, frame, dimension)
    and @is_measured(rects, frame, dimension, ruler)
  require @suits(far_edge, frame, dimension)
  require if far_edge is :at(size) { size == rects[frame].length(dimension) }
  require @can_place(ruler.pixels, ruler.edges, frame, far_edge, dimension, scale, max_shift)
  claim @stays_close(rects, frame, dimension, scale, max_shift)

  extent = @items[frame].along(dimension)
  origin = if frame == 0 { fraction.zero } else { extent.start }
  base = if frame == 0 { 0 } else { rects[frame].edge(dimension, :start) }
  prove ruler.edges.values.has(extent.edge(:end))
  prove every i in 0..@items.size {
    every side: Side {
      if @is_in(i, frame, dimension) {
        @is_close(rects, i, side, frame, dimension, scale, max_shift)
      }
    }
  } by {
    position = @items[i].along(dimension).edge(side)
    rank_keeps_offset(ruler.edges, origin, position, scale)
    subpixels.offset_from_zero_is_position(position, scale)
    ruler.edges.ranks_compare(position, extent.end)
    ruler.edges.ranks_compare(extent.end, position)
    prove ruler.pixels[ruler.edges.rank(position)] == rects[i].edge(dimension, side) - base
  }
}

proof fn Layout.measuring_keeps_order(
  self,
  rects: [PixelRect],
  frame: Int,
  dimension: Dimension,
  ruler: Ruler,
) {
  require @is_measured(rects, frame, dimension, ruler)
  claim @keeps_order(rects, frame, dimension)

  ruler.keeps_order()
}
