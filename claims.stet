// The terms that the package's claims use, and the lemmas that prove them.
part of pixelsnap

type Side = start | end

spec fn Extent.edge(self, side: Side) -> Fraction {
  if side == :start { @start } else { @end }
}

spec fn PixelRect.edge(self, dimension: Dimension, side: Side) -> Int {
  match dimension {
    :width => if side == :start { @x } else { @x + @width }
    :height => if side == :start { @y } else { @y + @height }
  }
}

// An edge that was at or before another still is. Edges that coincided are each at or before the
// other, so they still coincide.
spec fn Layout.keeps_order(self, rects: [PixelRect], dimension: Dimension) -> Bool {
  every i in 0..@items.size {
    every j in 0..@items.size {
      every a: Side, b: Side {
        if is_at_most(@items[i].along(dimension).edge(a), @items[j].along(dimension).edge(b)) {
          rects[i].edge(dimension, a) <= rects[j].edge(dimension, b)
        }
      }
    }
  }
}

// The root's edges are on their nearest pixels, and no edge is further than max_shift from its own.
spec fn Layout.stays_close(
  self,
  rects: [PixelRect],
  dimension: Dimension,
  scale: Fraction,
  max_shift: Size?,
) -> Bool {
  rects.size == @items.size and every i in 0..@items.size {
    every side: Side { @is_close(rects, i, side, dimension, scale, max_shift) }
  }
}

spec fn Layout.is_close(
  self,
  rects: [PixelRect],
  i: Int,
  side: Side,
  dimension: Dimension,
  scale: Fraction,
  max_shift: Size?,
) -> Bool {
  require 0 <= i < @items.size and i < rects.size

  shift =
    rects[i].edge(dimension, side) - nearest_pixel(@items[i].along(dimension).edge(side), scale)
  reach = if i == 0 { 0 } else { min(max_shift else subpixels.max_pixel, subpixels.max_pixel) }
  -reach <= shift <= reach
}

spec fn PixelRect.length(self, dimension: Dimension) -> Int {
  @edge(dimension, :end) - @edge(dimension, :start)
}

spec fn Layout.is_marked(self, stroke: Stroke) -> Bool {
  Int(stroke.item) < @items.size and @items[Int(stroke.item)].along(stroke.thickness).is_stroke
}

spec fn Layout.are_as_thick(self, a: Stroke, b: Stroke) -> Bool {
  first = @items[Int(a.item)].along(a.thickness).size
  second = @items[Int(b.item)].along(b.thickness).size
  is_at_most(first, second) and is_at_most(second, first)
}

spec fn Stroke.pixels(self, rects: [PixelRect]) -> Int { rects[Int(@item)].length(@thickness) }

// A stroke that isn't reported is visible, and matches every other such stroke of its thickness.
spec fn Layout.strokes_match(self, rects: [PixelRect], reported: [Stroke]) -> Bool {
  every a: Stroke, b: Stroke {
    if @is_marked(a) and @is_marked(b) and not reported.has(a) and not reported.has(b) {
      a.pixels(rects) >= 1 and (not @are_as_thick(a, b) or a.pixels(rects) == b.pixels(rects))
    }
  }
}

spec fn Layout.has_family_width(
  self,
  stroke: Stroke,
  rects: [PixelRect],
  thicknesses: Edges,
  widths: [Int],
) -> Bool {
  family = thicknesses.rank(@items[Int(stroke.item)].along(stroke.thickness).size)
  family < widths.size and stroke.pixels(rects) == widths[family]
}

spec fn Request.is_met(self, rects: [PixelRect]) -> Bool {
  (every item in @items { Int(item) < rects.size }) and every a in @items {
    every b in @items {
      rects[Int(a)].length(@dimension) == rects[Int(b)].length(@dimension)
    }
  }
}

spec fn Layout.lists_unmet_requests(self, rects: [PixelRect], listed: [RequestId]) -> Bool {
  every id: RequestId {
    listed.has(id) == (Int(id) < @requests.size and not @requests[Int(id)].is_met(rects))
  }
}

spec fn Layout.is_measured(self, rects: [PixelRect], dimension: Dimension, ruler: Ruler) -> Bool {
  rects.size == @items.size and every i in 0..@items.size {
    every side: Side {
      ruler.puts(@items[i].along(dimension).edge(side), rects[i].edge(dimension, side))
    }
  }
}

// These are the items' edges, and no others.
spec fn Layout.has_edges(self, edges: Edges, dimension: Dimension) -> Bool {
  (every item in @items {
    every side: Side { edges.positions.has(item.along(dimension).edge(side)) }
  })
    and every position in edges.positions {
      any item in @items {
        item.along(dimension).start == position or item.along(dimension).end == position
      }
    }
}

spec fn Layout.can_place(
  self,
  pixels: [Int],
  edges: Edges,
  dimension: Dimension,
  scale: Fraction,
  max_shift: Size?,
) -> Bool {
  exact = edges.positions.map(position => subpixels.exactly(position, scale))
  is_arrangement(pixels, exact, @items[0].along(dimension).span(edges), max_shift)
}

proof fn rank_keeps_place(edges: Edges, position: Fraction, scale: Fraction) {
  require edges.positions.has(position) and scale.numerator > 0
  claim edges.rank(position) < edges.positions.size
  claim subpixels.exactly(edges.positions[edges.rank(position)], scale)
    == subpixels.exactly(position, scale)

  edges.rank_finds(position)
  subpixels.scaling_keeps_order(edges.positions[edges.rank(position)], position, scale)
  subpixels.scaling_keeps_order(position, edges.positions[edges.rank(position)], scale)
}

proof fn Layout.arranging_stays_close(
  self,
  rects: [PixelRect],
  dimension: Dimension,
  ruler: Ruler,
  scale: Fraction,
  max_shift: Size?,
) {
  require scale.numerator > 0
    and @has_edges(ruler.edges, dimension)
    and @is_measured(rects, dimension, ruler)
  require @can_place(ruler.pixels, ruler.edges, dimension, scale, max_shift)
  claim @stays_close(rects, dimension, scale, max_shift)

  prove every i in 0..@items.size {
    every side: Side { @is_close(rects, i, side, dimension, scale, max_shift) }
  } by {
    position = @items[i].along(dimension).edge(side)
    rank_keeps_place(ruler.edges, position, scale)
    subpixels.rounding_twice_is_harmless(position, scale)
    prove ruler.pixels[ruler.edges.rank(position)] == rects[i].edge(dimension, side)
  }
}

proof fn Layout.measuring_keeps_order(
  self,
  rects: [PixelRect],
  dimension: Dimension,
  ruler: Ruler,
) {
  require @is_measured(rects, dimension, ruler)
  claim @keeps_order(rects, dimension)

  ruler.keeps_order()
}
