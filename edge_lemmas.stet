// Why a group's edges keep their order and stay close, once a ruler has measured them.
part of pixelsnap

// The rectangles have the group's edges where the ruler does, counting from the frame's start.
spec fn Layout.is_measured(
  self,
  rects: [PixelRect],
  frame: Int,
  dimension: Dimension,
  ruler: Ruler,
) -> Bool {
  rects.size == @items.size and 0 <= frame < @items.size and every i in 0..@items.size {
    every side: Side {
      origin = if frame == 0 { 0 } else { rects[frame].edge(dimension, :start) }
      if @is_in(i, frame, dimension) {
        ruler.puts(@items[i].along(dimension).edge(side), rects[i].edge(dimension, side) - origin)
      }
    }
  }
}

// These are the group's edges, and no others.
spec fn Layout.has_edges(self, edges: Edges, frame: Int, dimension: Dimension) -> Bool {
  0 <= frame < @items.size
    and (every i, item in @items {
      every side: Side {
        if @is_in(i, frame, dimension) { edges.values.has(item.along(dimension).edge(side)) }
      }
    })
    and every position in edges.values {
      any i, item in @items {
        @is_in(i, frame, dimension)
          and (item.along(dimension).start == position or item.along(dimension).end == position)
      }
    }
}

spec fn Layout.can_place(
  self,
  pixels: [Int],
  edges: Edges,
  frame: Int,
  far_edge: FarEdge,
  dimension: Dimension,
  scale: Fraction,
  max_shift: Size?,
) -> Bool {
  require 0 <= frame < @items.size

  extent = @items[frame].along(dimension)
  origin = if frame == 0 { fraction.zero } else { extent.start }
  exact = edges.values.map(position => subpixels.exactly_between(origin, position, scale))
  is_arrangement(pixels, exact, extent.span(edges), far_edge, max_shift)
}

proof fn rank_keeps_value(ranking: Ranking, value: Fraction, scale: Fraction) {
  require ranking.values.has(value) and scale.numerator > 0
  claim ranking.rank(value) < ranking.values.size
  claim subpixels.exactly(ranking.values[ranking.rank(value)], scale)
    == subpixels.exactly(value, scale)

  // The value at that rank may be another fraction, but each is at most the other.
  ranking.rank_finds(value)
  subpixels.scaling_keeps_order(ranking.values[ranking.rank(value)], value, scale)

  // The same holds the other way around, so the two are equal.
  subpixels.scaling_keeps_order(value, ranking.values[ranking.rank(value)], scale)
}

proof fn rank_keeps_offset(edges: Edges, origin: Fraction, position: Fraction, scale: Fraction) {
  require edges.values.has(position) and scale.numerator > 0
  claim edges.rank(position) < edges.values.size
  claim subpixels.rounded(
    subpixels.exactly_between(origin, edges.values[edges.rank(position)], scale)
  ) == nearest_offset(origin, position, scale)

  // As in `rank_keeps_value`, the edge at that rank and the position are each at most the other.
  subpixels.offsets_keep_order(origin, edges.values[edges.rank(position)], position, scale)

  // This is the other way around.
  subpixels.offsets_keep_order(origin, position, edges.values[edges.rank(position)], scale)
  subpixels.rounding_an_offset_twice_is_harmless(origin, position, scale)
}

proof fn Layout.arranging_stays_close(
  self,
  rects: [PixelRect],
  frame: Int,
  far_edge: FarEdge,
  dimension: Dimension,
  ruler: Ruler,
  scale: Fraction,
  max_shift: Size?,
) {
  require scale.numerator > 0
    and @has_edges(ruler.edges, frame, dimension)
    and @is_measured(rects, frame, dimension, ruler)
  require @suits(far_edge, frame, dimension)
  require if far_edge is :at(size) { size == rects[frame].length(dimension) }
  require @can_place(ruler.pixels, ruler.edges, frame, far_edge, dimension, scale, max_shift)
  claim @stays_close(rects, frame, dimension, scale, max_shift)

  extent = @items[frame].along(dimension)
  origin = if frame == 0 { fraction.zero } else { extent.start }
  base = if frame == 0 { 0 } else { rects[frame].edge(dimension, :start) }
  prove ruler.edges.values.has(extent.edge(:end))
  prove every i in 0..@items.size {
    every side: Side {
      if @is_in(i, frame, dimension) {
        @is_close(rects, i, side, frame, dimension, scale, max_shift)
      }
    }
  } by {
    position = @items[i].along(dimension).edge(side)
    rank_keeps_offset(ruler.edges, origin, position, scale)
    subpixels.offset_from_zero_is_position(position, scale)
    ruler.edges.ranks_compare(position, extent.end)
    ruler.edges.ranks_compare(extent.end, position)
    prove ruler.pixels[ruler.edges.rank(position)] == rects[i].edge(dimension, side) - base
  }
}

proof fn Layout.measuring_keeps_order(
  self,
  rects: [PixelRect],
  frame: Int,
  dimension: Dimension,
  ruler: Ruler,
) {
  require @is_measured(rects, frame, dimension, ruler)
  claim @keeps_order(rects, frame, dimension)

  ruler.keeps_order()
}
