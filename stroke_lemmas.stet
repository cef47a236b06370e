// Why a stroke that isn't reported has a right width, and why none of those outside the panels and
// sheets is reported when there's room for them.
part of pixelsnap

// These are the strokes' thicknesses, and no others.
spec fn Layout.has_thicknesses(self, thicknesses: Thicknesses) -> Bool {
  (every stroke: Stroke {
    if @is_marked(stroke) { thicknesses.values.has(@thickness(stroke)) }
  })
    and every size in thicknesses.values {
      any stroke: Stroke { @is_marked(stroke) and @thickness(stroke) == size }
    }
}

spec fn Layout.has_family_width(
  self,
  stroke: Stroke,
  rects: [PixelRect],
  thicknesses: Thicknesses,
  widths: [Int],
) -> Bool {
  family = thicknesses.rank(@items[Int(stroke.item)].along(stroke.thickness).size)
  family < widths.size and stroke.pixels(rects) == widths[family]
}

spec fn Layout.lists_other_widths(
  self,
  rects: [PixelRect],
  reported: [Stroke],
  thicknesses: Thicknesses,
  widths: [Int],
) -> Bool {
  every stroke: Stroke {
    reported.has(stroke)
      == (@is_marked(stroke) and not @has_family_width(stroke, rects, thicknesses, widths))
  }
}

proof fn Layout.widths_are_rounded(
  self,
  rects: [PixelRect],
  reported: [Stroke],
  thicknesses: Thicknesses,
  widths: [Int],
  scale: Fraction,
) {
  require scale.numerator > 0 and rects.size == @items.size and @has_thicknesses(thicknesses)
  require @lists_other_widths(rects, reported, thicknesses, widths)
  require widths.size == thicknesses.values.size and every at, width in widths {
    rounds_subpixels(width, subpixels.exactly(thicknesses.values[at], scale))
  }

  claim @strokes_are_rounded(rects, reported, scale)

  prove every stroke: Stroke {
    if @is_marked(stroke) and not reported.has(stroke) {
      subpixels.rounds_length(stroke.pixels(rects), @thickness(stroke), scale)
    }
  } by {
    rank_keeps_value(thicknesses, @thickness(stroke), scale)
    subpixels.subpixels_round_like_their_length(stroke.pixels(rects), @thickness(stroke), scale)
  }
}

// The stroke belongs in a family of this rank, and has this span.
spec fn Layout.belongs_at(
  self,
  stroke: Stroke,
  rank: Int,
  span: Span,
  thicknesses: Thicknesses,
  edges: Edges,
) -> Bool {
  Int(stroke.item) < @items.size
    and @thickness(stroke).numerator != 0
    and thicknesses.rank(@thickness(stroke)) == rank
    and @items[Int(stroke.item)].along(stroke.thickness).span(edges) == span
}

// The same, in the root's group and this dimension.
spec fn Layout.is_in_root_family(
  self,
  stroke: Stroke,
  rank: Int,
  span: Span,
  thicknesses: Thicknesses,
  edges: Edges,
  dimension: Dimension,
) -> Bool {
  @is_outside(stroke)
    and stroke.thickness == dimension
    and @belongs_at(stroke, rank, span, thicknesses, edges)
}

// There's a family for each thickness, with exactly its strokes' spans.
spec fn Layout.are_root_families(
  self,
  families: [Family],
  thicknesses: Thicknesses,
  edges: Edges,
  dimension: Dimension,
  scale: Fraction,
) -> Bool {
  families.size == thicknesses.values.size and every rank, family in families {
    family.thickness == subpixels.exactly(thicknesses.values[rank], scale) and every span: Span {
      family.spans.has(span) == any stroke: Stroke {
        @is_in_root_family(stroke, rank, span, thicknesses, edges, dimension)
      }
    }
  }
}

// The pixel that the rectangles give to an edge in the root's group.
spec fn Layout.pixel_of(self, position: Fraction, rects: [PixelRect], dimension: Dimension) -> Int {
  if rects.size != @items.size { return 0 }
  all = range_list(0, @items.size)
  if all.find_where(i => @has_edge_at(position, i, :start, dimension)) is some(i) {
    return rects[i].edge(dimension, :start)
  }

  if all.find_where(i => @has_edge_at(position, i, :end, dimension)) is some(i) {
    return rects[i].edge(dimension, :end)
  }

  0
}

spec fn Layout.has_edge_at(
  self,
  position: Fraction,
  i: Int,
  side: Side,
  dimension: Dimension,
) -> Bool {
  @is_in(i, 0, dimension) and @items[i].along(dimension).edge(side) == position
}

// Ideal rectangles give each edge a pixel, and the solver allows those pixels.
proof fn Layout.solver_has_room(
  self,
  solver: Solver,
  families: [Family],
  thicknesses: Thicknesses,
  edges: Edges,
  dimension: Dimension,
  scale: Fraction,
  max_shift: Size?,
) {
  require scale.numerator > 0 and @has_edges(edges, 0, dimension) and @has_thicknesses(thicknesses)
  require @are_root_families(families, thicknesses, edges, dimension, scale)
  require every way: List<Int> {
    solver.allows(way) == @can_place(way, edges, 0, :nearest, dimension, scale, max_shift)
  }

  require every position in edges.values {
    subpixels.is_offset(subpixels.exactly_between(fraction.zero, position, scale))
  }

  require any rects: List<PixelRect> { @is_ideal(rects, dimension, scale, max_shift) }
  claim has_room(solver, families)

  prove every rects: List<PixelRect> {
    if @is_ideal(rects, dimension, scale, max_shift) { has_room(solver, families) }
  } by {
    way = edges.values.map(position => @pixel_of(position, rects, dimension))
    @ideal_is_arrangement(rects, way, edges, dimension, scale, max_shift)
    @ideal_fits(rects, way, families, thicknesses, edges, dimension, scale)
  }
}

// The way has each edge where the rectangles do.
spec fn Layout.has_pixels(
  self,
  rects: [PixelRect],
  way: [Int],
  edges: Edges,
  dimension: Dimension,
) -> Bool {
  rects.size == @items.size and every i, item in @items {
    every side: Side {
      rank = edges.rank(item.along(dimension).edge(side))
      if @is_in(i, 0, dimension) {
        rank < way.size and way[rank] == rects[i].edge(dimension, side)
      }
    }
  }
}

proof fn Layout.ideal_is_arrangement(
  self,
  rects: [PixelRect],
  way: [Int],
  edges: Edges,
  dimension: Dimension,
  scale: Fraction,
  max_shift: Size?,
) {
  require scale.numerator > 0
    and @has_edges(edges, 0, dimension)
    and @is_ideal(rects, dimension, scale, max_shift)
  require way == edges.values.map(position => @pixel_of(position, rects, dimension))
  claim @has_pixels(rects, way, edges, dimension)
  claim @can_place(way, edges, 0, :nearest, dimension, scale, max_shift)

  prove every at, position in edges.values {
    any i in 0..@items.size {
      any side: Side {
        @has_edge_at(position, i, side, dimension) and rects[i].edge(dimension, side) == way[at]
      }
    }
  }

  prove every i, item in @items {
    every side: Side {
      rank = edges.rank(item.along(dimension).edge(side))
      if @is_in(i, 0, dimension) {
        rank < way.size and way[rank] == rects[i].edge(dimension, side)
      }
    }
  } by {
    if @is_in(i, 0, dimension) { edges.rank_finds(item.along(dimension).edge(side)) }
  }

  prove every at in 1..way.size { way[at - 1] <= way[at] } by {
    prove is_at_most(edges.values[at - 1], edges.values[at])
  }

  prove every position in edges.values {
    subpixels.rounded(subpixels.exactly_between(fraction.zero, position, scale))
      == nearest_pixel(position, scale)
  } by {
    subpixels.offset_from_zero_is_position(position, scale)
    subpixels.rounding_twice_is_harmless(position, scale)
  }

  prove every side: Side {
    position = @items[0].along(dimension).edge(side)
    edges.rank(position) < way.size
      and way[edges.rank(position)] == nearest_pixel(edges.values[edges.rank(position)], scale)
  } by {
    position = @items[0].along(dimension).edge(side)
    rank_keeps_value(edges, position, scale)
    subpixels.rounding_twice_is_harmless(position, scale)
    subpixels.rounding_twice_is_harmless(edges.values[edges.rank(position)], scale)
  }
}

proof fn Layout.family_has_nearest_width(
  self,
  stroke: Stroke,
  families: [Family],
  thicknesses: Thicknesses,
  scale: Fraction,
) {
  require scale.numerator > 0 and @has_thicknesses(thicknesses) and @is_marked(stroke)
  require families.size == thicknesses.values.size and every rank, family in families {
    family.thickness == subpixels.exactly(thicknesses.values[rank], scale)
  }

  claim thicknesses.rank(@thickness(stroke)) < families.size
  claim families[thicknesses.rank(@thickness(stroke))].ideal()
    == max(nearest_pixel(@thickness(stroke), scale), 1)

  rank_keeps_value(thicknesses, @thickness(stroke), scale)
  subpixels.rounding_twice_is_harmless(@thickness(stroke), scale)
}

proof fn Layout.ideal_fits(
  self,
  rects: [PixelRect],
  way: [Int],
  families: [Family],
  thicknesses: Thicknesses,
  edges: Edges,
  dimension: Dimension,
  scale: Fraction,
) {
  require scale.numerator > 0 and @has_thicknesses(thicknesses)
  require @are_root_families(families, thicknesses, edges, dimension, scale)
  require @has_pixels(rects, way, edges, dimension) and @has_nearest_widths(rects, dimension, scale)
  claim all_fit(families, way)

  prove every stroke: Stroke {
    if @is_marked(stroke) {
      rank = thicknesses.rank(@thickness(stroke))
      rank < families.size
        and families[rank].ideal() == max(nearest_pixel(@thickness(stroke), scale), 1)
    }
  } by {
    @family_has_nearest_width(stroke, families, thicknesses, scale)
  }

  // A family's span is some stroke's, and is as long as that stroke is wide.
  prove every stroke: Stroke {
    if @is_outside(stroke) and stroke.thickness == dimension {
      span = @items[Int(stroke.item)].along(dimension).span(edges)
      span.start < way.size
        and span.end < way.size
        and way[span.end] - way[span.start] == stroke.pixels(rects)
    }
  }
}

// The ideal rectangles only show that no stroke has zero thickness, as the families leave those
// out.
proof fn Layout.fitting_gives_nearest_widths(
  self,
  rects: [PixelRect],
  families: [Family],
  thicknesses: Thicknesses,
  ruler: Ruler,
  dimension: Dimension,
  scale: Fraction,
  max_shift: Size?,
) {
  require scale.numerator > 0 and @has_thicknesses(thicknesses)
  require @are_root_families(families, thicknesses, ruler.edges, dimension, scale)
  require @is_measured(rects, 0, dimension, ruler) and all_fit(families, ruler.pixels)
  require any ideal: List<PixelRect> { @is_ideal(ideal, dimension, scale, max_shift) }
  claim @has_nearest_widths(rects, dimension, scale)
  claim every stroke: Stroke {
    if @is_outside(stroke) and stroke.thickness == dimension {
      rank = thicknesses.rank(@thickness(stroke))
      rank < families.size and stroke.pixels(rects) == families[rank].ideal()
    }
  }

  prove every stroke: Stroke {
    if @is_outside(stroke) and stroke.thickness == dimension {
      rank = thicknesses.rank(@thickness(stroke))
      rank < families.size
        and stroke.pixels(rects) == families[rank].ideal()
        and stroke.pixels(rects) == max(nearest_pixel(@thickness(stroke), scale), 1)
    }
  } by {
    extent = @items[Int(stroke.item)].along(dimension)
    @family_has_nearest_width(stroke, families, thicknesses, scale)
    extent.is_in_order()
    prove every ideal: List<PixelRect> {
      if @is_ideal(ideal, dimension, scale, max_shift) { extent.size.numerator != 0 }
    } by {
      prove stroke.pixels(ideal) >= 1 and @is_in(Int(stroke.item), 0, dimension)
      prove not is_at_most(extent.edge(:end), extent.edge(:start))
    }

    prove extent.size.numerator != 0
    prove @is_in_root_family(
      stroke,
      thicknesses.rank(extent.size),
      extent.span(ruler.edges),
      thicknesses,
      ruler.edges,
      dimension,
    )
  }
}

proof fn Layout.room_is_used(
  self,
  rects: [PixelRect],
  reported: [Stroke],
  rulers: Rulers,
  draft: Draft,
  dimension: Dimension,
  scale: Fraction,
  max_shift: Size?,
) {
  spec groups = draft.groups[Int(dimension)]

  require @is_draft(draft, scale, max_shift)
    and @is_snapped(rects, rulers, groups, dimension, scale, max_shift)
  require @lists_other_widths(rects, reported, draft.thicknesses, draft.widths)

  claim if @has_room_for_strokes(scale, max_shift) {
    @has_nearest_widths(rects, dimension, scale)
      and every stroke in reported { stroke.thickness != dimension or not @is_outside(stroke) }
  }

  if @has_room_for_strokes(scale, max_shift) {
    // The root's ruler measures the strokes outside, and its group held them to their widths.
    @rules_hold_in_frame(0, rects, rulers, groups, dimension, scale, max_shift)
    prove @may_move_to(rulers[0].pixels, groups[0], 0, dimension)
    @fitting_gives_nearest_widths(
      rects,
      draft.families[Int(dimension)],
      draft.thicknesses,
      rulers[0],
      dimension,
      scale,
      max_shift,
    )
  }
}
