// Takes a layout from exact fractions to edges, from those to pixels, and back to rectangles.
part of pixelsnap

// Rounds every item to whole pixels. The scale is the number of device pixels in a layout unit.
//
// An edge moves as far as the strokes and requests need. If you'd rather have those reported than
// have any edge more than a few pixels from its nearest one, give that number as max_shift.
pub fn Layout.snap(self, scale: Fraction, max_shift: Size? = none) -> Snapped fails LayoutError {
  claim if fails { scale.numerator <= 0 or not @is_in_range(scale) }
  claim if succeeds { result.rects.size == @items.size }

  // In each group, edges neither split nor swap, and max_shift is kept. The root is pinned, and
  // each sheet starts where it should.
  claim if succeeds {
    @has_tidy_edges(result.rects, :width, scale, max_shift)
      and @has_tidy_edges(result.rects, :height, scale, max_shift)
  }

  // Strokes that aren't reported are right, and those that are reported differ from them.
  claim if succeeds { @strokes_match(result.rects, result.lacking_room) }
  claim if succeeds {
    @strokes_are_rounded(result.rects, result.lacking_room, scale)
  }

  claim if succeeds { @reports_only_odd_strokes(result.rects, result.lacking_room) }

  // The strokes outside every panel and sheet all get their nearest widths, with no report, exactly
  // when there's room for that.
  claim if succeeds {
    @has_room_for_strokes(scale, max_shift)
      == (result.lacking_room.all(stroke => not @is_outside(stroke))
        and @has_nearest_widths(result.rects, :width, scale)
        and @has_nearest_widths(result.rects, :height, scale))
  }

  claim if succeeds { @lists_unmet_requests(result.rects, result.unmet_requests) }

  // This one is only a step toward the two promises at the end of claims.stet.
  claim if succeeds {
    @without_requests().draft(scale, max_shift) returns draft
      and @respects_draft(result.rects, draft.groups[0], :width)
      and @respects_draft(result.rects, draft.groups[1], :height)
  }

  if scale.numerator <= 0 { fail :scale_not_positive }

  // The draft can't see the requests, so it's the same with or without them.
  draft = @without_requests().draft(scale, max_shift)
  proof @shares_draft(@without_requests(), draft, scale, max_shift)
  spec drafted = draft
  Draft { groupings, groups, thicknesses, widths, .. } = take draft
  [across, down] = @grant_requests(groups, groupings, scale)
  rects = @rects(groupings, across, down, scale)
  proof @edges_come_out_tidy(rects, across, drafted.groups[0], :width, scale, max_shift)
  proof @edges_come_out_tidy(rects, down, drafted.groups[1], :height, scale, max_shift)
  lacking_room = @lacking_room(rects, thicknesses, widths)
  proof @widths_are_rounded(rects, lacking_room, thicknesses, widths, scale)
  proof @room_is_used(rects, lacking_room, across, drafted, :width, scale, max_shift)
  proof @room_is_used(rects, lacking_room, down, drafted, :height, scale, max_shift)
  Snapped { rects, lacking_room, unmet_requests: @unmet_requests(rects) }
}

fn Layout.without_requests(self) -> Layout { Layout { items: @items } }

// The edges where they'd end up if nothing had been requested, with the strokes' widths fixed.
type Draft {
  groupings: [Grouping; 2],
  groups: [Groups; 2],
  thicknesses: Thicknesses,
  families: [List<Family>; 2],
  widths: List<Int>,
}

fn Layout.draft(self, scale: Fraction, max_shift: Size?) -> Draft fails LayoutError {
  proved require scale.numerator > 0
  claim if fails { not @is_in_range(scale) }
  claim if succeeds { @is_draft(result, scale, max_shift) }

  groupings = [@grouping(:width), @grouping(:height)]
  edges = [@edges(0, groupings[0].items[0], :width), @edges(0, groupings[1].items[0], :height)]
  var axes = [
    @axis(edges[0], 0, :nearest, :width, scale, max_shift),
    @axis(edges[1], 0, :nearest, :height, scale, max_shift),
  ]

  spec unmarked = axes

  // The strokes outside every panel and sheet settle the widths.
  thicknesses = @thicknesses()
  families = [
    @families(0, groupings[0].items[0], edges[0], thicknesses, :width, scale),
    @families(0, groupings[1].items[0], edges[1], thicknesses, :height, scale),
  ]

  widths = fix_widths(edit axes, families)
  prove if @has_room_for_strokes(scale, max_shift) { room_on_both(unmarked, families) } by {
    @solver_has_room(
      unmarked[0].solver,
      families[0],
      thicknesses,
      edges[0],
      :width,
      scale,
      max_shift,
    )
    @solver_has_room(
      unmarked[1].solver,
      families[1],
      thicknesses,
      edges[1],
      :height,
      scale,
      max_shift,
    )
  }

  axes[0].place()
  axes[1].place()

  var groups = [Groups(), Groups()]
  spec placed = axes
  for at, axis in take axes {
    invariant every done in 0..2 {
      (every frame, _ in groups[done] { frame == 0 })
        and if done < at {
          groups[done].get(0) is some(group)
            and group.edges == edges[done]
            and group.far_edge == :nearest
            and identical(group.axis, placed[done])
        }
    }

    groups[at][0] = Group { edges: edges[at], far_edge: :nearest, axis }
  }

  prove groups[0].has(0) and groups[1].has(0)
  prove @confines_edges(groups[0][0], 0, :width, scale, max_shift)
  prove @confines_edges(groups[1][0], 0, :height, scale, max_shift)
  @draft_contents(edit groups[0], groupings[0], thicknesses, widths, :width, scale, max_shift)
  @draft_contents(edit groups[1], groupings[1], thicknesses, widths, :height, scale, max_shift)
  Draft { groupings, groups, thicknesses, families, widths }
}

fn Layout.unmet_requests(self, rects: [PixelRect]) -> List<RequestId> {
  claim @lists_unmet_requests(rects, result)

  var unmet = List<RequestId>()
  for at, request in @requests {
    if not request.has_one_size(rects) { unmet.push(RequestId(at)) }
  }

  unmet
}

fn Request.has_one_size(self, rects: [PixelRect]) -> Bool {
  claim result == @is_met(rects)

  match self {
    :equal(items, dimension) => {
      first = items.first() else return true
      size = rects[Int(first)].size(dimension)
      for item in items {
        if rects[Int(item)].size(dimension) != size { return false }
      }

      true
    }
    :square(item) => rects[Int(item)].width == rects[Int(item)].height
  }
}

fn Layout.lacking_room(
  self,
  rects: [PixelRect],
  thicknesses: Thicknesses,
  widths: [Int],
) -> List<Stroke> {
  proved require rects.size == @items.size and widths.all(width => width >= 1)
  claim @strokes_match(rects, result) and @reports_only_odd_strokes(rects, result)
  claim @lists_other_widths(rects, result, thicknesses, widths)

  strokes = @strokes()
  var lacking = List<Stroke>()
  for at, stroke in strokes {
    invariant every done in strokes[..at] {
      lacking.has(done) or @has_family_width(done, rects, thicknesses, widths)
    }

    invariant every listed in lacking {
      strokes.has(listed) and not @has_family_width(listed, rects, thicknesses, widths)
    }

    width = widths[thicknesses.rank(@extent(stroke).size)]
    if rects[Int(stroke.item)].size(stroke.thickness) != width { lacking.push(stroke) }
  }

  proof thicknesses.ranks_keep_order()
  lacking
}

fn Layout.edges(self, frame: Size, items: [Size], dimension: Dimension) -> Edges {
  proved require frame < @items.size and @lists_items(items, frame, dimension)
  claim @has_edges(result, frame, dimension)

  gather(([frame] + items).flat_map(at => [
    @items[at].along(dimension).start,
    @items[at].along(dimension).end,
  ]))
}

fn Layout.axis(
  self,
  edges: Edges,
  frame: Size,
  far_edge: FarEdge,
  dimension: Dimension,
  scale: Fraction,
  max_shift: Size?,
) -> Axis fails LayoutError {
  proved require scale.numerator > 0 and @has_edges(edges, frame, dimension)
  claim if fails { not @is_in_range(scale) }
  claim if succeeds and frame == 0 {
    every position in edges.values {
      subpixels.is_offset(subpixels.exactly_between(fraction.zero, position, scale))
    }
  }

  claim if succeeds {
    every way: List<Int> {
      result.solver.allows(way)
        == @can_place(way, edges, frame, far_edge, dimension, scale, max_shift)
    }
  }

  // If the outermost edges are in range on the device, they all are.
  for at in [0, edges.values.size - 1] { _ = scaled(edges.values[at], scale) }

  extent = @items[frame].along(dimension)
  origin = if frame == 0 { fraction.zero } else { extent.start }
  exact = edges.values.map(position => subpixels.between(origin, position, scale))
  prove every at in 1..exact.size { exact[at - 1] <= exact[at] } by {
    subpixels.offsets_keep_order(origin, edges.values[at - 1], edges.values[at], scale)
  }

  Axis(exact, extent.span(edges), far_edge, max_shift)
}

fn Extent.span(self, edges: Edges) -> Span {
  Span { start: edges.rank(@start), end: edges.rank(@end) }
}

fn Layout.strokes(self) -> List<Stroke> {
  claim every stroke: Stroke { result.has(stroke) == @is_marked(stroke) }

  var strokes = List<Stroke>()
  for at, item in @items {
    id = ItemId(at)
    if item.horizontal.is_stroke { strokes.push(Stroke { item: id, thickness: :width }) }
    if item.vertical.is_stroke { strokes.push(Stroke { item: id, thickness: :height }) }
  }

  strokes
}

fn Layout.extent(self, stroke: Stroke) -> read Extent {
  @items[stroke.item].along(stroke.thickness)
}

// The strokes' exact thicknesses, thinnest first. Whatever is kept for each goes by its rank.
type Thicknesses = Ranking

fn Layout.thicknesses(self) -> Thicknesses {
  claim @has_thicknesses(result)

  gather(@strokes().map(stroke => @extent(stroke).size))
}

// Returns the strokes among a group's items, thinnest first. The root's group settles every width,
// so it has a family even for a thickness that it has no strokes of.
fn Layout.families(
  self,
  frame: Size,
  items: [Size],
  edges: Edges,
  thicknesses: Thicknesses,
  dimension: Dimension,
  scale: Fraction,
) -> List<Family> fails LayoutError {
  proved require @has_thicknesses(thicknesses) and @lists_items(items, frame, dimension)
  claim if succeeds and frame == 0 {
    @are_root_families(result, thicknesses, edges, dimension, scale)
  }

  claim if fails { not @is_in_range(scale) }

  // Each thickness is some stroke's, so it's in range if the layout is.
  prove if @is_in_range(scale) {
    every size in thicknesses.values { subpixels.is_in_range(subpixels.exactly(size, scale)) }
  }

  spans = @spans_by_rank(@strokes_among(items, dimension), edges, thicknesses)
  prove if frame == 0 {
    every rank: Size, span: Span {
      (spans.get(rank) is some(listed) and listed.has(span)) == any stroke: Stroke {
        @is_in_root_family(stroke, rank, span, thicknesses, edges, dimension)
      }
    }
  }

  ranks = if frame == 0 {
    List.filled_by(thicknesses.values.size, rank => Size(rank))
  } else {
    spans.keys().sorted()
  }

  ranks.map(rank => Family {
    rank,
    thickness: scaled(thicknesses.values[rank], scale),
    spans: spans.get(rank) else [],
  })
}

fn Layout.strokes_among(self, items: [Size], dimension: Dimension) -> List<Stroke> {
  claim every stroke: Stroke {
    result.has(stroke)
      == (@is_marked(stroke) and stroke.thickness == dimension and items.has(Int(stroke.item)))
  }

  items
    .filter(at => @items[at].along(dimension).is_stroke)
    .map(at => Stroke { item: ItemId(at), thickness: dimension })
}

fn Layout.spans_by_rank(
  self,
  strokes: [Stroke],
  edges: Edges,
  thicknesses: Thicknesses,
) -> Map<Size, List<Span>> {
  claim every rank: Size, span: Span {
    (result.get(rank) is some(listed) and listed.has(span))
      == any stroke in strokes { @belongs_at(stroke, rank, span, thicknesses, edges) }
  }

  var spans = Map<Size, List<Span>>()
  for at, stroke in strokes {
    invariant every rank: Size, span: Span {
      (spans.get(rank) is some(listed) and listed.has(span))
        == any done in strokes[..at] { @belongs_at(done, rank, span, thicknesses, edges) }
    }

    // The edges of a stroke with no thickness coincide, so there's no use in looking for room.
    extent = @extent(stroke)
    if extent.size.numerator == 0 { continue }
    spans.get_or_insert(thicknesses.rank(extent.size), []).push(extent.span(edges))
  }

  spans
}

fn scaled(length: Fraction, scale: Fraction) -> Int fails LayoutError {
  subpixels.of(length, scale) else fail LayoutError.too_large
}
