// Takes a layout from exact fractions to edges, from those to pixels, and back to rectangles.
part of pixelsnap

// Rounds every item to whole pixels. The scale is the number of device pixels in a layout unit.
//
// An edge moves as far as the strokes and requests need. If you'd rather have those reported than
// have any edge more than a few pixels from its nearest one, give that number as max_shift.
pub fn Layout.snap(self, scale: Fraction, max_shift: Size? = none) -> Snapped fails LayoutError {
  claim if fails { scale.numerator <= 0 or not @is_in_range(scale) }
  claim if succeeds { result.rects.size == @items.size }

  // Edges neither split nor swap, the root is pinned, and max_shift is kept.
  claim if succeeds {
    @keeps_order(result.rects, :width) and @keeps_order(result.rects, :height)
  }

  claim if succeeds {
    @stays_close(result.rects, :width, scale, max_shift)
      and @stays_close(result.rects, :height, scale, max_shift)
  }

  // Strokes that aren't reported are right, and those that are reported differ from them.
  claim if succeeds { @strokes_match(result.rects, result.lacking_room) }
  claim if succeeds {
    @strokes_are_rounded(result.rects, result.lacking_room, scale)
  }

  claim if succeeds { @reports_only_odd_strokes(result.rects, result.lacking_room) }

  // The strokes all get their nearest widths, with no report, exactly when there's room for that.
  claim if succeeds {
    @has_room_for_strokes(scale, max_shift)
      == (result.lacking_room.is_empty()
        and @has_nearest_widths(result.rects, :width, scale)
        and @has_nearest_widths(result.rects, :height, scale))
  }

  claim if succeeds { @lists_unmet_requests(result.rects, result.unmet_requests) }

  // This is what `requests_hide_nothing` follows from.
  claim if succeeds {
    @without_requests().draft(scale, max_shift) returns draft
      and @follows(result.rects, draft, :width)
      and @follows(result.rects, draft, :height)
  }

  if scale.numerator <= 0 { fail :scale_not_positive }

  // The draft can't see the requests, so it's the same with or without them.
  var draft = @without_requests().draft(scale, max_shift)
  proof @shares_draft(@without_requests(), draft, scale, max_shift)
  spec drafted = draft
  across = @grant_requests(edit draft.axes[0], draft.edges[0], :width, scale)
  down = @grant_requests(edit draft.axes[1], draft.edges[1], :height, scale)
  rects = @rects(across, down)
  Draft { thicknesses, families, widths, .. } = draft

  // What shows between the rulers' edges shows in the rectangles, on both axes.
  proof @measuring_follows(rects, drafted, :width, across)
  proof @measuring_follows(rects, drafted, :height, down)

  proof @arranging_stays_close(rects, :width, across, scale, max_shift)
  proof @arranging_stays_close(rects, :height, down, scale, max_shift)
  lacking_room = @lacking_room(rects, thicknesses, widths)
  proof @widths_are_rounded(rects, lacking_room, thicknesses, widths, scale)
  prove if @has_room_for_strokes(scale, max_shift) {
    @has_nearest_widths(rects, :width, scale)
      and @has_nearest_widths(rects, :height, scale)
      and lacking_room.is_empty()
  } by {
    @fitting_gives_nearest_widths(rects, families, thicknesses, across, :width, scale, max_shift)
    @fitting_gives_nearest_widths(rects, families, thicknesses, down, :height, scale, max_shift)
    prove lacking_room.is_empty() or lacking_room.has(lacking_room[0])
  }

  Snapped { rects, lacking_room, unmet_requests: @unmet_requests(rects) }
}

// Whatever shows when a layout is snapped without its requests also shows with them.
pub proof fn Layout.requests_hide_nothing(self, scale: Fraction, max_shift: Size?) {
  claim if @snap(scale, max_shift) returns asked
      and @without_requests().snap(scale, max_shift) returns unasked {
    every i in 0..@items.size {
      every dimension: Dimension {
        if unasked.rects[i].length(dimension) >= 1 { asked.rects[i].length(dimension) >= 1 }
      }
    }
  }
}

fn Layout.without_requests(self) -> Layout { Layout { items: @items } }

// The edges where they'd end up if nothing had been requested, with the strokes' widths fixed.
type Draft {
  edges: [Edges; 2],
  axes: [Axis; 2],
  thicknesses: Edges,
  families: List<Family>,
  widths: List<Int>,
}

fn Layout.draft(self, scale: Fraction, max_shift: Size?) -> Draft fails LayoutError {
  proved require scale.numerator > 0
  claim if fails { not @is_in_range(scale) }
  claim if succeeds { @is_draft(result, scale, max_shift) }

  edges = [@edges(:width), @edges(:height)]
  var axes = [@axis(edges[0], :width, scale, max_shift), @axis(edges[1], :height, scale, max_shift)]

  spec unmarked = axes

  strokes = @strokes()
  thicknesses = @thicknesses(strokes)
  families = @families(strokes, thicknesses, edges, scale)
  widths = fix_widths(edit axes, families)
  prove if @has_room_for_strokes(scale, max_shift) { have_room(unmarked, families) } by {
    @solver_has_room(unmarked[0].solver, families, thicknesses, edges[0], :width, scale, max_shift)
    @solver_has_room(unmarked[1].solver, families, thicknesses, edges[1], :height, scale, max_shift)
  }

  axes[0].place()
  axes[1].place()
  proof axes[0].solver.meets_earlier(unmarked[0].solver)
  proof axes[1].solver.meets_earlier(unmarked[1].solver)
  Draft { edges, axes, thicknesses, families, widths }
}

// Takes one of a draft's axes, and returns where its edges end up.
fn Layout.grant_requests(
  self,
  edit axis: Axis,
  edges: Edges,
  dimension: Dimension,
  scale: Fraction,
) -> Ruler fails LayoutError {
  proved require axis.solver.pixels.size == edges.positions.size
  claim if fails { not @is_in_range(scale) }
  claim if succeeds {
    result.edges == edges and (old axis).solver.allows(result.pixels)
  }

  claim if succeeds and @requests.is_empty() { result.pixels == old axis.solver.pixels }
  claim if succeeds {
    every item in @items {
      span = item.along(dimension).span(edges)
      if span.shows_in(old axis.solver.pixels) { span.shows_in(result.pixels) }
    }
  }

  spans = @items.map(item => item.along(dimension).span(edges))
  equalize(edit axis, @shares(dimension, spans, scale), spans)
  proof axis.solver.keeps_order()
  Ruler(edges, axis.solver.pixels)
}

fn Layout.unmet_requests(self, rects: [PixelRect]) -> List<RequestId> {
  claim @lists_unmet_requests(rects, result)

  var unmet = List<RequestId>()
  for at, request in @requests {
    if not request.has_one_size(rects) { unmet.push(RequestId(at)) }
  }

  unmet
}

fn Request.has_one_size(self, rects: [PixelRect]) -> Bool {
  claim result == @is_met(rects)

  first = @items.first() else return true
  size = rects[Int(first)].size(@dimension)
  for item in @items {
    if rects[Int(item)].size(@dimension) != size { return false }
  }

  true
}

fn Layout.lacking_room(
  self,
  rects: [PixelRect],
  thicknesses: Edges,
  widths: [Int],
) -> List<Stroke> {
  proved require rects.size == @items.size and widths.all(width => width >= 1)
  claim @strokes_match(rects, result) and @reports_only_odd_strokes(rects, result)
  claim @lists_other_widths(rects, result, thicknesses, widths)

  strokes = @strokes()
  var lacking = List<Stroke>()
  for at, stroke in strokes {
    invariant every done in strokes[..at] {
      lacking.has(done) or @has_family_width(done, rects, thicknesses, widths)
    }

    invariant every listed in lacking {
      strokes.has(listed) and not @has_family_width(listed, rects, thicknesses, widths)
    }

    width = widths[thicknesses.rank(@extent(stroke).size)]
    if rects[Int(stroke.item)].size(stroke.thickness) != width { lacking.push(stroke) }
  }

  proof thicknesses.ranks_keep_order()
  lacking
}

fn Layout.rects(self, across: Ruler, down: Ruler) -> List<PixelRect> {
  claim result.size == @items.size
  claim @keeps_order(result, :width) and @keeps_order(result, :height)
  claim @is_measured(result, :width, across) and @is_measured(result, :height, down)

  rects = @items.map(item => item.on_pixels(across, down))
  proof @measuring_keeps_order(rects, :width, across)
  proof @measuring_keeps_order(rects, :height, down)
  rects
}

fn Layout.edges(self, dimension: Dimension) -> Edges {
  claim @has_edges(result, dimension)

  gather(@items.flat_map(item => [item.along(dimension).start, item.along(dimension).end]))
}

fn Layout.axis(self, edges: Edges, dimension: Dimension, scale: Fraction, max_shift: Size?) -> Axis
    fails LayoutError {
  proved require scale.numerator > 0 and @has_edges(edges, dimension)
  claim if fails { not @is_in_range(scale) }
  claim if succeeds {
    every position in edges.positions { subpixels.is_in_range(subpixels.exactly(position, scale)) }
  }

  claim if succeeds {
    every way: List<Int> {
      result.solver.allows(way) == @can_place(way, edges, dimension, scale, max_shift)
    }
  }

  exact = edges.positions.map(position => scaled(position, scale))
  prove every at in 1..exact.size { exact[at - 1] <= exact[at] } by {
    subpixels.scaling_keeps_order(edges.positions[at - 1], edges.positions[at], scale)
  }

  Axis(exact, @items[root].along(dimension).span(edges), :nearest, max_shift)
}

fn Extent.span(self, edges: Edges) -> Span {
  Span { start: edges.rank(@start), end: edges.rank(@end) }
}

fn Layout.strokes(self) -> List<Stroke> {
  claim every stroke: Stroke { result.has(stroke) == @is_marked(stroke) }

  var strokes = List<Stroke>()
  for at, item in @items {
    id = ItemId(at)
    if item.horizontal.is_stroke { strokes.push(Stroke { item: id, thickness: :width }) }
    if item.vertical.is_stroke { strokes.push(Stroke { item: id, thickness: :height }) }
  }

  strokes
}

fn Layout.extent(self, stroke: Stroke) -> read Extent {
  @items[stroke.item].along(stroke.thickness)
}

fn Layout.thicknesses(self, strokes: [Stroke]) -> Edges {
  proved require every stroke: Stroke { strokes.has(stroke) == @is_marked(stroke) }
  claim @has_thicknesses(result)

  gather(strokes.map(stroke => @extent(stroke).size))
}

// Returns a family for each thickness, thinnest first.
fn Layout.families(
  self,
  strokes: [Stroke],
  thicknesses: Edges,
  edges: [Edges; 2],
  scale: Fraction,
) -> List<Family> fails LayoutError {
  proved require @has_thicknesses(thicknesses)
  proved require every stroke: Stroke { strokes.has(stroke) == @is_marked(stroke) }
  claim if succeeds {
    @groups_strokes(result, thicknesses, edges[0], :width, scale)
      and @groups_strokes(result, thicknesses, edges[1], :height, scale)
  }

  claim if fails { not @is_in_range(scale) }

  var families =
    thicknesses.positions.map(size => Family { thickness: scaled(size, scale), spans: [[], []] })

  for at, stroke in strokes {
    invariant families.size == thicknesses.positions.size and every rank, family in families {
      family.thickness == subpixels.exactly(thicknesses.positions[rank], scale)
    }

    invariant every rank, family in families {
      every dimension: Dimension {
        every span: Span {
          family.spans[Int(dimension)].has(span) == any done in strokes[..at] {
            @is_member(done, rank, span, thicknesses, edges[Int(dimension)], dimension)
          }
        }
      }
    }

    (extent, axis) = (@extent(stroke), Int(stroke.thickness))

    // The edges of a stroke with no thickness coincide, so there's no use in looking for room.
    if extent.size.numerator == 0 { continue }
    families[thicknesses.rank(extent.size)].spans[axis].push(extent.span(edges[axis]))
  }

  families
}

// `spans` has a span for each item.
fn Layout.shares(self, dimension: Dimension, spans: [Span], scale: Fraction) -> List<Share>
    fails LayoutError {
  claim if fails { not @is_in_range(scale) }
  claim if succeeds and @requests.is_empty() { result.is_empty() }

  requests = @requests.filter(request => request.dimension == dimension)
  requests.map(request => Share {
    members: request.items.map(item => Member {
      span: spans[Int(item)],
      size: scaled(@items[item].along(dimension).size, scale),
    }),
  })
}

fn scaled(length: Fraction, scale: Fraction) -> Int fails LayoutError {
  subpixels.of(length, scale) else fail LayoutError.too_large
}

fn Item.on_pixels(self, across: Ruler, down: Ruler) -> PixelRect {
  x = across.pixel(@horizontal.start)
  y = down.pixel(@vertical.start)
  PixelRect {
    x,
    y,
    width: across.pixel(@horizontal.end) - x,
    height: down.pixel(@vertical.end) - y,
  }
}
