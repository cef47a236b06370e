// What each stage of `snap` knows about the groups, and why its result keeps to the rules in each.
part of pixelsnap

spec fn Layout.is_grouping(self, grouping: Grouping, dimension: Dimension) -> Bool {
  grouping.homes.size == @items.size
    and (every i, home in grouping.homes {
      home == @home(i, dimension) and grouping.items.has(home)
    })
    and every frame, items in grouping.items {
      not items.is_empty() and @lists_items(items, frame, dimension)
    }
}

// These are the items whose home is the frame.
spec fn Layout.lists_items(self, items: [Size], frame: Int, dimension: Dimension) -> Bool {
  (every i in items { i < @items.size and @home(i, dimension) == frame })
    and every i in 0..@items.size {
      if @home(i, dimension) == frame { items.has(i) }
    }
}

// This is the kind of far edge that the frame has.
spec fn Layout.suits(self, far_edge: FarEdge, frame: Int, dimension: Dimension) -> Bool {
  0 <= frame < @items.size and match far_edge {
    :nearest => frame == 0
    :at(_) => @items[frame].along(dimension).role == :panel
    :free => @items[frame].along(dimension).role == :sheet
  }
}

// The group's axis keeps to the rules on edges.
spec fn Layout.confines_edges(
  self,
  group: Group,
  frame: Int,
  dimension: Dimension,
  scale: Fraction,
  max_shift: Size?,
) -> Bool {
  opaque

  @has_edges(group.edges, frame, dimension)
    and @suits(group.far_edge, frame, dimension)
    and every way: List<Int> {
      if group.axis.solver.allows(way) {
        @can_place(way, group.edges, frame, group.far_edge, dimension, scale, max_shift)
      }
    }
}

// An item's size in its home's group, as that stands.
spec fn Layout.size_among(self, groups: Groups, i: Int, dimension: Dimension) -> Int {
  if i < 0 or i >= @items.size { return 0 }
  group = groups.get(@home(i, dimension)) else return 0
  @items[i].along(dimension).span(group.edges).size_in(group.axis.solver.pixels)
}

// Each group keeps to the rules, and a panel's has the size that the panel was given around it.
spec fn Layout.are_groups(
  self,
  groups: Groups,
  dimension: Dimension,
  scale: Fraction,
  max_shift: Size?,
) -> Bool {
  every frame, group in groups {
    group.axis.solver.pixels.size == group.edges.values.size
      and @confines_edges(group, frame, dimension, scale, max_shift)
      and if group.far_edge is :at(size) {
        groups.has(@home(frame, dimension)) and size == @size_among(groups, frame, dimension)
      }
  }
}

spec fn Layout.has_every_group(self, groups: Groups, dimension: Dimension) -> Bool {
  every i in 0..@items.size { groups.has(@home(i, dimension)) }
}

// Every group keeps to the rules on edges. If there's room for the strokes outside, the root's
// group holds each to its nearest width.
spec fn Layout.is_draft(self, draft: Draft, scale: Fraction, max_shift: Size?) -> Bool {
  Draft { groupings, groups, thicknesses, families, widths } = draft
  (every dimension: Dimension {
    at = Int(dimension)
    @is_grouping(groupings[at], dimension)
      and @has_every_group(groups[at], dimension)
      and @are_groups(groups[at], dimension, scale, max_shift)
      and groups[at].get(0) is some(outside)
      and @are_root_families(families[at], thicknesses, outside.edges, dimension, scale)
      and if @has_room_for_strokes(scale, max_shift) {
        every way: List<Int> {
          if outside.axis.solver.allows(way) { all_fit(families[at], way) }
        }
      }
  })
    and @has_thicknesses(thicknesses)
    and widths.size == families[0].size
    and (every rank, width in widths { rounds_subpixels(width, families[0][rank].thickness) })
    and if @has_room_for_strokes(scale, max_shift) {
      every rank, family in families[0] { widths[rank] == family.ideal() }
    }
}

// A draft doesn't depend on the requests.
proof fn Layout.shares_draft(self, other: Layout, draft: Draft, scale: Fraction, max_shift: Size?) {
  require other.items == @items and other.is_draft(draft, scale, max_shift)
  claim @is_draft(draft, scale, max_shift)

  prove every rects: List<PixelRect>, dimension: Dimension {
    @is_ideal(rects, dimension, scale, max_shift)
      == other.is_ideal(rects, dimension, scale, max_shift)
  }

  prove @has_room_for_strokes(scale, max_shift) == other.has_room_for_strokes(scale, max_shift)
  prove every stroke: Stroke, rank: Int, span: Span, edges: Edges, dimension: Dimension {
    @is_in_root_family(stroke, rank, span, draft.thicknesses, edges, dimension)
      == other.is_in_root_family(stroke, rank, span, draft.thicknesses, edges, dimension)
  }

  prove every group: Group, frame: Size, dimension: Dimension {
    if other.confines_edges(group, frame, dimension, scale, max_shift) {
      @confines_edges(group, frame, dimension, scale, max_shift)
    }
  }
}

// What showed in the draft still does. A panel has its drafted size, and so does every item if
// there are no requests.
spec fn Layout.may_become(self, i: Int, dimension: Dimension, drafted: Int, size: Int) -> Bool {
  require 0 <= i < @items.size

  if @requests.is_empty() or @items[i].along(dimension).role == :panel {
    size == drafted
  } else {
    drafted < 1 or size >= 1
  }
}

spec fn Layout.respects_draft(
  self,
  rects: [PixelRect],
  groups: Groups,
  dimension: Dimension,
) -> Bool {
  rects.size == @items.size and every i in 0..@items.size {
    @may_become(i, dimension, @size_among(groups, i, dimension), rects[i].length(dimension))
  }
}

// These have the span of each of the frame's items, and say which are panels.
spec fn Layout.has_axis_items(
  self,
  items: [AxisItem],
  edges: Edges,
  frame: Int,
  dimension: Dimension,
) -> Bool {
  every i, item in @items {
    extent = item.along(dimension)
    if @home(i, dimension) == frame {
      any listed in items {
        listed.span == extent.span(edges) and listed.is_panel == (extent.role == :panel)
      }
    }
  }
}

spec fn are_rulers_of(rulers: Rulers, groups: Groups) -> Bool {
  every frame, group in groups {
    rulers.get(frame) is some(ruler)
      and ruler.edges == group.edges
      and ruler.pixels == group.axis.solver.pixels
  }
}

// Requests may move a drafted group's edges to these pixels.
spec fn Layout.may_move_to(
  self,
  pixels: [Int],
  group: Group,
  frame: Int,
  dimension: Dimension,
) -> Bool {
  opaque

  group.axis.solver.allows(pixels) and every i, item in @items {
    span = item.along(dimension).span(group.edges)
    if @home(i, dimension) == frame {
      @may_become(i, dimension, span.size_in(group.axis.solver.pixels), span.size_in(pixels))
    }
  }
}

proof fn Layout.guarding_works(
  self,
  items: [AxisItem],
  solver: Solver,
  drafted: Group,
  frame: Int,
  dimension: Dimension,
) {
  require not @requests.is_empty() and @has_axis_items(items, drafted.edges, frame, dimension)
  require solver.builds_on(drafted.axis.solver)
  require hides_nothing(solver.pixels, drafted.axis.solver.pixels, items)
  require resizes_no_panel(solver.pixels, drafted.axis.solver.pixels, items)
  claim @may_move_to(solver.pixels, drafted, frame, dimension)
}

spec fn is_part_of(groups: Groups, all: Groups) -> Bool {
  every frame, group in groups { all.get(frame) is some(same) and identical(group, same) }
}

// Each ruler is where the requests moved a drafted group's edges.
spec fn Layout.are_granted(self, rulers: Rulers, groups: Groups, dimension: Dimension) -> Bool {
  every frame, group in groups {
    rulers.get(frame) is some(ruler)
      and ruler.edges == group.edges
      and ruler.pixels.size == group.axis.solver.pixels.size
      and @may_move_to(ruler.pixels, group, frame, dimension)
  }
}

proof fn Layout.unmoved_rulers_are_granted(
  self,
  rulers: Rulers,
  groups: Groups,
  dimension: Dimension,
) {
  require are_rulers_of(rulers, groups)
  claim @are_granted(rulers, groups, dimension)
}

// The device's pixel from which an item's home counts its own. It depends only on earlier items.
spec fn Layout.origin_of(
  self,
  i: Int,
  rects: [PixelRect],
  dimension: Dimension,
  scale: Fraction,
) -> Int {
  require 0 <= i < @items.size and i <= rects.size

  (extent, parent, home) = (@items[i].along(dimension), @items[i].parent, @home(i, dimension))
  if home == 0 { return 0 }
  if home < i { return rects[home].edge(dimension, :start) }
  rects[parent].edge(dimension, :start)
    + nearest_offset(@items[parent].along(dimension).start, extent.start, scale)
}

spec fn Layout.is_assembled(
  self,
  rects: [PixelRect],
  rulers: Rulers,
  dimension: Dimension,
  scale: Fraction,
) -> Bool {
  rects.size <= @items.size and every i, rect in rects {
    (extent, origin) = (@items[i].along(dimension), @origin_of(i, rects, dimension, scale))
    rulers.get(@home(i, dimension)) is some(ruler)
      and ruler.puts(extent.start, rect.edge(dimension, :start) - origin)
      and ruler.puts(extent.end, rect.edge(dimension, :end) - origin)
  }
}

// In its own group, a panel or a sheet starts at zero, and a panel has the size that it was given.
proof fn Layout.frame_is_pinned(
  self,
  pixels: [Int],
  edges: Edges,
  frame: Int,
  far_edge: FarEdge,
  dimension: Dimension,
  scale: Fraction,
  max_shift: Size?,
) {
  require scale.numerator > 0 and frame > 0 and @has_edges(edges, frame, dimension)

  spec extent = @items[frame].along(dimension)

  require @can_place(pixels, edges, frame, far_edge, dimension, scale, max_shift)
  require if far_edge is :at(size) {
    size >= 0 and (size == 0 or not is_at_most(extent.end, extent.start))
  }

  claim edges.rank(extent.start) < pixels.size and pixels[edges.rank(extent.start)] == 0
  claim if far_edge is :at(size) {
    edges.rank(extent.end) < pixels.size and pixels[edges.rank(extent.end)] == size
  }

  prove edges.values.has(extent.edge(:start)) and edges.values.has(extent.edge(:end))
  rank_keeps_offset(edges, extent.start, extent.start, scale)
  prove nearest_offset(extent.start, extent.start, scale) == 0
  edges.rank_finds(extent.end)
  edges.ranks_compare(extent.start, extent.end)
}

proof fn Extent.is_in_order(self) {
  claim is_at_most(@start, @end)
  claim @size.numerator != 0 or is_at_most(@end, @start)
}

// The rectangles were put together from the rulers that the requests made of a draft's groups.
spec fn Layout.is_snapped(
  self,
  rects: [PixelRect],
  rulers: Rulers,
  groups: Groups,
  dimension: Dimension,
  scale: Fraction,
  max_shift: Size?,
) -> Bool {
  scale.numerator > 0
    and rects.size == @items.size
    and @has_every_group(groups, dimension)
    and @are_groups(groups, dimension, scale, max_shift)
    and @are_granted(rulers, groups, dimension)
    and @is_assembled(rects, rulers, dimension, scale)
}

proof fn Layout.item_respects_draft(
  self,
  i: Int,
  rects: [PixelRect],
  rulers: Rulers,
  groups: Groups,
  dimension: Dimension,
  scale: Fraction,
  max_shift: Size?,
) {
  require 0 <= i < @items.size and @is_snapped(rects, rulers, groups, dimension, scale, max_shift)

  spec extent = @items[i].along(dimension)
  spec size = rects[i].length(dimension)

  claim @may_become(i, dimension, @size_among(groups, i, dimension), size)
  claim size >= 0 and (size == 0 or not is_at_most(extent.end, extent.start))

  frame = @home(i, dimension)
  prove groups.has(frame) and rulers.has(frame)
  prove @may_move_to(rulers[frame].pixels, groups[frame], frame, dimension)
  extent.is_in_order()
  rulers[frame].keeps_order()
}

proof fn Layout.rules_hold_in_frame(
  self,
  frame: Size,
  rects: [PixelRect],
  rulers: Rulers,
  groups: Groups,
  dimension: Dimension,
  scale: Fraction,
  max_shift: Size?,
) {
  require groups.has(frame) and @is_snapped(rects, rulers, groups, dimension, scale, max_shift)
  claim rulers.has(frame) and @is_measured(rects, frame, dimension, rulers[frame])
  claim @stays_close(rects, frame, dimension, scale, max_shift)
    and @keeps_order(rects, frame, dimension)
  claim if @items[frame].along(dimension).role == :sheet {
    rects[frame].edge(dimension, :start) == @origin_of(frame, rects, dimension, scale)
  }

  (ruler, group) = (rulers[frame], groups[frame])
  prove @confines_edges(group, frame, dimension, scale, max_shift)
    and @may_move_to(ruler.pixels, group, frame, dimension)
  prove @has_edges(ruler.edges, frame, dimension) and @suits(group.far_edge, frame, dimension)
  @item_respects_draft(frame, rects, rulers, groups, dimension, scale, max_shift)
  prove if group.far_edge is :at(size) { size == rects[frame].length(dimension) }
  if frame > 0 {
    @frame_is_pinned(ruler.pixels, ruler.edges, frame, group.far_edge, dimension, scale, max_shift)
  }

  // The frame's own edges are now where its ruler has them, as its contents' are.
  prove @is_measured(rects, frame, dimension, ruler)
  @arranging_stays_close(rects, frame, group.far_edge, dimension, ruler, scale, max_shift)
  @measuring_keeps_order(rects, frame, dimension, ruler)
}

proof fn Layout.edges_come_out_tidy(
  self,
  rects: [PixelRect],
  rulers: Rulers,
  groups: Groups,
  dimension: Dimension,
  scale: Fraction,
  max_shift: Size?,
) {
  require @is_snapped(rects, rulers, groups, dimension, scale, max_shift)
  claim @has_tidy_edges(rects, dimension, scale, max_shift) by {
    prove every i in 0..@items.size {
      frame = @home(i, dimension)
      @stays_close(rects, frame, dimension, scale, max_shift)
        and @keeps_order(rects, frame, dimension)
        and if @items[i].along(dimension).role == :sheet {
          rects[i].edge(dimension, :start) == @origin_of(i, rects, dimension, scale)
        }
    } by {
      @rules_hold_in_frame(@home(i, dimension), rects, rulers, groups, dimension, scale, max_shift)
    }
  }

  claim @respects_draft(rects, groups, dimension) by {
    prove every i in 0..@items.size {
      @may_become(i, dimension, @size_among(groups, i, dimension), rects[i].length(dimension))
    } by {
      @item_respects_draft(i, rects, rulers, groups, dimension, scale, max_shift)
    }
  }
}
