// What `snap` promises. Its claims are at the top of snapping.stet, and these are the terms that
// they use. The two promises that compare a layout with and without its requests are at the end.
//
// The only other terms are for exact arithmetic, in src/fraction.stet and src/subpixels.stet. The
// files named for lemmas say why the claims hold, and you needn't read them to know what they mean.
part of pixelsnap

type Side = start | end

spec fn Extent.edge(self, side: Side) -> Fraction {
  if side == :start { @start } else { @end }
}

spec fn PixelRect.edge(self, dimension: Dimension, side: Side) -> Int {
  match dimension {
    :width => if side == :start { @x } else { @x + @width }
    :height => if side == :start { @y } else { @y + @height }
  }
}

spec fn PixelRect.length(self, dimension: Dimension) -> Int {
  @edge(dimension, :end) - @edge(dimension, :start)
}

// Every position and size is within 2^40 pixels of zero.
spec fn Layout.is_in_range(self, scale: Fraction) -> Bool {
  every item in @items {
    every dimension: Dimension {
      extent = item.along(dimension)
      subpixels.is_in_range(subpixels.exactly(extent.start, scale))
        and subpixels.is_in_range(subpixels.exactly(extent.end, scale))
        and subpixels.is_in_range(subpixels.exactly(extent.size, scale))
    }
  }
}

// The frame of the group that an item is snapped in: itself if it's a sheet, or else the nearest
// panel or sheet among its ancestors, or else the root.
spec fn home_among(items: [Item], i: Int, dimension: Dimension) -> Int {
  decreases i
  claim result == 0
    or (0 < result <= i < items.size and items[result].along(dimension).role != :ordinary)
  claim if 0 < i < items.size { (result == i) == (items[i].along(dimension).role == :sheet) }

  if i <= 0 or i >= items.size { return 0 }
  if items[i].along(dimension).role == :sheet { return i }
  parent = items[i].parent
  if parent >= i { return 0 }
  if items[parent].along(dimension).role == :panel {
    parent
  } else {
    home_among(items, parent, dimension)
  }
}

spec fn Layout.home(self, i: Int, dimension: Dimension) -> Int { home_among(@items, i, dimension) }

// The item is snapped in the frame's group, or is the frame.
spec fn Layout.is_in(self, i: Int, frame: Int, dimension: Dimension) -> Bool {
  0 <= i < @items.size and (i == frame or @home(i, dimension) == frame)
}

// In the frame's group, an edge that was at or before another still is. Edges that coincided are
// each at or before the other, so they still coincide.
spec fn Layout.keeps_order(self, rects: [PixelRect], frame: Int, dimension: Dimension) -> Bool {
  every i in 0..@items.size {
    every j in 0..@items.size {
      every a: Side, b: Side {
        if @is_in(i, frame, dimension)
            and @is_in(j, frame, dimension)
            and is_at_most(@items[i].along(dimension).edge(a), @items[j].along(dimension).edge(b)) {
          rects[i].edge(dimension, a) <= rects[j].edge(dimension, b)
        }
      }
    }
  }
}

// In the frame's group, no edge is further than max_shift from its place, and the root's are on it.
spec fn Layout.stays_close(
  self,
  rects: [PixelRect],
  frame: Int,
  dimension: Dimension,
  scale: Fraction,
  max_shift: Size?,
) -> Bool {
  rects.size == @items.size and 0 <= frame < @items.size and every i in 0..@items.size {
    every side: Side {
      if @is_in(i, frame, dimension) {
        @is_close(rects, i, side, frame, dimension, scale, max_shift)
      }
    }
  }
}

spec fn Layout.is_close(
  self,
  rects: [PixelRect],
  i: Int,
  side: Side,
  frame: Int,
  dimension: Dimension,
  scale: Fraction,
  max_shift: Size?,
) -> Bool {
  require 0 <= i < @items.size and 0 <= frame < @items.size and rects.size == @items.size

  position = @items[i].along(dimension).edge(side)
  place = if frame == 0 {
    nearest_pixel(position, scale)
  } else {
    @items[frame].along(dimension).place_for(position, rects[frame], dimension, scale)
  }

  reach = if i == 0 { 0 } else { min(max_shift else subpixels.max_pixel, subpixels.max_pixel) }
  -reach <= rects[i].edge(dimension, side) - place <= reach
}

// The pixel that's nearest to a position's offset from this panel or sheet, which was snapped to
// the rectangle. It stops at a panel's far edge.
spec fn Extent.place_for(
  self,
  position: Fraction,
  rect: PixelRect,
  dimension: Dimension,
  scale: Fraction,
) -> Int {
  nearest = rect.edge(dimension, :start) + nearest_offset(@start, position, scale)
  end = rect.edge(dimension, :end)
  if @role == :sheet { return nearest }
  if not is_at_most(@end, position) { return min(nearest, end) }
  if not is_at_most(position, @end) { return max(nearest, end) }
  end
}

// The rules on edges hold in every item's group, and each sheet starts at its parent's start plus
// its own rounded offset.
spec fn Layout.has_tidy_edges(
  self,
  rects: [PixelRect],
  dimension: Dimension,
  scale: Fraction,
  max_shift: Size?,
) -> Bool {
  rects.size == @items.size and every i, item in @items {
    (frame, extent) = (@home(i, dimension), item.along(dimension))
    @stays_close(rects, frame, dimension, scale, max_shift)
      and @keeps_order(rects, frame, dimension)
      and if extent.role == :sheet {
        offset = nearest_offset(@items[item.parent].along(dimension).start, extent.start, scale)
        rects[i].edge(dimension, :start) == rects[item.parent].edge(dimension, :start) + offset
      }
  }
}

spec fn Layout.is_marked(self, stroke: Stroke) -> Bool {
  Int(stroke.item) < @items.size and @items[Int(stroke.item)].along(stroke.thickness).is_stroke
}

spec fn Layout.thickness(self, stroke: Stroke) -> Fraction {
  @items[Int(stroke.item)].along(stroke.thickness).size
}

spec fn Layout.are_as_thick(self, a: Stroke, b: Stroke) -> Bool {
  first = @items[Int(a.item)].along(a.thickness).size
  second = @items[Int(b.item)].along(b.thickness).size
  is_at_most(first, second) and is_at_most(second, first)
}

spec fn Stroke.pixels(self, rects: [PixelRect]) -> Int { rects[Int(@item)].length(@thickness) }

// A stroke that isn't reported is visible, and matches every other such stroke of its thickness.
spec fn Layout.strokes_match(self, rects: [PixelRect], reported: [Stroke]) -> Bool {
  every a: Stroke, b: Stroke {
    if @is_marked(a) and @is_marked(b) and not reported.has(a) and not reported.has(b) {
      a.pixels(rects) >= 1 and (not @are_as_thick(a, b) or a.pixels(rects) == b.pixels(rects))
    }
  }
}

// A stroke that isn't reported has its exact thickness, rounded down or up, and never down to
// nothing.
spec fn Layout.strokes_are_rounded(
  self,
  rects: [PixelRect],
  reported: [Stroke],
  scale: Fraction,
) -> Bool {
  every stroke: Stroke {
    if @is_marked(stroke) and not reported.has(stroke) {
      subpixels.rounds_length(stroke.pixels(rects), @thickness(stroke), scale)
    }
  }
}

// What's reported is a stroke, and isn't as wide as any unreported stroke of its thickness.
spec fn Layout.reports_only_odd_strokes(self, rects: [PixelRect], reported: [Stroke]) -> Bool {
  every a in reported {
    @is_marked(a) and every b: Stroke {
      if @is_marked(b) and not reported.has(b) and @are_as_thick(a, b) {
        a.pixels(rects) != b.pixels(rects)
      }
    }
  }
}

// The stroke is outside every panel and sheet.
spec fn Layout.is_outside(self, stroke: Stroke) -> Bool {
  @is_marked(stroke) and @home(Int(stroke.item), stroke.thickness) == 0
}

// Each such stroke in this dimension has the width that's nearest to its thickness, or one pixel.
spec fn Layout.has_nearest_widths(
  self,
  rects: [PixelRect],
  dimension: Dimension,
  scale: Fraction,
) -> Bool {
  rects.size == @items.size and every stroke: Stroke {
    if @is_outside(stroke) and stroke.thickness == dimension {
      stroke.pixels(rects) == max(nearest_pixel(@thickness(stroke), scale), 1)
    }
  }
}

// The root's group keeps to the rules on edges, and its strokes have their nearest widths.
spec fn Layout.is_ideal(
  self,
  rects: [PixelRect],
  dimension: Dimension,
  scale: Fraction,
  max_shift: Size?,
) -> Bool {
  @stays_close(rects, 0, dimension, scale, max_shift)
    and @keeps_order(rects, 0, dimension)
    and @has_nearest_widths(rects, dimension, scale)
}

// Some rectangles would give each such stroke its nearest width, and keep to all of the other
// rules.
spec fn Layout.has_room_for_strokes(self, scale: Fraction, max_shift: Size?) -> Bool {
  every dimension: Dimension {
    any rects: List<PixelRect> { @is_ideal(rects, dimension, scale, max_shift) }
  }
}

spec fn Request.is_met(self, rects: [PixelRect]) -> Bool {
  match self {
    :equal(items, dimension) => (every item in items { Int(item) < rects.size })
      and every a in items {
        every b in items {
          rects[Int(a)].length(dimension) == rects[Int(b)].length(dimension)
        }
      }
    :square(item) =>
      Int(item) < rects.size and rects[Int(item)].length(:width) == rects[Int(item)].length(:height)
  }
}

spec fn Layout.lists_unmet_requests(self, rects: [PixelRect], listed: [RequestId]) -> Bool {
  every id: RequestId {
    listed.has(id) == (Int(id) < @requests.size and not @requests[Int(id)].is_met(rects))
  }
}

// Whatever shows when a layout is snapped without its requests also shows with them.
pub proof fn Layout.requests_hide_nothing(self, scale: Fraction, max_shift: Size?) {
  claim if @snap(scale, max_shift) returns asked
      and @without_requests().snap(scale, max_shift) returns unasked {
    every i in 0..@items.size {
      every dimension: Dimension {
        if unasked.rects[i].length(dimension) >= 1 { asked.rects[i].length(dimension) >= 1 }
      }
    }
  }
}

// A panel has the same size with and without the requests.
pub proof fn Layout.requests_resize_no_panel(self, scale: Fraction, max_shift: Size?) {
  claim if @snap(scale, max_shift) returns asked
      and @without_requests().snap(scale, max_shift) returns unasked {
    every i, item in @items {
      every dimension: Dimension {
        if item.along(dimension).role == :panel {
          asked.rects[i].length(dimension) == unasked.rects[i].length(dimension)
        }
      }
    }
  }
}
