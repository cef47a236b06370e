// The terms that the package's claims use, and the lemmas that prove them.
part of pixelsnap

type Side = start | end

spec fn Extent.edge(self, side: Side) -> Fraction {
  if side == :start { @start } else { @end }
}

spec fn PixelRect.edge(self, dimension: Dimension, side: Side) -> Int {
  match dimension {
    :width => if side == :start { @x } else { @x + @width }
    :height => if side == :start { @y } else { @y + @height }
  }
}

// An edge that was at or before another still is. Edges that coincided are each at or before the
// other, so they still coincide.
spec fn Layout.keeps_order(self, rects: [PixelRect], dimension: Dimension) -> Bool {
  every i in 0..@items.size {
    every j in 0..@items.size {
      every a: Side, b: Side {
        if is_at_most(@items[i].along(dimension).edge(a), @items[j].along(dimension).edge(b)) {
          rects[i].edge(dimension, a) <= rects[j].edge(dimension, b)
        }
      }
    }
  }
}

spec fn PixelRect.length(self, dimension: Dimension) -> Int {
  @edge(dimension, :end) - @edge(dimension, :start)
}

spec fn Layout.is_marked(self, stroke: Stroke) -> Bool {
  Int(stroke.item) < @items.size and @items[Int(stroke.item)].along(stroke.thickness).is_stroke
}

spec fn Layout.are_as_thick(self, a: Stroke, b: Stroke) -> Bool {
  first = @items[Int(a.item)].along(a.thickness).size
  second = @items[Int(b.item)].along(b.thickness).size
  is_at_most(first, second) and is_at_most(second, first)
}

spec fn Stroke.pixels(self, rects: [PixelRect]) -> Int { rects[Int(@item)].length(@thickness) }

// A stroke that isn't reported is visible, and matches every other such stroke of its thickness.
spec fn Layout.strokes_match(self, rects: [PixelRect], reported: [Stroke]) -> Bool {
  every a: Stroke, b: Stroke {
    if @is_marked(a) and @is_marked(b) and not reported.has(a) and not reported.has(b) {
      a.pixels(rects) >= 1 and (not @are_as_thick(a, b) or a.pixels(rects) == b.pixels(rects))
    }
  }
}

spec fn Layout.has_family_width(
  self,
  stroke: Stroke,
  rects: [PixelRect],
  thicknesses: Edges,
  widths: [Int],
) -> Bool {
  family = thicknesses.rank(@items[Int(stroke.item)].along(stroke.thickness).size)
  family < widths.size and stroke.pixels(rects) == widths[family]
}

spec fn Request.is_met(self, rects: [PixelRect]) -> Bool {
  (every item in @items { Int(item) < rects.size }) and every a in @items {
    every b in @items {
      rects[Int(a)].length(@dimension) == rects[Int(b)].length(@dimension)
    }
  }
}

spec fn Layout.lists_unmet_requests(self, rects: [PixelRect], listed: [RequestId]) -> Bool {
  every id: RequestId {
    listed.has(id) == (Int(id) < @requests.size and not @requests[Int(id)].is_met(rects))
  }
}

proof fn Layout.measuring_keeps_order(
  self,
  rects: [PixelRect],
  dimension: Dimension,
  ruler: Ruler,
) {
  require rects.size == @items.size
  require every i in 0..@items.size {
    every side: Side {
      ruler.puts(@items[i].along(dimension).edge(side), rects[i].edge(dimension, side))
    }
  }

  claim @keeps_order(rects, dimension)

  ruler.keeps_order()
}
