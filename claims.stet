// The terms that the package's claims use, and the lemmas that prove them.
part of pixelsnap

type Side = start | end

spec fn Extent.edge(self, side: Side) -> Fraction {
  if side == :start { @start } else { @end }
}

spec fn PixelRect.edge(self, dimension: Dimension, side: Side) -> Int {
  match dimension {
    :width => if side == :start { @x } else { @x + @width }
    :height => if side == :start { @y } else { @y + @height }
  }
}

// An edge that was at or before another still is. Edges that coincided are each at or before the
// other, so they still coincide.
spec fn Layout.keeps_order(self, rects: [PixelRect], dimension: Dimension) -> Bool {
  every i in 0..@items.size {
    every j in 0..@items.size {
      every a: Side, b: Side {
        if is_at_most(@items[i].along(dimension).edge(a), @items[j].along(dimension).edge(b)) {
          rects[i].edge(dimension, a) <= rects[j].edge(dimension, b)
        }
      }
    }
  }
}

proof fn Layout.measuring_keeps_order(
  self,
  rects: [PixelRect],
  dimension: Dimension,
  ruler: Ruler,
) {
  require rects.size == @items.size
  require every i in 0..@items.size {
    every side: Side {
      ruler.puts(@items[i].along(dimension).edge(side), rects[i].edge(dimension, side))
    }
  }

  claim @keeps_order(rects, dimension)

  ruler.keeps_order()
}
