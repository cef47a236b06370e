// The terms that say what the calls which build a layout have stored.
part of pixelsnap

spec fn Rect.has_negative_size(self) -> Bool { @width.numerator < 0 or @height.numerator < 0 }

// The parent has this many more children, none is a panel or a sheet, and nothing else has changed.
spec fn Layout.has_added(self, before: Layout, parent: ItemId, count: Int) -> Bool {
  @items.size == before.items.size + count
    and before.items.is_prefix_of(@items)
    and @requests == before.requests
    and every at in before.items.size..@items.size {
      Item { horizontal, vertical, .. } = @items[at]
      @items[at].parent == Int(parent)
        and horizontal.role == :ordinary
        and vertical.role == :ordinary
    }
}

// The item has the role in this dimension, and nothing else has changed.
spec fn Layout.has_given_role(
  self,
  before: Layout,
  marked: ItemId,
  dimension: Dimension,
  role: Role,
) -> Bool {
  @has_same_tree(before) and @requests == before.requests and every at, item in @items {
    every other: Dimension {
      (now, was) = (item.along(other), before.items[at].along(other))
      now.is_stroke == was.is_stroke
        and now.role == if at == Int(marked) and other == dimension { role } else { was.role }
    }
  }
}

// The item is the rectangle, measured from the given corner, and isn't marked.
spec fn Item.is_at(self, rect: Rect, left: Fraction, top: Fraction) -> Bool {
  is_sum(@horizontal.start, left, rect.x)
    and @horizontal.size == rect.width
    and is_sum(@vertical.start, top, rect.y)
    and @vertical.size == rect.height
    and not @horizontal.is_stroke
    and not @vertical.is_stroke
}

spec fn Extent.has_same_place(self, other: Extent) -> Bool {
  @start == other.start and @end == other.end and @size == other.size
}

spec fn Layout.has_same_tree(self, other: Layout) -> Bool {
  @items.size == other.items.size and every at, item in @items {
    item.parent == other.items[at].parent
      and item.horizontal.has_same_place(other.items[at].horizontal)
      and item.vertical.has_same_place(other.items[at].vertical)
  }
}

spec fn Extent.is_stroke_at(self, outer: Extent, side: Side, thickness: Fraction) -> Bool {
  @is_stroke and @size == thickness and is_same(@edge(side), outer.edge(side))
}

// The item is a stroke just inside one edge of the outer item, and runs that edge's whole length.
spec fn Item.is_side_of(
  self,
  outer: Item,
  dimension: Dimension,
  side: Side,
  thickness: Fraction,
) -> Bool {
  length = if dimension == :width { Dimension.height } else { Dimension.width }
  @along(dimension).is_stroke_at(outer.along(dimension), side, thickness)
    and @along(length).has_same_place(outer.along(length))
    and not @along(length).is_stroke
}
