// Rounds a nested fractional layout to device pixels, keeping shared edges shared, thin borders
// visible and matching items equal where possible.

pub module

part snapping, grouping, granting
part claims, building_claims, edge_lemmas, group_lemmas, stroke_lemmas

import ./src/axis { Axis, AxisItem, FarEdge, hides_nothing, is_arrangement, resizes_no_panel }
import ./src/edges { Edges, Ruler }
import ./src/fraction { is_at_most, is_same, is_sum }
import ./src/linking { Ties }
import ./src/matching { equalize }
import ./src/ranking { Ranking, gather }
import ./src/solver { Leeway, Solver, Span }
import ./src/strokes { Family, all_fit, fix_widths, has_room, hold_to_widths, room_on_both }
import ./src/subpixels { rounds_subpixels, nearest_offset, nearest_pixel }
import ./src/wishes { Member, Place }

pub type Fraction = fraction.Fraction
pub type FractionError = fraction.FractionError

// A rectangle in layout units. Its x and y are measured from its parent's top left corner.
pub data Rect { x: Fraction, y: Fraction, width: Fraction, height: Fraction }

// Makes a rectangle from four numbers with one denominator, as in `Rect(100, 0, 100, 60, over: 3)`.
pub fn Rect.new(x: Int, y: Int, width: Int, height: Int, over: Int = 1) -> Rect
    fails fraction.FractionError {
  claim if succeeds { result.x.equals(x, over) and result.y.equals(y, over) }
  claim if succeeds {
    result.width.equals(width, over) and result.height.equals(height, over)
  }

  Rect {
    x: Fraction(x, over),
    y: Fraction(y, over),
    width: Fraction(width, over),
    height: Fraction(height, over),
  }
}

// A rectangle in device pixels. Its x and y are measured from the device's origin, not its parent.
pub data PixelRect { x: Int, y: Int, width: Int, height: Int }

pub type Dimension = width | height

pub fn PixelRect.size(self, dimension: Dimension) -> Int {
  if dimension == :width { @width } else { @height }
}

pub type LayoutError = negative_size | scale_not_positive | too_large | root_marked

pub LayoutError is Shown {
  fn text(self) -> Text {
    match self {
      :negative_size => "a width or a height is negative"
      :scale_not_positive => "the scale has to be more than zero"
      :too_large => "a position or a size is more than 2^40 device pixels"
      :root_marked => "the root can't be a panel or a sheet"
    }
  }
}

// A tree of rectangles. Build it once, and snap it at as many scales as you like.
pub type Layout { items: List<Item>, requests: List<Request> = [] }
  claim @items.size >= 1 and every at in 1..@items.size { @items[at].parent < at }
  claim @items[0].horizontal.role == :ordinary and @items[0].vertical.role == :ordinary

// Use an id only with the layout that it came from, and with what that layout's `snap` returns.
pub type ItemId = index of Layout.items

pub type RequestId = index of Layout.requests

// The item that a layout starts with, which is usually the window.
pub const root: ItemId = ItemId(0)

type Request = equal(List<ItemId>, Dimension) | square(ItemId)

// The root is its own parent.
type Item { parent: Size, horizontal: Extent, vertical: Extent }

type Role = ordinary | panel | sheet

// Where an item lies along one axis, measured from the origin.
type Extent {
  start: Fraction,
  end: Fraction,
  size: Fraction,
  is_stroke: Bool = false,
  role: Role = :ordinary,
}
  claim @size.numerator >= 0 and is_sum(@end, @start, @size)

fn Extent.new(start: Fraction, size: Fraction) -> Extent {
  if size.numerator < 0 { fail LayoutError.negative_size }
  Extent { start, end: start.plus(size), size }
}

fn Item.along(self, dimension: Dimension) -> edit Extent {
  match dimension {
    :width => @horizontal
    :height => @vertical
  }
}

pub fn Layout.new(root_rect: Rect) -> Layout fails LayoutError | fraction.FractionError {
  claim if succeeds { result.items.size == 1 and result.requests.is_empty() }
  claim if succeeds {
    result.items[0].is_at(root_rect, fraction.zero, fraction.zero)
  }

  claim if fails LayoutError(_) { root_rect.has_negative_size() }

  horizontal = Extent(root_rect.x, root_rect.width)
  vertical = Extent(root_rect.y, root_rect.height)
  Layout { items: [Item { parent: 0, horizontal, vertical }] }
}

// Adds a child, which may stick out of its parent or overlap other items.
pub fn Layout.add(edit self, parent: ItemId, rect: Rect) -> ItemId
    fails LayoutError | fraction.FractionError {
  spec corner = (old @items)[Int(parent)]

  claim if succeeds {
    @has_added(old self, parent, 1) and Int(result) == old @items.size
  }

  claim if succeeds {
    @items[Int(result)].is_at(rect, corner.horizontal.start, corner.vertical.start)
  }

  claim if fails LayoutError(_) { rect.has_negative_size() }
  claim if fails { self == old self }

  horizontal = Extent(parent.horizontal.start.plus(rect.x), rect.width)
  vertical = Extent(parent.vertical.start.plus(rect.y), rect.height)
  @push(parent, horizontal, vertical)
}

fn Layout.push(edit self, parent: ItemId, horizontal: Extent, vertical: Extent) -> ItemId {
  proved require Int(parent) < @items.size

  @items.push(Item { parent: Int(parent), horizontal, vertical })
  ItemId(@items.size - 1)
}

// Marks an item as a line, whose thickness is its width if it's upright and its height if it's
// level.
pub fn Layout.mark_stroke(edit self, item: ItemId, thickness: Dimension) {
  claim every stroke: Stroke {
    @is_marked(stroke) == ((old self).is_marked(stroke) or stroke == Stroke { item, thickness })
  }

  claim @has_same_tree(old self) and @requests == old @requests
  claim every at, other in @items {
    every dimension: Dimension {
      other.along(dimension).role == (old self).role(at, dimension)
    }
  }

  @items[item].along(thickness).is_stroke = true
}

// Makes an item a fixed frame in one dimension. It's snapped as if it were empty, and no request
// changes its size. Its descendants are then snapped by themselves, in the room that it has.
pub fn Layout.mark_panel(edit self, item: ItemId, dimension: Dimension) fails LayoutError {
  claim fails == (item == root)
  claim if fails { self == old self }
  claim if succeeds {
    was_sheet = (old self).role(Int(item), dimension) == :sheet
    @has_given_role(old self, item, dimension, if was_sheet { :sheet } else { :panel })
  }

  if item == root { fail :root_marked }
  edit extent = @items[item].along(dimension)
  if extent.role != :sheet { extent.role = :panel }
}

// Makes an item something that scrolls behind its parent in one dimension, even if it's also marked
// as a panel. It's snapped with its descendants alone, and its far edge moves as they need.
pub fn Layout.mark_sheet(edit self, item: ItemId, dimension: Dimension) fails LayoutError {
  claim fails == (item == root)
  claim if fails { self == old self }
  claim if succeeds { @has_given_role(old self, item, dimension, :sheet) }

  if item == root { fail :root_marked }
  @items[item].along(dimension).role = :sheet
}

fn Layout.role(self, at: Size, dimension: Dimension) -> Role { @items[at].along(dimension).role }

pub data Border { top: ItemId, right: ItemId, bottom: ItemId, left: ItemId }

// Adds four strokes just inside an item's edges. Each runs the whole length of its side, so they
// overlap at the corners.
pub fn Layout.add_border(edit self, item: ItemId, thickness: Fraction) -> Border
    fails LayoutError | FractionError {
  spec outer = (old @items)[Int(item)]
  spec first = old @items.size

  claim if succeeds { @has_added(old self, item, 4) }
  claim if succeeds {
    Int(result.top) == first
      and @items[first].is_side_of(outer, :height, :start, thickness)
      and Int(result.right) == first + 1
      and @items[first + 1].is_side_of(outer, :width, :end, thickness)
      and Int(result.bottom) == first + 2
      and @items[first + 2].is_side_of(outer, :height, :end, thickness)
      and Int(result.left) == first + 3
      and @items[first + 3].is_side_of(outer, :width, :start, thickness)
  }

  claim if fails LayoutError(_) { thickness.numerator < 0 }
  claim if fails { self == old self }

  Item { horizontal, vertical, .. } = @items[item]
  (left, right) = horizontal.end_strokes(thickness)
  (top, bottom) = vertical.end_strokes(thickness)
  across = Extent { ..horizontal, is_stroke: false, role: :ordinary }
  down = Extent { ..vertical, is_stroke: false, role: :ordinary }
  Border {
    top: @push(item, across, top),
    right: @push(item, right, down),
    bottom: @push(item, across, bottom),
    left: @push(item, left, down),
  }
}

fn Extent.end_strokes(self, thickness: Fraction) -> (Extent, Extent) {
  claim if succeeds {
    result.0.is_stroke_at(self, :start, thickness) and result.1.is_stroke_at(self, :end, thickness)
  }

  claim if fails LayoutError(_) { thickness.numerator < 0 }

  first = Extent(@start, thickness)
  last = Extent(@end.minus(thickness), thickness)
  proof fraction.sums_agree(last.end, @end, last.start, thickness)
  (Extent { ..first, is_stroke: true }, Extent { ..last, is_stroke: true })
}

// Asks for items to have the same width, or the same height. Strokes get room first, and then
// requests in the order that they were made.
pub fn Layout.request_equal(edit self, items: [ItemId], dimension: Dimension) -> RequestId {
  claim Int(result) == old @requests.size and @items == old @items
  claim @requests == old @requests + [Request.equal(copy items, dimension)]

  if items.any(item => Int(item) >= @items.size) { panic("an ItemId is from another layout") }
  @requests.push(:equal(copy items, dimension))
  RequestId(@requests.size - 1)
}

// Asks for an item's width and height to be one size. It takes its turn with the other requests.
pub fn Layout.request_square(edit self, item: ItemId) -> RequestId {
  claim Int(result) == old @requests.size and @items == old @items
  claim @requests == old @requests + [Request.square(item)]

  if Int(item) >= @items.size { panic("an ItemId is from another layout") }
  @requests.push(:square(item))
  RequestId(@requests.size - 1)
}

pub data Stroke { item: ItemId, thickness: Dimension }

pub data Snapped {
  // One for each item, in the order that they were added, starting with the root.
  rects: List<PixelRect>,

  // The strokes that didn't get the thickness that others like them did. They may be invisible.
  lacking_room: List<Stroke>,

  // The requests whose items didn't all come out the same size, or whose item isn't square.
  unmet_requests: List<RequestId>,
}

pub fn Snapped.rect(self, item: ItemId) -> PixelRect { @rects[Int(item)] }
