// Rounds a nested fractional layout to device pixels, keeping shared edges shared, thin borders
// visible and matching items equal where possible.

pub module

import ./src/axis { Axis }
import ./src/edges { Edges, Ruler, gather }
import ./src/fraction { is_at_most }
import ./src/solver { Span }
import ./src/strokes { Family, fix_widths }
import ./src/subpixels

pub type Fraction = fraction.Fraction
pub type FractionError = fraction.FractionError

// A rectangle in layout units. Its x and y are measured from its parent's top left corner.
pub data Rect { x: Fraction, y: Fraction, width: Fraction, height: Fraction }

// Makes a rectangle from four numbers with one denominator, as in `Rect(100, 0, 100, 60, over: 3)`.
pub fn Rect.new(x: Int, y: Int, width: Int, height: Int, over: Int = 1) -> Rect
    fails fraction.FractionError {
  Rect {
    x: Fraction(x, over),
    y: Fraction(y, over),
    width: Fraction(width, over),
    height: Fraction(height, over),
  }
}

// A rectangle in device pixels. Its x and y are measured from the device's origin, not its parent.
pub data PixelRect { x: Int, y: Int, width: Int, height: Int }

pub type Dimension = width | height

pub fn PixelRect.size(self, dimension: Dimension) -> Int {
  if dimension == :width { @width } else { @height }
}

pub type LayoutError = negative_size | scale_not_positive | too_large

pub LayoutError is Shown {
  fn text(self) -> Text {
    match self {
      :negative_size => "a width or a height is negative"
      :scale_not_positive => "the scale has to be more than zero"
      :too_large => "a position or a size is more than 2^40 device pixels"
    }
  }
}

// A tree of rectangles. Build it once, and snap it at as many scales as you like.
pub type Layout { items: List<Item> }

// Use an id only with the layout that it came from, and with what that layout's `snap` returns.
pub type ItemId = index of Layout.items

// The item that a layout starts with, which is usually the window.
pub const root: ItemId = ItemId(0)

type Item { horizontal: Extent, vertical: Extent }

// Where an item lies along one axis, measured from the origin.
type Extent { start: Fraction, end: Fraction, size: Fraction, is_stroke: Bool = false }

fn Extent.new(start: Fraction, size: Fraction) -> Extent {
  if size.numerator < 0 { fail LayoutError.negative_size }
  Extent { start, end: start.plus(size), size }
}

fn Item.along(self, dimension: Dimension) -> edit Extent {
  match dimension {
    :width => @horizontal
    :height => @vertical
  }
}

pub fn Layout.new(root_rect: Rect) -> Layout fails LayoutError | fraction.FractionError {
  horizontal = Extent(root_rect.x, root_rect.width)
  vertical = Extent(root_rect.y, root_rect.height)
  Layout { items: [Item { horizontal, vertical }] }
}

// Adds a child, which may stick out of its parent or overlap other items.
pub fn Layout.add(edit self, parent: ItemId, rect: Rect) -> ItemId
    fails LayoutError | fraction.FractionError {
  horizontal = Extent(parent.horizontal.start.plus(rect.x), rect.width)
  vertical = Extent(parent.vertical.start.plus(rect.y), rect.height)
  @items.push(Item { horizontal, vertical })
  ItemId(@items.size - 1)
}

// Marks an item as a line, whose thickness is its width if it's upright and its height if it's
// level.
pub fn Layout.mark_stroke(edit self, item: ItemId, thickness: Dimension) {
  @items[item].along(thickness).is_stroke = true
}

pub data Stroke { item: ItemId, thickness: Dimension }

pub data Snapped {
  // One for each item, in the order that they were added, starting with the root.
  rects: List<PixelRect>,

  // The strokes that didn't get the thickness that others like them did. They may be invisible.
  lacking_room: List<Stroke>,
}

pub fn Snapped.rect(self, item: ItemId) -> PixelRect { @rects[Int(item)] }

// Rounds every item to whole pixels. The scale is the number of device pixels in a layout unit.
pub fn Layout.snap(self, scale: Fraction) -> Snapped fails LayoutError {
  claim if succeeds { result.rects.size == @items.size }
  claim if succeeds {
    @keeps_order(result.rects, :width) and @keeps_order(result.rects, :height)
  }

  if scale.numerator <= 0 { fail :scale_not_positive }

  edges = [@edges(:width), @edges(:height)]
  var axes = [@axis(edges[0], :width, scale), @axis(edges[1], :height, scale)]

  strokes = @strokes()
  thicknesses = gather(strokes.map(stroke => @extent(stroke).size))
  widths = fix_widths(edit axes, @families(strokes, thicknesses, edges, scale))

  across = Ruler { edges: edges[0], pixels: axes[0].place() }
  down = Ruler { edges: edges[1], pixels: axes[1].place() }
  rects = @rects(across, down)
  Snapped { rects, lacking_room: @lacking_room(rects, thicknesses, widths) }
}

fn Layout.lacking_room(
  self,
  rects: [PixelRect],
  thicknesses: Edges,
  widths: [Int],
) -> List<Stroke> {
  @strokes().filter(stroke => {
    rects[Int(stroke.item)].size(stroke.thickness) != widths[thicknesses.rank(@extent(stroke).size)]
  })
}

fn Layout.rects(self, across: Ruler, down: Ruler) -> List<PixelRect> {
  claim result.size == @items.size
  claim @keeps_order(result, :width) and @keeps_order(result, :height)

  rects = @items.map(item => item.on_pixels(across, down))
  proof @measuring_keeps_order(rects, :width, across)
  proof @measuring_keeps_order(rects, :height, down)
  rects
}

fn Layout.edges(self, dimension: Dimension) -> Edges {
  gather(@items.flat_map(item => [item.along(dimension).start, item.along(dimension).end]))
}

fn Layout.axis(self, edges: Edges, dimension: Dimension, scale: Fraction) -> Axis
    fails LayoutError {
  exact = edges.positions.map(position => scaled(position, scale))
  Axis(exact, @items[root].along(dimension).span(edges))
}

fn Extent.span(self, edges: Edges) -> Span {
  Span { start: edges.rank(@start), end: edges.rank(@end) }
}

fn Layout.strokes(self) -> List<Stroke> {
  var strokes = List<Stroke>()
  for id: ItemId, item in @items {
    if item.horizontal.is_stroke { strokes.push(Stroke { item: id, thickness: :width }) }
    if item.vertical.is_stroke { strokes.push(Stroke { item: id, thickness: :height }) }
  }

  strokes
}

fn Layout.extent(self, stroke: Stroke) -> read Extent {
  @items[stroke.item].along(stroke.thickness)
}

// Returns a family for each thickness, thinnest first.
fn Layout.families(
  self,
  strokes: [Stroke],
  thicknesses: Edges,
  edges: [Edges; 2],
  scale: Fraction,
) -> List<Family> fails LayoutError {
  var families =
    thicknesses.positions.map(size => Family { thickness: scaled(size, scale), spans: [[], []] })

  for stroke in strokes {
    (extent, axis) = (@extent(stroke), Int(stroke.thickness))

    // The edges of a stroke with no thickness coincide, so there's no use in looking for room.
    if extent.size.numerator == 0 { continue }
    families[thicknesses.rank(extent.size)].spans[axis].push(extent.span(edges[axis]))
  }

  families
}

fn scaled(length: Fraction, scale: Fraction) -> Int fails LayoutError {
  subpixels.of(length, scale) else fail LayoutError.too_large
}

fn Item.on_pixels(self, across: Ruler, down: Ruler) -> PixelRect {
  x = across.pixel(@horizontal.start)
  y = down.pixel(@vertical.start)
  PixelRect {
    x,
    y,
    width: across.pixel(@horizontal.end) - x,
    height: down.pixel(@vertical.end) - y,
  }
}

// The claims above are written in terms of these definitions.

type Side = start | end

spec fn Extent.edge(self, side: Side) -> Fraction {
  if side == :start { @start } else { @end }
}

spec fn PixelRect.edge(self, dimension: Dimension, side: Side) -> Int {
  match dimension {
    :width => if side == :start { @x } else { @x + @width }
    :height => if side == :start { @y } else { @y + @height }
  }
}

// An edge that was at or before another still is. Edges that coincided are each at or before the
// other, so they still coincide.
spec fn Layout.keeps_order(self, rects: [PixelRect], dimension: Dimension) -> Bool {
  every i in 0..@items.size {
    every j in 0..@items.size {
      every a: Side, b: Side {
        if is_at_most(@items[i].along(dimension).edge(a), @items[j].along(dimension).edge(b)) {
          rects[i].edge(dimension, a) <= rects[j].edge(dimension, b)
        }
      }
    }
  }
}

proof fn Layout.measuring_keeps_order(
  self,
  rects: [PixelRect],
  dimension: Dimension,
  ruler: Ruler,
) {
  require rects.size == @items.size
  require every i in 0..@items.size {
    every side: Side {
      ruler.puts(@items[i].along(dimension).edge(side), rects[i].edge(dimension, side))
    }
  }

  claim @keeps_order(rects, dimension)

  ruler.keeps_order()
}
