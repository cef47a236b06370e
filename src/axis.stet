// The edges along one axis, while they're being fitted to pixels.
import ./solver { Demand, Solver, Span, Window, meets_all }
import ./subpixels { max_pixel }

// Where the far edge of an axis's frame goes: it's pinned to its nearest pixel or to a given one,
// or it's as free as any other edge. The frame's start is always pinned.
pub type FarEdge = nearest | at(Int) | free

pub type Axis {
  // Each edge's place in subpixels.
  pub readonly exact: List<Int>,
  pub readonly frame: Span,

  // A sheet's far edge is free, and any other frame's is pinned.
  pub readonly is_sheet: Bool,
  pub solver: Solver,
}

// One of the items along an axis. Its parent is the index of an earlier one, if it's among them.
pub data AxisItem { span: Span, is_panel: Bool, parent: Size? }

// The pixels are in order, the pinned edges are in their places, and the rest are within reach of
// theirs.
pub spec fn is_arrangement(
  pixels: [Int],
  exact: [Int],
  frame: Span,
  far_edge: FarEdge,
  max_shift: Size?,
) -> Bool {
  pixels.size == exact.size
    and (every edge in 1..pixels.size { pixels[edge - 1] <= pixels[edge] })
    and every edge, pixel in pixels {
      is_pinned = edge == frame.start or (edge == frame.end and far_edge is not :free)
      reach = if is_pinned { 0 } else { min(max_shift else max_pixel, max_pixel) }
      nearest = subpixels.rounded(exact[edge])
      place = match far_edge {
        :at(end) if edge < frame.end => min(nearest, end)
        :at(end) if edge > frame.end => max(nearest, end)
        :at(end) => end
        :nearest | :free => nearest
      }

      -reach <= pixel - place <= reach
    }
}

pub spec fn hides_nothing(pixels: [Int], earlier: [Int], items: [AxisItem]) -> Bool {
  every item in items {
    if item.span.shows_in(earlier) { item.span.shows_in(pixels) }
  }
}

pub spec fn resizes_no_panel(pixels: [Int], earlier: [Int], items: [AxisItem]) -> Bool {
  every item in items {
    if item.is_panel { item.span.size_in(pixels) == item.span.size_in(earlier) }
  }
}

// Starts each edge on its nearest pixel, but doesn't let it cross the frame's far edge. The pinned
// edges have to stay there, and the rest within max_shift of it.
pub fn Axis.new(take exact: List<Int>, frame: Span, far_edge: FarEdge, max_shift: Size?) -> Axis {
  require if far_edge is :at(end) { 0 <= end <= 3 * max_pixel }
  proved require exact.is_sorted() and exact.all(subpixels.is_offset)
  claim every way: List<Int> {
    result.solver.allows(way) == is_arrangement(way, old exact, frame, far_edge, max_shift)
  }

  var pixels = exact.map(subpixels.nearest)
  if far_edge is :at(end) {
    for edge, edit pixel in pixels {
      if edge <= frame.end { pixel = min(pixel, end) }
      if edge >= frame.end { pixel = max(pixel, end) }
    }
  }

  reach = min(max_shift else max_pixel, max_pixel)
  var windows = pixels.map(pixel => Window { low: pixel - reach, high: pixel + reach })
  is_sheet = far_edge is :free
  for edge in pinned_edges(frame, is_sheet) {
    windows[edge] = Window { low: pixels[edge], high: pixels[edge] }
  }

  Axis { exact, frame, is_sheet, solver: Solver(pixels, windows) }
}

pub fn Axis.pinned(self) -> List<Size> { pinned_edges(@frame, @is_sheet) }

fn pinned_edges(frame: Span, is_sheet: Bool) -> List<Size> {
  if is_sheet { [frame.start] } else { [frame.start, frame.end] }
}

// Stops later demands from taking more than half of any item, or of any gap between neighboring
// edges. An item that only got a pixel by rounding up keeps it, but such a gap may close. A panel
// keeps just the size that it has. The limits are granted too, and have to be met already.
pub fn Axis.prevent_crushing(edit self, items: [AxisItem], limits: [Demand]) {
  claim @solver.builds_on(old @solver)
  claim every way: List<Int> {
    if @solver.allows(way) { hides_nothing(way, old @solver.pixels, items) }
  }

  claim every way: List<Int> {
    if @solver.allows(way) { resizes_no_panel(way, old @solver.pixels, items) }
  }

  claim every way: List<Int> {
    if @solver.allows(way) { meets_all(way, limits) }
  }

  pixels = @solver.pixels
  item_spans = Set.of(items.map(item => item.span))
  var spans = copy item_spans
  for end in 1..pixels.size { spans.add(Span { start: end - 1, end }) }

  halves = spans.filter_map(span => {
    whole = subpixels.floor(@exact[span.end] - @exact[span.start])
    protected = if item_spans.has(span) { max(whole, 1) } else { whole }
    size = min(pixels[span.end] - pixels[span.start], protected)
    if size > 0 { Demand { span, fit: :at_least, size: size.ceil_div(2) } } else { none }
  })

  prove every span in spans {
    if item_spans.has(span) and span.shows_in(pixels) {
      any half in halves {
        half.span == span and half.fit == :at_least and half.size >= 1
      }
    }
  }

  panels = items.filter(item => item.is_panel).map(item => item.span)
  sizes = panels.map(span => Demand { span, fit: :exactly, size: span.length(pixels) })
  if @solver.grant(halves + sizes + limits) is not none {
    panic("the edges already meet these demands")
  }
}

// Moves each edge as close to its exact place as the granted demands allow. Once items have been
// made to match, placing.stet does this instead.
pub fn Axis.place(edit self) {
  claim @solver.builds_on(old @solver)

  @solver.settle(@exact)
}
