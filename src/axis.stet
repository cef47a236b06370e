// The edges along one axis, while they're being fitted to pixels.
import ./solver { Demand, Solver, Span, Window }
import ./subpixels { max_pixel }

// `exact` has each edge's place in subpixels.
pub type Axis { exact: List<Int>, pub solver: Solver }

// Starts each edge on its nearest pixel. The root's edges have to stay there.
pub fn Axis.new(take exact: List<Int>, root: Span) -> Axis {
  pixels = exact.map(subpixels.nearest)
  var windows = List.filled(pixels.size, Window { low: -2 * max_pixel, high: 2 * max_pixel })
  for edge in [root.start, root.end] {
    windows[edge] = Window { low: pixels[edge], high: pixels[edge] }
  }

  Axis { exact, solver: Solver(pixels, windows) }
}

// Stops later demands from taking more than half of any item, or of any gap between neighboring
// edges. A sliver that only got a pixel by rounding up may lose it.
pub fn Axis.prevent_crushing(edit self, items: [Span]) {
  pixels = @place()
  var spans = Set.of(items)
  for end in 1..pixels.size { spans.add(Span { start: end - 1, end }) }

  halves = spans.filter_map(span => {
    whole = subpixels.floor(@exact[span.end] - @exact[span.start])
    size = min(pixels[span.end] - pixels[span.start], whole)
    if size > 0 { Demand { span, fit: :at_least, size: size.ceil_div(2) } } else { none }
  })

  if @solver.grant(halves) is not none { panic("the edges already meet these demands") }
}

// Returns a pixel for each edge, which meets every demand that was granted.
pub fn Axis.place(edit self) -> List<Int> {
  @solver.settle(@exact)
  @solver.pixels
}
