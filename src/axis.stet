// The edges along one axis, while they're being fitted to pixels.
import ./solver { Solver, Span, Window }
import ./subpixels { max_pixel }

// `exact` has each edge's place in subpixels.
pub type Axis { exact: List<Int>, pub solver: Solver }

// Starts each edge on its nearest pixel. The root's edges have to stay there.
pub fn Axis.new(take exact: List<Int>, root: Span) -> Axis {
  pixels = exact.map(subpixels.nearest)
  var windows = List.filled(pixels.size, Window { low: -2 * max_pixel, high: 2 * max_pixel })
  for edge in [root.start, root.end] {
    windows[edge] = Window { low: pixels[edge], high: pixels[edge] }
  }

  Axis { exact, solver: Solver(pixels, windows) }
}

// Returns a pixel for each edge, which meets every demand that was granted.
pub fn Axis.place(edit self) -> List<Int> {
  @solver.settle(@exact)
  @solver.pixels
}
