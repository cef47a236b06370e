// The edges along one axis, while they're being fitted to pixels.
import ./drift { carry_along, drifting_runs }
import ./solver { Demand, Solver, Span, Window }
import ./subpixels { max_pixel, per_pixel }

pub type Axis {
  // Each edge's place in subpixels.
  exact: List<Int>,
  root: Span,
  pub solver: Solver,

  // An edge of each item that's meant to match others, and so may drift with its contents.
  pub carriers: Set<Size> = Set(),
}

// The pixels are in order, the root's are its nearest, and the rest are within reach of theirs.
pub spec fn is_arrangement(pixels: [Int], exact: [Int], root: Span, max_shift: Size?) -> Bool {
  pixels.size == exact.size
    and (every edge in 1..pixels.size { pixels[edge - 1] <= pixels[edge] })
    and every edge, pixel in pixels {
      reach = if edge == root.start or edge == root.end {
        0
      } else {
        min(max_shift else max_pixel, max_pixel)
      }

      -reach <= pixel - subpixels.rounded(exact[edge]) <= reach
    }
}

// Starts each edge on its nearest pixel. The root's edges have to stay there, and the rest within
// max_shift of it.
pub fn Axis.new(take exact: List<Int>, root: Span, max_shift: Size?) -> Axis {
  proved require exact.is_sorted() and exact.all(subpixels.is_in_range)
  claim every way: List<Int> {
    result.solver.allows(way) == is_arrangement(way, old exact, root, max_shift)
  }

  pixels = exact.map(subpixels.nearest)
  reach = min(max_shift else max_pixel, max_pixel)
  var windows = pixels.map(pixel => Window { low: pixel - reach, high: pixel + reach })
  for edge in [root.start, root.end] {
    windows[edge] = Window { low: pixels[edge], high: pixels[edge] }
  }

  Axis { exact, root, solver: Solver(pixels, windows) }
}

// Stops later demands from taking more than half of any item, or of any gap between neighboring
// edges. A sliver that only got a pixel by rounding up may lose it.
pub fn Axis.prevent_crushing(edit self, items: [Span]) {
  claim @solver.builds_on(old @solver)

  pixels = @place()
  var spans = Set.of(items)
  for end in 1..pixels.size { spans.add(Span { start: end - 1, end }) }

  halves = spans.filter_map(span => {
    whole = subpixels.floor(@exact[span.end] - @exact[span.start])
    size = min(pixels[span.end] - pixels[span.start], whole)
    if size > 0 { Demand { span, fit: :at_least, size: size.ceil_div(2) } } else { none }
  })

  if @solver.grant(halves) is not none { panic("the edges already meet these demands") }
}

// Returns a pixel for each edge, which meets every demand that was granted.
pub fn Axis.place(edit self) -> List<Int> {
  claim @solver.builds_on(old @solver) and result == @solver.pixels

  var shifts = List<Int?>.filled(@exact.size, none), held = List<Size>()
  for edge in [@root.start, @root.end] { shifts[edge] = 0 }
  @solver.settle(@exact)

  // The runs that drift most are placed first, and carry the others. Those within a factor of two
  // are placed together, so there are only a few rounds.
  runs = drifting_runs(@solver, @exact, @carriers)
  for round in runs.chunks_by(run => run.drift.bit_width()) {
    for edge in round.flat_map(run => run.edges) {
      shifts[edge] = @solver.pixels[edge] * per_pixel - @exact[edge]
      held.push(edge)
    }

    @solver.settle(carry_along(@exact, shifts), held)
  }

  @solver.pixels
}
