// Edges are placed by where each would like to be, which can leave an item between them out of
// shape. These are the limits that put it right, where the requests have left room.
import ./drift { layers, outermost }
import ./solver { Demand, Leeway, Solver, Span }
import ./subpixels

// Limits that are kept together or not at all.
pub type Shape = List<Demand>

// Returns shapes that hold a sheet's headings to their sizes, rounded down or up. They're in
// layers, with the innermost first.
pub fn headings(items: [Span], exact: [Int], carriers: Set<Span>) -> List<List<Shape>> {
  rows = outermost(carriers)
  layers(Set.of(items.filter(span => is_heading(span, rows)))).reversed().map(layer => {
    layer.map(span => rounding(exact[span.end] - exact[span.start]).demands(span))
  })
}

// A heading isn't inside a row. It may hold a matching icon or label or two, but an item that holds
// more, or all that there are, has to grow with them.
fn is_heading(span: Span, rows: [Span]) -> Bool {
  first = rows.partition_point(row => row.start < span.start)
  after = rows.partition_point(row => row.end <= span.end)
  reaching = rows.partition_point(row => row.end < span.end)
  is_inside = rows.get(reaching) is some(row) and row.start <= span.start
  not is_inside and after - first <= min(2, rows.size - 1)
}

fn rounding(size: Int) -> Leeway {
  Leeway { low: subpixels.floor(size), high: subpixels.ceil(size) }
}

pub fn is_kept(shape: Shape, solver: Solver) -> Bool { shape.all(demand => solver.meets(demand)) }

// Grants the shapes that are kept already, and then each of the others that there's room for.
// Returns whether there was room for any of those.
pub fn restore(edit solver: Solver, shapes: [Shape]) -> Bool {
  claim solver.builds_on(old solver)

  (kept, lost) = (
    shapes.filter(shape => is_kept(shape, solver)),
    shapes.filter(shape => not is_kept(shape, solver)),
  )
  if solver.grant(kept.flat_map(shape => shape)) is not none {
    panic("the edges already meet these demands")
  }

  if lost.is_empty() { return false }
  if solver.grant(lost.flat_map(shape => shape)) is none { return true }

  var has_room = false
  for shape in lost {
    if solver.grant(shape) is none { has_room = true }
  }

  has_room
}
