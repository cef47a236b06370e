// Edges are placed by where each would like to be, which can leave an item between them out of
// shape. These are the limits that put it right, where the requests have left room.
import ./drift { edges_of, layers, outermost }
import ./solver { Demand, Foresight, Leeway, Solver, Span }
import ./subpixels { per_pixel }

// Limits that are kept together or not at all.
pub type Shape = List<Demand>

// The spans of the items that are inside each carrier. An item counts for the nearest one among its
// ancestors.
pub type Contents = Map<Span, List<Span>>

// Each parent is the index of an earlier item.
pub fn contents_of(carriers: Set<Span>, items: [Span], parents: [Size?]) -> Contents {
  var contents = Contents(), holders = List<Span?>()
  for at, span in items {
    holder: Span? = match parents[at] {
      some(parent) => if carriers.has(items[parent]) { items[parent] } else { holders[parent] }
      none => none
    }

    holders.push(holder)
    if holder is some(outer)
        and outer != span
        and outer.start <= span.start
        and span.end <= outer.end {
      contents.get_or_insert(outer, []).push(span)
    }
  }

  contents
}

// Returns a shape for each carrier, which keeps its contents in their places, to within a pixel and
// a half plus its change of size and theirs.
pub fn places(contents: Contents, carriers: Set<Span>, exact: [Int], pixels: [Int]) -> List<Shape> {
  contents.map((holder, spans) => {
    // Each distance between exact places can be a subpixel off.
    reach = per_pixel * 3 / 2
      + 1
      + ([holder] + spans.filter(span => carriers.has(span))).sum(span => {
        (span.length(pixels) * per_pixel - span.length(exact)).abs() + 1
      })

    edges_of(spans).filter(edge => holder.start < edge < holder.end).flat_map(edge => {
      lead = Span { start: holder.start, end: edge }
      offset = lead.length(exact)
      Leeway { low: subpixels.ceil(offset - reach), high: subpixels.floor(offset + reach) }.demands(
        lead
      )
    })
  })
}

// Returns a shape for each span, which holds it to its size, rounded down or up.
pub fn sizes(spans: [Span], exact: [Int]) -> List<Shape> {
  spans.map(span => {
    size = span.length(exact)
    Leeway { low: subpixels.floor(size), high: subpixels.ceil(size) }.demands(span)
  })
}

// Returns a sheet's headings in layers, with the innermost first.
pub fn headings(items: [Span], carriers: Set<Span>) -> List<List<Span>> {
  rows = outermost(carriers)
  layers(Set.of(items.filter(span => is_heading(span, rows)))).reversed()
}

// A heading isn't inside a row. It may hold a matching icon or label or two, but an item that holds
// more, or all that there are, has to grow with them.
fn is_heading(span: Span, rows: [Span]) -> Bool {
  first = rows.partition_point(row => row.start < span.start)
  after = rows.partition_point(row => row.end <= span.end)
  reaching = rows.partition_point(row => row.end < span.end)
  is_inside = rows.get(reaching) is some(row) and row.start <= span.start
  not is_inside and after - first <= min(2, rows.size - 1)
}

pub fn is_kept(shape: Shape, solver: Solver) -> Bool { shape.all(demand => solver.meets(demand)) }

// Grants the shapes that are kept already, and then each of the others that there's room for.
// Returns whether there was room for any of those.
pub fn restore(edit solver: Solver, edit foresight: Foresight, shapes: [Shape]) -> Bool {
  claim solver.builds_on(old solver)

  (kept, lost) = (
    shapes.filter(shape => is_kept(shape, solver)),
    shapes.filter(shape => not is_kept(shape, solver)),
  )
  if solver.grant(kept.flat_map(shape => shape)) is not none {
    panic("the edges already meet these demands")
  }

  if lost.is_empty() { return false }
  if solver.grant(lost.flat_map(shape => shape)) is none { return true }

  var has_room = false
  for shape in lost {
    if (foresight.refusal(solver, shape) else foresight.grant(edit solver, shape)) is none {
      has_room = true
    }
  }

  has_room
}
