// Edges are placed by where each would like to be, which can leave an item between them out of
// shape. These are the limits that put it right, where the requests have left room. They're for
// the last pass in placing.stet.
import ./axis { AxisItem }
import ./drift { edges_of, layers }
import ./solver { Demand, Leeway, Solver, Span }
import ./subpixels { per_pixel }

// Limits that are kept together or not at all.
pub type Shape = List<Demand>

// An item's span, and that of the nearest matching item among its ancestors.
pub data Nested { span: Span, matching_ancestor: Span? }

pub fn nest(items: [AxisItem], matching: Set<Span>) -> List<Nested> {
  var nested = List<Nested>()
  for item in items {
    matching_ancestor: Span? = match item.parent {
      some(parent) if matching.has(items[parent].span) => items[parent].span
      some(parent) => nested[parent].matching_ancestor
      none => none
    }

    nested.push(Nested { span: item.span, matching_ancestor })
  }

  nested
}

// The spans of the items inside each matching item, apart from any that fill it or stick out.
pub type Contents = Map<Span, List<Span>>

pub fn contents_of(items: [Nested]) -> Contents {
  var contents = Contents()
  for item in items {
    (span, outer) = (item.span, item.matching_ancestor else continue)
    if outer != span and outer.start <= span.start and span.end <= outer.end {
      contents.get_or_insert(outer, []).push(span)
    }
  }

  contents
}

// Returns a shape for each matching item, which keeps its contents in their places, to within a
// pixel and a half plus its change of size and theirs.
pub fn places(contents: Contents, matching: Set<Span>, exact: [Int], pixels: [Int]) -> List<Shape> {
  contents.map((outer, spans) => {
    // Each distance between exact places can be a subpixel off.
    resized = [outer] + spans.filter(span => matching.has(span))
    change = resized.sum(span => (span.length(pixels) * per_pixel - span.length(exact)).abs() + 1)
    reach = per_pixel * 3 / 2 + 1 + change
    edges_of(spans).filter(edge => outer.start < edge < outer.end).flat_map(edge => {
      lead = Span { start: outer.start, end: edge }
      offset = lead.length(exact)
      (low, high) = (subpixels.ceil(offset - reach), subpixels.floor(offset + reach))
      Leeway { low, high }.demands(lead)
    })
  })
}

// Returns a shape for each span, which holds it to its size, rounded down or up.
pub fn sizes(spans: [Span], exact: [Int]) -> List<Shape> {
  spans.map(span => {
    size = span.length(exact)
    Leeway { low: subpixels.floor(size), high: subpixels.ceil(size) }.demands(span)
  })
}

// Returns a sheet's headings in layers, with the innermost first. Neither a heading nor any of its
// ancestors is a matching item. It may span a matching icon or label or two, but an item that spans
// more of those, one after another, or all that there are, has to grow with them.
pub fn headings(items: [Nested], matching: Set<Span>, edge_count: Size) -> List<List<Span>> {
  // For each edge, the earliest end of a matching item that starts there or later.
  var next_ends = List.filled(edge_count + 1, edge_count)
  var whole = Span { start: edge_count, end: 0 }
  for span in matching {
    next_ends[span.start] = min(next_ends[span.start], span.end)
    whole = Span { start: min(whole.start, span.start), end: max(whole.end, span.end) }
  }

  for edge in reverse 0..edge_count { next_ends[edge] = min(next_ends[edge], next_ends[edge + 1]) }

  spans = items
    .filter(item => item.matching_ancestor is none)
    .map(item => item.span)
    .filter(span => {
      spans_three = next_ends[next_ends[next_ends[span.start]]] <= span.end
      spans_all = span.start <= whole.start and whole.end <= span.end
      not (matching.has(span) or spans_three or spans_all)
    })

  layers(Set.of(spans)).reversed()
}

pub fn is_kept(shape: Shape, solver: Solver) -> Bool { shape.all(demand => solver.meets(demand)) }

// Grants the shapes that are kept already, and then each of the others that there's room for.
// Returns whether there was room for any of those.
pub fn restore(edit solver: Solver, shapes: [Shape]) -> Bool {
  claim solver.builds_on(old solver)

  kept = shapes.filter(shape => is_kept(shape, solver))
  lost = shapes.filter(shape => not is_kept(shape, solver))
  if solver.grant(kept.flat_map(shape => shape)) is not none {
    panic("the edges already meet these demands")
  }

  if lost.is_empty() { return false }
  if solver.grant(lost.flat_map(shape => shape)) is none { return true }

  var has_room = false
  for at, shape in lost {
    var preparation = solver.start_preparing(at, lost.size)
    while preparation.next_turn() is some(coming) {
      likely: Shape = if solver.foresee(lost[coming]) is none { lost[coming] } else { [] }
      preparation.add(edit solver, likely)
    }

    if (solver.foresee(shape) else solver.grant_and_learn(shape)) is none { has_room = true }
  }

  has_room
}
