// Gives matching items one size, in the room that the strokes left.
import ./axis { Axis }
import ./solver { Span, demands }
import ./subpixels { per_pixel }

// Spans that should come out the same size.
pub data Group { spans: List<Span> }

// Groups that come earlier get room first. `items` is the span of every item on the axis.
pub fn equalize(edit axis: Axis, groups: [Group], items: [Span]) {
  if groups.is_empty() { return }

  axis.prevent_crushing(items)
  for group in groups {
    if ideal_size(axis, group) is some(size) { grant_closest_size(edit axis, group, size) }
  }
}

// Returns the mean size in pixels. It's none if the group is bound to be equal anyway, or if
// its sizes are over a pixel apart, since evening those out would be changing the layout, not
// rounding it.
fn ideal_size(axis: Axis, group: Group) -> Int? {
  if group.spans.all(span => span == group.spans[0]) { return none }

  sizes = group.spans.map(span => axis.exact_size(span))
  (smallest, largest) = (try sizes.min(), try sizes.max())
  if largest - smallest > per_pixel { return none }
  subpixels.nearest(smallest + sizes.sum(size => size - smallest) / sizes.size)
}

// The sizes that fit have no gaps between them, so each conflict shows which way to go and how far.
// If one points nowhere, or back the way we came, then no size fits.
fn grant_closest_size(edit axis: Axis, group: Group, ideal: Int) {
  var size = ideal
  while axis.solver.grant(demands(group.spans, :exactly, size)) is some(conflict) {
    direction = -conflict.growth.sign()
    if direction == 0 or direction == (ideal - size).sign() { return }
    size += direction * conflict.excess.ceil_div(conflict.growth.abs())
  }
}
