// Gives matching items one size, in the room that the strokes left.
import ./axis { Axis }
import ./solver { Grant, Solver, Span, demands }
import ./subpixels { per_pixel }

// Spans that should come out the same size.
pub data Group { spans: List<Span> }

// A group that could be evened out, and its spans' mean size in subpixels.
type Wish { spans: List<Span>, mean: Int }

type Granted { wish: Wish, size: Int }

type Outcome = granted(Int) | blocked_by(Grant)

// Groups that come earlier get room first. `items` is the span of every item on the axis.
pub fn equalize(edit axis: Axis, groups: [Group], items: [Span]) {
  if groups.is_empty() { return }

  axis.prevent_crushing(items)

  // A group is asked to change its size only once, which keeps the work in proportion.
  var negotiable = Map<Grant, Granted>()
  for group in groups {
    wish = wish_of(axis, group.spans) else continue
    match grant_closest_size(edit axis.solver, wish) {
      :granted(size) => negotiable[axis.solver.latest_grant] = Granted { wish, size }
      :blocked_by(grant) => if negotiable.swap_remove(grant) is some(earlier) {
        axis.solver.revoke(grant)
        negotiate(edit axis.solver, earlier, wish)
      }
    }
  }
}

// Returns none if the spans are bound to be equal anyway, or if their sizes are over a pixel apart,
// since evening those out would change the layout and not just round it.
fn wish_of(axis: Axis, spans: [Span]) -> Wish? {
  if spans.all(span => span == spans[0]) { return none }

  sizes = spans.map(span => axis.exact_size(span))
  (smallest, largest) = (try sizes.min(), try sizes.max())
  if largest - smallest > per_pixel { return none }
  Wish { spans: copy spans, mean: smallest + sizes.sum(size => size - smallest) / sizes.size }
}

// The sizes that fit have no gaps between them, so each conflict shows which way to go and how far.
// If one points nowhere, or back the way we came, then no size fits.
fn grant_closest_size(edit solver: Solver, wish: Wish) -> Outcome {
  ideal = subpixels.nearest(wish.mean)
  var size = ideal, blocker: Grant = 0
  while solver.grant(demands(wish.spans, :exactly, size)) is some(conflict) {
    blocker = max(blocker, conflict.chain.blocker)
    direction = -conflict.chain.growth.sign()
    if direction == 0 or direction == (ideal - size).sign() { return :blocked_by(blocker) }
    size += direction * conflict.excess.ceil_div(conflict.chain.growth.abs())
  }

  :granted(size)
}

// Grants a revoked group again, a pixel larger or smaller if that makes room for another. Equal
// columns with equal gutters often fill their row at only one of those sizes.
fn negotiate(edit solver: Solver, earlier: Granted, wish: Wish) {
  step = if earlier.wish.mean > earlier.size * per_pixel { 1 } else { -1 }
  for size in [earlier.size + step, earlier.size - step] {
    if solver.grant(demands(earlier.wish.spans, :exactly, size)) is not none { continue }
    trial = solver.latest_grant
    if grant_closest_size(edit solver, wish) is :granted(_) { return }
    solver.revoke(trial)
  }

  if solver.grant(demands(earlier.wish.spans, :exactly, earlier.size)) is not none {
    panic("this size fitted before")
  }
}
