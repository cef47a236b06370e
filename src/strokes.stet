// Gives strokes their widths, before anything else is given room.
import ./axis { Axis }
import ./solver { Demand, Span, demands }
import ./subpixels { is_rounded }

// The strokes of one exact thickness, which is in subpixels. There's a list of spans for each axis.
pub data Family { thickness: Int, spans: [List<Span>; 2] }

// Returns the width in pixels that each family was given. Any that come earlier get room first.
pub fn fix_widths(edit axes: [Axis; 2], families: [Family]) -> List<Int> {
  claim result.size == families.size
  claim every at, width in result { is_rounded(width, families[at].thickness) }
  claim build_on(axes, old axes)

  // Every stroke gets one pixel before any gets two. Then each is held between its thickness
  // rounded down and rounded up, so that the way one family rounds can't force another out of that
  // range.
  for at, edit axis in axes {
    reserve(edit axis, families.flat_map(family => demands(family.spans[at], :at_least, 1)))
    reserve(edit axis, families.flat_map(family => family.bounds(at)))
  }

  var widths = List<Int>()
  for family in families { widths.push(fix_width(edit axes, family)) }
  widths
}

fn reserve(edit axis: Axis, take wanted: List<Demand>) {
  claim axis.solver.builds_on(old axis.solver)

  wanted.sort_by_int(demand => demand.span.end)
  if axis.solver.grant(wanted) is not none { axis.solver.grant_by_nudging(wanted) }
}

fn fix_width(edit axes: [Axis; 2], family: Family) -> Int {
  claim is_rounded(result, family.thickness)
  claim build_on(axes, old axes)

  nearest = max(subpixels.nearest(family.thickness), 1)
  if grant_width(edit axes, family, nearest) { return nearest }

  other = if nearest == family.thinner() { family.thicker() } else { family.thinner() }
  if other != nearest and grant_width(edit axes, family, other) { return other }

  for at, edit axis in axes {
    axis.solver.grant_by_nudging(demands(family.spans[at], :exactly, nearest))
  }

  nearest
}

// Gives the width to the whole family, on both axes, or to none of it.
fn grant_width(edit axes: [Axis; 2], family: Family, width: Int) -> Bool {
  claim build_on(axes, old axes)

  if axes[0].solver.grant(demands(family.spans[0], :exactly, width)) is not none { return false }
  if axes[1].solver.grant(demands(family.spans[1], :exactly, width)) is none { return true }
  axes[0].solver.undo()
  false
}

fn Family.bounds(self, axis: Size) -> List<Demand> {
  upper = demands(@spans[axis], :at_most, @thicker())
  if @thinner() == 1 { upper } else { demands(@spans[axis], :at_least, @thinner()) + upper }
}

fn Family.thinner(self) -> Int { max(subpixels.floor(@thickness), 1) }

fn Family.thicker(self) -> Int { max(subpixels.ceil(@thickness), 1) }

pub spec fn build_on(axes: [Axis; 2], earlier: [Axis; 2]) -> Bool {
  axes[0].solver.builds_on(earlier[0].solver) and axes[1].solver.builds_on(earlier[1].solver)
}
