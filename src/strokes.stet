// Gives strokes their widths, before anything else is given room.
import ./axes { keep_grants }
import ./axis { Axis }
import ./solver { Demand, Solver, Span, demands, meets_all }
import ./subpixels { is_rounded }

// The strokes of one exact thickness, which is in subpixels. There's a list of spans for each axis.
pub data Family { thickness: Int, spans: [List<Span>; 2] }

// Returns the width in pixels that each family was given. Any that come earlier get room first.
pub fn fix_widths(edit axes: [Axis; 2], families: [Family]) -> List<Int> {
  claim result.size == families.size
  claim every at, width in result { is_rounded(width, families[at].thickness) }
  claim keep_grants(axes, old axes)

  // If there's room for every stroke at its nearest width, that's what each is held to.
  claim if have_room(old axes, families) {
    every at, family in families { result[at] == family.ideal() and enforce(axes, family) }
  }

  // Every stroke gets one pixel before any gets two. Then each is held between its thickness
  // rounded down and rounded up, so that the way one family rounds can't force another out of that
  // range.
  for at, edit axis in axes { reserve_bounds(edit axis, families, at) }

  var widths = List<Int>()
  for at, family in families {
    invariant if have_room(old axes, families) {
      have_room(axes, families) and every done in 0..at {
        widths[done] == families[done].ideal() and enforce(axes, families[done])
      }
    }

    widths.push(fix_width(edit axes, family))
  }

  widths
}

// One group's strokes of one thickness, whose width was settled elsewhere.
pub data Settled { thickness: Int, width: Int, spans: List<Span> }

// Gives out room in the same order as `fix_widths`, but never tries another width.
pub fn hold_to_widths(edit axis: Axis, settled: [Settled]) {
  claim axis.solver.builds_on(old axis.solver)

  families =
    settled.map(strokes => Family { thickness: strokes.thickness, spans: [strokes.spans, []] })
  reserve_bounds(edit axis, families, 0)
  for strokes in settled {
    reserve(edit axis, demands(strokes.spans, :exactly, strokes.width))
  }
}

fn reserve_bounds(edit axis: Axis, families: [Family], at: Size) {
  proved require at < 2
  claim axis.solver.builds_on(old axis.solver)
  claim every way: List<Int> {
    if (old axis.solver).allows(way) and all_fit(families, at, way) { axis.solver.allows(way) }
  }

  visible = families.flat_map(family => demands(family.spans[at], :at_least, 1))
  prove every way: List<Int> {
    if all_fit(families, at, way) { meets_all(way, visible) }
  }

  reserve(edit axis, visible)
  for family in families { reserve(edit axis, family.bounds(at)) }
}

fn reserve(edit axis: Axis, take wanted: List<Demand>) {
  claim axis.solver.builds_on(old axis.solver)
  claim every way: List<Int> {
    if (old axis.solver).allows(way) and meets_all(way, old wanted) { axis.solver.allows(way) }
  }

  wanted.sort_by_int(demand => demand.span.end)
  if axis.solver.grant(wanted) is not none { axis.solver.grant_by_nudging(wanted) }
}

fn fix_width(edit axes: [Axis; 2], family: Family) -> Int {
  claim is_rounded(result, family.thickness)
  claim keep_grants(axes, old axes)
  claim if have_room(old axes, [family]) {
    result == family.ideal() and add_family(axes, old axes, family)
  }

  nearest = max(subpixels.nearest(family.thickness), 1)
  if grant_width(edit axes, family, nearest) { return nearest }

  other = if nearest == family.thinner() { family.thicker() } else { family.thinner() }
  if other != nearest and grant_width(edit axes, family, other) { return other }

  for at, edit axis in axes { axis.solver.grant_by_nudging(family.at_width(at, nearest)) }

  nearest
}

// Gives the width to the whole family, on both axes, or to none of it.
fn grant_width(edit axes: [Axis; 2], family: Family, width: Int) -> Bool {
  claim keep_grants(axes, old axes)
  claim if width == family.ideal() and have_room(old axes, [family]) {
    result and add_family(axes, old axes, family)
  }

  if axes[0].solver.grant(family.at_width(0, width)) is not none { return false }
  if axes[1].solver.grant(family.at_width(1, width)) is none { return true }
  axes[0].solver.undo()
  false
}

fn Family.at_width(self, axis: Size, width: Int) -> List<Demand> {
  claim if width == @ideal() {
    every way: List<Int> { meets_all(way, result) == @fits(axis, way) }
  }

  wanted = demands(@spans[axis], :exactly, width)
  prove every span in @spans[axis] { wanted.has(Demand { span, fit: :exactly, size: width }) }
  wanted
}

fn Family.bounds(self, axis: Size) -> List<Demand> {
  proved require axis < 2
  claim every way: List<Int> {
    if @fits(axis, way) { meets_all(way, result) }
  }

  upper = demands(@spans[axis], :at_most, @thicker())
  if @thinner() == 1 { upper } else { demands(@spans[axis], :at_least, @thinner()) + upper }
}

fn Family.thinner(self) -> Int { max(subpixels.floor(@thickness), 1) }

fn Family.thicker(self) -> Int { max(subpixels.ceil(@thickness), 1) }

pub spec fn Family.ideal(self) -> Int { max(subpixels.rounded(@thickness), 1) }

// The pixels give each of the family's strokes on this axis its nearest width.
pub spec fn Family.fits(self, axis: Int, pixels: [Int]) -> Bool {
  0 <= axis < 2 and every span in @spans[axis] {
    span.start < pixels.size
      and span.end < pixels.size
      and pixels[span.end] - pixels[span.start] == @ideal()
  }
}

pub spec fn all_fit(families: [Family], axis: Int, pixels: [Int]) -> Bool {
  every family in families { family.fits(axis, pixels) }
}

pub spec fn has_room(solver: Solver, families: [Family], axis: Int) -> Bool {
  any way: List<Int> { solver.allows(way) and all_fit(families, axis, way) }
}

pub spec fn have_room(axes: [Axis; 2], families: [Family]) -> Bool {
  has_room(axes[0].solver, families, 0) and has_room(axes[1].solver, families, 1)
}

// The family fits every arrangement that the axes still allow.
pub spec fn enforce(axes: [Axis; 2], family: Family) -> Bool {
  every axis in 0..2 {
    every way: List<Int> {
      if axes[axis].solver.allows(way) { family.fits(axis, way) }
    }
  }
}

// The axes allow what they did before, as long as the family fits it.
spec fn add_family(axes: [Axis; 2], earlier: [Axis; 2], family: Family) -> Bool {
  every axis in 0..2 {
    every way: List<Int> {
      axes[axis].solver.allows(way) == (earlier[axis].solver.allows(way) and family.fits(axis, way))
    }
  }
}
