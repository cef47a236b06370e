// Gives strokes their widths, before anything else is given room.
import ./axes { keep_grants }
import ./axis { Axis }
import ./solver { Demand, Solver, Span, demands, meets_all }
import ./subpixels { rounds_subpixels }

// The strokes of one exact thickness on one axis. The thickness is in subpixels, and the rank is
// its place among the layout's, thinnest first.
pub data Family { rank: Size, thickness: Int, spans: List<Span> }

// Settles a width in pixels for each thickness, given a family for each on both of the root's axes.
// Any that come earlier get room first.
pub fn fix_widths(edit axes: [Axis; 2], families: [List<Family>; 2]) -> List<Int> {
  proved require families[0].size == families[1].size
    and every rank, family in families[0] { family.thickness == families[1][rank].thickness }
  claim result.size == families[0].size
  claim every rank, width in result { rounds_subpixels(width, families[0][rank].thickness) }
  claim keep_grants(axes, old axes)

  // If there's room for every stroke at its nearest width, that's what each is held to.
  claim if room_on_both(old axes, families) {
    every rank, width in result {
      holds_both_to(width, axes, families[0][rank], families[1][rank])
    }
  }

  for at, edit axis in axes { reserve_bounds(edit axis, families[at]) }

  var widths = List<Int>()
  for rank in 0..families[0].size {
    invariant if room_on_both(old axes, families) {
      room_on_both(axes, families) and every done in 0..rank {
        holds_both_to(widths[done], axes, families[0][done], families[1][done])
      }
    }

    widths.push(choose_width(edit axes, families[0][rank], families[1][rank]))
  }

  widths
}

// Gives out room in a panel or a sheet in the same order as `fix_widths`, at the widths that it
// returned. It never tries another.
pub fn hold_to_widths(edit axis: Axis, families: [Family], widths: [Int]) {
  claim axis.solver.builds_on(old axis.solver)

  reserve_bounds(edit axis, families)
  for family in families { reserve(edit axis, family.at_width(widths[family.rank])) }
}

// Every stroke gets one pixel before any gets two. Then each is held between its thickness rounded
// down and rounded up, so that the way one family rounds can't force another out of that range.
fn reserve_bounds(edit axis: Axis, families: [Family]) {
  claim axis.solver.builds_on(old axis.solver)
  claim every way: List<Int> {
    if (old axis.solver).allows(way) and all_fit(families, way) { axis.solver.allows(way) }
  }

  visible = families.flat_map(family => demands(family.spans, :at_least, 1))
  prove every way: List<Int> {
    if all_fit(families, way) { meets_all(way, visible) }
  }

  reserve(edit axis, visible)
  for family in families { reserve(edit axis, family.bounds()) }
}

fn reserve(edit axis: Axis, take wanted: List<Demand>) {
  claim axis.solver.builds_on(old axis.solver)
  claim every way: List<Int> {
    if (old axis.solver).allows(way) and meets_all(way, old wanted) { axis.solver.allows(way) }
  }

  wanted.sort_by_int(demand => demand.span.end)
  if axis.solver.grant(wanted) is not none { axis.solver.grant_by_nudging(wanted) }
}

fn choose_width(edit axes: [Axis; 2], upright: Family, level: Family) -> Int {
  proved require upright.thickness == level.thickness
  claim rounds_subpixels(result, upright.thickness)
  claim keep_grants(axes, old axes)
  claim if room_on_both(old axes, [[upright], [level]]) {
    result == upright.ideal()
      and adds_family(axes[0].solver, (old axes)[0].solver, upright)
      and adds_family(axes[1].solver, (old axes)[1].solver, level)
  }

  nearest = max(subpixels.nearest(upright.thickness), 1)
  if grant_width(edit axes, upright, level, nearest) { return nearest }

  other = if nearest == upright.thinner() { upright.thicker() } else { upright.thinner() }
  if other != nearest and grant_width(edit axes, upright, level, other) { return other }

  axes[0].solver.grant_by_nudging(upright.at_width(nearest))
  axes[1].solver.grant_by_nudging(level.at_width(nearest))
  nearest
}

// Gives the width to all of a thickness's strokes, on both axes, or to none of them.
fn grant_width(edit axes: [Axis; 2], upright: Family, level: Family, width: Int) -> Bool {
  proved require upright.thickness == level.thickness
  claim keep_grants(axes, old axes)
  claim if width == upright.ideal() and room_on_both(old axes, [[upright], [level]]) {
    result
      and adds_family(axes[0].solver, (old axes)[0].solver, upright)
      and adds_family(axes[1].solver, (old axes)[1].solver, level)
  }

  if axes[0].solver.grant(upright.at_width(width)) is not none { return false }
  if axes[1].solver.grant(level.at_width(width)) is none { return true }
  axes[0].solver.undo()
  false
}

fn Family.at_width(self, width: Int) -> List<Demand> {
  claim if width == @ideal() {
    every way: List<Int> { meets_all(way, result) == @fits(way) }
  }

  wanted = demands(@spans, :exactly, width)
  prove every span in @spans { wanted.has(Demand { span, fit: :exactly, size: width }) }
  wanted
}

fn Family.bounds(self) -> List<Demand> {
  claim every way: List<Int> {
    if @fits(way) { meets_all(way, result) }
  }

  upper = demands(@spans, :at_most, @thicker())
  if @thinner() == 1 { upper } else { demands(@spans, :at_least, @thinner()) + upper }
}

fn Family.thinner(self) -> Int { max(subpixels.floor(@thickness), 1) }

fn Family.thicker(self) -> Int { max(subpixels.ceil(@thickness), 1) }

pub spec fn Family.ideal(self) -> Int { max(subpixels.rounded(@thickness), 1) }

// The pixels give each of the family's strokes its nearest width.
pub spec fn Family.fits(self, pixels: [Int]) -> Bool {
  every span in @spans {
    span.start < pixels.size
      and span.end < pixels.size
      and pixels[span.end] - pixels[span.start] == @ideal()
  }
}

pub spec fn all_fit(families: [Family], pixels: [Int]) -> Bool {
  every family in families { family.fits(pixels) }
}

pub spec fn has_room(solver: Solver, families: [Family]) -> Bool {
  any way: List<Int> { solver.allows(way) and all_fit(families, way) }
}

pub spec fn room_on_both(axes: [Axis; 2], families: [List<Family>; 2]) -> Bool {
  has_room(axes[0].solver, families[0]) and has_room(axes[1].solver, families[1])
}

// The width is the nearest, and the strokes have it in every arrangement that the axes still allow.
pub spec fn holds_both_to(width: Int, axes: [Axis; 2], upright: Family, level: Family) -> Bool {
  width == upright.ideal() and every way: List<Int> {
    (if axes[0].solver.allows(way) { upright.fits(way) })
      and if axes[1].solver.allows(way) { level.fits(way) }
  }
}

// The solver allows what it did before, as long as the family fits it.
spec fn adds_family(solver: Solver, earlier: Solver, family: Family) -> Bool {
  every way: List<Int> {
    solver.allows(way) == (earlier.allows(way) and family.fits(way))
  }
}
