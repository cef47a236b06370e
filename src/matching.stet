// Gives matching items one size, in the room that the strokes left.
import ./axes { keep_grants }
import ./axis { Axis, AxisItem, hides_nothing, resizes_no_panel }
import ./linking { Ties, link }
import ./placing { place_matching }
import ./turns { grant_turns }
import ./wishes { Member, keep_to_leeways, leeways_on, spans_on }

// Starts from a frame's axes once they've been placed, and places them again. It takes the members
// of each share, and those that come earlier get room first.
pub fn equalize(edit axes: [Axis], shares: [List<Member>], items: [List<AxisItem>]) -> Ties {
  proved require items.size == axes.size
  claim keep_grants(axes, old axes)
  claim every at, axis in axes {
    hides_nothing(axis.solver.pixels, (old axes)[at].solver.pixels, items[at])
      and resizes_no_panel(axis.solver.pixels, (old axes)[at].solver.pixels, items[at])
  }

  // However the requests are settled, none takes a member out of its leeway.
  claim every turn in link(shares).0 {
    every at, axis in axes { keep_to_leeways(turn.wish.members, at, axis.solver.pixels) }
  }

  (turns, ties) = link(shares)
  if turns.is_empty() { return ties }

  members = turns.flat_map(turn => turn.wish.members)
  protect(edit axes, items, members)
  spec protected = axes
  grant_turns(edit axes, turns)
  place(edit axes, items, members)

  // The edges still meet the demands that protected them.
  prove every at, axis in axes { protected[at].solver.allows(axis.solver.pixels) }
  prove every at, axis in axes { keep_to_leeways(members, at, axis.solver.pixels) }
  ties
}

// Grants the limits that no wish may break.
fn protect(edit axes: [Axis], items: [List<AxisItem>], members: [Member]) {
  proved require items.size == axes.size
  claim keep_grants(axes, old axes)
  claim every at, axis in axes {
    every way: List<Int> {
      if axis.solver.allows(way) {
        hides_nothing(way, (old axes)[at].solver.pixels, items[at])
          and resizes_no_panel(way, (old axes)[at].solver.pixels, items[at])
          and keep_to_leeways(members, at, way)
      }
    }
  }

  for at, edit axis in axes {
    axis.solver.allow_chasing()
    axis.prevent_crushing(items[at], leeways_on(members, at))
  }
}

// An axis that nothing is wished of stays as it is.
fn place(edit axes: [Axis], items: [List<AxisItem>], members: [Member]) {
  claim keep_grants(axes, old axes)

  for at, edit axis in axes {
    matching = Set.of(spans_on(members, at))
    if not matching.is_empty() { place_matching(edit axis, matching, items[at]) }
  }
}
