// Gives matching items one size, in the room that the strokes left.
import ./axis { Axis, hides_nothing, keeps_sizes }
import ./linking { Share, Ties, link }
import ./placing { place_matching }
import ./solver { Span, meets_all }
import ./strokes { build_on }
import ./turns { grant_turns }
import ./wishes { leeways_on, spans_of }

// The span of every item on an axis, and of the panels among them, which keep their sizes.
pub data Guarded {
  items: List<Span> = [],
  panels: List<Span> = [],

  // For each item, its parent's index among them, if it's there.
  parents: List<Size?> = [],
}

// Starts from a frame's axes once they've been placed, and places them again. Shares that come
// earlier get room first.
pub fn equalize(edit axes: [Axis; 2], shares: [Share], guarded: [Guarded; 2]) -> Ties {
  claim build_on(axes, old axes)
  claim every at in 0..2 {
    hides_nothing(axes[at].solver.pixels, (old axes)[at].solver.pixels, guarded[at].items)
      and keeps_sizes(axes[at].solver.pixels, (old axes)[at].solver.pixels, guarded[at].panels)
  }

  // However the requests are settled, none takes a member out of its leeway.
  claim every turn in link(shares).0 {
    every member in turn.wish.members { member.keeps_to_leeway(axes) }
  }

  (turns, ties) = link(shares)
  if turns.is_empty() { return ties }

  members = turns.flat_map(turn => turn.wish.members)
  for edit axis in axes { axis.solver.allow_chasing() }
  axes[0].prevent_crushing(guarded[0].items, guarded[0].panels, leeways_on(members, 0))
  axes[1].prevent_crushing(guarded[1].items, guarded[1].panels, leeways_on(members, 1))
  spec protected = axes

  grant_turns(edit axes, turns)

  // An axis that nothing is wished of stays as it is.
  for at, spans in spans_of(members) {
    if spans.is_empty() { continue }
    place_matching(edit axes[at], Set.of(spans), guarded[at].items, guarded[at].parents)
  }

  // The edges still meet the demands that protected them.
  proof axes[0].solver.meets_earlier(protected[0].solver)
  proof axes[1].solver.meets_earlier(protected[1].solver)
  prove meets_all(axes[0].solver.pixels, leeways_on(members, 0))
  prove meets_all(axes[1].solver.pixels, leeways_on(members, 1))
  prove every member in members { member.keeps_to_leeway(axes) }
  ties
}
