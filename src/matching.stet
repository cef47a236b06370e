// Gives matching items one size, in the room that the strokes left.
import ./axis { Axis, AxisItem, hides_nothing, resizes_no_panel }
import ./linking { Ties, link }
import ./placing { place_matching }
import ./solver { meets_all }
import ./strokes { build_on }
import ./turns { grant_turns }
import ./wishes { Member, leeways_on, spans_of }

// Starts from a frame's axes once they've been placed, and places them again. It takes the members
// of each share, and those that come earlier get room first.
pub fn equalize(edit axes: [Axis; 2], shares: [List<Member>], items: [List<AxisItem>; 2]) -> Ties {
  claim build_on(axes, old axes)
  claim every at in 0..2 {
    hides_nothing(axes[at].solver.pixels, (old axes)[at].solver.pixels, items[at])
      and resizes_no_panel(axes[at].solver.pixels, (old axes)[at].solver.pixels, items[at])
  }

  // However the requests are settled, none takes a member out of its leeway.
  claim every turn in link(shares).0 {
    every member in turn.wish.members { member.keeps_to_leeway(axes) }
  }

  (turns, ties) = link(shares)
  if turns.is_empty() { return ties }

  members = turns.flat_map(turn => turn.wish.members)
  for edit axis in axes { axis.solver.allow_chasing() }
  axes[0].prevent_crushing(items[0], leeways_on(members, 0))
  axes[1].prevent_crushing(items[1], leeways_on(members, 1))
  spec protected = axes

  grant_turns(edit axes, turns)

  // An axis that nothing is wished of stays as it is.
  for at, spans in spans_of(members) {
    if spans.is_empty() { continue }
    place_matching(edit axes[at], Set.of(spans), items[at])
  }

  // The edges still meet the demands that protected them.
  proof axes[0].solver.meets_earlier(protected[0].solver)
  proof axes[1].solver.meets_earlier(protected[1].solver)
  prove meets_all(axes[0].solver.pixels, leeways_on(members, 0))
  prove meets_all(axes[1].solver.pixels, leeways_on(members, 1))
  prove every member in members { member.keeps_to_leeway(axes) }
  ties
}
