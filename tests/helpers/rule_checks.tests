// Checks a snapped sketch against the rules in NOTES.md, whether or not it has panels and sheets.
import pixelsnap { Dimension, RequestId, Snapped }

import ../models/groups { Group, groups_of }
import ./sketch { Sketch, pixel, place_of, placed, size_in, width_of, with_gaps }

// `unasked` is the same sketch, snapped with no requests.
pub fn expect_rules_hold(sketch: Sketch, snapped: Snapped, unasked: Snapped) {
  expect_strokes_match(sketch, snapped)
  expect_unequal_requests_are_listed(sketch, snapped)
  expect_requests_hide_nothing(snapped, unasked)
  for group in groups_of(sketch) {
    expect_edges_keep_to_the_rules(sketch, snapped, group)
    expect_nothing_is_crushed(sketch, snapped, unasked, group)
  }
}

// The edges keep their order, the pinned ones stay in their places, and max_shift is kept.
pub fn expect_edges_keep_to_the_rules(sketch: Sketch, snapped: Snapped, group: Group) {
  edges = group.edges(sketch, snapped)
  for (exact, at) in edges {
    expect edges.all(((other, other_at)) => exact > other or at <= other_at)

    shift = (at - group.place(sketch, snapped, exact)).abs()
    expect shift == 0 or not group.is_pinned(sketch, exact)
    if sketch.max_shift is some(limit) { expect shift <= limit }
  }
}

fn expect_nothing_is_crushed(sketch: Sketch, snapped: Snapped, unasked: Snapped, group: Group) {
  before = Map.of_pairs(group.edges(sketch, unasked))
  after = Map.of_pairs(group.edges(sketch, snapped))
  for interval in with_gaps(group.intervals(sketch)) {
    expect 2 * size_in(after, interval) >= min(size_in(before, interval), interval.size() / pixel)
  }
}

fn expect_requests_hide_nothing(snapped: Snapped, unasked: Snapped) {
  for at, rect in unasked.rects {
    for dimension in Dimension.all {
      expect rect.size(dimension) == 0 or snapped.rects[at].size(dimension) >= 1
    }
  }
}

fn expect_strokes_match(sketch: Sketch, snapped: Snapped) {
  expect snapped.lacking_room.all(stroke => sketch.strokes.has(stroke))

  var widths = Map<Int, Int>()
  for stroke in sketch.strokes {
    if snapped.lacking_room.has(stroke) { continue }
    exact = place_of(sketch, stroke).size()
    width = width_of(snapped, stroke)
    expect width >= 1 and (width * pixel - exact).abs() < pixel
    expect widths.get_or_insert(exact, width) == width
  }
}

fn expect_unequal_requests_are_listed(sketch: Sketch, snapped: Snapped) {
  var unequal = List<RequestId>()
  for at, request in sketch.requests {
    sizes = Dimension.all.flat_map(dimension => {
      request.along(dimension).map(part => placed(snapped, part, dimension).size())
    })

    if Set.of(sizes).size > 1 { unequal.push(RequestId(at)) }
  }

  expect snapped.unmet_requests == unequal
}
