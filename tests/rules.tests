// The rules in NOTES.md, tried on random layouts.
import pixelsnap { Dimension, RequestId, Snapped }
import random

import ./helpers/sketch { Sketch, nearest, pixel, placed, random_sketch, size_in, with_gaps }

fn expect_order_is_kept(sketch: Sketch, snapped: Snapped) {
  for dimension in Dimension.all {
    edges = sketch.edges(snapped, dimension)
    for (exact, at) in edges {
      expect edges.all(((other, other_at)) => exact > other or at <= other_at)
    }
  }
}

fn expect_root_is_on_nearest_pixels(sketch: Sketch, snapped: Snapped) {
  for dimension in Dimension.all {
    (exact, pixels) = (sketch.exact(0, dimension), placed(snapped, 0, dimension))
    expect pixels.start == nearest(exact.start) and pixels.end == nearest(exact.end)
  }
}

fn expect_shifts_are_within_limit(sketch: Sketch, snapped: Snapped) {
  limit = sketch.max_shift else return
  for dimension in Dimension.all {
    edges = sketch.edges(snapped, dimension)
    expect edges.all(((exact, at)) => (at - nearest(exact)).abs() <= limit)
  }
}

pub fn expect_strokes_match(sketch: Sketch, snapped: Snapped) {
  expect snapped.lacking_room.all(stroke => sketch.strokes.has(stroke))

  var widths = Map<Int, Int>()
  for stroke in sketch.strokes {
    if snapped.lacking_room.has(stroke) { continue }
    exact = sketch.exact(Int(stroke.item), stroke.thickness).size()
    width = placed(snapped, Int(stroke.item), stroke.thickness).size()
    expect width >= 1 and (width * pixel - exact).abs() < pixel
    expect widths.get_or_insert(exact, width) == width
  }
}

pub fn expect_unequal_requests_are_listed(sketch: Sketch, snapped: Snapped) {
  var unequal = List<RequestId>()
  for at, request in sketch.requests {
    sizes = Dimension.all.flat_map(dimension => {
      request.along(dimension).map(part => placed(snapped, part, dimension).size())
    })

    if Set.of(sizes).size > 1 { unequal.push(RequestId(at)) }
  }

  expect snapped.unmet_requests == unequal
}

fn expect_requests_do_no_harm(sketch: Sketch, snapped: Snapped) {
  without = Sketch { ..sketch, requests: [] }.snap()
  expect snapped.lacking_room.all(stroke => without.lacking_room.has(stroke))
  for dimension in Dimension.all {
    (before, after) =
      (sketch.arrangement(without, dimension), sketch.arrangement(snapped, dimension))
    for interval in with_gaps(sketch.intervals(dimension)) {
      whole = min(size_in(before, interval), interval.size() / pixel)
      expect 2 * size_in(after, interval) >= whole
    }
  }
}

pub fn expect_requests_hide_nothing(sketch: Sketch, snapped: Snapped) {
  for at, unasked in Sketch { ..sketch, requests: [] }.snap().rects {
    for dimension in Dimension.all {
      expect unasked.size(dimension) == 0 or snapped.rects[at].size(dimension) >= 1
    }
  }
}

test "with no marks, every edge goes to its nearest pixel" (seed: u64) {
  var rng = random.new(seed)
  sketch = random_sketch(edit rng, max_parts: 12, max_size: 400)
  snapped = sketch.snap()
  expect_order_is_kept(sketch, snapped)
  for dimension in Dimension.all {
    for (exact, at) in sketch.edges(snapped, dimension) { expect at == nearest(exact) }
  }
}

test "the rules hold whatever is marked" (seed: u64) {
  var rng = random.new(seed)
  for max_size in [40, 120, 600] {
    var sketch = random_sketch(edit rng, max_parts: 20, max_size)
    for _ in 0..rng.below(4) { sketch.add_random_border(edit rng) }
    sketch.mark_random_strokes(edit rng)
    for _ in 0..rng.below(6) { sketch.add_random_request(edit rng) }
    if rng.below(3) == 0 { sketch.max_shift = rng.below(3) }
    snapped = sketch.snap()
    expect_shifts_are_within_limit(sketch, snapped)
    expect_order_is_kept(sketch, snapped)
    expect_root_is_on_nearest_pixels(sketch, snapped)
    expect_strokes_match(sketch, snapped)
    expect_unequal_requests_are_listed(sketch, snapped)
    expect_requests_do_no_harm(sketch, snapped)
    expect_requests_hide_nothing(sketch, snapped)
  }
}
