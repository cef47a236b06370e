// Requests that share items, or items with the same two edges, are judged together.
import pixelsnap { Fraction, ItemId, Layout, Rect, RequestId, root }
import random

import ./helpers/measuring { widths }
import ./helpers/sketch { Request, Sketch, pixel, random_ladder, random_sketch }
import ./models/links { left_alone, members }

test "a chain of requests doesn't even out sizes that are far apart" {
  var layout = Layout(Rect(0, 0, 400, 10)), items = List<ItemId>(), x = 0
  for width in 10..=20 {
    items.push(layout.add(root, Rect(x, 0, width, 10)))
    x += width + 5
  }

  for at in 0..10 { _ = layout.request_equal(items[at..at + 2], :width) }
  snapped = layout.snap(Fraction(1))
  expect widths(snapped, items) == [11, 11, 13, 13, 15, 15, 17, 17, 19, 19, 20]
  expect snapped.unmet_requests == [1, 3, 5, 7, 9].map(at => RequestId(at))
}

test "a chain of requests evens out sizes that are within a pixel" {
  var layout = Layout(Rect(0, 0, 100, 10))
  items = [(0, 20), (30, 21), (60, 22)].map(
    ((x, width)) => layout.add(root, Rect(x, 0, width, 20, over: 2))
  )
  _ = layout.request_equal(items[..2], :width)
  _ = layout.request_equal(items[1..], :width)
  snapped = layout.snap(Fraction(1))
  expect widths(snapped, items) == [11, 11, 11] and snapped.unmet_requests.is_empty()
}

test "requests are linked through a child that fills its parent" {
  var layout = Layout(Rect(0, 0, 100, 10))
  items = [0, 1, 2].map(at => layout.add(root, Rect(20 * at, 0, 10 + at, 10)))
  child = layout.add(items[1], Rect(0, 0, 11, 10))
  _ = layout.request_equal(items[..2], :width)
  second = layout.request_equal([child, items[2]], :width)
  snapped = layout.snap(Fraction(1))
  expect widths(snapped, items) == [11, 11, 12] and snapped.unmet_requests == [second]
}

test "a request links its items even if it finds no room" {
  // The first two items fill the root's 21 pixels, so they can't be equal.
  var layout = Layout(Rect(0, 0, 21, 10))
  items = [(0, 10), (10, 11), (4, 12)].map(((x, width)) => layout.add(root, Rect(x, 0, width, 10)))
  requests = [0, 1].map(at => layout.request_equal(items[at..at + 2], :width))
  snapped = layout.snap(Fraction(1))
  expect widths(snapped, items) == [10, 11, 12] and snapped.unmet_requests == requests
}

test "with room to spare, requests change no size by more than a pixel and its rounding" (
  seed: u64,
) {
  var rng = random.new(seed)
  sketch = random_ladder(edit rng)
  for at, rect in sketch.snap().rects {
    expect (rect.width * pixel - sketch.exact(at, :width).size()).abs() <= pixel * 3 / 2
  }
}

test "with room to spare, every request that isn't left alone is met" (seed: u64) {
  var rng = random.new(seed)
  sketch = random_ladder(edit rng)
  (unmet, is_left_alone) = (sketch.snap().unmet_requests, left_alone(sketch))

  // No amount of room widens a part whose edges coincide, so it can't match one that shows.
  heeded = unmet.filter(id => not is_left_alone[Int(id)]).map(id => sketch.requests[Int(id)])
  expect heeded.all(request => {
    sizes = members(sketch, request).map(part => part.size())
    sketch.exact(1, :width).size() == 0 and sizes.all(size => size <= pixel)
  })
}

test "a request that's left alone moves nothing" (seed: u64) {
  var rng = random.new(seed)
  var stroked = random_sketch(edit rng, max_parts: 20, max_size: 300)
  stroked.mark_random_strokes(edit rng)
  for _ in 0..rng.below(6) { stroked.add_random_request(edit rng) }
  stroked.requests.push(Request { parts: [0, stroked.parts.size - 1], dimension: :width })

  ladder = random_ladder(edit rng)
  var squared = copy ladder
  for _ in 0..1 + rng.below(6) { squared.add_random_square(edit rng) }
  for sketch in [ladder, stroked, squared] {
    var heeded = List<Request>()
    for at, is_left_alone in left_alone(sketch) {
      if not is_left_alone { heeded.push(sketch.requests[at]) }
    }

    expect sketch.snap().rects == Sketch { ..sketch, requests: heeded }.snap().rects
  }
}
