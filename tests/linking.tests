// Requests that share items, or items with the same two edges, are judged together.
import pixelsnap { Fraction, ItemId, Layout, Rect, RequestId, Snapped, root }

fn widths(snapped: Snapped, items: [ItemId]) -> List<Int> {
  items.map(item => snapped.rect(item).width)
}

test "a chain of requests doesn't even out sizes that are far apart" {
  var layout = Layout(Rect(0, 0, 400, 10)), items = List<ItemId>(), x = 0
  for width in 10..=20 {
    items.push(layout.add(root, Rect(x, 0, width, 10)))
    x += width + 5
  }

  for at in 0..10 { _ = layout.request_equal(items[at..at + 2], :width) }
  snapped = layout.snap(Fraction(1))
  expect widths(snapped, items) == [11, 11, 13, 13, 15, 15, 17, 17, 19, 19, 20]
  expect snapped.unmet_requests == [1, 3, 5, 7, 9].map(at => RequestId(at))
}

test "a chain of requests evens out sizes that are within a pixel" {
  var layout = Layout(Rect(0, 0, 100, 10))
  items = [(0, 20), (30, 21), (60, 22)].map(
    ((x, width)) => layout.add(root, Rect(x, 0, width, 20, over: 2))
  )
  _ = layout.request_equal(items[..2], :width)
  _ = layout.request_equal(items[1..], :width)
  snapped = layout.snap(Fraction(1))
  expect widths(snapped, items) == [11, 11, 11] and snapped.unmet_requests.is_empty()
}

test "requests are linked through a child that fills its parent" {
  var layout = Layout(Rect(0, 0, 100, 10))
  items = [0, 1, 2].map(at => layout.add(root, Rect(20 * at, 0, 10 + at, 10)))
  child = layout.add(items[1], Rect(0, 0, 11, 10))
  _ = layout.request_equal(items[..2], :width)
  second = layout.request_equal([child, items[2]], :width)
  snapped = layout.snap(Fraction(1))
  expect widths(snapped, items) == [11, 11, 12] and snapped.unmet_requests == [second]
}

test "a request links its items even if it finds no room" {
  // The first two items fill the root's 21 pixels, so they can't be equal.
  var layout = Layout(Rect(0, 0, 21, 10))
  items = [(0, 10), (10, 11), (4, 12)].map(((x, width)) => layout.add(root, Rect(x, 0, width, 10)))
  requests = [0, 1].map(at => layout.request_equal(items[at..at + 2], :width))
  snapped = layout.snap(Fraction(1))
  expect widths(snapped, items) == [10, 11, 12] and snapped.unmet_requests == requests
}
