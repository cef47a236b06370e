// Asking for equal sizes never hides an item.
import pixelsnap { Fraction, ItemId, Layout, Rect, root }

import ./helpers/measuring { widths }

// Adds items that are 10 high. Each is given as its x and its width, with one denominator.
fn bars(edit layout: Layout, places: [(Int, Int)], over: Int) -> List<ItemId> {
  places.map(((x, width)) => layout.add(root, Rect(x, 0, width, 10 * over, over)))
}

test "a histogram with more bars than pixels still shows, and its request is listed" {
  var layout = Layout(Rect(0, 0, 216, 10))
  items = bars(edit layout, List.filled_by(256, at => (8 * 32 + 25 * at, 25)), over: 32)
  request = layout.request_equal(items, :width)
  snapped = layout.snap(Fraction(1))
  expect snapped.unmet_requests == [request]
  expect widths(snapped, items).sorted() == List.filled(56, 0) + List.filled(200, 1)
}

test "bars of under a pixel get one each if there's room, and are listed if there isn't" {
  (root_width, shown) = each((19, 18), (22, 20))
  var layout = Layout(Rect(0, 0, root_width, 10))
  items = bars(edit layout, List.filled_by(20, at => (9 * at, 9)), over: 10)
  request = layout.request_equal(items, :width)
  snapped = layout.snap(Fraction(1))
  expect widths(snapped, items).sorted() == List.filled(20 - shown, 0) + List.filled(shown, 1)
  expect snapped.unmet_requests == if shown == 20 { [] } else { [request] }
}

test "a request doesn't wipe out a narrow neighbor" {
  var layout = Layout(Rect(0, 0, 100, 10))
  items = bars(edit layout, [(0, 105), (105, 105), (210, 9)], over: 10)
  _ = layout.request_equal(items[..2], :width)
  snapped = layout.snap(Fraction(1))
  expect widths(snapped, items) == [11, 11, 1] and snapped.unmet_requests.is_empty()
}

test "equal slivers all show if one would have, and otherwise have no width" {
  (second_x, width) = each((100, 0), (102, 1))
  var layout = Layout(Rect(0, 0, 100, 10))
  items = bars(edit layout, [(50, 1), (second_x, 1)], over: 5)
  _ = layout.request_equal(items, :width)
  snapped = layout.snap(Fraction(1))
  expect widths(snapped, items) == [width, width] and snapped.unmet_requests.is_empty()
}
