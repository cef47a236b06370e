// Asking for an item to be square.
import pixelsnap { Dimension, Fraction, ItemId, Layout, PixelRect, Rect, RequestId, Snapped, root }

import ./helpers/measuring { sizes }

fn with_avatar(y: Int) -> (Layout, ItemId) {
  var layout = Layout(Rect(0, 0, 100, 100))
  avatar = layout.add(root, Rect(2, y, 18, 18))
  (layout, avatar)
}

test "a square takes its rounded size, even if it would have been square anyway" {
  (y, unasked) = each((0, (22, 23)), (2, (22, 22)))
  (plain, avatar) = with_avatar(y)
  expect sizes(plain.snap(Fraction(5, 4)), [avatar]) == [unasked]

  var layout = plain
  _ = layout.request_square(avatar)
  snapped = layout.snap(Fraction(5, 4))
  expect sizes(snapped, [avatar]) == [(23, 23)] and snapped.unmet_requests.is_empty()
}

test "a square's border stays even" {
  (plain, avatar) = with_avatar(0)
  var layout = plain
  _ = layout.request_square(avatar)
  border = layout.add_border(avatar, Fraction(1))
  snapped = layout.snap(Fraction(5, 4))
  expect sizes(snapped, [avatar, border.top, border.right, border.bottom, border.left])
    == [(23, 23), (23, 1), (1, 23), (23, 1), (1, 23)]
  expect snapped.unmet_requests.is_empty() and snapped.lacking_room.is_empty()
}

test "where nothing may shift, a square is listed only if its sides differ" {
  (y, height) = each((0, 23), (2, 22))
  (plain, avatar) = with_avatar(y)
  var layout = plain
  request = layout.request_square(avatar)
  snapped = layout.snap(Fraction(5, 4), max_shift: 0)
  expect sizes(snapped, [avatar]) == [(22, height)]
  expect snapped.unmet_requests == if height == 22 { [] } else { [request] }
}

test "a square rounds down if one side has no room to round up" {
  var layout = Layout(Rect(0, 0, 500, 52, over: 5))
  icon = layout.add(root, Rect(0, 0, 53, 52, over: 5))
  expect sizes(layout.snap(Fraction(1)), [icon]) == [(11, 10)]

  _ = layout.request_square(icon)
  snapped = layout.snap(Fraction(1))
  expect sizes(snapped, [icon]) == [(10, 10)] and snapped.unmet_requests.is_empty()
}

test "equal widths and a square settle on one size, in either order" {
  var layout = Layout(Rect(0, 0, 500, 52, over: 5))
  items =
    [(0, 52), (100, 25)].map(((x, height)) => layout.add(root, Rect(x, 0, 53, height, over: 5)))
  is_square_first = each(true, false)
  if is_square_first { _ = layout.request_square(items[0]) }
  _ = layout.request_equal(items, :width)
  if not is_square_first { _ = layout.request_square(items[0]) }
  snapped = layout.snap(Fraction(1))
  expect sizes(snapped, items) == [(10, 10), (10, 5)] and snapped.unmet_requests.is_empty()
}

test "the root keeps its size, and is listed" {
  var layout = Layout(Rect(0, 0, 52, 53, over: 5))
  request = layout.request_square(root)
  snapped = layout.snap(Fraction(1))
  expect sizes(snapped, [root]) == [(10, 11)] and snapped.unmet_requests == [request]
}

test "a square is left alone if its sides are over a pixel apart" {
  (height, width) = each((11, 11), (12, 10))
  var layout = Layout(Rect(0, 0, 100, 100))
  item = layout.add(root, Rect(5, 5, 10, height))
  request = layout.request_square(item)
  snapped = layout.snap(Fraction(1))
  expect snapped.rect(item) == PixelRect { x: 5, y: 5, width, height }
  expect snapped.unmet_requests == if width == height { [] } else { [request] }
}

test "of a square and a request that tie far sizes together, the later is left alone" {
  var layout = Layout(Rect(0, 0, 100, 100))
  items = [Rect(0, 0, 10, 9), Rect(20, 20, 11, 5)].map(rect => layout.add(root, rect))
  (is_square_first, expected) = each((true, [(10, 10), (11, 5)]), (false, [(11, 9), (11, 5)]))
  if is_square_first { _ = layout.request_square(items[0]) }
  _ = layout.request_equal(items, :width)
  if not is_square_first { _ = layout.request_square(items[0]) }
  snapped = layout.snap(Fraction(1))
  expect sizes(snapped, items) == expected and snapped.unmet_requests == [RequestId(1)]
}

test "a square takes its turn for room" {
  // The icon is as wide as the root, so it has to be 10 high. That leaves 11 for the two labels.
  var layout = Layout(Rect(0, 0, 104, 210, over: 10))
  icon = layout.add(root, Rect(0, 0, 104, 106, over: 10))
  labels = [106, 158].map(y => layout.add(root, Rect(0, y, 104, 52, over: 10)))
  (is_square_first, height) = each((true, 10), (false, 11))
  if is_square_first { _ = layout.request_square(icon) }
  _ = layout.request_equal(labels, :height)
  if not is_square_first { _ = layout.request_square(icon) }
  snapped = layout.snap(Fraction(1))
  expect sizes(snapped, [icon]) == [(10, height)] and snapped.unmet_requests == [RequestId(1)]
}

test "a square changes both of its sides by a pixel to make room for another request" {
  // At 10 high, the icon would leave 11 for the two labels.
  var layout = Layout(Rect(0, 0, 1000, 210, over: 10))
  icon = layout.add(root, Rect(0, 0, 104, 104, over: 10))
  labels = [104, 157].map(y => layout.add(root, Rect(0, y, 500, 53, over: 10)))
  _ = layout.request_square(icon)
  _ = layout.request_equal(labels, :height)
  snapped = layout.snap(Fraction(1))
  expect sizes(snapped, [icon] + labels) == [(11, 11), (50, 5), (50, 5)]
}

test "a square takes the size of a side that's a stroke or a panel" {
  var layout = Layout(Rect(0, 0, 100, 100))
  item = layout.add(root, Rect(0, 0, 104, 108, over: 10))
  if each(true, false) { layout.mark_stroke(item, :width) } else { layout.mark_panel(item, :width) }
  _ = layout.request_square(item)
  expect sizes(layout.snap(Fraction(1)), [item]) == [(10, 10)]
}

test "a panel in both dimensions keeps its size, and is listed" {
  (plain, avatar) = with_avatar(0)
  var layout = plain
  for dimension in Dimension.all { layout.mark_panel(avatar, dimension) }
  request = layout.request_square(avatar)
  snapped = layout.snap(Fraction(5, 4))
  expect sizes(snapped, [avatar]) == [(22, 23)] and snapped.unmet_requests == [request]
}

test "a speck that shows in one dimension isn't hidden to make it square" {
  (width, size) = each((1, (1, 1)), (0, (0, 1)))
  var layout = Layout(Rect(0, 0, 100, 100))
  speck = layout.add(root, Rect(50, 54, width, 2, over: 10))
  _ = layout.request_square(speck)
  expect sizes(layout.snap(Fraction(1)), [speck]) == [size]
}

// Twenty icons that touch in x. Their size is in tenths, and each is `drop` lower than the last.
fn touching_icons(edit layout: Layout, size: Int, drop: Int) -> List<ItemId> {
  icons = List.filled_by(20, at => {
    layout.add(root, Rect(size * at, 10 * drop * at, size, size, over: 10))
  })

  for icon in icons { _ = layout.request_square(icon) }
  icons
}

fn are_22_or_23(snapped: Snapped, icons: [ItemId]) -> Bool {
  sizes(snapped, icons).all(((width, height)) => 22 <= width <= 23 and 22 <= height <= 23)
}

test "icons that fill a root share its pixels, and the last isn't left with what remains" {
  (width, size, larger) = each((360, 180, 10), (358, 179, 8))
  var layout = Layout(Rect(0, 0, width, 400))
  icons = touching_icons(edit layout, size, drop: 20)
  snapped = layout.snap(Fraction(5, 4))
  expect snapped.unmet_requests.is_empty()

  // The earlier ones get the size that's nearest.
  (large, small) = (List.filled(larger, (23, 23)), List.filled(20 - larger, (22, 22)))
  expect sizes(snapped, icons) == if size == 180 { large + small } else { small + large }
}

test "icons in a full row that can't all be square keep their sizes, and are listed" {
  var layout = Layout(Rect(0, 0, 360, 36))
  icons = touching_icons(edit layout, 180, drop: 0)
  snapped = layout.snap(Fraction(5, 4))
  expect are_22_or_23(snapped, icons) and snapped.unmet_requests.size == 10
}

test "icons in a column that runs past the root's edge keep their sizes" {
  var layout = Layout(Rect(0, 0, 400, 600))
  icons = List.filled_by(60, at => layout.add(root, Rect(0, 18 * at, 18, 18)))
  for icon in icons { _ = layout.request_square(icon) }
  expect are_22_or_23(layout.snap(Fraction(5, 4)), icons)
}

test "a square's sides are rounded down to subpixels before their mean is taken" {
  (width, height, over, size) = each((41, 43, 4, 11), (52, 53, 5, 10))
  var layout = Layout(Rect(0, 0, 100, 100))
  item = layout.add(root, Rect(0, 0, width, height, over))
  _ = layout.request_square(item)
  snapped = layout.snap(Fraction(1))
  expect sizes(snapped, [item]) == [(size, size)] and snapped.unmet_requests.is_empty()
}

test "if strokes have squeezed one side of a square, the other keeps its size" {
  var layout = Layout(Rect(0, 0, 20, 20))
  strokes = List.filled_by(10, at => layout.add(root, Rect(at, 0, 1, 40, over: 2)))
  for stroke in strokes { layout.mark_stroke(stroke, :width) }
  item = layout.add(root, Rect(5, 0, 15, 15))
  request = layout.request_square(item)
  snapped = layout.snap(Fraction(1))
  expect sizes(snapped, strokes) == List.filled(10, (1, 20)) and snapped.lacking_room.is_empty()
  expect snapped.rect(item) == PixelRect { x: 10, y: 0, width: 10, height: 15 }
  expect snapped.unmet_requests == [request]
}

test "an earlier request can't take more than a pixel from an item that's asked to be square" {
  var layout = Layout(Rect(0, 0, 120, 50))
  tabs = List.filled_by(10, at => layout.add(root, Rect(21 * at, 0, 21, 20, over: 2)))
  same_width = layout.request_equal(tabs, :width)
  icon = layout.add(root, Rect(105, 0, 15, 15))
  squeezed = layout.snap(Fraction(1))
  expect sizes(squeezed, tabs + [icon]) == List.filled(10, (11, 10)) + [(10, 15)]
  expect squeezed.unmet_requests.is_empty()

  _ = layout.request_square(icon)
  snapped = layout.snap(Fraction(1))
  expect snapped.rect(icon) == PixelRect { x: 105, y: 0, width: 15, height: 15 }
  expect sizes(snapped, tabs) == List.filled_by(10, at => (11 - at % 2, 10))
  expect snapped.unmet_requests == [same_width]
}
