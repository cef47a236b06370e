// Squares in panels and on sheets, where one side may be snapped further out than the other.
import pixelsnap { Dimension, Fraction, ItemId, Layout, PixelRect, Rect, RequestId, root }

import ./helpers/measuring { sizes }

// The frame is 100 wide, and is a panel or a sheet in height alone. Its height is in tenths.
fn framed(height: Int, is_sheet: Bool) -> (Layout, ItemId) {
  var layout = Layout(Rect(0, 0, 200, 200))
  frame = layout.add(root, Rect(0, 0, 1000, height, over: 10))
  if is_sheet { layout.mark_sheet(frame, :height) } else { layout.mark_panel(frame, :height) }
  (layout, frame)
}

test "an avatar comes out square, however the item around it is marked" {
  var layout = Layout(Rect(0, 0, 100, 100))
  frame = layout.add(root, Rect(0, 0, 80, 80))
  for dimension in Dimension.all {
    mark = each(0..3)
    if mark == 1 { layout.mark_panel(frame, dimension) }
    if mark == 2 { layout.mark_sheet(frame, dimension) }
  }

  avatar = layout.add(frame, Rect(2, each(0, 2), 18, 18))
  _ = layout.request_square(avatar)
  snapped = layout.snap(Fraction(5, 4))
  expect sizes(snapped, [avatar]) == [(23, 23)] and snapped.unmet_requests.is_empty()
}

test "in a panel in both dimensions, either side gives way to the other" {
  (empty, panel) = framed(104, is_sheet: false)
  var layout = empty
  layout.mark_panel(panel, :width)
  icon = layout.add(panel, Rect(0, 0, 106, 104, over: 10))
  _ = layout.request_square(icon)
  expect sizes(layout.snap(Fraction(1)), [icon]) == [(10, 10)]
}

test "the inner side follows the outer one, so its size moves nothing outside" {
  (empty, frame) = framed(500, is_sheet: each(true, false))
  var layout = empty
  (height, pixels) = each((95, 10), (104, 10), (110, 10), (113, 11), (120, 12))
  icon = layout.add(frame, Rect(4, 0, 104, height, over: 10))

  // This starts at the icon's right edge, but is below the frame.
  label = layout.add(root, Rect(108, 1000, 200, 100, over: 10))
  request = layout.request_square(icon)
  snapped = layout.snap(Fraction(1))
  expect sizes(snapped, [icon]) == [(10, pixels)]
  expect snapped.unmet_requests == if pixels == 10 { [] } else { [request] }
  expect snapped.rect(label) == PixelRect { x: 11, y: 100, width: 20, height: 10 }
}

test "if the inner side has no room to follow, the square is listed" {
  (empty, panel) = framed(104, is_sheet: false)
  var layout = empty
  icon = layout.add(panel, Rect(0, 0, 106, 104, over: 10))
  request = layout.request_square(icon)
  snapped = layout.snap(Fraction(1))
  expect sizes(snapped, [icon]) == [(11, 10)] and snapped.unmet_requests == [request]
}

test "the inner side follows an outer one that had no room to round up" {
  var layout = Layout(Rect(2, 0, 18, 100))
  sheet = layout.add(root, Rect(0, 0, 18, 18))
  layout.mark_sheet(sheet, :height)
  _ = layout.request_square(sheet)
  expect sizes(layout.snap(Fraction(5, 4)), [sheet]) == [(22, 22)]
}

test "on a sheet, equal widths and squares settle on one size, in either order" {
  (empty, sheet) = framed(500, is_sheet: true)
  var layout = empty
  icons = [(0, 103), (200, 106), (400, 109)].map(
    ((x, size)) => layout.add(sheet, Rect(x, 0, size, size, over: 10))
  )
  are_squares_first = each(true, false)
  if not are_squares_first { _ = layout.request_equal(icons, :width) }
  for icon in icons { _ = layout.request_square(icon) }
  if are_squares_first { _ = layout.request_equal(icons, :width) }
  snapped = layout.snap(Fraction(1))
  expect sizes(snapped, icons) == List.filled(3, (11, 11)) and snapped.unmet_requests.is_empty()
}

test "the inner side is left alone if the outer one is tied to a size that's too far from it" {
  (empty, sheet) = framed(500, is_sheet: true)
  var layout = empty
  items = [Rect(0, 0, 10, 9), Rect(20, 20, 11, 5)].map(rect => layout.add(sheet, rect))
  square = layout.request_square(items[0])
  _ = layout.request_equal(items, :width)
  snapped = layout.snap(Fraction(1))
  expect sizes(snapped, items) == [(10, 9), (10, 5)] and snapped.unmet_requests == [square]
}

test "inner sides are tied to each other through their outer ones" {
  (empty, sheet) = framed(500, is_sheet: true)
  var layout = empty
  icons = [Rect(0, 0, 10, 9), Rect(0, 20, 10, 11)].map(rect => layout.add(sheet, rect))
  for icon in icons { _ = layout.request_square(icon) }
  snapped = layout.snap(Fraction(1))
  expect sizes(snapped, icons) == [(10, 10), (10, 11)] and snapped.unmet_requests == [RequestId(1)]
}

test "inner sides with the same edges can only follow the first of two outer sizes" {
  (empty, sheet) = framed(500, is_sheet: true)
  var layout = empty
  icons =
    [(0, 104), (200, 106)].map(((x, width)) => layout.add(sheet, Rect(x, 0, width, 105, over: 10)))
  for icon in icons { _ = layout.request_square(icon) }
  snapped = layout.snap(Fraction(1))
  expect sizes(snapped, icons) == [(10, 10), (11, 10)] and snapped.unmet_requests == [RequestId(1)]
}

test "an inner side doesn't leave the outer one's size to make room for another request" {
  // At 10 high, the icon leaves 11 for the two labels.
  (empty, panel) = framed(210, is_sheet: false)
  var layout = empty
  icon = layout.add(panel, Rect(0, 0, 104, 104, over: 10))
  labels = [104, 157].map(y => layout.add(panel, Rect(0, y, 500, 53, over: 10)))
  _ = layout.request_square(icon)
  later = layout.request_equal(labels, :height)
  snapped = layout.snap(Fraction(1))
  expect sizes(snapped, [icon]) == [(10, 10)] and snapped.unmet_requests == [later]
}

test "the outer side takes its rounded size, even if the inner one is far off" {
  var layout = Layout(Rect(0, 0, 100, 100))
  sheet = layout.add(root, Rect(0, 0, 100, 200))
  layout.mark_sheet(sheet, :height)
  item = layout.add(sheet, Rect(2, 0, 18, 50))
  expect layout.snap(Fraction(5, 4)).rect(item) == PixelRect { x: 3, y: 0, width: 22, height: 63 }

  request = layout.request_square(item)
  snapped = layout.snap(Fraction(5, 4))
  expect snapped.rect(item) == PixelRect { x: 2, y: 0, width: 23, height: 63 }
  expect snapped.unmet_requests == [request]
}
