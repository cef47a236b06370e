import pixelsnap { Fraction, ItemId, Layout, PixelRect, Rect, Stroke, root }

// Adds an upright line, measured in tenths.
fn line(edit layout: Layout, x: Int, width: Int) -> ItemId {
  id = layout.add(root, Rect(x, 0, width, 100, over: 10))
  layout.mark_stroke(id, :width)
  id
}

// Snaps lines in a root of the given width, all in tenths of a pixel. Returns each line's x and
// width, and the positions in the list of those that lack room.
fn snap_lines(width: Int, lines: [(Int, Int)]) -> (List<(Int, Int)>, List<Int>) {
  var layout = Layout(Rect(0, 0, width, 100, over: 10))
  for (x, thickness) in lines { _ = line(edit layout, x, thickness) }
  snapped = layout.snap(Fraction(1))
  places = snapped.rects[1..].map(rect => (rect.x, rect.width))
  (places, snapped.lacking_room.map(stroke => Int(stroke.item) - 1))
}

test "lines of one thickness are even, and keep their centers" {
  expect snap_lines(200, [(0, 13), (54, 13), (187, 13)]) == ([(0, 1), (6, 1), (19, 1)], [])
}

test "hairlines stay visible, even side by side" {
  expect snap_lines(200, [(100, 1), (101, 1), (102, 1)]) == ([(9, 1), (10, 1), (11, 1)], [])
}

test "lines round the other way together if that lets them all fit" {
  expect snap_lines(32, [(0, 15), (17, 15)]) == ([(0, 1), (2, 1)], [])
  expect snap_lines(56, [(0, 14), (14, 14), (28, 28)]) == ([(0, 2), (2, 2), (4, 2)], [])
}

test "a thin line doesn't round up at a thick one's expense" {
  expect snap_lines(52, [(0, 15), (15, 15), (32, 20)]) == ([(0, 1), (1, 1), (3, 2)], [])
}

test "if a thin line and a thick one don't both fit, the thin one does, on either side" {
  expect snap_lines(54, [(0, 20), (23, 1), (24, 30)]) == ([(0, 2), (2, 1), (3, 2)], [2])
  expect snap_lines(54, [(0, 30), (30, 1), (34, 20)]) == ([(0, 2), (2, 1), (3, 2)], [0])
}

test "lines that don't fit are reported, and the rest are drawn" {
  expect snap_lines(20, [(0, 5), (7, 5), (15, 5)]) == ([(0, 1), (1, 1), (2, 0)], [2])
}

test "a line with no thickness is reported, since its edges have to coincide" {
  expect snap_lines(100, [(20, 0), (50, 2)]) == ([(2, 0), (5, 1)], [0])
}

test "a hopeless crowd of hairlines doesn't push the rest of the layout aside" {
  crowd = List.filled_by(200, at => (100 + at, 1))
  (places, lacking_room) = snap_lines(1000, crowd + [(600, 30)])
  expect places[200] == (60, 3) and not lacking_room.has(200)
  expect places[..200].all(((x, _)) => 8 <= x <= 32)
  expect places[..200].count(((_, width)) => width == 1) == 200 - lacking_room.size
  expect lacking_room.size <= 180
}

test "upright and level lines of one thickness match" {
  // There's only room for the level lines to round down.
  var layout = Layout(Rect(0, 0, 200, 32, over: 10))
  upright = line(edit layout, 50, 15)
  for y in [0, 17] {
    layout.mark_stroke(layout.add(root, Rect(0, y, 200, 15, over: 10)), :height)
  }

  snapped = layout.snap(Fraction(1))
  expect snapped.rect(upright).width == 1 and snapped.lacking_room.is_empty()
  expect snapped.rects[2..].map(rect => rect.height) == [1, 1]
}

test "a stroke that's marked twice is reported once" {
  var layout = Layout(Rect(0, 0, 1, 100, over: 10))
  for _ in 0..2 { layout.mark_stroke(root, :width) }
  expect layout.snap(Fraction(1)).lacking_room == [Stroke { item: root, thickness: :width }]
}

test "a border is even on all four sides, and meets its item's edges" {
  (quarters, width) = each((1, 1), (4, 1), (5, 1), (6, 2), (7, 2), (10, 3))
  var layout = Layout(Rect(0, 0, 200, 200))
  card = layout.add(root, Rect(each(10..14), each(20..24), 301, 202, over: 3))
  border = layout.add_border(card, Fraction(1))
  snapped = layout.snap(Fraction(quarters, 4))
  outer = snapped.rect(card)
  (right, bottom) = (outer.x + outer.width - width, outer.y + outer.height - width)
  expect snapped.rect(border.top) == PixelRect { ..outer, height: width }
  expect snapped.rect(border.left) == PixelRect { ..outer, width }
  expect snapped.rect(border.right) == PixelRect { ..outer, x: right, width }
  expect snapped.rect(border.bottom) == PixelRect { ..outer, y: bottom, height: width }
  expect snapped.lacking_room.is_empty()
}

test "a border that's refused adds none of its sides" {
  var layout = Layout(Rect(0, Int.max_value() - 1, 1, 1))
  expect layout.add_border(root, Fraction(-1)) fails :negative_size
  expect layout.add_border(root, Fraction(1, 2)) fails :overflow
  expect layout.add(root, Rect(0, 0, 0, 0)) == ItemId(1)
}

test "a border that's thicker than its item sticks out on both sides" {
  var layout = Layout(Rect(0, 0, 100, 100))
  item = layout.add(root, Rect(10, 10, 2, 20))
  border = layout.add_border(item, Fraction(3))
  snapped = layout.snap(Fraction(1))
  expect snapped.rect(item) == PixelRect { x: 10, y: 10, width: 2, height: 20 }
  expect snapped.rect(border.top) == PixelRect { x: 10, y: 10, width: 2, height: 3 }
  expect snapped.rect(border.bottom) == PixelRect { x: 10, y: 27, width: 2, height: 3 }
  expect snapped.rect(border.left) == PixelRect { x: 10, y: 10, width: 3, height: 20 }
  expect snapped.rect(border.right) == PixelRect { x: 9, y: 10, width: 3, height: 20 }
  expect snapped.lacking_room.is_empty() and snapped.unmet_requests.is_empty()
}
