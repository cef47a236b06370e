// Panels and sheets, in the cases that were asked for and at their boundaries.
import pixelsnap { Dimension, Fraction, ItemId, Layout, PixelRect, Rect, Snapped, Stroke, root }

// Adds an item that's 10 high. Its x and its width have one denominator.
fn bar(edit layout: Layout, parent: ItemId, x: Int, width: Int, over: Int = 1) -> ItemId {
  layout.add(parent, Rect(x, 0, width, 10 * over, over))
}

fn upright_stroke(edit layout: Layout, parent: ItemId, x: Int) -> ItemId {
  stroke = bar(edit layout, parent, x, 1)
  layout.mark_stroke(stroke, :width)
  stroke
}

fn widths(snapped: Snapped, items: [ItemId]) -> List<Int> {
  items.map(item => snapped.rect(item).width)
}

// Returns each item's x and width.
fn places(snapped: Snapped, items: [ItemId]) -> List<(Int, Int)> {
  items.map(item => (snapped.rect(item).x, snapped.rect(item).width))
}

test "marking the root fails, and changes nothing" {
  var layout = Layout(Rect(1, 1, 100, 100, over: 3))
  _ = layout.add(root, Rect(1, 1, 10, 10, over: 3))
  (before, dimension) = (layout.snap(Fraction(1)), each(Dimension.all))
  expect layout.mark_panel(root, dimension) fails :root_marked
  expect layout.mark_sheet(root, dimension) fails :root_marked
  expect layout.snap(Fraction(1)) == before
}

test "contents are measured from their panel, only in its dimension" {
  var layout = Layout(Rect(0, 0, 100, 100))
  panel = layout.add(root, Rect(2, 2, 40, 40))
  is_marked_first = each(true, false)
  if is_marked_first { layout.mark_panel(panel, :height) }
  child = layout.add(panel, Rect(2, 2, 10, 10))
  if not is_marked_first { layout.mark_panel(panel, :height) }

  snapped = layout.snap(Fraction(5, 4))
  expect snapped.rect(panel) == PixelRect { x: 3, y: 3, width: 50, height: 50 }
  expect snapped.rect(child) == PixelRect { x: 5, y: 6, width: 13, height: 12 }
}

test "an edge stops at a panel's far edge, from either side" {
  // The panels are 10.8 and 10.2 wide, and come out 10 and 11.
  var layout = Layout(Rect(0, 0, 100, 10))
  (narrow, wide) =
    (bar(edit layout, root, 5, 108, over: 10), bar(edit layout, root, 204, 102, over: 10))
  for panel in [narrow, wide] { layout.mark_panel(panel, :width) }
  inside = bar(edit layout, narrow, 0, 107, over: 10)
  beyond = bar(edit layout, wide, 103, 20, over: 10)
  expect places(layout.snap(Fraction(1)), [narrow, inside, wide, beyond])
    == [(1, 10), (1, 10), (20, 11), (31, 1)]
}

test "a sheet starts at its parent's snapped start plus its rounded offset, even if it's a panel too" {
  var layout = Layout(Rect(0, 0, 100, 10))
  parent = bar(edit layout, root, 1, 20, over: 2)
  sheet = bar(edit layout, parent, 1, 61, over: 2)
  is_panel_first = each(true, false)
  if is_panel_first { layout.mark_panel(sheet, :width) }
  layout.mark_sheet(sheet, :width)
  if not is_panel_first { layout.mark_panel(sheet, :width) }
  child = bar(edit layout, sheet, -3, 4, over: 2)
  expect places(layout.snap(Fraction(1)), [parent, sheet, child]) == [(1, 10), (2, 31), (1, 2)]
}

test "contents can be anywhere in range, however far from their frame" {
  (limit, is_sheet) = (1 << 40, each(true, false))
  var layout = Layout(Rect(0, 0, 100, 10))
  frame = bar(edit layout, root, -limit, 2 * limit)
  if is_sheet { layout.mark_sheet(frame, :width) } else { layout.mark_panel(frame, :width) }
  last = bar(edit layout, frame, 2 * limit - 5, 5)
  expect places(layout.snap(Fraction(1)), [frame, last]) == [(-limit, 2 * limit), (limit - 5, 5)]

  _ = bar(edit layout, frame, -1, 1)
  expect layout.snap(Fraction(1)) fails :too_large
}

test "strokes in a panel never round the other way to fit" {
  var layout = Layout(Rect(0, 0, 100, 10))
  panel = bar(edit layout, root, 10, 2)
  layout.mark_panel(panel, :width)
  strokes = [0, 1].map(x => upright_stroke(edit layout, panel, x))

  // The width is the nearest whether or not there's a stroke outside to settle it.
  outside = [50].first_items(each(1, 0)).map(x => upright_stroke(edit layout, root, x))
  snapped = layout.snap(Fraction(3, 2))
  expect widths(snapped, [panel, strokes[0], strokes[1]]) == [3, 2, 1]
  expect widths(snapped, outside).all(width => width == 2)
  expect snapped.lacking_room == [Stroke { item: strokes[1], thickness: :width }]
}

test "strokes inside take the width that those outside rounded down to" {
  // The root is three pixels high, so its two level strokes can't have two each.
  var layout = Layout(Rect(0, 0, 500, 11, over: 5))
  for y in [0, 1] {
    layout.mark_stroke(layout.add(root, Rect(0, y, 100, 1)), :height)
  }

  frame = bar(edit layout, root, 10, 20)
  if each(true, false) {
    layout.mark_sheet(frame, :width)
  } else {
    layout.mark_panel(frame, :width)
  }

  inside = upright_stroke(edit layout, frame, 4)
  snapped = layout.snap(Fraction(3, 2))
  expect snapped.rect(inside).width == 1 and snapped.lacking_room.is_empty()
}

test "a border is among the contents, so it widens a sheet but not a panel" {
  var layout = Layout(Rect(0, 0, 100, 10))
  (panel, sheet) = (bar(edit layout, root, 10, 1), bar(edit layout, root, 20, 1))
  layout.mark_panel(panel, :width)
  layout.mark_sheet(sheet, :width)
  borders = [panel, sheet].map(frame => layout.add_border(frame, Fraction(1, 4)))
  snapped = layout.snap(Fraction(1))
  expect places(snapped, [panel, borders[0].top, sheet, borders[1].top])
    == [(10, 1), (10, 1), (20, 2), (20, 2)]
  expect snapped.lacking_room == [Stroke { item: borders[0].right, thickness: :width }]
}
