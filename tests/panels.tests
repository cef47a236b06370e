// Panels and sheets, in the cases that were asked for and at their boundaries.
import pixelsnap { Dimension, Fraction, ItemId, Layout, PixelRect, Rect, Snapped, Stroke, root }

import ./helpers/measuring { widths }

// Adds an item that's 10 high. Its x and its width have one denominator.
fn bar(edit layout: Layout, parent: ItemId, x: Int, width: Int, over: Int = 1) -> ItemId {
  layout.add(parent, Rect(x, 0, width, 10 * over, over))
}

fn upright_stroke(edit layout: Layout, parent: ItemId, x: Int) -> ItemId {
  stroke = bar(edit layout, parent, x, 1)
  layout.mark_stroke(stroke, :width)
  stroke
}

// Returns each item's x and width.
fn places(snapped: Snapped, items: [ItemId]) -> List<(Int, Int)> {
  items.map(item => (snapped.rect(item).x, snapped.rect(item).width))
}

test "marking the root fails, and changes nothing" {
  var layout = Layout(Rect(1, 1, 100, 100, over: 3))
  _ = layout.add(root, Rect(1, 1, 10, 10, over: 3))
  (before, dimension) = (layout.snap(Fraction(1)), each(Dimension.all))
  expect layout.mark_panel(root, dimension) fails :root_marked
  expect layout.mark_sheet(root, dimension) fails :root_marked
  expect layout.snap(Fraction(1)) == before
}

test "contents are measured from their panel, only in its dimension" {
  var layout = Layout(Rect(0, 0, 100, 100))
  panel = layout.add(root, Rect(2, 2, 40, 40))
  is_marked_first = each(true, false)
  if is_marked_first { layout.mark_panel(panel, :height) }
  child = layout.add(panel, Rect(2, 2, 10, 10))
  if not is_marked_first { layout.mark_panel(panel, :height) }

  snapped = layout.snap(Fraction(5, 4))
  expect snapped.rect(panel) == PixelRect { x: 3, y: 3, width: 50, height: 50 }
  expect snapped.rect(child) == PixelRect { x: 5, y: 6, width: 13, height: 12 }
}

test "an edge stops at a panel's far edge, from either side" {
  // The panels are 10.8 and 10.2 wide, and come out 10 and 11.
  var layout = Layout(Rect(0, 0, 100, 10))
  (narrow, wide) =
    (bar(edit layout, root, 5, 108, over: 10), bar(edit layout, root, 204, 102, over: 10))
  for panel in [narrow, wide] { layout.mark_panel(panel, :width) }
  inside = bar(edit layout, narrow, 0, 107, over: 10)
  beyond = bar(edit layout, wide, 103, 20, over: 10)
  expect places(layout.snap(Fraction(1)), [narrow, inside, wide, beyond])
    == [(1, 10), (1, 10), (20, 11), (31, 1)]
}

test "a sheet starts at its parent's snapped start plus its rounded offset, even if it's a panel too" {
  var layout = Layout(Rect(0, 0, 100, 10))
  parent = bar(edit layout, root, 1, 20, over: 2)
  sheet = bar(edit layout, parent, 1, 61, over: 2)
  is_panel_first = each(true, false)
  if is_panel_first { layout.mark_panel(sheet, :width) }
  layout.mark_sheet(sheet, :width)
  if not is_panel_first { layout.mark_panel(sheet, :width) }
  child = bar(edit layout, sheet, -3, 4, over: 2)
  expect places(layout.snap(Fraction(1)), [parent, sheet, child]) == [(1, 10), (2, 31), (1, 2)]
}

test "contents can be anywhere in range, however far from their frame" {
  (limit, is_sheet) = (1 << 40, each(true, false))
  var layout = Layout(Rect(0, 0, 100, 10))
  frame = bar(edit layout, root, -limit, 2 * limit)
  if is_sheet { layout.mark_sheet(frame, :width) } else { layout.mark_panel(frame, :width) }
  last = bar(edit layout, frame, 2 * limit - 5, 5)
  expect places(layout.snap(Fraction(1)), [frame, last]) == [(-limit, 2 * limit), (limit - 5, 5)]

  _ = bar(edit layout, frame, -1, 1)
  expect layout.snap(Fraction(1)) fails :too_large
}

test "strokes in a panel never round the other way to fit" {
  var layout = Layout(Rect(0, 0, 100, 10))
  panel = bar(edit layout, root, 10, 2)
  layout.mark_panel(panel, :width)
  strokes = [0, 1].map(x => upright_stroke(edit layout, panel, x))

  // The width is the nearest whether or not there's a stroke outside to settle it.
  outside = [50].first_items(each(1, 0)).map(x => upright_stroke(edit layout, root, x))
  snapped = layout.snap(Fraction(3, 2))
  expect widths(snapped, [panel, strokes[0], strokes[1]]) == [3, 2, 1]
  expect widths(snapped, outside).all(width => width == 2)
  expect snapped.lacking_room == [Stroke { item: strokes[1], thickness: :width }]
}

test "strokes inside take the width that those outside rounded down to" {
  // The root is three pixels high, so its two level strokes can't have two each.
  var layout = Layout(Rect(0, 0, 500, 11, over: 5))
  for y in [0, 1] {
    layout.mark_stroke(layout.add(root, Rect(0, y, 100, 1)), :height)
  }

  frame = bar(edit layout, root, 10, 20)
  if each(true, false) {
    layout.mark_sheet(frame, :width)
  } else {
    layout.mark_panel(frame, :width)
  }

  inside = upright_stroke(edit layout, frame, 4)
  snapped = layout.snap(Fraction(3, 2))
  expect snapped.rect(inside).width == 1 and snapped.lacking_room.is_empty()
}

test "a border is among the contents, so it widens a sheet but not a panel" {
  var layout = Layout(Rect(0, 0, 100, 10))
  (panel, sheet) = (bar(edit layout, root, 10, 1), bar(edit layout, root, 20, 1))
  layout.mark_panel(panel, :width)
  layout.mark_sheet(sheet, :width)
  borders = [panel, sheet].map(frame => layout.add_border(frame, Fraction(1, 4)))
  snapped = layout.snap(Fraction(1))
  expect places(snapped, [panel, borders[0].top, sheet, borders[1].top])
    == [(10, 1), (10, 1), (20, 2), (20, 2)]
  expect snapped.lacking_room == [Stroke { item: borders[0].right, thickness: :width }]
}

// Stacks rows from the top of a parent.
fn rows_in(
  edit layout: Layout,
  parent: ItemId,
  count: Int,
  width: Int,
  height: Int,
) -> List<ItemId> {
  List.filled_by(count, at => layout.add(parent, Rect(0, at * height, width, height)))
}

fn have_height(snapped: Snapped, items: [ItemId], height: Int) -> Bool {
  items.all(item => snapped.rect(item).height == height)
}

// A header, a view of a hundred ruled rows and a footer, in that order.
fn scrolled_list(offset: Int) -> Snapped {
  var layout = Layout(Rect(0, 0, 400, 600))
  parts =
    [(0, 40), (40, 540), (580, 20)].map(((y, height)) => layout.add(root, Rect(0, y, 400, height)))
  sheet = layout.add(parts[1], Rect(0, offset, 400, 1800))
  layout.mark_sheet(sheet, :height)
  rows = rows_in(edit layout, sheet, 100, 400, 18)
  for row in rows {
    layout.mark_stroke(layout.add(row, Rect(0, 17, 400, 1)), :height)
  }

  _ = layout.request_equal(rows, :height)
  layout.snap(Fraction(5, 4))
}

test "equal rows on a sheet leave the header alone, however it's scrolled" {
  (offset, top) = each((0, 50), (-10, 38))
  snapped = scrolled_list(offset)
  rows = List.filled_by(100, at => (top + 23 * at, 23))
  lines = List.filled_by(100, at => (top + 23 * at + 22, 1))
  expect snapped.rects.map(rect => (rect.y, rect.height))
    == [(0, 750), (0, 50), (50, 675), (725, 25), (top, 2300)] + rows + lines
  expect snapped.rects.all(rect => rect.x == 0 and rect.width == 500)
  expect snapped.lacking_room.is_empty() and snapped.unmet_requests.is_empty()
}

test "the rows of two panes don't get in each other's way" {
  var layout = Layout(Rect(0, 0, 1000, 700))
  panes = [(0, 250), (250, 750)].map(((x, width)) => layout.add(root, Rect(x, 0, width, 700)))
  for pane in panes { layout.mark_panel(pane, :height) }
  left = rows_in(edit layout, panes[0], 28, 250, 22)
  right = rows_in(edit layout, panes[1], 20, 750, 30)
  for rows in [left, right] { _ = layout.request_equal(rows, :height) }
  snapped = layout.snap(Fraction(5, 4))
  expect have_height(snapped, left, 28) and have_height(snapped, right, 38)
  expect have_height(snapped, panes, 875) and snapped.unmet_requests.is_empty()
}

test "a sheet grows for a request, and a panel doesn't" {
  var layout = Layout(Rect(0, 0, 100, 10))
  frame = bar(edit layout, root, 0, 63, over: 2)
  is_sheet = each(false, true)
  if is_sheet { layout.mark_sheet(frame, :width) } else { layout.mark_panel(frame, :width) }
  children = [0, 21, 42].map(x => bar(edit layout, frame, x, 21, over: 2))
  request = layout.request_equal(children, :width)
  snapped = layout.snap(Fraction(1))
  expect widths(snapped, [frame] + children)
    == if is_sheet { [33, 11, 11, 11] } else { [32, 11, 10, 11] }
  expect snapped.unmet_requests == if is_sheet { [] } else { [request] }
}

test "a request never resizes a panel" {
  var layout = Layout(Rect(0, 0, 100, 10))
  items = [0, 41].map(x => bar(edit layout, root, x, 21, over: 2))
  request = layout.request_equal(items, :width)
  layout.mark_panel(items[1], :width)
  one = layout.snap(Fraction(1))
  expect widths(one, items) == [10, 10] and one.unmet_requests.is_empty()

  layout.mark_panel(items[0], :width)
  both = layout.snap(Fraction(1))
  expect widths(both, items) == [11, 10] and both.unmet_requests == [request]
}

test "each share of a request takes the size that fits its own panel" {
  (height, pixels, row_pixels) = each((200, 250, 23), (182, 228, 22))
  var layout = Layout(Rect(0, 0, 200, 200))
  panes = [(0, 200), (100, height)].map(((x, size)) => layout.add(root, Rect(x, 0, 100, size)))
  for pane in panes { layout.mark_panel(pane, :height) }
  rows = panes.map(pane => rows_in(edit layout, pane, 10, 100, 18))
  request = layout.request_equal(rows[0] + rows[1], :height)
  snapped = layout.snap(Fraction(5, 4))
  expect snapped.rect(panes[1]).height == pixels
  expect have_height(snapped, rows[0], 23) and have_height(snapped, rows[1], row_pixels)
  expect snapped.unmet_requests == if row_pixels == 23 { [] } else { [request] }
}

test "a share of one item takes its rounded size, but a whole request of one moves nothing" {
  // By its edges, the item outside would be 10 wide, and the one inside 11.
  var layout = Layout(Rect(0, 0, 100, 10))
  (outside, panel) = (bar(edit layout, root, 1, 21, over: 2), bar(edit layout, root, 50, 20))
  layout.mark_panel(panel, :width)
  inside = bar(edit layout, panel, 0, 21, over: 2)
  _ = layout.request_equal([outside], :width)
  expect widths(layout.snap(Fraction(1)), [outside, inside]) == [10, 11]

  _ = layout.request_equal([outside, inside], :width)
  expect widths(layout.snap(Fraction(1)), [outside, inside]) == [11, 11]
}

test "on a sheet, the drift of equal rows goes to the far edge, and not into headings" {
  // The rows are 22.5 or 22.25 pixels high, and the headings and the last space are 50.
  (height, pixels) = each((180, 23), (178, 22))
  var layout = Layout(Rect(0, 0, 400, 600)), headings = List<ItemId>(), rows = List<ItemId>()
  section = 400 + 100 * height
  sheet = layout.add(root, Rect(0, 0, 4000, 3 * section + 400, over: 10))
  layout.mark_sheet(sheet, :height)
  for top in [0, section, 2 * section] {
    headings.push(layout.add(sheet, Rect(0, top, 4000, 400, over: 10)))
    for at in 0..100 {
      rows.push(layout.add(sheet, Rect(0, top + 400 + at * height, 4000, height, over: 10)))
    }
  }

  _ = layout.request_equal(rows, :height)
  snapped = layout.snap(Fraction(5, 4))
  expect have_height(snapped, headings, 50) and have_height(snapped, rows, pixels)
  expect snapped.rect(sheet).height == 4 * 50 + 300 * pixels
}

test "a sheet in width grows for its columns, unless max_shift stops it" {
  var layout = Layout(Rect(0, 0, 400, 100))
  sheet = layout.add(root, Rect(0, 0, 776, 100))
  layout.mark_sheet(sheet, :width)
  parts =
    [(0, 32), (32, 720), (752, 24)].map(((x, width)) => layout.add(sheet, Rect(x, 0, width, 100)))
  columns = List.filled_by(40, at => layout.add(parts[1], Rect(18 * at, 0, 18, 100)))
  request = layout.request_equal(columns, :width)

  grown = layout.snap(Fraction(5, 4))
  expect widths(grown, columns) == List.filled(40, 23) and grown.unmet_requests.is_empty()
  expect widths(grown, parts + [sheet]) == [40, 920, 30, 990]

  held = layout.snap(Fraction(5, 4), max_shift: 2)
  expect widths(held, columns).sorted() == List.filled(20, 22) + List.filled(20, 23)
  expect widths(held, parts + [sheet]) == [40, 900, 30, 970] and held.unmet_requests == [request]
}

test "a sheet in a view on another sheet scrolls with both, and no size changes" {
  (outer_y, inner_y, tops) = each((0, 0, [0, 3, 3]), (0, -6, [0, 3, -4]), (-10, -6, [-12, -9, -16]))
  var layout = Layout(Rect(0, 0, 400, 600))
  outer = layout.add(root, Rect(0, outer_y, 400, 1000))
  view = layout.add(outer, Rect(0, 2, 400, 100))
  inner = layout.add(view, Rect(0, inner_y, 400, 180))
  for sheet in [outer, inner] { layout.mark_sheet(sheet, :height) }
  rows = rows_in(edit layout, inner, 10, 400, 18)
  _ = layout.request_equal(rows, :height)

  snapped = layout.snap(Fraction(5, 4))
  rects = [outer, view, inner].map(item => snapped.rect(item))
  expect rects.map(rect => rect.y) == tops and rects.map(rect => rect.height) == [1250, 125, 230]
  expect have_height(snapped, rows, 23) and snapped.unmet_requests.is_empty()
}
