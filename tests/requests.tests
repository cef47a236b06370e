import pixelsnap { Fraction, ItemId, Layout, Rect, root }

import ./helpers/measuring { widths }

// A layout whose parts are all measured in tenths of a pixel.
fn bar(width: Int) -> Layout { Layout(Rect(0, 0, width, 100, over: 10)) }

fn columns(edit layout: Layout, xs: [Int], width: Int) -> List<ItemId> {
  xs.map(x => layout.add(root, Rect(x, 0, width, 100, over: 10)))
}

test "cards come out equal, and the gaps take the error" {
  var layout = bar(412)
  cards = columns(edit layout, [0, 154, 308], 104)
  expect widths(layout.snap(Fraction(1)), cards) == [10, 11, 10]

  _ = layout.request_equal(cards, :width)
  snapped = layout.snap(Fraction(1))
  expect cards.map(card => snapped.rect(card).x) == [0, 16, 31]
  expect widths(snapped, cards) == [10, 10, 10] and snapped.unmet_requests.is_empty()
}

test "thirds that fill 100 pixels can't be equal, and stay as close as they can" {
  var layout = Layout(Rect(0, 0, 100, 10))
  thirds = [0, 100, 200].map(x => layout.add(root, Rect(x, 0, 100, 30, over: 3)))
  _ = layout.request_equal(thirds, :height)
  same_width = layout.request_equal(thirds, :width)
  snapped = layout.snap(Fraction(1))
  expect widths(snapped, thirds) == [33, 34, 33] and snapped.unmet_requests == [same_width]
  expect layout.snap(Fraction(3, 2)).unmet_requests.is_empty()
}

test "items round down if rounding up would crush a neighbor" {
  var layout = bar(1110)
  tabs = columns(edit layout, List.filled_by(10, at => at * 106), 106)
  button = columns(edit layout, [1060], 50)
  _ = layout.request_equal(tabs, :width)
  expect widths(layout.snap(Fraction(1)), tabs + button) == List.filled(10, 10) + [11]
}

test "items shrink by as many pixels as the strokes need" {
  var layout = bar(1000)
  halves = columns(edit layout, [0, 504], 496)
  for line in columns(edit layout, List.filled_by(8, at => 496 + at), 1) {
    layout.mark_stroke(line, :width)
  }

  _ = layout.request_equal(halves, :width)
  snapped = layout.snap(Fraction(1))
  expect widths(snapped, halves) == [46, 46] and snapped.lacking_room.is_empty()
}

test "sizes are evened out only if they're within a pixel" {
  var layout = bar(1000)
  items = columns(edit layout, [0], 100) + columns(edit layout, [200], 110)
  others = columns(edit layout, [400], 100) + columns(edit layout, [600], 111)
  _ = layout.request_equal(items, :width)
  too_different = layout.request_equal(others, :width)
  snapped = layout.snap(Fraction(1))
  expect widths(snapped, items + others) == [11, 11, 10, 11]
  expect snapped.unmet_requests == [too_different]
}

test "a request for no items, or for one, changes nothing" {
  var layout = bar(1000)
  item = columns(edit layout, [4], 102)
  before = layout.snap(Fraction(1))
  for items in [List<ItemId>(), item, item + item] { _ = layout.request_equal(items, :width) }
  expect layout.snap(Fraction(1)) == before
}

test "columns round the other way if that lets their gutters be equal too" {
  // Three columns of 10 would leave 9 pixels for two gutters.
  var layout = bar(392)
  cards = columns(edit layout, [0, 144, 288], 104)
  gutters = columns(edit layout, [104, 248], 40)
  _ = layout.request_equal(cards, :width)
  _ = layout.request_equal(gutters, :width)
  snapped = layout.snap(Fraction(1))
  expect widths(snapped, cards + gutters) == [11, 11, 11, 3, 3]
  expect snapped.unmet_requests.is_empty()
}

test "columns move away from their mean if only that lets their gutters be equal" {
  // Three columns of 10 would leave 3 pixels for two gutters, and three of 11 would leave none.
  var layout = bar(329)
  cards = columns(edit layout, [0, 114, 228], 101)
  gutters = columns(edit layout, [101, 215], 13)
  _ = layout.request_equal(cards, :width)
  _ = layout.request_equal(gutters, :width)
  snapped = layout.snap(Fraction(1))
  expect widths(snapped, cards + gutters) == [9, 9, 9, 3, 3]
  expect snapped.unmet_requests.is_empty()
}

test "a request that can't be met doesn't stop columns from making room for their gutters" {
  // The labels lie between two cards, where there's an odd number of pixels at any size.
  var layout = bar(392)
  cards = columns(edit layout, [0, 144, 288], 104)
  labels = columns(edit layout, [104, 196], 92)
  gutters = columns(edit layout, [104, 248], 40)
  _ = layout.request_equal(cards, :width)
  hopeless = layout.request_equal(labels, :width)
  _ = layout.request_equal(gutters, :width)
  snapped = layout.snap(Fraction(1))
  expect snapped.unmet_requests == [hopeless]
  expect widths(snapped, cards + gutters) == [11, 11, 11, 3, 3]
}

test "if only one of two requests can be met, it's the first" {
  // Two pairs can't fill an odd number of pixels.
  var layout = bar(310)
  wide = columns(edit layout, [0, 155], 102)
  narrow = columns(edit layout, [102, 257], 53)
  _ = layout.request_equal(wide, :width)
  second = layout.request_equal(narrow, :width)
  snapped = layout.snap(Fraction(1))
  expect widths(snapped, wide) == [10, 10] and snapped.unmet_requests == [second]
}

test "requests that share items settle on one size" {
  // The first pair alone would round up, and leave too little for the last.
  var layout = bar(430)
  [a, b, c, d] = columns(edit layout, [0, 106, 212, 318], 106) else panic("there are four")
  for pair in [[a, b], [c, d], [b, c]] { _ = layout.request_equal(pair, :width) }
  snapped = layout.snap(Fraction(1))
  expect widths(snapped, [a, b, c, d]) == [10, 10, 10, 10] and snapped.unmet_requests.is_empty()
}

test "if requests that share items can't all be met, those that can be still are" {
  var layout = bar(310)
  [a, b] = columns(edit layout, [0, 103], 103) else panic("there are two")
  [c] = columns(edit layout, [206], 104) else panic("there is one")
  _ = layout.request_equal([a, b], :width)
  second = layout.request_equal([b, c], :width)
  snapped = layout.snap(Fraction(1))
  expect widths(snapped, [a, b, c]) == [10, 10, 11] and snapped.unmet_requests == [second]
}

test "sizes that are exactly a pixel apart are evened out, wherever they lie" {
  var layout = Layout(Rect(0, 0, 4, 1))
  items = [(10, 8), (6, 2)].map(((x, width)) => layout.add(root, Rect(x, 0, width, 6, over: 6)))
  _ = layout.request_equal(items, :width)
  expect widths(layout.snap(Fraction(1)), items) == [1, 1]
}

test "what's inside a row moves with it, however far the rows drift" {
  // At this scale a row is 22.5 pixels, so the last of these ends 20 pixels below its exact place.
  var layout = Layout(Rect(0, 0, 100, 1000))
  rows = List.filled_by(40, at => layout.add(root, Rect(0, 18 * at, 100, 18)))
  labels = rows.map(row => layout.add(row, Rect(20, 4, 60, 10)))
  icons = rows.map(row => layout.add(row, Rect(4, 5, 8, 8)))
  button = layout.add(root, Rect(0, 728, 40, 24))
  _ = layout.request_equal(rows, :height)
  _ = layout.request_equal(icons, :height)

  snapped = layout.snap(Fraction(5, 4))
  for at, id in rows {
    (row, label, icon) = (snapped.rect(id), snapped.rect(labels[at]), snapped.rect(icons[at]))
    expect row.y == 23 * at and row.height == 23
    expect label.y - row.y == 5 and label.height == 13
    expect 6 <= icon.y - row.y <= 7 and icon.height == 10
  }

  // The empty space below the button gives up those 20 pixels.
  expect snapped.rect(button).y == 930 and snapped.rect(button).height == 30
}

test "what's inside a row moves with it, when there are gaps between the rows" {
  // Each row gains half a pixel, and the gap below it can only give up a quarter.
  var layout = Layout(Rect(0, 0, 100, 2000))
  rows = List.filled_by(80, at => layout.add(root, Rect(0, 19 * at, 100, 18)))
  labels = rows.map(row => layout.add(row, Rect(20, 4, 60, 10)))
  _ = layout.request_equal(rows, :height)

  snapped = layout.snap(Fraction(5, 4))
  for at, id in rows {
    (row, label) = (snapped.rect(id), snapped.rect(labels[at]))
    expect row.y == 24 * at and row.height == 23
    expect label.y - row.y == 5 and label.height == 13
  }
}

test "a last separator that's left behind doesn't drag the rows' contents after it" {
  // The rows lose 10 pixels between them, which all go to the sliver below the last separator.
  var layout = Layout(Rect(0, 0, 400, 40 * 93 + 1, over: 4))
  rows = List.filled_by(40, at => layout.add(root, Rect(0, 93 * at, 400, 89, over: 4)))
  labels = rows.map(row => layout.add(row, Rect(20, 5, 60, 12)))
  for row in rows {
    layout.mark_stroke(layout.add(row, Rect(0, 89, 400, 4, over: 4)), :height)
  }

  _ = layout.request_equal(rows, :height)

  snapped = layout.snap(Fraction(1))
  for at, id in rows {
    (row, label) = (snapped.rect(id), snapped.rect(labels[at]))
    expect row.y == 23 * at and row.height == 22
    expect label.y - row.y == 5 and label.height == 12
  }
}

test "max_shift refuses a request that would move an edge too far" {
  // Ten tabs of 10.5 pixels end 5 pixels from their exact place, whichever way they round.
  var layout = bar(2000)
  tabs = columns(edit layout, List.filled_by(10, at => at * 105), 105)
  request = layout.request_equal(tabs, :width)
  expect layout.snap(Fraction(1), max_shift: 5).unmet_requests.is_empty()
  expect layout.snap(Fraction(1), max_shift: 1 << 56) == layout.snap(Fraction(1))

  // They can't slide back by half of that, since they start at the root's edge.
  snapped = layout.snap(Fraction(1), max_shift: 4)
  expect snapped.unmet_requests == [request]
  expect widths(snapped, tabs) == [11, 10, 11, 10, 11, 10, 11, 10, 11, 10]
}

test "a refused request gets the room that's made for a later one" {
  // Both rows have 59 pixels, so neither can be evened out while the cards have 10.
  var layout = bar(590)
  cards = columns(edit layout, [0], 104) + columns(edit layout, [0, 243, 486], 104)
  labels = columns(edit layout, [104, 184], 80)
  fields = columns(edit layout, [264], 158) + columns(edit layout, [422], 168)
  gutters = columns(edit layout, [104, 347], 139)
  for items in [cards, labels, fields, gutters] { _ = layout.request_equal(items, :width) }
  snapped = layout.snap(Fraction(1))
  expect snapped.unmet_requests.is_empty()
  expect widths(snapped, cards + labels + fields + gutters)
    == [11, 11, 11, 11, 8, 8, 16, 16, 13, 13]
}

test "a long list takes the closest size that fits, or is listed if none does" {
  // The rows need 200 more pixels at 23 each, and may only take half of the space below them.
  (spare, height) = each((400, 23), (399, 22), (0, 0))
  var layout = Layout(Rect(0, 0, 100, 9000 + spare))
  rows = List.filled_by(400, at => layout.add(root, Rect(0, 45 * at, 200, 45, over: 2)))
  request = layout.request_equal(rows, :height)
  snapped = layout.snap(Fraction(1))
  heights = Set.of(rows.map(row => snapped.rect(row).height))
  if spare == 0 {
    expect heights == Set.of([22, 23]) and snapped.unmet_requests == [request]
  } else {
    expect heights == Set.of([height]) and snapped.unmet_requests.is_empty()
  }
}
