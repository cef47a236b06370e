import pixelsnap { Dimension, Fraction, ItemId, Layout, Rect, RequestId, root }
import random

const limit = 1 << 40

test "marks work at the very ends of the range" {
  var layout = Layout(Rect(-limit, -limit, limit, limit))
  thirds = [0, 1, 2].map(at => layout.add(root, Rect(at * (limit - 9), 0, limit - 9, 3, over: 3)))
  outside = layout.add(root, Rect(limit, limit, limit, limit))
  border = layout.add_border(outside, Fraction(1, Int.max_value() / limit))
  _ = layout.request_equal(thirds, :width)
  snapped = layout.snap(Fraction(1))
  expect snapped.lacking_room.is_empty() and snapped.unmet_requests.is_empty()
  expect snapped.rect(border.right).width == 1 and snapped.rect(thirds[2]).width == (limit - 10) / 3
}

test "edges that are far less than a subpixel apart still get room for their strokes" {
  var layout = Layout(Rect(0, 0, 3, 1))
  lines = [0, 1, 2].map(at => layout.add(root, Rect(at, 0, 1, 1, over: 1 << 60)))
  for line in lines { layout.mark_stroke(line, :width) }
  snapped = layout.snap(Fraction(1))
  expect lines.map(line => (snapped.rect(line).x, snapped.rect(line).width))
    == [(0, 1), (1, 1), (2, 1)]
}

// Returns a number of any magnitude up to 2^bits.
fn any_size(edit rng: random.Rng, bits: Int) -> Int { rng.below(1 << rng.below(bits + 1)) }

test "any layout in range is snapped, however lopsided" (seed: u64) {
  var rng = random.new(seed)
  var layout = Layout(Rect(0, 0, any_size(edit rng, 40), any_size(edit rng, 40)))
  for _ in 0..rng.below(8) {
    (size, over) = (any_size(edit rng, 38), 1 + any_size(edit rng, 20))
    dimension = Dimension.all[rng.below(2)]
    var items = [root].filter(_ => rng.below(9) == 0)
    for _ in 0..rng.below(6) {
      x = any_size(edit rng, 38) - any_size(edit rng, 38)
      items.push(layout.add(root, Rect(x, size * items.size / 4, size, size, over)))
    }

    if rng.below(2) == 0 { _ = layout.request_equal(items, dimension) }
    for item in items {
      if rng.below(3) == 0 { layout.mark_stroke(item, dimension) }
    }
  }

  snapped = layout.snap(Fraction(1 + rng.below(1000), 1000))
  expect snapped.rects.all(rect => rect.width >= 0 and rect.height >= 0)
}

test "squares in range are snapped in any nest, however lopsided" (seed: u64) {
  var rng = random.new(seed)
  var layout = Layout(Rect(0, 0, any_size(edit rng, 40), any_size(edit rng, 40)))
  var items: List<ItemId> = [root], squares = Map<RequestId, ItemId>()
  (size, over) = (any_size(edit rng, 39), 1 + any_size(edit rng, 20))
  for _ in 0..rng.below(12) {
    corner = [0, 1].map(_ => any_size(edit rng, 35) - any_size(edit rng, 35))
    rect = Rect(corner[0], corner[1], size, size + any_size(edit rng, 21), over)
    item = layout.add(items[rng.below(items.size)], rect)
    items.push(item)
    for dimension in Dimension.all {
      if rng.below(4) == 0 { layout.mark_panel(item, dimension) }
      if rng.below(6) == 0 { layout.mark_sheet(item, dimension) }
      _ = layout.request_equal(items.filter(_ => rng.below(6) == 0), dimension)
    }

    chosen = items[rng.below(items.size)]
    squares[layout.request_square(chosen)] = chosen
  }

  snapped = layout.snap(Fraction(1 + rng.below(1000), 1000))
  for request, item in squares {
    rect = snapped.rect(item)
    expect snapped.unmet_requests.has(request) == (rect.width != rect.height)
  }
}

test "any nest of panels and sheets in range is snapped, however lopsided" (seed: u64) {
  var rng = random.new(seed)
  var layout = Layout(Rect(0, 0, any_size(edit rng, 40), 1)), items: List<ItemId> = [root]
  (size, over) = (any_size(edit rng, 39), 1 + any_size(edit rng, 20))
  for _ in 0..rng.below(16) {
    x = any_size(edit rng, 35) - any_size(edit rng, 35)
    width = [size, any_size(edit rng, 39)][rng.below(2)]
    item = layout.add(items[rng.below(items.size)], Rect(x, 0, width, 1, over))
    items.push(item)
    if rng.below(3) == 0 { layout.mark_panel(item, :width) }
    if rng.below(4) == 0 { layout.mark_sheet(item, :width) }
    if rng.below(3) == 0 { layout.mark_stroke(item, :width) }
    _ = layout.request_equal(items.filter(_ => rng.below(4) == 0), :width)
  }

  snapped = layout.snap(Fraction(1 + rng.below(1000), 1000))
  expect snapped.rects.all(rect => rect.width >= 0)
}
