import pixelsnap { Fraction, Layout, PixelRect, Rect, root }

test "thirds of a bar meet without cracks" {
  var layout = Layout(Rect(0, 0, 100, 10))
  thirds = [0, 100, 200].map(x => layout.add(root, Rect(x, 0, 100, 30, over: 3)))
  snapped = layout.snap(Fraction(5, 4))
  expect snapped.rect(root) == PixelRect { x: 0, y: 0, width: 125, height: 13 }
  expect thirds.map(id => (snapped.rect(id).x, snapped.rect(id).width))
    == [(0, 42), (42, 41), (83, 42)]
}

test "a child is placed from its parent's exact corner, and may stick out" {
  var layout = Layout(Rect(0, 0, 10, 10))
  parent = layout.add(root, Rect(2, 2, 20, 20, over: 5))
  child = layout.add(parent, Rect(2, -12, 100, 5, over: 5))
  expect layout.snap(Fraction(1)).rect(child) == PixelRect { x: 1, y: -2, width: 20, height: 1 }
}

test "halves round up on both sides of zero, and a hair less rounds down" {
  hair = 1 << 50
  expect Layout(Rect(-3, 3, 2, 2, over: 2)).snap(Fraction(1)).rect(root)
    == PixelRect { x: -1, y: 2, width: 1, height: 1 }

  expect Layout(Rect(-hair - 1, hair - 1, 0, 0, over: 2 * hair)).snap(Fraction(1)).rect(root)
    == PixelRect { x: -1, y: 0, width: 0, height: 0 }
}

test "bad input is refused, and leaves the layout as it was" {
  var layout = Layout(Rect(1, 0, 10, 10))
  expect Layout(Rect(0, 0, -1, 1)) fails :negative_size
  expect layout.add(root, Rect(0, 0, 1, -1)) fails :negative_size
  expect layout.add(root, Rect(Int.max_value(), 0, 1, 1)) fails :overflow
  expect layout.snap(Fraction(0)) fails :scale_not_positive
  expect layout.snap(Fraction(-1)) fails :scale_not_positive
  expect layout.snap(Fraction(1 << 40)) fails :too_large
  expect layout.snap(Fraction(1)).rects.size == 1
}
