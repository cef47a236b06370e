// The rules in NOTES.md, tried on random layouts.
import pixelsnap { Dimension, Snapped }
import random

import ./sketch { Sketch, nearest, random_sketch }

fn expect_order_is_kept(sketch: Sketch, snapped: Snapped) {
  for dimension in Dimension.all {
    edges = sketch.edges(snapped, dimension)
    for (exact, pixel) in edges {
      expect edges.all(((other, other_pixel)) => exact > other or pixel <= other_pixel)
    }
  }
}

test "with no marks, every edge goes to its nearest pixel" (seed: u64) {
  var rng = random.new(seed)
  sketch = random_sketch(edit rng, max_parts: 12, max_size: 400)
  snapped = sketch.snap()
  expect_order_is_kept(sketch, snapped)
  for dimension in Dimension.all {
    for (exact, pixel) in sketch.edges(snapped, dimension) { expect pixel == nearest(exact) }
  }
}
