// The rules in NOTES.md, tried on random layouts with no panels or sheets.
import pixelsnap { Dimension }
import random

import ./helpers/rule_checks { expect_edges_keep_to_the_rules, expect_rules_hold }
import ./helpers/sketch { Sketch, nearest, random_sketch }
import ./models/groups { groups_of }

test "with no marks, every edge goes to its nearest pixel" (seed: u64) {
  var rng = random.new(seed)
  sketch = random_sketch(edit rng, max_parts: 12, max_size: 400)
  snapped = sketch.snap()
  for group in groups_of(sketch) { expect_edges_keep_to_the_rules(sketch, snapped, group) }
  for dimension in Dimension.all {
    for (exact, at) in sketch.edges(snapped, dimension) { expect at == nearest(exact) }
  }
}

test "the rules hold whatever is marked" (seed: u64) {
  var rng = random.new(seed)
  for max_size in [40, 120, 600] {
    var sketch = random_sketch(edit rng, max_parts: 20, max_size)
    for _ in 0..rng.below(4) { sketch.add_random_border(edit rng) }
    sketch.mark_random_strokes(edit rng)
    for _ in 0..rng.below(6) { sketch.add_random_request(edit rng) }
    if rng.below(3) == 0 { sketch.max_shift = rng.below(3) }
    (snapped, unasked) = (sketch.snap(), Sketch { ..sketch, requests: [] }.snap())
    expect_rules_hold(sketch, snapped, unasked)
    expect snapped.lacking_room.all(stroke => unasked.lacking_room.has(stroke))
  }
}
