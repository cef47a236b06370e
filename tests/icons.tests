// An item that's asked to be square stays close to its exact size, whatever else is requested.
import pixelsnap { Dimension, Fraction, Layout, Rect, root }
import random { Rng }

import ./helpers/framed_sketches { squared_sketch }
import ./helpers/measuring { sizes }
import ./helpers/sketch { Frame, Interval, Part, Request, Sketch, is_near, placed, square }
import ./models/links { left_alone }

fn expect_squares_keep_their_sizes(sketch: Sketch) {
  (snapped, unasked) = (sketch.snap(), Sketch { ..sketch, requests: [] }.snap())
  for at, is_left_alone in left_alone(sketch) {
    request = sketch.requests[at]
    if is_left_alone or not request.is_square { continue }

    part = request.parts[0]
    for dimension in Dimension.all {
      exact = sketch.exact(part, dimension)
      if is_near(placed(unasked, part, dimension).size(), exact) {
        expect is_near(placed(snapped, part, dimension).size(), exact)
      }
    }
  }
}

// A row or a staircase of icons that touch, or nearly. Their parent is the second part. It may be
// a panel or a sheet, and they may fill the root or run past its edge. They're close enough in size
// that no request is left alone.
fn random_icons(edit rng: Rng) -> Sketch {
  (count, size, gap) = (2 + rng.below(20), 12 + rng.below(240), [0, 0, rng.below(24)][rng.below(3)])
  (pitch, drop) = (size + gap, [0, size, size + 24][rng.below(3)])
  whole = Part {
    parent: 0,
    across: Interval { start: 0, end: count * pitch - gap },
    down: Interval { start: 0, end: (count - 1) * drop + size + rng.below(2) * 200 },
  }

  var sketch = Sketch { scale: 2 + rng.below(7), parts: [whole, whole] }
  sketch.parts[0].across.end += [0, 0, rng.below(200), -rng.below(count) * size][rng.below(4)]
  for at in 0..count {
    across = Interval { start: at * pitch, end: at * pitch + size }
    down = Interval { start: at * drop, end: at * drop + size - rng.below(2) }
    sketch.parts.push(Part { parent: 1, across, down })
  }

  // Those that aren't asked to be square may be asked to match each other, or any that are.
  icons = List.filled_by(count, at => at + 2)
  sketch.requests = icons.filter(_ => rng.below(4) > 0).map(square)
  for dimension in Dimension.all {
    parts = icons.filter(_ => rng.below(4) > 0)
    if rng.below(2) == 0 { sketch.requests.push(Request { parts, dimension }) }
    if rng.below(4) == 0 {
      sketch.frames.push(Frame { part: 1, dimension, is_sheet: rng.below(3) == 0 })
    }
  }

  if rng.below(2) == 0 { rng.shuffle(edit sketch.requests) }
  for _ in 0..rng.below(4) { sketch.add_random_border(edit rng) }
  sketch
}

test "among icons that press on each other, each side stays within a pixel of its size" (
  seed: u64,
) {
  var rng = random.new(seed)
  expect_squares_keep_their_sizes(random_icons(edit rng))
}

test "whatever is marked, a side that was within a pixel of its size stays so" (seed: u64) {
  var rng = random.new(seed)

  // The model of which requests are left alone knows nothing of frames.
  expect_squares_keep_their_sizes(Sketch { ..squared_sketch(edit rng), frames: [] })
}

// This is long enough for the solver to take its shortcuts.
test "in a long column that's full, the squares that were asked for first get the room" {
  (are_staggered, order) = (each(false, true), each(0..3))
  var layout = Layout(Rect(0, 0, 20_000, 18 * 600)), rng = random.new(1)
  var icons = List.filled_by(600, at => {
    layout.add(root, Rect(if are_staggered { 30 * at } else { 2 }, 18 * at, 18, 18))
  })

  if order == 1 { icons.reverse() }
  if order == 2 { rng.shuffle(edit icons) }
  for icon in icons { _ = layout.request_square(icon) }

  // Icons with one x have one width, so the later ones can't be square.
  snapped = layout.snap(Fraction(5, 4))
  later = (if are_staggered { 22 } else { 23 }, 22)
  expect sizes(snapped, icons) == List.filled(300, (23, 23)) + List.filled(300, later)
}
