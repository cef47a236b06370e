// Random sketches with panels and sheets.
import pixelsnap { Dimension }
import random { Rng }

import ./sketch { Frame, Sketch, random_sketch }

// Many parts lie inside their parents, and the rest are anywhere.
pub fn framed_sketch(edit rng: Rng, max_parts: Int) -> Sketch {
  var sketch = random_sketch(edit rng, max_parts, max_size: [40, 120, 600][rng.below(3)])
  for at in 1..sketch.parts.size {
    inner = sketch.parts[at].across
    around = sketch.parts[..at].find_last_where(part => {
      part.across.start <= inner.start and inner.end <= part.across.end
    })

    if around is some(parent) and rng.below(2) == 0 { sketch.parts[at].parent = parent }
  }

  for _ in 0..rng.below(4) { sketch.add_random_border(edit rng) }
  for part in 1..sketch.parts.size {
    for dimension in Dimension.all {
      if rng.below(4) == 0 {
        sketch.frames.push(Frame { part, dimension, is_sheet: false })
      }

      if rng.below(8) == 0 {
        sketch.frames.push(Frame { part, dimension, is_sheet: true })
      }
    }
  }

  rng.shuffle(edit sketch.frames)
  if rng.below(3) == 0 { sketch.max_shift = rng.below(3) }
  sketch
}

// The same, with strokes and requests.
pub fn busy_sketch(edit rng: Rng) -> Sketch {
  var sketch = framed_sketch(edit rng, max_parts: 20)
  sketch.mark_random_strokes(edit rng)
  for _ in 0..rng.below(6) { sketch.add_random_request(edit rng) }
  sketch
}

// The same, with squares too.
pub fn squared_sketch(edit rng: Rng) -> Sketch {
  var sketch = busy_sketch(edit rng)
  for _ in 0..1 + rng.below(8) { sketch.add_random_square(edit rng) }
  sketch
}
