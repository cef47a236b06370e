// Nothing is reported when there was room for it. The layouts are small enough to try every
// arrangement of their edges.
import pixelsnap { Dimension, ItemId, Stroke }
import random { Rng }

import ./helpers/sketch { Request, Sketch, pixel, random_sketch, size_in }
import ./models/arrangements { arrangements, crushes_nothing, hides_nothing }

// The model doesn't look outside the root, so parts that stick out are dropped.
fn small_sketch(edit rng: Rng) -> Sketch {
  var sketch = random_sketch(edit rng, max_parts: 4, max_size: 48)
  frame = sketch.parts[0]
  sketch.parts.retain(part => Dimension.all.all(dimension => {
    (inner, outer) = (part.along(dimension), frame.along(dimension))
    outer.start <= inner.start and inner.end <= outer.end
  }))

  for edit part in sketch.parts { part.parent = 0 }
  sketch
}

// Marks every part that's as thick as some part, in either dimension, and returns that thickness.
fn mark_one_thickness(edit sketch: Sketch, edit rng: Rng) -> Int {
  exact = sketch.exact(rng.below(sketch.parts.size), :width).size()
  for thickness in Dimension.all {
    for part, interval in sketch.intervals(thickness) {
      if interval.size() == exact {
        sketch.strokes.push(Stroke { item: ItemId(part), thickness })
      }
    }
  }

  exact
}

test "strokes of one thickness lack room only if no arrangement has it" (seed: u64) {
  var rng = random.new(seed)
  var sketch = small_sketch(edit rng)
  exact = mark_one_thickness(edit sketch, edit rng)
  widths = [max(exact / pixel, 1), max(exact.ceil_div(pixel), 1)]
  has_room = widths.any(width => Dimension.all.all(dimension => {
    parts = sketch.intervals(dimension)
    strokes = parts.filter(part => part.size() == exact)
    strokes.is_empty()
      or arrangements(parts).any(way => strokes.all(stroke => size_in(way, stroke) == width))
  }))

  expect sketch.snap().lacking_room.is_empty() == has_room
}

test "a request is listed only if no arrangement meets it" (seed: u64) {
  var rng = random.new(seed)
  var sketch = small_sketch(edit rng)
  parts = sketch.intervals(:width)
  smallest = parts[rng.below(parts.size)].size()
  members = List
    .filled_by(parts.size, part => part)
    .filter(part => smallest <= parts[part].size() <= smallest + pixel)

  sketch.requests.push(Request { parts: members, dimension: :width })
  has_room = arrangements(parts).any(way => {
    Set.of(members.map(part => size_in(way, parts[part]))).size == 1
      and crushes_nothing(way, parts)
      and hides_nothing(way, parts)
  })

  expect sketch.snap().unmet_requests.is_empty() == has_room
}
