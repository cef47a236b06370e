// The rules in NOTES.md, tried on random layouts with panels and sheets.
import pixelsnap { Dimension, ItemId, Stroke }
import random { Rng }

import ./helpers/framed_sketches { busy_sketch, framed_sketch, squared_sketch }
import ./helpers/rule_checks { expect_rules_hold }
import ./helpers/sketch {
  Frame, Interval, Part, Request, Sketch, nearest, pixel, placed, random_interval,
}
import ./models/groups { contents_of, groups_of, is_sheet }

test "with no strokes or requests, every edge goes to its place in its group" (seed: u64) {
  var rng = random.new(seed)
  var sketch = framed_sketch(edit rng, max_parts: 20)
  (sketch.borders, sketch.strokes) = (Map(), [])
  snapped = sketch.snap()
  for group in groups_of(sketch) {
    for (exact, at) in group.edges(sketch, snapped) {
      expect at == group.place(sketch, snapped, exact)
    }
  }
}

test "the rules hold within each group, and those on strokes and hiding across them" (seed: u64) {
  var rng = random.new(seed)
  sketch = if each(false, true) { squared_sketch(edit rng) } else { busy_sketch(edit rng) }
  (snapped, unasked) = (sketch.snap(), Sketch { ..sketch, requests: [] }.snap())
  expect_rules_hold(sketch, snapped, unasked)
  for Frame { part, dimension, .. } in sketch.frames {
    (pixels, parent) = (placed(snapped, part, dimension), sketch.parts[part].parent)
    if is_sheet(sketch, part, dimension) {
      offset = sketch.exact(part, dimension).start - sketch.exact(parent, dimension).start
      expect pixels.start == placed(snapped, parent, dimension).start + nearest(offset)
    } else {
      expect pixels.size() == placed(unasked, part, dimension).size()
    }
  }
}

fn put(edit part: Part, dimension: Dimension, interval: Interval) {
  if dimension == :width { part.across = interval } else { part.down = interval }
}

// Moves, resizes and marks a frame's contents afresh, in its dimension alone. A sheet stays one.
fn rearranged(sketch: Sketch, frame: Frame, edit rng: Rng) -> Sketch {
  (dimension, contents) = (frame.dimension, contents_of(sketch, frame.part, frame.dimension))
  var changed = sketch
  changed.strokes.retain(
    stroke => stroke.thickness != dimension or not contents.has(Int(stroke.item))
  )
  changed.frames.retain(
    other => other.dimension != dimension
      or other.part == frame.part
      or not contents.has(other.part)
  )
  changed.requests.retain(
    request => request.is_square
      or request.dimension != dimension
      or not request.parts.all(part => contents.has(part))
  )

  others = sketch.parts.map(part => part.along(dimension))
  sizes = List.filled_by(3, _ => others[rng.below(others.size)].size())
  for part in contents {
    put(edit changed.parts[part], dimension, random_interval(edit rng, others, sizes))
    if rng.below(2) == 0 {
      changed.strokes.push(Stroke { item: ItemId(part), thickness: dimension })
    }

    if rng.below(6) == 0 {
      changed.frames.push(Frame { part, dimension, is_sheet: rng.below(2) == 0 })
    }

    parts = contents.filter(_ => rng.below(3) == 0)
    changed.requests.insert(rng.below(changed.requests.size + 1), Request { parts, dimension })
  }

  changed
}

test "whatever is in a panel or on a sheet, nothing outside it changes" (seed: u64) {
  var rng = random.new(seed)
  sketch = busy_sketch(edit rng)
  before = sketch.snap()
  for frame in sketch.frames.first_items(4) {
    after = rearranged(sketch, frame, edit rng).snap()
    contents = contents_of(sketch, frame.part, frame.dimension)
    for part in 0..sketch.parts.size {
      for dimension in Dimension.all {
        if dimension == frame.dimension and contents.has(part) { continue }
        stroke = Stroke { item: ItemId(part), thickness: dimension }
        expect placed(after, part, dimension) == placed(before, part, dimension)
        expect after.lacking_room.has(stroke) == before.lacking_room.has(stroke)
      }
    }
  }
}

test "whatever size the squares in a panel or on a sheet are, nothing outside it changes" (
  seed: u64,
) {
  var rng = random.new(seed)
  sketch = squared_sketch(edit rng)
  before = sketch.snap()
  for frame in sketch.frames.first_items(4) {
    after = rearranged(sketch, frame, edit rng).snap()
    contents = contents_of(sketch, frame.part, frame.dimension)
    for part in 0..sketch.parts.size {
      for dimension in Dimension.all {
        // A square inside may pass a change on to the other dimension, and so to a sheet's far
        // edge.
        may_grow = part == frame.part and is_sheet(sketch, part, dimension)
        if contents.has(part) or may_grow { continue }
        expect placed(after, part, dimension) == placed(before, part, dimension)
      }
    }
  }
}

fn moved(interval: Interval, distance: Int) -> Interval {
  Interval { start: interval.start + distance, end: interval.end + distance }
}

test "scrolling moves a sheet and all that's on it as one, and changes nothing else" (seed: u64) {
  var rng = random.new(seed)
  sketch = if each(false, true) { squared_sketch(edit rng) } else { busy_sketch(edit rng) }
  before = sketch.snap()
  for Frame { part: sheet, dimension, .. } in sketch.frames.filter(frame => frame.is_sheet) {
    // A border's sides have no offsets that a caller could change.
    if sketch.borders.any((first, _) => first <= sheet < first + 4) { continue }

    (contents, distance) = (contents_of(sketch, sheet, dimension), rng.below(2000) - 1000)
    var scrolled = copy sketch
    for part in contents {
      put(
        edit scrolled.parts[part],
        dimension,
        moved(sketch.parts[part].along(dimension), distance),
      )
    }

    after = scrolled.snap()
    shift = placed(after, sheet, dimension).start - placed(before, sheet, dimension).start
    expect (shift * pixel - distance * sketch.scale).abs() < pixel
    expect after.lacking_room == before.lacking_room
      and after.unmet_requests == before.unmet_requests
    for part in 0..sketch.parts.size {
      for other in Dimension.all {
        expected = if other == dimension and contents.has(part) { shift } else { 0 }
        expect placed(after, part, other) == moved(placed(before, part, other), expected)
      }
    }
  }
}
