// Builds sketches of lists, with sections of equal rows one below another.
import pixelsnap { ItemId, Stroke }
import random { Rng }

import ./sketch { Frame, Interval, Part, Request, Sketch }

pub fn empty_list(edit rng: Rng) -> Sketch {
  side = Interval { start: 0, end: 1200 }
  Sketch { scale: 4 + rng.below(5), parts: [Part { parent: 0, across: side, down: side }] }
}

pub fn add_part(edit sketch: Sketch, parent: Int, start: Int, size: Int) -> Int {
  down = Interval { start, end: start + size }
  sketch.parts.push(Part { parent, across: sketch.parts[0].across, down })
  sketch.parts.size - 1
}

// Adds equal rows of labels, and returns where they end. The rows may touch, or have gaps and
// separators between them. The labels may be unmarked, or have a request of their own.
pub fn add_section(edit sketch: Sketch, edit rng: Rng, top: Int) -> Int {
  height = 144 + rng.below(216)
  gap = [0, 12, rng.below(40)][rng.below(3)]
  separator = [0, 0, 6, 12][rng.below(4)]
  inset = rng.below(height / 2)
  label_count = [1, 1 + rng.below(6)][rng.below(2)]
  label_height = 12 + rng.below(height / 2 / label_count - 11)

  var rows = List<Int>(), labels = List<Int>(), at = top
  for _ in 0..2 + rng.below(60) {
    row = add_part(edit sketch, 0, at, height)
    rows.push(row)
    for line in 0..label_count {
      labels.push(add_part(edit sketch, row, at + inset + line * label_height, label_height))
    }

    if separator > 0 {
      line = add_part(edit sketch, 0, at + height, separator)
      sketch.strokes.push(Stroke { item: ItemId(line), thickness: :height })
    }

    at += height + separator + gap
  }

  sketch.requests.push(Request { parts: rows, dimension: :height })
  if rng.below(2) == 0 {
    sketch.requests.push(Request { parts: labels, dimension: :height })
  }

  at
}

pub fn random_space(edit rng: Rng) -> Int { [0, rng.below(200), rng.below(3000)][rng.below(3)] }

// Puts all but the root on a sheet of the root's size, which becomes the second part.
pub fn on_sheet(take plain: Sketch) -> Sketch {
  var sketch = plain
  for edit part in sketch.parts[1..] { part.parent += 1 }
  sketch.parts.insert(1, sketch.parts[0])
  sketch.frames.push(Frame { part: 1, dimension: :height, is_sheet: true })
  for edit stroke in sketch.strokes { stroke.item = ItemId(Int(stroke.item) + 1) }
  for edit request in sketch.requests { request.parts = request.parts.map(part => part + 1) }
  sketch
}
