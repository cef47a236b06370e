// Random layouts with panels and sheets, and a plain model of their groups.
import pixelsnap { Dimension, Snapped }
import random { Rng }

import ../helpers/sketch { Frame, Interval, Sketch, nearest, placed, random_sketch }

// Many parts lie inside their parents, and the rest are anywhere.
pub fn framed_sketch(edit rng: Rng, max_parts: Int) -> Sketch {
  var sketch = random_sketch(edit rng, max_parts, max_size: [40, 120, 600][rng.below(3)])
  for at in 1..sketch.parts.size {
    inner = sketch.parts[at].across
    around = sketch.parts[..at].find_last_where(part => {
      part.across.start <= inner.start and inner.end <= part.across.end
    })

    if around is some(parent) and rng.below(2) == 0 { sketch.parts[at].parent = parent }
  }

  for _ in 0..rng.below(4) { sketch.add_random_border(edit rng) }
  for part in 1..sketch.parts.size {
    for dimension in Dimension.all {
      if rng.below(4) == 0 {
        sketch.frames.push(Frame { part, dimension, is_sheet: false })
      }

      if rng.below(8) == 0 {
        sketch.frames.push(Frame { part, dimension, is_sheet: true })
      }
    }
  }

  rng.shuffle(edit sketch.frames)
  if rng.below(3) == 0 { sketch.max_shift = rng.below(3) }
  sketch
}

// The same, with strokes and requests.
pub fn busy_sketch(edit rng: Rng) -> Sketch {
  var sketch = framed_sketch(edit rng, max_parts: 20)
  sketch.mark_random_strokes(edit rng)
  for _ in 0..rng.below(6) { sketch.add_random_request(edit rng) }
  sketch
}

// The same, with squares too.
pub fn squared_sketch(edit rng: Rng) -> Sketch {
  var sketch = busy_sketch(edit rng)
  for _ in 0..1 + rng.below(8) { sketch.add_random_square(edit rng) }
  sketch
}

pub fn is_sheet(sketch: Sketch, part: Int, dimension: Dimension) -> Bool {
  sketch.frames.has(Frame { part, dimension, is_sheet: true })
}

pub fn is_panel(sketch: Sketch, part: Int, dimension: Dimension) -> Bool {
  sketch.frames.has(Frame { part, dimension, is_sheet: false })
    and not is_sheet(sketch, part, dimension)
}

// The part itself if it's a sheet, then its parent, and so on up to the root.
fn holders(sketch: Sketch, part: Int, dimension: Dimension) -> List<Int> {
  var found = [part].filter(_ => part == 0 or is_sheet(sketch, part, dimension)), at = part
  while at > 0 {
    at = sketch.parts[at].parent
    found.push(at)
  }

  found
}

pub fn contents_of(sketch: Sketch, frame: Int, dimension: Dimension) -> List<Int> {
  List
    .filled_by(sketch.parts.size, part => Int(part))
    .filter(part => holders(sketch, part, dimension).has(frame))
}

// The parts whose nearest panel or sheet is the frame. If that's the root, they have none.
pub data Group { frame: Int, dimension: Dimension, parts: List<Int> }

pub fn groups_of(sketch: Sketch) -> List<Group> {
  Dimension.all.flat_map(dimension => {
    List
      .filled_by(sketch.parts.size, part => Int(part))
      .group_by(part => {
        holders(sketch, part, dimension).first_where(holder => {
          is_panel(sketch, holder, dimension) or is_sheet(sketch, holder, dimension)
        }) else 0
      })
      .map((frame, parts) => Group { frame, dimension, parts })
  })
}

// The exact places of the group's frame and its parts.
pub fn Group.intervals(self, sketch: Sketch) -> List<Interval> {
  ([@frame] + @parts).map(part => sketch.exact(part, @dimension))
}

// Every edge in the group, as its exact place and its pixel.
pub fn Group.edges(self, sketch: Sketch, snapped: Snapped) -> List<(Int, Int)> {
  ([@frame] + @parts).flat_map(part => {
    (exact, pixels) = (sketch.exact(part, @dimension), placed(snapped, part, @dimension))
    [(exact.start, pixels.start), (exact.end, pixels.end)]
  })
}

// The pixel that an edge would have with no strokes or requests in the group, given its frame's.
pub fn Group.place(self, sketch: Sketch, snapped: Snapped, edge: Int) -> Int {
  if @frame == 0 { return nearest(edge) }

  (exact, pixels) = (sketch.exact(@frame, @dimension), placed(snapped, @frame, @dimension))
  wanted = pixels.start + nearest(edge - exact.start)
  would_cross =
    (edge <= exact.end and wanted > pixels.end) or (edge >= exact.end and wanted < pixels.end)
  if would_cross and is_panel(sketch, @frame, @dimension) { pixels.end } else { wanted }
}

pub fn Group.is_pinned(self, sketch: Sketch, edge: Int) -> Bool {
  exact = sketch.exact(@frame, @dimension)
  edge == exact.start or (edge == exact.end and not is_sheet(sketch, @frame, @dimension))
}
