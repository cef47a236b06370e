// A plain model of the groups that panels and sheets divide a layout into.
import pixelsnap { Dimension, Snapped, Stroke }

import ../helpers/sketch { Frame, Interval, Sketch, nearest, placed }

pub fn is_sheet(sketch: Sketch, part: Int, dimension: Dimension) -> Bool {
  sketch.frames.has(Frame { part, dimension, is_sheet: true })
}

pub fn is_panel(sketch: Sketch, part: Int, dimension: Dimension) -> Bool {
  sketch.frames.has(Frame { part, dimension, is_sheet: false })
    and not is_sheet(sketch, part, dimension)
}

// The part itself if it's a sheet, then its parent, and so on up to the root.
fn lineage(sketch: Sketch, part: Int, dimension: Dimension) -> List<Int> {
  var found = [part].filter(_ => part == 0 or is_sheet(sketch, part, dimension)), at = part
  while at > 0 {
    at = sketch.parts[at].parent
    found.push(at)
  }

  found
}

pub fn contents_of(sketch: Sketch, frame: Int, dimension: Dimension) -> List<Int> {
  List
    .filled_by(sketch.parts.size, part => Int(part))
    .filter(part => lineage(sketch, part, dimension).has(frame))
}

// The parts whose nearest panel or sheet is the frame. If that's the root, they have none.
pub data Group { frame: Int, dimension: Dimension, parts: List<Int> }

pub fn groups_of(sketch: Sketch) -> List<Group> {
  Dimension.all.flat_map(dimension => {
    List
      .filled_by(sketch.parts.size, part => Int(part))
      .group_by(part => {
        lineage(sketch, part, dimension).first_where(around => {
          is_panel(sketch, around, dimension) or is_sheet(sketch, around, dimension)
        }) else 0
      })
      .map((frame, parts) => Group { frame, dimension, parts })
  })
}

pub fn group_of(sketch: Sketch, frame: Int, dimension: Dimension) -> Group {
  groups_of(sketch).first_where(group => group.frame == frame and group.dimension == dimension)
    else panic("the frame has a group")
}

// The exact places of the group's frame and its parts.
pub fn Group.intervals(self, sketch: Sketch) -> List<Interval> {
  ([@frame] + @parts).map(part => sketch.exact(part, @dimension))
}

// Every edge in the group, as its exact place and its pixel.
pub fn Group.edges(self, sketch: Sketch, snapped: Snapped) -> List<(Int, Int)> {
  ([@frame] + @parts).flat_map(part => {
    (exact, pixels) = (sketch.exact(part, @dimension), placed(snapped, part, @dimension))
    [(exact.start, pixels.start), (exact.end, pixels.end)]
  })
}

// The pixel that an edge would have with no strokes or requests in the group, given its frame's.
pub fn Group.place(self, sketch: Sketch, snapped: Snapped, edge: Int) -> Int {
  if @frame == 0 { return nearest(edge) }

  (exact, pixels) = (sketch.exact(@frame, @dimension), placed(snapped, @frame, @dimension))
  wanted = pixels.start + nearest(edge - exact.start)
  would_cross =
    (edge <= exact.end and wanted > pixels.end) or (edge >= exact.end and wanted < pixels.end)
  if would_cross and is_panel(sketch, @frame, @dimension) { pixels.end } else { wanted }
}

pub fn Group.is_pinned(self, sketch: Sketch, edge: Int) -> Bool {
  exact = sketch.exact(@frame, @dimension)
  edge == exact.start or (edge == exact.end and not is_sheet(sketch, @frame, @dimension))
}

pub fn strokes_in(sketch: Sketch, group: Group) -> List<Stroke> {
  sketch.strokes.filter(
    stroke => stroke.thickness == group.dimension and group.parts.has(Int(stroke.item))
  )
}
