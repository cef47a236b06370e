// Random layouts, described in whole numbers so that tests can work out what's right without the
// package's fractions. Lengths are in twelfths of a unit, and scales are in quarters.
import pixelsnap { Dimension, Fraction, ItemId, Layout, PixelRect, Rect, Snapped, Stroke }
import random { Rng }

// A length times a scale is in 48ths of a pixel.
pub const pixel = 48

pub data Interval { start: Int, end: Int }

pub fn Interval.size(self) -> Int { @end - @start }

// Its intervals are measured from the origin.
pub data Part { parent: Int, across: Interval, down: Interval }

pub fn Part.along(self, dimension: Dimension) -> Interval {
  if dimension == :width { @across } else { @down }
}

// A request for a square has one part, and is about its other dimension too.
pub data Request { parts: List<Int>, dimension: Dimension, is_square: Bool = false }

pub fn square(part: Int) -> Request {
  Request { parts: [part], dimension: :width, is_square: true }
}

// Returns the parts whose sizes in this dimension the request names.
pub fn Request.along(self, dimension: Dimension) -> List<Int> {
  @parts.filter(_ => @is_square or dimension == @dimension)
}

// Marks a part as a panel or a sheet.
pub data Frame { part: Int, dimension: Dimension, is_sheet: Bool }

// The first part is the root.
pub data Sketch {
  scale: Int,
  parts: List<Part>,

  // A border is four parts in a row, and this has its thickness under the first of them.
  borders: Map<Int, Int> = Map(),

  // These include the borders' sides.
  strokes: List<Stroke> = [],
  frames: List<Frame> = [],
  requests: List<Request> = [],
  max_shift: Size? = none,
}

pub fn nearest(length: Int) -> Int { (length + pixel / 2).floor_div(pixel) }

// Whether a size in pixels is within a pixel of an exact one.
pub fn is_near(size: Int, exact: Interval) -> Bool { (size * pixel - exact.size()).abs() <= pixel }

// Returns a part's exact place on the device, in 48ths of a pixel.
pub fn Sketch.exact(self, part: Int, dimension: Dimension) -> Interval {
  interval = @parts[part].along(dimension)
  Interval { start: interval.start * @scale, end: interval.end * @scale }
}

pub fn placed(snapped: Snapped, part: Int, dimension: Dimension) -> Interval {
  PixelRect { x, y, width, height } = snapped.rects[part]
  if dimension == :width {
    Interval { start: x, end: x + width }
  } else {
    Interval { start: y, end: y + height }
  }
}

pub fn place_of(sketch: Sketch, stroke: Stroke) -> Interval {
  sketch.exact(Int(stroke.item), stroke.thickness)
}

pub fn width_of(snapped: Snapped, stroke: Stroke) -> Int {
  placed(snapped, Int(stroke.item), stroke.thickness).size()
}

// Returns every part's exact place on an axis.
pub fn Sketch.intervals(self, dimension: Dimension) -> List<Interval> {
  List.filled_by(@parts.size, part => @exact(part, dimension))
}

pub fn distinct_edges(parts: [Interval]) -> List<Int> {
  Set.of(parts.flat_map(part => [part.start, part.end])).keys().sorted()
}

// Returns the parts, and then the gaps between neighboring edges.
pub fn with_gaps(parts: [Interval]) -> List<Interval> {
  edges = distinct_edges(parts)
  parts + List.filled_by(edges.size - 1, at => Interval { start: edges[at], end: edges[at + 1] })
}

// Maps each edge's exact place to a pixel.
pub type Arrangement = Map<Int, Int>

pub fn size_in(arrangement: Arrangement, interval: Interval) -> Int {
  arrangement[interval.end] - arrangement[interval.start]
}

// Returns every edge on an axis, as its exact place and its pixel.
pub fn Sketch.edges(self, snapped: Snapped, dimension: Dimension) -> List<(Int, Int)> {
  var edges = List<(Int, Int)>()
  for part in 0..@parts.size {
    (exact, pixels) = (@exact(part, dimension), placed(snapped, part, dimension))
    edges.extend([(exact.start, pixels.start), (exact.end, pixels.end)])
  }

  edges
}

pub fn Sketch.arrangement(self, snapped: Snapped, dimension: Dimension) -> Arrangement {
  Map.of_pairs(@edges(snapped, dimension))
}

pub fn Sketch.snap(self) -> Snapped {
  var layout = Layout(rect(@parts[0], 0, 0)), sides = List<Stroke>()
  for at, part in @parts {
    parent = @parts[part.parent]
    if @borders.get(at) is some(thickness) {
      border = layout.add_border(ItemId(part.parent), Fraction(thickness, 12))
      expect [border.top, border.right, border.bottom, border.left].map(side => Int(side))
        == [at, at + 1, at + 2, at + 3]

      sides = border_strokes(at)
    } else if at > 0 and not sides.any(side => Int(side.item) == at) {
      _ = layout.add(ItemId(part.parent), rect(part, parent.across.start, parent.down.start))
    }

    // Each part is marked before it's given a border, which mustn't inherit the mark.
    for stroke in @strokes {
      if Int(stroke.item) == at and not sides.has(stroke) {
        layout.mark_stroke(stroke.item, stroke.thickness)
      }
    }

    for frame in @frames.filter(frame => frame.part == at) {
      if frame.is_sheet {
        layout.mark_sheet(ItemId(at), frame.dimension)
      } else {
        layout.mark_panel(ItemId(at), frame.dimension)
      }
    }
  }

  for request in @requests {
    items = request.parts.map(part => ItemId(part))
    _ = if request.is_square {
      layout.request_square(items[0])
    } else {
      layout.request_equal(items, request.dimension)
    }
  }

  layout.snap(Fraction(@scale, 4), @max_shift)
}

fn rect(part: Part, left: Int, top: Int) -> Rect {
  Rect(part.across.start - left, part.down.start - top, part.across.size(), part.down.size(), 12)
}

// Most parts have one of three sizes and start at another's edge, so that their marks interact.
pub fn random_sketch(edit rng: Rng, max_parts: Int, max_size: Int) -> Sketch {
  frame = Part {
    parent: 0,
    across: random_frame(edit rng, max_size),
    down: random_frame(edit rng, max_size),
  }

  sizes = [1 + rng.below(8), 1 + rng.below(24), 1 + rng.below(max_size / 2)]
  var parts: List<Part> = [frame]
  for _ in 0..rng.below(max_parts + 1) {
    across = random_interval(edit rng, parts.map(part => part.across), sizes)
    down = random_interval(edit rng, parts.map(part => part.down), sizes)
    parts.push(Part { parent: rng.below(parts.size), across, down })
  }

  Sketch { scale: 2 + rng.below(7), parts }
}

// Rows that are filled by a few kinds of parts, with a request for each kind and for some pairs.
// There's nothing to spare, so the requests get in each other's way.
pub fn random_rows(edit rng: Rng) -> Sketch {
  sizes = List.filled_by(1 + rng.below(3), _ => 24 + rng.below(150))
  width = sizes.sum() * 3 + 60 + rng.below(400)
  down = Interval { start: 0, end: 12 }
  var parts: List<Part> = [Part { parent: 0, across: Interval { start: 0, end: width }, down }]
  var kinds = List.filled(sizes.size, List<Int>())
  for _ in 0..1 + rng.below(3) {
    // The row's own kind shares out what the common ones leave.
    var row = List<(Int, Int)>()
    for kind, size in sizes { row.grow_by(rng.below(4), (kind, size)) }
    (left, count) = (width - row.sum(((_, size)) => size), 2 + rng.below(3))
    for at in 0..count { row.push((kinds.size, (left + at) / count)) }
    kinds.push([])
    rng.shuffle(edit row)

    var start = 0
    for (kind, size) in row {
      kinds[kind].push(parts.size)
      parts.push(Part { parent: 0, across: Interval { start, end: start + size }, down })
      start += size
    }
  }

  var requests = List<Request>()
  for alike in kinds {
    pair = Request { parts: copy alike.first_items(2), dimension: :width }
    if rng.below(4) == 0 { requests.push(pair) }
    requests.push(Request { parts: alike, dimension: :width })
  }

  if rng.below(2) == 0 { rng.shuffle(edit requests) }
  Sketch { scale: 2 + rng.below(7), parts, requests, max_shift: Size.of(rng.below(8) - 4) }
}

// Lines of a few thicknesses that nearly fill the root, including hairlines that have to grow.
pub fn random_stripes(edit rng: Rng) -> Sketch {
  sizes = [1 + rng.below(4)] + List.filled_by(3, _ => 12 + rng.below(48))
  down = Interval { start: 0, end: 12 }
  var parts: List<Part> = [Part { parent: 0, across: down, down }], end = 0
  var strokes = List<Stroke>()
  for _ in 0..2 + rng.below(10) {
    size = sizes[rng.below(sizes.size)]
    strokes.push(Stroke { item: ItemId(parts.size), thickness: :width })
    parts.push(Part { parent: 0, across: Interval { start: end, end: end + size }, down })
    end += size + rng.below(3)
  }

  parts[0].across.end = end
  Sketch { scale: 2 + rng.below(7), parts, strokes, max_shift: Size.of(rng.below(12) - 8) }
}

// Parts of gradually growing sizes, with plenty of room between them, and some with a child that
// fills them. Each request names two or three that are close in size, so the requests form chains.
pub fn random_ladder(edit rng: Rng) -> Sketch {
  down = Interval { start: 0, end: 12 }
  var parts: List<Part> = [Part { parent: 0, across: down, down }], end = 0, size = rng.below(120)
  for _ in 0..3 + rng.below(10) {
    across = Interval { start: end, end: end + size }
    parts.push(Part { parent: 0, across, down })
    if rng.below(4) == 0 { parts.push(Part { parent: parts.size - 1, across, down }) }
    end += size + 240 + rng.below(24)
    size += rng.below(13)
  }

  parts[0].across.end = end
  requests = List.filled_by(rng.below(2 * parts.size), _ => {
    first = 1 + rng.below(parts.size - 3)
    Request {
      parts: List.filled_by(2 + rng.below(2), _ => first + rng.below(3)),
      dimension: :width,
    }
  })

  Sketch { scale: 2 + rng.below(7), parts, requests }
}

pub fn Sketch.mark_random_strokes(edit self, edit rng: Rng) {
  for part in 0..@parts.size {
    for thickness in Dimension.all {
      if rng.below(if part == 0 { 20 } else { 3 }) > 0 { continue }
      @strokes.push(Stroke { item: ItemId(part), thickness })
    }
  }
}

// The border may be on another's side, have no thickness, or be thicker than its part.
pub fn Sketch.add_random_border(edit self, edit rng: Rng) {
  parent = rng.below(@parts.size)
  Part { across, down, .. } = @parts[parent]
  thickness = [3, 6, 12, rng.below(30)][rng.below(4)]
  @borders[@parts.size] = thickness
  @strokes.extend(border_strokes(@parts.size))
  @parts.extend([
    Part { parent, across, down: Interval { start: down.start, end: down.start + thickness } },
    Part { parent, across: Interval { start: across.end - thickness, end: across.end }, down },
    Part { parent, across, down: Interval { start: down.end - thickness, end: down.end } },
    Part { parent, across: Interval { start: across.start, end: across.start + thickness }, down },
  ])
}

fn border_strokes(first: Int) -> List<Stroke> {
  List.filled_by(4, side => Stroke {
    item: ItemId(first + side),
    thickness: if side % 2 == 0 { :height } else { :width },
  })
}

// Picks most of the parts that are about as large as some part, and now and then one that isn't.
pub fn Sketch.add_random_request(edit self, edit rng: Rng) {
  dimension = Dimension.all[rng.below(2)]
  size = @exact(rng.below(@parts.size), dimension).size()
  var parts = List<Int>()
  for part in 0..@parts.size {
    is_close = (@exact(part, dimension).size() - size).abs() <= pixel / 4
    if rng.below(100) < (if is_close { 80 } else { 2 }) { parts.push(part) }
  }

  @requests.push(Request { parts, dimension })
}

// Makes a part about as high as it's wide, unless that would spoil a border, and asks for it to be
// square. The request goes anywhere among the others.
pub fn Sketch.add_random_square(edit self, edit rng: Rng) {
  at = rng.below(@parts.size)
  has_border = @borders.any((first, _) => first <= at < first + 4 or @parts[first].parent == at)
  if not has_border {
    edit part = @parts[at]
    part.down.end = part.down.start + max(part.across.size() + rng.below(17) - 8, 0)
  }

  @requests.insert(rng.below(@requests.size + 1), square(at))
}

fn random_frame(edit rng: Rng, max_size: Int) -> Interval {
  start = rng.below(24) - 12
  Interval { start, end: start + rng.below(max_size + 1) }
}

pub fn random_interval(edit rng: Rng, others: [Interval], sizes: [Int]) -> Interval {
  size = if rng.below(5) == 0 { rng.below(sizes[2] + 1) } else { sizes[rng.below(3)] }
  frame = others[0]
  other = others[rng.below(others.size)]
  start = match rng.below(6) {
    0 => other.start
    1 => other.end - size
    2 => other.end
    else => frame.start + rng.below(max(frame.size() - size, 0) + 1)
  }

  Interval { start, end: start + size }
}
