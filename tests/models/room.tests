// A slow, plain way to tell whether there's room, in layouts too large to try every arrangement.
import pixelsnap { Dimension }

import ../helpers/sketch {
  Arrangement, Interval, Sketch, distinct_edges, is_near, nearest, pixel, size_in,
}

// The sizes that an interval may have, in pixels.
pub data Limit { interval: Interval, low: Int, high: Int }

// No sketch comes near this many pixels.
pub const far = 1_000_000

pub fn exactly(interval: Interval, size: Int) -> Limit { Limit { interval, low: size, high: size } }

// Whether the edges can keep to the limits while they stay in order, the root's stay on their
// nearest pixels, and the rest stay within max_shift of theirs.
pub fn has_room(sketch: Sketch, dimension: Dimension, limits: [Limit]) -> Bool {
  edges = distinct_edges(sketch.intervals(dimension))
  frame = sketch.exact(0, dimension)
  reaches = edges.map(edge => {
    if edge == frame.start or edge == frame.end { 0 } else { sketch.max_shift else far }
  })

  can_arrange(edges, edges.map(nearest), reaches, limits)
}

// Whether the edges can keep to the limits while they stay in order, and within reach of their
// places.
pub fn can_arrange(edges: [Int], places: [Int], reaches: [Int], limits: [Limit]) -> Bool {
  ends = limits.map(limit => {
    (
      edges.count(edge => edge < limit.interval.start),
      edges.count(edge => edge < limit.interval.end),
    )
  })

  // This is Bellman and Ford's algorithm. Each edge starts as early as it may, and only moves when
  // it has to. If they're still moving after a round for each, they're pushing in a circle.
  var pixels = List.filled_by(edges.size, at => places[at] - reaches[at])
  for _ in 0..=edges.size {
    before = copy pixels
    for at in 1..edges.size { pixels[at] = max(pixels[at], pixels[at - 1]) }
    for at, (start, end) in ends {
      pixels[end] = max(pixels[end], pixels[start] + limits[at].low)
      pixels[start] = max(pixels[start], pixels[end] - limits[at].high)
    }

    if pixels == before {
      return every at, place in places { pixels[at] <= place + reaches[at] }
    }
  }

  false
}

// The limits that keep the sides of squares within a pixel of their sizes, given the pixels that
// they have with no requests.
pub fn near_their_sizes(square_sides: [Interval], unasked: Arrangement) -> List<Limit> {
  square_sides.filter(side => is_near(size_in(unasked, side), side)).map(side => {
    Limit { interval: side, low: side.size().ceil_div(pixel) - 1, high: side.size() / pixel + 1 }
  })
}
