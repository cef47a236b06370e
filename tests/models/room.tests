// A slow, plain way to tell whether there's room, in layouts too large to try every arrangement.
import pixelsnap { Snapped }

import ../helpers/sketch {
  Arrangement, Interval, Sketch, distinct_edges, is_near, pixel, place_of, size_in, width_of,
  with_gaps,
}
import ./groups { Group, groups_of, is_panel, strokes_in }
import ./links { left_alone }

// The sizes that an interval may have, in pixels.
pub data Limit { interval: Interval, low: Int, high: Int }

// No sketch comes near this many pixels.
pub const far = 1_000_000

pub fn exactly(interval: Interval, size: Int) -> Limit { Limit { interval, low: size, high: size } }

// Whether the group's edges can keep to the limits while they stay in order, the pinned ones stay
// in their places, and the rest stay within max_shift of theirs.
pub fn has_room(sketch: Sketch, snapped: Snapped, group: Group, limits: [Limit]) -> Bool {
  edges = distinct_edges(group.intervals(sketch))
  places = edges.map(edge => group.place(sketch, snapped, edge))
  reaches =
    edges.map(edge => if group.is_pinned(sketch, edge) { 0 } else { sketch.max_shift else far })
  can_arrange(edges, places, reaches, limits)
}

// Whether the edges can keep to the limits while they stay in order, and within reach of their
// places.
fn can_arrange(edges: [Int], places: [Int], reaches: [Int], limits: [Limit]) -> Bool {
  ends = limits.map(limit => {
    (
      edges.count(edge => edge < limit.interval.start),
      edges.count(edge => edge < limit.interval.end),
    )
  })

  // This is Bellman and Ford's algorithm. Each edge starts as early as it may, and only moves when
  // it has to. If they're still moving after a round for each, they're pushing in a circle.
  var pixels = List.filled_by(edges.size, at => places[at] - reaches[at])
  for _ in 0..=edges.size {
    before = copy pixels
    for at in 1..edges.size { pixels[at] = max(pixels[at], pixels[at - 1]) }
    for at, (start, end) in ends {
      pixels[end] = max(pixels[end], pixels[start] + limits[at].low)
      pixels[start] = max(pixels[start], pixels[end] - limits[at].high)
    }

    if pixels == before {
      return every at, place in places { pixels[at] <= place + reaches[at] }
    }
  }

  false
}

// What no request may take: half of every part and gap, the last pixel of a part that shows, the
// panels' sizes, the strokes' widths, and more than a pixel of a square's side.
pub fn reserved(sketch: Sketch, snapped: Snapped, unasked: Snapped, group: Group) -> List<Limit> {
  (before, intervals) = (Map.of_pairs(group.edges(sketch, unasked)), group.intervals(sketch))
  halves = with_gaps(intervals).map(interval => {
    whole = min(size_in(before, interval), interval.size() / pixel)
    Limit { interval, low: whole.ceil_div(2), high: far }
  })

  shown = intervals.filter(interval => size_in(before, interval) >= 1)
  panels = group.parts
    .filter(part => is_panel(sketch, part, group.dimension))
    .map(part => sketch.exact(part, group.dimension))
  halves
    + shown.map(interval => Limit { interval, low: 1, high: far })
    + panels.map(interval => exactly(interval, size_in(before, interval)))
    + near_their_sizes(square_sides(sketch, group), before)
    + strokes_in(sketch, group)
      .map(stroke => exactly(place_of(sketch, stroke), width_of(snapped, stroke)))
}

// Returns the group's sides of the squares that aren't left alone. The outer side of a split square
// never is.
fn square_sides(sketch: Sketch, group: Group) -> List<Interval> {
  var found = List<Interval>()
  for at, is_left_alone in left_alone(sketch) {
    request = sketch.requests[at]
    if not request.is_square or not group.parts.has(request.parts[0]) { continue }

    part = request.parts[0]
    is_outer = groups_of(sketch).any(other => other.frame > group.frame and other.parts.has(part))
    if is_outer or not is_left_alone { found.push(sketch.exact(part, group.dimension)) }
  }

  found
}

// The limits that keep intervals within a pixel of their sizes, if they are with no requests.
fn near_their_sizes(intervals: [Interval], unasked: Arrangement) -> List<Limit> {
  intervals.filter(side => is_near(size_in(unasked, side), side)).map(side => {
    Limit { interval: side, low: side.size().ceil_div(pixel) - 1, high: side.size() / pixel + 1 }
  })
}
