// Tries every arrangement of a small layout's edges.
import ../helpers/sketch {
  Arrangement, Interval, distinct_edges, nearest, pixel, size_in, with_gaps,
}

// Every way to put the edges in order, with the root's on their nearest pixels.
pub fn arrangements(parts: [Interval]) -> List<Arrangement> {
  frame = parts[0]
  var found: List<Arrangement> = [Map()]
  for edge in distinct_edges(parts) {
    var longer = List<Arrangement>()
    for start in found {
      for at in nearest(frame.start)..=nearest(frame.end) {
        if (edge == frame.start or edge == frame.end) and at != nearest(edge) { continue }
        if start.any((_, earlier) => earlier > at) { continue }
        var next = start
        next[edge] = at
        longer.push(next)
      }
    }

    found = longer
  }

  found
}

// Whether every part, and every gap between neighboring edges, keeps half of its whole pixels.
pub fn crushes_nothing(way: Arrangement, parts: [Interval]) -> Bool {
  with_gaps(parts).all(interval => 2 * size_in(way, interval) >= interval.size() / pixel)
}

// This is for layouts with no strokes, where without a request every edge is on its nearest pixel.
pub fn hides_nothing(way: Arrangement, parts: [Interval]) -> Bool {
  parts.all(part => nearest(part.end) == nearest(part.start) or size_in(way, part) >= 1)
}
