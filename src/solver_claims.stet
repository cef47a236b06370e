// The terms that the solver's claims use, and the lemmas that prove them.
part of solver

// The edge that pushes through a link in this direction.
spec fn Link.tail(self, direction: Direction) -> Size {
  if direction == :forward { @from } else { @to }
}

// Each edge's list has exactly the links that it pushes through, oldest first.
spec fn is_index(lists: [List<Size>], links: [Link], direction: Direction) -> Bool {
  (every at, link in links {
    link.tail(direction) < lists.size and lists[link.tail(direction)].has(at)
  })
    and (every edge, list in lists {
      every at in list { at < links.size and links[at].tail(direction) == edge }
    })
    and every list in lists {
      every j in 0..list.size {
        every i in 0..j { list[i] < list[j] }
      }
    }
}

// The first links keep each edge at or after the one before it.
spec fn orders_edges(links: [Link], edge_count: Int) -> Bool {
  links.size >= edge_count - 1 and every at in 0..edge_count - 1 {
    links[at].from == at
      and links[at].to == at + 1
      and links[at].length == 0
      and links[at].grant == 0
  }
}

spec fn Link.holds(self, pixels: [Int]) -> Bool {
  @from < pixels.size and @to < pixels.size and pixels[@to] - pixels[@from] >= @length
}

spec fn all_hold(links: [Link], pixels: [Int]) -> Bool {
  every link in links { link.holds(pixels) }
}

pub spec fn is_inside(windows: [Window], pixels: [Int]) -> Bool {
  pixels.size == windows.size
    and every edge, window in windows { window.low <= pixels[edge] <= window.high }
}

spec fn are_narrower(windows: [Window], others: [Window]) -> Bool {
  windows.size == others.size and every edge, window in windows {
    others[edge].low <= window.low and window.high <= others[edge].high
  }
}

// The pixels are in order, inside their windows, and meet every demand that was granted.
pub spec fn Solver.allows(self, pixels: [Int]) -> Bool {
  is_inside(@windows, pixels) and all_hold(@links, pixels)
}

pub spec fn Demand.is_met(self, pixels: [Int]) -> Bool {
  @span.start < pixels.size and @span.end < pixels.size and match @fit {
    :at_least => pixels[@span.end] - pixels[@span.start] >= @size
    :at_most => pixels[@span.end] - pixels[@span.start] <= @size
    :exactly => pixels[@span.end] - pixels[@span.start] == @size
  }
}

// The span is at least a pixel long.
pub spec fn Span.shows_in(self, pixels: [Int]) -> Bool {
  @start < pixels.size and @end < pixels.size and pixels[@end] - pixels[@start] >= 1
}

pub spec fn Span.size_in(self, pixels: [Int]) -> Int {
  if @start < pixels.size and @end < pixels.size { pixels[@end] - pixels[@start] } else { 0 }
}

pub spec fn meets_all(pixels: [Int], wanted: [Demand]) -> Bool {
  every demand in wanted { demand.is_met(pixels) }
}

// All that the earlier solver had granted is still granted.
pub spec fn Solver.builds_on(self, earlier: Solver) -> Bool {
  @windows == earlier.windows
    and earlier.links.is_prefix_of(@links)
    and @latest_grant >= earlier.latest_grant
}

// Undoing the latest grant would leave all that the earlier solver had granted.
pub spec fn Solver.undoes_to(self, earlier: Solver) -> Bool {
  @can_undo() and earlier.links.is_prefix_of(@checkpoint.links)
}

pub proof fn Solver.keeps_order(self) {
  claim @pixels.is_sorted()

  prove every edge in 1..@pixels.size { @pixels[edge - 1] <= @pixels[edge] } by {
    prove @links[edge - 1].holds(@pixels)
  }
}

// The link's head moves far enough to make room for its tail. Distances are in subpixels.
spec fn Solver.makes_room_through(
  self,
  link: Link,
  distances: [Int],
  direction: Direction,
) -> Bool {
  slack = @pixels[link.to] - @pixels[link.from] - link.length
  distances[link.head(direction)] >= distances[link.tail(direction)] - slack * per_pixel
}

spec fn is_waiting(moves: [Move], edge: Size, distance: Int) -> Bool {
  any move in moves { move.edge == edge and move.distance >= distance }
}

// The current solution is at or beyond each position, which is in subpixels.
spec fn Solver.is_beyond(self, positions: [Int], direction: Direction) -> Bool {
  positions.size == @pixels.size and every edge, position in positions {
    direction.sign * (position - @pixels[edge] * per_pixel) <= 0
  }
}

pub spec fn have_safe_bounds(windows: [Window]) -> Bool {
  every window in windows {
    -4 * max_pixel <= window.low and window.high <= 4 * max_pixel
  }
}

// How things stood before the latest grant.
spec data Checkpoint { pixels: List<Int>, links: List<Link> }

// Putting the moved edges back would give the earlier pixels.
spec fn restores(moved: [(Size, Int)], pixels: [Int], earlier: [Int]) -> Bool {
  pixels.size == earlier.size
    and (every entry in moved { entry.0 < earlier.size and entry.1 == earlier[entry.0] })
    and every edge, pixel in pixels { pixel == earlier[edge] or lists_edge(moved, edge) }
}

spec fn lists_edge(entries: [(Size, Int)], edge: Int) -> Bool {
  any entry in entries { entry.0 == edge }
}

// The links are the earlier ones, followed by all of one grant's.
spec fn adds_only(links: [Link], earlier: [Link], grant: Grant) -> Bool {
  earlier.is_prefix_of(links)
    and every at, link in links { (link.grant == grant) == (at >= earlier.size) }
}

pub spec fn Solver.can_undo(self) -> Bool {
  @latest_grant > 0
    and is_inside(@windows, @checkpoint.pixels)
    and all_hold(@checkpoint.links, @checkpoint.pixels)
    and adds_only(@links, @checkpoint.links, @latest_grant)
    and restores(@moved, @pixels, @checkpoint.pixels)
    and every edge, marks in @marks { (marks.grant == @latest_grant) == lists_edge(@moved, edge) }
}

// How far a push moves an edge, once the tightest window has cut it short.
spec fn Push.shift(self, edge: Int) -> Int {
  if 0 <= edge < @distances.size { max(@distances[edge] - @shortfall.excess, 0) } else { 0 }
}

// The moves list each edge that has a distance, once.
spec fn lists_distances(moves: [(Size, Int)], distances: [Int]) -> Bool {
  (every entry in moves {
    entry.0 < distances.size and entry.1 == distances[entry.0] and entry.1 > 0
  })
    and (every edge, distance in distances { distance == 0 or lists_edge(moves, edge) })
    and every j in 0..moves.size {
      every i in 0..j { moves[i].0 != moves[j].0 }
    }
}

spec fn Link.slack_in(self, pixels: [Int]) -> Int {
  if @from < pixels.size and @to < pixels.size { pixels[@to] - pixels[@from] - @length } else { 0 }
}

// The push keeps every edge in its window, and violates no link.
spec fn Solver.is_safe(self, push: Push) -> Bool {
  push.distances.size == @pixels.size
    and push.shortfall.excess >= 0
    and lists_distances(push.moves, push.distances)
    and (every edge, window in @windows {
      push.shift(edge) <= window.room(@pixels[edge], push.direction)
    })
    and every link in @links {
      push.shift(link.head(push.direction))
        >= push.shift(link.tail(push.direction)) - link.slack_in(@pixels)
    }
}

spec fn Window.room(self, pixel: Int, direction: Direction) -> Int {
  if direction == :forward { @high - pixel } else { pixel - @low }
}

// The edge has been, or will be, moved at least this far. A distance that's within the excess needs
// no move.
spec fn is_covered(push: Push, waiting: [Move], edge: Size, distance: Int) -> Bool {
  distance <= push.shortfall.excess
    or (edge < push.distances.size and distance <= push.distances[edge])
    or is_waiting(waiting, edge, distance)
}

// How far an edge would move in this direction, if the edges were put another way.
spec fn travel(pixels: [Int], way: [Int], edge: Size, direction: Direction) -> Int {
  if edge >= pixels.size or edge >= way.size { return 0 }
  if direction == :forward { way[edge] - pixels[edge] } else { pixels[edge] - way[edge] }
}

// Whenever a new link's head moves far enough to close its shortage, the links force this move.
spec fn is_forced(
  move: Move,
  links: [Link],
  pixels: [Int],
  link: Link,
  direction: Direction,
) -> Bool {
  every way: List<Int> {
    if way.size == pixels.size and all_hold(links, way) {
      travel(pixels, way, move.edge, direction) - move.distance
        >= travel(pixels, way, link.head(direction), direction) + link.slack_in(pixels)
    }
  }
}

// No arrangement has the edge more than this far in this direction.
spec fn Solver.stops(self, edge: Size, direction: Direction, distance: Int) -> Bool {
  every way: List<Int> {
    if @allows(way) { travel(@pixels, way, edge, direction) <= distance }
  }
}

spec fn Solver.rules_out(self, link: Link) -> Bool {
  every way: List<Int> { not (@allows(way) and link.holds(way)) }
}

// Wherever the links all hold, each edge is at least its trail's length from the trail's origin.
spec fn are_sound(trails: [Trail], links: [Link], direction: Direction) -> Bool {
  every way: List<Int> {
    if way.size == trails.size and all_hold(links, way) {
      every edge, trail in trails {
        trail.origin < way.size and direction.sign * (way[edge] - way[trail.origin]) >= trail.length
      }
    }
  }
}
