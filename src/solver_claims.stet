// The terms that the solver's claims use, and the lemmas that prove them.
part of solver

// The edge that pushes through a link in this direction.
spec fn Link.tail(self, direction: Direction) -> Size {
  if direction == :forward { @from } else { @to }
}

// Each edge's list has exactly the links that it pushes through, oldest first.
spec fn is_index(lists: [List<Size>], links: [Link], direction: Direction) -> Bool {
  (every at, link in links {
    link.tail(direction) < lists.size and lists[link.tail(direction)].has(at)
  })
    and (every edge, list in lists {
      every at in list { at < links.size and links[at].tail(direction) == edge }
    })
    and every list in lists {
      every j in 0..list.size {
        every i in 0..j { list[i] < list[j] }
      }
    }
}

// The first links keep each edge at or after the one before it.
spec fn orders_edges(links: [Link], edge_count: Int) -> Bool {
  links.size >= edge_count - 1 and every at in 0..edge_count - 1 {
    links[at].from == at
      and links[at].to == at + 1
      and links[at].length == 0
      and links[at].grant == 0
  }
}

spec fn Link.holds(self, pixels: [Int]) -> Bool {
  @from < pixels.size and @to < pixels.size and pixels[@to] - pixels[@from] >= @length
}

spec fn all_hold(links: [Link], pixels: [Int]) -> Bool {
  every link in links { link.holds(pixels) }
}

pub spec fn is_inside(windows: [Window], pixels: [Int]) -> Bool {
  pixels.size == windows.size
    and every edge, window in windows { window.low <= pixels[edge] <= window.high }
}

spec fn are_narrower(windows: [Window], others: [Window]) -> Bool {
  windows.size == others.size and every edge, window in windows {
    others[edge].low <= window.low and window.high <= others[edge].high
  }
}

// The pixels are in order, inside their windows, and meet every demand that was granted.
pub spec fn Solver.allows(self, pixels: [Int]) -> Bool {
  is_inside(@windows, pixels) and all_hold(@links, pixels)
}

// The link's head moves far enough to make room for its tail. Distances are in subpixels.
spec fn Solver.passes_on(self, link: Link, distances: [Int], direction: Direction) -> Bool {
  slack = @pixels[link.to] - @pixels[link.from] - link.length
  distances[link.head(direction)] >= distances[link.tail(direction)] - slack * per_pixel
}

spec fn is_waiting(moves: [Move], distances: [Int], edge: Size) -> Bool {
  any move in moves { move.edge == edge and move.distance >= distances[edge] }
}

proof fn order_is_kept(links: [Link], pixels: [Int]) {
  require orders_edges(links, pixels.size) and all_hold(links, pixels)
  claim every edge in 1..pixels.size { pixels[edge - 1] <= pixels[edge] }

  prove every at in 0..pixels.size - 1 { pixels[at] <= pixels[at + 1] } by {
    prove links[at].from == at and links[at].to == at + 1 and links[at].length == 0
    prove links[at].holds(pixels)
  }

  prove every edge in 1..pixels.size { pixels[edge - 1] <= pixels[edge] } by {
    prove pixels[edge - 1] <= pixels[edge - 1 + 1]
  }
}
