// Picks the solution that's close to where the edges would like to be.
part of solver

// Moves the edges close to their targets, which are in subpixels, so that the largest error is
// within half a pixel of the best possible. Targets whose nearest pixels meet the demands get
// those.
// The held edges stay where they are.
//
// This goes halfway between the first solution after the targets and the last one before them,
// which splits each error evenly and keeps a stroke on its center. Solutions stay solutions when
// they're averaged, clamped between two others, or rounded, since every link's length is whole.
pub fn Solver.settle(edit self, targets: [Int], held: [Size] = []) {
  require targets.size == @pixels.size

  var windows = copy @windows
  for edge in held {
    invariant is_inside(windows, @pixels) and are_narrower(windows, @windows)

    windows[edge] = Window { low: @pixels[edge], high: @pixels[edge] }
  }

  tight = @tightened(windows)

  // A target that's out of reach would push right through a held edge, and move what's beyond it.
  aims = List.filled_by(tight.size, edge => {
    Window { low, high } = tight[edge]
    if held.is_empty() {
      targets[edge]
    } else {
      targets[edge].clamp(low * per_pixel, high * per_pixel)
    }
  })

  after = @closest_solution(aims, :forward)
  before = @closest_solution(aims, :backward)
  pixels = List.filled_by(tight.size, edge => halfway(before[edge], after[edge], tight[edge]))
  prove every link in @links { link.holds(pixels) }
  @pixels = pixels
}

// Returns how far the demands push some edges past their targets, if none of those may be before
// its own. Both are in subpixels. The other edges give way, and their own pushes mean nothing.
pub fn Solver.pushes(self, targets: [Int], edges: Set<Size>) -> List<Int> {
  require targets.size == @pixels.size

  earliest = List.filled_by(targets.size, edge => {
    if edges.has(edge) { targets[edge] } else { targets[edge] - max_pixel * per_pixel }
  })

  pushed = @closest_solution(earliest, :forward)
  List.filled_by(targets.size, edge => pushed[edge] - targets[edge])
}

fn halfway(before: Int, after: Int, window: Window) -> Int {
  proved require window.low <= window.high

  subpixels.nearest((before + after).floor_div(2)).clamp(window.low, window.high)
}

// Narrows each window to the pixels that its edge has in some solution.
fn Solver.tightened(self, windows: [Window]) -> List<Window> {
  proved require is_inside(windows, @pixels)
  claim are_narrower(result, windows) and is_inside(result, @pixels)
  claim every link in @links {
    result[link.to].low - result[link.from].low >= link.length
      and result[link.to].high - result[link.from].high >= link.length
  }

  earliest = @closest_solution(windows.map(window => window.low * per_pixel), :forward)
  latest = @closest_solution(windows.map(window => window.high * per_pixel), :backward)
  List.filled_by(windows.size, edge => Window {
    low: subpixels.floor(earliest[edge]),
    high: subpixels.floor(latest[edge]),
  })
}

// Moves positions in one direction, as little as the links allow. It works in subpixels, and
// ignores the windows.
fn Solver.closest_solution(self, positions: [Int], direction: Direction) -> List<Int> {
  proved require positions.size == @pixels.size
  claim result.size == positions.size
  claim every link in @links {
    result[link.to] - result[link.from] >= link.length * per_pixel
  }

  claim every edge, position in positions { direction.sign * (result[edge] - position) >= 0 }

  // The current solution is as far as any edge could need to go.
  claim if @is_beyond(positions, direction) { @is_beyond(result, direction) }

  // These are measured from the current solution, where no link has negative slack.
  var distances = List.filled_by(positions.size, edge => {
    direction.sign * (positions[edge] - @pixels[edge] * per_pixel)
  })

  spec starts = distances

  // Passing along the axis and back is much quicker than the heap, and leaves it little to do.
  @pass_along(edit distances, direction, direction)
  @pass_along(edit distances, direction, direction.opposite())
  @pass_along(edit distances, direction, direction)

  var pending = Heap<Move>()
  for edge, distance in distances {
    invariant every link in @links {
      link.tail(direction) >= edge
        or @makes_room_through(link, distances, direction)
        or is_waiting(pending.items(), link.tail(direction), distances[link.tail(direction)])
    }

    is_pushing = @links_from(edge, direction).any(index => {
      distance - @slack(@links[index]) * per_pixel > distances[@links[index].head(direction)]
    })

    if is_pushing { pending.push(Move { edge, distance }, is_further) }
  }

  while pending.pop(is_further) is some(move) {
    invariant distances.size == starts.size
      and every edge, start in starts { distances[edge] >= start }
    invariant if @is_beyond(positions, direction) {
      distances.all(distance => distance <= 0) and pending.items().all(next => next.distance <= 0)
    }

    invariant every link in @links {
      @makes_room_through(link, distances, direction)
        or is_waiting(pending.items(), link.tail(direction), distances[link.tail(direction)])
    }

    if move.distance < distances[move.edge] { continue }
    for at, index in @links_from(move.edge, direction) {
      invariant if @is_beyond(positions, direction) {
        distances.all(distance => distance <= 0) and pending.items().all(next => next.distance <= 0)
      }

      invariant every i, link in @links {
        @makes_room_through(link, distances, direction)
          or is_waiting(pending.items(), link.tail(direction), distances[link.tail(direction)])
          or (link.tail(direction) == move.edge
            and distances[move.edge] <= move.distance
            and not @links_from(move.edge, direction)[..at].has(i))
      }

      edge = @links[index].head(direction)
      distance = move.distance - @slack(@links[index]) * per_pixel
      if distance > distances[edge] {
        distances[edge] = distance
        pending.push(Move { edge, distance }, is_further)
      }
    }
  }

  List.filled_by(positions.size, edge => {
    @pixels[edge] * per_pixel + direction.sign * distances[edge]
  })
}

// Has each edge pass its move on to its neighbors, taking the edges in the order of the heading.
fn Solver.pass_along(self, edit distances: List<Int>, direction: Direction, heading: Direction) {
  proved require distances.size == @pixels.size
  claim distances.size == old distances.size
    and every edge, start in old distances { distances[edge] >= start }
  claim if (old distances).all(distance => distance <= 0) {
    distances.all(distance => distance <= 0)
  }

  for step in 0..distances.size {
    edge = if heading == :forward { step } else { distances.size - 1 - step }
    for index in @links_from(edge, direction) {
      head = @links[index].head(direction)
      distances[head] = max(distances[head], distances[edge] - @slack(@links[index]) * per_pixel)
    }
  }
}
