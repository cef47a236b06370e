// Picks the solution that's close to where the edges would like to be.
part of solver

// Moves the edges close to their targets, which are in subpixels, so that the largest error is
// within half a pixel of the best possible. Targets whose nearest pixels meet the demands get
// those.
// The held edges stay where they are.
//
// This goes halfway between the first solution after the targets and the last one before them,
// which splits each error evenly and keeps a stroke on its center. Solutions stay solutions when
// they're averaged, clamped between two others, or rounded, since every link's length is whole.
pub fn Solver.settle(edit self, targets: [Int], held: [Size] = []) {
  require targets.size == @pixels.size

  var windows = copy @windows
  for edge in held {
    windows[edge] = Window { low: @pixels[edge], high: @pixels[edge] }
  }

  after = @closest_solution(targets, :forward)
  before = @closest_solution(targets, :backward)
  for edge, window in @tightened(windows) {
    halfway = (before[edge] + after[edge]).floor_div(2)
    @pixels[edge] = subpixels.nearest(halfway).clamp(window.low, window.high)
  }
}

// Narrows each window to the pixels that its edge has in some solution.
fn Solver.tightened(self, windows: [Window]) -> List<Window> {
  earliest = @closest_solution(windows.map(window => window.low * per_pixel), :forward)
  latest = @closest_solution(windows.map(window => window.high * per_pixel), :backward)
  List.filled_by(windows.size, edge => Window {
    low: subpixels.floor(earliest[edge]),
    high: subpixels.floor(latest[edge]),
  })
}

// Moves positions in one direction, as little as the links allow. It works in subpixels, and
// ignores the windows.
fn Solver.closest_solution(self, positions: [Int], direction: Direction) -> List<Int> {
  // These are measured from the current solution, where no link has negative slack.
  var distances = List.filled_by(positions.size, edge => {
    direction.sign * (positions[edge] - @pixels[edge] * per_pixel)
  })

  moves = List.filled_by(positions.size, edge => Move { edge, distance: distances[edge] })
  var pending = Heap.of(moves, is_further)
  while pending.pop(is_further) is some(move) {
    if move.distance < distances[move.edge] { continue }
    for index in @links_from(move.edge, direction) {
      edge = @links[index].head(direction)
      distance = move.distance - @slack(@links[index]) * per_pixel
      if distance > distances[edge] {
        distances[edge] = distance
        pending.push(Move { edge, distance }, is_further)
      }
    }
  }

  List.filled_by(positions.size, edge => {
    @pixels[edge] * per_pixel + direction.sign * distances[edge]
  })
}
