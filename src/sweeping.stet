// Makes room for many demands at once. When they're added one at a time, each row of a long list
// pushes the rows below it a little further, so the time grows with the square of their number. A
// sweep follows the links along the whole axis, and moves each edge most of its way in one step.
part of solver

// A list takes two or three rounds. Links that zigzag can take far more, so those are left to a
// chase or to the searches.
const max_rounds = 6

// The links that passed a push from the origin to an edge. They keep the two `length` apart, or
// more.
type Trail { origin: Size, length: Int = 0, chain: Chain = Chain {} }

// Where the edges meet some links, or why they can't.
type Verdict = solved(List<Int>) | refused(Conflict)

// Moves the edges to where they already meet the demands, or says why they can't. If it finds
// neither, it does nothing.
fn Solver.make_way(edit self, wanted: [Demand]) -> Conflict? {
  proved require @can_undo()
  claim @can_undo() and @links == old @links
  claim if result is not none {
    every way: List<Int> { not (@allows(way) and meets_all(way, wanted)) }
  }

  links = @links + wanted.flat_map(demand => demand.links(@latest_grant))
  var verdict = @sweep(links)
  if verdict is none and @may_chase { verdict = @chase(links) }
  match try verdict {
    :solved(pixels) => @move_to(pixels)
    :refused(conflict) => return conflict
  }

  none
}

// Like `add_link`, this pushes edges forward, and then back as far as their windows need. It
// returns none if it gives up.
fn Solver.sweep(self, links: [Link]) -> Verdict? {
  claim if result is some(:solved(pixels)) {
    is_inside(@windows, pixels) and all_hold(links, pixels)
  }

  claim if result is some(:refused(_)) {
    every way: List<Int> { not (is_inside(@windows, way) and all_hold(links, way)) }
  }

  var pixels = copy @pixels, route = there_and_back(links)
  for direction in Direction.all {
    var trails = List<Trail>(), rounds = 0
    while not are_met(links, pixels) {
      invariant are_sound(trails, links, direction) and (rounds == 0 or trails.size == pixels.size)

      if rounds == max_rounds { return none }

      // A cycle only shows in a trail that starts on it, so going forward, they start afresh in
      // each round. Going back, there are no cycles left, and a trail has to remember its window.
      if rounds == 0 or direction == :forward {
        trails = List.filled_by(pixels.size, edge => Trail { origin: edge })
      }

      for index in route {
        invariant are_sound(trails, links, direction) and trails.size == pixels.size

        link = links[index]
        slack = pixels[link.to] - pixels[link.from] - link.length
        if slack >= 0 { continue }
        Trail { origin, length, chain } = trails[link.head(direction.opposite())]
        edge = link.head(direction)
        pixels[edge] -= direction.sign * slack
        trails[edge] = Trail { origin, length: length + link.length, chain: @extended(chain, link) }
      }

      if @worst_conflict(trails, direction) is some(conflict) { return :refused(conflict) }
      rounds += 1
    }

    if @are_in_windows(pixels) { return :solved(pixels) }
    for edge, edit pixel in pixels { pixel = min(pixel, @windows[edge].high) }
    route.reverse()
  }

  none
}

fn are_met(links: [Link], pixels: [Int]) -> Bool {
  links.all(link => pixels[link.to] - pixels[link.from] >= link.length)
}

fn Solver.are_in_windows(self, pixels: [Int]) -> Bool {
  every edge, window in @windows { window.low <= pixels[edge] <= window.high }
}

// Finds the trail that most exceeds the distance that its ends can be apart. A lesser one may take
// a detour, and so blame a grant that isn't in the way.
fn Solver.worst_conflict(self, trails: [Trail], direction: Direction) -> Conflict? {
  claim if result is not none {
    any edge, trail in trails { trail.length > @reach(trail.origin, edge, direction) }
  }

  var worst = Conflict { excess: 0, chain: Chain {} }
  for edge, trail in trails {
    excess = trail.length - @reach(trail.origin, edge, direction)
    if excess > worst.excess { worst = Conflict { excess, chain: trail.chain } }
  }

  if worst.excess > 0 { worst } else { none }
}

// How far an edge can be from the origin, in this direction, going by their windows alone.
fn Solver.reach(self, origin: Size, edge: Size, direction: Direction) -> Int {
  if edge == origin { return 0 }
  match direction {
    :forward => @windows[edge].high - @windows[origin].low
    :backward => @windows[origin].high - @windows[edge].low
  }
}

// Returns the links' indexes in the order of their later edges, and then in the opposite order.
// Both ways, the links that push an edge come before those by which it pulls earlier edges.
fn there_and_back(links: [Link]) -> List<Size> {
  keys = links.map(link => if link.from < link.to { 2 * link.to } else { 2 * link.from + 1 })
  var there = List.filled_by(links.size, index => Size(index))
  there.sort_by_int(index => keys[index])
  var back = there.reversed()
  back.sort_by_int(index => -(keys[index] ^ 1))
  there + back
}

fn Solver.move_to(edit self, take pixels: List<Int>) {
  proved require @can_undo() and @allows(pixels)
  claim @can_undo()

  for edge, pixel in @pixels {
    if @marks[edge].grant != @latest_grant {
      @marks[edge].grant = @latest_grant
      @moved.push((edge, pixel))
    }
  }

  @pixels = pixels
}
