// Makes room for many demands whose links zigzag, as those of overlapping rows do. A sweep follows
// the links in one order, and needs a round for each turn that a push takes. A chase follows each
// push wherever it leads, and drops those that a later one overtakes.
//
// This is Bellman and Ford's algorithm, with Tarjan's subtree disassembly. What it finds is
// checked.
part of solver

// Which edges were last pushed by which. The edges are threaded in a ring, where each is followed
// by those that it pushed, directly or not. The ring has one more place, which stands for no edge.
type Pursuit {
  // The index of the link that last pushed each edge.
  causes: List<Size?>,

  // An edge that hasn't been pushed has a depth of 1. One that's out of the ring has 0.
  depths: List<Int>,
  next: List<Size>,
  previous: List<Size>,
}

fn Pursuit.new(count: Size) -> Pursuit {
  Pursuit {
    causes: List<Size?>.filled(count, none),
    depths: List.filled(count, 1) + [0],
    next: List.filled_by(count + 1, edge => Size((edge + 1) % (count + 1))),
    previous: List.filled_by(count + 1, edge => Size((edge + count) % (count + 1))),
  }
}

// Notes that the tail pushes the head. The edges that the head pushed before leave the ring, since
// they'll be pushed again. Returns false if the tail is among them, so that the push has come
// around.
fn Pursuit.note(edit self, tail: Size, head: Size, cause: Size) -> Bool {
  if head == tail { return false }
  if @depths[head] > 0 {
    var after = @next[head]
    while @depths[after] > @depths[head] {
      if after == tail { return false }
      @depths[after] = 0
      after = @next[after]
    }

    @join(@previous[head], after)
  }

  (@causes[head], @depths[head]) = (cause, @depths[tail] + 1)
  @join(head, @next[tail])
  @join(tail, head)
  true
}

fn Pursuit.join(edit self, first: Size, second: Size) {
  @next[first] = second
  @previous[second] = first
}

// Returns the indexes of the links that passed a push on to an edge, in order. They start where the
// push did, or at the origin if it came that way.
fn Pursuit.path_to(
  self,
  edge: Size,
  origin: Size?,
  links: [Link],
  direction: Direction,
) -> List<Size> {
  var path = List<Size>(), at = edge
  while at != origin and @causes[at] is some(cause) {
    path.push(cause)
    at = links[cause].head(direction.opposite())
  }

  path.reversed()
}

// Like `sweep`, this pushes edges forward, and then back as far as their windows need.
fn Solver.chase(self, links: [Link]) -> Verdict {
  claim if result is :solved(pixels) { is_inside(@windows, pixels) and all_hold(links, pixels) }
  claim if result is :refused(_) {
    every way: List<Int> { not (is_inside(@windows, way) and all_hold(links, way)) }
  }

  var pixels = copy @pixels
  for direction in Direction.all {
    if @pursue(edit pixels, links, direction) is some(path) {
      return :refused(
        @conflict_along(path.map(index => links[index]), direction)
          else panic("the path is too long")
      )
    }

    if @are_in_windows(pixels) and are_met(links, pixels) { return :solved(pixels) }
    for edge, edit pixel in pixels { pixel = min(pixel, @windows[edge].high) }
  }

  panic("edges that were pushed back into their windows meet the links")
}

// Moves edges in one direction until they meet the links. If they can't, it returns the indexes of
// some that go around in a circle, or that push an edge back out of its window.
fn Solver.pursue(self, edit pixels: List<Int>, links: [Link], direction: Direction) -> List<Size>? {
  claim pixels.size == old pixels.size

  (steps, firsts) = steps_by_tail(links, pixels.size, direction)
  var pursuit = Pursuit(pixels.size), waiting = Deque<Size>()
  var is_waiting = List.filled(pixels.size, true)
  for edge in 0..pixels.size {
    if direction == :forward { waiting.push_back(edge) } else { waiting.push_front(edge) }
  }

  while waiting.pop_front() is some(tail) {
    is_waiting[tail] = false
    if pursuit.depths[tail] == 0 { continue }
    for Step { head, length, index } in steps[firsts[tail]..firsts[tail + 1]] {
      slack = direction.sign * (pixels[head] - pixels[tail]) - length
      if slack >= 0 { continue }
      if not pursuit.note(tail, head, index) {
        return pursuit.path_to(tail, head, links, direction) + [index]
      }

      pixels[head] -= direction.sign * slack
      if pixels[head] < @windows[head].low { return pursuit.path_to(head, none, links, direction) }
      if not replace(edit is_waiting[head], true) { waiting.push_back(head) }
    }
  }

  none
}

// What a chase needs of the link with this index. It reads each many times, so they're kept small.
type Step { head: Size, length: Int, index: Size }

// Returns the links in the order of the edges that push through them, and where each edge's begin.
fn steps_by_tail(links: [Link], count: Size, direction: Direction) -> (List<Step>, List<Int>) {
  var firsts = List.filled(count + 1, 0)
  for link in links { firsts[link.head(direction.opposite())] += 1 }
  for edge in 0..count { firsts[edge + 1] += firsts[edge] }

  // Each edge's steps are filled in from their end, which leaves its count at their beginning.
  var steps = List.filled(links.size, Step { head: 0, length: 0, index: 0 })
  for index, link in reverse links {
    edit first = firsts[link.head(direction.opposite())]
    first -= 1
    steps[first] = Step { head: link.head(direction), length: link.length, index }
  }

  (steps, firsts)
}

// Returns a conflict if each link passes a push on to the next, and they need more room than their
// two ends can have.
fn Solver.conflict_along(self, path: [Link], direction: Direction) -> Conflict? {
  claim if result is not none {
    every way: List<Int> { not (is_inside(@windows, way) and all_hold(path, way)) }
  }

  origin = (try path.first()).head(direction.opposite())
  var edge = origin, length = 0, chain = Chain {}
  for link in path {
    invariant every way: List<Int> {
      if all_hold(path, way) {
        origin < way.size
          and edge < way.size
          and direction.sign * (way[edge] - way[origin]) >= length
      }
    }

    if link.head(direction.opposite()) != edge { return none }
    (edge, length, chain) = (link.head(direction), length + link.length, @extended(chain, link))
  }

  excess = length - @reach(origin, edge, direction)
  if excess > 0 { Conflict { excess, chain } } else { none }
}
