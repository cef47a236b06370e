// Makes room for one new link. No other link is violated, so Dijkstra's algorithm finds how far
// each edge in the way has to move.
part of solver

// An edge that has to move, and the chain of links that passes the push on to it.
type Move { edge: Size, distance: Int, chain: Chain = Chain {} }

fn is_further(a: Move, b: Move) -> Bool { a.distance > b.distance }

// The moves that a search has yet to make. Most links in a push have no slack, so their moves are
// as far as the current one, and skip the heap.
type Frontier { current: Int, touching: Deque<Move> = Deque(), pending: Heap<Move> = Heap() }
  claim every move in @touching.items() { move.distance == @current }
  claim every move in @pending.items() { move.distance <= @current }
  claim is_heap(@pending.items(), is_further)

spec fn Frontier.moves(self) -> [Move] { @touching.items() + @pending.items() }

fn Frontier.add(edit self, move: Move) {
  proved require move.distance <= @current
  claim every other: Move {
    @moves().has(other) == (other == move or (old self).moves().has(other))
  }

  if move.distance == @current {
    @touching.push_back(move)
  } else {
    @pending.push(move, is_further)
  }
}

fn Frontier.take_furthest(edit self) -> Move? {
  claim @current <= old @current
  claim if result is some(move) {
    move.distance == @current and every other: Move {
      (old self).moves().has(other) == (other == move or @moves().has(other))
    }
  } else {
    (old self).moves().is_empty()
  }

  move = try (@touching.pop_front() else @pending.pop(is_further))
  @current = move.distance
  move
}

// How far each edge would move, and by how much the tightest window would cut all of those short.
type Push {
  direction: Direction,
  moves: List<(Size, Int)>,
  shortfall: Conflict,

  // The same moves by edge, with 0 for an edge that stays.
  distances: ProofOnly<List<Int>>,
}

// A search ends in a cycle if the push comes around to the link's other edge.
type Search = found(Push) | cycle(Conflict) | over_budget

// A search may take in this many edges before the other direction has a turn.
const first_budget = 16

// Opens the link up in one direction, and makes up what's still missing in the other.
fn Solver.add_link(edit self, link: Link, preferred: Direction) -> Conflict? {
  proved require @can_undo() and link.grant == @latest_grant
  claim @can_undo()
  claim if result is none {
    @links == old @links + [link]
  } else {
    @links == old @links and @rules_out(link)
  }

  var chain = @extended(Chain {}, link), direction = preferred, budget = first_budget
  var has_pushed = false
  while @slack(link) < 0 {
    invariant if has_pushed and link.slack_in(@pixels) < 0 {
      @stops(link.tail(direction), direction.opposite(), 0)
    }

    match @search(link, direction, if has_pushed { Int.max_value() } else { budget }) {
      // One side is often a long rigid run, so the two take turns until the cheaper one is done.
      :over_budget => budget *= 2
      :cycle(conflict) => return conflict
      :found(push) => {
        @apply(push)
        chain = chain.joined(push.shortfall.chain)
        if has_pushed and @slack(link) < 0 { return Conflict { excess: -@slack(link), chain } }
        has_pushed = true
      }
    }

    direction = direction.opposite()
  }

  @record(link)
  none
}

// The budget is a number of edges.
fn Solver.search(edit self, link: Link, direction: Direction, budget: Int) -> Search {
  proved require link.slack_in(@pixels) < 0
  claim every edge, marks in @marks { marks.grant == (old @marks)[edge].grant }
  claim if result is :found(push) { push.direction == direction and @is_safe(push) }

  // The link's head goes as far as it can, and its tail stays.
  claim if result is :found(push) {
    push.shift(link.tail(direction)) == 0
      and (push.shift(link.head(direction)) >= -link.slack_in(@pixels)
        or @stops(link.head(direction), direction, push.shift(link.head(direction))))
  }

  claim if result is :cycle(_) { @rules_out(link) }
  claim if result is :over_budget { budget < Int.max_value() }

  @search_count += 1
  var push = Push {
    direction,
    moves: [],
    shortfall: Conflict { excess: 0, chain: Chain {} },
    distances: proof_only(@pixels.map(_ => 0)),
  }

  var frontier = Frontier { current: -@slack(link) }
  frontier.add(Move { edge: link.head(direction), distance: -@slack(link) })
  while frontier.take_furthest() is some(move) {
    invariant push.direction == direction and push.shortfall.excess >= 0
    invariant @marks.size == @pixels.size and push.distances.size == @pixels.size
    invariant lists_distances(push.moves, push.distances)

    // Edges are reached furthest first, so one that's reached again has already moved enough.
    invariant every edge, marks in @marks {
      marks.grant == (old @marks)[edge].grant
        and marks.search <= @search_count
        and if marks.search == @search_count {
          push.distances[edge] >= max(frontier.current, 1)
        } else {
          push.distances[edge] == 0
        }
    }

    // No edge leaves its window, and each move has been passed on or is waiting to be.
    invariant every edge, window in @windows {
      push.shift(edge) <= window.room(@pixels[edge], direction)
    }

    invariant every other in @links {
      is_covered(
        push,
        frontier.moves(),
        other.head(direction),
        push.distances[other.tail(direction)] - other.slack_in(@pixels),
      )
    }

    invariant push.shift(link.tail(direction)) == 0
    invariant is_covered(push, frontier.moves(), link.head(direction), -link.slack_in(@pixels))

    // No move is needless, so a window that stops one stops the link's head too.
    invariant push.shortfall.excess == 0
      or @stops(link.head(direction), direction, -link.slack_in(@pixels) - push.shortfall.excess)
    invariant every next in frontier.moves() { is_forced(next, @links, @pixels, link, direction) }

    if move.distance <= push.shortfall.excess { break }
    if move.edge == link.head(direction.opposite()) {
      return :cycle(Conflict { excess: move.distance, chain: @extended(move.chain, link) })
    }

    if @marks[move.edge].search == @search_count { continue }
    if push.moves.size == budget { return :over_budget }
    @marks[move.edge].search = @search_count
    @edges_searched += 1
    push.moves.push((move.edge, move.distance))
    push.distances = proof_only(push.distances.with_item_at(move.edge, move.distance))
    excess = move.distance - @room(move.edge, direction)
    if excess > push.shortfall.excess { push.shortfall = Conflict { excess, chain: move.chain } }
    @pass_on(edit frontier, move, direction, push.shortfall.excess)
  }

  :found(push)
}

// Adds the moves that one move forces on its neighbors, apart from those that are within the
// excess.
fn Solver.pass_on(self, edit frontier: Frontier, move: Move, direction: Direction, excess: Int) {
  proved require move.distance == frontier.current
  claim frontier.current == move.distance
  claim every other in (old frontier).moves() { frontier.moves().has(other) }
  claim every next in frontier.moves() {
    (old frontier).moves().has(next) or any link in @links {
      link.tail(direction) == move.edge
        and link.head(direction) == next.edge
        and next.distance == move.distance - link.slack_in(@pixels)
    }
  }

  claim every link in @links {
    link.tail(direction) != move.edge
      or move.distance - link.slack_in(@pixels) <= excess
      or is_waiting(frontier.moves(), link.head(direction), move.distance - link.slack_in(@pixels))
  }

  for at, index in @links_from(move.edge, direction) {
    invariant every done in @links_from(move.edge, direction)[..at] {
      move.distance - @links[done].slack_in(@pixels) <= excess
        or is_waiting(
          frontier.moves(),
          @links[done].head(direction),
          move.distance - @links[done].slack_in(@pixels),
        )
    }

    through = @links[index]
    distance = move.distance - @slack(through)
    if distance <= excess { continue }
    frontier.add(Move {
      edge: through.head(direction),
      distance,
      chain: @extended(move.chain, through),
    })
  }
}

fn Solver.apply(edit self, push: Push) {
  proved require @can_undo() and @is_safe(push)
  claim @can_undo()
  claim every edge, pixel in old @pixels {
    @pixels[edge] == pixel + push.direction.sign * push.shift(edge)
  }

  for at, (edge, distance) in push.moves {
    invariant every other, pixel in old @pixels {
      @pixels[other]
        == pixel
          + if lists_edge(push.moves[..at], other) {
            push.direction.sign * push.shift(other)
          } else {
            0
          }
    }

    if distance <= push.shortfall.excess { continue }
    if @marks[edge].grant != @latest_grant {
      @marks[edge].grant = @latest_grant
      @moved.push((edge, @pixels[edge]))
    }

    @pixels[edge] += push.direction.sign * (distance - push.shortfall.excess)
  }
}

fn Solver.extended(self, chain: Chain, link: Link) -> Chain {
  is_new = link.grant == @latest_grant
  chain.joined(if is_new { Chain { growth: link.growth } } else { Chain { blocker: link.grant } })
}

fn Chain.joined(self, other: Chain) -> Chain {
  Chain { growth: @growth + other.growth, blocker: max(@blocker, other.blocker) }
}
