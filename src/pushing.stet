// Makes room for one new link. No other link is violated, so Dijkstra's algorithm finds how far
// each edge in the way has to move.
part of solver

// An edge that has to move, and the chain of links that passes the push on to it.
type Move { edge: Size, distance: Int, chain: Chain = Chain {} }

fn is_further(a: Move, b: Move) -> Bool { a.distance > b.distance }

// How far each edge would move, and by how much the tightest window would cut all of those short.
type Push { direction: Direction, moves: List<(Size, Int)>, shortfall: Conflict }

// A search ends in a cycle if the push comes around to the link's other edge.
type Search = found(Push) | cycle(Conflict) | over_budget

// Opens the link up in one direction, and makes up what's still missing in the other.
fn Solver.add_link(edit self, link: Link, preferred: Direction) -> Conflict? {
  var chain = @extended(Chain {}, link), direction = preferred, budget = 16, has_pushed = false
  while @slack(link) < 0 {
    match @search(link, direction, if has_pushed { Int.max_value() } else { budget }) {
      // One side is often a long rigid run, so the two take turns until the cheaper one is done.
      :over_budget => budget *= 2
      :cycle(conflict) => return conflict
      :found(push) => {
        @apply(push)
        chain = chain.joined(push.shortfall.chain)
        if has_pushed and @slack(link) < 0 { return Conflict { excess: -@slack(link), chain } }
        has_pushed = true
      }
    }

    direction = direction.opposite()
  }

  @record(link)
  none
}

// The budget is a number of edges.
fn Solver.search(edit self, link: Link, direction: Direction, budget: Int) -> Search {
  @search_count += 1
  var push = Push { direction, moves: [], shortfall: Conflict { excess: 0, chain: Chain {} } }

  // Most links in a push have no slack. Their moves are as far as the current one, and skip the
  // heap.
  var touching = Deque<Move>(), pending = Heap<Move>()
  touching.push_back(Move { edge: link.head(direction), distance: -@slack(link) })
  while (touching.pop_front() else pending.pop(is_further)) is some(move) {
    if move.distance <= push.shortfall.excess { break }
    if move.edge == link.head(direction.opposite()) {
      return :cycle(Conflict { excess: move.distance, chain: @extended(move.chain, link) })
    }

    if @marks[move.edge].search == @search_count { continue }
    if push.moves.size == budget { return :over_budget }
    @marks[move.edge].search = @search_count
    @edges_searched += 1
    push.moves.push((move.edge, move.distance))
    excess = move.distance - @room(move.edge, direction)
    if excess > push.shortfall.excess { push.shortfall = Conflict { excess, chain: move.chain } }

    for index in @links_from(move.edge, direction) {
      through = @links[index]
      distance = move.distance - @slack(through)
      if distance <= push.shortfall.excess { continue }
      next = Move { edge: through.head(direction), distance, chain: @extended(move.chain, through) }
      if distance == move.distance {
        touching.push_back(next)
      } else {
        pending.push(next, is_further)
      }
    }
  }

  :found(push)
}

fn Solver.apply(edit self, push: Push) {
  for (edge, distance) in push.moves {
    if distance <= push.shortfall.excess { continue }
    if @marks[edge].grant != @latest_grant {
      @marks[edge].grant = @latest_grant
      @moved.push((edge, @pixels[edge]))
    }

    @pixels[edge] += push.direction.sign * (distance - push.shortfall.excess)
  }
}

fn Solver.extended(self, chain: Chain, link: Link) -> Chain {
  is_new = link.grant == @latest_grant
  chain.joined(if is_new { Chain { growth: link.growth } } else { Chain { blocker: link.grant } })
}

fn Chain.joined(self, other: Chain) -> Chain {
  Chain { growth: @growth + other.growth, blocker: max(@blocker, other.blocker) }
}
