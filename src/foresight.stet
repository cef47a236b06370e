// Refuses demands without a search. A search takes in every edge that a demand would push, which
// may be most of the axis, so the time for thousands of refusals would grow with their square. But
// most are plain from the edges nearby, and from what stopped those before.
part of solver

// This many edges can always be looked at, before a demand is left to the search.
const glance = 32

// An edge can't go past this pixel. The blocker is the latest grant among those that stop it.
type Stop { pixel: Int, blocker: Grant }

type Heading { edge: Size, direction: Direction }

// What's been learned about one axis.
type Foresight {
  stops: Map<Heading, Stop> = Map(),

  // Their blockers, with the latest on top. Some may be of stops that have been replaced.
  blockers: Heap<(Grant, Heading)> = Heap(),

  // How many more edges may be looked at for stops. It's earned by the searches of refusals, so
  // looking never costs much more than it might save.
  credit: Int = 0,
}

fn is_later(a: (Grant, Heading), b: (Grant, Heading)) -> Bool { a.0 > b.0 }

// Forgets all that may depend on a grant.
fn Solver.forget(edit self, revoked: Grant) {
  if @probe.blocks is some(blocks) and revoked <= blocks.as_of { @probe.blocks = none }
  while @foresight.blockers.peek() is some((blocker, heading)) and blocker >= revoked {
    _ = @foresight.stops.swap_remove(heading)
    _ = @foresight.blockers.pop(is_later)
  }
}

// Says why one of the demands can't be met, if that's plain. Otherwise they may or may not be.
pub fn Solver.foresee(edit self, wanted: [Demand]) -> Conflict? {
  // A long list of demands has a sweep.
  if @is_small() or wanted.size > few_demands { return none }
  @find_conflict(wanted)
}

// Like `grant`, but after a refusal it looks again for what stopped the demands, so that the next
// such refusal can be foreseen.
pub fn Solver.grant_and_learn(edit self, wanted: [Demand]) -> Conflict? {
  before = @edges_searched
  conflict = try @grant(wanted)
  @foresight.credit += @edges_searched - before
  _ = @foresee(wanted)
  conflict
}

fn Solver.find_conflict(edit self, wanted: [Demand]) -> Conflict? {
  for link in wanted.flat_map(demand => demand.links(@latest_grant)) {
    shortage = -@slack(link)
    if shortage <= 0 { continue }
    if @find_cycle(link) is some(conflict) { return conflict }

    high = @find_stop(Heading { edge: link.to, direction: :forward }, shortage)
    low = @find_stop(Heading { edge: link.from, direction: :backward }, shortage)
    excess = link.length - (high.pixel - low.pixel)
    if excess > 0 {
      blocker = max(low.blocker, high.blocker)
      return Conflict { excess, chain: Chain { growth: link.growth, blocker } }
    }
  }

  none
}

fn Solver.known_stop(self, heading: Heading) -> Stop {
  Window { low, high } = @windows[heading.edge]
  @foresight.stops.get(heading)
    else Stop { pixel: if heading.direction == :forward { high } else { low }, blocker: 0 }
}

// An edge that's pushed once the first has moved by `slack`, and the index of the link that does
// it.
type Visit { edge: Size, slack: Int, through: Size? }

fn is_tighter(a: Visit, b: Visit) -> Bool { a.slack < b.slack }

// Looks among the edges that this one would push for one that stops it short of the distance, and
// notes that for each edge on the way. Returns the nearest stop that's then known.
fn Solver.find_stop(edit self, heading: Heading, distance: Int) -> Stop {
  direction = heading.direction
  var reach = distance, stopper: Size? = none, causes = Map<Size, Size?>()
  var waiting = Deque<Visit>(), pending = Heap<Visit>()
  waiting.push_back(Visit { edge: heading.edge, slack: 0, through: none })
  while (waiting.pop_front() else pending.pop(is_tighter)) is some(visit) {
    if visit.slack >= reach or causes.size == glance + @foresight.credit { break }
    if causes.has(visit.edge) { continue }
    causes[visit.edge] = visit.through
    stop = @known_stop(Heading { edge: visit.edge, direction })
    room = direction.sign * (stop.pixel - @pixels[visit.edge])
    if visit.slack + room < reach { (reach, stopper) = (visit.slack + room, visit.edge) }
    if visit.slack >= reach { break }

    for index in @links_from(visit.edge, direction) {
      link = @links[index]
      next = Visit { edge: link.head(direction), slack: visit.slack + @slack(link), through: index }

      if next.slack == visit.slack {
        waiting.push_back(next)
      } else if next.slack < reach {
        pending.push(next, is_tighter)
      }
    }
  }

  @foresight.credit -= max(causes.size - glance, 0)
  while stopper is some(edge) and causes[edge] is some(index) {
    (link, beyond) = (@links[index], @known_stop(Heading { edge, direction }))
    behind = Heading { edge: link.head(direction.opposite()), direction }
    blocker = max(beyond.blocker, link.grant)
    @foresight.stops[behind] = Stop { pixel: beyond.pixel - direction.sign * link.length, blocker }
    @foresight.blockers.push((blocker, behind), is_later)
    stopper = behind.edge
  }

  @known_stop(heading)
}
