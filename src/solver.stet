// Decides whether demands on the distances between one axis's edges can all be met in whole pixels.
//
// The demands form a system of difference constraints. The solver keeps one solution at all times,
// and meets a new demand by pushing aside only the edges that are in its way. A search finds those
// (pushing.stet), and is enough to decide any grant. The rest are shortcuts for long lists. None of
// them changes whether demands are granted, but they can change where the edges are left and which
// grant a conflict blames, so a new threshold can change an answer.
//
// For one grant, they come in this order:
// 1. A preparation (preparing.stet) moves the edges to where many coming grants will fit. A caller
//    that grants in turn offers one before each, and it runs once searches have been costly.
// 2. Foresight (foresight.stet) refuses a few demands with no search, if the caller asks `foresee`.
//    It sends a probe (probing.stet) for a cycle, and then looks for what stops each edge.
// 3. `grant` searches for one demand after another.
// 4. If there are many, and their searches add up to the whole axis, a sweep (sweeping.stet) makes
//    way for the rest at once, or refuses them. The searches then go on.
// 5. If the sweep gives up, a chase (chasing.stet) does its job, once `allow_chasing` has been
//    called. A preparation uses chases too.
// 6. After a refusal, `grant_and_learn` has foresight note what stopped it.
//
// Neither a preparation nor foresight runs while the solver `is_small`. When the grants are made,
// `settle` (settling.stet) picks among the solutions that remain.
part preparing, foresight, probing, pushing, sweeping, chasing, settling, solver_claims

import graph { Graph }

import ./subpixels { max_pixel, per_pixel }

// Two edges, by their ranks.
pub data Span { start: Size, end: Size }

// The distance between the edges, given where each edge is.
pub fn Span.length(self, places: [Int]) -> Int { places[@end] - places[@start] }

pub type Fit = at_least | at_most | exactly
pub data Demand { span: Span, fit: Fit, size: Int }

// Makes one demand for each distinct span, from left to right.
pub fn demands(spans: [Span], fit: Fit, size: Int) -> List<Demand> {
  claim every demand: Demand {
    result.has(demand) == (spans.has(demand.span) and demand.fit == fit and demand.size == size)
  }

  Set.of(spans).keys().sorted_by(span => span.end).map(span => Demand { span, fit, size })
}

// The sizes that a span may have, in pixels, including both ends.
pub data Leeway { low: Int, high: Int }

pub fn Leeway.has(self, size: Int) -> Bool { @low <= size <= @high }

pub fn Leeway.demands(self, span: Span) -> List<Demand> {
  [Demand { span, fit: :at_least, size: @low }, Demand { span, fit: :at_most, size: @high }]
}

// The pixels that an edge may take, including both ends.
pub data Window { low: Int, high: Int }

// Each call of `grant` takes the next number. The edges' order counts as grant 0.
pub type Grant = Size

// Why some demands can't be met: a chain of links needs `excess` more pixels than it has.
pub data Conflict { excess: Int, chain: Chain }

pub data Chain {
  // How much longer the chain would be if each of the new demands' sizes were a pixel larger.
  growth: Int = 0,

  // The latest of the earlier grants that has a link in the chain.
  blocker: Grant = 0,
}

// Keeps `to` at least `length` after `from`. The length changes by `growth` with its demand's size.
type Link { from: Size, to: Size, length: Int, growth: Int, grant: Grant, is_exact: Bool = false }

table Direction | sign: Int {
  forward       | 1
  backward      | -1
}

pub type Solver {
  pub readonly pixels: List<Int>,
  windows: List<Window>,
  links: List<Link>,
  outgoing: List<List<Size>>,
  incoming: List<List<Size>>,

  pub readonly latest_grant: Grant = 0,
  may_chase: Bool = false,

  // Where the latest grant moved edges from, for `undo`.
  moved: List<(Size, Int)> = [],
  checkpoint: ProofOnly<Checkpoint>,
  marks: List<Marks>,
  search_count: Size = 0,
  edges_searched: Size = 0,

  // What the shortcuts have learned. Whatever takes back a grant has to `forget` it.
  foresight: Foresight = Foresight {},
  probe: Probe = Probe {},

  // How many edges had been searched when it was last time to prepare.
  prepared_at: Size = 0,
}
  // The pixels are always in order, inside their windows, and meet every demand that was granted.
  claim orders_edges(@links, @pixels.size)
  claim is_inside(@windows, @pixels) and all_hold(@links, @pixels)
  claim have_safe_bounds(@windows)

  // The rest is bookkeeping.
  claim @outgoing.size == @pixels.size and is_index(@outgoing, @links, :forward)
  claim @incoming.size == @pixels.size and is_index(@incoming, @links, :backward)
  claim every link in @links { link.grant <= @latest_grant }
  claim @marks.size == @pixels.size
  claim every marks in @marks {
    marks.search <= @search_count and marks.grant <= @latest_grant
  }

// The last search that reached an edge, and the last grant that moved it.
type Marks { search: Size = 0, grant: Grant = 0 }

pub fn Solver.new(take pixels: List<Int>, take windows: List<Window>) -> Solver {
  proved require pixels.is_sorted() and is_inside(windows, pixels) and have_safe_bounds(windows)
  claim every way: List<Int> {
    result.allows(way) == (way.is_sorted() and is_inside(old windows, way))
  }

  (count, last) = (pixels.size, pixels.size - 1)
  links = List.filled_by(max(last, 0), from => {
    Link { from, to: from + 1, length: 0, growth: 0, grant: 0 }
  })

  Solver {
    links,
    outgoing: List.filled_by(count, edge => if edge < last { [Size(edge)] } else { List<Size>() }),
    incoming: List.filled_by(count, edge => if edge > 0 { [Size(edge - 1)] } else { List<Size>() }),
    checkpoint: proof_only(Checkpoint { pixels, links: [] }),
    marks: List.filled(count, Marks {}),
    pixels,
    windows,
  }
}

// This many demands can't push the same edges often enough for a sweep to be worth its cost.
const few_demands = 100

// Following this many links takes too little time for a shortcut to be worth it.
const little_work = 1_000_000

// Whether it would have been quick even if every grant so far had searched every link.
fn Solver.is_small(self) -> Bool { @latest_grant <= little_work / (@links.size + 1) }

// Grants all of the demands and returns none, or changes nothing and says why not.
pub fn Solver.grant(edit self, wanted: [Demand]) -> Conflict? {
  claim @latest_grant == old @latest_grant + 1 and @builds_on(old self)
  claim result is not none or (@can_undo() and @checkpoint.links == old @links)

  // Demands are refused only if no arrangement meets them, and once granted, every one does.
  claim every way: List<Int> {
    ((old self).allows(way) and meets_all(way, wanted)) == (result is none and @allows(way))
  }

  @latest_grant += 1
  @moved.clear()
  @checkpoint = proof_only(Checkpoint { pixels: @pixels, links: @links })

  // Most pushes are short. If they add up to the whole axis, one sweep makes way for the rest.
  var may_sweep = wanted.size > few_demands
  sweep_at = @edges_searched + @pixels.size
  for at, demand in wanted {
    invariant every way: List<Int> {
      @allows(way) == ((old self).allows(way) and meets_all(way, wanted[..at]))
    }

    if may_sweep and @edges_searched > sweep_at {
      may_sweep = false
      if @make_way(wanted[at..]) is some(conflict) {
        @undo()
        return conflict
      }
    }

    if @add_demand(demand) is some(conflict) {
      @undo()
      return conflict
    }
  }

  none
}

// A chase never changes whether demands are granted, but may leave the edges elsewhere. What a
// nudge can give a stroke depends on that, so it's only for after the strokes are settled.
pub fn Solver.allow_chasing(edit self) { @may_chase = true }

// Numbers the next grants as if this had been the latest, unless that's already a later one.
pub fn Solver.skip_to(edit self, grant: Grant) { @latest_grant = max(@latest_grant, grant) }

// Tightening the windows costs about as much as searching every edge this many times.
const tightening_cost = 8

// Grants each demand that can be met with no edge moving more than a pixel. This is for demands
// that can't all be met, where the first of them would otherwise push everything else aside.
pub fn Solver.grant_by_nudging(edit self, wanted: [Demand]) {
  claim @builds_on(old self)

  windows = copy @windows
  for edge, edit window in @windows {
    window.low = max(window.low, @pixels[edge] - 1)
    window.high = min(window.high, @pixels[edge] + 1)
  }

  // In a packed stretch, every refusal would search all the way to its ends. So once searching has
  // cost about as much as tightening the windows does, they're tightened, and refuse at once.
  var tightened_at = @edges_searched
  for demand in wanted {
    invariant are_narrower(@windows, windows)

    _ = @grant([demand])
    if @edges_searched - tightened_at > tightening_cost * @pixels.size {
      @windows = @tightened(@windows)
      tightened_at = @edges_searched
    }
  }

  @windows = windows
}

// Takes back the grant that was just made, and puts the edges back.
pub fn Solver.undo(edit self) {
  proved require @can_undo()
  claim @pixels == @checkpoint.pixels and @links == @checkpoint.links

  @forget(@latest_grant)
  while @moved.pop() is some((edge, pixel)) {
    invariant restores(@moved, @pixels, @checkpoint.pixels)

    @pixels[edge] = pixel
  }

  while @links.last()?.grant == @latest_grant and @links.pop() is some(link) {
    invariant is_index(@outgoing, @links, :forward) and is_index(@incoming, @links, :backward)

    _ = @outgoing[link.from].pop()
    _ = @incoming[link.to].pop()
  }
}

// No two edges are this far apart, so a link of this length never binds.
const never_binding = -8 * max_pixel

// Takes back any grant, and leaves the edges where they are.
pub fn Solver.revoke(edit self, grant: Grant) {
  proved require grant > 0
  claim every earlier: Solver {
    if (old self).builds_on(earlier) and grant > earlier.latest_grant { @builds_on(earlier) }
  }

  @forget(grant)
  first = @links.partition_point(link => link.grant < grant)
  for edit link in @links[first..] {
    if link.grant != grant { break }
    link.length = never_binding
    link.is_exact = false
  }
}

pub fn Solver.meets(self, demand: Demand) -> Bool {
  size = demand.span.length(@pixels)
  match demand.fit {
    :at_least => size >= demand.size
    :at_most => size <= demand.size
    :exactly => size == demand.size
  }
}

// Returns the spans that have been granted an exact size.
pub fn Solver.fixed_spans(self) -> List<Span> {
  @links.filter(link => link.is_exact).map(link => Span { start: link.from, end: link.to })
}

fn Solver.add_demand(edit self, demand: Demand) -> Conflict? {
  proved require @can_undo()
  claim @can_undo()
  claim every way: List<Int> {
    ((old self).allows(way) and demand.is_met(way)) == (result is none and @allows(way))
  }

  // Either way it's best to move the span's end. Demands come from left to right, so there's
  // usually nothing rigid attached to it yet.
  (long_enough, short_enough) = demand.bounds(@latest_grant)
  match demand.fit {
    :at_least => @add_link(long_enough, :forward)
    :at_most => @add_link(short_enough, :backward)
    :exactly => @add_link(long_enough, :forward) else @add_link(short_enough, :backward)
  }
}

// Returns the link that keeps the span long enough, and the one that keeps it short enough.
fn Demand.bounds(self, grant: Grant) -> (Link, Link) {
  Span { start, end } = @span
  (
    Link { from: start, to: end, length: @size, growth: 1, grant, is_exact: @fit == :exactly },
    Link { from: end, to: start, length: -@size, growth: -1, grant },
  )
}

fn Demand.links(self, grant: Grant) -> List<Link> {
  claim every way: List<Int> {
    if @is_met(way) { all_hold(result, way) }
  }

  (long_enough, short_enough) = @bounds(grant)
  match @fit {
    :at_least => [long_enough]
    :at_most => [short_enough]
    :exactly => [long_enough, short_enough]
  }
}

fn Solver.record(edit self, link: Link) {
  proved require link.holds(@pixels) and link.grant == @latest_grant
  claim @links == old @links + [link]

  @outgoing[link.from].push(@links.size)
  @incoming[link.to].push(@links.size)
  @links.push(link)
}

// How much closer a link's edges may get. It's negative if they're already too close.
fn Solver.slack(self, link: Link) -> Int { @pixels[link.to] - @pixels[link.from] - link.length }

fn Solver.room(self, edge: Size, direction: Direction) -> Int {
  match direction {
    :forward => @windows[edge].high - @pixels[edge]
    :backward => @pixels[edge] - @windows[edge].low
  }
}

// The links through which an edge pushes others, when it moves in this direction.
fn Solver.links_from(self, edge: Size, direction: Direction) -> [Size] {
  if direction == :forward { @outgoing[edge] } else { @incoming[edge] }
}

// The edge that a link pushes in this direction.
fn Link.head(self, direction: Direction) -> Size {
  if direction == :forward { @to } else { @from }
}

fn Direction.opposite(self) -> Direction {
  if self == :forward { :backward } else { :forward }
}
