// Looks for a chain by which pushing a link's head would push its tail. Among thousands of
// overlapping strokes, a search takes in the whole axis before it's sure of the tightest one. A
// probe heads straight for the tail, and takes the first that it finds.
part of solver

// A probe gives up after a glance, and this many more steps for each edge that the link spans.
const steps_per_edge = 4

// This many pixels of slack in a chain count as a detour that's as long as the link is wide.
const slack_per_width = 8

// Finding the blocks costs about as much as this many of a probe's steps for each edge.
const blocks_cost = 8

type Probe {
  // The marks are kept from one probe to the next, so that none takes time for the whole axis.
  marks: List<Reached> = [],
  count: Size = 0,

  // Probes take longer as grants lock the edges together, so the blocks are found now and then.
  blocks: Blocks? = none,
  steps_since_blocks: Size = 0,
}

// The edges of a block all push each other, by links with no slack, so they can only move as one.
// That holds until a grant that had been made by then is revoked.
type Blocks {
  labels: List<u32>,
  as_of: Grant,

  // For each block, the latest grant among those links.
  blockers: List<Grant>,
}

fn Solver.blocks(self) -> Blocks {
  components = Graph
    .filled_by(@pixels.size, (edit graph, edge) => {
      for index in @outgoing[edge] {
        if @slack(@links[index]) == 0 { graph.add(@links[index].to) }
      }
    })
    .strongly_connected_components()

  var blockers = List<Grant>.filled(components.count, 0)
  for link in @links {
    block = components.labels[link.from]
    if @slack(link) == 0 and block == components.labels[link.to] {
      blockers[block] = max(blockers[block], link.grant)
    }
  }

  Blocks { labels: components.labels, as_of: @latest_grant, blockers }
}

// The last probe that reached an edge, how far it would push it, and the latest grant on the way.
type Reached { probe: Size = 0, distance: Int = 0, blocker: Grant = 0 }

// An edge to go on from, and about how many lie between it and the link's tail.
type Lead { edge: Size, way_left: Int }

fn is_nearer(a: Lead, b: Lead) -> Bool { a.way_left < b.way_left }

// Returns none if it gives up.
fn Solver.find_cycle(edit self, link: Link) -> Conflict? {
  (shortage, width) = (-@slack(link), (link.to - link.from).abs())
  if @probe.steps_since_blocks > blocks_cost * @pixels.size {
    (@probe.blocks, @probe.steps_since_blocks) = (@blocks(), 0)
  }

  if @probe.blocks is some(Blocks { labels, blockers, .. })
      and labels[link.from] == labels[link.to] {
    chain = Chain { growth: link.growth, blocker: blockers[labels[link.to]] }
    return Conflict { excess: shortage, chain }
  }

  @probe.count += 1
  @probe.marks.grow_to(@pixels.size, Reached {})
  @probe.marks[link.to] = Reached { probe: @probe.count, distance: shortage }

  var tail = link.to, leads = Heap<Lead>()
  for _ in 0..glance + steps_per_edge * width {
    @probe.steps_since_blocks += 1
    reached = @probe.marks[tail]
    for index in @outgoing[tail] {
      through = @links[index]
      (edge, distance) = (through.to, reached.distance - @slack(through))
      if distance <= 0
          or (@probe.marks[edge].probe == @probe.count
            and distance <= @probe.marks[edge].distance) {
        continue
      }

      // An earlier edge pushes the link's tail too, as they have to stay in order.
      blocker = max(reached.blocker, through.grant)
      excess = distance - (@pixels[link.from] - @pixels[edge])
      if edge <= link.from and excess > 0 {
        return Conflict { excess, chain: Chain { growth: link.growth, blocker } }
      }

      // A chain with slack in it rules out fewer sizes, so it counts as a longer way.
      detour = (shortage - distance) * width / slack_per_width
      @probe.marks[edge] = Reached { probe: @probe.count, distance, blocker }
      leads.push(Lead { edge, way_left: (edge - link.from).abs() + detour }, is_nearer)
    }

    tail = (try leads.pop(is_nearer)).edge
  }

  none
}
