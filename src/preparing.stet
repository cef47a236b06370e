// Makes room ahead for demands that are granted in turn. In a tight list, each turn's demands push
// all that follows a little further. A preparation moves the edges just once, to where they meet as
// many of the coming turns as they can. It grants nothing.
//
// Before each turn, a caller starts a preparation, and adds the likely demands of each turn that it
// asks for. Usually it asks for none.
part of solver

// A preparation costs about as much as searching every edge this many times.
const preparing_cost = 30

// A preparation tries this many turns at first.
const first_turns = 64

pub type Preparation {
  // It's for the turns from `start` up to `end`, in the caller's numbering.
  start: Size,
  end: Size,

  // The demands of those that have been added, and how many of them the edges now meet.
  turns: List<List<Demand>> = [],
  fitting: Size = 0,
}

// The preparation asks for no turns unless pushes have been long enough to be worth it. It may not
// help, so each time waits for half as much searching again.
pub fn Solver.start_preparing(edit self, start: Size, end: Size) -> Preparation {
  due = @prepared_at * 3 / 2 + preparing_cost * @pixels.size
  if @is_small() or @edges_searched < due { return Preparation { start, end: start } }
  @prepared_at = @edges_searched
  Preparation { start, end }
}

// Returns the turn whose demands to add next, or none if it's not worth going on.
pub fn Preparation.next_turn(self) -> Size? {
  next = @start + @turns.size
  if next < @end { next } else { none }
}

// Turns are only tried each time that their number has doubled. If that's too many, this closes in
// on how many fit, and asks for no more.
pub fn Preparation.add(edit self, edit solver: Solver, take likely: List<Demand>) {
  claim solver.builds_on(old solver)

  @turns.push(likely)
  if @turns.size < min(2 * @fitting + first_turns, @end - @start) { return }

  var count = @turns.size, too_many = @turns.size + 1
  while count > @fitting {
    added =
      @turns[..count].flat_map(turn => turn).flat_map(demand => demand.links(solver.latest_grant))
    if solver.chase(copy solver.links + added) is :solved(pixels) {
      (solver.pixels, @fitting) = (pixels, count)
    } else {
      too_many = count
    }

    count = (@fitting + too_many) / 2
  }

  if @fitting < @turns.size { @end = @start }
}
