// Snaps long lists of equal rows, and fails if the time grows much faster than their length.
import pixelsnap { Fraction, ItemId, Layout, Rect, Snapped, root }
import random { Rng }

const row_count = 50_000

// Rows that are 18 high, each with a line inside its bottom edge.
fn ruled_list(count: Int) -> Layout {
  var layout = Layout(Rect(0, 0, 400, 20 * count)), rows = List<ItemId>()
  for at in 0..count {
    row = layout.add(root, Rect(0, 18 * at, 400, 18))
    layout.mark_stroke(layout.add(row, Rect(0, 17, 400, 1)), :height)
    rows.push(row)
  }

  _ = layout.request_equal(rows, :height)
  layout
}

fn timed(layout: Layout) -> (Snapped, Duration) {
  start = Clock.monotonic()
  snapped = layout.snap(Fraction(5, 4))
  (snapped, Clock.monotonic() - start)
}

// Ten times the rows should take ten times as long, and would take a hundred times if the time grew
// with their square. The limit lies between those, so that it suits any machine, even a busy one.
fn snap_in_linear_time<E>(name: Str, list_of: fn(Int) -> Layout fails E) -> Snapped {
  (_, short_time) = timed(list_of(row_count / 10))
  (snapped, time) = timed(list_of(row_count))
  Console.print("{name}: {time.ms()} ms, and {short_time.ms()} ms for a tenth of the rows")
  check(time < short_time * 30 + 2s, "the time to grow in step with the rows")
  snapped
}

fn check(is_right: Bool, what: Str) {
  if not is_right { panic("expected {what}") }
}

fn check_ruled_list() {
  snapped = snap_in_linear_time("ruled list", count => ruled_list(count))
  check(snapped.lacking_room.is_empty() and snapped.unmet_requests.is_empty(), "no reports")
  for at in 0..row_count {
    (row, line) = (snapped.rects[2 * at + 1], snapped.rects[2 * at + 2])
    check(row.height == 23 and line.height == 1, "rows of 23 pixels, and lines of 1")
  }

  check(snapped.rects[2 * row_count - 1].y == 1_149_977, "the last row to start at 1,149,977")
}

type Lines = no_lines | inside | below | borders
type Labels = no_labels | unmarked | asked_first | asked_last
type Asking = all_at_once | in_pairs | by_section

// Where the rows lie: in a root with room to spare, in one that they fill, scrolled halfway through
// a small one, or filling one of two panels that were asked to be equal.
type Frame = roomy | full | scrolled | panel

// Lengths are in tenths of a unit. With a negative gap, neighboring rows share a line.
data Style { height: Int, gap: Int, lines: Lines, labels: Labels, frame: Frame, asking: Asking }

fn random_style(edit rng: Rng, frame: Frame, asking: Asking) -> Style {
  Style {
    height: [180, 178, 150 + rng.below(100)][rng.below(3)],
    gap: [0, 10, -10, rng.below(8)][rng.below(4)],
    lines: Lines.all[rng.below(4)],
    labels: Labels.all[rng.below(4)],
    frame,
    asking,
  }
}

fn tenths(y: Int, height: Int) -> Rect { Rect(0, y, 4000, height, over: 10) }

fn Style.pitch(self) -> Int {
  @height + @gap + if @lines == :below { 10 } else { 0 }
}

// Returns a layout and the item that its rows go in.
fn Style.empty_list(self, count: Int) -> (Layout, ItemId) {
  length = count * @pitch()
  var layout = Layout(tenths(0, match @frame {
    :roomy => 2 * length
    :full => length
    :scrolled => 8000
    :panel => 3 * length
  }))

  parent = layout.add(root, tenths(if @frame == :scrolled { -length / 2 } else { 0 }, length))
  if @frame == :panel {
    _ = layout.request_equal([parent, layout.add(root, tenths(2 * length, length))], :height)
  }

  (layout, parent)
}

fn Style.list(self, count: Int) -> Layout {
  (empty, parent) = @empty_list(count)
  var layout = empty, rows = List<ItemId>(), labels = List<ItemId>()
  for at in 0..count {
    row = layout.add(parent, tenths(at * @pitch(), @height))
    rows.push(row)
    if @labels != :no_labels { labels.push(layout.add(row, tenths(30, 100))) }
    match @lines {
      :no_lines => {}
      :inside => layout.mark_stroke(layout.add(row, tenths(@height - 10, 10)), :height)
      :below => layout.mark_stroke(layout.add(row, tenths(@height, 10)), :height)
      :borders => _ = layout.add_border(row, Fraction(1))
    }
  }

  if @labels == :asked_first { _ = layout.request_equal(labels, :height) }
  match @asking {
    :all_at_once => _ = layout.request_equal(rows, :height)
    :in_pairs => {
      for at in 1..count { _ = layout.request_equal(rows[at - 1..=at], :height) }
    }
    :by_section => {
      for section in rows.chunks(50) { _ = layout.request_equal(section, :height) }
    }
  }

  if @labels == :asked_last { _ = layout.request_equal(labels, :height) }
  layout
}

fn check_list(style: Style) {
  snapped = snap_in_linear_time("{style}", count => style.list(count))
  check(snapped.lacking_room.is_empty(), "room for the lines")
  check(style.frame != :roomy or snapped.unmet_requests.is_empty(), "room for the requests")
}

fn main() {
  check_ruled_list()

  var rng = random.new(1)
  for _ in 0..4 {
    for frame in Frame.all { check_list(random_style(edit rng, frame, :all_at_once)) }
  }

  // Thousands of separate requests are only quick if there's room for them all.
  for asking in [Asking.in_pairs, Asking.by_section] {
    check_list(Style { ..random_style(edit rng, :roomy, asking), height: 180, gap: 0 })
  }
}
