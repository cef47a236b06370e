// Snaps long lists of equal rows, and fails if the time grows much faster than their length.
import pixelsnap { Fraction, ItemId, Layout, Rect, Snapped, root }

const row_count = 50_000

// Rows that are 18 high, each with a line inside its bottom edge.
fn ruled_list(count: Int) -> Layout {
  var layout = Layout(Rect(0, 0, 400, 20 * count)), rows = List<ItemId>()
  for at in 0..count {
    row = layout.add(root, Rect(0, 18 * at, 400, 18))
    layout.mark_stroke(layout.add(row, Rect(0, 17, 400, 1)), :height)
    rows.push(row)
  }

  _ = layout.request_equal(rows, :height)
  layout
}

fn timed(layout: Layout) -> (Snapped, Duration) {
  start = Clock.monotonic()
  snapped = layout.snap(Fraction(5, 4))
  (snapped, Clock.monotonic() - start)
}

// Ten times the rows should take ten times as long, and would take a hundred times if the time grew
// with their square. The limit lies between those, so that it suits any machine, even a busy one.
fn snap_in_linear_time<E>(name: Str, list_of: fn(Int) -> Layout fails E) -> Snapped {
  (_, short_time) = timed(list_of(row_count / 10))
  (snapped, time) = timed(list_of(row_count))
  Console.print("{name}: {time.ms()} ms, and {short_time.ms()} ms for a tenth of the rows")
  check(time < short_time * 30 + 2s, "the time to grow in step with the rows")
  snapped
}

fn check(is_right: Bool, what: Str) {
  if not is_right { panic("expected {what}") }
}

fn check_ruled_list() {
  snapped = snap_in_linear_time("ruled list", count => ruled_list(count))
  check(snapped.lacking_room.is_empty() and snapped.unmet_requests.is_empty(), "no reports")
  for at in 0..row_count {
    (row, line) = (snapped.rects[2 * at + 1], snapped.rects[2 * at + 2])
    check(row.height == 23 and line.height == 1, "rows of 23 pixels, and lines of 1")
  }

  check(snapped.rects[2 * row_count - 1].y == 1_149_977, "the last row to start at 1,149,977")
}

fn main() { check_ruled_list() }
