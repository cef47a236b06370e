// What the scripts that time large layouts share.
import pixelsnap { Fraction, ItemId, Layout, Rect, Snapped, root }

// Rows that are 18 high, each with a line inside its bottom edge.
pub fn ruled_list(count: Int) -> Layout {
  var layout = Layout(Rect(0, 0, 400, 20 * count)), rows = List<ItemId>()
  for at in 0..count {
    row = layout.add(root, Rect(0, 18 * at, 400, 18))
    layout.mark_stroke(layout.add(row, Rect(0, 17, 400, 1)), :height)
    rows.push(row)
  }

  _ = layout.request_equal(rows, :height)
  layout
}

// The scale is in twentieths.
pub fn timed(layout: Layout, scale: Int = 25) -> (Snapped, Duration) {
  start = Clock.monotonic()
  snapped = layout.snap(Fraction(scale, 20))
  (snapped, Clock.monotonic() - start)
}

// Ten times the rows should take ten times as long, and would take a hundred times if the time grew
// with their square. The limit lies between those, so that it suits any machine, even a busy one.
pub fn snap_in_linear_time<E>(
  name: Str,
  count: Int,
  list_of: fn(Int) -> Layout fails E,
  scale: Int = 25,
) -> Snapped {
  (_, short_time) = timed(list_of(count / 10), scale)
  (snapped, time) = timed(list_of(count), scale)
  Console.print("{name}: {time.ms()} ms, and {short_time.ms()} ms for a tenth of the count")
  check(time < short_time * 30 + 2s, "the time to grow in step with the count")
  snapped
}

pub fn check(is_right: Bool, what: Str) {
  if not is_right { panic("expected {what}") }
}
