// Snaps layouts far larger than a screen, in the shapes that make the solver work hardest, and
// prints how long each takes.
import pixelsnap { Fraction, ItemId, Layout, Rect, RequestId, Snapped, root }
import random

import ./timing { check, timed }

// Equal rows, each with a separator, a bordered label and a request of its own for two icons.
fn table_of(row_count: Int, row_height: Int, spare: Int) -> Layout {
  var layout = Layout(Rect(0, 0, 8000, row_count * row_height + spare, over: 10))
  var rows = List<ItemId>()
  for at in 0..row_count {
    row = layout.add(root, Rect(0, at * row_height, 8000, row_height, over: 10))
    rows.push(row)
    layout.mark_stroke(layout.add(row, Rect(0, row_height - 5, 8000, 5, over: 10)), :height)
    _ = layout.add_border(
      layout.add(row, Rect(300, 40, 2000 + at % 997, 110, over: 10)),
      Fraction(1),
    )
  }

  _ = layout.request_equal(rows, :height)
  for row in rows {
    icons = [0, row_height - 85].map(y => layout.add(row, Rect(40, y, 85, 85, over: 10)))
    _ = layout.request_equal(icons, :height)
  }

  layout
}

// Far more hairlines than the root has pixels.
fn crowd_of(count: Int) -> Layout {
  var layout = Layout(Rect(0, 0, 2000, 100))
  for at in 0..count {
    layout.mark_stroke(layout.add(root, Rect(2000 * at, 0, 1000, count, over: count)), :width)
  }

  layout
}

// Bordered boxes, each inside the last.
fn nest_of(depth: Int) -> Layout {
  var layout = Layout(Rect(0, 0, 5 * depth, 5 * depth)), parent = root
  for level in 1..depth {
    size = 15 * depth - 14 * level
    parent = layout.add(parent, Rect(7, 7, size, size, over: 3))
    _ = layout.add_border(parent, Fraction(1, 2))
  }

  layout
}

// Overlapping cards of many sizes, whose borders and requests get in each other's way.
fn scatter_of(count: Int) -> Layout {
  var rng = random.new(1), layout = Layout(Rect(0, 0, 4000, 4000))
  for _ in 0..count / 4 {
    size = 100 + rng.below(2000)
    cards = List.filled_by(4, _ => {
      layout.add(root, Rect(rng.below(25_000), rng.below(25_000), size, size, over: 7))
    })

    for card in cards { _ = layout.add_border(card, Fraction(1 + rng.below(12), 4)) }
    _ = layout.request_equal(cards, :width)
    _ = layout.request_equal(cards, :height)
  }

  layout
}

fn snap_and_print(name: Str, layout: Layout) -> Snapped {
  (snapped, time) = timed(layout)
  (strokes, requests) = reports(snapped)
  Console.print(
    "{name}: {snapped.rects.size} items in {time.ms()} ms, "
      + "{strokes} strokes and {requests} requests reported"
  )

  snapped
}

fn reports(snapped: Snapped) -> (Int, Int) {
  (snapped.lacking_room.size, snapped.unmet_requests.size)
}

fn main() {
  // A row is 22.625 pixels high in the first and third of these, and 22.25 in the second.
  for (height, spare, pixels) in [(181, 20_000, 23), (178, 20_000, 22), (181, 2000, 22)] {
    rows = snap_and_print("table", table_of(2000, height, spare))
    check(reports(rows) == (0, 0), "room for everything in the table")
    check(rows.rects[1].height == pixels, "rows of {pixels} pixels")
  }

  full = snap_and_print("table with no gap", table_of(2000, 181, 0))
  check(full.lacking_room.is_empty(), "room for the strokes")
  check(full.unmet_requests.has(RequestId(0)), "the rows to be unequal")

  check(
    reports(snap_and_print("crowd", crowd_of(10_000))) == (7500, 0),
    "a hairline in each of 2,500 pixels",
  )
  check(reports(snap_and_print("nest", nest_of(50_000))) == (0, 0), "room for every border")

  // A few of these borders come out too thick, because they overlap others along an axis.
  scatter = snap_and_print("scatter", scatter_of(2000))
  check(scatter.rects.all(rect => rect.width >= 1 and rect.height >= 1), "every border to show")
  check(scatter.lacking_room.size == 6, "six borders to be reported")
}
