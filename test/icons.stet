// Snaps long lists of square icons, and fails if they take much longer than they should.
import pixelsnap { Fraction, Layout, Rect, root }
import random { Rng }

import ./timing { check, ruled_list, snap_in_linear_time, timed }

const icon_count = 10_000

// What's added to a plain list of icons. A hopeless request has the rest granted one at a time.
type Icons = plain | matched | on_sheet | in_panels | after_hopeless

// The icons are the last items.
fn icon_list(count: Int, kind: Icons) -> Layout {
  var layout = Layout(Rect(0, 0, 400, 24 * count)), parent = root
  if kind == :on_sheet {
    parent = layout.add(root, Rect(0, -10, 400, 24 * count))
    layout.mark_sheet(parent, :height)
  }

  if kind == :after_hopeless {
    thirds = [0, 400, 800].map(x => layout.add(root, Rect(x, 0, 400, 72, over: 3)))
    _ = layout.request_equal(thirds, :width)
  }

  rows = List.filled_by(count, at => layout.add(parent, Rect(0, 24 * at, 400, 24)))
  icons = rows.map(row => layout.add(row, Rect(2, 3, 18, 18)))
  for icon in icons { _ = layout.request_square(icon) }
  if kind == :in_panels {
    for row in rows { layout.mark_panel(row, :height) }
  }

  if kind == :matched {
    _ = layout.request_equal(rows, :height)
    _ = layout.request_equal(icons, :width)
  }

  layout
}

fn check_icon_list(kind: Icons) {
  snapped = snap_in_linear_time("icons, {kind}", icon_count, count => icon_list(count, kind))
  icons = snapped.rects.last_items(icon_count)
  check(icons.all(icon => icon.width == 23 and icon.height == 23), "icons of 23 by 23 pixels")
  check(
    snapped.unmet_requests.size == if kind == :after_hopeless { 1 } else { 0 },
    "no other reports",
  )
}

// Rows that fill the root, each with a bordered square icon that's 18 units wide. `corner` gives
// its x and y in its row, in hundredths. The icons come right after the rows.
fn bordered_icons(count: Int, height: Int, corner: fn(Int) -> (Int, Int)) -> Layout {
  var layout = Layout(Rect(0, 0, 400, height * count))
  rows = List.filled_by(count, at => layout.add(root, Rect(0, height * at, 400, height)))
  icons = List.filled_by(count, at => {
    (x, y) = corner(at)
    layout.add(rows[at], Rect(x, y, 1800, 1800, over: 100))
  })

  for icon in icons {
    _ = layout.add_border(icon, Fraction(1))
    _ = layout.request_square(icon)
  }

  layout
}

fn check_bordered_icons() {
  timeline = snap_in_linear_time("icons on a timeline", icon_count, count => {
    bordered_icons(count, 24, at => (1000 + at * 7919 % 29_000, 300))
  })

  touching = snap_in_linear_time("icons that touch", icon_count, count => {
    bordered_icons(count, 18, _ => (200, 0))
  })

  check(timeline.lacking_room.is_empty() and touching.lacking_room.is_empty(), "room for borders")
  for icon in touching.rects[1 + icon_count..=2 * icon_count] {
    check(22 <= icon.width <= 23 and 22 <= icon.height <= 23, "sides of 22 or 23 pixels")
  }

  check(touching.unmet_requests.size == icon_count / 2, "half of the icons to be square")
}

type Frame = full | panel | sheet

// Bordered icons that touch or have gaps, with one x, a few, or each its own. They're in a root
// that they fill, in a panel or on a sheet, and may be asked for out of order.
data Timeline {
  // These are in hundredths of a unit.
  size: Int,
  gap: Int,
  x_step: Int,
  x_range: Int,
  frame: Frame,
  is_shuffled: Bool,
}

fn Timeline.list(self, count: Int) -> Layout {
  whole = Rect(0, 0, @x_range + 11_000, count * (@size + @gap), over: 100)
  var layout = Layout(whole), rng = random.new(1)
  parent = layout.add(root, whole)
  if @frame == :panel { layout.mark_panel(parent, :height) }
  if @frame == :sheet { layout.mark_sheet(parent, :height) }

  var icons = List.filled_by(count, at => {
    x = 1000 + at * @x_step % @x_range
    layout.add(parent, Rect(x, at * (@size + @gap), @size, @size, over: 100))
  })

  if @is_shuffled { rng.shuffle(edit icons) }
  for icon in icons {
    _ = layout.add_border(icon, Fraction(1))
    _ = layout.request_square(icon)
  }

  layout
}

fn random_timeline(edit rng: Rng, frame: Frame) -> Timeline {
  Timeline {
    size: [1800, 1790, 1500 + rng.below(1000)][rng.below(3)],
    gap: [0, 600][rng.below(2)],
    x_step: [0, 14_500, 7919, 7919][rng.below(4)],
    x_range: [29_000, 29_000, 290_000][rng.below(3)],
    frame,
    is_shuffled: rng.below(3) == 0,
  }
}

// A tenth of the icons would overlap too little to compare with, so the time has a limit instead.
fn time_timeline(timeline: Timeline, scale: Int, limit: Duration) {
  (_, time) = timed(timeline.list(icon_count), scale)
  Console.print("{timeline} at {scale}/20: {time.ms()} ms")
  check(time < limit, "the icons to take under {limit}")
}

fn main() {
  for kind in Icons.all { check_icon_list(kind) }
  check_bordered_icons()

  // The limit comes from the time for a plain list, so that it suits any machine.
  var rng = random.new(1)
  limit = timed(ruled_list(50_000)).1 * 30 + 2s
  for _ in 0..5 {
    for frame in Frame.all {
      timeline = random_timeline(edit rng, frame)
      time_timeline(timeline, [22, 25, 30, 35, 45][rng.below(5)], limit)
    }
  }

  // These are the slowest that were ever drawn. In the first, the icons of one column are refused.
  touching = Timeline {
    size: 1800,
    gap: 0,
    x_step: 14_500,
    x_range: 290_000,
    frame: :panel,
    is_shuffled: false,
  }

  time_timeline(touching, 22, limit)
  time_timeline(
    Timeline { ..touching, size: 1534, x_step: 7919, frame: :full, is_shuffled: true },
    45,
    limit,
  )
}
