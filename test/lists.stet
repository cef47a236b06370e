// Snaps long lists of equal rows, and many panels, and fails if the time grows much faster than
// their number.
import pixelsnap { Dimension, Fraction, ItemId, Layout, Rect, root }
import random { Rng }

import ./timing { check, ruled_list, snap_in_linear_time }

const row_count = 50_000
const panel_count = 10_000

fn check_ruled_list() {
  snapped = snap_in_linear_time("ruled list", row_count, count => ruled_list(count))
  check(snapped.lacking_room.is_empty() and snapped.unmet_requests.is_empty(), "no reports")
  for at in 0..row_count {
    (row, line) = (snapped.rects[2 * at + 1], snapped.rects[2 * at + 2])
    check(row.height == 23 and line.height == 1, "rows of 23 pixels, and lines of 1")
  }

  check(snapped.rects[2 * row_count - 1].y == 1_149_977, "the last row to start at 1,149,977")
}

type Lines = no_lines | inside | below | borders
type Labels = no_labels | unmarked | asked_first | asked_last
type Asking = all_at_once | in_pairs | by_section

// Where the rows lie: in a root with room to spare, in one that they fill, scrolled halfway through
// a small one, filling one of two panels that were asked to be equal, or scrolled on a sheet.
type Frame = roomy | full | scrolled | panel | sheet

// Lengths are in tenths of a unit. With a negative gap, neighboring rows share a line.
data Style {
  height: Int,
  gap: Int,
  lines: Lines,
  labels: Labels,
  frame: Frame,
  asking: Asking,
  thickness: Int = 10,
}

fn random_style(edit rng: Rng, frame: Frame, asking: Asking) -> Style {
  Style {
    height: [180, 178, 150 + rng.below(100)][rng.below(3)],
    gap: [0, 10, -10, rng.below(8)][rng.below(4)],
    lines: Lines.all[rng.below(4)],
    labels: Labels.all[rng.below(4)],
    frame,
    asking,
  }
}

fn tenths(y: Int, height: Int) -> Rect { Rect(0, y, 4000, height, over: 10) }

fn Style.pitch(self) -> Int {
  @height + @gap + if @lines == :below { @thickness } else { 0 }
}

// Returns a layout and the item that its rows go in.
fn Style.empty_list(self, count: Int) -> (Layout, ItemId) {
  length = count * @pitch()
  var layout = Layout(tenths(0, match @frame {
    :roomy => 2 * length
    :full => length
    :scrolled | :sheet => 8000
    :panel => 3 * length
  }))

  parent =
    layout.add(root, tenths(if @frame is :scrolled | :sheet { -length / 2 } else { 0 }, length))
  if @frame == :sheet { layout.mark_sheet(parent, :height) }
  if @frame == :panel {
    _ = layout.request_equal([parent, layout.add(root, tenths(2 * length, length))], :height)
  }

  (layout, parent)
}

fn Style.list(self, count: Int) -> Layout {
  (empty, parent) = @empty_list(count)
  var layout = empty, rows = List<ItemId>(), labels = List<ItemId>()
  for at in 0..count {
    row = layout.add(parent, tenths(at * @pitch(), @height))
    rows.push(row)
    if @labels != :no_labels { labels.push(layout.add(row, tenths(30, 100))) }
    match @lines {
      :no_lines => {}
      :inside =>
        layout.mark_stroke(layout.add(row, tenths(@height - @thickness, @thickness)), :height)
      :below => layout.mark_stroke(layout.add(row, tenths(@height, @thickness)), :height)
      :borders => _ = layout.add_border(row, Fraction(@thickness, 10))
    }
  }

  if @labels == :asked_first { _ = layout.request_equal(labels, :height) }
  match @asking {
    :all_at_once => _ = layout.request_equal(rows, :height)
    :in_pairs => {
      for at in 1..count { _ = layout.request_equal(rows[at - 1..=at], :height) }
    }
    :by_section => {
      for section in rows.chunks(50) { _ = layout.request_equal(section, :height) }
    }
  }

  if @labels == :asked_last { _ = layout.request_equal(labels, :height) }
  layout
}

fn check_list(style: Style) {
  snapped = snap_in_linear_time("{style}", row_count, count => style.list(count))
  check(snapped.lacking_room.is_empty(), "room for the lines")
  check(
    style.frame is not (:roomy | :sheet) or snapped.unmet_requests.is_empty(),
    "room for the requests",
  )
}

// Neighboring rows share a line, or have two that touch, overlap or lie apart.
fn time_overlapping_list(edit rng: Rng, frame: Frame) {
  thickness = [2, 4, 10, 20][rng.below(4)]
  style = Style {
    ..random_style(edit rng, frame, :all_at_once),
    gap: -thickness * [2, 3, 4, 4, 4, 6][rng.below(6)] / 2,
    lines: [Lines.inside, :borders, :borders][rng.below(3)],
    thickness,
  }

  scale = [22, 25, 30, 35, 45][rng.below(5)]
  _ = snap_in_linear_time("{style} at {scale}/20", row_count, count => style.list(count), scale)
}

// Ruled rows on a sheet, in a view between a header and a footer.
fn scrolling_list(count: Int) -> Layout {
  var layout = Layout(Rect(0, 0, 400, 600)), rows = List<ItemId>()
  parts =
    [(0, 40), (40, 540), (580, 20)].map(((y, height)) => layout.add(root, Rect(0, y, 400, height)))
  sheet = layout.add(parts[1], Rect(0, -10, 400, 18 * count))
  layout.mark_sheet(sheet, :height)
  for at in 0..count {
    row = layout.add(sheet, Rect(0, 18 * at, 400, 18))
    layout.mark_stroke(layout.add(row, Rect(0, 17, 400, 1)), :height)
    rows.push(row)
  }

  _ = layout.request_equal(rows, :height)
  layout
}

fn check_scrolling_list() {
  snapped = snap_in_linear_time("scrolling list", row_count, count => scrolling_list(count))
  check(snapped.lacking_room.is_empty() and snapped.unmet_requests.is_empty(), "no reports")
  check(
    snapped.rects[1..5].map(rect => (rect.y, rect.height))
      == [(0, 50), (50, 675), (725, 25), (38, 1_150_000)],
    "a sheet of 1,150,000 pixels that leaves the rest alone",
  )
}

// Rows that are 18 high and overlap by a unit, with borders of half a unit.
fn overlapping_list(count: Int, is_on_sheet: Bool) -> Layout {
  whole = Rect(0, 0, 400, 17 * count + 1)
  var layout = Layout(if is_on_sheet { Rect(0, 0, 400, 600) } else { whole }), parent = root
  if is_on_sheet {
    parent = layout.add(root, whole)
    layout.mark_sheet(parent, :height)
  }

  rows = List.filled_by(count, at => layout.add(parent, Rect(0, 17 * at, 400, 18)))
  for row in rows { _ = layout.add_border(row, Fraction(1, 2)) }
  _ = layout.request_equal(rows, :height)
  layout
}

fn check_overlapping_lists() {
  full = snap_in_linear_time("overlapping rows", row_count, count => overlapping_list(count, false))
  check(full.lacking_room.is_empty() and full.unmet_requests.size == 1, "only the request listed")

  sheet = snap_in_linear_time(
    "overlapping rows on a sheet",
    row_count,
    count => overlapping_list(count, true),
    scale: 45,
  )
  check(sheet.lacking_room.is_empty() and sheet.unmet_requests.is_empty(), "no reports")
  check(sheet.rects[2..2 + row_count].all(row => row.height == 41), "rows of 41 pixels")
}

// Two equal panes of labeled rows, with a space after every hundred. The second pane's rows start
// lower, and both run past the root's edge, where some labels have no room.
fn two_columns(count: Int) -> Layout {
  length = 7 * count
  var layout = Layout(Rect(0, 0, 400, length)), panes = List<ItemId>()
  for column in 0..2 {
    pane = layout.add(root, Rect(200 * column, column, 200, length - 1))
    rows = List.filled_by(count / 2, at => {
      layout.add(pane, Rect(0, 47 * column + 25 * (1 + at / 100) + 18 * at, 200, 18))
    })

    for row in rows { _ = layout.add(row, Rect(4, 3, 100, 12)) }
    _ = layout.request_equal(rows, :height)
    panes.push(pane)
  }

  _ = layout.request_equal(panes, :height)
  layout
}

// Each panel has a border of its own thickness and three cells. There's a request for each panel's
// cells, one for all of the first cells, and one for all of the panels. They're stacked or nested.
fn small_panels(count: Int, are_nested: Bool) -> Layout {
  var layout = Layout(Rect(0, 0, 400, 20 * count)), panels = List<ItemId>(), firsts = List<ItemId>()
  for at in 0..count {
    panel = if are_nested {
      layout.add(panels.last() else root, Rect(1, 1, 3000, 180, over: 10))
    } else {
      layout.add(root, Rect(0, 18 * at, 300, 18))
    }

    for dimension in Dimension.all { layout.mark_panel(panel, dimension) }
    _ = layout.add_border(panel, Fraction(count + at, 2 * count))
    cells = [15, 65, 115].map(y => layout.add(panel, tenths(y, 50)))
    _ = layout.request_equal(cells, :height)
    panels.push(panel)
    firsts.push(cells[0])
  }

  for items in [firsts, panels] { _ = layout.request_equal(items, :height) }
  layout
}

fn check_small_panels(are_nested: Bool) {
  name = if are_nested { "nested panels" } else { "stacked panels" }
  snapped = snap_in_linear_time(name, panel_count, count => small_panels(count, are_nested))
  check(snapped.lacking_room.is_empty(), "room for the borders")

  // Stacked panels are 22 and 23 pixels high in turn, and no request changes that.
  check(snapped.unmet_requests.size == if are_nested { 0 } else { 1 }, "room for the cells")
}

fn main() {
  check_ruled_list()

  var rng = random.new(1)
  for _ in 0..4 {
    for frame in [Frame.roomy, Frame.full, Frame.scrolled, Frame.panel] {
      check_list(random_style(edit rng, frame, :all_at_once))
    }
  }

  // Thousands of separate requests are only quick if there's room for them all.
  for asking in [Asking.in_pairs, Asking.by_section] {
    check_list(Style { ..random_style(edit rng, :roomy, asking), height: 180, gap: 0 })
  }

  check_scrolling_list()
  for _ in 0..4 { check_list(random_style(edit rng, :sheet, :all_at_once)) }
  for _ in 0..2 {
    for frame in Frame.all { time_overlapping_list(edit rng, frame) }
  }

  check_overlapping_lists()
  _ = snap_in_linear_time("two columns", row_count, count => two_columns(count), scale: 35)
  for are_nested in [false, true] { check_small_panels(are_nested) }
}
