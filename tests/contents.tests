// What's inside equal rows keeps its place in them, however far the rows move.
import pixelsnap { Fraction, ItemId, Layout, Rect, Snapped, root }
import random { Rng }

import ./helpers/list_sketches { add_part, add_section, empty_list, on_sheet, random_space }
import ./helpers/sketch { Interval, Request, Sketch, pixel, placed }
import ./models/groups { group_of }
import ./models/links { left_alone, members }
import ./models/room { Limit, exactly, has_room, reserved }

// Sections that lie one below another, so that one's drift can push the next.
fn random_list(edit rng: Rng) -> Sketch {
  var sketch = empty_list(edit rng), end = random_space(edit rng)
  for _ in 0..1 + rng.below(3) {
    end = add_section(edit sketch, edit rng, end) + random_space(edit rng)
  }

  sketch.parts[0].down.end = end
  if rng.below(4) == 0 { sketch.max_shift = rng.below(12) }
  sketch
}

// For each row, how much it and its labels grew or shrank to meet their requests.
fn resizing(sketch: Sketch, snapped: Snapped, frame: Int) -> Map<Int, Int> {
  var totals = Map<Int, Int>()
  for part in sketch.requests.flat_map(request => request.parts) {
    parent = sketch.parts[part].parent
    change = placed(snapped, part, :height).size() * pixel - sketch.exact(part, :height).size()
    totals.get_or_insert(if parent == frame { part } else { parent }, 0) += change.abs()
  }

  totals
}

// The rows are the children of the frame, which is the root or its only child.
fn expect_labels_keep_their_places(sketch: Sketch, frame: Int) {
  snapped = sketch.snap()
  resized = resizing(sketch, snapped, frame)
  unequal = Set.of(snapped.unmet_requests.flat_map(id => sketch.requests[Int(id)].parts))
  for at, part in sketch.parts {
    if part.parent <= frame or unequal.has(part.parent) { continue }

    (exact, pixels) = (sketch.exact(at, :height), placed(snapped, at, :height))
    shift =
      placed(snapped, part.parent, :height).start * pixel - sketch.exact(part.parent, :height).start

    // A row may be a pixel out before it carries anything, and an edge rounds by another half.
    limit = resized[part.parent] + pixel * 3 / 2
    expect (pixels.start * pixel - exact.start - shift).abs() <= limit
    expect (pixels.end * pixel - exact.end - shift).abs() <= limit
  }
}

test "a label keeps its place in its row, apart from rounding and their changes of size" (
  seed: u64,
) {
  var rng = random.new(seed)
  expect_labels_keep_their_places(random_list(edit rng), 0)
}

fn random_list_on_sheet(seed: u64) -> Sketch {
  var rng = random.new(seed)
  on_sheet(random_list(edit rng))
}

test "a label keeps its place in its row on a sheet too" (seed: u64) {
  expect_labels_keep_their_places(random_list_on_sheet(seed), 1)
}

test "on a sheet, labels that drift inside one row don't move those in the next" {
  expect_labels_keep_their_places(random_list_on_sheet(5_090_696_725_360_457_796), 1)
}

// Returns how far down its row each label is, and how high it is.
fn places_in_rows(snapped: Snapped, rows: [ItemId], labels: [ItemId]) -> List<(Int, Int)> {
  List.filled_by(rows.size, at => {
    label = snapped.rect(labels[at])
    (label.y - snapped.rect(rows[at]).y, label.height)
  })
}

// Returns a layout, its rows and their labels. The second column starts beside the first one's end.
fn two_columns() -> (Layout, List<ItemId>, List<ItemId>) {
  var layout = Layout(Rect(0, 0, 400, 1000)), rows = List<ItemId>()
  for (x, top) in [(0, 0), (200, 440)] {
    for at in 0..20 { rows.push(layout.add(root, Rect(x, top + 26 * at, 200, 26))) }
  }

  labels = rows.map(row => layout.add(row, Rect(8, 5, 100, 16)))
  (layout, rows, labels)
}

test "labels keep their places where two columns of equal rows run side by side" {
  (columns, rows, labels) = two_columns()
  var layout = columns
  for alike in rows.chunks(each(40, 20)) { _ = layout.request_equal(alike, :height) }
  snapped = layout.snap(Fraction(5, 4))
  expect rows.all(row => snapped.rect(row).height == 33) and snapped.unmet_requests.is_empty()
  for (offset, height) in places_in_rows(snapped, rows, labels) {
    expect 5 <= offset <= 8 and 19 <= height <= 21
  }
}

test "contents that have no room don't cost another row's label its place" {
  (columns, rows, labels) = two_columns()
  var layout = columns

  // These hairlines need a pixel each, so they can't stay near the top of their row.
  crowded = layout.add(root, Rect(0, 1010, 200, 26))
  for y in 0..12 {
    layout.mark_stroke(layout.add(crowded, Rect(0, y, 2000, 1, over: 10)), :height)
  }

  _ = layout.request_equal(rows + [crowded], :height)
  snapped = layout.snap(Fraction(5, 4))
  expect snapped.unmet_requests.is_empty() and snapped.lacking_room.is_empty()
  for (offset, height) in places_in_rows(snapped, rows, labels) {
    expect 5 <= offset <= 8 and height == 20
  }
}

test "rows that run past the root's edge leave a label on its own side of it" {
  var layout = Layout(Rect(0, 0, 400, 600))
  rows = List.filled_by(60, at => layout.add(root, Rect(0, 26 * at, 400, 26)))
  labels = rows.map(row => layout.add(row, Rect(8, 3, 100, 20)))
  _ = layout.request_equal(rows, :height)
  snapped = layout.snap(Fraction(5, 4))
  expect snapped.rect(rows[23]).y == 736 and snapped.unmet_requests.is_empty()
  expect places_in_rows(snapped, rows, labels)[23] == (15, 14)
}

test "rows that run past the root's edge may take half of a header" {
  var layout = Layout(Rect(0, 0, 400, 600))
  header = layout.add(root, Rect(0, 0, 400, 40))
  rows = List.filled_by(100, at => layout.add(root, Rect(0, 40 + 18 * at, 400, 18)))
  _ = layout.request_equal(rows, :height)
  snapped = layout.snap(Fraction(5, 4))
  expect snapped.rect(header).height == 25 and snapped.unmet_requests.is_empty()
}

test "on a sheet, a label keeps its place in a lone row beside a long column" {
  var layout = Layout(Rect(0, 0, 400, 600))
  sheet = layout.add(root, Rect(0, 0, 400, 2000))
  layout.mark_sheet(sheet, :height)
  var rows = List.filled_by(60, at => layout.add(sheet, Rect(0, 31 * at, 200, 30)))
  rows.push(layout.add(sheet, Rect(200, 1454, 200, 30)))
  labels = rows.map(row => layout.add(row, Rect(8, 2, 100, 26)))
  _ = layout.request_equal(rows, :height)
  snapped = layout.snap(Fraction(5, 4))
  expect rows.all(row => snapped.rect(row).height == 38) and snapped.unmet_requests.is_empty()
  for (offset, height) in places_in_rows(snapped, rows, labels) {
    expect 1 <= offset <= 4 and 31 <= height <= 34
  }
}

// Two or three columns of labeled rows, which start at different heights. Most have rows of one
// size, and some have gaps between them.
fn random_columns(edit rng: Rng) -> Sketch {
  var sketch = empty_list(edit rng), height = 216 + rng.below(144), end = 0
  for _ in 0..2 + rng.below(2) {
    if rng.below(4) == 0 { height = 216 + rng.below(144) }
    (top, pitch) = (rng.below(end + 1), height + [0, 0, 12, rng.below(40)][rng.below(4)])
    inset = 12 + rng.below(60)
    rows =
      List.filled_by(1 + rng.below(30), at => add_part(edit sketch, 0, top + at * pitch, height))
    for row in rows {
      _ = add_part(edit sketch, row, sketch.parts[row].down.start + inset, height - 2 * inset)
    }

    end = max(end, top + rows.size * pitch)
    sketch.requests.push(Request { parts: rows, dimension: :height })
  }

  sketch.parts[0].down.end = end + random_space(edit rng)
  if rng.below(2) == 0 {
    parts = sketch.requests.flat_map(request => request.parts)
    sketch.requests = [Request { parts, dimension: :height }]
  }

  sketch
}

// Whether all of the rows are equal, and could keep their sizes with every label in its place.
fn has_room_for_labels(sketch: Sketch, frame: Int) -> Bool {
  (snapped, unasked) = (sketch.snap(), Sketch { ..sketch, requests: [] }.snap())
  group = group_of(sketch, frame, :height)
  resized = resizing(sketch, snapped, frame)
  var limits = reserved(sketch, snapped, unasked, group)
  for at, part in sketch.parts {
    exact = sketch.exact(at, :height)
    if resized.has(at) {
      limits.push(exactly(exact, placed(snapped, at, :height).size()))
    }

    if part.parent <= frame { continue }

    limit = resized[part.parent] + pixel * 3 / 2
    for end in [exact.start, exact.end] {
      interval = Interval { start: sketch.exact(part.parent, :height).start, end }
      (low, high) = (interval.size() - limit, interval.size() + limit)
      limits.push(Limit { interval, low: low.ceil_div(pixel), high: high / pixel })
    }
  }

  snapped.unmet_requests.is_empty() and has_room(sketch, snapped, group, limits)
}

test "in columns side by side, labels keep their places if there's room" (seed: u64) {
  var rng = random.new(seed)
  columns = random_columns(edit rng)

  // A request that moves nothing has no matching items.
  is_left_alone = left_alone(columns)
  for at, request in columns.requests {
    if is_left_alone[at] or Set.of(members(columns, request)).size == 1 { return }
  }

  for frame, sketch in [columns, on_sheet(columns)] {
    if has_room_for_labels(sketch, frame) { expect_labels_keep_their_places(sketch, frame) }
  }
}
