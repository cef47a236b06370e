// On a sheet, equal rows change the sheet's length, and not the headings around them.
import pixelsnap { Fraction, ItemId, Layout, Rect, Stroke, root }
import random { Rng }

import ./helpers/list_sketches { add_part, add_section, empty_list, on_sheet, random_space }
import ./helpers/measuring { heights }
import ./helpers/sketch { Request, Sketch, is_near, pixel, placed }

// Each section is a count of rows and their height. The gap follows every row.
data Listing { heading: Int, gap: Int, sections: List<(Int, Int)> }

// The snapped heights of the sheet and its headings, and the distinct ones of each section's rows.
data Heights { sheet: Int, headings: List<Int>, rows: List<List<Int>> }

fn Listing.snap(self) -> Heights {
  length = @sections.sum(((count, height)) => @heading + count * (height + @gap))
  var layout = Layout(Rect(0, 0, 400, 600))
  sheet = layout.add(root, Rect(0, 0, 400, length))
  layout.mark_sheet(sheet, :height)

  var headings = List<ItemId>(), sections = List<List<ItemId>>(), y = 0
  for (count, height) in @sections {
    headings.push(layout.add(sheet, Rect(0, y, 400, @heading)))
    rows = List.filled_by(count, at => {
      layout.add(sheet, Rect(0, y + @heading + at * (height + @gap), 400, height))
    })

    _ = layout.request_equal(rows, :height)
    sections.push(rows)
    y += @heading + count * (height + @gap)
  }

  snapped = layout.snap(Fraction(5, 4))
  expect snapped.unmet_requests.is_empty()
  Heights {
    sheet: snapped.rect(sheet).height,
    headings: heights(snapped, headings),
    rows: sections.map(rows => Set.of(heights(snapped, rows)).keys()),
  }
}

test "a heading between two sections of touching rows keeps its size" {
  (sections, sheet, second) = each(
    ([(100, 18), (100, 21)], 4960, 26),
    ([(1000, 18), (1000, 21)], 49_060, 26),
    ([(40, 18), (20, 18)], 1440, 23),
  )

  expect Listing { heading: 24, gap: 0, sections: copy sections[..] }.snap()
    == Heights { sheet, headings: [30, 30], rows: [[23], [second]] }
}

test "a heading above rows with narrow gaps keeps its size" {
  // A gap can't be less than a pixel, so each row takes up 24.
  count = each(1, 3)
  expect Listing { heading: 32, gap: 1, sections: List.filled(count, (100, 18)) }.snap()
    == Heights {
      sheet: 2440 * count,
      headings: List.filled(count, 40),
      rows: List.filled(count, [23]),
    }
}

test "a heading keeps its size beside matching items that it isn't part of" {
  var layout = Layout(Rect(0, 0, 400, 600))
  sheet = layout.add(root, Rect(0, 0, 400, 2400))
  layout.mark_sheet(sheet, :height)
  sidebars = [0, 1].map(at => layout.add(sheet, Rect(300 + 50 * at, at, 50, 2399)))
  heading = layout.add(sheet, Rect(0, 10, 300, 32))
  rows = List.filled_by(100, at => layout.add(sheet, Rect(0, 42 + 19 * at, 300, 18)))
  for alike in [sidebars, rows] { _ = layout.request_equal(alike, :height) }
  snapped = layout.snap(Fraction(5, 4))
  expect snapped.rect(heading).height == 40 and snapped.unmet_requests.is_empty()
}

// A heading may have a line along its bottom, or hold a label, which may match those in the others.
fn add_heading(edit sketch: Sketch, edit rng: Rng, top: Int, edit labels: List<Int>) -> Int {
  height = [12 + rng.below(48), 150 + rng.below(400)][rng.below(2)]
  heading = add_part(edit sketch, 0, top, height)
  if height >= 150 and rng.below(2) == 0 {
    line = add_part(edit sketch, heading, top + height - 12, 12)
    sketch.strokes.push(Stroke { item: ItemId(line), thickness: :height })
  }

  if height >= 150 and rng.below(2) == 0 {
    labels.push(add_part(edit sketch, heading, top + rng.below(30), 101))
  }

  heading
}

// Returns a sheet of sections, and the headings that are above, between and below them.
fn random_sections(edit rng: Rng) -> (Sketch, List<Int>) {
  var sketch = empty_list(edit rng), headings = List<Int>(), labels = List<Int>(), end = 0
  for at in 0..2 + rng.below(4) {
    if at > 0 { end = add_section(edit sketch, edit rng, end) }
    heading = add_heading(edit sketch, edit rng, end + random_space(edit rng), edit labels)
    headings.push(heading)
    end = sketch.parts[heading].down.end + random_space(edit rng)
  }

  sketch.parts[0].down.end = end
  if rng.below(2) == 0 {
    sketch.requests.push(Request { parts: labels, dimension: :height })
  }

  (on_sheet(sketch), headings.map(part => part + 1))
}

test "whatever a sheet's rows are like, its headings and its footer keep their sizes" (seed: u64) {
  var rng = random.new(seed)
  (sketch, headings) = random_sections(edit rng)
  snapped = sketch.snap()
  for part in headings {
    expect is_near(placed(snapped, part, :height).size(), sketch.exact(part, :height))
  }
}

test "the blank space above a heading doesn't take the drift of a sheet's rows either" (seed: u64) {
  var rng = random.new(seed)
  (sketch, headings) = random_sections(edit rng)

  // The first two edges are the root's, which isn't on the sheet.
  edges = sketch.edges(sketch.snap(), :height)[2..].sorted()
  for part in headings {
    at = edges.partition_point(edge => edge.0 < sketch.exact(part, :height).start)
    if at == 0 { continue }

    // It may take the last row's error, which is up to a pixel, and each of its edges is rounded.
    (above, top) = (edges[at - 1], edges[at])
    expect ((top.1 - above.1) * pixel - (top.0 - above.0)).abs() <= 3 * pixel
  }
}
