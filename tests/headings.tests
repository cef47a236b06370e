// On a sheet, equal rows change the sheet's length, and not the headings around them.
import pixelsnap { Fraction, ItemId, Layout, Rect, Snapped, root }

// Each section is a count of rows and their height. The gap follows every row.
data Listing { heading: Int, gap: Int, sections: List<(Int, Int)> }

// The snapped heights of the sheet and its headings, and the distinct ones of each section's rows.
data Heights { sheet: Int, headings: List<Int>, rows: List<List<Int>> }

fn Listing.snap(self) -> Heights {
  length = @sections.sum(((count, height)) => @heading + count * (height + @gap))
  var layout = Layout(Rect(0, 0, 400, 600))
  sheet = layout.add(root, Rect(0, 0, 400, length))
  layout.mark_sheet(sheet, :height)

  var headings = List<ItemId>(), sections = List<List<ItemId>>(), y = 0
  for (count, height) in @sections {
    headings.push(layout.add(sheet, Rect(0, y, 400, @heading)))
    rows = List.filled_by(count, at => {
      layout.add(sheet, Rect(0, y + @heading + at * (height + @gap), 400, height))
    })

    _ = layout.request_equal(rows, :height)
    sections.push(rows)
    y += @heading + count * (height + @gap)
  }

  snapped = layout.snap(Fraction(5, 4))
  expect snapped.unmet_requests.is_empty()
  Heights {
    sheet: snapped.rect(sheet).height,
    headings: heights(snapped, headings),
    rows: sections.map(rows => Set.of(heights(snapped, rows)).keys()),
  }
}

fn heights(snapped: Snapped, items: [ItemId]) -> List<Int> {
  items.map(item => snapped.rect(item).height)
}

test "a heading between two sections of touching rows keeps its size" {
  (sections, sheet, second) = each(
    ([(100, 18), (100, 21)], 4960, 26),
    ([(1000, 18), (1000, 21)], 49_060, 26),
    ([(40, 18), (20, 18)], 1440, 23),
  )

  expect Listing { heading: 24, gap: 0, sections: copy sections[..] }.snap()
    == Heights { sheet, headings: [30, 30], rows: [[23], [second]] }
}

test "a heading above rows with narrow gaps keeps its size" {
  // A gap can't be less than a pixel, so each row takes up 24.
  count = each(1, 3)
  expect Listing { heading: 32, gap: 1, sections: List.filled(count, (100, 18)) }.snap()
    == Heights {
      sheet: 2440 * count,
      headings: List.filled(count, 40),
      rows: List.filled(count, [23]),
    }
}
