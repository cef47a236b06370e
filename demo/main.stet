// Draws a toolbar of three bordered buttons at a scale of 1.25. The first picture rounds each
// edge by itself, and the second uses the package.
import pixelsnap { Fraction, ItemId, Layout, PixelRect, Rect, root }

// The toolbar is 40 by 8 units. The rest of these lengths are in thirds of a unit.
const button_xs = [3, 42, 81]
const button_width = 35

fn snapped_borders(scale: Fraction) -> List<PixelRect> {
  var layout = Layout(Rect(0, 0, 40, 8))
  buttons = button_xs.map(x => layout.add(root, Rect(x, 3, button_width, 18, over: 3)))
  gutters = button_xs[1..].map(x => layout.add(root, Rect(x - 4, 3, 4, 18, over: 3)))
  _ = layout.request_equal(buttons, :width)
  _ = layout.request_equal(gutters, :width)

  var sides = List<ItemId>()
  for button in buttons {
    border = layout.add_border(button, Fraction(1))
    sides.extend([border.top, border.right, border.bottom, border.left])
  }

  snapped = layout.snap(scale)
  for stroke in snapped.lacking_room { Log.line("item {Int(stroke.item)} lacks room") }
  for request in snapped.unmet_requests { Log.line("request {Int(request)} wasn't met") }
  sides.map(side => snapped.rect(side))
}

fn careless_borders() -> List<PixelRect> {
  button_xs.flat_map(x => [
    rounded(x, 3, button_width, 3),
    rounded(x + button_width - 3, 3, 3, 18),
    rounded(x, 18, button_width, 3),
    rounded(x, 3, 3, 18),
  ])
}

fn rounded(x: Int, y: Int, width: Int, height: Int) -> PixelRect {
  (left, top) = (nearest_pixel(x), nearest_pixel(y))
  PixelRect {
    x: left,
    y: top,
    width: nearest_pixel(x + width) - left,
    height: nearest_pixel(y + height) - top,
  }
}

fn nearest_pixel(thirds: Int) -> Int { (thirds * 5 + 6) / 12 }

fn draw(title: Str, rects: [PixelRect]) {
  Console.print(title)
  for y in 0..10 {
    var row = ""
    for x in 0..50 {
      is_ink =
        rects.any(rect => rect.x <= x < rect.x + rect.width and rect.y <= y < rect.y + rect.height)
      row.push(if is_ink { '#' } else { '.' })
    }

    Console.print(row)
  }
}

fn main() {
  draw("Each edge rounded by itself:", careless_borders())
  draw("\nSnapped:", snapped_borders(Fraction(5, 4)))
}
