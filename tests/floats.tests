// README.md's way to bring in positions from floats.
import pixelsnap { Fraction, Layout, Rect, root }

fn on_grid(edge: F64) -> Int {
  (edge * 1024.0).round().to_int() else panic("not a position")
}

// Each list has the left, top, right and bottom edges, from the window's corner.
fn rect_of(item: [F64; 4], parent: [F64; 4]) -> Rect {
  (left, top) = (on_grid(item[0]), on_grid(item[1]))
  (x, y) = (left - on_grid(parent[0]), top - on_grid(parent[1]))
  Rect(x, y, on_grid(item[2]) - left, on_grid(item[3]) - top, over: 1024)
}

test "a float that isn't rounded overflows at an ordinary size" {
  var layout = Layout(Rect(0, 0, 400, 10))
  tenth = Fraction(3_602_879_701_896_397, 1 << 55)
  expect layout.add(root, Rect { ..Rect(0, 0, 300, 10), x: tenth }) fails :overflow
}

test "edges that are rounded to a grid stay shared, even under different parents" {
  (window, pane) = ([0.0, 0.0, 400.0, 10.0], [0.1, 0.0, 399.9, 10.0])
  var layout = Layout(rect_of(window, window))
  parents = [(root, window), (layout.add(root, rect_of(pane, window)), pane)]
  edges = List.filled_by(1001, at => 0.1 + 0.3997 * F64(at))
  cells = List.filled_by(1000, at => {
    (parent, corners) = parents[at % 2]
    layout.add(parent, rect_of([edges[at], 0.0, edges[at + 1], 10.0], corners))
  })

  // At this scale, even a 1,024th of a unit between two cells would show.
  snapped = layout.snap(Fraction(2000))
  for at in 1..cells.size {
    before = snapped.rect(cells[at - 1])
    expect before.x + before.width == snapped.rect(cells[at]).x
  }
}
