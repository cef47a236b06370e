// Panels and sheets, in the cases that were asked for and at their boundaries.
import pixelsnap { Dimension, Fraction, Layout, Rect, root }

test "marking the root fails, and changes nothing" {
  var layout = Layout(Rect(1, 1, 100, 100, over: 3))
  _ = layout.add(root, Rect(1, 1, 10, 10, over: 3))
  (before, dimension) = (layout.snap(Fraction(1)), each(Dimension.all))
  expect layout.mark_panel(root, dimension) fails :root_marked
  expect layout.mark_sheet(root, dimension) fails :root_marked
  expect layout.snap(Fraction(1)) == before
}
