import ./solver { demands }
import ./subpixels { per_pixel }

// The frame runs from 0 to 10.4 pixels, and there's an edge a tenth to each side of its far edge.
fn axis_with(far_edge: FarEdge, max_shift: Size? = none) -> Axis {
  exact = [0, 50, 103, 104, 105].map(tenths => tenths * per_pixel / 10)
  var axis = Axis(exact, Span { start: 0, end: 3 }, far_edge, max_shift)
  axis.place()
  axis
}

fn can_stretch(take axis: Axis, end: Size, size: Int) -> Bool {
  axis.solver.grant(demands([Span { start: 0, end }], :exactly, size)) is none
}

test "edges stop at the far edge, from either side" {
  expect axis_with(:nearest).solver.pixels == [0, 5, 10, 10, 11]
  expect axis_with(:at(9)).solver.pixels == [0, 5, 9, 9, 11]
  expect axis_with(:at(12)).solver.pixels == [0, 5, 10, 12, 12]
}

test "only a free far edge moves" {
  expect can_stretch(axis_with(:free), 3, 12)
  expect not can_stretch(axis_with(:nearest), 3, 12)
  expect not can_stretch(axis_with(:at(11)), 3, 12)
}

test "a shift is measured from where an edge stopped" {
  expect can_stretch(axis_with(:at(7), max_shift: 1), 2, 6)
  expect not can_stretch(axis_with(:at(7), max_shift: 1), 2, 5)
}
