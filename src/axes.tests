import ./solver { Span, demands }
import ./subpixels { per_pixel }

// Both frames are 10 pixels long, and start with an item of 5.
fn two_axes() -> [Axis; 2] {
  exact = [0, 5, 10].map(pixels => pixels * per_pixel)
  axis = Axis(exact, Span { start: 0, end: 2 }, :nearest, none)
  [axis, axis]
}

fn sized(size: Int) -> List<Demand> { demands([Span { start: 0, end: 1 }], :exactly, size) }

test "if one axis has no room, the other is left as it was" {
  var axes = two_axes()
  expect grant(edit axes, [sized(6), sized(11)]) is not none
  expect axes[0].solver.pixels == [0, 5, 10]
  expect grant(edit axes, [sized(7), sized(8)]) is none
}

test "a grant has one number on both axes, whatever each had granted before" {
  var axes = two_axes()
  for _ in 0..3 { _ = axes[1].solver.grant([]) }
  expect grant(edit axes, [sized(6), sized(6)]) is none
  first = latest_grant(axes)
  expect grant(edit axes, [sized(7), []])?.chain.blocker == first
  expect grant(edit axes, [[], sized(7)])?.chain.blocker == first

  revoke(edit axes, first)
  expect grant(edit axes, [sized(7), sized(7)]) is none
}
