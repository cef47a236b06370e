// Device positions in fixed point. Exact fractions decide which edges coincide and what order they
// come in. Subpixels only decide which pixel is nearest, and rounding down to one never changes
// that.
import big { Integer }
import ./fraction { Fraction }

pub const per_pixel = 1 << 16

// This leaves room in an Int for sums of positions in subpixels.
pub const max_pixel = 1 << 40

// Returns `length * scale` in subpixels, rounded down, or none if it's beyond max_pixel.
pub fn of(length: Fraction, scale: Fraction) -> Int? {
  top = Integer.from_i128(i128(length.numerator) * scale.numerator).mul_int(per_pixel)
  bottom = Integer.from_i128(i128(length.denominator) * scale.denominator)
  division = top.div_rem_floor(bottom) else panic("denominators are positive")
  subpixels = try division.quotient.to_int()
  if -max_pixel * per_pixel <= subpixels <= max_pixel * per_pixel { subpixels } else { none }
}

pub fn floor(subpixels: Int) -> Int { subpixels.floor_div(per_pixel) }

pub fn ceil(subpixels: Int) -> Int { subpixels.ceil_div(per_pixel) }

// Halves round up on both sides of zero, so moving a layout by whole pixels changes no size.
pub fn nearest(subpixels: Int) -> Int { floor(subpixels + per_pixel / 2) }

pub spec fn is_in_range(subpixels: Int) -> Bool {
  -max_pixel * per_pixel <= subpixels <= max_pixel * per_pixel
}
