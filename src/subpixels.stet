// Device positions in fixed point. Exact fractions decide which edges coincide and what order they
// come in. Subpixels only decide which pixel is nearest, and rounding down to one never changes
// that.
part subpixels_lemmas

import big { Integer }
import ./fraction { Fraction, is_at_most }

pub const per_pixel = 1 << 16

// This leaves room in an Int for sums of positions in subpixels.
pub const max_pixel = 1 << 40

// No two positions that are in range are further apart than this many subpixels.
const max_offset = 2 * max_pixel * per_pixel + 1

// Returns `length * scale` in subpixels, rounded down, or none if it's beyond max_pixel.
pub fn of(length: Fraction, scale: Fraction) -> Int? {
  claim if result is some(subpixels) { subpixels == exactly(length, scale) }
  claim (result is not none) == is_in_range(exactly(length, scale))

  top = Integer.from_i128(i128(length.numerator) * scale.numerator).mul_int(per_pixel)
  bottom = Integer.from_i128(i128(length.denominator) * scale.denominator)
  division = top.div_rem_floor(bottom) else panic("denominators are positive")
  prove division.quotient.value() == exactly(length, scale)
  subpixels = try division.quotient.to_int()
  if -max_pixel * per_pixel <= subpixels <= max_pixel * per_pixel { subpixels } else { none }
}

// Returns `(position - origin) * scale` in subpixels, rounded down. Each of the two has to be in
// range, but their difference needn't be, nor even fit in a Fraction.
pub fn between(origin: Fraction, position: Fraction, scale: Fraction) -> Int {
  claim result == exactly_between(origin, position, scale) and is_offset(result)

  difference =
    i128(position.numerator) * origin.denominator - i128(origin.numerator) * position.denominator

  common = i128(position.denominator) * origin.denominator
  top = Integer.from_i128(difference).mul_int(scale.numerator).mul_int(per_pixel)
  bottom = Integer.from_i128(common).mul_int(scale.denominator)
  division = top.div_rem_floor(bottom) else panic("denominators are positive")
  prove division.quotient.value() == exactly_between(origin, position, scale)
  if division.quotient.to_int() is some(subpixels) and -max_offset <= subpixels <= max_offset {
    return subpixels
  }

  panic("both positions are in range")
}

// Returns the least and the greatest whole sizes that are within a pixel of `length * scale`, which
// has to be in range.
pub fn sizes_within_a_pixel(length: Fraction, scale: Fraction) -> (Int, Int) {
  claim every pixels: Int {
    (result.0 <= pixels <= result.1) == is_within_a_pixel(pixels, length, scale)
  }

  // Subpixels are rounded down, so the way to round the length up is to measure it backward.
  forward = between(fraction.zero, length, scale)
  backward = between(length, fraction.zero, scale)
  spec top = length.numerator * scale.numerator
  spec bottom = length.denominator * scale.denominator
  prove every pixels: Int {
    (-floor(backward) - 1 <= pixels <= floor(forward) + 1)
      == is_within_a_pixel(pixels, length, scale)
  } by {
    quotient_floors_once(pixels - 1, top, bottom)
    quotient_floors_once(-pixels - 1, -top, bottom)
  }

  (-floor(backward) - 1, floor(forward) + 1)
}

pub spec fn is_within_a_pixel(pixels: Int, length: Fraction, scale: Fraction) -> Bool {
  (top, bottom) = (length.numerator * scale.numerator, length.denominator * scale.denominator)
  (pixels - 1) * bottom <= top <= (pixels + 1) * bottom
}

pub fn floor(subpixels: Int) -> Int { subpixels.floor_div(per_pixel) }

pub fn ceil(subpixels: Int) -> Int { subpixels.ceil_div(per_pixel) }

// Halves round up on both sides of zero, so moving a layout by whole pixels changes no size.
pub fn nearest(subpixels: Int) -> Int { floor(subpixels + per_pixel / 2) }

pub spec fn is_in_range(subpixels: Int) -> Bool {
  -max_pixel * per_pixel <= subpixels <= max_pixel * per_pixel
}

pub spec fn exactly(length: Fraction, scale: Fraction) -> Int {
  (length.numerator * scale.numerator * per_pixel).floor_div(length.denominator * scale.denominator)
}

pub spec fn is_offset(subpixels: Int) -> Bool { -max_offset <= subpixels <= max_offset }

pub spec fn exactly_between(origin: Fraction, position: Fraction, scale: Fraction) -> Int {
  difference = position.numerator * origin.denominator - origin.numerator * position.denominator
  bottom = position.denominator * origin.denominator * scale.denominator
  (difference * scale.numerator * per_pixel).floor_div(bottom)
}

// The pixel that's nearest to `position * scale`, where halves round up.
pub spec fn nearest_pixel(position: Fraction, scale: Fraction) -> Int {
  bottom = position.denominator * scale.denominator
  (2 * position.numerator * scale.numerator + bottom).floor_div(2 * bottom)
}

// The same, of `(position - origin) * scale`.
pub spec fn nearest_offset(origin: Fraction, position: Fraction, scale: Fraction) -> Int {
  difference = position.numerator * origin.denominator - origin.numerator * position.denominator
  bottom = position.denominator * origin.denominator * scale.denominator
  (2 * difference * scale.numerator + bottom).floor_div(2 * bottom)
}

pub spec fn rounded(subpixels: Int) -> Int { (subpixels + per_pixel / 2).floor_div(per_pixel) }

// The pixels are `length * scale` rounded down or up, but are at least one.
pub spec fn rounds_length(pixels: Int, length: Fraction, scale: Fraction) -> Bool {
  (top, bottom) = (length.numerator * scale.numerator, length.denominator * scale.denominator)
  pixels >= 1 and top < (pixels + 1) * bottom and (pixels == 1 or (pixels - 1) * bottom < top)
}

// The same, of a length in subpixels.
pub spec fn rounds_subpixels(pixels: Int, subpixels: Int) -> Bool {
  pixels >= 1
    and subpixels < (pixels + 1) * per_pixel
    and (pixels == 1 or (pixels - 1) * per_pixel < subpixels)
}
