// Why rounding to subpixels first changes neither the order of positions nor their nearest pixels.
part of subpixels

proof fn quotient_floors_once(whole: Int, top: Int, bottom: Int) {
  require bottom > 0
  claim (whole <= (top * per_pixel).floor_div(bottom).floor_div(per_pixel))
    == (whole * bottom <= top)
}

pub proof fn rounding_twice_is_harmless(position: Fraction, scale: Fraction) {
  claim rounded(exactly(position, scale)) == nearest_pixel(position, scale)
}

pub proof fn scaling_keeps_order(a: Fraction, b: Fraction, scale: Fraction) {
  require is_at_most(a, b) and scale.numerator > 0
  claim exactly(a, scale) <= exactly(b, scale)

  (low, factor) = (exactly(a, scale), scale.numerator * per_pixel)
  prove low * scale.denominator * b.denominator <= b.numerator * factor
}

pub proof fn rounding_an_offset_twice_is_harmless(
  origin: Fraction,
  position: Fraction,
  scale: Fraction,
) {
  claim rounded(exactly_between(origin, position, scale)) == nearest_offset(origin, position, scale)

  difference = position.numerator * origin.denominator - origin.numerator * position.denominator
  quotient_rounds_once(
    difference * scale.numerator,
    position.denominator * origin.denominator * scale.denominator,
  )
}

proof fn quotient_rounds_once(top: Int, bottom: Int) {
  require bottom > 0
  claim rounded((top * per_pixel).floor_div(bottom)) == (2 * top + bottom).floor_div(2 * bottom)
}

pub proof fn offsets_keep_order(origin: Fraction, a: Fraction, b: Fraction, scale: Fraction) {
  require is_at_most(a, b) and scale.numerator > 0
  claim exactly_between(origin, a, scale) <= exactly_between(origin, b, scale)

  a_top = a.numerator * origin.denominator - origin.numerator * a.denominator
  b_top = b.numerator * origin.denominator - origin.numerator * b.denominator
  quotients_keep_order(
    a_top,
    a.denominator,
    b_top,
    b.denominator,
    scale.numerator * per_pixel,
    origin.denominator * scale.denominator,
  )
}

proof fn quotients_keep_order(a: Int, a_bottom: Int, b: Int, b_bottom: Int, top: Int, bottom: Int) {
  require a_bottom > 0 and b_bottom > 0 and top > 0 and bottom > 0 and a * b_bottom <= b * a_bottom
  claim (a * top).floor_div(a_bottom * bottom) <= (b * top).floor_div(b_bottom * bottom)

  low = (a * top).floor_div(a_bottom * bottom)
  prove low * bottom * b_bottom <= b * top
}

pub proof fn offset_from_zero_is_position(position: Fraction, scale: Fraction) {
  claim exactly_between(fraction.zero, position, scale) == exactly(position, scale)
  claim nearest_offset(fraction.zero, position, scale) == nearest_pixel(position, scale)
}

pub proof fn subpixels_round_like_their_length(pixels: Int, length: Fraction, scale: Fraction) {
  require rounds_subpixels(pixels, exactly(length, scale))
  claim rounds_length(pixels, length, scale)
}
