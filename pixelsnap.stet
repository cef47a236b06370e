// Rounds a nested fractional layout to device pixels, keeping shared edges shared, thin borders
// visible and matching items equal where possible.

pub module

import ./src/fraction

pub type Fraction = fraction.Fraction
pub type FractionError = fraction.FractionError
