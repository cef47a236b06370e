# pixelsnap

Rounds a nested fractional layout to device pixels at any scale, keeping shared edges shared, thin borders visible and matching items equal where possible.
