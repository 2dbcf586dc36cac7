// Pressures and silica levels are exact decimals, so that a reading at its limit is never flagged
// by a rounding error.
pub type Number = Decimal(6)
pub type Amount = Number where it >= 0
