// Whole cents of the home currency, and percentages.

// The most that a lot may sell for or cost, which is a trillion. With that limit, a shifted amount
// times a percentage fits in an Int.
pub const max_lot_cents = 100_000_000_000_000

// A shift can double an amount.
pub type Cents = Int where 0 <= it <= 2 * max_lot_cents

// Percentages are counted in basis points, which are hundredths of a percent.
pub const hundred_percent = 10_000

pub type BasisPoints = Int where 0 <= it <= hundred_percent

// How much of a part one supplier provides.
pub type Share = Int where 1 <= it <= hundred_percent

// The whole cents on either side of an exact amount. Each use takes the side that's worse for the
// lot, so that rounding can't help it.
pub data Bounds { low: Cents, high: Cents } where low <= high

// An amount or a percentage as people write it.
pub type Hundredths = Decimal(2)
