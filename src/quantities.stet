// The numbers that a breeder writes, and that a plan counts.
import big { Nat }
import ./fraction { Fraction, nat }

// Not a rule of breeding: this is the largest power of ten that an Int holds.
pub const max_count = 1_000_000_000_000_000_000

pub type Count = Int where 1 <= it <= max_count

// The most generations that one step can make. Each takes memory, so a slip has to be refused.
pub const max_times = 100

pub type Times = Int where 1 <= it <= max_times

// The most plants that a sowing can keep if it could fall short. The time to count its seeds grows
// with the square root of its plants, and can be over ten seconds for this many.
pub const max_kept_by_chance = 1_000_000_000

// `digits` is the number as it was written, such as 99.5.
pub data Percentage { digits: Text, fraction: Fraction }

pub fn Percentage.whole(percent: u8) -> Percentage {
  Percentage { digits: "{percent}", fraction: Fraction.of(percent, 100) }
}

// Reads a decimal number of any size, with any number of places.
pub fn Percentage.parse(digits: Str) -> Percentage? {
  (whole, after_point) = digits.cut('.')
  if whole.is_empty() or after_point == "" { return none }
  places = after_point else ""
  scaled = try Nat.parse_decimal("{whole}{places}", digits.size)
  scale = nat(10).pow(places.size).mul(nat(100))
  Percentage { digits, fraction: Fraction(scaled, scale) }
}

test "a percentage is read exactly" {
  expect Percentage.parse("99.5")?.fraction == Fraction.of(199, 200)
  expect Percentage.parse("100.0")?.fraction == Fraction.of(1, 1)
  expect Percentage.parse("100.01")?.fraction == Fraction.of(10_001, 10_000)
  expect Percentage.parse(each("", ".5", "5.", "1.2.3", "-5", "1e1")) is none
}
