// How many seeds to sow, when each one qualifies independently with the same chance.
//
// The number that qualify is binomial. Its exact terms have about as many digits as there are
// seeds, so they're first bounded from both sides with short numbers. The answer is still the exact
// one, since the precision is raised until the bounds decide.
import big { Nat }
import ./fraction { Fraction, divide_exactly, nat }
import ./quantities { Count, max_count }

// Returns the fewest seeds for which the chance of getting fewer than `keep` plants is at most
// `risk`, or none if that's more than a Count holds.
pub fn seeds_to_sow(keep: Count, chance: Fraction, risk: Fraction) -> Count? {
  require not chance.is_zero(), not risk.is_zero()
  claim if result is some(seeds) { seeds >= keep }

  if chance.is_one() { return keep }
  goal = Goal { keep, seed: Odds(chance), risk: Odds(risk) }
  var too_few: Int = keep - 1, enough: Count = keep
  while not goal.is_met_by(enough) {
    if enough == max_count { return none }
    too_few = enough
    enough = min(2 * enough, max_count)
  }

  while enough - too_few > 1 {
    middle = too_few + (enough - too_few) / 2
    if goal.is_met_by(middle) { enough = middle } else { too_few = middle }
  }

  enough
}

// A chance of 1/4 is odds of 1 in favor to 3 against.
type Odds { in_favor: Nat, against: Nat }

fn Odds.new(chance: Fraction) -> Odds {
  against = chance.denominator.checked_sub(chance.numerator) else panic("a chance is at most 1")
  Odds { in_favor: chance.numerator, against }
}

type Goal { keep: Count, seed: Odds, risk: Odds }

fn Goal.is_met_by(self, seeds: Count) -> Bool {
  require seeds >= @keep

  exact_bits_per_seed = @seed.in_favor.add(@seed.against).bit_length()
  var bits: Size = 128
  while bits / exact_bits_per_seed < seeds {
    if @decide(seeds, nat(1).shl(bits)) is some(is_met) { return is_met }
    bits *= 2
  }

  // With the true term as the unit, every other term is a whole number, so even a tie is decided.
  exact_term =
    choose(seeds, @keep).mul(@seed.in_favor.pow(@keep)).mul(@seed.against.pow(seeds - @keep))
  @decide(seeds, exact_term) else panic("nothing was rounded")
}

// Weighs the outcomes that fall short against those that don't, giving the outcome of exactly
// `keep` plants a weight of `unit`. Returns none if rounding leaves it too close to call.
fn Goal.decide(self, seeds: Count, unit: Nat) -> Bool? {
  term = Bounds { low: unit, high: unit }
  var shortfalls = Tail {
    odds: Odds { in_favor: @seed.against, against: @seed.in_favor },
    seeds,
    left: @keep,
    term,
    sum: Bounds { low: nat(0), high: nat(0) },
  }

  var successes = Tail { odds: @seed, seeds, left: seeds - @keep, term, sum: term }

  loop {
    shortfalls.advance()
    successes.advance()
    if shortfalls.upper_bound() is some(most) and @accepts(most, successes.sum.low) { return true }
    if successes.upper_bound() is some(most) and not @accepts(shortfalls.sum.low, most) {
      return false
    }

    if shortfalls.is_spent() and successes.is_spent() { return none }
  }
}

fn Goal.accepts(self, shortfalls: Nat, successes: Nat) -> Bool {
  shortfalls.mul(@risk.against).compare(successes.mul(@risk.in_favor)) <= 0
}

type Bounds { low: Nat, high: Nat }

// A running sum of binomial terms. Each step moves one of the `left` seeds to the side that `odds`
// is in favor of.
type Tail { odds: Odds, seeds: Count, left: Int, term: Bounds, sum: Bounds }

// The next term is this one times the first number, over the second. That ratio only ever falls.
fn Tail.next_ratio(self) -> (Nat, Nat) {
  (@odds.in_favor.mul(nat(@left)), @odds.against.mul(nat(@seeds - @left + 1)))
}

// Adds a few terms, since that costs less than comparing the bounds after each one.
fn Tail.advance(edit self) {
  for _ in 0..min(@left, 16) {
    (above, below) = @next_ratio()
    @term = Bounds {
      low: divide_down(@term.low.mul(above), below),
      high: divide_up(@term.high.mul(above), below),
    }

    @sum = Bounds { low: @sum.low.add(@term.low), high: @sum.high.add(@term.high) }
    @left -= 1
  }
}

// Once the terms are shrinking, those that remain add up to no more than a geometric series.
fn Tail.upper_bound(self) -> Nat? {
  (above, below) = @next_ratio()
  if above.compare(below) >= 0 { return none }
  @sum.high.add(divide_up(@term.high.mul(above), try below.checked_sub(above)))
}

// Returns true if more terms wouldn't raise the lower bound.
fn Tail.is_spent(self) -> Bool { @left == 0 or @term.low.is_zero() }

fn divide_down(number: Nat, divisor: Nat) -> Nat {
  (number.div_rem(divisor) else panic("the divisor is positive")).quotient
}

fn divide_up(number: Nat, divisor: Nat) -> Nat {
  division = number.div_rem(divisor) else panic("the divisor is positive")
  if division.remainder.is_zero() { division.quotient } else { division.quotient.add(nat(1)) }
}

fn choose(from: Count, chosen: Count) -> Nat {
  var ways = nat(1)
  for done in 0..chosen {
    ways = divide_exactly(ways.mul(nat(from - done)), nat(done + 1))
  }

  ways
}
