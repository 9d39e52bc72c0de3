// How many seeds to sow, when each one qualifies independently with the same chance.
//
// The number that qualify is binomial. Its exact terms have about as many digits as there are
// seeds, so they're first bounded from both sides with short numbers. The answer is still the exact
// one, since the precision is raised until the bounds decide.
part odds_rules

import big { Nat }
import ./binomial
import ./fraction { Fraction, divide_exactly, nat }
import ./quantities { Count, max_count, max_kept_by_chance }

// Returns the fewest seeds for which the chance of getting fewer than `keep` plants is at most
// `risk`, or none if that's more than a Count holds.
pub fn seeds_to_sow(keep: Count, chance: Fraction, risk: Fraction) -> Count? {
  require not chance.is_zero(), not risk.is_zero()
  proved require is_quick_to_count(keep, chance)
  claim if result is some(seeds) { seeds >= keep }
  claim if result is some(seeds) { is_fewest(seeds, keep, chance, risk) }
  claim if result is none { not is_enough(max_count, keep, chance, risk) }

  proof binomial.sure_seeds_never_fall_short(chance.numerator.value(), keep, keep)
  if chance.is_one() { return keep }
  goal = Goal { keep, seed: Odds(chance), risk: Odds(risk) }
  var too_few: Int = keep - 1, enough: Count = keep
  while not goal.is_met_by(enough) {
    // The answer is above `too_few`.
    invariant keep - 1 <= too_few < enough
    invariant too_few < keep or not is_enough(too_few, keep, chance, risk)

    if enough == max_count { return none }
    too_few = enough
    enough = min(2 * enough, max_count)
  }

  while enough - too_few > 1 {
    // It's also at most `enough`.
    invariant keep - 1 <= too_few < enough
    invariant too_few < keep or not is_enough(too_few, keep, chance, risk)
    invariant is_enough(enough, keep, chance, risk)

    middle = too_few + (enough - too_few) / 2
    if goal.is_met_by(middle) { enough = middle } else { too_few = middle }
  }

  prove every fewer in 0..enough { not is_enough(fewer, keep, chance, risk) } by {
    more_seeds_are_enough(fewer, too_few, keep, chance, risk)
  }

  enough
}

pub fn is_quick_to_count(keep: Count, chance: Fraction) -> Bool {
  keep <= max_kept_by_chance or chance.is_one()
}

// The chance that fewer than `keep` of the seeds qualify is at most `risk`.
pub spec fn is_enough(seeds: Int, keep: Int, chance: Fraction, risk: Fraction) -> Bool {
  good = chance.numerator.value()
  bad = chance.denominator.value() - good
  seeds >= keep
    and bad >= 0
    and binomial.shortfalls(good, bad, seeds, keep) * risk.denominator.value()
      <= binomial.all_outcomes(good, bad, seeds) * risk.numerator.value()
}

pub spec fn is_fewest(seeds: Int, keep: Int, chance: Fraction, risk: Fraction) -> Bool {
  opaque
  is_enough(seeds, keep, chance, risk)
    and every fewer in 0..seeds { not is_enough(fewer, keep, chance, risk) }
}

// A chance of 1/4 is odds of 1 in favor to 3 against.
type Odds { in_favor: Nat, against: Nat }

fn Odds.new(chance: Fraction) -> Odds {
  against = chance.denominator.checked_sub(chance.numerator) else panic("a chance is at most 1")
  Odds { in_favor: chance.numerator, against }
}

type Goal { keep: Count, seed: Odds, risk: Odds }

fn Goal.is_met_by(self, seeds: Count) -> Bool {
  require seeds >= @keep
  proved require @seed.is_uncertain()
  claim result == @is_within_risk(seeds)

  // With even odds, winning a majority of an odd number of seeds is as likely as losing it. That's
  // a tie at 50% confidence however many seeds there are, and rounded sums can't decide a tie.
  if @seed.in_favor == @seed.against and seeds == 2 * @keep - 1 {
    spec ways = @seed.in_favor.value()
    proof binomial.tails_add_up(ways, ways, seeds, @keep)
    proof scaling_keeps_order(
      @risk.against.value(),
      @risk.in_favor.value(),
      binomial.shortfalls(ways, ways, seeds, @keep),
    )
    return @accepts(nat(1), nat(1))
  }

  exact_bits_per_seed = @seed.in_favor.add(@seed.against).bit_length()
  var bits: Size = 128
  while bits / exact_bits_per_seed < seeds {
    if @decide(seeds, nat(1).shl(bits)) is some(is_met) { return is_met }
    bits *= 2
  }

  // With the true term as the unit, every other term is a whole number, so even a tie is decided.
  exact_term =
    choose(seeds, @keep).mul(@seed.in_favor.pow(@keep)).mul(@seed.against.pow(seeds - @keep))
  @decide(seeds, exact_term) else panic("nothing was rounded")
}

// Weighs the outcomes that fall short against those that don't, giving the outcome of exactly
// `keep` plants a weight of `unit`. Returns none if rounding leaves it too close to call.
fn Goal.decide(self, seeds: Count, unit: Nat) -> Bool? {
  require seeds >= @keep, not unit.is_zero()
  proved require @seed.is_uncertain()
  claim if result is some(is_met) { is_met == @is_within_risk(seeds) }

  spec good = @seed.in_favor.value()
  spec bad = @seed.against.value()
  spec lost = Weight {
    outcomes: binomial.shortfalls(good, bad, seeds, @keep),
    unit: unit.value(),
    outcomes_per_unit: binomial.term(good, bad, seeds, @keep),
  }

  spec won = Weight { ..lost, outcomes: binomial.all_outcomes(good, bad, seeds) - lost.outcomes }
  proof binomial.terms_mirror(good, bad, seeds, @keep)
  proof binomial.tails_add_up(good, bad, seeds, @keep)
  proof binomial.terms_add_up(bad, good, seeds, seeds - @keep + 1)

  term = Bounds { low: unit, high: unit }
  var shortfalls = Tail {
    odds: Odds { in_favor: @seed.against, against: @seed.in_favor },
    seeds,
    left: @keep,
    term,
    sum: Bounds { low: nat(0), high: nat(0) },
  }

  var successes = Tail { odds: @seed, seeds, left: seeds - @keep, term, sum: term }

  loop {
    // Rounding is always outward, so each pair of bounds still holds its exact weight.
    invariant shortfalls.tracks(lost) and successes.tracks(won)

    shortfalls.advance(proof_only(lost))
    successes.advance(proof_only(won))
    if shortfalls.upper_bound(proof_only(lost)) is some(most)
        and @accepts(most, successes.sum.low) {
      proof bounds_decide(
        lost,
        most.value(),
        @risk.against.value(),
        won,
        successes.sum.low.value(),
        @risk.in_favor.value(),
      )
      return true
    }

    if successes.upper_bound(proof_only(won)) is some(most)
        and not @accepts(shortfalls.sum.low, most) {
      proof bounds_decide(
        won,
        most.value(),
        @risk.in_favor.value(),
        lost,
        shortfalls.sum.low.value(),
        @risk.against.value(),
      )
      return false
    }

    if shortfalls.is_spent() and successes.is_spent() { return none }
  }
}

fn Goal.accepts(self, shortfalls: Nat, successes: Nat) -> Bool {
  shortfalls.mul(@risk.against).compare(successes.mul(@risk.in_favor)) <= 0
}

type Bounds { low: Nat, high: Nat }

// A running sum of binomial terms. Each step moves one of the `left` seeds to the side that `odds`
// is in favor of.
type Tail { odds: Odds, seeds: Count, left: Int, term: Bounds, sum: Bounds }

// The next term is this one times the first number, over the second. That ratio only ever falls.
fn Tail.next_ratio(self) -> (Nat, Nat) {
  claim result.0.value() == @above() and result.1.value() == @below()

  (@odds.in_favor.mul(nat(@left)), @odds.against.mul(nat(@seeds - @left + 1)))
}

// Adds a few terms, since that costs less than comparing the bounds after each one.
fn Tail.advance(edit self, whole: ProofOnly<Weight>) {
  proved require @tracks(whole)
  claim @tracks(whole)

  for done in 0..min(@left, 16) {
    invariant @left == old @left - done and @tracks(whole)

    spec before = self
    (above, below) = @next_ratio()
    @term = Bounds {
      low: divide_down(@term.low.mul(above), below),
      high: divide_up(@term.high.mul(above), below),
    }

    @sum = Bounds { low: @sum.low.add(@term.low), high: @sum.high.add(@term.high) }
    @left -= 1
    proof rounding_outward_keeps_track(before, self, whole)
  }
}

// Once the terms are shrinking, those that remain add up to no more than a geometric series.
fn Tail.upper_bound(self, whole: ProofOnly<Weight>) -> Nat? {
  proved require @tracks(whole)
  claim if result is some(most) { whole.is_at_most(most.value()) }

  (above, below) = @next_ratio()
  if above.compare(below) >= 0 { return none }
  rest = divide_up(@term.high.mul(above), try below.checked_sub(above))
  proof series_covers_the_rest(self, rest.value(), whole)
  @sum.high.add(rest)
}

// Returns true if more terms wouldn't raise the lower bound.
fn Tail.is_spent(self) -> Bool { @left == 0 or @term.low.is_zero() }

fn divide_down(number: Nat, divisor: Nat) -> Nat {
  claim result.value() * divisor.value() <= number.value()

  (number.div_rem(divisor) else panic("the divisor is positive")).quotient
}

fn divide_up(number: Nat, divisor: Nat) -> Nat {
  claim result.value() * divisor.value() >= number.value()

  division = number.div_rem(divisor) else panic("the divisor is positive")
  if division.remainder.is_zero() { division.quotient } else { division.quotient.add(nat(1)) }
}

fn choose(from: Count, chosen: Count) -> Nat {
  var ways = nat(1)
  for done in 0..chosen {
    ways = divide_exactly(ways.mul(nat(from - done)), nat(done + 1))
  }

  ways
}
