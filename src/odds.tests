fn one_in(outcomes: Int) -> Fraction { Fraction.of(1, outcomes) }

test "the textbook counts for at least one plant" {
  expect [2, 4, 8, 16, 64].map(n => seeds_to_sow(1, one_in(n), one_in(20))) == [5, 11, 23, 47, 191]
  expect [2, 4, 8, 16, 64].map(n => seeds_to_sow(1, one_in(n), one_in(100))) == [7, 17, 35, 72, 293]
}

test "when every seed qualifies, none is spare" {
  expect seeds_to_sow(40, one_in(1), one_in(1000)) == 40
}

test "a risk that's met exactly is met, and one that's missed by a hair isn't" {
  // Two seeds that each have a chance of 9/10 both fail once in 100 times.
  expect seeds_to_sow(1, Fraction.of(9, 10), one_in(100)) == 2

  all_fail = nat(10).pow(300)
  expect seeds_to_sow(1, Fraction.of(9, 10), Fraction(nat(1), all_fail)) == 300
  expect seeds_to_sow(1, Fraction.of(9, 10), Fraction(nat(1), all_fail.add(nat(1)))) == 301

  // By symmetry, 1,999 tosses give at least 1,000 heads half of the time.
  expect seeds_to_sow(1000, one_in(2), one_in(2)) == 1999
}

test "a large sowing that ties at 50% is counted without its exact terms" {
  expect seeds_to_sow(1_000_000, one_in(2), one_in(2)) == 1_999_999
  expect seeds_to_sow(1_000_000, one_in(2), Fraction.of(499_999, 1_000_000)) == 2_000_000
}

test "a tie is decided when many terms add up to it" {
  // Of the 3^100 outcomes of 100 seeds, 2^100 have no plant, 100 * 2^99 one, and 4,950 * 2^98 two.
  shortfalls = nat(2).pow(98).mul(nat(4 + 200 + 4950))
  outcomes = nat(3).pow(100)
  expect seeds_to_sow(3, one_in(3), Fraction(shortfalls, outcomes)) == 100
  expect seeds_to_sow(3, one_in(3), Fraction(shortfalls, outcomes.add(nat(1)))) == 101
}

test "a very rare plant" {
  // This is ln(1/20) / ln(1 - 1/4^20) rounded up, worked out separately to 60 digits.
  expect seeds_to_sow(1, one_in(1 << 40), one_in(20)) == 3_293_842_468_475
  expect seeds_to_sow(1, one_in(1 << 60), one_in(20)) is none
}

type Small = Int where 1 <= it <= 12

// The model sows one seed at a time, and keeps the exact weight of each number of plants so far.
fn model_seeds(keep: Int, good: Int, bad: Int, risk: Fraction) -> Int {
  var weights = List.filled(keep, nat(0)), total = nat(1), seeds = 0
  weights[0] = nat(1)
  loop {
    var short = nat(0)
    for weight in weights { short = short.add(weight) }
    if short.mul(risk.denominator).compare(total.mul(risk.numerator)) <= 0 { return seeds }

    for plants in reverse 0..keep {
      weights[plants] = weights[plants].mul(nat(bad))
      if plants > 0 {
        weights[plants] = weights[plants].add(weights[plants - 1].mul(nat(good)))
      }
    }

    total = total.mul(nat(good + bad))
    seeds += 1
  }
}

test "matches an exact model" (
  keep: Small,
  scale: Small,
  good: Small,
  bad: Small,
  lost: Small,
  won: Small,
) {
  risk = Fraction.of(lost, lost + won.pow(3))
  expect seeds_to_sow(keep * scale, Fraction.of(good, good + bad), risk)
    == model_seeds(keep * scale, good, bad, risk)
}
