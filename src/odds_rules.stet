// Why the rounded sums give the exact answer.
part of odds

spec fn Odds.is_uncertain(self) -> Bool { @in_favor.value() > 0 and @against.value() > 0 }

spec fn Goal.is_within_risk(self, seeds: Int) -> Bool {
  lost = binomial.shortfalls(@seed.in_favor.value(), @seed.against.value(), seeds, @keep)
  won = binomial.all_outcomes(@seed.in_favor.value(), @seed.against.value(), seeds) - lost
  lost * @risk.against.value() <= won * @risk.in_favor.value()
}

// The exact weight of some outcomes, which is outcomes * unit / outcomes_per_unit.
spec data Weight { outcomes: Int, unit: Int, outcomes_per_unit: Int }

spec fn Weight.is_scaled(self) -> Bool { @unit > 0 and @outcomes_per_unit > 0 }

spec fn Weight.is_at_least(self, bound: Int) -> Bool {
  @outcomes * @unit >= bound * @outcomes_per_unit
}

spec fn Weight.is_at_most(self, bound: Int) -> Bool {
  @outcomes * @unit <= bound * @outcomes_per_unit
}

spec fn Bounds.contain(self, weight: Weight) -> Bool {
  weight.is_at_least(@low.value()) and weight.is_at_most(@high.value())
}

spec fn Tail.above(self) -> Int { @odds.in_favor.value() * @left }

spec fn Tail.below(self) -> Int { @odds.against.value() * (@seeds - @left + 1) }

spec fn Tail.exact_term(self) -> Int {
  binomial.term(@odds.against.value(), @odds.in_favor.value(), @seeds, @left)
}

// The outcomes in the terms that haven't been added yet.
spec fn Tail.exact_rest(self) -> Int {
  binomial.shortfalls(@odds.against.value(), @odds.in_favor.value(), @seeds, @left)
}

// The bounds hold the exact term, and the part of `whole` that has been added so far.
spec fn Tail.tracks(self, whole: Weight) -> Bool {
  @odds.is_uncertain()
    and 0 <= @left <= @seeds
    and whole.is_scaled()
    and @term.contain(Weight { ..whole, outcomes: @exact_term() })
    and @sum.contain(Weight { ..whole, outcomes: whole.outcomes - @exact_rest() })
}

proof fn rounding_outward_keeps_track(before: Tail, after: Tail, whole: Weight) {
  require before.tracks(whole), before.left > 0
  require after.odds == before.odds, after.seeds == before.seeds, after.left == before.left - 1
  require after.term.low.value() * before.below() <= before.term.low.value() * before.above()
  require after.term.high.value() * before.below() >= before.term.high.value() * before.above()
  require after.sum.low.value() == before.sum.low.value() + after.term.low.value()
  require after.sum.high.value() == before.sum.high.value() + after.term.high.value()
  claim after.tracks(whole)

  good = before.odds.against.value()
  bad = before.odds.in_favor.value()
  binomial.terms_add_up(good, bad, before.seeds, before.left)
  binomial.ratio_of_terms(good, bad, before.seeds, before.left)
  prove after.exact_term() * before.below() == before.exact_term() * before.above()
  (exact, next) = (before.exact_term() * whole.unit, after.exact_term() * whole.unit)
  scale = whole.outcomes_per_unit
  ratio_keeps_order(
    before.term.low.value() * scale,
    exact,
    after.term.low.value() * scale,
    next,
    before.above(),
    before.below(),
  )
  ratio_keeps_order(
    exact,
    before.term.high.value() * scale,
    next,
    after.term.high.value() * scale,
    before.above(),
    before.below(),
  )
}

proof fn ratio_keeps_order(
  low: Int,
  high: Int,
  next_low: Int,
  next_high: Int,
  above: Int,
  below: Int,
) {
  require low <= high, above >= 0, below > 0
  require next_low * below <= low * above, next_high * below >= high * above
  claim next_low <= next_high
}

proof fn series_covers_the_rest(tail: Tail, rest: Int, whole: Weight) {
  require tail.tracks(whole), tail.above() < tail.below()
  require rest * (tail.below() - tail.above()) >= tail.term.high.value() * tail.above()
  claim whole.is_at_most(tail.sum.high.value() + rest)

  binomial.geometric_bound(
    tail.odds.against.value(),
    tail.odds.in_favor.value(),
    tail.seeds,
    tail.left,
  )
  ratio_keeps_order(
    tail.exact_term() * whole.unit,
    tail.term.high.value() * whole.outcomes_per_unit,
    tail.exact_rest() * whole.unit,
    rest * whole.outcomes_per_unit,
    tail.above(),
    tail.below() - tail.above(),
  )
}

// If one weight's upper bound is below another's lower bound, then so is the weight itself. Each
// is multiplied by a factor first.
proof fn bounds_decide(
  light: Weight,
  most: Int,
  light_factor: Int,
  heavy: Weight,
  least: Int,
  heavy_factor: Int,
) {
  require light.is_scaled(),
    heavy.unit == light.unit,
    heavy.outcomes_per_unit == light.outcomes_per_unit
  require light.is_at_most(most), heavy.is_at_least(least), light_factor >= 0, heavy_factor >= 0
  claim if most * light_factor <= least * heavy_factor {
    light.outcomes * light_factor <= heavy.outcomes * heavy_factor
  }

  claim if most * light_factor < least * heavy_factor {
    light.outcomes * light_factor < heavy.outcomes * heavy_factor
  }

  mul_monotonic(light.outcomes * light.unit, most * light.outcomes_per_unit, light_factor)
}

proof fn more_seeds_are_enough(seeds: Int, more: Int, keep: Int, chance: Fraction, risk: Fraction) {
  require 0 <= seeds <= more
  claim if is_enough(seeds, keep, chance, risk) { is_enough(more, keep, chance, risk) }
  decreases more

  good = chance.numerator.value()
  bad = chance.denominator.value() - good
  if seeds < more and is_enough(seeds, keep, chance, risk) {
    more_seeds_are_enough(seeds, more - 1, keep, chance, risk)
    binomial.another_seed_never_hurts(good, bad, more - 1, keep)
    ratio_keeps_order(
      binomial.shortfalls(good, bad, more - 1, keep) * risk.denominator.value(),
      binomial.all_outcomes(good, bad, more - 1) * risk.numerator.value(),
      binomial.shortfalls(good, bad, more, keep) * risk.denominator.value(),
      binomial.all_outcomes(good, bad, more) * risk.numerator.value(),
      good + bad,
      1,
    )
  }
}
