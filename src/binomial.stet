// What the claims about sowing counts mean by chance, and the facts that their proofs need. Nothing
// here is built into the program.
//
// A seed has `good` equally likely ways to qualify and `bad` ways not to, so a sowing has
// (good + bad)^seeds equally likely outcomes.

pub spec fn all_outcomes(good: Int, bad: Int, seeds: Int) -> Int {
  claim if good + bad > 0 { result > 0 }

  if seeds <= 0 { 1 } else { (good + bad) * all_outcomes(good, bad, seeds - 1) }
}

// The outcomes with fewer than `keep` plants. The last seed either qualifies or doesn't.
pub spec fn shortfalls(good: Int, bad: Int, seeds: Int, keep: Int) -> Int {
  claim if good >= 0 and bad >= 0 { result >= 0 }

  if keep <= 0 { return 0 }
  if seeds <= 0 { return 1 }
  good * shortfalls(good, bad, seeds - 1, keep - 1) + bad * shortfalls(good, bad, seeds - 1, keep)
}

// The outcomes with just this many plants.
pub spec fn term(good: Int, bad: Int, seeds: Int, plants: Int) -> Int {
  claim if good >= 0 and bad >= 0 { result >= 0 }
  claim if plants < 0 or plants > max(seeds, 0) { result == 0 }
  claim if good > 0 and bad > 0 and 0 <= plants <= seeds { result > 0 }

  if seeds <= 0 {
    return if plants == 0 { 1 } else { 0 }
  }

  good * term(good, bad, seeds - 1, plants - 1) + bad * term(good, bad, seeds - 1, plants)
}

pub proof fn terms_add_up(good: Int, bad: Int, seeds: Int, keep: Int) {
  claim shortfalls(good, bad, seeds, keep)
    == shortfalls(good, bad, seeds, keep - 1) + term(good, bad, seeds, keep - 1)

  if seeds > 0 {
    terms_add_up(good, bad, seeds - 1, keep - 1)
    terms_add_up(good, bad, seeds - 1, keep)
  }
}

pub proof fn terms_mirror(good: Int, bad: Int, seeds: Int, plants: Int) {
  require seeds >= 0
  claim term(good, bad, seeds, plants) == term(bad, good, seeds, seeds - plants)

  if seeds > 0 {
    terms_mirror(good, bad, seeds - 1, plants - 1)
    terms_mirror(good, bad, seeds - 1, plants)
  }
}

// A sowing succeeds just when it has fewer than `seeds - keep + 1` seeds that fail.
pub proof fn tails_add_up(good: Int, bad: Int, seeds: Int, keep: Int) {
  require seeds >= 0
  claim shortfalls(good, bad, seeds, keep) + shortfalls(bad, good, seeds, seeds - keep + 1)
    == all_outcomes(good, bad, seeds)

  if seeds > 0 {
    tails_add_up(good, bad, seeds - 1, keep - 1)
    tails_add_up(good, bad, seeds - 1, keep)
  }
}

pub proof fn ratio_of_terms(good: Int, bad: Int, seeds: Int, plants: Int) {
  require seeds >= 0
  claim term(good, bad, seeds, plants - 1) * good * (seeds - plants + 1)
    == term(good, bad, seeds, plants) * bad * plants

  if seeds > 0 {
    ratio_of_terms(good, bad, seeds - 1, plants - 1)
    ratio_of_terms(good, bad, seeds - 1, plants)
  }
}

// The terms below `keep` add up to no more than a geometric series with the first one's ratio.
pub proof fn geometric_bound(good: Int, bad: Int, seeds: Int, keep: Int) {
  require good > 0, bad > 0, 0 <= keep <= seeds
  claim shortfalls(good, bad, seeds, keep) * (good * (seeds - keep + 1) - bad * keep)
    <= term(good, bad, seeds, keep) * bad * keep

  if keep > 0 {
    geometric_bound(good, bad, seeds, keep - 1)
    terms_add_up(good, bad, seeds, keep)
    ratio_of_terms(good, bad, seeds, keep)
  }
}

pub proof fn another_seed_never_hurts(good: Int, bad: Int, seeds: Int, keep: Int) {
  require good >= 0, bad >= 0, seeds >= 0
  claim shortfalls(good, bad, seeds + 1, keep) <= (good + bad) * shortfalls(good, bad, seeds, keep)
}

pub proof fn sure_seeds_never_fall_short(good: Int, seeds: Int, keep: Int) {
  require seeds >= keep
  claim shortfalls(good, 0, seeds, keep) == 0

  if seeds > 0 { sure_seeds_never_fall_short(good, seeds - 1, keep - 1) }
}
