// The terms that the plan's claims about its confidence use.
part of plan

// Each sowing meets the plan's risk, each one that could fall short is counted, and their risks add
// up. The confidence also needs seeds to qualify independently, as one_each_rules.stet says.
spec fn Plan.has_fewest_seeds_for_confidence(self, design: Design) -> Bool {
  (every id, line in design.pedigree.lines {
    @work.get(id) is some(work)
      and (work.sowings.is_empty() or meet_risk(work.sowings, line, design.conditions, @risk))
  })
    and @risky_sowings == sowings_left_to_chance(design, id => @work.get(id)?.sowings.size else 0)
    and is_share_of_risk(@risk, design.conditions, @risky_sowings)
}

// Each sowing has the fewest seeds that meet the risk, at its own line's chance.
spec fn meet_risk(
  sowings: Map<Season, Sowing>,
  line: Line,
  conditions: Conditions,
  risk: Fraction,
) -> Bool {
  opaque
  any chance: Fraction {
    is_chance_per_seed(chance, line, conditions)
      and every _, sowing in sowings { odds.is_fewest(sowing.seeds, sowing.keep, chance, risk) }
  }
}

spec fn is_chance_per_seed(chance: Fraction, line: Line, conditions: Conditions) -> Bool {
  (good, all) = outcomes_per_seed(line, conditions)
  chance.equals(good, all)
}

spec fn is_certain(line: Line, conditions: Conditions) -> Bool {
  opaque
  (good, all) = outcomes_per_seed(line, conditions)
  good == all
}

// A seed or a plantlet becomes a plant and qualifies in the first number of outcomes, out of the
// second.
spec fn outcomes_per_seed(line: Line, conditions: Conditions) -> (Int, Int) {
  qualifying = line.generation.qualifying
  survival = match line.recipe.origin {
    :founder(_) | :cross(_, _) | :selfed(_) => conditions.germination.fraction
    :doubled(_) => conditions.doubling.fraction
  }

  (
    qualifying.numerator.value() * survival.numerator.value(),
    qualifying.denominator.value() * survival.denominator.value(),
  )
}

spec fn sowings_left_to_chance(design: Design, sowings_of: fn(Int) -> Int) -> Int {
  lines = design.pedigree.lines
  range_list(0, lines.size).sum(id => {
    if lines.get(id) is some(line) and not is_certain(line, design.conditions) {
      sowings_of(id)
    } else {
      0
    }
  })
}

// For the whole plan, the risks of all the sowings add up to what the confidence leaves. Per
// sowing, each has all of that.
spec fn is_share_of_risk(risk: Fraction, conditions: Conditions, risky_sowings: Int) -> Bool {
  opaque
  shares = if conditions.scope == :whole_plan { max(risky_sowings, 1) } else { 1 }
  whole = risk.denominator.value()
  conditions.confidence.fraction.equals(whole - shares * risk.numerator.value(), whole)
}

proof fn every_risky_sowing_is_counted(plan: Plan, design: Design) {
  require plan.work.size == plan.slots.size
  require every id, work in plan.work { follows_slot(work.sowings, id, plan.slots[id], plan.work) }
  claim sowings_left_to_chance(design, id => plan.work.get(id)?.sowings.size else 0)
    == sowings_left_to_chance(design, id => plan.slots.get(id)?.sowings.size else 0)
}
