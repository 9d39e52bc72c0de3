// Works backward from the wanted plants to the seeds and plants that each generation needs.
part kinship
part kinship_rules
part one_each_rules
part plan_rules
part risk_rules
part selected_later
part selected_later_rules

import ./conditions { Conditions }
import ./design { Design }
import ./fraction { Fraction }
import ./odds
import ./pedigree { Line, LineId, Origin, Pedigree, Recipe, Season, ancestry_reaches_the_parents }
import ./quantities { Count, max_count, max_kept_by_chance }
import ./schedule { Purpose, Slot }

pub data Plan {
  // Each list has an item for each line of the pedigree.
  slots: List<Slot>,
  work: List<Work>,
  // How many sowings could fall short.
  risky_sowings: Size,
  // The chance of falling short that each of those is allowed.
  risk: Fraction,
  // For each gene and then each line, whether only the gene's frequency is known.
  is_from_related_parents: List<List<Bool>>,
}

// In a doubled line, each sowing is a batch, and its seeds are plantlets.
pub data Work {
  sowings: Map<Season, Sowing> = Map(),
  // The seeds of all the sowings.
  seeds: Int = 0,
  parents: Parents = Map(),
}

// The plants that a line is made from, by their own line and the season in which they're used.
// Seed is all harvested in one season, but each batch has donors of its own.
pub type Parents = Map<(LineId, Season), Parent>

pub data Sowing { seeds: Count, keep: Count, uses: List<Use> }

// Each use has plants of its own.
pub data Use { purpose: Purpose, plants: Count }

// If `gives_one_each`, each plant gives only one seed or plantlet.
pub data Parent { plants: Count, gives_one_each: Bool }

// The line needs more seeds or plants than can be counted.
pub data TooMany { line: LineId, limit: Limit }

pub table Limit | most: Count {
  seeds         | max_count
  plants        | max_kept_by_chance
}

pub fn make(design: Design) -> Plan {
  claim if succeeds {
    result.slots == schedule.arrange(design.pedigree, design.wants, design.conditions)
  }

  claim if succeeds { result.follows_schedule(design) }
  claim if succeeds { result.has_plants_for_each_use(design) }
  claim if succeeds { result.harvests_what_it_sows(design) }
  claim if succeeds { result.has_fewest_seeds_for_confidence(design) }
  claim if succeeds { result.takes_one_each_where_needed(design) }
  claim if succeeds { result.marks_all_relatives(design) }

  slots = schedule.arrange(design.pedigree, design.wants, design.conditions)
  risky_sowings = count_risky_sowings(design, slots)
  risk = risk_per_sowing(design.conditions, risky_sowings)
  selected_later = genes_selected_from(design.pedigree, slots)
  work = count_work(design, slots, risk, selected_later)
  is_from_related_parents = find_relatives(design.pedigree, selected_later, proof_only(slots))

  plan = Plan { slots, work, risky_sowings, risk, is_from_related_parents }
  proof every_risky_sowing_is_counted(plan, design)
  proof every_use_is_set_aside(plan, design)
  plan
}

// Offspring are counted first, since their seeds decide how many parents have to be grown.
fn count_work(
  design: Design,
  slots: [Slot],
  risk: Fraction,
  selected_later: [Set<Size>],
) -> List<Work> {
  proved require slots.size == design.pedigree.lines.size, selected_later.size == slots.size
  proved require every id, genes in selected_later {
    are_selected_from(genes, id, design.pedigree, slots)
  }

  claim if succeeds {
    result.size == slots.size and every id, line_work in result {
      follows_slot(line_work.sowings, id, slots[id], result)
        and line_work.is_counted(id, design, slots, risk)
    }
  }

  var work = List.filled(slots.size, Work {})
  for id, slot in reverse slots {
    invariant every other, line_work in work {
      line_work.is_counted(other, design, slots, risk)
        and if other < id or slots[other].sowings.is_empty() { line_work.sowings.is_empty() }
    }

    invariant every done in id..slots.size {
      follows_slot(work[done].sowings, done, slots[done], work)
    }

    if slot.sowings.is_empty() { continue }
    line_work = count_line(design, id, slot, work, risk, selected_later[id])
    proof later_selections_decide_one_each(
      line_work.parents,
      id,
      selected_later[id],
      design.pedigree,
      slots,
    )
    spec before = work
    work[id] = line_work
    prove every done in id..slots.size {
      follows_slot(work[done].sowings, done, slots[done], work)
    } by {
      only_offspring_matter(work[done].sowings, done, slots[done], before, work)
    }
  }

  work
}

// `work` has to be complete for the line's offspring.
fn count_line(
  design: Design,
  id: LineId,
  slot: Slot,
  work: [Work],
  risk: Fraction,
  selected_later: Set<Size>,
) -> Work {
  claim if succeeds {
    follows_slot(result.sowings, id, slot, work) and result.adds_up()
  }

  claim if succeeds {
    meet_risk(result.sowings, design.pedigree.lines[id], design.conditions, risk)
  }

  claim if succeeds {
    result.can_be_harvested(design.pedigree.lines[id].recipe.origin, slot, design.conditions)
  }

  claim if succeeds {
    every (parent, _), needed in result.parents {
      needed.gives_one_each == varies_in_any(selected_later, parent, design.pedigree)
    }
  }

  chance = chance_per_seed(design.pedigree.lines[id], design.conditions)
  sowings = count_sowings(id, slot, work, chance, risk)
  seeds = total(id, sowings.values().map(sowing => sowing.seeds))
  Work { sowings, seeds, parents: count_parents(design, id, slot, sowings, seeds, selected_later) }
}

// The chance that a seed or a plantlet becomes a plant, and qualifies.
fn chance_per_seed(line: Line, conditions: Conditions) -> Fraction {
  claim is_chance_per_seed(result, line, conditions)
  claim result.equals(1, 1) == is_certain(line, conditions)

  is_doubled = line.recipe.origin is :doubled(_)
  survival = if is_doubled { conditions.doubling } else { conditions.germination }
  line.generation.qualifying.times(survival.fraction)
}

fn count_risky_sowings(design: Design, slots: [Slot]) -> Size {
  claim result == sowings_left_to_chance(design, id => slots.get(id)?.sowings.size else 0)

  var risky: Size = 0
  for id, line in design.pedigree.lines {
    if not chance_per_seed(line, design.conditions).is_one() { risky += slots[id].sowings.size }
  }

  risky
}

// The chance that any sowing falls short is at most the sum of their risks, so for the whole plan
// they split the risk equally.
fn risk_per_sowing(conditions: Conditions, risky_sowings: Size) -> Fraction {
  claim is_share_of_risk(result, conditions, risky_sowings)

  risk = conditions.confidence.fraction.complement() else panic("a confidence is below 100%")
  match conditions.scope {
    :whole_plan if risky_sowings > 1 => risk.divided_by(risky_sowings)
    :whole_plan | :per_sowing => risk
  }
}

// `work` has to be complete for the line's offspring.
fn count_sowings(
  id: LineId,
  slot: Slot,
  work: [Work],
  chance: Fraction,
  risk: Fraction,
) -> Map<Season, Sowing> {
  claim if succeeds { follows_slot(result, id, slot, work) }
  claim if succeeds {
    every _, sowing in result { sowing.adds_up() }
  }

  claim if succeeds {
    every _, sowing in result { odds.is_fewest(sowing.seeds, sowing.keep, chance, risk) }
  }

  var sowings = Map<Season, Sowing>()
  for season, purposes in slot.sowings {
    invariant sowings.size + _rest.size() == slot.sowings.size
    invariant every done, _ in sowings { slot.sowings.has(done) and not _rest.has(done) }
    invariant every done, sowing in sowings { sowing.serves(slot.sowings[done], id, done, work) }

    uses = purposes.map(purpose => Use { purpose, plants: plants_for(id, purpose, season, work) })
    keep = total(id, uses.map(use => use.plants))
    if not odds.is_quick_to_count(keep, chance) { fail TooMany { line: id, limit: :plants } }
    seeds = odds.seeds_to_sow(keep, chance, risk) else fail TooMany { line: id, limit: :seeds }
    sowings[season] = Sowing { seeds, keep, uses }
    prove sowings[season].serves(purposes, id, season, work)
  }

  sowings
}

fn plants_for(id: LineId, purpose: Purpose, season: Season, work: [Work]) -> Count {
  match purpose {
    :wanted(plants) => plants
    :parent_of(offspring) | :donor_of(offspring, _) => {
      if offspring <= id { panic("a line comes after its parents") }
      work[offspring].parents[(id, season)].plants
    }
  }
}

fn total(id: LineId, counts: [Count]) -> Count {
  require not counts.is_empty()
  claim succeeds == (counts.sum() <= max_count)
  claim if succeeds { result == counts.sum() }

  var sum = counts[0]
  for at in 1..counts.size {
    sum = Count.of(sum + counts[at]) else fail TooMany { line: id, limit: :seeds }
  }

  sum
}

// `seeds` is the total of the line's sowings.
fn count_parents(
  design: Design,
  id: LineId,
  slot: Slot,
  sowings: Map<Season, Sowing>,
  seeds: Count,
  selected_later: Set<Size>,
) -> Parents {
  claim Work { sowings, seeds, parents: result }.can_be_harvested(
    design.pedigree.lines[id].recipe.origin,
    slot,
    design.conditions,
  )
  claim every (parent, _), needed in result {
    needed.gives_one_each == varies_in_any(selected_later, parent, design.pedigree)
  }

  origin = design.pedigree.lines[id].recipe.origin
  var parents: Parents = Map()
  match origin {
    :founder(_) => {}
    :cross(_, _) | :selfed(_) => for parent in origin.parents() {
      season = slot.harvest_season()
      parents[(parent, season)] = count_plants(design, parent, origin, seeds, selected_later)
    }
    :doubled(donor) => for arrival, batch in sowings {
      season = arrival - design.conditions.seasons_in_culture
      parents[(donor, season)] = count_plants(design, donor, origin, batch.seeds, selected_later)
    }
  }

  parents
}

// A sowing count is only right if its seeds qualify independently. Siblings don't if their parent
// could have any of several genotypes, since one unlucky parent spoils them all. So where that
// affects a later selection, each seed comes from a different plant, as in single-seed descent.
fn count_plants(
  design: Design,
  parent: LineId,
  origin: Origin,
  seeds: Count,
  selected_later: Set<Size>,
) -> Parent {
  claim result.just_gives(seeds, origin, design.conditions)
  claim result.gives_one_each == varies_in_any(selected_later, parent, design.pedigree)

  seeds_per_plant = match origin {
    :founder(_) => panic("a founder has no parents")
    :cross(_, _) => design.conditions.seeds_per_crossed_plant
    :selfed(_) => design.conditions.seeds_per_selfed_plant
    :doubled(_) => design.conditions.plantlets_per_donor_plant
  }

  gives_one_each = selected_later.any(gene => design.pedigree.ratio(parent, gene).varies())
  plants = if gives_one_each { seeds } else { seeds.ceil_div(seeds_per_plant) }
  Parent { plants, gives_one_each }
}
