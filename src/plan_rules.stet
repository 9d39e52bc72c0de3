// The terms that the plan's claims use.
part of plan

// A line has the uses that were scheduled for it, and no others. Nothing is sown before there's
// seed of it, or in a closed season.
spec fn Plan.follows_schedule(self, design: Design) -> Bool {
  @work.size == design.pedigree.lines.size
    and @slots.size == @work.size
    and every id, work in @work {
      follows_slot(work.sowings, id, @slots[id], @work) and every season, _ in work.sowings {
        season >= @slots[id].ready and schedule.is_open(season, design.conditions)
      }
    }
}

// Each line's seed is just what its sowings need, and comes from the fewest plants that give it.
spec fn Plan.harvests_what_it_sows(self, design: Design) -> Bool {
  every id, work in @work {
    design.pedigree.lines.get(id) is some(line)
      and @slots.get(id) is some(slot)
      and work.adds_up()
      and (work.sowings.is_empty()
        or work.can_be_harvested(line.recipe.origin, slot, design.conditions))
  }
}

// What holds of one line's work, whatever the other lines' is.
spec fn Work.is_counted(self, id: Int, design: Design, slots: [Slot], risk: Fraction) -> Bool {
  line = design.pedigree.lines.get(id) else return false
  slot = slots.get(id) else return false
  @adds_up()
    and marks_one_each(@parents, id, design.pedigree, slots)
    and (@sowings.is_empty()
      or (@can_be_harvested(line.recipe.origin, slot, design.conditions)
        and meet_risk(@sowings, line, design.conditions, risk)))
}

// The line's seed covers its sowings, and each sowing keeps enough plants for all their uses.
spec fn Work.adds_up(self) -> Bool {
  @seeds == @sowings.values().sum(sowing => sowing.seeds)
    and every _, sowing in @sowings { sowing.adds_up() }
}

spec fn Sowing.adds_up(self) -> Bool { @seeds >= @keep and @keep == @uses.sum(use => use.plants) }

spec fn Work.sets_aside(self, plants: Int, purpose: Purpose, season: Int) -> Bool {
  season >= 1
    and @sowings.get(season) is some(sowing)
    and plants_set_aside(sowing.uses, purpose) == plants
}

spec fn plants_set_aside(uses: [Use], purpose: Purpose) -> Int {
  uses.sum(use => if use.purpose == purpose { use.plants } else { 0 })
}

// No plant is counted twice, even for both sides of `A x A` or for two equal `want` statements.
spec fn Plan.has_plants_for_each_use(self, design: Design) -> Bool {
  opaque
  @work.size == design.pedigree.lines.size
    and @slots.size == @work.size
    and (every id, line in design.pedigree.lines {
      @work[id].sowings.is_empty() or @has_parents_for(id, line.recipe.origin, design.conditions)
    })
    and every want in design.wants {
      plants = want.plants * schedule.times_wanted(want.line, want.plants, design.wants)
      want.line < @work.size
        and @work[want.line].sets_aside(plants, :wanted(want.plants), @slots[want.line].ready)
    }
}

// Each side of the cross has its own plants set aside, in the season in which the line is made.
spec fn Plan.has_parents_for(self, id: LineId, origin: Origin, conditions: Conditions) -> Bool {
  if origin is :doubled(donor) {
    return @has_donors_for(id, donor, conditions.seasons_in_culture)
  }

  id < @work.size and id < @slots.size and every parent in origin.parents() {
    parent < @work.size
      and @slots[id].made is some(made)
      and @work[id].parent_in(parent, made) is some(needed)
      and @work[parent].sets_aside(
        needed.plants * origin.sides_taken_by(parent),
        :parent_of(id),
        made,
      )
  }
}

// Each batch has its own donors set aside, `culture` seasons before it's planted.
spec fn Plan.has_donors_for(self, id: LineId, donor: LineId, culture: Int) -> Bool {
  id < @work.size and donor < @work.size and every arrival, _ in @work[id].sowings {
    @work[id].parent_in(donor, arrival - culture) is some(needed)
      and @work[donor].sets_aside(needed.plants, :donor_of(id, arrival), arrival - culture)
  }
}

spec fn Work.parent_in(self, parent: LineId, season: Int) -> Parent? {
  @parents.get((parent, try Season.of(season)))
}

// Each parent has just enough plants to give all of the line's seed, or one batch's plantlets.
spec fn Work.can_be_harvested(self, origin: Origin, slot: Slot, conditions: Conditions) -> Bool {
  opaque
  if origin is :doubled(donor) {
    return every arrival, batch in @sowings {
      @parent_in(donor, arrival - conditions.seasons_in_culture) is some(needed)
        and needed.just_gives(batch.seeds, origin, conditions)
    }
  }

  every parent in origin.parents() {
    slot.made is some(made)
      and @parent_in(parent, made) is some(needed)
      and needed.just_gives(@seeds, origin, conditions)
  }
}

// The plants give that many seeds, and one plant fewer wouldn't.
spec fn Parent.just_gives(self, seeds: Int, origin: Origin, conditions: Conditions) -> Bool {
  opaque
  per_plant = @seeds_each(origin, conditions)
  (@plants - 1) * per_plant < seeds <= @plants * per_plant
}

spec fn Parent.seeds_each(self, origin: Origin, conditions: Conditions) -> Int {
  if @gives_one_each { return 1 }
  if origin is :selfed(_) {
    conditions.seeds_per_selfed_plant
  } else if origin is :doubled(_) {
    conditions.plantlets_per_donor_plant
  } else {
    conditions.seeds_per_crossed_plant
  }
}

// The line is sown in just the seasons of its slot, with the plants that each purpose asks for.
spec fn follows_slot(sowings: Map<Season, Sowing>, id: LineId, slot: Slot, work: [Work]) -> Bool {
  opaque
  sowings.size == slot.sowings.size
    and (every season, _ in sowings { slot.sowings.has(season) })
    and every season, purposes in slot.sowings {
      sowings.get(season) is some(sowing) and sowing.serves(purposes, id, season, work)
    }
}

spec fn Sowing.serves(self, purposes: [Purpose], id: LineId, season: Season, work: [Work]) -> Bool {
  opaque
  @uses.size == purposes.size and every at, use in @uses {
    use.purpose == purposes[at] and plants_asked(id, use.purpose, season, work) == use.plants
  }
}

spec fn plants_asked(id: LineId, purpose: Purpose, season: Season, work: [Work]) -> Count? {
  match purpose {
    :wanted(plants) => plants
    :parent_of(offspring) | :donor_of(offspring, _) if id < offspring < work.size =>
      work[offspring].parent_in(id, season)?.plants
    :parent_of(_) | :donor_of(_, _) => none
  }
}

spec fn has_every_use(id: LineId, slot: Slot, work: [Work]) -> Bool {
  id < work.size and every purpose: Purpose, season: Season {
    times = slot.times_grown_for(purpose, season)
    times == 0
      or (plants_asked(id, purpose, season, work) is some(plants)
        and work[id].sets_aside(plants * times, purpose, season))
  }
}

// A line's sowings stay right when the work of an earlier line is filled in.
proof fn only_offspring_matter(
  sowings: Map<Season, Sowing>,
  id: LineId,
  slot: Slot,
  before: [Work],
  after: [Work],
) {
  require follows_slot(sowings, id, slot, before), before.size == after.size
  require every offspring in id + 1..after.size { identical(before[offspring], after[offspring]) }
  claim follows_slot(sowings, id, slot, after)
}

proof fn purposes_become_uses(id: LineId, slot: Slot, work: [Work]) {
  require id < work.size, follows_slot(work[id].sowings, id, slot, work)
  claim has_every_use(id, slot, work)

  prove every purpose: Purpose, season: Season {
    times = slot.times_grown_for(purpose, season)
    times == 0
      or (plants_asked(id, purpose, season, work) is some(plants)
        and work[id].sets_aside(plants * times, purpose, season))
  } by {
    if slot.sowings.get(season) is some(purposes)
        and plants_asked(id, purpose, season, work) is some(plants) {
      equal_uses_add_up(work[id].sowings[season].uses, purposes, purpose, plants)
    }
  }
}

proof fn equal_uses_add_up(uses: [Use], purposes: [Purpose], purpose: Purpose, plants: Int) {
  require uses.size == purposes.size
  require every at, use in uses {
    use.purpose == purposes[at] and (use.purpose != purpose or use.plants == plants)
  }

  claim plants_set_aside(uses, purpose) == plants * purposes.count(each => each == purpose)

  last = uses.size - 1
  if last >= 0 {
    equal_uses_add_up(uses[..last], purposes[..last], purpose, plants)
  }
}

proof fn every_use_is_set_aside(plan: Plan, design: Design) {
  require plan.work.size == plan.slots.size, plan.slots.size == design.pedigree.lines.size
  require schedule.grows_just_what_is_needed(
    plan.slots, design.pedigree, design.wants, design.conditions.seasons_in_culture,
  )
  require every id in 0..plan.slots.size {
    schedule.has_parents_growing(
      plan.slots, design.pedigree, id, design.conditions.seasons_in_culture,
    )
  }

  require every want in design.wants { want.line < plan.slots.size }
  require every id, work in plan.work { follows_slot(work.sowings, id, plan.slots[id], plan.work) }
  claim plan.has_plants_for_each_use(design)

  prove every id, slot in plan.slots { has_every_use(id, slot, plan.work) } by {
    purposes_become_uses(id, slot, plan.work)
  }

  prove every id, line in design.pedigree.lines {
    if not plan.work[id].sowings.is_empty() {
      plan.has_parents_for(id, line.recipe.origin, design.conditions)
    }
  } by {
    prove not plan.slots[id].sowings.is_empty()
    if line.recipe.origin is :doubled(donor) {
      culture = design.conditions.seasons_in_culture
      prove every arrival, _ in plan.work[id].sowings {
        plan.slots[donor].times_grown_for(:donor_of(id, arrival), arrival - culture) == 1
      }
    } else {
      prove every parent in line.recipe.origin.parents() {
        parent < id
          and plan.slots[id].made is some(made)
          and plan.slots[parent].times_grown_for(:parent_of(id), made)
            == line.recipe.origin.sides_taken_by(parent)
      }
    }
  }

  prove every want in design.wants {
    slot = plan.slots[want.line]
    times = schedule.times_wanted(want.line, want.plants, design.wants)
    times > 0 and slot.times_grown_for(:wanted(want.plants), slot.ready) == times
  }
}
