// The terms that the plan's claims use.
part of plan

// The line's seed covers its sowings, and each sowing keeps enough plants for all their uses.
spec fn Work.adds_up(self) -> Bool {
  @seeds == @sowings.values().sum(sowing => sowing.seeds)
    and every _, sowing in @sowings { sowing.adds_up() }
}

spec fn Sowing.adds_up(self) -> Bool { @seeds >= @keep and @keep == @uses.sum(use => use.plants) }

spec fn Work.sets_aside(self, plants: Int, purpose: Purpose, season: Int) -> Bool {
  season >= 1
    and @sowings.get(season) is some(sowing)
    and any use in sowing.uses { use.purpose == purpose and use.plants == plants }
}

// Each parent has plants set aside in the season in which the line is made.
spec fn Plan.has_parents_for(self, id: LineId, origin: Origin) -> Bool {
  id < @work.size and id < @slots.size and every parent in origin.parents() {
    parent < @work.size
      and @work[id].parents.get(parent) is some(needed)
      and @work[parent].sets_aside(needed.plants, :parent_of(id), @slots[id].ready - 1)
  }
}

// Each parent has enough plants to give all of the line's seed.
spec fn Work.can_be_harvested(self, origin: Origin, conditions: Conditions) -> Bool {
  every parent in origin.parents() {
    @parents.get(parent) is some(needed)
      and needed.plants * needed.seeds_each(origin, conditions) >= @seeds
  }
}

spec fn Parent.seeds_each(self, origin: Origin, conditions: Conditions) -> Int {
  if @is_mixed { return 1 }
  if origin is :selfed(_) {
    conditions.seeds_per_selfed_plant
  } else {
    conditions.seeds_per_crossed_plant
  }
}

// The line is sown in just the seasons of its slot, with the plants that each purpose asks for.
spec fn follows_slot(sowings: Map<Season, Sowing>, id: LineId, slot: Slot, work: [Work]) -> Bool {
  (every season, _ in sowings { slot.sowings.has(season) })
    and every season, purposes in slot.sowings {
      sowings.get(season) is some(sowing) and sowing.serves(purposes, id, work)
    }
}

spec fn Sowing.serves(self, purposes: [Purpose], id: LineId, work: [Work]) -> Bool {
  @uses.size == purposes.size
    and every at, use in @uses { use.purpose == purposes[at] and use.is_as_asked(id, work) }
}

spec fn Use.is_as_asked(self, id: LineId, work: [Work]) -> Bool {
  match @purpose {
    :wanted(plants) => @plants == plants
    :parent_of(offspring) => {
      id < offspring < work.size
        and work[offspring].parents.get(id) is some(needed)
        and @plants == needed.plants
    }
  }
}

spec fn has_every_use(id: LineId, slot: Slot, work: [Work]) -> Bool {
  id < work.size and every season, purposes in slot.sowings {
    every purpose in purposes {
      match purpose {
        :wanted(plants) => work[id].sets_aside(plants, purpose, season)
        :parent_of(offspring) => {
          offspring < work.size
            and work[offspring].parents.get(id) is some(needed)
            and work[id].sets_aside(needed.plants, purpose, season)
        }
      }
    }
  }
}

proof fn purposes_become_uses(id: LineId, slot: Slot, work: [Work]) {
  require id < work.size, follows_slot(work[id].sowings, id, slot, work)
  claim has_every_use(id, slot, work)
}

proof fn parents_are_set_aside(plan: Plan, id: LineId, origin: Origin) {
  require id < plan.slots.size, plan.work.size == plan.slots.size
  require every parent in origin.parents() {
    parent < plan.slots.size
      and plan.slots[parent].is_grown_for(:parent_of(id), plan.slots[id].ready - 1)
      and has_every_use(parent, plan.slots[parent], plan.work)
  }

  claim plan.has_parents_for(id, origin)
}
