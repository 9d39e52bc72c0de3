// When a line could be grown, by any plan at all. The schedule's claims are judged against this.
part of schedule

pub spec fn is_open(season: Int, conditions: Conditions) -> Bool {
  season >= 1 and not conditions.closed_seasons.has(season)
}

// Seed can wait in store for any number of seasons, but plantlets can't wait at all.
spec fn can_grow(id: Int, season: Int, pedigree: Pedigree, conditions: Conditions) -> Bool {
  opaque

  claim if result { is_open(season, conditions) }
  decreases id

  line = pedigree.lines.get(id) else return false
  is_open(season, conditions) and match line.recipe.origin {
    :founder(founder) => season >= founder.first_season
    :cross(mother, father) => any made: Season {
      made < season
        and can_grow(mother, made, pedigree, conditions)
        and can_grow(father, made, pedigree, conditions)
    }
    :selfed(parent) => any made: Season {
      made < season and can_grow(parent, made, pedigree, conditions)
    }
    :doubled(donor) => can_grow(donor, season - conditions.seasons_in_culture, pedigree, conditions)
  }
}

spec fn can_harvest(
  origin: Origin,
  season: Int,
  pedigree: Pedigree,
  conditions: Conditions,
) -> Bool {
  match origin {
    :founder(_) | :doubled(_) => false
    :cross(mother, father) => can_grow(mother, season, pedigree, conditions)
      and can_grow(father, season, pedigree, conditions)
    :selfed(parent) => can_grow(parent, season, pedigree, conditions)
  }
}

spec fn is_earliest(
  made: Season?,
  ready: Season,
  id: Int,
  pedigree: Pedigree,
  conditions: Conditions,
) -> Bool {
  pedigree.lines.get(id) is some(line)
    and is_first_to_harvest(made, line.recipe.origin, pedigree, conditions)
    and is_first_to_grow(ready, id, pedigree, conditions)
    and (made is none or (made is some(harvest) and harvest < ready))
}

// The line can be grown in season `ready`, and no sooner.
spec fn is_first_to_grow(
  ready: Season,
  id: Int,
  pedigree: Pedigree,
  conditions: Conditions,
) -> Bool {
  can_grow(id, ready, pedigree, conditions) and every season: Season {
    if season < ready { not can_grow(id, season, pedigree, conditions) }
  }
}

// A crossed or selfed line can be harvested in season `made`, and no sooner.
spec fn is_first_to_harvest(
  made: Season?,
  origin: Origin,
  pedigree: Pedigree,
  conditions: Conditions,
) -> Bool {
  first = made else return origin is :founder(_) | :doubled(_)
  can_harvest(origin, first, pedigree, conditions) and every season: Season {
    if season < first { not can_harvest(origin, season, pedigree, conditions) }
  }
}

// Once it's ready, the line can be grown in just the seasons that are clear for its lead.
spec fn Slot.describes(
  self,
  id: Int,
  calendar: Calendar,
  pedigree: Pedigree,
  conditions: Conditions,
) -> Bool {
  calendar.is_clear(@ready, @lead) and every season: Season {
    can_grow(id, season, pedigree, conditions)
      == (season >= @ready and calendar.is_clear(season, @lead))
  }
}

spec fn Slot.follows_parents(self, origin: Origin, slots: [Slot], calendar: Calendar) -> Bool {
  match origin {
    :founder(founder) =>
      @made is none and @lead == 0 and calendar.is_first_clear(@ready, founder.first_season, 0)
    :cross(mother, father) => {
      mother < slots.size
        and father < slots.size
        and @made is some(made)
        and @lead == 0
        and calendar.is_first_clear(
          made,
          max(slots[mother].ready, slots[father].ready),
          max(slots[mother].lead, slots[father].lead),
        )
        and calendar.is_first_clear(@ready, made + 1, 0)
    }
    :selfed(parent) => {
      parent < slots.size
        and @made == slots[parent].ready
        and @lead == 0
        and calendar.is_first_clear(@ready, slots[parent].ready + 1, 0)
    }
    :doubled(donor) => {
      donor < slots.size
        and @made is none
        and @lead == slots[donor].lead + calendar.culture
        and calendar.is_first_clear(@ready, slots[donor].ready + calendar.culture, @lead)
    }
  }
}

spec fn Slot.comes_next(
  self,
  slots: [Slot],
  calendar: Calendar,
  pedigree: Pedigree,
  conditions: Conditions,
) -> Bool {
  slots.size < pedigree.lines.size
    and @follows_parents(pedigree.lines[slots.size].recipe.origin, slots, calendar)
    and every id, earlier in slots { earlier.describes(id, calendar, pedigree, conditions) }
}

spec fn agrees_with(seasons: Calendar, conditions: Conditions) -> Bool {
  seasons.culture == conditions.seasons_in_culture and every season: Season {
    seasons.is_closed(season) == conditions.closed_seasons.has(season)
  }
}

// `slot` is for the line that comes after those of `slots`.
proof fn no_plan_is_sooner(
  slot: Slot,
  slots: [Slot],
  seasons: Calendar,
  pedigree: Pedigree,
  conditions: Conditions,
) {
  require agrees_with(seasons, conditions), slot.comes_next(slots, seasons, pedigree, conditions)
  claim slot.describes(slots.size, seasons, pedigree, conditions)
  claim is_earliest(slot.made, slot.ready, slots.size, pedigree, conditions)

  origin = pedigree.lines[slots.size].recipe.origin
  prove is_first_to_harvest(slot.made, origin, pedigree, conditions) by {
    if origin is :cross(mother, father) {
      calendar.the_longer_lead_decides(seasons, slots[mother].lead, slots[father].lead)
    }
  }

  prove slot.describes(slots.size, seasons, pedigree, conditions) by {
    if origin is :doubled(donor) {
      prove slots[donor].describes(donor, seasons, pedigree, conditions)
      calendar.a_batch_needs_its_donors_seasons(seasons, slots[donor].lead)
    } else {
      calendar.a_seed_needs_one_season(seasons)
      if slot.made is some(made) { seed_waits_in_store(made, slots.size, pedigree, conditions) }
    }
  }
}

proof fn seed_waits_in_store(made: Season, id: Int, pedigree: Pedigree, conditions: Conditions) {
  require 0 <= id < pedigree.lines.size
  require is_first_to_harvest(made, pedigree.lines[id].recipe.origin, pedigree, conditions)
  claim every season: Season {
    can_grow(id, season, pedigree, conditions) == (season > made and is_open(season, conditions))
  }
}
