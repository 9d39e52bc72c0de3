// Decides in which seasons each line is made and sown.
//
// A line is made once, as early as it can be, and its seed is stored. Barley is an annual, so a
// line is sown again in each season that needs its plants.
//
// A doubled line's plantlets can't be stored. Each of its sowings is a batch of its own, whose
// donors are grown `culture` seasons earlier.
//
// Nothing grows in a closed season, so a line that's ready may still have to miss a later one.
part season_rules

import ./calendar { Calendar, Lead }
import ./conditions { Conditions }
import ./design { Want }
import ./pedigree { LineId, Origin, Pedigree, Season }
import ./quantities { Count }

// Why plants are grown. A line that's crossed with itself is a parent of its offspring twice.
pub type Purpose = wanted(Count) | parent_of(LineId) | donor_of(LineId, arrival: Season)

pub data Slot {
  // The season in which a crossed or selfed line's seed is harvested.
  made: Season?,
  // The first season in which the line can be grown.
  ready: Season,
  lead: Lead,
  // This is empty if no wanted line depends on this one.
  sowings: Map<Season, List<Purpose>> = Map(),
}

pub spec fn Slot.times_grown_for(self, purpose: Purpose, season: Int) -> Int {
  if season >= 1 and @sowings.get(season) is some(purposes) {
    purposes.count(each => each == purpose)
  } else {
    0
  }
}

// A line is needed once for each statement that wants it, in its first season, once for each side
// that it takes in making a line that's sown, and once for each batch that's doubled from it.
pub spec fn times_needed(
  id: Int,
  purpose: Purpose,
  season: Int,
  slots: [Slot],
  pedigree: Pedigree,
  wants: [Want],
  culture: Int,
) -> Int {
  match purpose {
    :wanted(plants) if slots.get(id)?.ready == season => times_wanted(id, plants, wants)
    :parent_of(offspring)
      if slots.get(offspring) is some(slot)
        and slot.is_made_in(season)
        and offspring < pedigree.lines.size
        and pedigree.lines[offspring].recipe.origin is not :doubled(_) =>
          pedigree.lines[offspring].recipe.origin.sides_taken_by(id)
    :donor_of(offspring, arrival)
      if slots.get(offspring) is some(slot)
        and slot.sowings.has(arrival)
        and season == arrival - culture
        and offspring < pedigree.lines.size
        and pedigree.lines[offspring].recipe.origin is :doubled(donor) => Int(donor == id)
    else => 0
  }
}

pub spec fn times_wanted(id: Int, plants: Int, wants: [Want]) -> Int {
  wants.count(want => want.line == id and want.plants == plants)
}

spec fn Slot.is_made_in(self, season: Int) -> Bool { not @sowings.is_empty() and @made == season }

// If the line is ever sown, each of its parents is growing in the season in which it's made.
// Each batch has its donors growing in the season in which they're cultured.
pub spec fn has_parents_growing(slots: [Slot], pedigree: Pedigree, id: Int, culture: Int) -> Bool {
  slot = slots.get(id) else return false
  line = pedigree.lines.get(id) else return false
  if line.recipe.origin is :doubled(donor) {
    return donor < slots.size and every arrival, _ in slot.sowings {
      slots[donor].times_grown_for(:donor_of(id, arrival), arrival - culture) > 0
    }
  }

  slot.sowings.is_empty() or every parent in line.recipe.origin.parents() {
    parent < slots.size
      and slot.made is some(made)
      and slots[parent].times_grown_for(:parent_of(id), made) > 0
  }
}

pub spec fn has_parents_sown(slots: [Slot], pedigree: Pedigree, id: Int) -> Bool {
  slot = slots.get(id) else return false
  line = pedigree.lines.get(id) else return false
  slot.sowings.is_empty() or every parent in line.recipe.origin.parents() {
    parent < slots.size and not slots[parent].sowings.is_empty()
  }
}

spec fn has_wants(slots: [Slot], wants: [Want]) -> Bool {
  every want in wants {
    want.line < slots.size
      and slots[want.line].times_grown_for(:wanted(want.plants), slots[want.line].ready) > 0
  }
}

// No two uses share an entry, and nothing is grown that has no use.
pub spec fn grows_just_what_is_needed(
  slots: [Slot],
  pedigree: Pedigree,
  wants: [Want],
  culture: Int,
) -> Bool {
  opaque
  every id, slot in slots {
    every purpose: Purpose, season: i128 {
      slot.times_grown_for(purpose, season)
        == times_needed(id, purpose, season, slots, pedigree, wants, culture)
    }
  }
}

// Returns a slot for each line of the pedigree.
pub fn arrange(pedigree: Pedigree, wants: [Want], conditions: Conditions) -> List<Slot> {
  claim result.size == pedigree.lines.size

  // No plan could have any line sooner.
  claim every id, slot in result { is_earliest(slot.made, slot.ready, id, pedigree, conditions) }

  // Nothing is sown before there's seed of it, or in a closed season.
  claim every slot in result {
    every season, _ in slot.sowings { season >= slot.ready and is_open(season, conditions) }
  }

  claim every id in 0..result.size {
    has_parents_growing(result, pedigree, id, conditions.seasons_in_culture)
  }

  claim every id in 0..result.size { has_parents_sown(result, pedigree, id) }
  claim has_wants(result, wants)
  claim grows_just_what_is_needed(result, pedigree, wants, conditions.seasons_in_culture)

  culture = conditions.seasons_in_culture
  var slots = earliest_slots(pedigree, conditions)
  for at, want in wants {
    invariant every id, slot in slots {
      every purpose: Purpose, season: Season {
        slot.times_grown_for(purpose, season)
          == if purpose is :wanted(plants) and season == slot.ready {
            times_wanted(id, plants, wants[..at])
          } else {
            0
          }
      }
    }

    slots[want.line].grow_for(:wanted(want.plants), slots[want.line].ready)
  }

  for id, line in reverse pedigree.lines {
    invariant every other, slot in slots {
      every season, _ in slot.sowings { can_grow(other, season, pedigree, conditions) }
    }

    invariant every other, slot in slots {
      every purpose: Purpose, time: Season {
        slot.times_grown_for(purpose, time)
          == if purpose is :parent_of(offspring) | :donor_of(offspring, _) and offspring < id {
            0
          } else {
            times_needed(other, purpose, time, slots, pedigree, wants, culture)
          }
      }
    }

    if slots[id].sowings.is_empty() { continue }

    // A parent is only asked for in a season in which it can grow.
    prove if line.recipe.origin is :doubled(donor) {
      every season: Season {
        if slots[id].sowings.has(season + culture) { can_grow(donor, season, pedigree, conditions) }
      }
    } else if slots[id].made is some(made) {
      can_harvest(line.recipe.origin, made, pedigree, conditions)
    }

    match line.recipe.origin {
      :founder(_) => {}
      :cross(mother, father) => {
        slots[mother].grow_for(:parent_of(id), slots[id].harvest_season())
        slots[father].grow_for(:parent_of(id), slots[id].harvest_season())
      }
      :selfed(parent) => slots[parent].grow_for(:parent_of(id), slots[id].harvest_season())
      :doubled(donor) => slots[donor].grow_donors(id, copy slots[id], culture)
    }
  }

  slots
}

fn earliest_slots(pedigree: Pedigree, conditions: Conditions) -> List<Slot> {
  claim result.size == pedigree.lines.size
  claim every slot in result { slot.sowings.is_empty() }
  claim every id, slot in result { is_earliest(slot.made, slot.ready, id, pedigree, conditions) }

  calendar = Calendar(conditions.closed_seasons, conditions.seasons_in_culture)
  var slots = List<Slot>()
  for id, line in pedigree.lines {
    // Offspring need to know every season in which their parents can grow, and not just the first.
    invariant every done, slot in slots {
      slot.sowings.is_empty()
        and slot.describes(done, calendar, pedigree, conditions)
        and is_earliest(slot.made, slot.ready, done, pedigree, conditions)
    }

    slot = earliest_slot(line.recipe.origin, slots, calendar)
    proof no_plan_is_sooner(slot, slots, calendar, pedigree, conditions)
    slots.push(slot)
  }

  slots
}

// `slots` has to hold the line's parents.
fn earliest_slot(origin: Origin, slots: [Slot], calendar: Calendar) -> Slot {
  claim result.sowings.is_empty() and result.follows_parents(origin, slots, calendar)

  (made, available, lead): (Season?, Season, Lead) = match origin {
    :founder(founder) => (none, founder.first_season, 0)
    :cross(mother, father) => {
      // A season that's clear for the longer lead is clear for the shorter.
      together = calendar.first_clear(
        max(slots[mother].ready, slots[father].ready),
        max(slots[mother].lead, slots[father].lead),
      )

      (together, together + 1, 0)
    }
    :selfed(parent) => (slots[parent].ready, slots[parent].ready + 1, 0)
    :doubled(donor) =>
      (none, slots[donor].ready + calendar.culture, slots[donor].lead + calendar.culture)
  }

  Slot { made, ready: calendar.first_clear(available, lead), lead }
}

pub fn Slot.harvest_season(self) -> Season { @made else panic("the line is crossed or selfed") }

fn Slot.grow_for(edit self, purpose: Purpose, season: Season) {
  claim @made == old @made and @ready == old @ready and not @sowings.is_empty()
  claim every time: Season {
    @sowings.has(time) == (time == season or (old @sowings).has(time))
  }

  claim every other: Purpose, time: i128 {
    @times_grown_for(other, time)
      == (old self).times_grown_for(other, time) + Int(other == purpose and time == season)
  }

  @sowings.get_or_insert(season, []).push(purpose)
}

fn Slot.grow_donors(edit self, offspring: LineId, batches: Slot, culture: Count) {
  claim @made == old @made and @ready == old @ready
  claim @sowings.is_empty() == ((old @sowings).is_empty() and batches.sowings.is_empty())
  claim every time: Season {
    @sowings.has(time) == (batches.sowings.has(time + culture) or (old @sowings).has(time))
  }

  claim every other: Purpose, time: i128 {
    is_added = other is :donor_of(line, arrival)
      and line == offspring
      and batches.sowings.has(arrival)
      and time == arrival - culture
    @times_grown_for(other, time) == (old self).times_grown_for(other, time) + Int(is_added)
  }

  for arrival, _ in batches.sowings {
    invariant every time: Season {
      is_done = batches.sowings.has(time + culture) and not _rest.has(time + culture)
      @sowings.has(time) == (is_done or (old @sowings).has(time))
    }

    invariant every other: Purpose, time: i128 {
      is_done = other is :donor_of(line, done)
        and line == offspring
        and batches.sowings.has(done)
        and not _rest.has(done)
        and time == done - culture
      @times_grown_for(other, time) == (old self).times_grown_for(other, time) + Int(is_done)
    }

    @grow_for(:donor_of(offspring, arrival), arrival - culture)
  }
}
