// Finds the first season in which the closed seasons let a plant be grown.
//
// A seed needs only its own season to be open. A plantlet needs its donors' season too, and so on
// back to donors that were grown from seed. The lab stays open during the seasons between.
import ./pedigree { Season }
import ./quantities { Count }

// How long before a plant's own season the seed that it comes from is sown. Each doubling adds one
// culture's time to its donors' lead.
pub type Lead = i128 where it >= 0

pub type Calendar {
  pub readonly culture: Count,
  // For each closed season, the next open one.
  reopenings: Map<Season, Season>,
  // `(season % culture, season)` for each closed season, in order. All the seasons that a plantlet
  // needs have one remainder, so one search covers any number of doublings.
  by_remainder: List<(i128, Season)>,
}
  claim every closed, reopening in @reopenings {
    reopening > closed and every season: Season {
      if closed <= season < reopening { @reopenings.has(season) }
    }
  }
  claim @by_remainder.is_sorted()
  claim every entry in @by_remainder { @reopenings.has(entry.1) and entry.0 == entry.1 % @culture }
  claim every closed, _ in @reopenings { @by_remainder.has((closed % @culture, closed)) }

pub spec fn Calendar.is_closed(self, season: Int) -> Bool {
  season >= 1 and @reopenings.has(season)
}

// The season is open, and so is each that's a whole number of cultures before it, back to `lead`.
pub spec fn Calendar.is_clear(self, season: Int, lead: Int) -> Bool {
  opaque
  every closed, _ in @reopenings { not @needs(season, lead, closed) }
}

pub spec fn Calendar.is_first_clear(self, season: Int, from: Int, lead: Int) -> Bool {
  season >= from and @is_clear(season, lead) and every earlier: Season {
    if from <= earlier < season { not @is_clear(earlier, lead) }
  }
}

spec fn Calendar.is_blocked_since(self, first: Int, season: Int) -> Bool {
  opaque
  not @is_clear(season, season - first)
}

spec fn Calendar.needs(self, season: Int, lead: Int, earlier: Int) -> Bool {
  season - lead <= earlier <= season and earlier % @culture == season % @culture
}

pub fn Calendar.new(closed: Set<Season>, culture: Count) -> Calendar {
  claim result.culture == culture
  claim every season: Season { result.is_closed(season) == closed.has(season) }

  seasons = closed.keys().sorted()
  var reopenings = Map<Season, Season>()
  for at, season in reverse seasons {
    invariant every other: Season { reopenings.has(other) == seasons[at..].has(other) }

    reopenings[season] = reopenings.get(season + 1) else (season + 1)
  }

  entries = seasons.map(season => (season % culture, season))
  prove every at, season in seasons {
    entries[at] == (season % culture, season) and entries.has(entries[at])
  }

  prove every season, _ in reopenings { entries.has((season % culture, season)) }
  Calendar { culture, reopenings, by_remainder: entries.sorted() }
}

pub fn Calendar.first_clear(self, from: Season, lead: Lead) -> Season {
  claim @is_first_clear(result, from, lead)

  var season = from
  while @obstacle(season, lead) is not none { season = @next_to_try(season, lead) }
  season
}

// Looks at one season of each remainder. If none is clear, then no later one is until the first of
// their obstacles is more than `lead` behind.
fn Calendar.next_to_try(self, from: Season, lead: Lead) -> Season {
  claim result > from or (result == from and @is_clear(from, lead))
  claim every earlier: Season {
    if from <= earlier < result { not @is_clear(earlier, lead) }
  }

  var season = from, first_obstacle = from
  while season < from + @culture {
    invariant every earlier: Season {
      if from <= earlier < season {
        not @is_clear(earlier, lead) and @is_blocked_since(first_obstacle, earlier)
      }
    }

    closed = @obstacle(season, lead) else return season
    first_obstacle = min(first_obstacle, closed)
    prove every later: Season {
      if season <= later < season + @reopenings[closed] - closed {
        not @is_clear(later, lead) and @is_blocked_since(first_obstacle, later)
      }
    } by {
      remainders_move_together(closed, season, later - season, @culture)
      prove @is_closed(closed + later - season)
    }

    season += @reopenings[closed] - closed
  }

  proof obstacles_come_round_again(self, from, season, first_obstacle, lead)
  max(season, first_obstacle + lead + 1)
}

// Returns the latest closed season that the plant would need, if there is one.
fn Calendar.obstacle(self, season: Season, lead: Lead) -> Season? {
  claim (result is none) == @is_clear(season, lead)
  claim if result is some(closed) { @is_closed(closed) and @needs(season, lead, closed) }

  remainder = season % @culture
  prove @by_remainder.is_partitioned(entry => entry <= (remainder, season))
  after = @by_remainder.partition_point(entry => entry <= (remainder, season))
  (its_remainder, closed) = try @by_remainder.get(after - 1)
  if its_remainder == remainder and closed >= season - lead { closed } else { none }
}

proof fn remainders_move_together(first: Int, second: Int, step: Int, culture: Count) {
  claim if first >= 0 and second >= 0 and step >= 0 and first % culture == second % culture {
    (first + step) % culture == (second + step) % culture
  }
}

proof fn obstacles_come_round_again(
  calendar: Calendar,
  from: Season,
  to: Season,
  first_obstacle: Season,
  lead: Lead,
) {
  require to >= from + calendar.culture
  require every season: Season {
    if from <= season < to { calendar.is_blocked_since(first_obstacle, season) }
  }

  claim every later: Season {
    if from <= later <= first_obstacle + lead { not calendar.is_clear(later, lead) }
  } by {
    offset = (later - from) % calendar.culture
    prove calendar.is_blocked_since(first_obstacle, from + offset)
  }
}

pub proof fn a_seed_needs_one_season(calendar: Calendar) {
  claim every season: Season {
    calendar.is_clear(season, 0) == not calendar.is_closed(season)
  }
}

pub proof fn a_batch_needs_its_donors_seasons(calendar: Calendar, lead: Lead) {
  claim every season: Season {
    calendar.is_clear(season, lead + calendar.culture)
      == (not calendar.is_closed(season) and calendar.is_clear(season - calendar.culture, lead))
  }
}

pub proof fn the_longer_lead_decides(calendar: Calendar, first: Lead, second: Lead) {
  claim every season: Season {
    calendar.is_clear(season, max(first, second))
      == (calendar.is_clear(season, first) and calendar.is_clear(season, second))
  }
}
