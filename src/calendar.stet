// Finds the first season in which the closed seasons let a plant be grown.
//
// A seed needs only its own season to be open. A plantlet needs its donors' season too, and so on
// back to donors that were grown from seed. The lab stays open during the seasons between.
import ./pedigree { Season }
import ./quantities { Count }

// How long before a plant's own season the seed that it comes from is sown. Each doubling adds one
// culture's time to its donors' lead.
pub type Lead = i128 where it >= 0

pub type Calendar {
  pub readonly culture: Count,
  // For each closed season, the next open one.
  reopenings: Map<Season, Season>,
  // `(season % culture, season)` for each closed season, in order. All the seasons that a plantlet
  // needs have one remainder, so one search covers any number of doublings.
  by_remainder: List<(i128, Season)>,
}

pub fn Calendar.new(closed: Set<Season>, culture: Count) -> Calendar {
  seasons = closed.keys().sorted()
  var reopenings = Map<Season, Season>()
  for season in reverse seasons {
    reopenings[season] = reopenings.get(season + 1) else (season + 1)
  }

  by_remainder = seasons.map(season => (season % culture, season)).sorted()
  Calendar { culture, reopenings, by_remainder }
}

pub fn Calendar.first_clear(self, from: Season, lead: Lead) -> Season {
  var season = from
  while @obstacle(season, lead) is not none { season = @next_to_try(season, lead) }
  season
}

// Looks at one season of each remainder. If none is clear, then no later one is until the first of
// their obstacles is more than `lead` behind.
fn Calendar.next_to_try(self, from: Season, lead: Lead) -> Season {
  var season = from, first_obstacle = from
  while season < from + @culture {
    closed = @obstacle(season, lead) else return season
    first_obstacle = min(first_obstacle, closed)
    season += @reopenings[closed] - closed
  }

  max(season, first_obstacle + lead + 1)
}

// Returns the latest closed season that the plant would need, if there is one.
fn Calendar.obstacle(self, season: Season, lead: Lead) -> Season? {
  remainder = season % @culture
  after = @by_remainder.partition_point(entry => entry <= (remainder, season))
  (its_remainder, closed) = try @by_remainder.get(after - 1)
  if its_remainder == remainder and closed >= season - lead { closed } else { none }
}
