// The settings that turn inheritance fractions into numbers of seeds and plants, and say when they
// can be grown.
import ./pedigree { Season }
import ./percentages { Confidence, Survival }
import ./quantities { Count, Percentage }

// Whether the confidence is that every sowing succeeds, or that any one of them does.
pub type Scope = whole_plan | per_sowing

pub data Conditions {
  confidence: Confidence = Percentage.whole(95),
  scope: Scope = :whole_plan,
  germination: Survival = Percentage.whole(100),
  seeds_per_crossed_plant: Count = 20,
  seeds_per_selfed_plant: Count = 100,
  doubling: Survival = Percentage.whole(70),
  plantlets_per_donor_plant: Count = 10,
  seasons_in_culture: Count = 2,
  closed_seasons: Set<Season> = Set(),
}
