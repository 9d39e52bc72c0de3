// The settings that turn inheritance fractions into numbers of seeds and plants, and say when they
// can be grown.
import ./fraction { Fraction }
import ./pedigree { Season }
import ./quantities { Count, Percentage }

// Whether the confidence is that every sowing succeeds, or that any one of them does.
pub type Scope = whole_plan | per_sowing

// Below 1% it's probably a slip, such as 0.95% for 95%. No number of seeds makes a selection
// certain.
pub type Confidence = Percentage
  where not it.fraction.is_below(Fraction.of(1, 100)) and it.fraction.is_below(Fraction.of(1, 1))

// The chance that a seed or a plantlet becomes a plant that can be used.
pub type Survival = Percentage where not it.fraction.is_zero() and not it.is_over_100()

pub data Conditions {
  confidence: Confidence = Percentage.whole(95),
  scope: Scope = :whole_plan,
  germination: Survival = Percentage.whole(100),
  seeds_per_crossed_plant: Count = 20,
  seeds_per_selfed_plant: Count = 100,
  doubling: Survival = Percentage.whole(70),
  plantlets_per_donor_plant: Count = 10,
  seasons_in_culture: Count = 2,
  closed_seasons: Set<Season> = Set(),
}
