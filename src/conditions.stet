// The settings that turn inheritance fractions into numbers of seeds and plants.
import ./quantities { Count, Percentage }

// Whether the confidence is that every sowing succeeds, or that any one of them does.
pub type Scope = whole_plan | per_sowing

// No number of seeds makes a selection certain.
pub type Confidence = Percentage where not it.fraction.is_zero() and not it.fraction.is_one()

pub type Germination = Percentage where not it.fraction.is_zero()

pub data Conditions {
  confidence: Confidence = Percentage.whole(95),
  scope: Scope = :whole_plan,
  germination: Germination = Percentage.whole(100),
  seeds_per_crossed_plant: Count = 20,
  seeds_per_selfed_plant: Count = 100,
}
