// The limits of each setting that's a percentage, and how one that's outside them is refused.
import ./fraction { Fraction }
import ./quantities { Percentage }
import ./tokens { Mistake, Reader }

// Below 1% it's probably a slip, such as 0.95% for 95%. No number of seeds makes a selection
// certain.
pub type Confidence = Percentage
  where not it.fraction.is_below(Fraction.of(1, 100)) and it.fraction.is_below(Fraction.of(1, 1))

// A confidence that's out of range is refused at its statement, however large it is.
pub fn parse_confidence(edit reader: Reader, statement_at: Size) -> Confidence {
  Confidence.of(parse_percentage(edit reader)) else fail Mistake {
    at: statement_at,
    message: "the confidence has to be at least 1% and below 100%",
  }
}

// The chance that a seed or a plantlet becomes a plant that can be used.
pub type Survival = Percentage where not it.fraction.is_zero() and not is_over_100(it)

// Over 100% is refused at the number, and 0% at the statement.
pub fn parse_survival(edit reader: Reader, setting: Str, statement_at: Size) -> Survival {
  if Percentage.parse(reader.peek()) is some(next) and is_over_100(next) {
    fail reader.expected(a_percentage)
  }

  Survival.of(parse_percentage(edit reader))
    else fail Mistake { at: statement_at, message: "the {setting} has to be above 0%" }
}

fn is_over_100(percentage: Percentage) -> Bool { Fraction.of(1, 1).is_below(percentage.fraction) }

const a_percentage = "a percentage from 0% to 100%"

// Reads a number of any size, and its sign.
fn parse_percentage(edit reader: Reader) -> Percentage {
  percentage = Percentage.parse(reader.peek()) else fail reader.expected(a_percentage)
  reader.demand(percentage.digits)
  reader.demand("%")
  percentage
}
