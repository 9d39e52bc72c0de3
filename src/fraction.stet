// Exact fractions of any size. Each generation can lengthen a denominator, so an Int won't do.
import big { Nat }

// A fraction that's 0 or more, in its lowest terms.
pub type Fraction { pub readonly numerator: Nat, pub readonly denominator: Nat }
  claim @denominator.value() > 0

pub Fraction is Shown {
  fn text(self) -> Text {
    if @denominator == nat(1) { "{@numerator}" } else { "{@numerator}/{@denominator}" }
  }
}

pub fn Fraction.new(numerator: Nat, denominator: Nat) -> Fraction {
  require not denominator.is_zero()
  claim result.equals(numerator.value(), denominator.value())

  common = numerator.gcd(denominator)
  Fraction {
    numerator: divide_exactly(numerator, common),
    denominator: divide_exactly(denominator, common),
  }
}

pub spec fn Fraction.equals(self, numerator: Int, denominator: Int) -> Bool {
  @numerator.value() * denominator == numerator * @denominator.value()
}

pub fn Fraction.of(numerator: Int, denominator: Int) -> Fraction {
  require numerator >= 0, denominator > 0
  claim result.equals(numerator, denominator)

  Fraction(nat(numerator), nat(denominator))
}

pub fn Fraction.is_zero(self) -> Bool { @numerator.is_zero() }

pub fn Fraction.is_one(self) -> Bool {
  claim result == @equals(1, 1)

  proof @numerator.equals_by_value(@denominator)
  @numerator == @denominator
}

pub fn Fraction.is_below(self, other: Fraction) -> Bool {
  claim result
    == (@numerator.value() * other.denominator.value()
      < other.numerator.value() * @denominator.value())

  @numerator.mul(other.denominator).compare(other.numerator.mul(@denominator)) < 0
}

pub fn Fraction.times(self, other: Fraction) -> Fraction {
  claim result.equals(
    @numerator.value() * other.numerator.value(),
    @denominator.value() * other.denominator.value(),
  )

  Fraction(@numerator.mul(other.numerator), @denominator.mul(other.denominator))
}

pub fn Fraction.divided_by(self, divisor: Int) -> Fraction {
  require divisor > 0
  claim result.equals(@numerator.value(), @denominator.value() * divisor)

  Fraction(@numerator, @denominator.mul(nat(divisor)))
}

// Returns 1 minus this fraction, or none if that's negative.
pub fn Fraction.complement(self) -> Fraction? {
  claim (result is none) == (@numerator.value() > @denominator.value())
  claim if result is some(rest) {
    rest.equals(@denominator.value() - @numerator.value(), @denominator.value())
  }

  Fraction(try @denominator.checked_sub(@numerator), @denominator)
}

pub fn nat(number: Int) -> Nat {
  require number >= 0
  claim result.value() == number

  Nat.from_u64(u64(number))
}

pub fn divide_exactly(multiple: Nat, factor: Nat) -> Nat {
  claim factor.value() > 0 and result.value() * factor.value() == multiple.value()

  division = multiple.div_rem(factor) else panic("the factor isn't zero")
  if not division.remainder.is_zero() { panic("the factor divides its multiple") }
  division.quotient
}
