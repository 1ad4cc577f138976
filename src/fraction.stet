// Exact fractions of any size. Every comparison of a result with a limit is made on these.
import big { Integer }

// A fraction isn't kept in lowest terms, so compare two of them with `compare`, and not with `==`.
pub type Fraction { pub readonly numerator: Integer, pub readonly denominator: Integer }
  claim @denominator.value() > 0

pub fn Fraction.new(take numerator: Integer, take denominator: Integer) -> Fraction {
  proved require denominator.value() > 0
  claim result.numerator.value() == numerator.value()
  claim result.denominator.value() == denominator.value()

  Fraction { numerator, denominator }
}

pub fn Fraction.whole(take number: Integer) -> Fraction { Fraction(number, Integer.from_int(1)) }

pub spec fn Fraction.is_below(self, other: Fraction) -> Bool {
  @numerator.value() * other.denominator.value() < other.numerator.value() * @denominator.value()
}

// Returns -1, 0 or 1, as this fraction is less than, equal to or greater than the other.
pub fn Fraction.compare(self, other: Fraction) -> Int {
  claim result == if @is_below(other) { -1 } else if other.is_below(self) { 1 } else { 0 }

  @numerator.mul(other.denominator).compare(other.numerator.mul(@denominator))
}
