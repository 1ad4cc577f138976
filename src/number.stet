// Decimal numbers as laboratories write them. They keep their trailing zeros, which state
// precision.
import big { Integer, power }
import ./fraction { Fraction }

// The value is `digits` times ten to the `exponent`, so 0.50 is 50 and -2.
pub data Number { digits: Integer, exponent: Int }

pub table DecimalMark | symbol: Str {
  point               | "."
  comma               | ","
}

// A longer exponent would let a few bytes ask for a number with millions of digits.
const max_exponent_digits = 3
const exponent_signs: List<Text> = ["e", "E", "x10^", " x10^", " x 10^", "×10^", " ×10^", " × 10^"]
const digit = ascii_set("0123456789")

fn split_digits(text: Str) -> (Str, Str) {
  end = text.skip(0, digit)
  (text[..end], text[end..])
}

fn split_sign(text: Str) -> (Str, Str) {
  if (text.strip_prefix("-") else text.strip_prefix("−")) is some(rest) { return ("-", rest) }
  ("", text.trim_prefix("+"))
}

fn read_exponent(text: Str) -> (Int, Str)? {
  for start in exponent_signs {
    (sign, unsigned) = split_sign(text.strip_prefix(start) else continue)
    (digits, rest) = split_digits(unsigned)
    if 1 <= digits.size <= max_exponent_digits { return (try "{sign}{digits}".to_int(), rest) }
  }

  none
}

const mantissa = ascii_set("0123456789.,")

// Returns true if the text starts with a number that has a power of ten, such as 5 x 10^3.
pub fn has_exponent(text: Str) -> Bool {
  (_, unsigned) = split_sign(text)
  read_exponent(unsigned[unsigned.skip(0, mantissa)..]) is not none
}

// Reads the number at the start of the text, and returns it with what follows. The caller has to
// account for that, since it's ",500" if the text was "1,500" and the mark is a point.
pub fn read(text: Str, mark: DecimalMark) -> (Number, Str)? {
  (sign, unsigned) = split_sign(text)
  (whole, after_whole) = split_digits(unsigned)
  (fraction, after_fraction) = match after_whole.strip_prefix(mark.symbol) {
    some(after_mark) => split_digits(after_mark)
    none => ("", after_whole)
  }

  digits = try Integer.parse_decimal("{sign}{whole}{fraction}")
  (exponent, rest) = read_exponent(after_fraction) else (0, after_fraction)
  (Number { digits, exponent: exponent - fraction.size }, rest)
}

// Returns how many decimal places it was written with.
pub fn Number.places(self) -> Int { max(-@exponent, 0) }

pub fn Number.times_ten_to(self, shift: Int) -> Number {
  Number { digits: @digits, exponent: @exponent + shift }
}

// Returns the number plus this many halves of its last digit.
pub fn Number.plus_halves(self, halves: Int) -> Number {
  Number { digits: @digits.mul_int(10).add_int(5 * halves), exponent: @exponent - 1 }
}

pub fn Number.fraction(self) -> Fraction {
  // `power` is 1 for an exponent below zero, so just one side is scaled.
  claim result.numerator.value() == @digits.value() * power(10, @exponent)
  claim result.denominator.value() == power(10, -@exponent)

  ten = Integer.from_int(10)
  Fraction(@digits.mul(ten.pow(max(@exponent, 0))), ten.pow(@places()))
}

pub fn Number.rounded(self, places: Int, mode: Round) -> Number {
  exact = @times_ten_to(places).fraction()
  digits = exact.numerator.div_rounded(exact.denominator, mode) else panic("a denominator isn't 0")
  Number { digits, exponent: -places }
}

pub fn Number.text(self) -> Text {
  sign = if @digits.negative { "-" } else { "" }
  digits = @fraction().numerator.magnitude.decimal().pad_start(@places() + 1, '0')
  point = digits.size - @places()
  if point == digits.size { "{sign}{digits}" } else { "{sign}{digits[..point]}.{digits[point..]}" }
}
