// How much material a test for absence used, such as 25 g.
import big { power }
import ./amount { after_phrase }
import ./arithmetic { shared_powers_cancel }
import ./number { DecimalMark, Number }
import ./units { Unit }

pub data Sample { size: Number, unit: Unit }

// Reads a sample such as "in 25 g", "per 10 mL" or "/g".
pub fn read_sample(text: Str, mark: DecimalMark) -> Sample? {
  rest =
    try (after_phrase(text, "in ") else after_phrase(text, "per ") else after_phrase(text, "/"))
  (size, unit) = try (amount.read_single(rest, mark) else amount.read_single("1 {rest}", mark))
  if size.digits.sign() > 0 and unit.kind is :simple(:mass | :volume) {
    Sample { size, unit }
  } else {
    none
  }
}

// Whether the sample is of the same kind as the other, and no smaller.
pub spec fn is_at_least(sample: Sample, other: Sample) -> Bool {
  gap = (sample.size.exponent + sample.unit.power) - (other.size.exponent + other.unit.power)
  sample.unit.kind == other.unit.kind
    and sample.size.digits.value() * power(10, gap) >= other.size.digits.value() * power(10, -gap)
}

pub fn covers(tested: Sample, needed: Sample) -> Bool {
  claim result == is_at_least(tested, needed)

  shift = tested.unit.shift_to(needed.unit) else return false
  proof shared_powers_cancel(
    tested.size.digits.value(),
    tested.size.exponent + shift,
    needed.size.digits.value(),
    needed.size.exponent,
  )
  tested.size.times_ten_to(shift).fraction().compare(needed.size.fraction()) >= 0
}
