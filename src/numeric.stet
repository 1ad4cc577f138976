// A limit with its unit and precision. This works out which values a stated amount allows, in the
// steps that the limit module counts in.
import big { Integer, power }
import ./amount { Amount, Bounds, Edge, Extent }
import ./fraction { Fraction }
import ./interval { End, Interval }
import ./limit { Fit, Limit, Threshold, fit_holds_for_every_value }
import ./number { Number }
import ./units { Unit }

pub data NumericLimit { limit: Limit, unit: Unit, places: Int }

pub table Problem | message: Str {
  uneven_places   | "the ends of the range have different numbers of places, so declare the places"
  too_few_places  | "the limit has more decimal places than are declared"
  accepts_none    | "no value could meet the limit"
}

pub type Assessment = compared(Fit) | wrong_unit | no_such_value

fn threshold(edge: Edge?, places: Int) -> Threshold? {
  some(stated) = edge else return none
  Threshold {
    steps: stated.number.times_ten_to(places).fraction().numerator,
    is_included: stated.is_included,
  }
}

// Whether the threshold is exactly the edge, counted in steps of that many places.
spec fn is_threshold_for(compared: Threshold?, written: Edge?, places: Int) -> Bool {
  some(edge) = written else return compared is none
  compared is some(threshold)
    and threshold.is_included == edge.is_included
    and edge.number.exponent + places >= 0
    and threshold.steps.value()
      == edge.number.digits.value() * power(10, edge.number.exponent + places)
}

spec fn has_places(written: Edge?, places: Int) -> Bool {
  if written is some(edge) { places == max(-edge.number.exponent, 0) }
}

// Whether this is the limit that's written so, with nothing moved, dropped or rounded.
pub spec fn NumericLimit.is_written_as(
  self,
  bounds: Bounds,
  unit: Unit,
  rounding: Round?,
  declared_places: Int?,
) -> Bool {
  @unit == unit
    and @limit.rounding == rounding
    and is_threshold_for(@limit.min, bounds.low, @places)
    and is_threshold_for(@limit.max, bounds.high, @places)
    and match declared_places {
      some(declared) => @places == declared
      none => has_places(bounds.low, @places) and has_places(bounds.high, @places)
    }
}

// Unless the places are declared, they're the ones that the limit is written with.
pub fn NumericLimit.new(
  bounds: Bounds,
  unit: Unit,
  rounding: Round?,
  declared_places: Int?,
) -> NumericLimit {
  claim if succeeds {
    result.is_written_as(bounds, unit, rounding, declared_places)
  }

  // With no rounding, a value passes just when the limit's own words would allow it as a result.
  claim if succeeds and rounding is none {
    every value: Fraction {
      result.limit.would_pass(value, 0) == states(:bounded(bounds), result.places, value)
    }
  }

  written = [bounds.low, bounds.high].filter_map(edge => edge?.number.places())
  most = written.max() else panic("a bound has an edge")
  if declared_places is none and written.min() != most { fail Problem.uneven_places }
  places = declared_places else most
  if places < most { fail Problem.too_few_places }

  limit = Limit {
    min: threshold(bounds.low, places),
    max: threshold(bounds.high, places),
    rounding,
  }

  numeric = NumericLimit { limit, unit, places }
  if numeric.possible_part(limit.accepted()).is_empty() { fail Problem.accepts_none }
  numeric
}

// A limit such as "-2 to 2 %" shows that this quantity can be negative, whatever its unit.
pub fn NumericLimit.may_be_negative(self) -> Bool {
  @unit.may_be_negative()
    or (@limit.min is some(min) and min.steps.negative)
    or (@limit.max is some(max) and max.steps.negative)
}

// Leaves out the values below zero, if there can't be any.
fn NumericLimit.possible_part(self, take values: Interval) -> Interval {
  if @may_be_negative() { values } else { values.without_negatives() }
}

fn starts_below_zero(extent: Extent) -> Bool {
  zero = Integer.from_int(0)
  match extent {
    :single(number) => number.digits.compare(zero) < 0
    :bounded(bounds) => bounds.low is some(low) and low.number.digits.compare(zero) < 0
  }
}

// Returns the power of ten that turns a number in this unit into a count of steps.
fn NumericLimit.shift_from(self, unit: Unit) -> Int? { (try unit.shift_to(@unit)) + @places }

// Returns true if the number's last digit is worth more than a step.
pub fn is_coarse(number: Number, shift: Int) -> Bool { number.exponent + shift > 0 }

fn end_at(number: Number, shift: Int, is_included: Bool) -> End {
  End { value: number.times_ten_to(shift).fraction(), is_included }
}

pub fn stated_values(extent: Extent, shift: Int) -> Interval {
  claim every value: Fraction {
    if states(extent, shift, value) { result.has(value) }
  }

  claim every value: Fraction {
    if extent is :bounded(_) and result.has(value) { states(extent, shift, value) }
  }

  match extent {
    // We don't know how the supplier rounds a tie, so both ends are included.
    :single(number) if is_coarse(number, shift) => Interval {
      low: end_at(number.plus_halves(-1), shift, true),
      high: end_at(number.plus_halves(1), shift, true),
    }
    :single(number) => Interval.point(number.times_ten_to(shift).fraction())
    :bounded(bounds) => Interval {
      low: bounds.low.map(edge => end_at(edge.number, shift, edge.is_included)),
      high: bounds.high.map(edge => end_at(edge.number, shift, edge.is_included)),
    }
  }
}

// This has the sign of the value minus the number, once the number is multiplied by ten to `shift`.
pub spec fn excess(value: Fraction, number: Number, shift: Int) -> Int {
  value.numerator.value() * power(10, -(number.exponent + shift))
    - number.digits.value() * power(10, number.exponent + shift) * value.denominator.value()
}

// Whether the value is no further from a coarse number than half of that number's last digit.
spec fn is_within_half_digit(value: Fraction, number: Number, shift: Int) -> Bool {
  last_digit = power(10, number.exponent + shift) * value.denominator.value()
  -last_digit <= 2 * excess(value, number, shift) <= last_digit
}

pub spec fn states(extent: Extent, shift: Int, value: Fraction) -> Bool {
  match extent {
    :single(number) if number.exponent + shift > 0 => is_within_half_digit(value, number, shift)
    :single(number) => excess(value, number, shift) == 0
    :bounded(bounds) => (if bounds.low is some(edge) {
      excess(value, edge.number, shift) >= if edge.is_included { 0 } else { 1 }
    })
      and (if bounds.high is some(edge) {
        excess(value, edge.number, shift) <= if edge.is_included { 0 } else { -1 }
      })
  }
}

// Whether the extent reaches below zero without saying so, as "< 5" and a coarse 0 do.
spec fn has_unwritten_low_end(extent: Extent) -> Bool {
  match extent {
    :single(number) => number.digits.value() == 0
    :bounded(bounds) => bounds.low is none
  }
}

// Whether the amount allows a value, which is counted in the limit's steps.
pub spec fn NumericLimit.allows(self, stated: Amount, value: Fraction) -> Bool {
  (value.numerator.value() >= 0 or @may_be_negative() or not has_unwritten_low_end(stated.extent))
    and states(stated.extent, stated.unit.power - @unit.power + @places, value)
}

// An amount is inside only if every value that it allows would pass, once that value is converted
// exactly and rounded once. It's outside only if every such value would fail.
pub fn NumericLimit.assess(self, stated: Amount) -> Assessment {
  claim (result is :wrong_unit) == (stated.unit.kind != @unit.kind)
  claim every value: Fraction, rounded: Integer {
    if @allows(stated, value) and @limit.rounds_to(value, rounded.value()) {
      (if result is :compared(:inside) { @limit.would_pass(value, rounded.value()) })
        and (if result is :compared(:outside) { not @limit.would_pass(value, rounded.value()) })
    }
  }

  // A possible number that has enough places is never left undecided.
  claim if stated.unit.kind == @unit.kind
      and stated.extent is :single(number)
      and number.exponent + stated.unit.power - @unit.power + @places <= 0
      and (number.digits.value() >= 0 or @may_be_negative()) {
    result is :compared(:inside | :outside)
  }

  shift = @shift_from(stated.unit) else return :wrong_unit
  allowed = @possible_part(stated_values(stated.extent, shift))
  if allowed.is_empty() or (starts_below_zero(stated.extent) and not @may_be_negative()) {
    return :no_such_value
  }

  prove every value: Fraction {
    if @allows(stated, value) { allowed.has(value) }
  }

  fit = @limit.fit(allowed)
  prove every value: Fraction, rounded: Integer {
    if allowed.has(value) and @limit.rounds_to(value, rounded.value()) {
      (if fit is :inside { @limit.would_pass(value, rounded.value()) })
        and (if fit is :outside { not @limit.would_pass(value, rounded.value()) })
    }
  } by {
    fit_holds_for_every_value(@limit, allowed, value, rounded.value())
  }

  :compared(fit)
}
