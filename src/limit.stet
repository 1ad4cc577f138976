// Judges the values that a result allows against a numeric limit.
//
// Everything here is counted in steps, where a step is the last decimal place that the
// specification rounds to. So the limit NMT 0.10 % is 10 steps, and the result 0.104 % is 10.4.
//
// The code never rounds a result. It works out which unrounded values the limit accepts, and
// compares intervals. The claims tie that to rounding each value once, as `big` defines rounding.
import big { Integer, is_rounded_quotient }
import ./fraction { Fraction }
import ./interval { End, Interval, comparisons_cover_every_value, meets_high, meets_low }

pub data Threshold { steps: Integer, is_included: Bool }

// With no `rounding`, a value is compared as it is.
pub data Limit { min: Threshold?, max: Threshold?, rounding: Round? }

pub type Fit = inside | outside | straddling

// Whether `rounded` is the value, rounded once to a whole step. It's any number if nothing rounds.
pub spec fn Limit.rounds_to(self, value: Fraction, rounded: Int) -> Bool {
  mode = @rounding else return true
  is_rounded_quotient(rounded, value.numerator.value(), value.denominator.value(), mode)
}

spec fn is_under(left: Int, right: Int, may_be_equal: Bool) -> Bool {
  left < right or (may_be_equal and left == right)
}

spec fn Limit.holds_for(self, numerator: Int, denominator: Int) -> Bool {
  (if @min is some(min) {
    is_under(min.steps.value() * denominator, numerator, min.is_included)
  })
    and (if @max is some(max) {
      is_under(numerator, max.steps.value() * denominator, max.is_included)
    })
}

// The rule for one exact value: round it if the specification says to, and then compare it.
pub spec fn Limit.would_pass(self, value: Fraction, rounded: Int) -> Bool {
  if @rounding is none {
    @holds_for(value.numerator.value(), value.denominator.value())
  } else {
    @holds_for(rounded, 1)
  }
}

// Returns where rounding changes from `below` to the next step up. The end is included if the value
// right on it still rounds to `below`.
fn last_to_round_to(below: Integer, mode: Round) -> End {
  is_negative = below.compare(Integer.from_int(0)) < 0
  (halves, is_included) = match mode {
    :floor => (2, false)
    :ceiling => (0, true)
    :down => if is_negative { (0, true) } else { (2, false) }
    :up => if is_negative { (2, false) } else { (0, true) }
    :half_up => (1, is_negative)
    :half_down => (1, not is_negative)
    :half_even => (1, not below.magnitude.is_odd())
  }

  End { value: Fraction(below.mul_int(2).add_int(halves), Integer.from_int(2)), is_included }
}

fn Threshold.as_written(self) -> End {
  End { value: Fraction.whole(@steps), is_included: @is_included }
}

fn highest_accepted(max: Threshold, rounding: Round?) -> End {
  mode = rounding else return max.as_written()
  last_to_round_to(max.steps.sub_int(if max.is_included { 0 } else { 1 }), mode)
}

fn lowest_accepted(min: Threshold, rounding: Round?) -> End {
  mode = rounding else return min.as_written()
  refused = last_to_round_to(min.steps.sub_int(if min.is_included { 1 } else { 0 }), mode)
  End { value: refused.value, is_included: not refused.is_included }
}

// Returns the unrounded values that pass.
pub fn Limit.accepted(self) -> Interval {
  Interval {
    low: @min.map(min => lowest_accepted(min, @rounding)),
    high: @max.map(max => highest_accepted(max, @rounding)),
  }
}

pub fn Limit.fit(self, allowed: Interval) -> Fit {
  accepted = @accepted()
  if allowed.is_apart_from(accepted) { return :outside }
  if allowed.is_within(accepted) { :inside } else { :straddling }
}

// A result passes only if every value that it allows would pass, and fails only if none would.
pub proof fn fit_holds_for_every_value(
  limit: Limit,
  allowed: Interval,
  value: Fraction,
  rounded: Int,
) {
  require allowed.has(value), limit.rounds_to(value, rounded)
  claim if limit.fit(allowed) is :inside { limit.would_pass(value, rounded) }
  claim if limit.fit(allowed) is :outside { not limit.would_pass(value, rounded) }

  accepts_what_would_pass(limit, value, rounded)
  comparisons_cover_every_value(allowed, limit.accepted(), value)
}

proof fn accepts_what_would_pass(limit: Limit, value: Fraction, rounded: Int) {
  require limit.rounds_to(value, rounded)
  claim limit.accepted().has(value) == limit.would_pass(value, rounded)

  // The two ends are independent, and each rests on the boundary between two neighboring steps.
  if limit.max is some(max) { high_end_is_exact(limit, max, value, rounded) }

  // The low end is the high end's mirror image.
  if limit.min is some(min) { low_end_is_exact(limit, min, value, rounded) }
}

proof fn high_end_is_exact(limit: Limit, max: Threshold, value: Fraction, rounded: Int) {
  require limit.rounds_to(value, rounded)
  claim meets_high(value, highest_accepted(max, limit.rounding))
    == if limit.rounding is none {
      is_under(
        value.numerator.value(),
        max.steps.value() * value.denominator.value(),
        max.is_included,
      )
    } else {
      is_under(rounded, max.steps.value(), max.is_included)
    }

  if limit.rounding is some(mode) {
    boundary_is_exact(max.steps.sub_int(if max.is_included { 0 } else { 1 }), mode, value, rounded)
  }
}

proof fn low_end_is_exact(limit: Limit, min: Threshold, value: Fraction, rounded: Int) {
  require limit.rounds_to(value, rounded)
  claim meets_low(value, lowest_accepted(min, limit.rounding))
    == if limit.rounding is none {
      is_under(
        min.steps.value() * value.denominator.value(),
        value.numerator.value(),
        min.is_included,
      )
    } else {
      is_under(min.steps.value(), rounded, min.is_included)
    }

  if limit.rounding is some(mode) {
    boundary_is_exact(min.steps.sub_int(if min.is_included { 1 } else { 0 }), mode, value, rounded)
  }
}

proof fn boundary_is_exact(below: Integer, mode: Round, value: Fraction, rounded: Int) {
  require is_rounded_quotient(rounded, value.numerator.value(), value.denominator.value(), mode)
  claim meets_high(value, last_to_round_to(below, mode)) == (rounded <= below.value())
}
