type Steps = Int where -3 <= it <= 3
type Quarters = Int where -16 <= it <= 16

data SmallThreshold { steps: Steps, is_included: Bool }
data SmallEnd { quarters: Quarters, is_included: Bool }

fn SmallThreshold.real(self) -> Threshold {
  Threshold { steps: Integer.from_int(@steps), is_included: @is_included }
}

fn SmallEnd.real(self) -> End {
  End {
    value: Fraction(Integer.from_int(@quarters), Integer.from_int(4)),
    is_included: @is_included,
  }
}

fn is_between(n: Int, low: (Int, Bool)?, high: (Int, Bool)?) -> Bool {
  if low is some((edge, is_included)) and (n < edge or (n == edge and not is_included)) {
    return false
  }

  if high is some((edge, is_included)) and (n > edge or (n == edge and not is_included)) {
    return false
  }

  true
}

// The proofs show that `inside` and `outside` are never wrong. This also shows that a result is
// only left undecided when it allows both a value that passes and one that fails.
test "a result is judged as if each value that it allows were rounded and compared" (
  min: SmallThreshold?,
  max: SmallThreshold?,
  rounding: Round?,
  low: SmallEnd?,
  high: SmallEnd?,
) {
  // Ends and ties all lie on quarters, so eighths reach each of them, and every gap between two.
  var passing = 0, failing = 0, acceptable = 0
  for eighths in -48..=48 {
    compared = if rounding is some(mode) {
      8 * (eighths.mul_div(1, 8, mode) else panic("it's small"))
    } else {
      eighths
    }

    passes = is_between(
      compared,
      min.map(t => (8 * t.steps, t.is_included)),
      max.map(t => (8 * t.steps, t.is_included)),
    )
    if passes { acceptable += 1 }
    if is_between(
      eighths,
      low.map(e => (2 * e.quarters, e.is_included)),
      high.map(e => (2 * e.quarters, e.is_included)),
    ) {
      if passes { passing += 1 } else { failing += 1 }
    }
  }

  limit = Limit { min: min.map(t => t.real()), max: max.map(t => t.real()), rounding }
  allowed = Interval { low: low.map(e => e.real()), high: high.map(e => e.real()) }
  expect allowed.is_empty() == (passing + failing == 0)
  expect limit.accepted().is_empty() == (acceptable == 0)

  // Empty results and empty limits are both refused where they're read.
  if passing + failing == 0 or acceptable == 0 { return }
  expected: Fit = if failing == 0 { :inside } else if passing == 0 { :outside } else { :straddling }
  expect limit.fit(allowed) == expected
}
