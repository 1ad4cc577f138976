// Judges one result against what the specification asks of its test, and says why.
import ./amount { Amount }
import ./finding { Finding, Reported, Sample }
import ./limit { Fit }
import ./names
import ./number { DecimalMark, Number }
import ./numeric { NumericLimit, is_coarse }
import ./units { Unit }

pub type Criterion = numeric(NumericLimit) | absent(Sample?) | complies | wording(Text)

pub table Verdict | label: Str {
  passing         | "pass"
  failing         | "FAIL"
  missing         | "missing"
  unjudgeable     | "cannot judge"
}

// The reason is empty if the result and the limit speak for themselves.
pub data Judgment { verdict: Verdict, reason: Text = "" }

fn cannot_judge(reason: Str) -> Judgment { Judgment { verdict: :unjudgeable, reason } }

fn with_unit(number: Number, unit: Unit) -> Text { "{number.text()} {unit.written}".trim() }

fn unit_name(unit: Unit) -> Str {
  if unit.written.is_empty() { "no unit" } else { unit.written }
}

// Shows the steps from a number on the certificate to the one that was compared with the limit.
fn working(rule: NumericLimit, number: Number, unit: Unit) -> Text {
  shift = unit.shift_to(rule.unit) else panic("the result was compared with the limit")
  converted = number.times_ten_to(shift)
  var steps = List<Text>()
  if shift != 0 { steps.push("is {with_unit(converted, rule.unit)}") }

  if is_coarse(converted, rule.places) {
    high = with_unit(converted.plus_halves(1), rule.unit)
    steps.push("as rounded by the supplier, allows {converted.plus_halves(-1).text()} to {high}")
  } else if rule.limit.rounding is some(mode) and converted.places() > rule.places {
    steps.push("rounds to {with_unit(converted.rounded(rule.places, mode), rule.unit)}")
  }

  steps.join(", ")
}

fn explain(rule: NumericLimit, stated: Amount, fit: Fit) -> Text {
  if stated.extent is :single(number) { return working(rule, number, stated.unit) }
  match fit {
    :inside => "every value it allows passes"
    :outside => "every value it allows fails"
    :straddling => "allows both passing and failing values"
  }
}

fn judge_amount(rule: NumericLimit, stated: Amount) -> Judgment {
  claim (result.verdict is :passing) == (rule.assess(stated) is :compared(:inside))
  claim (result.verdict is :failing) == (rule.assess(stated) is :compared(:outside))

  match rule.assess(stated) {
    :compared(fit) => {
      verdict: Verdict = match fit {
        :inside => :passing
        :outside => :failing
        :straddling => :unjudgeable
      }

      Judgment { verdict, reason: explain(rule, stated, fit) }
    }
    :wrong_unit => cannot_judge("can't convert {unit_name(stated.unit)} to {unit_name(rule.unit)}")
    :no_such_value => cannot_judge("not a possible value")
  }
}

fn judge_numeric(rule: NumericLimit, found: Finding) -> Judgment {
  match found {
    :measured(stated) | :below_detection(stated) => judge_amount(rule, stated)
    :not_detected | :absent_in(_) | :bare_nd => cannot_judge("no detection limit is given")
    :detected | :complies => cannot_judge("the limit needs a number")
    else => judge_any(found)
  }
}

fn is_above_zero(stated: Amount) -> Bool {
  match stated.extent {
    :single(number) => number.digits.sign() > 0
    :bounded(bounds) => bounds.low is some(low)
      and low.number.digits.sign() >= if low.is_included { 1 } else { 0 }
  }
}

fn covers(tested: Sample, needed: Sample) -> Bool {
  shift = tested.unit.shift_to(needed.unit) else return false
  tested.size.times_ten_to(shift).fraction().compare(needed.size.fraction()) >= 0
}

fn judge_absence(needed: Sample?, found: Finding) -> Judgment {
  match found {
    :not_detected | :below_detection(_) | :absent_in(_) => {
      sample = needed else return Judgment { verdict: :passing }
      if found is :absent_in(tested) and covers(tested, sample) {
        return Judgment { verdict: :passing }
      }

      cannot_judge("doesn't show that {with_unit(sample.size, sample.unit)} was tested")
    }
    :detected => Judgment { verdict: :failing }
    :measured(stated) if is_above_zero(stated) => Judgment {
      verdict: :failing,
      reason: "some was found",
    }
    :measured(_) | :complies => cannot_judge("doesn't say that none was found")
    :bare_nd => cannot_judge("ND may also mean not determined")
    else => judge_any(found)
  }
}

// Judges a finding that doesn't answer the criterion in its own terms.
fn judge_any(found: Finding) -> Judgment {
  match found {
    :not_reported => Judgment { verdict: :missing, reason: "listed with no result" }
    :does_not_comply => Judgment { verdict: :failing, reason: "the supplier reports a failure" }
    :unreadable => cannot_judge("can't read the result or its unit")
    else => cannot_judge("not the wording that the limit asks for")
  }
}

pub fn Criterion.judge(self, reported: Reported, mark: DecimalMark) -> Judgment {
  claim if finding.read(reported, mark) is :not_reported { result.verdict is :missing }

  // A numeric limit is only met by an amount that's assessed as inside it.
  claim if self is :numeric(rule) and result.verdict is :passing {
    finding.read(reported, mark) is :measured(stated) | :below_detection(stated)
      and rule.assess(stated) is :compared(:inside)
  }

  found = finding.read(reported, mark)
  match self {
    :numeric(rule) => judge_numeric(rule, found)
    :absent(sample) => judge_absence(sample, found)
    :complies => if found is :complies { Judgment { verdict: :passing } } else { judge_any(found) }
    :wording(wanted) => {
      if found is :not_reported | :does_not_comply { return judge_any(found) }
      if names.key(reported.text()) == names.key(wanted) { return Judgment { verdict: :passing } }
      cannot_judge("not the wording that the limit asks for")
    }
  }
}
