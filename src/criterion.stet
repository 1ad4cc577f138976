// Judges one result against what the specification asks of its test, and says why.
import big { Integer }
import ./amount { Amount }
import ./figure { Figure, higher_bound_allows_more }
import ./finding { Finding }
import ./fraction { Fraction }
import ./limit { Fit }
import ./names
import ./number { DecimalMark, Number }
import ./numeric { NumericLimit, is_coarse }
import ./reported { Reported }
import ./sample { Sample, covers, is_at_least }
import ./sheet
import ./supplier_limit
import ./units { Unit }

pub type Criterion = numeric(NumericLimit) | absent(Sample?) | complies | wording(Text)

pub table Verdict | label: Str {
  passing         | "pass"
  failing         | "FAIL"
  missing         | "missing"
  unjudgeable     | "cannot judge"
}

// The reason is empty if the result and the limit speak for themselves.
pub data Judgment { verdict: Verdict, reason: Text = "" }

pub const reported_failure = "the supplier reports a failure"

const no_detection_limit = "no detection limit is given"

pub fn cannot_judge(reason: Str) -> Judgment { Judgment { verdict: :unjudgeable, reason } }

fn with_unit(number: Number, unit: Unit) -> Text { "{number.text()} {unit.written}".trim() }

fn unit_name(unit: Unit) -> Str {
  if unit.written.is_empty() { "no unit" } else { unit.written }
}

// Shows the steps from a number on the certificate to the one that was compared with the limit.
fn working(rule: NumericLimit, number: Number, unit: Unit) -> Text {
  shift = unit.shift_to(rule.unit) else panic("the result was compared with the limit")
  converted = number.times_ten_to(shift)
  var steps = List<Text>()
  if shift != 0 { steps.push("is {with_unit(converted, rule.unit)}") }

  if is_coarse(converted, rule.places) {
    high = with_unit(converted.plus_halves(1), rule.unit)
    steps.push("as rounded by the supplier, allows {converted.plus_halves(-1).text()} to {high}")
  } else if rule.limit.rounding is some(mode) and converted.places() > rule.places {
    steps.push("rounds to {with_unit(converted.rounded(rule.places, mode), rule.unit)}")
  }

  steps.join(", ")
}

fn explain(rule: NumericLimit, stated: Amount, fit: Fit) -> Text {
  if stated.extent is :single(number) { return working(rule, number, stated.unit) }
  match fit {
    :inside => "every value it allows passes"
    :outside => "every value it allows fails"
    :straddling => "allows both passing and failing values"
  }
}

fn judge_amount(rule: NumericLimit, stated: Amount) -> Judgment {
  claim (result.verdict is :passing) == (rule.assess(stated) is :compared(:inside))
  claim (result.verdict is :failing) == (rule.assess(stated) is :compared(:outside))

  match rule.assess(stated) {
    :compared(fit) => {
      verdict: Verdict = match fit {
        :inside => :passing
        :outside => :failing
        :straddling => :unjudgeable
      }

      Judgment { verdict, reason: explain(rule, stated, fit) }
    }
    :wrong_unit => cannot_judge("can't convert {unit_name(stated.unit)} to {unit_name(rule.unit)}")
    :no_such_value => cannot_judge("not a possible value")
  }
}

fn judge_numeric(rule: NumericLimit, found: Finding) -> Judgment {
  match found {
    :measured(stated) | :below_detection(stated) | :below_loq(stated) => judge_amount(rule, stated)
    :below_unstated_loq(_) => cannot_judge("no quantitation limit is given")
    :not_detected | :absent_in(_) | :bare_nd | :below_unstated_limit => {
      cannot_judge(no_detection_limit)
    }
    :detected | :complies => cannot_judge("the limit needs a number")
    else => judge_any(found)
  }
}

fn is_above_zero(stated: Amount) -> Bool {
  match stated.extent {
    :single(number) => number.digits.sign() > 0
    :bounded(bounds) => bounds.low is some(low)
      and low.number.digits.sign() >= if low.is_included { 1 } else { 0 }
  }
}

fn judge_absence(needed: Sample?, found: Finding) -> Judgment {
  match found {
    :not_detected | :below_detection(_) | :absent_in(_) => {
      sample = needed else return Judgment { verdict: :passing }
      if found is :absent_in(tested) and covers(tested, sample) {
        return Judgment { verdict: :passing }
      }

      cannot_judge("doesn't show that {with_unit(sample.size, sample.unit)} was tested")
    }
    :detected => Judgment { verdict: :failing }
    :measured(stated) if is_above_zero(stated) => Judgment {
      verdict: :failing,
      reason: "some was found",
    }
    :measured(_) | :below_loq(_) | :below_unstated_loq(_) | :complies => {
      cannot_judge("doesn't say that none was found")
    }
    :bare_nd => cannot_judge("ND may also mean not determined")
    :below_unstated_limit => cannot_judge(no_detection_limit)
    else => judge_any(found)
  }
}

// Judges a finding that doesn't answer the criterion in its own terms.
fn judge_any(found: Finding) -> Judgment {
  match found {
    :not_reported => Judgment { verdict: :missing, reason: "listed with no result" }
    :does_not_comply => Judgment { verdict: :failing, reason: reported_failure }
    :unreadable => cannot_judge("can't read the result or its unit")
    else => cannot_judge("not the wording that the limit asks for")
  }
}

pub fn Criterion.judge(self, reported: Reported, mark: DecimalMark) -> Judgment {
  spec said = finding.read(reported, mark)

  // Whatever the limit, only a result that isn't given is missing, and a reported failure fails.
  claim (result.verdict is :missing) == (said is :not_reported)
  claim if said is :does_not_comply { result.verdict is :failing }

  // A word for compliance never fails.
  claim if finding.word_of(reported) is :complies { result.verdict is not :failing }

  // A numeric limit is only met by an amount that's assessed as inside it.
  claim if self is :numeric(rule) {
    if said is :measured(stated) | :below_detection(stated) | :below_loq(stated) {
      (result.verdict is :passing) == (rule.assess(stated) is :compared(:inside))
        and (result.verdict is :failing) == (rule.assess(stated) is :compared(:outside))
    } else {
      result.verdict is not :passing and (result.verdict is :failing) == (said is :does_not_comply)
    }
  }

  // Words such as "<LOQ" meet it only as a bound in a unit that converts. `finding.read` claims
  // that this bound is a figure on their line.
  claim if self is :numeric(rule)
      and finding.says_below_limit(reported)
      and result.verdict is :passing {
    said is :below_detection(bound) | :below_loq(bound) and bound.unit.kind == rule.unit.kind
  }

  // A limit of absence is met just when none was found, in a large enough sample if it names one.
  claim if self is :absent(needed) {
    (result.verdict is :passing) == match needed {
      none => said is :not_detected | :below_detection(_) | :absent_in(_)
      some(sample) => said is :absent_in(tested) and is_at_least(tested, sample)
    }
  }

  // "<LOQ" may be a trace that was found, so it never meets one.
  claim if self is :absent(_) and finding.says_below_loq(reported) {
    result.verdict is :unjudgeable
  }

  // Anything that was found fails it.
  claim if self is :absent(_) {
    (if said is :detected { result.verdict is :failing })
      and (if said is :measured(stated) {
        (result.verdict is :failing) == match stated.extent {
          :single(number) => number.digits.value() > 0
          :bounded(bounds) => bounds.low is some(low)
            and (low.number.digits.value() > 0
              or (low.number.digits.value() == 0 and not low.is_included))
        }
      })
  }

  // A limit in words is only met by those words.
  claim if self is :complies { (result.verdict is :passing) == (said is :complies) }
  claim if self is :wording(wanted) and result.verdict is :passing {
    names.key(reported.text()) == names.key(wanted)
  }

  found = finding.read(reported, mark)
  match self {
    :numeric(rule) => judge_numeric(rule, found)
    :absent(sample) => judge_absence(sample, found)
    :complies => if found is :complies { Judgment { verdict: :passing } } else { judge_any(found) }
    :wording(wanted) => {
      if found is :not_reported | :does_not_comply { return judge_any(found) }
      if names.key(reported.text()) == names.key(wanted) { return Judgment { verdict: :passing } }
      cannot_judge("not the wording that the limit asks for")
    }
  }
}

// Returns true if a word for compliance can be judged by this limit of the supplier's.
pub fn Criterion.can_be_judged_by(self, theirs: Reported, mark: DecimalMark) -> Bool {
  spec said = finding.read(theirs, mark)
  claim if result { self is not :complies and said is not :not_reported }
  claim if result and said is :measured(stated) { stated.extent is :bounded(_) }

  if self is :complies or finding.word_of(theirs) is :not_reported { return false }
  match finding.read(theirs, mark) {
    :measured(stated) => stated.extent is :bounded(_)
    :below_detection(_) | :below_loq(_) | :below_unstated_loq(_) | :below_unstated_limit => true
    :not_detected | :absent_in(_) | :bare_nd => true
    :detected | :complies | :does_not_comply | :unreadable => self is :wording(_)
    :not_reported => false
  }
}

// Judges the supplier's limit as if it were the result. Their rounding only matters to a numeric
// limit, since it never moves an edge across zero.
pub fn Criterion.judge_by(self, theirs: Reported, mark: DecimalMark) -> Judgment {
  spec said = finding.read(theirs, mark)
  claim if result.verdict is :missing { said is :not_reported }

  // It meets our numeric limit only if every value that theirs allows would pass, and fails only if
  // every such value would fail.
  claim if self is :numeric(rule)
      and said is :measured(stated)
      and stated.extent is :bounded(bounds) {
    shift = stated.unit.power - rule.unit.power + rule.places
    (if result.verdict is not :unjudgeable { stated.unit.kind == rule.unit.kind })
      and every value: Fraction, rounded: Integer {
        if supplier_limit.allows(bounds, shift, rule.may_be_negative(), value)
            and rule.limit.rounds_to(value, rounded.value()) {
          (if result.verdict is :passing { rule.limit.would_pass(value, rounded.value()) })
            and (if result.verdict is :failing {
              not rule.limit.would_pass(value, rounded.value())
            })
        }
      }
  } else {
    result == @judge(theirs, mark)
  }

  if self is :numeric(rule)
      and finding.read(theirs, mark) is :measured(stated)
      and stated.extent is :bounded(bounds) {
    return judge_amount(rule, supplier_limit.as_result(bounds, stated.unit, rule))
  }

  @judge(theirs, mark)
}

// Returns "less than" the line's detection limit, if its result is below that limit. Returns none
// if the limit can't be read or converted.
pub fn detection_bound_over(reported: Reported, mark: DecimalMark) -> Amount? {
  if sheet.is_blank(reported.first_figure()) { return none }

  // The limit may have a unit of its own, which needn't be the one in the unit's cell.
  detection_limit = try figure.read(reported.first_figure(), "", mark)
  :measured(stated) = finding.read(reported, mark) else return none
  detection_limit.bound_over(stated)
}

// Returns true if the result is below its own detection limit, and "less than" that wouldn't pass.
pub fn Criterion.needs_finer_method(self, reported: Reported, mark: DecimalMark) -> Bool {
  :numeric(rule) = self else return false
  unseen = detection_bound_over(reported, mark) else return false
  rule.assess(unseen) is not :compared(:inside)
}

// Returns true if the result is an amount that shares no value with the supplier's numeric limit.
pub fn Criterion.is_outside_theirs(
  self,
  reported: Reported,
  theirs: Reported,
  mark: DecimalMark,
) -> Bool {
  // An LOD that's above the LOQ before it isn't shown, and mustn't bring "<LOQ" within their limit.
  stated = finding.amount_as_shown(reported, mark) else return false
  (bounds, unit) = supplier_limit.read(theirs, stated.unit, mark) else return false
  may_be_negative = if self is :numeric(rule) { rule.may_be_negative() } else { true }
  supplier_limit.rules_out(bounds, unit, stated, may_be_negative)
}

// "<LOQ" meets a numeric limit only if its line has an LOQ, and every value below that would pass.
pub proof fn all_below_loq_would_pass(
  rule: NumericLimit,
  reported: Reported,
  mark: DecimalMark,
  loq: Figure,
  value: Fraction,
  rounded: Integer,
) {
  require finding.says_below_loq(reported)
  require Criterion.numeric(rule).judge(reported, mark).verdict is :passing
  claim finding.has_loq(reported, mark)
  claim if finding.has_as_loq(reported, loq, mark) {
    loq.unit.kind == rule.unit.kind
      and if rule.allows(loq.bound(), value) and rule.limit.rounds_to(value, rounded.value()) {
        rule.limit.would_pass(value, rounded.value())
      }
  }

  if finding.read(reported, mark) is :below_loq(bound) and finding.has_as_loq(reported, loq, mark) {
    higher_bound_allows_more(rule, loq, bound, value)
  }
}
