// Judges a lot: each test in the specification, and then the lot as a whole.
import ./caveat { Caveat }
import ./certificate { Lot }
import ./criterion {
  Criterion, Judgment, Verdict, cannot_judge, detection_bound_over, reported_failure,
}
import ./finding
import ./line { Line }
import ./number { DecimalMark }
import ./reported { Reported }
import ./specification { Requirement, Specification }

pub data Settings { mark: DecimalMark = :point, uses_supplier_limits: Bool = false }

pub data JudgedLine { line: Line, judgment: Judgment, is_by_supplier_limit: Bool }

// One test's results for a lot. There are none if it's missing, and several if it was repeated.
pub data TestReview { requirement: Requirement, results: List<JudgedLine> }

pub table Outcome | label: Str {
  passing         | "PASS"
  held            | "HOLD"
  failing         | "FAIL"
}

// A line that names no test in the specification. If it raises a `concern`, its lot can't pass.
pub data OtherLine { line: Line, concern: Text? }

pub data LotReview { id: Text, outcome: Outcome, tests: List<TestReview>, others: List<OtherLine> }

// Returns true for a word for compliance that's judged as if the supplier's limit were the result.
fn is_by_supplier_limit(requirement: Requirement, line: Line, settings: Settings) -> Bool {
  settings.uses_supplier_limits
    and not requirement.needs_figure
    and finding.word_of(line.reported) is :complies
    and requirement.criterion.can_be_judged_by(line.limit_as_result(), settings.mark)
}

fn is_outside_supplier_limit(criterion: Criterion, line: Line, settings: Settings) -> Bool {
  settings.uses_supplier_limits
    and criterion.is_outside_theirs(line.reported, line.limit_as_result(), settings.mark)
}

fn judge_line(requirement: Requirement, line: Line, settings: Settings) -> Judgment {
  spec is_by_limit = is_by_supplier_limit(requirement, line, settings)
  spec judged = if is_by_limit { line.limit_as_result() } else { line.reported }
  spec alone = if is_by_limit {
    requirement.criterion.judge_by(judged, settings.mark)
  } else {
    requirement.criterion.judge(judged, settings.mark)
  }

  claim if line.has_stray_cell { result.verdict is :unjudgeable }
  claim if not line.has_stray_cell
      and (line.whole_cell_caveat is none or alone.verdict is :failing) {
    result == alone
      or (alone.verdict is :passing
        and (requirement.criterion.needs_finer_method(judged, settings.mark)
          or is_outside_supplier_limit(requirement.criterion, line, settings)))
  }

  claim result == alone or result.verdict is :unjudgeable

  // A line that's marked as failed or untested never passes, and a failed one isn't just missing.
  claim if line.whole_cell_caveat is not none { result.verdict is not :passing }
  claim if line.whole_cell_caveat is :failed { result.verdict is not :missing }

  // A result below its own detection limit passes only if all that the method would miss passes.
  claim if result.verdict is :passing
      and requirement.criterion is :numeric(rule)
      and detection_bound_over(judged, settings.mark) is some(unseen) {
    rule.assess(unseen) is :compared(:inside)
  }

  // `plain` takes no account of the supplier's limit. That can only release a word for compliance,
  // which never fails by itself, so it hides no failure.
  spec own = requirement.criterion.judge(line.reported, settings.mark)
  spec plain =
    with_doubts(own, requirement.criterion, line.reported, line.whole_cell_caveat, settings.mark)
  spec is_word = finding.word_of(line.reported) is :complies
  claim if not line.has_stray_cell and not settings.uses_supplier_limits { result == plain }
  claim if not is_word and not line.has_stray_cell and own.verdict is :failing { result == own }
  claim if result.verdict is :missing { own.verdict is :missing }
  claim if not line.has_stray_cell
      and (not is_word or requirement.needs_figure or requirement.criterion is :complies) {
    if plain.verdict is :passing
        and is_outside_supplier_limit(requirement.criterion, line, settings) {
      result.verdict is :unjudgeable
    } else {
      result == plain
    }
  }

  // Such a word meets a numeric limit only by a bound, a range, an LOD or an LOQ of theirs.
  claim if is_word and requirement.criterion is :numeric(_) and result.verdict is :passing {
    is_by_limit and match finding.read(judged, settings.mark) {
      :measured(stated) => stated.extent is :bounded(_)
      :below_detection(_) | :below_loq(_) => true
      else => false
    }
  }

  if line.has_stray_cell { return cannot_judge("the line has a stray cell") }

  (criterion, mark) = (requirement.criterion, settings.mark)
  if is_by_supplier_limit(requirement, line, settings) {
    theirs = line.limit_as_result()
    return with_doubts(
      criterion.judge_by(theirs, mark),
      criterion,
      theirs,
      line.whole_cell_caveat,
      mark,
    )
  }

  reported = line.reported
  judgment =
    with_doubts(criterion.judge(reported, mark), criterion, reported, line.whole_cell_caveat, mark)
  if judgment.verdict is :passing and is_outside_supplier_limit(criterion, line, settings) {
    return cannot_judge("outside the supplier's own limit")
  }

  judgment
}

// Withholds the judgment of what was `reported`, if the rest of its line puts it in doubt.
fn with_doubts(
  take judgment: Judgment,
  criterion: Criterion,
  reported: Reported,
  caveat: Caveat?,
  mark: DecimalMark,
) -> Judgment {
  match (judgment.verdict, caveat) {
    (:passing, some(said)) => cannot_judge(said.reason)
    (:missing, some(said)) if said is :failed => cannot_judge(said.reason)
    (:passing, none) if criterion.needs_finer_method(reported, mark) => {
      cannot_judge("below its own detection limit")
    }
    else => judgment
  }
}

// Returns why a line that names no known test holds its lot, if it does.
fn concern_about(standard: Specification, line: Line, settings: Settings) -> Text? {
  // It does just when it reports a failure, or a footnote hides a result that fails or is in doubt.
  claim (result is not none)
    == (line.has_rejection_even_after_colon
      or any position in standard.footnoted_positions_of(line.test) {
        judge_line(standard.requirements[position], line, settings).verdict is :failing
          | :unjudgeable
      })

  if line.has_rejection_even_after_colon { return reported_failure }
  for position in standard.footnoted_positions_of(line.test) {
    requirement = standard.requirements[position]
    match judge_line(requirement, line, settings).verdict {
      :failing | :unjudgeable => return "may be a result for {requirement.test}"
      :passing | :missing => {}
    }
  }

  none
}

// The worst result counts, so that a retest can't hide a failure.
pub fn TestReview.verdict(self) -> Verdict {
  claim (result is :passing)
    == (@results.size > 0 and every each in @results { each.judgment.verdict is :passing })
  claim (result is :failing) == any each in @results { each.judgment.verdict is :failing }
  claim if result is :missing {
    every each in @results { each.judgment.verdict is not :unjudgeable }
  }

  claim if result is :unjudgeable {
    any each in @results { each.judgment.verdict is :unjudgeable }
  }

  for worst in [Verdict.failing, Verdict.unjudgeable, Verdict.missing] {
    if @results.any(each => each.judgment.verdict == worst) { return worst }
  }

  if @results.is_empty() { :missing } else { :passing }
}

// Returns true if this test is no obstacle to accepting the lot.
fn TestReview.is_settled(self) -> Bool {
  match @verdict() {
    :passing => true
    :missing => not @requirement.is_required
    :unjudgeable | :failing => false
  }
}

fn outcome_of(tests: [TestReview], others: [OtherLine]) -> Outcome {
  // Without this, the proof of `review_lot` needs a long search.
  claim every test in tests {
    if result is :passing and test.requirement.is_required {
      every judged in test.results { judged.judgment.verdict is :passing }
    }
  }

  if tests.any(test => test.verdict() is :failing) { return :failing }
  if others.any(other => other.concern is not none) { return :held }
  if tests.all(test => test.is_settled()) { :passing } else { :held }
}

pub fn review_lot(standard: Specification, lot: Lot, settings: Settings) -> LotReview {
  // A lot passes only if it has a passing result for every required test.
  claim if result.outcome is :passing {
    every position, requirement in standard.requirements {
      if requirement.is_required {
        any line in lot.lines {
          standard.position_of(line.test) == position
            and judge_line(requirement, line, settings).verdict is :passing
        }
      }
    }
  }

  // One failing result fails the lot, and one that can't be judged keeps it from passing.
  claim every line in lot.lines {
    if standard.position_of(line.test) is some(position) {
      verdict = judge_line(standard.requirements[position], line, settings).verdict
      (if verdict is :failing { result.outcome is :failing })
        and (if verdict is :unjudgeable { result.outcome is not :passing })
    }
  }

  // A result is shown for the test that it names, and for no other.
  claim result.id == lot.id and result.tests.size == standard.requirements.size
  claim every position, test in result.tests {
    test.requirement == standard.requirements[position] and every judged in test.results {
      lot.lines.has(judged.line)
        and standard.position_of(judged.line.test) == position
        and judged.judgment == judge_line(test.requirement, judged.line, settings)
    }
  }

  // A required test that's listed with no result holds the lot, even beside one that passes.
  claim every line in lot.lines {
    if standard.position_of(line.test) is some(position) {
      requirement = standard.requirements[position]
      if requirement.is_required and judge_line(requirement, line, settings).verdict is :missing {
        result.outcome is not :passing
      }
    }
  }

  // A lot never passes with an unknown line that raises a concern.
  claim every line in lot.lines {
    if standard.position_of(line.test) is none
        and concern_about(standard, line, settings) is not none {
      result.outcome is not :passing
    }
  }

  // A lot isn't failed or held without a cause.
  claim (result.outcome is :failing) == any test in result.tests {
    any judged in test.results { judged.judgment.verdict is :failing }
  }

  claim every other in result.others {
    lot.lines.has(other.line)
      and standard.position_of(other.line.test) is none
      and other.concern == concern_about(standard, other.line, settings)
  }

  claim if result.outcome is :held and result.others.all(other => other.concern is none) {
    any position, test in result.tests {
      is_required = test.requirement.is_required
      (is_required and every line in lot.lines { standard.position_of(line.test) != position })
        or any judged in test.results {
          judged.judgment.verdict is :unjudgeable
            or (is_required and judged.judgment.verdict is :missing)
        }
    }
  }

  var tests = standard.requirements.map(requirement => TestReview { requirement, results: [] })
  var others = List<OtherLine>()
  for done, line in lot.lines {
    invariant every position, test in tests { test.requirement == standard.requirements[position] }
    invariant every position, test in tests {
      every judged in test.results {
        lot.lines.has(judged.line)
          and standard.position_of(judged.line.test) == position
          and judged.judgment == judge_line(standard.requirements[position], judged.line, settings)
      }
    }

    invariant every earlier in lot.lines[..done] {
      if standard.position_of(earlier.test) is some(position) {
        any judged in tests[position].results {
          judge_line(standard.requirements[position], earlier, settings).verdict
            == judged.judgment.verdict
        }
      }
    }

    invariant every earlier in lot.lines[..done] {
      if standard.position_of(earlier.test) is none
          and concern_about(standard, earlier, settings) is not none {
        any other in others { other.concern is not none }
      }
    }

    if standard.position_of(line.test) is some(position) {
      requirement = standard.requirements[position]
      tests[position].results.push(JudgedLine {
        line,
        judgment: judge_line(requirement, line, settings),
        is_by_supplier_limit: is_by_supplier_limit(requirement, line, settings),
      })
    } else {
      others.push(OtherLine { line, concern: concern_about(standard, line, settings) })
    }
  }

  LotReview { id: lot.id, outcome: outcome_of(tests, others), tests, others }
}
