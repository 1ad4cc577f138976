import ./figure { under_lod, under_loq }

fn at_most_ten_ppm() -> Criterion {
  written = amount.read("NMT 10.0 ppm", :point) else panic("it's an amount")
  :bounded(bounds) = written.extent else panic("it's a bound")
  :numeric(NumericLimit(bounds, written.unit, :half_up, none))
}

fn absent_in(text: Str) -> Criterion {
  (size, unit) = amount.read_single(text, :point) else panic("it's a sample")
  :absent(Sample { size, unit })
}

fn judged(criterion: Criterion, result: Str) -> Text {
  judgment = criterion.judge(Reported { result }, :point)
  "{judgment.verdict.label}: {judgment.reason}"
}

fn verdict(criterion: Criterion, result: Str) -> Verdict {
  criterion.judge(Reported { result }, :point).verdict
}

test "a numeric verdict shows its working" {
  lead = at_most_ten_ppm()
  expect judged(lead, "9.9 ppm") == "pass: "
  expect judged(lead, "10.04 ppm") == "pass: rounds to 10.0 ppm"
  expect judged(lead, "10050 ppb") == "FAIL: is 10.050 ppm, rounds to 10.1 ppm"
  expect judged(lead, "10 ppm")
    == "cannot judge: as rounded by the supplier, allows 9.5 to 10.5 ppm"
  expect judged(lead, "< 5 ppm") == "pass: every value it allows passes"
  expect judged(lead, "> 11 ppm") == "FAIL: every value it allows fails"
  expect judged(lead, "< 11 ppm") == "cannot judge: allows both passing and failing values"
  expect judged(lead, "5") == "cannot judge: can't convert no unit to ppm"
  expect judged(lead, "-5 ppm") == "cannot judge: not a possible value"
}

test "words meet a numeric limit only with a detection limit" {
  lead = at_most_ten_ppm()
  expect verdict(lead, "not detected (LOD 1 ppm)") == :passing
  expect verdict(lead, each("ND (LOD 50 ppm)", "not detected", "ND", "complies", "detected", "low"))
    == :unjudgeable
}

test "a low detection limit doesn't hide a higher one on the same line" {
  reported = Reported { result: "ND (LOD 0.1 ppm)", unit: "ppm", figures: under_lod("50") }
  expect at_most_ten_ppm().judge(reported, :point).verdict == :unjudgeable
}

type Level = Int where 0 <= it <= 20

fn passes(result: Str, detection_limit: Str) -> Bool {
  at_most_ten_ppm().judge(Reported { result, figures: under_lod(detection_limit) }, :point).verdict
    is :passing
}

test "a line with two detection limits passes just when it would with each alone" (
  first: Level,
  second: Level,
) {
  result = "ND (LOD {first} {each("ppm", "ppb", "%")})"
  column = "{second} {each("ppm", "ppb", "%", "mg/L", "?")}"
  expect passes(result, column) == (passes(result, each("", "-", "n/a")) and passes("ND", column))
}

test "an absence has to be stated" {
  absent = Criterion.absent(none)
  expect verdict(absent, each("not detected", "absent in 1 g", "ND (LOD 1 ppm)")) == :passing
  expect verdict(absent, each("present", "3 CFU/g", "> 0 CFU/g", "1 to 5 ppm")) == :failing
  expect verdict(absent, each("< 10 CFU/g", "0 CFU/g", ">= 0 ppm", "ND", "complies"))
    == :unjudgeable
}

test "an absence from a small sample says nothing of a larger one" {
  expect verdict(absent_in("25 g"), each("absent in 25 g", "absent in 0.1 kg")) == :passing
  expect verdict(absent_in("25 g"), each("absent in 10 g", "absent in 25 mL", "absent"))
    == :unjudgeable
}

test "a description has to match" {
  expect verdict(:complies, "Conforms") == :passing
  expect verdict(:complies, each("white powder", "5 %")) == :unjudgeable
  expect verdict(:wording("White powder"), "white  POWDER") == :passing
  expect verdict(:wording("White powder"), each("off-white powder", "complies")) == :unjudgeable
}

test "a blank is missing and a reported failure fails, whatever the limit" {
  criterion =
    each(at_most_ten_ppm(), Criterion.absent(none), Criterion.complies, Criterion.wording("white"))
  expect verdict(criterion, each("", "not tested")) == :missing
  expect verdict(criterion, "does not comply") == :failing
}

// Returns the verdicts against NMT 10.0 ppm, absent, absent in 25 g, complies and text: white.
fn verdicts(result: Str) -> List<Verdict> {
  criteria: List<Criterion> = [
    at_most_ten_ppm(),
    :absent(none),
    absent_in("25 g"),
    :complies,
    :wording("white"),
  ]
  criteria.map(criterion => verdict(criterion, result))
}

const doubt = Verdict.unjudgeable

const compliance_words: List<Text> = [
  "complies", "conforms", "pass", "passes", "passed", "passes test",
]

const absence_words: List<Text> = ["not detected", "none detected", "absent", "negative"]

fn in_either_case(words: Str) -> Text { each(words.lower_ascii(), words.upper_ascii()) }

test "each word for compliance meets only the limit complies" {
  expect verdicts(in_either_case(each(compliance_words))) == [doubt, doubt, doubt, :passing, doubt]
}

test "each word for a failure fails every limit" {
  words = each("does not comply", "does not conform", "fail", "fails", "failed")
  expect verdicts(in_either_case(words)) == [:failing, :failing, :failing, :failing, :failing]
}

test "each word for a detection fails a limit of absence, and meets no limit" {
  words = each("detected", "present", "positive")
  expect verdicts(in_either_case(words)) == [doubt, :failing, :failing, doubt, doubt]
}

test "each word for no result is missing, whatever the limit" {
  words = each("", "-", "–", "n/a", "na", "nt", "pending", "not tested", "not determined")
  expect verdicts(in_either_case(words)) == [:missing, :missing, :missing, :missing, :missing]
}

test "each word for an absence meets only what its detail shows" {
  words = in_either_case(each(absence_words))
  expect verdicts(words) == [doubt, :passing, doubt, doubt, doubt]
  expect verdicts("{words} in 25 g") == [doubt, :passing, :passing, doubt, doubt]
  expect verdicts("{words} (LOD 1 ppm)") == [:passing, :passing, doubt, doubt, doubt]
}

test "ND means nothing without a detection limit" {
  words = in_either_case(each("nd", "n.d."))
  expect verdicts(each(words, "{words} in 25 g")) == [doubt, doubt, doubt, doubt, doubt]
  expect verdicts("{words} (LOD 1 ppm)") == [:passing, :passing, doubt, doubt, doubt]
}

test "words such as BDL are judged as ND is with the same figure, and <LOQ with the same LOQ" {
  (words, detail) = (each("<LOD", "below detection limit", "BDL"), each("", " (LOD 1)", " (< 11)"))
  unit = each("", "ppm", "%", "mg/L")
  detection_limit =
    each("0.5", "10.05", "10.06", "5 ppb", "low", if detail == "" { "0" } else { "" })
  criterion = each(at_most_ten_ppm(), Criterion.absent(none), absent_in("25 g"), Criterion.complies)
  as_nd = criterion.judge(
    Reported { result: "ND" + detail, unit, figures: under_lod(detection_limit) },
    :point,
  )
  expect criterion.judge(
    Reported { result: words + detail, unit, figures: under_lod(detection_limit) },
    :point,
  ) == as_nd

  result = "<LOQ" + detail.replace("LOD", "LOQ")
  as_loq = criterion.judge(Reported { result, unit, figures: under_loq(detection_limit) }, :point)
  if criterion is :absent(_) and not as_nd.reason.starts_with("can't read") {
    expect as_loq == cannot_judge("doesn't say that none was found")
  } else {
    expect as_loq == as_nd
  }
}

test "words such as <LOQ mean nothing without a figure, except as a text limit's own" {
  words = each("<LOQ", "less than LOD", "BLQ", "BDL")
  expect verdicts(words) == [doubt, doubt, doubt, doubt, doubt]
  expect judged(each(at_most_ten_ppm(), Criterion.absent(none)), words)
    == "cannot judge: no detection limit is given"
  expect verdict(:wording(words), words) == :passing
}

const vocabulary = """
  not non no none does did un comply complies compliant conform conforms conforming pass passes
  passed test tested fail fails failed detected determined found absent present negative positive
  nd n.d. nt na n/a pending trace traces oos ok yes retest except
  """

test "no other phrase of up to three such words meets a limit" {
  words = vocabulary.words().list() + [""]
  criteria: List<Criterion> = [at_most_ten_ppm(), :absent(none), :complies]
  for first in words {
    for second in words {
      for third in words {
        phrase = names.tidy("{first} {second} {third}")
        if compliance_words.has(phrase) or absence_words.has(phrase) { continue }
        expect criteria.all(criterion => verdict(criterion, phrase) is not :passing)
      }
    }
  }
}

table Piece | text: Str {
  zero      | "0"
  nine      | "9"
  point     | "."
  dash      | "-"
  space     | " "
  exponent  | "e"
  at_most   | "≤"
  to        | " to "
  unit      | "µg/g"
  absent    | "absent"
  slash     | "/"
  open      | "("
  close     | ")"
}

test "any wording gets a verdict, and a doubt gets a reason" (
  result: List<Piece>,
  unit: List<Piece>,
  limit: Text,
) {
  reported = Reported {
    result: result.map(piece => piece.text).join(""),
    unit: unit.map(piece => piece.text).join(""),
    figures: under_lod(limit),
  }

  judgment = each(at_most_ten_ppm(), absent_in("25 g")).judge(reported, :point)
  expect judgment.verdict is not :unjudgeable or not judgment.reason.is_empty()
}
