fn at_most_ten_ppm() -> Criterion {
  written = amount.read("NMT 10.0 ppm", :point) else panic("it's an amount")
  :bounded(bounds) = written.extent else panic("it's a bound")
  :numeric(NumericLimit(bounds, written.unit, :half_up, none))
}

fn absent_in(text: Str) -> Criterion {
  (size, unit) = amount.read_single(text, :point) else panic("it's a sample")
  :absent(Sample { size, unit })
}

fn judged(criterion: Criterion, result: Str) -> Text {
  judgment = criterion.judge(Reported { result }, :point)
  "{judgment.verdict.label}: {judgment.reason}"
}

fn verdict(criterion: Criterion, result: Str) -> Verdict {
  criterion.judge(Reported { result }, :point).verdict
}

test "a numeric verdict shows its working" {
  lead = at_most_ten_ppm()
  expect judged(lead, "9.9 ppm") == "pass: "
  expect judged(lead, "10.04 ppm") == "pass: rounds to 10.0 ppm"
  expect judged(lead, "10050 ppb") == "FAIL: is 10.050 ppm, rounds to 10.1 ppm"
  expect judged(lead, "10 ppm")
    == "cannot judge: as rounded by the supplier, allows 9.5 to 10.5 ppm"
  expect judged(lead, "< 5 ppm") == "pass: every value it allows passes"
  expect judged(lead, "> 11 ppm") == "FAIL: every value it allows fails"
  expect judged(lead, "< 11 ppm") == "cannot judge: allows both passing and failing values"
  expect judged(lead, "5") == "cannot judge: can't convert no unit to ppm"
  expect judged(lead, "-5 ppm") == "cannot judge: not a possible value"
}

test "words meet a numeric limit only with a detection limit" {
  lead = at_most_ten_ppm()
  expect verdict(lead, "not detected (LOD 1 ppm)") == :passing
  expect verdict(lead, each("ND (LOD 50 ppm)", "not detected", "ND", "complies", "detected", "low"))
    == :unjudgeable
}

test "an absence has to be stated" {
  absent = Criterion.absent(none)
  expect verdict(absent, each("not detected", "absent in 1 g", "ND (LOD 1 ppm)")) == :passing
  expect verdict(absent, each("present", "3 CFU/g", "> 0 CFU/g", "1 to 5 ppm")) == :failing
  expect verdict(absent, each("< 10 CFU/g", "0 CFU/g", ">= 0 ppm", "ND", "complies"))
    == :unjudgeable
}

test "an absence from a small sample says nothing of a larger one" {
  expect verdict(absent_in("25 g"), each("absent in 25 g", "absent in 0.1 kg")) == :passing
  expect verdict(absent_in("25 g"), each("absent in 10 g", "absent in 25 mL", "absent"))
    == :unjudgeable
}

test "a description has to match" {
  expect verdict(:complies, "Conforms") == :passing
  expect verdict(:complies, each("white powder", "5 %")) == :unjudgeable
  expect verdict(:wording("White powder"), "white  POWDER") == :passing
  expect verdict(:wording("White powder"), each("off-white powder", "complies")) == :unjudgeable
}

test "a blank is missing and a reported failure fails, whatever the limit" {
  criterion =
    each(at_most_ten_ppm(), Criterion.absent(none), Criterion.complies, Criterion.wording("white"))
  expect verdict(criterion, each("", "not tested")) == :missing
  expect verdict(criterion, "does not comply") == :failing
}

table Piece | text: Str {
  zero      | "0"
  nine      | "9"
  point     | "."
  dash      | "-"
  space     | " "
  exponent  | "e"
  at_most   | "≤"
  to        | " to "
  unit      | "µg/g"
  absent    | "absent"
  slash     | "/"
  open      | "("
  close     | ")"
}

test "any wording gets a verdict, and a doubt gets a reason" (
  result: List<Piece>,
  unit: List<Piece>,
  limit: Text,
) {
  reported = Reported {
    result: result.map(piece => piece.text).join(""),
    unit: unit.map(piece => piece.text).join(""),
    detection_limit: limit,
  }

  judgment = each(at_most_ten_ppm(), absent_in("25 g")).judge(reported, :point)
  expect judgment.verdict is not :unjudgeable or not judgment.reason.is_empty()
}
