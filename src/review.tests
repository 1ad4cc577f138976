// Other tests of a lot's outcome use these helpers too.
import csv

const standard_text = """
  test,limit,rounding,required
  Ash,NMT 0.5 %,half up,yes
  Water,NMT 0.5 %,half up,yes
  Fat,NMT 0.5 %,half up,no
  """

pub table Name | text: Str | is_required: Bool {
  ash          | "ASH"     | true
  water        | "water"   | true
  fat          | "Fat"     | false
  unknown      | "Color"   | false
  marked       | "Ash*"    | false
}

pub table Value | text: Str {
  good          | "0.2 %"
  good_bound    | "< 100 ppm"
  bad           | "0.6 %"
  vague         | "< 1 %"
  split         | "0,2,%"
  blank         | "pending"
  failed        | "fails"
}

// A lot with these lines passes.
pub const complete = "Ash,0.2 %\nWater,0.2 %"

// Reads a specification, its aliases and a certificate, and reviews each lot.
pub fn reviews(
  text: Str,
  aliases: Str = "",
  limits: Str = standard_text,
  separator: csv.Separator? = ',',
  settings: Settings = Settings {},
) -> List<LotReview> {
  var standard = specification.read(limits)
  standard.add_aliases("alias,test\n{aliases}")
  paper = certificate.read(text, separator, name => standard.position_of(name) is not none)
  paper.lots.map(lot => review_lot(standard, lot, settings))
}

pub fn outcomes(text: Str, aliases: Str = "") -> List<Outcome> {
  reviews(text, aliases).map(lot => lot.outcome)
}

// Judges the first result under these headings, by a specification that has just this row.
pub fn judged_line(row: Str, layout: Str, settings: Settings = Settings {}) -> JudgedLine {
  separator: csv.Separator = if layout.has(';') { ';' } else { ',' }
  lots = reviews("Lot: A\n{layout}", "", "test,limit,rounding\n{row}", separator, settings)
  lots[0].tests[0].results[0]
}

pub const with_their_limits = Settings { uses_supplier_limits: true }

fn reviewed(lines: [(Name, Value)]) -> LotReview {
  reviews("Lot,A\n" + lines.map(((name, value)) => "{name.text},{value.text}\n").join(""))[0]
}

test "a required test that's missing holds the lot, and an optional one doesn't" {
  expect reviewed([(:ash, :good), (:water, :good)]).outcome == :passing
  expect reviewed([(:ash, :good), (:ash, :good), (:fat, :good)]).outcome == :held
  expect reviewed([(:ash, :good), (:water, :blank)]).outcome == :held
  expect reviewed([]).tests.map(test => test.verdict()) == [:missing, :missing, :missing]
}

test "a retest doesn't hide a failure" {
  expect reviewed([(:ash, :bad), (:ash, :good), (:water, :good)]).outcome == :failing
}

test "a lot's outcome matches a simple model" (lines: List<(Name, Value)>, starts_complete: Bool) {
  var all = copy lines
  if starts_complete {
    all.extend([(Name.ash, Value.good), (Name.water, Value.good)])
  }

  known = all.filter(((name, _)) => name is not :unknown | :marked)
  is_complete = [Name.ash, Name.water].all(needed => known.any(((name, _)) => name == needed))
  has_doubt =
    known.any(((name, value)) => value is :vague | :split or (value == :blank and name.is_required))
  has_concern = all.any(
    ((name, value)) => value == :failed or (name == :marked and value is :bad | :vague | :split)
  )
  expected: Outcome = if known.any(((_, value)) => value is :bad | :failed) {
    :failing
  } else if is_complete and not has_doubt and not has_concern {
    :passing
  } else {
    :held
  }

  lot = reviewed(all)
  expect lot.outcome == expected
  expect lot.tests.sum(test => test.results.size) == known.size
  expect lot.others.size == all.size - known.size
}
