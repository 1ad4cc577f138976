import csv
import ./supplier_limit_option { judged_beside }

const standard_text = """
  test,limit,rounding,required
  Ash,NMT 0.5 %,half up,yes
  Water,NMT 0.5 %,half up,yes
  Fat,NMT 0.5 %,half up,no
  """

pub table Name | text: Str | is_required: Bool {
  ash          | "ASH"     | true
  water        | "water"   | true
  fat          | "Fat"     | false
  unknown      | "Color"   | false
  marked       | "Ash*"    | false
}

pub table Value | text: Str {
  good          | "0.2 %"
  good_bound    | "< 100 ppm"
  bad           | "0.6 %"
  vague         | "< 1 %"
  split         | "0,2,%"
  blank         | "pending"
  failed        | "fails"
}

// A lot with these lines passes.
pub const complete = "Ash,0.2 %\nWater,0.2 %"

// Reads a specification, its aliases and a certificate, and reviews each lot.
pub fn reviews(
  text: Str,
  aliases: Str = "",
  limits: Str = standard_text,
  separator: csv.Separator? = ',',
  settings: Settings = Settings {},
) -> List<LotReview> {
  var standard = specification.read(limits)
  standard.add_aliases("alias,test\n{aliases}")
  paper = certificate.read(text, separator, name => standard.position_of(name) is not none)
  paper.lots.map(lot => review_lot(standard, lot, settings))
}

pub fn outcomes(text: Str, aliases: Str = "") -> List<Outcome> {
  reviews(text, aliases).map(lot => lot.outcome)
}

// Judges the first result under these headings, by a specification that has just this row.
pub fn judged_line(row: Str, layout: Str, settings: Settings = Settings {}) -> JudgedLine {
  separator: csv.Separator = if layout.has(';') { ';' } else { ',' }
  lots = reviews("Lot: A\n{layout}", "", "test,limit,rounding\n{row}", separator, settings)
  lots[0].tests[0].results[0]
}

pub const with_their_limits = Settings { uses_supplier_limits: true }

fn reviewed(lines: [(Name, Value)]) -> LotReview {
  reviews("Lot,A\n" + lines.map(((name, value)) => "{name.text},{value.text}\n").join(""))[0]
}

test "a required test that's missing holds the lot, and an optional one doesn't" {
  expect reviewed([(:ash, :good), (:water, :good)]).outcome == :passing
  expect reviewed([(:ash, :good), (:ash, :good), (:fat, :good)]).outcome == :held
  expect reviewed([(:ash, :good), (:water, :blank)]).outcome == :held
  expect reviewed([]).tests.map(test => test.verdict()) == [:missing, :missing, :missing]
}

test "a retest doesn't hide a failure" {
  expect reviewed([(:ash, :bad), (:ash, :good), (:water, :good)]).outcome == :failing
}

test "a lot's outcome matches a simple model" (lines: List<(Name, Value)>, starts_complete: Bool) {
  var all = copy lines
  if starts_complete {
    all.extend([(Name.ash, Value.good), (Name.water, Value.good)])
  }

  known = all.filter(((name, _)) => name is not :unknown | :marked)
  is_complete = [Name.ash, Name.water].all(needed => known.any(((name, _)) => name == needed))
  has_doubt =
    known.any(((name, value)) => value is :vague | :split or (value == :blank and name.is_required))
  has_concern = all.any(
    ((name, value)) => value == :failed or (name == :marked and value is :bad | :vague | :split)
  )
  expected: Outcome = if known.any(((_, value)) => value is :bad | :failed) {
    :failing
  } else if is_complete and not has_doubt and not has_concern {
    :passing
  } else {
    :held
  }

  lot = reviewed(all)
  expect lot.outcome == expected
  expect lot.tests.sum(test => test.results.size) == known.size
  expect lot.others.size == all.size - known.size
}

fn iron_judgment(limit: Str, cells: Str) -> Judgment {
  layout = "Test;Result;Unit;LOD;Status\nIron;{cells}"
  judged_line("Iron,{limit},half up", layout, Settings { mark: :comma }).judgment
}

test "a result that the method couldn't have seen passes only if all that it misses would" {
  (value, level) = (each(0, 3, 10, 11), each(3, 10, 11, 50))
  limit = each("NMT 10 ppm", "2 to 10 ppm", "NLT 2 ppm")
  sign = each("", "< ", "NMT ", "2 to ", "> ")
  result = each("{sign}{value};ppm", "{sign}{value}000 ppb;")
  column = if result.ends_with("ppm") {
    each("{level}", "< {level},0", "{level}000 ppb", "0,{level.zero_pad(4)} %")
  } else {
    each("{level}000", "{level} ppm")
  }

  alone = iron_judgment(limit, result)
  is_unseen = sign != "> " and value < level
  misses_failures = limit != "NMT 10 ppm" or level > 10
  expected = if alone.verdict is :passing and is_unseen and misses_failures {
    Judgment { verdict: :unjudgeable, reason: "below its own detection limit" }
  } else {
    alone
  }

  expect iron_judgment(limit, "{result};{column}") == expected
}

test "a detection limit that can't be used changes nothing, and none replaces a supplier's word" {
  column = each("-", "n/a", "low", "0", "50 mg/L", "50 units", "50.0")
  expect iron_judgment("NMT 10 ppm", "0;ppm;{column}") == Judgment { verdict: :passing }
  expect iron_judgment("NMT 10 ppm", "0;ppm;50;OOS").reason == "another cell says that it failed"
}

test "every other reason to hold a line applies to a result such as <LOQ" {
  (cells, reason) = each(
    (";<LOQ (1);ppm;1;OOS", "another cell says that it failed"),
    (";<LOQ (1);ppm;1;Pending", "another cell says that it wasn't tested"),
    (";<LOQ (1);ppm;1;{each(">", "OK;5")}", "the line has a stray cell"),
    ("2 to 8;<LOQ (1);ppm;1", "outside the supplier's own limit"),
  )
  expect judged_beside("NMT 10 ppm", cells).judgment == cannot_judge(reason)
}

// The cells are the result, its unit, and the figures under LOD and LOQ.
fn beside_lod_and_loq(limit: Str, cells: Str) -> Verdict {
  judged_line("Lead,{limit},half up", "Test,Result,Unit,LOD,LOQ\nLead,{cells}").judgment.verdict
}

test "a lower LOD doesn't decide a result of <LOQ whose line gives its LOQ too" {
  words = each("<LOQ", "below loq", "BLQ", "BQL", "<LOQ (0.1)")
  expect beside_lod_and_loq("NMT 0.5 ppm", "{words},ppm,0.2,0.5") == :passing
  expect beside_lod_and_loq("NMT 0.5 ppm", "{words},ppm,0.2,{each("", "n/a")}")
    == if words == "<LOQ (0.1)" { :passing } else { :unjudgeable }
  expect beside_lod_and_loq("NMT 0.5 ppm", "{words},ppm,{each("0.2,0.6", "0.6,0.2", "0.2,high")}")
    == :unjudgeable
  expect beside_lod_and_loq("NLT 5 ppm", "{words},ppm,1,4") == :failing
  expect beside_lod_and_loq("NLT 5 ppm", "{words},ppm,1,10") == :unjudgeable
}

test "any other result reads just the first of two such columns, and a later one is no figure alone" {
  result = each("ND", "<LOD", "BDL", "<DL", "below detection limit", "0.3")
  expect beside_lod_and_loq("NMT 0.5 ppm", "{result},ppm,0.2,0.6") == :passing
  expect beside_lod_and_loq("NMT 0.5 ppm", "{each("ND", "BDL")},ppm,,0.2") == :unjudgeable
}

test "showing the LOQ doesn't change which text limits are met" {
  layout = "Test,Result,LOD,LOQ\nLead,<LOQ,,2"
  expect judged_line("Lead,text: <LOQ,none", layout, with_their_limits).judgment.verdict == :passing
  expect judged_line("Lead,text: <LOQ (LOQ 2),none", layout, with_their_limits).judgment.verdict
    == :unjudgeable
}

table OwnLabel | text: Str           | is_loq: Bool {
  bare         | ""                  | true
  loq          | "LOQ "              | true
  less_than    | "< "                | true
  lod          | "LOD = "            | false
  dl           | "dl "               | false
  detection    | "Detection limit: " | false
}

table LimitHeading | text: Str {
  lod              | "LOD"
  loq              | "LoQ"
}

// Our limit is NMT 10 ppm, so a figure of 10 or less would meet it.
type Level = Int where 8 <= it <= 12

test "<LOQ meets a numeric limit just when its line has an LOQ, and no figure that's too high" (
  own: (OwnLabel, Level)?,
  drawn: List<(LimitHeading, Level?)>,
) {
  var columns = List<(LimitHeading, Level?)>()
  for column in drawn {
    if columns.all(it => it.0 != column.0) { columns.push(column) }
  }

  var figures = columns.filter_map(((heading, level)) => level.map(it => (heading is :loq, it)))
  var words = "{each("<LOQ", "below loq", "BLQ", "bql")}"
  if own is some((label, level)) {
    figures.push((label.is_loq, level))
    words.add(" ({label.text}{level})")
  }

  expected = if figures.is_empty() {
    cannot_judge("no detection limit is given")
  } else if not figures.any(it => it.0) {
    cannot_judge("no quantitation limit is given")
  } else if figures.any(it => it.1 > 10) {
    cannot_judge("allows both passing and failing values")
  } else {
    Judgment { verdict: :passing, reason: "every value it allows passes" }
  }

  blank = each("", "-", "n/a")
  headings = columns.map(it => ";{it.0.text}").join("")
  cells = columns.map(it => ";{it.1.map(level => "{level}") else blank}").join("")
  limits = "test,limit,rounding\nIron,NMT 10 ppm,none\nTin,not detected,"
  said = each(";{words}", "{words};Complies")
  text = "Lot;A\nTest;Limit;Result;Unit{headings}\nIron;{said};ppm{cells}\nTin;{said};ppm{cells}"
  tests = reviews(text, "", limits, ';', with_their_limits)[0].tests
  expect tests[0].results[0].judgment == expected
  expect tests[1].results[0].judgment
    == if figures.is_empty() { expected } else { cannot_judge("doesn't say that none was found") }
}
