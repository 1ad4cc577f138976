import csv
import ./amount

const standard_text = """
  test,limit,rounding,required
  Ash,NMT 0.5 %,half up,yes
  Water,NMT 0.5 %,half up,yes
  Fat,NMT 0.5 %,half up,no
  """

pub table Name | text: Str | is_required: Bool {
  ash          | "ASH"     | true
  water        | "water"   | true
  fat          | "Fat"     | false
  unknown      | "Color"   | false
  marked       | "Ash*"    | false
}

pub table Value | text: Str {
  good          | "0.2 %"
  good_bound    | "< 100 ppm"
  bad           | "0.6 %"
  vague         | "< 1 %"
  split         | "0,2,%"
  blank         | "pending"
  failed        | "fails"
}

// A lot with these lines passes.
pub const complete = "Ash,0.2 %\nWater,0.2 %"

// Reads a specification, its aliases and a certificate, and reviews each lot.
pub fn reviews(
  text: Str,
  aliases: Str = "",
  limits: Str = standard_text,
  separator: csv.Separator? = ',',
  settings: Settings = Settings {},
) -> List<LotReview> {
  var standard = specification.read(limits)
  standard.add_aliases("alias,test\n{aliases}")
  paper = certificate.read(text, separator, name => standard.position_of(name) is not none)
  paper.lots.map(lot => review_lot(standard, lot, settings))
}

pub fn outcomes(text: Str, aliases: Str = "") -> List<Outcome> {
  reviews(text, aliases).map(lot => lot.outcome)
}

// Judges the first result under these headings, by a specification that has just this row.
fn judged_line(row: Str, layout: Str, settings: Settings = Settings {}) -> JudgedLine {
  separator: csv.Separator = if layout.has(';') { ';' } else { ',' }
  lots = reviews("Lot: A\n{layout}", "", "test,limit,rounding\n{row}", separator, settings)
  lots[0].tests[0].results[0]
}

const with_their_limits = Settings { uses_supplier_limits: true }

fn reviewed(lines: [(Name, Value)]) -> LotReview {
  reviews("Lot,A\n" + lines.map(((name, value)) => "{name.text},{value.text}\n").join(""))[0]
}

test "a required test that's missing holds the lot, and an optional one doesn't" {
  expect reviewed([(:ash, :good), (:water, :good)]).outcome == :passing
  expect reviewed([(:ash, :good), (:ash, :good), (:fat, :good)]).outcome == :held
  expect reviewed([(:ash, :good), (:water, :blank)]).outcome == :held
  expect reviewed([]).tests.map(test => test.verdict()) == [:missing, :missing, :missing]
}

test "a retest doesn't hide a failure" {
  expect reviewed([(:ash, :bad), (:ash, :good), (:water, :good)]).outcome == :failing
}

test "a lot's outcome matches a simple model" (lines: List<(Name, Value)>, starts_complete: Bool) {
  var all = copy lines
  if starts_complete {
    all.extend([(Name.ash, Value.good), (Name.water, Value.good)])
  }

  known = all.filter(((name, _)) => name is not :unknown | :marked)
  is_complete = [Name.ash, Name.water].all(needed => known.any(((name, _)) => name == needed))
  has_doubt =
    known.any(((name, value)) => value is :vague | :split or (value == :blank and name.is_required))
  has_concern = all.any(
    ((name, value)) => value == :failed or (name == :marked and value is :bad | :vague | :split)
  )
  expected: Outcome = if known.any(((_, value)) => value is :bad | :failed) {
    :failing
  } else if is_complete and not has_doubt and not has_concern {
    :passing
  } else {
    :held
  }

  lot = reviewed(all)
  expect lot.outcome == expected
  expect lot.tests.sum(test => test.results.size) == known.size
  expect lot.others.size == all.size - known.size
}

fn iron_judgment(limit: Str, cells: Str) -> Judgment {
  layout = "Test;Result;Unit;LOD;Status\nIron;{cells}"
  judged_line("Iron,{limit},half up", layout, Settings { mark: :comma }).judgment
}

test "a result that the method couldn't have seen passes only if all that it misses would" {
  (value, level) = (each(0, 3, 10, 11), each(3, 10, 11, 50))
  limit = each("NMT 10 ppm", "2 to 10 ppm", "NLT 2 ppm")
  sign = each("", "< ", "NMT ", "2 to ", "> ")
  result = each("{sign}{value};ppm", "{sign}{value}000 ppb;")
  column = if result.ends_with("ppm") {
    each("{level}", "< {level},0", "{level}000 ppb", "0,{level.zero_pad(4)} %")
  } else {
    each("{level}000", "{level} ppm")
  }

  alone = iron_judgment(limit, result)
  is_unseen = sign != "> " and value < level
  misses_failures = limit != "NMT 10 ppm" or level > 10
  expected = if alone.verdict is :passing and is_unseen and misses_failures {
    Judgment { verdict: :unjudgeable, reason: "below its own detection limit" }
  } else {
    alone
  }

  expect iron_judgment(limit, "{result};{column}") == expected
}

test "a detection limit that can't be used changes nothing, and none replaces a supplier's word" {
  column = each("-", "n/a", "low", "0", "50 mg/L", "50 units", "50.0")
  expect iron_judgment("NMT 10 ppm", "0;ppm;{column}") == Judgment { verdict: :passing }
  expect iron_judgment("NMT 10 ppm", "0;ppm;50;OOS").reason == "another cell says that it failed"
}

// The cells are the supplier's limit, the result, its unit, a detection limit and a status.
fn judged_beside(ours: Str, cells: Str, uses_supplier_limits: Bool = true) -> JudgedLine {
  rounding = if amount.read(ours, :point) is none { "" } else { "half up" }
  layout = "Test;Limit;Result;Unit;LOD;Status\nIron;{cells}"
  judged_line("Iron,{ours},{rounding}", layout, Settings { mark: :comma, uses_supplier_limits })
}

const our_limits: List<Text> = ["NMT 10 ppm", "absent", "absent in 10 g", "text: white"]

test "any word for compliance is judged as a bound, a range or an absence of theirs would be" {
  word = each("Complies", "CONFORMS", "pass", "Passes test")
  theirs = each("NMT 0,5", "< 50", "2 - 3", "20 min", "Absent", "ND", "ND (LOD 1)", "Negative/25g")
  (ours, rest) = (each(our_limits), each("", "ppm", "ppm;50", "ppm;;Pending"))
  as_result = judged_beside(ours, ";{theirs};{rest}")
  if finding.read(as_result.line.reported, :comma) is :unreadable { return }
  judged = judged_beside(ours, "{theirs};{word};{rest}")
  is_minutes = theirs == "20 min" and rest == ""
  expect judged.is_by_supplier_limit == not is_minutes
  expect is_minutes or judged.judgment == as_result.judgment
}

test "a limit that's blank or a single number changes nothing, and words only meet words" {
  (ours, unit) = (each(our_limits), each("", "ppm", "/25 g"))
  nothing = each("", "-", "n/a", "Not tested", if unit == "/25 g" { "" } else { "5" })
  words = if ours == "text: white" { "" } else { each("Report", "Positive", "Complies", "NMT 0.5") }
  cells = "{each(nothing, words)};Complies;{unit}"
  expect judged_beside(ours, cells) == judged_beside(ours, cells, false)
}

test "a word for compliance meets a text limit if the supplier's has the same words" {
  words = each("White to cream", "Positive", "NMT 5 %")
  expect judged_beside("text: {words}", "{words};Conforms").judgment.verdict == :passing
  expect judged_beside("text: {words}", "Off {words};Conforms").judgment.verdict == :unjudgeable
}

test "their limit in a unit that we don't know meets ours in the same unit" {
  expect judged_beside("NMT 2 mg KOH/g", "2 max;Complies;mg KOH/g").judgment.verdict == :passing
  expect judged_beside("NMT 2 mg KOH/g", "2 max;Complies;as oleic").judgment.verdict == :unjudgeable
}

test "our limit complies is judged as it is without the option" {
  cells = "{each("NMT 5", "Absent", "Positive", "Fails")};Complies;{each("", "ppm", "/25 g")}"
  expect judged_beside("complies", cells) == judged_beside("complies", cells, false)
}

fn is_outside(ours: Str, cells: Str) -> Bool {
  (judged, before) = (judged_beside(ours, cells), judged_beside(ours, cells, false))
  expect before.judgment.verdict == :passing
  if judged == before { return false }
  expect judged.judgment == cannot_judge("outside the supplier's own limit")
  true
}

test "their limit has its own unit, the line's or the result's" {
  expect is_outside("NLT 95.0 %", each("98,0 min;97,9;%", "98,0 min;97,9 %", "980 mg/g min;97,9 %"))
  expect not is_outside("NLT 95.0 %", each("98,0 min;97,95 %", "980 mg/g min;97,95 %"))
  expect not is_outside("NLT 95.0 %", each("NLT 98 min;97,9 %", "NLT 990 mg/g;97,9;%"))
  expect not is_outside("NMT 15 min", "14 min;12 min")
  expect is_outside("NMT 15 min", "10 max;12 min")
}

test "a coarse number is compared with their limit as it's written" {
  expect is_outside("NMT 10.0 ppm", "NLT 5,3;5 ppm")
  expect not is_outside("NMT 10.0 ppm", "NLT 5,0;5 ppm")
}

test "any amount may be outside their limit, but only a bound or a range is a limit" {
  expect is_outside("NMT 10 ppm", "2 to 8;{each("< 1 ppm", "1 ppm max", "ND (LOD 1 ppm)")}")
  expect is_outside("text: 5 %", "NMT 3;5 %")
  expect is_outside("NMT 10 ppm", "{each("7 to 4", "-5 to -1")};< 9 ppm")
  expect not is_outside(
    "NMT 10 ppm",
    "{each("", "2", "Report", "Not detected")};5;ppm;{each("", "1")}",
  )
}

test "the option changes no other kind of result, except to hold one that passes" {
  theirs = each("", "NMT 5", "NMT 50", "NLT 20", "Absent", "white", "Fails")
  result = each("", "7", "15", "< 20", "ND", "Absent in 10 g", "Present", "white", "Fails", "OK")
  cells = "{theirs};{result};{each("", "ppm", "ppm;50", "ppm;;OOS", "ppm;;>")}"
  ours = each(our_limits)
  before = judged_beside(ours, cells, false)
  if before.judgment.verdict is :passing {
    expect is_outside(ours, cells) == (result == "7" and theirs is "NMT 5" | "NLT 20")
  } else {
    expect judged_beside(ours, cells) == before
  }
}

test "a test that needs a figure, or a footnoted one, is also held outside their limit" {
  limits = "test,limit,rounding,figure\nIron,NMT 10 ppm,none,yes"
  text = "Lot,A\nTest,Limit,Result\nIron,,1 ppm\n{each("Iron", "Iron*")},NMT 5,7 ppm"
  expect reviews(text, limits: limits, settings: with_their_limits)[0].outcome == :held
  expect reviews(text, limits: limits)[0].outcome == :passing
}

test "every other reason to hold a line applies to a result such as <LOQ" {
  (cells, reason) = each(
    (";<LOQ (1);ppm;1;OOS", "another cell says that it failed"),
    (";<LOQ (1);ppm;1;Pending", "another cell says that it wasn't tested"),
    (";<LOQ (1);ppm;1;{each(">", "OK;5")}", "the line has a stray cell"),
    ("2 to 8;<LOQ (1);ppm;1", "outside the supplier's own limit"),
  )
  expect judged_beside("NMT 10 ppm", cells).judgment == cannot_judge(reason)
}

test "their limit of BDL is used as their ND is" {
  (ours, rest) = (each(our_limits), each("ppm;1", "ppm;50", "mg/L;1"))
  result = each("Complies", "5")
  expect judged_beside(ours, "BDL;{result};{rest}").judgment
    == judged_beside(ours, "ND;{result};{rest}").judgment
  expect judged_beside("NMT 10 ppm", "{each("BDL", "<LOQ")};Complies;ppm").judgment
    == cannot_judge("no detection limit is given")
  expect judged_beside(ours, "<LOQ (1);5;{rest}").judgment
    == judged_beside(ours, "ND;5;{rest}").judgment
}

// The cells are the result, its unit, and the figures under LOD and LOQ.
fn beside_lod_and_loq(limit: Str, cells: Str) -> Verdict {
  judged_line("Lead,{limit},half up", "Test,Result,Unit,LOD,LOQ\nLead,{cells}").judgment.verdict
}

test "a lower LOD doesn't decide a result of <LOQ whose line gives its LOQ too" {
  words = each("<LOQ", "below loq", "BLQ", "BQL", "<LOQ (0.1)")
  expect beside_lod_and_loq("NMT 0.5 ppm", "{words},ppm,0.2,0.5") == :passing
  expect beside_lod_and_loq("NMT 0.5 ppm", "{words},ppm,0.2,{each("", "n/a")}")
    == if words == "<LOQ (0.1)" { :passing } else { :unjudgeable }
  expect beside_lod_and_loq("NMT 0.5 ppm", "{words},ppm,{each("0.2,0.6", "0.6,0.2", "0.2,high")}")
    == :unjudgeable
  expect beside_lod_and_loq("NLT 5 ppm", "{words},ppm,1,4") == :failing
  expect beside_lod_and_loq("NLT 5 ppm", "{words},ppm,1,10") == :unjudgeable
}

test "any other result reads just the first of two such columns, and a later one is no figure alone" {
  result = each("ND", "<LOD", "BDL", "<DL", "below detection limit", "0.3")
  expect beside_lod_and_loq("NMT 0.5 ppm", "{result},ppm,0.2,0.6") == :passing
  expect beside_lod_and_loq("NMT 0.5 ppm", "{each("ND", "BDL")},ppm,,0.2") == :unjudgeable
}

test "showing the LOQ doesn't change which text limits are met" {
  layout = "Test,Result,LOD,LOQ\nLead,<LOQ,,2"
  expect judged_line("Lead,text: <LOQ,none", layout, with_their_limits).judgment.verdict == :passing
  expect judged_line("Lead,text: <LOQ (LOQ 2),none", layout, with_their_limits).judgment.verdict
    == :unjudgeable
}

test "a detection limit doesn't release a <LOQ that's outside the supplier's own limit" {
  (limit, cells) = each(("NMT 10 ppm", "ppm,<LOQ,1,3"), ("text: <LOQ (LOD 1)", ",<LOQ (LOD 1)"))
  layout = "Test,Limit,Unit,Result,LOQ,LOD\nLead,2 to 8,{cells}"
  expect judged_line("Lead,{limit},none", layout, with_their_limits).judgment
    == cannot_judge("outside the supplier's own limit")
}

table OwnLabel | text: Str           | is_loq: Bool {
  bare         | ""                  | true
  loq          | "LOQ "              | true
  less_than    | "< "                | true
  lod          | "LOD = "            | false
  dl           | "dl "               | false
  detection    | "Detection limit: " | false
}

table LimitHeading | text: Str {
  lod              | "LOD"
  loq              | "LoQ"
}

// Our limit is NMT 10 ppm, so a figure of 10 or less would meet it.
type Level = Int where 8 <= it <= 12

test "<LOQ meets a numeric limit just when its line has an LOQ, and no figure that's too high" (
  own: (OwnLabel, Level)?,
  drawn: List<(LimitHeading, Level?)>,
) {
  var columns = List<(LimitHeading, Level?)>()
  for column in drawn {
    if columns.all(it => it.0 != column.0) { columns.push(column) }
  }

  var figures = columns.filter_map(((heading, level)) => level.map(it => (heading is :loq, it)))
  var words = "{each("<LOQ", "below loq", "BLQ", "bql")}"
  if own is some((label, level)) {
    figures.push((label.is_loq, level))
    words.add(" ({label.text}{level})")
  }

  expected = if figures.is_empty() {
    cannot_judge("no detection limit is given")
  } else if not figures.any(it => it.0) {
    cannot_judge("no quantitation limit is given")
  } else if figures.any(it => it.1 > 10) {
    cannot_judge("allows both passing and failing values")
  } else {
    Judgment { verdict: :passing, reason: "every value it allows passes" }
  }

  blank = each("", "-", "n/a")
  headings = columns.map(it => ";{it.0.text}").join("")
  cells = columns.map(it => ";{it.1.map(level => "{level}") else blank}").join("")
  limits = "test,limit,rounding\nIron,NMT 10 ppm,none\nTin,not detected,"
  said = each(";{words}", "{words};Complies")
  text = "Lot;A\nTest;Limit;Result;Unit{headings}\nIron;{said};ppm{cells}\nTin;{said};ppm{cells}"
  tests = reviews(text, "", limits, ';', with_their_limits)[0].tests
  expect tests[0].results[0].judgment == expected
  expect tests[1].results[0].judgment
    == if figures.is_empty() { expected } else { cannot_judge("doesn't say that none was found") }
}
