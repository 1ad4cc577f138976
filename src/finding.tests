import ./figure { under_lod }

fn found(result: Str, unit: Str = "", detection_limit: Str = "") -> Finding {
  read(Reported { result, unit, figures: under_lod(detection_limit) }, :point)
}

fn stated(text: Str) -> Amount { amount.read(text, :point) else panic("it's an amount") }

test "the unit may be in either cell, or the same in both" {
  expect found("12.4", "%") == :measured(stated("12.4 %"))
  expect found("12.4 %", each("", "-", "percent")) == :measured(stated("12.4 %"))
  expect found("12.4 %", "ppm") == :unreadable
}

test "a decimal comma that split the cell isn't read as a whole number" {
  expect found("12", each("4", "4 %")) == :unreadable
}

test "a trailing word makes a number a bound" {
  (word, sign) =
    each((each("max", "Max.", "MAXIMUM"), "NMT"), (each("MIN", "min.", "Minimum"), "NLT"))

  unit = each("%", "ppm", "mg/L", "°")
  expected = Finding.measured(stated("{sign} 98.0 {unit}"))
  expect found("98.0 {unit} {word}", each("", "-", unit)) == expected
  expect found(each("98.0 {word}", "98.0{word}"), unit) == expected
  expect found("98.0%{word}") == :measured(stated("{sign} 98.0 %"))
  expect found("98.0 {unit} {word}", "mm") == :unreadable
}

test "min is minutes unless the number has a unit that we convert" {
  word = each("min", "min.", "MIN")
  expect found("12 {word}", each("", word)) == :measured(stated("12 {word}"))
  expect found("12 {word}", "mg KOH/g") == :unreadable
  text = "12 {each("mg KOH/g ", "mL/", "mL / ", "g/10 ", "m")}{word}"
  expect found(text) == :measured(stated(text))
}

test "the other trailing words need no such unit" {
  unit = each("", "min", "mg KOH/g")
  expect found("12 {unit} max") == :measured(stated("NMT 12 {unit}"))
  expect found("12 minimum", unit) == :measured(stated("NLT 12 {unit}"))
}

test "a trailing word changes nothing but a single number" {
  text = each("NMT 15 min", "NMT 5 % min", "> 5 max", "2 to 5 % max", "5 Vmax", "254 λmax")
  expect found(text) == :measured(stated(text))
  expect found(each("max", "% min", "1,500 max", "about 5 max")) == :unreadable
}

test "not detected is a bound if its detection limit is given" {
  expected = Finding.below_detection(stated("< 0.1 ppm"))
  expect found(each("ND (LOD 0.1 ppm)", "Not detected (<0.1 ppm)", "n.d. (LOQ = 0.1 ppm)"))
    == expected
  expect found("ND (detection limit: 0.1)", "ppm") == expected
  expect found("ND", "ppm", "0.1") == expected
  expect found("Not Detected", "ppm", each("", "-")) == :not_detected
  expect found(each("ND", "n.d.")) == :bare_nd
}

test "a number after an absence isn't taken for a detection limit unless it's called one" {
  words = each("ND", "Absent", "Negative")
  expect found("{words}{each("-5 ppm", " 5 CFU/g", " 5", " (1 positive)", " (1)", ": 5 ppm")}")
    == :unreadable
}

test "a detection limit is above zero" {
  limit = each("0", "0.00 ppm", "-1 ppm")
  expect found("ND (LOD {limit})") == :unreadable
  expect found("ND", "ppm", limit) == :unreadable
}

fn below_limit_words() -> Text {
  words = each(
    "{each("<", "< ", "Less than ", "below  ")}{each("LOD", "LoQ", "dl", "Detection limit")}",
    each("BLQ", "bql", "Bdl"),
  )
  each(words, words.upper_ascii())
}

// Returns what the words mean on a line whose highest figure is 0.1 ppm.
fn below_a_tenth(words: Str, has_loq: Bool) -> Finding {
  bound = stated("< 0.1 ppm")
  if not words.lower_ascii().has('q') { return :below_detection(bound) }
  if has_loq { :below_loq(bound) } else { :below_unstated_loq(bound) }
}

test "words such as <LOQ are less than the figure that their line gives" {
  words = below_limit_words()
  (with_loq, without_loq) = (below_a_tenth(words, true), below_a_tenth(words, false))
  expect found("{words} (LOD 0.1 ppm)") == without_loq
  expect found("{words}(LOQ = 0.1)", "ppm", "n/a") == with_loq
  expect found(words, "ppm", "0.1") == without_loq
  expect found("{words} (< 50 ppb)", "", "0.1 ppm") == with_loq
  expect found("{words} (DL 0.1 ppm)", "", "50 ppb") == without_loq
}

test "after words such as <LOQ, but not ND, a figure in round brackets needs no label" {
  words = below_limit_words()
  expected = below_a_tenth(words, true)
  expect found("{words} (0.1 ppm)", "", each("", "50 ppb")) == expected
  expect found("{words}( 0.1 )", "ppm") == expected
  expect found("{words} (50 ppb)", "", "0.1 ppm") == expected
  expect found("ND (0.1 ppm)") == :unreadable
}

test "only one figure above zero may be in those brackets" {
  detail = each(
    each("()", "(0)", "(-1)", "(a)", "(> 1)", "(= 1)", "(1 - 5)", "(1,500)", "(1 %)"),
    each("(1", "1)", "[1]", "((1))", "(1) (5)", "(1) or 5"),
  )
  expect found("<LOQ {detail}", "ppm", each("", "0.1")) == :unreadable
}

test "words such as <LOQ may have no figure, but not one that can't be read" {
  words = below_limit_words()
  expect found(words, each("", "ppm", "Bq/kg"), each("", "-", "n/a")) == :below_unstated_limit
  expect found(words, "0.1") == :unreadable
  expect ["low", "0", "-1", "> 5", "5 %"].all(limit => found(words, "ppm", limit) == :unreadable)
}

test "wording that's only like <LOQ isn't read" {
  words = each(
    each("LOQ", "LOD", "DL", ">LOQ", "above LOD", "<=LOQ", "≤ LOQ", "NMT LOQ", "not below LOQ"),
    each("<<LOQ", "belowLOQ", "<BDL", "<LOQs", "BDLLOD 1", "<LLOQ", "<RL", "below the LOQ"),
    each("<LOQ 0.1", "<LOQ: 0.1", "<LOQ ppm", "<LOQ*", "BDL in 25 g", "<LOQ but >LOD", "<LOD-5"),
  )
  expect found(words, "ppm", each("", "0.1")) == :unreadable
}

test "an absence may give its sample" {
  expect found(each("Absent in 25 g", "negative/25g", "not detected per 25 g"))
      is :absent_in(sample)
    and sample.size.text() == "25"
    and sample.unit.written == "g"
  expect found(each("absent in 3 CFU", "absent in 2 cm", "absent in 5 %", "absent in 25"))
    == :unreadable
  expect found("Absent", "/g") is :absent_in(sample) and sample.size.text() == "1"
}

test "words are only understood if nothing qualifies them" {
  expect found("Conforms") == :complies
  expect found("Does not comply") == :does_not_comply
  expect found("Present") == :detected
  expect found(each("", "Pending", "not determined", "N/A")) == :not_reported
  expect found(each("complies except color", "absent in 2 of 3", "absent in 0 g", "not detected?"))
    == :unreadable
  expect found(each("Complies", "Absent"), "Fails") == :unreadable
}

test "a result in the unit's cell isn't missing" {
  expect found(each("", "-"), each("50 ppm", "50", "> 50", "NLT 50", "Fails", "Present"))
    == :unreadable
  expect found(each("", "-"), each("", "-", "ppm", "mg KOH/g", "n/a")) == :not_reported
}
