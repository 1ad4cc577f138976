import server/scenarios
import ./certificate { Column, layout_of, outline, read_text }
import ./main { csv_report, lead, run_with_files }

// Which rows are headings, which columns they choose, and when they are refused.

test "each heading names its column" {
  test_name = each("Test", "Tests", "Test name", "Parameter", "Analyte")
  result = each("Result", "Results", "Test result", "Value", "Found")
  (unit, limit) = (each("Unit", "Units", "UOM"), each("LOD", "LOQ", "DL", "Detection limit"))
  expect outline("Lot,A\nLimit,{limit},{unit},{result},{test_name}\n9,0.1,ppm,ND,Lead")
    == "A: Lead=ND ppm (LOD 0.1)"
}

test "headings choose the columns, until there are new ones" {
  text = "Method,Parameter,Limit,Unit,Result,LOD\nLot,A\nICP,Lead,NMT 5,ppm,ND,0.1\nTest,Result\npH,5\nResult,OK"
  expect outline(text) == "A: Lead=ND ppm (LOD 0.1), pH=5, Result=OK"
}

test "headings are refused if a column of LOQs would go unread" {
  expect outline("Test,Result,{each("LOD", "LOQ")},LOQ,LOQ")
    == "1: two columns have the same meaning"
  expect outline("Lot,A\nTest,Result,LOQ,LOD,LOQ\npH,5") == "A: pH=5"
}

test "three LOQ columns are refused, but remarks and headings that are only about results aren't"
    with scenarios {
  first = """
    Lot,A
    Test,Result,LOQ,LOQ,LOQ
    Lead,0.1 ppm
    """
  second = """
    Lot,B
    Made,2026,Retest,2028
    Test,Result,Method,Result status,Measured by
    Lead,0.1 ppm,USP 233,OK,QC
    Odor,Complies,Observed
    Made: May,,Retest: June
    Result,Approved
    """
  expected = """
    b.csv,B,PASS,4,Lead,0.1 ppm,NMT 0.5 ppm,pass,
    b.csv,B,PASS,2,Made,2026 Retest,,,not in the specification
    b.csv,B,PASS,5,Odor,Complies,,,not in the specification
    b.csv,B,PASS,6,Made: May,,,,not in the specification
    b.csv,B,PASS,7,Result,Approved,,,not in the specification
    """
  expect run_with_files(lead, "--format csv a.csv b.csv", [("a.csv", first), ("b.csv", second)])
    == csv_report(2, expected, ["a.csv:2: two columns have the same meaning"])
}

// These are about a second column of results.

test "a second column of results isn't ignored" {
  second = each("Result 2", "Value #2", "Results (2)", "Retest", "Retest result", "Repeat result")
  expect outline("Test,Result,{each(second, "Parameter", "Unit,Units")}")
    == "1: two columns have the same meaning"
  expect outline("Lot,A\nTest,Result,Result date,Retest date\npH,5") == "A: pH=5"
}

test "results aren't ignored because of how their column is headed" {
  expect outline("Lot,A\nTest,Result,{each("Re-test", "Final result")}\nLead,1 ppm,50 ppm")
    == "2: two columns have the same meaning"
  expect outline("Lot,A\nItem,Standard,Observed\nLead,NMT 1 ppm,-")
    == "2: the headings must include both Test and Result"

  // A spreadsheet writes a heading that spans two columns only over the first.
  expect outline("Lot,A\n,Test,Result,,Unit\n1,Lead,1,50,ppm\n2,Lead,1,{each("", "-")},ppm")
    == "A: Lead=1 ppm?, Lead=1 ppm"
}

test "no column of results is passed over, beside Result or beside a heading that we don't know" {
  noun =
    each("Result", "values", "Retest", "Re-test", "Duplicate", "Replicate", "Actual", "Observation")
  heading =
    "{each("", "2nd ", "Final ", "Test ", "Mean ")}{noun}{each("", " B", " #2", " (repeat)")}"
  expect outline("Lot,A\nTest,Result,{heading}") == "2: two columns have the same meaning"
  expect outline("Lot,A\nItem,{each("Standard", "Limit (USP)", "Ph. Eur.")},{heading}")
    == "2: the headings must include both Test and Result"
}

type Letter = u8 where 'a' <= it <= 'z'

test "no word that we don't know hides a second column of results, wherever that is" (
  letters: List<Letter>,
  others: List<Column>,
  place: u8,
) {
  word = "zz{letters.map(letter => "{Char(letter)}").join("")}"
  noun = each("Result", "VALUES", "Retest", "Re test", "Repeat", "Observed", "Measured")
  form = each("? @", "@ ?", "@ (?)", "@ [? 2]", "@: ?", "@-?*", "? (@)", "@ of the ? sample")
  var headings = layout_of(others, [:name, :value]).map(column => "{column.heading}")
  headings.insert(Int(place) % (headings.size + 1), form.replace("?", word).replace("@", noun))
  reason = if word.contains("batch") { lot_in_column } else { "two columns have the same meaning" }
  expect outline("Lot,A\n{headings.join(",")}") == "2: {reason}"
}

test "a second column of results that mentions a batch is refused as lots in a column" {
  expect outline("Lot,A\nzzbatch Result,Test,Result") == "2: {lot_in_column}"
}

test "a column that's only about the results isn't a second one" {
  heading = each(
    each("Typical value", "Limit value", "Result status", "Retest period", "Test method", "n"),
    each("Typical values (ppm)", "Max. value", "Date of retest", "Re-test date*", "Measured by"),
  )

  expect outline("Made,2026,Retest,2028\nLot,A\nTest,Result,{heading}\npH,5\nTin,1,Actual")
    == "A: pH=5, Tin=1"
}

test "a second column of results refuses its certificate, but one that's only about them doesn't"
    with scenarios {
  second = each(
    each("Retest (ppm)", "Result (drum 2)", "Result II", "Third result"),
    each("Confirmation result", "Repeat analysis", "Re test"),
  )

  doubled = each(
    "Test,Result,{second}\nLead,0.1 ppm,50",
    "Parameter,Value,Measured\nLead,NMT 0.5 ppm,50 ppm",
  )

  single = """
    Lot,A
    Test,Result,Typical value,Retest date,Test method
    Lead,0.1 ppm,0.2 ppm,2028-01,USP 233
    """
  files = [("a.csv", "Lot,A\n{doubled}\n"[..]), ("i.csv", single)]
  expect run_with_files(lead, "--format csv a.csv i.csv", files)
    == csv_report(2, "i.csv,A,PASS,3,Lead,0.1 ppm,NMT 0.5 ppm,pass,", [
      "a.csv:2: two columns have the same meaning",
    ])
}

// These are about headings in other words, which may move the results.

test "the supplier's limits aren't read as results under headings that we don't know" {
  limit = each(
    "{each("Limit", "Specification", "Spec", "Specification limit", "Requirement")}{each("", "s")}",
    each("Spec.", "Acceptance criteria", "Acceptance criterion", "Typical", "Typical values"),
    each("Min.", "MAX", "Minimum", "Maximum"),
  )

  expect outline("Lot,A\nAnalysis,{limit},Observed\nLead,NMT 1 ppm,")
    == "2: the headings must include both Test and Result"
  expect outline("Lot,A\nTest,{limit},Result\nLead,NMT 1 ppm,") == "A: Lead="
}

table OtherWords | section: Str     | limit: Str            | value: Str {
  plain          | "Characteristic" | "Standard"            | "Observed"
  bracketed      | "Metals"         | "Specification (USP)" | "Results obtained"
  numbered       | "2. Metals"      | "Monograph (USP 43)"  | "Measured (ppm)"
  qualified      | "Table 2"        | "Ph. Eur."            | "Analytical result"
}

test "under later headings in other words, a result is taken from its own column or not at all" (
  earlier: List<Column>,
  later: List<Column>,
) {
  words = each(OtherWords.all)
  first = layout_of([Column.name] + earlier, [:value])
  second = layout_of([Column.name] + later, [:value])
  (headings, cells) = (
    second.map(column => match column {
      :name => words.section
      :limit => words.limit
      :value => words.value
      else => column.heading
    }),
    second.map(column => match column {
      :name => "Lead"
      :value => "50 ppm"
      else => "NMT 0.5 ppm"
    }),
  )

  text = "Lot,A\n{first.map(it => it.heading).join(",")}\n{headings.join(",")}\n{cells.join(",")}"
  if first.find(:value) == second.find(:value) {
    expect read_text(text).lots[0].lines[1].reported.result == "50 ppm"
  } else {
    expect outline(text) == "3: the headings must include both Test and Result"
  }
}

test "a remark that has a word for results isn't taken for headings" {
  remark = each(
    each("Result,Approved", "Retest,not needed", "Tin,Retest date", "Tin,Not found,None observed"),
    each("Note,Results were obtained by our laboratory", "Made: May,Retest: June"),
    each("Made,Jan 2026,Retest,Jan 2028", "Odor,Typical of starch,Complies,Observed"),
  )

  expect outline("Lot,A\nTest,Limit,Result,Method\n{remark}\npH,,5").ends_with(", pH=5")
}

test "later headings that move the results refuse their certificate" with scenarios {
  limits = """
    test,limit,rounding
    pH,4.0 to 7.0,half up
    Lead,NMT 0.5 ppm,none
    """
  first = """
    Lot,A
    Test,Result,Specification
    pH,5.6,4.0 to 7.0
    Lead,0.1 ppm,NMT 0.5 ppm
    Lot,B
    Characteristic,Standard,Observed
    pH,4.0 to 7.0,9.9
    Lead,NMT 0.5 ppm,50 ppm
    """
  second = """
    Lot,C
    Test,Result,Specification
    pH,5.6,4.0 to 7.0
    Metals,Specification (USP),Results obtained
    Lead,NMT 0.5 ppm,50 ppm
    """
  third = """
    Lot,D
    Test,Result,Specification
    pH,5.6,4.0 to 7.0
    Metals
    Test,Specification,Result
    Lead,NMT 0.5 ppm,0.1 ppm
    Retest date,2028-01
    Results were obtained by our laboratory
    """
  expected = """
    c.csv,D,PASS,3,pH,5.6,4.0 to 7.0,pass,
    c.csv,D,PASS,6,Lead,0.1 ppm,NMT 0.5 ppm,pass,
    c.csv,D,PASS,4,Metals,,,,not in the specification
    c.csv,D,PASS,7,Retest date,,,,not in the specification
    c.csv,D,PASS,8,Results were obtained by our laboratory,,,,not in the specification
    """
  unclear = "the headings must include both Test and Result"
  files = [("a.csv", first), ("b.csv", second), ("c.csv", third)]
  expect run_with_files(limits, "--format csv a.csv b.csv c.csv", files)
    == csv_report(2, expected, ["a.csv:6: {unclear}", "b.csv:4: {unclear}"])
}
