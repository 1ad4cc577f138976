import server/scenarios
import ./certificate { Column, layout_of, outline, read_text }
import ./main { csv_report, metals, run_csv, run_with_files }
import ./review { reviews }

// Cells that put a result in doubt: extra ones, split numbers, lone signs and slipped results.

fn is_clear(layout: Str) -> Bool {
  not read_text("Lot: A\n{layout}").lots[0].lines[0].has_stray_cell
}

test "a line with a cell too many, or a sign in its own cell, isn't clear" {
  expect outline("Lot,A\nLead,1,5,ppm") == "A: Lead=1 5?"
  expect outline("Lot,A\nTest,Sign,Result\nLead,>,1 ppm") == "A: Lead=1 ppm?"
}

test "blank cells at the end only count against headings, and 000 only where commas separate" {
  expect is_clear("Lead,1,ppm,,,")
  expect not is_clear(each("Test,Result\nLead,1,", "Test,Result,,\nLead,1 ppm,,x", "Lead,000"))
  layout = each("Test,Result\nLead,1,,", "Lead,000")
  expect is_clear(layout.replace(",", each(";", "\t", "|")))
}

type Padding = Int where 0 <= it <= 3

test "a line that fills its columns is clear just when no comma has split a cell" (
  others: List<Column>,
  blanks: List<Column>,
  padding: Padding,
  split: Column?,
) {
  columns = layout_of([Column.name] + others, [:value])
  cells = columns.map(column => {
    if column is :name { return "Lead" }
    if column == split { "a, b" } else if blanks.has(column) { "" } else { "c" }
  })

  end = ",".repeat(padding)
  layout = "{columns.map(it => it.heading).join(",")}{end}\n{cells.join(",")}{end}"
  expect is_clear(layout) == not cells.has("a, b")
  expect is_clear(layout.replace("a, b", "\"a, b\""))
}

test "an unquoted comma before the result doesn't put another cell in its place" with scenarios {
  limits = """
    test,limit,rounding
    Lead,NMT 0.5 ppm,none
    TAMC,NMT 1000 CFU/g,none
    """
  first = """
    Lot,A
    Test,Method,Specification,Result,Remarks
    Lead,ICP-MS, USP 233,NMT 0.5 ppm,50 ppm,
    TAMC,USP 61,NMT 1,000 CFU/g,5000 CFU/g
    Lot,B
    Lead,"ICP-MS, USP 233",NMT 0.5 ppm,0.1 ppm,
    TAMC,USP 61,NMT 1000,500 CFU/g
    Lot,C
    Test,Unit,Specification,Result,Method
    Lead,ppm,NMT 0.5,0.1,
    TAMC,CFU/g,NMT 10,000,Complies
    """
  second = """
    Lot,D,,,
    Test,Result,Unit,,
    Lead,0.1,ppm,,
    TAMC,0,CFU/g,,
    """
  third = """
    Lot,E
    Lead,0.1,ppm,,
    TAMC,100,CFU/g,
    """
  expected = """
    a.csv,A,HOLD,3,Lead,Lead | ICP-MS | USP 233 | NMT 0.5 ppm | 50 ppm,NMT 0.5 ppm,cannot judge,the line has a stray cell
    a.csv,A,HOLD,4,TAMC,TAMC | USP 61 | NMT 1 | 000 CFU/g | 5000 CFU/g,NMT 1000 CFU/g,cannot judge,the line has a stray cell
    a.csv,B,PASS,6,Lead,0.1 ppm,NMT 0.5 ppm,pass,
    a.csv,B,PASS,7,TAMC,500 CFU/g,NMT 1000 CFU/g,pass,
    a.csv,C,HOLD,10,Lead,0.1 ppm,NMT 0.5 ppm,pass,
    a.csv,C,HOLD,11,TAMC,TAMC | CFU/g | NMT 10 | 000 | Complies,NMT 1000 CFU/g,cannot judge,the line has a stray cell
    b.csv,D,PASS,3,Lead,0.1 ppm,NMT 0.5 ppm,pass,
    b.csv,D,PASS,4,TAMC,0 CFU/g,NMT 1000 CFU/g,pass,
    c.csv,E,PASS,2,Lead,0.1 ppm,NMT 0.5 ppm,pass,
    c.csv,E,PASS,3,TAMC,100 CFU/g,NMT 1000 CFU/g,pass,
    """
  files = [("a.csv", first), ("b.csv", second), ("c.csv", third)]
  expect run_with_files(limits, "--format csv a.csv b.csv c.csv", files) == csv_report(3, expected)
}

test "a number that a comma splits is never read as its first part" (first: u8, rest: u16) {
  number = "{each("", "< ", "max. ", "0 - ")}{first},{rest.zero_pad(each(1, 3))}"
  headed = each("", "Test,Result{each("", ",Remarks", ",Unit", ",Method,Max", ",,LOD")}")
  expect not is_clear("{headed}\nLead,{number},")
}

test "digits after a result are harmless if they're a limit, or can't be the rest of it" {
  limit = each("Specification", "MAX.", "Limits", "Typical", "LOD", "Detection limit")
  expect is_clear("Test,{each("Unit", "LOQ")},Result,{limit}\nLead,,1,500")
  expect is_clear(
    "Test,Result,Method\nLead,{each("1.0,500", "1 ppm,500", "1,USP 232", "1,2.4", "1,")}"
  )
  expect is_clear("Result,Method,Test\n,500,Lead")
  expect is_clear("Test,Result,Method\nLead,1,500".replace(",", each(";", "\t", "|")))
}

test "the end of a round number isn't a result, even on a line that leaves off its last cells" (
  thousands: u8,
) {
  number = "{each("", "NMT ")}{thousands},000{each("", ",000", ".0")}{each("", " CFU/g")}"
  expect not is_clear("Test,{each("Limit", "Typical", "Method")},Result,Max,Note\nLead,{number},5")
}

test "an unquoted 1,500 isn't read as 1" with scenarios {
  input = """
    Test,Unit,Result,Remarks
    Lot,A
    Iron,ppm,1,500,
    Zinc,ppm,5.0,241
    Lot,B
    Test,Unit,Result,Max
    Iron,ppm,5,100
    Zinc,ppm,5,10
    """
  expected = """
    stdin,A,HOLD,3,Iron,Iron | ppm | 1 | 500,NMT 10 ppm,cannot judge,the line has a stray cell
    stdin,A,HOLD,4,Zinc,5.0 ppm,NMT 10 ppm,pass,rounds to 5 ppm
    stdin,A,HOLD,,Lead,,NMT 1 ppm,missing,not required
    stdin,B,PASS,7,Iron,5 ppm,NMT 10 ppm,pass,
    stdin,B,PASS,8,Zinc,5 ppm,NMT 10 ppm,pass,
    stdin,B,PASS,,Lead,,NMT 1 ppm,missing,not required
    """
  expect run_csv(metals, input) == csv_report(3, expected)
}

const signs = """
  <,>,<=,>=,≤,≥,=<,=>,</=,> =,>>,(≥),(≤),≦,≧,⩽,⩾,＜,＞,≪,≫,less than,Greater Than,more than,below,above,
  less than or equal to,greater than or equal to,NMT,NLT,not more than,not less than,no more than,
  no less than,at most,at least,max,Max.,maximum,MIN,Min.,minimum,GT,LT,GTE,LTE,over,under,exceeds,
  up to
  """

test "no sign or word of comparison is overlooked in a cell of its own" {
  bare = each(signs.split(',').list()).trim()
  dotted = bare.char_list().map(char => "{char}.").join("")
  sign = each("{bare}", "({bare})", "{bare}:", dotted)
  layout = each(
    "Test,Sign,Result\nLead,{sign},5 ppm",
    "Test,Result,Sign\nLead,5 ppm,{sign}",
    "Sign,Test,Result\n{sign},Lead,5 ppm",
    "Test,Result,LOD\nLead,5 ppm,{sign}",
    "Lead,5 ppm,{sign}",
  )

  expect read_text("Lot,A\n{layout}").lots[0].lines.map(line => line.has_stray_cell) == [true]
}

test "a comparison isn't overlooked for its points, or as a laboratory system's code" {
  expect outline("Lot,A\nTest,Sign,Result\nLead,{each("N.L.T.", "GT")},5 ppm") == "A: Lead=5 ppm?"
}

test "an equals sign, a supplier's limit and minutes aren't stray signs" {
  cell = each("=", "-", "≤ 10 ppm", "NMT 10", "<LOQ")
  expect outline("Lot,A\nTest,Remark,Result\nLead,{cell},1 ppm") == "A: Lead=1 ppm"
  expect outline("Lot,A\nSetting time,5,min\nMaximum,7") == "A: Setting time=5 min, Maximum=7"
}

test "a result has only slipped if it comes after the name, and its own cell is blank" {
  expect not is_clear("Test,Result,Method\nLead,{each("", "–")},{each("500", "Complies", "ND")}")
  expect is_clear(
    "No,Test,Result,Method\n1,Lead,{each(",USP 233", "1 ppm,50 ppm", "Not tested,233")}"
  )
}

table Heading  | text: Str               | is_for_limits: Bool {
  method       | "Method"                | false
  remarks      | "Remarks"               | false
  unknown      | "Analyst"               | false
  unheaded     | ""                      | false
  limit        | "Acceptance criteria"   | true
  sourced      | "Specification (USP)"   | true
  max          | "Max."                  | true
  typical      | "Typical values"        | true
  detection    | "LOD"                   | true
  quantitation | "Limit of quantitation" | true
}

test "an optional test's result isn't lost in any column after its name, but those for limits" (
  before: List<Heading>,
  chosen: Heading,
  after: List<Heading>,
  result_place: u8,
) {
  var columns = before.map(it => (it.text, "")) + [(chosen.text, "@")]
  columns.extend(after.map(it => (it.text, "")))
  place = Int(result_place) % (columns.size + 1)
  columns.insert(place, ("Result", each("", "-")))

  // Result may span a column that has no heading, so anything at all there holds the line.
  is_under_result = chosen is :unheaded and place == before.size
  (headings, cells) = (columns.map(it => it.0).join(";"), columns.map(it => it.1).join(";"))
  text = "Lot;A\nAsh;0.2 %\nWater;0.2 %\nTest;{headings};Note\n{each("Fat", "Fat*")};{cells}"

  for cell in ["50 %", "0,6", "> 1 %", "Present", "<LOQ (2 %)", "USP 233", "n/a"] {
    is_harmless = chosen.is_for_limits or (cell is "USP 233" | "n/a" and not is_under_result)
    expect reviews(text.replace("@", cell), separator: ';')[0].outcome
      == if is_harmless { :passing } else { :held }
  }
}

test "an optional test isn't just missing if its result is in a column that we ignore"
    with scenarios {
  limits = """
    test,limit,rounding,required
    pH,4.0 to 7.0,half up,yes
    Lead,NMT 0.5 ppm,none,no
    Salmonella,absent in 10 g,,no
    """
  input = """
    Lot,A
    Test,Method,Result
    pH,USP 791,5.6
    Lead,50 ppm
    Salmonella,Present
    Lot,B
    Test,Result,Method
    pH,5.6
    Lead,,50 ppm
    Salmonella,,USP 62
    Lot,C
    No,Test,Specification,Typical,LOD,Result
    1,pH,4.0 to 7.0,5.5,,5.6
    2,Lead,NMT 10 ppm,2 ppm,1 ppm,
    3,Salmonella,Absent,,,
    """
  expected = """
    stdin,A,HOLD,3,pH,5.6,4.0 to 7.0,pass,
    stdin,A,HOLD,4,Lead,Lead | 50 ppm,NMT 0.5 ppm,cannot judge,the line has a stray cell
    stdin,A,HOLD,5,Salmonella,Salmonella | Present,absent in 10 g,cannot judge,the line has a stray cell
    stdin,B,HOLD,8,pH,5.6,4.0 to 7.0,pass,
    stdin,B,HOLD,9,Lead,Lead | 50 ppm,NMT 0.5 ppm,cannot judge,the line has a stray cell
    stdin,B,HOLD,10,Salmonella,,absent in 10 g,missing,not required
    stdin,C,PASS,13,pH,5.6,4.0 to 7.0,pass,
    stdin,C,PASS,14,Lead,"(LOD 1 ppm)","NMT 0.5 ppm","missing","not required"
    stdin,C,PASS,15,Salmonella,,absent in 10 g,missing,not required
    """
  expect run_csv(limits, input) == csv_report(3, expected)
}
