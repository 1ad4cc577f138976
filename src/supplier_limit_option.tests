// What --supplier-limits does to a line's verdict.
import server/scenarios { CommandResult }
import ./amount
import ./criterion { cannot_judge }
import ./finding
import ./main { csv_report, iron, lead, run_csv, run_text }
import ./review { JudgedLine, Settings, judged_line, reviews, with_their_limits }

// The cells are the supplier's limit, the result, its unit, a detection limit and a status.
pub fn judged_beside(ours: Str, cells: Str, uses_supplier_limits: Bool = true) -> JudgedLine {
  rounding = if amount.read(ours, :point) is none { "" } else { "half up" }
  layout = "Test;Limit;Result;Unit;LOD;Status\nIron;{cells}"
  judged_line("Iron,{ours},{rounding}", layout, Settings { mark: :comma, uses_supplier_limits })
}

const our_limits: List<Text> = ["NMT 10 ppm", "absent", "absent in 10 g", "text: white"]

test "trailing words and marked names need no option, but the supplier's limits do" with scenarios {
  limits = """
    test,limit,rounding
    Assay,NLT 98.0 %,half up
    Solution time,NMT 15 min,half up
    Lead (Pb),NMT 1 ppm,half up
    """
  input = """
    Test,Specification,Result,Unit
    Lot,A
    Assay,NLT 99.5 %,99.0,%
    Solution time,,12 min,
    Lead (Pb),,1 ppm Max.,
    Lot,B
    Assay,,98.0 min,%
    Solution time,,12 min,min
    Lead (Pb),NMT 1,Complies,ppm
    Lot,C
    Assay,,98.5 % minimum,
    Solution time,,15 max,min
    Lead (Pb),,0,ppm
    Lead (Pb)*,,50,ppm
    """
  expected = """
    stdin,A,PASS,3,Assay,99.0 %,NLT 98.0 %,pass,
    stdin,A,PASS,4,Solution time,12 min,NMT 15 min,pass,
    stdin,A,PASS,5,Lead (Pb),1 ppm Max.,NMT 1 ppm,pass,every value it allows passes
    stdin,B,HOLD,7,Assay,98.0 min %,NLT 98.0 %,pass,every value it allows passes
    stdin,B,HOLD,8,Solution time,12 min,NMT 15 min,pass,
    stdin,B,HOLD,9,Lead (Pb),Complies ppm,NMT 1 ppm,cannot judge,the limit needs a number
    stdin,C,HOLD,11,Assay,98.5 % minimum,NLT 98.0 %,pass,every value it allows passes
    stdin,C,HOLD,12,Solution time,15 max min,NMT 15 min,pass,every value it allows passes
    stdin,C,HOLD,13,Lead (Pb),0 ppm,NMT 1 ppm,pass,
    stdin,C,HOLD,14,Lead (Pb)*,50 ppm,,cannot judge,may be a result for Lead (Pb)
    """
  expect run_csv(limits, input) == csv_report(3, expected)
}

// Their limit stands in for a word for compliance.

test "any word for compliance is judged as a bound, a range or an absence of theirs would be" {
  word = each("Complies", "CONFORMS", "pass", "Passes test")
  theirs = each("NMT 0,5", "< 50", "2 - 3", "20 min", "Absent", "ND", "ND (LOD 1)", "Negative/25g")
  (ours, rest) = (each(our_limits), each("", "ppm", "ppm;50", "ppm;;Pending"))
  as_result = judged_beside(ours, ";{theirs};{rest}")
  if finding.read(as_result.line.reported, :comma) is :unreadable { return }
  judged = judged_beside(ours, "{theirs};{word};{rest}")
  is_minutes = theirs == "20 min" and rest == ""
  expect judged.is_by_supplier_limit == not is_minutes
  expect is_minutes or judged.judgment == as_result.judgment
}

test "a limit that's blank or a single number changes nothing, and words only meet words" {
  (ours, unit) = (each(our_limits), each("", "ppm", "/25 g"))
  nothing = each("", "-", "n/a", "Not tested", if unit == "/25 g" { "" } else { "5" })
  words = if ours == "text: white" { "" } else { each("Report", "Positive", "Complies", "NMT 0.5") }
  cells = "{each(nothing, words)};Complies;{unit}"
  expect judged_beside(ours, cells) == judged_beside(ours, cells, false)
}

test "a word for compliance meets a text limit if the supplier's has the same words" {
  words = each("White to cream", "Positive", "NMT 5 %")
  expect judged_beside("text: {words}", "{words};Conforms").judgment.verdict == :passing
  expect judged_beside("text: {words}", "Off {words};Conforms").judgment.verdict == :unjudgeable
}

test "their limit in a unit that we don't know meets ours in the same unit" {
  expect judged_beside("NMT 2 mg KOH/g", "2 max;Complies;mg KOH/g").judgment.verdict == :passing
  expect judged_beside("NMT 2 mg KOH/g", "2 max;Complies;as oleic").judgment.verdict == :unjudgeable
}

test "our limit complies is judged as it is without the option" {
  cells = "{each("NMT 5", "Absent", "Positive", "Fails")};Complies;{each("", "ppm", "/25 g")}"
  expect judged_beside("complies", cells) == judged_beside("complies", cells, false)
}

test "their limit of BDL is used as their ND is" {
  (ours, rest) = (each(our_limits), each("ppm;1", "ppm;50", "mg/L;1"))
  result = each("Complies", "5")
  expect judged_beside(ours, "BDL;{result};{rest}").judgment
    == judged_beside(ours, "ND;{result};{rest}").judgment
  expect judged_beside("NMT 10 ppm", "{each("BDL", "<LOQ")};Complies;ppm").judgment
    == cannot_judge("no detection limit is given")
  expect judged_beside(ours, "<LOQ (1);5;{rest}").judgment
    == judged_beside(ours, "ND;5;{rest}").judgment
}

const starch = """
  test,limit,rounding,required,figure
  Appearance,text: white powder,,yes,
  Identification,complies,,yes,
  Iron,NMT 10 ppm,half up,yes,
  Sulfated ash,NMT 0.6 %,half up,yes,no
  Assay,NLT 98.0 %,half up,yes,yes
  Salmonella,absent in 10 g,,yes,
  """

test "a word for compliance is judged by the supplier's limit, and shown with it" with scenarios {
  input = """
    Test,Specification,Result,Unit
    Lot,E4471
    Appearance,White powder,Conforms,
    Identification,Positive,Complies,
    Iron,10 max,Complies,ppm
    Sulfated ash,0.6 max,0.1 max,%
    Assay,98.0 min,99.2,%
    Salmonella,Absent,Conforms,/25 g
    """
  expected = """
    Certificate stdin

    Lot E4471: PASS
      Line  Test            Result                   Limit               Verdict  Note
         3  Appearance      Conforms [White powder]  text: white powder  pass
         4  Identification  Complies                 complies            pass
         5  Iron            Complies [10 max ppm]    NMT 10 ppm          pass     every value it allows passes
         6  Sulfated ash    0.1 max %                NMT 0.6 %           pass     every value it allows passes
         7  Assay           99.2 %                   NLT 98.0 %          pass
         8  Salmonella      Conforms [Absent /25 g]  absent in 10 g      pass

    1 lot: 1 PASS, 0 HOLD, 0 FAIL

    """
  expect run_text(starch, input, "--supplier-limits")
    == CommandResult { exit_code: 0, stdout: expected }
}

test "a word for compliance is held if their limit shows too little, or we need a figure"
    with scenarios {
  input = """
    Test,Specification,Result,Unit
    Lot,A
    Appearance,Yellow granules,Conforms,
    Identification,NMT 5,Complies,
    Iron,10,Complies,ppm
    Sulfated ash,Report,Complies,
    Assay,NLT 99.0,Complies,%
    Salmonella,Absent in 1 g,Conforms,
    """
  expected = """
    stdin,A,HOLD,3,Appearance,Conforms [Yellow granules],text: white powder,cannot judge,not the wording that the limit asks for
    stdin,A,HOLD,4,Identification,Complies,complies,pass,
    stdin,A,HOLD,5,Iron,Complies ppm,NMT 10 ppm,cannot judge,the limit needs a number
    stdin,A,HOLD,6,Sulfated ash,Complies,NMT 0.6 %,cannot judge,the limit needs a number
    stdin,A,HOLD,7,Assay,Complies %,NLT 98.0 %,cannot judge,the limit needs a number
    stdin,A,HOLD,8,Salmonella,Conforms [Absent in 1 g],absent in 10 g,cannot judge,doesn't show that 10 g was tested
    """
  expect run_csv(starch, input, "--supplier-limits") == csv_report(3, expected)
}

test "the supplier's limit allows all that rounds to it" with scenarios {
  limits = """
    test,limit,rounding
    Iron,NMT 10 ppm,half up
    Lead,NMT 1.0 ppm,half up
    Assay,NLT 98.0 %,none
    """
  input = """
    Test,Acceptance criteria,Result
    Lot,A
    Iron,NMT 0.0010 %,Complies
    Lead,< 1 ppm,Complies
    Assay,NLT 98.1 %,Complies
    Lot,B
    Iron,NMT 0.001 %,Complies
    Lead,NMT 1 ppm,Complies
    Assay,NLT 98.0 %,Complies
    Lot,C
    Iron,0 to 10 ppm,Complies
    Lead,NMT 0.5 mg/L,Complies
    Assay,90.0 to 97.9 %,Complies
    """
  expected = """
    stdin,A,PASS,3,Iron,Complies [NMT 0.0010 %],NMT 10 ppm,pass,every value it allows passes
    stdin,A,PASS,4,Lead,Complies [< 1 ppm],NMT 1.0 ppm,pass,every value it allows passes
    stdin,A,PASS,5,Assay,Complies [NLT 98.1 %],NLT 98.0 %,pass,every value it allows passes
    stdin,B,HOLD,7,Iron,Complies [NMT 0.001 %],NMT 10 ppm,cannot judge,allows both passing and failing values
    stdin,B,HOLD,8,Lead,Complies [NMT 1 ppm],NMT 1.0 ppm,cannot judge,allows both passing and failing values
    stdin,B,HOLD,9,Assay,Complies [NLT 98.0 %],NLT 98.0 %,cannot judge,allows both passing and failing values
    stdin,C,FAIL,11,Iron,Complies [0 to 10 ppm],NMT 10 ppm,pass,every value it allows passes
    stdin,C,FAIL,12,Lead,Complies [NMT 0.5 mg/L],NMT 1.0 ppm,cannot judge,can't convert mg/L to ppm
    stdin,C,FAIL,13,Assay,Complies [90.0 to 97.9 %],NLT 98.0 %,FAIL,every value it allows fails
    """
  expect run_csv(limits, input, "--supplier-limits") == csv_report(1, expected)
}

test "the supplier's limit doesn't lift any other reason to hold a line" with scenarios {
  input = """
    Test,Unit,LOD,Result,Specification,Remarks
    Lot,A
    Iron,ppm,50,Complies,NMT 10,
    Lot,B
    Iron,ppm,,Complies,NMT 10,OOS
    Lot,C
    Iron,ppm,,Complies,NMT 1,500
    Lot,D
    Iron,ppm,2,Complies,Not detected,
    Iron*,ppm,,Complies,NMT 10,
    Lot,E
    Iron,ppm,,Complies,NMT 10,
    Iron*,ppm,,Complies,NMT 20,
    """
  expected = """
    stdin,A,HOLD,3,Iron,Complies [NMT 10 ppm (LOD 50)],NMT 10 ppm,cannot judge,below its own detection limit
    stdin,B,HOLD,5,Iron,Complies [NMT 10 ppm],NMT 10 ppm,cannot judge,another cell says that it failed
    stdin,C,HOLD,7,Iron,Complies ppm,NMT 10 ppm,cannot judge,the limit needs a number
    stdin,D,PASS,9,Iron,Complies [Not detected ppm (LOD 2)],NMT 10 ppm,pass,every value it allows passes
    stdin,D,PASS,10,Iron*,Complies ppm,,,not in the specification
    stdin,E,HOLD,12,Iron,Complies [NMT 10 ppm],NMT 10 ppm,pass,every value it allows passes
    stdin,E,HOLD,13,Iron*,Complies ppm,,cannot judge,may be a result for Iron
    """
  expect run_csv(iron, input, "--supplier-limits") == csv_report(3, expected)
}

test "a supplier's limit of <LOQ needs an LOQ too" with scenarios {
  input = """
    Test,Specification,Result,Unit,LOD
    Lot,A
    Lead,<LOQ,Complies,ppm,0.4
    Lot,B
    Lead,<LOQ (0.3 ppm),Complies
    Lot,C
    Lead,BDL,Complies,ppm,0.4
    """
  expected = """
    stdin,A,HOLD,3,Lead,Complies [<LOQ ppm (LOD 0.4)],NMT 0.5 ppm,cannot judge,no quantitation limit is given
    stdin,B,PASS,5,Lead,Complies [<LOQ (0.3 ppm)],NMT 0.5 ppm,pass,every value it allows passes
    stdin,C,PASS,7,Lead,Complies [BDL ppm (LOD 0.4)],NMT 0.5 ppm,pass,every value it allows passes
    """
  expect run_csv(lead, input, "--supplier-limits") == csv_report(3, expected)
}

// It holds a result that meets ours, but is outside theirs.

fn is_outside(ours: Str, cells: Str) -> Bool {
  (judged, before) = (judged_beside(ours, cells), judged_beside(ours, cells, false))
  expect before.judgment.verdict == :passing
  if judged == before { return false }
  expect judged.judgment == cannot_judge("outside the supplier's own limit")
  true
}

test "their limit has its own unit, the line's or the result's" {
  expect is_outside("NLT 95.0 %", each("98,0 min;97,9;%", "98,0 min;97,9 %", "980 mg/g min;97,9 %"))
  expect not is_outside("NLT 95.0 %", each("98,0 min;97,95 %", "980 mg/g min;97,95 %"))
  expect not is_outside("NLT 95.0 %", each("NLT 98 min;97,9 %", "NLT 990 mg/g;97,9;%"))
  expect not is_outside("NMT 15 min", "14 min;12 min")
  expect is_outside("NMT 15 min", "10 max;12 min")
}

test "a coarse number is compared with their limit as it's written" {
  expect is_outside("NMT 10.0 ppm", "NLT 5,3;5 ppm")
  expect not is_outside("NMT 10.0 ppm", "NLT 5,0;5 ppm")
}

test "any amount may be outside their limit, but only a bound or a range is a limit" {
  expect is_outside("NMT 10 ppm", "2 to 8;{each("< 1 ppm", "1 ppm max", "ND (LOD 1 ppm)")}")
  expect is_outside("text: 5 %", "NMT 3;5 %")
  expect is_outside("NMT 10 ppm", "{each("7 to 4", "-5 to -1")};< 9 ppm")
  expect not is_outside(
    "NMT 10 ppm",
    "{each("", "2", "Report", "Not detected")};5;ppm;{each("", "1")}",
  )
}

test "the option changes no other kind of result, except to hold one that passes" {
  theirs = each("", "NMT 5", "NMT 50", "NLT 20", "Absent", "white", "Fails")
  result = each("", "7", "15", "< 20", "ND", "Absent in 10 g", "Present", "white", "Fails", "OK")
  cells = "{theirs};{result};{each("", "ppm", "ppm;50", "ppm;;OOS", "ppm;;>")}"
  ours = each(our_limits)
  before = judged_beside(ours, cells, false)
  if before.judgment.verdict is :passing {
    expect is_outside(ours, cells) == (result == "7" and theirs is "NMT 5" | "NLT 20")
  } else {
    expect judged_beside(ours, cells) == before
  }
}

test "a test that needs a figure, or a footnoted one, is also held outside their limit" {
  limits = "test,limit,rounding,figure\nIron,NMT 10 ppm,none,yes"
  text = "Lot,A\nTest,Limit,Result\nIron,,1 ppm\n{each("Iron", "Iron*")},NMT 5,7 ppm"
  expect reviews(text, limits: limits, settings: with_their_limits)[0].outcome == :held
  expect reviews(text, limits: limits)[0].outcome == :passing
}

test "a detection limit doesn't release a <LOQ that's outside the supplier's own limit" {
  (limit, cells) = each(("NMT 10 ppm", "ppm,<LOQ,1,3"), ("text: <LOQ (LOD 1)", ",<LOQ (LOD 1)"))
  layout = "Test,Limit,Unit,Result,LOQ,LOD\nLead,2 to 8,{cells}"
  expect judged_line("Lead,{limit},none", layout, with_their_limits).judgment
    == cannot_judge("outside the supplier's own limit")
}

test "a result that meets our limit is held if it's outside the supplier's" with scenarios {
  input = """
    Test,Specification,Result
    Lot,A
    Iron,NMT 5 ppm,5.4 ppm
    Lot,B
    Iron,NMT 5,5.5 ppm
    Lot,C
    Iron,NMT 5 ppm,0.0007 %
    Lot,D
    Iron,NMT 5 ppm,NMT 8 ppm
    Lot,E
    Iron,NMT 5 ppm,6 to 8 ppm
    Lot,F
    Iron,NMT 5 mg/L,7 ppm
    Lot,G
    Iron,NMT 20 ppm,15 ppm
    Lot,H
    Iron,NMT 5 ppm,15 ppm
    Test,Min,Max,Result,Unit
    Lot,I
    Iron,,5,7,ppm
    """
  expected = """
    stdin,A,PASS,3,Iron,5.4 ppm,NMT 10 ppm,pass,rounds to 5 ppm
    stdin,B,HOLD,5,Iron,5.5 ppm,NMT 10 ppm,cannot judge,outside the supplier's own limit
    stdin,C,HOLD,7,Iron,0.0007 %,NMT 10 ppm,cannot judge,outside the supplier's own limit
    stdin,D,PASS,9,Iron,NMT 8 ppm,NMT 10 ppm,pass,every value it allows passes
    stdin,E,HOLD,11,Iron,6 to 8 ppm,NMT 10 ppm,cannot judge,outside the supplier's own limit
    stdin,F,PASS,13,Iron,7 ppm,NMT 10 ppm,pass,
    stdin,G,FAIL,15,Iron,15 ppm,NMT 10 ppm,FAIL,
    stdin,H,FAIL,17,Iron,15 ppm,NMT 10 ppm,FAIL,
    stdin,I,HOLD,20,Iron,7 ppm,NMT 10 ppm,cannot judge,outside the supplier's own limit
    """
  expect run_csv(iron, input, "--supplier-limits") == csv_report(1, expected)
}
