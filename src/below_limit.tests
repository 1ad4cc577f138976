// Results such as "<LOQ" and "BDL". finding.tests has the reading of their words.
import server/scenarios
import ./criterion { Judgment, Verdict, cannot_judge }
import ./main { csv_report, lead, rounded_lead, run_csv }
import ./review { judged_line, reviews, with_their_limits }
import ./supplier_limit_option { judged_beside }

const impurities = """
  test,limit,rounding
  Lead,NMT 0.5 ppm,half up
  Cadmium,NMT 0.2 ppm,half up
  Methanol,NMT 3000 ppm,half up
  """

test "words such as <LOQ take their figure from the LOQ column" with scenarios {
  input = """
    Lot,A
    Test,Result,Unit,LOQ
    Lead,<LOQ,ppm,0.05
    Cadmium,BLQ,ppb,20
    Methanol,Below loq,%,0.01
    """
  expected = """
    stdin,A,PASS,3,Lead,"<LOQ ppm (LOQ 0.05)","NMT 0.5 ppm","pass","every value it allows passes"
    stdin,A,PASS,4,Cadmium,BLQ ppb (LOQ 20),NMT 0.2 ppm,pass,every value it allows passes
    stdin,A,PASS,5,Methanol,Below loq % (LOQ 0.01),NMT 3000 ppm,pass,every value it allows passes
    """
  expect run_csv(impurities, input) == csv_report(0, expected)
}

test "words such as BDL take it from the LOD column, and then meet a limit of absence"
    with scenarios {
  limits = "{impurities}\nMelamine,not detected,"
  input = """
    Lot,A
    Test,Result,Unit,LOD
    Lead,< LOD,mg/kg,0.02
    Cadmium,bdl,,5 ppb
    Methanol,less than detection limit,ppm,50
    Melamine,<DL,ppm,0.1
    """
  expected = """
    stdin,A,PASS,3,Lead,"< LOD mg/kg (LOD 0.02)","NMT 0.5 ppm","pass","every value it allows passes"
    stdin,A,PASS,4,Cadmium,bdl (LOD 5 ppb),NMT 0.2 ppm,pass,every value it allows passes
    stdin,A,PASS,5,Methanol,less than detection limit ppm (LOD 50),NMT 3000 ppm,pass,every value it allows passes
    stdin,A,PASS,6,Melamine,"<DL ppm (LOD 0.1)","not detected","pass",""
    """
  expect run_csv(limits, input) == csv_report(0, expected)
}

test "a figure in brackets is read after <LOQ, but not after ND or other wording" with scenarios {
  input = """
    Lot,A
    Lead,<LOQ (0.1 ppm)
    Cadmium,<LOD (LOD 50 ppb)
    Methanol,BQL (0.01),%
    Lot,B
    Lead,ND (0.1 ppm)
    Cadmium,>LOQ (0.1 ppm)
    Methanol,LOQ,ppm
    """
  expected = """
    stdin,A,PASS,2,Lead,"<LOQ (0.1 ppm)","NMT 0.5 ppm","pass","every value it allows passes"
    stdin,A,PASS,3,Cadmium,"<LOD (LOD 50 ppb)","NMT 0.2 ppm","pass","every value it allows passes"
    stdin,A,PASS,4,Methanol,BQL (0.01) %,NMT 3000 ppm,pass,every value it allows passes
    stdin,B,HOLD,6,Lead,ND (0.1 ppm),NMT 0.5 ppm,cannot judge,can't read the result or its unit
    stdin,B,HOLD,7,Cadmium,">LOQ (0.1 ppm)","NMT 0.2 ppm","cannot judge","can't read the result or its unit"
    stdin,B,HOLD,8,Methanol,LOQ ppm,NMT 3000 ppm,cannot judge,can't read the result or its unit
    """
  expect run_csv(impurities, input) == csv_report(3, expected)
}

test "<LOQ passes or fails only if every value below its figure would" with scenarios {
  limits = """
    test,limit,rounding
    Lead,NMT 0.5 ppm,half up
    Cadmium,NMT 0.2 ppm,half up
    Zinc,NLT 5 ppm,half up
    """
  input = """
    Lot,A
    Test,Result,Unit,LOQ
    Lead,<LOQ,ppm,0.55
    Cadmium,<LOQ,ppm,0.26
    Zinc,BLQ,ppm,4.5
    """
  expected = """
    stdin,A,FAIL,3,Lead,"<LOQ ppm (LOQ 0.55)","NMT 0.5 ppm","pass","every value it allows passes"
    stdin,A,FAIL,4,Cadmium,"<LOQ ppm (LOQ 0.26)","NMT 0.2 ppm","cannot judge","allows both passing and failing values"
    stdin,A,FAIL,5,Zinc,BLQ ppm (LOQ 4.5),NLT 5 ppm,FAIL,every value it allows fails
    """
  expect run_csv(limits, input) == csv_report(1, expected)
}

test "<LOQ is held with no figure, one that doesn't convert, or a second that's too high"
    with scenarios {
  input = """
    Lot,A
    Test,Result,Unit,LOQ
    Lead,<LOQ,ppm,
    Cadmium,BLQ,mg/L,0.01
    Methanol,<LOQ (100 ppm),,0.5 %
    """
  expected = """
    stdin,A,HOLD,3,Lead,"<LOQ ppm","NMT 0.5 ppm","cannot judge","no detection limit is given"
    stdin,A,HOLD,4,Cadmium,BLQ mg/L (LOQ 0.01),NMT 0.2 ppm,cannot judge,can't convert mg/L to ppm
    stdin,A,HOLD,5,Methanol,"<LOQ (100 ppm) (LOQ 0.5 %)","NMT 3000 ppm","cannot judge","allows both passing and failing values"
    """
  expect run_csv(impurities, input) == csv_report(3, expected)
}

test "BDL takes a decimal comma, and is held beside a word of failure" with scenarios {
  input = """
    Lot;A
    Test;Result;Unit;Detection limit;Status
    Lead;BDL;ppm;0,05;OK
    Lot;B
    Lead;BDL;ppm;0,05;OOS
    """
  expected = """
    stdin,A,PASS,3,Lead,"BDL ppm (LOD 0,05)",NMT 0.5 ppm,pass,every value it allows passes
    stdin,B,HOLD,5,Lead,"BDL ppm (LOD 0,05)",NMT 0.5 ppm,cannot judge,another cell says that it failed
    """
  expect run_csv(rounded_lead, input, "--decimal-comma") == csv_report(3, expected)
}

test "every other reason to hold a line applies to a result such as <LOQ" {
  (cells, reason) = each(
    (";<LOQ (1);ppm;1;OOS", "another cell says that it failed"),
    (";<LOQ (1);ppm;1;Pending", "another cell says that it wasn't tested"),
    (";<LOQ (1);ppm;1;{each(">", "OK;5")}", "the line has a stray cell"),
    ("2 to 8;<LOQ (1);ppm;1", "outside the supplier's own limit"),
  )
  expect judged_beside("NMT 10 ppm", cells).judgment == cannot_judge(reason)
}

// "<LOQ" needs an LOQ, and only those words read more than one column of figures.

table OwnLabel | text: Str           | is_loq: Bool {
  bare         | ""                  | true
  loq          | "LOQ "              | true
  less_than    | "< "                | true
  lod          | "LOD = "            | false
  dl           | "dl "               | false
  detection    | "Detection limit: " | false
}

table LimitHeading | text: Str {
  lod              | "LOD"
  loq              | "LoQ"
}

// Our limit is NMT 10 ppm, so a figure of 10 or less would meet it.
type Level = Int where 8 <= it <= 12

test "<LOQ meets a numeric limit just when its line has an LOQ, and no figure that's too high" (
  own: (OwnLabel, Level)?,
  drawn: List<(LimitHeading, Level?)>,
) {
  var columns = List<(LimitHeading, Level?)>()
  for column in drawn {
    if columns.all(it => it.0 != column.0) { columns.push(column) }
  }

  var figures = columns.filter_map(((heading, level)) => level.map(it => (heading is :loq, it)))
  var words = "{each("<LOQ", "below loq", "BLQ", "bql")}"
  if own is some((label, level)) {
    figures.push((label.is_loq, level))
    words.add(" ({label.text}{level})")
  }

  expected = if figures.is_empty() {
    cannot_judge("no detection limit is given")
  } else if not figures.any(it => it.0) {
    cannot_judge("no quantitation limit is given")
  } else if figures.any(it => it.1 > 10) {
    cannot_judge("allows both passing and failing values")
  } else {
    Judgment { verdict: :passing, reason: "every value it allows passes" }
  }

  blank = each("", "-", "n/a")
  headings = columns.map(it => ";{it.0.text}").join("")
  cells = columns.map(it => ";{it.1.map(level => "{level}") else blank}").join("")
  limits = "test,limit,rounding\nIron,NMT 10 ppm,none\nTin,not detected,"
  said = each(";{words}", "{words};Complies")
  text = "Lot;A\nTest;Limit;Result;Unit{headings}\nIron;{said};ppm{cells}\nTin;{said};ppm{cells}"
  tests = reviews(text, "", limits, ';', with_their_limits)[0].tests
  expect tests[0].results[0].judgment == expected
  expect tests[1].results[0].judgment
    == if figures.is_empty() { expected } else { cannot_judge("doesn't say that none was found") }
}

// The cells are the result, its unit, and the figures under LOD and LOQ.
fn beside_lod_and_loq(limit: Str, cells: Str) -> Verdict {
  judged_line("Lead,{limit},half up", "Test,Result,Unit,LOD,LOQ\nLead,{cells}").judgment.verdict
}

test "a lower LOD doesn't decide a result of <LOQ whose line gives its LOQ too" {
  words = each("<LOQ", "below loq", "BLQ", "BQL", "<LOQ (0.1)")
  expect beside_lod_and_loq("NMT 0.5 ppm", "{words},ppm,0.2,0.5") == :passing
  expect beside_lod_and_loq("NMT 0.5 ppm", "{words},ppm,0.2,{each("", "n/a")}")
    == if words == "<LOQ (0.1)" { :passing } else { :unjudgeable }
  expect beside_lod_and_loq("NMT 0.5 ppm", "{words},ppm,{each("0.2,0.6", "0.6,0.2", "0.2,high")}")
    == :unjudgeable
  expect beside_lod_and_loq("NLT 5 ppm", "{words},ppm,1,4") == :failing
  expect beside_lod_and_loq("NLT 5 ppm", "{words},ppm,1,10") == :unjudgeable
}

test "any other result reads just the first of two such columns, and a later one is no figure alone" {
  result = each("ND", "<LOD", "BDL", "<DL", "below detection limit", "0.3")
  expect beside_lod_and_loq("NMT 0.5 ppm", "{result},ppm,0.2,0.6") == :passing
  expect beside_lod_and_loq("NMT 0.5 ppm", "{each("ND", "BDL")},ppm,,0.2") == :unjudgeable
}

test "showing the LOQ doesn't change which text limits are met" {
  layout = "Test,Result,LOD,LOQ\nLead,<LOQ,,2"
  expect judged_line("Lead,text: <LOQ,none", layout, with_their_limits).judgment.verdict == :passing
  expect judged_line("Lead,text: <LOQ (LOQ 2),none", layout, with_their_limits).judgment.verdict
    == :unjudgeable
}

test "<LOQ isn't judged by a detection limit" with scenarios {
  input = """
    Test,Result,Unit,LOD,Limit of quantitation
    Lot,A
    Lead,<LOQ,ppm,0.4
    Lot,B
    Lead,BLQ,ppm,0.1,2
    Lot,C
    Lead,<LOQ (LOD 0.4 ppm)
    Lot,D
    Lead,<LOQ (LOQ 0.3 ppm),,0.1 ppm
    Lot,E
    Lead,BDL,ppm,0.4
    Lot,F
    Lead,<LOQ,ppm
    """
  expected = """
    stdin,A,HOLD,3,Lead,"<LOQ ppm (LOD 0.4)","NMT 0.5 ppm","cannot judge","no quantitation limit is given"
    stdin,B,HOLD,5,Lead,BLQ ppm (LOD 0.1),NMT 0.5 ppm,cannot judge,no quantitation limit is given
    stdin,C,HOLD,7,Lead,"<LOQ (LOD 0.4 ppm)","NMT 0.5 ppm","cannot judge","no quantitation limit is given"
    stdin,D,PASS,9,Lead,"<LOQ (LOQ 0.3 ppm) (LOD 0.1 ppm)","NMT 0.5 ppm","pass","every value it allows passes"
    stdin,E,PASS,11,Lead,BDL ppm (LOD 0.4),NMT 0.5 ppm,pass,every value it allows passes
    stdin,F,HOLD,13,Lead,"<LOQ ppm","NMT 0.5 ppm","cannot judge","no detection limit is given"
    """
  expect run_csv(lead, input) == csv_report(3, expected)
}

test "<LOQ is judged by the LOQ column, and never meets a limit of absence" with scenarios {
  limits = """
    test,limit,rounding
    Lead,NMT 0.5 ppm,none
    Benzene,not detected,
    """
  input = """
    Test,Result,Unit,LOD,LoQ
    Lot,A
    Lead,<LOQ,ppm,0.1,2
    Benzene,<LOQ (50 ppm)
    Lot,B
    Lead,<LOQ,ppm,,0.3
    Benzene,BDL,ppm,1,3
    Lot,C
    Lead,BQL,ppm,0.1,
    Benzene,BLQ,ppm,1,3
    Lot,D
    Lead,BLQ,ppm,0.1,0.3
    Benzene,ND,ppm,1,3
    """
  expected = """
    stdin,A,HOLD,3,Lead,"<LOQ ppm (LOD 0.1) (LOQ 2)","NMT 0.5 ppm","cannot judge","allows both passing and failing values"
    stdin,A,HOLD,4,Benzene,"<LOQ (50 ppm)","not detected","cannot judge","doesn't say that none was found"
    stdin,B,PASS,6,Lead,"<LOQ ppm (LOQ 0.3)","NMT 0.5 ppm","pass","every value it allows passes"
    stdin,B,PASS,7,Benzene,BDL ppm (LOD 1),not detected,pass,
    stdin,C,HOLD,9,Lead,BQL ppm (LOD 0.1),NMT 0.5 ppm,cannot judge,no quantitation limit is given
    stdin,C,HOLD,10,Benzene,BLQ ppm (LOD 1) (LOQ 3),not detected,cannot judge,doesn't say that none was found
    stdin,D,PASS,12,Lead,BLQ ppm (LOD 0.1) (LOQ 0.3),NMT 0.5 ppm,pass,every value it allows passes
    stdin,D,PASS,13,Benzene,ND ppm (LOD 1),not detected,pass,
    """
  expect run_csv(limits, input) == csv_report(3, expected)
}

test "a column headed DL isn't an LOQ, and only <LOQ reads a later column" with scenarios {
  input = """
    Test,Result,Unit,DL
    Lot,A
    Lead,BLQ,ppm,0.1
    Lot,B
    Test,Result,Unit,Detection limit
    Lead,BQL,ppm,0.1
    Lot,C
    Test,Result,Unit,LOQ,LOD
    Lead,BLQ,ppm,0.3,0.1
    Lot,D
    Lead,BLQ,ppm,0.3,2
    Lot,E
    Lead,BLQ,ppm,,0.1
    Lot,F
    Lead,ND,ppm,0.3,2
    """
  expected = """
    stdin,A,HOLD,3,Lead,BLQ ppm (LOD 0.1),NMT 0.5 ppm,cannot judge,no quantitation limit is given
    stdin,B,HOLD,6,Lead,BQL ppm (LOD 0.1),NMT 0.5 ppm,cannot judge,no quantitation limit is given
    stdin,C,PASS,9,Lead,BLQ ppm (LOQ 0.3),NMT 0.5 ppm,pass,every value it allows passes
    stdin,D,HOLD,11,Lead,BLQ ppm (LOQ 0.3),NMT 0.5 ppm,cannot judge,allows both passing and failing values
    stdin,E,HOLD,13,Lead,BLQ ppm,NMT 0.5 ppm,cannot judge,no quantitation limit is given
    stdin,F,PASS,15,Lead,ND ppm (LOD 0.3),NMT 0.5 ppm,pass,every value it allows passes
    """
  expect run_csv(lead, input) == csv_report(3, expected)
}

test "a figure is shown, compared with their limit and read by a text limit, by its column's place"
    with scenarios {
  limits = """
    test,limit,rounding
    Iron,NMT 10 ppm,none
    Tin,text: BLQ,
    """
  input = """
    Test,Limit,Result,Unit,LOQ,LOD
    Lot,A
    Iron,2 to 8,BLQ,ppm,1,3
    Tin,,BLQ,,,2
    Lot,B
    Test,Limit,Result,Unit,LOD,LOQ
    Iron,2 to 8,BLQ,ppm,1,3
    Tin,,BLQ,,,2
    Lot,C
    Iron,BLQ,Complies,ppm,1,3
    Tin,,BLQ,,2,
    """
  expected = """
    stdin,A,HOLD,3,Iron,BLQ ppm (LOQ 1),NMT 10 ppm,cannot judge,outside the supplier's own limit
    stdin,A,HOLD,4,Tin,BLQ,text: BLQ,pass,
    stdin,B,PASS,7,Iron,BLQ ppm (LOD 1) (LOQ 3),NMT 10 ppm,pass,every value it allows passes
    stdin,B,PASS,8,Tin,BLQ (LOQ 2),text: BLQ,pass,
    stdin,C,HOLD,10,Iron,Complies [BLQ ppm (LOD 1) (LOQ 3)],NMT 10 ppm,pass,every value it allows passes
    stdin,C,HOLD,11,Tin,BLQ (LOD 2),text: BLQ,cannot judge,not the wording that the limit asks for
    """
  expect run_csv(limits, input, "--supplier-limits") == csv_report(3, expected)
}
