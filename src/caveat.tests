// A supplier's rejections, and other words against a result.
import server/scenarios { run_command }
import ./certificate { outline }
import ./main { csv_report, good, iron, lead, metals, run_csv, with_tool }
import ./review { Name, Outcome, Value, complete, outcomes }
import ./sheet { Invalid }

const rejections: List<Text> = [
  "Rejected",
  "Reject",
  "Fail",
  "Fails",
  "Failed",
  "Failure",
  "OOS",
  "TNTC",
  "Nonconforming",
  "Not conforming",
  "Noncompliant",
  "Not compliant",
  "Does not comply",
  "Does not conform",
  "Out of spec",
  "Out of specification",
  "Does not meet specification",
  "Does not meet specifications",
  "Does not conform to specification",
  "FAILED",
  "fails",
  "does not conform.",
  "Non-conforming",
]

test "a word of failure or of no test counts in any column, and never softens a failure" {
  (word, is_failure) =
    each((each(rejections)[..], true), (each("Not tested", "not determined", "Pending"), false))

  (name, value) = (each(Name.ash, Name.fat), each(Value.good, Value.bad, Value.blank))
  layout = each(
    "Test,Result,{each("Status", "LOD")}\n{name.text},{value.text},{word}",
    "Remark,Test,Result\n{word},{name.text},{value.text}",
  )

  expected: Outcome = match value {
    :bad => :failing
    :blank if not is_failure and not name.is_required => :passing
    else => :held
  }

  expect outcomes("Lot,A\n{complete}\n{layout}") == [expected]
}

test "a word of failure anywhere on a line with no known test stops just the lot that it's under" {
  (word, is_failure) = each(
    (each(rejections)[..], true),
    (each("Approved", "Not tested", "Pending", "No test failed", "Key: F: fail"), false),
  )

  cell = "{each("", "Verdict: ", "Verdict :")}{word}"
  line = each("@", "@,1", "Tin,@", ",,@", "Tin,1,%,x,@", "Lot status,@").replace("@", cell)
  expected: Outcome = if is_failure { :held } else { :passing }
  expect outcomes("Lot,A\n{complete}\n{line}\nLot,B\n{complete}\nLot,C\nAsh,0.6 %\n{line}")
    == [expected, :passing, :failing]

  early = "{line}\nLot,A\n{complete}"
  if is_failure {
    expect outcomes(early) fails Invalid { line: some(1), .. }
  } else {
    expect outcomes(early) == [:passing]
  }
}

table Filler    | text: Str {
  hyphen        | "-"
  unbroken      | "\u{2011}"
  space         | " "
  star          | "*"
  dagger        | "†"
  double_dagger | "‡"
}

test "no hyphen, space or mark hides a rejection, wherever one counts" (
  fillers: List<(u8, Filler)>,
  is_closed_up: Bool,
) {
  wording = each(rejections)
  var letters =
    wording.replace(" ", if is_closed_up { "" } else { " " }).char_list().map(it => "{it}")
  for (place, filler) in fillers {
    letters.insert(Int(place) % (letters.size + 1), "{filler.text}")
  }

  word = letters.join("")

  for line in ["@", "Conclusion,@", "Verdict: @", "Ash,0.2 %,%,@", "Fat,,%,@"] {
    text = "Lot,A\nTest,Result,Unit,Status\n{complete}\n{line}"
    expect outcomes(text.replace("@", word)) == [:held]
    expect outcomes(text.replace("@", "{word} if the seal is broken")) == [:passing]
  }

  expect outcomes("Status,{word}\nLot,A\n{complete}") fails Invalid { line: some(1), .. }
  expect outcomes("Lot,A,{word}\n{complete}") fails Invalid { line: some(1), .. }
}

test "a header that reports a failure is refused, but headings may have such a word" {
  word = each("Rejected", "FAIL", "OOS", "Does not comply.")
  header = each("Lot,B,@", "Batch: @", "Lot,@", "Lot No.: B,drum 1,Status: @")
  expect outline("Lot,A\npH,5\n{header.replace("@", word)}")
    == "3: the supplier reports a failure in a lot header"
  expect outline("Lot,A,Approved\nTest,Result,{word}\npH,5") == "A | Approved: pH=5"
}

test "a line that the supplier marks as failed or untested doesn't pass" with scenarios {
  line = each("Lead,1 ppm,FAIL", "Salmonella,,Fail", "Lead,< 1 ppm,Not tested")
  with_tool(() => {
    ran = run_command("-s spec -", input: "{good}Test,Result,Status\n{line}")
    expect ran.exit_code == 3
    expect ran.stdout.contains("another cell says")
  })
}

test "a lot that its supplier rejects is held, and a failing one still fails" with scenarios {
  input = """
    Lot,A
    Iron,5,ppm
    Zinc,5,ppm
    Result,Rejected
    Lot,B
    Iron,5,ppm
    Zinc,5,ppm
    Result,Approved
    No test failed
    Lot,C
    Iron,50,ppm
    Zinc,5,ppm
    Conclusion: Does not comply
    """
  expected = """
    stdin,A,HOLD,2,Iron,5 ppm,NMT 10 ppm,pass,
    stdin,A,HOLD,3,Zinc,5 ppm,NMT 10 ppm,pass,
    stdin,A,HOLD,,Lead,,NMT 1 ppm,missing,not required
    stdin,A,HOLD,4,Result,Rejected,,cannot judge,the supplier reports a failure
    stdin,B,PASS,6,Iron,5 ppm,NMT 10 ppm,pass,
    stdin,B,PASS,7,Zinc,5 ppm,NMT 10 ppm,pass,
    stdin,B,PASS,,Lead,,NMT 1 ppm,missing,not required
    stdin,B,PASS,8,Result,Approved,,,not in the specification
    stdin,B,PASS,9,No test failed,,,,not in the specification
    stdin,C,FAIL,11,Iron,50 ppm,NMT 10 ppm,FAIL,
    stdin,C,FAIL,12,Zinc,5 ppm,NMT 10 ppm,pass,
    stdin,C,FAIL,,Lead,,NMT 1 ppm,missing,not required
    stdin,C,FAIL,13,Conclusion: Does not comply,,,cannot judge,the supplier reports a failure
    """
  expect run_csv(metals, input) == csv_report(1, expected)
}

test "a lot is held however its supplier words the rejection" with scenarios {
  input = """
    Lot,A
    Test,Result,Status
    Lead,0.1 ppm,OK
    Conclusion,Nonconforming
    Conclusion,Non-compliant
    Conclusion,Not compliant
    Conclusion,Not conforming
    Conclusion,Out of spec
    Conclusion,Out-of-specification
    Conclusion,Reject
    Conclusion,Failure
    Conclusion,FAIL*
    Conclusion,Does not meet specification
    Conclusion,Does not conform to specification
    Lot,B
    Lead,0.1 ppm,non compliant
    Lot,C
    Lead,0.1 ppm,Compliant
    Reject if the seal is broken
    Conclusion,Conforming
    """
  expected = """
    stdin,A,HOLD,3,Lead,0.1 ppm,NMT 0.5 ppm,pass,
    stdin,A,HOLD,4,Conclusion,Nonconforming,,cannot judge,the supplier reports a failure
    stdin,A,HOLD,5,Conclusion,Non-compliant,,cannot judge,the supplier reports a failure
    stdin,A,HOLD,6,Conclusion,Not compliant,,cannot judge,the supplier reports a failure
    stdin,A,HOLD,7,Conclusion,Not conforming,,cannot judge,the supplier reports a failure
    stdin,A,HOLD,8,Conclusion,Out of spec,,cannot judge,the supplier reports a failure
    stdin,A,HOLD,9,Conclusion,Out-of-specification,,cannot judge,the supplier reports a failure
    stdin,A,HOLD,10,Conclusion,Reject,,cannot judge,the supplier reports a failure
    stdin,A,HOLD,11,Conclusion,Failure,,cannot judge,the supplier reports a failure
    stdin,A,HOLD,12,Conclusion,FAIL*,,cannot judge,the supplier reports a failure
    stdin,A,HOLD,13,Conclusion,Does not meet specification,,cannot judge,the supplier reports a failure
    stdin,A,HOLD,14,Conclusion,Does not conform to specification,,cannot judge,the supplier reports a failure
    stdin,B,HOLD,16,Lead,0.1 ppm,NMT 0.5 ppm,cannot judge,another cell says that it failed
    stdin,C,PASS,18,Lead,0.1 ppm,NMT 0.5 ppm,pass,
    stdin,C,PASS,19,Reject if the seal is broken,,,,not in the specification
    stdin,C,PASS,20,Conclusion,Conforming,,,not in the specification
    """
  expect run_csv(lead, input) == csv_report(3, expected)
}

test "a failure that's reported before any lot refuses the certificate" with scenarios {
  input = """
    Status,Rejected
    Lot,A
    Iron,5,ppm
    Zinc,5,ppm
    """
  expect run_csv(metals, input)
    == csv_report(2, "", ["stdin:1: the supplier reports a failure before any lot header"])
}

test "a failure that's reported as a lot header refuses the certificate" with scenarios {
  expect run_csv(iron, "Lot,A\nIron,5,ppm\nBatch: Rejected\n")
    == csv_report(2, "", ["stdin:3: the supplier reports a failure in a lot header"])
}

test "not tested isn't a blank result, and FAIL* is held where FAIL fails" with scenarios {
  limits = """
    test,limit,rounding,required
    pH,4.0 to 7.0,half up,yes
    Lead,NMT 0.5 ppm,none,no
    """
  input = """
    Test,Result,Method
    Lot,A
    pH,5.6
    Lead,Not tested,233
    Lot,B
    pH,5.6
    Lead,-,233
    Lot,C
    pH,5.6
    Lead,,Fail
    Lot,D
    pH,FAIL*
    Lot,E
    pH,FAIL
    """
  expected = """
    stdin,A,PASS,3,pH,5.6,4.0 to 7.0,pass,
    stdin,A,PASS,4,Lead,Not tested,NMT 0.5 ppm,missing,not required
    stdin,B,HOLD,6,pH,5.6,4.0 to 7.0,pass,
    stdin,B,HOLD,7,Lead,"Lead | - | 233","NMT 0.5 ppm","cannot judge","the line has a stray cell"
    stdin,C,HOLD,9,pH,5.6,4.0 to 7.0,pass,
    stdin,C,HOLD,10,Lead,,NMT 0.5 ppm,cannot judge,another cell says that it failed
    stdin,D,HOLD,12,pH,FAIL*,4.0 to 7.0,cannot judge,can't read the result or its unit
    stdin,D,HOLD,,Lead,,NMT 0.5 ppm,missing,not required
    stdin,E,FAIL,14,pH,FAIL,4.0 to 7.0,FAIL,the supplier reports a failure
    stdin,E,FAIL,,Lead,,NMT 0.5 ppm,missing,not required
    """
  expect run_csv(limits, input) == csv_report(1, expected)
}
