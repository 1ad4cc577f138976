import server/scenarios
import ./certificate { read_text }
import ./main { csv_report, run_csv }

// Which cells give the supplier's own limit.

fn their_limit(layout: Str) -> Text {
  read_text("Lot: A\n{layout}").lots[0].lines[0].supplier_limit
}

test "the supplier's limit is under any heading for one, but never under Typical" {
  heading = each(
    "{each("Limit", "SPECIFICATION", "Spec", "Specification limit", "Requirement")}{each("", "s")}",
    each("Spec.", "Acceptance criteria", "Acceptance criterion"),
  )

  expect their_limit("Test,Typical,{heading},Result\nLead,< 1,NMT 5,Pass") == "NMT 5"
  expect their_limit("Test,Result,{each("Typical", "Typical values", "LOD")}\nLead,Pass,< 1") == ""
  expect their_limit("Test,Result,{heading}\nTest,Result,Note\nLead,Pass,NMT 5") == ""
}

test "Min and Max make a bound or a range, and a blank or a dash is no edge" {
  (min, max) = each(("Min", "Max"), ("MIN.", "max."), ("Minimum", "Maximum"))
  (headed, blank) = ("Test,Result,{max},{min}\npH,Pass", each("", "-", "–"))
  expect their_limit("{headed},7.0,4.0") == "4.0 to 7.0"
  expect their_limit("{headed},{blank},4.0") == "NLT 4.0"
  expect their_limit("{headed},7.0,{blank}") == "NMT 7.0"
  expect their_limit("{headed},{blank},{blank}") == ""
  expect their_limit("Test,Result,{min}\npH,Pass,4.0") == "NLT 4.0"
  expect their_limit("Test,Result,{max}\npH,Pass,7.0") == "NMT 7.0"
}

test "headings that offer two limits give none" {
  (first, second) = (each("Limit", "Spec", "Min", "Max"), each("Limit", "Minimum", "Maximum"))
  is_one_limit = "{first} {second}" is "Min Maximum" | "Max Minimum"
  expect their_limit("Test,Result,{first},{second}\npH,Pass,5.0,5.0")
    == if is_one_limit { "5.0 to 5.0" } else { "" }
  expect their_limit("Test,Result,Min,Max,{second}\npH,Pass,4.0,7.0") == ""
}

test "a limit that a comma splits is never read as its first part" (first: u8, rest: u16) {
  number = "{first},{rest.zero_pad(each(1, 3))}"
  (headings, cells) = each(
    ("Limit", "{each("NMT ", "max. ", "0 - ")}{number}"),
    (each("Min", "Max"), number),
    (each("Min,Max", "Max,Min"), "5,{number}"),
  )

  expect their_limit("Test,Result,{headings}{each("", ",Remarks", ",Unit")}\nLead,Pass,{cells}")
    == ""
}

test "digits after a limit are harmless if they have their own column, or can't be its rest" {
  expect their_limit("Test,Limit,Result\nLead,NMT 1,500") == "NMT 1"
  expect their_limit("Test,Min,Max,Result\nLead,1,500,200") == "1 to 500"
  expect their_limit("Test,Result,Max,{each("Typical", "LOD")}\nLead,Pass,10,2") == "NMT 10"
  limit = each("NMT 1.0", "NMT 1 ppm", "1 max")
  expect their_limit("Test,Result,Limit,Method\nLead,Pass,{limit},500") == limit
  expect their_limit("Test;Result;Limit;Method\nLead;Pass;NMT 1;500") == "NMT 1"
}

test "the supplier's limit may be under Min and Max, but not Typical or two headings"
    with scenarios {
  limits = """
    test,limit,rounding
    Iron,NMT 10 ppm,half up
    pH,4.0 to 7.0,half up
    """
  input = """
    Test,Min,Max,Typical,Result,Unit
    Lot,A
    Iron,-,10,2,Pass,ppm
    pH,4.0,7.0,5.5,Pass,
    Lot,B
    Iron,,,2,Pass,ppm
    pH,4.5,,5.5,Pass,
    Lot,C
    Test,Typical,Result
    Iron,NMT 5 ppm,Pass
    Test,Specification,Limit,Result
    pH,5.0 - 6.0,5.0 - 6.0,Pass
    """
  expected = """
    stdin,A,PASS,3,Iron,Pass [NMT 10 ppm],NMT 10 ppm,pass,every value it allows passes
    stdin,A,PASS,4,pH,Pass [4.0 to 7.0],4.0 to 7.0,pass,every value it allows passes
    stdin,B,HOLD,6,Iron,Pass ppm,NMT 10 ppm,cannot judge,the limit needs a number
    stdin,B,HOLD,7,pH,Pass [NLT 4.5],4.0 to 7.0,cannot judge,allows both passing and failing values
    stdin,C,HOLD,10,Iron,Pass,NMT 10 ppm,cannot judge,the limit needs a number
    stdin,C,HOLD,12,pH,Pass,4.0 to 7.0,cannot judge,the limit needs a number
    """
  expect run_csv(limits, input, "--supplier-limits") == csv_report(3, expected)
}
