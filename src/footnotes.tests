import server/scenarios { CommandResult }
import ./main { csv_report, metals, rounded_lead, run_text, run_with_files }
import ./review { Value, complete, outcomes, reviews }

// Lines whose name is that of a known test, but for its footnotes.

test "a name with footnotes holds a lot just when the plain name would fail or be in doubt" {
  (name, position, test) = each(("ASH", 0, "Ash"), ("Fat", 2, "Fat"), ("total oil", 2, "Fat"))
  footnote = each("*", " †", "‡*", " (retest)", "()", " (a (b) c) (d)*", " (unclosed")
  marked = each("{name}{footnote}", "(1) {name}{footnote}", "{name.replace(" ", "* (x) ")}†")
  cells = each("{each(Value.all).text}", each("", "ND", "0.2 mL", "0.2 %,>", "0.2 %,%,pending"))

  aliases = "Total oil,Fat"
  plain = reviews("Lot,A\n{name},{cells}", aliases)[0].tests[position].verdict()
  lot = reviews("Lot,A\n{complete}\n{marked},{cells}", aliases)[0]
  expect lot.tests.map(it => it.results.size) == [1, 1, 0]
  if plain is :passing | :missing {
    expect lot.outcome == :passing
  } else {
    expect lot.outcome == :held
    expect lot.others[0].concern
      == if cells == "fails" {
        "the supplier reports a failure"
      } else {
        "may be a result for {test}"
      }
  }
}

test "the alias list clears a name only by giving it to a test outside the specification" {
  text = "Lot,A\n{complete}\nFat (in liner),0.6 %"
  expect outcomes(text, "FAT  (in liner),Liner fat") == [:passing]
  expect outcomes("{text},OOS", "Fat (in liner),Liner fat") == [:held]
  expect outcomes(text, "Fat (in liner),Liner fat\nFat (in liner),Fat") == [:failing]
  aliases = each(
    "{each("Fat", "Fat (in cap)")},Liner fat",
    "Oil,Fat\nFat (in liner),Oil",
    "Fat (in liner),Oil\nOil,Fat",
  )

  expect outcomes(text, aliases) == [:held]
}

fn concern(line: Str, aliases: Str = "") -> Text? {
  limits = """
    test,limit,rounding
    Lead (Pb),NMT 1 ppm,none
    Tin,NLT 5 ppm,none
    Tin (free),NMT 10 ppm,none
    """
  reviews("Lot,A\n{line}", aliases, limits)[0].others[0].concern
}

test "a mark doesn't hide a test whose own name has brackets" {
  name = each("Lead (Pb)*", "†lead (pb)", "Lead* (Pb) ‡", "Lead (Pb*)", "Pb (total)*")
  aliases = "Pb (total),Lead (Pb)"
  expect concern("{name},50 ppm", aliases) == "may be a result for Lead (Pb)"
  expect concern("{name},1 ppm", aliases) is none
  expect concern("{name},50 ppm", "{aliases}\n{name},Liner lead") is none
  expect concern("{each("Lead*", "Lead (total)*")},50 ppm") is none
}

test "a footnoted name that may be either of two tests is weighed as both" {
  expect concern("Tin (free)*,7 ppm") is none
  expect concern("Tin (free)*,2 ppm") == "may be a result for Tin"
  expect concern("Tin (free)*,{each("50 ppm", "ND")}") == "may be a result for Tin (free)"
}

test "a footnote doesn't hide a failure, or supply a result" with scenarios {
  input = """
    Lot,A
    Iron,5,ppm
    Zinc,5,ppm
    fe (retest),50,ppm
    Lot,B
    Iron,5,ppm
    Zinc,5,ppm
    Lead (Pb),0.2,ppm
    Lead*,not tested
    Zinc (in liner),50,ppm
    Lot,C
    Iron*,5,ppm
    Zinc,5,ppm
    Lot,D
    Iron,5,ppm
    Zinc,5,ppm
    Lead †,ND
    """
  expected = """
    stdin,A,HOLD,2,Iron,5 ppm,NMT 10 ppm,pass,
    stdin,A,HOLD,3,Zinc,5 ppm,NMT 10 ppm,pass,
    stdin,A,HOLD,,Lead,,NMT 1 ppm,missing,not required
    stdin,A,HOLD,4,fe (retest),50 ppm,,cannot judge,may be a result for Iron
    stdin,B,PASS,6,Iron,5 ppm,NMT 10 ppm,pass,
    stdin,B,PASS,7,Zinc,5 ppm,NMT 10 ppm,pass,
    stdin,B,PASS,,Lead,,NMT 1 ppm,missing,not required
    stdin,B,PASS,8,Lead (Pb),0.2 ppm,,,not in the specification
    stdin,B,PASS,9,Lead*,not tested,,,not in the specification
    stdin,B,PASS,10,Zinc (in liner),50 ppm,,,not in the specification
    stdin,C,HOLD,,Iron,,NMT 10 ppm,missing,
    stdin,C,HOLD,13,Zinc,5 ppm,NMT 10 ppm,pass,
    stdin,C,HOLD,,Lead,,NMT 1 ppm,missing,not required
    stdin,C,HOLD,12,Iron*,5 ppm,,,not in the specification
    stdin,D,HOLD,15,Iron,5 ppm,NMT 10 ppm,pass,
    stdin,D,HOLD,16,Zinc,5 ppm,NMT 10 ppm,pass,
    stdin,D,HOLD,,Lead,,NMT 1 ppm,missing,not required
    stdin,D,HOLD,17,Lead †,ND,,cannot judge,may be a result for Lead
    """
  files = [("aliases", "alias,test\nFe,Iron\nZinc (in liner),Liner zinc\n")]
  expect run_with_files(metals, "-a aliases --format csv -", files, input)
    == csv_report(3, expected)
}

test "a footnoted <LOQ holds its lot only if it wouldn't pass" with scenarios {
  input = """
    Lot,A
    Lead,0.1 ppm
    Lead*,<LOQ (0.2 ppm)
    Lot,B
    Lead,0.1 ppm
    Lead*,<LOQ (2 ppm)
    """
  expected = """
    Certificate stdin

    Lot A: PASS
      Line  Test  Result   Limit        Verdict  Note
         2  Lead  0.1 ppm  NMT 0.5 ppm  pass
      Not in the specification:
         3  Lead* | <LOQ (0.2 ppm)

    Lot B: HOLD
      Line  Test  Result   Limit        Verdict  Note
         5  Lead  0.1 ppm  NMT 0.5 ppm  pass
      Not in the specification:
         6  Lead* | <LOQ (2 ppm)  [may be a result for Lead]

    2 lots: 1 PASS, 1 HOLD, 0 FAIL

    """
  expect run_text(rounded_lead, input) == CommandResult { exit_code: 3, stdout: expected }
}
