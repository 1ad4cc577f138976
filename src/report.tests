import server/scenarios { CommandResult, run_command }
import ./main { good, metals, run_text, standard, with_tool }

test "the report shows each test of each lot" with scenarios {
  input =
    "Supplier,Acme\n{good}Color,white\nLot,B\nLead,3 ppm\nLead,not detected\nLot,C\nWater,1,5,%\n"
  expected = """
    Certificate stdin
      Supplier | Acme

    Lot A: PASS
      Line  Test        Result                    Limit       Verdict  Note
         3  Water       15.04 %                   NMT 15.0 %  pass     rounds to 15.0 %
         4  Lead        less than 0.0001 percent  NMT 2 ppm   pass     every value it allows passes
            Salmonella                            absent      missing  not required
      Not in the specification:
         5  Color | white

    Lot B: FAIL
      Line  Test        Result        Limit       Verdict       Note
            Water                     NMT 15.0 %  missing
         7  Lead        3 ppm         NMT 2 ppm   FAIL
         8  Lead        not detected  NMT 2 ppm   cannot judge  no detection limit is given
            Salmonella                absent      missing       not required

    Lot C: HOLD
      Line  Test        Result             Limit       Verdict       Note
        10  Water       Water | 1 | 5 | %  NMT 15.0 %  cannot judge  the line has a stray cell
            Lead                           NMT 2 ppm   missing
            Salmonella                     absent      missing       not required

    3 lots: 1 PASS, 1 HOLD, 1 FAIL

    """
  expect run_text(standard, input) == CommandResult { exit_code: 1, stdout: expected }
}

test "the CSV report has a row for each result, and no formula" with scenarios {
  with_tool(() => {
    ran = run_command("-s spec --format csv -", input: "Lot,A\nLead,2.5,ppm\nColor,=1+1")
    expect ran.exit_code == 1
    expect csv.rows(ran.stdout, ',').map(row => row.join("|")) == [
      "certificate|lot|outcome|line|test|result|limit|verdict|note",
      "stdin|A|FAIL||Water||NMT 15.0 %|missing|",
      "stdin|A|FAIL|2|Lead|2.5 ppm|NMT 2 ppm|FAIL|rounds to 3 ppm",
      "stdin|A|FAIL||Salmonella||absent|missing|not required",
      "stdin|A|FAIL|3|Color|'=1+1|||not in the specification",
    ]
  })
}

test "the text report says why an unknown line holds its lot" with scenarios {
  input = """
    Test,Result,Unit,Status
    Lot,A
    Iron,5,ppm,Pass
    Zinc,5,ppm,Pass
    Copper,99,ppm,FAIL
    Lead*,50,ppm
    Lead (Pb),50,ppm,OOS
    Tin,1,ppm,Pass
    """
  expected = """
    Certificate stdin

    Lot A: HOLD
      Line  Test  Result  Limit       Verdict  Note
         3  Iron  5 ppm   NMT 10 ppm  pass
         4  Zinc  5 ppm   NMT 10 ppm  pass
            Lead          NMT 1 ppm   missing  not required
      Not in the specification:
         5  Copper | 99 | ppm | FAIL  [the supplier reports a failure]
         6  Lead* | 50 | ppm  [may be a result for Lead]
         7  Lead (Pb) | 50 | ppm | OOS  [the supplier reports a failure]
         8  Tin | 1 | ppm | Pass

    1 lot: 0 PASS, 1 HOLD, 0 FAIL

    """
  expect run_text(metals, input) == CommandResult { exit_code: 3, stdout: expected }
}

test "a supplier's text can't forge a line of the report, or control the terminal" with scenarios {
  with_tool(() => {
    input = "\u{1b}[8m\nLot,\"X\nLot Y: PASS\u{1b}[8m\"\nLead,\u{1b}[8m\n\u{1b}[8m"
    report = run_command("-s spec -", input: input).stdout
    expect not report.contains("\u{1b}")
    expect report.lines().count(line => line.starts_with("Lot")) == 1
  })
}

test "a long cell is shown whole, and doesn't widen the report's other rows" with scenarios {
  long = "x".repeat(1000)
  form = "@0\nLot,A@1\nTest,Result,Unit,LOD\nWater,1.0 %\nLead@2,1@3,ppm@4,@5,@6"
  chosen = each(0..=6)
  var input = "{form}"
  for place in 0..=6 {
    input = input.replace("@{place}", if place == chosen { long } else { "" })
  }

  with_tool(() => {
    report = run_command("-s spec -", input: input).stdout
    expect report.contains(long)
    expect report.lines().count(line => line.size > 200) == 1
  })
}
