// These tests run the real main on a simulated machine.
import server/scenarios { CommandResult, run_command, start_command }

const standard = """
  test,limit,rounding,required
  Water,NMT 15.0 %,half up,
  Lead,NMT 2 ppm,half up,
  Salmonella,absent,,no
  """

const good = "Lot,A\nWater,15.04,%\nLead,less than 0.0001 percent\n"

fn with_tool(scene: fn()) {
  files = [
    ("spec", standard),
    ("aliases", "alias,test\nMoisture,Water\nPb,Lead\n"),
    ("good", good),
    ("bad", "Lot,B\nWater,15.05 %\n"),
    ("short", "Lot,C\nLead,1 ppm\n"),
  ]
  scenarios.run(main, autostart: false, files: files.map(x => (x.0, x.1.bytes)), scene)
}

test "the report shows each test of each lot" with scenarios {
  input =
    "Supplier,Acme\n{good}Color,white\nLot,B\nLead,3 ppm\nLead,not detected\nLot,C\nWater,1,5,%\n"
  expected = """
    Certificate -
      Supplier | Acme

    Lot A: PASS
      Line  Test        Result                    Limit       Verdict  Note
         3  Water       15.04 %                   NMT 15.0 %  pass     rounds to 15.0 %
         4  Lead        less than 0.0001 percent  NMT 2 ppm   pass     every value it allows passes
            Salmonella                            absent      missing  not required
      Not in the specification:
         5  Color | white

    Lot B: FAIL
      Line  Test        Result        Limit       Verdict       Note
            Water                     NMT 15.0 %  missing
         7  Lead        3 ppm         NMT 2 ppm   FAIL
         8  Lead        not detected  NMT 2 ppm   cannot judge  no detection limit is given
            Salmonella                absent      missing       not required

    Lot C: HOLD
      Line  Test        Result             Limit       Verdict       Note
        10  Water       Water | 1 | 5 | %  NMT 15.0 %  cannot judge  the line has a stray cell
            Lead                           NMT 2 ppm   missing
            Salmonella                     absent      missing       not required

    3 lots: 1 PASS, 1 HOLD, 1 FAIL

    """
  with_tool(() => {
    expect run_command("-s spec -", input: input)
      == CommandResult { exit_code: 1, stdout: expected }
  })
}

test "the exit code is that of the worst lot" with scenarios {
  with_tool(() => {
    expect run_command("--spec spec good").exit_code == 0
    expect run_command("--spec spec good short").exit_code == 3
    expect run_command("--spec spec bad short good").exit_code == 1
  })
}

test "a supplier's names count only if they're in the alias list" with scenarios {
  input = "Lot,A\nMoisture,12.0 %\nPb,1 ppm"
  with_tool(() => {
    expect run_command("-s spec -a aliases -", input: input).exit_code == 0
    expect run_command("-s spec -", input: input).exit_code == 3
    expect run_command("-s spec -a spec good") == CommandResult {
      exit_code: 2,
      stderr: "certcheck: spec:1: there's no column called \"alias\"\n",
    }
  })
}

test "another certificate doesn't fill in a lot's missing tests" with scenarios {
  with_tool(() => {
    expect run_command("-s spec short -", input: "Lot,C\nWater,10.0 %").stdout
      .ends_with("2 lots: 0 PASS, 2 HOLD, 0 FAIL\n")
  })
}

test "a certificate that can't be read is reported, and the others are judged" with scenarios {
  with_tool(() => {
    ran = run_command("-s spec absent - good", input: "Water,1 %")
    expect ran.exit_code == 2
    expect ran.stderr
      == "certcheck: absent: no such file or folder\ncertcheck: -:1: this result comes before any lot header\n"
    expect ran.stdout.ends_with("1 lot: 1 PASS, 0 HOLD, 0 FAIL; 2 certificates couldn't be read\n")
  })
}

test "nothing is judged without a valid specification and a certificate" with scenarios {
  with_tool(() => {
    expect run_command("-s good good") == CommandResult {
      exit_code: 2,
      stderr: "certcheck: good:1: there's no column called \"test\"\n",
    }

    expect run_command("good").exit_code == 2
    expect run_command("-s spec").exit_code == 2
  })
}

test "a supplier's text can't forge a line of the report, or control the terminal" with scenarios {
  with_tool(() => {
    input = "\u{1b}[8m\nLot,\"X\nLot Y: PASS\u{1b}[8m\"\nLead,\u{1b}[8m\n\u{1b}[8m"
    report = run_command("-s spec -", input: input).stdout
    expect not report.contains("\u{1b}")
    expect report.lines().count(line => line.starts_with("Lot")) == 1
  })
}

test "a report that can't be written isn't a pass" with scenarios {
  with_tool(() => {
    process = start_command("-s spec good")
    process.close_output()
    expect process.wait_for_exit(1m) == 2
  })
}
