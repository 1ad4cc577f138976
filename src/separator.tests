import server/scenarios { CommandResult, run_command }
import ./certificate { outline }
import ./main { run_with_files, with_tool }

test "an address or a decimal comma doesn't hide the separator" {
  expect outline("Acme, Inc\nDock Road, Hull\nKent, UK\nTel, 1\nLot|A\npH|5") == "A: pH=5"
  expect outline("Lot: A\npH;5,5\nLead;< 1,0;ppm") == "A: pH=5,5, Lead=< 1,0 ppm"
  expect outline("Lot;A\nLead, soluble;1\n\"pH\";5") == "A: Lead, soluble=1, pH=5"
}

test "a declared delimiter replaces the guess" with scenarios {
  input = "Lead, tested by us\nLead, tested again\nLead, ditto\nLot|A\nWater|12.5 %\nLead|1 ppm"
  with_tool(() => {
    expect run_command("-s spec -", input: input).exit_code == 2
    expect run_command("-s spec --delimiter bar -", input: input).exit_code == 0
  })
}

test "each certificate has its own separator and its own lots" with scenarios {
  limits = """
    test,limit,rounding
    pH,4.0 to 7.0,half up
    Lead,NMT 0.5 ppm,none
    """
  first =
    "Acme, Inc\nProduct\tTalc\nLot No.: A1\npH\t5.6\nPage 2\nLot No.: A1\nLead\t0.1\tppm\t\t\n"
  second = "Lot|A1\nLead|0.1 ppm\n"
  expected = """
    Certificate a.txt
      Acme, Inc
      Product | Talc

    Lot A1: PASS
      Line  Test  Result   Limit        Verdict  Note
         4  pH    5.6      4.0 to 7.0   pass
         7  Lead  0.1 ppm  NMT 0.5 ppm  pass
      Not in the specification:
         5  Page 2

    Certificate b.txt

    Lot A1: HOLD
      Line  Test  Result   Limit        Verdict  Note
            pH             4.0 to 7.0   missing
         2  Lead  0.1 ppm  NMT 0.5 ppm  pass

    2 lots: 1 PASS, 1 HOLD, 0 FAIL

    """
  expect run_with_files(limits, "a.txt b.txt", [("a.txt", first), ("b.txt", second)])
    == CommandResult { exit_code: 3, stdout: expected }
}
