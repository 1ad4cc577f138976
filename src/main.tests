// These tests run the real main on a simulated machine. So do those in other files that are marked
// `with scenarios`, through the helpers here.
import decimal
import server/scenarios { CommandResult, run_command, start_command, write_file }

pub const standard = """
  test,limit,rounding,required
  Water,NMT 15.0 %,half up,
  Lead,NMT 2 ppm,half up,
  Salmonella,absent,,no
  """

pub const metals = """
  test,limit,rounding,required
  Iron,NMT 10 ppm,half up,yes
  Zinc,NMT 10 ppm,half up,yes
  Lead,NMT 1 ppm,half up,no
  """

pub const iron = "test,limit,rounding\nIron,NMT 10 ppm,half up\n"
pub const lead = "test,limit,rounding\nLead,NMT 0.5 ppm,none\n"
pub const rounded_lead = "test,limit,rounding\nLead,NMT 0.5 ppm,half up\n"

pub const good = "Lot,A\nWater,15.04,%\nLead,less than 0.0001 percent\n"

pub fn with_tool(scene: fn()) {
  files = [
    ("spec", standard),
    ("aliases", "alias,test\nMoisture,Water\nPb,Lead\n"),
    ("good", good),
    ("bad", "Lot,B\nWater,15.05 %\n"),
    ("short", "Lot,C\nLead,1 ppm\n"),
  ]
  scenarios.run(main, autostart: false, files: files.map(x => (x.0, x.1.bytes)), scene)
}

// Runs the command with `limits` as its specification, on a machine that also has these files.
pub fn run_with_files(
  limits: Str,
  arguments: Str,
  files: [(Str, Str)],
  input: Str = "",
) -> CommandResult {
  var ran: CommandResult? = none
  with_tool(() => {
    write_file("spec", limits)
    for (name, text) in files { write_file(name, text) }
    ran = run_command("--spec spec {arguments}", input: input)
  })

  ran else panic("the command ran")
}

// Judges one certificate, which is given on standard input.
pub fn run_text(limits: Str, input: Str, options: Str = "") -> CommandResult {
  run_with_files(limits, "{options} -", [], input)
}

pub fn run_csv(limits: Str, input: Str, options: Str = "") -> CommandResult {
  run_text(limits, input, "{options} --format csv")
}

// How a run ends if its CSV report has these rows, and it refuses certificates for these reasons.
pub fn csv_report(exit_code: Int, rows: Str, refusals: [Str] = []) -> CommandResult {
  heading = "certificate,lot,outcome,line,test,result,limit,verdict,note"
  CommandResult {
    exit_code,
    stdout: if rows.is_empty() { "{heading}\n" } else { "{heading}\n{rows}\n" },
    stderr: refusals.map(refusal => "certcheck: {refusal}\n").join(""),
  }
}

test "the exit code is that of the worst lot" with scenarios {
  with_tool(() => {
    expect run_command("--spec spec good").exit_code == 0
    expect run_command("--spec spec good short").exit_code == 3
    expect run_command("--spec spec bad short good").exit_code == 1
  })
}

test "a supplier's names count only if they're in the alias list" with scenarios {
  input = "Lot,A\nMoisture,12.0 %\nPb,1 ppm"
  with_tool(() => {
    expect run_command("-s spec -a aliases -", input: input).exit_code == 0
    expect run_command("-s spec -", input: input).exit_code == 3
    expect run_command("-s spec -a spec good") == CommandResult {
      exit_code: 2,
      stderr: "certcheck: spec:1: there's no column called \"alias\"\n",
    }
  })
}

test "an invisible character in a test's name doesn't hide its failure" with scenarios {
  with_tool(() => {
    expect run_command("-s spec -", input: "{good}Lead\u{200b},50 ppm").exit_code == 1
  })
}

test "each test is rounded in its own way, and to its own places" with scenarios {
  limits = """
    test,limit,rounding,places
    Ash,NMT 0.4 %,half even,
    Water,NMT 15.0 %,half up,
    Assay,NLT 98.0 %,floor,
    Iron,NMT 10 ppm,half up,1
    """
  input = """
    Lot,A
    Ash,0.45 %
    Water,15.049 %
    Assay,98.09 %
    Iron,10.04 ppm
    Lot,B
    Ash,0.451 %
    Water,15 %
    Assay,97.99 %
    Iron,10.05 ppm
    """
  expected = """
    stdin,A,PASS,2,Ash,0.45 %,NMT 0.4 %,pass,rounds to 0.4 %
    stdin,A,PASS,3,Water,15.049 %,NMT 15.0 %,pass,rounds to 15.0 %
    stdin,A,PASS,4,Assay,98.09 %,NLT 98.0 %,pass,rounds to 98.0 %
    stdin,A,PASS,5,Iron,10.04 ppm,NMT 10 ppm,pass,rounds to 10.0 ppm
    stdin,B,FAIL,7,Ash,0.451 %,NMT 0.4 %,FAIL,rounds to 0.5 %
    stdin,B,FAIL,8,Water,15 %,NMT 15.0 %,cannot judge,"as rounded by the supplier, allows 14.5 to 15.5 %"
    stdin,B,FAIL,9,Assay,97.99 %,NLT 98.0 %,FAIL,rounds to 97.9 %
    stdin,B,FAIL,10,Iron,10.05 ppm,NMT 10 ppm,FAIL,rounds to 10.1 ppm
    """
  expect run_csv(limits, input) == csv_report(1, expected)
}

test "an absence and a count need units that convert" with scenarios {
  limits = """
    test,limit,rounding
    Salmonella,absent in 10 g,
    TAMC,NMT 1000 CFU/g,none
    """
  input = """
    Lot,A
    Salmonella,Negative/0.01 kg
    TAMC,1.2 x 10^2 CFU/g
    Lot,B
    Salmonella,Absent in 25 mL
    TAMC,100 CFU/mL
    Lot,C
    Salmonella,3 CFU/g
    TAMC,-5 CFU/g
    """
  expected = """
    stdin,A,PASS,2,Salmonella,Negative/0.01 kg,absent in 10 g,pass,
    stdin,A,PASS,3,TAMC,1.2 x 10^2 CFU/g,NMT 1000 CFU/g,pass,"as rounded by the supplier, allows 115 to 125 CFU/g"
    stdin,B,HOLD,5,Salmonella,Absent in 25 mL,absent in 10 g,cannot judge,doesn't show that 10 g was tested
    stdin,B,HOLD,6,TAMC,100 CFU/mL,NMT 1000 CFU/g,cannot judge,can't convert CFU/mL to CFU/g
    stdin,C,FAIL,8,Salmonella,3 CFU/g,absent in 10 g,FAIL,some was found
    stdin,C,FAIL,9,TAMC,"'-5 CFU/g","NMT 1000 CFU/g","cannot judge","not a possible value"
    """
  expect run_csv(limits, input) == csv_report(1, expected)
}

test "a specification with a misspelled column is refused" with scenarios {
  limits = """
    test,limit,rounding,requierd
    Lead,NMT 0.5 ppm,none,no
    """
  expect run_text(limits, "Lot,A\nLead,0.1 ppm\n")
    == CommandResult { exit_code: 2, stderr: "certcheck: spec:1: unknown column \"requierd\"\n" }
}

test "a decimal comma is read only if it's declared, and then a point isn't" with scenarios {
  input = "Lot;A\nWater;12,5;%\nLead;< 0,5;mg/kg"
  with_tool(() => {
    expect run_command("-s spec --decimal-comma -", input: input).exit_code == 0
    expect run_command("-s spec -", input: input).exit_code == 3
    expect run_command("-s spec --decimal-comma good").exit_code == 3
  })
}

test "another certificate doesn't fill in a lot's missing tests" with scenarios {
  with_tool(() => {
    expect run_command("-s spec short -", input: "Lot,C\nWater,10.0 %").stdout
      .ends_with("2 lots: 0 PASS, 2 HOLD, 0 FAIL\n")
  })
}

test "a certificate that can't be read is reported, and the others are judged" with scenarios {
  with_tool(() => {
    ran = run_command("-s spec absent - good", input: "Water,1 %")
    expect ran.exit_code == 2
    expect ran.stderr
      == "certcheck: absent: no such file or folder\ncertcheck: stdin:1: this result comes before any lot header\n"
    expect ran.stdout.ends_with("1 lot: 1 PASS, 0 HOLD, 0 FAIL; 2 certificates couldn't be read\n")
  })
}

test "nothing is judged without a valid specification and a certificate" with scenarios {
  with_tool(() => {
    expect run_command("-s good good") == CommandResult {
      exit_code: 2,
      stderr: "certcheck: good:1: there's no column called \"test\"\n",
    }

    expect run_command("good").exit_code == 2
    expect run_command("-s spec").exit_code == 2
  })
}

test "a report that can't be written isn't a pass" with scenarios {
  with_tool(() => {
    process = start_command("-s spec good")
    process.close_output()
    expect process.wait_for_exit(1m) == 2
  })
}

// The model below works on plain integers, in tenths of a ppb, and shares no code with the program.
table ModelUnit | text: Str | zeros: Int {
  percent       | "%"       | 8
  mg_per_g      | "mg/g"    | 7
  ppm           | "ppm"     | 4
}

table ModelSign | text: Str {
  exactly       | ""
  below         | "less than "
  at_most       | "<= "
  above         | "> "
  at_least      | "NLT "
}

type ModelDigits = Int where 1 <= it <= 120
type ModelPlaces = Int where 0 <= it <= 2
data ModelAmount { sign: ModelSign, digits: ModelDigits, places: ModelPlaces, unit: ModelUnit }

fn ModelAmount.text(self) -> Text { "{@sign.text}{decimal.text(@digits, @places)} {@unit.text}" }
fn ModelAmount.last_digit(self) -> Int { 10.pow(@unit.zeros - @places) }
fn ModelAmount.value(self) -> Int { @digits * @last_digit() }

fn ModelAmount.has(self, value: Int) -> Bool {
  match @sign {
    :exactly => value == @value()
    :below => value < @value()
    :at_most => value <= @value()
    :above => value > @value()
    :at_least => value >= @value()
  }
}

// A limit with one side passes all of an interval if it passes both ends, and fails it likewise.
fn model_exit_code(limit: ModelAmount, rounding: Round?, found: ModelAmount) -> Int {
  (value, half, step, huge) = (found.value(), found.last_digit() / 2, limit.last_digit(), 1 << 50)
  ends = match found.sign {
    :exactly => if found.last_digit() > step {
      [value - half, value + half]
    } else {
      [value, value]
    }
    :below => [0, value - 1]
    :at_most => [0, value]
    :above => [value + 1, huge]
    :at_least => [value, huge]
  }

  passing = ends.count(end => {
    mode = rounding else return limit.has(end)
    limit.has(step * (end.mul_div(1, step, mode) else panic("it fits")))
  })

  [1, 3, 0][passing]
}

test "a verdict matches a simple model" (
  limit: ModelAmount,
  rounding: Round?,
  found: ModelAmount,
  is_close: Bool,
) with scenarios {
  // Unrelated amounts are seldom near enough for rounding to matter.
  result = if is_close and limit.digits <= 11 and limit.places < 2 {
    ModelAmount {
      ..limit,
      sign: found.sign,
      digits: limit.digits * 10 + found.digits % 19 - 9,
      places: limit.places + 1,
    }
  } else {
    found
  }

  rounding_text = rounding.map(mode => mode.text()) else "none"
  expected = if limit.sign is :exactly { 2 } else { model_exit_code(limit, rounding, result) }
  with_tool(() => {
    write_file("model", "test,limit,rounding\nAsh,{limit.text()},{rounding_text}")
    expect run_command("-s model -", input: "Lot,A\nAsh,{result.text()}").exit_code == expected
  })
}

// Changes one byte of a valid file, or truncates the file there.
fn damaged(text: Str, position: u16, new_byte: u8?) -> List<u8> {
  var bytes = copy text.bytes
  index = Int(position) % bytes.size
  if new_byte is some(byte) { bytes[index] = byte } else { bytes.truncate(index) }
  bytes
}

test "damage to a certificate doesn't crash, or pass a lot that lacks a test" (
  position: u16,
  new_byte: u8?,
) with scenarios {
  input = "Lot: A\nTest,Result,Unit,LOD\nWater,\"1.2 x 10^1\",%\nSalmonella,absent in 25 g\nWater,1-2 µg/g\nTin,ND,ppm,0.1"
  with_tool(() => {
    expect run_command("-s spec -", input: damaged(input, position, new_byte)).exit_code is 1 | 2
      | 3
  })
}

test "damage to a specification doesn't crash" (position: u16, new_byte: u8?) with scenarios {
  with_tool(() => {
    write_file("damaged", damaged(standard, position, new_byte))
    expect run_command("-s damaged good").exit_code <= 3
  })
}
