// certcheck --spec FILE [--aliases FILE] [options] CERTIFICATE...
//
// This is the only module that reads files or prints.
import cli
import csv
import io
import system
import ./certificate
import ./report
import ./review { Outcome, Settings }
import ./sheet { Invalid }
import ./specification { Specification }

type Certificates = List<cli.FileOrDash> where it.size > 0

type Format = text | csv

table Delimiter | separator: csv.Separator {
  comma         | ','
  semicolon     | ';'
  tab           | '\t'
  bar           | '|'
}

// Judges suppliers' test certificates against a specification. Exits with 0 if every lot passes, 1
// if any fails, 3 if any other is held, and 2 if a file can't be read.
data Options {
  certificates: Certificates,  // delimited files of lots and results, or - for standard input
  specification: cli.File,     // the tests, with their limits and rounding
  aliases: cli.File?,          // the suppliers' names for those tests
  delimiter: Delimiter?,       // what separates a certificate's cells, if the guess is wrong
  decimal_comma: Bool,         // the certificates write 0,05 for 0.05
  supplier_limits: Bool,       // judge "Complies" by the supplier's limit, and check results by it
  format: Format = :text,      // how to write the report
}

Options is cli.Cli {
  certificates as "CERTIFICATE",
  specification as "-s --spec FILE",
  aliases as "-a --aliases FILE",
  delimiter as "--delimiter",
  format as "--format"
}

data Refusal { message: Text }

const error_code: u8 = 2

fn name_of(file: cli.FileOrDash) -> Str {
  if file.path() is none { "stdin" } else { file.text() }
}

fn refusal(file_name: Str, invalid: Invalid) -> Refusal {
  place = if invalid.line is some(line) { "{file_name}:{line}" } else { "{file_name}" }
  Refusal { message: "{place}: {invalid.message}" }
}

fn read_file(path: Path?) -> List<u8> {
  io.reader_or_stdin(path).read_all() catch e { fail Refusal { message: "{e.unquoted()}" } }
}

fn read_specification(options: Options) -> Specification {
  bytes = read_file(options.specification.path())
  var standard = specification.read(bytes) catch e { fail refusal(options.specification.text(), e) }
  if options.aliases is some(file) {
    aliases = read_file(file.path())
    standard.add_aliases(aliases) catch e { fail refusal(file.text(), e) }
  }

  standard
}

fn read_certificate(
  file: cli.FileOrDash,
  standard: Specification,
  delimiter: Delimiter?,
) -> certificate.Certificate {
  bytes = read_file(file.path())
  certificate.read(
    bytes,
    delimiter?.separator,
    name => standard.position_of(name) is not none,
  ) catch e {
    fail refusal(name_of(file), e)
  }
}

fn print(text: Str) {
  io.write_stdout(text) catch e { fail Refusal { message: "the report is incomplete: {e}" } }
}

fn complain(refused: Refusal) -> u8 {
  io.report(error_code, "certcheck: {system.unquoted_line(refused.message)}")
}

fn exit_code(outcomes: [Outcome], refused: Int) -> u8 {
  claim (result == 0) == (refused <= 0 and every outcome in outcomes { outcome is :passing })

  if refused > 0 { return error_code }
  if outcomes.has(:failing) { 1 } else if outcomes.has(:held) { 3 } else { 0 }
}

// A certificate that can't be read doesn't stop the others from being judged.
fn run(options: Options) -> u8 {
  standard = read_specification(options)
  settings = Settings {
    mark: if options.decimal_comma { :comma } else { :point },
    uses_supplier_limits: options.supplier_limits,
  }

  var outcomes = List<Outcome>(), refused = 0
  if options.format is :csv { print(report.csv_heading) }
  for file in options.certificates {
    paper = read_certificate(file, standard, options.delimiter) catch e {
      _ = complain(e)
      refused += 1
      continue
    }

    lots = paper.lots.map(lot => review.review_lot(standard, lot, settings))
    outcomes.append(lots.map(lot => lot.outcome))
    print(match options.format {
      :text => report.certificate_text(name_of(file), paper.details, lots)
      :csv => report.certificate_csv(name_of(file), lots)
    })
  }

  if options.format is :text { print(report.summary(outcomes, refused)) }
  exit_code(outcomes, refused)
}

fn main() -> u8 {
  options = cli.read<Options>("certcheck") catch e { return cli.report(e) }
  run(options) catch e { complain(e) }
}
