// Lays out the reviews of lots, as text for a terminal or as CSV for a spreadsheet.
import csv
import printf { replace_control_chars }
import unicode
import ./criterion { Verdict }
import ./review { JudgedLine, LotReview, OtherLine, Outcome, TestReview }

// One row of the report, in which `line` is the result's line on the certificate.
data Entry { line: Text, test: Text, result: Text, limit: Text, verdict: Verdict, note: Text }

fn Entry.cells(self) -> List<Text> { [@line, @test, @result, @limit, @verdict.label, @note] }

fn result_text(judged: JudgedLine) -> Text {
  line = judged.line
  if line.has_stray_cell { return line.text }
  if not judged.is_by_supplier_limit { return line.reported.shown() }
  "{line.reported.result} [{line.limit_as_result().shown()}]"
}

// A test has a row for each of its results, or a single row if it has none.
fn entries(reviewed: TestReview) -> List<Entry> {
  requirement = reviewed.requirement
  (test, limit) = (requirement.test, requirement.limit)
  var rows = reviewed.results.map(judged => Entry {
    line: "{judged.line.number}",
    test,
    result: result_text(judged),
    limit,
    verdict: judged.judgment.verdict,
    note: judged.judgment.reason,
  })

  if rows.is_empty() {
    rows.push(Entry { line: "", test, result: "", limit, verdict: :missing, note: "" })
  }

  for edit row in rows {
    if row.verdict is :missing and not requirement.is_required { row.note = "not required" }
  }

  rows
}

const max_result_bytes = 80

// Every row is padded to the widest, so a long result goes in the note, which is the last column.
fn Entry.narrowed(self) -> Entry {
  if @result.size <= max_result_bytes { return self }
  Entry {
    ..self,
    result: "{@result.first_bytes(max_result_bytes)}…",
    note: "{@note} (in full: {@result})".trim(),
  }
}

fn lot_text(lot: LotReview) -> Text {
  var rows: List<List<Text>> = [["Line", "Test", "Result", "Limit", "Verdict", "Note"]]
  for entry in lot.tests.flat_map(test => entries(test)) { rows.push(entry.narrowed().cells()) }

  var text = "Lot {replace_control_chars(lot.id)}: {lot.outcome.label}\n"
  for line in unicode.format_table(rows, [:right]).lines() { text.add("  {line.trim_end()}\n") }
  if not lot.others.is_empty() { text.add("  Not in the specification:\n") }
  for OtherLine { line, concern } in lot.others {
    note = concern.map(reason => "  [{reason}]") else ""
    text.add("  {"{line.number}".pad_start(4)}  {replace_control_chars(line.text + note)}\n")
  }

  text
}

pub fn certificate_text(name: Str, details: [Text], lots: [LotReview]) -> Text {
  var text = "Certificate {replace_control_chars(name)}\n"
  for detail in details { text.add("  {replace_control_chars(detail)}\n") }
  for lot in lots { text.add("\n{lot_text(lot)}") }
  text + "\n"
}

pub fn summary(outcomes: [Outcome], refused: Int) -> Text {
  counts = Outcome.all.map(
    outcome => "{outcomes.count(other => other == outcome).with_commas()} {outcome.label}"
  )
  unread = if refused > 0 {
    "; {refused.with_noun("certificate", "certificates")} couldn't be read"
  } else {
    ""
  }

  "{outcomes.size.with_noun("lot", "lots")}: {counts.join(", ")}{unread}\n"
}

pub const csv_heading = "certificate,lot,outcome,line,test,result,limit,verdict,note\n"

// The cells hold a supplier's text, so they're written in a way that can't run as a formula.
pub fn certificate_csv(name: Str, lots: [LotReview]) -> Text {
  var writer = csv.Writer.for_people(',', line_ending: :lf)
  for lot in lots {
    var rows = List<List<Text>>()
    for entry in lot.tests.flat_map(test => entries(test)) { rows.push(entry.cells()) }
    for OtherLine { line, concern } in lot.others {
      rows.push([
        "{line.number}",
        line.test,
        line.reported.shown(),
        "",
        if concern is none { "" } else { Verdict.unjudgeable.label },
        concern else "not in the specification",
      ])
    }

    for row in rows {
      for cell in [name, lot.id, lot.outcome.label] {
        writer.write_cell(replace_control_chars(cell))
      }

      for cell in row { writer.write_cell(replace_control_chars(cell)) }
      writer.end_row()
    }
  }

  writer.take_text()
}
