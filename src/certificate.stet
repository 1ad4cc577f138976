// Splits a supplier's certificate into lots and their lines.
//
// Results from two lots must never be pooled, and the supplier's own limits must never be read as
// results. So where the layout is in doubt, this refuses the certificate.
import csv
import ./entry { Entry, label_of, lot_after, read_entries }
import ./line { Line }
import ./misplaced
import ./sections { Sections }
import ./separator { guess_separator }
import ./sheet { Invalid, Row }

pub data Lot { id: Text, lines: List<Line> }

// `details` has the lines before the first lot, such as the supplier's name.
pub data Certificate { details: List<Text>, lots: List<Lot> }

// Refuses the first result that may be for another lot with the same number.
fn check_sections(rows: [Row], entries: [Entry]) {
  var seen = Sections()
  for at, row in rows {
    match entries[at] {
      :header(id) => seen.add_header(label_of(row), id)
      :headings(_) => seen.add_headings(row)
      :result(_) => seen.add_result(row)
      :remark(_) | :doubtful(_) => seen.add_remark(row)
    }
  }
}

// Refuses the first line that has a result which no entry took.
fn check_lines(
  text: Str,
  rows: [Row],
  entries: [Entry],
  separator: csv.Separator,
  is_test: fn(Str) -> Bool,
) {
  lines = text.split('\n').list()
  for at, row in rows {
    end = if rows.get(at + 1) is some(next) { next.line - 1 } else { lines.size }
    (test, result) = match entries[at] {
      :result(line) | :remark(line) | :doubtful(line) => (line.test[..], line.reported.result[..])
      :header(_) | :headings(_) => ("", "")
    }

    below = misplaced.find(lines[row.line - 1..end], test, result, separator, is_test) else continue
    fail Invalid {
      line: row.line + below,
      message: "this looks like a result, but isn't in the columns for one",
    }
  }
}

fn checked_entries(text: Str, separator: csv.Separator, is_test: fn(Str) -> Bool) -> List<Entry> {
  rows = sheet.read(text, separator)
  entries = read_entries(rows, separator, is_test)
  check_lines(text, rows, entries, separator, is_test)
  check_sections(rows, entries)
  entries
}

// The lines whose nearest header above names this lot, in order.
spec fn lines_under(entries: [Entry], id: Text) -> [Line] {
  last = entries.last() else return []
  above = entries[..entries.size - 1]
  if last is :result(line) | :remark(line) | :doubtful(line) and lot_after(above) == id {
    lines_under(above, id) + [line]
  } else {
    lines_under(above, id)
  }
}

// If a lot has several headers, as it may on a second page, all of its lines go under the first.
fn gather(take entries: List<Entry>) -> Certificate {
  // A lot has all of the lines that are listed under it, and no others.
  claim every lot in result.lots { lot.lines == lines_under(old entries, lot.id) }

  // Every header's lot is there, and just once.
  claim every entry in old entries {
    if entry is :header(id) {
      any lot in result.lots { lot.id == id }
    }
  }

  claim every at, lot in result.lots {
    every earlier in result.lots[..at] { earlier.id != lot.id }
  }

  var details = List<Text>(), lots = Map<Text, List<Line>>(), current_lot: Text? = none
  for at, entry in take entries {
    invariant current_lot == lot_after((old entries)[..at])
    invariant every id: Text {
      (lots.get(id) else []) == lines_under((old entries)[..at], id)
    }

    invariant every earlier in (old entries)[..at] {
      if earlier is :header(id) { lots.has(id) }
    }

    match take entry {
      :header(id) => {
        _ = lots.get_or_insert(id, [])
        current_lot = id
      }
      :headings(_) => {}
      :result(line) | :remark(line) | :doubtful(line) => if current_lot is some(id) {
        lots.get_or_insert(id, []).push(line)
      } else {
        details.push(line.text)
      }
    }
  }

  Certificate { details, lots: lots.map((id, lines) => Lot { id, lines }) }
}

// `is_test` says whether a name is one that the specification knows.
pub fn read(bytes: [u8], separator: csv.Separator?, is_test: fn(Str) -> Bool) -> Certificate {
  text = sheet.as_text(bytes)
  entries = checked_entries(text, separator else guess_separator(text, is_test), is_test)
  certificate = gather(entries)
  if certificate.lots.is_empty() {
    fail Invalid { line: none, message: "there's no lot header, such as Lot,A123" }
  }

  certificate
}
