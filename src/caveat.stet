// Reads what a supplier says against a result or a lot, outside the result's own cell.
import ./names

// What another cell, such as a status, says against a line's result.
pub table Caveat | reason: Str {
  failed         | "another cell says that it failed"
  untested       | "another cell says that it wasn't tested"
}

table caveat_wording(key: Str) -> Caveat? {
  "fail" or "fails" or "failed" or "failure" or "reject" or "rejected" or "tntc" => :failed
  "doesnotcomply" or "noncompliant" or "notcompliant" => :failed
  "doesnotconform" or "nonconforming" or "notconforming" => :failed
  "oos" or "outofspec" or "doesnotmeetspec" or "doesnotconformtospec" => :failed
  "nottested" or "notdetermined" or "pending" => :untested
  else                                        => none
}

fn is_filler(char: Char) -> Bool {
  char is ' ' | '-' | '\u{ad}' | '\u{2010}'..='\u{2015}' or names.is_footnote_mark(char)
}

// Reads a tidy cell, without its hyphens, spaces and footnote marks.
pub fn read_whole_cell(cell: Str) -> Caveat? {
  // Most cells are blank or have a digit, and this spares copying them.
  if cell.is_empty() or cell.bytes.any(byte => byte.is_digit()) { return none }
  var key = ""
  for char in cell.chars {
    if not is_filler(char) { key.push_char(char.lower_ascii()) }
  }

  if key.contains("spec") {
    key = key.replace("specification", "spec").replace("specs", "spec")
  }

  caveat_wording(key.trim_suffix("."))
}

// Returns true for "Rejected", and also for a cell such as "Conclusion: Does not comply".
pub fn is_rejection_even_after_colon(cell: Str) -> Bool {
  read_whole_cell(cell) is :failed
    or (cell.cut(':').1 is some(rest) and read_whole_cell(rest.trim()) is :failed)
}
