// Finds a result that reading by columns would pass over. Its line may have another separator, have
// slipped sideways, or be inside another row's quotes.
import csv
import ./finding { is_result }

fn unquoted(cell: Str) -> Str {
  trimmed = cell.trim()
  trimmed.strip_prefix("\"")?.strip_suffix("\"") else trimmed
}

const marks: List<Text> = [",", ";", "\t", "|", ":"]

// Returns true if the line has a test's name, and then a result.
fn looks_like_result(line: Str, separator: csv.Separator, is_test: fn(Str) -> Bool) -> Bool {
  marks.any(mark => {
    if not line.contains(mark) { return false }
    cells = line.split(separator).list().flat_map(cell => cell.split_text(mark).list())
    test = cells.find_where(cell => is_test(unquoted(cell))) else return false
    cells[test + 1..].any(cell => is_result(unquoted(cell)))
  })
}

// `lines` are those of one row, which was read as this `test` and `result`. Returns the position of
// a line that has some other result for a known test.
pub fn find(
  lines: [Str],
  test: Str,
  result: Str,
  separator: csv.Separator,
  is_test: fn(Str) -> Bool,
) -> Size? {
  own_line = lines.find_where(line => line.contains(test) and line.contains(result))
    else lines.find_where(line => line.contains(test))
    else 0
  for at, line in lines {
    if at == own_line and (is_test(test) or is_result(result)) { continue }
    if looks_like_result(line, separator, is_test) { return at }
  }

  none
}
