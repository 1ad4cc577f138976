// Reads the buyer's specification for one material.
import ./amount { after_phrase }
import ./criterion { Criterion }
import ./finding
import ./names
import ./numeric { NumericLimit }
import ./reported { Reported }
import ./sheet { Invalid, Row }

// If a test `needs_figure`, the supplier's limit can't stand in for its result.
pub data Requirement {
  test: Text,
  limit: Text,
  criterion: Criterion,
  is_required: Bool,
  needs_figure: Bool,
}

// `positions` maps the key of each test's name to its place in `requirements`. `outside_names` has
// the keys of the names that the alias list gives to tests outside this specification.
pub type Specification {
  pub readonly requirements: List<Requirement>,
  positions: Map<Text, Size>,
  outside_names: Set<Text> = Set(),
}
  claim every _, position in @positions { position < @requirements.size }

// As with an exponent, this keeps a few bytes from asking for millions of digits.
type Places = Int where 0 <= it <= 999

fn read_rounding(row: Row, cell: Str) -> Round? {
  word = names.key(cell).replace(" ", "_").replace("-", "_")
  if word == "none" { return none }
  mode = Round.read(word) else fail row.invalid(
    "the rounding must be half up, half even, half down, up, down, ceiling, floor or none"
  )

  mode
}

fn read_places(row: Row, cell: Str) -> Int? {
  if cell.is_empty() { return none }
  if cell.to_int() is some(count) and Places.of(count) is some(places) { return places }
  fail row.invalid("the places must be a whole number from 0 to 999")
}

// Returns none for a blank.
fn read_yes_or_no(file: sheet.Table, row: Row, column: Str) -> Bool? {
  match file.cell(row, column).lower_ascii() {
    "" => none
    "yes" => true
    "no" => false
    else => fail row.invalid("{column} must be yes or no")
  }
}

fn worded_criterion(limit: Str) -> Criterion? {
  if after_phrase(limit, "text:") is some(wording) and not wording.is_empty() {
    return :wording(wording)
  }

  match finding.read(Reported { result: limit }, :point) {
    :not_detected => :absent(none)
    :absent_in(sample) => :absent(sample)
    :complies => :complies
    else => none
  }
}

fn read_criterion(row: Row, limit: Str, rounding: Str, places: Str) -> Criterion {
  // The limit that's compared is the one that's written, with that row's rounding and places.
  claim if succeeds {
    worded = finding.read(Reported { result: limit }, :point)
    match result {
      :numeric(rule) => amount.read(limit, :point) is some(stated)
        and stated.extent is :bounded(bounds)
        and rule.is_written_as(
          bounds,
          stated.unit,
          read_rounding(row, rounding),
          read_places(row, places),
        )
      :absent(none) => worded is :not_detected
      :absent(some(sample)) => worded is :absent_in(written) and written == sample
      :complies => worded is :complies
      :wording(words) => after_phrase(limit, "text:") is some(written) and written == words
    }
  }

  if worded_criterion(limit) is some(worded) {
    if rounding.lower_ascii() is "" | "none" and places.is_empty() { return worded }
    fail row.invalid("only a numeric limit can have rounding or places")
  }

  stated = amount.read(limit, :point) else fail row.invalid("can't read the limit \"{limit}\"")
  :bounded(bounds) = stated.extent
    else fail row.invalid("the limit must be a bound or a range, such as NMT 5.0 % or 4.0 to 7.0")

  (mode, declared_places) = (read_rounding(row, rounding), read_places(row, places))
  :numeric(NumericLimit(bounds, stated.unit, mode, declared_places) catch problem {
    fail row.invalid(problem.message)
  })
}

fn read_requirement(file: sheet.Table, row: Row) -> Requirement {
  // A test has the limit on its own row, and is required unless that row says no.
  claim if succeeds {
    (rounding, places) = (file.cell(row, "rounding"), file.cell(row, "places"))
    result.test == file.cell(row, "test")
      and result.criterion == read_criterion(row, file.cell(row, "limit"), rounding, places)
      and result.is_required == (file.cell(row, "required").lower_ascii() != "no")
      and result.needs_figure == (file.cell(row, "figure").lower_ascii() == "yes")
  }

  limit = file.cell(row, "limit")
  Requirement {
    test: file.cell(row, "test"),
    limit,
    criterion: read_criterion(row, limit, file.cell(row, "rounding"), file.cell(row, "places")),
    is_required: read_yes_or_no(file, row, "required") else true,
    needs_figure: read_yes_or_no(file, row, "figure") else false,
  }
}

fn read_rows(file: sheet.Table) -> Specification {
  // No row is dropped, and each test's name stands for its own requirement.
  claim if succeeds {
    result.requirements.size == file.rows.size and every position, row in file.rows {
      if read_requirement(file, row) returns written { result.requirements[position] == written }
    }
  }

  claim if succeeds {
    every position, requirement in result.requirements {
      if result.position_of(requirement.test) returns found { found == position }
    }
  }

  // Otherwise a lot with no results at all would pass.
  claim if succeeds {
    result.requirements.any(requirement => requirement.is_required)
  }

  var requirements = List<Requirement>(), positions = Map<Text, Size>()
  for at, row in file.rows {
    invariant requirements.size == at
    invariant every position, earlier in file.rows[..at] {
      if read_requirement(file, earlier) returns written { requirements[position] == written }
    }

    invariant every position, requirement in requirements {
      if names.key(requirement.test) returns key { positions.get(key) == position }
    }

    name = file.cell(row, "test")
    if names.key(name).is_empty() { fail row.invalid("the test has no name") }
    if positions.has(names.key(name)) { fail row.invalid("\"{name}\" is listed twice") }

    positions[names.key(name)] = requirements.size
    requirements.push(read_requirement(file, row))
  }

  if not requirements.any(requirement => requirement.is_required) {
    fail Invalid { line: none, message: "the specification has no required test" }
  }

  Specification { requirements, positions }
}

pub fn read(bytes: [u8]) -> Specification {
  read_rows(
    sheet.read_table(bytes, ["test", "limit"], ["rounding", "places", "required", "figure", "note"])
  )
}

// Returns the place in `requirements` of the test that has this name.
pub fn Specification.position_of(self, name: Str) -> Size? {
  claim if result is some(position) { position < @requirements.size }

  @positions.get(names.key(name))
}

// Returns the tests that an unknown name stands for once its marks, or all of its footnotes, are
// dropped, in that order. There are none if the alias list gives that name to a test outside this
// specification.
pub fn Specification.footnoted_positions_of(self, name: Str) -> List<Size> {
  claim every position in result { position < @requirements.size }

  var positions = List<Size>()
  if name.chars.any(char => names.is_footnote_mark(char))
      and @position_of(names.without_footnote_marks(name)) is some(position) {
    positions.push(position)
  }

  if @position_of(names.without_footnotes(name)) is some(position) {
    positions.push_unique(position)
  }

  if positions.is_empty() or @outside_names.has(names.key(name)) { [] } else { positions }
}

// Whether the row makes this name stand for the test at this position.
spec fn sets_alias(
  file: sheet.Table,
  row: Row,
  tests: Map<Text, Size>,
  name: Str,
  position: Size,
) -> Bool {
  names.key(file.cell(row, "alias")) == name
    and tests.get(names.key(file.cell(row, "test"))) == position
}

// One list may serve many materials, so an alias for a test that isn't in this specification is
// skipped. An alias has to name the test itself, and not another alias.
fn Specification.add_alias_rows(edit self, file: sheet.Table) {
  // An alias never takes over a name that already stands for a test.
  claim every name, position in old @positions { @positions.get(name) == position }

  // A new name stands for the test on its own row, whose requirement is unchanged.
  claim @requirements == old @requirements
  claim every name, position in @positions {
    (old @positions).has(name)
      or any row in file.rows { sets_alias(file, row, old @positions, name, position) }
  }

  tests = copy @positions
  for row in file.rows {
    invariant every name, position in @positions {
      tests.has(name)
        or any earlier in file.rows { sets_alias(file, earlier, tests, name, position) }
    }

    (alias, test) = (file.cell(row, "alias"), file.cell(row, "test"))
    if names.key(alias).is_empty() or test.is_empty() {
      fail row.invalid("a row needs both an alias and a test")
    }

    position = tests.get(names.key(test)) else continue
    taken = @positions.get_or_insert(names.key(alias), position)
    if taken != position {
      fail row.invalid("\"{alias}\" already stands for \"{@requirements[taken].test}\"")
    }
  }
}

// Reads an alias list.
pub fn Specification.add_aliases(edit self, bytes: [u8]) {
  file = sheet.read_table(bytes, ["alias", "test"], ["note"])
  @add_alias_rows(file)

  // This comes second, since a test that's named by one of its aliases isn't outside.
  for row in file.rows {
    if @position_of(file.cell(row, "test")) is none {
      @outside_names.add(names.key(file.cell(row, "alias")))
    }
  }
}
