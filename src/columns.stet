// Says which of a certificate's columns holds what.
import ./figure { FigureKind }
import ./heading_words { Heading }
import ./sheet { Row }

pub data FigureColumn { position: Int, kind: FigureKind }

// The supplier's limit is either `whole` in one column, or under Min, Max or both.
pub data LimitColumns { whole: Int? = none, min: Int? = none, max: Int? = none }

// What a column is expected to hold, which tells whether a cell in it has strayed from another.
pub type Content =
  | numbers  // Results, limits or figures.
  | ignored  // It comes after the test's name, and its heading is about none of those or a unit.
  | other

pub data Columns {
  count: Int,
  count_with_blanks: Int? = none,  // That of the row of headings, if there is one.
  test: Int,
  result: Int,
  unit: Int?,
  figures: List<FigureColumn> = [],
  supplier_limit: LimitColumns = LimitColumns {},

  // A heading that spans two columns is written only over the first. So a column with no heading
  // just after the result's may hold another result.
  second_result: Int? = none,
  contents: List<Content> = [],
}

// These apply until there's a row of headings.
pub const default_columns = Columns { count: 3, test: 0, result: 1, unit: 2 }

pub fn Columns.content_of(self, column: Int) -> Content { @contents.get(column) else :other }

// Returns the first column of figures, and then the last of each kind if that's another one.
pub fn figure_columns(meanings: [Heading?]) -> List<FigureColumn> {
  claim every column in result {
    0 <= column.position < meanings.size and meanings[column.position] == :figure(column.kind)
  }

  positions = [
    meanings.find_where(meaning => meaning is :figure(_)),
    meanings.find_last_where(meaning => meaning is :figure(:lod)),
    meanings.find_last_where(meaning => meaning is :figure(:loq)),
  ]

  var chosen = List<FigureColumn>()
  for found in positions {
    position = found else continue
    if meanings[position] is :figure(kind) { chosen.push_unique(FigureColumn { position, kind }) }
  }

  chosen
}

// Headings that offer two limits give none.
fn limit_columns(meanings: [Heading?]) -> LimitColumns {
  var found = LimitColumns {}
  for position, meaning in meanings {
    :limit(heading) = meaning else continue
    match heading {
      :whole if found == LimitColumns {} => found.whole = position
      :min if found.whole is none and found.min is none => found.min = position
      :max if found.whole is none and found.max is none => found.max = position
      :whole | :min | :max => return LimitColumns {}
      :typical => {}
    }
  }

  found
}

fn content_under(heading: Str, meaning: Heading?, is_after_test: Bool) -> Content {
  match meaning {
    some(:result_value | :limit(_) | :figure(_)) => :numbers
    none if is_after_test and not heading_words.mentions_limit_or_figure(heading) => :ignored
    else => :other
  }
}

// `meanings` has that of each of the row's cells.
pub fn Columns.new(row: Row, meanings: [Heading?], test: Int, result: Int) -> Columns {
  Columns {
    count: row.cells.size,
    count_with_blanks: row.count_with_blanks,
    test,
    result,
    unit: meanings.find(:unit),
    figures: figure_columns(meanings),
    supplier_limit: limit_columns(meanings),
    second_result: if row.cell(result + 1).is_empty() { result + 1 } else { none },
    contents: List.filled_by(meanings.size, column => {
      content_under(row.cell(column), meanings[column], column > test)
    }),
  }
}
