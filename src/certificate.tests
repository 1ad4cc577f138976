// Other tests of reading a certificate use these helpers too.

pub fn read_text(text: Str) -> Certificate {
  read(text, none, name => name is "pH" | "Lead" | "Batch uniformity")
}

// Returns each lot's results on one line, or why the certificate was refused.
pub fn outline(text: Str) -> Text {
  certificate = read_text(text) catch e { return "{e.line else 0}: {e.message}" }
  certificate.lots
    .map(lot => {
      lines = lot.lines.map(
        line => "{line.test}={line.reported.text()}{if line.has_stray_cell { "?" } else { "" }}"
      )
      "{lot.id}: {lines.join(", ")}"
    })
    .join("; ")
}

pub table Column | heading: Str | other_heading: Str {
  name           | "Test"       | "PARAMETER"
  value          | "Result"     | "found"
  unit           | "Unit"       | "UoM"
  detection      | "LOD"        | "Detection  limit"
  limit          | "Limit"      | "Specification"
  method         | "Method"     | "Remarks"
}

// Returns the chosen columns in order, and then any of the needed ones that they lack.
pub fn layout_of(chosen: [Column], needed: [Column]) -> List<Column> {
  var columns = List<Column>()
  for column in chosen { columns.push_unique(column) }
  for column in needed { columns.push_unique(column) }
  columns
}

test "lines belong to the lot above them, whatever the separator" {
  text = "Supplier,Acme\nLot,A\npH,5.5\nLead,1,ppm\n,,\nLot,B\nLot,C\npH,6\n".replace(
    ",",
    each(",", ";", "\t", "|"),
  )
  expect outline(text) == "A: pH=5.5, Lead=1 ppm; B: ; C: pH=6"
  expect read_text(text).details == ["Supplier | Acme"]
}

test "a lot that's continued keeps all of its lines" {
  expect outline("Lot,A\npH,9\nLot,B\npH,6\nLot,A\npH,5") == "A: pH=9, pH=5; B: pH=6"
}

test "a layout that could be misread is refused" {
  expect outline(each("Test,Limit,Observed", "Property,Limit,Result"))
    == "1: the headings must include both Test and Result"
  expect outline("Test,Result,Result") == "1: two columns have the same meaning"
  expect outline("Lot,Test,Result\nA,pH,5") == "1: a lot needs a header line, and can't be a column"
  expect outline("pH,9\nLot,A\npH,5") == "1: this result comes before any lot header"
  expect outline("Lot,A\npH,5\n,9") == "3: this result has no test name"
  expect outline("Lot,,A") == "1: the lot header has no lot number"
  expect outline(each("", "Supplier,Acme")) == "0: there's no lot header, such as Lot,A123"
  expect read([0xff], none, _ => true) fails Invalid {
    line: none,
    message: "the file isn't UTF-8 text",
  }
}

// The rest writes a certificate from a plan, and checks that reading it gives the plan back. Each
// cell holds its own line's number, so one that's taken from the wrong place can't go unnoticed.
table LotName | id: Str {
  first       | "A1"
  longer      | "A10"
  lower_case  | "a1"
}

table TestName | text: Str          | is_known: Bool {
  ph           | "pH"               | true
  lead         | "Lead"             | true
  uniformity   | "Batch uniformity" | true
  unknown      | "Tin"              | false
}

type HeaderForm = two_cells | colon | numbered

type Step =
  | header(LotName, HeaderForm)
  | headings(List<Column>, Bool)
  | entry(TestName, Column?)  // It may leave one column blank.
  | doubtful_header
  | blank_line

data Plan {
  rows: List<List<Text>>,
  lots: Map<Text, List<Text>>,
  first_fault: Text?,
  first_return: Text? = none,
}

fn planned(steps: [Step]) -> Plan {
  var plan = Plan { rows: [], lots: Map<Text, List<Text>>(), first_fault: none }
  var columns: List<Column> = [:name, :value, :unit], lot = "", doubt: Text? = none
  var latest = Map<HeaderForm, Text>(), tested = Set<Text>(), ended = Set<Text>()
  for index, step in steps {
    number = index + 1
    match step {
      :header(name, form) => {
        is_mixed = latest.keys().any(other => other != form)
        if is_mixed and name.id != (latest.get(form) else lot) { ended.add_all(tested) }
        latest[form] = name.id
        (lot, doubt) = (name.id, none)
        _ = plan.lots.get_or_insert(lot, [])
        plan.rows.push(match form {
          :two_cells => ["Lot", lot]
          :colon => ["Batch: {lot}"]
          :numbered => [" LOT No. ", " {lot} ", ""]
        })
      }
      :headings(chosen, is_usual) => {
        columns = []
        for column in chosen + [Column.value, Column.name] { columns.push_unique(column) }
        plan.rows.push(columns.map(it => "{if is_usual { it.heading } else { it.other_heading }}"))
      }
      :entry(name, blank) => {
        cells = Column.all.map(column => {
          if column is :name { return "{name.text}" }
          if column == blank or not columns.has(column) { "" } else { "{column.name} {number}" }
        })

        plan.rows.push(columns.map(column => cells[Int(column)]))
        plan.lots.get_or_insert(lot, []).push("{number}: {cells[..5].join("/")}")
        if name.is_known {
          if ended.has(lot) {
            plan.first_return =
              plan.first_return else "{number}: this result may not be for the same lot"
          }

          plan.first_fault = plan.first_fault else doubt
          tested.add(lot)
        }
      }
      :doubtful_header => {
        doubt = "{number}: this may start a lot"
        plan.rows.push(columns.map(column => if column is :name { "Our lot Z" } else { "" }))
        plan.lots.get_or_insert(lot, []).push("{number}: Our lot Z////")
      }
      :blank_line => plan.rows.push(["", " "])
    }
  }

  plan
}

test "any layout gives each lot its own lines, and each line its own cells" (
  steps: List<Step>,
  allows_doubt: Bool,
  mixes_headers: Bool,
  is_quoted: Bool,
  has_returns: Bool,
) {
  start: List<Step> = [:header(:first, :two_cells), :entry(:ph, none)]
  chosen = steps
    .filter(step => allows_doubt or step is not :doubtful_header)
    .map(step => match step {
      :header(name, _) if not mixes_headers => Step.header(name, :two_cells)
      else => step
    })

  plan = planned(start + chosen)
  separator = each(",", ";", "\t", "|")
  text = plan.rows
    .map(row => row.map(cell => if is_quoted { "\"{cell}\"" } else { "{cell}" }).join(separator))
    .join(if has_returns { "\r\n" } else { "\n" })
  if (plan.first_fault else plan.first_return) is some(fault) {
    expect outline(text).starts_with(fault)
    return
  }

  lots = read_text(text).lots
  expect lots.map(lot => lot.id) == plan.lots.keys()
  for lot in lots {
    expect lot.lines.all(line => not line.has_stray_cell)
    expect plan.lots.get(lot.id) == lot.lines.map(line => {
      cells = line.reported
      "{line.number}: {line.test}/{cells.result}/{cells.unit}/{cells.first_figure()}"
        + "/{line.supplier_limit}"
    })
  }
}
