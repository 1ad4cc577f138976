// A lot's number is only its own within one section of a certificate. A new section starts where
// the material changes. If there are two kinds of header, such as `Lot,A` and `Batch,1`, either may
// number the parts of the other, so a section also starts where one of those changes.
import ./lot_words { is_material_label }
import ./names
import ./sheet { Row }

data FirstResult { section: Int, line: Int }

// Give it a certificate's rows in order.
pub type Sections {
  current: Int = 0,
  lot: Text = "",
  headers: Map<Text, Text> = Map(),    // The latest number for each label, such as "batch".
  materials: Map<Text, Text> = Map(),  // The latest name for each label, such as "product".
  mentions: Map<Text, Text> = Map(),   // The same, counting names that are given in passing.
  material_columns: Map<Int, Text> = Map(),
  cells_above: Map<Int, Text> = Map(),  // What a blank cell in each of those columns repeats.
  first_results: Map<Text, FirstResult> = Map(),
}

pub fn Sections.new() -> Sections { Sections {} }

pub fn Sections.add_header(edit self, label: Str, lot: Str) {
  key = names.key(label.trim().trim_suffix("."))
  has_changed = if @headers.get(key) is some(latest) { lot != latest } else { lot != @lot }
  @headers[key] = lot
  if has_changed and @headers.size > 1 { @current += 1 }
  @lot = lot
}

// A name that's given in passing starts a section only if it differs from an earlier one.
fn Sections.mention_material(edit self, label: Str, name: Str) {
  (key, material) = (names.key(label), names.key(name))
  if material.is_empty() { return }
  if @mentions.get(key) is some(latest) and latest != material { @current += 1 }
  @mentions[key] = material
}

// Looks for `Product: Starch` among headings or beside a result.
fn Sections.add_mentions(edit self, row: Row) {
  for cell in row.cells {
    (label, some(name)) = cell.cut(':') else continue
    if is_material_label(label) { @mention_material(label, name) }
  }
}

fn Sections.name_material(edit self, label: Str, name: Str) {
  @mention_material(label, name)
  (key, material) = (names.key(label), names.key(name))
  if material.is_empty() or @materials.get(key) == material { return }
  @materials[key] = material
  @current += 1
}

// A column headed "Item" only numbers the rows.
pub fn Sections.add_headings(edit self, row: Row) {
  @add_mentions(row)
  @material_columns = Map()
  @cells_above = Map()
  for column, cell in row.cells {
    if is_material_label(cell) and not names.key(cell).starts_with("item") {
      @material_columns[column] = cell
    }
  }
}

// Looks for `Product,Starch` or `Product: Starch` anywhere on the row.
pub fn Sections.add_remark(edit self, row: Row) {
  for column, cell in row.cells {
    if @material_columns.has(column) and not cell.is_empty() { @cells_above[column] = cell }
    (label, after_colon) = cell.cut(':')
    if not is_material_label(label) { continue }
    _ = @cells_above.swap_remove(column)
    name = after_colon else ""
    @name_material(label, if name.is_blank() { row.cell(column + 1) } else { name })
  }
}

// Refuses a result whose lot already has one in another section.
pub fn Sections.add_result(edit self, row: Row) {
  @add_mentions(row)
  for column, name in replace(edit @cells_above, Map()) {
    label = @material_columns.get(column) else panic("only a column of materials is kept")
    if row.cell(column).is_empty() { @mention_material(label, name) }
  }

  for column, cell in row.cells {
    label = @material_columns.get(column) else continue
    @name_material(label, cell)
  }

  first = @first_results.get_or_insert(@lot, FirstResult { section: @current, line: row.line })
  if first.section != @current {
    reason = "the material or the kind of header has changed"
    fail row.invalid("this result may not be for the same lot as line {first.line}, since {reason}")
  }
}
