// The cells of a line that make up its result, and the phrases that they're put together in.
import ./below_limit
import ./figure { FigureCell, FigureKind }
import ./names
import ./sheet

// All but the result may be blank. `figures` starts with the first column for an LOD or an LOQ.
pub data Reported { result: Text, unit: Text = "", figures: List<FigureCell> = [] }

// Every result but "<LOQ" takes this cell as its detection limit, even if it's headed LOQ, and
// reads no later one.
pub fn Reported.first_figure(self) -> Str {
  if @figures.is_empty() { "" } else { @figures[0].text }
}

// Returns the figures that are shown with "<LOQ", which are the first and any LOQ after it.
pub fn Reported.figures_shown_with_loq(self) -> List<FigureCell> {
  var shown = List<FigureCell>()
  for at, cell in @figures {
    if at == 0 or cell.kind is :loq { shown.push(cell) }
  }

  shown
}

// Returns the cells as one phrase. It calls the first figure an LOD, since that's how it's used. A
// `text:` limit is compared with this, so the column's heading doesn't decide whether it's met.
pub fn Reported.text(self) -> Text { @phrase([(FigureKind.lod, @first_figure())]) }

// Returns that phrase for the report. Only an LOQ lets "<LOQ" pass, so beside those words the
// reader needs each figure's own label.
pub fn Reported.shown(self) -> Text {
  if below_limit.read(names.tidy(@result))?.kind is not :loq { return @text() }
  figures = @figures_shown_with_loq()
  @phrase(figures.map(cell => (cell.kind, cell.text[..])))
}

// Leaves out the cells that are blank, a dash or a repeated unit.
fn Reported.phrase(self, figures: [(FigureKind, Str)]) -> Text {
  var text = copy @result
  if not sheet.is_blank(@unit) and not text.ends_with(" {@unit}") { text.add(" {@unit}") }
  for (kind, cell) in figures {
    if not sheet.is_blank(cell) { text.add(" ({kind.label} {cell})") }
  }

  names.tidy(text)
}
