// Knows the words for a result that's below a limit of the method, such as "<LOQ" or "BDL".
import ./figure { FigureCell, FigureKind, Sources }
import ./number { DecimalMark }

const phrases: List<Text> = ["< ", "<", "less than ", "below "]
const abbreviations: List<(Text, FigureKind)> = [("blq", :loq), ("bql", :loq), ("bdl", :lod)]

// The words name a `kind` of figure. `detail` is whatever follows them.
pub data BelowLimit { kind: FigureKind, detail: Str }

// Reads the words from the start of tidy text.
pub fn read(text: Str) -> BelowLimit? {
  lower = text.lower_ascii()
  start = phrases.first_where(phrase => lower.starts_with(phrase))?.size else 0
  for (name, kind) in if start == 0 { abbreviations } else { figure.labels } {
    if not lower[start..].starts_with(name) { continue }
    rest = text[start + name.size..]
    if rest.is_empty() or not rest[0].is_letter() {
      return BelowLimit { kind, detail: rest.trim() }
    }
  }

  none
}

// Returns every place on the line that may give these words a figure.
pub spec fn BelowLimit.sources(
  self,
  figures: [FigureCell],
  unit: Str,
  mark: DecimalMark,
) -> Sources {
  Sources { own: @detail, columns: figures, unit, mark }
}
