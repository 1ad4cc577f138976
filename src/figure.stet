// A figure is a limit that a laboratory gives for its method. It can't see anything below its limit
// of detection (LOD), and can't measure anything below its limit of quantitation (LOQ).

pub table FigureKind | label: Str {
  lod                | "LOD"
  loq                | "LOQ"
}

// A line's cell in a column of figures. The column's heading gives the `kind`.
pub data FigureCell { kind: FigureKind, text: Text }

// The names for a figure, in a heading or in a cell. A cell may have several, in this order.
pub const labels: List<(Text, FigureKind)> = [
  ("detection limit", :lod),
  ("lod", :lod),
  ("loq", :loq),
  ("dl", :lod),
]

pub fn kind_called(key: Str) -> FigureKind? { labels.first_where(((label, _)) => label == key)?.1 }

// Returns the kind of figure that the text's first words name.
pub fn kind_at_start(text: Str) -> FigureKind? {
  lower = text.lower_ascii()
  labels.first_where(((label, _)) => lower.starts_with(label))?.1
}
