// A line's figures, if it has just one column for them.
pub fn under_lod(text: Str) -> List<FigureCell> { [FigureCell { kind: :lod, text }] }
pub fn under_loq(text: Str) -> List<FigureCell> { [FigureCell { kind: :loq, text }] }

test kind_called {
  "lod"             => :lod
  "dl"              => :lod
  "detection limit" => :lod
  "loq"             => :loq
  "loq (ppm)"       => none
}
