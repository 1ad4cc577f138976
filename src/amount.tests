fn shown(text: Str) -> Text {
  amount = read(text, :point) else return "none"
  extent = match amount.extent {
    :single(value) => value.text()
    :bounded(bounds) => {
      low = bounds.low.map(edge => "{if edge.is_included { "[" } else { "(" }}{edge.number.text()}")
      high =
        bounds.high.map(edge => "{edge.number.text()}{if edge.is_included { "]" } else { ")" }}")
      "{low else ""}..{high else ""}"
    }
  }

  "{extent}|{amount.unit.written}"
}

test "a number may have a unit" {
  expect shown(each("12.4%", " 12.4 % ")) == "12.4|%"
  expect shown("-52.5") == "-52.5|"
  expect shown("1650 cm-1") == "1650|cm-1"
}

test "each wording of a bound says whether its edge is included" {
  expect shown("less than 0.05 percent") == "..0.05)|percent"
  expect shown(each("<5", "< 5", "Less Than 5", "below 5")) == "..5)|"
  expect shown(
    each(
      "<=5",
      "≤ 5",
      "NMT 5",
      "not more than 5",
      "no more than 5",
      "at most 5",
      "max 5",
      "Max. 5",
      "maximum 5",
      "less than or equal to 5",
    )
  ) == "..5]|"
  expect shown(each(">5", "more than 5", "greater than 5", "above 5")) == "(5..|"
  expect shown(
    each(
      ">=5",
      "≥5",
      "NLT 5",
      "not less than 5",
      "no less than 5",
      "at least 5",
      "min 5",
      "Min. 5",
      "minimum 5",
      "greater than or equal to 5",
    )
  ) == "[5..|"
}

test "a range includes both ends" {
  expect shown(each("4.0 to 7.0", "4.0-7.0", "4.0 – 7.0")) == "[4.0..7.0]|"
  expect shown(each("98-102 %", "98% - 102%", "98 % to 102 %")) == "[98..102]|%"
  expect shown(each("-53 to -52 °", "-53° - -52°")) == "[-53..-52]|°"
}

test "a range is refused if its power of ten may or may not be for both ends" {
  expect shown(each("2 - 5 x 10^3 cP", "2.0 to 5.0e3", "2–5×10^3 cP", "-5 to -2e-3")) == "none"
  expect shown("2 x 10^3 - 5 x 10^3 cP") == "[2000..5000]|cP"
  expect shown("2 cP - 5 x 10^3 cP") == "[2..5000]|cP"
}

test "wording that can't be read in full is refused" {
  expect shown(
    each("", "<", "< LOQ", "max.5", "about 5", "1,500", "1 000", "1.2.3", "5 ± 1", "1 ppm to 2 %")
  ) == "none"
}
