// Reads the numeric wording that results and limits share: "12.4 %", "less than 0.05 percent" and
// "4.0 to 7.0".
import unicode
import ./names
import ./number { DecimalMark, Number }
import ./units { Unit }

pub data Edge { number: Number, is_included: Bool }
pub data Bounds { low: Edge?, high: Edge? }
pub type Extent = single(Number) | bounded(Bounds)
pub data Amount { extent: Extent, unit: Unit }

type Comparison = below | at_most | above | at_least

// A phrase comes before any other that it starts with. A word that may be abbreviated needs a space
// after it, since the point in "max.5" could belong to either side.
const comparisons: List<(Text, Comparison)> = [
  ("less than or equal to", :at_most),
  ("greater than or equal to", :at_least),
  ("<=", :at_most),
  ("≤", :at_most),
  ("nmt ", :at_most),
  ("not more than", :at_most),
  ("no more than", :at_most),
  ("at most", :at_most),
  ("maximum ", :at_most),
  ("max. ", :at_most),
  ("max ", :at_most),
  (">=", :at_least),
  ("≥", :at_least),
  ("nlt ", :at_least),
  ("not less than", :at_least),
  ("no less than", :at_least),
  ("at least", :at_least),
  ("minimum ", :at_least),
  ("min. ", :at_least),
  ("min ", :at_least),
  ("<", :below),
  ("less than", :below),
  ("below", :below),
  (">", :above),
  ("more than", :above),
  ("greater than", :above),
  ("above", :above),
]

// Returns what follows a lower-case phrase, which the text may have in any case.
pub fn after_phrase(text: Str, phrase: Str) -> Str? {
  from text

  if not text.first_bytes(phrase.size).equals_no_case_ascii(phrase) { return none }
  text[phrase.size..].trim()
}

fn is_sign(char: Char) -> Bool {
  char is '<' | '>' | '≤' | '≥' | '≦' | '≧' | '⩽' | '⩾' | '＜' | '＞' | '≪' | '≫'
}

const punctuation = ascii_set(".:()")

// Returns true for a comparison that has no number, such as "≥", "=>" or "NLT".
pub fn is_bare_comparison(text: Str) -> Bool {
  if text.is_empty() or text.bytes.any(byte => byte.is_digit()) { return false }
  if text.chars.any(char => is_sign(char)) {
    return not text.chars.any(char => unicode.is_letter(char))
  }

  words = text.lower_ascii().split_in(punctuation).list().join("")

  // The size is only a quick test. A phrase may end with a space.
  words is "gt" | "lt" | "gte" | "lte" | "over" | "under" | "exceeds" | "up to"
    or comparisons.any(
      ((phrase, _)) => 0 <= phrase.size - words.size <= 1 and words == phrase.trim()
    )
}

fn bounds_of(comparison: Comparison, number: Number) -> Bounds {
  match comparison {
    :below => Bounds { low: none, high: Edge { number, is_included: false } }
    :at_most => Bounds { low: none, high: Edge { number, is_included: true } }
    :above => Bounds { low: Edge { number, is_included: false }, high: none }
    :at_least => Bounds { low: Edge { number, is_included: true }, high: none }
  }
}

// Reads a number and its unit.
pub fn read_single(text: Str, mark: DecimalMark) -> (Number, Unit)? {
  (value, rest) = try number.read(text.trim(), mark)
  (value, try units.read(rest))
}

fn read_range(text: Str, mark: DecimalMark) -> Amount? {
  (low, rest) = try number.read(text, mark)
  for separator in ["to ", "–", "-"] {
    (low_unit_text, some(upper)) = rest.cut_text(separator) else continue
    low_unit = units.read(low_unit_text) else continue
    (high, unit) = read_single(upper, mark) else continue

    // In "2 - 5 x 10^3 cP", the low end may be either 2 or 2000.
    if low_unit.kind is :plain_number
        and number.has_exponent(upper.trim())
        and not number.has_exponent(text) {
      continue
    }

    if low_unit.kind is :plain_number or low_unit.is_same_as(unit) {
      bounds = Bounds {
        low: Edge { number: low, is_included: true },
        high: Edge { number: high, is_included: true },
      }

      return Amount { extent: :bounded(bounds), unit }
    }
  }

  none
}

// Returns none unless the whole text is a number, a bound or a range.
pub fn read(written: Str, mark: DecimalMark) -> Amount? {
  text = names.tidy(written)
  for (phrase, comparison) in comparisons {
    (value, unit) = try read_single(after_phrase(text, phrase) else continue, mark)
    return Amount { extent: :bounded(bounds_of(comparison, value)), unit }
  }

  if read_range(text, mark) is some(range) { return range }
  (value, unit) = try read_single(text, mark)
  Amount { extent: :single(value), unit }
}

// The last column says whether the word may also be a unit of time.
const trailing_words: List<(Text, Comparison, Bool)> = [
  ("max", :at_most, false),
  ("max.", :at_most, false),
  ("maximum", :at_most, false),
  ("min", :at_least, true),
  ("min.", :at_least, true),
  ("minimum", :at_least, false),
]

// Reads a bound such as "0.1 max" or "98.0 % min", from tidy text. `line_unit` is the text of the
// unit that the number has if it gives none.
pub fn read_trailing_bound(text: Str, line_unit: Str, mark: DecimalMark) -> Amount? {
  for (word, comparison, may_be_minutes) in trailing_words {
    if not text.last_bytes(word.size).equals_no_case_ascii(word) { continue }

    // The word is part of a unit in "mL/min" and "Vmax".
    start = text[..text.size - word.size]
    if start.char_list().last() is not some(' ' | '0'..='9' | '%' | '°') { return none }
    (value, unit) = try read_single(start, mark)
    known = if unit.kind is :plain_number { try units.read(line_unit) } else { unit }
    if may_be_minutes and not known.is_convertible() { return none }
    return Amount { extent: :bounded(bounds_of(comparison, value)), unit }
  }

  none
}

// The unit may be beside the number or in a column of its own. If it's in both, they must agree.
pub fn with_unit_column(take stated: Amount, column: Str) -> Amount? {
  unit = try units.read(column)
  if stated.unit.kind is :plain_number { return Amount { ..stated, unit } }
  if unit.kind is :plain_number or unit.is_same_as(stated.unit) { stated } else { none }
}
