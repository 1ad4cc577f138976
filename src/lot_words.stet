// Tells the label of a lot's header from other mentions of a lot.
//
// A label is recognized narrowly and a mention widely, since a header that goes unnoticed would add
// one lot's results to another's.
import unicode
import ./names

const punctuation = ascii_set(" .:#/-_()")
const spacing = ascii_set(" -_()")

fn is_lot_word(word: Str) -> Bool { word is "lot" | "batch" }

fn is_material_word(word: Str) -> Bool {
  word is "product" | "material" | "item" | "article" | "grade"
}

fn is_numbering(word: Str) -> Bool { word is "no" | "nr" | "number" | "id" | "code" }
fn is_property(word: Str) -> Bool { word is "size" | "quantity" | "weight" | "date" }
fn is_frequency(word: Str) -> Bool { word is "every" | "each" | "per" | "skip" }

fn is_qualifier(word: Str) -> Bool {
  word is "of" | "the" | "net" | "gross" | "total" | "mfg" | "mfg." | "manufacture"
    | "manufacturing" | "production" | "release" | "retest" | "expiry" | "expiration"
}

// Returns true for a label such as "Lot" or "Batch No.".
pub fn is_lot_label(label: Str) -> Bool {
  lower = label.lower_ascii()
  words = lower.split_in(punctuation).filter(word => not word.is_empty() and not is_numbering(word))
  not words.is_empty() and words.all(word => is_lot_word(word))
}

// Returns true for a label such as "Product" or "Material code".
pub fn is_material_label(label: Str) -> Bool {
  lower = label.lower_ascii()
  lower.split_in(punctuation).any(word => is_material_word(word))
    and lower.split_in(punctuation).all(word => {
      is_material_word(word) or is_numbering(word) or word is "" | "name" | "description"
    })
}

// Returns false for a placeholder, or for the next label in a row of them, such as "Mfg date".
pub fn may_be_lot_number(text: Str) -> Bool {
  if text.bytes.any(byte => byte.is_digit()) { return true }
  lower = text.lower_ascii()
  words = words_of(lower).filter(word => not word.is_empty())
  lower is not "n/a" | "none" | "unknown" | "pending" | "tbd"
    and not is_material_label(text)
    and not words.any(word => is_property(word))
    and not words.all(word => is_lot_word(word) or is_numbering(word) or is_qualifier(word))
}

fn words_of(text: Str) -> List<Str> {
  unicode.split_where(text, char => not unicode.is_letter(char) and not char.is_digit())
}

// Returns true for a word such as "Lots", "LotNo", "lot12" or "SupplierLot", but not for "pilot".
fn is_like_lot_word(word: Str) -> Bool {
  lower = word.lower_ascii()
  if lower.contains("batch") or word.ends_with("Lot") { return true }
  rest = lower.trim_prefix("sub").strip_prefix("lot") else return false
  rest.size <= 1 or is_numbering(rest) or rest.bytes.any(byte => byte.is_digit())
}

fn mentions_lot(text: Str) -> Bool { words_of(text).any(word => is_like_lot_word(word)) }

fn main_words(lower: Str) -> List<Str> {
  lower.split_in(spacing).filter(word => not word.is_empty() and not is_qualifier(word))
}

// Returns true for a phrase that can't say which lot is meant, such as "Lot size" or "every batch".
fn is_general(phrase: Str) -> Bool {
  lower = phrase.lower_ascii()
  words = main_words(lower)
  [first, second, ..] = words else return false
  if is_lot_word(first) {
    rest = words[2..].join(" ")
    return is_property(second)
      and not words_of(rest).any(word => is_like_lot_word(word) or is_numbering(word))
  }

  words.size == 2 and is_lot_word(second) and (is_property(first) or is_frequency(first))
}

// Returns true if the cell may be meant to say which lot some results are for.
pub fn may_name_lot(cell: Str) -> Bool {
  text = names.visible(cell)

  // Most cells have neither word, and this spares splitting them.
  lower = text.lower_ascii()
  if not lower.contains("lot") and not lower.contains("batch") { return false }
  text.split(':').any(phrase => mentions_lot(phrase) and not is_general(phrase))
}

// Returns true if a line starts with a phrase such as "Skip lot", and has anything after it.
fn has_frequency_label(cells: [Text]) -> Bool {
  start = cells.find_where(cell => not names.visible(cell).is_blank()) else return false
  lower = names.visible(cells[start]).lower_ascii()
  (label, after_colon) = lower.cut(':')
  [first, second] = main_words(label) else return false
  is_frequency(first)
    and is_lot_word(second)
    and (start + 1 < cells.size or not (after_colon else "").is_blank())
}

// Returns true if a line that names no known test may be meant to say which lot comes next.
pub fn may_start_lot(cells: [Text]) -> Bool {
  cells.any(cell => may_name_lot(cell)) or has_frequency_label(cells)
}
