// Knows the words of a certificate's headings.
//
// A column is only read if its whole heading is one that we know. A heading's single words are for
// noticing a column that we'd be wrong to ignore.
import ./figure { FigureKind }
import ./names

pub type LimitHeading = whole | min | max | typical

pub type Heading = test_name | result_value | unit | figure(FigureKind) | limit(LimitHeading)

table heading_of(key: Str) -> Heading? {
  "test" or "tests" or "test name" or "parameter" or "analyte" => :test_name
  "result" or "results" or "test result" or "value" or "found" => :result_value
  "unit" or "units" or "uom"   => :unit
  "limit" or "specification" or "spec" or "specification limit" => :limit(:whole)
  "requirement" or "acceptance criteria" or "acceptance criterion" => :limit(:whole)
  "min" or "minimum"           => :limit(:min)
  "max" or "maximum"           => :limit(:max)
  "typical" or "typical value" => :limit(:typical)
  else                         => none
}

// Reads a whole heading. One for limits may also be plural, or end with a point.
pub fn meaning_of(cell: Str) -> Heading? {
  key = names.key(cell)
  if heading_of(key.trim_suffix(".").trim_suffix("s")) is :limit(which) { return :limit(which) }
  heading_of(key) else :figure(try figure.kind_called(key))
}

type Role =
  | result  // It says that a column has results.
  | qualifier  // It only says which results.
  | topic  // A heading that starts or ends with it is about the results, and has none of its own.
  | other

table role_of(word: Str) -> Role {
  "result" or "results" or "value" or "values" or "found" or "actual" or "observed" => :result
  "observation" or "measured" or "retest" or "repeat" or "duplicate" or "replicate" => :result
  "st" or "nd" or "rd" or "th" or "first" or "second" or "initial" or "final" => :qualifier
  "test" or "mean" or "average"    => :qualifier
  "target" or "nominal" or "expected" or "reference" or "standard" or "lower" or "upper" => :topic
  "date" or "period" or "interval" or "due" or "next" or "expiry" or "by" or "on" => :topic
  "method" or "unit" or "units" or "status" or "type" or "comments" or "remarks" => :topic
  "uncertainty" or "not" or "none" => :topic
  else                             => role_of_unlisted(word)
}

// A single letter labels a result, and any heading for limits is a topic.
fn role_of_unlisted(word: Str) -> Role {
  if word.size <= 1 { return :qualifier }
  if heading_of(word.trim_suffix("s")) is :limit(_) { :topic } else { :other }
}

const punctuation = ascii_set("0123456789 #()[].,:/-")

// Returns a heading's words, without its numbers.
fn words_of(heading: Str) -> List<Text> {
  var key = names.key(names.without_footnote_marks(heading))
  if key.contains("test") {
    key = key.replace("re-test", "retest").replace("re test", "retest")
  }

  key.split_in(punctuation).filter(word => not word.is_empty()).map(word => "{word}")
}

// Returns true for "Retest (ppm)" or "Third result", but not for "Retest date" or "Typical value".
pub fn heads_results(cell: Str) -> Bool {
  if not words_of(cell).any(word => role_of(word) is :result) { return false }
  words = words_of(names.without_footnotes(cell))
  role_of(words.first() else "") is not :topic and role_of(words.last() else "") is not :topic
}

// A line that may be only a remark can also have a sentence, or a cell such as "Retest: June".
pub fn is_short_heading_of_results(cell: Str) -> Bool {
  (label, value) = cell.trim_suffix(":").cut(':')
  if value is not none and label.bytes.last() is some(byte) and byte.is_letter() { return false }
  if not heads_results(cell) { return false }
  words = words_of(names.without_footnotes(cell))
  words.count(word => role_of(word) is not :result | :qualifier) <= 1
}

// Returns true for a heading such as "Max", "Specification (USP)" or "Limit of quantitation".
pub fn mentions_limit_or_figure(cell: Str) -> Bool {
  heading = names.without_footnotes(cell)
  meaning_of(heading) is :limit(_) | :figure(_)
    or words_of(heading).any(word => meaning_of(word) is :limit(_) | :figure(_))
}
