// Guesses what separates a certificate's cells.
import csv

const separators: List<csv.Separator> = ['\t', ';', '|', ',']
const lines_to_sample = 200

// An address or a decimal comma can mislead a guess from the shape of the rows, so this looks for
// the separator that sets off the most test names. A comma is the likeliest to be mere punctuation,
// so it loses a tie.
pub fn guess_separator(text: Str, is_test: fn(Str) -> Bool) -> csv.Separator {
  sample = text.split('\n').list()
  var best = csv.guess_separator(text), most = 0
  for separator in separators {
    found = sample.first_items(lines_to_sample).count(line => {
      line.has(separator)
        and line.split(separator).any(cell => is_test(cell.trim().trim_chars("\"")))
    })

    if found > most { (best, most) = (separator, found) }
  }

  best
}
