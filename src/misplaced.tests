import ./certificate { outline }
import ./review { Name, reviews }

const out_of_place = "this looks like a result, but isn't in the columns for one"

test "a result that's out of its columns isn't passed over" {
  line = each("Lead;50 ppm", "Lead: 50 ppm", "3,Lead,50 ppm", ",,Lead,fails")
  expect outline("Lot,A\npH,5\nLead,1 ppm\n{line}") == "4: {out_of_place}"
  expect outline("Lot,A\nFrequency,Test,Result\n{each("", "Batch,")}Lead,50 ppm")
    == "3: {out_of_place}"

  // Two ditto marks quote all that's between them.
  expect outline("Lot,A\nTest,Result,Method\npH,5,\"\nLead,50 ppm,\"") == "4: {out_of_place}"
}

test "a result such as <LOQ that's out of its columns isn't passed over either" {
  line = each("Lead;<LOQ (LOD 50 ppm)", "Lead: BDL", "3,Lead,below LOD")
  expect outline("Lot,A\npH,5\nLead,1 ppm\n{line}") == "4: {out_of_place}"
}

test "a test's name on another line isn't a result" {
  line = each("Lead: by ICP-MS", "Tested for,Lead,pH", "Lead: soluble,5 ppm", "\"Soluble\nLead\",5")
  expect outline("Lot,A\n{line}\npH,5").ends_with(", pH=5")
  expect outline("Lot,A\nTest,Method,Result\nAcidity,pH,5") == "A: Acidity=5"
  expect outline("Lot,A\nMethod,Test,Result\n\"Lead\nby ICP\",Lead,5") == "A: Lead=5"
}

type Slip = Int where 0 <= it <= 3

test "no lot passes beside a failing result, however that line is laid out" (
  columns_before: Slip,
  cells_before: Slip,
  name: Name,
  is_quoted: Bool,
  is_among_dittos: Bool,
) {
  (separator, used) = (each(",", ";", "\t", "|"), each(",", ";", "\t", "|", ": "))
  start = "x{separator}".repeat(columns_before)
  ditto = if is_among_dittos { "{separator}\"" } else { "" }
  (quote, test) =
    (if is_quoted { "\"" } else { "" }, if name is :unknown | :marked { "Fat" } else { name.text })
  text = "Lot: A\n{start}Test,Result,Method\n{start}Ash,0.2 %\n{start}Water,0.2 %\n".replace(
    ",",
    separator,
  )
    + "{start}{name.text}{separator}0.2 %{ditto}\n"
    + "{"y{used}".repeat(cells_before)}{quote}{test}{quote}{used}{each("0.6 %", "fails")}{ditto}\n"
  lots = reviews(text, separator: none) catch _ {
    expect used != separator or cells_before != columns_before or is_among_dittos
    return
  }

  expect lots[0].outcome == :failing
}
