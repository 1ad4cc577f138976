import server/scenarios
import ./certificate { outline, read_text }
import ./main { csv_report, metals, run_csv }

// Lots that share a number, but may be of different materials.

test "two materials or two lots that share a number aren't pooled" {
  text = each(
    "Product,Starch\nLot,1\npH,5\nProduct,Talc\nLot,1\nLead,1",
    "Lot,1\nMaterial name: Starch\npH,5\nLot,1\nMaterial name: Talc\nLead,1",
    "Lot,1\nItem No.,7,Grade,A\npH,5\n\nItem No.,7,Grade,B\nLead,1",
    "Lot,1\nProduct,Test,Result\nStarch,pH,5\n\n\nTalc,Lead,1",
    "Lot,1\nProduct,Test,Result\nStarch,pH,5\n\nTalc,Color,white\n,Lead,1",
    "Lot,1\nTest,Result,Note\npH,5,Product: Starch\n\n\nLead,1,Product: Talc",
    "Lot,A\nBatch,1\npH,5\nLot,B\nBatch,1\nLead,1",
  )

  expect outline(text).starts_with("6: this result may not be for the same lot as line 3")
}

test "of two faults, a doubtful header is named before a shared number" {
  text = "Lot,A\npH,5\nLot No.,B\nBatch: A\npH,5"
  expect outline(text).starts_with("5: this result may not be for the same lot")
  expect outline("{text}\nOur lot Z\npH,5").starts_with("6: this may start a lot")
}

test "one material's lot goes on over pages, and a column of items isn't of materials" {
  expect outline("Product,Talc\nLot,A\npH,5\nPRODUCT: talc\nBatch,A\nLead,1").ends_with(", Lead=1")
  expect outline("Lot,A\nItem,Product,Test,Result\n1,Talc,pH,5\n2,,Lead,1") == "A: pH=5, Lead=1"
  same = each(
    "Product,Test,Result\nTalc,pH,5\n{each("Talc,Tin,1\n", "Page 2\nTalc", "Product,Talc\n")},Lead,1",
    "Product,Talc\nTest,Result,Note\npH,5\nLead,1,{each("Product: talc", "Grade: USP")}",
  )

  expect outline("Lot,A\n{same}").ends_with(", Lead=1")
}

// Ways to write a result whose true lot takes two names to identify.
table Nesting   | form: Str {
  product_above | "Product,OUTER\nGrade,USP\nLot,INNER\nRESULT"
  product_below | "Lot,INNER\nSupplier,Acme,Material code: OUTER\nRESULT"
  with_mention  | "Product,OUTER,Supplier lot,7\nLot,INNER\nRESULT"
  product_cell  | "Lot,INNER\nTest,Result,Product name\nRESULT,OUTER"
  cell_above    | "Lot,INNER\nTest,Result,Product\nTin,1,OUTER\nRESULT"
  beside_result | "Lot,INNER\nTest,Result,Note\nRESULT,Grade: OUTER"
  in_headings   | "Lot,INNER\nTest,Result,Product: OUTER\nRESULT"
  batch_of_lot  | "Lot,OUTER\nBatch,INNER\nRESULT"
  code_of_lot   | "Lot No.: OUTER\nTin,1\nLot code: INNER\nRESULT"
  one_header    | "Lot,INNER,OUTER\nRESULT"
}

type Choice = Int where 0 <= it <= 1

test "the results of different lots are never pooled, and a lot can go on to another page" (
  pages: List<(Choice, Choice)>,
) {
  nesting = each(Nesting.all)
  var truth: List<(Choice, Choice)> = [(0, 0)], text = ""
  truth.extend(pages)
  for page, (outer, inner) in truth {
    named = nesting.form.replace("OUTER", "{outer}").replace("INNER", "{inner}")
    text.add("Page,{page}\n{named.replace("RESULT", "pH,{outer}.{inner}")}\n")
  }

  certificate = read_text(text) catch _ {
    // A number may only be in doubt if it comes back after something else.
    truth.dedup()
    expect Set.of(truth.map(pair => pair.1)).size < truth.size
    return
  }

  for lot in certificate.lots {
    results = lot.lines.filter(line => line.test == "pH")
    expect results.all(line => line.reported == results[0].reported)
  }
}

test "two materials aren't pooled when their lines also mention a lot" with scenarios {
  input = """
    Product,Starch,Supplier lot,7
    Lot,A
    Iron,5,ppm
    Product,Talc,Supplier lot,8
    Lot,A
    Zinc,5,ppm
    """
  expect run_csv(metals, input) == csv_report(2, "", [
    "stdin:6: this result may not be for the same lot as line 3, since the material or the kind of header has changed",
  ])
}
