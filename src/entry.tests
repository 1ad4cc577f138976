// Which rows start a lot, and which only mention one.
import server/scenarios
import ./certificate { outline }
import ./main { csv_report, metals, run_csv }
import ./names

test "a lot header has several spellings" {
  header = each("LOT,B", "Lot No.,B", "Lot #,B,", "Batch number:,B", "Batch: B", "Lot/Batch ID,B")
  expect outline("Lot,A\n{header}\npH,5") == "A: ; B: pH=5"
}

test "a heading or a placeholder isn't a lot's number" {
  header = each("Lot No.,Mfg date,Expiry", "Batch,Product", "Lot,No.", "Lot,n/a", "Lot: -")
  expect outline("{header}\nA1\npH,5\n{header}\nB2\nLead,1")
    == "1: the lot header has no lot number"
}

test "headers that differ only in a later cell start different lots" {
  expect outline("Lot,A,drum 1\npH,5\nLot: A,drum 2\nLead,1")
    == "A | drum 1: pH=5; A | drum 2: Lead=1"
}

test "results after a doubtful header don't join the lot before it" {
  header = each("Lot B", "Lot2", "Supplier batch,B", "Product,Starch,Lot,B")
  expect outline("Lot,A\n{header}\npH,5").starts_with("2: this may start a lot")
  expect outline("Lot,A\n,Lot,B\npH,5") == "2: this result has no test name"
}

test "a header in a form that we don't know is never passed over" {
  header = each(
    "Lot B (mfg date 2026-01-01)",
    "Lot B date,2026-01-01",
    "Date of batch 2,2026-01-01",
    "Lot No./Date,B",
    "Lot date/No.,B",
    "Lot date and number,B",
    "Lot size: 5 t Lot: B",
    "Lot size 5 t for batch B",
    "\u{feff}Lot,B",  // Two files were joined.
    "Note,\"see below\nLot,B\nLead,1\"",
    "{each("LotNo", "LOTID", "Lots", "Sublot", "Sub-lot", "SupplierLot", "Batches", "BatchNo")},B",
    each("Batch2", "LotB", "LOTA12", "[Lot B]", "*Lot* B", "Lot=B", "Lot;B", "Lot–B", "Lot№2"),
  )

  expect outline("Lot,A\n{header}\npH,5").starts_with("2: this may start a lot")
}

test "no invisible character changes a name or hides a lot, wherever it is" {
  unseen = each("\u{ad}", "\u{200b}", "\u{200d}", "\u{200e}", "\u{2060}", "\u{feff}")
  name = each("Lot No", "Batch ID")
  at = each(0..=name.size)
  marked = "{name[..at]}{unseen}{name[at..]}"
  expect names.key("{unseen} {marked}") == names.key(name)
  expect outline("Lot,A\n{marked},B\npH,5").starts_with("2: this may start a lot")
}

test "a lot's size or date isn't a header, and nor is a word that only looks like lot" {
  remark = each(
    "Lot {each("size", "quantity", "weight", "date")},5",
    "Batch size: 5 t",
    "Batch size 500 kg",
    "Lot net weight (kg),500",
    "Batch manufacturing date,2026-01-01",
    "Date of batch release: 2026-01-01",
    "Tin,1,every batch",
    each("Pilot plant", "Gel clot", "Lotion grade", "Allotted to,Acme"),
  )

  expect outline("Lot,A\n{remark}\npH,5").ends_with(", pH=5")
}

test "a phrase such as skip lot mentions a lot just when it's the label of something" {
  phrase =
    "{each("Skip ", "skip-", "EVERY ", "Each production ", "\u{200b}Per ")}{each("lot", "Batch")}"
  label = each("@,B", "@: B", "@ :,B", "@,,B", ",,@,B", "\u{200b},@,B").replace("@", phrase)
  expect outline("Lot,A\n{label}\npH,5").starts_with("2: this may start a lot")
  expect outline("Lot,A\n{phrase},Test,Result\nB,pH,5") == "2: {lot_in_column}"

  harmless =
    each("@", "@:,,", "Tin,@,1", "Frequency: @,B", "Note,Test,Result\n@,Lead,1\nTest,Result")
  expect outline("Lot,A\n{harmless.replace("@", phrase)}\npH,5").ends_with(", pH=5")
}

test "results on either side of Skip lot,B aren't pooled" with scenarios {
  input = """
    Lot,A
    Every batch
    Iron,5,ppm
    Skip lot,B
    Zinc,5,ppm
    """
  expect run_csv(metals, input)
    == csv_report(2, "", ["stdin:4: this may start a lot, but isn't a header such as Lot,A123"])
}

test "other mentions of a lot are harmless" {
  expect outline("Batch certificate\nLot,A\nLot size,5 t\nBatch uniformity,pass\nThis lot complies")
    == "A: Lot size=5 t, Batch uniformity=pass, This lot complies="
}

test "lots in a column aren't pooled" {
  expect outline("Lot,A\nTest,Result,{each("Supplier lot", "LotNo", "Batch (ours)")}\npH,5,B")
    == "2: {lot_in_column}"
  expect outline("Lot,A\nSample,Test,Result\n{each("Lot B", "batch 2")},pH,5")
    == "3: {lot_in_column}"
  expect outline("Lot,A\nTest,Result,Note\npH,5,\"see\nLot,B\"\nLead,1") == "3: {lot_in_column}"
  expect outline("Lot,A\nTest,Result,Frequency\npH,5,{each("Every batch", "skip-lot")}")
    == "A: pH=5"
}
