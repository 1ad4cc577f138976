import ./figure { under_lod, under_loq }

test "a unit that's in both cells is shown once" {
  expect Reported { result: each("5", "5 mg"), unit: "mg" }.text() == "5 mg"
  expect Reported { result: "5 mg", unit: "g" }.text() == "5 mg g"
}

test "only words such as <LOQ show the LOQ column by that name, after an LOD that's before it" {
  lod_first = Reported { result: "BLQ", figures: under_lod("n/a") + under_loq("2") }
  loq_first = Reported { result: "BLQ", figures: under_loq("2") + under_lod("1") }
  expect lod_first.shown() == "BLQ (LOD n/a) (LOQ 2)"
  expect loq_first.shown() == "BLQ (LOQ 2)"
  result = each("ND", "BDL", "<LOD", "5")
  expect Reported { ..lod_first, result }.shown() == "{result} (LOD n/a)"
  expect Reported { ..loq_first, result }.shown() == "{result} (LOD 2)"
}
