fn unit(text: Str) -> Unit { read(text) else panic("it's a unit") }
fn shift(from: Str, to: Str) -> Int? { unit(from).shift_to(unit(to)) }

test "shares of a mass convert" {
  expect shift(each("%", "percent", "Per Cent", "% w/w", "% (m/m)", "g/100 g"), "ppm") == 4
  expect shift(each("mg/g", "g/kg"), "ppm") == 3
  expect shift("mg/100g", "ppm") == 1
  expect shift(each("mg/kg", "\u{b5}g/g", "\u{3bc}g/g", "mcg/g", "MG/KG"), "ppm") == 0
  expect shift(each("ppb", "ug/kg", "ng/g", "ug/1000 g"), "ppm") == -3
}

test "other kinds of unit convert" {
  expect shift(each("% w/v", "% m/v", "g/dL", "g/100 mL"), "mg/L") == 4
  expect shift(each("g/cm3", "g/cm³", "g/cc", "kg/L", "mg/uL"), "g/mL") == 0
  expect shift("% v/v", "mL/L") == 1
  expect shift("CFU/10 g", "cfu/g") == -1
  expect shift("EU/mg", "EU/g") == 3
  expect shift("Pa·s", each("mPa·s", "cP")) == 3
  expect shift("mS/cm", "µS/cm") == 3
  expect shift("mm", each("µm", "microns")) == 3
  expect shift("m", "nm") == 9
  expect shift("cm", "mm") == 1
  expect shift("deg", "°") == 0
}

test "units of different kinds don't convert" {
  expect shift("%", each("% w/v", "% v/v", "mg/L", "mg", "CFU/g", "", "% dried basis")) is none
  expect shift("CFU/g", "CFU/mL") is none
}

test "an unknown unit matches only its own spelling" {
  expect shift("mg KOH/g", " mg  KOH/g") == 0
  expect shift("mU/g", "MU/g") is none
  expect shift("°C", each("°F", "°")) is none
}

test "the rest of a number isn't a unit" {
  expect read(each(",500", "000 CFU/g", "4 %", "^3", "and NMT 7.0", "± 0.2")) is none
}
