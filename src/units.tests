fn unit(text: Str) -> Unit { read(text) else panic("it's a unit") }
fn shift(from: Str, to: Str) -> Int? { unit(from).shift_to(unit(to)) }

test "shares of a mass convert" {
  expect shift(each("%", "percent", "Per Cent", "% w/w", "% (m/m)", "g/100 g"), "ppm") == 4
  expect shift(each("mg/g", "g/kg"), "ppm") == 3
  expect shift("mg/100g", "ppm") == 1
  expect shift(each("mg/kg", "\u{b5}g/g", "\u{3bc}g/g", "mcg/g", "MG/KG"), "ppm") == 0
  expect shift(each("ppb", "ug/kg", "ng/g", "ug/1000 g"), "ppm") == -3
}

test "other kinds of unit convert" {
  expect shift(each("% w/v", "% m/v", "g/dL", "g/100 mL"), "mg/L") == 4
  expect shift(each("g/cm3", "g/cm³", "g/cc", "kg/L", "mg/uL"), "g/mL") == 0
  expect shift("% v/v", "mL/L") == 1
  expect shift("CFU/10 g", "cfu/g") == -1
  expect shift("EU/mg", "EU/g") == 3
  expect shift("Pa·s", each("mPa·s", "cP")) == 3
  expect shift("mS/cm", "µS/cm") == 3
  expect shift("mm", each("µm", "microns")) == 3
  expect shift("m", "nm") == 9
  expect shift("cm", "mm") == 1
  expect shift("deg", "°") == 0
}

test "units of different kinds don't convert" {
  expect shift("%", each("% w/v", "% v/v", "mg/L", "mg", "CFU/g", "", "% dried basis")) is none
  expect shift("CFU/g", "CFU/mL") is none
}

// What a unit measures, and the power of ten that it is of the family's smallest member. These come
// from the units' definitions, and use none of the program's kinds.
data Known { spelling: Text, measures: Text, zeros: Int }

fn family(measures: Str, members: [(Str, Int)]) -> List<Known> {
  members.flat_map(((spellings, zeros)) => {
    spellings.split(',').map(spelling => Known { spelling: spelling.trim(), measures, zeros })
  })
}

fn simple_units() -> List<Known> {
  family("mass", [("ng", 0), ("ug, mcg, µg", 3), ("mg", 6), ("g", 9), ("kg", 12)])
    + family("volume", [("uL", 0), ("mL, cm3, cm³, cc", 3), ("dL", 5), ("L", 6)])
    + family("length", [("nm", 0), ("um, micron, microns", 3), ("mm, MM", 6), ("cm", 7), ("m", 9)])
    + family("molarity", [("nM", 0), ("uM, \u{b5}M, \u{3bc}M", 3), ("mM", 6), ("M", 9)])
    + family("colonies", [("CFU", 0)])
    + family("endotoxin", [("EU", 0)])
    + family("viscosity", [("mPa.s, mPas, cP, cps", 0), ("Pa.s, Pas", 3)])
    + family("angle", [("°, deg, degrees", 0)])
}

// Each simple unit, each of those in a given amount, and the units that have names of their own.
fn known_units() -> List<Known> {
  amounts = family("mass", [("mg", 6), ("g", 9), ("10 g", 10), ("100 g", 11), ("kg, 1000 g", 12)])
    + family("volume", [("mL", 3), ("100 mL", 5), ("L", 6)])
  ratios = simple_units().flat_map(top => amounts.map(bottom => Known {
    spelling: "{top.spelling}/{bottom.spelling}",
    measures: "{top.measures} per {bottom.measures}",
    zeros: top.zeros - bottom.zeros,
  }))

  simple_units()
    + ratios
    + family("mass per mass", [("ppb", -9), ("ppm", -6), ("%, percent, % w/w, % m/m", -2)])
    + family("mass per volume", [("% w/v, % m/v", 9 - 5)])  // A gram in 100 mL.
    + family("volume per volume", [("% v/v", -2)])
    + family("conductivity", [("uS/cm", 0), ("mS/cm", 3)])
    + family("nothing", [("", 0)])
}

test "any two units convert only if they measure the same thing, and then by their sizes" {
  all = known_units().map(known => (known, unit(known.spelling)))
  for (from, from_unit) in all {
    for (to, to_unit) in all {
      expected = if from.measures == to.measures { some(from.zeros - to.zeros) } else { none }
      expect (from.spelling, to.spelling, from_unit.shift_to(to_unit))
        == (from.spelling, to.spelling, expected)
    }
  }
}

test "of the known units, only an angle or a plain number can be negative" {
  for known in known_units() {
    expect unit(known.spelling).may_be_negative() == (known.measures is "angle" | "nothing")
  }

  expect unit("°C").may_be_negative()
}

test "a unit that's only like a known one converts to none of them" {
  other = unit(each("IU/g", "MPN/g", "PFU/g", "U/mg", "mmol/L", "ppt", "cSt", "mg/25 g", "mg/g/h"))
  expect known_units().all(known => other.shift_to(unit(known.spelling)) is none)
}

test "an unknown unit matches only its own spelling" {
  expect shift("mg KOH/g", " mg  KOH/g") == 0
  expect shift("mU/g", "MU/g") is none
  expect shift("°C", each("°F", "°")) is none
}

test "the rest of a number isn't a unit" {
  expect read(each(",500", "000 CFU/g", "4 %", "^3", "and NMT 7.0", "± 0.2", "to -2")) is none
}
