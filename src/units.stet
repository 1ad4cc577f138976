// Units of measurement. Units of one kind differ by a power of ten, so converting is always exact.
import unicode
import ./names

pub type Measure =
  | mass
  | volume
  | length
  | colonies
  | endotoxin
  | viscosity
  | conductance
  | angle
  | molarity

pub type Kind =
  | plain_number
  | simple(Measure)
  | ratio(Measure, Measure)
  | other(Text)  // A unit that we don't know, which matches only the same spelling.

// The unit is ten to the `power` of its kind's base unit.
pub data Unit { written: Text, kind: Kind, power: Int }

table simple_unit(spelling: Str) -> (Measure, Int)? {
  "kg"                               => (:mass, 3)
  "g"                                => (:mass, 0)
  "mg"                               => (:mass, -3)
  "ug" or "mcg"                      => (:mass, -6)
  "ng"                               => (:mass, -9)
  "l"                                => (:volume, 0)
  "dl"                               => (:volume, -1)
  "ml" or "cm3" or "cm³" or "cc"     => (:volume, -3)
  "ul"                               => (:volume, -6)
  "m"                                => (:length, 0)
  "cm"                               => (:length, -2)
  "mm"                               => (:length, -3)
  "um" or "micron" or "microns"      => (:length, -6)
  "nm"                               => (:length, -9)
  "cfu"                              => (:colonies, 0)
  "eu"                               => (:endotoxin, 0)
  "pa.s" or "pas"                    => (:viscosity, 0)
  "mpa.s" or "mpas" or "cp" or "cps" => (:viscosity, -3)
  "°" or "deg" or "degrees"          => (:angle, 0)
  else                               => none
}

// These differ from lengths only by their case.
table molar_unit(spelling: Str) -> (Measure, Int)? {
  "M"                             => (:molarity, 0)
  "mM"                            => (:molarity, -3)
  "uM" or "\u{b5}M" or "\u{3bc}M" => (:molarity, -6)
  "nM"                            => (:molarity, -9)
  else                            => none
}

// Ratios that have names of their own. A percentage is by mass unless it says otherwise.
table named_ratio(spelling: Str) -> (Measure, Measure, Int)? {
  "%" or "percent" or "%w/w" or "%m/m" => (:mass, :mass, -2)
  "ppm"                                => (:mass, :mass, -6)
  "ppb"                                => (:mass, :mass, -9)
  "%w/v" or "%m/v"                     => (:mass, :volume, 1)
  "%v/v"                               => (:volume, :volume, -2)
  "ms/cm"                              => (:conductance, :length, -1)
  "us/cm"                              => (:conductance, :length, -4)
  else                                 => none
}

// Reads what's after the slash, such as "g" or "100ml".
fn divisor(spelling: Str) -> (Measure, Int)? {
  for (count, zeros) in [("1000", 3), ("100", 2), ("10", 1)] {
    (measure, power) = try simple_unit(spelling.strip_prefix(count) else continue)
    return (measure, power + zeros)
  }

  simple_unit(spelling)
}

fn known_unit(written: Str) -> (Kind, Int)? {
  compact = written.replace("·", ".").replace("(", "").replace(")", "").replace(" ", "")

  // The micro sign and the Greek letter mu look the same, and both are in use.
  spelling = unicode.lower(compact).replace("\u{b5}", "u").replace("\u{3bc}", "u")
  if named_ratio(spelling) is some((top, bottom, power)) { return (:ratio(top, bottom), power) }

  (before, after) = spelling.cut('/')
  (top, top_power) = try (molar_unit(compact.cut('/').0) else simple_unit(before))
  per = after else return (:simple(top), top_power)
  (bottom, bottom_power) = try divisor(per)
  (:ratio(top, bottom), top_power - bottom_power)
}

// This keeps the rest of a misread number, as in "1 000" or "4 and NMT 7", from passing for a unit.
fn looks_like_unit(written: Str) -> Bool {
  first = written.char_list().first() else return false
  (unicode.is_letter(first) or first is '%' | '°')
    and not written.starts_with("to ")
    and not written.words().any(word => word[0].is_digit())
}

// Reads a unit, which is blank or a dash for a plain number, such as a pH.
pub fn read(text: Str) -> Unit? {
  written = names.tidy(text)
  if written is "" | "-" | "–" { return Unit { written: "", kind: :plain_number, power: 0 } }
  if known_unit(written) is some((kind, power)) { return Unit { written, kind, power } }
  if looks_like_unit(written) { Unit { written, kind: :other(written), power: 0 } } else { none }
}

// Returns the power of ten that turns a number in this unit into one in the target.
pub fn Unit.shift_to(self, target: Unit) -> Int? {
  if @kind == target.kind { @power - target.power } else { none }
}

pub fn Unit.is_same_as(self, other: Unit) -> Bool { @shift_to(other) == 0 }

pub fn Unit.is_convertible(self) -> Bool { @kind is :simple(_) | :ratio(_, _) }

// We know nothing about a plain number or an unknown unit, so those may be negative too.
pub fn Unit.may_be_negative(self) -> Bool { @kind is :plain_number | :other(_) | :simple(:angle) }
