fn stated(text: Str) -> Amount { amount.read(text, :point) else panic("it's an amount") }

fn limit_of(text: Str, rounding: Round? = :half_up, places: Int? = none) -> NumericLimit {
  written = stated(text)
  :bounded(bounds) = written.extent else panic("it's a bound")
  NumericLimit(bounds, written.unit, rounding, places)
}

fn fit(limit_text: Str, result_text: Str, rounding: Round? = :half_up) -> Fit? {
  if limit_of(limit_text, rounding).assess(stated(result_text)) is :compared(found) {
    found
  } else {
    none
  }
}

test "a result is rounded once, to the limit's places" {
  expect fit("NMT 0.02 %", each("0.02 %", "0.024 %", "0.02499999999999999999999 %")) == :inside
  expect fit("NMT 0.02 %", each("0.025 %", "0.03 %")) == :outside
  expect fit("98.0 to 101.5 %", each("97.95 %", "101.549 %")) == :inside
  expect fit("98.0 to 101.5 %", each("97.949 %", "101.55 %")) == :outside
}

test "the declared rounding decides a tie" {
  expect fit("NMT 0.02 %", "0.025 %", each(Round.half_even, Round.down)) == :inside
  expect fit("NMT 0.03 %", "0.035 %", :half_even) == :outside
  expect fit("NMT 0.02 %", "0.0201 %", none) == :outside
  expect fit("-53 to -52 °", "-53.5 °") == :outside
  expect fit("-53 to -52 °", "-51.5 °") == :inside
}

test "declared places replace the limit's own" {
  expect limit_of("NMT 0.1 %", places: 2).assess(stated("0.14 %")) == :compared(:outside)
  expect limit_of("NMT 0.1 %").assess(stated("0.14 %")) == :compared(:inside)
}

test "a result is converted before it's rounded" {
  expect fit("NMT 0.02 %", "249.6 ppm") == :inside
  expect fit("NMT 0.02 %", "250 ppm") == :outside
  expect limit_of("NMT 5 ppm").assess(stated(each("1 mg/L", "1"))) == :wrong_unit
}

test "a length doesn't meet a limit in millimolar" {
  expect limit_of("NMT 5 mM").assess(stated("100 µm")) == :wrong_unit
  expect fit("NMT 5 mM", "100 µM") == :inside
}

test "a bound passes only if all that it allows would pass" {
  expect fit("NMT 0.0 %", "< 0.05 %") == :inside
  expect fit("NMT 0.0 %", "<= 0.05 %") == :straddling
  expect fit("NMT 10 ppm", "less than 0.05 percent") == :straddling
  expect fit("NMT 10 ppm", "> 10 ppm") == :straddling
  expect fit("NMT 10 ppm", "> 10 ppm", none) == :outside
  expect fit("98.0 to 102.0 %", "> 99 %") == :straddling
  expect fit("< 10 ppm", "< 10 ppm", none) == :inside
  expect fit("< 10 ppm", "< 10 ppm") == :straddling  // It allows 9.7, which rounds to 10.
}

test "a coarse result allows half of its last digit either way" {
  expect fit("NMT 15.0 %", each("14 %", "15.0 %")) == :inside
  expect fit("NMT 15.0 %", "15 %") == :straddling
  expect fit("NMT 15.0 %", "16 %") == :outside
  expect fit("14.5 to 15.5 %", "15 %", none) == :inside
  expect fit(each("14.6 to 15.5 %", "14.5 to 15.4 %"), "15 %", none) == :straddling
  expect fit("NMT 10 ppm", "0.00 %") == :straddling
  expect fit("NMT 1000 CFU/g", "1.0 x 10^3 CFU/g") == :straddling
}

test "a content is never negative, unless its limit is" {
  expect fit("0.0 to 0.5 %", each("< 0.1 %", "0 %")) == :inside
  expect fit("0.0 to 0.5", "< 0.1") == :straddling
  expect fit("-2.0 to 2.0 %", "< 1.0 %") == :straddling
  expect fit(each("-2.0 to 2.0 %", "NMT -0.5 %"), "-1.0 %") == :inside
  expect limit_of("NMT 5 %").assess(stated(each("-1 %", "-0.1 %", "< 0 %", "3 to 2 %")))
    == :no_such_value
}

test "a range that starts below zero doesn't pass on its upper part alone" {
  expect limit_of("0.0 to 2.0 %").assess(stated(each("-5.0 to 1.0 %", "-5 to 0 %")))
    == :no_such_value
  expect limit_of("NLT 0.0 %").assess(stated("> -5.0 %")) == :no_such_value
  expect fit("0.0 to 2.0 %", each("0.0 to 1.0 %", "-0.0 to 1.0 %")) == :inside
  expect fit("-2.0 to 2.0 %", "-1.0 to 1.0 %") == :inside
}

test "a limit that's unclear or can't be met is refused" {
  expect limit_of("4 to 7.0") fails :uneven_places
  expect limit_of("NMT 0.15 %", places: 1) fails :too_few_places
  expect limit_of(each("7.0 to 4.0", "< 0 %")) fails :accepts_none
}
