fn read_back(text: Str, mark: DecimalMark = :point) -> Text {
  (number, rest) = read(text, mark) else return "none"
  "{number.text()}|{rest}"
}

test "a number keeps its places" {
  expect read_back("0.050 %") == "0.050| %"
  expect read_back(".5") == "0.5|"
  expect read_back("+12") == "12|"
  expect read_back("−52.5°") == "-52.5|°"
  expect read_back("0.100000000000000000000000000000000000000001")
    == "0.100000000000000000000000000000000000000001|"
}

test "only the chosen mark starts a fraction" {
  expect read_back("1,500") == "1|,500"
  expect read_back("1,500", :comma) == "1.500|"
  expect read_back("1.500", :comma) == "1|.500"
}

test "a power of ten moves the point" {
  expect read_back("1.2e3") == "1200|"
  expect read_back("1.20E-3") == "0.00120|"
  expect read_back("1.2 x 10^2 CFU/g") == "120| CFU/g"
  expect read_back("5EU/mg") == "5|EU/mg"
  expect read_back("1e999999999") == "1|e999999999"
}

test "text with no digits isn't a number" {
  expect read_back(each("", "-", ".", "-.", "e5", "--1", "%")) == "none"
}

type Places = Int where 0 <= it <= 30

test "a number reads back from its text" (digits: Int, places: Places) {
  number = Number { digits: Integer.from_int(digits), exponent: -places }
  (again, rest) = read(number.text(), :point) else panic("it's a number")
  expect again == number and rest == ""
}
