fn thirds(count: Int) -> Fraction { Fraction(Integer.from_int(count), Integer.from_int(3)) }
fn closed(count: Int) -> End { End { value: thirds(count), is_included: true } }
fn open(count: Int) -> End { End { value: thirds(count), is_included: false } }
fn up_to(end: End) -> Interval { Interval { low: none, high: end } }
fn down_to(end: End) -> Interval { Interval { low: end, high: none } }

test "equal fractions compare as equal, whatever their denominators" {
  expect thirds(6).compare(Fraction.whole(Integer.from_int(2))) == 0
}

test "an interval that ends at another's edge is within it, unless only it includes the edge" {
  expect up_to(open(1)).is_within(up_to(open(1)))
  expect up_to(open(1)).is_within(up_to(closed(1)))
  expect up_to(closed(1)).is_within(up_to(closed(1)))
  expect not up_to(closed(1)).is_within(up_to(open(1)))
  expect not down_to(closed(0)).is_within(up_to(closed(1)))
}

test "intervals that touch are apart, unless both include the point" {
  expect up_to(open(1)).is_apart_from(down_to(closed(1)))
  expect down_to(open(1)).is_apart_from(up_to(closed(1)))
  expect not up_to(closed(1)).is_apart_from(down_to(closed(1)))
}

test "an interval with no value between its ends is empty" {
  expect Interval { low: closed(0), high: open(0) }.is_empty()
  expect Interval { low: closed(2), high: closed(1) }.is_empty()
  expect not Interval.point(thirds(1)).is_empty()
}
