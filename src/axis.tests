import ./helpers { exact }

type Span = Int where 1 <= it <= 100_000
type Exponent = Int where -300 <= it <= 300

fn labels(low: Str, high: Str) -> List<Text> {
  Axis.around(exact(low), exact(high), 0.0, 100.0).ticks(5).map(tick => tick.label)
}

test "ticks are round numbers with the same decimals" {
  expect labels("0", "540") == ["0", "200", "400"]
  expect labels("-0.1", "0.1") == ["−0.10", "−0.05", "0", "0.05", "0.10"]
  expect labels("0", "4e-7") == ["0", "1 × 10⁻⁷", "2 × 10⁻⁷", "3 × 10⁻⁷", "4 × 10⁻⁷"]
}

test "values that a float can't tell apart land on different pixels" {
  axis = Axis { low: exact("1e20"), high: exact("100000000000000000004"), start: 500.0, end: 100.0 }
  expect axis.pixel(exact("100000000000000000001")) == 400.0
}

test "any range gets a few ticks with different labels" (low: i32, span: Span, exponent: Exponent) {
  found = labels("{low}e{exponent}", "{low + span}e{exponent}")
  expect 2 <= found.size <= 6 and Set.of(found).size == found.size
}
