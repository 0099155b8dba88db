import ./helpers { reaction }
import ./wording

fn blocks(text: Str) -> List<(Text, List<Text>)> {
  wording.order_blocks(reaction(text)).map(block => (block.heading, block.lines))
}

// Returns the lines under the heading that ends with this order.
fn lines_of(order: Str, text: Str) -> List<Text> {
  blocks(text).first_where(block => block.0.lower_ascii().ends_with("{order} order"))?.1
    else panic("{order} order doesn't fit")
}

test "each order has its own name, and k has the slope's unit" {
  expect lines_of("zero", helpers.zero_order)[0] == "k = 0.0200 ± 0.0007 (0.01933 to 0.02067)"
  expect lines_of("first", helpers.first_order)[0] == "k = 0.069 ± 0.003 per s (0.0662 to 0.0725)"
  expect lines_of("second", helpers.second_order)[0]
    == "k = 0.100 ± 0.005 M⁻¹ per s (0.0951 to 0.1051)"
}

test "an order is stated without If only when no other fits" {
  expect blocks(helpers.first_order).map(block => block.0) == ["First order"]
  expect blocks(helpers.short_run).map(block => block.0)
    == ["If zero order", "If first order", "If second order"]
  expect blocks(helpers.one_outlier) == [("No order can be given.", [])]
}

test "an order whose slope is unlimited still puts If before the others" {
  expect blocks("0,1,0.1\n1,0.2,0.3").map(block => block.0)
    == ["If zero order", "If first order", "If second order"]
  expect lines_of(each("first", "second"), each("0,1,0.1\n1,0.2,0.3", "0,0.2,0.3\n1,1,0.1"))
    == ["no rate constant, as too many bars reach zero"]
}

test "there's no rate constant if the amount could be level or rising" {
  text = each("0,1,0.1\n1,2,0.1", "0,1,0.1\n1,0.9,0.1", "0,1,0.1\n1,0.8,0.1")
  expect lines_of(each("zero", "first", "second"), text)
    == ["no rate constant, as the amount may not be falling"]
}

test "the slightest sure fall has a rate constant" {
  expect lines_of(each("zero", "first", "second"), "0,1,0.1\n1,0.799999999999,0.1")[0]
    .starts_with("k = ")
}

test "when only one line fits, each value is given alone" {
  expect lines_of("zero", "t (s),c (M),u\n0,3,0.1\n1,2.2,0.1\n2,1,0.1")
    == ["k = 1.00 M per s", "starting value = 3.10 M", "first half-life = 1.55 s"]
  expect lines_of("first", "7,0.8,0.1\n9,0.4,0.1\n11,0.09,0.01")
    == ["k = 0.549", "starting value = 42.1", "half-life = 1.26"]
  expect lines_of("second", "0,0.5,0.1\n1,0.4,0.1\n2,0.1,0.1")
    == ["k = 1.67", "starting value = 0.600", "first half-life = 1.00"]
}

test "a bar at time zero can be the whole range of the starting value" {
  expect lines_of(each("zero", "first", "second"), "t,c (M),u\n0,0.80,0.02\n5,0.5,0.02")[1]
    == "starting value = 0.80 ± 0.02 M (0.780 to 0.820)"
}

test "a tie in a starting value rounds away from zero, after any transformation" {
  order = each("zero", "first", "second")
  expect lines_of(order, "0,0.85,3%\n5,0.5,3%")[1]
    == "starting value = 0.85 ± 0.03 (0.825 to 0.876)"
  expect lines_of(order, "0,0.85,0.25\n5,0.2,3%")[1] == "starting value = 0.9 ± 0.3 (0.60 to 1.10)"
}

test "two bars that just meet at time zero give one starting value, though k has a range" {
  lines = lines_of(each("zero", "first", "second"), "0,1.135,0.1\n0,1.335,0.1\n5,0.5,0.1")
  expect lines[0].contains("±") and lines[1] == "starting value = 1.24"
}

// In each table, the steepest line starts at just 1,000 times the first amount.
test "a starting value may be 1,000 times the largest amount, and no more" {
  (order, rows) = each(
    ("zero", "1248.5,1,0.2\n1249.5,0.5,0.1"),
    ("first", "4,1.25,0.75\n5,0.42,0.02"),
    ("second", "799,0.8,0.2\n1599,0.52,0.02"),
  )
  expect lines_of(order, rows)[1].starts_with("starting value = ")
  expect lines_of(order, "{rows}000000001")[1]
    == "no starting value, as the readings begin too late"
}

test "a second-order line that may start from a reciprocal of zero has no starting value" {
  expect lines_of("second", "1,0.9,0.1\n2,{each("0.55", "0.54")},0.05")[1]
    == "no starting value, as the readings begin too late"
}

test "readings that begin ages late don't need an enormous power of e" {
  expect lines_of("first", "1e300,8,1\n1{"0".repeat(299)}1,2,1")[1]
    == "no starting value, as the readings begin too late"
}

test "with no starting value, only first order has a half-life" {
  text = "10000,0.8,0.01\n10001,0.4,0.01"
  expect lines_of(each("zero", "second"), text).size == 2
  expect lines_of("first", text)[1..] == [
    "no starting value, as the readings begin too late",
    "half-life = 1.00 ± 0.05 (0.948 to 1.057)",
  ]
}
