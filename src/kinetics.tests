import ./helpers { reaction }
import ./wording

fn blocks(text: Str) -> List<(Text, List<Text>)> {
  wording.order_blocks(reaction(text)).map(block => (block.heading, block.lines))
}

// Returns the lines under the heading that ends with this order.
fn lines_of(order: Str, text: Str) -> List<Text> {
  blocks(text).first_where(block => block.0.lower_ascii().ends_with("{order} order"))?.1
    else panic("{order} order doesn't fit")
}

test "each order has its own name, and k has the slope's unit" {
  expect lines_of("zero", helpers.zero_order)[0] == "k = 0.0200 ± 0.0007 (0.01933 to 0.02067)"
  expect lines_of("first", helpers.first_order)[0] == "k = 0.069 ± 0.003 per s (0.0662 to 0.0725)"
  expect lines_of("second", helpers.second_order)[0]
    == "k = 0.100 ± 0.005 M⁻¹ per s (0.0951 to 0.1051)"
}

test "an order is stated without If only when no other fits" {
  expect blocks(helpers.first_order).map(block => block.0) == ["First order"]
  expect blocks(helpers.short_run).map(block => block.0)
    == ["If zero order", "If first order", "If second order"]
  expect blocks(helpers.one_outlier) == [("No order can be given.", [])]
}

test "an order whose slope is unlimited still puts If before the others" {
  expect blocks("0,1,0.1\n1,0.2,0.3").map(block => block.0)
    == ["If zero order", "If first order", "If second order"]
  expect lines_of(each("first", "second"), each("0,1,0.1\n1,0.2,0.3", "0,0.2,0.3\n1,1,0.1"))
    == ["no rate constant, as too many bars reach zero"]
}

test "there's no rate constant if the amount could be level or rising" {
  text = each("0,1,0.1\n1,2,0.1", "0,1,0.1\n1,0.9,0.1", "0,1,0.1\n1,0.8,0.1")
  expect lines_of(each("zero", "first", "second"), text)
    == ["no rate constant, as the amount may not be falling"]
}

test "the slightest sure fall has a rate constant" {
  expect lines_of(each("zero", "first", "second"), "0,1,0.1\n1,0.799999999999,0.1")[0]
    .starts_with("k = ")
}

test "when only one line fits, k is given alone" {
  expect lines_of("zero", "0,3,0.1\n1,2.2,0.1\n2,1,0.1")[0] == "k = 1.00"
  expect lines_of("first", "0,0.8,0.1\n1,0.4,0.1\n2,0.09,0.01")[0] == "k = 1.10"
  expect lines_of("second", "0,0.5,0.1\n1,0.4,0.1\n2,0.1,0.1")[0] == "k = 1.67"
}
