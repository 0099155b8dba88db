import ./helpers { analyzed }
import ./transform { Transformation }

fn slope_of(text: Str, transformation: Transformation) -> Slope {
  graph = analyzed(text, transformation).charted
  :fits(limits) = graph.verdict else panic("no line fits")
  Slope.of(graph, limits)
}

test "the uncertainty is half the gap between the limiting slopes" {
  slope = slope_of("0,1,0.1\n4,10.3,0.2", :plain)
  expect (slope.steepest_text(), slope.shallowest_text()) == ("2.400", "2.250")
  expect slope.with_uncertainty() == "2.33 ± 0.08"
  expect not slope.may_be_flat()
}

// The limits are ln(0.19 / 0.81) / 20 and ln(0.21 / 0.79) / 20.
test "a half-life of 10 gives a slope of ln(1/2) / 10" {
  expect slope_of(helpers.first_order, :ln).with_uncertainty() == "−0.069 ± 0.003"
}

test "when only one line fits, rounding isn't passed off as an uncertainty" {
  expect slope_of("0,1,0.1\n1,2.2,0.1\n2,3,0.1", :plain).with_uncertainty() == "1.00 ± 0.00"
  expect slope_of("0,0.8,0.1\n1,0.4,0.1\n2,0.09,0.01", :ln).with_uncertainty() == "−1.10 ± 0.00"
  flat = slope_of("0,1,0.1\n1,1.2,0.1\n2,1,0.1", each(Transformation.all))
  expect flat.with_uncertainty() == "0.00 ± 0.00" and flat.may_be_flat()
}
