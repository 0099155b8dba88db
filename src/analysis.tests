import ./helpers { analyzed }

type Time = Int where 0 <= it <= 9
type Tenths = Int where -10 <= it <= 10
type Uncertainty = Int where 1 <= it <= 2000

fn conflicts_of(text: Str, requested: Transformation? = none) -> Conflicts {
  :conflicts(conflicts) = analyzed(text, requested).charted.verdict else panic("a line fits")
  conflicts
}

fn limiting_slopes(text: Str) -> (F64?, F64?) {
  graph = analyzed(text, :plain).charted
  :fits(limits) = graph.verdict else panic("no line fits")
  (
    graph.plot.true_slope(limits.steepest.slope()).to_float(),
    graph.plot.true_slope(limits.shallowest.slope()).to_float(),
  )
}

test "each order of reaction is straightened by its own transformation" {
  (text, expected) = each(
    (helpers.zero_order, Transformation.plain),
    (helpers.first_order, Transformation.ln),
    (helpers.second_order, Transformation.reciprocal),
  )
  expect analyzed(text).fitting() == [expected]
  expect analyzed(text).charted.plot.transformation == expected
}

test "when several fit, the one with the least scatter is charted" {
  expect analyzed(helpers.short_run).fitting() == [:plain, :ln, :reciprocal]
  expect analyzed(helpers.short_run).charted.plot.transformation == :ln
}

test "a tie goes to the plain values" {
  expect analyzed(each("0,2,0.1\n1,3,0.1", "0,2,1\n1,2,1\n2,2,1")).charted.plot.transformation
    == :plain
}

// By symmetry, these tables and their reciprocals have the same χ².
test "a tie goes to the plain values, whichever way the reciprocals are rounded" {
  y = each(3..=12)
  text = each("0,{y},1\n1,-{y},1\n2,{y},1", "0,1,2%\n1,{y},2%\n2,1,2%\n3,{y},2%")
  expect analyzed(text).charted.plot.transformation == :plain
}

test "the steepest line is the one that rises or falls fastest" {
  expect limiting_slopes("0,0,1\n1,5,1") == (7.0, 3.0)
  expect limiting_slopes("1,0,1\n0,5,1") == (-7.0, -3.0)
}

test "a line that only grazes the bars fits, after any transformation" {
  expect analyzed("0,1,0.1\n0.1,2.2,0.1\n0.2,3,0.1").fitting().has(:plain)
  expect analyzed("0,0.8,0.1\n1,0.4,0.1\n2,0.09,0.01").fitting().has(:ln)
  expect not analyzed("0,0.8,0.1\n1,0.4,0.1\n2,0.0899999999999999999,0.01").fitting().has(:ln)
  expect analyzed("0,0.5,0.1\n1,0.4,0.1\n2,0.1,0.1").fitting().has(:reciprocal)
}

test "a single outlier is picked out, on the graph that it spoils" {
  expect analyzed(helpers.one_outlier).charted.plot.transformation == :ln
  expect conflicts_of(helpers.one_outlier).spoilers == [2]
}

test "separate conflicts are each named, up to a limit" {
  repeats = "0,1,1\n0,9,1\n1,1,1\n1,8,1\n2,1,1\n2,7,1\n"
  three = conflicts_of(repeats, :plain)
  expect three.groups.flat_map(group => group).sorted() == [0, 1, 2, 3, 4, 5]
  expect three.groups.size == 3 and not three.has_more and three.spoilers.is_empty()
  expect conflicts_of("{repeats}3,1,1\n3,6,1", :plain).has_more
}

test "a last bar that reaches zero doesn't rule out the logarithms" {
  expect analyzed("{helpers.first_order}\n70,0.006,0.01").fitting() == [:ln]
}

// The concentration in the reaction that this transformation straightens.
fn true_value(transformation: Transformation, time: Time) -> Int {
  match transformation {
    :plain => 2520 - 279 * time
    :ln => 2560 / 2.pow(time)
    :reciprocal => 2520 / (1 + time)
  }
}

test "a decay that's within every uncertainty fits, wherever the errors put its readings" (
  transformation: Transformation,
  rows: List<(Time, Tenths, Uncertainty)>,
) {
  var text = "0,{true_value(transformation, 0)},10\n1,{true_value(transformation, 1)},10"
  for (time, error, uncertainty) in rows {
    tenths = 10 * true_value(transformation, time) + error * uncertainty
    text.add("\n{time},{tenths}e-1,{uncertainty}")
  }

  expect analyzed(text).fitting().has(transformation)
}

test "a transformation that can't be charted is skipped, or refused if it was asked for" {
  expect analyzed("0,1,0.1\n1,0,0.1").fitting() == [:plain]
  expect analyzed("0,1,0.1\n1,0,0.1", :ln) fails Unavailable {
    transformation: :ln,
    reason: :undefined(1),
  }

  expect analyzed("0,1,0.1\n1,1,2", :ln) fails Unavailable {
    transformation: :ln,
    reason: :unlimited,
  }
}
