// What each transformation that fits says of a reaction's rate.
part proofs/kinetics

import ./analysis { Analysis, Graph, LimitingLines }
import ./crossings { intercept_of, root_of }
import ./estimate { Estimate }
import ./fraction { Fraction, Ratio }
import ./lines { Line, touches_all }
import ./logarithm
import ./readings { Reading }
import ./slope { Slope }
import ./transform { Plot, Transformation }

// A starting value isn't given if it could be more than this many times the largest amount.
const max_start_ratio = 1000

// Rounding the bars can raise a starting value by about one part in 10^17, which mustn't be what
// takes it over that limit. So this many places of it are compared.
const start_ratio_places = 15

// The order of reaction that this transformation straightens.
pub data Order { transformation: Transformation, finding: Finding }

pub type Finding =
  | unlimited    // Open bars leave the slope unlimited.
  | not_falling  // Some line through every bar has the amount level or rising.
  | rate(Rate)

// There's no `start` if the readings begin too late to give one, and then only first order has a
// `half_life`.
pub data Rate { k: Estimate, start: Estimate?, half_life: Estimate? }

// Returns an order for each transformation that fits. The table has to come from `amounts.of`.
pub fn orders(analysis: Analysis) -> List<Order> {
  claim result.map(order => order.transformation)
    == (if analysis.fits(:plain) { [Transformation.plain] } else { [] })
      + (if analysis.fits(:ln) { [Transformation.ln] } else { [] })
      + (if analysis.fits(:reciprocal) { [Transformation.reciprocal] } else { [] })

  claim every order in result {
    any trial in analysis.trials {
      trial.transformation == order.transformation and match trial.outcome {
        :graph(graph) => order.finding.is_true_of(graph.plot)
        :skipped(_) => order.finding is :unlimited
      }
    }
  }

  analysis.trials.filter_map(trial => {
    finding: Finding = match trial.outcome {
      :graph(graph) => {
        :fits(limits) = graph.verdict else return none
        Finding.of(graph, limits, analysis.table.readings)
      }
      :skipped(:unlimited) => :unlimited
      :skipped(:undefined(_)) => return none
    }

    Order { transformation: trial.transformation, finding }
  })
}

fn Finding.of(graph: Graph, limits: LimitingLines, amounts: [Reading]) -> Finding {
  proved require graph.verdict == :fits(limits)
  claim result.is_true_of(graph.plot)

  plot = graph.plot
  if not (is_falling(limits.steepest, plot) and is_falling(limits.shallowest, plot)) {
    return :not_falling
  }

  k = rate_constant(graph, limits)
  height = height_at_start(graph, limits, k)
  start = if begins_too_late(plot, height, amounts) { none } else { untransformed(plot, height) }
  half_life = match plot.transformation {
    :plain => if start is none { none } else { zero_order_half_life(graph, limits, k) }
    :ln => ln_two(plot).mul(k.inverse())

    // The steepest line has both the greatest k and the greatest starting value.
    :reciprocal => if start is some(amount) { amount.mul(k).inverse() } else { none }
  }

  :rate(Rate { k, start, half_life })
}

// A reciprocal rises as the amount falls.
fn is_falling(line: Line, plot: Plot) -> Bool {
  claim result == amount_falls(line, plot)

  line.slope().sign() == if plot.transformation is :reciprocal { 1 } else { -1 }
}

fn rate_constant(graph: Graph, limits: LimitingLines) -> Estimate {
  proved require graph.verdict == :fits(limits)
  proved require amount_falls(limits.steepest, graph.plot),
    amount_falls(limits.shallowest, graph.plot)
  claim every line: Line {
    if touches_all(line, graph.plot.bars) {
      amount_falls(line, graph.plot) and result.covers(k_of(line, graph.plot))
    }
  }

  on_grid = Estimate {
    best: graph.best.slope().abs(),
    least: limits.shallowest.slope().abs(),
    greatest: limits.steepest.slope().abs(),
    is_one_value: Slope.of(graph, limits).uncertainty.sign() == 0,
  }

  prove every line: Line {
    if touches_all(line, graph.plot.bars) {
      amount_falls(line, graph.plot) and on_grid.covers(steepness(line))
    }
  } by {
    steepness_is_between(line, limits.shallowest, limits.steepest)
  }

  on_grid.scaled(graph.plot.true_slope(Fraction.of(1)))
}

// Returns the lines' height at time zero, on the grid.
fn height_at_start(graph: Graph, limits: LimitingLines, k: Estimate) -> Estimate {
  claim every line: Line {
    if touches_all(line, graph.plot.bars) { result.covers(intercept_of(line)) }
  }

  plot = graph.plot
  (least, greatest) = if plot.transformation is :reciprocal {
    crossings.intercepts(plot.bars, limits.shallowest, limits.steepest)
  } else {
    crossings.intercepts(plot.bars, limits.steepest, limits.shallowest)
  }

  // Two bars that just meet at time zero pin it too. Each of their ends is at most twice the slack
  // from its true position.
  is_pinned = not Fraction.of(4 * plot.transformation.slack).is_less(greatest.sub(least))
  Estimate {
    best: graph.best.intercept(),
    least,
    greatest,
    is_one_value: k.is_one_value or is_pinned,
  }
}

// This compares heights, since the starting value itself may be unlimited, or too large to hold.
fn begins_too_late(plot: Plot, height: Estimate, amounts: [Reading]) -> Bool {
  var largest = amounts[0].value
  for amount in amounts { largest = largest.max(amount.value) }

  limit = largest.mul(Fraction.of(max_start_ratio))
  loose_limit = limit.add(limit.mul(Fraction.power_of_ten(-start_ratio_places)))
  scale = Fraction.whole(plot.y_scale)
  match plot.transformation {
    :plain => limit.mul(scale).is_less(height.greatest)
    :ln => Fraction.whole(logarithm.scaled_ln(loose_limit, plot.y_scale)).is_less(height.greatest)
    :reciprocal => height.least.is_less(scale.div(loose_limit))
  }
}

// Returns the amount that a height on the grid stands for.
fn untransformed(plot: Plot, height: Estimate) -> Estimate {
  claim every line: Line {
    if height.covers(intercept_of(line)) { covers_start(result, line, plot) }
  }

  unit = Fraction.whole(plot.y_scale).inverse()
  match plot.transformation {
    :plain => height.scaled(unit)
    :ln => height.exp(plot.y_scale)
    :reciprocal => height.scaled(unit).inverse()
  }
}

// That's half of the time that a line takes to reach zero.
fn zero_order_half_life(graph: Graph, limits: LimitingLines, k: Estimate) -> Estimate {
  claim every line: Line {
    if touches_all(line, graph.plot.bars) and line.rise.value() < 0 {
      result.covers(root_of(line).over(2 * graph.plot.x_scale.value()))
    }
  }

  (least, greatest) = crossings.roots(graph.plot.bars, limits.steepest, limits.shallowest)
  root = Estimate { best: graph.best.root(), least, greatest, is_one_value: k.is_one_value }
  prove every line: Line {
    if touches_all(line, graph.plot.bars) and line.rise.value() < 0 { root.covers(root_of(line)) }
  }

  root.scaled(Fraction.whole(graph.plot.x_scale.mul_int(2)).inverse())
}

fn ln_two(plot: Plot) -> Estimate {
  claim every units: Ratio {
    if may_be_ln_two(units, plot) { result.covers(units.over(plot.y_scale.value())) }
  }

  nearest = logarithm.scaled_ln(Fraction.of(2), plot.y_scale)
  on_grid = Estimate {
    best: Fraction.whole(nearest),
    least: Fraction.whole(nearest.sub_int(1)),
    greatest: Fraction.whole(nearest.add_int(1)),
    is_one_value: true,
  }

  prove every units: Ratio {
    if may_be_ln_two(units, plot) { on_grid.covers(units) }
  }

  on_grid.scaled(Fraction.whole(plot.y_scale).inverse())
}

// A rate is given just when every line through the bars has the amount falling, and then its ranges
// cover what each of those lines gives.
pub spec fn Finding.is_true_of(self, plot: Plot) -> Bool {
  opaque
  match self {
    :unlimited => false
    :not_falling => any line: Line {
      touches_all(line, plot.bars) and not amount_falls(line, plot)
    }
    :rate(rate) => (rate.half_life is not none)
        == (rate.start is not none or plot.transformation is :ln)
      and every line: Line {
        if touches_all(line, plot.bars) {
          amount_falls(line, plot)
            and rate.k.covers(k_of(line, plot))
            and (if rate.start is some(start) { covers_start(start, line, plot) })
            and (if rate.half_life is some(time) { covers_half_life(time, line, plot) })
        }
      }
  }
}

spec fn amount_falls(line: Line, plot: Plot) -> Bool {
  if plot.transformation is :reciprocal { line.rise.value() > 0 } else { line.rise.value() < 0 }
}

spec fn steepness(line: Line) -> Ratio {
  Ratio { numerator: line.rise.value(), denominator: line.run.value() }.abs()
}

spec fn k_of(line: Line, plot: Plot) -> Ratio {
  steepness(line).times(plot.x_scale.value()).over(plot.y_scale.value())
}

spec fn height_of(line: Line, plot: Plot) -> Ratio { intercept_of(line).over(plot.y_scale.value()) }

spec fn covers_start(start: Estimate, line: Line, plot: Plot) -> Bool {
  match plot.transformation {
    :plain => start.covers(height_of(line, plot))
    :ln => start.covers_exp(intercept_of(line), plot.y_scale)
    :reciprocal => start.covers(height_of(line, plot).inverse())
  }
}

// It's half of the time to reach zero, or ln(2) / k, or 1 / (starting value × k).
spec fn covers_half_life(time: Estimate, line: Line, plot: Plot) -> Bool {
  match plot.transformation {
    :plain => time.covers(root_of(line).over(2 * plot.x_scale.value()))
    :ln => every units: Ratio {
      if may_be_ln_two(units, plot) {
        time.covers(units.over(plot.y_scale.value()).mul(k_of(line, plot).inverse()))
      }
    }
    :reciprocal => time.covers(height_of(line, plot).inverse().mul(k_of(line, plot)).inverse())
  }
}

// It's within a grid unit of the ln(2) that's computed. Only tests show that the true one is.
spec fn may_be_ln_two(units: Ratio, plot: Plot) -> Bool {
  opaque
  logarithm.scaled_ln(Fraction.of(2), plot.y_scale) returns _ and {
    nearest = logarithm.scaled_ln(Fraction.of(2), plot.y_scale).value()
    units.denominator > 0
      and Ratio.whole(nearest - 1).is_at_most(units)
      and units.is_at_most(Ratio.whole(nearest + 1))
  }
}
