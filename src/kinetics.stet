// What each transformation that fits says of a reaction's rate.
import ./analysis { Analysis, Graph, Limits }
import ./crossings
import ./estimate { Estimate }
import ./fraction { Fraction }
import ./logarithm
import ./readings { Reading }
import ./slope { Slope }
import ./transform { Plot, Transformation }

// A starting value isn't given if it could be more than this many times the largest amount.
const max_start_ratio = 1000

// Rounding the bars can raise a starting value by about one part in 10^17, which mustn't be what
// takes it over that limit. So this many places of it are compared.
const start_ratio_places = 15

// The order of reaction that this transformation straightens.
pub data Order { transformation: Transformation, finding: Finding }

pub type Finding =
  | unlimited    // Open bars leave the slope unlimited.
  | not_falling  // Some line through every bar has the amount level or rising.
  | rate(Rate)

// There's no `start` if the readings begin too late to give one, and then only first order has a
// `half_life`.
pub data Rate { k: Estimate, start: Estimate?, half_life: Estimate? }

// Returns an order for each transformation that fits. The table has to come from `amounts.of`.
pub fn orders(analysis: Analysis) -> List<Order> {
  analysis.trials.filter_map(trial => {
    finding: Finding = match trial.outcome {
      :graph(graph) => {
        :fits(limits) = graph.verdict else return none
        Finding.of(graph, limits, analysis.table.readings)
      }
      :skipped(:unlimited) => :unlimited
      :skipped(:undefined(_)) => return none
    }

    Order { transformation: trial.transformation, finding }
  })
}

fn Finding.of(graph: Graph, limits: Limits, amounts: [Reading]) -> Finding {
  (plot, slope) = (graph.plot, Slope.of(graph, limits))

  // A reciprocal rises as the amount falls.
  falling_sign = if plot.transformation is :reciprocal { 1 } else { -1 }
  if slope.steepest.sign() != falling_sign or slope.shallowest.sign() != falling_sign {
    return :not_falling
  }

  k = Estimate {
    best: slope.best.abs(),
    least: slope.shallowest.abs(),
    greatest: slope.steepest.abs(),
    is_one_value: slope.uncertainty.sign() == 0,
  }

  height = height_at_start(graph, limits, k)
  start = if begins_too_late(plot, height, amounts) { none } else { untransformed(plot, height) }
  half_life = match plot.transformation {
    :plain => if start is none {
      none
    } else {
      time_to_run_out(graph, limits, k).scaled(Fraction.of(1, 2))
    }
    :ln => ln_two(plot).mul(k.inverse())

    // The steepest line has both the greatest k and the greatest starting value.
    :reciprocal => start.map(amount => amount.mul(k).inverse())
  }

  :rate(Rate { k, start, half_life })
}

// Returns the lines' height at time zero, on the grid.
fn height_at_start(graph: Graph, limits: Limits, k: Estimate) -> Estimate {
  plot = graph.plot
  (least, greatest) = if plot.transformation is :reciprocal {
    crossings.intercepts(plot.bars, limits.shallowest, limits.steepest)
  } else {
    crossings.intercepts(plot.bars, limits.steepest, limits.shallowest)
  }

  // Two bars that just meet at time zero pin it too. Each of their ends is at most twice the slack
  // from its true position.
  is_pinned = not Fraction.of(4 * plot.transformation.slack).is_less(greatest.sub(least))
  Estimate {
    best: graph.best.intercept(),
    least,
    greatest,
    is_one_value: k.is_one_value or is_pinned,
  }
}

// This compares heights, since the starting value itself may be unlimited, or too large to hold.
fn begins_too_late(plot: Plot, height: Estimate, amounts: [Reading]) -> Bool {
  var largest = amounts[0].value
  for amount in amounts { largest = largest.max(amount.value) }

  limit = largest.mul(Fraction.of(max_start_ratio))
  loose_limit = limit.add(limit.mul(Fraction.power_of_ten(-start_ratio_places)))
  scale = Fraction.whole(plot.y_scale)
  match plot.transformation {
    :plain => limit.mul(scale).is_less(height.greatest)
    :ln => Fraction.whole(logarithm.scaled_ln(loose_limit, plot.y_scale)).is_less(height.greatest)
    :reciprocal => height.least.is_less(scale.div(loose_limit))
  }
}

// Returns the amount that a height on the grid stands for.
fn untransformed(plot: Plot, height: Estimate) -> Estimate {
  unit = Fraction.whole(plot.y_scale).inverse()
  match plot.transformation {
    :plain => height.scaled(unit)
    :ln => height.exp(plot.y_scale)
    :reciprocal => height.scaled(unit).inverse()
  }
}

// Returns the time at which the plain values' lines reach zero.
fn time_to_run_out(graph: Graph, limits: Limits, k: Estimate) -> Estimate {
  (least, greatest) = crossings.roots(graph.plot.bars, limits.steepest, limits.shallowest)
  Estimate { best: graph.best.root(), least, greatest, is_one_value: k.is_one_value }.scaled(
    Fraction.whole(graph.plot.x_scale).inverse()
  )
}

fn ln_two(plot: Plot) -> Estimate {
  units = logarithm.scaled_ln(Fraction.of(2), plot.y_scale)
  Estimate {
    best: Fraction.whole(units),
    least: Fraction.whole(units.sub_int(1)),
    greatest: Fraction.whole(units.add_int(1)),
    is_one_value: true,
  }.scaled(Fraction.whole(plot.y_scale).inverse())
}
