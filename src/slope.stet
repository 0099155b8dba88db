// The slope of a graph that fits, in the readings' own units.
import ./analysis { Graph, LimitingLines }
import ./fraction { Fraction, Ratio }
import ./lines { Line }
import ./rounding
import ./transform { Plot }

// `place` is the one decimal place that both `best` and `uncertainty` are printed to.
pub data Slope {
  best: Fraction,
  steepest: Fraction,
  shallowest: Fraction,
  uncertainty: Fraction,
  place: Int,
}

pub fn Slope.of(graph: Graph, limits: LimitingLines) -> Slope {
  claim result.best.ratio() == in_own_units(grid_slope(graph.best), graph.plot)
    and result.steepest.ratio() == in_own_units(grid_slope(limits.steepest), graph.plot)
    and result.shallowest.ratio() == in_own_units(grid_slope(limits.shallowest), graph.plot)

  // The uncertainty is half the gap, unless rounding the bars could have made all of that.
  spec exact_gap = grid_slope(limits.steepest).minus(grid_slope(limits.shallowest)).abs()
  claim if exact_gap.is_at_most(
    Ratio.whole(if graph.plot.transformation is :plain { 0 } else { 8 })
  ) {
    result.uncertainty.sign() == 0
  } else {
    result.uncertainty.ratio() == in_own_units(exact_gap, graph.plot).over(2)
  }

  // An uncertainty keeps one or two figures, and is never rounded away to nothing.
  claim result.uncertainty.sign() == 0 or result.uncertainty.ratio().is_within(2, 20, result.place)

  plot = graph.plot
  gap = limits.steepest.slope().sub(limits.shallowest.slope()).abs()
  uncertainty = if is_only_rounding(plot, gap) {
    Fraction.of(0)
  } else {
    plot.true_slope(gap).half()
  }

  Slope {
    best: plot.true_slope(graph.best.slope()),
    steepest: plot.true_slope(limits.steepest.slope()),
    shallowest: plot.true_slope(limits.shallowest.slope()),
    uncertainty,
    place: rounding.place_for(if uncertainty.sign() > 0 { uncertainty } else { resolution(plot) }),
  }
}

spec fn grid_slope(line: Line) -> Ratio {
  Ratio { numerator: line.rise.value(), denominator: line.run.value() }
}

spec fn in_own_units(slope: Ratio, plot: Plot) -> Ratio {
  slope.times(plot.x_scale.value()).over(plot.y_scale.value())
}

// Each end of a bar is at most twice the slack from its true position, so each limiting slope is at
// most four times the slack from its own. Within that, the two lines are really one.
fn is_only_rounding(plot: Plot, gap: Fraction) -> Bool {
  not Fraction.of(8 * plot.transformation.slack).is_less(gap)
}

// An uncertainty of zero has no last place, so this stands in for it: the slope of the shortest
// error bar, spread over the whole width of the graph.
fn resolution(plot: Plot) -> Fraction {
  dots = plot.dots()
  var shortest = dots[0].spread
  for sample in dots { shortest = shortest.min(sample.spread) }

  (left, right) = plot.x_range()
  plot.true_slope(shortest.div(Fraction.whole(right.sub(left))))
}

pub fn Slope.with_uncertainty(self) -> Text {
  claim rounding.quotes(result, @best, @uncertainty, @place)

  rounding.with_uncertainty(@best, @uncertainty, @place)
}

// The limits get one more digit, so that a student can work out the uncertainty from them.
pub fn Slope.steepest_text(self) -> Text { rounding.print_to_place(@steepest, @place - 1) }

pub fn Slope.shallowest_text(self) -> Text { rounding.print_to_place(@shallowest, @place - 1) }

pub fn Slope.may_be_flat(self) -> Bool { @steepest.sign() * @shallowest.sign() <= 0 }
