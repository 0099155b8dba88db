// Tries each transformation on a table, and chooses the one to chart.
import ./advice
import ./best_fit { Weighted }
import ./fraction { Fraction }
import ./lines {
  Bar, Line, can_fit, can_fit_without, conflict_without, has_pair, is_conflict, slope_at_most,
  touches_all,
}
import ./readings { Reading, ReadingNumber, Table, true_sign }
import ./transform { Plot, Transformation, Undefined }

// A curve conflicts with itself nearly everywhere, and naming every group would only bury the news.
const max_groups = 3

// The grid's rounding shows in about the 20th figure of χ², and mustn't be what settles a tie.
const scatter_figures = 12

// `to_check` has the readings that the advice names.
pub type Analysis {
  pub readonly table: Table,
  pub readonly trials: List<Trial>,
  pub readonly charted: Graph,
  pub readonly is_requested: Bool,
  pub readonly to_check: List<ReadingNumber>,
}
  // Each transformation is tried once, on this table's readings, and one of those is charted.
  claim @trials.map(trial => trial.transformation) == [:plain, :ln, :reciprocal]
  claim every trial in @trials { trial.is_of(@table.readings) }
  claim any trial in @trials { trial.outcome == :graph(@charted) }
  claim @is_requested or is_preferred(@charted, @trials)
  claim if @trials.any(trial => trial.fits()) { @to_check.is_empty() }
  claim every number in @to_check { advice.helps_to_omit(@table, number) }

pub data Trial { transformation: Transformation, outcome: Outcome }

pub type Outcome = graph(Graph) | skipped(Skip)

pub type Skip = undefined(index: Size) | unlimited

pub type Graph {
  pub readonly plot: Plot,
  pub readonly best: Line,
  pub readonly scatter: Fraction,
  pub readonly verdict: Verdict,
}
  claim if @verdict is :fits(limits) {
    touches_all(limits.steepest, @plot.bars)
      and touches_all(limits.shallowest, @plot.bars)
      and touches_all(@best, @plot.bars)
  }

  claim if @verdict is :fits(limits) {
    every line: Line {
      if touches_all(line, @plot.bars) { is_between(line, limits.shallowest, limits.steepest) }
    }
  }

  claim if @verdict is :fits(limits) { is_as_steep(limits.steepest, limits.shallowest) }
  claim if @verdict is :conflicts(conflicts) {
    not conflicts.groups.is_empty()
      and every group in conflicts.groups { is_conflict(@plot.bars, group) }
  }

  claim if @verdict is :conflicts(conflicts) {
    conflicts.has_right_spoilers(@plot.bars) and conflicts.tells_of_the_rest(@plot.bars)
  }

pub type Verdict = fits(LimitingLines) | conflicts(Conflicts)

pub data LimitingLines { steepest: Line, shallowest: Line }

// These hold indexes of bars, and `groups` have none in common. Each of the `spoilers` is all that
// keeps a line from fitting this graph. They rank the graphs, and are only suspects for the advice.
pub data Conflicts { groups: List<List<Size>>, has_more: Bool, spoilers: List<Size> }

// The transformation that was asked for can't be charted.
pub data Unavailable { transformation: Transformation, reason: Skip }

pub fn analyze(table: Table, requested: Transformation?) -> Analysis {
  claim if succeeds {
    result.table == table and result.is_requested == (requested is not none)
  }

  claim if succeeds {
    every trial in result.trials {
      trial.outcome == try_transformation(trial.transformation, table.readings)
    }
  }

  claim if succeeds {
    every transformation: Transformation {
      if advice.has_line(transformation, table.readings) { result.fits(transformation) }
    }
  }

  claim if succeeds and requested is some(wanted) { result.charted.plot.transformation == wanted }
  claim if fails Unavailable { transformation, reason } {
    requested == transformation and reason.applies(transformation, table.readings)
  }

  var trials = List<Trial>(), charted: Graph? = none
  for index, transformation in Transformation.all {
    invariant trials.size == index
    invariant every at, trial in trials {
      Int(trial.transformation) == at and trial.is_of(table.readings)
    }

    invariant every trial in trials {
      trial.outcome == try_transformation(trial.transformation, table.readings)
    }

    invariant every trial in trials {
      if advice.has_line(trial.transformation, table.readings) { trial.fits() }
    }

    invariant if charted is some(best) {
      (any trial in trials { trial.outcome == :graph(best) })
        and if requested is some(wanted) {
          best.plot.transformation == wanted
        } else {
          is_preferred(best, trials)
        }
    } else {
      requested is not none or every trial in trials { trial.outcome is :skipped(_) }
    }

    outcome = try_transformation(transformation, table.readings)
    match outcome {
      :graph(graph) if requested is some(wanted) => if wanted == transformation { charted = graph }
      :graph(graph) => if charted.map(best => graph.is_straighter_than(best)) else true {
        charted = graph
      }
      :skipped(reason) => if requested == transformation {
        fail Unavailable { transformation, reason }
      }
    }

    trials.push(Trial { transformation, outcome })
  }

  some_fit = trials.any(trial => trial.fits())
  Analysis {
    table,
    trials,
    charted: charted else panic("plain values can always be charted"),
    is_requested: requested is not none,
    to_check: if some_fit { [] } else { advice.readings_to_check(table, trials) },
  }
}

// Some line touches every bar of this transformation, whether or not the bars limit its slope.
pub spec fn Analysis.fits(self, transformation: Transformation) -> Bool {
  any trial in @trials {
    trial.transformation == transformation and match trial.outcome {
      :graph(graph) => graph.fits()
      :skipped(reason) => reason is :unlimited
    }
  }
}

pub fn Analysis.fitting(self) -> List<Transformation> {
  claim result
    == (if @fits(:plain) { [Transformation.plain] } else { [] })
      + (if @fits(:ln) { [Transformation.ln] } else { [] })
      + (if @fits(:reciprocal) { [Transformation.reciprocal] } else { [] })

  @trials.filter_map(trial => if trial.fits() { trial.transformation } else { none })
}

fn Trial.fits(self) -> Bool {
  @outcome is :graph(Graph { verdict: :fits(_), .. }) | :skipped(:unlimited)
}

fn try_transformation(transformation: Transformation, readings: [Reading]) -> Outcome {
  claim Trial { transformation, outcome: result }.is_of(readings)
  claim if advice.has_line(transformation, readings) {
    Trial { transformation, outcome: result }.fits()
  }

  plot = Plot(transformation, readings) catch Undefined { index } {
    return :skipped(:undefined(index))
  }

  if Graph.of(plot) is some(graph) { :graph(graph) } else { :skipped(:unlimited) }
}

spec fn Trial.is_of(self, readings: [Reading]) -> Bool {
  match @outcome {
    :graph(graph) => graph.plot.transformation == @transformation and graph.plot.carries(readings)
    :skipped(reason) => reason.applies(@transformation, readings)
  }
}

spec fn Skip.applies(self, transformation: Transformation, readings: [Reading]) -> Bool {
  match self {
    :undefined(index) => index < readings.size
      and not transformation.is_defined_for(true_sign(readings[index], readings))
    :unlimited => not readings.is_empty()
      and Plot(transformation, readings) returns plot
      and plot.transformation == transformation
      and plot.carries(readings)
      and can_fit(plot.bars)
      and not (has_pair(plot.bars, :top, :bottom) and has_pair(plot.bars, :bottom, :top))
  }
}

// No other graph beats this one, and it beats all those that come before it.
spec fn is_preferred(graph: Graph, trials: [Trial]) -> Bool {
  every trial in trials {
    if trial.outcome is :graph(other) {
      not other.beats(graph)
        and (Int(graph.plot.transformation) <= Int(trial.transformation) or graph.beats(other))
    }
  }
}

// A graph that fits comes first, then one that fits without a single reading, then the least χ².
spec fn Graph.beats(self, other: Graph) -> Bool {
  if @fits() != other.fits() { return @fits() }
  if @nearly_fits() != other.nearly_fits() { return @nearly_fits() }
  not other.scatter.ratio().is_at_most(@scatter.ratio())
}

spec fn Graph.fits(self) -> Bool { @verdict is :fits(_) }

spec fn Graph.nearly_fits(self) -> Bool {
  @verdict is :conflicts(conflicts) and not conflicts.spoilers.is_empty()
}

pub spec fn is_between(line: Line, a: Line, b: Line) -> Bool {
  (slope_at_most(a, line) and slope_at_most(line, b))
    or (slope_at_most(b, line) and slope_at_most(line, a))
}

pub spec fn is_as_steep(line: Line, other: Line) -> Bool {
  other.rise.magnitude.value() * line.run.value() <= line.rise.magnitude.value() * other.run.value()
}

// Returns none if the bars don't limit the slope.
fn Graph.of(plot: Plot) -> Graph? {
  claim if has_pair(plot.bars, :top, :bottom) and has_pair(plot.bars, :bottom, :top) {
    result is not none
  }

  claim if result is none { can_fit(plot.bars) }
  claim if result is some(graph) { graph.plot == plot }
  claim if result is some(graph) { graph.fits() or lines.limits(plot.bars) is :conflict(_) }

  weighted = Weighted(plot.dots())
  (best, verdict) = match lines.limits(plot.bars) {
    :lines(least, greatest) =>
      (weighted.best_line_within(plot.bars), Verdict.fits(LimitingLines.of(least, greatest)))
    :conflict(group) => (weighted.best_line(), Verdict.conflicts(Conflicts.of(plot.bars, group)))
    :unlimited => return none
  }

  Graph {
    plot,
    best,
    scatter: weighted.scatter(best).to_figures_half_even(scatter_figures),
    verdict,
  }
}

fn Graph.is_straighter_than(self, other: Graph) -> Bool {
  claim result == @beats(other)

  (rank, other_rank) = (@verdict.rank(), other.verdict.rank())
  if rank == other_rank { @scatter.is_less(other.scatter) } else { rank < other_rank }
}

// One wild reading can swamp the scatter, so a graph that only it spoils ranks above the others.
fn Verdict.rank(self) -> Int {
  match self {
    :fits(_) => 0
    :conflicts(conflicts) => if conflicts.spoilers.is_empty() { 2 } else { 1 }
  }
}

// Steepness ignores the sign, so the steepest line of a decay is the one with the least slope.
fn LimitingLines.of(least: Line, greatest: Line) -> LimitingLines {
  if greatest.slope().abs().is_less(least.slope().abs()) {
    LimitingLines { steepest: least, shallowest: greatest }
  } else {
    LimitingLines { steepest: greatest, shallowest: least }
  }
}

// Starts from one conflict, and looks for others among the readings that are left.
fn Conflicts.of(bars: [Bar], first: [Size]) -> Conflicts {
  proved require is_conflict(bars, first)
  claim not result.groups.is_empty() and every group in result.groups { is_conflict(bars, group) }
  claim result.has_right_spoilers(bars)
  claim result.tells_of_the_rest(bars)

  // Leaving out a reading that isn't in the first group would leave that group's conflict.
  spoilers = first.filter(index => conflict_in_rest(bars, [index]) is none)
  var groups: List<List<Size>> = [copy first], named = copy first
  loop {
    invariant named == groups.flat_map(group => group)

    group = conflict_in_rest(bars, named)
      else return Conflicts { groups, has_more: false, spoilers }
    if groups.size == max_groups { return Conflicts { groups, has_more: true, spoilers } }

    named.extend(group)
    groups.push(group)
  }
}

// A line fits the rest without any one spoiler, and without no other reading.
spec fn Conflicts.has_right_spoilers(self, bars: [Bar]) -> Bool {
  (every index in @spoilers { index < bars.size and can_fit_without(bars, [index]) })
    and every index: Size { @spoilers.has(index) or conflict_without(bars, [index]) }
}

// `has_more` says whether the readings that aren't named conflict too.
spec fn Conflicts.tells_of_the_rest(self, bars: [Bar]) -> Bool {
  named = @groups.flat_map(group => group)
  if @has_more { conflict_without(bars, named) } else { can_fit_without(bars, named) }
}

// Returns a group that conflicts among the bars that aren't left out, if there is one.
fn conflict_in_rest(bars: [Bar], left_out: [Size]) -> List<Size>? {
  claim if result is some(group) {
    is_conflict(bars, group) and conflict_without(bars, left_out)
  }

  claim if result is none { can_fit_without(bars, left_out) }

  if lines.limits(without(bars, left_out)) is :conflict(group) { group } else { none }
}

// Opens both ends of the bars that are left out, so that the others keep their indexes.
fn without(bars: [Bar], left_out: [Size]) -> List<Bar> {
  List.filled_by(bars.size, index => {
    if left_out.has(index) {
      Bar { x: bars[index].x, bottom: none, top: none }
    } else {
      bars[index]
    }
  })
}
