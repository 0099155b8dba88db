// What each transformation that fits says of a reaction's rate.
import ./analysis { Analysis, Graph, Limits }
import ./estimate { Estimate }
import ./slope { Slope }
import ./transform { Transformation }

// The order of reaction that this transformation straightens.
pub data Order { transformation: Transformation, finding: Finding }

pub type Finding =
  | unlimited    // Open bars leave the slope unlimited.
  | not_falling  // Some line through every bar has the amount level or rising.
  | rate(Rate)

pub data Rate { k: Estimate }

// Returns an order for each transformation that fits. The table has to come from `amounts.of`.
pub fn orders(analysis: Analysis) -> List<Order> {
  analysis.trials.filter_map(trial => {
    finding: Finding = match trial.outcome {
      :graph(graph) => {
        :fits(limits) = graph.verdict else return none
        Finding.of(graph, limits)
      }
      :skipped(:unlimited) => :unlimited
      :skipped(:undefined(_)) => return none
    }

    Order { transformation: trial.transformation, finding }
  })
}

fn Finding.of(graph: Graph, limits: Limits) -> Finding {
  slope = Slope.of(graph, limits)

  // A reciprocal rises as the amount falls.
  falling_sign = if graph.plot.transformation is :reciprocal { 1 } else { -1 }
  if slope.steepest.sign() != falling_sign or slope.shallowest.sign() != falling_sign {
    return :not_falling
  }

  k = Estimate {
    best: slope.best.abs(),
    least: slope.shallowest.abs(),
    greatest: slope.steepest.abs(),
    is_one_value: slope.uncertainty.sign() == 0,
  }

  :rate(Rate { k })
}
