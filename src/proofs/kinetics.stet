// Why a line's k is between those of the limiting lines.
part of kinetics

proof fn steepness_is_between(line: Line, shallowest: Line, steepest: Line) {
  require shallowest.rise.value().sign() == steepest.rise.value().sign(), steepest.rise.value() != 0
  require analysis.is_between(line, shallowest, steepest),
    analysis.is_as_steep(steepest, shallowest)
  claim line.rise.value().sign() == steepest.rise.value().sign()
  claim steepness(shallowest).is_at_most(steepness(line))
    and steepness(line).is_at_most(steepness(steepest))

  prove steepness(shallowest).is_at_most(steepness(steepest))
}
