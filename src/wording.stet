// The sentences and labels that the report and the chart share.
import printf
import ./analysis { Analysis, Conflicts, Graph, Skip, Trial }
import ./kinetics { Order, Rate }
import ./readings { Reading, ReadingNumber, Table }
import ./rounding
import ./slope { Slope }
import ./transform { Transformation }

// The headline says that no transformation fits, or that several do, just when that's so. If there
// are several, it names them.
pub spec fn tells_what_fits(headline: [u8], analysis: Analysis) -> Bool {
  match (analysis.fits(:plain), analysis.fits(:ln), analysis.fits(:reciprocal)) {
    (true, true, true) =>
      headline == "Several transformations fit: plain values, logarithms and reciprocals"
    (true, true, false) => headline == "Several transformations fit: plain values and logarithms"
    (true, false, true) => headline == "Several transformations fit: plain values and reciprocals"
    (false, true, true) => headline == "Several transformations fit: logarithms and reciprocals"
    (false, false, false) => headline == "No straight line passes through every error bar"
    else => headline.starts_with("The ")
  }
}

pub fn headline(analysis: Analysis) -> Text {
  claim tells_what_fits(result, analysis)

  charted = analysis.charted.plot.transformation
  match analysis.fitting() {
    [] => "No straight line passes through every error bar"
    [only] if only == charted => "The {only.title} give a straight line"
    [other] => "The {charted.title} don't give a straight line, but the {other.title} do"
    several => "Several transformations fit: {listed(several.map(each => copy each.title))}"
  }
}

// Returns the sentences that go under the headline.
pub fn remarks(analysis: Analysis) -> List<Text> {
  // No reading is put in doubt when some transformation fits them all.
  claim if analysis.fits(:plain) or analysis.fits(:ln) or analysis.fits(:reciprocal) {
    every sentence in result { not sentence.starts_with("Check") }
  }

  // Readings that are set aside are named first, or else just after the final value.
  claim if not analysis.table.set_aside.is_empty() {
    result.get(if analysis.table.reaction is some(:from_final(_, _)) { 1 } else { 0 })
      == set_aside_sentence(analysis.table)
  }

  graph = analysis.charted
  title = graph.plot.transformation.title
  fit_count = analysis.fitting().size
  var sentences = List<Text>()
  if analysis.table.final() is some(final) {
    typed = "{final.value_text} ± {final.uncertainty_text}"
    sentences.push("The final value is {analysis.table.y.with_unit(typed)}.")
  }

  if not analysis.table.set_aside.is_empty() { sentences.push(set_aside_sentence(analysis.table)) }
  if fit_count > 1 { sentences.push("These error bars can't tell them apart.") }

  unlimited = analysis.trials
    .filter(trial => trial.outcome is :skipped(:unlimited))
    .map(trial => copy trial.transformation.title)
  if not unlimited.is_empty() {
    sentences.push("The {listed(unlimited)} can't be charted, as too many bars reach zero.")
  }

  if analysis.is_requested {
    sentences.push("The chart shows the {title}, as you asked.")
  } else if not unlimited.is_empty() {
    sentences.push("The chart shows the {title}.")
  } else if fit_count != 1 {
    sentences.push("The chart shows the {title}, which come closest to a line.")
  }

  match graph.verdict {
    :conflicts(conflicts) => {
      sentences.append(conflict_sentences(analysis.table, conflicts))
      if advice(analysis.to_check) is some(sentence) { sentences.push(sentence) }
    }
    :fits(limits) => {
      slope = Slope.of(graph, limits)
      if slope.may_be_flat() {
        sentences.push("A flat line touches every bar, so the slope may be zero.")
      }

      if slope.uncertainty.sign() == 0 {
        sentences.push(
          "Only one line touches every bar, so the uncertainties are probably too small."
        )
      }
    }
  }

  if graph.plot.samples.any(sample => sample is none) {
    sentences.push("Readings at or below zero have a bar but no dot.")
  }

  sentences
}

fn set_aside_sentence(table: Table) -> Text {
  named = listed(table.set_aside.map(reading => "{reading.number}"))
  place = positions(table, table.set_aside)
  if table.set_aside.size == 1 {
    "Reading {named} is set aside ({place})."
  } else {
    "Readings {named} are set aside ({place})."
  }
}

fn conflict_sentences(table: Table, conflicts: Conflicts) -> List<Text> {
  var sentences = conflicts.groups.map(group => {
    place = positions(table, group.sorted().map(index => table.readings[index]))
    "No line touches the bars of readings {numbers(table, group)} ({place})."
  })

  if conflicts.has_more { sentences.push("Other readings conflict too.") }
  sentences
}

fn advice(to_check: [ReadingNumber]) -> Text? {
  match to_check.map(number => "{number}") {
    [] => none
    [only] => "Check reading {only}: without it, a line fits the rest."
    several => "Check readings {listed(several)}: without any one of them, a line fits the rest."
  }
}

// Says in a few words how a transformation did.
pub fn status(table: Table, trial: Trial) -> Text {
  match trial.outcome {
    :graph(Graph { verdict: :fits(_), .. }) => "a line touches every bar"
    :graph(Graph { verdict: :conflicts(conflicts), .. }) => {
      others = if conflicts.groups.size > 1 { ", as do others" } else { "" }
      "readings {numbers(table, conflicts.groups[0])} conflict{others}"
    }
    :skipped(reason) => "skipped, as {skip_reason(table, trial.transformation, reason)}"
  }
}

pub fn skip_reason(table: Table, transformation: Transformation, reason: Skip) -> Text {
  match reason {
    :undefined(index) =>
      "reading {table.readings[index].number} has no {transformation.title.trim_suffix("s")}"
    :unlimited => "too many bars reach zero"
  }
}

pub fn y_heading(table: Table, transformation: Transformation) -> Text {
  name = table.y.operand()
  match (transformation, y_unit(table, transformation)) {
    (:plain, _) => table.y.heading()
    (:ln, _) => if table.y.unit is some(unit) {
      "ln({name} / {grouped(unit)})"
    } else {
      "ln({table.y.name})"
    }
    (:reciprocal, some(unit)) => "1 / {name} ({unit})"
    (:reciprocal, none) => "1 / {name}"
  }
}

pub fn y_unit(table: Table, transformation: Transformation) -> Text? {
  unit = try table.y.unit
  match transformation {
    :plain => unit
    :ln => none
    :reciprocal => inverse(unit)
  }
}

pub fn slope_line(table: Table, transformation: Transformation, slope: Slope) -> Text {
  claim any amount: Text, suffix: Text {
    result == "slope = " + amount + suffix
      and rounding.quotes(amount, slope.best, slope.uncertainty, slope.place)
      and (suffix.is_empty() or suffix.starts_with(" "))
  }

  "slope = {slope.with_uncertainty()}{slope_unit(table, transformation)}"
}

// Returns what follows a slope's number, with the space before it.
fn slope_unit(table: Table, transformation: Transformation) -> Text {
  match (y_unit(table, transformation), table.x.unit) {
    (some(y), some(x)) => " {y} per {x}"
    (some(y), none) => " {y} per unit of {table.x.name}"
    (none, some(x)) => " per {x}"
    (none, none) => ""
  }
}

pub data Block { heading: Text, lines: List<Text> }

// Each order that fits has a heading, which lacks "If" just when no other order fits and no
// transformation is skipped.
spec fn tells_the_orders(headings: [Text], analysis: Analysis) -> Bool {
  has_skip = any trial in analysis.trials { trial.outcome is :skipped(_) }
  match (analysis.fits(:plain), analysis.fits(:ln), analysis.fits(:reciprocal)) {
    (true, true, true) => headings == ["If zero order", "If first order", "If second order"]
    (true, true, false) => headings == ["If zero order", "If first order"]
    (true, false, true) => headings == ["If zero order", "If second order"]
    (false, true, true) => headings == ["If first order", "If second order"]
    (true, false, false) => headings == if has_skip { ["If zero order"] } else { ["Zero order"] }
    (false, true, false) => headings == if has_skip { ["If first order"] } else { ["First order"] }
    (false, false, true) => headings
      == if has_skip { ["If second order"] } else { ["Second order"] }
    (false, false, false) => headings == ["No order can be given."]
  }
}

// Returns a block for each order that a reaction may have, and none for any other table.
pub fn order_blocks(analysis: Analysis) -> List<Block> {
  claim if analysis.table.reaction is not none {
    tells_the_orders(result.map(block => block.heading), analysis)
  } else {
    result.is_empty()
  }

  if analysis.table.reaction is none { return [] }

  orders = kinetics.orders(analysis)
  if orders.is_empty() {
    return [Block { heading: "No order can be given.", lines: [] }]
  }

  // A transformation that's skipped hasn't been ruled out.
  is_certain = orders.size == 1 and analysis.trials.all(trial => trial.outcome is :graph(_))
  orders.map(order => Block {
    heading: order_heading(order.transformation, is_certain),
    lines: order_lines(analysis.table, order),
  })
}

table order_heading(transformation: Transformation, is_certain: Bool) -> Str {
  :plain      | true  => "Zero order"
  :ln         | true  => "First order"
  :reciprocal | true  => "Second order"
  :plain      | false => "If zero order"
  :ln         | false => "If first order"
  :reciprocal | false => "If second order"
}

fn order_lines(table: Table, order: Order) -> List<Text> {
  match order.finding {
    :unlimited => ["no rate constant, as too many bars reach zero"]
    :not_falling => ["no rate constant, as the amount may not be falling"]
    :rate(rate) => rate_lines(table, order.transformation, rate)
  }
}

// k isn't settled, because it has to have the same digits as the slope.
fn rate_lines(table: Table, transformation: Transformation, rate: Rate) -> List<Text> {
  var lines: List<Text> = [
    "k = {rate.k.text(slope_unit(table, transformation))}",
    match rate.start {
      some(start) => "starting value = {start.settled().text(table.y.with_unit(""))}"
      none => "no starting value, as the readings begin too late"
    },
  ]

  if rate.half_life is some(time) {
    name = if transformation is :ln { "half-life" } else { "first half-life" }
    lines.push("{name} = {time.settled().text(table.x.with_unit(""))}")
  }

  lines
}

// Returns the findings as plain text.
pub fn report(analysis: Analysis) -> Text {
  // Headings come from the file, so they mustn't be able to send commands to a terminal.
  report_lines(analysis).map(line => "{printf.replace_control_chars(line)}\n").join("")
}

fn report_lines(analysis: Analysis) -> List<Text> {
  // Every remark is under the headline, so any readings that are set aside are named there.
  claim every index, sentence in remarks(analysis) { result.get(index + 1) == sentence }

  (table, graph) = (analysis.table, analysis.charted)
  var lines: List<Text> = ["{headline(analysis)}."] + remarks(analysis) + [""]
  for trial in analysis.trials {
    lines.push("  {trial.transformation.title.pad_end(12)}  {status(table, trial)}")
  }

  if graph.verdict is :fits(limits) {
    slope = Slope.of(graph, limits)
    lines.append([
      "",
      "{y_heading(table, graph.plot.transformation)} against {table.x.heading()}",
      "  {slope_line(table, graph.plot.transformation, slope)}",
      "  steepest line    {slope.steepest_text()}",
      "  shallowest line  {slope.shallowest_text()}",
    ])
  }

  for block in order_blocks(analysis) {
    lines.append(["", block.heading] + block.lines.map(line => "  {line}"))
  }

  lines
}

// Turns mol/L into L/mol, and anything less simple into a power.
fn inverse(unit: Str) -> Text {
  if unit.split('/').list() is [above, below] and is_word(above) and is_word(below) {
    return "{below}/{above}"
  }

  "{grouped(unit)}⁻¹"
}

fn is_word(unit: Str) -> Bool {
  not unit.is_empty() and unit.bytes.all(byte => byte.is_letter())
}

fn grouped(unit: Str) -> Text {
  if is_word(unit) { unit } else { "({unit})" }
}

fn numbers(table: Table, indexes: [Size]) -> Text {
  listed(indexes.sorted().map(index => "{table.readings[index].number}"))
}

// Says where the readings are, as in "time = 150 and 400 s".
fn positions(table: Table, readings: [Reading]) -> Text {
  "{table.x.name} = {table.x.with_unit(listed(readings.map(reading => reading.x_text)))}"
}

fn listed(items: [Text]) -> Text {
  require not items.is_empty()

  last = items.size - 1
  if last == 0 { items[0] } else { "{items[..last].join(", ")} and {items[last]}" }
}
