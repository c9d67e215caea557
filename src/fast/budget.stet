// Keeps a sweep from costing much more than it saves. None of this affects an answer.
//
// Work is estimated in steps, where a step is about what the Processor spends on one instruction.
// No clock is read, so a run does the same on any number of cores. The estimates only have to be
// within a factor of about two, and bench/loops.stet shows whether they are.
import ./chunk { Sizes }
import ./plan { Plan }

// A survey is spread over the cores, so it may cost this many times what it saves.
const survey_discount = 2

// A chunk's survey, and the checks on a window's stretches, may each fall behind by one part in
// this many of what the rows would cost one at a time.
const head_start = 4

// A sweep may lose one step for this many that the Processor takes.
const steps_per_loss = 16

// What the Processor spends on a row that takes this many instructions.
fn cost_of_row(instructions: Int, width: Int) -> Int { instructions + 1 + width / 2 }

// What it takes to sort a chunk into groups and to add up its tallies, whatever its rows do.
fn cost_of_chunk(rows: Int, plan: Plan) -> Int {
  rows * (4 + 2 * plan.inputs.size + plan.totals.size) / 4
}

// What it takes to see that a stretch's registers are as the survey found them, and to add to them.
fn cost_of_stretch(plan: Plan, depth: Int) -> Int {
  10 + depth + plan.limits.size + plan.variables.size + 5 * plan.totals.size
}

const cost_of_assumption = 10

// What the survey of a chunk has spent.
pub type Effort {
  // What the Processor is expected to spend on the whole chunk, if it gets no help.
  expected: Int,
  pub readonly spent: Int = 0,

  // How many rows the groups have finished, and what those would have cost the Processor.
  finished: Int = 0,
  worth: Int = 0,
}

pub fn Effort.new(expected: Int) -> Effort { Effort { expected } }

// Counts a group that went through that many instructions, and finished that many of its rows.
pub fn Effort.add_group(
  edit self,
  plan: Plan,
  rows: Int,
  instructions: Int,
  columns: Int,
  finished: Int,
) {
  totals = plan.totals.size
  @spent += 14 * instructions + 5 * columns + totals
  @spent += rows * (4 + instructions + 2 * (columns + totals)) / 16
  @finished += finished
  @worth += finished * cost_of_row(instructions, plan.inputs.size)
}

// Counts the rest of a chunk's work, including sorting the rows that were left over.
pub fn Effort.add_chunk(edit self, plan: Plan, rows: Int, left_over: Int) {
  @spent += cost_of_chunk(rows, plan) + plan.roles.size / 8 + 3 * left_over
}

// Whether it's worth running another group.
pub fn Effort.is_paying(self, has_assumptions: Bool) -> Bool {
  // Once a limit has moved, the rows may take a much shorter path than the survey followed.
  worth = if has_assumptions { min(@worth, 2 * @expected) } else { @worth }
  @spent <= survey_discount * worth + @expected / head_start
}

// What skipping that many of the finished rows saves.
pub fn Effort.saving(self, rows: Int) -> Int { @worth / max(@finished, 1) * rows }

// What a sweep has spent and saved.
pub type Budget {
  // What a row has lately cost, or would have if it hadn't been skipped.
  pub readonly row_cost: Int where it >= 1 = 1,
  stretch_cost: Int,
  spent: Int = 0,
  saved: Int = 0,

  // What may yet be spent on checking this window's assumptions.
  purse: Int = 0,

  // The Processor's count of its steps as the loop began.
  first_step: Int,

  // The row at which `row_cost` was last worked out, and what the rows before it came to.
  last_row: Int = 0,
  last_cost: Int = 0,
}

// The loop begins when the Processor has counted `steps`, and has `depth` calls under way.
pub fn Budget.new(plan: Plan, depth: Int, steps: Int) -> Budget {
  Budget { stretch_cost: cost_of_stretch(plan, depth), first_step: steps }
}

// How many rows the Processor should run by itself before the next survey. It has got to `row`, of
// that many `rows`, and has counted `steps`.
pub fn Budget.rest(edit self, row: Size, rows: Size, steps: Int, plan: Plan, sizes: Sizes) -> Size {
  own_cost = steps - @first_step
  lately = (own_cost + @saved - @last_cost) / max(row - @last_row, 1)
  @row_cost = max(cost_of_row(lately, plan.inputs.size), sizes.least_row_cost)
  (@last_row, @last_cost) = (row, own_cost + @saved)

  // Rows that each add to only a few of a great many totals aren't worth a tally for each. Later
  // rows may do more, so this looks again twice as far on.
  if cost_of_chunk(1, plan) > survey_discount * @row_cost { return row + 1 }

  // The first windows often lose, so half of the rows to come count as if they had been run.
  @purse = @saved - @spent + (own_cost + @row_cost * (rows - row) / 2) / steps_per_loss
  if @purse >= 0 { 0 } else { -@purse * steps_per_loss / @row_cost + sizes.least_chunk }
}

// Skipping fewer rows than this would cost more than it saves.
pub fn Budget.least_stretch(self) -> Size { @stretch_cost / @row_cost }

pub fn Budget.add_window(edit self, rows: Size, survey_cost: Int) {
  @spent += survey_cost / survey_discount
  @purse += rows * @row_cost / head_start
}

// Pays for checking a stretch and that many assumptions, or returns false if they cost too much.
pub fn Budget.pay_for_stretch(edit self, assumptions: Int) -> Bool {
  checks = assumptions * cost_of_assumption
  if checks > max(@purse, 0) { return false }
  @purse -= @stretch_cost + checks
  @spent += @stretch_cost + checks
  true
}

pub fn Budget.earn(edit self, saving: Int) {
  @purse += saving
  @saved += saving
}
