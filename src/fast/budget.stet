// Keeps a sweep from costing much more than it saves. None of this affects an answer.
//
// A cost is an estimate of time, where 1 is about what the Processor spends on one instruction. No
// clock is read, so a run does the same on any number of cores. The estimates only have to be
// within a factor of about two, and bench/loops.stet shows whether they are.
import ./chunk { Sizes }
import ./plan { Plan }

// A survey is spread over the cores, so it may cost this many times what it saves.
const survey_discount = 2

// A chunk's survey, and the checks on a window's stretches, may each fall behind by one part in
// this many of what the rows would cost one at a time.
const head_start = 4

// A sweep may lose one part in this many of what the Processor spends on the loop.
const loss_allowance = 16

// What each piece of work costs.

const cost_to_take_row = 1
const cost_to_sort_left_over_row = 3

// A group pays these once, however many rows it has.
const cost_of_group_instruction = 14
const cost_to_start_column = 5
const cost_to_start_total = 1

// A stretch pays these before it can be skipped.
const cost_to_take_stretch = 10
const cost_to_compare_call = 1
const cost_to_compare_register = 1
const cost_to_add_to_total = 5
const cost_to_check_assumption = 10

// Work that's much quicker than an instruction is counted in sixteenths of one.

const sixteenths_to_load_value = 8
const sixteenths_to_set_up_register = 2

// Each row of a chunk pays these.
const sixteenths_to_sort_row = 16
const sixteenths_to_compare_format = 8
const sixteenths_to_add_up_term = 4

// Each row of a group pays these.
const sixteenths_to_settle_row = 4
const sixteenths_to_follow_instruction = 1
const sixteenths_to_write_number = 2

fn cost_of_sixteenths(sixteenths: Int) -> Int { sixteenths / 16 }

// What the Processor spends on a row that takes this many instructions.
fn cost_of_row(instructions: Int, plan: Plan) -> Int {
  loading = cost_of_sixteenths(plan.inputs.size * sixteenths_to_load_value)
  cost_to_take_row + loading + instructions
}

// What it takes to sort a chunk into groups and to add up its tallies, whatever its rows do.
fn cost_of_chunk(rows: Int, plan: Plan) -> Int {
  sorting = sixteenths_to_sort_row + plan.inputs.size * sixteenths_to_compare_format
  adding_up = plan.totals.size * sixteenths_to_add_up_term
  cost_of_sixteenths(rows * (sorting + adding_up))
}

// What it takes to run a group through that many instructions, which fill that many columns of its
// sheet. Each row has a number in each of those, and a term for each total.
fn cost_of_group(rows: Int, instructions: Int, columns: Int, plan: Plan) -> Int {
  totals = plan.totals.size
  once = instructions * cost_of_group_instruction
    + columns * cost_to_start_column
    + totals * cost_to_start_total
  each_row = sixteenths_to_settle_row
    + instructions * sixteenths_to_follow_instruction
    + (columns + totals) * sixteenths_to_write_number
  once + cost_of_sixteenths(rows * each_row)
}

// What it takes to see that the calls under way and the registers are as the survey found them, and
// to add a stretch to the totals.
fn cost_of_stretch(plan: Plan, depth: Int) -> Int {
  cost_to_take_stretch
    + depth * cost_to_compare_call
    + (plan.limits.size + plan.variables.size) * cost_to_compare_register
    + plan.totals.size * cost_to_add_to_total
}

// What the survey of a chunk has spent.
pub type Effort {
  // What the Processor is expected to spend on the whole chunk, if it gets no help.
  expected: Int,
  pub readonly spent: Int = 0,

  // How many rows the groups have finished, and what those would have cost the Processor.
  finished: Int = 0,
  worth: Int = 0,
}

pub fn Effort.new(expected: Int) -> Effort { Effort { expected } }

// Counts a group that went through that many instructions, and finished that many of its rows.
pub fn Effort.add_group(
  edit self,
  plan: Plan,
  rows: Int,
  instructions: Int,
  columns: Int,
  finished: Int,
) {
  @spent += cost_of_group(rows, instructions, columns, plan)
  @finished += finished
  @worth += finished * cost_of_row(instructions, plan)
}

// Counts the rest of a chunk's work. Its runner has a place for each of the machine's registers.
pub fn Effort.add_chunk(edit self, plan: Plan, rows: Int, left_over: Int) {
  setting_up = cost_of_sixteenths(plan.roles.size * sixteenths_to_set_up_register)
  @spent += setting_up + cost_of_chunk(rows, plan) + left_over * cost_to_sort_left_over_row
}

// Whether it's worth running another group.
pub fn Effort.is_paying(self, has_assumptions: Bool) -> Bool {
  // Once a limit has moved, the rows may take a much shorter path than the survey followed.
  worth = if has_assumptions { min(@worth, 2 * @expected) } else { @worth }
  @spent <= survey_discount * worth + @expected / head_start
}

// What skipping that many of the finished rows saves.
pub fn Effort.saving(self, rows: Int) -> Int { @worth / max(@finished, 1) * rows }

// What a sweep has spent and saved.
pub type Budget {
  // What a row has lately cost, or would have if it hadn't been skipped.
  pub readonly row_cost: Int where it >= 1 = 1,
  stretch_cost: Int,
  spent: Int = 0,
  saved: Int = 0,

  // What may yet be spent on checking this window's assumptions. Below zero, it's a debt.
  purse: Int = 0,

  // How many instructions the Processor had run when the loop began.
  instructions_before: Int,

  // The row at which `row_cost` was last worked out, and what the rows before it came to.
  last_row: Int = 0,
  last_cost: Int = 0,
}

// The loop begins when the Processor has run that many instructions, and has `depth` calls under
// way.
pub fn Budget.new(plan: Plan, depth: Int, instructions: Int) -> Budget {
  Budget { stretch_cost: cost_of_stretch(plan, depth), instructions_before: instructions }
}

// What the Processor has spent on the loop, once it has run that many instructions in all.
fn Budget.processor_cost(self, instructions: Int) -> Int { instructions - @instructions_before }

// Works out `row_cost` again, from the rows between the last estimate and this row.
pub fn Budget.estimate_row_cost(edit self, row: Size, instructions: Int, plan: Plan, sizes: Sizes) {
  so_far = @processor_cost(instructions) + @saved
  lately = (so_far - @last_cost) / max(row - @last_row, 1)
  @row_cost = max(cost_of_row(lately, plan), sizes.least_row_cost)
  (@last_row, @last_cost) = (row, so_far)
}

// The purse gets what the sweep has gained so far, and what it's allowed to lose.
pub fn Budget.refill_purse(edit self, rows_left: Int, instructions: Int) {
  // The first windows often lose, so half of the rows to come count as if they had been run.
  advance = @row_cost * rows_left / 2
  @purse = @saved - @spent + (@processor_cost(instructions) + advance) / loss_allowance
}

// How many rows the Processor should run by itself, from this one on, before the next survey.
pub fn Budget.rows_before_survey(self, row: Size, plan: Plan, sizes: Sizes) -> Size {
  // Later rows may do more, so this looks again twice as far on.
  if @has_too_many_totals(plan) { row + 1 } else { @rows_to_repay_debt(sizes) }
}

// Rows that each add to only a few of a great many totals aren't worth a tally for each.
fn Budget.has_too_many_totals(self, plan: Plan) -> Bool {
  cost_of_chunk(1, plan) > survey_discount * @row_cost
}

// Each row that the Processor runs adds to what the sweep may lose. A chunk more than the debt
// needs leaves something to spend.
fn Budget.rows_to_repay_debt(self, sizes: Sizes) -> Size {
  if @purse >= 0 { 0 } else { -@purse * loss_allowance / @row_cost + sizes.least_chunk }
}

// How many rows the Processor should run by itself once a window's surveys have been dropped. A
// quarter of a small chunk gives the limits time to settle.
pub fn rows_after_dropped_window(sizes: Sizes) -> Size { sizes.least_chunk / 4 + 1 }

// Skipping fewer rows than this would cost more than it saves.
pub fn Budget.least_stretch(self) -> Size { @stretch_cost / @row_cost }

pub fn Budget.add_window(edit self, rows: Size, survey_cost: Int) {
  @spent += survey_cost / survey_discount
  @purse += rows * @row_cost / head_start
}

// Pays for checking a stretch and that many assumptions, or returns false if they cost too much.
pub fn Budget.pay_for_stretch(edit self, assumptions: Int) -> Bool {
  checks = assumptions * cost_to_check_assumption
  if checks > max(@purse, 0) { return false }
  @purse -= @stretch_cost + checks
  @spent += @stretch_cost + checks
  true
}

pub fn Budget.earn(edit self, saving: Int) {
  @purse += saving
  @saved += saving
}
