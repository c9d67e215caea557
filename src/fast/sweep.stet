// Takes a loop over the batch past the rows that only add to its totals.
//
// The Processor stays in charge of the loop. A sweep surveys a window of the rows ahead of it, in
// groups and on several threads, and finds the stretches in which no row fails or sets a limit. It
// adds each stretch to the totals at once, and the Processor runs the rows in between. Where
// that costs more than it saves, its budget has it leave the rows to the Processor for a while.
import parallel
import ../bytecode { Address, Call, Instruction, Register, ops_of }
import ../lifetimes { Table }
import ../ratio { Denominator, Ratio }
import ../rows { Rows }
import ../spec/arithmetic { Number }
import ../spec/model { Exact }
import ../spec/semantics { Program, State, World, item }
import ../value { Value, exactly }
import ./assumption { Assumption }
import ./budget { Budget }
import ./chunk { Sizes }
import ./group_runner { Job, Setting }
import ./plan { Plan }
import ./survey { Stretch, Survey, before_row }
import ./tally { Swing }

part proofs/sweep

// Each window is this many times the last, up to this many chunks. The first ones are small since
// that's when the limits change most.
const window_growth = 4
const most_chunks = 32

// A window's stretches are all held at once, and each has a swing for every total. So a window has
// no more terms than this many full chunks.
const most_full_chunks = 8

pub type Sweep {
  // The plan is for these calls, whose registers it leaves alone.
  plan: Plan,
  calls: List<Call>,
  sizes: Sizes,
  budget: Budget,

  // The next row at which to call `skip`.
  due: Size,
  surveys: Deque<Survey> = Deque(),
  window_end: Size,
  window_size: Size = 0,

  // The plan's totals and variables as the surveys found them.
  totals: List<Value> = [],
  variables: List<Value> = [],
  surveyed: ProofOnly<List<Exact>> = proof_only([]),

  // For each total, the denominator that its terms needed.
  bottoms: List<Denominator>,
}

// Returns none if the loop whose `next_row` is at `head` can't skip rows.
pub fn Sweep.at(
  code: [Instruction],
  head: Address,
  calls: [Call],
  table: Table,
  sizes: Sizes,
  instructions: Int,
  world: ProofOnly<World>,
) -> Box<Sweep>? {
  proved require world.program.code == ops_of(code) and world.table == table
  claim if result is some(sweep) { sweep.is_valid(world) }

  plan = try Plan.for_loop(code, head, calls, table)
  bottoms = List.filled(plan.totals.size, Denominator(1))
  (first, allowed) = (sizes.warm_up, Budget(plan, calls.size, instructions))
  Box.of(Sweep { plan, calls, sizes, budget: allowed, due: first, window_end: first, bottoms })
}

// Whether to call `skip`, now that the loop at `head` is about to take this row.
pub inline fn Sweep.is_due(self, row: Int, head: Int, calls: [Call]) -> Bool {
  @due == row and @plan.entry == head + 1 and @calls == calls
}

// Goes as far as it can from the row that's due, and returns the next one for the Processor to run.
// The Processor has run that many instructions so far.
pub fn Sweep.skip(
  edit self,
  code: [Instruction],
  rows: Rows,
  instructions: Int,
  edit registers: [Value],
  edit factors: Int,
  world: ProofOnly<World>,
  state: ProofOnly<State>,
) -> Size {
  proved require is_in(world, code, rows), @is_valid(world), world.has_constants(exactly(registers))
  proved require @is_due_in(state), state.registers == exactly(registers)
  claim @is_valid(world) and world.has_constants(exactly(registers))

  // Running the skipped rows one at a time would have come to the same thing, with no fault.
  claim world.program.reaches(state, moved_to(state, result, exactly(registers)), world.table)

  var row = @due
  count = rows.size() / @plan.inputs.size
  proof stays_put(world, state, row)
  while row < count {
    // The plain machine would have got to this row, with these totals.
    invariant world.program.reaches(state, moved_to(state, row, exactly(registers)), world.table)

    if @surveys.is_empty() {
      if row >= @window_end {
        @budget.estimate_row_cost(row, instructions, @plan, @sizes)
        @budget.refill_purse(count - row, instructions)
        @window_end = row + @budget.rows_before_survey(row, @plan, @sizes)
      }

      if row < @window_end { break }
      factors += @survey_window(row, code, registers, rows, world)
    }

    if @surveys[0].stretches.is_empty() {
      _ = @surveys.pop_front()
    } else if row < @surveys[0].stretches[0].start {
      @due = @surveys[0].stretches[0].start
      return row
    } else {
      row = @take_stretch(row, edit registers, world, state)
    }
  }

  @due = @window_end
  row
}

// Skips the next stretch if it can, and returns the row that the loop has then got to.
fn Sweep.take_stretch(
  edit self,
  row: Size,
  edit registers: [Value],
  world: ProofOnly<World>,
  state: ProofOnly<State>,
) -> Size {
  proved require world.is_sound(), @is_valid(world), @is_at(state)
  proved require world.has_constants(exactly(registers))
  proved require world.program.reaches(state, moved_to(state, row, exactly(registers)), world.table)
  claim @is_valid(world) and @is_at(state) and world.has_constants(exactly(registers))
  claim world.program.reaches(state, moved_to(state, result, exactly(registers)), world.table)

  spec setting = @setting(world)
  spec before = moved_to(state, row, exactly(registers))
  limits = values_of(@plan.limits, registers)
  checks = if limits == @surveys[0].limits { 0 } else { @surveys[0].assumptions.size }
  if not (@budget.pay_for_stretch(checks)
      and @is_up_to_date(registers, world)
      and @surveys[0].still_holds(limits)) {
    @surveys = Deque()
    (@window_end, @window_size) = (row + budget.rows_after_dropped_window(@sizes), 0)
    return row
  }

  spec assumptions = @surveys[0].assumptions
  stretch = @surveys[0].stretches.pop_front() else never
  if stretch.start != row or not add_to_totals(stretch.swings, @plan, edit registers) { return row }
  @budget.earn(@surveys[0].effort.saving(stretch.end - row))
  spec after = moved_to(state, stretch.end, exactly(registers))
  proof skips(world, setting, stretch, assumptions, before, after)
  proof semantics.reaches_in_turn(world.program, state, before, after, world.table)
  stretch.end
}

fn values_of(wanted: [Register], registers: [Value]) -> List<Value> {
  claim are_values_of(result, wanted, exactly(registers))

  wanted.map(register => registers[register])
}

// Whether the totals have the same units as when the surveys were made, and the variables the same
// values.
fn Sweep.is_up_to_date(self, registers: [Value], world: ProofOnly<World>) -> Bool {
  proved require @is_valid(world), world.has_constants(exactly(registers)), world.is_sound()
  claim if result and @surveys.size > 0 {
    @setting(world).suits(State { next: 0, registers: exactly(registers) })
  }

  for i, total in @plan.totals {
    invariant every j in 0..i {
      item(exactly(registers), @plan.totals[j]).unit == @totals[j].unit
    }

    if registers[total].unit != @totals[i].unit { return false }
  }

  values = values_of(@plan.variables, registers)
  if values != @variables { return false }

  true
}

// Returns false, and changes nothing, if a total might overflow along the way.
fn add_to_totals(swings: [Swing], plan: Plan, edit registers: [Value]) -> Bool {
  claim if result {
    has_added(plan, swings, exactly(old registers), exactly(registers))
  } else {
    registers == old registers
  }

  spec before = exactly(registers)
  var amounts = List<Ratio>()
  for i, total in plan.totals {
    invariant amounts.size == i
    invariant every j in 0..i {
      is_sum(amounts[j].number(), item(before, plan.totals[j]), swings.get(j))
    }

    amounts.push(swings[i].added_to(registers[total].amount) catch _ { return false })
  }

  for i, total in plan.totals {
    invariant every register, now in registers {
      if plan.roles.get(register) is some(:total(j)) and j < i {
        now == Value { ..(old registers)[register], amount: amounts[j] }
      } else {
        now == (old registers)[register]
      }
    }

    registers[total].amount = amounts[i]
  }

  true
}

// Returns how many factors were worked out.
fn Sweep.survey_window(
  edit self,
  start: Size,
  code: [Instruction],
  registers: [Value],
  rows: Rows,
  world: ProofOnly<World>,
) -> Int {
  proved require is_in(world, code, rows), @is_valid(world), world.has_constants(exactly(registers))
  proved require @surveys.size == 0
  claim @is_valid(world) and @plan == old @plan and @calls == old @calls

  sizes = Sizes { ..@sizes, least_stretch: max(@sizes.least_stretch, @budget.least_stretch()) }
  most_rows = min(most_chunks * sizes.most_chunk, most_full_chunks * sizes.room(@plan.totals.size))
  @window_size = min(max(@window_size * window_growth, sizes.least_chunk), most_rows)
  end = min(start + @window_size, rows.size() / @plan.inputs.size)
  job = Job { code, plan: @plan, registers, sizes }
  surveys =
    survey_chunks(start, end, job, rows, @bottoms, @budget.row_cost, proof_only(world.program))
  @budget.add_window(end - start, surveys.sum(found => found.effort.spent))
  (@window_end, @bottoms, @surveyed) = (end, surveys[0].bottoms, proof_only(exactly(registers)))
  (@totals, @variables) =
    (values_of(@plan.totals, registers), values_of(@plan.variables, registers))
  factors = surveys.sum(found => found.factors_computed)
  for found in take surveys { @surveys.push_back(found) }

  factors
}

fn survey_chunks(
  start: Size,
  end: Size,
  job: Job,
  rows: Rows,
  bottoms: [Denominator],
  row_cost: Int,
  program: ProofOnly<Program>,
) -> List<Survey> {
  spec setting = job.setting(program, rows.items(), 0)
  proved require setting.is_for(job), survey.is_loop(setting), bottoms.size == job.plan.totals.size
  proved require end * job.plan.inputs.size <= rows.size()
  proved require job.sizes.has_room(end - start, job.plan.totals.size, most_full_chunks)
  claim every found in result {
    found.is_valid(setting) and found.bottoms.size == bottoms.size
  }

  size = min(job.sizes.chunk_for(end - start), job.sizes.room(job.plan.totals.size))
  parallel.filled_by((end - start).ceil_div(size), k => {
    from = start + k * size
    found = Survey(from, min(from + size, end), job, rows, bottoms, row_cost, program)
    prove found.is_valid(setting) and found.bottoms.size == bottoms.size
    found
  })
}
