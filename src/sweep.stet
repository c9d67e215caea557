// Takes a loop over the batch past the rows that only add to its totals.
//
// The Processor stays in charge of the loop. A sweep surveys a window of the rows ahead of it, in
// groups and on several threads, and finds the stretches in which no row fails or sets a limit. It
// adds each stretch to the totals at once, and the Processor runs the rows in between.
import parallel
import ./bytecode { Address, Call, Instruction, Register }
import ./chunk { Sizes }
import ./group_runner { Job }
import ./lifetimes { Table }
import ./packed { Rows }
import ./plan { Plan }
import ./ratio { Denominator }
import ./semantics { Program }
import ./survey { Survey }
import ./tally { Swing }
import ./value { Value }

// Each window is this many times the last, up to this many chunks. The first ones are small since
// that's when the limits change most.
const window_growth = 4
const most_chunks = 32

pub type Sweep {
  plan: Plan,
  sizes: Sizes,

  // The next row at which to call `skip`.
  pub readonly due: Size,
  surveys: Deque<Survey> = Deque(),
  window_end: Size,
  window_size: Size = 0,

  // The plan's totals and variables as the surveys found them.
  totals: List<Value> = [],
  variables: List<Value> = [],

  // For each total, the denominator that its terms needed.
  bottoms: List<Denominator>,
}

// Returns none if the loop whose `next_row` is at `head` can't skip rows.
pub fn Sweep.at(
  code: [Instruction],
  head: Address,
  calls: [Call],
  table: Table,
  sizes: Sizes,
) -> Box<Sweep>? {
  plan = try Plan.for_loop(code, head, calls, table)
  bottoms = List.filled(plan.totals.size, Denominator(1))
  Box.of(Sweep { plan, sizes, due: sizes.warm_up, window_end: sizes.warm_up, bottoms })
}

// Goes as far as it can from the row that's due, and returns the next one for the Processor to run.
pub fn Sweep.skip(
  edit self,
  code: [Instruction],
  rows: Rows,
  edit registers: [Value],
  edit factors: Int,
  program: ProofOnly<Program>,
) -> Size {
  var row = @due
  while row < rows.size() / @plan.inputs.size {
    if @surveys.is_empty() {
      if row < @window_end { break }
      factors += @survey_window(row, code, registers, rows, program)
    }

    if @surveys[0].stretches.is_empty() {
      _ = @surveys.pop_front()
    } else if row < @surveys[0].stretches[0].start {
      @due = @surveys[0].stretches[0].start
      return row
    } else if @is_up_to_date(registers)
        and @surveys[0].still_holds(values_of(@plan.limits, registers)) {
      stretch = @surveys[0].stretches.pop_front() else never
      if add_to_totals(stretch.swings, @plan, edit registers) { row = stretch.end }
    } else {
      // Some rows run by themselves first, so that a loop where this keeps happening isn't slower
      // than one with no sweep.
      @surveys = Deque()
      (@window_end, @window_size) = (row + @sizes.least_chunk / 4 + 1, 0)
    }
  }

  @due = @window_end
  row
}

fn values_of(wanted: [Register], registers: [Value]) -> List<Value> {
  wanted.map(register => registers[register])
}

// Whether the totals have the same units as when the surveys were made, and the variables the same
// values.
fn Sweep.is_up_to_date(self, registers: [Value]) -> Bool {
  (every i, total in @plan.totals { registers[total].unit == @totals[i].unit })
    and every i, variable in @plan.variables { registers[variable] == @variables[i] }
}

// Returns false, and changes nothing, if a total might overflow along the way.
fn add_to_totals(swings: [Swing], plan: Plan, edit registers: [Value]) -> Bool {
  amounts = List.filled_by(
    plan.totals.size,
    i => swings[i].added_to(registers[plan.totals[i]].amount),
  ) catch :overflow {
    return false
  }

  for i, total in plan.totals { registers[total].amount = amounts[i] }
  true
}

// Returns how many factors were worked out.
fn Sweep.survey_window(
  edit self,
  start: Size,
  code: [Instruction],
  registers: [Value],
  rows: Rows,
  program: ProofOnly<Program>,
) -> Int {
  sizes = @sizes
  @window_size =
    min(max(@window_size * window_growth, sizes.least_chunk), most_chunks * sizes.most_chunk)
  end = min(start + @window_size, rows.size() / @plan.inputs.size)
  (size, bottoms) = (sizes.chunk_for(end - start), copy @bottoms)
  job = Job { code, plan: @plan, registers, sizes }
  surveys = parallel.filled_by((end - start).ceil_div(size), k => {
    Survey(start + k * size, min(start + (k + 1) * size, end), job, rows, bottoms, program)
  })

  (@window_end, @bottoms) = (end, surveys[0].bottoms)
  (@totals, @variables) =
    (values_of(@plan.totals, registers), values_of(@plan.variables, registers))
  factors = surveys.sum(survey => survey.factors_computed)
  for survey in take surveys { @surveys.push_back(survey) }
  factors
}
