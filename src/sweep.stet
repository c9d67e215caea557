// Takes a loop over the batch past the rows that only add to its totals.
//
// The Processor stays in charge of the loop. A sweep surveys a window of the rows ahead of it, in
// groups and on several threads, and finds the stretches in which no row fails or sets a limit. It
// adds each stretch to the totals at once, and the Processor runs the rows in between.
import parallel
import ./assumption { Assumption }
import ./chunk
import ./group_runner { Declined, GroupRunner, Job }
import ./packed { Rows }
import ./ratio { Denominator }
import ./tally { Swing, Tally }
import ./unit { Unit }
import ./value { Value }

// There's a swing for each total.
data Stretch { start: Size, end: Size, swings: List<Swing> }

// What was found in one chunk. The assumptions are known to hold while the limits are `limits`.
data Survey {
  stretches: Deque<Stretch>,
  assumptions: List<Assumption>,
  limits: List<Value>,
  bottoms: List<Denominator>,
  factors_computed: Int,
}

// Each window is this many times the last, up to this many chunks. The first ones are small since
// that's when the limits change most.
const window_growth = 4
const most_chunks = 32

pub type Sweep {
  // The next row at which to call `skip`.
  pub readonly due: Size,
  surveys: Deque<Survey> = Deque(),
  window_end: Size,
  window_size: Size = 0,

  // For each total, the unit that the surveys' terms are in, and the denominator that they needed.
  units: List<Unit> = [],
  bottoms: List<Denominator>,
}

pub fn Sweep.new(first_row: Size, total_count: Size) -> Sweep {
  Sweep { due: first_row, window_end: first_row, bottoms: List.filled(total_count, 1) }
}

// Goes as far as it can from the row that's due, and returns the next one for the Processor to run.
pub fn Sweep.skip(
  edit self,
  job: Job,
  rows: Rows,
  edit registers: [Value],
  edit factors: Int,
) -> Size {
  var row = @due
  while row < rows.size() / job.inputs.size {
    if @surveys.is_empty() {
      if row < @window_end { break }
      factors += @survey_window(row, job, registers, rows)
    }

    edit survey = @surveys[0]
    if survey.stretches.is_empty() {
      _ = @surveys.pop_front()
    } else if row < survey.stretches[0].start {
      @due = survey.stretches[0].start
      return row
    } else if survey.still_holds(job, registers) and @units == units_of(job, registers) {
      stretch = @surveys[0].stretches.pop_front() else never
      if add_to_totals(stretch.swings, job, edit registers) { row = stretch.end }
    } else {
      // Some rows run by themselves first, so that a loop where this keeps happening isn't slower
      // than one with no sweep.
      @surveys = Deque()
      (@window_end, @window_size) = (row + job.sizes.least_chunk / 4 + 1, 0)
    }
  }

  @due = @window_end
  row
}

fn units_of(job: Job, registers: [Value]) -> List<Unit> {
  job.carried.totals.map(total => registers[total].unit)
}

fn limits_of(job: Job, registers: [Value]) -> List<Value> {
  job.carried.limits.map(limit => registers[limit])
}

fn Survey.still_holds(edit self, job: Job, registers: [Value]) -> Bool {
  limits = limits_of(job, registers)
  if limits == @limits { return true }
  @limits = limits
  @assumptions.all(assumption => assumption.holds_for(registers[assumption.limit]))
}

// Returns false, and changes nothing, if a total might overflow along the way.
fn add_to_totals(swings: [Swing], job: Job, edit registers: [Value]) -> Bool {
  totals = job.carried.totals
  amounts = List.filled_by(
    totals.size,
    i => swings[i].added_to(registers[totals[i]].amount),
  ) catch :overflow {
    return false
  }

  for i, total in totals { registers[total].amount = amounts[i] }
  true
}

// Returns how many factors were worked out.
fn Sweep.survey_window(edit self, start: Size, job: Job, registers: [Value], rows: Rows) -> Int {
  sizes = job.sizes
  @window_size =
    min(max(@window_size * window_growth, sizes.least_chunk), most_chunks * sizes.most_chunk)
  end = min(start + @window_size, rows.size() / job.inputs.size)
  (size, bottoms) = (sizes.chunk_for(end - start), copy @bottoms)
  surveys = parallel.filled_by((end - start).ceil_div(size), k => {
    survey_chunk(start + k * size, min(start + (k + 1) * size, end), job, registers, rows, bottoms)
  })

  (@window_end, @units, @bottoms) = (end, units_of(job, registers), surveys[0].bottoms)
  factors = surveys.sum(survey => survey.factors_computed)
  for survey in take surveys { @surveys.push_back(survey) }
  factors
}

fn survey_chunk(
  start: Size,
  end: Size,
  job: Job,
  registers: [Value],
  rows: Rows,
  bottoms: [Denominator],
) -> Survey {
  var runner = GroupRunner(job, registers)
  var tallies = bottoms.map(bottom => Tally(end - start, bottom))
  left_over = chunk.with_chunk(rows, job.inputs.size, start, end, part => {
    // A row that isn't active gets a term of 0 here, which is replaced if it has one of its own.
    runner.run(part, (edit done, group) => {
      for addition in done.additions {
        if not addition.amounts.bottom.is_constant() { fail Declined {} }
        tallies[addition.total].record(addition.amounts, group, done.is_active, edit done.sheet)
      }
    })
  })

  var stretches = Deque<Stretch>(), from = 0
  for to in left_over.map(row => Int(row)) + [end - start] {
    if to - from >= job.sizes.least_stretch {
      swings = tallies.filter_map(tally => tally.swing(from, to))
      if swings.size == tallies.size {
        stretches.push_back(Stretch { start: start + from, end: start + to, swings })
      }
    }

    from = to + 1
  }

  Survey {
    stretches,
    limits: limits_of(job, registers),
    bottoms: tallies.map(tally => tally.bottom),
    factors_computed: runner.factors_computed(),
    assumptions: runner.assumptions,
  }
}
