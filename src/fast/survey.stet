// Finds the stretches of a chunk in which each row of a loop only adds to its totals.
import ../ratio { Denominator }
import ../rows { Rows }
import ../spec/arithmetic { Number }
import ../spec/semantics { Program, State, Steps }
import ../value { Value }
import ./assumption { Assumption }
import ./budget { Effort }
import ./chunk { Chunk, Row }
import ./group_runner { GroupRunner, Job, Setting, term }
import ./group_value { Amounts }
import ./series { Sheet }
import ./tally { Swing, Tally }
import ./worklist { Worklist }

part proofs/survey

// There's a swing for each total.
pub data Stretch { start: Size, end: Size, swings: List<Swing> }

// Whenever the loop is about to take the stretch's first row, the assumptions hold and the totals
// have room, it would go through all of its rows, and only add their sums to the totals.
pub spec fn Stretch.can_be_skipped(self, setting: Setting, assumptions: [Assumption]) -> Bool {
  opaque

  every state: State {
    if is_before(setting, state, @start)
        and setting.allows(assumptions, state)
        and have_room(setting, state, @swings) {
      arrives(setting, state, @end, sums(@swings))
    }
  }
}

// The assumptions are known to hold while the limits are `limits`.
pub data Survey {
  stretches: Deque<Stretch>,
  assumptions: List<Assumption>,
  limits: List<Value>,
  bottoms: List<Denominator>,
  factors_computed: Int,
  effort: Effort,
}

pub spec fn Survey.is_valid(self, setting: Setting) -> Bool {
  (every stretch in @stretches { stretch.can_be_skipped(setting, @assumptions) })
    and are_allowed(@assumptions, @limits)
}

pub spec fn are_allowed(assumptions: [Assumption], limits: [Value]) -> Bool {
  every assumption in assumptions {
    limits.get(assumption.limit) is some(limit) and assumption.allows(limit.exact())
  }
}

// `bottoms` has a guess at the denominator that each total's terms will need, and `row_cost` at
// what the Processor would spend on a row. If the survey costs too much, it has no stretches.
pub fn Survey.new(
  start: Size,
  end: Size,
  job: Job,
  rows: Rows,
  bottoms: [Denominator],
  row_cost: Int,
  program: ProofOnly<Program>,
) -> Survey {
  spec whole = job.setting(program, rows.items(), 0)
  proved require whole.is_for(job), is_loop(whole), bottoms.size == job.plan.totals.size
  proved require end * job.plan.inputs.size <= rows.size()
  proved require job.sizes.has_room(end - start, job.plan.totals.size, 1)
  claim result.is_valid(whole) and result.bottoms.size == bottoms.size

  setting: ProofOnly<Setting> = proof_only(job.setting(program, rows.items(), start))
  height = end - start
  var runner = GroupRunner(job), effort = Effort(height * row_cost)
  var findings = Findings { tallies: bottoms.map(bottom => Tally(height, bottom)) }
  found = chunk.with_chunk(rows, job.plan.inputs.size, start, end, part => {
    findings.add_chunk(edit runner, part, edit effort, setting)
  })

  effort.add_chunk(job.plan, height, found?.size else 0)
  stretches = if found is some(left_over) {
    findings.stretches(left_over, start, height, job.sizes.least_stretch, setting)
  } else {
    Deque<Stretch>()
  }

  Survey {
    stretches,
    limits: job.plan.limits.map(limit => job.registers[limit]),
    bottoms: findings.tallies.map(tally => tally.bottom),
    factors_computed: runner.factors_computed(),
    assumptions: findings.assumptions,
    effort,
  }
}

data Findings { tallies: List<Tally>, assumptions: List<Assumption> = [] }

// The stretches between the rows that are left over, if they have at least `least` rows.
fn Findings.stretches(
  self,
  left_over: [Row],
  start: Size,
  height: Size,
  least: Size,
  setting: ProofOnly<Setting>,
) -> Deque<Stretch> {
  spec whole = Setting { ..setting, first_row: 0 }
  proved require is_loop(setting), setting.first_row == start, @is_for(setting)
  proved require (start + height) * setting.plan.inputs.size <= setting.items.size
  proved require @covers(setting, left_over, height)
  claim every stretch in result { stretch.can_be_skipped(whole, @assumptions) }

  var stretches = Deque<Stretch>(), from = 0
  for i in 0..left_over.size + 1 {
    invariant every stretch in stretches { stretch.can_be_skipped(whole, @assumptions) }

    to = if i < left_over.size { Int(left_over[i]) } else { height }
    if to - from >= least and @swings(from, to) is some(swings) {
      stretch = Stretch { start: start + from, end: start + to, swings }
      proof is_skippable(setting, self, from, to, stretch)
      stretches.push_back(stretch)
    }

    from = max(from, to + 1)
  }

  stretches
}

fn Findings.swings(self, from: Size, to: Size) -> List<Swing>? {
  claim if result is some(swings) { are_swings(swings, @tallies, from, to) }

  var swings = List<Swing>()
  for tally in @tallies { swings.push(try tally.swing(from, to)) }

  swings
}

// Returns the rows that are left over, in order, or none if the groups weren't worth running.
fn Findings.add_chunk(
  edit self,
  edit runner: GroupRunner,
  part: Chunk,
  edit effort: Effort,
  setting: ProofOnly<Setting>,
) -> List<Row>? {
  proved require setting.is_for(runner.job), setting.has_chunk(part), @is_for(setting)
  claim @is_for(setting)
  claim if result is some(left_over) { @covers(setting, left_over, part.height) }

  var work = Worklist(part, runner.job.sizes)
  while work.next() {
    invariant every row: Row { @knows(setting, row) or not work.is_done(row) }

    if not effort.is_paying(not @assumptions.is_empty()) { return none }
    has_finished = @add_group(edit runner, part, work.rows, setting)
    finished = if has_finished { runner.active_count } else { 0 }
    effort.add_group(
      runner.job.plan,
      work.rows.size,
      runner.instructions,
      runner.sheet.column_count(),
      finished,
    )
    work.settle(runner.group.is_active, has_finished)
  }

  work.finish()
}

// A row that isn't active gets wrong terms here, which are replaced when it's run again.
fn Findings.add_group(
  edit self,
  edit runner: GroupRunner,
  part: Chunk,
  rows: [Row],
  setting: ProofOnly<Setting>,
) -> Bool {
  proved require setting.is_for(runner.job), setting.has_group(part, rows), @is_for(setting)
  claim identical(runner.job, old runner.job) and @is_for(setting)
  claim every row: Row {
    if (old self).knows(setting, row) and not rows.has(row) { @knows(setting, row) }
  } by {
    row_is_still_known(setting, old self, self, row)
  }

  claim every row: Row {
    if result and worklist.is_marked(rows, runner.group.is_active, row) { @knows(setting, row) }
  }

  runner.pass(part, rows, setting) catch _ { return false }
  if not record(edit @tallies, runner.group.additions, rows, edit runner.sheet) { return false }
  @assumptions.extend(runner.group.assumptions)
  prove every i in 0..rows.size { @knows(setting, rows[i]) or not runner.group.is_active[i] } by {
    row_is_known(setting, self, rows[i], runner.group.terms(i), runner.group.assumptions)
  }

  true
}

// Returns false if some total's terms can't be held.
fn record(edit tallies: [Tally], additions: [Amounts?], rows: [Row], edit sheet: Sheet) -> Bool {
  proved require additions.size == tallies.size, sheet.height == rows.size, chunk.are_rising(rows)
  proved require every addition in additions {
    if addition is some(amounts) { amounts.is_on(sheet) }
  }

  claim keeps_other_rows(old tallies, tallies, rows)
  claim if result { has_recorded(tallies, additions, rows, tallies.size) }

  for total, addition in additions {
    invariant sheet.extends(old sheet) and keeps_other_rows(old tallies, tallies, rows)
    invariant has_recorded(tallies, additions, rows, total)

    if addition is some(amounts) {
      if not amounts.bottom.is_constant() { return false }
      tallies[total].record(amounts, rows, edit sheet) catch _ { return false }
    } else {
      tallies[total].clear(rows)
    }
  }

  true
}

// Whether the assumptions hold for the limits as they are now.
pub fn Survey.still_holds(edit self, take limits: List<Value>) -> Bool {
  proved require are_allowed(@assumptions, @limits)
  claim identical(self, Survey { ..old self, limits: @limits })
    and are_allowed(@assumptions, @limits)
  claim if result { @limits == limits }

  if limits == @limits { return true }
  if not @assumptions.all(assumption => assumption.holds_for(limits[assumption.limit])) {
    return false
  }

  @limits = limits
  true
}
