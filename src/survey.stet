// Finds the stretches of a chunk in which each row of a loop only adds to its totals.
import ./assumption { Assumption }
import ./chunk { Chunk, Row }
import ./group_runner { GroupRunner, Job, Setting }
import ./packed { Rows }
import ./ratio { Denominator }
import ./semantics { Program }
import ./tally { Swing, Tally }
import ./value { Value }
import ./worklist { Worklist }

// There's a swing for each total.
pub data Stretch { start: Size, end: Size, swings: List<Swing> }

// The assumptions are known to hold while the limits are `limits`.
pub data Survey {
  stretches: Deque<Stretch>,
  assumptions: List<Assumption>,
  limits: List<Value>,
  bottoms: List<Denominator>,
  factors_computed: Int,
}

// `bottoms` has a guess at the denominator that each total's terms will need.
pub fn Survey.new(
  start: Size,
  end: Size,
  job: Job,
  rows: Rows,
  bottoms: [Denominator],
  program: ProofOnly<Program>,
) -> Survey {
  setting: ProofOnly<Setting> = proof_only(job.setting(program, rows.items(), start))
  var runner = GroupRunner(job)
  var findings = Findings { tallies: bottoms.map(bottom => Tally(end - start, bottom)) }
  left_over = chunk.with_chunk(rows, job.plan.inputs.size, start, end, part => {
    findings.add_chunk(edit runner, part, setting)
  })

  var stretches = Deque<Stretch>(), from = 0
  for to in left_over.map(row => Int(row)) + [end - start] {
    if to - from >= job.sizes.least_stretch {
      swings = findings.tallies.filter_map(tally => tally.swing(from, to))
      if swings.size == findings.tallies.size {
        stretches.push_back(Stretch { start: start + from, end: start + to, swings })
      }
    }

    from = to + 1
  }

  Survey {
    stretches,
    limits: job.plan.limits.map(limit => job.registers[limit]),
    bottoms: findings.tallies.map(tally => tally.bottom),
    factors_computed: runner.factors_computed(),
    assumptions: findings.assumptions,
  }
}

data Findings { tallies: List<Tally>, assumptions: List<Assumption> = [] }

// Returns the rows that are left over, in order.
fn Findings.add_chunk(
  edit self,
  edit runner: GroupRunner,
  part: Chunk,
  setting: ProofOnly<Setting>,
) -> List<Row> {
  var work = Worklist(part, runner.job.sizes)
  while work.next() {
    has_finished = @add_group(edit runner, part, work.rows, setting)
    work.settle(runner.group.is_active, has_finished)
  }

  work.finish()
}

// A row that isn't active gets wrong terms here, which are replaced when it's run again.
fn Findings.add_group(
  edit self,
  edit runner: GroupRunner,
  part: Chunk,
  rows: [Row],
  setting: ProofOnly<Setting>,
) -> Bool {
  runner.pass(part, rows, setting) catch _ { return false }
  for total, addition in runner.group.additions {
    if addition is some(amounts) {
      if not amounts.bottom.is_constant() { return false }
      @tallies[total].record(amounts, rows, edit runner.sheet) catch _ { return false }
    } else {
      @tallies[total].clear(rows)
    }
  }

  @assumptions.extend(runner.group.assumptions)
  true
}

// Whether the assumptions hold for the limits as they are now.
pub fn Survey.still_holds(edit self, take limits: List<Value>) -> Bool {
  if limits == @limits { return true }
  if not @assumptions.all(assumption => assumption.holds_for(limits[assumption.limit])) {
    return false
  }

  @limits = limits
  true
}
