// Works out a result for each row of a long batch, by groups and on several threads.
import parallel
import ./chunk { Chunk, Row }
import ./conversion { Memo }
import ./fraction { Fraction }
import ./group_runner { GroupRunner, Job, Setting }
import ./lowest_terms
import ./packed { Rows }
import ./semantics { Program }
import ./unit { Unit }
import ./worklist { Worklist }

// The rows that still need a result, in order.
pub data Remainder { rows: List<Size> = [], factors_computed: Int = 0 }

// The unit that the results are wanted in.
pub data Output { unit: Unit, memo: Memo }

// Fills in what results it can, from the row `first` on.
pub fn fill(
  edit results: [Fraction],
  first: Size,
  rows: Rows,
  job: Job,
  output: Output,
  program: ProofOnly<Program>,
) -> Remainder {
  edit rest = results[first..]
  size = job.sizes.chunk_for(rest.size)
  var remainders = List.filled(rest.size.ceil_div(size), Remainder {})
  parallel.each_index(remainders.size, k => {
    remainders[k] =
      fill_from(edit rest.chunk_up_to(k, size), first + k * size, rows, job, output, program)
  })

  Remainder {
    rows: remainders.flat_map(remainder => remainder.rows),
    factors_computed: remainders.sum(remainder => remainder.factors_computed),
  }
}

fn fill_from(
  edit results: [Fraction],
  start: Size,
  rows: Rows,
  job: Job,
  output: Output,
  program: ProofOnly<Program>,
) -> Remainder {
  setting: ProofOnly<Setting> = proof_only(job.setting(program, rows.items(), start))
  chunk.with_chunk(rows, job.plan.inputs.size, start, start + results.size, part => {
    fill_chunk(edit results, start, part, job, output, setting)
  })
}

fn fill_chunk(
  edit results: [Fraction],
  start: Size,
  part: Chunk,
  job: Job,
  output: Output,
  setting: ProofOnly<Setting>,
) -> Remainder {
  var runner = GroupRunner(job), memo = output.memo.borrowed(), work = Worklist(part, job.sizes)
  while work.next() {
    has_finished =
      fill_group(edit results, edit runner, part, work.rows, output.unit, edit memo, setting)
    work.settle(runner.group.is_active, has_finished)
  }

  Remainder {
    rows: work.finish().map(row => Size(start + row)),
    factors_computed: runner.factors_computed() + memo.misses,
  }
}

// A row that isn't active gets a wrong result here, which is replaced when it's run again.
fn fill_group(
  edit results: [Fraction],
  edit runner: GroupRunner,
  part: Chunk,
  rows: [Row],
  unit: Unit,
  edit memo: Memo,
  setting: ProofOnly<Setting>,
) -> Bool {
  amounts = runner.results(part, rows, unit, edit memo, setting) catch _ { return false }
  lowest_terms.fill(edit results, rows, amounts, runner.sheet)
  true
}
