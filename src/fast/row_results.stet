// Works out a result for each row of a long batch, by groups and on several threads.
import parallel
import ../conversion { Memo }
import ../fraction { Fraction }
import ../rows { Rows }
import ../spec/semantics { Program }
import ../unit { Unit }
import ./chunk { Chunk, Row }
import ./group_runner { GroupRunner, Job, Setting }
import ./lowest_terms
import ./worklist { Worklist }

// The rows that still need a result, in order.
pub data Remainder { rows: List<Size> = [], factors_computed: Int = 0 }

// The unit that the results are wanted in.
pub data Output { unit: Unit, memo: Memo }

// The row is still to be run, or else it has the result that it would have by itself.
pub spec fn is_settled(
  setting: Setting,
  unit: Unit,
  row: Int,
  result: Fraction,
  rest: [Size],
) -> Bool {
  opaque

  (any left in rest { left == row }) or setting.answers(row, unit, result.number())
}

// Fills in what results it can, from the row `first` on.
pub fn fill(
  edit results: [Fraction],
  first: Size,
  rows: Rows,
  job: Job,
  output: Output,
  program: ProofOnly<Program>,
) -> Remainder {
  require first <= results.size

  spec setting = job.setting(program, rows.items(), 0)
  proved require setting.is_for(job)
  claim results.size == old results.size
  claim every row in 0..first { results[row] == (old results)[row] }
  claim result.rows.is_sorted() and every row in result.rows { first <= row < results.size }
  claim every row in first..results.size {
    is_settled(setting, output.unit, row, results[row], result.rows)
  }

  remainders = fill_chunks(edit results[first..], first, rows, job, output, program)
  var left_over = remainders.flat_map(remainder => remainder.rows)
  left_over.sort()

  Remainder {
    rows: left_over,
    factors_computed: remainders.sum(remainder => remainder.factors_computed),
  }
}

spec fn is_settled_in(
  setting: Setting,
  unit: Unit,
  first: Int,
  results: [Fraction],
  index: Int,
  remainders: [Remainder],
) -> Bool {
  results.get(index) is some(result) and any remainder in remainders {
    is_settled(setting, unit, first + index, result, remainder.rows)
  }
}

fn fill_chunks(
  edit results: [Fraction],
  first: Size,
  rows: Rows,
  job: Job,
  output: Output,
  program: ProofOnly<Program>,
) -> List<Remainder> {
  spec setting = job.setting(program, rows.items(), 0)
  proved require setting.is_for(job)
  claim every remainder in result {
    every row in remainder.rows { first <= row < first + results.size }
  }

  claim every i in 0..results.size {
    is_settled_in(setting, output.unit, first, results, i, result)
  }

  size = job.sizes.chunk_for(results.size)
  var remainders = List.filled(results.size.ceil_div(size), Remainder {})
  parallel.each_index(remainders.size, k => {
    invariant every i in 0..min(k * size, results.size) {
      is_settled_in(setting, output.unit, first, results, i, remainders[..k])
    }

    remainders[k] =
      fill_from(edit results.chunk_up_to(k, size), first + k * size, rows, job, output, program)
  })

  remainders
}

fn fill_from(
  edit results: [Fraction],
  start: Size,
  rows: Rows,
  job: Job,
  output: Output,
  program: ProofOnly<Program>,
) -> Remainder {
  spec whole = job.setting(program, rows.items(), 0)
  proved require whole.is_for(job)
  claim every row in result.rows { start <= row < start + results.size }
  claim every i, found in results {
    is_settled(whole, output.unit, start + i, found, result.rows)
  }

  setting: ProofOnly<Setting> = proof_only(job.setting(program, rows.items(), start))
  var runner = GroupRunner(job), memo = output.memo.borrowed()
  left_over = chunk.with_chunk(rows, job.plan.inputs.size, start, start + results.size, part => {
    fill_chunk(edit results, edit runner, part, output.unit, edit memo, setting)
  })

  rest = left_over.map(row => Size(start + row))
  prove every i in 0..results.size {
    is_settled(whole, output.unit, start + i, results[i], rest)
  } by {
    group_runner.counts_from_zero(setting, i, output.unit, results[i].number())
  }

  Remainder { rows: rest, factors_computed: runner.factors_computed() + memo.misses }
}

// Returns the rows that are left over.
fn fill_chunk(
  edit results: [Fraction],
  edit runner: GroupRunner,
  part: Chunk,
  unit: Unit,
  edit memo: Memo,
  setting: ProofOnly<Setting>,
) -> List<Row> {
  proved require setting.is_for(runner.job), setting.has_chunk(part), part.height == results.size
  claim every row in result { row < results.size }
  claim every i, found in results {
    (any row in result { row == i }) or setting.answers(i, unit, found.number())
  }

  var work = Worklist(part, runner.job.sizes)
  while work.next() {
    invariant every row: Row {
      if work.is_done(row) {
        results.get(row) is some(found) and setting.answers(row, unit, found.number())
      }
    }

    has_finished = fill_group(edit results, edit runner, part, work.rows, unit, edit memo, setting)
    work.settle(runner.group.is_active, has_finished)
  }

  work.finish()
}

// A row that isn't active gets a wrong result here, which is replaced when it's run again.
fn fill_group(
  edit results: [Fraction],
  edit runner: GroupRunner,
  part: Chunk,
  rows: [Row],
  unit: Unit,
  edit memo: Memo,
  setting: ProofOnly<Setting>,
) -> Bool {
  proved require setting.is_for(runner.job), setting.has_group(part, rows)
  claim identical(runner.job, old runner.job)
  claim every row: Row { rows.has(row) or results.get(row) == (old results).get(row) }
  claim every row: Row {
    if result and worklist.is_marked(rows, runner.group.is_active, row) {
      results.get(row) is some(found) and setting.answers(row, unit, found.number())
    }
  }

  amounts = runner.results(part, rows, unit, edit memo, setting) catch _ { return false }
  lowest_terms.fill(edit results, rows, amounts, runner.sheet)
  true
}
