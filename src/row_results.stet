// Works out a result for each row of a long batch, by groups and on several threads.
import parallel
import ./chunk { Row }
import ./conversion { Memo }
import ./fraction { Fraction }
import ./group_runner { GroupRunner, Job }
import ./lowest_terms
import ./packed { Rows }
import ./unit { Unit }
import ./value { Value }

// The rows that still need a result, in order.
pub data Remainder { rows: List<Size> = [], factors_computed: Int = 0 }

// The unit that the results are wanted in.
pub data Output { unit: Unit, memo: Memo }

// Fills in what results it can, from the row `first` on.
pub fn fill(
  edit results: [Fraction],
  first: Size,
  rows: Rows,
  job: Job,
  registers: [Value],
  output: Output,
) -> Remainder {
  edit rest = results[first..]
  size = job.sizes.chunk_for(rest.size)
  var remainders = List.filled(rest.size.ceil_div(size), Remainder {})
  parallel.each_index(remainders.size, k => {
    remainders[k] =
      fill_chunk(edit rest.chunk_up_to(k, size), first + k * size, rows, job, registers, output)
  })

  Remainder {
    rows: remainders.flat_map(remainder => remainder.rows),
    factors_computed: remainders.sum(remainder => remainder.factors_computed),
  }
}

fn fill_chunk(
  edit results: [Fraction],
  start: Size,
  rows: Rows,
  job: Job,
  registers: [Value],
  output: Output,
) -> Remainder {
  var runner = GroupRunner(job, registers), memo = output.memo.borrowed()
  left_over = chunk.with_chunk(rows, job.inputs.size, start, start + results.size, part => {
    // A row that isn't active gets a wrong result here, which is replaced when it's run again.
    runner.run(part, (edit done, group) => {
      amounts = done.result(output.unit, edit memo)
      lowest_terms.for_each(amounts, done.sheet, (i, result) => results[group[i]] = result)
    })
  })

  Remainder {
    rows: left_over.map(row => Size(start + row)),
    factors_computed: runner.factors_computed() + memo.misses,
  }
}
