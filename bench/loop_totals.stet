// Times a loop with a great many totals, and fails if it takes too much memory. The arguments are
// the kind of loop, the number of totals, the number of rows, and which total to print.
import gauge { Builder, Fraction, Machine, Operand, PackedBatch, Quantity }
import unix { Process }
import gauge/units { micrometer, number }
import ./draws { Draws }
import ./harness { count_argument, timed }

const most_bytes = 200_000_000

// `broken` is like `sums`, but also keeps the value of about one row in ten, so that the rows
// between those make a great many short stretches.
type Kind = histogram | sums | broken

fn hundredths(count: Int) -> Quantity { Quantity(Fraction(count, 100), micrometer) }

fn Kind.build(self, edit f: Builder, count: Size) -> List<Operand> {
  zero = f.constant(Quantity(Fraction(0), if self == :histogram { number } else { micrometer }))
  one = f.constant(Quantity(Fraction(1), number))
  totals = List.filled_by(count, _ => f.variable(zero))
  last = f.variable(zero)
  f.for_each_row(1, (edit pass, row) => {
    x = row[0]
    for i, total in totals {
      if self == :histogram {
        pass.when(x, :at_least, pass.constant(hundredths(i)), (edit above) => {
          above.when(x, :less, above.constant(hundredths(i + 1)), (edit within) => {
            within.set(total, within.add(total, one))
          })
        })
      } else {
        pass.set(total, pass.add(total, x))
      }
    }

    if self == :broken {
      pass.when(x, :less, pass.constant(hundredths(200)), (edit then) => then.set(last, x))
    }
  })

  totals
}

fn main() {
  kind = Kind.from_name(Env.args()[0].utf8_lossy()) else panic("expected a kind of loop")
  (count, rows, shown) = (count_argument(1), count_argument(2), count_argument(3))
  var batch = PackedBatch(), draws = Draws {}, machine = Machine()
  for _ in 0..rows { batch.push(hundredths(draws.next() % 2000)) }
  machine.define("loop", (edit f) => kind.build(edit f, count)[shown])
  unit = if kind == :histogram { number } else { micrometer }
  total = timed(() => machine.run_packed("loop", [], unit, batch))
  Console.print(total.answer.decimal(2))

  :ok(_, _, peak) = Process.resource_usage() else panic("the system reports a process's memory")
  Log.line("{kind}, {count} totals: {total.elapsed}, and {peak / 1_000_000} MB")
  if peak >= most_bytes { panic("the loop took too much memory") }
}
