// What the benchmarks share: reading their arguments, and timing their work.
import unix { Process }

// The count that's the argument at that position. With no default, it has to be there.
pub fn count_argument(position: Size, otherwise: Size? = none) -> Size {
  arguments = Env.args()
  text = arguments.get(position) else return otherwise else panic("an argument is missing")
  number = text.to_int() else panic("an argument isn't a count")
  Size.of(number) else panic("an argument isn't a count")
}

// The first argument, which is how many rows to work on.
pub fn row_count(otherwise: Size = 1_000_000) -> Size {
  rows = count_argument(0, otherwise)
  if rows == 0 { panic("there has to be at least one row") }
  rows
}

// `used` is the time of all the cores together.
pub data Timed<T: Owned> { answer: T, elapsed: Duration, used: Duration }

pub fn timed<T: Owned, E>(work: fn() -> T fails E) -> Timed<T> fails E {
  (start, used) = (Clock.monotonic(), processor_time())
  answer = work()
  Timed { answer, elapsed: Clock.monotonic() - start, used: processor_time() - used }
}

// Prints the work's answer on standard output, and its time on standard error.
pub fn report<T: Owned + Shown, E>(label: Str, work: fn() -> T fails E) fails E {
  found = timed(work)
  Log.line("{label}: {found.elapsed}")
  Console.print("{label}: {found.answer}")
}

fn processor_time() -> Duration {
  :ok(user, system, _) = Process.resource_usage() else panic("the system reports a process's time")
  1us * (user + system)
}
