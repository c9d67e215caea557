// Holds a loop over a batch to the pace of its twin, whose rows are taken one at a time.
import gauge { Fraction }
import ./harness { timed }

// A loop may take this many times as long as its twin, in the time of all the cores together.
const most_slowdown = 4

// A busy machine can hold up one run, but not all of these.
const tries = 4

// `run` runs the procedure that it's given the name of, which is "loop" or "plain". This returns
// their answer, logs their times, and panics if they disagree or the loop is much slower.
pub fn compare<E>(label: Str, run: fn(Str) -> Fraction fails E) -> Fraction fails E {
  for _ in 0..tries {
    (plain, found) = (timed(() => run("plain")), timed(() => run("loop")))
    Log.line("{label}: {found.elapsed} for {plain.elapsed}, or {found.used} on all cores")
    if found.answer != plain.answer { panic("the loop's answer isn't its twin's") }
    if found.used <= plain.used * most_slowdown { return found.answer }
  }

  panic("the loop is much slower than taking its rows one at a time")
}
