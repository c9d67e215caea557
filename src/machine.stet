import ./builder { Builder, Operand }
import ./bytecode { Address, Procedure }
import ./chunk { Sizes }
import ./fraction { Fraction }
import ./packed { PackedBatch, Rows }
import ./problem { Fault, Problem }
import ./processor { Processor }
import ./quantity { Quantity }
import ./unit { Unit }

// Holds procedures and runs them. A run changes what the instructions remember, so give each thread
// its own copy.
pub type Machine {
  procedures: Map<Text, Procedure> = Map(),
  processor: Processor,

  // Where the last procedure to be run is in `procedures`. Comparing a name is quicker than hashing
  // it.
  last_run: Size = 0,
}

// A run fails once its `repeat_while` loops have made more than `max_passes` passes between them.
// By default, a loop that never ends runs forever.
pub fn Machine.new(max_passes: Int = Int.max_value()) -> Machine {
  Machine.with_sizes(max_passes, Sizes {})
}

internal fn Machine.with_sizes(max_passes: Int, sizes: Sizes) -> Machine {
  Machine { processor: Processor(max_passes, sizes) }
}

// Adds a procedure. `body` describes it by calls on the Builder, and returns its result. If this
// fails, the machine is unchanged.
pub fn Machine.define<E>(edit self, name: Str, body: fn(edit Builder) -> Operand fails E)
    fails E | Fault {
  if @procedures.has(name) { fail Fault { problem: :already_defined, procedure: name } }

  entry = Address(@processor.code.size)
  var builder = Builder(name, @procedures, @processor.registers.size, entry)
  result = body(edit builder)
  compiled = builder.finish(result)
  @processor.load(compiled)
  @procedures[name] = compiled.procedure
}

// Runs a procedure, and returns its result as an amount of `unit`. `batch` is what its
// `for_each_row` loops go through, and those of the procedures that it calls.
pub fn Machine.run(
  edit self,
  name: Str,
  arguments: [Quantity],
  unit: Unit,
  batch: [Quantity] = [],
) -> Fraction fails Fault {
  @run_once(name, arguments, unit, :listed(batch))
}

// Like `run`, on a packed batch.
pub fn Machine.run_packed(
  edit self,
  name: Str,
  arguments: [Quantity],
  unit: Unit,
  batch: PackedBatch,
) -> Fraction fails Fault {
  @run_once(name, arguments, unit, :packed(batch))
}

fn Machine.run_once(
  edit self,
  name: Str,
  arguments: [Quantity],
  unit: Unit,
  batch: Rows,
) -> Fraction {
  if @last_run >= @procedures.size or @procedures.key_at(@last_run) != name {
    @last_run = bytecode.position(@procedures, name)
  }

  procedure = @procedures.value_at(@last_run)
  procedure.check_arguments(name, arguments.size)
  @processor.run(procedure, :listed(arguments), 0, batch, unit) catch problem {
    fail @fault(problem, name)
  }
}

// Runs a procedure once for each row of its arguments, and returns a result for each. The rows come
// one after another in `rows`. It stops at the first row that fails.
pub fn Machine.run_rows(edit self, name: Str, rows: [Quantity], unit: Unit) -> List<Fraction>
    fails Fault {
  @run_each(name, :listed(rows), unit)
}

// Like `run_rows`, on a packed batch.
pub fn Machine.run_packed_rows(
  edit self,
  name: Str,
  rows: PackedBatch,
  unit: Unit,
) -> List<Fraction> fails Fault {
  @run_each(name, :packed(rows), unit)
}

fn Machine.run_each(edit self, name: Str, rows: Rows, unit: Unit) -> List<Fraction> {
  procedure = @procedures.value_at(bytecode.position(@procedures, name))
  if rows.size() == 0 { return [] }
  width = procedure.inputs.size
  if width == 0 or rows.size() % width != 0 {
    fail Fault { problem: :ragged_batch(width), procedure: name }
  }

  (count, sizes) = (rows.size() / width, @processor.sizes)
  first = if sizes.is_long(count) { sizes.warm_up } else { count }
  var results = List.filled(count, fraction.zero)
  for row in 0..first { results[row] = @run_row(name, procedure, rows, row, unit) }
  if first == count { return results }

  // No row that was run in a group fails, so the first of these that does is the first of all.
  for row in @processor.run_groups(procedure, rows, first, unit, edit results) {
    results[row] = @run_row(name, procedure, rows, row, unit)
  }

  results
}

inline fn Machine.run_row(
  edit self,
  name: Str,
  procedure: Procedure,
  rows: Rows,
  row: Size,
  unit: Unit,
) -> Fraction {
  @processor.run(procedure, rows, row * procedure.inputs.size, :listed([]), unit) catch problem {
    fail Fault { ..@fault(problem, name), row }
  }
}

// How many times a conversion factor has been worked out, because it wasn't the one remembered.
pub fn Machine.factors_computed(self) -> Int { @processor.factors_computed() }

// Describes a run of the named procedure that has just stopped.
fn Machine.fault(self, problem: Problem, name: Str) -> Fault {
  procedure = if @processor.calls.last() is some(call) { @name_at(call.entry) } else { name }
  Fault { problem, procedure, row: @processor.row().map(row => Size(row)) }
}

fn Machine.name_at(self, entry: Address) -> Str {
  for name, procedure in @procedures {
    if procedure.entry == entry { return name }
  }

  panic("only a procedure's entry is called")
}
