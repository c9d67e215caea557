import ./builder { Builder, Operand }
import ./bytecode { Address, Procedure }
import ./fast/chunk { Sizes }
import ./fraction { Fraction }
import ./packed { PackedBatch }
import ./problem { Fault, Problem }
import ./processor { Processor }
import ./quantity { Quantity }
import ./rows { Rows }
import ./spec/arithmetic { Number }
import ./spec/model { Exact }
import ./spec/semantics { Outcome, World, refusal }
import ./unit { Unit }

part proofs/machine

// Holds procedures and runs them. A run changes what the instructions remember, so give each thread
// its own copy.
pub type Machine {
  procedures: Map<Text, Procedure> = Map(),
  processor: Processor,

  // Where the last procedure to be run is in `procedures`. Comparing a name is quicker than hashing
  // it.
  last_run: Size = 0,
}
  claim every _, procedure in @procedures { @processor.can_run(procedure) }

// A run fails once its `repeat_while` loops have made more than `max_passes` passes between them.
// By default, a loop that never ends runs forever.
pub fn Machine.new(max_passes: Int = Int.max_value()) -> Machine {
  Machine.with_sizes(max_passes, Sizes {})
}

internal fn Machine.with_sizes(max_passes: Int, sizes: Sizes) -> Machine {
  Machine { processor: Processor(max_passes, sizes) }
}

// Adds a procedure. `body` describes it by calls on the Builder, and returns its result. If this
// fails, the machine is unchanged.
//
// A closure's type has to list Fault, here and in the Builder's calls, or a caller couldn't catch
// one.
pub fn Machine.define<E>(edit self, name: Str, body: fn(edit Builder) -> Operand fails E | Fault)
    fails E | Fault {
  claim if fails { identical(self, old self) }

  if @procedures.has(name) { fail Fault { problem: :already_defined, procedure: name } }

  entry = Address(@processor.code.size)
  var builder = Builder(name, @procedures, @processor.registers.size, entry)
  result = body(edit builder)
  compiled = builder.finish(result)
  @processor.load(compiled, @procedures)
  @procedures[name] = compiled.procedure
}

// Runs a procedure, and returns its result as an amount of `unit`. `batch` is what its
// `for_each_row` loops go through, and those of the procedures that it calls. If there's any such
// loop, it fails with `missing_batch` unless it's given one, which may be empty.
pub fn Machine.run(
  edit self,
  name: Str,
  arguments: [Quantity],
  unit: Unit,
  batch: [Quantity]? = none,
) -> Fraction fails Fault {
  // A procedure that needs no batch runs as it would on an empty one.
  spec rows = Rows.listed(batch else [])
  spec lacks_batch = batch is none and (old self).needs_batch(name)
  claim @has_definitions_of(old self)
  claim if lacks_batch { fails fault and is_missing_batch(fault, name) }
  claim if succeeds { @has_result(name, :listed(arguments), unit, rows, result) }
  claim if not lacks_batch and fails fault {
    @has_fault(name, :listed(arguments), unit, rows, fault)
  }

  position = @find(name)
  if batch is none {
    @procedures.value_at(position).check_runs_without_batch(name)
  }

  @run_once(name, position, arguments, unit, :listed(batch else []))
}

// Like `run`, on a packed batch.
pub fn Machine.run_packed(
  edit self,
  name: Str,
  arguments: [Quantity],
  unit: Unit,
  batch: PackedBatch,
) -> Fraction fails Fault {
  claim @has_definitions_of(old self)
  claim if succeeds {
    @has_result(name, :listed(arguments), unit, :packed(batch), result)
  }

  claim if fails fault {
    @has_fault(name, :listed(arguments), unit, :packed(batch), fault)
  }

  position = @find(name)
  @run_once(name, position, arguments, unit, :packed(batch))
}

// Where the procedure is in `procedures`.
inline fn Machine.find(edit self, name: Str) -> Size {
  if @last_run >= @procedures.size or @procedures.key_at(@last_run) != name {
    @last_run = bytecode.position(@procedures, name)
  }

  @last_run
}

fn Machine.run_once(
  edit self,
  name: Str,
  position: Size,
  arguments: [Quantity],
  unit: Unit,
  batch: Rows,
) -> Fraction {
  proved require position < @procedures.size and @procedures.key_at(position) == name
  claim @has_definitions_of(old self)
  claim if succeeds { @has_result(name, :listed(arguments), unit, batch, result) }
  claim if fails fault { @has_fault(name, :listed(arguments), unit, batch, fault) }

  procedure = @procedures.value_at(position)
  procedure.check_arguments(name, arguments.size)
  @processor.run(procedure, :listed(arguments), 0, batch, unit) catch problem {
    fail @fault(problem, name)
  }
}

// Runs a procedure once for each row of its arguments, and returns a result for each. The rows come
// one after another in `rows`. It stops at the first row that fails. Those runs have no batch, so a
// procedure that needs one fails with `missing_batch`.
pub fn Machine.run_rows(edit self, name: Str, rows: [Quantity], unit: Unit) -> List<Fraction>
    fails Fault {
  claim @has_definitions_of(old self)
  claim if @needs_batch(name) { fails fault and is_missing_batch(fault, name) }
  claim if succeeds { @has_results(name, :listed(rows), unit, result) }
  claim if fails fault { @has_first_fault(name, :listed(rows), unit, fault) }

  @run_each(name, :listed(rows), unit)
}

// Like `run_rows`, on a packed batch.
pub fn Machine.run_packed_rows(
  edit self,
  name: Str,
  rows: PackedBatch,
  unit: Unit,
) -> List<Fraction> fails Fault {
  claim @has_definitions_of(old self)
  claim if @needs_batch(name) { fails fault and is_missing_batch(fault, name) }
  claim if succeeds { @has_results(name, :packed(rows), unit, result) }
  claim if fails fault { @has_first_fault(name, :packed(rows), unit, fault) }

  @run_each(name, :packed(rows), unit)
}

fn Machine.run_each(edit self, name: Str, rows: Rows, unit: Unit) -> List<Fraction> {
  claim @has_definitions_of(old self)
  claim if @needs_batch(name) { fails fault and is_missing_batch(fault, name) }
  claim if succeeds { @has_results(name, rows, unit, result) }
  claim if fails fault { @has_first_fault(name, rows, unit, fault) }

  procedure = @procedures.value_at(bytecode.position(@procedures, name))
  procedure.check_runs_without_batch(name)
  if rows.size() == 0 { return [] }
  width = procedure.inputs.size
  if width == 0 or rows.size() % width != 0 {
    fail Fault { problem: :ragged_batch(width), procedure: name }
  }

  (count, sizes) = (rows.size() / width, @processor.sizes)
  first = if sizes.is_long(count, @processor.registers.size) { sizes.warm_up } else { count }
  var results = List.filled(count, fraction.zero)
  spec world = @processor.world([])
  for row in 0..first {
    invariant every done in 0..row { is_right(world, procedure, rows, unit, results, done) }

    results[row] = @run_row(name, procedure, rows, row, unit)
  }

  if first == count { return results }

  // No row that was run in a group fails, so the first of these that does is the first of all.
  left_over = @processor.run_groups(procedure, rows, first, unit, edit results)
  for i, row in left_over {
    invariant every other in 0..count {
      is_right(world, procedure, rows, unit, results, other)
        or any later in i..left_over.size { left_over[later] == other }
    }

    prove every done in 0..row { is_right(world, procedure, rows, unit, results, done) }
    results[row] = @run_row(name, procedure, rows, row, unit)
  }

  results
}

inline fn Machine.run_row(
  edit self,
  name: Str,
  procedure: Procedure,
  rows: Rows,
  row: Size,
  unit: Unit,
) -> Fraction {
  proved require @procedures.get(name) == some(procedure)
  claim @has_definitions_of(old self)
  claim if succeeds {
    @gives(name, rows.items(), row, [], unit, :answer(result.number()))
  }

  claim if fails fault {
    fault.row == row
      and @gives(name, rows.items(), row, [], unit, :fault(fault.problem, @processor.row()))
  }

  @processor.run(procedure, rows, row * procedure.inputs.size, :listed([]), unit) catch problem {
    fail Fault { ..@fault(problem, name), row }
  }
}

// How many times a conversion factor has been worked out, because it wasn't the one remembered.
pub fn Machine.factors_computed(self) -> Int { @processor.factors_computed() }

// Describes a run of the named procedure that has just stopped.
fn Machine.fault(self, problem: Problem, name: Str) -> Fault {
  claim result.problem == problem and result.row == @processor.row()

  procedure = if @processor.calls.last() is some(call) { @name_at(call.entry) } else { name }
  Fault { problem, procedure, row: @processor.row().map(row => Size(row)) }
}

fn Machine.name_at(self, entry: Address) -> Str {
  position = bytecode.position_of_entry(@procedures, entry) else panic("only an entry is called")
  @procedures.key_at(position)
}

// The rest is what the claims above are stated in. They compare each run with the plain machine in
// spec/semantics.stet, which is given nothing but the definitions and the run's own arguments.

internal spec fn Machine.has_definitions_of(self, other: Machine) -> Bool {
  identical(@procedures, other.procedures) and @processor.world([]) == other.processor.world([])
}

// Whether there's such a procedure, and it takes that many arguments.
internal spec fn Machine.takes(self, name: Str, count: Int) -> Bool {
  @procedures.get(name) is some(procedure) and procedure.inputs.size == count
}

// Whether there's such a procedure, and it can be run on each row of that many quantities.
internal spec fn Machine.takes_rows(self, name: Str, count: Int) -> Bool {
  @procedures.get(name) is some(procedure)
    and not procedure.needs_batch
    and (count == 0 or (procedure.inputs.size > 0 and count % procedure.inputs.size == 0))
}

internal spec fn Machine.needs_batch(self, name: Str) -> Bool {
  @procedures.get(name) is some(procedure) and procedure.needs_batch
}

internal spec fn is_missing_batch(fault: Fault, name: Str) -> Bool {
  fault.problem == :missing_batch and fault.procedure == name and fault.row is none
}

// The plain machine has this outcome, with that row of `items` as its arguments.
internal spec fn Machine.gives(
  self,
  name: Str,
  items: [Exact],
  row: Int,
  batch: [Exact],
  unit: Unit,
  outcome: Outcome,
) -> Bool {
  @procedures.get(name) is some(procedure)
    and @processor.world(batch).gives_row(procedure, items, row, unit, outcome)
}

internal spec fn Machine.has_result(
  self,
  name: Str,
  arguments: Rows,
  unit: Unit,
  batch: Rows,
  found: Fraction,
) -> Bool {
  @takes(name, arguments.size())
    and @gives(name, arguments.items(), 0, batch.items(), unit, :answer(found.number()))
}

internal spec fn Machine.has_fault(
  self,
  name: Str,
  arguments: Rows,
  unit: Unit,
  batch: Rows,
  fault: Fault,
) -> Bool {
  not @takes(name, arguments.size())
    or @gives(name, arguments.items(), 0, batch.items(), unit, refusal(fault))
}

// There's a result for each row, and it's the one that the row has by itself.
internal spec fn Machine.has_results(
  self,
  name: Str,
  rows: Rows,
  unit: Unit,
  results: [Fraction],
) -> Bool {
  (@procedures.get(name) is some(procedure) and results.size * procedure.inputs.size == rows.size())
    and every row, found in results {
      @gives(name, rows.items(), row, [], unit, :answer(found.number()))
    }
}

// The fault's row has that problem by itself, and each row before it has an answer.
internal spec fn Machine.has_first_fault(
  self,
  name: Str,
  rows: Rows,
  unit: Unit,
  fault: Fault,
) -> Bool {
  not @takes_rows(name, rows.size())
    or (fault.row is some(row)
      and (any inner: Int? {
        @gives(name, rows.items(), row, [], unit, :fault(fault.problem, inner))
      })
      and every earlier in 0..row { @has_answer(name, rows, earlier, unit) })
}

spec fn Machine.has_answer(self, name: Str, rows: Rows, row: Int, unit: Unit) -> Bool {
  any answer: Number { @gives(name, rows.items(), row, [], unit, :answer(answer)) }
}
