// Runs bytecode.
import ./builder { Compiled }
import ./bytecode { Address, Call, Instruction, Procedure, Register, Width, ops_of }
import ./conversion { Memo }
import ./fast/chunk { Sizes }
import ./fast/group_runner { Job }
import ./fast/plan { Plan }
import ./fast/row_results { Output }
import ./fast/sweep { Sweep }
import ./fraction { Fraction }
import ./lifetimes { Table }
import ./problem { Problem }
import ./rounding
import ./rows { Rows }
import ./spec/arithmetic
import ./spec/model { Exact }
import ./spec/semantics { Program, State, World, item }
import ./unit { Unit }
import ./value { Value, exactly }

part proofs/processor

// A loop over the batch that hasn't ended yet. A long one may have a sweep, to skip rows.
pub data Loop { row: Int = -1, sweep: Box<Sweep>? }

pub type Processor {
  max_passes: Int,
  pub readonly sizes: Sizes,
  pub readonly code: List<Instruction> = [],
  pub readonly registers: List<Value> = [],
  table: Table = Table {},

  // What each register held when it was defined.
  defined: ProofOnly<List<Exact>> = proof_only([]),

  // The calls and the loops under way. After a failure, these say where it was.
  pub readonly calls: List<Call> = [],
  pub readonly loops: List<Loop> = [],

  // For converting results to the unit that was asked for.
  output_memo: Memo = Memo(),
  factors_for_groups: Int = 0,
}
  claim @table.is_sound(ops_of(@code)) and @table.is_constant.size == @defined.size
  claim @registers.size == @defined.size
  claim every register, found in @registers {
    found.exact() == @defined[register] or not @table.is_fixed(register)
  }

// All that an answer may depend on. Only `load` changes it.
pub spec fn Processor.world(self, batch: [Exact]) -> World {
  program = Program { code: ops_of(@code), batch, max_passes: @max_passes }
  World { program, defined: @defined, table: @table }
}

pub spec fn Processor.can_run(self, procedure: Procedure) -> Bool {
  @table.can_start(procedure, @code.size)
}

pub fn Processor.new(max_passes: Int, sizes: Sizes) -> Processor { Processor { max_passes, sizes } }

pub fn Processor.load(edit self, compiled: Compiled, callees: Map<Text, Procedure>) {
  require compiled.procedure.entry == @code.size
  require compiled.registers.size == compiled.is_constant.size

  proved require every _, callee in callees { @can_run(callee) }
  claim @can_run(compiled.procedure)
  claim every other: Procedure { @can_run(other) or not (old self).can_run(other) }
  claim ops_of(@code) == ops_of(old @code) + compiled.code
  claim @defined == old @defined + exactly(compiled.registers)

  Compiled { procedure, code, registers, is_constant, spans } = compiled
  @table.add(proof_only(ops_of(@code)), callees, procedure, code, is_constant, spans)
  @code.append(code.map(op => Instruction { op, memo: Memo() }))
  @registers.extend(registers)
  @defined = proof_only(@defined + exactly(registers))
}

pub fn Processor.factors_computed(self) -> Int {
  @output_memo.misses + @factors_for_groups + @code.sum(instruction => instruction.memo.misses)
}

// The row that the innermost loop has got to.
pub fn Processor.row(self) -> Int? { @loops.last().map(current => current.row) }

// Runs the procedure on the arguments from `first` on.
pub fn Processor.run(
  edit self,
  procedure: Procedure,
  arguments: Rows,
  first: Size,
  batch: Rows,
  unit: Unit,
) -> Fraction {
  proved require @can_run(procedure)

  spec world = (old self).world(batch.items())
  claim @world([]) == (old self).world([])
  claim if succeeds {
    world.gives(procedure, arguments.items(), first, unit, :answer(result.number()))
  }

  claim if fails problem {
    world.gives(procedure, arguments.items(), first, unit, :fault(problem, @row()))
  }

  start: ProofOnly<State> = proof_only(world.start(procedure, arguments.items(), first))
  @calls.clear()
  @loops.clear()
  load_arguments(edit @registers, procedure.inputs, arguments, first)
  proof starts_afresh(
    world,
    procedure,
    arguments.items(),
    first,
    exactly(old @registers),
    exactly(@registers),
  )
  output = @execute(procedure.entry, batch, start)

  spec finished = semantics.Status.finished(item(exactly(@registers), output))
  proof semantics.ending_is_given(world.program, start, finished, rows_of(@loops), unit)
  fraction.reduce(value.convert(@registers[output], unit, edit @output_memo).amount)
}

inline fn load_arguments(
  edit registers: [Value],
  inputs: [Register],
  arguments: Rows,
  first: Size,
) {
  proved require lifetimes.are_distinct(inputs)
  claim has_arguments(exactly(old registers), exactly(registers), inputs, arguments.items(), first)

  for i, register in inputs { registers[register] = Value.of(arguments.at(first + i)) }
}

// Runs the procedure on groups of the rows from `first` on. Returns the rows that it has no result
// for, in order.
pub fn Processor.run_groups(
  edit self,
  procedure: Procedure,
  rows: Rows,
  first: Size,
  unit: Unit,
  edit results: [Fraction],
) -> List<Size> {
  proved require @can_run(procedure)

  spec world = (old self).world([])
  claim @world([]) == world
  claim every row in 0..first { results.get(row) == (old results).get(row) }
  claim result.is_sorted() and every row in result { first <= row < results.size }
  claim every row in first..results.size {
    (any left in result { left == row })
      or world.gives_row(procedure, rows.items(), row, unit, :answer(results[row].number()))
  }

  plan = Plan.for_procedure(procedure, @table, @max_passes)
  job = Job { code: @code, plan, registers: @registers, sizes: @sizes }
  output = Output { unit, memo: @output_memo }
  remainder = row_results.fill(edit results, first, rows, job, output, proof_only(world.program))
  spec setting = job.setting(world.program, rows.items(), 0)
  prove every row in first..results.size {
    (any left in remainder.rows { left == row })
      or world.gives_row(procedure, rows.items(), row, unit, :answer(results[row].number()))
  } by {
    group_gives_row(world, setting, procedure, row, unit, results[row].number())
  }

  @factors_for_groups += remainder.factors_computed
  remainder.rows
}

// Returns the register that has the result.
fn Processor.execute(edit self, entry: Address, batch: Rows, start: ProofOnly<State>) -> Register {
  proved require @calls.size == 0 and @loops.size == 0
  proved require @world(batch.items())
    .reaches(start, State { next: entry, registers: exactly(@registers) })

  spec program = (old self).world(batch.items()).program
  claim @world([]) == (old self).world([])
  claim if succeeds {
    program.ends(start, :finished(item(exactly(@registers), result)), rows_of(@loops))
  }

  claim if fails problem { program.ends(start, :failed(problem), rows_of(@loops)) }

  world: ProofOnly<World> = proof_only(@world(batch.items()))
  edit code = @code[..]
  edit registers = @registers[..]
  var next: Int = entry, passes = 0
  var instructions = 0  // A sweep weighs its own work against how many have been run.
  loop {
    invariant ops_of(code) == program.code and is_intact(world, registers, @calls, @loops)

    // The plain machine gets here too, but for registers that will be written before they're read.
    invariant world.reaches(start, state_of(next, registers, @calls, @loops, passes))

    instructions += 1
    op = code[next].op
    if op is :next_row(_, _, _) {
      state: ProofOnly<State> = proof_only(state_of(next, registers, @calls, @loops, passes))
      skip_rows(
        edit @loops,
        next,
        @calls,
        code,
        batch,
        instructions,
        edit registers,
        edit @factors_for_groups,
        world,
        state,
      )
      proof semantics.reaches_in_turn(
        program,
        start,
        state,
        state_of(next, registers, @calls, @loops, passes),
        world.table,
      )
    }

    spec before = state_of(next, registers, @calls, @loops, passes)
    proof takes_step(world, start, before, op)
    edit memo = code[next].memo
    next += 1
    match op {
      :add(to, a, b) => registers[to] = value.add(registers[a], registers[b], edit memo)
      :subtract(to, a, b) => registers[to] = value.subtract(registers[a], registers[b], edit memo)
      :multiply(to, a, b) => registers[to] = value.multiply(registers[a], registers[b], edit memo)
      :divide(to, a, b) => registers[to] = value.divide(registers[a], registers[b], edit memo)
      :absolute(to, a) => registers[to] = value.absolute(registers[a])
      :convert(to, a, b) =>
        registers[to] = value.convert(registers[a], registers[b].unit, edit memo)
      :round(to, a, step, direction) =>
        registers[to] = rounding.round(registers[a], registers[step], direction)
      :square_root(to, a, step, direction) =>
        registers[to] = rounding.square_root(registers[a], registers[step], direction)
      :combine(to, step, count, direction) => {
        values = registers[Int(step) + 1..][..count]
        prove exactly(values) == before.values(step + 1, count)
        registers[to] = rounding.combine(values, registers[step], direction)
      }
      :move(to, a) | :set(to, a) => registers[to] = registers[a]
      :jump(target) => next = target
      :jump_unless(a, comparison, b, target) => {
        order = value.compare(registers[a], registers[b], edit memo)
        if not bytecode.holds(comparison, order) { next = target }
      }
      :repeat(target) => {
        if passes >= @max_passes { fail Problem.too_many_passes }
        passes += 1
        next = target
      }
      :open_batch(width) => {
        if batch.size() % width != 0 { fail Problem.ragged_batch(width) }
        is_long = @sizes.is_long(batch.size() / width, registers.size)
        found = if is_long {
          Sweep.at(code, Address(next), @calls, @table, @sizes, instructions, world)
        } else {
          none
        }

        @loops.push(Loop { sweep: found })
      }
      :next_row(first, width, end) => {
        row = @loops[@loops.size - 1].row + 1
        if row * width < batch.size() {
          @loops[@loops.size - 1].row = row
          load_row(edit registers, first, width, batch, row * width)
        } else {
          _ = @loops.pop()
          next = end
        }
      }
      :call(result, target) => {
        @calls.push(Call { entry: target, resume: Address(next), result })
        next = target
      }
      :leave(output) => {
        call = @calls.pop() else return output
        registers[call.result] = registers[output]
        next = call.resume
      }
    }

    prove state_of(next, registers, @calls, @loops, passes) == program.step(before)
  }
}

// Lets the innermost loop, whose `next_row` is at `head`, skip any rows that it can.
inline fn skip_rows(
  edit loops: [Loop],
  head: Int,
  calls: [Call],
  code: [Instruction],
  batch: Rows,
  instructions: Int,
  edit registers: [Value],
  edit factors: Int,
  world: ProofOnly<World>,
  state: ProofOnly<State>,
) {
  proved require sweep.is_in(world, code, batch), is_intact(world, registers, calls, loops)
  proved require state == state_of(head, registers, calls, loops, state.passes)
  claim is_intact(world, registers, calls, loops)
  claim world.reaches(state, state_of(head, registers, calls, loops, state.passes))

  edit current = loops[loops.size - 1]
  if edit current.sweep is some(found) and found.is_due(current.row + 1, head, calls) {
    current.row =
      found.skip(code, batch, instructions, edit registers, edit factors, world, state) - 1
  }
}

inline fn load_row(
  edit registers: [Value],
  first: Register,
  width: Width,
  batch: Rows,
  start: Int,
) {
  claim every register, found in registers {
    if first <= register < first + width {
      found.exact() == item(batch.items(), start + register - first)
    } else {
      found == (old registers)[register]
    }
  }

  for i in 0..Int(width) { registers[first + i] = Value.of(batch.at(start + i)) }
}
