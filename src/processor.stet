// Runs bytecode.
import ./builder { Compiled }
import ./bytecode { Address, Call, Instruction, Procedure, Register, ops_of }
import ./chunk { Sizes }
import ./conversion { Memo }
import ./fraction { Fraction }
import ./group_runner { Job }
import ./lifetimes { Table }
import ./model
import ./packed { Rows }
import ./plan { Plan }
import ./problem { Problem }
import ./semantics { Program }
import ./row_results { Output }
import ./sweep { Sweep }
import ./unit { Unit }
import ./value { Value }

// A loop over the batch that hasn't ended yet. A long one may have a sweep, to skip rows.
pub data Loop { row: Int = -1, sweep: Box<Sweep>? }

pub type Processor {
  max_passes: Int,
  pub readonly sizes: Sizes,
  pub readonly code: List<Instruction> = [],
  pub readonly registers: List<Value> = [],
  pub readonly table: Table = Table {},

  // The calls and the loops under way. After a failure, these say where it was.
  pub readonly calls: List<Call> = [],
  pub readonly loops: List<Loop> = [],

  // For converting results to the unit that was asked for.
  output_memo: Memo = Memo(),
  factors_for_groups: Int = 0,
}
  claim @table.is_sound(ops_of(@code))

pub fn Processor.new(max_passes: Int, sizes: Sizes) -> Processor { Processor { max_passes, sizes } }

pub fn Processor.load(edit self, compiled: Compiled) {
  require compiled.procedure.entry == @code.size
  require compiled.registers.size == compiled.is_constant.size

  Compiled { procedure, code, registers, is_constant, spans } = compiled
  @table.add(proof_only(ops_of(@code)), procedure, code, is_constant, spans)
  @code.append(code.map(op => Instruction { op, memo: Memo() }))
  @registers.extend(registers)
}

pub fn Processor.factors_computed(self) -> Int {
  @output_memo.misses + @factors_for_groups + @code.sum(instruction => instruction.memo.misses)
}

pub spec fn Processor.program(self, batch: [model.Exact]) -> Program {
  Program { code: ops_of(@code), batch, max_passes: @max_passes }
}

// Runs the procedure on the arguments from `first` on.
pub fn Processor.run(
  edit self,
  procedure: Procedure,
  arguments: Rows,
  first: Size,
  batch: Rows,
  unit: Unit,
) -> Fraction {
  @calls.clear()
  @loops.clear()
  for i, register in procedure.inputs { @registers[register] = Value.of(arguments.at(first + i)) }
  output = @execute(procedure.entry, batch)
  fraction.reduce(value.convert(@registers[output], unit, edit @output_memo).amount)
}

// Runs the procedure on groups of the rows from `first` on. Returns the rows that it has no result
// for, in order.
pub fn Processor.run_groups(
  edit self,
  procedure: Procedure,
  rows: Rows,
  first: Size,
  unit: Unit,
  edit results: [Fraction],
) -> List<Size> {
  plan = Plan.for_procedure(procedure, @table, @max_passes)
  job = Job { code: @code, plan, registers: @registers, sizes: @sizes }
  output = Output { unit, memo: @output_memo }
  program: ProofOnly<Program> = proof_only(@program([]))
  remainder = row_results.fill(edit results, first, rows, job, output, program)
  @factors_for_groups += remainder.factors_computed
  remainder.rows
}

// Returns the register that has the result.
fn Processor.execute(edit self, entry: Address, batch: Rows) -> Register {
  program: ProofOnly<Program> = proof_only(@program(batch.items()))
  edit code = @code[..]
  edit registers = @registers[..]
  var next: Int = entry, passes = 0
  loop {
    op = code[next].op
    edit memo = code[next].memo
    next += 1
    match op {
      :add(to, a, b) => registers[to] = value.add(registers[a], registers[b], edit memo)
      :subtract(to, a, b) => registers[to] = value.subtract(registers[a], registers[b], edit memo)
      :multiply(to, a, b) => registers[to] = value.multiply(registers[a], registers[b], edit memo)
      :divide(to, a, b) => registers[to] = value.divide(registers[a], registers[b], edit memo)
      :absolute(to, a) => registers[to] = value.absolute(registers[a])
      :convert(to, a, b) =>
        registers[to] = value.convert(registers[a], registers[b].unit, edit memo)
      :move(to, a) | :set(to, a) => registers[to] = registers[a]
      :jump(target) => next = target
      :jump_unless(a, comparison, b, target) => {
        order = value.compare(registers[a], registers[b], edit memo)
        if not bytecode.holds(comparison, order) { next = target }
      }
      :repeat(target) => {
        if passes >= @max_passes { fail Problem.too_many_passes }
        passes += 1
        next = target
      }
      :open_batch(width) => {
        if batch.size() % width != 0 { fail Problem.ragged_batch(width) }
        is_long = @sizes.is_long(batch.size() / width)
        sweep = if is_long { Sweep.at(code, Address(next), @calls, @table, @sizes) } else { none }
        @loops.push(Loop { sweep })
      }
      :next_row(first, width, end) => {
        edit current = @loops[@loops.size - 1]
        current.row += 1
        if edit current.sweep is some(sweep) and sweep.due == current.row {
          current.row = sweep.skip(code, batch, edit registers, edit @factors_for_groups, program)
        }

        start = current.row * width
        if start < batch.size() {
          for i in 0..Int(width) { registers[first + i] = Value.of(batch.at(start + i)) }
        } else {
          _ = @loops.pop()
          next = end
        }
      }
      :call(result, target) => {
        @calls.push(Call { entry: target, resume: Address(next), result })
        next = target
      }
      :leave(output) => {
        call = @calls.pop() else return output
        registers[call.result] = registers[output]
        next = call.resume
      }
    }
  }
}
