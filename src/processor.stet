// Runs bytecode.
import ./bytecode { Address, Instruction, Op, Procedure }
import ./chunk { Sizes }
import ./conversion { Memo }
import ./fraction { Fraction }
import ./group_runner { Job }
import ./packed { Rows }
import ./problem { Problem }
import ./row_results { Output }
import ./unit { Unit }
import ./value { Value }

// A call that hasn't returned yet.
pub data Call { entry: Address, resume: Address }

pub type Processor {
  max_passes: Int,
  pub readonly sizes: Sizes,
  pub readonly code: List<Instruction> = [],
  pub readonly registers: List<Value> = [],

  // The calls under way, and the row that each loop over the batch is at. After a failure, these
  // say where it was.
  pub readonly calls: List<Call> = [],
  pub readonly rows: List<Int> = [],

  // For converting results to the unit that was asked for.
  output_memo: Memo = Memo(),
  factors_for_groups: Int = 0,
}

pub fn Processor.new(max_passes: Int, sizes: Sizes) -> Processor { Processor { max_passes, sizes } }

pub fn Processor.load(edit self, code: [Op], registers: [Value]) {
  for op in code { @code.push(Instruction { op, memo: Memo() }) }
  @registers.extend(registers)
}

pub fn Processor.factors_computed(self) -> Int {
  @output_memo.misses + @factors_for_groups + @code.sum(instruction => instruction.memo.misses)
}

// Runs the procedure on the arguments from `first` on.
pub fn Processor.run(
  edit self,
  procedure: Procedure,
  arguments: Rows,
  first: Size,
  batch: Rows,
  unit: Unit,
) -> Fraction {
  @calls.clear()
  @rows.clear()
  for i, register in procedure.inputs { @registers[register] = Value.of(arguments.at(first + i)) }
  @execute(procedure.entry, batch)
  fraction.reduce(value.convert(@registers[procedure.output], unit, edit @output_memo).amount)
}

// Runs the procedure on groups of the rows from `first` on. Returns the rows that it has no result
// for, in order.
pub fn Processor.run_groups(
  edit self,
  procedure: Procedure,
  rows: Rows,
  first: Size,
  unit: Unit,
  edit results: [Fraction],
) -> List<Size> {
  job = Job {
    code: @code,
    registers: @registers,
    entry: procedure.entry,
    inputs: procedure.inputs,
    max_passes: @max_passes,
    sizes: @sizes,
  }

  output = Output { register: procedure.output, unit, memo: @output_memo }
  remainder = row_results.fill(edit results, first, rows, job, output)
  @factors_for_groups += remainder.factors_computed
  remainder.rows
}

fn Processor.execute(edit self, entry: Address, batch: Rows) {
  edit code = @code[..]
  edit registers = @registers[..]
  var next: Int = entry, passes = 0
  loop {
    op = code[next].op
    edit memo = code[next].memo
    next += 1
    match op {
      :add(to, a, b) => registers[to] = value.add(registers[a], registers[b], edit memo)
      :subtract(to, a, b) => registers[to] = value.subtract(registers[a], registers[b], edit memo)
      :multiply(to, a, b) => registers[to] = value.multiply(registers[a], registers[b], edit memo)
      :divide(to, a, b) => registers[to] = value.divide(registers[a], registers[b], edit memo)
      :absolute(to, a) => registers[to] = value.absolute(registers[a])
      :convert(to, a) => registers[to] = value.convert(registers[a], registers[to].unit, edit memo)
      :move(to, a) => registers[to] = registers[a]
      :jump(target) => next = target
      :jump_unless(a, comparison, b, target) => {
        order = value.compare(registers[a], registers[b], edit memo)
        if not bytecode.holds(comparison, order) { next = target }
      }
      :repeat(target) => {
        if passes >= @max_passes { fail Problem.too_many_passes }
        passes += 1
        next = target
      }
      :open_batch(width) => {
        if batch.size() % width != 0 { fail Problem.ragged_batch(width) }
        @rows.push(-1)
      }
      :next_row(first, width, end) => {
        edit row = @rows[@rows.size - 1]
        row += 1
        start = row * width
        if start < batch.size() {
          for i in 0..Int(width) { registers[first + i] = Value.of(batch.at(start + i)) }
        } else {
          _ = @rows.pop()
          next = end
        }
      }
      :call(target) => {
        @calls.push(Call { entry: target, resume: Address(next) })
        next = target
      }
      :leave => {
        call = @calls.pop() else return
        next = call.resume
      }
    }
  }
}
