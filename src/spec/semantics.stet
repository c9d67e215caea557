// What running a procedure means. None of this is compiled.
//
// This machine takes one instruction and one row at a time, starts each run afresh, and remembers
// no factors. The real one is proved to end each run as this one does.
import ../bytecode { Address, Call, Op, Procedure, Register }
import ../lifetimes { Table }
import ../problem { Fault, Problem }
import ../unit { Unit }
import ./arithmetic { Number }
import ./model { Exact }

part proofs/semantics

// `batch` is what its `for_each_row` loops go through.
pub spec data Program { code: List<Op>, batch: List<Exact>, max_passes: Int }

// A program, with what its registers held when they were defined, and where each is live.
pub spec data World { program: Program, defined: List<Exact>, table: Table }

pub spec fn World.is_sound(self) -> Bool {
  @table.is_sound(@program.code) and @table.is_constant.size == @defined.size
}

// No constant has changed since it was defined.
pub spec fn World.has_constants(self, registers: [Exact]) -> Bool {
  registers.size == @defined.size and every register, value in registers {
    value == @defined[register] or not @table.is_fixed(register)
  }
}

pub spec type Status = running | finished(Exact) | failed(Problem)

pub spec data State {
  next: Int,
  registers: List<Exact>,
  calls: List<Call> = [],
  // The row that each loop over the batch has got to.
  rows: List<Int> = [],
  passes: Int = 0,
  status: Status = :running,
}

// The real machine panics on a bad index, so it doesn't matter what this gives for one.
pub spec fn item(items: [Exact], index: Int) -> Exact { items.get(index) else model.blank() }

pub spec fn State.get(self, register: Int) -> Exact { item(@registers, register) }

// What's in that many registers, from `first` on.
pub spec fn State.values(self, first: Int, count: Size) -> [Exact] {
  opaque

  claim result.size == count and every i in 0..count { result[i] == @get(first + i) }

  range_list(0, count).map(i => @get(first + i))
}

pub spec fn State.with_value(self, register: Register, value: Exact) -> State {
  if register >= @registers.size { return self }
  State { ..self, registers: @registers.with_item_at(register, value) }
}

// Puts `width` items from `start` on into the registers from `first` on.
pub spec fn State.with_row(self, first: Int, width: Int, items: [Exact], start: Int) -> State {
  opaque

  claim result == State { ..self, registers: result.registers }
  claim result.registers.size == @registers.size
  claim every r in 0..@registers.size {
    result.registers[r]
      == if first <= r < first + width { item(items, start + r - first) } else { @registers[r] }
  }

  registers = range_list(0, @registers.size).map(r => {
    if first <= r < first + width { item(items, start + r - first) } else { @get(r) }
  })

  State { ..self, registers }
}

// A run's first state. The arguments are the items from `start` on, and every other register is as
// it was defined.
pub spec fn State.fresh(
  entry: Int,
  defined: [Exact],
  inputs: [Register],
  items: [Exact],
  start: Int,
) -> State {
  opaque

  claim result == State { next: entry, registers: result.registers }
  claim result.registers.size == defined.size
  claim every r in 0..defined.size {
    result.registers[r]
      == if inputs.find_where(input => input == r) is some(i) {
        item(items, start + i)
      } else {
        defined[r]
      }
  }

  registers = range_list(0, defined.size).map(r => {
    if inputs.find_where(input => input == r) is some(i) {
      item(items, start + i)
    } else {
      item(defined, r)
    }
  })

  State { next: entry, registers }
}

pub spec fn Program.step(self, state: State) -> State {
  opaque

  if state.status is not :running { return state }
  op = @code.get(state.next) else return state
  @perform(op, state) catch problem { State { ..state, status: :failed(problem) } }
}

pub spec fn Program.perform(self, op: Op, state: State) -> State fails Problem {
  on = State { ..state, next: state.next + 1 }
  match op {
    :add(to, a, b) => on.with_value(to, model.add(state.get(a), state.get(b)))
    :subtract(to, a, b) => on.with_value(to, model.subtract(state.get(a), state.get(b)))
    :multiply(to, a, b) => on.with_value(to, model.multiply(state.get(a), state.get(b)))
    :divide(to, a, b) => on.with_value(to, model.divide(state.get(a), state.get(b)))
    :absolute(to, a) => on.with_value(to, model.absolute(state.get(a)))
    :convert(to, a, b) => on.with_value(to, model.convert(state.get(a), state.get(b).unit))
    :round(to, a, step, direction) =>
      on.with_value(to, model.round(state.get(a), state.get(step), direction))
    :square_root(to, a, step, direction) =>
      on.with_value(to, model.square_root(state.get(a), state.get(step), direction))
    :combine(to, step, count, direction) =>
      on.with_value(to, model.combine(state.values(step + 1, count), state.get(step), direction))
    :move(to, a) | :set(to, a) => on.with_value(to, state.get(a))
    :jump(target) => State { ..state, next: target }
    :jump_unless(a, comparison, b, target) => {
      order = model.compare(state.get(a), state.get(b))
      if bytecode.is_met(comparison, order) { on } else { State { ..state, next: target } }
    }
    :repeat(target) => {
      if state.passes >= @max_passes { fail :too_many_passes }
      State { ..state, next: target, passes: state.passes + 1 }
    }
    :open_batch(width) => {
      if @batch.size % width != 0 { fail :ragged_batch(width) }
      State { ..on, rows: state.rows + [-1] }
    }
    :next_row(first, width, end) => {
      last = state.rows.last() else return state
      (outer, row) = (state.rows[..state.rows.size - 1], last + 1)
      if row * width >= @batch.size { return State { ..state, next: end, rows: outer } }
      State { ..on, rows: outer + [row] }.with_row(first, width, @batch, row * width)
    }
    :call(result, entry) => {
      resume = Address.of(on.next) else return state
      State { ..state, next: entry, calls: state.calls + [Call { entry, resume, result }] }
    }
    :leave(output) => {
      call = state.calls.last() else return State { ..state, status: :finished(state.get(output)) }
      back = State { ..state, next: call.resume, calls: state.calls[..state.calls.size - 1] }
      back.with_value(call.result, state.get(output))
    }
  }
}

pub spec fn Program.after(self, start: State, steps: Int) -> State {
  opaque

  decreases max(steps, 0)

  if steps <= 0 { start } else { @step(@after(start, steps - 1)) }
}

// A fault has its row, if a loop over the batch was under way.
pub spec type Outcome = answer(Number) | fault(Problem, Int?)

// The outcome that a fault reports.
pub spec fn refusal(fault: Fault) -> Outcome {
  row: Int? = if fault.row is some(number) { Int(number) } else { none }
  :fault(fault.problem, row)
}

// What the caller gets, who asked for that unit. It's none until the run ends.
pub spec fn State.outcome(self, unit: Unit) -> Outcome? {
  match @status {
    :running => none
    :failed(problem) => :fault(problem, @rows.last())
    :finished(value) => {
      converted = model.convert(value, unit) catch problem { return :fault(problem, @rows.last()) }
      :answer(converted.amount)
    }
  }
}

pub spec data Steps { count: Int }

pub spec fn Program.gives(self, start: State, unit: Unit, outcome: Outcome) -> Bool {
  opaque

  any steps: Steps { @after(start, steps.count).outcome(unit) == some(outcome) }
}

pub spec fn World.start(self, procedure: Procedure, items: [Exact], first: Int) -> State {
  State.fresh(procedure.entry, @defined, procedure.inputs, items, first)
}

// A new machine has this outcome, when the procedure's arguments are the items from `first` on.
pub spec fn World.gives(
  self,
  procedure: Procedure,
  items: [Exact],
  first: Int,
  unit: Unit,
  outcome: Outcome,
) -> Bool {
  @program.gives(@start(procedure, items, first), unit, outcome)
}

// The same, when the items are rows of arguments.
pub spec fn World.gives_row(
  self,
  procedure: Procedure,
  items: [Exact],
  row: Int,
  unit: Unit,
  outcome: Outcome,
) -> Bool {
  @gives(procedure, items, row * procedure.inputs.size, unit, outcome)
}

// So any two runs that are proved against this machine agree with each other.
pub proof fn has_one_outcome(program: Program, start: State, unit: Unit, a: Outcome, b: Outcome) {
  require program.gives(start, unit, a), program.gives(start, unit, b)
  claim a == b

  prove every m: Steps {
    every n: Steps {
      (x, y) = (program.after(start, m.count), program.after(start, n.count))
      x.status is :running or y.status is :running or x == y
    }
  } by {
    stays_ended(program, start, m.count, n.count)
    stays_ended(program, start, n.count, m.count)
  }
}

// The two states differ only in registers that will be written before they're read.
pub spec fn State.is_like(self, other: State, table: Table) -> Bool {
  State { ..self, registers: other.registers } == other
    and @registers.size == other.registers.size
    and every register: Register {
      if table.is_needed(register, @next, @calls) { @get(register) == other.get(register) }
    }
}

// A run from `start` gets to a state that's like `end`.
pub spec fn Program.reaches(self, start: State, end: State, table: Table) -> Bool {
  opaque

  any steps: Steps {
    steps.count >= 0 and @after(start, steps.count).is_like(end, table)
  }
}

pub spec fn World.reaches(self, start: State, end: State) -> Bool {
  @program.reaches(start, end, @table)
}
