import ./builder { Builder, Operand }
import ./bytecode { Address, Instruction, Procedure }
import ./conversion { Memo }
import ./fraction { Fraction }
import ./problem { Fault, Problem }
import ./quantity { Quantity }
import ./unit { Unit }
import ./value { Value }

// A call that hasn't returned yet.
type Call { entry: Address, resume: Address }

// Holds procedures and runs them. A run changes what the instructions remember, so give each thread
// its own copy.
pub type Machine {
  max_passes: Int,
  procedures: Map<Text, Procedure> = Map(),
  code: List<Instruction> = [],
  registers: List<Value> = [],
  calls: List<Call> = [],

  // For converting results to the unit that was asked for.
  output_memo: Memo = Memo(),
}

// A run fails once its `repeat_while` loops have made more than `max_passes` passes between them.
// By default, a loop that never ends runs forever.
pub fn Machine.new(max_passes: Int = Int.max_value()) -> Machine { Machine { max_passes } }

// Adds a procedure. `body` describes it by calls on the Builder, and returns its result. If this
// fails, the machine is unchanged.
pub fn Machine.define<E>(edit self, name: Str, body: fn(edit Builder) -> Operand fails E)
    fails E | Fault {
  if @procedures.has(name) { fail Fault { problem: :already_defined, procedure: name } }

  var builder = Builder(name, @procedures, @registers.size, @code.size)
  result = body(edit builder)
  compiled = builder.finish(result)
  @procedures[name] = Procedure {
    entry: Address(@code.size),
    inputs: compiled.inputs,
    output: compiled.output,
  }

  @registers.extend(compiled.registers)
  for op in compiled.code { @code.push(Instruction { op, memo: Memo() }) }
}

// Runs a procedure, and returns its result as an amount of `unit`.
pub fn Machine.run(edit self, name: Str, arguments: [Quantity], unit: Unit) -> Fraction
    fails Fault {
  procedure = bytecode.find(@procedures, name, arguments.size)
  @calls.clear()
  for i, register in procedure.inputs { @registers[register] = Value.of(arguments[i]) }
  {
    execute(edit @code, edit @registers, edit @calls, procedure.entry, @max_passes)
    fraction.reduce(value.convert(@registers[procedure.output], unit, edit @output_memo).amount)
  } catch problem {
    fail @fault(problem, name)
  }
}

// Describes a run of the named procedure that has just stopped.
fn Machine.fault(self, problem: Problem, name: Str) -> Fault {
  innermost = @calls.last() else return Fault { problem, procedure: name }
  for callee, procedure in @procedures {
    if procedure.entry == innermost.entry { return Fault { problem, procedure: callee } }
  }

  panic("only a procedure's entry is called")
}

// How many times a conversion factor has been worked out, because it wasn't the one remembered.
pub fn Machine.factors_computed(self) -> Int {
  @output_memo.misses + @code.sum(instruction => instruction.memo.misses)
}

fn execute(
  edit code: [Instruction],
  edit registers: [Value],
  edit calls: List<Call>,
  entry: Address,
  max_passes: Int,
) {
  var next: Int = entry, passes = 0
  loop {
    op = code[next].op
    edit memo = code[next].memo
    next += 1
    match op {
      :add(to, a, b) => registers[to] = value.add(registers[a], registers[b], edit memo)
      :subtract(to, a, b) => registers[to] = value.subtract(registers[a], registers[b], edit memo)
      :multiply(to, a, b) => registers[to] = value.multiply(registers[a], registers[b], edit memo)
      :divide(to, a, b) => registers[to] = value.divide(registers[a], registers[b], edit memo)
      :absolute(to, a) => registers[to] = value.absolute(registers[a])
      :convert(to, a) => registers[to] = value.convert(registers[a], registers[to].unit, edit memo)
      :move(to, a) => registers[to] = registers[a]
      :jump(target) => next = target
      :jump_unless(a, comparison, b, target) => {
        order = value.compare(registers[a], registers[b], edit memo)
        if not bytecode.holds(comparison, order) { next = target }
      }
      :repeat(target) => {
        if passes >= max_passes { fail Problem.too_many_passes }
        passes += 1
        next = target
      }
      :call(target) => {
        calls.push(Call { entry: target, resume: Address(next) })
        next = target
      }
      :leave => {
        call = calls.pop() else return
        next = call.resume
      }
    }
  }
}
