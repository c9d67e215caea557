import fnv
import ./bytecode { Address, Comparison, Op, Procedure, Register, Width }
import ./direction { Direction }
import ./fraction
import ./lifetimes { Span }
import ./problem { Fault, Problem }
import ./quantity { Quantity }
import ./rounding
import ./unit { Unit }
import ./value { Value }

// Stands for a quantity in a procedure that's being defined. It means nothing outside the closure
// in which it was made.
//
// Another machine, or a definition that failed, may have used the same register for something else.
// So an operand also has a stamp, which is the builder's `history` as it was made. No two of
// a definition's have the same one, since the registers may begin anywhere on another machine.
pub type Operand { register: Register, stamp: u64 }

// A register ends with its block. If the block didn't run, it would hold an earlier run's value.
type Role = fixed | variable | ended

// Where a register's span ends until its block does.
const not_ended = Address.max_value()

// Records a procedure's instructions, one call at a time. Units are checked when it runs, since
// they come with its inputs. It's unique because whatever was added to a copy would be lost.
pub unique type Builder {
  name: Str,
  procedures: read Map<Text, Procedure>,
  first_register: Size,
  first_address: Size,

  // A hash of the name, and of each call so far.
  history: u64,
  registers: List<Value> = [],
  roles: List<Role> = [],
  stamps: List<u64> = [],
  is_constant: List<Bool> = [],
  spans: List<Span> = [],
  argument_spans: List<Span> = [],
  inputs: List<Register> = [],
  code: List<Op> = [],
  open_blocks: Int = 0,
  needs_batch: Bool = false,
}
  claim @roles.size == @registers.size and @stamps.size == @registers.size

// What Machine.define adds to the machine.
internal data Compiled {
  procedure: Procedure,
  code: List<Op>,
  registers: List<Value>,
  is_constant: List<Bool>,
  spans: List<Span>,
}

internal fn Builder.new(
  name: Str,
  procedures: Map<Text, Procedure>,
  first_register: Size,
  first_address: Size,
) -> Builder {
  Builder { name, procedures, first_register, first_address, history: followed_by(0, name) }
}

internal fn Builder.finish(take self, result: Operand) -> Compiled {
  // A block's closure failed, and the caller carried on, so a jump has no target.
  if @open_blocks != 0 { fail @fault(:unfinished_block) }

  code = @code + [:leave(@register(result))]
  (entry, end) = (Address(@first_address), @here() + 1)
  var spans = @spans.map(span => Span { ..span, until: min(span.until, end) })
  for register in @inputs {
    spans[register - @first_register] = Span { register, from: entry, until: end }
  }

  Compiled {
    procedure: Procedure { entry, inputs: @inputs, needs_batch: @needs_batch },
    code,
    registers: @registers,
    is_constant: @is_constant,
    spans: spans + @argument_spans,
  }
}

// Declares the procedure's next argument.
pub fn Builder.input(edit self) -> Operand {
  operand = @temporary("input")
  @inputs.push(operand.register)
  operand
}

pub fn Builder.constant(edit self, quantity: Quantity) -> Operand {
  claim result.register == (old self).next_register() and @code == old @code
  claim @registers == old @registers + [Value.of(quantity)] and @can_use(result)

  Unit { dimension, scale, offset } = quantity.unit()
  call = "constant {quantity.ratio()} {dimension.bits()} {scale} {offset}"
  @add_register(call, quantity, is_constant: true)
}

fn Builder.add_register(edit self, call: Str, quantity: Quantity, is_constant: Bool) -> Operand {
  @note(call)
  register = @next_register()
  @registers.push(Value.of(quantity))
  @roles.push(:fixed)
  @stamps.push(@history)
  @is_constant.push(is_constant)
  @spans.push(Span {
    register,
    from: @here(),
    until: if is_constant { @here() } else { not_ended },
  })

  Operand { register, stamp: @history }
}

pub fn Builder.add(edit self, left: Operand, right: Operand) -> Operand fails Fault {
  claim succeeds == ((old self).can_use(left) and (old self).can_use(right))
  claim if succeeds {
    @has_emitted(old self, result, :add(result.register, left.register, right.register))
  }

  @emit(:add(@next_register(), @register(left), @register(right)))
}

pub fn Builder.subtract(edit self, left: Operand, right: Operand) -> Operand fails Fault {
  claim succeeds == ((old self).can_use(left) and (old self).can_use(right))
  claim if succeeds {
    @has_emitted(old self, result, :subtract(result.register, left.register, right.register))
  }

  @emit(:subtract(@next_register(), @register(left), @register(right)))
}

pub fn Builder.multiply(edit self, left: Operand, right: Operand) -> Operand fails Fault {
  claim succeeds == ((old self).can_use(left) and (old self).can_use(right))
  claim if succeeds {
    @has_emitted(old self, result, :multiply(result.register, left.register, right.register))
  }

  @emit(:multiply(@next_register(), @register(left), @register(right)))
}

pub fn Builder.divide(edit self, left: Operand, right: Operand) -> Operand fails Fault {
  claim succeeds == ((old self).can_use(left) and (old self).can_use(right))
  claim if succeeds {
    @has_emitted(old self, result, :divide(result.register, left.register, right.register))
  }

  @emit(:divide(@next_register(), @register(left), @register(right)))
}

pub fn Builder.absolute(edit self, operand: Operand) -> Operand fails Fault {
  claim succeeds == (old self).can_use(operand)
  claim if succeeds {
    @has_emitted(old self, result, :absolute(result.register, operand.register))
  }

  @emit(:absolute(@next_register(), @register(operand)))
}

// Instructions convert by themselves. Use this to insist on a dimension, or to bring a long
// product's scale back to a usual size before it overflows.
pub fn Builder.convert(edit self, operand: Operand, unit: Unit) -> Operand fails Fault {
  claim succeeds == (old self).can_use(operand)
  claim if succeeds {
    target = (old self).next_register()
    @has_emitted(old self, result, :convert(result.register, operand.register, target))
      and @registers[target - @first_register].unit == unit
  }

  source = @register(operand)
  target = @constant(Quantity(fraction.zero, unit))
  @emit(:convert(@next_register(), source, target.register))
}

// A whole multiple of the step, in the step's unit, as Quantity.round gives.
pub fn Builder.round(edit self, operand: Operand, step: Quantity, direction: Direction) -> Operand
    fails Fault {
  spec held = (old self).next_register()
  claim succeeds == ((old self).can_use(operand) and step.ratio().top > 0)
  claim if succeeds {
    @has_emitted(old self, result, :round(result.register, operand.register, held, direction))
      and @has_constant(held, step)
  }

  (source, step_register) = (@register(operand), @add_step(step))
  @emit(:round(@next_register(), source, step_register, direction))
}

// The operand's dimension has to be the square of the step's. The root is rounded as by `round`.
pub fn Builder.square_root(
  edit self,
  operand: Operand,
  step: Quantity,
  direction: Direction,
) -> Operand fails Fault {
  spec held = (old self).next_register()
  claim succeeds == ((old self).can_use(operand) and step.ratio().top > 0)
  claim if succeeds {
    @has_emitted(old self, result, :square_root(result.register, operand.register, held, direction))
      and @has_constant(held, step)
  }

  (source, step_register) = (@register(operand), @add_step(step))
  @emit(:square_root(@next_register(), source, step_register, direction))
}

// Combines uncertainties: the square root of the sum of their squares, rounded as by `round`.
pub fn Builder.combine(
  edit self,
  operands: [Operand],
  step: Quantity,
  direction: Direction,
) -> Operand fails Fault {
  claim succeeds
    == (operands.size > 0
      and operands.all(operand => (old self).can_use(operand))
      and step.ratio().top > 0)
  claim if succeeds { @can_use(result) }

  if operands.is_empty() { fail @fault(:nothing_to_combine) }
  sources = operands.map(operand => @register(operand))
  step_register = @add_step(step)
  for source in sources { _ = @emit(:move(@next_register(), source)) }
  @emit(:combine(@next_register(), step_register, Width(sources.size), direction))
}

fn Builder.add_step(edit self, step: Quantity) -> Register {
  rounding.check_step(step.ratio()) catch problem { fail @fault(problem) }
  @constant(step).register
}

// Calls a procedure that's already defined.
pub fn Builder.call(edit self, name: Str, arguments: [Operand]) -> Operand fails Fault {
  callee = @procedures.value_at(bytecode.position(@procedures, name))
  callee.check_arguments(name, arguments.size)
  sources = arguments.map(argument => @register(argument))
  @note("call {name} {sources}")
  if callee.needs_batch { @needs_batch = true }
  after_call = @here() + Address(sources.size) + 1
  for i, register in callee.inputs {
    @code.push(:move(register, sources[i]))
    @argument_spans.push(Span { register, from: @here(), until: after_call })
  }

  @emit(:call(@next_register(), callee.entry))
}

// An operand that `set` can change. Each instruction that uses it sees what it holds at the time.
pub fn Builder.variable(edit self, initial: Operand) -> Operand fails Fault {
  claim succeeds == (old self).can_use(initial)
  claim if succeeds {
    @has_emitted(old self, result, :move(result.register, initial.register)) and @can_set(result)
  }

  result = @emit(:move(@next_register(), @register(initial)))
  @roles[result.register - @first_register] = :variable
  result
}

// The variable takes on the operand's unit as well as its amount.
pub fn Builder.set(edit self, variable: Operand, operand: Operand) fails Fault {
  claim succeeds == ((old self).can_set(variable) and (old self).can_use(operand))
  claim @code == old @code + if succeeds { [:set(variable.register, operand.register)] } else { [] }

  if @role(variable) != :variable { fail @fault(:not_a_variable) }
  op = Op.set(variable.register, @register(operand))
  @note("{op}")
  @code.push(op)
}

// Runs `body` if the comparison holds.
pub fn Builder.when<E>(
  edit self,
  left: Operand,
  comparison: Comparison,
  right: Operand,
  body: fn(edit Builder) fails E | Fault,
) fails E | Fault {
  (a, b) = (@register(left), @register(right))
  branch = @reserve()
  @block("when {a} {comparison} {b}", body)
  @code[branch] = :jump_unless(a, comparison, b, @here())
}

// Runs `body` if the comparison holds, and `otherwise` if it doesn't.
pub fn Builder.when_else<E>(
  edit self,
  left: Operand,
  comparison: Comparison,
  right: Operand,
  body: fn(edit Builder) fails E | Fault,
  otherwise: fn(edit Builder) fails E | Fault,
) fails E | Fault {
  (a, b) = (@register(left), @register(right))
  branch = @reserve()
  @block("when_else {a} {comparison} {b}", body)
  skip = @reserve()
  @code[branch] = :jump_unless(a, comparison, b, @here())
  @block("otherwise", otherwise)
  @code[skip] = :jump(@here())
}

// Runs `body` for as long as the comparison holds, so one side should be a variable that it sets.
pub fn Builder.repeat_while<E>(
  edit self,
  left: Operand,
  comparison: Comparison,
  right: Operand,
  body: fn(edit Builder) fails E | Fault,
) fails E | Fault {
  (a, b) = (@register(left), @register(right))
  start = @here()
  branch = @reserve()
  @block("repeat_while {a} {comparison} {b}", body)
  @code.push(:repeat(start))
  @code[branch] = :jump_unless(a, comparison, b, @here())
}

// Runs `body` on each row of the batch that was given to Machine.run. A row is `width` quantities.
pub fn Builder.for_each_row<E>(edit self, width: Width, body: fn(edit Builder, [Operand]) fails E)
    fails E {
  @needs_batch = true
  @code.push(:open_batch(width))
  start = @here()
  load = @reserve()
  first = @next_register()
  @block("for_each_row {width}", (edit pass) => {
    row = List.filled_by(width, _ => pass.temporary("column"))
    body(edit pass, row)
  })

  @code.push(:jump(start))
  @code[load] = :next_row(first, width, @here())
}

fn Builder.block<E>(edit self, heading: Str, body: fn(edit Builder) fails E) fails E {
  first = @roles.size
  @open_blocks += 1
  @note(heading)
  body(edit self)
  @note("end")
  @open_blocks -= 1
  @roles[first..].fill(:ended)
  end = @here()
  for edit span in @spans[first..] { span.until = min(span.until, end) }
}

fn Builder.note(edit self, call: Str) { @history = followed_by(@history, call) }

// The size comes first, so that nothing in a name can pass for the start of another call.
fn followed_by(history: u64, text: Str) -> u64 {
  fnv.hash_64(text.bytes, earlier: fnv.hash_64(u64(text.size).le_bytes(), earlier: history))
}

fn Builder.here(self) -> Address { Address(@first_address + @code.size) }
fn Builder.next_register(self) -> Register { Register(@first_register + @registers.size) }

// Adds an instruction that writes the next register. Its operands have been checked by now, before
// that register exists, so it can't be one of them.
fn Builder.emit(edit self, op: Op) -> Operand {
  @code.push(op)
  @temporary("{op}")
}

// Just that instruction was added, and its result is ready for use, in a register that nothing else
// had.
spec fn Builder.has_emitted(self, earlier: Builder, result: Operand, op: Op) -> Bool {
  @code == earlier.code + [op]
    and result.register == @first_register + @registers.size - 1
    and @can_use(result)
    and @registers.size > earlier.registers.size
    and @registers[..earlier.registers.size] == earlier.registers
}

spec fn Builder.has_constant(self, register: Register, quantity: Quantity) -> Bool {
  @registers.get(register - @first_register) == some(Value.of(quantity))
}

spec fn Builder.can_use(self, operand: Operand) -> Bool {
  index = operand.register - @first_register
  @roles.get(index) is some(role) and role != :ended and @stamps.get(index) == operand.stamp
}

spec fn Builder.can_set(self, operand: Operand) -> Bool {
  @can_use(operand) and @roles.get(operand.register - @first_register) == some(:variable)
}

// Holds a place in the code for a jump whose target isn't known yet.
fn Builder.reserve(edit self) -> Size {
  @code.push(:jump(0))
  @code.size - 1
}

// A register that's always written before it's read, so what it starts with doesn't matter.
fn Builder.temporary(edit self, call: Str) -> Operand {
  @add_register(call, Quantity(fraction.zero, Unit.number()), is_constant: false)
}

fn Builder.register(self, operand: Operand) -> Register {
  _ = @role(operand)
  operand.register
}

fn Builder.role(self, operand: Operand) -> Role {
  index = operand.register - @first_register
  role = @roles.get(index) else fail @fault(:out_of_scope)
  if role == :ended or @stamps[index] != operand.stamp { fail @fault(:out_of_scope) }
  role
}

fn Builder.fault(self, problem: Problem) -> Fault { Fault { problem, procedure: @name } }
