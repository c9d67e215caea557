import ./bytecode { Op, Register }
import ./fraction
import ./problem { Fault, Problem }
import ./quantity { Quantity }
import ./unit { Unit }
import ./value { Value }

// Stands for a quantity in a procedure that's being defined. It means nothing outside the closure
// in which it was made.
pub type Operand { register: Register }

// Records a procedure's instructions, one call at a time. Units are checked when it runs, since
// they come with its inputs.
pub type Builder {
  name: Str,
  first_register: Size,
  registers: List<Value> = [],
  inputs: List<Register> = [],
  code: List<Op> = [],
}

// What Machine.define adds to the machine.
internal data Compiled {
  registers: List<Value>,
  code: List<Op>,
  inputs: List<Register>,
  output: Register,
}

internal fn Builder.new(name: Str, first_register: Size) -> Builder {
  Builder { name, first_register }
}

internal fn Builder.finish(take self, result: Operand) -> Compiled {
  output = @register(result)
  Compiled { registers: @registers, code: @code + [:leave], inputs: @inputs, output }
}

// Declares the procedure's next argument.
pub fn Builder.input(edit self) -> Operand {
  operand = @temporary()
  @inputs.push(operand.register)
  operand
}

pub fn Builder.constant(edit self, quantity: Quantity) -> Operand {
  register = Register(@first_register + @registers.size)
  @registers.push(Value.of(quantity))
  Operand { register }
}

pub fn Builder.add(edit self, left: Operand, right: Operand) -> Operand fails Fault {
  result = @temporary()
  @code.push(:add(result.register, @register(left), @register(right)))
  result
}

pub fn Builder.subtract(edit self, left: Operand, right: Operand) -> Operand fails Fault {
  result = @temporary()
  @code.push(:subtract(result.register, @register(left), @register(right)))
  result
}

pub fn Builder.multiply(edit self, left: Operand, right: Operand) -> Operand fails Fault {
  result = @temporary()
  @code.push(:multiply(result.register, @register(left), @register(right)))
  result
}

pub fn Builder.divide(edit self, left: Operand, right: Operand) -> Operand fails Fault {
  result = @temporary()
  @code.push(:divide(result.register, @register(left), @register(right)))
  result
}

pub fn Builder.absolute(edit self, operand: Operand) -> Operand fails Fault {
  result = @temporary()
  @code.push(:absolute(result.register, @register(operand)))
  result
}

// Instructions convert by themselves. Use this to insist on a dimension, or to bring a long
// product's scale back to a usual size before it overflows.
pub fn Builder.convert(edit self, operand: Operand, unit: Unit) -> Operand fails Fault {
  result = @constant(Quantity(fraction.zero, unit))
  @code.push(:convert(result.register, @register(operand)))
  result
}

// A register that's always written before it's read, so what it starts with doesn't matter.
fn Builder.temporary(edit self) -> Operand { @constant(Quantity(fraction.zero, Unit.number())) }

fn Builder.register(self, operand: Operand) -> Register {
  if not 0 <= operand.register - @first_register < @registers.size { fail @fault(:out_of_scope) }
  operand.register
}

fn Builder.fault(self, problem: Problem) -> Fault { Fault { problem, procedure: @name } }
