// The machine's instructions, and how procedures are laid out.
//
// All of a machine's procedures share one list of instructions and one of registers. Each has
// registers of its own, so its constants are loaded once, when it's defined. A procedure can only
// call earlier ones, so it's never running twice at once, and a call has no registers to save.
import ./conversion { Memo }
import ./direction { Direction }
import ./problem { Fault }

pub type Register = u32
pub type Address = u32

// How many quantities make a row of a batch.
pub type Width = u32 where it >= 1

pub type Comparison = less | at_most | equal | not_equal | at_least | greater

// `order` is -1, 0 or 1, as the left side is less than, equal to or greater than the right.
pub spec fn is_met(comparison: Comparison, order: Int) -> Bool {
  if order < 0 {
    comparison is :less | :at_most | :not_equal
  } else if order > 0 {
    comparison is :greater | :at_least | :not_equal
  } else {
    comparison is :equal | :at_most | :at_least
  }
}

pub inline fn holds(comparison: Comparison, order: Int) -> Bool {
  claim result == is_met(comparison, order)

  match comparison {
    :less => order < 0
    :at_most => order <= 0
    :equal => order == 0
    :not_equal => order != 0
    :at_least => order >= 0
    :greater => order > 0
  }
}

// The register that's written comes first.
pub type Op =
  | add(Register, Register, Register)
  | subtract(Register, Register, Register)
  | multiply(Register, Register, Register)
  | divide(Register, Register, Register)
  | absolute(Register, Register)
  // Converts to the unit of the last register, which is a constant.
  | convert(Register, Register, Register)
  // In these two, the last register is the step, which is a constant.
  | round(Register, Register, Register, Direction)
  | square_root(Register, Register, Register, Direction)
  // The second register is the step, and the values are in that many registers just after it.
  | combine(Register, Register, Width, Direction)
  | move(Register, Register)
  // A move to a variable.
  | set(Register, Register)
  | jump(Address)
  | jump_unless(Register, Comparison, Register, Address)
  // A jump back to a loop's test, which counts as a pass.
  | repeat(Address)
  | open_batch(Width)
  // Loads the next row into registers from this one on, or jumps if there are no more.
  | next_row(Register, Width, Address)
  // The callee's `leave` writes the register.
  | call(Register, Address)
  // Ends a procedure, whose result is in this register.
  | leave(Register)

// That many registers, from `first` on.
pub data Registers { first: Register = 0, count: Size = 0 }

pub fn Registers.end(self) -> Int { @first + @count }
pub fn Registers.has(self, register: Int) -> Bool { @first <= register < @end() }

fn just(register: Register) -> Registers { Registers { first: register, count: 1 } }

const no_registers = Registers {}

// The registers that an instruction reads, and those that it writes if it goes on to the next
// address. A call gets there when it returns.
pub data Access {
  reads: [Registers; 2] = [no_registers, no_registers],
  writes: Registers = no_registers,
}

pub inline fn access(op: Op) -> Access {
  match op {
    :add(to, a, b)
      | :subtract(to, a, b)
      | :multiply(to, a, b)
      | :divide(to, a, b)
      | :convert(to, a, b)
      | :round(to, a, b, _)
      | :square_root(to, a, b, _) => Access { reads: [just(a), just(b)], writes: just(to) }
    :absolute(to, a) | :move(to, a) | :set(to, a) => Access {
      reads: [just(a), no_registers],
      writes: just(to),
    }
    :combine(to, step, count, _) => {
      step_and_values = Registers { first: step, count: Int(count) + 1 }
      Access { reads: [step_and_values, no_registers], writes: just(to) }
    }
    :jump_unless(a, _, b, _) => Access { reads: [just(a), just(b)] }
    :next_row(first, width, _) => Access { writes: Registers { first, count: width } }
    :call(result, _) => Access { writes: just(result) }
    :leave(output) => Access { reads: [just(output), no_registers] }
    :jump(_) | :repeat(_) | :open_batch(_) => Access {}
  }
}

// A call that hasn't returned yet.
pub data Call { entry: Address, resume: Address, result: Register }

pub data Instruction { op: Op, memo: Memo }

pub spec fn ops_of(code: [Instruction]) -> [Op] { code.map(instruction => instruction.op) }

// It needs a batch if it has a loop over one or calls a procedure that needs one, in any branch.
pub data Procedure { entry: Address, inputs: List<Register>, needs_batch: Bool }

pub fn position(procedures: Map<Text, Procedure>, name: Str) -> Size {
  procedures.position(name) else fail Fault { problem: :not_defined, procedure: name }
}

// The procedures are in the order of their code.
pub fn position_of_entry(procedures: Map<Text, Procedure>, entry: Address) -> Size? {
  claim if result is some(i) {
    i < procedures.size and procedures.value_at(i).entry == entry
  }

  i = procedures.size.partition_point(k => procedures.value_at(k).entry < entry)
  if i < procedures.size and procedures.value_at(i).entry == entry { i } else { none }
}

pub inline fn Procedure.check_runs_without_batch(self, name: Str) {
  if @needs_batch { fail Fault { problem: :missing_batch, procedure: name } }
}

pub inline fn Procedure.check_arguments(self, name: Str, count: Int) {
  if count != @inputs.size {
    fail Fault { problem: :wrong_argument_count(@inputs.size), procedure: name }
  }
}
