// The machine's instructions, and how procedures are laid out.
//
// All of a machine's procedures share one list of instructions and one of registers. Each has
// registers of its own, so its constants are loaded once, when it's defined.
import ./conversion { Memo }

pub type Register = u32
pub type Address = u32

// The register that's written comes first.
pub type Op =
  | add(Register, Register, Register)
  | subtract(Register, Register, Register)
  | multiply(Register, Register, Register)
  | divide(Register, Register, Register)
  | absolute(Register, Register)
  // Converts to the unit that the first register already has.
  | convert(Register, Register)
  | leave

pub data Instruction { op: Op, memo: Memo }

pub data Procedure { entry: Address, inputs: List<Register>, output: Register }
