// Says what code a group of rows is to run, and what that code may do with each register.
//
// A group is declined as soon as it uses a register in any other way. So a wrong guess at which
// variables are totals and limits could only make a loop slower.
import ../bytecode { Address, Call, Instruction, Op, Procedure, Register, ops_of }
import ../lifetimes { Table }
import ./carried

pub type Role =
  // Each row writes it before reading it, and nothing else needs it.
  | scratch
  // It has the same value for every row, and is only read.
  | fixed
  // These hold an index into the plan's totals or limits.
  | total(Size)
  | limit(Size)

// A plan is for a whole procedure, or for the body of the loop whose `next_row` is at `head`.
pub type Plan {
  pub readonly entry: Address,
  pub readonly head: Address?,
  pub readonly inputs: List<Register>,
  pub readonly max_passes: Int,
  pub readonly roles: List<Role>,
  pub readonly totals: List<Register> = [],
  pub readonly limits: List<Register> = [],

  // The fixed registers that aren't constants, and so could change between two stretches of rows.
  pub readonly variables: List<Register> = [],
}
  claim @head is none or @max_passes == 0
  claim every i, register in @totals { @roles.get(register) == some(:total(i)) }
  claim every i, register in @limits { @roles.get(register) == some(:limit(i)) }
  claim every register, role in @roles {
    match role {
      :total(i) => @totals.get(i) is some(total) and total == register
      :limit(i) => @limits.get(i) is some(limit) and limit == register
      else => true
    }
  }

pub spec fn Plan.is_for_procedure(self, procedure: Procedure, table: Table) -> Bool {
  @head is none
    and @entry == procedure.entry
    and @inputs == procedure.inputs
    and @totals.size == 0
    and @limits.size == 0
    and every register, role in @roles { role is :scratch or table.is_fixed(register) }
}

pub fn Plan.for_procedure(procedure: Procedure, table: Table, max_passes: Int) -> Plan {
  claim result.is_for_procedure(procedure, table) and result.max_passes == max_passes
  claim result.roles.size == table.is_constant.size

  roles = table.is_constant.map(is_constant => if is_constant { Role.fixed } else { :scratch })
  Plan { entry: procedure.entry, head: none, inputs: procedure.inputs, max_passes, roles }
}

// The plan's entry and inputs are those of the loop at its head.
pub spec fn Plan.matches(self, code: [Op]) -> Bool {
  @head is some(head)
    and @entry == head + 1
    and code.get(head) is some(:next_row(first, width, _))
    and @inputs.size == width
    and every i, input in @inputs { input == first + i and @roles.get(input) == some(:scratch) }
}

// The plan leaves alone all that's needed at the loop's head, while those calls are under way,
// except for its totals.
pub spec fn Plan.is_for_loop(self, calls: [Call], table: Table) -> Bool {
  @head is some(head) and @roles.size == table.is_constant.size and every register, role in @roles {
    match role {
      :scratch => not table.is_needed(register, head, calls)
      :fixed => table.is_fixed(register) or any variable in @variables { variable == register }
      :total(_) | :limit(_) => not table.is_fixed(register)
    }
  }
}

// Returns none if the loop can't skip rows.
pub fn Plan.for_loop(code: [Instruction], head: Address, calls: [Call], table: Table) -> Plan? {
  claim if result is some(plan) {
    plan.head == head and plan.matches(ops_of(code)) and plan.is_for_loop(calls, table)
  }

  :next_row(first, width, end) = code[head].op else panic("next_row follows open_batch")
  found = try carried.of(code[head + 1..end], first)
  needed = table.needed(head, calls)
  var roles = List<Role>(), variables = List<Register>()
  var totals = List<Register>(), limits = List<Register>()
  for register, is_needed in needed {
    invariant roles.size == register

    // Each role so far is one that `is_for_loop` allows.
    invariant every earlier, role in roles {
      match role {
        :scratch => not needed[earlier]
        :fixed => table.is_fixed(earlier) or any variable in variables { variable == earlier }
        :total(i) => not table.is_fixed(earlier) and totals.get(i) is some(r) and r == earlier
        :limit(i) => not table.is_fixed(earlier) and limits.get(i) is some(r) and r == earlier
      }
    }

    if not is_needed {
      roles.push(:scratch)
    } else if table.is_constant[register] {
      roles.push(:fixed)
    } else if found.totals.has(Register(register)) {
      roles.push(:total(totals.size))
      totals.push(Register(register))
    } else if found.limits.has(Register(register)) {
      roles.push(:limit(limits.size))
      limits.push(Register(register))
    } else {
      roles.push(:fixed)
      variables.push(Register(register))
    }
  }

  inputs = List.filled_by(width, i => Register(first + i))
  if inputs.any(input => roles[input] != :scratch) { return none }

  // The whole run shares one count of passes, so a row that makes any has to run in its turn.
  Plan { entry: head + 1, head, inputs, max_passes: 0, roles, totals, limits, variables }
}
