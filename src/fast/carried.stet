// Finds how a loop over the batch uses the variables that it carries from one row to the next.
import ../bytecode { Access, Instruction, Op, Register }

// A total is only ever added to or subtracted from, as a sum or a count is. A limit is only ever
// compared or set, as the worst error so far is. Neither affects what's calculated for a row.
pub data Carried { totals: Set<Register> = Set(), limits: Set<Register> = Set() }

// Returns none if some variable is neither. The loop's own registers are those from `first` on.
pub fn of(body: [Instruction], first: Register) -> Carried? {
  var uses = Map<Register, Int>(), limit_uses = Map<Register, Int>(), variables = Set<Register>()
  for instruction in body {
    Access { reads, writes } = bytecode.access(instruction.op)
    for used in [reads[0], reads[1], writes] {
      for register in Int(used.first)..used.end() { uses.increment(Register(register)) }
    }

    match instruction.op {
      :set(variable, _) if variable < first => {
        variables.add(variable)
        limit_uses.increment(variable)
      }
      :jump_unless(a, _, b, _) => for register in [a, b] { limit_uses.increment(register) }
      else => {}
    }
  }

  var additions = Map<Register, Int>()
  for i in 1..body.size {
    if body[i].op is :set(variable, sum)
        and uses[sum] == 2
        and adds_to(body[i - 1].op, variable, sum) {
      additions.increment(variable)
    }
  }

  var carried = Carried {}
  for variable in variables {
    if uses[variable] == limit_uses[variable] {
      carried.limits.add(variable)
    } else if uses[variable] == 2 * (additions.get(variable) else 0) {
      carried.totals.add(variable)
    } else {
      return none
    }
  }

  carried
}

fn adds_to(op: Op, variable: Register, sum: Register) -> Bool {
  match op {
    :add(to, a, b) => to == sum and (a == variable or b == variable)
    :subtract(to, a, _) => to == sum and a == variable
    else => false
  }
}
