part of group_runner

// What the proofs need to know of a job: the program that it's part of, the Processor's registers,
// and the batch. Rows are counted from `first_row`, where the chunk starts.
pub spec data Setting {
  program: Program,
  plan: Plan,
  registers: List<Exact>,
  items: List<Exact>,
  first_row: Size,
}

pub spec fn Job.setting(self, program: Program, items: [Exact], first_row: Size) -> Setting {
  Setting { program, plan: @plan, registers: value.exactly(@registers), items, first_row }
}

pub spec fn Setting.is_for(self, job: Job) -> Bool {
  @program.code == ops_of(job.code)
    and @plan == job.plan
    and @registers == value.exactly(job.registers)
    and @plan.roles.size == @registers.size
}

pub spec fn Setting.has_chunk(self, chunk: Chunk) -> Bool {
  chunk.is_from(@items, @first_row) and chunk.width == @plan.inputs.size
}

pub spec fn Setting.has_group(self, chunk: Chunk, rows: [Row]) -> Bool {
  @has_chunk(chunk) and chunk.is_group(rows, chunk.height)
}

pub spec fn Setting.input(self, row: Int, index: Int) -> Exact {
  item(@items, (@first_row + row) * @plan.inputs.size + index)
}

// The state has the values that the rows were taken to share, and its totals have the same units.
pub spec fn Setting.suits(self, state: State) -> Bool {
  state.status is :running
    and state.registers.size == @registers.size
    and (@plan.max_passes <= 0 or state.passes + @plan.max_passes <= @program.max_passes)
    and every register, role in @plan.roles {
      match role {
        :fixed => state.get(register) == item(@registers, register)
        :total(_) => state.get(register).unit == item(@registers, register).unit
        else => true
      }
    }
}

// The row's turn could begin in this state.
pub spec fn Setting.is_start(self, start: State, row: Int) -> Bool {
  @suits(start)
    and start.next == @plan.entry
    and every i, register in @plan.inputs { start.get(register) == @input(row, i) }
}

pub spec fn Setting.allows(self, assumptions: [Assumption], state: State) -> Bool {
  every assumption in assumptions {
    @plan.limits.get(assumption.limit) is some(limit) and assumption.allows(state.get(limit))
  }
}

// Each assumption was made of a limit as the Processor had it.
pub spec fn Setting.is_source_of(self, assumptions: [Assumption]) -> Bool {
  every assumption in assumptions {
    @plan.limits.get(assumption.limit) is some(limit)
      and assumption.was.exact() == item(@registers, limit)
  }
}

// Run by itself, the row has this answer.
pub spec fn Setting.answers(self, row: Int, unit: Unit, answer: Number) -> Bool {
  opaque

  every start: State {
    if @is_start(start, row)
        and start.calls.size == 0
        and @plan.totals.size + @plan.limits.size == 0 {
      @program.gives(start, unit, :answer(answer))
    }
  }
}

// Run by itself, the row would get back to the loop's head, and only have added these terms to the
// totals. That's so whenever the assumptions hold and the new totals fit.
pub spec fn Setting.only_adds(self, row: Int, terms: [Number], assumptions: [Assumption]) -> Bool {
  opaque

  terms.size == @plan.totals.size and every start: State {
    if @is_start(start, row) and @allows(assumptions, start) and @has_room(start, terms) {
      any steps: Steps {
        steps.count >= 0 and @has_added(start, @program.after(start, steps.count), terms)
      }
    }
  }
}

pub spec fn term(terms: [Number], index: Int) -> Number { terms.get(index) else arithmetic.zero() }

pub spec fn Setting.has_room(self, state: State, terms: [Number]) -> Bool {
  every i, total in @plan.totals { state.get(total).amount.plus(term(terms, i)).fits() }
}

pub spec fn Setting.has_added(self, start: State, end: State, terms: [Number]) -> Bool {
  @plan.head is some(head)
    and end == State { ..start, next: head, registers: end.registers }
    and end.registers.size == start.registers.size
    and every register, role in @plan.roles {
      was = start.get(register)
      match role {
        :scratch => true
        :total(i) => end.get(register) == Exact { ..was, amount: was.amount.plus(term(terms, i)) }
        else => end.get(register) == was
      }
    }
}

pub spec fn Group.terms(self, i: Size) -> [Number] {
  opaque

  claim result.size == @additions.size
  claim every total, addition in @additions {
    result[total] == if addition is some(amounts) { amounts.at(i) } else { arithmetic.zero() }
  }

  @additions.map(addition => if addition is some(amounts) {
    amounts.at(i)
  } else {
    arithmetic.zero()
  })
}

// The group is well formed, and the sheet has its values.
pub spec fn Setting.holds(self, group: Group, sheet: Sheet, height: Int) -> Bool {
  @fits(group, height)
    and sheet.height == height
    and (every register: Register {
      if group.values.get(register) is some(written) { written.amounts.is_on(sheet) }
    })
    and every addition in group.additions {
      if addition is some(amounts) { amounts.is_on(sheet) }
    }
}

pub spec fn Setting.fits(self, group: Group, height: Int) -> Bool {
  group.is_active.size == height
    and group.additions.size == @plan.totals.size
    and @plan.roles.size == @registers.size
    and 0 <= group.passes <= max(@plan.max_passes, 0)
    and @is_source_of(group.assumptions)
    and every register: Register {
      group.values.get(register) is none or @plan.roles.get(register) == some(:scratch)
    }
}

// The group's row i is active, and what the group has relied on so far is true of `start`.
spec fn Setting.applies(self, group: Group, rows: [Row], i: Size, start: State) -> Bool {
  group.is_active.get(i) == true
    and (rows.get(i) is some(row) and @is_start(start, row))
    and @allows(group.assumptions, start)
    and every total, addition in group.additions {
      if addition is some(amounts) and @plan.totals.get(total) is some(register) {
        start.get(register).amount.plus(amounts.at(i)).fits()
      }
    }
}

// The group's row i is in this state.
spec fn Setting.tracks(self, group: Group, i: Size, start: State, state: State) -> Bool {
  state.status is :running
    and state.next == group.next
    and state.calls == start.calls + group.calls
    and state.rows == start.rows
    and state.passes == start.passes + group.passes
    and state.registers.size == start.registers.size
    and (every register: Register {
      if group.values.get(register) is some(written) { state.get(register) == written.at(i) }
    })
    and every register, role in @plan.roles {
      was = start.get(register)
      if role is :total(total) and group.additions.get(total) is some(some(amounts)) {
        state.get(register) == Exact { ..was, amount: was.amount.plus(amounts.at(i)) }
      } else {
        role is :scratch or state.get(register) == was
      }
    }
}

// Run by itself, row i gets to where the group has it.
spec fn Setting.gets_to(self, group: Group, i: Size, start: State) -> Bool {
  opaque

  any steps: Steps {
    steps.count >= 0 and @tracks(group, i, start, @program.after(start, steps.count))
  }
}

spec fn Setting.is_right(self, group: Group, rows: [Row]) -> Bool {
  opaque

  every i: Size {
    every start: State {
      if @applies(group, rows, i, start) { @gets_to(group, i, start) }
    }
  }
}

spec fn GroupRunner.is_right(self, setting: Setting, rows: [Row]) -> Bool {
  setting.holds(@group, @sheet, rows.size) and setting.is_right(@group, rows)
}

spec fn GroupRunner.is_at(self, op: Op, setting: Setting, rows: [Row]) -> Bool {
  setting.is_for(@job)
    and @is_right(setting, rows)
    and setting.program.code.get(@group.next) == some(op)
}

// Each row has its part of this value in the register.
spec fn Setting.shows(self, group: Group, register: Register, found: GroupValue) -> Bool {
  group.values.get(register) == some(found)
    or (@plan.roles.get(register) == some(:fixed)
      and every i: Size { found.at(i) == item(@registers, register) })
}

// One step of the group is that many steps of each row.
spec fn Setting.moves(
  self,
  before: Group,
  after: Group,
  rows: [Row],
  i: Size,
  start: State,
  state: State,
  count: Int,
) -> Bool {
  opaque

  if @applies(after, rows, i, start) {
    next = if count == 1 { @program.step(state) } else { @program.step(@program.step(state)) }
    @applies(before, rows, i, start)
      and (not @tracks(before, i, start, state) or @tracks(after, i, start, next))
  }
}

proof fn row_moves_on(
  setting: Setting,
  rows: [Row],
  before: Group,
  after: Group,
  i: Size,
  start: State,
  count: Int,
) {
  require count == 1 or count == 2, setting.is_right(before, rows)
  require every state: State { setting.moves(before, after, rows, i, start, state, count) }
  require setting.applies(after, rows, i, start)
  claim setting.gets_to(after, i, start)

  program = setting.program
  prove every steps: Steps {
    if steps.count >= 0 and setting.tracks(before, i, start, program.after(start, steps.count)) {
      setting.gets_to(after, i, start)
    }
  } by {
    unfold program.after(start, steps.count + 2)
  }
}

proof fn moves_on(setting: Setting, rows: [Row], before: Group, after: Group, count: Int) {
  require count == 1 or count == 2, setting.is_right(before, rows)
  require every i: Size {
    every start: State {
      every state: State { setting.moves(before, after, rows, i, start, state, count) }
    }
  }

  claim setting.is_right(after, rows)

  prove every i: Size {
    every start: State {
      if setting.applies(after, rows, i, start) { setting.gets_to(after, i, start) }
    }
  } by {
    row_moves_on(setting, rows, before, after, i, start, count)
  }
}

spec fn Group.is_at_start(self, plan: Plan) -> Bool {
  @next == plan.entry
    and @passes == 0
    and @calls.size == 0
    and @assumptions.size == 0
    and @additions.size == plan.totals.size
    and every addition in @additions { addition is none }
}

// Only inputs have been written.
spec fn Setting.is_loading(self, group: Group, rows: [Row]) -> Bool {
  group.is_at_start(@plan) and every register: Register {
    if group.values.get(register) is some(written) {
      any index, input in @plan.inputs { input == register and @is_input(written, rows, index) }
    }
  }
}

spec fn Setting.is_input(self, found: GroupValue, rows: [Row], index: Int) -> Bool {
  every i, row in rows { found.at(i) == @input(row, index) }
}

proof fn starts_right(setting: Setting, group: Group, rows: [Row]) {
  require setting.is_loading(group, rows)
  claim setting.is_right(group, rows)
}

// The register that an instruction writes, and the two that it reads, which may be the same one.
spec fn operands(op: Op) -> (Register, Register, Register)? {
  match op {
    :add(to, a, b) | :subtract(to, a, b) | :multiply(to, a, b) | :divide(to, a, b) => (to, a, b)
    :convert(to, a, b) => (to, a, b)
    :absolute(to, a) | :move(to, a) | :set(to, a) => (to, a, a)
    else => none
  }
}

spec fn calculated(op: Op, a: Exact, b: Exact) -> Exact fails Problem {
  match op {
    :add(_, _, _) => model.add(a, b)
    :subtract(_, _, _) => model.subtract(a, b)
    :multiply(_, _, _) => model.multiply(a, b)
    :divide(_, _, _) => model.divide(a, b)
    :absolute(_, _) => model.absolute(a)
    :convert(_, _, _) => model.convert(a, b.unit)
    else => a
  }
}

spec fn is_result(op: Op, left: GroupValue, right: GroupValue, found: GroupValue) -> Bool {
  every i: Size {
    calculated(op, left.at(i), right.at(i)) returns exact and found.at(i) == exact
  }
}

// The register has been given the value, and no other has changed.
spec fn has_written(before: Group, after: Group, register: Register, written: GroupValue) -> Bool {
  after.values.get(register) == some(written) and every other: Register {
    other == register or after.values.get(other) == before.values.get(other)
  }
}

proof fn calculates_right(
  setting: Setting,
  rows: [Row],
  before: Group,
  after: Group,
  op: Op,
  left: GroupValue,
  right: GroupValue,
  found: GroupValue,
) {
  require setting.is_right(before, rows), setting.fits(after, rows.size)
  require setting.program.code.get(before.next) == some(op), is_result(op, left, right, found)
  require operands(op) is some((to, a, b))
    and setting.shows(before, a, left)
    and setting.shows(before, b, right)
    and has_written(before, after, to, found)
  require after.next == before.next + 1
  require after == Group { ..before, next: after.next, values: after.values }
  claim setting.is_right(after, rows)

  prove every i: Size {
    every start: State {
      every state: State { setting.moves(before, after, rows, i, start, state, 1) }
    }
  } by {
    if setting.applies(after, rows, i, start) and setting.tracks(before, i, start, state) {
      if operands(op) is some((to, a, b)) {
        prove state.get(a) == left.at(i) and state.get(b) == right.at(i)
        prove calculated(op, left.at(i), right.at(i)) returns exact and found.at(i) == exact
        prove setting.program.step(state)
          == State { ..state, next: state.next + 1 }.with_value(to, found.at(i))
      }
    }
  }

  moves_on(setting, rows, before, after, 1)
}

proof fn jumps_right(setting: Setting, rows: [Row], before: Group, after: Group, op: Op) {
  require setting.is_right(before, rows), setting.fits(before, rows.size)
  require setting.program.code.get(before.next) == some(op)
  require after == Group { ..before, next: after.next, passes: after.passes, calls: after.calls }
  require match op {
    :jump(target) => after == Group { ..before, next: target }
    :repeat(target) => before.passes < setting.plan.max_passes
      and after == Group { ..before, next: target, passes: before.passes + 1 }
    :call(result, entry) => after.next == entry
      and after.passes == before.passes
      and Address.of(before.next + 1) is some(resume)
      and after.calls == before.calls + [Call { entry, resume, result }]
    else => false
  }

  claim setting.is_right(after, rows)

  moves_on(setting, rows, before, after, 1)
}

proof fn leaves_right(
  setting: Setting,
  rows: [Row],
  before: Group,
  after: Group,
  output: Register,
  found: GroupValue,
) {
  require setting.is_right(before, rows), setting.fits(after, rows.size)
  require setting.program.code.get(before.next) == some(:leave(output))
  require setting.shows(before, output, found)
  require before.calls.last() is some(call)
    and before.calls == after.calls + [call]
    and after.next == call.resume
    and has_written(before, after, call.result, found)
  require after == Group { ..before, next: after.next, calls: after.calls, values: after.values }
  claim setting.is_right(after, rows)

  prove every i: Size {
    every start: State {
      every state: State { setting.moves(before, after, rows, i, start, state, 1) }
    }
  }

  moves_on(setting, rows, before, after, 1)
}

spec fn are_converted(terms: GroupValue, unit: Unit, converted: GroupValue) -> Bool {
  every i: Size {
    model.convert(terms.at(i), unit.difference()) returns exact and converted.at(i) == exact
  }
}

proof fn adds_right(
  setting: Setting,
  rows: [Row],
  before: Group,
  after: Group,
  total: Size,
  sum: Register,
  term_register: Register,
  terms: GroupValue,
  converted: GroupValue,
) {
  require setting.is_right(before, rows), setting.fits(before, rows.size)
  require total < setting.plan.totals.size

  spec register = setting.plan.totals[total]
  spec unit = item(setting.registers, register).unit
  spec op = setting.program.code.get(before.next)
  spec is_subtracted = op == some(:subtract(sum, register, term_register))

  require is_subtracted
    or op == some(:add(sum, register, term_register))
    or (op == some(:add(sum, term_register, register)) and terms.unit == unit)
  require setting.program.code.get(before.next + 1) == some(:set(register, sum))
  require setting.plan.roles.get(sum) == some(:scratch), before.values.get(sum) is none
  require setting.shows(before, term_register, terms), are_converted(terms, unit, converted)
  require before.additions[total] is none, after.next == before.next + 2
  require after.additions.get(total) is some(some(added))
    and after.additions == before.additions.with_item_at(total, added)
    and every i: Size {
      added.at(i)
        == if is_subtracted { converted.amounts.at(i).negated() } else { converted.amounts.at(i) }
    }

  require after == Group { ..before, next: after.next, additions: after.additions }

  claim setting.is_right(after, rows)

  prove every i: Size {
    every start: State {
      every state: State { setting.moves(before, after, rows, i, start, state, 2) }
    }
  } by {
    if setting.applies(after, rows, i, start) {
      prove setting.applies(before, rows, i, start)
      if setting.tracks(before, i, start, state) and after.additions[total] is some(added) {
        was = start.get(register)
        now = Exact { ..was, amount: was.amount.plus(added.at(i)) }
        prove setting.plan.roles.get(register) == some(:total(total))
        prove state.get(register) == was and was.unit == unit and now.amount.fits()
        prove state.get(term_register) == terms.at(i)
        model.total_takes_term(was, terms.at(i), converted.at(i))
        halfway = State { ..state, next: state.next + 1 }.with_value(sum, now)
        prove setting.program.step(state) == halfway by { unfold setting.program.step(state) }
        prove setting.program.step(halfway)
            == State { ..halfway, next: state.next + 2 }.with_value(register, now) by {
          unfold setting.program.step(halfway)
        }
      }
    }
  }

  moves_on(setting, rows, before, after, 2)
}

// The value is a limit's, and the latest assumption is about comparing it with the other.
spec fn Setting.is_assumed(
  self,
  before: Group,
  after: Group,
  register: Register,
  limit: GroupValue,
  other: GroupValue,
  is_limit_left: Bool,
  comparison: Comparison,
  outcome: Bool,
) -> Bool {
  after.assumptions.last() is some(last)
    and after.assumptions == before.assumptions + [last]
    and @plan.roles.get(register) == some(:limit(last.limit))
    and last == Assumption { ..last, is_limit_left, comparison, rows: other, outcome }
    and every i: Size { limit.at(i) == last.was.exact() }
}

proof fn branches_right(
  setting: Setting,
  rows: [Row],
  before: Group,
  after: Group,
  a: Register,
  comparison: Comparison,
  b: Register,
  target: Address,
  left: GroupValue,
  right: GroupValue,
  outcome: Bool,
) {
  require setting.is_right(before, rows)
  require setting.program.code.get(before.next) == some(:jump_unless(a, comparison, b, target))
  require after.next == if outcome { before.next + 1 } else { target }
  require after == Group {
    ..before,
    next: after.next,
    is_active: after.is_active,
    assumptions: after.assumptions,
  }

  require every i, is_active in after.is_active {
    if is_active {
      before.is_active.get(i) == true
        and model.compare(left.at(i), right.at(i)) returns order
        and bytecode.is_met(comparison, order) == outcome
    }
  }

  spec shows_left = setting.shows(before, a, left)
  spec shows_right = setting.shows(before, b, right)

  require (shows_left and shows_right and after.assumptions == before.assumptions)
    or (shows_right
      and setting.is_assumed(before, after, a, left, right, true, comparison, outcome))
    or (shows_left
      and setting.is_assumed(before, after, b, right, left, false, comparison, outcome))

  claim setting.is_right(after, rows)

  prove every i: Size {
    every start: State {
      every state: State { setting.moves(before, after, rows, i, start, state, 1) }
    }
  } by {
    if setting.applies(after, rows, i, start) {
      if setting.tracks(before, i, start, state) {
        if after.assumptions != before.assumptions and after.assumptions.last() is some(last) {
          limit = if last.is_limit_left { a } else { b }
          prove last.allows(start.get(limit)) and state.get(limit) == start.get(limit)
          prove last.is_true_of(i, last.was.exact())
        }

        prove model.compare(state.get(a), state.get(b)) returns order
          and bytecode.is_met(comparison, order) == outcome
        prove setting.program.step(state) == State { ..state, next: after.next }
      }
    }
  }

  moves_on(setting, rows, before, after, 1)
}

proof fn row_ends_procedure(
  setting: Setting,
  group: Group,
  rows: [Row],
  i: Size,
  start: State,
  output: Register,
  found: GroupValue,
  converted: GroupValue,
) {
  require setting.is_right(group, rows), setting.applies(group, rows, i, start)
  require group.calls.size == 0, start.calls.size == 0, setting.shows(group, output, found)
  require setting.program.code.get(group.next) == some(:leave(output))
  require model.convert(found.at(i), converted.unit) returns exact and converted.at(i) == exact

  spec program = setting.program
  spec answer = semantics.Outcome.answer(converted.amounts.at(i))
  claim program.gives(start, converted.unit, answer)

  prove setting.gets_to(group, i, start)
  prove every steps: Steps {
    if steps.count >= 0 and setting.tracks(group, i, start, program.after(start, steps.count)) {
      program.gives(start, converted.unit, answer)
    }
  } by {
    unfold program.step(program.after(start, steps.count))
    semantics.gives_in(program, start, converted.unit, answer, Steps { count: steps.count + 1 })
  }
}

proof fn ends_procedure(
  setting: Setting,
  group: Group,
  rows: [Row],
  output: Register,
  found: GroupValue,
  converted: GroupValue,
) {
  require setting.is_right(group, rows), setting.fits(group, rows.size), group.calls.size == 0
  require setting.program.code.get(group.next) == some(:leave(output))
  require setting.shows(group, output, found)
  require every i: Size {
    model.convert(found.at(i), converted.unit) returns exact and converted.at(i) == exact
  }

  claim every i, row in rows {
    if group.is_active[i] {
      setting.answers(row, converted.unit, converted.amounts.at(i))
    }
  }

  prove every i in 0..rows.size {
    every start: State {
      if setting.applies(group, rows, i, start) and start.calls.size == 0 {
        setting.program.gives(start, converted.unit, :answer(converted.amounts.at(i)))
      }
    }
  } by {
    row_ends_procedure(setting, group, rows, i, start, output, found, converted)
  }
}

proof fn row_ends_pass(setting: Setting, group: Group, rows: [Row], i: Size, start: State) {
  require setting.is_right(group, rows), setting.fits(group, rows.size), i < rows.size
  require group.calls.size == 0, group.passes == 0, setting.plan.head == group.next
  require group.is_active[i], setting.is_start(start, rows[i])
  require setting.allows(group.assumptions, start), setting.has_room(start, group.terms(i))
  claim any steps: Steps {
    steps.count >= 0
      and setting.has_added(start, setting.program.after(start, steps.count), group.terms(i))
  }

  prove setting.applies(group, rows, i, start)
  prove every number: Number { number.plus(arithmetic.zero()) == number } by {
    arithmetic.zero_adds_nothing(number)
  }
}

proof fn ends_pass(setting: Setting, group: Group, rows: [Row]) {
  require setting.is_right(group, rows), setting.fits(group, rows.size)
  require group.calls.size == 0, group.passes == 0, setting.plan.head == group.next
  claim every i, row in rows {
    if group.is_active[i] { setting.only_adds(row, group.terms(i), group.assumptions) }
  }

  prove every i in 0..rows.size {
    every start: State {
      if group.is_active[i]
          and setting.is_start(start, rows[i])
          and setting.allows(group.assumptions, start)
          and setting.has_room(start, group.terms(i)) {
        any steps: Steps {
          steps.count >= 0
            and setting.has_added(start, setting.program.after(start, steps.count), group.terms(i))
        }
      }
    }
  } by {
    row_ends_pass(setting, group, rows, i, start)
  }
}

pub proof fn counts_from_zero(setting: Setting, row: Int, unit: Unit, answer: Number) {
  spec whole = Setting { ..setting, first_row: 0 }
  claim if setting.answers(row, unit, answer) {
    whole.answers(setting.first_row + row, unit, answer)
  }
}
