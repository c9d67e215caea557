// Runs bytecode on a group of rows at once, so that each instruction is decoded, checks its
// dimensions and looks up its factor once for all of them.
//
// It never reports a fault. A row that it can't finish, for whatever reason, is left over for the
// Processor to run by itself.
import ../bytecode { Address, Call, Comparison, Instruction, Op, Register, ops_of }
import ../conversion { Memo }
import ../packed { format_of, no_format, top_of }
import ../problem { Problem }
import ../ratio { Ratio }
import ../spec/arithmetic { Number }
import ../spec/model { Exact }
import ../spec/semantics { Program, State, Steps, item }
import ../unit { Unit }
import ../value { Value }
import ./assumption { Assumption }
import ./chunk { Chunk, Row, Sizes }
import ./group_value { Amounts, GroupValue }
import ./plan { Plan }
import ./series { Series, Sheet, Signs }
import ./sparse { Sparse }

part proofs/group_runner

// What to run on each row. The Processor's registers supply the values that the rows share.
pub data Job { code: [Instruction], plan: read Plan, registers: [Value], sizes: Sizes }

// These rows need the Processor.
pub data Declined {}

// A group is declined past either of these, so that it neither hangs nor fills the memory.
const most_instructions = 20_000
const most_columns = 256

// How far the rows have got.
pub data Group {
  next: Address = 0,
  passes: Int = 0,
  calls: List<Call> = [],
  values: Sparse<GroupValue>,

  // Where rows part at a branch, the run follows most of them. The rest stay in the sheet, but
  // are no longer active, and are run again as a smaller group.
  is_active: List<Bool> = [],

  // What the active rows add to each total, in the total's unit.
  additions: List<Amounts?> = [],
  assumptions: List<Assumption> = [],
}

pub type GroupRunner {
  pub readonly job: Job,
  pub sheet: Sheet = Sheet(),
  pub readonly group: Group,
  memos: Sparse<Memo>,
  outcomes: List<Bool> = [],

  // How many of the group's rows are active, and how many instructions they've been through.
  pub readonly active_count: Size = 0,
  pub readonly instructions: Int = 0,
}

pub fn GroupRunner.new(take job: Job) -> GroupRunner {
  claim identical(result.job, job)

  group = Group { values: Sparse(job.registers.size) }
  GroupRunner { group, memos: Sparse(job.code.size), job }
}

pub fn GroupRunner.factors_computed(self) -> Int { @memos.sum(memo => memo.misses) }

// Runs a procedure on some rows of a chunk, and returns the results of those that stay active.
pub fn GroupRunner.results(
  edit self,
  chunk: Chunk,
  rows: [Row],
  unit: Unit,
  edit memo: Memo,
  setting: ProofOnly<Setting>,
) -> Amounts fails Problem | Declined {
  proved require setting.is_for(@job) and setting.has_group(chunk, rows)
  claim if succeeds {
    @sheet.height == rows.size and @group.is_active.size == rows.size and result.is_on(@sheet)
  }

  claim if succeeds {
    every i, row in rows {
      if @group.is_active[i] { setting.answers(row, unit, result.at(i)) }
    }
  }

  @run(chunk, rows, setting)
  :leave(output) = @job.code[@group.next].op else fail Declined {}
  found = @read(output, setting)
  converted = group_value.convert(found, unit, edit memo, edit @sheet)
  proof ends_procedure(setting, @group, rows, output, found, converted)
  converted.amounts
}

// Runs a loop's body on some rows of a chunk. The group then has its additions and assumptions.
pub fn GroupRunner.pass(edit self, chunk: Chunk, rows: [Row], setting: ProofOnly<Setting>)
    fails Problem | Declined {
  proved require setting.is_for(@job) and setting.has_group(chunk, rows)
  claim if succeeds { setting.holds(@group, @sheet, rows.size) }
  claim if succeeds {
    every i, row in rows {
      if @group.is_active[i] { setting.only_adds(row, @group.terms(i), @group.assumptions) }
    }
  }

  @run(chunk, rows, setting)
  if @job.plan.head != @group.next { fail Declined {} }
  proof ends_pass(setting, @group, rows)
}

// Stops at the `leave` or the `next_row` that ends the job.
fn GroupRunner.run(edit self, chunk: Chunk, rows: [Row], setting: ProofOnly<Setting>) {
  proved require setting.is_for(@job) and setting.has_group(chunk, rows)
  claim if succeeds { @is_right(setting, rows) and @group.calls.size == 0 }

  @load(chunk, rows, setting)
  for _ in 0..most_instructions {
    // Each active row would have got to this instruction by itself, with its part of each value.
    invariant @is_right(setting, rows)

    if @sheet.column_count() > most_columns { break }
    op = @job.code[@group.next].op
    if op is :leave(_) | :next_row(_, _, _) and @group.calls.is_empty() { return }
    @instructions += 1
    @step(op, setting, proof_only(rows))
  }

  fail Declined {}
}

fn GroupRunner.load(edit self, chunk: Chunk, rows: [Row], setting: ProofOnly<Setting>) {
  proved require setting.is_for(@job) and setting.has_group(chunk, rows)
  claim if succeeds { @is_right(setting, rows) }

  @sheet.start(rows.size)
  @group.start(@job.plan, rows.size)
  (@active_count, @instructions) = (rows.size, 0)
  for i, register in @job.plan.inputs {
    invariant setting.holds(@group, @sheet, rows.size) and setting.is_loading(@group, rows)

    loaded = load_input(chunk, rows, i, edit @sheet)
    prove every k, row in rows { loaded.at(k) == setting.input(row, i) } by {
      chunk.cell_is_item(setting.items, setting.first_row, row, i)
    }

    @write(register, loaded)
  }

  proof starts_right(setting, @group, rows)
}

fn Group.start(edit self, plan: Plan, height: Size) {
  claim @is_at_start(plan) and @is_active.size == height
  claim every register: Register { @values.get(register) is none }

  (@next, @passes) = (plan.entry, 0)
  @calls.clear()
  @values.clear()
  @is_active.clear()
  @is_active.grow_to(height, true)
  @additions.clear()
  @additions.grow_to(plan.totals.size, none)
  @assumptions.clear()
}

// Loads the quantity with this index from each of the rows.
fn load_input(chunk: Chunk, rows: [Row], index: Size, edit sheet: Sheet) -> GroupValue {
  proved require chunk.is_group(rows, chunk.height), sheet.height == rows.size, index < chunk.width
  claim sheet.extends(old sheet)
  claim if succeeds { result.amounts.is_on(sheet) }
  claim if succeeds {
    every k, row in rows {
      cell = chunk.cell(row, index)
      format_of(cell) != no_format
        and chunk.batch.knows(cell)
        and result.at(k) == chunk.batch.meaning(cell)
    }
  }

  number = format_of(chunk.row(rows[0])[index])
  if number == no_format { fail Declined {} }
  (format, cells, width) = (chunk.batch.format(number), chunk.cells[index..], chunk.width)
  tops = sheet.load(k => top_of(cells[rows[k] * width]))
  prove every row in rows { chunk.formats(row)[index] == number }
  GroupValue { amounts: Amounts(Ratio { top: 1, bottom: format.bottom }, tops), unit: format.unit }
}

fn GroupRunner.read(self, register: Register, setting: ProofOnly<Setting>) -> GroupValue {
  proved require setting.is_for(@job) and setting.holds(@group, @sheet, @sheet.height)
  claim if succeeds {
    setting.shows(@group, register, result) and result.amounts.is_on(@sheet)
  }

  if @group.values.get(register) is some(written) { return written }
  if @job.plan.roles[register] is not :fixed { fail Declined {} }
  GroupValue.of(@job.registers[register])
}

inline fn GroupRunner.write(edit self, register: Register, written: GroupValue) {
  if @job.plan.roles[register] is not :scratch { fail Declined {} }
  @group.values.put(register, written)
}

fn GroupRunner.step(edit self, op: Op, setting: ProofOnly<Setting>, rows: ProofOnly<List<Row>>) {
  proved require @is_at(op, setting, rows)
  claim if succeeds { @is_right(setting, rows) }

  match op {
    :add(to, a, b)
        | :subtract(to, a, b)
        | :multiply(to, a, b)
        | :divide(to, a, b)
        | :convert(to, a, b) => {
      if @job.plan.roles[a] is :total(total) {
        @add_to_total(op, total, b, setting, rows)
      } else if @job.plan.roles[b] is :total(total) {
        @add_to_total(op, total, a, setting, rows)
      } else {
        @calculate(op, to, a, b, setting, rows)
      }
    }
    :absolute(to, a) | :move(to, a) | :set(to, a) => @calculate(op, to, a, a, setting, rows)
    :jump_unless(a, comparison, b, target) => @branch(a, comparison, b, target, setting, rows)
    :leave(output) => @leave(output, setting, rows)
    :jump(_) | :repeat(_) | :call(_, _) => @jump(op, setting, rows)
    :round(_, _, _, _) | :square_root(_, _, _, _) | :combine(_, _, _, _) => fail Declined {}
    :open_batch(_) | :next_row(_, _, _) => fail Declined {}
  }
}

// The next instruction's memo.
inline fn memo_at(edit memos: Sparse<Memo>, code: [Instruction], at: Address) -> edit Memo {
  memos.get_or_add(at, () => code[at].memo.borrowed())
}

fn GroupRunner.calculate(
  edit self,
  op: Op,
  to: Register,
  a: Register,
  b: Register,
  setting: ProofOnly<Setting>,
  rows: ProofOnly<List<Row>>,
) {
  proved require @is_at(op, setting, rows) and operands(op) == some((to, a, b))
  claim if succeeds { @is_right(setting, rows) }

  spec before = @group
  (left, right) = (@read(a, setting), @read(b, setting))
  result = apply(op, left, right, edit memo_at(edit @memos, @job.code, @group.next), edit @sheet)
  @write(to, result)
  @group.next += 1
  proof calculates_right(setting, rows, before, @group, op, left, right, result)
}

inline fn apply(
  op: Op,
  left: GroupValue,
  right: GroupValue,
  edit memo: Memo,
  edit sheet: Sheet,
) -> GroupValue {
  claim if succeeds { is_result(op, left, right, result) }
  claim sheet.extends(old sheet)
  claim if succeeds and left.amounts.is_on(old sheet) and right.amounts.is_on(old sheet) {
    result.amounts.is_on(sheet)
  }

  match op {
    :add(_, _, _) => group_value.add(left, right, edit memo, edit sheet)
    :subtract(_, _, _) => group_value.subtract(left, right, edit memo, edit sheet)
    :multiply(_, _, _) => group_value.multiply(left, right, edit memo, edit sheet)
    :divide(_, _, _) => group_value.divide(left, right, edit memo, edit sheet)
    :absolute(_, _) => group_value.absolute(left, edit sheet)
    :convert(_, _, _) => group_value.convert(left, right.unit, edit memo, edit sheet)
    else => left
  }
}

fn GroupRunner.jump(edit self, op: Op, setting: ProofOnly<Setting>, rows: ProofOnly<List<Row>>) {
  proved require @is_at(op, setting, rows)
  claim if succeeds { @is_right(setting, rows) }

  spec before = @group
  match op {
    :jump(target) => @group.next = target
    :repeat(target) => {
      if @group.passes >= @job.plan.max_passes { fail Declined {} }
      @group.passes += 1
      @group.next = target
    }
    :call(result, entry) => {
      @group.calls.push(Call { entry, resume: @group.next + 1, result })
      @group.next = entry
    }
    else => fail Declined {}
  }

  proof jumps_right(setting, rows, before, @group, op)
}

fn GroupRunner.leave(
  edit self,
  output: Register,
  setting: ProofOnly<Setting>,
  rows: ProofOnly<List<Row>>,
) {
  proved require @is_at(:leave(output), setting, rows)
  claim if succeeds { @is_right(setting, rows) }

  spec before = @group
  result = @read(output, setting)
  call = @group.calls.pop() else fail Declined {}
  @write(call.result, result)
  @group.next = call.resume
  proof leaves_right(setting, rows, before, @group, output, result)
}

// Takes an addition to a total, and the `set` that stores it.
fn GroupRunner.add_to_total(
  edit self,
  op: Op,
  total: Size,
  term: Register,
  setting: ProofOnly<Setting>,
  rows: ProofOnly<List<Row>>,
) {
  proved require @is_at(op, setting, rows)
  claim if succeeds { @is_right(setting, rows) }

  spec before = @group
  (register, at) = (@job.plan.totals[total], @group.next)
  (unit, terms) = (@job.registers[register].unit, @read(term, setting))
  :set(variable, sum) = @job.code[at + 1].op else fail Declined {}

  // The sum has to be in the total's unit, and a tally has room for one term from each row. The sum
  // isn't written, so nothing may read it.
  is_subtracted = op == :subtract(sum, register, term)
  is_added =
    op == :add(sum, register, term) or (op == :add(sum, term, register) and terms.unit == unit)
  is_unread = @job.plan.roles[sum] is :scratch and @group.values.get(sum) is none
  if not ((is_added or is_subtracted) and variable == register and is_unread)
      or @group.additions[total] is not none {
    fail Declined {}
  }

  converted = in_unit_of_total(terms, unit, edit memo_at(edit @memos, @job.code, at), edit @sheet)
  @group.additions[total] = if is_subtracted {
    converted.amounts.negated()
  } else {
    converted.amounts
  }

  @group.next += 2
  @instructions += 1
  proof adds_right(setting, rows, before, @group, total, sum, term, terms, converted)
}

// The terms, converted to differences in a total's unit.
fn in_unit_of_total(
  terms: GroupValue,
  unit: Unit,
  edit memo: Memo,
  edit sheet: Sheet,
) -> GroupValue {
  // No total is given a reading, or a term of another dimension.
  claim if succeeds {
    terms.unit.dimension.has_exponents_of(unit.dimension) and not terms.unit.dimension.is_reading()
  }

  claim if succeeds { are_converted(terms, unit, result) }
  claim sheet.extends(old sheet)
  claim if succeeds and terms.amounts.is_on(old sheet) { result.amounts.is_on(sheet) }

  group_value.convert(terms, unit.difference(), edit memo, edit sheet)
}

fn GroupRunner.branch(
  edit self,
  a: Register,
  comparison: Comparison,
  b: Register,
  target: Address,
  setting: ProofOnly<Setting>,
  rows: ProofOnly<List<Row>>,
) {
  proved require @is_at(:jump_unless(a, comparison, b, target), setting, rows)
  claim if succeeds { @is_right(setting, rows) }

  spec before = @group
  is_limit_left = @job.plan.roles[a] is :limit(_)
  register = if is_limit_left { a } else { b }
  limit: Size? = if @job.plan.roles[register] is :limit(index) { index } else { none }

  // A limit is taken to be what it is now, which is noted as an assumption.
  was = @job.registers[register]
  left = if is_limit_left { GroupValue.of(was) } else { @read(a, setting) }
  right = if limit is not none and not is_limit_left {
    GroupValue.of(was)
  } else {
    @read(b, setting)
  }

  signs =
    group_value.compare(left, right, edit memo_at(edit @memos, @job.code, @group.next), edit @sheet)
  outcome = @follow_most(signs, comparison)
  if limit is some(index) {
    others = if is_limit_left { right } else { left }
    @group.assumptions.push(Assumption {
      limit: index,
      was,
      is_limit_left,
      comparison,
      rows: others,
      outcome,
    })
  }

  @group.next = if outcome { @group.next + 1 } else { target }
  proof branches_right(
    setting, rows, before, @group, a, comparison, b, target, left, right, outcome,
  )
}

// Whether the comparison holds for the rows that stay active.
fn GroupRunner.follow_most(edit self, signs: Series, comparison: Comparison) -> Bool {
  proved require @sheet.has(signs) and @sheet.height == @group.is_active.size
  claim identical(@group, Group { ..old @group, is_active: @group.is_active })
  claim @group.is_active.size == old @group.is_active.size
  claim every i, is_active in @group.is_active {
    if is_active {
      (old @group.is_active)[i] and bytecode.is_met(comparison, signs.at(i)) == result
    }
  }

  if signs.low().sign() == signs.high().sign() {
    return bytecode.holds(comparison, signs.low().sign())
  }

  wanted = Signs {
    below: bytecode.holds(comparison, -1),
    zero: bytecode.holds(comparison, 0),
    above: bytecode.holds(comparison, 1),
  }

  @outcomes.grow_to(@group.is_active.size, false)
  edit outcomes = @outcomes[..@group.is_active.size]
  holding = @sheet.mark(signs, wanted, @group.is_active, edit outcomes)
  holds = 2 * holding >= @active_count
  keep_where(edit @group.is_active, outcomes, holds)
  @active_count = if holds { holding } else { @active_count - holding }
  holds
}

simd fn keep_where(edit is_active: [Bool], outcomes: [Bool], wanted: Bool) {
  require outcomes.size == is_active.size

  claim every i, flag in is_active { flag == ((old is_active)[i] and outcomes[i] == wanted) }

  for i in 0..is_active.size { is_active[i] = is_active[i] & (outcomes[i] == wanted) }
}
