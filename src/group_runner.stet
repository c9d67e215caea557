// Runs bytecode on a group of rows at once, so that each instruction is decoded, checks its
// dimensions and looks up its factor once for all of them.
//
// It never reports a fault. A row that it can't finish, for whatever reason, is left over for the
// Processor to run by itself.
import ./assumption { Assumption }
import ./bytecode { Address, Call, Comparison, Instruction, Register }
import ./carried { Carried }
import ./chunk { Chunk, Row, Sizes }
import ./worklist { Worklist }
import ./column { Amounts, Column }
import ./conversion { Memo }
import ./packed { format_of, no_format, top_of }
import ./problem { Problem }
import ./ratio { Ratio }
import ./series { Sheet, Signs }
import ./unit { Unit }
import ./value { Value }

// What to run on each row: a procedure, or the body of a loop over the batch.
pub data Job {
  code: [Instruction],
  entry: Address,
  inputs: [Register],
  carried: read Carried,
  max_passes: Int,
  sizes: Sizes,
}

// What the active rows add to the job's total with that index, in the total's unit.
pub data Addition { total: Size, amounts: Amounts }

// These rows need the Processor.
pub data Declined {}

// A group is declined past either of these, so that it neither hangs nor fills the memory.
const most_steps = 20_000
const most_columns = 256

// Holds something for each of the few registers or instructions that a job uses.
type Sparse<T: Owned> { places: List<u32>, items: List<T> = [] }

inline fn Sparse.get_or_add(edit self, key: Int, make: fn() -> T) -> edit T {
  if @places[key] == 0 {
    @items.push(make())
    @places[key] = u32(@items.size)
  }

  @items[@places[key] - 1]
}

pub type GroupRunner {
  job: Job,

  // The Processor's registers, which supply the constants.
  registers: [Value],
  pub sheet: Sheet = Sheet(),
  columns: Sparse<Column>,
  memos: Sparse<Memo>,
  calls: List<Call> = [],
  output: Register = 0,

  // Where rows part at a branch, the run follows most of them. The rest stay in the columns, but
  // are no longer active, and are run again as a smaller group.
  pub readonly is_active: List<Bool> = [],
  active_count: Size = 0,
  outcomes: List<Bool> = [],

  // The additions of the latest run, and the assumptions of all of them.
  pub readonly additions: List<Addition> = [],
  pub readonly assumptions: List<Assumption> = [],
}

pub fn GroupRunner.new(take job: Job, registers: [Value]) -> GroupRunner {
  GroupRunner {
    job,
    registers,
    columns: Sparse { places: List.filled(registers.size, u32(0)) },
    memos: Sparse { places: List.filled(job.code.size, u32(0)) },
  }
}

pub fn GroupRunner.factors_computed(self) -> Int { @memos.items.sum(memo => memo.misses) }

// Runs the job on a chunk, and returns the rows that are left over, in order. `finish` is called
// with a group's rows when the active ones have got to the end, and may still decline them.
pub fn GroupRunner.run(
  edit self,
  chunk: Chunk,
  finish: fn(edit GroupRunner, [Row]) fails Problem | Declined,
) -> List<Row> {
  var work = Worklist(chunk, @job.sizes)
  while work.next() {
    var has_finished = true
    assumed = @assumptions.size
    {
      @load(chunk, work.rows)
      @execute()
      finish(edit self, work.rows)
    } catch _ {
      @assumptions.truncate(assumed)
      has_finished = false
    }

    work.settle(@is_active, has_finished)
  }

  work.finish()
}

fn GroupRunner.load(edit self, chunk: Chunk, rows: [Row]) {
  @sheet.start(rows.size)
  @is_active.clear()
  @is_active.grow_to(rows.size, true)
  @active_count = rows.size
  for i, cell in chunk.row(rows[0]) {
    if format_of(cell) == no_format { fail Declined {} }
    (format, cells, width) = (chunk.batch.format(format_of(cell)), chunk.cells[i..], chunk.width)
    tops = @sheet.load(k => top_of(cells[rows[k] * width]))
    amounts = Amounts(Ratio { top: 1, bottom: format.bottom }, tops)
    @write(@job.inputs[i], Column { amounts, unit: format.unit })
  }
}

// A register that the job hasn't written has the same value in every row.
fn GroupRunner.read(edit self, register: Register) -> Column {
  @columns.get_or_add(register, () => Column.of(@registers[register]))
}

fn GroupRunner.write(edit self, register: Register, column: Column) {
  @columns.get_or_add(register, () => column) = column
}

// The procedure's results, as amounts of the unit.
pub fn GroupRunner.result(edit self, unit: Unit, edit memo: Memo) -> Amounts {
  column.convert(@read(@output), unit, edit memo, edit @sheet).amounts
}

fn GroupRunner.execute(edit self) {
  var next: Int = @job.entry, passes = 0
  @calls.clear()
  @additions.clear()
  Carried { totals, limits } = @job.carried
  for _ in 0..most_steps {
    if @sheet.column_count() > most_columns { break }
    at = next
    next += 1
    match @job.code[at].op {
      // An addition to a total is followed by the `set` that stores it.
      :add(_, a, b) | :subtract(_, a, b) if totals.has(a) or totals.has(b) => {
        @add_to_total(at, a, b)
        next += 1
      }
      :add(to, a, b) => @calculate(at, to, a, b, column.add)
      :subtract(to, a, b) => @calculate(at, to, a, b, column.subtract)
      :multiply(to, a, b) => @calculate(at, to, a, b, column.multiply)
      :divide(to, a, b) => @calculate(at, to, a, b, column.divide)
      :absolute(to, a) => @write(to, column.absolute(@read(a), edit @sheet))
      :convert(to, a, b) => @calculate(at, to, a, b, (x, target, edit memo, edit sheet) => {
        column.convert(x, target.unit, edit memo, edit sheet)
      })
      :set(to, _) if limits.has(to) => break
      :move(to, a) | :set(to, a) => @write(to, @read(a))
      :jump(target) => next = target
      :jump_unless(a, comparison, b, target) => {
        outcome = @branch(at, a, comparison, b)
        if limits.has(a) or limits.has(b) { @assume(a, comparison, b, outcome) }
        if not outcome { next = target }
      }
      :repeat(target) => {
        if passes >= @job.max_passes { break }
        passes += 1
        next = target
      }
      :open_batch(_) => break
      :next_row(_, _, _) => return
      :call(result, target) => {
        @calls.push(Call { entry: target, resume: Address(next), result })
        next = target
      }
      :leave(output) => {
        @output = output
        call = @calls.pop() else return
        @write(call.result, @read(output))
        next = call.resume
      }
    }
  }

  fail Declined {}
}

// Gives f the two registers, with the instruction's memo.
inline fn GroupRunner.apply<R: Owned>(
  edit self,
  at: Size,
  a: Register,
  b: Register,
  f: fn(Column, Column, edit Memo, edit Sheet) -> R fails Problem,
) -> R {
  (left, right) = (@read(a), @read(b))
  edit memo = @memos.get_or_add(at, () => @job.code[at].memo.borrowed())
  f(left, right, edit memo, edit @sheet)
}

inline fn GroupRunner.calculate(
  edit self,
  at: Size,
  to: Register,
  a: Register,
  b: Register,
  f: fn(Column, Column, edit Memo, edit Sheet) -> Column fails Problem,
) {
  @write(to, @apply(at, a, b, f))
}

fn GroupRunner.add_to_total(edit self, at: Size, a: Register, b: Register) {
  totals = @job.carried.totals
  total = totals.find(a) else totals.find(b) else never
  (unit, term) = (@registers[totals[total]].unit, if totals[total] == a { b } else { a })

  // The sum has to be in the total's unit, and a tally has room for one term from each row.
  is_in_unit = term == b or @read(term).unit == unit
  if not is_in_unit or @additions.any(addition => addition.total == total) { fail Declined {} }
  steps = @apply(at, term, term, (terms, _, edit memo, edit sheet) => {
    column.convert(terms, unit.difference(), edit memo, edit sheet).amounts
  })

  amounts = if @job.code[at].op is :subtract(_, _, _) { steps.negated() } else { steps }
  @additions.push(Addition { total, amounts })
}

fn GroupRunner.assume(edit self, a: Register, comparison: Comparison, b: Register, outcome: Bool) {
  is_limit_left = @job.carried.limits.has(a)
  (limit, other) = if is_limit_left { (a, b) } else { (b, a) }
  if @job.carried.limits.has(other) { fail Declined {} }
  (was, rows) = (@registers[limit], @read(other))
  @assumptions.push(Assumption { limit, was, is_limit_left, comparison, rows, outcome })
}

// Whether the comparison holds for the rows that stay active.
fn GroupRunner.branch(
  edit self,
  at: Size,
  a: Register,
  comparison: Comparison,
  b: Register,
) -> Bool {
  signs = @apply(at, a, b, column.compare)
  if signs.low().sign() == signs.high().sign() {
    return bytecode.holds(comparison, signs.low().sign())
  }

  wanted = Signs {
    below: bytecode.holds(comparison, -1),
    zero: bytecode.holds(comparison, 0),
    above: bytecode.holds(comparison, 1),
  }

  @outcomes.grow_to(@is_active.size, false)
  edit outcomes = @outcomes[..@is_active.size]
  holding = @sheet.mark(signs, wanted, @is_active, edit outcomes)
  holds = 2 * holding >= @active_count
  keep_where(edit @is_active, outcomes, holds)
  @active_count = if holds { holding } else { @active_count - holding }
  holds
}

simd fn keep_where(edit is_active: [Bool], outcomes: [Bool], wanted: Bool) {
  require outcomes.size == is_active.size

  for i in 0..is_active.size { is_active[i] = is_active[i] & (outcomes[i] == wanted) }
}
