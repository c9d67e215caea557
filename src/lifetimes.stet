// Checks that code never reads what an earlier run, or a row that was skipped, left in a register.
//
// The builder says over which addresses each register is live, and nothing here trusts that. An
// instruction may only read live registers, and a register may only become live by being written.
import ./bytecode { Address, Call, Op, Procedure, Register, Registers, access }

part proofs/lifetimes

// The register is live at each address from `from` up to `until`.
pub data Span { register: Register, from: Address, until: Address }

pub fn Span.covers(self, at: Int) -> Bool { @from <= at < @until }
spec fn Span.has(self, at: Int) -> Bool { @from <= at < @until }

// What's written on the way to the next address, if the instruction can go on to it.
pub fn onward(op: Op) -> Registers? {
  if op is :jump(_) | :repeat(_) | :leave(_) { none } else { access(op).writes }
}

// Any other address that it can go to. Nothing is written on the way there.
pub fn away(op: Op) -> Address? {
  match op {
    :jump(to) | :jump_unless(_, _, _, to) | :repeat(to) | :next_row(_, _, to) | :call(_, to) => to
    else => none
  }
}

// All that the machine's code needs of its registers. A constant is live everywhere.
pub data Table { spans: List<Span> = [], is_constant: List<Bool> = [] }

pub spec fn Table.is_fixed(self, register: Int) -> Bool { @is_constant.get(register) == true }

pub spec fn Table.is_live(self, register: Int, at: Int) -> Bool {
  opaque

  claim result or not @is_fixed(register)

  @is_fixed(register) or any span in @spans { span.register == register and span.has(at) }
}

spec fn Table.are_live(self, registers: Registers, at: Int) -> Bool {
  registers.end() - 1 <= Register.max_value()
    and every register in Int(registers.first)..registers.end() { @is_live(register, at) }
}

spec fn Table.can_read(self, op: Op, at: Int) -> Bool {
  @are_live(access(op).reads[0], at) and @are_live(access(op).reads[1], at)
}

pub spec fn Table.can_write(self, writes: Registers) -> Bool {
  every register in Int(writes.first)..writes.end() { @is_constant.get(register) == false }
}

pub spec fn Table.allows(self, at: Int, to: Int, writes: Registers) -> Bool {
  every register: Register {
    if @is_live(register, to) { @is_live(register, at) or writes.has(register) }
  }
}

pub spec fn Table.is_sound_at(self, code: [Op], at: Int) -> Bool {
  opaque

  if not (0 <= at < min(code.size, Int(Address.max_value()))) { return false }
  op = code[at]
  @can_read(op, at)
    and (if onward(op) is some(writes) {
      at + 1 < code.size and @can_write(writes) and @allows(at, at + 1, writes)
    })
    and (if away(op) is some(to) { to < code.size and @allows(at, to, Registers {}) })
}

pub spec fn Table.is_sound(self, code: [Op]) -> Bool {
  opaque

  (every span in @spans { span.until <= code.size })
    and every at in 0..code.size { @is_sound_at(code, at) }
}

pub spec fn are_distinct(registers: [Register]) -> Bool {
  every j in 0..registers.size {
    every i in 0..j { registers[i] != registers[j] }
  }
}

// A run starts with nothing but its inputs and the constants.
pub spec fn Table.can_start(self, procedure: Procedure, code_size: Int) -> Bool {
  procedure.entry < code_size
    and are_distinct(procedure.inputs)
    and (every input in procedure.inputs { @is_constant.get(input) == false })
    and every register: Register {
      if @is_live(register, procedure.entry) {
        @is_fixed(register) or procedure.inputs.has(register)
      }
    }
}

// Adds a procedure, whose code goes after the `earlier` code and may call the `callees`. There's a
// flag for each of its registers. Its spans begin with one for each, and go on with those of each
// call's arguments, in order. If the check fails, the builder has a bug.
pub fn Table.add(
  edit self,
  earlier: ProofOnly<List<Op>>,
  callees: Map<Text, Procedure>,
  procedure: Procedure,
  code: [Op],
  is_constant: [Bool],
  spans: [Span],
) {
  proved require @is_sound(earlier), procedure.entry == earlier.size
  proved require every _, callee in callees { @can_start(callee, earlier.size) }
  claim @is_sound(earlier + code) and @can_start(procedure, earlier.size + code.size)
  claim @is_constant == old @is_constant + is_constant
  claim every other: Procedure {
    if (old self).can_start(other, earlier.size) { @can_start(other, earlier.size + code.size) }
  }

  (first_span, first_register) = (@spans.size, @is_constant.size)
  @spans.extend(spans)
  @is_constant.extend(is_constant)
  check = Check { table: self, callees, start: procedure.entry, code, first_span, first_register }
  if not check.passes(procedure.inputs) { panic("a register could be read before it's written") }
}

// The table has just been given the spans and registers of the code that begins at `start`.
data Check {
  table: read Table,
  callees: read Map<Text, Procedure>,
  start: Address,
  code: [Op],
  first_span: Size,
  first_register: Size,
}

fn Check.end(self) -> Int { @start + @code.size }

// It takes time for each instruction and span, and for each address that a jump passes over.
fn Check.passes(self, inputs: [Register]) -> Bool {
  claim if result { @has_passed(inputs) }

  edges = @edges()
  @code.size > 0
    and @end() <= Address.max_value()
    and (every i in 1..inputs.size { inputs[i - 1] < inputs[i] })
    and inputs.all(input => @table.is_constant.get(input) == false)
    and @table.spans[@first_span..].all(span => @begins_well(span, inputs))
    and every i, op in @code { @is_safe(op, @start + i, edges) }
}

// The span is an input's, or else the instruction just before it writes its register.
fn Check.begins_well(self, span: Span, inputs: [Register]) -> Bool {
  claim if result { @is_begun(span, inputs) }

  if span.from < @start or span.until > @end() { return false }
  if span.from >= span.until { return true }
  if span.from == @start {
    return inputs.get(inputs.partition_point(input => input < span.register)) == span.register
  }

  onward(@code[span.from - 1 - @start]) is some(writes) and writes.has(span.register)
}

fn Check.is_safe(self, op: Op, at: Size, edges: [Edge]) -> Bool {
  proved require @has_edges(edges), @start <= at < @end()
  claim if result { @is_checked(op, at) }

  [left, right] = access(op).reads
  if not (@can_read(left, at) and @can_read(right, at)) { return false }
  if onward(op) is some(writes) and not (at + 1 < @end() and @can_write(writes)) { return false }
  to = away(op) else return true
  if to < @start { @can_call(at, to) } else { @can_jump(at, to, edges) }
}

fn Check.can_read(self, reads: Registers, at: Size) -> Bool {
  claim if result { @table.are_live(reads, at) }

  // Only `combine` needs the loop, which would slow down every definition.
  if reads.count == 1 { return @finds_live(reads.first, at) }
  reads.end() - 1 <= Register.max_value()
    and every register in Int(reads.first)..reads.end() { @finds_live(Register(register), at) }
}

fn Check.can_write(self, writes: Registers) -> Bool {
  claim result == @table.can_write(writes)

  every register in Int(writes.first)..writes.end() { @table.is_constant.get(register) == false }
}

// What the new spans do at one address: how far those that begin there go, and how far back those
// that end there began.
data Edge { last_until: Address = 0, first_from: Address = Address.max_value() }

// There's one for each address, from `start` on.
fn Check.edges(self) -> List<Edge> {
  claim @has_edges(result)

  var edges = List.filled(@code.size, Edge {})
  for span in @table.spans[@first_span..] {
    if edit edges.get(Int(span.from) - @start) is some(edge) {
      edge.last_until = max(edge.last_until, span.until)
    }

    if edit edges.get(Int(span.until) - @start) is some(edge) {
      edge.first_from = min(edge.first_from, span.from)
    }
  }

  edges
}

// A jump mustn't enter a span. To do so, it would have to pass over that span's start or its end.
fn Check.can_jump(self, at: Size, to: Address, edges: [Edge]) -> Bool {
  proved require @has_edges(edges), @start <= at < @end(), @start <= to
  claim if result { @keeps_spans(at, to) }

  if to >= @end() { return false }
  if at < to {
    every passed in at + 1..Int(to) + 1 { edges[passed - @start].last_until <= to }
  } else {
    every passed in Int(to) + 1..at + 1 { edges[passed - @start].first_from > to }
  }
}

// Only a call leaves the procedure, and all that the callee needs is its inputs.
fn Check.can_call(self, at: Size, entry: Address) -> Bool {
  claim if result { @passes_inputs(at, entry) }

  position = bytecode.position_of_entry(@callees, entry) else return false
  arguments = @table.spans[@first_span + @table.is_constant.size - @first_register..]
  first = arguments.partition_point(span => span.until <= at)
  inputs = @callees.value_at(position).inputs
  for i, input in inputs {
    invariant every j in 0..i { @table.is_live(inputs[j], at) }

    span = arguments.get(first + i) else return false
    if span.register != input or not span.covers(at) { return false }
  }

  true
}

fn Check.finds_live(self, register: Register, at: Size) -> Bool {
  claim if result { @table.is_live(register, at) }

  if @table.is_constant.get(register) == true { return true }
  own = @table.spans.get(@first_span + register - @first_register)
  own is some(span) and span.register == register and span.covers(at)
}

// Whether the run may yet read the register, without writing it first.
pub spec fn Table.is_needed(self, register: Int, at: Int, calls: [Call]) -> Bool {
  @is_live(register, at)
    or any call in calls { register != call.result and @is_live(register, call.resume) }
}

// Flags at least those registers.
pub fn Table.needed(self, at: Size, calls: [Call]) -> List<Bool> {
  claim result.size == @is_constant.size
  claim every register, is_flagged in result { is_flagged or not @is_needed(register, at, calls) }

  resumes = calls.map(call => call.resume).sorted()
  var flags = copy @is_constant
  for span in @spans {
    if span.covers(at) or span.covers_any(resumes) { flags[span.register] = true }
  }

  flags
}

fn Span.covers_any(self, addresses: [Address]) -> Bool {
  proved require addresses.is_sorted()
  claim result == any at in addresses { @has(at) }

  addresses.get(addresses.partition_point(at => at < @from)) is some(at) and at < @until
}
