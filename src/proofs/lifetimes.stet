part of lifetimes

spec fn Check.is_begun(self, span: Span, inputs: [Register]) -> Bool {
  if span.from < @start or span.until > @start + @code.size { return false }
  if span.from >= span.until { return true }
  if span.from == @start { return inputs.has(span.register) }
  onward(@code[span.from - 1 - @start]) is some(writes) and writes.has(span.register)
}

spec fn Check.keeps_spans(self, at: Int, to: Int) -> Bool {
  to < @start + @code.size and every i, span in @table.spans {
    if span.has(to) and (to < @start or i >= @first_span) { @table.is_live(span.register, at) }
  }
}

spec fn Check.is_checked(self, op: Op, at: Int) -> Bool {
  opaque

  (if reads(op) is some((a, b)) { @table.is_live(a, at) and @table.is_live(b, at) })
    and (if onward(op) is some(writes) {
      at + 1 < @start + @code.size and @table.can_write(writes)
    })
    and (if away(op) is some(to) { @keeps_spans(at, to) })
}

spec fn Check.has_passed(self, inputs: [Register]) -> Bool {
  @code.size > 0
    and @start + @code.size <= Address.max_value()
    and are_distinct(inputs)
    and (every input in inputs { @table.is_constant.get(input) == false })
    and (every i, span in @table.spans { i < @first_span or @is_begun(span, inputs) })
    and every i, op in @code { @is_checked(op, @start + i) }
}

spec fn Check.follows(self, before: Table, earlier: [Op]) -> Bool {
  before.is_sound(earlier)
    and @start == earlier.size
    and @first_span == before.spans.size
    and before.spans.is_prefix_of(@table.spans)
    and before.is_constant.is_prefix_of(@table.is_constant)
    and every span in @table.spans[@first_span..] { @start <= span.from and span.until <= @end() }
}

// At an earlier address, nothing more is live but the new constants.
proof fn keeps_lives(before: Table, check: Check, earlier: [Op]) {
  require check.follows(before, earlier)
  claim every register: Register {
    every at in 0..earlier.size {
      check.table.is_live(register, at)
        == (before.is_live(register, at) or check.table.is_fixed(register))
    }
  }
}

proof fn earlier_code_stays_sound(before: Table, check: Check, earlier: [Op]) {
  require check.follows(before, earlier)
  claim every at in 0..earlier.size { check.table.is_sound_at(earlier + check.code, at) }
  claim every other: Procedure {
    if before.can_start(other, earlier.size) { check.table.can_start(other, check.end()) }
  }

  keeps_lives(before, check, earlier)
}

proof fn new_code_is_sound(before: Table, check: Check, earlier: [Op], inputs: [Register]) {
  require check.follows(before, earlier), check.has_passed(inputs)
  claim every at in earlier.size..check.end() { check.table.is_sound_at(earlier + check.code, at) }
}
