part of lifetimes

spec fn Check.is_begun(self, span: Span, inputs: [Register]) -> Bool {
  if span.from < @start or span.until > @start + @code.size { return false }
  if span.from >= span.until { return true }
  if span.from == @start { return inputs.has(span.register) }
  onward(@code[span.from - 1 - @start]) is some(writes) and writes.has(span.register)
}

spec fn Check.is_in_edges(self, span: Span, edges: [Edge]) -> Bool {
  (if edges.get(span.from - @start) is some(edge) { edge.last_until >= span.until })
    and (if edges.get(span.until - @start) is some(edge) { edge.first_from <= span.from })
}

spec fn Check.has_edges(self, edges: [Edge]) -> Bool {
  edges.size == @code.size
    and every i, span in @table.spans { i < @first_span or @is_in_edges(span, edges) }
}

spec fn Check.passes_inputs(self, at: Int, entry: Int) -> Bool {
  any _, callee in @callees {
    callee.entry == entry and every input in callee.inputs { @table.is_live(input, at) }
  }
}

spec fn Check.keeps_spans(self, at: Int, to: Int) -> Bool {
  to < @start + @code.size and every i, span in @table.spans {
    if span.has(to) and i >= @first_span { span.has(at) }
  }
}

spec fn Check.is_checked(self, op: Op, at: Int) -> Bool {
  opaque

  @table.can_read(op, at)
    and (if onward(op) is some(writes) {
      at + 1 < @start + @code.size and @table.can_write(writes)
    })
    and (if away(op) is some(to) {
      if to < @start { @passes_inputs(at, to) } else { @keeps_spans(at, to) }
    })
}

spec fn Check.has_passed(self, inputs: [Register]) -> Bool {
  @code.size > 0
    and @start + @code.size <= Address.max_value()
    and are_distinct(inputs)
    and (every input in inputs { @table.is_constant.get(input) == false })
    and (every i, span in @table.spans { i < @first_span or @is_begun(span, inputs) })
    and every i, op in @code { @is_checked(op, @start + i) }
}
