// Register 0 is a constant, 1 is the input, and 2 is live from `from` up to `until`.
fn is_accepted(code: [Op], from: Address, until: Address) -> Bool {
  table = Table {
    spans: [
      Span { register: 0, from: 0, until: 0 },
      Span { register: 1, from: 0, until: Address(code.size) },
      Span { register: 2, from, until },
    ],
    is_constant: [true, false, false],
  }

  callees = Map<Text, Procedure>()
  Check { table, callees, start: 0, code, first_span: 0, first_register: 0 }.passes([1])
}

test is_accepted {
  [:add(2, 0, 1), :leave(2)], 1, 2                            => true
  [:jump_unless(0, :less, 1, 2), :move(2, 1), :leave(1)], 2, 2 => true
  [:next_row(2, 1, 3), :set(1, 2), :jump(0), :leave(1)], 1, 2 => true
  [:add(2, 2, 1), :leave(2)], 1, 2                            => false
  [:add(2, 2, 1), :leave(2)], 0, 2                            => false
  [:move(1, 0), :leave(2)], 1, 2                              => false
  [:jump_unless(0, :less, 1, 2), :move(2, 1), :leave(2)], 2, 3 => false
  [:next_row(2, 1, 3), :set(1, 2), :jump(0), :leave(2)], 1, 4 => false
  [:move(2, 1), :set(1, 2), :move(1, 0), :jump(1)], 1, 2      => false
  [:move(2, 1), :set(1, 2), :move(1, 0), :jump(1)], 1, 4      => true
  [:move(2, 1), :combine(1, 0, 2, :up), :leave(1)], 1, 2      => true
  [:move(1, 0), :combine(1, 0, 2, :up), :leave(1)], 0, 0      => false
  [:move(2, 1), :combine(1, 0, 3, :up), :leave(1)], 1, 2      => false
  [:set(0, 1), :leave(0)], 0, 0                               => false
  [:move(2, 1)], 1, 1                                         => false
}
