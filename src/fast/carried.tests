import ../conversion { Memo }

// Registers 0 and 1 are variables from outside the loop, and 10 is the row.
fn found(ops: [Op]) -> Text {
  carried = of(ops.map(op => Instruction { op, memo: Memo() }), 10) else return "neither"
  "totals {carried.totals.keys()}, limits {carried.limits.keys()}"
}

test found {
  [:add(11, 0, 10), :set(0, 11), :subtract(12, 1, 10), :set(1, 12)] => "totals [0, 1], limits []"
  [:add(11, 10, 0), :set(0, 11)]                                    => "totals [0], limits []"
  [:jump_unless(10, :greater, 0, 9), :set(0, 10), :set(1, 10)]      => "totals [], limits [0, 1]"
  [:multiply(11, 0, 10), :set(10, 11)]                              => "totals [], limits []"
  [:subtract(11, 10, 0), :set(0, 11)]                               => "neither"
  [:add(11, 0, 0), :set(0, 11)]                                     => "neither"
  [:add(11, 0, 10), :set(0, 11), :set(1, 11)]                       => "neither"
  [:add(11, 0, 10), :set(0, 11), :jump_unless(0, :less, 10, 9)]     => "neither"
  [:set(0, 1), :set(1, 10)]                                         => "neither"
}
