part of survey

pub spec fn is_loop(setting: Setting) -> Bool {
  setting.plan.matches(setting.program.code)
    and setting.items == setting.program.batch
    and setting.plan.roles.size == setting.registers.size
}

// The loop is at its head, and is about to take that row.
pub spec fn is_before(setting: Setting, state: State, row: Int) -> Bool {
  setting.suits(state)
    and (setting.plan.head is some(head) and state.next == head)
    and state.rows.last() == some(row - 1)
}

// The state, with its innermost loop about to take that row.
pub spec fn before_row(state: State, row: Int) -> State {
  State { ..state, rows: state.rows[..max(state.rows.size - 1, 0)] + [row - 1] }
}

// The loop gets from the state to that row, and has only added the terms to its totals.
pub spec fn arrives(setting: Setting, state: State, row: Int, terms: [Number]) -> Bool {
  opaque

  any steps: Steps {
    steps.count >= 0
      and setting.has_added(
        before_row(state, row),
        setting.program.after(state, steps.count),
        terms,
      )
  }
}

pub spec fn have_room(setting: Setting, state: State, swings: [Swing]) -> Bool {
  every i, total in setting.plan.totals {
    swings.get(i) is some(swing) and swing.has_room_in(state.get(total).amount)
  }
}

pub spec fn sums(swings: [Swing]) -> [Number] {
  swings.map(swing => Number.of(swing.sum, swing.bottom))
}

spec fn are_swings(swings: [Swing], tallies: [Tally], from: Int, to: Int) -> Bool {
  swings.size == tallies.size and every i, swing in swings { swing.is_of(tallies[i], from, to) }
}

spec fn Findings.terms(self, row: Int) -> [Number] { @tallies.map(tally => tally.at(row)) }

spec fn Findings.running_sums(self, from: Int, to: Int) -> [Number] {
  @tallies.map(tally => Number.of(tally.running_sum(from, to), tally.bottom))
}

spec fn Findings.is_for(self, setting: Setting) -> Bool {
  @tallies.size == setting.plan.totals.size and setting.is_source_of(@assumptions)
}

// The tallies have the row's terms, and that's all that the row does.
spec fn Findings.knows(self, setting: Setting, row: Int) -> Bool {
  opaque

  setting.only_adds(row, @terms(row), @assumptions)
}

spec fn Findings.covers(self, setting: Setting, left_over: [Row], height: Int) -> Bool {
  left_over.is_sorted() and (every row in left_over { row < height }) and every row in 0..height {
    @knows(setting, row) or any left in left_over { left == row }
  }
}

spec fn keeps_other_rows(before: [Tally], after: [Tally], rows: [Row]) -> Bool {
  after.size == before.size and every total, tally in after {
    every row: Row { rows.has(row) or tally.at(row) == before[total].at(row) }
  }
}

spec fn has_recorded(tallies: [Tally], additions: [Amounts?], rows: [Row], count: Int) -> Bool {
  every total, tally in tallies {
    every i, row in rows {
      total >= count
        or tally.at(row)
          == if additions.get(total) is some(some(amounts)) {
            amounts.at(i)
          } else {
            arithmetic.zero()
          }
    }
  }
}

proof fn row_is_known(
  setting: Setting,
  findings: Findings,
  row: Int,
  terms: [Number],
  assumptions: [Assumption],
) {
  claim if setting.only_adds(row, terms, assumptions)
      and terms.size == findings.tallies.size
      and (every total, tally in findings.tallies { tally.at(row) == terms[total] })
      and (every assumption in assumptions { findings.assumptions.has(assumption) }) {
    findings.knows(setting, row)
  }
}

proof fn row_is_still_known(setting: Setting, before: Findings, after: Findings, row: Int) {
  claim if before.knows(setting, row)
      and before.tallies.size == after.tallies.size
      and (every total, tally in after.tallies { tally.at(row) == before.tallies[total].at(row) })
      and before.assumptions.is_prefix_of(after.assumptions) {
    after.knows(setting, row)
  }
}

proof fn arrives_in(setting: Setting, state: State, row: Int, terms: [Number], steps: Steps) {
  claim if steps.count >= 0
      and setting.has_added(
        before_row(state, row),
        setting.program.after(state, steps.count),
        terms,
      ) {
    arrives(setting, state, row, terms)
  }
}

// Adding `terms` after `so_far` is the same as adding `together`, and that fits.
spec fn adds_up(
  setting: Setting,
  state: State,
  so_far: [Number],
  terms: [Number],
  together: [Number],
) -> Bool {
  every i, total in setting.plan.totals {
    sum = state.get(total).amount.plus(term(together, i))
    sum.fits() and state.get(total).amount.plus(term(so_far, i)).plus(term(terms, i)) == sum
  }
}

// `next_row` loads the row, and changes nothing else that the plan cares about.
proof fn loads_row(setting: Setting, state: State, row: Int) {
  spec number = setting.first_row + row

  require is_loop(setting), is_before(setting, state, number), row >= 0
  require (number + 1) * setting.plan.inputs.size <= setting.items.size

  spec start = setting.program.step(state)
  claim setting.is_start(start, row)
  claim start
    == State { ..before_row(state, number + 1), next: start.next, registers: start.registers }
  claim every register, role in setting.plan.roles {
    role is :scratch or start.get(register) == state.get(register)
  }

  if setting.plan.head is some(head)
      and setting.program.code.get(head) is some(:next_row(first, width, _)) {
    on = State { ..before_row(state, number + 1), next: head + 1 }
    prove start == on.with_row(first, width, setting.items, number * width)

    prove every register in Int(first)..first + width {
      setting.plan.inputs[register - first] == register
        and setting.plan.roles.get(register) == some(:scratch)
    }
  }
}

proof fn takes_one_more_row(
  setting: Setting,
  state: State,
  steps: Steps,
  row: Int,
  so_far: [Number],
  terms: [Number],
  together: [Number],
  assumptions: [Assumption],
) {
  spec number = setting.first_row + row
  spec now = setting.program.after(state, steps.count)

  require is_loop(setting), setting.suits(state), setting.allows(assumptions, state), row >= 0
  require (number + 1) * setting.plan.inputs.size <= setting.items.size
  require steps.count >= 0, setting.has_added(before_row(state, number), now, so_far)
  require setting.only_adds(row, terms, assumptions),
    adds_up(setting, state, so_far, terms, together)

  claim arrives(setting, state, number + 1, together)

  program = setting.program
  start = program.step(now)
  prove is_before(setting, now, number)
  loads_row(setting, now, row)
  prove start == program.after(state, steps.count + 1) by {
    unfold program.after(state, steps.count + 1)
  }

  prove every limit in setting.plan.limits { start.get(limit) == state.get(limit) }
  prove setting.allows(assumptions, start)
  prove setting.has_room(start, terms)
  prove before_row(now, number + 1).rows == before_row(state, number + 1).rows
  prove every end: State {
    if setting.has_added(start, end, terms) {
      setting.has_added(before_row(state, number + 1), end, together)
    }
  }

  prove every more: Steps {
    if more.count >= 0 and setting.has_added(start, program.after(start, more.count), terms) {
      arrives(setting, state, number + 1, together)
    }
  } by {
    semantics.steps_add_up(program, state, steps.count + 1, more.count)
    arrives_in(setting, state, number + 1, together, Steps { count: steps.count + 1 + more.count })
  }

  unfold setting.only_adds(row, terms, assumptions)
}

proof fn takes_no_rows(setting: Setting, findings: Findings, state: State, from: Int) {
  require is_before(setting, state, setting.first_row + from), findings.is_for(setting)
  claim arrives(setting, state, setting.first_row + from, findings.running_sums(from, from))

  nothing = findings.running_sums(from, from)
  prove every i in 0..findings.tallies.size { term(nothing, i) == arithmetic.zero() }
}

proof fn takes_rows(
  setting: Setting,
  findings: Findings,
  state: State,
  swings: [Swing],
  from: Int,
  to: Int,
  upto: Int,
) {
  require is_loop(setting), findings.is_for(setting), 0 <= from <= upto <= to
  require (setting.first_row + to) * setting.plan.inputs.size <= setting.items.size
  require every row in from..to { findings.knows(setting, row) }
  require is_before(setting, state, setting.first_row + from)
  require setting.allows(findings.assumptions, state), have_room(setting, state, swings)
  require are_swings(swings, findings.tallies, from, to)
  decreases upto - from
  claim arrives(setting, state, setting.first_row + upto, findings.running_sums(from, upto))

  if upto == from {
    takes_no_rows(setting, findings, state, from)
  } else {
    row = upto - 1
    (so_far, together) = (findings.running_sums(from, row), findings.running_sums(from, upto))
    takes_rows(setting, findings, state, swings, from, to, row)
    prove every i in 0..findings.tallies.size {
      total = state.get(setting.plan.totals[i]).amount
      total.plus(term(together, i)).fits()
        and total.plus(term(so_far, i)).plus(term(findings.terms(row), i))
          == total.plus(term(together, i))
    } by {
      tally = findings.tallies[i]
      prove swings[i].low <= tally.running_sum(from, upto) <= swings[i].high
      arithmetic.terms_add_up(
        state.get(setting.plan.totals[i]).amount,
        tally.running_sum(from, row),
        tally.term(row),
        tally.bottom,
      )
    }

    prove every steps: Steps {
      now = setting.program.after(state, steps.count)
      if steps.count >= 0
          and setting.has_added(before_row(state, setting.first_row + row), now, so_far) {
        arrives(setting, state, setting.first_row + upto, together)
      }
    } by {
      takes_one_more_row(
        setting,
        state,
        steps,
        row,
        so_far,
        findings.terms(row),
        together,
        findings.assumptions,
      )
    }
  }
}

proof fn is_skippable(setting: Setting, findings: Findings, from: Int, to: Int, stretch: Stretch) {
  require is_loop(setting), findings.is_for(setting), 0 <= from <= to
  require (setting.first_row + to) * setting.plan.inputs.size <= setting.items.size
  require every row in from..to { findings.knows(setting, row) }
  require stretch.start == setting.first_row + from, stretch.end == setting.first_row + to
  require are_swings(stretch.swings, findings.tallies, from, to)

  spec whole = Setting { ..setting, first_row: 0 }
  claim stretch.can_be_skipped(whole, findings.assumptions)

  prove every state: State {
    if is_before(whole, state, stretch.start)
        and whole.allows(findings.assumptions, state)
        and have_room(whole, state, stretch.swings) {
      arrives(whole, state, stretch.end, sums(stretch.swings))
    }
  } by {
    takes_rows(setting, findings, state, stretch.swings, from, to, to)
  }
}
