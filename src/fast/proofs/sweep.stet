part of sweep

pub spec fn is_in(world: World, code: [Instruction], rows: Rows) -> Bool {
  world.is_sound() and world.program.code == ops_of(code) and world.program.batch == rows.items()
}

// The state, with those registers, and with its innermost loop about to take that row.
pub spec fn moved_to(state: State, row: Int, registers: [Exact]) -> State {
  State { ..before_row(state, row), registers }
}

spec fn Sweep.setting(self, world: World) -> Setting {
  Setting {
    program: world.program,
    plan: @plan,
    registers: @surveyed,
    items: world.program.batch,
    first_row: 0,
  }
}

spec fn are_values_of(values: [Value], wanted: [Register], registers: [Exact]) -> Bool {
  values.size == wanted.size
    and every i, register in wanted { values[i].exact() == item(registers, register) }
}

pub spec fn Sweep.is_valid(self, world: World) -> Bool {
  @plan.matches(world.program.code)
    and @plan.is_for_loop(@calls, world.table)
    and @bottoms.size == @plan.totals.size
    and (every found in @surveys { found.is_valid(@setting(world)) })
    and (@surveys.size == 0
      or (world.has_constants(@surveyed)
        and are_values_of(@totals, @plan.totals, @surveyed)
        and are_values_of(@variables, @plan.variables, @surveyed)))
}

// The state is at the head of this sweep's loop.
spec fn Sweep.is_at(self, state: State) -> Bool {
  state.status is :running and state.next + 1 == @plan.entry and state.calls == @calls
}

pub spec fn Sweep.is_due_in(self, state: State) -> Bool {
  @is_at(state) and state.rows.last() == some(@due - 1)
}

proof fn stays_put(world: World, state: State, row: Int) {
  require state.rows.last() == some(row - 1)
  claim world.program.reaches(state, moved_to(state, row, state.registers), world.table)
}

spec fn is_sum(sum: Number, total: Exact, swing: Swing?) -> Bool {
  swing is some(added)
    and added.has_room_in(total.amount)
    and sum == total.amount.plus(Number.of(added.sum, added.bottom))
}

// Each total has been given its swing, and no other register has changed.
spec fn has_added(plan: Plan, swings: [Swing], before: [Exact], after: [Exact]) -> Bool {
  after.size == before.size and every register, now in after {
    if plan.roles.get(register) is some(:total(i)) {
      now.unit == before[register].unit and is_sum(now.amount, before[register], swings.get(i))
    } else {
      now == before[register]
    }
  }
}

proof fn skips(
  world: World,
  setting: Setting,
  stretch: Stretch,
  assumptions: [Assumption],
  before: State,
  after: State,
) {
  require setting.program == world.program, setting.plan.is_for_loop(before.calls, world.table)
  require setting.plan.roles.size == before.registers.size
  require stretch.can_be_skipped(setting, assumptions)
  require survey.is_before(setting, before, stretch.start), setting.allows(assumptions, before)
  require has_added(setting.plan, stretch.swings, before.registers, after.registers)
  require after == moved_to(before, stretch.end, after.registers)
  claim world.program.reaches(before, after, world.table)

  sums = survey.sums(stretch.swings)
  prove survey.arrives(setting, before, stretch.end, sums)

  // The two differ only in scratch registers.
  prove every end: State {
    if setting.has_added(before_row(before, stretch.end), end, sums) {
      end.is_like(after, world.table)
    }
  }
}
