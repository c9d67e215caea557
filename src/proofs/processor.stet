part of processor

spec fn rows_of(loops: [Loop]) -> [Int] { loops.map(current => current.row) }

spec fn state_of(
  next: Int,
  registers: [Value],
  calls: [Call],
  loops: [Loop],
  passes: Int,
) -> State {
  State { next, registers: exactly(registers), calls, rows: rows_of(loops), passes }
}

spec fn is_intact(world: World, registers: [Value], calls: [Call], loops: [Loop]) -> Bool {
  world.has_constants(exactly(registers))
    and (every call in calls { not world.table.is_fixed(call.result) })
    and every current in loops {
      if current.sweep is some(found) { found.is_valid(world) }
    }
}

proof fn takes_step(world: World, start: State, now: State, op: bytecode.Op) {
  require world.is_sound(), world.reaches(start, now), now.status is :running
  require world.program.code.get(now.next) == some(op)

  spec program = world.program
  spec next = program.step(now)
  claim world.reaches(start, next) and program.ends(start, next.status, next.rows)
  claim if lifetimes.onward(op) is some(writes) { world.table.can_write(writes) }

  semantics.reaches_next(program, start, now, world.table)
}

spec fn has_arguments(
  before: [Exact],
  after: [Exact],
  inputs: [Register],
  items: [Exact],
  first: Int,
) -> Bool {
  after.size == before.size
    and (every i, input in inputs { after.get(input) == some(item(items, first + i)) })
    and every register, found in after {
      found == before[register] or any input in inputs { input == register }
    }
}

// Whatever earlier runs left in the registers, this run is like one on a new machine.
proof fn starts_afresh(
  world: World,
  procedure: Procedure,
  items: [Exact],
  first: Int,
  before: [Exact],
  after: [Exact],
) {
  require world.is_sound(), world.table.can_start(procedure, world.program.code.size)
  require world.has_constants(before), has_arguments(before, after, procedure.inputs, items, first)

  spec start = world.start(procedure, items, first)
  spec now = State { next: procedure.entry, registers: after }
  claim world.has_constants(after) and world.reaches(start, now)
}

proof fn group_gives_row(
  world: World,
  setting: group_runner.Setting,
  procedure: Procedure,
  row: Int,
  unit: Unit,
  answer: arithmetic.Number,
) {
  require world.is_sound(), world.table.can_start(procedure, world.program.code.size)
  require setting.program == world.program, setting.first_row == 0
  require setting.plan.is_for_procedure(procedure, world.table)
  require setting.plan.max_passes == world.program.max_passes,
    world.has_constants(setting.registers)
  claim if setting.answers(row, unit, answer) {
    world.gives_row(procedure, setting.items, row, unit, :answer(answer))
  }
}
