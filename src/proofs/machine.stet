part of machine

spec fn is_right(
  world: World,
  procedure: Procedure,
  rows: Rows,
  unit: Unit,
  results: [Fraction],
  row: Int,
) -> Bool {
  results.get(row) is some(found)
    and world.gives_row(procedure, rows.items(), row, unit, :answer(found.number()))
}

// Two machines that have the same definitions can't differ on a run.
internal proof fn Machine.agrees_with(
  self,
  other: Machine,
  name: Str,
  arguments: [Exact],
  batch: [Exact],
  unit: Unit,
) {
  require @has_definitions_of(other)
  claim every a: Outcome {
    every b: Outcome {
      if @gives(name, arguments, 0, batch, unit, a)
          and other.gives(name, arguments, 0, batch, unit, b) {
        a == b
      }
    }
  } by {
    if @procedures.get(name) is some(procedure) {
      world = @processor.world(batch)
      semantics.has_one_outcome(world.program, world.start(procedure, arguments, 0), unit, a, b)
    }
  }
}

// A row of a batch means what its quantities do as arguments.
internal proof fn Machine.takes_row_alone(
  self,
  name: Str,
  rows: [Exact],
  row: Int,
  arguments: [Exact],
  unit: Unit,
  outcome: Outcome,
) {
  require @takes(name, arguments.size)
  require every i, argument in arguments { rows.get(row * arguments.size + i) == some(argument) }
  claim @gives(name, rows, row, [], unit, outcome) == @gives(name, arguments, 0, [], unit, outcome)

  if @procedures.get(name) is some(procedure) {
    world = @processor.world([])
    prove world.start(procedure, rows, row * arguments.size).registers
      == world.start(procedure, arguments, 0).registers
  }
}
