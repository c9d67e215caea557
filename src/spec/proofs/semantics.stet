part of semantics

proof fn stays_ended(program: Program, start: State, m: Int, n: Int) {
  decreases max(n, 0)
  claim if m <= n and program.after(start, m).status is not :running {
    program.after(start, n) == program.after(start, m)
  }

  if m < n and n > 0 { stays_ended(program, start, m, n - 1) }
}

pub proof fn steps_add_up(program: Program, start: State, m: Int, n: Int) {
  require m >= 0, n >= 0
  decreases n
  claim program.after(program.after(start, m), n) == program.after(start, m + n)

  if n > 0 { steps_add_up(program, start, m, n - 1) }
}

// This is why what's left in the other registers can't matter.
proof fn step_keeps_likeness(program: Program, a: State, b: State, table: Table) {
  require table.is_sound(program.code), a.is_like(b, table)
  claim program.step(a).is_like(program.step(b), table)

  unfold program.step(a)
  if a.status is :running and program.code.get(a.next) is some(op) {
    prove table.is_sound_at(program.code, a.next)
    [x, y] = bytecode.access(op).reads
    prove x.count == 0 or a.get(x.first) == b.get(x.first)
    prove y.count == 0 or a.get(y.first) == b.get(y.first)
    if op is :combine(_, step, count, _) {
      prove every i in 0..count {
        a.get(Register(step + 1 + i)) == b.get(Register(step + 1 + i))
      }
    }
  }
}

proof fn steps_keep_likeness(program: Program, a: State, b: State, table: Table, n: Int) {
  require table.is_sound(program.code), a.is_like(b, table)
  decreases max(n, 0)
  claim program.after(a, n).is_like(program.after(b, n), table)

  if n > 0 {
    steps_keep_likeness(program, a, b, table, n - 1)
    step_keeps_likeness(program, program.after(a, n - 1), program.after(b, n - 1), table)
  }
}

pub proof fn reaches_its_like(program: Program, start: State, end: State, table: Table) {
  require start.is_like(end, table)
  claim program.reaches(start, end, table)
}

pub proof fn reaches_in_turn(program: Program, a: State, b: State, c: State, table: Table) {
  require table.is_sound(program.code), program.reaches(a, b, table), program.reaches(b, c, table)
  claim program.reaches(a, c, table)

  prove every m: Steps {
    every n: Steps {
      if m.count >= 0
          and program.after(a, m.count).is_like(b, table)
          and n.count >= 0
          and program.after(b, n.count).is_like(c, table) {
        program.reaches(a, c, table)
      }
    }
  } by {
    steps_keep_likeness(program, program.after(a, m.count), b, table, n.count)
    steps_add_up(program, a, m.count, n.count)
  }
}

pub proof fn reaches_next(program: Program, start: State, now: State, table: Table) {
  require table.is_sound(program.code), program.reaches(start, now, table)
  claim program.reaches(start, program.step(now), table)

  prove program.after(now, 1) == program.step(now)

  reaches_in_turn(program, start, now, program.step(now), table)
}

// The run ends with that status, while its loops are at those rows.
pub spec fn Program.ends(self, start: State, status: Status, rows: [Int]) -> Bool {
  opaque

  any steps: Steps {
    @after(start, steps.count).status == status and @after(start, steps.count).rows == rows
  }
}

pub proof fn ending_is_given(
  program: Program,
  start: State,
  status: Status,
  rows: [Int],
  unit: Unit,
) {
  require program.ends(start, status, rows)
  claim if State { next: 0, registers: [], rows, status }.outcome(unit) is some(outcome) {
    program.gives(start, unit, outcome)
  }
}

pub proof fn gives_in(program: Program, start: State, unit: Unit, outcome: Outcome, steps: Steps) {
  require program.after(start, steps.count).outcome(unit) == some(outcome)
  claim program.gives(start, unit, outcome)
}
