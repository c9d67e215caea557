// Defines random procedures by every call that a Builder has, and compares their runs with a walk
// over those calls, which knows nothing of registers or jumps. The arithmetic is value.stet's.
// The last part checks operands that are carried from one definition to another.
import random { Rng }
import ../tests/helpers { q }
import ../units
import ./conversion { Memo }
import ./fast/chunk { Sizes }
import ./fraction { Fraction }
import ./machine { Machine }
import ./ratio { Ratio }

type Operation = add | subtract | multiply | divide

// Each number that stands for an operand counts those in scope, from the first that was made.
data Condition { left: Int, comparison: Comparison, right: Int }

type Step =
  // Holds which of the procedure's arguments it is.
  | input(Int)
  | constant(Quantity)
  | calculate(Operation, Int, Int)
  | absolute(Int)
  | convert(Int, Unit)
  | round(Int, Quantity, Direction)
  | square_root(Int, Quantity, Direction)
  | combine(List<Int>, Quantity, Direction)
  | variable(Int)
  | set(Int, Int)
  // Holds the callee's place in the list of recipes, which is also its name.
  | call(Int, List<Int>)
  | when(Condition, List<Step>)
  | when_else(Condition, List<Step>, List<Step>)
  | repeat_while(Condition, List<Step>)
  | for_each_row(Width, List<Step>)

data Recipe { steps: List<Step>, input_count: Int, result: Int }

// Defining.

fn build(edit f: Builder, steps: [Step], outer: [Operand]) -> List<Operand> {
  var scope = copy outer
  for step in steps {
    match step {
      :input(_) => scope.push(f.input())
      :constant(quantity) => scope.push(f.constant(quantity))
      :calculate(:add, a, b) => scope.push(f.add(scope[a], scope[b]))
      :calculate(:subtract, a, b) => scope.push(f.subtract(scope[a], scope[b]))
      :calculate(:multiply, a, b) => scope.push(f.multiply(scope[a], scope[b]))
      :calculate(:divide, a, b) => scope.push(f.divide(scope[a], scope[b]))
      :absolute(a) => scope.push(f.absolute(scope[a]))
      :convert(a, unit) => scope.push(f.convert(scope[a], unit))
      :round(a, size, direction) => scope.push(f.round(scope[a], size, direction))
      :square_root(a, size, direction) => scope.push(f.square_root(scope[a], size, direction))
      :combine(terms, size, direction) =>
        scope.push(f.combine(terms.map(a => scope[a]), size, direction))
      :variable(a) => scope.push(f.variable(scope[a]))
      :set(variable, a) => f.set(scope[variable], scope[a])
      :call(callee, arguments) => scope.push(f.call("{callee}", arguments.map(a => scope[a])))
      :when(c, body) => f.when(scope[c.left], c.comparison, scope[c.right], (edit then) => {
        _ = build(edit then, body, scope)
      })
      :when_else(c, body, otherwise) => f.when_else(
        scope[c.left],
        c.comparison,
        scope[c.right],
        (edit then) => { _ = build(edit then, body, scope) },
        (edit other) => { _ = build(edit other, otherwise, scope) },
      )
      :repeat_while(c, body) => f.repeat_while(
        scope[c.left],
        c.comparison,
        scope[c.right],
        (edit pass) => { _ = build(edit pass, body, scope) },
      )
      :for_each_row(width, body) =>
        f.for_each_row(width, (edit pass, row) => { _ = build(edit pass, body, scope + row) })
    }
  }

  scope
}

// Walking.

const max_passes = 6

// After a failure, `procedure` and `row` say where it was.
data Walk {
  recipes: [Recipe],
  batch: [Quantity],
  procedure: Int,
  row: Size? = none,
  passes: Int = 0,
}

fn Walk.call(edit self, callee: Int, arguments: [Value]) -> Value {
  caller = replace(edit @procedure, callee)
  var scope = List<Value>()
  recipes = @recipes
  for step in recipes[callee].steps { @take_step(step, arguments, edit scope) }
  @procedure = caller
  scope[recipes[callee].result]
}

fn Walk.block(edit self, steps: [Step], arguments: [Value], edit scope: List<Value>) {
  size = scope.size
  for step in steps { @take_step(step, arguments, edit scope) }
  scope.truncate(size)
}

fn Walk.take_step(edit self, step: Step, arguments: [Value], edit scope: List<Value>) {
  var memo = Memo()
  match step {
    :input(i) => scope.push(arguments[i])
    :constant(quantity) => scope.push(Value.of(quantity))
    :calculate(:add, a, b) => scope.push(value.add(scope[a], scope[b], edit memo))
    :calculate(:subtract, a, b) => scope.push(value.subtract(scope[a], scope[b], edit memo))
    :calculate(:multiply, a, b) => scope.push(value.multiply(scope[a], scope[b], edit memo))
    :calculate(:divide, a, b) => scope.push(value.divide(scope[a], scope[b], edit memo))
    :absolute(a) => scope.push(value.absolute(scope[a]))
    :convert(a, unit) => scope.push(value.convert(scope[a], unit, edit memo))
    :round(a, size, direction) => scope.push(rounding.round(scope[a], Value.of(size), direction))
    :square_root(a, size, direction) =>
      scope.push(rounding.square_root(scope[a], Value.of(size), direction))
    :combine(terms, size, direction) =>
      scope.push(rounding.combine(terms.map(a => scope[a]), Value.of(size), direction))
    :variable(a) => scope.push(scope[a])
    :set(variable, a) => scope[variable] = scope[a]
    :call(callee, passed) => scope.push(@call(callee, passed.map(a => scope[a])))
    :when(c, body) => if c.holds(scope) { @block(body, arguments, edit scope) }
    :when_else(c, body, otherwise) =>
      @block(if c.holds(scope) { body } else { otherwise }, arguments, edit scope)
    :repeat_while(c, body) => while c.holds(scope) {
      @block(body, arguments, edit scope)
      @passes += 1
      if @passes > max_passes { fail Problem.too_many_passes }
    }
    :for_each_row(width, body) => {
      (batch, outer_row) = (@batch, @row)
      if batch.size % width != 0 { fail Problem.ragged_batch(width) }
      for row in 0..batch.size / width {
        @row = row
        scope.append(batch[row * width..][..width].map(Value.of))
        @block(body, arguments, edit scope)
        scope.truncate(scope.size - width)
      }

      @row = outer_row
    }
  }
}

fn Condition.holds(self, scope: [Value]) -> Bool {
  var memo = Memo()
  bytecode.holds(@comparison, value.compare(scope[@left], scope[@right], edit memo))
}

type Outcome = answer(Fraction) | fault(Fault)

fn walked(recipes: [Recipe], procedure: Int, arguments: [Quantity], batch: [Quantity]) -> Outcome {
  var walk = Walk { recipes, batch, procedure }, memo = Memo()
  result = value.convert(
    walk.call(procedure, arguments.map(Value.of)),
    units.number,
    edit memo,
  ) catch problem {
    return :fault(Fault { problem, procedure: "{walk.procedure}", row: walk.row })
  }

  :answer(fraction.reduce(result.amount))
}

// Random recipes. Nearly all their quantities are plain numbers, so that most steps make sense.

fn any_quantity(edit rng: Rng) -> Quantity {
  unit = if rng.below(300) == 0 { units.inch } else { [units.number, units.percent][rng.below(2)] }
  bits = if rng.below(60) == 0 { rng.below(63) } else { 3 }
  Quantity.of_ratio(Ratio { top: rng.below(1 << bits) - 2, bottom: 1 + rng.below(2) }, unit)
}

// Six quantities make whole rows of each width. A third of the batches have a length among them.
fn any_batch(edit rng: Rng) -> List<Quantity> {
  (size, stray) = (if rng.below(4) == 0 { rng.below(6) } else { 6 }, rng.below(18))
  List.filled_by(size, i => {
    if i == stray { Quantity(fraction.one, units.inch) } else { any_quantity(edit rng) }
  })
}

data Author { rng: Rng, earlier: [Recipe], input_count: Int = 0 }

// The later operands are the likelier, so that what a step works out tends to be used.
fn Author.operand(edit self, is_variable: [Bool]) -> Int {
  max(@rng.below(is_variable.size), @rng.below(is_variable.size))
}

// There's a flag for each operand in scope, and the second is always a variable.
fn Author.add_steps(edit self, edit is_variable: List<Bool>, depth: Int) -> List<Step> {
  var steps = List<Step>()
  for _ in 0..@rng.below(4) + depth {
    (a, b) = (@operand(is_variable), @operand(is_variable))
    variable = is_variable[..max(a, 1) + 1].find_last_where(flag => flag) else 1
    condition = Condition { left: a, comparison: Comparison.all[@rng.below(6)], right: b }
    added: List<Step> = match @rng.below(if depth == 0 { 14 } else { 20 }) {
      0 => [:input(replace(edit @input_count, @input_count + 1))]
      1 => [:constant(any_quantity(edit @rng))]
      2 | 3 => [:calculate(Operation.all[@rng.below(4)], a, b)]
      4 => [if a < b { :absolute(a) } else { :convert(a, units.percent) }]
      5 => [:variable(a)]
      6 | 7 => [:set(variable, b)]
      8 | 9 => [:calculate(:add, variable, b), :set(variable, is_variable.size)]
      10..=12 => @calls(is_variable)
      13 => [@rounding_step(a, is_variable)]
      14 => [:when(condition, @block(is_variable, depth))]
      15 => [:when_else(condition, @block(is_variable, depth), @block(is_variable, depth))]
      16 => [:repeat_while(Condition { ..condition, left: variable }, @block(is_variable, depth))]
      else => {
        width = Width(1 + @rng.below(3))
        [:for_each_row(width, @block(is_variable + List.filled(width, false), depth))]
      }
    }

    for step in added {
      if step is :set(_, _) | :when(_, _) | :when_else(_, _, _) { continue }
      if step is :repeat_while(_, _) | :for_each_row(_, _) { continue }
      is_variable.push(step is :variable(_))
    }

    steps.append(added)
  }

  steps
}

fn Author.rounding_step(edit self, a: Int, is_variable: [Bool]) -> Step {
  unit = [units.number, units.percent][@rng.below(2)]
  size = Quantity(Fraction(1 + @rng.below(3), 1 + @rng.below(2)), unit)
  direction = Direction.all[@rng.below(3)]
  match @rng.below(3) {
    0 => :round(a, size, direction)
    1 => :square_root(a, size, direction)
    else =>
      :combine([a] + List.filled_by(@rng.below(3), _ => @operand(is_variable)), size, direction)
  }
}

fn Author.block(edit self, outer: [Bool], depth: Int) -> List<Step> {
  var is_variable = copy outer
  @add_steps(edit is_variable, depth - 1)
}

fn Author.calls(edit self, is_variable: [Bool]) -> List<Step> {
  if @earlier.is_empty() { return [] }
  callee = @rng.below(@earlier.size)
  [:call(callee, List.filled_by(@earlier[callee].input_count, _ => @operand(is_variable)))]
}

fn any_recipe(edit rng: Rng, earlier: [Recipe], depth: Int) -> Recipe {
  var author = Author { rng: random.new(rng.below(1 << 40)), earlier, input_count: rng.below(2) }
  first: Step = if author.input_count == 1 { :input(0) } else { :constant(any_quantity(edit rng)) }
  var is_variable: List<Bool> = [false, true]
  steps = [first, :variable(0)] + author.add_steps(edit is_variable, depth)
  result = if rng.below(2) == 0 { 1 } else { author.operand(is_variable) }
  Recipe { steps, input_count: author.input_count, result }
}

// The comparison. Each definition is followed by runs of all the procedures so far.

fn compare_with_walks(seed: Int) -> List<Outcome> {
  var rng = random.new(seed), recipes = List<Recipe>(), outcomes = List<Outcome>()
  tiny = Sizes {
    warm_up: 1,
    least_batch: 1,
    most_registers_per_row: 1 << 40,
    least_chunk: 3,
    least_group: 1,
    least_stretch: 1,
    least_row_cost: 1 << 20,
  }

  var machine = Machine.with_sizes(max_passes, if seed % 2 == 0 { tiny } else { Sizes {} })
  for depth in [1, 1, 2] {
    recipe = any_recipe(edit rng, recipes, depth)
    machine.define("{recipes.size}", (edit f) => build(edit f, recipe.steps, [])[recipe.result])
    recipes.push(recipe)
    for procedure in 0..recipes.size {
      arguments = List.filled_by(recipes[procedure].input_count, _ => any_quantity(edit rng))
      batch = any_batch(edit rng)
      found = Outcome.answer(
        machine.run("{procedure}", arguments, units.number, batch)
      ) catch fault {
        :fault(fault)
      }

      expect found == walked(recipes, procedure, arguments, batch)
      outcomes.push(found)
    }
  }

  outcomes
}

test "a procedure does what the calls that defined it say" (seed: u32) {
  _ = compare_with_walks(seed)
}

test "most random procedures have an answer, and faults come up in loops and in callees" {
  var answers = 0, faults = List<Fault>(), in_callees = 0
  for seed in 0..300 {
    outcomes = compare_with_walks(seed)
    answers += outcomes.count(outcome => outcome is :answer(_))
    for outcome in outcomes {
      if outcome is :fault(fault) { faults.push(fault) }
    }

    if outcomes.last() is some(:fault(fault)) and fault.procedure != "2" { in_callees += 1 }
  }

  expect answers > faults.size and in_callees > 20
  expect faults.count(fault => (fault.row else 0) > 0) > 20
  expect faults.any(fault => fault.problem == :too_many_passes)
  expect faults.any(fault => fault.problem is :ragged_batch(_))
}

// Runs with no batch.

fn needs_batch(steps: [Step], recipes: [Recipe]) -> Bool {
  steps.any(step => match step {
    :for_each_row(_, _) => true
    :call(callee, _) => needs_batch(recipes[callee].steps, recipes)
    :when(_, body) | :repeat_while(_, body) => needs_batch(body, recipes)
    :when_else(_, body, otherwise) => needs_batch(body + otherwise, recipes)
    else => false
  })
}

test "with no batch, a procedure is refused if it needs one, and else is as with any" (seed: u32) {
  var rng = random.new(seed), recipes = List<Recipe>(), machine = Machine(max_passes)
  for depth in [1, 0, 1, 0, 2] {
    (name, recipe) = ("{recipes.size}", any_recipe(edit rng, recipes, depth))
    machine.define(name, (edit f) => build(edit f, recipe.steps, [])[recipe.result])
    recipes.push(recipe)
    arguments = List.filled_by(recipe.input_count, _ => any_quantity(edit rng))
    found = Outcome.answer(machine.run(name, arguments, units.number)) catch fault { :fault(fault) }
    if needs_batch(recipe.steps, recipes) {
      refusal = Fault { problem: :missing_batch, procedure: name }
      expect found == :fault(refusal)
      expect machine.run_rows(name, arguments, units.number) fails fault and fault == refusal
    } else {
      expect found == walked(recipes, recipes.size - 1, arguments, any_batch(edit rng))
    }
  }
}

// Operands that get out of their definitions.

test "an operand of another procedure is refused, and nothing is defined" {
  var machine = Machine(), leaked = List<Operand>()
  machine.define("first", (edit f) => {
    leaked.push(f.input())
    leaked[0]
  })

  expect machine.define("second", (edit f) => f.add(f.input(), leaked[0])) fails Fault {
    problem: :out_of_scope,
    ..,
  }

  expect machine.run("second", [q("1", units.inch)], units.inch) fails Fault {
    problem: :not_defined,
    ..,
  }
}

// It once named the sum's own register, so each run added to what the last one had left.
test "an operand from another machine can't stand for the result that it's used in" {
  var machine = Machine(), other = Machine(), leaked = List<Operand>()
  other.define("twice", (edit f) => {
    x = f.input()
    leaked.push(f.add(x, x))
    leaked[0]
  })

  expect machine.define("sum", (edit f) => f.add(f.input(), leaked[0])) fails Fault {
    problem: :out_of_scope,
    ..,
  }
}

test "an operand from another machine doesn't stand for one of this procedure's" {
  var machine = Machine(), other = Machine(), leaked = List<Operand>()
  other.define("offset", (edit f) => {
    leaked.push(f.constant(q("5", units.millimeter)))
    f.add(f.input(), leaked[0])
  })

  expect machine.define("offset", (edit f) => f.add(f.input(), leaked[0])) fails Fault {
    problem: :out_of_scope,
    ..,
  }
}

test "an operand from a failed definition doesn't stand for one of the next attempt's" {
  var machine = Machine(), leaked = List<Operand>()
  expect machine.define("offset", (edit f) => {
    leaked.push(f.constant(q("5", units.millimeter)))
    f.call("misspelled", [f.input(), leaked[0]])
  }) fails Fault { problem: :not_defined, .. }

  expect machine.define("offset", (edit f) => f.add(f.input(), leaked[0])) fails Fault {
    problem: :out_of_scope,
    ..,
  }
}

test "an operand isn't taken by another machine's definition that's made inside its own" {
  var machine = Machine(), other = Machine()
  expect other.define("outer", (edit outer) => {
    offset = outer.constant(q("5", units.millimeter))
    machine.define("inner", (edit f) => f.add(f.input(), offset))
    offset
  }) fails Fault { problem: :out_of_scope, procedure: "inner", .. }
}

fn machine_after(earlier: Int) -> Machine {
  var machine = Machine()
  for i in 0..earlier { machine.define("{i}", (edit f) => f.input()) }
  machine
}

// The operands of a row, from the definition of "p" on a machine with that many other procedures.
fn saved_row(width: Width, earlier: Int) -> List<Operand> {
  var machine = machine_after(earlier), saved = List<Operand>()
  machine.define("p", (edit f) => {
    zero = f.constant(q("0", units.millimeter))
    f.for_each_row(width, (edit _, row) => saved.extend(row))
    zero
  })

  saved
}

// For each column, whether a row that's above zero only there fails, in a "p" that divides by zero
// when the operand is above zero. It's none if that definition is refused.
fn failing_columns(operand: Operand, width: Width, earlier: Int) -> List<Bool>? {
  var machine = machine_after(earlier)
  machine.define("p", (edit f) => {
    zero = f.constant(q("0", units.millimeter))
    f.for_each_row(width, (edit pass, _) => {
      pass.when(operand, :greater, zero, (edit then) => { _ = then.divide(zero, zero) })
    })

    zero
  }) catch Fault { problem: :out_of_scope, .. } {
    return none
  }

  List.filled_by(width, column => {
    row = List.filled_by(width, i => q(if i == column { "1" } else { "0" }, units.millimeter))
    found = machine.run(
      "p",
      [],
      units.millimeter,
      row,
    ) catch Fault { problem: :division_by_zero, .. } {
      return true
    }

    expect found.numerator == 0
    false
  })
}

test "a row's operand from another machine doesn't stand for another column" {
  found = failing_columns(saved_row(2, 0)[1], 2, 1)
  expect found is none or found == some([false, true])
}

test "a row's operand is refused or stands for its twin, whatever the machines had before" {
  (width, theirs) = (Width(each(2..=8)), each(0..=8))
  for column, operand in saved_row(width, theirs) {
    for ours in 0..=8 {
      found = failing_columns(operand, width, ours)
      expect found == some(List.filled_by(width, i => i == column))
        or (found is none and ours != theirs)
    }
  }
}

// Makes a variable after the steps, which can use two operands of their own. No step has a time, so
// none of them makes the same variable.
fn variable_after(edit f: Builder, steps: [Step]) -> Operand {
  x = f.input()
  _ = build(edit f, steps, [x, f.variable(x)])
  f.variable(f.constant(Quantity(fraction.one, units.second)))
}

// The procedure "0" is there to be called.
fn with_callee() -> Machine {
  var machine = Machine()
  machine.define("0", (edit f) => f.input())
  machine
}

fn leaked_from(name: Str, steps: [Step]) -> Operand {
  var machine = with_callee(), leaked = List<Operand>()
  machine.define(name, (edit f) => {
    leaked.push(variable_after(edit f, steps))
    leaked[0]
  })

  leaked[0]
}

// Each call that takes an operand, with operand 0 in each of its places. With none, it's the
// result.
fn uses_of_operand() -> List<Step?> {
  var steps: List<Step?> = [
    none,
    :absolute(0),
    :convert(0, units.inch),
    :round(0, Quantity(fraction.one, units.inch), :up),
    :square_root(0, Quantity(fraction.one, units.inch), :up),
    :variable(0),
    :call(0, [0]),
  ]
  for (a, b) in [(0, 1), (1, 0)] {
    c = Condition { left: a, comparison: :less, right: b }
    steps.append([:set(a, b), :when(c, []), :when_else(c, [], []), :repeat_while(c, [])])
    steps.push(:combine([a, b], Quantity(fraction.one, units.inch), :up))
    for operation in Operation.all { steps.push(:calculate(operation, a, b)) }
  }

  steps
}

fn accepts(name: Str, steps: [Step], operand: Operand, use: Step?) -> Bool {
  var machine = with_callee()
  machine.define(name, (edit f) => {
    own = variable_after(edit f, steps)
    step = use else return operand
    _ = build(edit f, [step], [operand, own])
    own
  }) catch Fault { problem: :out_of_scope, .. } {
    return false
  }

  true
}

// These are so short that many differ in just one detail, and some in none.
fn any_short_steps(edit rng: Rng) -> List<Step> {
  callee = Recipe { steps: [:input(0)], input_count: 1, result: 0 }
  var author = Author { rng: random.new(rng.below(1 << 40)), earlier: [callee] }
  var is_variable: List<Bool> = [false, true]
  author.add_steps(edit is_variable, 1).first_items(1 + rng.below(2))
}

test "an operand is only accepted by a definition that made it in just the same way" (seed: u32) {
  var rng = random.new(seed)
  (drafts, uses) = (List.filled_by(12, _ => any_short_steps(edit rng)), uses_of_operand())
  for steps in drafts {
    operand = leaked_from("main", steps)
    expect not accepts("other", steps, operand, uses[rng.below(uses.size)])
    for others in drafts {
      expect accepts("main", others, operand, uses[rng.below(uses.size)]) == (others == steps)
    }
  }
}

test "where a block ends is part of how an operand was made" {
  c = Condition { left: 0, comparison: :less, right: 1 }
  operand = leaked_from("main", [:when(c, [:set(1, 0)])])
  expect not accepts("main", [:when(c, []), :set(1, 0)], operand, none)
}

// Another machine's registers may begin anywhere, so only its stamp says which operand one is.
test "no two operands of a definition, of any kind, have the same stamp" (seed: u32) {
  var rng = random.new(seed), machine = Machine()
  recipe = any_recipe(edit rng, [], 2)
  machine.define("main", (edit f) => {
    operands = build(edit f, recipe.steps, [])
    expect Set.of(f.stamps).size == f.stamps.size
    operands[recipe.result]
  })
}

test "a name can't pass for another name and a call" {
  var machine = Machine(), leaked = List<Operand>()
  machine.define("first", (edit f) => f.input())
  machine.define("main\ninput", (edit f) => {
    leaked.push(f.input())
    leaked[0]
  })

  var other = Machine()
  expect other.define("main", (edit f) => {
    _ = (f.input(), f.input())
    leaked[0]
  }) fails Fault { problem: :out_of_scope, .. }
}
