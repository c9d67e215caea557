// Rules about more than one run. These functions are never called, and only exist to be proved.
import ../../gauge
import ../fraction { Fraction }
import ../machine { Machine, is_missing_batch }
import ../packed { PackedBatch }
import ../problem { Fault }
import ../quantity { Quantity }
import ../rows { Rows }
import ../unit { Unit }
import ./columns_model
import ./semantics { Outcome }

pub data Request { name: Text, arguments: List<Quantity>, unit: Unit, batch: List<Quantity>? }

pub type Ending = answer(Fraction) | fault(Fault)

fn run(edit machine: Machine, request: Request) -> Ending {
  claim machine.has_definitions_of(old machine) and is_ending(machine, request, result)

  Request { name, arguments, unit, batch } = request
  found = machine.run(name, arguments, unit, batch) catch fault { return :fault(fault) }
  :answer(found)
}

spec fn is_ending(machine: Machine, request: Request, ending: Ending) -> Bool {
  if request.batch is none and machine.needs_batch(request.name) {
    return ending is :fault(fault) and is_missing_batch(fault, request.name)
  }

  (arguments, batch) = (Rows.listed(request.arguments), Rows.listed(request.batch else []))
  match ending {
    :answer(found) => machine.has_result(request.name, arguments, request.unit, batch, found)
    :fault(fault) => machine.has_fault(request.name, arguments, request.unit, batch, fault)
  }
}

proof fn endings_agree(a: Machine, x: Ending, b: Machine, y: Ending, request: Request) {
  require a.has_definitions_of(b), is_ending(a, request, x), is_ending(b, request, y)
  claim if a.takes(request.name, request.arguments.size) { agree(x, y) }

  (arguments, batch) = (Rows.listed(request.arguments), Rows.listed(request.batch else []))
  a.agrees_with(b, request.name, arguments.items(), batch.items(), request.unit)
}

// They have the same answer, or else the same problem in the same row.
fn agree(a: Ending, b: Ending) -> Bool {
  match (a, b) {
    (:answer(x), :answer(y)) => x == y
    (:fault(x), :fault(y)) => x.problem == y.problem and x.row == y.row
    else => false
  }
}

// An earlier run never changes an answer, even if it failed.
pub fn ignores_an_earlier_run(machine: Machine, earlier: Request, request: Request) -> Bool {
  claim if machine.takes(request.name, request.arguments.size) { result }

  var unused = copy machine, used = copy machine
  _ = run(edit used, earlier)
  (found, expected) = (run(edit used, request), run(edit unused, request))
  proof endings_agree(used, found, unused, expected, request)
  agree(found, expected)
}

// Nor does packing the batch.
pub fn ignores_packing(machine: Machine, request: Request) -> Bool {
  claim if machine.takes(request.name, request.arguments.size) { result }

  var unpacked = copy machine, packed = copy machine
  Request { name, arguments, unit, .. } = request
  batch = request.batch else return true
  packed_batch = PackedBatch.of(batch)
  prove Rows.packed(packed_batch).items() == Rows.listed(batch).items()
  expected = run(edit unpacked, request)
  found = Ending.answer(packed.run_packed(name, arguments, unit, packed_batch)) catch fault {
    :fault(fault)
  }

  proof endings_agree(packed, found, unpacked, expected, request)
  agree(found, expected)
}

// Each result of `run_rows` is what `run` gives for that row, however the rows were grouped.
pub fn ignores_grouping(
  machine: Machine,
  name: Str,
  rows: [Quantity],
  unit: Unit,
  row: Size,
) -> Bool {
  claim result

  var together = copy machine, alone = copy machine
  results = together.run_rows(name, rows, unit) catch _ { return true }
  if row >= results.size { return true }
  width = rows.size / results.size
  request = Request { name, arguments: rows[row * width..][..width], unit, batch: none }
  expected = run(edit alone, request)
  spec arguments = Rows.listed(request.arguments).items()
  spec answer = Outcome.answer(results[row].number())
  proof together.takes_row_alone(name, Rows.listed(rows).items(), row, arguments, unit, answer)
  proof endings_agree(together, :answer(results[row]), alone, expected, request)
  agree(:answer(results[row]), expected)
}

spec fn Ending.outcome(self) -> Outcome {
  match self {
    :answer(found) => :answer(found.number())
    :fault(fault) => semantics.refusal(fault)
  }
}

// The package's calls give a column the model's total, or its fault, as a list and packed.
pub fn gives_the_total(batch: [Quantity], width: Size, column: Int, unit: Unit) -> [Ending; 2] {
  spec expected = columns_model.total(Rows.listed(batch).items(), width, column, unit)
  claim every ending in result { ending.outcome() == expected }

  packed = PackedBatch.of(batch)
  prove Rows.packed(packed).items() == Rows.listed(batch).items()
  [
    Ending.answer(gauge.column_total(batch, width, column, unit)) catch fault { :fault(fault) },
    Ending.answer(gauge.packed_column_total(packed, width, column, unit)) catch fault {
      :fault(fault)
    },
  ]
}

// And the model's mean.
pub fn gives_the_mean(batch: [Quantity], width: Size, column: Int, unit: Unit) -> [Ending; 2] {
  spec expected = columns_model.mean(Rows.listed(batch).items(), width, column, unit)
  claim every ending in result { ending.outcome() == expected }

  packed = PackedBatch.of(batch)
  prove Rows.packed(packed).items() == Rows.listed(batch).items()
  [
    Ending.answer(gauge.column_mean(batch, width, column, unit)) catch fault { :fault(fault) },
    Ending.answer(gauge.packed_column_mean(packed, width, column, unit)) catch fault {
      :fault(fault)
    },
  ]
}
