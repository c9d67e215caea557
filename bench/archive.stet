// Times a laboratory's archive being worked through again: read from text, corrected to 20 °C and
// summed up. The arguments are the number of rows, the number of rounds, and "list" to hold the
// batch in a List and not packed. The answers go to standard output, and the times to standard
// error.
import gauge { Fraction, Machine, PackedBatch, Quantity, Unit }
import gauge/units {
  celsius, fahrenheit, inch, kelvin, micrometer, millimeter, number, ppm_per_fahrenheit,
  ppm_per_kelvin,
}
import random { Rng }
import ./harness { count_argument, row_count, timed }
import ./laboratory

const length_units: List<Unit> = [millimeter, micrometer, inch]
const temperature_units: List<Unit> = [celsius, fahrenheit, kelvin]
const rate_units: List<Unit> = [ppm_per_kelvin, ppm_per_fahrenheit]

// Says which of those units an instrument reports in.
data Instrument { length: u8, temperature: u8, rate: u8 }

// Each row is three numbers, with a space after each.
type Archive { text: Text = "", instruments: List<Instrument> = [] }

fn any_instrument(edit rng: Rng) -> Instrument {
  Instrument { length: u8(rng.below(3)), temperature: u8(rng.below(3)), rate: u8(rng.below(2)) }
}

fn Archive.new(rows: Int) -> Archive {
  var archive = Archive {}, rng = random.new(20)
  while archive.instruments.size < rows {
    (stretch, instrument) = (50 + rng.below(4951), any_instrument(edit rng))
    for i in 0..min(stretch + stretch / 9, rows - archive.instruments.size) {
      archive.measure(if i < stretch { instrument } else { any_instrument(edit rng) }, edit rng)
    }
  }

  archive
}

// Adds a part that's within 2 µm of 100 mm, and within a degree of 20 °C.
fn Archive.measure(edit self, instrument: Instrument, edit rng: Rng) {
  (centikelvins, tenths_of_ppm) = (rng.below(201) - 100, 105 + rng.below(21))
  nanometers = 100_000_000 + centikelvins * tenths_of_ppm / 10 + rng.below(4001) - 2000
  match instrument.length {
    0 => @write((nanometers + 5) / 10, 5)
    1 => @write((nanometers + 5) / 10, 2)
    else => @write((nanometers * 10 + 127) / 254, 6)
  }

  @write(
    [
      2000 + centikelvins,
      6800 + centikelvins * 9 / 5,
      29_315 + centikelvins,
    ][instrument.temperature],
    2,
  )
  @write([tenths_of_ppm, (tenths_of_ppm * 5 + 4) / 9][instrument.rate], 1)
  @instruments.push(instrument)
}

fn Archive.write(edit self, digits: Int, places: Int) {
  @text.add("{digits / 10.pow(places)}.{(digits % 10.pow(places)).zero_pad(places)} ")
}

inline fn Archive.read(self, keep: fn(Quantity)) {
  var fields = @text.split(' ')
  for instrument in @instruments {
    keep(Quantity.parse(fields.next() else "", length_units[instrument.length]))
    keep(Quantity.parse(fields.next() else "", temperature_units[instrument.temperature]))
    keep(Quantity.parse(fields.next() else "", rate_units[instrument.rate]))
  }
}

// A caller would choose one of these. The benchmark can time either.
type Batch = list(List<Quantity>) | packed(PackedBatch)

fn Archive.as_list(self) -> Batch {
  var batch = List<Quantity>()
  batch.reserve(3 * @instruments.size)
  @read(quantity => batch.push(quantity))
  :list(batch)
}

fn Archive.as_packed(self) -> Batch {
  var batch = PackedBatch()
  batch.reserve(3 * @instruments.size)
  @read(quantity => batch.push(quantity))
  :packed(batch)
}

fn Batch.row(self, row: Int) -> [Quantity; 3] {
  match self {
    :list(batch) => [batch[3 * row], batch[3 * row + 1], batch[3 * row + 2]]
    :packed(batch) => [batch.at(3 * row), batch.at(3 * row + 1), batch.at(3 * row + 2)]
  }
}

fn Batch.correct(self, edit machine: Machine, name: Str) -> List<Fraction> {
  match self {
    :list(batch) => machine.run_rows(name, batch, micrometer)
    :packed(batch) => machine.run_packed_rows(name, batch, micrometer)
  }
}

fn Batch.summarize(self, edit machine: Machine, name: Str, unit: Unit) -> Fraction {
  nominal = [Quantity.parse("100", millimeter)]
  match self {
    :list(batch) => machine.run(name, nominal, unit, batch)
    :packed(batch) => machine.run_packed(name, nominal, unit, batch)
  }
}

// A checksum, so that every result is checked without being printed.
fn mix(sum: Int, result: Fraction) -> Int {
  sum *% 31 +% result.numerator *% 7 +% result.denominator
}

fn checksum(results: [Fraction]) -> Int {
  var sum = 0
  for result in results { sum = mix(sum, result) }
  sum
}

// Keeps each part's answer and its best time.
type Report { answers: Map<Text, Text> = Map(), times: Map<Text, Duration> = Map() }

fn Report.part<E>(edit self, label: Str, work: fn() -> Text fails E) fails E {
  found = timed(work)
  @answers[label] = found.answer
  @times[label] = min(found.elapsed, @times.get(label) else found.elapsed)
}

fn work_through(archive: Archive, is_list: Bool, edit report: Report) {
  var machine = laboratory.machine(), batch = Batch.list([])
  report.part("quantities", () => {
    batch = if is_list { archive.as_list() } else { archive.as_packed() }
    "{3 * archive.instruments.size}"
  })

  for name in ["at 20 by product", "at 20 by quotient"] {
    report.part(name, () => "{checksum(batch.correct(edit machine, name))}")
  }

  for (name, unit) in [
    ("total error", micrometer),
    ("worst error", micrometer),
    ("out of tolerance", number),
  ] {
    report.part(name, () => "{batch.summarize(edit machine, name, unit)}")
  }

  report.part("one at a time", () => {
    var sum = 0
    for row in 0..archive.instruments.size by 10 {
      length = machine.run("at 20 by product", batch.row(row), micrometer)
      sum = mix(sum, Quantity(length, micrometer).to(inch).to(micrometer).amount())
    }

    "{sum}"
  })
}

fn main() {
  (archive, rounds) = (Archive(row_count(2_000_000)), count_argument(1, 10))
  var report = Report {}
  all = timed(() => {
    for _ in 0..rounds { work_through(archive, Env.args().has("list"), edit report) }
  })

  Log.line("a round, on average: {all.elapsed.micros() / rounds} µs")
  for label, time in report.times { Log.line("{label}, at best: {time.micros()} µs") }
  for label, answer in report.answers { Console.print("{label}: {answer}") }
}
