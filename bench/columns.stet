// Times the total and the mean of a million lengths, or as many as the argument says. They're near
// 100 mm, and given to six places in millimeters and inches by turns.
import gauge { Fraction, PackedBatch, Quantity }
import gauge/units { inch, millimeter }
import ./harness { report, row_count }

// It's up to `spread` in the last place from 100.000001 mm or 3.937008 inches.
fn length(row: Int, spread: Int) -> Quantity {
  noise = row * 7919 % (2 * spread + 1) - spread
  (millionths, unit) = if row % 2 == 0 { (100_000_001, millimeter) } else { (3_937_008, inch) }
  Quantity(Fraction(millionths + noise, 1_000_000), unit)
}

fn main() {
  count = row_count()
  is_packed = Env.args().get(1) == "packed"

  for (kind, spread) in [("steady", 0), ("noisy", 5000)] {
    batch = List.filled_by(count, row => length(row, spread))
    packed = PackedBatch.of(batch)
    for (name, unit) in [("mm", millimeter), ("inches", inch)] {
      (total, mean) = ("{kind} total in {name}", "{kind} mean in {name}")
      if is_packed {
        report(total, () => gauge.packed_column_total(packed, 1, 0, unit))
        report(mean, () => gauge.packed_column_mean(packed, 1, 0, unit))
      } else {
        report(total, () => gauge.column_total(batch, 1, 0, unit))
        report(mean, () => gauge.column_mean(batch, 1, 0, unit))
      }
    }
  }
}
