// Long batches, in eight bytes a quantity.
//
// An instrument reports whole numbers of its last digit, so a batch has many numerators but few
// units and denominators. Each of those pairs is kept once, as a Format.
import ./quantity { Quantity }
import ./ratio { Denominator, Numerator, Ratio }
import ./spec/arithmetic { Number }
import ./spec/model { Exact }
import ./unit { Unit }

internal data Format { unit: Unit, bottom: Denominator }

// A numerator in the upper 48 bits, and the number of its format in the lower 16.
internal type Cell = Int

const format_bits = 16
const largest_top = (1 << 47) - 1

// A cell with this format has an index into `unpacked` in place of a numerator.
internal const no_format = 0xffff

// Past this many, the amounts can't be an instrument's, and looking for their formats isn't worth
// it.
const most_formats = 4096

internal fn top_of(cell: Cell) -> Int { cell >> format_bits }
internal fn format_of(cell: Cell) -> u16 { u16(cell & no_format) }

fn cell_of(top: Int, format: u16) -> Cell {
  claim top_of(result) == top and format_of(result) == format

  top * (1 << format_bits) + format
}

// An amount that comes in this format is stored in the one numbered `stored_as`, whose denominator
// is `multiple` times as large. That's how 20.5 and 20.1 share a format, though one came as 41/2.
data Entry { format: Format, stored_as: u16, multiple: Denominator }

spec fn Entry.can_use(self, stored: Format) -> Bool {
  stored.unit == @format.unit and stored.bottom == @format.bottom * @multiple
}

// A list of quantities that takes a seventh of the memory, and that the machine reads faster.
pub type PackedBatch {
  cells: List<Cell> = [],
  entries: List<Entry> = [],
  unpacked: List<Quantity> = [],

  // A hash table of the entries' numbers, with `no_format` in each free slot.
  slots: List<u16> = List.filled(256, u16(no_format)),
}
  claim @entries.size < no_format
  claim every slot in @slots { slot == no_format or slot < @entries.size }
  claim every entry in @entries {
    @entries.get(entry.stored_as) is some(stored) and entry.can_use(stored.format)
  }
  claim every cell in @cells {
    if format_of(cell) == no_format {
      0 <= top_of(cell) < @unpacked.size
    } else {
      format_of(cell) < @entries.size
    }
  }

pub fn PackedBatch.new() -> PackedBatch {
  claim result.size() == 0

  PackedBatch {}
}

pub fn PackedBatch.of(quantities: [Quantity]) -> PackedBatch {
  claim result.size() == quantities.size
  claim every i, quantity in quantities { result.item(i) == quantity.exact() }

  var batch = PackedBatch()
  batch.reserve(quantities.size)
  for quantity in quantities { batch.push(quantity) }

  batch
}

// Makes room for that many more quantities.
pub fn PackedBatch.reserve(edit self, more: Size) {
  claim identical(self, old self)

  @cells.reserve(more)
}

pub fn PackedBatch.size(self) -> Size { @cells.size }

internal spec fn PackedBatch.item(self, index: Int) -> Exact {
  require 0 <= index < @size()

  cell = @cells[index]
  if format_of(cell) == no_format { return @unpacked[top_of(cell)].exact() }
  @meaning(cell)
}

internal spec fn PackedBatch.knows(self, cell: Cell) -> Bool { format_of(cell) < @entries.size }

internal spec fn PackedBatch.meaning(self, cell: Cell) -> Exact {
  require @knows(cell)

  // If this called `format`, which is ordinary code, every proof would assume that it returns.
  format = @entries[format_of(cell)].format
  Exact { amount: Number.of(top_of(cell), format.bottom), unit: format.unit }
}

pub inline fn PackedBatch.at(self, index: Int) -> Quantity {
  require 0 <= index < @size()

  claim result.exact() == @item(index)

  cell = @cells[index]
  if format_of(cell) == no_format { return @unpacked[top_of(cell)] }
  format = @format(format_of(cell))
  Quantity.of_ratio(Ratio { top: top_of(cell), bottom: format.bottom }, format.unit)
}

// The batch now ends with the quantity, and what it had before is unchanged.
spec fn PackedBatch.is_one_more(self, earlier: PackedBatch, quantity: Quantity) -> Bool {
  @size() == earlier.size() + 1
    and @item(earlier.size()) == quantity.exact()
    and every i in 0..earlier.size() { @item(i) == earlier.item(i) }
}

pub inline fn PackedBatch.push(edit self, quantity: Quantity) {
  claim @is_one_more(old self, quantity)

  // The table is so empty that a format is nearly always in the first slot that's tried.
  format = Format { unit: quantity.unit(), bottom: quantity.ratio().bottom }
  number = @slots[format.hash() & (@slots.size - 1)]
  if @entries.get(number) is some(entry)
      and entry.format.is_same(format)
      and entry.cell(quantity.ratio().top) is some(cell) {
    @cells.push(cell)
  } else {
    @push_unusual(quantity)
  }
}

fn PackedBatch.push_unusual(edit self, quantity: Quantity) {
  claim @is_one_more(old self, quantity)

  number = @enter(Format { unit: quantity.unit(), bottom: quantity.ratio().bottom })
  if @entries.get(number) is some(entry) and entry.cell(quantity.ratio().top) is some(cell) {
    @cells.push(cell)
  } else {
    @cells.push(cell_of(@unpacked.size, no_format))
    @unpacked.push(quantity)
  }
}

// Whatever is pushed comes back with the same amount and the same unit.
pub proof fn gives_back(quantities: [Quantity], index: Size) {
  require index < quantities.size

  claim if PackedBatch.of(quantities) returns batch {
    batch.at(index).amount() == quantities[index].amount()
      and batch.at(index).unit() == quantities[index].unit()
  }
}

inline fn Entry.cell(self, top: Numerator) -> Cell? {
  claim if result is some(cell) {
    format_of(cell) == @stored_as
      and Number.of(top_of(cell), @format.bottom * @multiple) == Number.of(top, @format.bottom)
  }

  scaled = try top.checked_mul(@multiple)
  proof arithmetic.equal_quotients(scaled, @format.bottom * @multiple, top, @format.bottom)
  if -largest_top <= scaled <= largest_top { cell_of(scaled, @stored_as) } else { none }
}

internal fn PackedBatch.cells(self) -> [Cell] { @cells }
internal fn PackedBatch.format(self, number: u16) -> Format { @entries[number].format }

// The slot that has this format's number, or else the free one where it belongs.
inline fn PackedBatch.slot_for(self, format: Format) -> Size {
  claim result < @slots.size
  claim if @entries.get(@slots[result]) is some(entry) { entry.format == format }

  mask = @slots.size - 1
  var slot = format.hash() & mask
  while @entries.get(@slots[slot]) is some(entry) and entry.format != format {
    slot = (slot + 1) & mask
  }

  slot
}

// This is ==, but it's never a call.
inline fn Format.is_same(self, other: Format) -> Bool {
  claim result == (self == other)

  (a, b) = (@unit, other.unit)
  @bottom == other.bottom
    and a.dimension == b.dimension
    and a.scale == b.scale
    and a.offset == b.offset
}

inline fn Format.hash(self) -> Size {
  (scale, offset) = (@unit.scale, @unit.offset)
  parts = @bottom *% 5 +% scale.denominator *% 3 +% scale.numerator +% offset.numerator *% 9
  Size(((u64.wrap(parts) ^ @unit.dimension.bits()) *% 0x9e37_79b9_7f4a_7c15) >> 48)
}

// The batch holds the same quantities, and has at most some more entries.
spec fn PackedBatch.extends(self, earlier: PackedBatch) -> Bool {
  @cells == earlier.cells
    and @unpacked == earlier.unpacked
    and @entries.size >= earlier.entries.size
    and every i, entry in earlier.entries { @entries[i] == entry }
}

// Returns the format's number, and adds it if it's new. It's `no_format` if there's no room.
fn PackedBatch.enter(edit self, format: Format) -> u16 {
  claim @extends(old self)
  claim if @entries.get(result) is some(entry) { entry.format == format }

  known = @slots[@slot_for(format)]
  if known != no_format or @entries.size >= most_formats { return known }

  decimal = Format { ..format, bottom: power_of_ten_over(format.bottom) else format.bottom }
  var stored_as = @slots[@slot_for(decimal)]
  if stored_as == no_format {
    stored_as = @add(Entry { format: decimal, stored_as: u16(@entries.size), multiple: 1 })
  }

  if decimal == format { return stored_as }
  @add(Entry { format, stored_as, multiple: decimal.bottom / format.bottom })
}

fn PackedBatch.add(edit self, entry: Entry) -> u16 {
  proved require @entries.size <= most_formats
  proved require (@entries + [entry]).get(entry.stored_as) is some(stored)
    and entry.can_use(stored.format)
  claim @extends(old self) and @entries == old @entries + [entry] and result == old @entries.size

  number = u16(@entries.size)
  @slots[@slot_for(entry.format)] = number
  @entries.push(entry)
  if @entries.size * 8 > @slots.size { @grow_slots() }
  number
}

fn PackedBatch.grow_slots(edit self) {
  claim @extends(old self) and @entries == old @entries

  @slots = List.filled(@slots.size * 2, u16(no_format))
  for number in 0..@entries.size { @slots[@slot_for(@entries[number].format)] = u16(number) }
}

// The least power of ten that the denominator divides, up to as many places as instruments report.
fn power_of_ten_over(bottom: Denominator) -> Denominator? {
  claim if result is some(power) { power % bottom == 0 }

  for places in 0..=9 {
    if 10.pow(places) % bottom == 0 { return 10.pow(places) }
  }

  none
}
