// Cuts a batch into chunks for threads to take, and sorts a chunk's rows by their formats.
import ../packed { Cell, PackedBatch, format_of, no_format }
import ../rows { Rows }
import ../spec/model { Exact }

part proofs/chunk

// A row's place in its chunk.
pub type Row = u16

// How a batch is divided up. These affect only the speed, and the tests make them tiny.
pub data Sizes {
  // This many rows run one at a time first, which has the instructions remember their factors.
  warm_up: Size = 16,
  // Fewer rows than this aren't worth making chunks of.
  least_batch: Size = 48,
  // Making a plan takes time for each of the machine's registers, which enough rows have to share.
  most_registers_per_row: Size where it >= 1 = 64,
  least_chunk: Size where it >= 1 = 2048,
  most_chunk: Size where 1 <= it <= 1 << 16 = 1 << 15,
  // How many rows an instruction runs on at once.
  least_group: Size where it >= 1 = 4,
  most_group: Size where it >= 1 = 2048,
  // A loop only skips this many rows or more.
  least_stretch: Size where it >= 1 = 8,
  // A loop's row is taken to cost at least this much. If it's huge, any skipping is worth it.
  least_row_cost: Size where it >= 1 = 1,
  // A loop's chunk holds a term for each total in each row, and has room for this many.
  most_terms: u32 = 1 << 21,
}

// That many chunks have room for the rows' terms. A chunk always has room for one row's.
pub spec fn Sizes.has_room(self, rows: Int, totals: Int, chunks: Int) -> Bool {
  rows <= chunks or rows * totals <= chunks * @most_terms
}

// How many rows a chunk has room for, in a loop with that many totals.
pub fn Sizes.room(self, totals: Size) -> Size {
  claim result >= 1 and @has_room(result, totals, 1)

  max(Int(@most_terms) / max(totals, 1), 1)
}

pub fn Sizes.is_long(self, rows: Size, registers: Size) -> Bool {
  rows >= @warm_up + @least_batch and rows >= registers / @most_registers_per_row
}

// Large chunks have fewer small groups, but each thread should get several.
pub fn Sizes.chunk_for(self, rows: Size) -> Size { min(max(rows / 8, @least_chunk), @most_chunk) }

pub data Chunk { batch: read PackedBatch, cells: [Cell], width: Size where it >= 1, height: Size }
  where cells.size == height * width, height <= 1 << 16

// The chunk's cells that have a format are these items, from the row `start` on.
pub spec fn Chunk.is_from(self, items: [Exact], start: Size) -> Bool {
  opaque

  every k, cell in @cells {
    format_of(cell) == no_format
      or (@batch.knows(cell) and items.get(start * @width + k) == some(@batch.meaning(cell)))
  }
}

// Calls f with the rows from `start` up to `end`, which are packed first if they aren't already.
pub inline fn with_chunk<R: Owned>(
  rows: Rows,
  width: Size,
  start: Size,
  end: Size,
  f: fn(Chunk) -> R,
) -> R {
  match rows {
    :packed(batch) => f(chunk_of(batch, width, start, end - start))
    :listed(quantities) => {
      batch = PackedBatch.of(quantities[start * width..end * width])
      f(chunk_of_copy(batch, rows, width, start, end - start))
    }
  }
}

fn chunk_of(batch: PackedBatch, width: Size, start: Size, height: Size) -> Chunk {
  claim result.is_from(Rows.packed(batch).items(), start)
  claim result.width == width and result.height == height

  Chunk { batch, cells: batch.cells()[start * width..][..height * width], width, height }
}

// The batch is a copy of the rows from `start` on.
fn chunk_of_copy(batch: PackedBatch, rows: Rows, width: Size, start: Size, height: Size) -> Chunk {
  claim result.width == width and result.height == height
  claim if every k in 0..batch.size() {
    rows.items().get(start * width + k) == some(batch.item(k))
  } {
    result.is_from(rows.items(), start)
  }

  chunk_of(batch, width, 0, height)
}

pub fn Chunk.row(self, row: Int) -> [Cell] {
  claim result.size == @width and every i in 0..@width { result[i] == @cell(row, i) }

  @cells[row * @width..][..@width]
}

pub spec fn Chunk.cell(self, row: Int, i: Int) -> Cell { @cells.get(row * @width + i) else 0 }

pub spec fn Chunk.formats(self, row: Int) -> [u16] {
  opaque

  claim result.size == @width and every i in 0..@width { result[i] == format_of(@cell(row, i)) }

  range_list(0, @width).map(i => format_of(@cell(row, i)))
}

// The rows are in order, come before `end`, and have the same formats.
pub spec fn Chunk.is_group(self, rows: [Row], end: Int) -> Bool {
  are_rising(rows) and every row in rows { row < end and @formats(row) == @formats(rows[0]) }
}

pub spec fn are_rising(rows: [Row]) -> Bool {
  every j in 0..rows.size {
    every i in 0..j { rows[i] < rows[j] }
  }
}

// The rows of a group have the same formats, and are in order. If there are too many groups, the
// rest of the rows are `strays`.
pub data Groups { groups: List<List<Row>> = [], strays: List<Row> = [] }

pub spec fn Groups.has(self, row: Int) -> Bool {
  (any stray in @strays { stray == row }) or any group in @groups {
    any member in group { member == row }
  }
}

const most_groups = 255
const slot_count = 1024

pub fn Chunk.groups(self) -> Groups {
  claim every group in result.groups { @is_group(group, @height) }
  claim every row in 0..@height { result.has(row) }
  claim every row in result.strays { row < @height }

  var found = Groups {}, start = 0

  // A hash table of the groups. Each slot has a group's index plus one, or 0 if it's free.
  var slots = [u8(0); slot_count]
  while start < @height {
    invariant 0 <= start <= @height
    invariant every group in found.groups { @is_group(group, start) }

    var slot = hash(@row(start))
    while slots[slot] != 0 and not @are_alike(start, found.groups[slots[slot] - 1][0]) {
      slot = (slot + 1) % slot_count
    }

    if slots[slot] == 0 and found.groups.size < most_groups {
      found.groups.push([])
      slots[slot] = u8(found.groups.size)
    }

    end = @end_of_stretch(start)
    if slots[slot] == 0 {
      add_rows(edit found.strays, start, end)
    } else {
      add_rows(edit found.groups[slots[slot] - 1], start, end)
    }

    start = end
  }

  found
}

// Where the rows that have the same formats as this one end.
inline fn Chunk.end_of_stretch(self, start: Size) -> Size {
  proved require start < @height
  claim start < result <= @height
  claim every row in start..result { @formats(row) == @formats(start) }

  next = start + 1
  if next == @height or not @are_alike(start, next) { return next }
  count = alike_count(@cells[start * @width..], @cells[next * @width..])
  proof each_is_like_the_last(self, start, count, count / @width)
  next + count / @width
}

inline fn hash(cells: [Cell]) -> Size {
  var mixed: u32 = 0
  for cell in cells { mixed = (mixed +% u32(format_of(cell)) +% 1) *% 0x9e37_79b9 }
  Size(mixed >> 22)
}

inline fn Chunk.are_alike(self, row: Size, other: Size) -> Bool {
  claim if result { @formats(row) == @formats(other) }

  (a, b) = (@row(row), @row(other))
  var differences: u16 = 0
  for i in 0..a.size {
    invariant differences != 0 or every j in 0..i { format_of(a[j]) == format_of(b[j]) }

    differences |= format_of(a[i]) ^ format_of(b[i])
  }

  differences == 0
}

// How many cells at the start of `later` have the same formats as those of `earlier`.
simd fn alike_count(earlier: [Cell], later: [Cell]) -> Size {
  require earlier.size >= later.size

  claim result <= later.size
  claim every i in 0..result { format_of(earlier[i]) == format_of(later[i]) }

  for i in 0..later.size {
    if format_of(earlier[i]) != format_of(later[i]) { return i }
  }

  later.size
}

inline fn add_rows(edit rows: List<Row>, start: Size, end: Size) {
  proved require start < end
  claim has_added(old rows, rows, start, end)

  if end == start + 1 { rows.push(Row(start)) } else { add_range(edit rows, start, end) }
}

simd fn add_range(edit rows: List<Row>, start: Size, end: Size) {
  require start < end <= 1 << 16

  claim has_added(old rows, rows, start, end)

  for row in start..end { rows.push(Row(row)) }
}
