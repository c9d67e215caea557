// Cuts a batch into chunks for threads to take, and sorts a chunk's rows by their formats.
import ./packed { Cell, PackedBatch, Rows, format_of }

// A row's place in its chunk.
pub type Row = u16

// How a batch is divided up. These affect only the speed, and the tests make them tiny.
pub data Sizes {
  // This many rows run one at a time first, which has the instructions remember their factors.
  warm_up: Size = 16,
  // Fewer rows than this aren't worth making chunks of.
  least_batch: Size = 48,
  least_chunk: Size where it >= 1 = 2048,
  most_chunk: Size where 1 <= it <= 1 << 16 = 1 << 15,
  // How many rows an instruction runs on at once.
  least_group: Size where it >= 1 = 4,
  most_group: Size where it >= 1 = 2048,
  // A loop only skips this many rows or more.
  least_stretch: Size where it >= 1 = 8,
}

pub fn Sizes.is_long(self, rows: Size) -> Bool { rows >= @warm_up + @least_batch }

// Large chunks have fewer small groups, but each thread should get several.
pub fn Sizes.chunk_for(self, rows: Size) -> Size { min(max(rows / 8, @least_chunk), @most_chunk) }

pub data Chunk { batch: read PackedBatch, cells: [Cell], width: Size where it >= 1 }

// Calls f with the rows from `start` up to `end`, which are packed first if they aren't already.
pub inline fn with_chunk<R: Owned>(
  rows: Rows,
  width: Size,
  start: Size,
  end: Size,
  f: fn(Chunk) -> R,
) -> R {
  match rows {
    :packed(batch) => f(Chunk { batch, cells: batch.cells()[start * width..end * width], width })
    :listed(quantities) => {
      batch = PackedBatch.of(quantities[start * width..end * width])
      f(Chunk { batch, cells: batch.cells(), width })
    }
  }
}

pub fn Chunk.height(self) -> Size { @cells.size / @width }
pub fn Chunk.row(self, row: Int) -> [Cell] { @cells[row * @width..][..@width] }

// The rows of a group have the same formats, and are in order. If there are too many groups, the
// rest of the rows are `strays`.
pub data Groups { groups: List<List<Row>> = [], strays: List<Row> = [] }

const most_groups = 255
const slot_count = 1024

pub fn Chunk.groups(self) -> Groups {
  var found = Groups {}, start = 0

  // A hash table of the groups. Each slot has a group's index plus one, or 0 if it's free.
  var slots = [u8(0); slot_count]
  height = @height()
  while start < height {
    var slot = hash(@row(start)), end = start + 1
    while slots[slot] != 0 and not are_alike(@row(start), @row(found.groups[slots[slot] - 1][0])) {
      slot = (slot + 1) % slot_count
    }

    if slots[slot] == 0 and found.groups.size < most_groups {
      found.groups.push([])
      slots[slot] = u8(found.groups.size)
    }

    edit rows = if slots[slot] == 0 { found.strays } else { found.groups[slots[slot] - 1] }
    if end < height and are_alike(@row(start), @row(end)) {
      end += alike_count(@cells[start * @width..], @cells[end * @width..]) / @width
      add_range(edit rows, start, end)
    } else {
      rows.push(Row(start))
    }

    start = end
  }

  found
}

inline fn hash(cells: [Cell]) -> Size {
  var mixed: u32 = 0
  for cell in cells { mixed = (mixed +% u32(format_of(cell)) +% 1) *% 0x9e37_79b9 }
  Size(mixed >> 22)
}

inline fn are_alike(a: [Cell], b: [Cell]) -> Bool {
  require a.size == b.size

  var differences: u16 = 0
  for i in 0..a.size { differences |= format_of(a[i] ^ b[i]) }
  differences == 0
}

// How many cells at the start of `later` have the same formats as those of `earlier`.
simd fn alike_count(earlier: [Cell], later: [Cell]) -> Size {
  require earlier.size >= later.size

  for i in 0..later.size {
    if format_of(earlier[i] ^ later[i]) != 0 { return i }
  }

  later.size
}

simd fn add_range(edit rows: List<Row>, start: Size, end: Size) {
  require end <= 1 << 16

  for row in start..end { rows.push(Row(row)) }
}
