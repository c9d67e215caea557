part of chunk

spec fn has_added(before: [Row], after: [Row], start: Int, end: Int) -> Bool {
  after.size == before.size + end - start
    and (every i, row in before { after[i] == row })
    and (every i in before.size..after.size { after[i] == start + i - before.size })
    and every row in start..end { after[before.size + row - start] == row }
}

proof fn each_is_like_the_last(chunk: Chunk, start: Size, count: Int, rows: Int) {
  spec first = start * chunk.width
  spec second = (start + 1) * chunk.width

  require 0 <= rows, rows * chunk.width <= count, second + count <= chunk.cells.size
  require every k in 0..count {
    format_of(chunk.cells[first + k]) == format_of(chunk.cells[second + k])
  }

  decreases rows

  claim start + rows < chunk.height
  claim every row in start..start + rows + 1 { chunk.formats(row) == chunk.formats(start) }

  if rows > 0 {
    each_is_like_the_last(chunk, start, count, rows - 1)

    prove chunk.formats(start + rows) == chunk.formats(start + rows - 1)
  }
}

pub proof fn Chunk.cell_is_item(self, items: [Exact], start: Size, row: Int, i: Int) {
  require @is_from(items, start), 0 <= row < @height, 0 <= i < @width

  spec cell = @cell(row, i)
  claim if format_of(cell) != no_format {
    @batch.knows(cell) and items.get((start + row) * @width + i) == some(@batch.meaning(cell))
  }
}
