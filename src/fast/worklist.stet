// Hands out a chunk's rows a group at a time, until each is either done or left over.
import ./chunk { Chunk, Row, Sizes }

// If a path is taken by fewer than one row in this many, the rows have too many paths to follow.
const most_paths = 16

pub type Worklist {
  pub readonly chunk: Chunk,
  sizes: Sizes,

  // The group that's to be run now, and those still to come, of which the last is next.
  pub readonly rows: List<Row> = [],
  waiting: List<List<Row>>,
  left_over: List<Row>,
}
  claim @chunk.is_group(@rows, @chunk.height)
  claim every group in @waiting { @chunk.is_group(group, @chunk.height) }
  claim every row in @left_over { row < @chunk.height }

// The row was active at the end of a run that finished. It's then in none of the lists.
pub spec fn Worklist.is_done(self, row: Row) -> Bool {
  opaque

  row < @chunk.height
    and not @rows.has(row)
    and not @left_over.has(row)
    and every group in @waiting { not group.has(row) }
}

pub fn Worklist.new(take chunk: Chunk, sizes: Sizes) -> Worklist {
  claim identical(result.chunk, chunk) and every row: Row { not result.is_done(row) }

  var found = chunk.groups()
  found.groups.reverse()
  Worklist { chunk, sizes, waiting: take found.groups, left_over: take found.strays }
}

// Returns false once there's no group that's worth running.
pub fn Worklist.next(edit self) -> Bool {
  claim identical(@chunk, old @chunk)
  claim every row: Row { (old self).is_done(row) or not @is_done(row) }

  while @rows.size < @sizes.least_group {
    @give_up()
    if @waiting.is_empty() { return false }
    @take_piece()
  }

  true
}

fn Worklist.give_up(edit self) {
  claim identical(@chunk, old @chunk) and @rows.is_empty()
  claim every row: Row { (old self).is_done(row) or not @is_done(row) }

  @left_over.extend(@rows)
  @rows.clear()
}

// A large group is cut into pieces of about the same size.
fn Worklist.take_piece(edit self) {
  proved require @rows.is_empty()
  claim identical(@chunk, old @chunk)
  claim every row: Row { (old self).is_done(row) or not @is_done(row) }

  var group = @waiting.pop() else return
  if group.size <= @sizes.most_group {
    @rows = group
    return
  }

  @rows = group.split_off(group.size - group.size.ceil_div(group.size.ceil_div(@sizes.most_group)))
  @waiting.push(group)
}

// Takes the active rows out of the group, and leaves them over unless their run finished.
pub fn Worklist.settle(edit self, is_active: [Bool], has_finished: Bool) {
  require is_active.size == @rows.size

  claim identical(@chunk, old @chunk)
  claim every row: Row {
    if @is_done(row) and not (old self).is_done(row) {
      has_finished and is_marked(old @rows, is_active, row)
    }
  }

  if not has_finished {
    for i, row in @rows {
      invariant every j in 0..i { @left_over.has(@rows[j]) or not is_active[j] }

      if is_active[i] { @left_over.push(row) }
    }
  }

  active_count = count_marked(is_active)
  if active_count == @rows.size {
    @rows.clear()
  } else {
    drop_active(edit @rows, is_active)
    if active_count * most_paths < is_active.size { @give_up() }
  }
}

pub spec fn is_marked(rows: [Row], marks: [Bool], row: Row) -> Bool {
  any i, marked in rows { marked == row and marks.get(i) == true }
}

simd fn count_marked(marks: [Bool]) -> Size {
  claim result == marks.count(is_marked => is_marked)

  var count: Size = 0
  for is_marked in marks { count += Int(is_marked) }
  count
}

fn drop_active(edit rows: List<Row>, is_active: [Bool]) {
  proved require chunk.are_rising(rows), is_active.size == rows.size
  claim chunk.are_rising(rows) and every row in rows { (old rows).has(row) }
  claim every i, row in old rows { is_active[i] or rows.has(row) }

  var kept = 0
  edit all = rows[..is_active.size]
  for i, is_dropped in is_active {
    invariant every j in 0..kept { (old rows)[..i].has(all[j]) }

    all[kept] = all[i]
    kept += Int(not is_dropped)
  }

  rows.truncate(kept)
}

// Returns the rows that aren't done, in order.
pub fn Worklist.finish(take self) -> List<Row> {
  require @rows.is_empty(), @waiting.is_empty()

  claim result.is_sorted() and every row in result { row < @chunk.height }
  claim every row: Row { row >= @chunk.height or @is_done(row) or result.has(row) }

  var rows = take @left_over
  rows.sort()
  rows
}
