// Finds the distribution of the sum of two masses. Nearly all of a prediction's time goes here.

part window

import ./arithmetic { arithmetic_broke }
import ./lines { Line }

// Pairs each line of `a` with each of `b`. Sums that fall in the same bin become one line at their
// weighted center, which is less than `bin_width` from each. All three lists are sorted by mass.
pub fn convolve(a: [Line], b: [Line], bin_width: F64) -> List<Line> {
  claim never panics except [arithmetic_broke]
  claim terminates

  (rows, columns) = if a.size <= b.size { (a, b) } else { (b, a) }
  sums_of(Pairs { rows, columns, is_square: false }, bin_width)
}

// Convolves the lines with themselves, in half the time.
pub fn square(lines: [Line], bin_width: F64) -> List<Line> {
  claim never panics except [arithmetic_broke]
  claim terminates

  sums_of(Pairs { rows: lines, columns: lines, is_square: true }, bin_width)
}

// The window jumps to the lightest sum that's left, so empty stretches cost neither time nor
// memory, however narrow the bins are.
fn sums_of(pairs: Pairs, bin_width: F64) -> List<Line> {
  proved require pairs.rows.size <= pairs.columns.size

  if not bin_width > 0.0 { arithmetic_broke("a bin has no width") }

  var cursors = pairs.first_cursors(), bins = List.filled(window_size, Bin {}), sums = List<Line>()
  while cursors.peek() is some(lightest) {
    decreases pairs_left(cursors.items(), pairs.columns.size)

    window = Window(lightest.next_mass, bin_width)
    blocks = fill(edit bins, window, pairs, edit cursors)
    if blocks.is_empty() {
      arithmetic_broke("a sum isn't in the window that starts at it")
    }

    drain_blocks(edit bins, blocks, window, edit sums)
  }

  // The centers of neighboring bins are in order, unless rounding has swapped them.
  if not sums.is_sorted_by(line => line.mass) { sums.sort_by(line => line.mass) }
  sums
}

// Adds every sum that falls in the window to its bin, and moves the cursors past those.
fn fill(edit bins: [Bin], window: Window, pairs: Pairs, edit cursors: Heap<Cursor>) -> Blocks {
  require bins.size == window_size
  proved require every each in cursors.items() { each.is_in(pairs) }
  spec left_before = pairs_left((old cursors).items(), pairs.columns.size)
  claim every each in cursors.items() { each.is_in(pairs) }
  claim pairs_left(cursors.items(), pairs.columns.size) + Int(not result.is_empty()) <= left_before

  var blocks = Blocks {}
  while cursors.peek() is some(cursor) and window.bin_of(cursor.next_mass) is not none {
    invariant every each in cursors.items() { each.is_in(pairs) }
    invariant pairs_left(cursors.items(), pairs.columns.size) + Int(not blocks.is_empty())
      <= left_before
    decreases pairs_left(cursors.items(), pairs.columns.size)

    (line, columns) = pairs.next_run(cursor)
    added = add_row(edit bins, window, line, columns)
    blocks.add_all(window.blocks_of(line, columns[..added]))
    column = cursor.column + added
    if column < pairs.columns.size {
      cursors.replace_first(pairs.cursor_at(cursor.row, column), is_lighter)
    } else {
      cursors.pop(is_lighter)
    }
  }

  blocks
}

// Every row is paired with every column. In a square they're the same lines, so two different lines
// are paired just once, and that counts twice.
type Pairs { rows: [Line], columns: [Line], is_square: Bool }

// The line `rows[row]` has yet to be paired with `columns[column..]`, and the first of those sums
// is `next_mass`.
type Cursor { row: Size, column: Size, next_mass: F64 }

fn Pairs.first_cursors(self) -> Heap<Cursor> {
  proved require @rows.size <= @columns.size
  claim every each in result.items() { each.is_in(self) }

  var cursors = Heap<Cursor>()
  for row in 0..@rows.size {
    cursors.push(@cursor_at(row, if @is_square { row } else { 0 }), is_lighter)
  }

  cursors
}

fn Pairs.cursor_at(self, row: Size, column: Size) -> Cursor {
  require row < @rows.size, column < @columns.size

  Cursor { row, column, next_mass: @rows[row].mass + @columns[column].mass }
}

// Returns the cursor's line, and the columns that it can be paired with next. In a square, a line
// meets itself once, and then each heavier line for both of them.
fn Pairs.next_run(self, cursor: Cursor) -> (Line, [Line]) {
  proved require cursor.is_in(self)

  (line, rest) = (@rows[cursor.row], @columns[cursor.column..])
  if not @is_square { return (line, rest) }
  if cursor.column == cursor.row { return (line, rest[..1]) }
  (Line { ..line, probability: 2.0 * line.probability }, rest)
}

fn is_lighter(a: Cursor, b: Cursor) -> Bool { a.next_mass < b.next_mass }

spec fn Cursor.is_in(self, pairs: Pairs) -> Bool {
  @row < pairs.rows.size
    and @column < pairs.columns.size
    and identical(@next_mass, pairs.rows[@row].mass + pairs.columns[@column].mass)
}

spec fn pairs_left(cursors: [Cursor], columns: Int) -> Int {
  claim result >= 0

  cursors.sum(cursor => max(columns - cursor.column, 0))
}
