// Finds the distribution of the sum of two masses. Nearly all of a prediction's time goes here.

import ./arithmetic { arithmetic_broke }
import ./lines { Line }

// The sums are collected in a window of this many bins, which is small enough to stay in the cache.
const window_size = 4096

// The window is emptied in blocks of bins, and a u64 has a bit for each block.
const block_size = window_size / 64

// `moment` is the total of each probability times its distance from the start of the window.
// Both fields are multiplied by `bin_scale`.
type Bin { probability: F64 = 0.0, moment: F64 = 0.0 }

// Keeps the least probability times the least distance from underflowing. It's a power of two, so
// it changes no digit.
const bin_scale = (2.0).powi(400)

// The line `rows[row]` has yet to be paired with `columns[column..]`, and the first of those sums
// is `next_mass`.
type Cursor { row: Size, column: Size, next_mass: F64 }

// Pairs each line of `a` with each of `b`. Sums that fall in the same bin become one line at their
// weighted center, which is less than `bin_width` from each. All three lists are sorted by mass.
pub fn convolve(a: [Line], b: [Line], bin_width: F64) -> List<Line> {
  claim never panics except [arithmetic_broke]
  claim terminates

  (rows, columns) = if a.size <= b.size { (a, b) } else { (b, a) }
  sums_of(rows, columns, bin_width, is_square: false)
}

// Convolves the lines with themselves, in half the time.
pub fn square(lines: [Line], bin_width: F64) -> List<Line> {
  claim never panics except [arithmetic_broke]
  claim terminates

  sums_of(lines, lines, bin_width, is_square: true)
}

// The window jumps to the lightest sum that's left, so empty stretches cost neither time nor
// memory, however narrow the bins are.
fn sums_of(rows: [Line], columns: [Line], bin_width: F64, is_square: Bool) -> List<Line> {
  proved require rows.size <= columns.size

  if not bin_width > 0.0 { arithmetic_broke("a bin has no width") }

  var cursors = Heap<Cursor>(), bins = List.filled(window_size, Bin {}), sums = List<Line>()
  for row, line in rows {
    column = if is_square { row } else { 0 }
    cursors.push(Cursor { row, column, next_mass: line.mass + columns[column].mass }, is_lighter)
  }

  while cursors.peek() is some(lightest) {
    decreases pairs_left(cursors.items(), columns.size)

    window = Window(lightest.next_mass, bin_width)
    spec left_before = pairs_left(cursors.items(), columns.size)
    var blocks_used: u64 = 0
    while cursors.peek() is some(cursor) and window.bin_of(cursor.next_mass) is not none {
      invariant every each in cursors.items() { each.is_at(rows, columns) }
      invariant pairs_left(cursors.items(), columns.size) + Int(blocks_used != 0) <= left_before
      decreases pairs_left(cursors.items(), columns.size)

      // In a square, a line meets itself once, and then each heavier line for both of them.
      row = cursor.row
      end = if is_square and cursor.column == row { row + 1 } else { columns.size }
      times = if is_square and cursor.column > row { 2.0 } else { 1.0 }
      line = Line { mass: rows[row].mass, probability: times * rows[row].probability }

      column = cursor.column + add_row(edit bins, window, line, columns[cursor.column..end])
      blocks_used |= window.blocks_of(line, columns[cursor.column..column])
      if columns.get(column) is some(next) {
        cursors.replace_first(Cursor { row, column, next_mass: line.mass + next.mass }, is_lighter)
      } else {
        cursors.pop(is_lighter)
      }
    }

    if blocks_used == 0 {
      arithmetic_broke("a sum isn't in the window that starts at it")
    }

    for block in 0..64 {
      if ((blocks_used >> block) & 1) == 0 { continue }
      drain(edit bins[block * block_size..(block + 1) * block_size], window, edit sums)
    }
  }

  // The centers of neighboring bins are in order, unless rounding has swapped them.
  if not sums.is_sorted_by(line => line.mass) { sums.sort_by(line => line.mass) }
  sums
}

spec fn Cursor.is_at(self, rows: [Line], columns: [Line]) -> Bool {
  @row < rows.size
    and @column < columns.size
    and identical(@next_mass, rows[@row].mass + columns[@column].mass)
}

spec fn pairs_left(cursors: [Cursor], columns: Int) -> Int {
  claim result >= 0

  cursors.sum(cursor => max(columns - cursor.column, 0))
}

fn is_lighter(a: Cursor, b: Cursor) -> Bool { a.next_mass < b.next_mass }

// `start` is the lightest sum in the window, and `offset` is how far it lies into the first bin.
type Window { start: F64, offset: F64, bins_per_dalton: F64 }

// The bins' edges are at multiples of their width. If they were counted from the lightest sum,
// pruning that one faint line would move them all, and so change the tall peaks.
fn Window.new(start: F64, bin_width: F64) -> Window {
  position = start / bin_width
  Window { start, offset: position - position.floor(), bins_per_dalton: 1.0 / bin_width }
}

// Returns none for a mass that's past the window's end.
fn Window.bin_of(self, mass: F64) -> Int? {
  position = (mass - @start) * @bins_per_dalton + @offset
  if position < F64(window_size) { position.to_int_clamped(0, window_size - 1) } else { none }
}

// Returns a bit for each block that these sums may be in. Where they're far apart, looking through
// all the bins between them would take far longer than adding them did.
fn Window.blocks_of(self, line: Line, columns: [Line]) -> u64 {
  require not columns.is_empty()
  proved require every other in columns { @bin_of(line.mass + other.mass) is not none }

  last = @block_of(line.mass + columns[columns.size - 1].mass)
  if 2 * columns.size > last { return u64.max_value() >> (63 - last) }

  var blocks: u64 = 0
  for other in columns { blocks |= u64(1) << @block_of(line.mass + other.mass) }
  blocks
}

fn Window.block_of(self, mass: F64) -> Int {
  proved require @bin_of(mass) is not none
  claim 0 <= result < 64
  claim never panics

  (@bin_of(mass) else panic("it was just added")) / block_size
}

// Pairs a line with as many of `columns` as give a sum in the window, and returns how many that is.
fn add_row(edit bins: [Bin], window: Window, line: Line, columns: [Line]) -> Size {
  require bins.size == window_size
  claim result <= columns.size
  claim every other in columns[..result] { window.bin_of(line.mass + other.mass) is not none }
  claim if result < columns.size { window.bin_of(line.mass + columns[result].mass) is none }

  scaled = line.probability * bin_scale
  for at, other in columns {
    mass = line.mass + other.mass
    edit bin = bins[window.bin_of(mass) else return at]
    probability = scaled * other.probability
    bin.probability += probability
    bin.moment += probability * (mass - window.start)
  }

  columns.size
}

// Turns the bins into lines, and empties them. A probability too small for a normal F64 has lost
// the digits that its center depends on, so it counts as zero.
fn drain(edit bins: [Bin], window: Window, edit sums: List<Line>) {
  for edit bin in bins {
    if bin.probability >= F64.smallest_normal() * bin_scale {
      mass = window.start + bin.moment / bin.probability
      sums.push(Line { mass, probability: bin.probability / bin_scale })
    }

    bin = Bin {}
  }
}
