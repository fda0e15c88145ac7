// Finds the distribution of the sum of two masses. Nearly all of a prediction's time goes here.

// One mass that a molecule or a part of it can have, and how likely that is.
pub data Line { mass: F64, probability: F64 }

// The sums are collected in a window of this many bins, which is small enough to stay in the cache.
const window_size = 4096

// `moment` is the total of each probability times its distance from the start of the window.
// Both fields are multiplied by `bin_scale`.
type Bin { probability: F64 = 0.0, moment: F64 = 0.0 }

// Keeps the least probability times the least distance from underflowing. It's a power of two, so
// it changes no digit.
const bin_scale = (2.0).powi(400)

// The line `rows[row]` has yet to be paired with `columns[column..]`, and the first of those sums
// is `next_mass`.
type Cursor { row: Size, column: Size, next_mass: F64 }

// Pairs each line of `a` with each of `b`. Sums that fall in the same bin become one line at their
// weighted center, which is less than `bin_width` from each. All three lists are sorted by mass.
pub fn convolve(a: [Line], b: [Line], bin_width: F64) -> List<Line> {
  claim never panics except [arithmetic_broke]
  claim terminates

  (rows, columns) = if a.size <= b.size { (a, b) } else { (b, a) }
  sums_of(rows, columns, bin_width, is_square: false)
}

// Convolves the lines with themselves, in half the time.
pub fn square(lines: [Line], bin_width: F64) -> List<Line> {
  claim never panics except [arithmetic_broke]
  claim terminates

  sums_of(lines, lines, bin_width, is_square: true)
}

// The window jumps to the lightest sum that's left, so empty stretches cost neither time nor
// memory, however narrow the bins are.
fn sums_of(rows: [Line], columns: [Line], bin_width: F64, is_square: Bool) -> List<Line> {
  proved require rows.size <= columns.size

  if not bin_width > 0.0 { arithmetic_broke("a bin has no width") }

  var cursors = Heap<Cursor>(), bins = List.filled(window_size, Bin {}), sums = List<Line>()
  for row, line in rows {
    column = if is_square { row } else { 0 }
    cursors.push(Cursor { row, column, next_mass: line.mass + columns[column].mass }, is_lighter)
  }

  while cursors.peek() is some(lightest) {
    decreases pairs_left(cursors.items(), columns.size)

    window = Window(lightest.next_mass, bin_width)
    spec left_before = pairs_left(cursors.items(), columns.size)
    var bins_used = 0
    while cursors.peek() is some(cursor) and window.bin_of(cursor.next_mass) is not none {
      invariant every each in cursors.items() { each.is_at(rows, columns) }
      invariant 0 <= bins_used <= bins.size == window_size
      invariant pairs_left(cursors.items(), columns.size) + min(bins_used, 1) <= left_before
      decreases pairs_left(cursors.items(), columns.size)

      // In a square, a line meets itself once, and then each heavier line for both of them.
      row = cursor.row
      end = if is_square and cursor.column == row { row + 1 } else { columns.size }
      times = if is_square and cursor.column > row { 2.0 } else { 1.0 }
      line = Line { mass: rows[row].mass, probability: times * rows[row].probability }

      column = cursor.column + add_row(edit bins, window, line, columns[cursor.column..end])
      last_bin = window.bin_of(line.mass + columns[column - 1].mass) else panic("it was just added")
      bins_used = max(bins_used, last_bin + 1)
      if columns.get(column) is some(next) {
        cursors.replace_first(Cursor { row, column, next_mass: line.mass + next.mass }, is_lighter)
      } else {
        cursors.pop(is_lighter)
      }
    }

    if bins_used == 0 {
      arithmetic_broke("a sum isn't in the window that starts at it")
    }

    drain(edit bins[..bins_used], window, edit sums)
  }

  // The centers of neighboring bins are in order, unless rounding has swapped them.
  if not sums.is_sorted_by(line => line.mass) { sums.sort_by(line => line.mass) }
  sums
}

// The library's only panic. The limits on masses and settings are meant to keep every number far
// from overflowing or vanishing, but that's only tested.
pub fn arithmetic_broke(what: Str) -> never { panic("{what}") }

spec fn Cursor.is_at(self, rows: [Line], columns: [Line]) -> Bool {
  @row < rows.size
    and @column < columns.size
    and identical(@next_mass, rows[@row].mass + columns[@column].mass)
}

spec fn pairs_left(cursors: [Cursor], columns: Int) -> Int {
  claim result >= 0

  cursors.sum(cursor => max(columns - cursor.column, 0))
}

fn is_lighter(a: Cursor, b: Cursor) -> Bool { a.next_mass < b.next_mass }

// `start` is the lightest sum in the window, and `offset` is how far it lies into the first bin.
type Window { start: F64, offset: F64, bins_per_dalton: F64 }

// The bins' edges are at multiples of their width. If they were counted from the lightest sum,
// pruning that one faint line would move them all, and so change the tall peaks.
fn Window.new(start: F64, bin_width: F64) -> Window {
  position = start / bin_width
  Window { start, offset: position - position.floor(), bins_per_dalton: 1.0 / bin_width }
}

// Returns none for a mass that's past the window's end.
fn Window.bin_of(self, mass: F64) -> Int? {
  position = (mass - @start) * @bins_per_dalton + @offset
  if position < F64(window_size) { position.to_int_clamped(0, window_size - 1) } else { none }
}

// Pairs a line with as many of `columns` as give a sum in the window, and returns how many that is.
fn add_row(edit bins: [Bin], window: Window, line: Line, columns: [Line]) -> Size {
  require bins.size == window_size
  claim result <= columns.size
  claim if result > 0 {
    window.bin_of(line.mass + columns[result - 1].mass) is not none
  }

  claim if result < columns.size { window.bin_of(line.mass + columns[result].mass) is none }

  scaled = line.probability * bin_scale
  for at, other in columns {
    mass = line.mass + other.mass
    edit bin = bins[window.bin_of(mass) else return at]
    probability = scaled * other.probability
    bin.probability += probability
    bin.moment += probability * (mass - window.start)
  }

  columns.size
}

// Turns the bins into lines, and empties them. A probability too small for a normal F64 has lost
// the digits that its center depends on, so it counts as zero.
fn drain(edit bins: [Bin], window: Window, edit sums: List<Line>) {
  for edit bin in bins {
    if bin.probability >= F64.smallest_normal() * bin_scale {
      mass = window.start + bin.moment / bin.probability
      sums.push(Line { mass, probability: bin.probability / bin_scale })
    }

    bin = Bin {}
  }
}
