// Collects sums of masses in bins, a window of them at a time.

part of convolution

// The sums are collected in a window of this many bins, which is small enough to stay in the cache.
const window_size = 4096

// The window is emptied in blocks of bins, and a u64 has a bit for each block.
const block_count = 64
const block_size = window_size / block_count

// The blocks that may have sums in them.
type Blocks { bits: u64 = 0 }

fn Blocks.up_to(last: Int) -> Blocks {
  require 0 <= last < block_count

  Blocks { bits: u64.max_value() >> (block_count - 1 - last) }
}

fn Blocks.add(edit self, block: Int) {
  require 0 <= block < block_count

  @bits |= u64(1) << block
}

fn Blocks.add_all(edit self, others: Blocks) { @bits |= others.bits }

fn Blocks.has(self, block: Int) -> Bool {
  require 0 <= block < block_count

  ((@bits >> block) & 1) != 0
}

fn Blocks.is_empty(self) -> Bool { @bits == 0 }

// `moment` is the total of each probability times its distance from the start of the window.
// Both fields are multiplied by `bin_scale`.
type Bin { probability: F64 = 0.0, moment: F64 = 0.0 }

// Keeps the least probability times the least distance from underflowing. It's a power of two, so
// it changes no digit.
const bin_scale = (2.0).powi(400)

// `start` is the lightest sum in the window, and `offset` is how far it lies into the first bin.
type Window { start: F64, offset: F64, bins_per_dalton: F64 }

// The bins' edges are at multiples of their width. If they were counted from the lightest sum,
// pruning that one faint line would move them all, and so change the tall peaks.
fn Window.new(start: F64, bin_width: F64) -> Window {
  position = start / bin_width
  Window { start, offset: position - position.floor(), bins_per_dalton: 1.0 / bin_width }
}

// Returns none for a mass that's past the window's end.
fn Window.bin_of(self, mass: F64) -> Int? {
  position = (mass - @start) * @bins_per_dalton + @offset
  if position < F64(window_size) { position.to_int_clamped(0, window_size - 1) } else { none }
}

// Returns the blocks that these sums may be in. Where they're far apart, looking through
// all the bins between them would take far longer than adding them did.
fn Window.blocks_of(self, line: Line, columns: [Line]) -> Blocks {
  require not columns.is_empty()
  proved require every other in columns { @bin_of(line.mass + other.mass) is not none }

  last = @block_of(line.mass + columns[columns.size - 1].mass)
  if 2 * columns.size > last { return Blocks.up_to(last) }

  var blocks = Blocks {}
  for other in columns { blocks.add(@block_of(line.mass + other.mass)) }
  blocks
}

fn Window.block_of(self, mass: F64) -> Int {
  proved require @bin_of(mass) is not none
  claim 0 <= result < block_count
  claim never panics

  (@bin_of(mass) else panic("it was just added")) / block_size
}

// Pairs a line with as many of `columns` as give a sum in the window, and returns how many that is.
fn add_row(edit bins: [Bin], window: Window, line: Line, columns: [Line]) -> Size {
  require bins.size == window_size
  claim result <= columns.size
  claim every other in columns[..result] { window.bin_of(line.mass + other.mass) is not none }
  claim if result < columns.size { window.bin_of(line.mass + columns[result].mass) is none }

  scaled = line.probability * bin_scale
  for at, other in columns {
    mass = line.mass + other.mass
    edit bin = bins[window.bin_of(mass) else return at]
    probability = scaled * other.probability
    bin.probability += probability
    bin.moment += probability * (mass - window.start)
  }

  columns.size
}

fn drain_blocks(edit bins: [Bin], blocks: Blocks, window: Window, edit sums: List<Line>) {
  require bins.size == window_size

  for block in 0..block_count {
    if not blocks.has(block) { continue }
    drain(edit bins[block * block_size..(block + 1) * block_size], window, edit sums)
  }
}

// Turns the bins into lines, and empties them. A probability too small for a normal F64 has lost
// the digits that its center depends on, so it counts as zero.
fn drain(edit bins: [Bin], window: Window, edit sums: List<Line>) {
  for edit bin in bins {
    if bin.probability >= F64.smallest_normal() * bin_scale {
      mass = window.start + bin.moment / bin.probability
      sums.push(Line { mass, probability: bin.probability / bin_scale })
    }

    bin = Bin {}
  }
}
