// Searches the lines for the valleys that part one peak from the next. It's proved to end without a
// panic, but where it finds the valleys is only tested.
//
// Think of each line as a triangle whose width at half height is its mass over the resolution, and
// of the signal as their sum. Two lines alone then have a dip between them exactly when they're at
// least that width apart, whatever their heights. Where there are many lines, one that's faint
// enough to be pruned can't fill the dip between two strong ones, so the answer doesn't depend on
// which were pruned.
//
// A row of lines that are each too close to the next gives a rippled signal, so a dip alone doesn't
// part two peaks. That takes a valley, which is a low stretch at least a width across, or a
// narrower one that's deeper than an even row's ripples can be.

part broad_valleys, narrow_valleys

import ./instrument { Instrument, are_apart, max_blur }
import ./lines { Line, total_of }

// Made-up elements give heights and distances that are exactly equal. Rounding and pruning would
// settle those differently at each cutoff, so the search takes any two this near as a tie.
const tie_fraction = 1e-5

fn exceeds(a: F64, b: F64) -> Bool { a > b * (1.0 + tie_fraction) }

// Returns whether each line is the first one after a valley, other than an empty gap.
pub fn find_starts(lines: [Line], instrument: Instrument) -> List<Bool> {
  claim result.size == lines.size

  // Each row between two empty gaps is searched alone. A heavier line's triangle is a little wider,
  // so it could reach back across a gap.
  var is_start = List<Bool>()
  for at in 0..lines.size {
    if at + 1 < lines.size and not are_apart(lines, at, at + 1, instrument) { continue }
    is_start.append(starts_in_row(lines[is_start.size..at + 1], instrument))
  }

  is_start
}

// The same, for one row. Its first line always starts a peak, so that one may be marked either way.
fn starts_in_row(lines: [Line], instrument: Instrument) -> List<Bool> {
  require not lines.is_empty()
  claim result.size == lines.size

  // Most rows are too narrow to have a valley.
  if not are_apart(lines, 0, lines.size - 1, instrument) { return List.filled(lines.size, false) }

  // Pruning may or may not have taken a drowned line, so the passes only look at the others.
  visible = visible_in(lines, instrument)

  // The first pass finds most valleys, by looking at the signal where there's a line.
  var is_parted = part_at_broad_valleys(visible.lines, visible.signals, instrument)

  // It can miss or misplace the slight dip between two lines that are only just apart.
  part_close_pairs(edit is_parted, visible.lines, visible.signals, instrument)

  // Neither of those sees a valley with no line in it, so the last searches each run that's left.
  part_at_narrow_valleys(edit is_parted, visible.lines, instrument)

  // `is_parted` goes by the visible lines. In the row, each cut is made at that line's foot.
  var is_start = List.filled(lines.size, false)
  for at, foot in visible.feet { is_start[foot] = is_parted[at] }
  is_start
}

// The lines of a row that aren't drowned, with the signal at each. A line's foot is an index in the
// row. It's the first of the drowned lines that lead up to that line, or else the line itself.
type Visible { lines: List<Line> = [], signals: List<Signal> = [], feet: List<Size> = [] }

fn visible_in(row: [Line], instrument: Instrument) -> Visible {
  claim result.lines.size == result.signals.size == result.feet.size
  claim every foot in result.feet { foot < row.size }

  var visible = Visible {}, foot = 0
  for at, line in row {
    signal = signal_at(row, at, instrument)
    if is_drowned(line, signal) {
      if not exceeds(signal.weight_after, signal.weight_before) { foot = at + 1 }
      continue
    }

    visible.lines.push(line)
    visible.signals.push(signal)
    visible.feet.push(foot)
    foot = at + 1
  }

  visible
}

// A line is drowned if it's under this fraction of the lines within a width of it, on each side.
const drowned_fraction = 1e-6

// The signal is only looked at where there's a line, so even one that adds nothing to it could tip
// a close call. Whether such a line was pruned depends on the cutoff, so it gets no say.
fn is_drowned(line: Line, signal: Signal) -> Bool {
  exceeds(drowned_fraction * min(signal.weight_before, signal.weight_after), line.probability)
}

// What the lines within one width of a line add up to there.
type Signal { height: F64, weight_before: F64, weight_after: F64 }

// This adds each window up afresh. A running total would be quicker, but a tall peak would leave a
// rounding error in it that swamps the faint peaks after it.
fn signal_at(lines: [Line], at: Size, instrument: Instrument) -> Signal {
  require at < lines.size

  here = lines[at]
  var signal = Signal { height: here.probability, weight_before: 0.0, weight_after: 0.0 }
  for other in reverse lines[..at] {
    if instrument.separates(other.mass, here.mass) { break }
    signal.height += other.probability * overlap(other.mass, here.mass, instrument)
    signal.weight_before += other.probability
  }

  for other in lines[at + 1..] {
    if instrument.separates(here.mass, other.mass) { break }
    signal.height += other.probability * overlap(here.mass, other.mass, instrument)
    signal.weight_after += other.probability
  }

  signal
}

fn overlap(lighter: F64, heavier: F64, instrument: Instrument) -> F64 {
  1.0 - (heavier - lighter) / instrument.width_at(lighter)
}

fn distance(lines: [Line], a: Size, b: Size) -> F64 { (lines[a].mass - lines[b].mass).abs() }

// A line stands alone if the lines within a width, on each side, are under this fraction of it.
const faint_fraction = 1.0 / 8.0

// Two lines that stand alone are a close pair if they're under this many widths apart.
const close_pair_widths = 1.25

// Cuts each close pair halfway. Its triangles barely dip, so a faint line can fill that dip, or
// move it so near one end that the peaks' centers are too close.
fn part_close_pairs(
  edit is_parted: [Bool],
  lines: [Line],
  signals: [Signal],
  instrument: Instrument,
) {
  require is_parted.size == signals.size == lines.size

  var alone = List<Size>()
  for at, signal in signals {
    if exceeds(
      faint_fraction * lines[at].probability,
      max(signal.weight_before, signal.weight_after),
    ) {
      alone.push(at)
    }
  }

  for i in 1..alone.size {
    (left, right) = (alone[i - 1], alone[i])
    gap = distance(lines, left, right)
    if gap >= close_pair_widths * instrument.width_at(lines[left].mass) { continue }

    var cut = left + 1
    while cut < right and not exceeds(distance(lines, left, cut), gap / 2.0) { cut += 1 }
    for at in left + 1..=right { is_parted[at] = at == cut }
  }
}
