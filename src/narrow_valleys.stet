// Finds the valleys that are under a width across, but deeper than a row's ripples can be.

part of valleys

// Adds a cut at each narrow valley, searching each run of lines between two cuts alone.
fn part_at_narrow_valleys(edit is_parted: [Bool], lines: [Line], instrument: Instrument) {
  require is_parted.size == lines.size

  var first = 0
  for at in 0..lines.size {
    if at + 1 < lines.size and not is_parted[at + 1] { continue }
    for cut in narrow_valleys(lines[first..at + 1], instrument) { is_parted[first + cut] = true }
    first = at + 1
  }
}

// Bells are slow to add up, so the lines in each cell share one. A cell is this fraction of a
// width.
const cell_widths = 1.0 / 16.0

// A valley that's under a width across may have no line in it, so this looks at the signal between
// a run's lines. Returns the first line after each such valley.
fn narrow_valleys(run: [Line], instrument: Instrument) -> List<Size> {
  require not run.is_empty()
  claim every cut in result { cut < run.size }

  // The cells are counted from the run's center, since pruning would move its ends.
  center = total_of(run).mass
  cells = run.map(line => ((line.mass / center).ln() * instrument.resolution / cell_widths).round())
  var bells = List<Line>(), firsts = List<Size>(), first = 0
  for at in 0..run.size {
    if at + 1 < run.size and cells[at + 1] == cells[at] { continue }
    bells.push(total_of(run[first..at + 1]))
    firsts.push(first)
    first = at + 1
  }

  deep_dips(bells, instrument).map(at => firsts[at])
}

// How many times the signal is looked at in a gap that's a width across.
const looks_per_width = 8

// A dip is a valley if its floor is under this fraction of the tops on both sides. That's well
// clear of the ripples that bells give in an even row.
const deep_dip_fraction = 7.0 / 8.0

// Returns the first line after each place where the lines' bells dip far enough to be a valley.
fn deep_dips(lines: [Line], instrument: Instrument) -> List<Size> {
  claim every dip in result { dip < lines.size }

  // `top` is the highest point since the last dip, and `floor` is the lowest point since that.
  var dips = List<Size>(), top = 0.0, floor = 0.0, after_floor = 0
  for at in 1..lines.size {
    (low, gap) = (lines[at - 1].mass, distance(lines, at - 1, at))
    widths = gap / instrument.width_at(low)
    looks = (widths * F64(looks_per_width)).ceil().to_int_clamped(1, looks_per_width)
    for look in 0..looks {
      height = bells_at(lines, low + gap * (F64(look) + 0.5) / F64(looks), instrument)
      is_past_dip = floor < deep_dip_fraction * min(top, height)
      if is_past_dip { dips.push(after_floor) }
      if is_past_dip or height > top { (top, floor) = (height, height) }
      if exceeds(floor, height) { (floor, after_floor) = (height, at) }
    }
  }

  dips
}

// Returns what the lines add up to at any mass, if each is a Gaussian bell. In an even row whose
// gaps are under 15/16 of a width, bells dip by under 7% between lines, and triangles by up to 20%.
fn bells_at(lines: [Line], mass: F64, instrument: Instrument) -> F64 {
  require not lines.is_empty()

  width = instrument.width_at(mass)
  var height = 0.0
  for line in lines[lines.partition_point(other => other.mass < mass - 2.0 * width)..] {
    if line.mass > mass + 2.0 * width { break }
    height += line.probability * (-4.0 * ((line.mass - mass) / width).powi(2)).exp2()
  }

  // A wider bell is lower, or a level row would seem to rise.
  height * (lines[0].mass / mass)
}
