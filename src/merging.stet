// Merges the lines that an instrument can't separate.
//
// Think of each line as a triangle whose width at half height is its mass over the resolution, and
// of the signal as their sum. Two lines alone then have a dip between them exactly when they're at
// least that width apart, whatever their heights. Where there are many lines, a faint one can't
// fill the dip between two strong ones, so the answer doesn't depend on which faint ones were
// pruned.

import ./convolution { Line }

pub data Instrument { resolution: F64 }

// How far the lines may be from their true masses, as a fraction of a peak's width.
pub const max_blur = 1.0 / 16.0

// Lets a gap of exactly one width count as one, though its masses were rounded.
const rounding_slack = 1e-14

// Returns the smallest gap above `mass` that the instrument can separate.
pub fn Instrument.width_at(self, mass: F64) -> F64 { mass * (1.0 / @resolution - rounding_slack) }

pub fn Instrument.separates(self, lighter: F64, heavier: F64) -> Bool {
  heavier - lighter >= @width_at(lighter)
}

// Returns the peaks that the instrument shows, each at the weighted center of a run of the lines.
// Both lists are sorted by mass.
pub fn merge(lines: [Line], instrument: Instrument) -> List<Line> {
  claim every i in 1..result.size { instrument.separates(result[i - 1].mass, result[i].mass) }

  humps = find_humps(lines, instrument)
  is_joined = join_ripples(humps, instrument)

  var groups = List<Line>()
  for at, hump in humps {
    if is_joined[at] {
      absorb(edit groups[groups.size - 1], hump.total)
    } else {
      groups.push(hump.total)
    }
  }

  merge_close_centers(groups, instrument)
}

// What the lines within one width of a line add up to there.
type Signal { height: F64, weight_before: F64, weight_after: F64 }

// This adds each window up afresh. A running total would be quicker, but a tall peak would leave a
// rounding error in it that swamps the faint peaks after it.
fn signal_at(lines: [Line], at: Size, instrument: Instrument) -> Signal {
  here = lines[at]
  var signal = Signal { height: here.probability, weight_before: 0.0, weight_after: 0.0 }
  for other in reverse lines[..at] {
    if instrument.separates(other.mass, here.mass) { break }
    signal.height += other.probability * overlap(other.mass, here.mass, instrument)
    signal.weight_before += other.probability
  }

  for other in lines[at + 1..] {
    if instrument.separates(here.mass, other.mass) { break }
    signal.height += other.probability * overlap(here.mass, other.mass, instrument)
    signal.weight_after += other.probability
  }

  signal
}

fn overlap(lighter: F64, heavier: F64, instrument: Instrument) -> F64 {
  1.0 - (heavier - lighter) / instrument.width_at(lighter)
}

// The lines between two dips in the signal, and the place and height of the top between those.
type Hump { total: Line, top_mass: F64, top_height: F64 }

fn find_humps(lines: [Line], instrument: Instrument) -> List<Hump> {
  var humps = List<Hump>(), was_falling = true
  for at, line in lines {
    signal = signal_at(lines, at, instrument)

    // All triangles have the same slope for their weight, so the signal rises toward the side that
    // has more weight. Between two lines it can turn upward, but never downward.
    was_rising = signal.weight_after + line.probability > signal.weight_before
    if was_falling and was_rising {
      humps.push(Hump { total: line, top_mass: line.mass, top_height: signal.height })
    } else {
      edit hump = humps[humps.size - 1]
      absorb(edit hump.total, line)
      if signal.height > hump.top_height {
        (hump.top_mass, hump.top_height) = (line.mass, signal.height)
      }
    }

    was_falling = signal.weight_after < signal.weight_before + line.probability
  }

  humps
}

// A row of lines that are each too close to the next gives a rippled signal. So a hump joins the
// nearest higher one that it can reach. It joins only one, or a ripple at the bottom of a dip would
// bridge the peaks on either side. Returns whether each hump is joined to the one before.
fn join_ripples(humps: [Hump], instrument: Instrument) -> List<Bool> {
  var is_joined = List.filled(humps.size, false)
  for at, hump in humps {
    nearest = [-1, 1]
        .filter_map(step => find_higher(humps, at, step, instrument))
        .min_by(higher => (humps[higher].top_mass - hump.top_mass).abs())
      else continue
    is_joined[min(at, nearest) + 1..max(at, nearest) + 1].fill(true)
  }

  is_joined
}

// Looks in one direction, for up to a width past the last hump that's level with this one. Of two
// humps that are equally high, the lighter counts as higher.
fn find_higher(humps: [Hump], start: Size, step: Int, instrument: Instrument) -> Size? {
  here = humps[start]
  var at = start + step, reached = here.top_mass
  while humps.get(at) is some(other) {
    if instrument.separates(min(reached, other.top_mass), max(reached, other.top_mass)) { break }
    if (other.top_height, start) > (here.top_height, at) { return at }
    if are_level(here, other) { reached = other.top_mass }
    at += step
  }

  none
}

// Whether two heights differ by no more than blurring the lines could explain. Without this, that
// noise would split the flat top of a wide envelope. A faint hump is level with next to nothing.
fn are_level(a: Hump, b: Hump) -> Bool {
  (a.top_height - b.top_height).abs() <= max_blur * min(a.total.probability, b.total.probability)
}

// Two lopsided humps can have their tops a width apart, and their centers closer than that.
fn merge_close_centers(groups: [Line], instrument: Instrument) -> List<Line> {
  var peaks = List<Line>()
  for group in groups {
    var peak = group
    while peaks.last() is some(last) and not instrument.separates(last.mass, peak.mass) {
      absorb(edit peak, last)
      _ = peaks.pop()
    }

    peaks.push(peak)
  }

  peaks
}

// Adds a line's probability to a peak, and moves the peak to their weighted center.
fn absorb(edit peak: Line, line: Line) {
  peak.probability += line.probability
  peak.mass += (line.mass - peak.mass) * (line.probability / peak.probability)
}
