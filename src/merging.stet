// Merges the lines that an instrument can't separate.
//
// Think of each line as a triangle whose width at half height is its mass over the resolution, and
// of the signal as their sum. Two lines alone then have a dip between them exactly when they're at
// least that width apart, whatever their heights. Where there are many lines, one that's faint
// enough to be pruned can't fill the dip between two strong ones, so the answer doesn't depend on
// which were pruned.
//
// A row of lines that are each too close to the next gives a rippled signal, so a dip alone doesn't
// part two peaks. That takes a valley, which is a low stretch at least a width across, or a
// narrower one that's deeper than an even row's ripples can be.

part merging_rules

import ./instrument { Instrument, are_apart, max_blur, wider_gap_is_separated }
import ./lines { Line, is_total_of, total_of }

// Returns the peaks that the instrument shows, each at the weighted center of a run of the lines.
// Both lists are sorted by mass.
pub fn merge(lines: [Line], instrument: Instrument) -> List<Line> {
  claim every i in 1..result.size { instrument.separates(result[i - 1].mass, result[i].mass) }

  // Every line is in just one peak, and no peak reaches across a gap that can be separated.
  claim is_merged_from(result, lines, instrument)
  claim if is_within_a_width(lines, instrument) { result.size == 1 }
  claim if lines.all(line => line.mass > 0.0) {
    every peak in result { peak.mass > 0.0 }
  }

  claim never panics
  claim terminates

  peaks = gather(lines, find_starts(lines, instrument), instrument)
  prove if is_within_a_width(lines, instrument) { peaks.size == 1 } by {
    close_lines_are_one_peak(peaks, lines, instrument)
  }

  peaks
}

// Made-up elements give heights and distances that are exactly equal. Rounding and pruning would
// settle those differently at each cutoff, so the search takes any two this near as a tie.
const tie_fraction = 1e-5

fn exceeds(a: F64, b: F64) -> Bool { a > b * (1.0 + tie_fraction) }

// Returns whether each line is the first one after a valley, other than an empty gap.
fn find_starts(lines: [Line], instrument: Instrument) -> List<Bool> {
  claim result.size == lines.size

  // Each row between two empty gaps is searched alone. A heavier line's triangle is a little wider,
  // so it could reach back across a gap.
  var is_start = List<Bool>()
  for at in 0..lines.size {
    if at + 1 < lines.size and not are_apart(lines, at, at + 1, instrument) { continue }
    is_start.append(starts_in_row(lines[is_start.size..at + 1], instrument))
  }

  is_start
}

fn starts_in_row(lines: [Line], instrument: Instrument) -> List<Bool> {
  require not lines.is_empty()
  claim result.size == lines.size

  // Most rows are too narrow to have a valley.
  if not are_apart(lines, 0, lines.size - 1, instrument) { return List.filled(lines.size, false) }

  // A visible line's foot is the first of the drowned lines that lead up to it, or else itself.
  var visible = List<Line>(), signals = List<Signal>(), feet = List<Size>(), foot = 0
  for at, line in lines {
    signal = signal_at(lines, at, instrument)
    if is_drowned(line, signal) {
      if not exceeds(signal.weight_after, signal.weight_before) { foot = at + 1 }
      continue
    }

    visible.push(line)
    signals.push(signal)
    feet.push(foot)
    foot = at + 1
  }

  humps = find_humps(visible, signals)
  var is_parted = List.filled(visible.size, false)
  for at, is_joined in join_ripples(visible, humps, instrument) {
    is_parted[humps[at].first] = not is_joined
  }

  part_close_pairs(edit is_parted, visible, signals, instrument)

  var is_start = List.filled(lines.size, false), first = 0
  for at in 0..visible.size {
    if at + 1 < visible.size and not is_parted[at + 1] { continue }
    is_start[feet[first]] = true
    for cut in narrow_valleys(visible[first..at + 1], instrument) {
      is_start[feet[first + cut]] = true
    }

    first = at + 1
  }

  is_start
}

// A line is drowned if it's under this fraction of the lines within a width of it, on each side.
const drowned_fraction = 1e-6

// The signal is only looked at where there's a line, so even one that adds nothing to it could tip
// a close call. Whether such a line was pruned depends on the cutoff, so it gets no say.
fn is_drowned(line: Line, signal: Signal) -> Bool {
  exceeds(drowned_fraction * min(signal.weight_before, signal.weight_after), line.probability)
}

// What the lines within one width of a line add up to there.
type Signal { height: F64, weight_before: F64, weight_after: F64 }

// This adds each window up afresh. A running total would be quicker, but a tall peak would leave a
// rounding error in it that swamps the faint peaks after it.
fn signal_at(lines: [Line], at: Size, instrument: Instrument) -> Signal {
  require at < lines.size

  here = lines[at]
  var signal = Signal { height: here.probability, weight_before: 0.0, weight_after: 0.0 }
  for other in reverse lines[..at] {
    if instrument.separates(other.mass, here.mass) { break }
    signal.height += other.probability * overlap(other.mass, here.mass, instrument)
    signal.weight_before += other.probability
  }

  for other in lines[at + 1..] {
    if instrument.separates(here.mass, other.mass) { break }
    signal.height += other.probability * overlap(here.mass, other.mass, instrument)
    signal.weight_after += other.probability
  }

  signal
}

fn overlap(lighter: F64, heavier: F64, instrument: Instrument) -> F64 {
  1.0 - (heavier - lighter) / instrument.width_at(lighter)
}

// The lines between two dips in the signal. `first`, `last` and `top` are indexes of lines.
type Hump { first: Size, last: Size, top: Size, top_height: F64 }

fn find_humps(lines: [Line], signals: [Signal]) -> List<Hump> {
  require signals.size == lines.size
  claim every hump in result { hump.is_within(lines.size) }

  var humps = List<Hump>(), was_falling = true
  for at, line in lines {
    signal = signals[at]

    // All triangles have the same slope for their weight, so the signal rises toward the side that
    // has more weight. Between two lines it can turn upward, but never downward. A level stretch
    // counts as falling.
    was_rising = exceeds(signal.weight_after + line.probability, signal.weight_before)
    if humps.is_empty() or (was_falling and was_rising) {
      humps.push(Hump { first: at, last: at, top: at, top_height: signal.height })
    } else {
      edit hump = humps[humps.size - 1]
      hump.last = at
      if exceeds(signal.height, hump.top_height) {
        (hump.top, hump.top_height) = (at, signal.height)
      }
    }

    was_falling = not exceeds(signal.weight_after, signal.weight_before + line.probability)
  }

  humps
}

// A hump joins the next higher one, unless there's a valley between them. It joins on only one
// side, or a ripple at the bottom of a valley would bridge the peaks on either side. Returns
// whether each hump is joined to the one before.
fn join_ripples(lines: [Line], humps: [Hump], instrument: Instrument) -> List<Bool> {
  proved require every hump in humps { hump.is_within(lines.size) }
  claim result.size == humps.size

  var is_joined = List.filled(humps.size, false)
  for at, sides in next_higher(lines, humps, instrument) {
    top = humps[at].top

    // A nearby top shows which slope a hump is on. Of a distant one, only the foot does.
    chosen = nearest(
      sides.filter(side => not are_apart(lines, top, humps[side].top, instrument)),
      side => distance(lines, top, humps[side].top),
    )
      else nearest(
        sides.filter(side => not has_valley(lines, top, humps[side].top, instrument)),
        side => distance(lines, top, top.clamp(humps[side].first, humps[side].last)),
      )
      else continue
    is_joined[min(at, chosen) + 1..max(at, chosen) + 1].fill(true)
  }

  is_joined
}

// Returns the nearer of up to two sides, or the first if they tie.
inline fn nearest(sides: [Size], distance_to: fn(Size) -> F64) -> Size? {
  (first, last) = (try sides.first(), try sides.last())
  if exceeds(distance_to(first), distance_to(last)) { last } else { first }
}

// Returns, for each hump, the next higher one on each side that has one. Of two humps that are
// equally high, the lighter counts as higher.
fn next_higher(lines: [Line], humps: [Hump], instrument: Instrument) -> List<List<Size>> {
  proved require every hump in humps { hump.is_within(lines.size) }
  claim result.size == humps.size
  claim every sides in result {
    every side in sides { side < humps.size }
  }

  var higher = List.filled(humps.size, List<Size>()), unbeaten = List<Size>()
  for at, hump in humps {
    // A gap between visible lines is always a valley, so this only saves looking for one.
    if at > 0 and are_apart(lines, humps[at - 1].last, hump.first, instrument) { unbeaten.clear() }
    while unbeaten.last() is some(earlier) and exceeds(hump.top_height, humps[earlier].top_height) {
      higher[earlier].push(at)
      _ = unbeaten.pop()
    }

    if unbeaten.last() is some(earlier) { higher[at].push(earlier) }
    unbeaten.push(at)
  }

  higher
}

// A triangle of this fraction of a width takes in an isotope peak's fine structure, but little of
// the peaks beside it.
const close_up = 1.0 / 4.0

// Seen close up, a peak is in a valley if it's under this fraction of the peaks on both sides. The
// margin is for the uneven way that fine structure falls into bins.
const valley_fraction = 7.0 / 8.0

// Whether there's a valley between two lines that are the tops of humps.
//
// The triangles here keep one width all the way. If evenly spaced peaks rise to one top and fall,
// their heights then do too, so none is lower than both ends, and they can't have a valley.
fn has_valley(lines: [Line], start: Size, end: Size, instrument: Instrument) -> Bool {
  require start < lines.size, end < lines.size

  width = instrument.width_at(lines[start].mass)
  narrow = close_up * width

  // Faint peaks on the slope of a tall one have a high signal, so it takes a close look to see
  // their valley. A top can itself be a faint line, between two strong ones.
  first = strongest_near(lines, start, width / 2.0)
  last = strongest_near(lines, end, width / 2.0)
  weaker = min(height_at(lines, first, narrow), height_at(lines, last, narrow))
  of_peaks = Level { width: narrow, height: valley_fraction * weaker, climb: narrow }
  if has_gap(lines, first, last, of_peaks, instrument) { return true }

  // The signal shows a shallower valley, if it's deeper than blurring a peak could explain.
  lower = min(height_at(lines, start, width), height_at(lines, end, width))
  of_signal = Level { width, height: lower - max_blur * weaker, climb: 0.0 }
  has_gap(lines, start, end, of_signal, instrument)
}

// A line reaches a level if triangles of this `width` add up to this `height` there. It then stands
// for the highest line within `climb` of it, so that a peak's fringe doesn't narrow a gap.
type Level { width: F64, height: F64, climb: F64 }

// Whether the lines that reach a level, from `start` to `end`, leave a gap that can be separated.
fn has_gap(lines: [Line], start: Size, end: Size, level: Level, instrument: Instrument) -> Bool {
  require start < lines.size, end < lines.size

  var at = start, reached = start
  while at != end {
    decreases (end - at).abs()

    at += (end - at).sign()
    if are_apart(lines, reached, at, instrument) { return true }
    if exceeds(level.height, height_at(lines, at, level.width)) { continue }

    // Climbing is slow, and can't make a gap out of a short step.
    if distance(lines, reached, at) > level.climb {
      (behind, ahead) = (climbed(lines, reached, level), climbed(lines, at, level))
      if are_apart(lines, behind, ahead, instrument) { return true }
    }

    reached = at
  }

  false
}

fn climbed(lines: [Line], at: Size, level: Level) -> Size {
  require at < lines.size
  claim result < lines.size

  best_near(lines, at, level.climb, other => height_at(lines, other, level.width))
}

fn strongest_near(lines: [Line], at: Size, radius: F64) -> Size {
  require at < lines.size
  claim result < lines.size

  best_near(lines, at, radius, other => lines[other].probability)
}

// Returns the line that scores highest, of those within `radius` of this one.
fn best_near(lines: [Line], at: Size, radius: F64, score_of: fn(Size) -> F64) -> Size {
  require at < lines.size

  (first, end) = lines_near(lines, at, radius)
  var best = at, highest = 0.0
  for other in first..end {
    score = score_of(other)
    if exceeds(score, highest) { (best, highest) = (other, score) }
  }

  best
}

// Returns what the lines add up to at one of them, if each is a triangle of the given width.
fn height_at(lines: [Line], at: Size, width: F64) -> F64 {
  require at < lines.size

  (first, end) = lines_near(lines, at, width)
  here = lines[at].mass
  lines[first..end].sum(line => line.probability * (1.0 - (line.mass - here).abs() / width))
}

// Returns the range of the lines that are less than `radius` from this one, which it includes.
fn lines_near(lines: [Line], at: Size, radius: F64) -> (Size, Size) {
  require at < lines.size
  claim result.0 <= at < result.1 <= lines.size

  var first = at, end = at + 1
  while first > 0 and distance(lines, first - 1, at) < radius { first -= 1 }
  while end < lines.size and distance(lines, at, end) < radius { end += 1 }
  (first, end)
}

fn distance(lines: [Line], a: Size, b: Size) -> F64 { (lines[a].mass - lines[b].mass).abs() }

// A line stands alone if the lines within a width, on each side, are under this fraction of it.
const faint_fraction = 1.0 / 8.0

// Two lines that stand alone are a close pair if they're under this many widths apart.
const close_pair_widths = 1.25

// Cuts each close pair halfway. Its triangles barely dip, so a faint line can fill that dip, or
// move it so near one end that the peaks' centers are too close.
fn part_close_pairs(
  edit is_parted: [Bool],
  lines: [Line],
  signals: [Signal],
  instrument: Instrument,
) {
  require is_parted.size == signals.size == lines.size

  var alone = List<Size>()
  for at, signal in signals {
    if exceeds(
      faint_fraction * lines[at].probability,
      max(signal.weight_before, signal.weight_after),
    ) {
      alone.push(at)
    }
  }

  for i in 1..alone.size {
    (left, right) = (alone[i - 1], alone[i])
    gap = distance(lines, left, right)
    if gap >= close_pair_widths * instrument.width_at(lines[left].mass) { continue }

    var cut = left + 1
    while cut < right and not exceeds(distance(lines, left, cut), gap / 2.0) { cut += 1 }
    for at in left + 1..=right { is_parted[at] = at == cut }
  }
}

// A valley that's under a width across may have no line in it, so this looks at the signal between
// a run's lines. Returns the first line after each such valley.
fn narrow_valleys(run: [Line], instrument: Instrument) -> List<Size> {
  require not run.is_empty()
  claim every cut in result { cut < run.size }

  // Bells are slow to add up, so the lines in each 16th of a width share one. Those cells are
  // counted from the run's center, since pruning would move its ends.
  center = total_of(run).mass
  cells = run.map(line => ((line.mass / center).ln() * instrument.resolution / max_blur).round())
  var bells = List<Line>(), firsts = List<Size>(), first = 0
  for at in 0..run.size {
    if at + 1 < run.size and cells[at + 1] == cells[at] { continue }
    bells.push(total_of(run[first..at + 1]))
    firsts.push(first)
    first = at + 1
  }

  deep_dips(bells, instrument).map(at => firsts[at])
}

// How many times the signal is looked at in a gap that's a width across.
const looks_per_width = 8

// Returns the first line after each place where the lines' bells dip far enough to be a valley.
fn deep_dips(lines: [Line], instrument: Instrument) -> List<Size> {
  claim every dip in result { dip < lines.size }

  // `top` is the highest point since the last dip, and `floor` is the lowest point since that.
  var dips = List<Size>(), top = 0.0, floor = 0.0, after_floor = 0
  for at in 1..lines.size {
    (low, gap) = (lines[at - 1].mass, distance(lines, at - 1, at))
    widths = gap / instrument.width_at(low)
    looks = (widths * F64(looks_per_width)).ceil().to_int_clamped(1, looks_per_width)
    for look in 0..looks {
      height = bells_at(lines, low + gap * (F64(look) + 0.5) / F64(looks), instrument)
      is_past_dip = floor < valley_fraction * min(top, height)
      if is_past_dip { dips.push(after_floor) }
      if is_past_dip or height > top { (top, floor) = (height, height) }
      if exceeds(floor, height) { (floor, after_floor) = (height, at) }
    }
  }

  dips
}

// Returns what the lines add up to at any mass, if each is a Gaussian bell. In an even row whose
// gaps are under 15/16 of a width, bells dip by under 7% between lines, and triangles by up to 20%.
fn bells_at(lines: [Line], mass: F64, instrument: Instrument) -> F64 {
  require not lines.is_empty()

  width = instrument.width_at(mass)
  var height = 0.0
  for line in lines[lines.partition_point(other => other.mass < mass - 2.0 * width)..] {
    if line.mass > mass + 2.0 * width { break }
    height += line.probability * (-4.0 * ((line.mass - mass) / width).powi(2)).exp2()
  }

  // A wider bell is lower, or a level row would seem to rise.
  height * (lines[0].mass / mass)
}

// Makes a peak of the lines from each start to the next. Its claims hold whatever the starts are,
// so the search for valleys can change without a new proof.
fn gather(lines: [Line], is_start: [Bool], instrument: Instrument) -> List<Line> {
  require is_start.size == lines.size
  claim every i in 1..result.size { instrument.separates(result[i - 1].mass, result[i].mass) }
  claim is_merged_from(result, lines, instrument)

  var peaks = List<Line>(), cuts: List<Size> = [0]
  for at in 0..lines.size {
    // Each peak so far is made of the lines from one cut to the next.
    invariant are_peaks_of(peaks, lines, cuts, instrument)

    // Those peaks are already apart.
    invariant every i in 1..peaks.size { instrument.separates(peaks[i - 1].mass, peaks[i].mass) }
    invariant cuts[peaks.size] <= at and (at < lines.size or cuts[peaks.size] == at)

    // The lines since the last cut have no gap.
    invariant is_unbroken(lines, cuts[peaks.size], min(at + 1, lines.size), instrument)

    end = at + 1
    if end < lines.size and not is_start[end] and not are_apart(lines, at, end, instrument) {
      continue
    }

    // Two lopsided humps can have their tops a width apart, and their centers closer than that.
    var peak = total_of(lines[cuts[peaks.size]..end])
    while peaks.last() is some(last) and not instrument.separates(last.mass, peak.mass) {
      // The peaks before this one are finished.
      invariant are_peaks_of(peaks, lines, cuts, instrument)

      // A gap between the two runs would have kept their centers apart, so together they have none.
      invariant is_peak_of(peak, lines, cuts[peaks.size], end, instrument)

      proof close_peaks_have_no_gap(
        last,
        peak,
        lines,
        cuts[peaks.size - 1],
        cuts[peaks.size],
        end,
        instrument,
      )
      _ = peaks.pop()
      _ = cuts.pop()
      peak = total_of(lines[cuts[peaks.size]..end])
    }

    peaks.push(peak)
    cuts.push(end)
  }

  peaks
}
