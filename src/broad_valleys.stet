// Finds the valleys that are at least a width across, and tells them from a row's ripples.

part of valleys

// Returns whether each line is the first one after a broad valley, or the first of all. It cuts the
// lines into humps at every dip, and then joins those that are only ripples.
fn part_at_broad_valleys(lines: [Line], signals: [Signal], instrument: Instrument) -> List<Bool> {
  require signals.size == lines.size
  claim result.size == lines.size

  humps = find_humps(lines, signals)
  var is_parted = List.filled(lines.size, false)
  for at, is_joined in join_ripples(lines, humps, instrument) {
    is_parted[humps[at].first] = not is_joined
  }

  is_parted
}

// The lines between two dips in the signal. `first`, `last` and `top` are indexes of lines.
type Hump { first: Size, last: Size, top: Size, top_height: F64 }

spec fn Hump.is_within(self, size: Int) -> Bool { @first <= @top <= @last < size }

fn find_humps(lines: [Line], signals: [Signal]) -> List<Hump> {
  require signals.size == lines.size
  claim every hump in result { hump.is_within(lines.size) }

  var humps = List<Hump>(), was_falling = true
  for at, line in lines {
    signal = signals[at]

    // All triangles have the same slope for their weight, so the signal rises toward the side that
    // has more weight. Between two lines it can turn upward, but never downward. A level stretch
    // counts as falling.
    was_rising = exceeds(signal.weight_after + line.probability, signal.weight_before)
    if humps.is_empty() or (was_falling and was_rising) {
      humps.push(Hump { first: at, last: at, top: at, top_height: signal.height })
    } else {
      edit hump = humps[humps.size - 1]
      hump.last = at
      if exceeds(signal.height, hump.top_height) {
        (hump.top, hump.top_height) = (at, signal.height)
      }
    }

    was_falling = not exceeds(signal.weight_after, signal.weight_before + line.probability)
  }

  humps
}

// A hump joins the next higher one, unless there's a valley between them. It joins on only one
// side, or a ripple at the bottom of a valley would bridge the peaks on either side. Returns
// whether each hump is joined to the one before.
fn join_ripples(lines: [Line], humps: [Hump], instrument: Instrument) -> List<Bool> {
  proved require every hump in humps { hump.is_within(lines.size) }
  claim result.size == humps.size

  var is_joined = List.filled(humps.size, false)
  for at, sides in next_higher(lines, humps, instrument) {
    top = humps[at].top

    // A nearby top shows which slope a hump is on. Of a distant one, only the foot does.
    chosen = nearest(
      sides.filter(side => not are_apart(lines, top, humps[side].top, instrument)),
      side => distance(lines, top, humps[side].top),
    )
      else nearest(
        sides.filter(side => not has_valley(lines, top, humps[side].top, instrument)),
        side => distance(lines, top, top.clamp(humps[side].first, humps[side].last)),
      )
      else continue
    is_joined[min(at, chosen) + 1..max(at, chosen) + 1].fill(true)
  }

  is_joined
}

// Returns the nearer of up to two sides, or the first if they tie.
inline fn nearest(sides: [Size], distance_to: fn(Size) -> F64) -> Size? {
  (first, last) = (try sides.first(), try sides.last())
  if exceeds(distance_to(first), distance_to(last)) { last } else { first }
}

// Returns, for each hump, the next higher one on each side that has one. Of two humps that are
// equally high, the lighter counts as higher.
fn next_higher(lines: [Line], humps: [Hump], instrument: Instrument) -> List<List<Size>> {
  proved require every hump in humps { hump.is_within(lines.size) }
  claim result.size == humps.size
  claim every sides in result {
    every side in sides { side < humps.size }
  }

  var higher = List.filled(humps.size, List<Size>()), unbeaten = List<Size>()
  for at, hump in humps {
    // A gap between visible lines is always a valley, so this only saves looking for one.
    if at > 0 and are_apart(lines, humps[at - 1].last, hump.first, instrument) { unbeaten.clear() }
    while unbeaten.last() is some(earlier) and exceeds(hump.top_height, humps[earlier].top_height) {
      higher[earlier].push(at)
      _ = unbeaten.pop()
    }

    if unbeaten.last() is some(earlier) { higher[at].push(earlier) }
    unbeaten.push(at)
  }

  higher
}

// A triangle of this fraction of a width takes in an isotope peak's fine structure, but little of
// the peaks beside it.
const close_up = 1.0 / 4.0

// Seen close up, a peak is in a valley if it's under this fraction of the peaks on both sides. The
// margin is for the uneven way that fine structure falls into bins.
const close_up_valley_fraction = 7.0 / 8.0

// Moving a triangle by some fraction of its width changes its height anywhere by at most that
// fraction of its top. So blurring a peak can dent the signal by this fraction of that peak.
const max_dent = max_blur

// Whether there's a valley between two lines that are the tops of humps.
//
// The triangles here keep one width all the way. If evenly spaced peaks rise to one top and fall,
// their heights then do too, so none is lower than both ends, and they can't have a valley.
fn has_valley(lines: [Line], start: Size, end: Size, instrument: Instrument) -> Bool {
  require start < lines.size, end < lines.size

  width = instrument.width_at(lines[start].mass)
  narrow = close_up * width

  // Faint peaks on the slope of a tall one have a high signal, so it takes a close look to see
  // their valley. A top can itself be a faint line, between two strong ones.
  first = strongest_near(lines, start, width / 2.0)
  last = strongest_near(lines, end, width / 2.0)
  weaker = min(height_at(lines, first, narrow), height_at(lines, last, narrow))
  of_peaks = Level { width: narrow, height: close_up_valley_fraction * weaker, climb: narrow }
  if has_gap(lines, first, last, of_peaks, instrument) { return true }

  // The signal shows a shallower valley, if it's deeper than blurring a peak could explain.
  lower = min(height_at(lines, start, width), height_at(lines, end, width))
  of_signal = Level { width, height: lower - max_dent * weaker, climb: 0.0 }
  has_gap(lines, start, end, of_signal, instrument)
}

// A line reaches a level if triangles of this `width` add up to this `height` there. It then stands
// for the highest line within `climb` of it, so that a peak's fringe doesn't narrow a gap.
type Level { width: F64, height: F64, climb: F64 }

// Whether the lines that reach a level, from `start` to `end`, leave a gap that can be separated.
fn has_gap(lines: [Line], start: Size, end: Size, level: Level, instrument: Instrument) -> Bool {
  require start < lines.size, end < lines.size

  var at = start, reached = start
  while at != end {
    decreases (end - at).abs()

    at += (end - at).sign()
    if are_apart(lines, reached, at, instrument) { return true }
    if exceeds(level.height, height_at(lines, at, level.width)) { continue }

    // Climbing is slow, and can't make a gap out of a short step.
    if distance(lines, reached, at) > level.climb {
      (behind, ahead) = (climbed(lines, reached, level), climbed(lines, at, level))
      if are_apart(lines, behind, ahead, instrument) { return true }
    }

    reached = at
  }

  false
}

fn climbed(lines: [Line], at: Size, level: Level) -> Size {
  require at < lines.size
  claim result < lines.size

  best_near(lines, at, level.climb, other => height_at(lines, other, level.width))
}

fn strongest_near(lines: [Line], at: Size, radius: F64) -> Size {
  require at < lines.size
  claim result < lines.size

  best_near(lines, at, radius, other => lines[other].probability)
}

// Returns the line that scores highest, of those within `radius` of this one.
fn best_near(lines: [Line], at: Size, radius: F64, score_of: fn(Size) -> F64) -> Size {
  require at < lines.size

  (first, end) = lines_near(lines, at, radius)
  var best = at, highest = 0.0
  for other in first..end {
    score = score_of(other)
    if exceeds(score, highest) { (best, highest) = (other, score) }
  }

  best
}

// Returns what the lines add up to at one of them, if each is a triangle of the given width.
fn height_at(lines: [Line], at: Size, width: F64) -> F64 {
  require at < lines.size

  (first, end) = lines_near(lines, at, width)
  here = lines[at].mass
  lines[first..end].sum(line => line.probability * (1.0 - (line.mass - here).abs() / width))
}

// Returns the range of the lines that are less than `radius` from this one, which it includes.
fn lines_near(lines: [Line], at: Size, radius: F64) -> (Size, Size) {
  require at < lines.size
  claim result.0 <= at < result.1 <= lines.size

  var first = at, end = at + 1
  while first > 0 and distance(lines, first - 1, at) < radius { first -= 1 }
  while end < lines.size and distance(lines, at, end) < radius { end += 1 }
  (first, end)
}
