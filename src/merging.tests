import random

// At this resolution, a peak near mass 1000 is 1 wide.
const spectrometer = Instrument { resolution: 1000.0 }

// Takes each line's distance from 1000 and its weight, and returns the peaks in the same terms.
fn merged(rows: [(F64, F64)]) -> List<(F64, F64)> {
  lines = rows.map(((offset, probability)) => Line { mass: 1000.0 + offset, probability })
  merge(lines, spectrometer)
    .map(peak => ((peak.mass - 1000.0).round_to(6), peak.probability.round_to(6)))
}

test "two lines merge exactly when they're under a width apart, whatever their heights" {
  (left, right) = (each(1.0, 0.3, 1e-200), each(1.0, 0.3, 1e-200))
  expect merged([(0.0, left), (each(0.0, 0.5, 0.999), right)]).size == 1
  expect merged([(0.0, left), (each(1.0, 1.001, 50.0), right)]).size == 2
}

test "a merged peak is at the weighted center" {
  expect merged([(0.0, 3.0), (0.8, 1.0)]) == [(0.2, 4.0)]
  expect merged([(0.0, 1.0), (0.3, 1.0), (0.9, 2.0), (5.0, 1.0)]) == [(0.525, 4.0), (5.0, 1.0)]
}

test "peaks are wider at higher masses" {
  expect merged([(0.0, 1.0), (1.5, 1.0), (1000.0, 1.0), (1001.5, 1.0)])
    == [(0.0, 1.0), (1.5, 1.0), (1000.75, 2.0)]
}

test "a gap of exactly one width isn't lost to rounding" {
  lines = [Line { mass: 100.0, probability: 0.5 }, Line { mass: 100.1, probability: 0.5 }]
  expect merge(lines, spectrometer) == lines
}

test "faint lines don't bridge two peaks" {
  right = each(1.0, 0.01)
  step = each(0.01, 0.1, 0.55)
  var rows: List<(F64, F64)> = [(0.0, 1.0)]
  while rows[rows.size - 1].0 + step < 1.09 { rows.push((rows[rows.size - 1].0 + step, 1e-12)) }
  expect merged(rows + [(1.1, right)]) == [(0.0, 1.0), (1.1, right)]
}

test "a drowned line counts toward the peak whose slope it's on" {
  lines = [(0.0, 1.0), (0.3, 1e-3), (1.2, 1e-10), (1.5, 1.0)].map(((offset, probability)) => Line {
    mass: 1000.0 + offset,
    probability,
  })

  expect merge(lines, spectrometer).map(peak => peak.probability) == [1.0 + 1e-3, 1.0 + 1e-10]
}

test "a weaker line between two peaks joins one, and leaves them apart" {
  expect merged([(0.0, 9.0), (0.5, 1.0), (1.3, 9.0)]) == [(0.05, 10.0), (1.3, 9.0)]
}

test "a faint peak after a tall one is found" {
  expect merged([(0.0, 1.0), (2.0, 1e-30), (2.1, 3e-30), (4.0, 1e-40)]).map(row => row.0)
    == [0.0, 2.075, 4.0]
}

test "an envelope whose lines can't be separated is one peak, however wide it is" {
  step = each(0.05, 0.3, 0.6, 0.94)  // A peak is 0.943 wide at the light end.
  rows = List.filled_by(121, i => (F64(i - 60) * step, (-F64(i - 60).powi(2) / 200.0).exp()))
  expect merged(rows).map(row => row.0) == [0.0]
}

test "a little noise doesn't split the flat top of an envelope" (seed: u64) {
  var rng = random.new(seed)
  step = each(0.3, 0.6, 0.8)
  rows = List.filled_by(201, i => {
    weight = (-F64(i - 100).powi(2) / 5000.0).exp()
    (F64(i - 100) * step + 0.01 * rng.float(), weight)
  })

  expect merged(rows).size == 1
}

test "a level row of weak lines doesn't bridge two peaks" {
  weight = each(1e-9, 0.1)
  row = List.filled_by(each(1, 2, 9, 10), i => (F64(i + 1) * 0.8, weight))
  end = F64(row.size + 1) * 0.8
  peaks = merged([(0.0, 1.0)] + row + [(end, 1.0)])

  // The row is the floor of a valley, and not a peak. Each peak has all of its line, and the part
  // of the floor up to a cut.
  expect all_cuts(row, end).has(peaks)
}

// Returns the two peaks that each way of cutting a row gives, if it's between lines of weight 1.
fn all_cuts(row: [(F64, F64)], end: F64) -> List<List<(F64, F64)>> {
  List.filled_by(row.size + 1, cut => {
    [[(0.0, 1.0)] + row[..cut], row[cut..] + [(end, 1.0)]].map(side => {
      total = side.sum(line => line.1)
      ((side.sum(line => line.0 * line.1) / total).round_to(6), total.round_to(6))
    })
  })
}

test "a shoulder is part of its peak, unless there's a valley before it" {
  expect merged([(0.0, 2.0), (0.8, 0.6), (1.6, 0.55), (2.4, 0.1)]).size == 1
  expect merged([(0.0, 2.0), (0.8, 0.45), (1.6, 0.55), (2.4, 0.1)]).size == 2
}

test "a ripple joins the slope that it's on, though a top across the valley is nearer" {
  weights = [1.0, 0.5, 0.5, 0.5, 0.52, 0.54, 1.1, 2.0, 4.0, 8.0, 16.0, 32.0, 64.0]
  peaks = merged(List.filled_by(weights.size, i => (F64(i) * 0.8, weights[i])))
  expect peaks.size == 2 and peaks[0].1 <= weights[..4].sum()
}

test "a faint line beside a tall one doesn't narrow a gap" {
  expect merged([(0.0, 1.0), (each(0.01, 0.04, 0.2), 1e-9), (1.01, 0.01)]).size == 2
}

test "a tall line across an empty gap has no say in where the valleys are" {
  row = [(1.0, 3e-8), (1.625, 3e-8), (2.016, 0.001)]
  expect merged([(0.0, 1.0)] + row)[1..] == merged(row)
}

test "a faint line at the top of a hump doesn't make it faint" {
  hump = [(0.0, 1.0), (0.3, 1e-9), (0.6, 1.0)]
  expect merged(hump + [(1.2, 1e-9), (1.7, 10.0)]) == [(0.3, 2.0), (1.7, 10.0)]
}

test "peaks that can be separated stay apart when their fringes touch" {
  rows = List.filled_by(3 * 55, i => {
    (peak, offset) = (F64(i / 55), F64(i % 55 - 27) / 50.0)
    (1.1 * peak + offset, (-offset.powi(2) / 0.02).exp())
  })

  expect merged(rows).size == 3
}

test "humps whose centers are under a width apart are merged" {
  groups = [0.0, 1.1, 1.5].map(offset => Line { mass: 1000.0 + offset, probability: 1.0 })
  expect gather(groups, [true; 3], spectrometer).size == 2
  expect merged([(0.0, 4.0), (0.3, 3.0), (0.8, 3.0), (1.1, 4.0)]) == [(0.55, 14.0)]
}

// Each line is given by the gap before it, in 64ths, and by how many times its weight is halved.
type Gap = u8 where it <= 100
type Halvings = u8 where it <= 60

fn drawn_lines(draws: [(Gap, Halvings)], start: F64) -> List<Line> {
  var lines = List<Line>(), mass = start
  for (gap, halvings) in draws {
    mass += F64(gap) / 64.0
    lines.push(Line { mass, probability: (0.5).powi(halvings) })
  }

  lines
}

test "merging keeps the total and the mean" (draws: List<(Gap, Halvings)>) {
  lines = drawn_lines(draws, 1000.0)
  peaks = merge(lines, spectrometer)
  total = lines.sum(line => line.probability)
  moment = lines.sum(line => line.probability * line.mass)
  expect peaks.sum(peak => peak.probability).is_near(total, total * 1e-12)
  expect peaks.sum(peak => peak.probability * peak.mass).is_near(moment, moment * 1e-12)
  for i in 1..peaks.size { expect peaks[i].mass >= peaks[i - 1].mass * 1.000999999 }
}

test "nothing merges across an empty gap of a width" (
  first: List<(Gap, Halvings)>,
  second: List<(Gap, Halvings)>,
) {
  left = drawn_lines(first, 1000.0)
  right = drawn_lines(second, (left.last()?.mass else 1000.0) * 1.001)
  expect merge(left + right, spectrometer) == merge(left, spectrometer) + merge(right, spectrometer)
}

test "lines that all lie within a width are one peak" (draws: List<(Gap, Halvings)>) {
  lines = drawn_lines(draws, 1000.0)
    .map(line => Line { ..line, mass: 1000.0 + line.mass.floor_mod(0.99) })
  expect merge(lines.sorted_by(line => line.mass), spectrometer).size == min(lines.size, 1)
}
