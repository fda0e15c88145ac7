fn lines(rows: [(F64, F64)]) -> List<Line> {
  rows.map(((mass, probability)) => Line { mass, probability })
}

test "equal sums become one line" {
  coin = lines([(10.0, 0.5), (11.0, 0.5)])
  expect convolve(coin, coin, 0.01) == lines([(20.0, 0.25), (21.0, 0.5), (22.0, 0.25)])
}

test "sums in one bin meet at their weighted center" {
  expect convolve(lines([(10.0, 0.75), (10.5, 0.25)]), lines([(1.0, 1.0)]), 1.0)
    == lines([(11.125, 1.0)])
}

test "a lighter line doesn't change which sums share a bin" {
  (pair, one) = (lines([(10.25, 0.5), (10.75, 0.5)]), lines([(1.0, 1.0)]))
  lighter = lines([(each(5.0, 5.25, 5.5, 5.75), 1e-9)])
  expect convolve(lighter + pair, one, 1.0)[1..] == convolve(pair, one, 1.0)
}

test "bins can be far narrower than the gaps between lines" {
  far_apart = lines([(1.0, 0.5), (1e9, 0.5)])
  expect convolve(far_apart, far_apart, 1e-100)
    == lines([(2.0, 0.25), (1e9 + 1.0, 0.5), (2e9, 0.25)])
}

test "a probability that underflows leaves no line" {
  rare = lines([(1.0, 1.0), (2.0, 1e-200)])
  expect convolve(rare, rare, 0.01) == lines([(2.0, 1.0), (3.0, 2e-200)])
}

// The masses and probabilities are whole numbers, so that sums and products of them are exact.
type Draws = List<(u16, u8)> where 1 <= it.size <= 30

fn drawn_lines(draws: Draws) -> List<Line> {
  lines(draws.sorted().map(((mass, weight)) => (F64(mass), F64(weight) + 1.0)))
}

test "with narrow bins, it agrees with adding up every pair" (first: Draws, second: Draws) {
  (a, b) = (drawn_lines(first), drawn_lines(second))
  var totals = Map<u64, F64>()
  for x in a {
    for y in b {
      totals.get_or_insert((x.mass + y.mass).bits(), 0.0) += x.probability * y.probability
    }
  }

  expected =
    lines(totals.map((bits, total) => (F64.from_bits(bits), total)).sorted_by(row => row.0))
  expect convolve(a, b, each(1.0, 0.3, 0.001)) == expected
}

fn total(all: [Line]) -> F64 { all.sum(line => line.probability) }
fn mean(all: [Line]) -> F64 { all.sum(line => line.mass * line.probability) / total(all) }

test "wide bins keep the total and the mean" (first: Draws, second: Draws, width: u8) {
  (a, b) = (drawn_lines(first), drawn_lines(second))
  sums = convolve(a, b, F64(width) + 1.5)
  expect total(sums) == total(a) * total(b)
  expect mean(sums).is_near(mean(a) + mean(b), 1e-9)
  expect sums.map(line => line.mass).is_sorted()
}

test "a square is the lines convolved with themselves" (draws: Draws) {
  (all, bin_width) = (drawn_lines(draws), each(0.001, 1.0, 7.5))
  expect square(all, bin_width) == convolve(all, all, bin_width)
}
