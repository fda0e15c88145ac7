fn part(count: Int, rows: [(F64, F64)]) -> Part {
  Part { count, isotopes: rows.map(((mass, abundance)) => Isotope { mass, abundance }) }
}

fn unlimited(parts: [Part], allowance: Allowance) -> Distribution {
  var budget = Budget {}
  of_molecule(parts, allowance, edit budget)
}

const exact = Allowance { loss: 0.0, blur: 1e-6 }

fn mean(lines: [Line]) -> F64 {
  lines.sum(line => line.mass * line.probability) / total_probability(lines)
}

fn variance(lines: [Line]) -> F64 {
  center = mean(lines)
  lines.sum(line => (line.mass - center).powi(2) * line.probability) / total_probability(lines)
}

test "two elements give every combination" {
  parts = [part(2, [(10.0, 0.5), (11.0, 0.5)]), part(1, [(100.0, 0.75), (102.0, 0.25)])]
  whole = unlimited(parts, exact)
  expect whole.pruned == 0.0
  expect whole.lines.map(line => (line.mass, line.probability * 16.0))
    == [(120.0, 3.0), (121.0, 6.0), (122.0, 4.0), (123.0, 2.0), (124.0, 1.0)]
}

// The chance of exactly k heavy atoms among n.
fn binomial(n: F64, k: F64, heavy: F64) -> F64 {
  ln_choices = (n + 1.0).ln_gamma() - (k + 1.0).ln_gamma() - (n - k + 1.0).ln_gamma()
  (ln_choices + k * heavy.ln() + (n - k) * (-heavy).log1p()).exp()
}

test "pruning stays within its allowance, and reports just what's missing" {
  count = each(1, 2, 3, 7, 100, 1023, 1024, 20_001)
  loss = each(0.1, 1e-4, 1e-12)
  whole = unlimited([part(count, [(1.0, 0.99), (2.0, 0.01)])], Allowance { ..exact, loss })
  expect whole.pruned <= loss
  expect (total_probability(whole.lines) + whole.pruned).is_near(1.0, 1e-14)

  // Pruning only takes away, so with those totals, no line is short by more than `pruned`.
  for line in whole.lines {
    expect line.probability
      <= binomial(F64(count), line.mass.round() - F64(count), 0.01) * (1.0 + 1e-9)
  }
}

test "an isotope too rare to matter in one atom is kept when there are many" {
  whole =
    unlimited([part(1 << 40, [(1.0, 1.0), (2.0, 1e-12)])], Allowance { loss: 1e-6, blur: 0.01 })
  expected = F64(1 << 40) * 1e-12
  expect whole.lines[1].probability.is_near(expected * (-expected).exp(), 1e-6)
}

test "binning keeps the mean, and takes no more variance than its blur allows" {
  count = each(5, 1000, 65_537)
  blur = each(0.5, 3.0, 100.0)
  whole = unlimited([part(count, [(1.0, 0.5), (1.125, 0.5)])], Allowance { loss: 1e-15, blur })
  expect mean(whole.lines).is_near(F64(count) * 1.0625, 1e-8)
  expect -1e-8 <= F64(count) / 256.0 - variance(whole.lines) <= blur * blur / 4.0
}

test "the total is still 1 after 62 squarings" {
  whole = unlimited([part(Int.max_value(), [(1.0, 0.7), (2.0, 0.3)])], Allowance {
    loss: 1e-9,
    blur: 1e9,
  })

  expect whole.pruned <= 1e-9
  expect (total_probability(whole.lines) + whole.pruned).is_near(1.0, 1e-14)
  expect (mean(whole.lines) / F64(Int.max_value())).is_near(1.3, 1e-13)
}

test "adding atoms one at a time agrees with squaring" {
  rows = List.filled_by(10, i => (100.0 + (4.0).powi(i), 0.1))
  atom = unlimited([part(1, rows)], exact)
  var piece = copy atom, budget = Budget {}
  for _ in 1..5 { piece = combine(piece, atom, exact, edit budget) }

  // The piece is long enough that `doubled` doesn't square it.
  count = each(10, 11)
  var by_squaring = squared(piece, exact, edit budget)
  if count == 11 { by_squaring = combine(by_squaring, atom, exact, edit budget) }
  stepped = doubled(piece, count, atom, exact, edit budget).lines
  expect by_squaring.lines != stepped and by_squaring.lines.size == stepped.size
  for i, line in by_squaring.lines {
    expect stepped[i].mass.is_near(line.mass, 1e-7)
    expect stepped[i].probability.is_near(line.probability, line.probability * 1e-12)
  }
}

test "adding atoms one at a time stays within the allowance too" {
  rows = List.filled_by(10, i => (100.0 + F64(i) + F64(i).sqrt() / 100.0, 0.1))
  atom = unlimited([part(1, rows)], exact).lines
  (count, blur) = (each(12, 23), each(0.002, 0.01))
  whole = unlimited([part(count, rows)], Allowance { loss: 1e-4, blur })
  expect whole.pruned <= 1e-4
  expect (total_probability(whole.lines) + whole.pruned).is_near(1.0, 1e-13)

  unpruned = unlimited([part(count, rows)], Allowance { loss: 0.0, blur }).lines
  expect mean(unpruned).is_near(F64(count) * mean(atom), 1e-8)
  expect -1e-8 <= F64(count) * variance(atom) - variance(unpruned) <= blur * blur / 4.0
}
