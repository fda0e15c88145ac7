// Builds a molecule's distribution of masses from its atoms', by repeated squaring.
//
// A large molecule has far too many lines to list, and each may be tiny even where a tall peak is
// made of them. So no line is judged against the cutoff. Instead, the whole molecule gets one
// allowance of error, which is shared out among the steps.

import ./convolution { Line, convolve, square }
import ./elements { Isotope }

// All of a molecule's atoms of one element. The isotopes are those from `checked_isotopes`.
pub data Part { isotopes: List<Isotope>, count: Int } where count >= 1

// The lines are sorted by mass. Their probabilities and `pruned` add up to 1.
pub data Distribution { lines: List<Line>, pruned: F64 = 0.0 }

// No cutoff prunes a line that's this likely.
const never_pruned = 1e-6

// The size by which the steps are planned. Other steps would bin the lines differently, so it only
// counts lines that are there at every cutoff.
fn Distribution.bulk(self) -> Int { @lines.count(line => line.probability >= never_pruned) }

// `loss` is how much probability may be pruned. `blur` is how far binning may move a mass, in
// daltons, as the root of the sum of the squares of the bins that it passes through.
pub data Allowance { loss: F64, blur: F64 }

// Returns the allowance for each of `count` errors. Losses add up. But binning moves masses to
// their weighted center, so those moves average zero, and it's their squares that add up.
fn Allowance.split(self, count: Int) -> Allowance {
  Allowance { loss: @loss / F64(count), blur: @blur / F64(count).sqrt() }
}

// How many more pairs of lines may be worked out, or none if there's no limit.
pub data Budget { pairs_left: Int? = none }

pub data OverBudget {}

pub fn Budget.spend(edit self, pairs: i128) fails OverBudget {
  left = @pairs_left else return
  if pairs > left { fail OverBudget {} }
  @pairs_left = left - Int(pairs)
}

pub fn of_molecule(parts: [Part], allowance: Allowance, edit budget: Budget) -> Distribution {
  claim if old budget.pairs_left is none { succeeds and budget.pairs_left is none }

  // A part takes at most two steps for each bit of its count, including the one that joins it on.
  each_step = allowance.split(parts.sum(part => 2 * part.count.bit_width()))

  // A step costs the product of two sizes, and the running total soon fills all of its bins. So the
  // longest lists go first, while it's still short.
  var pieces = parts.map(part => of_part(part, each_step, edit budget))
  pieces.sort_by(piece => -piece.bulk())

  var whole = Distribution { lines: [Line { mass: 0.0, probability: 1.0 }] }
  for piece in pieces { whole = combine(whole, piece, each_step, edit budget) }
  whole
}

fn of_part(part: Part, each_step: Allowance, edit budget: Budget) -> Distribution {
  claim if old budget.pairs_left is none { succeeds and budget.pairs_left is none }

  atom = Distribution {
    lines: part.isotopes.map(isotope => Line {
      mass: isotope.mass,
      probability: isotope.abundance,
    }),
  }

  var piece = copy atom
  for bit in reverse 0..part.count.bit_width() - 1 {
    // This piece will be squared `bit` more times, and each squaring doubles its error.
    allowance = each_step.split(1 << bit)
    piece = doubled(piece, part.count >> (bit + 1), atom, allowance, edit budget)
    if ((part.count >> bit) & 1) == 1 { piece = combine(piece, atom, allowance, edit budget) }
  }

  piece
}

// Returns the distribution of twice a piece's atoms. A few atoms of an element such as tin have so
// many lines that it's quicker to add as many again, one at a time, than to square.
fn doubled(
  piece: Distribution,
  count: Int,
  atom: Distribution,
  allowance: Allowance,
  edit budget: Budget,
) -> Distribution {
  claim if old budget.pairs_left is none { succeeds and budget.pairs_left is none }

  // That takes more steps, so it needs narrower bins, and the list grows as it goes.
  pairs_per_line = F64(count) * F64(atom.lines.size) * F64(count).sqrt() * growth_in_doubling
  if pairs_per_line >= F64(piece.bulk()) { return squared(piece, allowance, edit budget) }

  // The last step goes back to the usual bins, so that later steps get a list of the usual size.
  half = allowance.split(2)
  var grown = copy piece
  for _ in 1..count { grown = combine(grown, atom, half.split(count), edit budget) }
  combine(grown, atom, half, edit budget)
}

// This was found by timing, and only affects speed.
const growth_in_doubling = 16.0

fn combine(
  a: Distribution,
  b: Distribution,
  allowance: Allowance,
  edit budget: Budget,
) -> Distribution {
  claim if old budget.pairs_left is none { succeeds and budget.pairs_left is none }

  // This comes first, so that a step that's far too large fails without being started.
  budget.spend(i128(a.lines.size) * i128(b.lines.size))
  finish_step(convolve(a.lines, b.lines, allowance.blur), a.pruned, b.pruned, allowance.loss)
}

fn squared(piece: Distribution, allowance: Allowance, edit budget: Budget) -> Distribution {
  claim if old budget.pairs_left is none { succeeds and budget.pairs_left is none }

  budget.spend(i128(piece.lines.size) * i128(piece.lines.size + 1) / 2)
  finish_step(square(piece.lines, allowance.blur), piece.pruned, piece.pruned, allowance.loss)
}

// Prunes the sums of two distributions, given what had been pruned from each.
fn finish_step(take lines: List<Line>, a_pruned: F64, b_pruned: F64, loss: F64) -> Distribution {
  pruned_before = a_pruned + b_pruned - a_pruned * b_pruned

  // Squaring doubles the rounding error in the total too, so the total is put right at each step.
  scale = (1.0 - pruned_before) / total_probability(lines)
  for edit line in lines { line.probability *= scale }

  pruned_now = prune(edit lines, loss)
  Distribution { lines, pruned: pruned_before + pruned_now }
}

// Drops lines so faint that all of them together can't exceed `loss`, and returns their total.
fn prune(edit lines: List<Line>, loss: F64) -> F64 {
  threshold = loss / F64(lines.size)
  dropped = lines.sum(line => if line.probability < threshold { line.probability } else { 0.0 })
  lines.retain(line => not line.probability < threshold)
  dropped
}

fn total_probability(lines: [Line]) -> F64 { lines.sum(line => line.probability) }
