// Builds a molecule's distribution of masses from its atoms'. It doubles each kind of atom up to
// its count, by squaring or by adding atoms one at a time, and then combines the kinds.
//
// A large molecule has far too many lines to list, and each may be tiny even where a tall peak is
// made of them. So no line is judged against the cutoff. Instead, the whole molecule gets one
// allowance of error, which is shared out among the steps.

import ./convolution { convolve, square }
import ./elements { Isotope }
import ./lines { Line }
import ./work { Budget }

// All of a molecule's atoms of one kind, which is a bare element or a label. The isotopes are
// lightest first, and their abundances add up to 1.
pub data Part { isotopes: List<Isotope>, count: Int } where count >= 1

// The lines are sorted by mass. Their probabilities and `pruned` add up to 1.
pub data Distribution { lines: List<Line>, pruned: F64 = 0.0 }

// No cutoff prunes a line that's this fraction of the likeliest one.
const never_pruned = 1e-6

// The size by which the steps are planned. Other steps would bin the lines differently, so it only
// counts lines that are there at every cutoff. Narrower bins make every line fainter, so it goes by
// the likeliest.
fn Distribution.bulk(self) -> Int {
  likeliest = @lines.max_by(line => line.probability) else return 0
  @lines.count(line => line.probability >= never_pruned * likeliest.probability)
}

// `loss` is how much probability may be pruned. `blur` is how far binning may move a mass, in
// daltons, as the root of the sum of the squares of the bins that it passes through.
pub data Allowance { loss: F64, blur: F64 }

// Returns the allowance for each of `count` errors. Losses add up. But binning moves masses to
// their weighted center, so those moves average zero, and it's their squares that add up.
fn Allowance.split(self, count: Int) -> Allowance {
  Allowance { loss: @loss / F64(count), blur: @blur / F64(count).sqrt() }
}

pub fn of_molecule(parts: [Part], allowance: Allowance, edit budget: Budget) -> Distribution {
  claim if old budget.left is none { succeeds and budget.left is none }

  // A part takes at most two steps for each bit of its count, including the one that joins it on.
  each_step = allowance.split(parts.sum(part => 2 * part.count.bit_width()))

  // A step costs the product of two sizes, and the running total soon fills all of its bins. So the
  // longest lists go first, while it's still short.
  var pieces = parts.map(part => of_part(part, each_step, edit budget))
  pieces.sort_by(piece => -piece.bulk())

  var whole = Distribution { lines: [Line { mass: 0.0, probability: 1.0 }] }
  for piece in pieces { whole = combine(whole, piece, each_step, edit budget) }
  whole
}

fn of_part(part: Part, each_step: Allowance, edit budget: Budget) -> Distribution {
  claim if old budget.left is none { succeeds and budget.left is none }

  atom = Distribution {
    lines: part.isotopes.map(isotope => Line {
      mass: isotope.mass,
      probability: isotope.abundance,
    }),
  }

  var piece = copy atom
  for bit in reverse 0..part.count.bit_width() - 1 {
    // This piece will be doubled `bit` more times, and each of those may double its error.
    allowance = each_step.split(1 << bit)
    piece = doubled(piece, part.count >> bit, atom, allowance, edit budget)
  }

  piece
}

// Returns the distribution of `count` atoms, from a piece that has half of them, rounded down. It
// counts as two steps, and each has this allowance.
//
// An element such as tin can have so many lines that it's quicker to add the atoms one at a time
// than to square. That needs narrower bins, which may make the list much longer or no longer at
// all. A few atoms show which, so it starts to add them, and squares as soon as that looks quicker.
fn doubled(
  piece: Distribution,
  count: Int,
  atom: Distribution,
  allowance: Allowance,
  edit budget: Budget,
) -> Distribution {
  claim if old budget.left is none { succeeds and budget.left is none }

  added = count - count / 2
  cost_of_squaring = F64(piece.bulk()).powi(2)
  var grown = copy piece
  for left in reverse 1..=added {
    cost_of_adding = F64(left) * F64(atom.lines.size) * F64(grown.bulk()) * weight_of_adding
    if cost_of_adding >= cost_of_squaring {
      even = squared(piece, allowance, edit budget)
      return if count % 2 == 0 { even } else { combine(even, atom, allowance, edit budget) }
    }

    // The last atom goes back to the usual bins, so that later steps get a list of the usual size.
    grown =
      combine(grown, atom, if left > 1 { allowance.split(added) } else { allowance }, edit budget)
  }

  grown
}

// This was found by timing, and only affects speed. If it's too high, the work falls sharply at the
// resolution where adding takes over from squaring, which tests/work.tests looks for.
const weight_of_adding = 1.25

fn combine(
  a: Distribution,
  b: Distribution,
  allowance: Allowance,
  edit budget: Budget,
) -> Distribution {
  claim if old budget.left is none { succeeds and budget.left is none }

  // This comes first, so that a step that's far too large fails without being started.
  budget.spend(i128(a.lines.size) * i128(b.lines.size))
  finish_step(convolve(a.lines, b.lines, allowance.blur), a.pruned, b.pruned, allowance.loss)
}

fn squared(piece: Distribution, allowance: Allowance, edit budget: Budget) -> Distribution {
  claim if old budget.left is none { succeeds and budget.left is none }

  budget.spend(i128(piece.lines.size) * i128(piece.lines.size + 1) / 2)
  finish_step(square(piece.lines, allowance.blur), piece.pruned, piece.pruned, allowance.loss)
}

// Prunes the sums of two distributions, given what had been pruned from each.
fn finish_step(take lines: List<Line>, a_pruned: F64, b_pruned: F64, loss: F64) -> Distribution {
  pruned_before = a_pruned + b_pruned - a_pruned * b_pruned

  // Squaring doubles the rounding error in the total too, so the total is put right at each step.
  scale = (1.0 - pruned_before) / total_probability(lines)
  for edit line in lines { line.probability *= scale }

  pruned_now = prune(edit lines, loss)
  Distribution { lines, pruned: pruned_before + pruned_now }
}

// Drops lines so faint that all of them together can't exceed `loss`, and returns their total.
fn prune(edit lines: List<Line>, loss: F64) -> F64 {
  threshold = loss / F64(lines.size)
  dropped = lines.sum(line => if line.probability < threshold { line.probability } else { 0.0 })
  lines.retain(line => not line.probability < threshold)
  dropped
}

fn total_probability(lines: [Line]) -> F64 { lines.sum(line => line.probability) }
