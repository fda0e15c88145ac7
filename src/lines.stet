// A molecule's lines, which are what its peaks are made of.

// One mass that a molecule or a part of it can have, and how likely that is.
pub data Line { mass: F64, probability: F64 }

// Returns one line with all the probability of a run, at its weighted center.
pub fn total_of(run: [Line]) -> Line {
  require not run.is_empty()
  claim is_total_of(result, run)

  (lightest, heaviest) = (run[0].mass, run[run.size - 1].mass)
  probability = run.sum(line => line.probability)
  center = lightest + run.sum(line => (line.mass - lightest) * (line.probability / probability))

  // Rounding mustn't take the center past an end of the run, and so narrow the gap beside it.
  mass = if center > heaviest { heaviest } else if center >= lightest { center } else { lightest }
  Line { mass, probability }
}

// Whether a peak has all of a run's probability, and is at its weighted center. It's never outside
// the run, even if the center rounds that way.
pub spec fn is_total_of(peak: Line, run: [Line]) -> Bool {
  require run.size > 0

  (low, high) = (run[0].mass, run[run.size - 1].mass)
  total = run.sum(line => line.probability)
  center = low + run.sum(line => (line.mass - low) * (line.probability / total))
  identical(peak.probability, total)
    and (not low <= center <= high or peak.mass == center)
    and (not low <= high or low <= peak.mass <= high)
    and (not (low > 0.0 and high > 0.0) or peak.mass > 0.0)
}
