// Counts a prediction's work against its limit. Each pair of lines that's combined counts as one.

import ./instrument { Instrument }
import ./lines { Line }

// How much more work may be done, or none if there's no limit. It pays for combining and for
// merging, each before it starts.
pub data Budget { left: Int? = none }

pub data OverBudget {}

// A work limit of 0 means that there's no limit.
pub fn Budget.of(work_limit: Int) -> Budget {
  Budget { left: if work_limit == 0 { none } else { work_limit } }
}

pub fn Budget.spend(edit self, work: i128) fails OverBudget {
  left = @left else return
  if work > left { fail OverBudget {} }
  @left = left - Int(work)
}

// A line costs far more to work out than to compare with a neighbor, and it may have over a hundred
// within a width. If each of those counted in full, a lower resolution would seem many times the
// work of a higher one that takes longer.
const close_pairs_per_unit = 32

// Returns what merging counts toward the work limit. That goes by the pairs of lines that are too
// close to separate, since most of its time goes on those.
pub fn of_merging(lines: [Line], instrument: Instrument) -> i128 {
  var pairs: i128 = 0
  for at, line in lines {
    pairs += at - lines[..at].partition_point(other => instrument.separates(other.mass, line.mass))
  }

  (pairs + close_pairs_per_unit - 1) / close_pairs_per_unit
}
