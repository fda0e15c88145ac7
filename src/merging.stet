// Merges the lines that an instrument can't separate.
//
// This is the proved part of merging. valleys.stet proposes where to cut a row of lines, which is
// only tested, and the claims here hold whatever it proposes.

part merging_rules

import ./instrument { Instrument, are_apart, wider_gap_is_separated }
import ./lines { Line, is_total_of, total_of }
import ./valleys

// Returns the peaks that the instrument shows, each at the weighted center of a run of the lines.
// Both lists are sorted by mass.
pub fn merge(lines: [Line], instrument: Instrument) -> List<Line> {
  claim every i in 1..result.size { instrument.separates(result[i - 1].mass, result[i].mass) }

  // Every line is in just one peak, and no peak reaches across a gap that can be separated.
  claim is_merged_from(result, lines, instrument)
  claim if is_within_a_width(lines, instrument) { result.size == 1 }
  claim if lines.all(line => line.mass > 0.0) {
    every peak in result { peak.mass > 0.0 }
  }

  claim never panics
  claim terminates

  peaks = gather(lines, valleys.find_starts(lines, instrument), instrument)
  prove if is_within_a_width(lines, instrument) { peaks.size == 1 } by {
    close_lines_are_one_peak(peaks, lines, instrument)
  }

  peaks
}

// Makes a peak of the lines from each start to the next. Its claims hold whatever the starts are,
// so the search for valleys can change without a new proof.
fn gather(lines: [Line], is_start: [Bool], instrument: Instrument) -> List<Line> {
  require is_start.size == lines.size
  claim every i in 1..result.size { instrument.separates(result[i - 1].mass, result[i].mass) }
  claim is_merged_from(result, lines, instrument)

  var peaks = List<Line>(), cuts: List<Size> = [0]
  for at in 0..lines.size {
    // Each peak so far is made of the lines from one cut to the next.
    invariant are_peaks_of(peaks, lines, cuts, instrument)

    // Those peaks are already apart.
    invariant every i in 1..peaks.size { instrument.separates(peaks[i - 1].mass, peaks[i].mass) }
    invariant cuts[peaks.size] <= at and (at < lines.size or cuts[peaks.size] == at)

    // The lines since the last cut have no gap.
    invariant is_unbroken(lines, cuts[peaks.size], min(at + 1, lines.size), instrument)

    end = at + 1
    if end < lines.size and not is_start[end] and not are_apart(lines, at, end, instrument) {
      continue
    }

    // Two lopsided humps can have their tops a width apart, and their centers closer than that.
    var peak = total_of(lines[cuts[peaks.size]..end])
    while peaks.last() is some(last) and not instrument.separates(last.mass, peak.mass) {
      // The peaks before this one are finished.
      invariant are_peaks_of(peaks, lines, cuts, instrument)

      // A gap between the two runs would have kept their centers apart, so together they have none.
      invariant is_peak_of(peak, lines, cuts[peaks.size], end, instrument)

      proof close_peaks_have_no_gap(
        last,
        peak,
        lines,
        cuts[peaks.size - 1],
        cuts[peaks.size],
        end,
        instrument,
      )
      _ = peaks.pop()
      _ = cuts.pop()
      peak = total_of(lines[cuts[peaks.size]..end])
    }

    peaks.push(peak)
    cuts.push(end)
  }

  peaks
}
