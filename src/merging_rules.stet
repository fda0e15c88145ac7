// What merging has to keep true, wherever it finds the valleys. Only claims use this.

part of merging

// Whether the lines can be cut into runs, so that each peak in turn is made of the next run.
pub spec fn is_merged_from(peaks: [Line], lines: [Line], instrument: Instrument) -> Bool {
  any cuts: List<Size> {
    are_peaks_of(peaks, lines, cuts, instrument) and cuts[peaks.size] == lines.size
  }
}

spec fn are_peaks_of(peaks: [Line], lines: [Line], cuts: [Size], instrument: Instrument) -> Bool {
  cuts.size == peaks.size + 1 and cuts[0] == 0 and every i in 0..peaks.size {
    is_peak_of(peaks[i], lines, cuts[i], cuts[i + 1], instrument)
  }
}

spec fn is_peak_of(
  peak: Line,
  lines: [Line],
  start: Int,
  end: Int,
  instrument: Instrument,
) -> Bool {
  0 <= start < end <= lines.size
    and is_total_of(peak, lines[start..end])
    and (not (instrument.is_valid() and is_in_order(lines))
      or is_unbroken(lines, start, end, instrument))
}

// Whether each of these lines is too close to the next for the instrument to separate them.
spec fn is_unbroken(lines: [Line], start: Int, end: Int, instrument: Instrument) -> Bool {
  require 0 <= start and end <= lines.size

  every i in start + 1..end { not instrument.separates(lines[i - 1].mass, lines[i].mass) }
}

spec fn is_in_order(lines: [Line]) -> Bool {
  every j in 0..lines.size {
    lines[j].mass.is_finite() and every i in 0..j { lines[i].mass <= lines[j].mass }
  }
}

spec fn is_within_a_width(lines: [Line], instrument: Instrument) -> Bool {
  lines.size > 0
    and instrument.is_valid()
    and is_in_order(lines)
    and not instrument.separates(lines[0].mass, lines[lines.size - 1].mass)
}

proof fn close_lines_are_one_peak(peaks: [Line], lines: [Line], instrument: Instrument) {
  require is_merged_from(peaks, lines, instrument), is_within_a_width(lines, instrument)
  require every i in 1..peaks.size { instrument.separates(peaks[i - 1].mass, peaks[i].mass) }
  claim peaks.size == 1

  (low, high) = (lines[0].mass, lines[lines.size - 1].mass)
  if peaks.size > 1 {
    wider_gap_is_separated(low, peaks[0].mass, peaks[1].mass, high, instrument)
  }
}

proof fn close_peaks_have_no_gap(
  left: Line,
  right: Line,
  lines: [Line],
  start: Int,
  cut: Int,
  end: Int,
  instrument: Instrument,
) {
  require is_peak_of(left, lines, start, cut, instrument)
  require is_peak_of(right, lines, cut, end, instrument)
  require not instrument.separates(left.mass, right.mass)
  claim if instrument.is_valid() and is_in_order(lines) {
    is_unbroken(lines, start, end, instrument)
  }

  if instrument.is_valid() and is_in_order(lines) {
    wider_gap_is_separated(left.mass, lines[cut - 1].mass, lines[cut].mass, right.mass, instrument)
  }
}
