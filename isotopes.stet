// Predicts the cluster of peaks that a chemical formula gives in a mass spectrometer.

part src/prediction_rules, src/ion_law, src/pasting_law

import ./src/arithmetic { arithmetic_broke }
import ./src/composition { Atom, Composition, number_in }
import ./src/distribution { Allowance, Distribution, Part }
import ./src/elements { Element, Flaw, Isotope, checked_isotopes, has_flaw, is_sound }
import ./src/formula as parser { Mistake }
import ./src/instrument { Instrument, gaps_add_up, max_blur }
import ./src/ions
import ./src/labels { labeled_isotopes }
import ./src/lines { Line }
import ./src/merging
import ./src/pasting { all_kept, is_located, tidy }
import ./src/work { Budget }

// In daltons, from CODATA 2022.
export const electron_mass = 0.0005485799090441

// Past this, a peak would be only a few rounding errors wide.
export const max_resolution = 1e12

pub data Settings {
  // The ion's charge, which is negative if it has extra electrons. With 0, peaks are at neutral
  // masses. With `predict_ion`, it has to be 0 or the charge that's written in the ion.
  charge: Int,

  // m/Δm, from 1 to max_resolution. At 1000, a peak at 500 is separated from one at 500.5.
  resolution: F64,

  // The least height that matters, from 0 to 1. With 0.001, you get every peak that's at least 0.1%
  // of the tallest.
  cutoff: F64,

  // The most pairs of lines to combine before giving up, or 0 for no limit. In merging, 32 pairs
  // count as one. It never changes an answer. At a real instrument's resolution, a billion pairs
  // take about ten seconds. It doesn't limit memory, which a heap's `limit` does.
  work_limit: Int = 0,
}

// `probability` is the peak's share of all the ions, and `height` is that relative to the tallest
// peak.
pub data Peak { mz: F64, probability: F64, height: F64 }

// The peaks are in order of m/z. Their probabilities and `discarded` add up to 1.
pub data Cluster { peaks: List<Peak>, discarded: F64 }

pub table Setting | message: Str {
  charge          | "the charge takes away all of the ion's mass"
  resolution      | "the resolution isn't from 1 to 1e12"
  cutoff          | "the cutoff isn't from 0 to 1"
  work_limit      | "the work limit is negative"
  ion_charge      | "the charge is neither 0 nor the ion's"
}

// C numbers the cases in order, here and in each table of kinds, so a new one goes last.
pub type Problem =
  | bad_formula(Mistake)
  | bad_table(Flaw)
  | bad_setting(Setting)
  | too_much_work
  | bad_ion(Mistake)

// Pruning may take this fraction of the smallest peak that matters, from all the peaks together.
const pruning_margin = 1e-6

// Returns the peaks of an ion, given its whole formula, including any protons that it has gained.
// It may have labels, such as [13C] or [15N:98%], and spaces, and needs no zero byte after it. Only
// the elements that it names are checked, and nothing is kept from the arguments.
export fn predict(formula: [u8], elements: [Element], settings: Settings) -> Cluster fails Problem {
  // A formula is refused exactly when what's kept of it has a mistake.
  spec text = all_kept(formula)
  claim (fails :bad_formula(_)) == (parser.first_mistake(text, elements, 0) is not none)

  // A correct formula is never called a typing mistake.
  claim if parser.is_well_formed(text) and fails :bad_formula(mistake) {
    mistake.kind is :unknown_element | :too_many_atoms | :unknown_isotope | :ambiguous_isotope
      | :bad_percentage | :no_other_isotope
  }

  // A misspelling, or a bad number in the table or the settings, is refused. A good number is never
  // blamed, and an error in the formula points to its first mistake, in the text as it was pasted.
  // - When a positive charge is too high, or the work passes a limit that's set, is only tested.
  claim if succeeds { is_acceptable(text, elements, settings) }
  claim if fails problem {
    is_justified_without_ion(problem, formula, elements, settings)
  }

  // The formula's lines are merged, and then each peak is either returned or counted as discarded.
  // - That those lines are the molecule's true ones, less what was pruned, is only tested.
  claim if succeeds {
    parser.parse(tidy(formula), elements) returns atoms
      and is_prediction_of(result, atoms, elements, settings)
  }

  // No peak is under the cutoff by more than two parts in a million, or too close to the next.
  claim if succeeds {
    every peak in result.peaks { passes_cutoff(peak.height, settings.cutoff) }
  }

  claim if succeeds {
    are_separated(result.peaks, Instrument { resolution: settings.resolution })
  }

  claim if succeeds {
    every peak in result.peaks { peak.mz > 0.0 }
  }

  claim never panics except [arithmetic_broke]
  claim terminates

  parts = parts_of(read_formula(formula, elements), elements)
  check_settings(settings)
  cluster_of(spectrum_of(parts, settings), settings)
}

// Returns the peaks of an ion such as [M+H]+ or [2M+Na-H2O]2+, where M is `formula`. They're just
// what `predict` gives for its atoms and its charge. Either text may have spaces, and neither
// needs a zero byte after it.
export fn predict_ion(formula: [u8], ion: [u8], elements: [Element], settings: Settings) -> Cluster
    fails Problem {
  // The formula's mistakes come first, and are the same as with no ion.
  claim (fails :bad_formula(_))
    == (parser.first_mistake(all_kept(formula), elements, 0) is not none)
  claim if fails :bad_formula(mistake) { is_first_mistake(mistake, formula, elements) }

  // Then come the ion's. If it has none, the rest goes by its atoms and its charge.
  // - Where a misspelled ion is blamed, and that a right spelling never is, are only tested.
  claim if parser.parse(tidy(formula), elements) returns molecule {
    (fails :bad_ion(_)) == (ions.parse(tidy(ion), molecule, elements) fails _)
  }

  claim if parser.parse(tidy(formula), elements) returns molecule and fails :bad_ion(mistake) {
    any found: Mistake {
      is_located(mistake, found, ion) and ions.is_true_of(found, all_kept(ion), molecule, elements)
    }
  }

  claim if parser.parse(tidy(formula), elements) returns molecule
      and ions.parse(tidy(ion), molecule, elements) returns parsed_ion {
    ions.is_made_by(parsed_ion, all_kept(ion), molecule, elements)
      and (if succeeds { is_ion_prediction_of(result, parsed_ion, elements, settings) })
      and (if fails problem {
        is_justified_with_ion(problem, parsed_ion, elements, settings)
      })
  }

  // No peak is under the cutoff by more than two parts in a million, or too close to the next.
  claim if succeeds {
    every peak in result.peaks {
      passes_cutoff(peak.height, settings.cutoff) and peak.mz > 0.0
    }
  }

  claim if succeeds {
    are_separated(result.peaks, Instrument { resolution: settings.resolution })
  }

  claim never panics except [arithmetic_broke]
  claim terminates

  molecule = read_formula(formula, elements)
  parsed_ion = ions.parse(tidy(ion), molecule, elements) catch mistake {
    fail :bad_ion(pasting.locate(mistake, ion))
  }

  parts = parts_of(parsed_ion.atoms, elements)
  if settings.charge != 0 and settings.charge != parsed_ion.charge {
    fail :bad_setting(:ion_charge)
  }

  charged = Settings { ..settings, charge: parsed_ion.charge }
  check_settings(charged)
  cluster_of(spectrum_of(parts, charged), charged)
}

fn read_formula(formula: [u8], elements: [Element]) -> Composition fails Problem {
  parser.parse(tidy(formula), elements) catch mistake {
    fail :bad_formula(pasting.locate(mistake, formula))
  }
}

// Returns a part for each kind of atom that's there. It checks their elements in the table's order,
// so the same one is blamed however the formula is written.
fn parts_of(atoms: Composition, elements: [Element]) -> List<Part> fails Problem {
  proved require composition.are_in_table(atoms, elements)

  // Each kind of atom that's there has one part, with its own isotopes and all of its atoms.
  claim if succeeds {
    are_parts_of(result, present(composition.kinds_in(atoms), atoms), atoms, elements)
  }

  claim if succeeds and composition.has_some(atoms) { not result.is_empty() }
  claim if succeeds {
    every part in result { not part.isotopes.is_empty() }
  }

  claim if succeeds { are_elements_sound(atoms, elements) }
  claim if fails problem {
    problem is :bad_table(flaw) and is_flaw_of(flaw, atoms, elements)
  }

  kinds = composition.kinds_in(atoms)
  var parts = List<Part>()
  for at, atom in kinds {
    invariant are_parts_of(parts, present(kinds[..at], atoms), atoms, elements)
    invariant every done in kinds[..at] { is_sound(elements, done.element) }

    isotopes = isotopes_of(atom, elements) catch flaw { fail :bad_table(flaw) }
    count = atoms[:atom(atom)]
    if count > 0 { parts.push(Part { isotopes, count }) }
  }

  prove every tally, number in atoms {
    if tally is :atom(atom) { kinds.has(atom) and number_in(atoms, :atom(atom)) == number }
  }

  parts
}

// A label's element is checked just as a bare symbol's is.
fn isotopes_of(atom: Atom, elements: [Element]) -> List<Isotope> fails Flaw {
  proved require composition.is_in_table(atom, elements)
  claim succeeds == is_sound(elements, atom.element)
  claim if fails flaw {
    flaw.element == atom.element and has_flaw(elements, atom.element, flaw.kind)
  }

  claim if succeeds { not result.is_empty() }
  claim if succeeds and atom.label is none {
    identical(result, checked_isotopes(elements, atom.element))
  }

  natural = checked_isotopes(elements, atom.element)
  label = atom.label else return natural
  labeled_isotopes(label, elements[atom.element].isotopes)
}

fn check_settings(settings: Settings) fails Problem {
  claim succeeds == are_in_range(settings)
  claim if fails problem { is_justified_by_settings(problem, settings) }

  if not 1.0 <= settings.resolution <= max_resolution { fail :bad_setting(:resolution) }
  if not 0.0 <= settings.cutoff <= 1.0 { fail :bad_setting(:cutoff) }
  if settings.work_limit < 0 { fail :bad_setting(:work_limit) }
}

// Returns the lines that these parts give, by their m/z. The work limit has to cover merging those
// too, so that's paid for here, before it starts.
fn spectrum_of(parts: [Part], settings: Settings) -> Distribution fails Problem {
  proved require are_in_range(settings) and every part in parts { not part.isotopes.is_empty() }
  claim if succeeds {
    every line in result.lines { line.mass > 0.0 }
  }

  claim if fails problem { is_justified_by_settings(problem, settings) }

  sorted = sorted_by_figures(parts)
  instrument = Instrument { resolution: settings.resolution }
  width = instrument.width_at(lightest_mass(sorted, settings.charge))
  allowance = allowance_for(sorted, width, settings.cutoff)

  var budget = Budget.of(settings.work_limit)
  var spectrum = distribution.of_molecule(sorted, allowance, edit budget) catch _ {
    fail :too_much_work
  }

  convert_to_mz(edit spectrum.lines, settings.charge)
  budget.spend(work.of_merging(spectrum.lines, instrument)) catch _ { fail :too_much_work }
  spectrum
}

// Rounding and binning depend on the parts' order. This one depends on neither the table's order
// nor how the formula is written, so the same figures always give the very same answer.
fn sorted_by_figures(parts: [Part]) -> List<Part> {
  parts.sorted_by(
    part => (part.isotopes.map(isotope => (isotope.mass, isotope.abundance)), part.count)
  )
}

// Returns about the mass of the lightest line, which is where a peak is narrowest.
fn lightest_mass(parts: [Part], charge: Int) -> F64 fails Problem {
  proved require every part in parts { not part.isotopes.is_empty() }

  electrons = F64(charge) * electron_mass
  neutral = parts.sum(part => F64(part.count) * part.isotopes[0].mass)
  charged = neutral - electrons
  if not charged > 0.0 { fail no_mass_left(charge) }

  // The least change in the bins' width moves their edges, so a real ion's electrons are left out.
  if electrons.abs() < neutral / 1000.0 { neutral } else { charged }
}

// The cutoff is relative to the tallest peak, which isn't known yet, so this uses a lower bound. By
// Chebyshev's inequality, 3/4 of the probability is within two standard deviations of the mean.
// Peaks are at least `width` apart, so only so many can share it.
fn allowance_for(parts: [Part], width: F64, cutoff: F64) -> Allowance {
  deviation = parts.sum(part => F64(part.count) * variance(part.isotopes)).sqrt()
  least_tallest = 0.75 / (4.0 * deviation / width + 1.0)
  Allowance { loss: pruning_margin * cutoff * least_tallest, blur: max_blur * width }
}

fn variance(isotopes: [Isotope]) -> F64 {
  mean = isotopes.sum(isotope => isotope.abundance * isotope.mass)
  isotopes.sum(isotope => isotope.abundance * (isotope.mass - mean).powi(2))
}

fn convert_to_mz(edit lines: [Line], charge: Int) fails Problem {
  electrons = F64(charge) * electron_mass
  charges = max(F64(charge).abs(), 1.0)
  for edit line in lines { line.mass = (line.mass - electrons) / charges }

  // These masses were added up in another order than in `lightest_mass`, so they may round lower.
  if not lines.all(line => line.mass > 0.0) { fail no_mass_left(charge) }
}

// Only taking electrons away can leave no mass, so any other charge isn't to blame.
fn no_mass_left(charge: Int) -> Problem {
  claim charge > 0 and result == :bad_setting(:charge)

  if charge <= 0 {
    arithmetic_broke("an ion with all of its electrons has no mass")
  }

  :bad_setting(:charge)
}

// Merges the lines into peaks, and keeps those that pass the cutoff.
fn cluster_of(spectrum: Distribution, settings: Settings) -> Cluster {
  require 0.0 <= settings.cutoff <= 1.0
  proved require every line in spectrum.lines { line.mass > 0.0 }
  claim is_cluster_of(result, spectrum, settings)
  claim every peak in result.peaks { peak.mz > 0.0 }
  claim every peak in result.peaks { passes_cutoff(peak.height, settings.cutoff) }
  claim if 1.0 <= settings.resolution <= max_resolution {
    are_separated(result.peaks, Instrument { resolution: settings.resolution })
  }

  instrument = Instrument { resolution: settings.resolution }
  merged = merging.merge(spectrum.lines, instrument)
  tallest = merged.max_by(line => line.probability) else arithmetic_broke("pruning left no line")
  proof kept_peaks_are_separated(merged, settings.cutoff, tallest.probability, instrument)
  apply_cutoff(merged, settings.cutoff, tallest.probability, spectrum.pruned)
}

// A peak that's just under the cutoff is kept, in case it's only short by what was pruned from it.
fn apply_cutoff(merged: [Line], cutoff: F64, tallest: F64, pruned: F64) -> Cluster {
  require 0.0 <= cutoff <= 1.0
  claim every line in merged {
    if line.probability / tallest >= cutoff {
      any peak in result.peaks {
        identical(peak.mz, line.mass) and identical(peak.probability, line.probability)
      }
    }
  }

  claim identical(result.peaks, kept_peaks(merged, cutoff, tallest))
  claim identical(result.discarded, discarded_of(merged, cutoff, tallest, pruned))

  var cluster = Cluster { peaks: [], discarded: pruned }
  for at, line in merged {
    invariant identical(cluster.peaks, kept_peaks(merged[..at], cutoff, tallest))
    invariant identical(cluster.discarded, discarded_of(merged[..at], cutoff, tallest, pruned))

    height = line.probability / tallest
    if height >= cutoff * (1.0 - 2.0 * pruning_margin) {
      cluster.peaks.push(Peak { mz: line.mass, probability: line.probability, height })
    } else {
      cluster.discarded += line.probability
    }
  }

  cluster
}

// Returns a message for a person. It counts characters and the table's elements from 1.
export fn describe(problem: Problem) -> Text {
  claim never panics
  claim terminates

  match problem {
    :bad_formula(mistake) => "character {i128(mistake.start) + 1}: {mistake.kind.message}"
    :bad_ion(mistake) => "character {i128(mistake.start) + 1} of the ion: {mistake.kind.message}"
    :bad_table(flaw) => "element {i128(flaw.element) + 1} of the table: {flaw.kind.message}"
    :bad_setting(setting) => setting.message
    :too_much_work => "this needs more than the work limit: raise that, or lower the resolution"
  }
}
