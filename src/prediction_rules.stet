// When a prediction is refused, and what one is made of. Only claims use this.

part of isotopes

spec fn is_acceptable(formula: [u8], elements: [Element], settings: Settings) -> Bool {
  parser.first_mistake(formula, elements, 0) is none
    and parser.is_well_formed(formula)
    and is_table_sound(formula, elements, elements.size)
    and are_in_range(settings)
}

// A refusal is justified if what it blames is really at fault. These three say when that's so: in a
// call of `predict`, in a call of `predict_ion`, and once only the settings are left to blame.
//
// With no ion, the settings and the work are only blamed if the formula and the table are sound.
spec fn is_justified_without_ion(
  problem: Problem,
  formula: [u8],
  elements: [Element],
  settings: Settings,
) -> Bool {
  text = all_kept(formula)
  match problem {
    :bad_formula(mistake) => is_first_mistake(mistake, formula, elements)
    :bad_ion(_) => false
    :bad_table(flaw) =>
      is_named(flaw.element, text, elements) and has_flaw(elements, flaw.element, flaw.kind)
    :bad_setting(_) | :too_much_work => parser.first_mistake(text, elements, 0) is none
      and parser.is_well_formed(text)
      and is_table_sound(text, elements, elements.size)
      and is_justified_by_settings(problem, settings)
  }
}

// This starts from an ion that was read with no mistake, and goes by its atoms and its charge.
spec fn is_justified_with_ion(
  problem: Problem,
  parsed_ion: ions.Ion,
  elements: [Element],
  settings: Settings,
) -> Bool {
  if problem is :bad_table(flaw) { return is_flaw_of(flaw, parsed_ion.atoms, elements) }
  are_elements_sound(parsed_ion.atoms, elements)
    and if allows_charge(settings, parsed_ion.charge) {
      is_justified_by_settings(problem, Settings { ..settings, charge: parsed_ion.charge })
    } else {
      problem is :bad_setting(:ion_charge)
    }
}

// A setting is only blamed if it's out of range, or is a positive charge. The work is only blamed
// if it has a limit.
spec fn is_justified_by_settings(problem: Problem, settings: Settings) -> Bool {
  match problem {
    :bad_setting(:charge) => settings.charge > 0
    :bad_setting(setting) => not is_in_range(settings, setting)
    :too_much_work => settings.work_limit > 0 and are_in_range(settings)
    :bad_formula(_) | :bad_ion(_) | :bad_table(_) => false
  }
}

// Whether this is the first mistake in what's kept of a formula, at its place in the pasted text.
spec fn is_first_mistake(mistake: Mistake, formula: [u8], elements: [Element]) -> Bool {
  text = all_kept(formula)
  any found: Mistake {
    is_located(mistake, found, formula)
      and parser.points_to(found, parser.first_mistake(text, elements, 0))
      and parser.is_true_of(found, text, elements)
  }
}

// Whether the table and the settings are acceptable for these atoms, and these are their peaks.
spec fn is_prediction_of(
  cluster: Cluster,
  atoms: Composition,
  elements: [Element],
  settings: Settings,
) -> Bool {
  are_elements_sound(atoms, elements)
    and are_in_range(settings)
    and composition.are_in_table(atoms, elements)
    and parts_of(atoms, elements) returns parts
    and spectrum_of(parts, settings) returns spectrum
    and is_cluster_of(cluster, spectrum, settings)
}

spec fn is_ion_prediction_of(
  cluster: Cluster,
  parsed_ion: ions.Ion,
  elements: [Element],
  settings: Settings,
) -> Bool {
  allows_charge(settings, parsed_ion.charge)
    and is_prediction_of(cluster, parsed_ion.atoms, elements, Settings {
      ..settings,
      charge: parsed_ion.charge,
    })
}

spec fn allows_charge(settings: Settings, charge: Int) -> Bool {
  settings.charge == 0 or settings.charge == charge
}

spec fn are_elements_sound(atoms: Composition, elements: [Element]) -> Bool {
  every atom: Atom {
    if atoms.has(:atom(atom)) { is_sound(elements, atom.element) }
  }
}

spec fn is_flaw_of(flaw: Flaw, atoms: Composition, elements: [Element]) -> Bool {
  has_flaw(elements, flaw.element, flaw.kind)
    and any atom: Atom { atoms.has(:atom(atom)) and atom.element == flaw.element }
}

spec fn is_named(index: Int, formula: [u8], elements: [Element]) -> Bool {
  any atom: Atom {
    atom.element == index and parser.atoms_of(:atom(atom), formula, elements, formula.size) > 0
  }
}

// Whether each element that the formula names is sound, among the first `size` of the table.
spec fn is_table_sound(formula: [u8], elements: [Element], size: Int) -> Bool {
  every index in 0..size {
    if is_named(index, formula, elements) { is_sound(elements, index) }
  }
}

spec fn are_in_range(settings: Settings) -> Bool {
  every setting: Setting { is_in_range(settings, setting) }
}

spec fn is_in_range(settings: Settings, setting: Setting) -> Bool {
  match setting {
    :charge | :ion_charge => true
    :resolution => 1.0 <= settings.resolution <= 1e12
    :cutoff => 0.0 <= settings.cutoff <= 1.0
    :work_limit => settings.work_limit >= 0
  }
}

spec fn present(kinds: [Atom], atoms: Composition) -> [Atom] {
  kinds.filter(atom => number_in(atoms, :atom(atom)) > 0)
}

// Whether these are the parts of those kinds of atom, in the same order.
spec fn are_parts_of(
  parts: [Part],
  kinds: [Atom],
  atoms: Composition,
  elements: [Element],
) -> Bool {
  parts.size == kinds.size and every i, atom in kinds {
    parts[i].count == number_in(atoms, :atom(atom))
      and composition.is_in_table(atom, elements)
      and (isotopes_of(atom, elements) returns isotopes and identical(parts[i].isotopes, isotopes))
  }
}

// Whether this is what's left of a spectrum's lines, once they're merged and measured against the
// tallest of the merged peaks.
spec fn is_cluster_of(cluster: Cluster, spectrum: Distribution, settings: Settings) -> Bool {
  instrument = Instrument { resolution: settings.resolution }
  any merged: List<Line> {
    merging.is_merged_from(merged, spectrum.lines, instrument)
      and (every i in 1..merged.size { instrument.separates(merged[i - 1].mass, merged[i].mass) })
      and any tallest in merged {
        (every line in merged { not line.probability > tallest.probability })
          and identical(cluster.peaks, kept_peaks(merged, settings.cutoff, tallest.probability))
          and identical(
            cluster.discarded,
            discarded_of(merged, settings.cutoff, tallest.probability, spectrum.pruned),
          )
      }
  }
}

spec fn passes_cutoff(height: F64, cutoff: F64) -> Bool {
  claim if 0.0 <= cutoff <= 1.0 and height >= cutoff { result }

  height >= cutoff * (1.0 - 2e-6)
}

spec fn kept_peaks(merged: [Line], cutoff: F64, tallest: F64) -> [Peak] {
  claim every peak in result { passes_cutoff(peak.height, cutoff) }
  claim if merged.all(line => line.mass > 0.0) {
    every peak in result { peak.mz > 0.0 }
  }

  line = merged.last() else return []
  before = kept_peaks(merged[..merged.size - 1], cutoff, tallest)
  last = Peak { mz: line.mass, probability: line.probability, height: line.probability / tallest }
  if passes_cutoff(last.height, cutoff) { before + [last] } else { before }
}

// What was pruned, plus every peak that isn't kept.
spec fn discarded_of(merged: [Line], cutoff: F64, tallest: F64, pruned: F64) -> F64 {
  line = merged.last() else return pruned
  before = discarded_of(merged[..merged.size - 1], cutoff, tallest, pruned)
  if passes_cutoff(line.probability / tallest, cutoff) { before } else { before + line.probability }
}

// `predict` also claims that each m/z is positive.
spec fn are_separated(peaks: [Peak], instrument: Instrument) -> Bool {
  every i in 1..peaks.size {
    if peaks[i - 1].mz > 0.0 { instrument.separates(peaks[i - 1].mz, peaks[i].mz) }
  }
}

// Leaving out the peaks between two others doesn't bring those too close.
proof fn kept_peaks_are_separated(
  merged: [Line],
  cutoff: F64,
  tallest: F64,
  instrument: Instrument,
) {
  require every i in 1..merged.size { instrument.separates(merged[i - 1].mass, merged[i].mass) }

  spec kept = kept_peaks(merged, cutoff, tallest)
  claim if instrument.is_valid() { are_separated(kept, instrument) }
  claim if instrument.is_valid() and kept.last() is some(peak) and peak.mz > 0.0 {
    merged.size > 0
      and (identical(peak.mz, merged[merged.size - 1].mass)
        or instrument.separates(peak.mz, merged[merged.size - 1].mass))
  }

  decreases merged.size

  if merged.size > 1 and instrument.is_valid() {
    rest = merged[..merged.size - 1]
    kept_peaks_are_separated(rest, cutoff, tallest, instrument)
    if kept_peaks(rest, cutoff, tallest).last() is some(before) and before.mz > 0.0 {
      gaps_add_up(before.mz, rest[rest.size - 1].mass, merged[rest.size].mass, instrument)
    }
  }
}
