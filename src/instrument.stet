// What an instrument can separate. A peak's width at half height is its mass over the resolution.

import ./lines { Line }

pub data Instrument { resolution: F64 }

// How far the lines may be from their true masses, as a fraction of a peak's width.
pub const max_blur = 1.0 / 16.0

// Lets a gap of exactly one width count as one, though its masses were rounded.
const rounding_slack = 1e-14

// Returns the smallest gap above `mass` that the instrument can separate.
pub fn Instrument.width_at(self, mass: F64) -> F64 { mass * (1.0 / @resolution - rounding_slack) }

pub fn Instrument.separates(self, lighter: F64, heavier: F64) -> Bool {
  // A gap of m/R is separated, and one that's narrower by more than rounding isn't.
  claim if 1e-20 <= lighter <= heavier <= 1e20 and @is_valid() {
    if result {
      heavier - lighter >= lighter / @resolution - 2e-14 * lighter
    } else {
      heavier - lighter < lighter / @resolution
    }
  }

  heavier - lighter >= @width_at(lighter)
}

pub fn are_apart(lines: [Line], a: Size, b: Size, instrument: Instrument) -> Bool {
  instrument.separates(lines[min(a, b)].mass, lines[max(a, b)].mass)
}

pub spec fn Instrument.is_valid(self) -> Bool { 1.0 <= @resolution <= 1e12 }

pub proof fn wider_gap_is_separated(
  lower: F64,
  low: F64,
  high: F64,
  higher: F64,
  instrument: Instrument,
) {
  require instrument.is_valid(),
    lower <= low <= higher,
    lower <= high <= higher,
    lower.is_finite(),
    higher.is_finite()
  claim if instrument.separates(low, high) { instrument.separates(lower, higher) }

  prove 0.0 < 1.0 / instrument.resolution - rounding_slack <= 1.0
  prove instrument.width_at(lower) <= instrument.width_at(low)
  prove high - low <= higher - low
  prove higher - low <= higher - lower
}

pub proof fn gaps_add_up(low: F64, middle: F64, high: F64, instrument: Instrument) {
  require instrument.is_valid(), low > 0.0, instrument.separates(middle, high)
  claim if instrument.separates(low, middle) { instrument.separates(low, high) }

  if instrument.separates(low, middle) {
    prove 0.0 < 1.0 / instrument.resolution - rounding_slack <= 1.0
    prove instrument.width_at(low) >= 0.0
    prove high >= middle
    prove high - low >= middle - low
  }
}
