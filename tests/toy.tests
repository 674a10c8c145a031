// A toy array, small and slow enough that generated candidates often overlap and compete.

import ../burst { Candidate, Limits, Settings }
import ../core/capture { Grouping }
import ../core/dispersion { Band, Receiver }
import ../core/interference { Screening }
import ../core/timing { Timing }

// A sample is a millisecond. For each step of DM, 500 MHz lags 1000 MHz by very nearly 30 samples,
// and 250 MHz lags it by 150.
pub const dm_step = 2410

pub const settings = Settings {
  receiver: Receiver {
    bands: [
      Band { low_hertz: 500_000_000, high_hertz: 1_000_000_000 },
      Band { low_hertz: 250_000_000, high_hertz: 500_000_000 },
    ],
    sample_picoseconds: 1_000_000_000,
  },
  timing: Timing { buffer_samples: 300, slice_samples: 50, copy_samples: 30 },
  antennas_per_disk: [2, 1],
  padding: 10,
  grouping: Grouping { max_sample_gap: 40, max_milli_dm_gap: dm_step },
  screening: Screening { min_milli_dm: 1, max_beams: 1, local_percent: 50, min_strength: 8 },
  limits: Limits { max_milli_dm: 3 * dm_step, max_width: 100, max_age: 400 },
}

pub type UpTo3 = Int where 0 <= it <= 3
pub type UpTo10 = Int where 0 <= it <= 10

// What a test generates for a candidate.
pub data Sighting { age: UpTo10, dm_steps: UpTo3, brightness: UpTo10, beam: UpTo3, is_wide: Bool }

// Every span's ends fall 5 samples from a multiple of 10, so rounding never decides a slice.
pub fn Sighting.at(self, now: Int) -> Candidate {
  Candidate {
    sample: now - now % 10 - 5 - 40 * @age,
    width: if @is_wide { 60 } else { 10 },
    milli_dm: @dm_steps * dm_step,
    milli_snr: 6 + 4 * @brightness,
    beam: @beam,
  }
}
