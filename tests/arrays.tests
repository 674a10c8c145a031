// Arrays and candidates of every shape, small enough that a slow model can follow them.

import random { Rng }
import ../burst { AntennaCount, Candidate, Director, Limits, Settings }
import ../core/capture { Grouping }
import ../core/dispersion { Band, Receiver }
import ../core/interference { Screening }
import ../core/source { Source }
import ../core/timing { Timing }

pub fn up_to(edit rng: Rng, most: Int) -> Int { rng.below(most + 1) }

// Half of these are at one end of the range, which is where mistakes show.
pub fn near_ends(edit rng: Rng, least: Int, most: Int) -> Int {
  match rng.below(4) {
    0 => least
    1 => most
    else => least + up_to(edit rng, most - least)
  }
}

// The bands come in any order, with gaps and overlaps. A copy and the padding may each be shorter
// or longer than a slice, and the slices are so short that spans often end at an edge.
pub fn random_array(edit rng: Rng) -> Settings {
  var bands = List<Band>(), antennas_per_disk = List<AntennaCount>()
  for _ in 0..=rng.below(4) {
    low = 400 + 100 * rng.below(5)
    high = low + 100 * rng.below(4)
    bands.push(Band { low_hertz: low * 1_000_000, high_hertz: high * 1_000_000 })
  }

  for _ in 0..=rng.below(3) { antennas_per_disk.push(1 + rng.below(4)) }

  slice = [1, 3, 8, 20][rng.below(4)]
  copy_samples = 1 + rng.below([slice, 3 * slice][rng.below(2)])
  buffer = slice + copy_samples + up_to(edit rng, 12 * slice)

  // A sample is a millisecond, so at this DM the longest sweep is about seven slices.
  max_milli_dm = 300 * slice
  Settings {
    receiver: Receiver { bands, sample_picoseconds: 1_000_000_000 },
    timing: Timing { buffer_samples: buffer, slice_samples: slice, copy_samples },
    antennas_per_disk,
    padding: near_ends(edit rng, 0, 3 * slice),
    grouping: Grouping {
      max_sample_gap: up_to(edit rng, 4 * slice),
      max_milli_dm_gap: max_milli_dm / 3 * rng.below(4),
    },
    screening: Screening {
      min_milli_dm: max_milli_dm / 3 * rng.below(2),
      max_beams: 1 + rng.below(3),
      local_percent: near_ends(edit rng, 0, 100),
      min_strength: rng.below(8),
    },
    limits: Limits {
      max_milli_dm,
      max_width: 2 * slice,
      max_age: 1 + rng.below([slice, 2 * buffer][rng.below(2)]),
    },
  }
}

// Returns a time near the start of recording, near the end of the clock's range, or between them.
pub fn random_start(edit rng: Rng) -> Int {
  [1, 1000, (1 << 60) - 1_000_000][rng.below(3)] + rng.below(20)
}

// Returns a candidate that the array accepts at this time.
pub fn random_candidate(edit rng: Rng, settings: Settings, now: Int) -> Candidate {
  Limits { max_milli_dm, max_width, max_age, .. } = settings.limits
  Candidate {
    sample: now - near_ends(edit rng, 1, min(max_age, now)),
    width: 1 + rng.below(max_width),
    milli_dm: [max_milli_dm / 3 * rng.below(4), up_to(edit rng, max_milli_dm)][rng.below(2)],
    milli_snr: rng.below(20),
    beam: rng.below(4),
  }
}

// Returns good terms, which match many of the random candidates, and often tie with each other.
pub fn random_source(edit rng: Rng, settings: Settings) -> Source {
  step = settings.limits.max_milli_dm / 3
  lowest = near_ends(edit rng, 0, 1)
  Source {
    lowest_milli_dm: step * lowest,
    highest_milli_dm: step * near_ends(edit rng, lowest, 3),
    beams: List.filled_by(1 + rng.below(5), _ => rng.below(4)),
    percent: [0, 10, 40, 100, 150, 1000][rng.below(6)],
    milli_snr_ceiling: [0, rng.below(20)][rng.below(2)],
    cap: rng.below(6),
  }
}

// The textbook's delay between two frequencies, in samples.
fn lag(receiver: Receiver, milli_dm: Int, hertz: Int, top: Int) -> F64 {
  (megahertz, top_megahertz) = (F64(hertz) / 1e6, F64(top) / 1e6)
  seconds = 4148.808 * F64(milli_dm) / 1000.0 * (megahertz.powi(-2) - top_megahertz.powi(-2))
  seconds * 1e12 / F64(receiver.sample_picoseconds)
}

// Returns the band and first sample of each slice that a candidate needs by itself. The rules leave
// two samples of play at each end of a span, so this asks a new director how it rounds, and expects
// the answer to be within that play of the textbook's.
pub fn slices_of(settings: Settings, candidate: Candidate, now: Int) -> List<(Int, Int)> {
  var director = Director.new(settings), slices = List<(Int, Int)>()
  ranges = director.report(director.add_candidate(candidate, now)).ranges
  Settings { receiver, padding, .. } = settings
  slice = settings.timing.slice_samples
  top = receiver.bands.map(band => band.high_hertz).max() else panic("there's a band")
  for number, band in receiver.bands {
    enters = lag(receiver, candidate.milli_dm, band.high_hertz, top) - F64(padding)
    leaves = lag(receiver, candidate.milli_dm, band.low_hertz, top) + F64(candidate.width + padding)

    // These count from the candidate's sample, since a float can't hold every sample's number.
    own = ranges.filter(range => range.band == number)
    first = (own.first() else panic("a band is missing")).first_sample - candidate.sample
    end = (own.last() else panic("a band is missing")).end_sample - candidate.sample
    expect F64(first) <= max(enters, F64(-candidate.sample)) and F64(end) >= leaves
    expect F64(first + slice) > enters - 2.0 and F64(end - slice) < leaves + 2.0

    for offset in first..end by slice { slices.push((number, candidate.sample + offset)) }
  }

  // The ranges have no gaps, and hold whole slices.
  expect ranges.sum(range => range.end_sample - range.first_sample) == slices.size * slice
  expect slices.all(((_, start)) => start >= 0 and start % slice == 0)
  slices
}

test "a capture has the slices of a burst and its padding, and no others" (seed: u64) {
  var rng = random.new(seed)
  for _ in 0..20 {
    settings = random_array(edit rng)
    now = random_start(edit rng)
    expect not slices_of(settings, random_candidate(edit rng, settings, now), now).is_empty()
  }
}
