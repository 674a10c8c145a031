// Judges whether an event came from the sky, and how much it should count for.

import ./units { MilliDm, MilliSnr }

pub type Percent = Int where 0 <= it <= 100

pub data Screening {
  // An event with less dispersion than this is taken to be local.
  min_milli_dm: MilliDm,
  // So is one that more beams than this saw at least half as brightly as its best.
  max_beams: Size,
  // A local event's strength is this share of its signal-to-noise ratio.
  local_percent: Percent,
  // Nothing is ordered for an event with less strength than this.
  min_strength: MilliSnr,
}

pub type Verdict = sky | local_low_dm | local_many_beams

// Judges an event by its brightest detection, and the best that each beam saw of it.
pub fn Screening.judge(
  self,
  milli_dm: MilliDm,
  milli_snr: MilliSnr,
  beams: Map<Int, MilliSnr>,
) -> Verdict {
  if milli_dm < @min_milli_dm { return :local_low_dm }

  // A bright burst shows faintly in many beams' sidelobes, so those mustn't count against it.
  bright_beams = beams.count((_, seen) => seen * 2 >= milli_snr)
  if bright_beams > @max_beams { :local_many_beams } else { :sky }
}

pub fn Screening.strength(self, verdict: Verdict, milli_snr: MilliSnr) -> Int {
  match verdict {
    :sky => milli_snr
    :local_low_dm | :local_many_beams => milli_snr * @local_percent / 100
  }
}
