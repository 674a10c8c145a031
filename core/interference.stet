// Judges whether an event came from the sky, and how much it should count for.

import ./units { MilliDm, MilliSnr }

pub type Percent = Int where 0 <= it <= 100

// What a source counts for. An event with no source counts for 100.
pub type SourcePercent = Int where 0 <= it <= 1000
pub type BeamCount = Int where 1 <= it <= 1 << 56

pub data Screening {
  // An event with less dispersion than this is taken to be local.
  min_milli_dm: MilliDm,
  // So is one that more beams than this saw at least half as brightly as its best, and within both
  // gaps of that.
  max_beams: BeamCount,
  // A local event's strength is this share of its signal-to-noise ratio, unless its source's
  // percent is lower.
  local_percent: Percent,
  // Nothing is ordered for an event with less strength than this.
  min_strength: MilliSnr,
}

pub type Verdict = sky | local_low_dm | local_many_beams

pub fn Screening.is_low_dm(self, milli_dm: MilliDm) -> Bool { milli_dm < @min_milli_dm }

// Judges an event by the DM of its brightest detection, and how many beams saw it brightly.
pub fn Screening.judge(self, milli_dm: MilliDm, beams: Size) -> Verdict {
  claim @is_verdict(result, milli_dm, beams)

  if @is_low_dm(milli_dm) { return :local_low_dm }
  if beams > @max_beams { :local_many_beams } else { :sky }
}

// Whether that's the verdict that the rules give. Low dispersion is the first reason.
pub spec fn Screening.is_verdict(self, verdict: Verdict, milli_dm: Int, beams: Int) -> Bool {
  is_dispersed = milli_dm >= @min_milli_dm
  is_in_few_beams = beams <= @max_beams
  match verdict {
    :sky => is_dispersed and is_in_few_beams
    :local_low_dm => not is_dispersed
    :local_many_beams => is_dispersed and not is_in_few_beams
  }
}

// What a signal-to-noise ratio counts for, after its source's percent and any discount.
pub spec fn Screening.worth(self, verdict: Verdict, percent: Int, milli_snr: Int) -> Int {
  is_discounted = verdict != :sky and @local_percent < percent
  if is_discounted { milli_snr * @local_percent / 100 } else { milli_snr * percent / 100 }
}

pub fn Screening.strength(
  self,
  verdict: Verdict,
  percent: SourcePercent,
  milli_snr: MilliSnr,
) -> Int {
  claim result == @worth(verdict, percent, milli_snr)

  // Being taken for interference never helps an event.
  claim 0 <= result <= milli_snr * percent / 100

  // An event with no source counts for its whole ratio, or else for the local share of that.
  claim if percent == 100 {
    result == if verdict == :sky { milli_snr } else { milli_snr * @local_percent / 100 }
  }

  match verdict {
    :sky => milli_snr * percent / 100
    :local_low_dm | :local_many_beams => milli_snr * min(percent, @local_percent) / 100
  }
}
