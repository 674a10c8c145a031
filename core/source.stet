// The sources that the daemon has named, such as a pulsar to hold back or a repeater to favor.

// Which candidates are a source's, and what they count for. Any numbers may be passed, and bad ones
// are refused.
pub data Source {
  // Its range of dispersion measures, in thousandths. Both ends are included.
  lowest_milli_dm: Int,
  highest_milli_dm: Int,
  // The beams that see it. A sidelobe in any other beam counts as new.
  beams: List<Int>,
  // Its strength is this share of its signal-to-noise ratio, from 0 to 1,000.
  percent: Int,
  // A candidate that's brighter than this counts as new. If it's 0, there's no ceiling.
  milli_snr_ceiling: Int = 0,
  // How many of its captures may take a place, since it was added. If it's 0, there's no cap.
  cap: Int = 0,
}

// A source whose numbers have been checked.
pub type Terms = Source where it.is_valid()

fn Source.is_valid(self) -> Bool {
  0 <= @lowest_milli_dm <= @highest_milli_dm
    and not @beams.is_empty()
    and 0 <= @percent <= 1000
    and @milli_snr_ceiling >= 0
    and @cap >= 0
}
