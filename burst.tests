import ./core/dispersion { Band }

// Three antennas on two disks. A sample is a millisecond, and at a DM of 100, a burst takes 504 ms
// to cross band 0, and 1441 ms more to cross band 1.
const small_array = Settings {
  receiver: Receiver {
    bands: [
      Band { low_hertz: 600_000_000, high_hertz: 800_000_000 },
      Band { low_hertz: 400_000_000, high_hertz: 600_000_000 },
    ],
    sample_picoseconds: 1_000_000_000,
  },
  timing: Timing { buffer_samples: 4000, slice_samples: 500, copy_samples: 100 },
  antennas_per_disk: [2, 1],
  padding: 0,
  grouping: Grouping { max_sample_gap: 50, max_milli_dm_gap: 30_000 },
  screening: Screening {
    min_milli_dm: 10_000,
    max_beams: 2,
    local_percent: 25,
    min_strength: 6000,
  },
  limits: Limits { max_milli_dm: 500_000, max_width: 100, max_age: 10_000 },
}

// The observatory's worked cases are written for this array, whose screening is the demo's.
const array_of_cases = Settings {
  ..small_array,
  screening: Screening {
    min_milli_dm: 20_000,
    max_beams: 3,
    local_percent: 10,
    min_strength: 7000,
  },
}

// Here a capture with no strength is still saved.
const array_that_dismisses_none = Settings {
  ..array_of_cases,
  screening: Screening { ..array_of_cases.screening, min_strength: 0 },
}

// Here a report only has to wait for its slices.
const array_with_no_late_candidates = Settings {
  ..small_array,
  limits: Limits { ..small_array.limits, max_age: 1 },
}

const typical = Candidate {
  sample: 10_000,
  width: 2,
  milli_dm: 100_000,
  milli_snr: 20_000,
  beam: 0,
}

// A slice's band and first sample.
type Slice = (Int, Int)

const typical_slices: List<Slice> = [
  (0, 10_000),
  (0, 10_500),
  (1, 10_500),
  (1, 11_000),
  (1, 11_500),
]

// Returns a director for the small array, which was given the typical candidate at this time.
fn with_typical(now: Int) -> Director {
  var director = Director.new(small_array)
  _ = director.add_candidate(typical, now)
  director
}

// Adds candidates with these samples, brightnesses and beams, and returns their captures' ids.
fn Director.add_all(edit self, sightings: [(Int, Int, Int)], now: Int) -> List<Int> {
  sightings.map(((sample, milli_snr, beam)) => {
    @add_candidate(Candidate { ..typical, sample, milli_snr, beam }, now)
  })
}

// Takes a disk's next order, which there has to be.
fn Director.take_order(edit self, disk_number: Int, now: Int) -> Order {
  @next_order(disk_number, now) else panic("no order")
}

fn Order.slice(self) -> Slice { (@band, @first_sample) }

// Takes disk 1's next order, and returns its band, first sample and deadline.
fn Director.next_slice(edit self, now: Int) -> (Int, Int, Int)? {
  order = try @next_order(1, now)
  expect order.end_sample == order.first_sample + 500
  (order.band, order.first_sample, order.deadline)
}

// Has disk 1 copy until it has no order, taking 100 samples each time. Returns what it saved.
fn Director.run(edit self, from: Int) -> List<Slice> {
  var now = from, slices = List<Slice>()
  while @next_order(1, now) is some(order) {
    now += 100
    expect order.antenna == 2 and @finish_copy(order, :copied, now) == :saved
    slices.push(order.slice())
  }

  slices
}

// Returns each open capture's count of candidates, verdict and strength, and if it's dismissed.
fn Director.judgments(self) -> List<(Int, Verdict, Int, Bool)> {
  reports = @open_captures().map(id => @report(id))
  reports.map(it => (it.candidate_count, it.verdict, it.strength, it.is_dismissed))
}

// Returns one antenna's part of a report, as each range's band, samples and fate.
fn Report.of_antenna(self, antenna: Int) -> List<(Int, Int, Int, Fate)> {
  @ranges.map(range => (range.band, range.first_sample, range.end_sample, range.fates[antenna]))
}

fn Report.is_all(self, fate: Fate) -> Bool {
  @ranges.all(range => range.fates.all(its_fate => its_fate == fate))
}

test "a candidate's slices are ordered as the burst sweeps through them" {
  var director = Director.new(small_array)
  expect director.add_candidate(typical, 10_100) == 1
  expect director.run(10_100) == []
  expect director.run(11_000) == [(0, 10_000), (0, 10_500), (1, 10_500)]
  expect director.run(12_000) == [(1, 11_000), (1, 11_500)]

  // Disk 0 has two antennas, which take turns at each cell.
  var now = 13_000
  for slice in typical_slices {
    for antenna in [0, 1] {
      order = director.take_order(0, now)
      expect order.antenna == antenna and order.slice() == slice
      now += 100
      expect director.finish_copy(order, :copied, now) == :saved
    }
  }

  expect director.next_order(0, now) is none
}

test "the padding may be longer than a slice" {
  var director = Director.new(Settings { ..small_array, padding: 1200 })
  report = director.report(director.add_candidate(typical, 10_100))
  expect report.of_antenna(0) == [(0, 8500, 12_000, :pending), (1, 9000, 13_500, :pending)]
}

test "a bad candidate is refused, and changes nothing" {
  var director = Director.new(small_array)
  (candidate, refusal) = each(
    (Candidate { ..typical, sample: 20_000 }, Refusal.not_recorded),
    (Candidate { ..typical, sample: Int.min_value() }, Refusal.not_recorded),
    (Candidate { ..typical, sample: 9999 }, Refusal.too_old),
    (Candidate { ..typical, width: 0 }, Refusal.bad_width),
    (Candidate { ..typical, width: 101 }, Refusal.bad_width),
    (Candidate { ..typical, milli_dm: -1 }, Refusal.bad_dm),
    (Candidate { ..typical, milli_dm: 500_001 }, Refusal.bad_dm),
    (Candidate { ..typical, milli_snr: -1 }, Refusal.bad_snr),
  )

  _ = director.add_candidate(candidate, 20_000) catch e {
    expect e == refusal
    expect director.now == 0 and director.captures_opened == 0 and director.captures.is_empty()
    expect director.next_order(0, 12_000) is none
    return
  }

  panic("it was accepted")
}

test "a candidate at each limit is accepted" {
  var director = Director.new(small_array)
  expect director.add_candidate(Candidate { ..typical, width: 100, milli_dm: 500_000 }, 20_000) == 1
}

test "the clock can't go back, and a disk has to exist" {
  var director = Director.new(small_array)
  _ = director.next_order(0, 11_000)
  expect director.next_order(0, 10_999) fails :bad_time
  expect director.add_candidate(typical, 10_999) fails :bad_time
  expect director.next_order(0, Int.max_value()) fails :bad_time
  expect director.next_order(each(-1, 2), 11_000) fails :unknown_disk
}

const stepped_array = Settings {
  ..small_array,
  limits: Limits { ..small_array.limits, max_time_step: 5000 },
}

test "a wild time is refused, and a daemon that paused catches up in steps" {
  var director = Director.new(stepped_array)
  _ = director.add_candidate(typical, 12_000)
  order = director.take_order(1, 12_000)
  expect director.finish_copy(order, :copied, 1 << 50) fails :bad_time
  expect director.finish_copy(order, :copied, 12_100) == :saved

  expect director.take_final_report(17_101) fails :bad_time
  expect director.take_final_report(17_100) is none
  report = try director.take_final_report(22_100)
  expect report.capture == 1
  expect report.of_antenna(2) == [
    (0, 10_000, 10_500, :saved),
    (0, 10_500, 11_000, :lost_overwritten),
    (1, 10_500, 12_000, :lost_overwritten),
  ]
}

test "an ending's step is measured from the clock, and not from its order" {
  var director = Director.new(stepped_array)
  _ = director.add_candidate(typical, 12_000)
  order = director.take_order(1, 12_000)
  _ = director.take_final_report(13_000)
  expect director.finish_copy(order, :copied, 18_001) fails :bad_time
  expect director.finish_copy(order, :copied, 18_000) == :lost_copied_late
}

test "any first time is believed, for as long as the clock is 0" {
  var director = Director.new(stepped_array)
  _ = director.take_final_report(0)
  expect director.add_candidate(Candidate { ..typical, width: 0 }, 12_000) fails :bad_width
  expect director.take_final_report(1 << 60) is none
}

test "with no limit on the step, a time far in the future is believed" {
  var director = Director.new(small_array)
  id = director.add_candidate(typical, 11_000)
  order = director.take_order(0, 11_000)
  expect director.finish_copy(order, :copied, 1 << 50) == :lost_copied_late
  expect director.next_order(1, 11_100) fails :bad_time
  expect director.report(id).ranges.all(range => range.fates[2] == :lost_overwritten)
}

test "an order is finished once, even if its slice is tried again at the same time" {
  var director = with_typical(11_000)
  first = director.take_order(0, 11_000)
  expect director.finish_copy(Order { ..first, antenna: 1 }, :copied, 11_000) fails :unknown_order
  expect director.finish_copy(Order { ..first, disk: 9 }, :copied, 11_000) fails :unknown_order
  expect director.finish_copy(first, :copied, each(-1, 10_999)) fails :bad_time
  expect director.finish_copy(first, :try_again, 11_000) == :pending

  expect director.next_order(0, 11_000) == Order { ..first, serial: 2 }
  expect director.finish_copy(first, :copied, 11_000) fails :unknown_order
}

test "a copy that ended in time is saved, however late the news" {
  var director = with_typical(11_000)
  order = director.take_order(0, 11_000)
  _ = director.next_order(1, 50_000)
  expect director.finish_copy(order, :copied, 11_100) == :saved
  expect director.next_order(1, 49_999) fails :bad_time
}

test "a copy that was given up in time is lost if the news comes after the deadline" {
  var director = with_typical(11_000)
  order = director.take_order(0, 11_000)
  _ = director.next_order(1, 50_000)
  expect director.finish_copy(order, :try_again, 11_100) == :lost_overwritten
}

test "a new capture's report has one pending range for each band" {
  var director = Director.new(small_array)
  report = director.report(director.add_candidate(typical, 10_100))
  expect report.lead == typical and report.ranges.all(range => range.fates.size == 3)
  expect report.of_antenna(each(0..3))
    == [(0, 10_000, 11_000, :pending), (1, 10_500, 12_000, :pending)]
  expect director.report(2) fails :unknown_capture
}

test "a report tells each kind of loss apart" {
  var director = Director.new(small_array)
  id = director.add_candidate(typical, 13_950)
  for (now, outcome, ended_at) in [
    (13_950, Outcome.failed, 14_000),
    (14_000, Outcome.copied, 14_501),
  ] {
    order = director.take_order(1, now)
    _ = director.finish_copy(order, outcome, ended_at)
  }

  expect director.run(14_501).size == 2
  expect director.report(id).of_antenna(2) == [
    (0, 10_000, 10_500, :lost_overwritten),
    (0, 10_500, 11_000, :lost_copy_failed),
    (1, 10_500, 11_000, :lost_copied_late),
    (1, 11_000, 12_000, :saved),
  ]
}

test "a slice isn't called lost while its copy may have ended in time" {
  var director = Director.new(small_array)
  id = director.add_candidate(typical, 11_000)
  _ = director.next_order(0, 11_000)
  _ = director.next_order(0, 20_000)
  expect director.report(id).of_antenna(0)[0] == (0, 10_000, 10_500, :pending)
  expect director.report(id).of_antenna(1)[..2]
    == [(0, 10_000, 10_500, :lost_overwritten), (0, 10_500, 11_000, :lost_overwritten)]
}

test "a slice that was saved for one capture is in a later one's report too" {
  var director = with_typical(12_000)
  _ = director.run(12_000)
  late = director.add_candidate(Candidate { ..typical, sample: 10_600, milli_dm: 0 }, 20_000)
  expect director.report(late).of_antenna(2)
    == [(0, 10_500, 11_000, :saved), (1, 10_500, 11_000, :saved)]
}

// Returns whether a candidate this far from the typical one joins its capture.
fn is_grouped(sample_gap: Int, milli_dm_gap: Int) -> Bool {
  var director = Director.new(small_array)
  other = Candidate { ..typical, sample: 10_000 + sample_gap, milli_dm: 100_000 + milli_dm_gap }
  director.add_candidate(typical, 11_000) == director.add_candidate(other, 11_000)
}

test is_grouped {
  0, 0         => true
  50, 30_000   => true
  -50, -30_000 => true
  51, 0        => false
  -51, 0       => false
  0, 30_001    => false
  0, -30_001   => false
}

test "a candidate between two captures joins the nearer, or in a tie the first" {
  var director = with_typical(11_000)
  _ = director.add_candidate(Candidate { ..typical, sample: 10_060 }, 11_000)
  expect director.add_candidate(Candidate { ..typical, sample: 10_031 }, 11_000) == 2
  expect director.add_candidate(Candidate { ..typical, sample: 10_030 }, 11_000) == 1
}

test "a capture needs the slices of all its candidates, and the brightest one's go first" {
  var director = Director.new(small_array)
  faint = Candidate { ..typical, sample: 9990, milli_snr: 9000 }
  for candidate in each([faint, typical], [typical, faint]) {
    _ = director.add_candidate(candidate, 12_000)
  }

  slices = director.run(12_000)
  expect slices[0] == (0, 10_000) and slices[5..] == [(0, 9500), (1, 10_000)]

  report = director.report(1)
  expect report.lead == typical and report.candidate_count == 2
  expect report.of_antenna(2) == [(0, 9500, 11_000, :saved), (1, 10_000, 12_000, :saved)]
}

test "bright interference waits for a fainter burst" {
  var director = Director.new(small_array)
  radar = director.add_candidate(
    Candidate { ..typical, sample: 9100, milli_dm: 0, milli_snr: 60_000 },
    12_000,
  )
  _ = director.add_candidate(typical, 12_000)
  expect director.run(12_000)[5..] == [(0, 9000), (1, 9000)]

  report = director.report(radar)
  expect report.verdict == :local_low_dm and report.strength == 15_000 and not report.is_dismissed
}

test "a capture is dismissed when more beams see it, and revived by a much brighter one" {
  var director = Director.new(small_array)
  for beam in [0, 1, 1] {
    _ = director.add_candidate(Candidate { ..typical, beam }, 10_500)
  }

  expect director.run(10_500) == [(0, 10_000)]

  _ = director.add_candidate(Candidate { ..typical, beam: 2 }, 12_000)
  expect director.report(1).verdict == :local_many_beams and director.report(1).is_dismissed
  expect director.run(12_000) == []

  _ = director.add_candidate(Candidate { ..typical, beam: 3, milli_snr: 40_001 }, 12_000)
  expect director.report(1).verdict == :sky and director.run(12_000).size == 4
}

test "candidates are only grouped on the same side of the least DM" {
  var director = Director.new(small_array)
  (first, second) = (each(9998..=10_001), each(9998..=10_001))
  _ = director.add_candidate(Candidate { ..typical, milli_dm: first }, 12_000)
  id = director.add_candidate(Candidate { ..typical, milli_dm: second }, 12_000)
  expect (id == 1) == ((first < 10_000) == (second < 10_000))
}

// These two are within both gaps of each other.
const nearby_burst = Candidate { ..typical, milli_dm: 30_000 }
const spark = Candidate { ..typical, milli_dm: 0 }

// Returns what the second disk saves, if these candidates all come at once.
fn saved_for(candidates: [Candidate], now: Int) -> List<Slice> {
  var director = Director.new(small_array)
  for candidate in candidates { _ = director.add_candidate(candidate, now) }
  director.run(now)
}

test "a brighter spark doesn't get a burst dismissed" {
  bright = Candidate { ..spark, milli_snr: each(20_000, 20_001) }
  expect saved_for(each([nearby_burst, bright], [bright, nearby_burst]), 12_000)
    == [(0, 10_000), (1, 10_000), (1, 10_500)]
}

test "the beams that saw a fainter spark don't count against a burst" {
  sparks = [1, 2].map(beam => Candidate { ..spark, milli_snr: 10_000, beam })
  expect saved_for([nearby_burst] + sparks, 12_000) == [(0, 10_000), (1, 10_000), (1, 10_500)]
}

test "a spark beside one burst doesn't take the disk from another" {
  other = Candidate { ..typical, sample: 9400, milli_snr: 10_000 }
  early = Candidate { ..spark, sample: 9990, milli_snr: 19_000 }
  saved = saved_for([nearby_burst, other, early], 12_600)
  expect saved.has((0, 9000)) and saved == saved_for([nearby_burst, other], 12_600)
}

test "a capture's own candidates don't count against it from outside the gaps of its brightest" {
  rising = [(9900, 10_000, 1), (9950, 11_000, 2), (10_000, 20_000, 0)]
  var director = Director.new(small_array)
  expect director.add_all(rising, 12_000) == [1, 1, 1]
  expect director.judgments() == [(3, :sky, 20_000, false)]
  expect director.next_slice(12_000) == (0, 10_000, 14_000)

  director = Director.new(small_array)
  expect director.add_all(rising.reversed(), 12_000) == [1, 1, 2]
  expect director.judgments() == [(2, :sky, 20_000, false), (1, :sky, 10_000, false)]
}

test "interference is discounted even if its outliers come first" {
  outliers_first = [(9960, 15_000, 1), (10_040, 15_000, 2), (10_000, 20_000, 0)]
  var director = Director.new(small_array)
  expect director.add_all(outliers_first, 12_000) == [1, 2, 1]
  expect director.judgments() == [(2, :local_many_beams, 5000, true), (1, :sky, 15_000, false)]

  director = Director.new(small_array)
  expect director.add_all(outliers_first.reversed(), 12_000) == [1, 1, 1]
  expect director.judgments() == [(3, :local_many_beams, 5000, true)]
}

test "a candidate that's half as bright counts against a capture that it doesn't join" {
  var director = Director.new(small_array)
  milli_snr = each(9999, 10_000)
  sightings = [(10_000, 20_000, 0), (9990, 12_000, 1), (10_060, 12_000, 3), (10_040, milli_snr, 2)]
  expect director.add_all(sightings, 12_000) == [1, 1, 2, 2]
  expect director.judgments() == [
    if milli_snr == 9999 { (2, :sky, 20_000, false) } else { (2, :local_many_beams, 5000, true) },
    (2, :sky, 12_000, false),
  ]
}

test "orders and interrupts follow at once when a candidate discounts another capture" {
  var director = Director.new(small_array)
  expect director.add_all([(9990, 20_000, 0), (9980, 12_000, 1), (10_050, 12_000, 3)], 12_000)
    == [1, 1, 2]
  order = director.take_order(1, 12_000)
  expect order.first_sample == 9500 and not director.should_interrupt(1, 12_000)

  expect director.add_all([(10_030, 10_000, 2)], 12_000) == [2]
  expect director.should_interrupt(1, 12_000)
  expect director.next_order(0, 12_000)?.first_sample == 10_000
}

test "a candidate still counts after its capture's final report is taken" {
  var director = Director.new(small_array)
  expect director.add_all([(10_000, 20_000, 0), (10_050, 15_000, 1)], 12_000) == [1, 1]
  expect director.take_final_report(20_051)?.verdict == :sky
  expect director.add_all([(10_090, 20_000, 2), (10_090, 15_000, 3)], 20_051) == [2, 2]
  expect director.judgments() == [(2, :local_many_beams, 5000, true)]
}

test "a candidate is kept for the oldest one that could be within its gap" {
  var director = Director.new(small_array)
  _ = director.add_all([(10_000, 20_000, 0), (10_000, 20_000, 1)], 12_000)
  _ = director.add_all([(10_100, 30_000, 0)], 20_050)
  _ = director.add_all([(10_050, 30_000, 2)], 20_050)
  expect director.report(1).lead.sample == 10_050
  expect director.report(1).verdict == :local_many_beams
}

test "old candidates are forgotten, even if no capture ever ends" {
  var director = Director.new(small_array)
  for sample in 10_000..100_000 by 50 {
    expect director.add_all([(sample, sample, 0)], sample + 1) == [1]
    expect director.recent.size <= 201
  }
}

test "a candidate needs the least strength to be saved" {
  var director = Director.new(small_array)
  milli_snr = each(5999, 6000)
  _ = director.add_candidate(Candidate { ..typical, milli_snr }, 12_000)
  expect director.run(12_000).is_empty() == (milli_snr == 5999)
}

test "a report isn't final while a candidate could still join" {
  var director = with_typical(12_000)
  expect director.take_final_report(20_050) is none
  expect director.add_candidate(Candidate { ..typical, sample: 10_050 }, 20_050) == 1
  expect director.open_captures() == [1]

  expect director.take_final_report(20_051)?.candidate_count == 2
  expect director.take_final_report(20_051) is none and director.open_captures() == []
  expect director.report(1) fails :unknown_capture
  expect director.take_final_report(20_050) fails :bad_time
}

test "a report isn't final while a slice is in memory" {
  var director = Director.new(array_with_no_late_candidates)
  _ = director.add_candidate(typical, 10_001)
  expect director.take_final_report(15_500) is none
  report = try director.take_final_report(15_501)
  expect report.is_all(:lost_overwritten)
}

// A burst reaches this receiver's first band last.
const low_band_first = Receiver {
  ..small_array.receiver,
  bands: small_array.receiver.bands.reversed(),
}

test "a report waits for its newest slice, whichever band has it" {
  var director =
    Director.new(Settings { ..array_with_no_late_candidates, receiver: low_band_first })
  _ = director.add_candidate(typical, 10_001)
  expect director.take_final_report(15_400) is none
  expect director.run(15_400) == [(0, 11_500)]
  expect director.take_final_report(15_501) is not none
}

test "a capture's oldest slice is remembered, whichever band has it" {
  var director = Director.new(Settings { ..small_array, receiver: low_band_first })
  _ = director.add_candidate(Candidate { ..typical, sample: 9000 }, 12_000)
  id = director.add_candidate(typical, 12_000)
  _ = director.run(12_000)
  expect director.take_final_report(30_000)?.capture == 1
  expect director.report(id).of_antenna(2)
    == [(0, 10_500, 12_000, :saved), (1, 10_000, 11_000, :saved)]
}

test "a report isn't final while a slice is being copied" {
  var director = with_typical(11_000)
  order = director.take_order(0, 11_000)
  expect director.take_final_report(90_000) is none
  _ = director.finish_copy(order, :copied, 11_100)
  expect director.take_final_report(90_000)?.ranges.first()?.fates.first() == :saved
}

test "a disk that hangs doesn't keep the others from forgetting" {
  var director = with_typical(12_000)
  hung = director.take_order(0, 12_000)
  held_up = director.run(12_000)

  for sample in 20_000..1_000_000 by 20_000 {
    id = director.add_candidate(Candidate { ..typical, sample }, sample + 2000)
    expect director.run(sample + 2000).size == 5
    expect director.take_final_report(sample + 15_000)?.capture == id
  }

  expect director.disks[1].finished.size == held_up.size

  // The report that was held up has lost nothing.
  _ = director.finish_copy(hung, :failed, 1_000_000)
  expect director.take_final_report(1_000_000)?.of_antenna(2)
    == [(0, 10_000, 10_500, :saved), (0, 10_500, 11_000, :saved), (1, 10_500, 12_000, :saved)]
}

// Returns where the cells that the second disk remembers begin.
fn Director.remembered_starts(self) -> List<Int> {
  Set.of(@disks[1].finished.keys().map(cell => cell.first_sample)).keys().sorted()
}

// This needs only the slices that begin at 10,000.
const brief = Candidate { ..typical, milli_dm: 10_000 }

test "a slice is forgotten once no candidate could need it, by the next final report" {
  var director = Director.new(small_array)
  for sample in [10_000, 10_100] {
    _ = director.add_candidate(Candidate { ..brief, sample }, 11_000)
  }

  expect director.run(11_000).size == 2

  expect director.take_final_report(20_051)?.capture == 1
  now = each(20_499, 20_500)
  expect director.take_final_report(now)?.capture == 2
  expect director.remembered_starts().is_empty() == (now == 20_500)

  _ = director.add_candidate(Candidate { ..brief, sample: 20_000 }, 20_500)
  expect director.take_final_report(40_000)?.capture == 3
  expect director.remembered_starts() == [] and director.closed_starts.is_empty()
}

test "a slice isn't forgotten while it's in memory" {
  var director = Director.new(array_with_no_late_candidates)
  for sample in [9500, 10_000] {
    _ = director.add_candidate(Candidate { ..brief, sample }, sample + 1)
  }

  expect director.run(10_500).size == 4
  expect director.take_final_report(14_000)?.capture == 1
  expect director.remembered_starts() == [10_000]
  expect director.take_final_report(14_001)?.capture == 2
  expect director.remembered_starts() == []
}

test "the times that open captures span are kept, and those between them are forgotten" {
  var director = Director.new(small_array)
  _ = director.add_candidate(Candidate { ..typical, milli_dm: 140_000 }, 12_000)
  _ = director.add_candidate(Candidate { ..brief, sample: 10_500 }, 12_000)
  _ = director.add_candidate(Candidate { ..brief, sample: 11_500 }, 12_000)
  _ = director.run(13_000)
  expect director.take_final_report(50_000)?.capture == 1
  expect director.remembered_starts() == [10_500, 11_500]
}

test "a disk doesn't forget the cell that it's copying" {
  var director = Director.new(small_array)
  _ = director.add_candidate(brief, 11_000)
  first = director.take_order(0, 11_000)
  _ = director.finish_copy(first, :failed, 11_000)
  second = director.take_order(0, 11_000)
  _ = director.add_candidate(Candidate { ..brief, sample: 10_500 }, 11_000)
  expect director.take_final_report(50_000)?.capture == 2

  _ = director.finish_copy(second, :copied, 11_100)
  expect director.report(1).ranges[0].fates[..2] == [:lost_copy_failed, :saved]
}

test "what was saved is remembered for the latest candidate that could need it" {
  var director = Director.new(Settings { ..small_array, padding: 100 })
  _ = director.add_candidate(Candidate { ..typical, sample: 10_200, milli_dm: 10_000 }, 11_000)
  _ = director.run(11_000)
  expect director.take_final_report(20_599) is not none

  late = director.add_candidate(Candidate { ..typical, sample: 10_599 }, 20_599)
  expect director.report(late).of_antenna(2)[0] == (0, 10_000, 10_500, :saved)
}

test "a copy is interrupted for a stronger candidate, and tried again afterward" {
  var director = with_typical(12_000)
  expect not director.should_interrupt(1, 12_000)
  order = director.take_order(1, 12_000)

  _ = director.add_candidate(Candidate { ..typical, sample: 12_000, milli_snr: 20_001 }, 12_010)
  expect not director.should_interrupt(1, 12_499)
  expect director.should_interrupt(1, 12_500)
  _ = director.finish_copy(order, :try_again, 12_500)
  expect director.run(12_500)[..2] == [(0, 12_000), (0, 10_000)]
}

// Returns whether a second candidate interrupts the copy of the typical one's first slice.
fn is_interrupted_by(sample: Int, milli_snr: Int) -> Bool {
  var director = with_typical(12_000)
  _ = director.next_order(1, 12_000)
  _ = director.add_candidate(Candidate { ..typical, sample, milli_snr }, 12_000)
  director.should_interrupt(1, 12_000)
}

test is_interrupted_by {
  9000, 19_999   => false
  11_000, 20_000 => false
  9000, 20_000   => true
  // These two need the slice that's being copied, but the second needs an older one first.
  10_100, 50_000 => false
  9900, 50_000   => true
}

test "a copy that began just in time isn't interrupted for its own capture's next slice" {
  var director = with_typical(13_900)
  expect director.next_order(1, 13_900)?.deadline == 14_000
  expect not director.should_interrupt(1, 13_950)
}

test "a copy is interrupted once it's past its deadline, and its disk saves the rest" {
  var director = with_typical(12_000)
  order = director.take_order(1, 12_000)
  expect order.deadline == 14_000 and not director.should_interrupt(1, 14_000)
  expect director.should_interrupt(1, 14_001) and not director.should_interrupt(0, 14_001)

  expect director.finish_copy(order, :try_again, 14_001) == :lost_overwritten
  expect director.run(14_001) == [(0, 10_500), (1, 10_500), (1, 11_000), (1, 11_500)]
}

test "a late copy is interrupted with nothing waiting, and is still saved if it ended in time" {
  var director = with_typical(12_000)
  order = director.take_order(1, 12_000)
  expect director.should_interrupt(1, 20_000)
  expect director.finish_copy(order, :copied, 14_000) == :saved
}

const pulsar = Source {
  lowest_milli_dm: 95_000,
  highest_milli_dm: 105_000,
  beams: [0, 1],
  percent: 40,
}

test "a source's id counts from 1, and is never used again" {
  var director = Director.new(small_array)
  expect director.add_source(pulsar) == 1 and director.add_source(pulsar) == 2
  director.remove_source(each(1, 2))
  expect director.add_source(pulsar) == 3
}

test "bad terms are refused, and change nothing" {
  var director = Director.new(small_array)
  bad = each(
    Source { ..pulsar, lowest_milli_dm: 105_000, highest_milli_dm: 95_000 },
    Source { ..pulsar, lowest_milli_dm: -1 },
    Source { ..pulsar, beams: [] },
    Source { ..pulsar, percent: 1001 },
    Source { ..pulsar, percent: -1 },
    Source { ..pulsar, milli_snr_ceiling: -1 },
    Source { ..pulsar, cap: -1 },
  )

  expect director.add_source(bad) fails :bad_source
  expect director.add_source(pulsar) == 1
  expect director.change_source(1, bad) fails :bad_source
  expect director.sources[1].terms == pulsar
}

test "an unknown or removed source is refused, even with bad terms" {
  var director = Director.new(small_array)
  director.remove_source(director.add_source(pulsar))
  id = each(-1, 0, 1, 2)
  expect director.change_source(id, Source {
    ..pulsar,
    percent: each(40, -1),
  }) fails :unknown_source

  expect director.remove_source(id) fails :unknown_source
}

// Returns each open capture's source and strength.
fn Director.origins(self) -> List<(Int, Int)> {
  @open_captures().map(id => @report(id)).map(it => (it.source, it.strength))
}

test "a held-back pulsar waits for a fainter burst" {
  sightings = [(9000, 20_000, 0), (10_000, 9000, 5)]
  var director = Director.new(small_array)
  expect director.add_source(pulsar) == 1
  _ = director.add_all(sightings, 12_000)
  expect director.origins() == [(1, 8000), (0, 9000)]
  expect director.next_slice(12_000) == (0, 10_000, 14_000)

  director = Director.new(small_array)
  _ = director.add_all(sightings, 12_000)
  expect director.next_slice(12_000) == (0, 9000, 13_000)
}

test "a candidate matches up to each limit, and the highest percent and then the lowest id wins" {
  var director = Director.new(small_array)
  _ = director.add_source(Source { ..pulsar, milli_snr_ceiling: 30_000 })
  for at, milli_dm in [95_000, 105_000, 94_999, 105_001] {
    candidate = Candidate {
      ..typical,
      sample: 9000 + 100 * at,
      milli_dm,
      milli_snr: 30_000,
      beam: 1,
    }

    _ = director.add_candidate(candidate, 12_000)
  }

  _ = director.add_all([(9400, 30_001, 1)], 12_000)
  expect director.origins() == [(1, 12_000), (1, 12_000), (0, 30_000), (0, 30_000), (0, 30_001)]

  narrow = Source { ..pulsar, beams: [1], percent: 50 }
  expect director.add_source(narrow) == 2 and director.add_source(narrow) == 3
  _ = director.add_all([(9500, 20_000, 1), (9600, 20_000, 0)], 12_000)
  expect director.origins()[5..] == [(2, 10_000), (1, 8000)]
}

test "the lowest id still wins a tie after a removal" {
  var director = Director.new(small_array)
  for _ in 0..3 { _ = director.add_source(pulsar) }
  director.remove_source(1)
  expect director.report(director.add_candidate(typical, 12_000)).source == 2
}

test "a source's candidates are grouped apart, but their beams count against any capture" {
  var director = Director.new(small_array)
  _ = director.add_source(Source { ..pulsar, percent: 0 })
  expect director.add_all([(10_000, 20_000, 0), (10_010, 9000, 5)], 12_000) == [1, 2]
  expect director.judgments() == [(1, :sky, 0, true), (1, :sky, 9000, false)]
  expect not director.report(1).is_capped

  expect director.add_all([(10_020, 8000, 1)], 12_000) == [1]
  expect director.judgments() == [(2, :sky, 0, true), (1, :local_many_beams, 2250, true)]
}

test "a match is decided once, and outlasts its source" {
  var director = Director.new(small_array)
  expect director.add_all([(9000, 20_000, 0)], 12_000) == [1]
  _ = director.add_source(pulsar)
  expect director.add_all([(9010, 20_000, 0)], 12_000) == [2]
  expect director.origins() == [(0, 20_000), (1, 8000)]

  director.remove_source(1)
  expect director.origins() == [(0, 20_000), (1, 8000)]
  expect director.add_all([(9010, 21_000, 0)], 12_000) == [1]
  expect director.add_source(pulsar) == 2
  expect director.add_all([(9010, 20_000, 0)], 12_000) == [3]
}

test "the brightest candidate can have the highest percent, in a range of one DM and any beam" {
  var director = Director.new(small_array)
  extreme = Source {
    lowest_milli_dm: 100_000,
    highest_milli_dm: 100_000,
    beams: [-7, -7],
    percent: 1000,
  }

  expect director.add_source(extreme) == 1
  _ = director.add_all([(10_000, 1 << 48, -7)], 12_000)
  expect director.origins() == [(1, 2_814_749_767_106_560)]
}

test "a favored source is rounded down, and a local verdict uses the lower percent" {
  var director = Director.new(small_array)
  _ = director.add_source(Source { ..pulsar, percent: 150 })
  _ = director.add_all([(9000, 4001, 0), (9500, 3999, 0)], 12_000)
  expect director.add_all([(10_000, 40_000, 0), (10_000, 30_000, 1), (10_000, 20_000, 2)], 12_000)
    == [3, 3, 4]
  expect director.judgments() == [
    (1, :sky, 6001, false),
    (1, :sky, 5998, true),
    (2, :local_many_beams, 10_000, false),
    (1, :local_many_beams, 5000, true),
  ]

  director.change_source(1, Source { ..pulsar, percent: 10 })
  expect director.origins() == [(1, 400), (1, 399), (1, 4000), (0, 5000)]
}

test "a change replaces all the terms, but leaves old matches alone" {
  var director = Director.new(small_array)
  _ = director.add_source(pulsar)
  _ = director.add_all([(9000, 20_000, 0), (9500, 20_000, 5)], 12_000)
  director.change_source(1, Source { ..pulsar, beams: [5], percent: 50 })
  expect director.add_all([(9000, 20_000, 0), (9500, 20_000, 5)], 12_000) == [3, 4]
  expect director.origins() == [(1, 10_000), (0, 20_000), (0, 20_000), (1, 10_000)]
}

// Returns the ids of the open captures that aren't dismissed, and of those that are capped.
fn Director.wanted_and_capped(self) -> (List<Int>, List<Int>) {
  ids = @open_captures()
  (ids.filter(id => not @report(id).is_dismissed), ids.filter(id => @report(id).is_capped))
}

test "captures take places as they get strong enough, and a new cap only decides the rest" {
  var director = Director.new(small_array)
  terms = Source { ..pulsar, percent: 100, cap: 2 }
  _ = director.add_source(terms)
  sightings = [(9000, 5000, 0), (9500, 20_000, 0), (10_000, 8000, 0), (10_500, 30_000, 0)]
  _ = director.add_all(sightings, 12_000)
  expect director.wanted_and_capped() == ([2, 3], [4]) and director.report(4).strength == 30_000
  expect director.next_slice(12_000) == (0, 9500, 13_500)

  expect director.add_all([(9010, 7000, 0)], 12_000) == [1]
  expect director.wanted_and_capped() == ([2, 3], [1, 4])

  director.change_source(1, Source { ..terms, cap: 3 })
  expect director.add_all([(11_000, 7000, 0), (11_500, 7000, 0)], 12_000) == [5, 6]
  expect director.wanted_and_capped() == ([2, 3, 5], [1, 4, 6])

  director.change_source(1, Source { ..terms, cap: 1 })
  expect director.wanted_and_capped() == ([2, 3, 5], [1, 4, 6])
}

test "a new percent gives the last place to the highest id, and interrupts follow at once" {
  var director = Director.new(small_array)
  terms = Source { ..pulsar, percent: 0, cap: 1 }
  _ = director.add_source(terms)
  _ = director.add_all([(8500, 30_000, 0), (10_000, 20_000, 0), (9000, 9000, 5)], 12_000)
  expect director.next_slice(12_000) == (0, 9000, 13_000)
    and not director.should_interrupt(1, 12_000)

  director.change_source(1, Source { ..terms, percent: 100 })
  expect director.wanted_and_capped() == ([2, 3], [1]) and director.should_interrupt(1, 12_000)

  director.change_source(1, Source { ..terms, percent: 40 })
  expect not director.should_interrupt(1, 12_000)
}

test "a place is counted with no cap, and is kept after a dismissal and a final report" {
  var director = Director.new(small_array)
  _ = director.add_source(pulsar)
  _ = director.add_candidate(typical, 12_000)
  director.change_source(1, Source { ..pulsar, percent: 0, cap: 1 })
  director.change_source(1, Source { ..pulsar, cap: 1 })
  expect director.wanted_and_capped() == ([1], [])

  expect director.take_final_report(30_000)?.capture == 1
  _ = director.add_all([(29_000, 20_000, 0)], 30_000)
  expect director.wanted_and_capped() == ([], [2])
}

test "a capture whose new brightest is discounted at once takes no place" {
  var director = Director.new(small_array)
  _ = director.add_source(Source { ..pulsar, percent: 100, cap: 1 })
  _ = director.add_all([(10_000, 5000, 0), (10_000, 12_000, 5), (10_000, 12_000, 6)], 12_000)
  expect director.add_all([(10_000, 20_000, 0), (11_000, 7000, 0)], 12_000) == [1, 3]
  expect director.wanted_and_capped() == ([3], [])
}

test "a capped capture has a full report, with what was saved for another" {
  var director = Director.new(small_array)
  _ = director.add_source(Source { ..pulsar, cap: 1 })
  _ = director.add_all([(10_000, 20_000, 0), (10_500, 90_000, 0)], 12_000)
  director.remove_source(1)
  expect director.run(13_000).size == 5

  _ = director.take_final_report(30_000)
  report = try director.take_final_report(30_000)
  expect report.source == 1 and report.is_capped and report.strength == 36_000
  expect report.of_antenna(2) == [
    (0, 10_500, 11_000, :saved),
    (0, 11_000, 11_500, :lost_overwritten),
    (1, 11_000, 12_000, :saved),
    (1, 12_000, 12_500, :lost_overwritten),
  ]
}

test "a longer memory gives an open capture later deadlines, and leaves its report alone" {
  var director = with_typical(12_000)
  before = director.report(1)
  director.lengthen_memory(6000, 12_000)
  expect director.report(1) == before
  expect director.next_slice(12_000) == (0, 10_000, 16_000)

  director = with_typical(12_000)
  expect director.next_slice(12_000) == (0, 10_000, 14_000)
}

// Returns the first order, and the first slice's fate, if nothing is asked until this time.
fn after_lengthening(now: Int) -> ((Int, Int, Int)?, Fate) {
  var director = with_typical(12_000)
  director.lengthen_memory(6000, 12_000)
  expect director.take_final_report(now) is none
  fate = director.report(1).ranges[0].fates[2]
  (director.next_slice(now), fate)
}

test after_lengthening {
  15_900 => (some((0, 10_000, 16_000)), :pending)
  15_901 => (some((0, 10_500, 16_500)), :pending)
  16_000 => (some((0, 10_500, 16_500)), :pending)
  16_001 => (some((0, 10_500, 16_500)), :lost_overwritten)
}

test "a longer memory holds for later captures too" {
  var director = Director.new(small_array)
  director.lengthen_memory(6000, 12_000)
  expect director.report(director.add_candidate(typical, 15_800)).is_all(:pending)
  expect director.next_slice(15_800) == (0, 10_000, 16_000)

  director = Director.new(small_array)
  expect director.report(director.add_candidate(typical, 15_800)).is_all(:lost_overwritten)
  expect director.next_slice(15_800) is none
}

// Returns the fate of a copy that outlasts its deadline but not the longer memory, and the next
// order.
fn after_old_deadline(outcome: Outcome) -> (Fate, (Int, Int, Int)?) {
  var director = with_typical(12_000)
  order = director.take_order(1, 12_000)
  director.lengthen_memory(6000, 12_050)
  expect order.deadline == 14_000
  expect not director.should_interrupt(1, 14_000) and director.should_interrupt(1, 14_001)
  fate = director.finish_copy(order, outcome, 14_001)
  (fate, director.next_slice(14_001))
}

test after_old_deadline {
  :try_again => (:pending, some((0, 10_000, 16_000)))
  :copied    => (:lost_copied_late, some((0, 10_500, 16_500)))
}

test "the memory can be lengthened again, and what's saved isn't ordered again" {
  var director = with_typical(12_000)
  order = director.take_order(1, 12_000)
  expect director.finish_copy(order, :copied, 12_100) == :saved
  director.lengthen_memory(6000, 12_100)
  director.lengthen_memory(12_000, 13_000)
  expect director.next_slice(13_000) == (0, 10_500, 22_500)
}

test "a final report waits for the longer memory" {
  var director = with_typical(12_000)
  director.lengthen_memory(12_000, 12_000)
  expect director.take_final_report(23_500) is none
  expect director.take_final_report(23_501)?.capture == 1

  director = with_typical(12_000)
  expect director.take_final_report(20_050) is none
  expect director.take_final_report(20_051)?.capture == 1
}

test "a lengthening's time is checked before its length, and a refusal leaves the clock alone" {
  limits = Limits { ..small_array.limits, max_time_step: 1000 }
  var director = Director.new(Settings { ..small_array, limits })
  _ = director.add_candidate(typical, 12_000)
  for length in [3999, 0, -1, (1 << 48) + 1] {
    expect director.lengthen_memory(length, 13_000) fails :bad_length
  }

  for (length, now) in [(6000, 11_999), (6000, 13_001), (0, 11_999)] {
    expect director.lengthen_memory(length, now) fails :bad_time
  }

  expect director.next_slice(12_000) == (0, 10_000, 14_000)

  director.lengthen_memory(4000, 12_500)
  expect director.next_order(1, 12_499) fails :bad_time

  director.lengthen_memory(6000, 12_500)
  expect director.lengthen_memory(5000, 12_500) fails :bad_length
  director.lengthen_memory(1 << 48, 12_500)
  expect director.next_order(0, 12_500)?.deadline == 281_474_976_720_656
}

test "a longer memory keeps a slice at its deadline, and doesn't bring back one that's past it" {
  var director = Director.new(small_array)
  (now, is_open_before) = (each(14_000, 14_001), each(false, true))
  if is_open_before { _ = director.add_candidate(typical, 12_000) }
  for length in each([6000, 6000], [6000, 12_000]) { director.lengthen_memory(length, now) }
  if not is_open_before { _ = director.add_candidate(typical, now) }

  is_kept = now == 14_000
  expect director.report(1).ranges[0].fates[2] == if is_kept { :pending } else { :lost_overwritten }
  expect director.run(now)[0] == (0, if is_kept { 10_000 } else { 10_500 })
}

test "a slice that was too late to copy gets its turn, and interrupts a newer one" {
  var director = with_typical(12_000)
  order = director.take_order(1, 13_950)
  expect order.first_sample == 10_500 and not director.should_interrupt(1, 13_960)

  director.lengthen_memory(6000, 13_960)
  expect director.should_interrupt(1, 13_960)
  _ = director.finish_copy(order, :try_again, 13_960)
  expect director.next_slice(13_960) == (0, 10_000, 16_000)
}

// Returns the fate of a copy whose slice was overwritten just before the memory was lengthened.
fn after_late_lengthening(outcome: Outcome, ended_at: Int) -> Fate {
  var director = with_typical(12_000)
  order = director.take_order(1, 12_000)
  director.lengthen_memory(6000, 14_001)
  fate = director.finish_copy(order, outcome, ended_at)
  expect director.next_slice(14_001) == (0, 10_500, 16_500)
  fate
}

test after_late_lengthening {
  :copied, 14_000    => :saved
  :copied, 14_001    => :lost_copied_late
  :try_again, 14_000 => :lost_overwritten
}

test "a report that's final stays so when the memory is lengthened" {
  var director = with_typical(12_000)
  _ = director.next_order(1, 20_051)
  before = director.report(1)
  director.lengthen_memory(1 << 48, 20_051)
  expect director.take_final_report(20_051) == before
}

test "a capture with nothing left to save still takes a place" {
  var director = Director.new(small_array)
  _ = director.add_source(Source { ..pulsar, percent: 0, cap: 1 })
  _ = director.add_candidate(typical, 16_000)
  director.change_source(1, Source { ..pulsar, cap: 1 })
  _ = director.add_all([(15_000, 20_000, 0)], 16_000)
  expect director.report(1).is_all(:lost_overwritten)
  expect director.wanted_and_capped() == ([1], [2])
}

// Both are stronger than the typical one. The strongest's slices aren't recorded until 14,000.
const strongest = Candidate { ..typical, sample: 13_500, milli_dm: 20_000, milli_snr: 40_000 }
const stronger = Candidate { ..typical, sample: 13_000, milli_dm: 20_000, milli_snr: 30_000 }

// Adds the typical candidate and these, and has the second disk begin the typical one's first
// slice.
fn Director.begin_typical(edit self, others: [Candidate], now: Int) -> Order {
  for candidate in [typical] + others { _ = @add_candidate(candidate, now) }
  order = @take_order(1, now)
  expect (order.band, order.first_sample, order.deadline) == (0, 10_000, 14_000)
  order
}

test "a copy carries on if its disk would only wait for a slice that's stronger still" {
  var director = Director.new(array_of_cases)
  order = director.begin_typical([strongest], 13_900)
  _ = director.add_candidate(stronger, 13_950)
  expect not director.should_interrupt(1, 13_950) and not director.should_interrupt(1, 13_999)
  expect director.finish_copy(order, :copied, 14_000) == :saved
  expect director.next_slice(14_000) == (0, 13_500, 17_500)
}

test "a copy is interrupted for a stronger slice that its disk is then given, or for its deadline" {
  var director = Director.new(array_of_cases)
  order = director.begin_typical([], 13_900)
  _ = director.add_candidate(stronger, 13_950)
  expect director.should_interrupt(1, 13_950)
  _ = director.finish_copy(order, :try_again, 13_950)
  expect director.next_slice(13_950) == (0, 13_000, 17_000)

  director = Director.new(array_of_cases)
  _ = director.begin_typical([], 13_900)
  expect not director.should_interrupt(1, 14_000) and director.should_interrupt(1, 14_001)
}

test "a stronger slice interrupts at once if its copy fits before the strongest is recorded" {
  var director = Director.new(array_of_cases)
  order = director.begin_typical([strongest], 13_850)
  _ = director.add_candidate(stronger, 13_900)
  expect director.should_interrupt(1, 13_900)
  _ = director.finish_copy(order, :try_again, 13_900)
  expect director.next_slice(13_900) == (0, 13_000, 17_000)
}

test "if it doesn't fit, the copy carries on until the strongest is recorded" {
  var director = Director.new(array_of_cases)
  order = director.begin_typical([strongest], 13_850)
  _ = director.add_candidate(stronger, 13_901)
  expect not director.should_interrupt(1, 13_901) and not director.should_interrupt(1, 13_999)
  expect director.should_interrupt(1, 14_000)
  _ = director.finish_copy(order, :try_again, 14_000)
  expect director.next_slice(14_000) == (0, 13_500, 17_500)
}

test "a copy that nothing wants any more carries on too, while its disk would only wait" {
  var director = Director.new(array_of_cases)
  terms = Source { lowest_milli_dm: 90_000, highest_milli_dm: 110_000, beams: [0], percent: 100 }
  _ = director.add_source(terms)
  _ = director.begin_typical([strongest], 13_850)
  _ = director.add_candidate(stronger, 13_901)
  director.change_source(1, Source { ..terms, percent: 0 })
  expect director.report(1).is_dismissed
  expect not director.should_interrupt(1, 13_901) and director.should_interrupt(1, 14_000)
}

test "captures that tie are saved oldest slice first, and reported in order however late" {
  var director = Director.new(array_that_dismisses_none)
  _ = director.add_source(Source {
    lowest_milli_dm: 0,
    highest_milli_dm: 200_000,
    beams: [0],
    percent: 0,
  })

  expect director.add_all([(10_500, 90_000, 0), (10_000, 20_000, 0)], 12_500) == [1, 2]
  expect director.run(12_500)
    == [(0, 10_000), (0, 10_500), (1, 10_500), (0, 11_000), (1, 11_000), (1, 11_500), (1, 12_000)]

  now = each(20_551, 100_000)
  for id in [1, 2] {
    report = try director.take_final_report(now)
    expect report.capture == id
    expect report.ranges.all(range => range.fates == [:lost_overwritten, :lost_overwritten, :saved])
  }
}

test "a faint candidate's own slices wait for a capture that's between it and its brightest" {
  var director = Director.new(array_of_cases)
  faint = Candidate { ..typical, milli_dm: 130_000, milli_snr: 10_000 }
  between = Candidate { ..stronger, milli_snr: 15_000 }
  expect [typical, faint, between].map(candidate => director.add_candidate(candidate, 13_500))
    == [1, 1, 2]

  slices = director.run(13_500)
  expect slices[..5] == typical_slices
  expect slices[5..] == [(0, 13_000), (1, 13_000), (1, 12_000), (1, 12_500)]
}

// Adds a candidate every 50 samples from 10,000, each a little brighter than the last.
fn Director.add_rising(edit self, turn: Int, now: Int) -> Int {
  rising = Candidate { ..typical, sample: 10_000 + 50 * turn, milli_snr: 20_000 + 10 * turn }
  @add_candidate(Candidate { ..rising, milli_dm: 20_000 }, now)
}

test "candidates that keep getting brighter make one capture, which is saved newest first" {
  var director = Director.new(array_of_cases)
  for turn in 0..21 { expect director.add_rising(turn, 12_000) == 1 }
  expect director.run(12_000)
    == [(0, 11_000), (1, 11_000), (0, 10_500), (1, 10_500), (0, 10_000), (1, 10_000)]
}

test "a capture that never ends only asks about what's still in memory" {
  var director = Director.new(array_of_cases)
  for turn in 0..1000 {
    expect director.add_rising(turn, 10_001 + 50 * turn) == 1

    // The memory holds 8 slices of each of 2 bands, and the burst reaches up to 2 more.
    expect director.captures[0].batched_needs().size <= 20
  }

  expect director.report(1).of_antenna(0)[0] == (0, 10_000, 56_000, :lost_overwritten)
}

test "a capture with no strength is saved oldest first, and brightest first once it has some" {
  var director = Director.new(array_that_dismisses_none)
  terms = Source { lowest_milli_dm: 0, highest_milli_dm: 200_000, beams: [0], percent: 100 }
  _ = director.add_source(terms)
  expect director.add_all([(10_000, 20_000, 0), (9990, 9000, 0)], 12_000) == [1, 1]

  percents = each([0], [0, 100], [0, 100, 0])
  for percent in percents { director.change_source(1, Source { ..terms, percent }) }
  brightest_first = typical_slices + [(0, 9500), (1, 10_000)]
  oldest_first = brightest_first.sorted_by(((band, start)) => (start, band))
  expect director.run(12_000) == if percents.last() == 0 { oldest_first } else { brightest_first }
}

test "a slice that's tried again keeps its disk's other antenna waiting, until it has failed" {
  var director = Director.new(array_of_cases)
  id = director.add_candidate(typical, 12_000)
  for turn, outcome in [Outcome.try_again, :try_again, :try_again, :failed] {
    order = director.take_order(0, 12_000 + 100 * turn)
    expect order.antenna == 0 and order.slice() == (0, 10_000)
    _ = director.finish_copy(order, outcome, order.ordered_at + 100)
  }

  order = director.take_order(0, 12_400)
  expect order.antenna == 1 and order.slice() == (0, 10_000)
  expect director.report(id).ranges[0] == Range {
    band: 0,
    first_sample: 10_000,
    end_sample: 10_500,
    fates: [:lost_copy_failed, :pending, :pending],
  }
}

test "if a copy may take a whole slice, a disk waits for a stronger burst throughout" {
  copy_samples = each(500, 400)
  timing = Timing { ..array_of_cases.timing, copy_samples }
  var director = Director.new(Settings { ..array_of_cases, timing })
  long_sweep = Candidate { ..typical, sample: 11_900, milli_dm: 500_000, milli_snr: 30_000 }
  _ = director.add_candidate(long_sweep, 12_000)
  _ = director.add_candidate(typical, 12_100)
  expect director.run(12_100) == [(0, 11_500)]

  order = director.take_order(1, 12_500)
  expect order.slice() == (0, 12_000) and director.finish_copy(order, :copied, 12_600) == :saved
  expect director.next_slice(12_600)
    == if copy_samples == 500 { none } else { some((0, 10_000, 14_000)) }
}

test "interference can use up a source's cap" {
  var director = Director.new(array_of_cases)
  _ = director.add_source(Source {
    lowest_milli_dm: 50_000,
    highest_milli_dm: 150_000,
    beams: [0, 1, 2, 3],
    percent: 100,
    cap: 1,
  })

  _ = director.add_all([0, 1, 2, 3].map(beam => (10_000, 30_000, beam)), 12_000)
  _ = director.add_candidate(Candidate { ..typical, sample: 11_000 }, 12_000)
  expect director.judgments() == [(4, :local_many_beams, 3000, true), (1, :sky, 20_000, true)]
  expect director.wanted_and_capped() == ([], [2])
  expect director.next_order(1, 12_000) is none
}

test "a copy is interrupted as its capture loses all its strength, and as it gets it back" {
  screening = Screening { ..array_that_dismisses_none.screening, local_percent: 0 }
  var director = Director.new(Settings { ..array_of_cases, screening })
  _ = director.add_all([(10_000, 20_000, 0), (9990, 9000, 0)], 12_000)
  brightest = director.take_order(1, 12_000)
  expect brightest.slice() == (0, 10_000)

  for beam in [1, 2, 3] {
    _ = director.add_all([(10_000, 10_000, beam)], 12_010)
    expect director.should_interrupt(1, 12_010) == (beam == 3)
  }

  expect director.judgments() == [(5, :local_many_beams, 0, false)]
  _ = director.finish_copy(brightest, :try_again, 12_010)
  oldest = director.take_order(1, 12_010)
  expect oldest.slice() == (0, 9500)

  _ = director.add_all([(10_000, 20_001, 0)], 12_020)
  expect director.report(1).verdict == :sky and director.should_interrupt(1, 12_020)
  _ = director.finish_copy(oldest, :try_again, 12_020)
  expect director.run(12_020) == typical_slices + [(0, 9500), (1, 10_000)]
}

test "a slice that a lengthening gives time doesn't interrupt if its disk would only wait" {
  var director = Director.new(array_of_cases)
  _ = director.add_candidate(typical, 13_950)
  order = director.take_order(1, 13_950)
  expect order.slice() == (0, 10_500)

  _ = director.add_candidate(strongest, 13_955)
  director.lengthen_memory(6000, 13_960)
  expect not director.should_interrupt(1, 13_960) and director.should_interrupt(1, 14_000)
  _ = director.finish_copy(order, :try_again, 14_000)
  expect director.run(14_000) == [(0, 13_500), (1, 13_500)] + typical_slices
}

test "a new percent changes a report that's final but hasn't been taken" {
  var director = Director.new(array_of_cases)
  terms = Source { lowest_milli_dm: 90_000, highest_milli_dm: 110_000, beams: [0], percent: 100 }
  _ = director.add_source(terms)
  _ = director.add_candidate(typical, 12_000)
  expect director.run(12_000) == typical_slices
  expect director.next_order(1, 30_000) is none

  director.change_source(1, Source { ..terms, percent: 10 })
  report = try director.take_final_report(30_000)
  expect report.strength == 2000 and report.is_dismissed and not report.is_capped
  expect report.ranges.map(range => range.fates)
    == List.filled(2, [:lost_overwritten, :lost_overwritten, :saved])
}

test "a new brightest raises the slices that a faint candidate needed, and none is saved twice" {
  var director = Director.new(array_of_cases)
  long_sweep = Candidate { ..typical, milli_dm: 130_000 }
  _ = director.add_candidate(Candidate { ..long_sweep, milli_snr: 10_000 }, 13_500)
  _ = director.add_candidate(typical, 13_500)
  order = director.take_order(1, 13_500)
  expect order.slice() == (0, 10_000) and director.finish_copy(order, :copied, 13_600) == :saved

  _ = director.add_candidate(Candidate { ..stronger, milli_snr: 25_000 }, 13_600)
  _ = director.add_candidate(Candidate { ..long_sweep, milli_snr: 30_000 }, 13_600)
  slices = director.run(13_600)
  expect slices[..4] == typical_slices[1..]
  expect slices[4..] == [(1, 12_000), (1, 12_500), (0, 13_000), (1, 13_000)]
  expect director.report(1).candidate_count == 3
}
