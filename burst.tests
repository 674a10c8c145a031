// What the tests in calls/ share, and the tests of the clock.

import ./core/dispersion { Band }

// --- Arrays

// Three antennas on two disks. A sample is a millisecond, and at a DM of 100, a burst takes 504 ms
// to cross band 0, and 1441 ms more to cross band 1.
const small_array = Settings {
  receiver: Receiver {
    bands: [
      Band { low_hertz: 600_000_000, high_hertz: 800_000_000 },
      Band { low_hertz: 400_000_000, high_hertz: 600_000_000 },
    ],
    sample_picoseconds: 1_000_000_000,
  },
  timing: Timing { buffer_samples: 4000, slice_samples: 500, copy_samples: 100 },
  antennas_per_disk: [2, 1],
  padding: 0,
  grouping: Grouping { max_sample_gap: 50, max_milli_dm_gap: 30_000 },
  screening: Screening {
    min_milli_dm: 10_000,
    max_beams: 2,
    local_percent: 25,
    min_strength: 6000,
  },
  limits: Limits { max_milli_dm: 500_000, max_width: 100, max_age: 10_000 },
}

// The observatory's worked cases are written for this array, whose screening is the demo's.
const array_of_cases = Settings {
  ..small_array,
  screening: Screening {
    min_milli_dm: 20_000,
    max_beams: 3,
    local_percent: 10,
    min_strength: 7000,
  },
}

// Here a capture with no strength is still saved.
const array_that_dismisses_none = Settings {
  ..array_of_cases,
  screening: Screening { ..array_of_cases.screening, min_strength: 0 },
}

// Here a report only has to wait for its slices.
const array_with_no_late_candidates = Settings {
  ..small_array,
  limits: Limits { ..small_array.limits, max_age: 1 },
}

const stepped_array = Settings {
  ..small_array,
  limits: Limits { ..small_array.limits, max_time_step: 5000 },
}

// --- Candidates and sources

const typical = Candidate {
  sample: 10_000,
  width: 2,
  milli_dm: 100_000,
  milli_snr: 20_000,
  beam: 0,
}

// Both are stronger than the typical one. The strongest's slices aren't recorded until 14,000.
const strongest = Candidate { ..typical, sample: 13_500, milli_dm: 20_000, milli_snr: 40_000 }
const stronger = Candidate { ..typical, sample: 13_000, milli_dm: 20_000, milli_snr: 30_000 }

const pulsar = Source {
  lowest_milli_dm: 95_000,
  highest_milli_dm: 105_000,
  beams: [0, 1],
  percent: 40,
}

// A slice's band and first sample.
type Slice = (Int, Int)

const typical_slices: List<Slice> = [
  (0, 10_000),
  (0, 10_500),
  (1, 10_500),
  (1, 11_000),
  (1, 11_500),
]

// --- Helpers

// Returns a director for the small array, which was given the typical candidate at this time.
fn with_typical(now: Int) -> Director {
  var director = Director.new(small_array)
  _ = director.add_candidate(typical, now)
  director
}

// Adds candidates with these samples, brightnesses and beams, and returns their captures' ids.
fn Director.add_all(edit self, sightings: [(Int, Int, Int)], now: Int) -> List<Int> {
  sightings.map(((sample, milli_snr, beam)) => {
    @add_candidate(Candidate { ..typical, sample, milli_snr, beam }, now)
  })
}

// Takes a disk's next order, which there has to be.
fn Director.take_order(edit self, disk_number: Int, now: Int) -> Order {
  @next_order(disk_number, now) else panic("no order")
}

fn Order.slice(self) -> Slice { (@band, @first_sample) }

// Takes disk 1's next order, and returns its band, first sample and deadline.
fn Director.next_slice(edit self, now: Int) -> (Int, Int, Int)? {
  order = try @next_order(1, now)
  expect order.end_sample == order.first_sample + 500
  (order.band, order.first_sample, order.deadline)
}

// Has disk 1 copy until it has no order, taking 100 samples each time. Returns what it saved.
fn Director.run(edit self, from: Int) -> List<Slice> {
  var now = from, slices = List<Slice>()
  while @next_order(1, now) is some(order) {
    now += 100
    expect order.antenna == 2 and @finish_copy(order, :copied, now) == :saved
    slices.push(order.slice())
  }

  slices
}

// Returns each open capture's count of candidates, verdict and strength, and if it's dismissed.
fn Director.judgments(self) -> List<(Int, Verdict, Int, Bool)> {
  reports = @open_captures().map(id => @report(id))
  reports.map(it => (it.candidate_count, it.verdict, it.strength, it.is_dismissed))
}

// Returns the ids of the open captures that aren't dismissed, and of those that are capped.
fn Director.wanted_and_capped(self) -> (List<Int>, List<Int>) {
  ids = @open_captures()
  (ids.filter(id => not @report(id).is_dismissed), ids.filter(id => @report(id).is_capped))
}

// Returns one antenna's part of a report, as each range's band, samples and fate.
fn Report.of_antenna(self, antenna: Int) -> List<(Int, Int, Int, Fate)> {
  @ranges.map(range => (range.band, range.first_sample, range.end_sample, range.fates[antenna]))
}

fn Report.is_all(self, fate: Fate) -> Bool {
  @ranges.all(range => range.fates.all(its_fate => its_fate == fate))
}

// --- The clock

test "the clock can't go back, and a disk has to exist" {
  var director = Director.new(small_array)
  _ = director.next_order(0, 11_000)
  expect director.next_order(0, 10_999) fails :bad_time
  expect director.add_candidate(typical, 10_999) fails :bad_time
  expect director.next_order(0, Int.max_value()) fails :bad_time
  expect director.next_order(each(-1, 2), 11_000) fails :unknown_disk
}

test "a wild time is refused, and a daemon that paused catches up in steps" {
  var director = Director.new(stepped_array)
  _ = director.add_candidate(typical, 12_000)
  order = director.take_order(1, 12_000)
  expect director.finish_copy(order, :copied, 1 << 50) fails :bad_time
  expect director.finish_copy(order, :copied, 12_100) == :saved

  expect director.take_final_report(17_101) fails :bad_time
  expect director.take_final_report(17_100) is none
  report = try director.take_final_report(22_100)
  expect report.capture == 1
  expect report.of_antenna(2) == [
    (0, 10_000, 10_500, :saved),
    (0, 10_500, 11_000, :lost_overwritten),
    (1, 10_500, 12_000, :lost_overwritten),
  ]
}

test "an ending's step is measured from the clock, and not from its order" {
  var director = Director.new(stepped_array)
  _ = director.add_candidate(typical, 12_000)
  order = director.take_order(1, 12_000)
  _ = director.take_final_report(13_000)
  expect director.finish_copy(order, :copied, 18_001) fails :bad_time
  expect director.finish_copy(order, :copied, 18_000) == :lost_copied_late
}

test "any first time is believed, for as long as the clock is 0" {
  var director = Director.new(stepped_array)
  _ = director.take_final_report(0)
  expect director.add_candidate(Candidate { ..typical, width: 0 }, 12_000) fails :bad_width
  expect director.take_final_report(1 << 60) is none
}

test "with no limit on the step, a time far in the future is believed" {
  var director = Director.new(small_array)
  id = director.add_candidate(typical, 11_000)
  order = director.take_order(0, 11_000)
  expect director.finish_copy(order, :copied, 1 << 50) == :lost_copied_late
  expect director.next_order(1, 11_100) fails :bad_time
  expect director.report(id).ranges.all(range => range.fates[2] == :lost_overwritten)
}
