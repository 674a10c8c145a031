// These two are within both gaps of each other.
const nearby_burst = Candidate { ..typical, milli_dm: 30_000 }
const spark = Candidate { ..typical, milli_dm: 0 }

// Returns what the second disk saves, if these candidates all come at once.
fn saved_for(candidates: [Candidate], now: Int) -> List<Slice> {
  var director = Director.new(small_array)
  for candidate in candidates { _ = director.add_candidate(candidate, now) }
  director.run(now)
}

// Adds a candidate every 50 samples from 10,000, each a little brighter than the last.
fn Director.add_rising(edit self, turn: Int, now: Int) -> Int {
  rising = Candidate { ..typical, sample: 10_000 + 50 * turn, milli_snr: 20_000 + 10 * turn }
  @add_candidate(Candidate { ..rising, milli_dm: 20_000 }, now)
}

// --- Taking a candidate in

test "a bad candidate is refused, and changes nothing" {
  var director = Director.new(small_array)
  (candidate, refusal) = each(
    (Candidate { ..typical, sample: 20_000 }, Refusal.not_recorded),
    (Candidate { ..typical, sample: Int.min_value() }, Refusal.not_recorded),
    (Candidate { ..typical, sample: 9999 }, Refusal.too_old),
    (Candidate { ..typical, width: 0 }, Refusal.bad_width),
    (Candidate { ..typical, width: 101 }, Refusal.bad_width),
    (Candidate { ..typical, milli_dm: -1 }, Refusal.bad_dm),
    (Candidate { ..typical, milli_dm: 500_001 }, Refusal.bad_dm),
    (Candidate { ..typical, milli_snr: -1 }, Refusal.bad_snr),
  )

  _ = director.add_candidate(candidate, 20_000) catch e {
    expect e == refusal
    expect director.now == 0 and director.captures_opened == 0 and director.captures.is_empty()
    expect director.next_order(0, 12_000) is none
    return
  }

  panic("it was accepted")
}

test "a candidate at each limit is accepted" {
  var director = Director.new(small_array)
  expect director.add_candidate(Candidate { ..typical, width: 100, milli_dm: 500_000 }, 20_000) == 1
}

test "the padding may be longer than a slice" {
  var director = Director.new(Settings { ..small_array, padding: 1200 })
  report = director.report(director.add_candidate(typical, 10_100))
  expect report.of_antenna(0) == [(0, 8500, 12_000, :pending), (1, 9000, 13_500, :pending)]
}

// --- Grouping

// Returns whether a candidate this far from the typical one joins its capture.
fn is_grouped(sample_gap: Int, milli_dm_gap: Int) -> Bool {
  var director = Director.new(small_array)
  other = Candidate { ..typical, sample: 10_000 + sample_gap, milli_dm: 100_000 + milli_dm_gap }
  director.add_candidate(typical, 11_000) == director.add_candidate(other, 11_000)
}

test is_grouped {
  0, 0         => true
  50, 30_000   => true
  -50, -30_000 => true
  51, 0        => false
  -51, 0       => false
  0, 30_001    => false
  0, -30_001   => false
}

test "a candidate between two captures joins the nearer, or in a tie the first" {
  var director = with_typical(11_000)
  _ = director.add_candidate(Candidate { ..typical, sample: 10_060 }, 11_000)
  expect director.add_candidate(Candidate { ..typical, sample: 10_031 }, 11_000) == 2
  expect director.add_candidate(Candidate { ..typical, sample: 10_030 }, 11_000) == 1
}

test "candidates are only grouped on the same side of the least DM" {
  var director = Director.new(small_array)
  (first, second) = (each(9998..=10_001), each(9998..=10_001))
  _ = director.add_candidate(Candidate { ..typical, milli_dm: first }, 12_000)
  id = director.add_candidate(Candidate { ..typical, milli_dm: second }, 12_000)
  expect (id == 1) == ((first < 10_000) == (second < 10_000))
}

test "candidates that keep getting brighter make one capture, which is saved newest first" {
  var director = Director.new(array_of_cases)
  for turn in 0..21 { expect director.add_rising(turn, 12_000) == 1 }
  expect director.run(12_000)
    == [(0, 11_000), (1, 11_000), (0, 10_500), (1, 10_500), (0, 10_000), (1, 10_000)]
}

test "a capture that never ends only asks about what's still in memory" {
  var director = Director.new(array_of_cases)
  for turn in 0..1000 {
    expect director.add_rising(turn, 10_001 + 50 * turn) == 1

    // The memory holds 8 slices of each of 2 bands, and the burst reaches up to 2 more.
    expect director.captures[0].batched_needs().size <= 20
  }

  expect director.report(1).of_antenna(0)[0] == (0, 10_000, 56_000, :lost_overwritten)
}

// --- Verdicts

test "a candidate needs the least strength to be saved" {
  var director = Director.new(small_array)
  milli_snr = each(5999, 6000)
  _ = director.add_candidate(Candidate { ..typical, milli_snr }, 12_000)
  expect director.run(12_000).is_empty() == (milli_snr == 5999)
}

test "a capture is dismissed when more beams see it, and revived by a much brighter one" {
  var director = Director.new(small_array)
  for beam in [0, 1, 1] {
    _ = director.add_candidate(Candidate { ..typical, beam }, 10_500)
  }

  expect director.run(10_500) == [(0, 10_000)]

  _ = director.add_candidate(Candidate { ..typical, beam: 2 }, 12_000)
  expect director.report(1).verdict == :local_many_beams and director.report(1).is_dismissed
  expect director.run(12_000) == []

  _ = director.add_candidate(Candidate { ..typical, beam: 3, milli_snr: 40_001 }, 12_000)
  expect director.report(1).verdict == :sky and director.run(12_000).size == 4
}

test "a brighter spark doesn't get a burst dismissed" {
  bright = Candidate { ..spark, milli_snr: each(20_000, 20_001) }
  expect saved_for(each([nearby_burst, bright], [bright, nearby_burst]), 12_000)
    == [(0, 10_000), (1, 10_000), (1, 10_500)]
}

test "the beams that saw a fainter spark don't count against a burst" {
  sparks = [1, 2].map(beam => Candidate { ..spark, milli_snr: 10_000, beam })
  expect saved_for([nearby_burst] + sparks, 12_000) == [(0, 10_000), (1, 10_000), (1, 10_500)]
}

test "a spark beside one burst doesn't take the disk from another" {
  other = Candidate { ..typical, sample: 9400, milli_snr: 10_000 }
  early = Candidate { ..spark, sample: 9990, milli_snr: 19_000 }
  saved = saved_for([nearby_burst, other, early], 12_600)
  expect saved.has((0, 9000)) and saved == saved_for([nearby_burst, other], 12_600)
}

test "a capture's own candidates don't count against it from outside the gaps of its brightest" {
  rising = [(9900, 10_000, 1), (9950, 11_000, 2), (10_000, 20_000, 0)]
  var director = Director.new(small_array)
  expect director.add_all(rising, 12_000) == [1, 1, 1]
  expect director.judgments() == [(3, :sky, 20_000, false)]
  expect director.next_slice(12_000) == (0, 10_000, 14_000)

  director = Director.new(small_array)
  expect director.add_all(rising.reversed(), 12_000) == [1, 1, 2]
  expect director.judgments() == [(2, :sky, 20_000, false), (1, :sky, 10_000, false)]
}

test "interference is discounted even if its outliers come first" {
  outliers_first = [(9960, 15_000, 1), (10_040, 15_000, 2), (10_000, 20_000, 0)]
  var director = Director.new(small_array)
  expect director.add_all(outliers_first, 12_000) == [1, 2, 1]
  expect director.judgments() == [(2, :local_many_beams, 5000, true), (1, :sky, 15_000, false)]

  director = Director.new(small_array)
  expect director.add_all(outliers_first.reversed(), 12_000) == [1, 1, 1]
  expect director.judgments() == [(3, :local_many_beams, 5000, true)]
}

test "a candidate that's half as bright counts against a capture that it doesn't join" {
  var director = Director.new(small_array)
  milli_snr = each(9999, 10_000)
  sightings = [(10_000, 20_000, 0), (9990, 12_000, 1), (10_060, 12_000, 3), (10_040, milli_snr, 2)]
  expect director.add_all(sightings, 12_000) == [1, 1, 2, 2]
  expect director.judgments() == [
    if milli_snr == 9999 { (2, :sky, 20_000, false) } else { (2, :local_many_beams, 5000, true) },
    (2, :sky, 12_000, false),
  ]
}

test "a candidate still counts after its capture's final report is taken" {
  var director = Director.new(small_array)
  expect director.add_all([(10_000, 20_000, 0), (10_050, 15_000, 1)], 12_000) == [1, 1]
  expect director.take_final_report(20_051)?.verdict == :sky
  expect director.add_all([(10_090, 20_000, 2), (10_090, 15_000, 3)], 20_051) == [2, 2]
  expect director.judgments() == [(2, :local_many_beams, 5000, true)]
}

test "a candidate is kept for the oldest one that could be within its gap" {
  var director = Director.new(small_array)
  _ = director.add_all([(10_000, 20_000, 0), (10_000, 20_000, 1)], 12_000)
  _ = director.add_all([(10_100, 30_000, 0)], 20_050)
  _ = director.add_all([(10_050, 30_000, 2)], 20_050)
  expect director.report(1).lead.sample == 10_050
  expect director.report(1).verdict == :local_many_beams
}

test "old candidates are forgotten, even if no capture ever ends" {
  var director = Director.new(small_array)
  for sample in 10_000..100_000 by 50 {
    expect director.add_all([(sample, sample, 0)], sample + 1) == [1]
    expect director.recent.size <= 201
  }
}
