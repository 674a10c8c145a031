// Returns each open capture's source and strength.
fn Director.origins(self) -> List<(Int, Int)> {
  @open_captures().map(id => @report(id)).map(it => (it.source, it.strength))
}

// --- Ids and terms

test "a source's id counts from 1, and is never used again" {
  var director = Director.new(small_array)
  expect director.add_source(pulsar) == 1 and director.add_source(pulsar) == 2
  director.remove_source(each(1, 2))
  expect director.add_source(pulsar) == 3
}

test "bad terms are refused, and change nothing" {
  var director = Director.new(small_array)
  bad = each(
    Source { ..pulsar, lowest_milli_dm: 105_000, highest_milli_dm: 95_000 },
    Source { ..pulsar, lowest_milli_dm: -1 },
    Source { ..pulsar, beams: [] },
    Source { ..pulsar, percent: 1001 },
    Source { ..pulsar, percent: -1 },
    Source { ..pulsar, milli_snr_ceiling: -1 },
    Source { ..pulsar, cap: -1 },
  )

  expect director.add_source(bad) fails :bad_source
  expect director.add_source(pulsar) == 1
  expect director.change_source(1, bad) fails :bad_source
  expect director.sources[1].terms == pulsar
}

test "an unknown or removed source is refused, even with bad terms" {
  var director = Director.new(small_array)
  director.remove_source(director.add_source(pulsar))
  id = each(-1, 0, 1, 2)
  expect director.change_source(id, Source {
    ..pulsar,
    percent: each(40, -1),
  }) fails :unknown_source

  expect director.remove_source(id) fails :unknown_source
}

// --- Matching

test "a candidate matches up to each limit, and the highest percent and then the lowest id wins" {
  var director = Director.new(small_array)
  _ = director.add_source(Source { ..pulsar, milli_snr_ceiling: 30_000 })
  for at, milli_dm in [95_000, 105_000, 94_999, 105_001] {
    candidate = Candidate {
      ..typical,
      sample: 9000 + 100 * at,
      milli_dm,
      milli_snr: 30_000,
      beam: 1,
    }

    _ = director.add_candidate(candidate, 12_000)
  }

  _ = director.add_all([(9400, 30_001, 1)], 12_000)
  expect director.origins() == [(1, 12_000), (1, 12_000), (0, 30_000), (0, 30_000), (0, 30_001)]

  narrow = Source { ..pulsar, beams: [1], percent: 50 }
  expect director.add_source(narrow) == 2 and director.add_source(narrow) == 3
  _ = director.add_all([(9500, 20_000, 1), (9600, 20_000, 0)], 12_000)
  expect director.origins()[5..] == [(2, 10_000), (1, 8000)]
}

test "the lowest id still wins a tie after a removal" {
  var director = Director.new(small_array)
  for _ in 0..3 { _ = director.add_source(pulsar) }
  director.remove_source(1)
  expect director.report(director.add_candidate(typical, 12_000)).source == 2
}

test "a source's candidates are grouped apart, but their beams count against any capture" {
  var director = Director.new(small_array)
  _ = director.add_source(Source { ..pulsar, percent: 0 })
  expect director.add_all([(10_000, 20_000, 0), (10_010, 9000, 5)], 12_000) == [1, 2]
  expect director.judgments() == [(1, :sky, 0, true), (1, :sky, 9000, false)]
  expect not director.report(1).is_capped

  expect director.add_all([(10_020, 8000, 1)], 12_000) == [1]
  expect director.judgments() == [(2, :sky, 0, true), (1, :local_many_beams, 2250, true)]
}

test "a match is decided once, and outlasts its source" {
  var director = Director.new(small_array)
  expect director.add_all([(9000, 20_000, 0)], 12_000) == [1]
  _ = director.add_source(pulsar)
  expect director.add_all([(9010, 20_000, 0)], 12_000) == [2]
  expect director.origins() == [(0, 20_000), (1, 8000)]

  director.remove_source(1)
  expect director.origins() == [(0, 20_000), (1, 8000)]
  expect director.add_all([(9010, 21_000, 0)], 12_000) == [1]
  expect director.add_source(pulsar) == 2
  expect director.add_all([(9010, 20_000, 0)], 12_000) == [3]
}

test "a change replaces all the terms, but leaves old matches alone" {
  var director = Director.new(small_array)
  _ = director.add_source(pulsar)
  _ = director.add_all([(9000, 20_000, 0), (9500, 20_000, 5)], 12_000)
  director.change_source(1, Source { ..pulsar, beams: [5], percent: 50 })
  expect director.add_all([(9000, 20_000, 0), (9500, 20_000, 5)], 12_000) == [3, 4]
  expect director.origins() == [(1, 10_000), (0, 20_000), (0, 20_000), (1, 10_000)]
}

// --- Percents

test "a held-back pulsar waits for a fainter burst" {
  sightings = [(9000, 20_000, 0), (10_000, 9000, 5)]
  var director = Director.new(small_array)
  expect director.add_source(pulsar) == 1
  _ = director.add_all(sightings, 12_000)
  expect director.origins() == [(1, 8000), (0, 9000)]
  expect director.next_slice(12_000) == (0, 10_000, 14_000)

  director = Director.new(small_array)
  _ = director.add_all(sightings, 12_000)
  expect director.next_slice(12_000) == (0, 9000, 13_000)
}

test "the brightest candidate can have the highest percent, in a range of one DM and any beam" {
  var director = Director.new(small_array)
  extreme = Source {
    lowest_milli_dm: 100_000,
    highest_milli_dm: 100_000,
    beams: [-7, -7],
    percent: 1000,
  }

  expect director.add_source(extreme) == 1
  _ = director.add_all([(10_000, 1 << 48, -7)], 12_000)
  expect director.origins() == [(1, 2_814_749_767_106_560)]
}

test "a favored source is rounded down, and a local verdict uses the lower percent" {
  var director = Director.new(small_array)
  _ = director.add_source(Source { ..pulsar, percent: 150 })
  _ = director.add_all([(9000, 4001, 0), (9500, 3999, 0)], 12_000)
  expect director.add_all([(10_000, 40_000, 0), (10_000, 30_000, 1), (10_000, 20_000, 2)], 12_000)
    == [3, 3, 4]
  expect director.judgments() == [
    (1, :sky, 6001, false),
    (1, :sky, 5998, true),
    (2, :local_many_beams, 10_000, false),
    (1, :local_many_beams, 5000, true),
  ]

  director.change_source(1, Source { ..pulsar, percent: 10 })
  expect director.origins() == [(1, 400), (1, 399), (1, 4000), (0, 5000)]
}

test "a new percent changes a report that's final but hasn't been taken" {
  var director = Director.new(array_of_cases)
  terms = Source { lowest_milli_dm: 90_000, highest_milli_dm: 110_000, beams: [0], percent: 100 }
  _ = director.add_source(terms)
  _ = director.add_candidate(typical, 12_000)
  expect director.run(12_000) == typical_slices
  expect director.next_order(1, 30_000) is none

  director.change_source(1, Source { ..terms, percent: 10 })
  report = try director.take_final_report(30_000)
  expect report.strength == 2000 and report.is_dismissed and not report.is_capped
  expect report.ranges.map(range => range.fates)
    == List.filled(2, [:lost_overwritten, :lost_overwritten, :saved])
}

// --- Caps

test "captures take places as they get strong enough, and a new cap only decides the rest" {
  var director = Director.new(small_array)
  terms = Source { ..pulsar, percent: 100, cap: 2 }
  _ = director.add_source(terms)
  sightings = [(9000, 5000, 0), (9500, 20_000, 0), (10_000, 8000, 0), (10_500, 30_000, 0)]
  _ = director.add_all(sightings, 12_000)
  expect director.wanted_and_capped() == ([2, 3], [4]) and director.report(4).strength == 30_000
  expect director.next_slice(12_000) == (0, 9500, 13_500)

  expect director.add_all([(9010, 7000, 0)], 12_000) == [1]
  expect director.wanted_and_capped() == ([2, 3], [1, 4])

  director.change_source(1, Source { ..terms, cap: 3 })
  expect director.add_all([(11_000, 7000, 0), (11_500, 7000, 0)], 12_000) == [5, 6]
  expect director.wanted_and_capped() == ([2, 3, 5], [1, 4, 6])

  director.change_source(1, Source { ..terms, cap: 1 })
  expect director.wanted_and_capped() == ([2, 3, 5], [1, 4, 6])
}

test "a place is counted with no cap, and is kept after a dismissal and a final report" {
  var director = Director.new(small_array)
  _ = director.add_source(pulsar)
  _ = director.add_candidate(typical, 12_000)
  director.change_source(1, Source { ..pulsar, percent: 0, cap: 1 })
  director.change_source(1, Source { ..pulsar, cap: 1 })
  expect director.wanted_and_capped() == ([1], [])

  expect director.take_final_report(30_000)?.capture == 1
  _ = director.add_all([(29_000, 20_000, 0)], 30_000)
  expect director.wanted_and_capped() == ([], [2])
}

test "a capture whose new brightest is discounted at once takes no place" {
  var director = Director.new(small_array)
  _ = director.add_source(Source { ..pulsar, percent: 100, cap: 1 })
  _ = director.add_all([(10_000, 5000, 0), (10_000, 12_000, 5), (10_000, 12_000, 6)], 12_000)
  expect director.add_all([(10_000, 20_000, 0), (11_000, 7000, 0)], 12_000) == [1, 3]
  expect director.wanted_and_capped() == ([3], [])
}

test "a capped capture has a full report, with what was saved for another" {
  var director = Director.new(small_array)
  _ = director.add_source(Source { ..pulsar, cap: 1 })
  _ = director.add_all([(10_000, 20_000, 0), (10_500, 90_000, 0)], 12_000)
  director.remove_source(1)
  expect director.run(13_000).size == 5

  _ = director.take_final_report(30_000)
  report = try director.take_final_report(30_000)
  expect report.source == 1 and report.is_capped and report.strength == 36_000
  expect report.of_antenna(2) == [
    (0, 10_500, 11_000, :saved),
    (0, 11_000, 11_500, :lost_overwritten),
    (1, 11_000, 12_000, :saved),
    (1, 12_000, 12_500, :lost_overwritten),
  ]
}

test "a capture with nothing left to save still takes a place" {
  var director = Director.new(small_array)
  _ = director.add_source(Source { ..pulsar, percent: 0, cap: 1 })
  _ = director.add_candidate(typical, 16_000)
  director.change_source(1, Source { ..pulsar, cap: 1 })
  _ = director.add_all([(15_000, 20_000, 0)], 16_000)
  expect director.report(1).is_all(:lost_overwritten)
  expect director.wanted_and_capped() == ([1], [2])
}

test "interference can use up a source's cap" {
  var director = Director.new(array_of_cases)
  _ = director.add_source(Source {
    lowest_milli_dm: 50_000,
    highest_milli_dm: 150_000,
    beams: [0, 1, 2, 3],
    percent: 100,
    cap: 1,
  })

  _ = director.add_all([0, 1, 2, 3].map(beam => (10_000, 30_000, beam)), 12_000)
  _ = director.add_candidate(Candidate { ..typical, sample: 11_000 }, 12_000)
  expect director.judgments() == [(4, :local_many_beams, 3000, true), (1, :sky, 20_000, true)]
  expect director.wanted_and_capped() == ([], [2])
  expect director.next_order(1, 12_000) is none
}
