// --- Which slice goes next

test "a candidate's slices are ordered as the burst sweeps through them" {
  var director = Director.new(small_array)
  expect director.add_candidate(typical, 10_100) == 1
  expect director.run(10_100) == []
  expect director.run(11_000) == [(0, 10_000), (0, 10_500), (1, 10_500)]
  expect director.run(12_000) == [(1, 11_000), (1, 11_500)]

  // Disk 0 has two antennas, which take turns at each cell.
  var now = 13_000
  for slice in typical_slices {
    for antenna in [0, 1] {
      order = director.take_order(0, now)
      expect order.antenna == antenna and order.slice() == slice
      now += 100
      expect director.finish_copy(order, :copied, now) == :saved
    }
  }

  expect director.next_order(0, now) is none
}

test "a capture needs the slices of all its candidates, and the brightest one's go first" {
  var director = Director.new(small_array)
  faint = Candidate { ..typical, sample: 9990, milli_snr: 9000 }
  for candidate in each([faint, typical], [typical, faint]) {
    _ = director.add_candidate(candidate, 12_000)
  }

  slices = director.run(12_000)
  expect slices[0] == (0, 10_000) and slices[5..] == [(0, 9500), (1, 10_000)]

  report = director.report(1)
  expect report.lead == typical and report.candidate_count == 2
  expect report.of_antenna(2) == [(0, 9500, 11_000, :saved), (1, 10_000, 12_000, :saved)]
}

test "a faint candidate's own slices wait for a capture that's between it and its brightest" {
  var director = Director.new(array_of_cases)
  faint = Candidate { ..typical, milli_dm: 130_000, milli_snr: 10_000 }
  between = Candidate { ..stronger, milli_snr: 15_000 }
  expect [typical, faint, between].map(candidate => director.add_candidate(candidate, 13_500))
    == [1, 1, 2]

  slices = director.run(13_500)
  expect slices[..5] == typical_slices
  expect slices[5..] == [(0, 13_000), (1, 13_000), (1, 12_000), (1, 12_500)]
}

test "a new brightest raises the slices that a faint candidate needed, and none is saved twice" {
  var director = Director.new(array_of_cases)
  long_sweep = Candidate { ..typical, milli_dm: 130_000 }
  _ = director.add_candidate(Candidate { ..long_sweep, milli_snr: 10_000 }, 13_500)
  _ = director.add_candidate(typical, 13_500)
  order = director.take_order(1, 13_500)
  expect order.slice() == (0, 10_000) and director.finish_copy(order, :copied, 13_600) == :saved

  _ = director.add_candidate(Candidate { ..stronger, milli_snr: 25_000 }, 13_600)
  _ = director.add_candidate(Candidate { ..long_sweep, milli_snr: 30_000 }, 13_600)
  slices = director.run(13_600)
  expect slices[..4] == typical_slices[1..]
  expect slices[4..] == [(1, 12_000), (1, 12_500), (0, 13_000), (1, 13_000)]
  expect director.report(1).candidate_count == 3
}

test "bright interference waits for a fainter burst" {
  var director = Director.new(small_array)
  radar = director.add_candidate(
    Candidate { ..typical, sample: 9100, milli_dm: 0, milli_snr: 60_000 },
    12_000,
  )
  _ = director.add_candidate(typical, 12_000)
  expect director.run(12_000)[5..] == [(0, 9000), (1, 9000)]

  report = director.report(radar)
  expect report.verdict == :local_low_dm and report.strength == 15_000 and not report.is_dismissed
}

test "captures that tie are saved oldest slice first, and reported in order however late" {
  var director = Director.new(array_that_dismisses_none)
  _ = director.add_source(Source {
    lowest_milli_dm: 0,
    highest_milli_dm: 200_000,
    beams: [0],
    percent: 0,
  })

  expect director.add_all([(10_500, 90_000, 0), (10_000, 20_000, 0)], 12_500) == [1, 2]
  expect director.run(12_500)
    == [(0, 10_000), (0, 10_500), (1, 10_500), (0, 11_000), (1, 11_000), (1, 11_500), (1, 12_000)]

  now = each(20_551, 100_000)
  for id in [1, 2] {
    report = try director.take_final_report(now)
    expect report.capture == id
    expect report.ranges.all(range => range.fates == [:lost_overwritten, :lost_overwritten, :saved])
  }
}

test "a capture with no strength is saved oldest first, and brightest first once it has some" {
  var director = Director.new(array_that_dismisses_none)
  terms = Source { lowest_milli_dm: 0, highest_milli_dm: 200_000, beams: [0], percent: 100 }
  _ = director.add_source(terms)
  expect director.add_all([(10_000, 20_000, 0), (9990, 9000, 0)], 12_000) == [1, 1]

  percents = each([0], [0, 100], [0, 100, 0])
  for percent in percents { director.change_source(1, Source { ..terms, percent }) }
  brightest_first = typical_slices + [(0, 9500), (1, 10_000)]
  oldest_first = brightest_first.sorted_by(((band, start)) => (start, band))
  expect director.run(12_000) == if percents.last() == 0 { oldest_first } else { brightest_first }
}

test "if a copy may take a whole slice, a disk waits for a stronger burst throughout" {
  copy_samples = each(500, 400)
  timing = Timing { ..array_of_cases.timing, copy_samples }
  var director = Director.new(Settings { ..array_of_cases, timing })
  long_sweep = Candidate { ..typical, sample: 11_900, milli_dm: 500_000, milli_snr: 30_000 }
  _ = director.add_candidate(long_sweep, 12_000)
  _ = director.add_candidate(typical, 12_100)
  expect director.run(12_100) == [(0, 11_500)]

  order = director.take_order(1, 12_500)
  expect order.slice() == (0, 12_000) and director.finish_copy(order, :copied, 12_600) == :saved
  expect director.next_slice(12_600)
    == if copy_samples == 500 { none } else { some((0, 10_000, 14_000)) }
}

// --- Finishing a copy

test "an order is finished once, even if its slice is tried again at the same time" {
  var director = with_typical(11_000)
  first = director.take_order(0, 11_000)
  expect director.finish_copy(Order { ..first, antenna: 1 }, :copied, 11_000) fails :unknown_order
  expect director.finish_copy(Order { ..first, disk: 9 }, :copied, 11_000) fails :unknown_order
  expect director.finish_copy(first, :copied, each(-1, 10_999)) fails :bad_time
  expect director.finish_copy(first, :try_again, 11_000) == :pending

  expect director.next_order(0, 11_000) == Order { ..first, serial: 2 }
  expect director.finish_copy(first, :copied, 11_000) fails :unknown_order
}

test "a copy that ended in time is saved, however late the news" {
  var director = with_typical(11_000)
  order = director.take_order(0, 11_000)
  _ = director.next_order(1, 50_000)
  expect director.finish_copy(order, :copied, 11_100) == :saved
  expect director.next_order(1, 49_999) fails :bad_time
}

test "a copy that was given up in time is lost if the news comes after the deadline" {
  var director = with_typical(11_000)
  order = director.take_order(0, 11_000)
  _ = director.next_order(1, 50_000)
  expect director.finish_copy(order, :try_again, 11_100) == :lost_overwritten
}

test "a slice that's tried again keeps its disk's other antenna waiting, until it has failed" {
  var director = Director.new(array_of_cases)
  id = director.add_candidate(typical, 12_000)
  for turn, outcome in [Outcome.try_again, :try_again, :try_again, :failed] {
    order = director.take_order(0, 12_000 + 100 * turn)
    expect order.antenna == 0 and order.slice() == (0, 10_000)
    _ = director.finish_copy(order, outcome, order.ordered_at + 100)
  }

  order = director.take_order(0, 12_400)
  expect order.antenna == 1 and order.slice() == (0, 10_000)
  expect director.report(id).ranges[0] == Range {
    band: 0,
    first_sample: 10_000,
    end_sample: 10_500,
    fates: [:lost_copy_failed, :pending, :pending],
  }
}
