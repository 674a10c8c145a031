// A burst reaches this receiver's first band last.
const low_band_first = Receiver {
  ..small_array.receiver,
  bands: small_array.receiver.bands.reversed(),
}

// This needs only the slices that begin at 10,000.
const brief = Candidate { ..typical, milli_dm: 10_000 }

// Returns where the cells that the second disk remembers begin.
fn Director.remembered_starts(self) -> List<Int> {
  Set.of(@disks[1].finished.keys().map(cell => cell.first_sample)).keys().sorted()
}

// --- When a report is final

test "a report isn't final while a candidate could still join" {
  var director = with_typical(12_000)
  expect director.take_final_report(20_050) is none
  expect director.add_candidate(Candidate { ..typical, sample: 10_050 }, 20_050) == 1
  expect director.open_captures() == [1]

  expect director.take_final_report(20_051)?.candidate_count == 2
  expect director.take_final_report(20_051) is none and director.open_captures() == []
  expect director.report(1) fails :unknown_capture
  expect director.take_final_report(20_050) fails :bad_time
}

test "a report isn't final while a slice is in memory" {
  var director = Director.new(array_with_no_late_candidates)
  _ = director.add_candidate(typical, 10_001)
  expect director.take_final_report(15_500) is none
  report = try director.take_final_report(15_501)
  expect report.is_all(:lost_overwritten)
}

test "a report waits for its newest slice, whichever band has it" {
  var director =
    Director.new(Settings { ..array_with_no_late_candidates, receiver: low_band_first })
  _ = director.add_candidate(typical, 10_001)
  expect director.take_final_report(15_400) is none
  expect director.run(15_400) == [(0, 11_500)]
  expect director.take_final_report(15_501) is not none
}

test "a report isn't final while a slice is being copied" {
  var director = with_typical(11_000)
  order = director.take_order(0, 11_000)
  expect director.take_final_report(90_000) is none
  _ = director.finish_copy(order, :copied, 11_100)
  expect director.take_final_report(90_000)?.ranges.first()?.fates.first() == :saved
}

// --- What the disks forget

test "a capture's oldest slice is remembered, whichever band has it" {
  var director = Director.new(Settings { ..small_array, receiver: low_band_first })
  _ = director.add_candidate(Candidate { ..typical, sample: 9000 }, 12_000)
  id = director.add_candidate(typical, 12_000)
  _ = director.run(12_000)
  expect director.take_final_report(30_000)?.capture == 1
  expect director.report(id).of_antenna(2)
    == [(0, 10_500, 12_000, :saved), (1, 10_000, 11_000, :saved)]
}

test "a disk that hangs doesn't keep the others from forgetting" {
  var director = with_typical(12_000)
  hung = director.take_order(0, 12_000)
  held_up = director.run(12_000)

  for sample in 20_000..1_000_000 by 20_000 {
    id = director.add_candidate(Candidate { ..typical, sample }, sample + 2000)
    expect director.run(sample + 2000).size == 5
    expect director.take_final_report(sample + 15_000)?.capture == id
  }

  expect director.disks[1].finished.size == held_up.size

  // The report that was held up has lost nothing.
  _ = director.finish_copy(hung, :failed, 1_000_000)
  expect director.take_final_report(1_000_000)?.of_antenna(2)
    == [(0, 10_000, 10_500, :saved), (0, 10_500, 11_000, :saved), (1, 10_500, 12_000, :saved)]
}

test "a slice is forgotten once no candidate could need it, by the next final report" {
  var director = Director.new(small_array)
  for sample in [10_000, 10_100] {
    _ = director.add_candidate(Candidate { ..brief, sample }, 11_000)
  }

  expect director.run(11_000).size == 2

  expect director.take_final_report(20_051)?.capture == 1
  now = each(20_499, 20_500)
  expect director.take_final_report(now)?.capture == 2
  expect director.remembered_starts().is_empty() == (now == 20_500)

  _ = director.add_candidate(Candidate { ..brief, sample: 20_000 }, 20_500)
  expect director.take_final_report(40_000)?.capture == 3
  expect director.remembered_starts() == [] and director.closed_starts.is_empty()
}

test "a slice isn't forgotten while it's in memory" {
  var director = Director.new(array_with_no_late_candidates)
  for sample in [9500, 10_000] {
    _ = director.add_candidate(Candidate { ..brief, sample }, sample + 1)
  }

  expect director.run(10_500).size == 4
  expect director.take_final_report(14_000)?.capture == 1
  expect director.remembered_starts() == [10_000]
  expect director.take_final_report(14_001)?.capture == 2
  expect director.remembered_starts() == []
}

test "the times that open captures span are kept, and those between them are forgotten" {
  var director = Director.new(small_array)
  _ = director.add_candidate(Candidate { ..typical, milli_dm: 140_000 }, 12_000)
  _ = director.add_candidate(Candidate { ..brief, sample: 10_500 }, 12_000)
  _ = director.add_candidate(Candidate { ..brief, sample: 11_500 }, 12_000)
  _ = director.run(13_000)
  expect director.take_final_report(50_000)?.capture == 1
  expect director.remembered_starts() == [10_500, 11_500]
}

test "a disk doesn't forget the cell that it's copying" {
  var director = Director.new(small_array)
  _ = director.add_candidate(brief, 11_000)
  first = director.take_order(0, 11_000)
  _ = director.finish_copy(first, :failed, 11_000)
  second = director.take_order(0, 11_000)
  _ = director.add_candidate(Candidate { ..brief, sample: 10_500 }, 11_000)
  expect director.take_final_report(50_000)?.capture == 2

  _ = director.finish_copy(second, :copied, 11_100)
  expect director.report(1).ranges[0].fates[..2] == [:lost_copy_failed, :saved]
}

test "what was saved is remembered for the latest candidate that could need it" {
  var director = Director.new(Settings { ..small_array, padding: 100 })
  _ = director.add_candidate(Candidate { ..typical, sample: 10_200, milli_dm: 10_000 }, 11_000)
  _ = director.run(11_000)
  expect director.take_final_report(20_599) is not none

  late = director.add_candidate(Candidate { ..typical, sample: 10_599 }, 20_599)
  expect director.report(late).of_antenna(2)[0] == (0, 10_000, 10_500, :saved)
}
