// Adds the typical candidate and these, and has the second disk begin the typical one's first
// slice.
fn Director.begin_typical(edit self, others: [Candidate], now: Int) -> Order {
  for candidate in [typical] + others { _ = @add_candidate(candidate, now) }
  order = @take_order(1, now)
  expect (order.band, order.first_sample, order.deadline) == (0, 10_000, 14_000)
  order
}

// --- For a more urgent slice

test "a copy is interrupted for a stronger candidate, and tried again afterward" {
  var director = with_typical(12_000)
  expect not director.should_interrupt(1, 12_000)
  order = director.take_order(1, 12_000)

  _ = director.add_candidate(Candidate { ..typical, sample: 12_000, milli_snr: 20_001 }, 12_010)
  expect not director.should_interrupt(1, 12_499)
  expect director.should_interrupt(1, 12_500)
  _ = director.finish_copy(order, :try_again, 12_500)
  expect director.run(12_500)[..2] == [(0, 12_000), (0, 10_000)]
}

// Returns whether a second candidate interrupts the copy of the typical one's first slice.
fn is_interrupted_by(sample: Int, milli_snr: Int) -> Bool {
  var director = with_typical(12_000)
  _ = director.next_order(1, 12_000)
  _ = director.add_candidate(Candidate { ..typical, sample, milli_snr }, 12_000)
  director.should_interrupt(1, 12_000)
}

test is_interrupted_by {
  9000, 19_999   => false
  11_000, 20_000 => false
  9000, 20_000   => true
  // These two need the slice that's being copied, but the second needs an older one first.
  10_100, 50_000 => false
  9900, 50_000   => true
}

test "a copy that began just in time isn't interrupted for its own capture's next slice" {
  var director = with_typical(13_900)
  expect director.next_order(1, 13_900)?.deadline == 14_000
  expect not director.should_interrupt(1, 13_950)
}

test "a copy is interrupted for a stronger slice that its disk is then given, or for its deadline" {
  var director = Director.new(array_of_cases)
  order = director.begin_typical([], 13_900)
  _ = director.add_candidate(stronger, 13_950)
  expect director.should_interrupt(1, 13_950)
  _ = director.finish_copy(order, :try_again, 13_950)
  expect director.next_slice(13_950) == (0, 13_000, 17_000)

  director = Director.new(array_of_cases)
  _ = director.begin_typical([], 13_900)
  expect not director.should_interrupt(1, 14_000) and director.should_interrupt(1, 14_001)
}

test "a stronger slice interrupts at once if its copy fits before the strongest is recorded" {
  var director = Director.new(array_of_cases)
  order = director.begin_typical([strongest], 13_850)
  _ = director.add_candidate(stronger, 13_900)
  expect director.should_interrupt(1, 13_900)
  _ = director.finish_copy(order, :try_again, 13_900)
  expect director.next_slice(13_900) == (0, 13_000, 17_000)
}

// --- Not if the disk would only wait

test "a copy carries on if its disk would only wait for a slice that's stronger still" {
  var director = Director.new(array_of_cases)
  order = director.begin_typical([strongest], 13_900)
  _ = director.add_candidate(stronger, 13_950)
  expect not director.should_interrupt(1, 13_950) and not director.should_interrupt(1, 13_999)
  expect director.finish_copy(order, :copied, 14_000) == :saved
  expect director.next_slice(14_000) == (0, 13_500, 17_500)
}

test "if it doesn't fit, the copy carries on until the strongest is recorded" {
  var director = Director.new(array_of_cases)
  order = director.begin_typical([strongest], 13_850)
  _ = director.add_candidate(stronger, 13_901)
  expect not director.should_interrupt(1, 13_901) and not director.should_interrupt(1, 13_999)
  expect director.should_interrupt(1, 14_000)
  _ = director.finish_copy(order, :try_again, 14_000)
  expect director.next_slice(14_000) == (0, 13_500, 17_500)
}

test "a copy that nothing wants any more carries on too, while its disk would only wait" {
  var director = Director.new(array_of_cases)
  terms = Source { lowest_milli_dm: 90_000, highest_milli_dm: 110_000, beams: [0], percent: 100 }
  _ = director.add_source(terms)
  _ = director.begin_typical([strongest], 13_850)
  _ = director.add_candidate(stronger, 13_901)
  director.change_source(1, Source { ..terms, percent: 0 })
  expect director.report(1).is_dismissed
  expect not director.should_interrupt(1, 13_901) and director.should_interrupt(1, 14_000)
}

test "a slice that a lengthening gives time doesn't interrupt if its disk would only wait" {
  var director = Director.new(array_of_cases)
  _ = director.add_candidate(typical, 13_950)
  order = director.take_order(1, 13_950)
  expect order.slice() == (0, 10_500)

  _ = director.add_candidate(strongest, 13_955)
  director.lengthen_memory(6000, 13_960)
  expect not director.should_interrupt(1, 13_960) and director.should_interrupt(1, 14_000)
  _ = director.finish_copy(order, :try_again, 14_000)
  expect director.run(14_000) == [(0, 13_500), (1, 13_500)] + typical_slices
}

// --- After a new verdict, a new percent or a lengthening

test "orders and interrupts follow at once when a candidate discounts another capture" {
  var director = Director.new(small_array)
  expect director.add_all([(9990, 20_000, 0), (9980, 12_000, 1), (10_050, 12_000, 3)], 12_000)
    == [1, 1, 2]
  order = director.take_order(1, 12_000)
  expect order.first_sample == 9500 and not director.should_interrupt(1, 12_000)

  expect director.add_all([(10_030, 10_000, 2)], 12_000) == [2]
  expect director.should_interrupt(1, 12_000)
  expect director.next_order(0, 12_000)?.first_sample == 10_000
}

test "a copy is interrupted as its capture loses all its strength, and as it gets it back" {
  screening = Screening { ..array_that_dismisses_none.screening, local_percent: 0 }
  var director = Director.new(Settings { ..array_of_cases, screening })
  _ = director.add_all([(10_000, 20_000, 0), (9990, 9000, 0)], 12_000)
  brightest = director.take_order(1, 12_000)
  expect brightest.slice() == (0, 10_000)

  for beam in [1, 2, 3] {
    _ = director.add_all([(10_000, 10_000, beam)], 12_010)
    expect director.should_interrupt(1, 12_010) == (beam == 3)
  }

  expect director.judgments() == [(5, :local_many_beams, 0, false)]
  _ = director.finish_copy(brightest, :try_again, 12_010)
  oldest = director.take_order(1, 12_010)
  expect oldest.slice() == (0, 9500)

  _ = director.add_all([(10_000, 20_001, 0)], 12_020)
  expect director.report(1).verdict == :sky and director.should_interrupt(1, 12_020)
  _ = director.finish_copy(oldest, :try_again, 12_020)
  expect director.run(12_020) == typical_slices + [(0, 9500), (1, 10_000)]
}

test "a new percent gives the last place to the highest id, and interrupts follow at once" {
  var director = Director.new(small_array)
  terms = Source { ..pulsar, percent: 0, cap: 1 }
  _ = director.add_source(terms)
  _ = director.add_all([(8500, 30_000, 0), (10_000, 20_000, 0), (9000, 9000, 5)], 12_000)
  expect director.next_slice(12_000) == (0, 9000, 13_000)
    and not director.should_interrupt(1, 12_000)

  director.change_source(1, Source { ..terms, percent: 100 })
  expect director.wanted_and_capped() == ([2, 3], [1]) and director.should_interrupt(1, 12_000)

  director.change_source(1, Source { ..terms, percent: 40 })
  expect not director.should_interrupt(1, 12_000)
}

test "a slice that was too late to copy gets its turn, and interrupts a newer one" {
  var director = with_typical(12_000)
  order = director.take_order(1, 13_950)
  expect order.first_sample == 10_500 and not director.should_interrupt(1, 13_960)

  director.lengthen_memory(6000, 13_960)
  expect director.should_interrupt(1, 13_960)
  _ = director.finish_copy(order, :try_again, 13_960)
  expect director.next_slice(13_960) == (0, 10_000, 16_000)
}

// --- For the deadline

test "a copy is interrupted once it's past its deadline, and its disk saves the rest" {
  var director = with_typical(12_000)
  order = director.take_order(1, 12_000)
  expect order.deadline == 14_000 and not director.should_interrupt(1, 14_000)
  expect director.should_interrupt(1, 14_001) and not director.should_interrupt(0, 14_001)

  expect director.finish_copy(order, :try_again, 14_001) == :lost_overwritten
  expect director.run(14_001) == [(0, 10_500), (1, 10_500), (1, 11_000), (1, 11_500)]
}

test "a late copy is interrupted with nothing waiting, and is still saved if it ended in time" {
  var director = with_typical(12_000)
  order = director.take_order(1, 12_000)
  expect director.should_interrupt(1, 20_000)
  expect director.finish_copy(order, :copied, 14_000) == :saved
}

// Returns the fate of a copy that outlasts its deadline but not the longer memory, and the next
// order.
fn after_old_deadline(outcome: Outcome) -> (Fate, (Int, Int, Int)?) {
  var director = with_typical(12_000)
  order = director.take_order(1, 12_000)
  director.lengthen_memory(6000, 12_050)
  expect order.deadline == 14_000
  expect not director.should_interrupt(1, 14_000) and director.should_interrupt(1, 14_001)
  fate = director.finish_copy(order, outcome, 14_001)
  (fate, director.next_slice(14_001))
}

test after_old_deadline {
  :try_again => (:pending, some((0, 10_000, 16_000)))
  :copied    => (:lost_copied_late, some((0, 10_500, 16_500)))
}
