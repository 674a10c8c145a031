// --- New lengths and deadlines

test "a longer memory gives an open capture later deadlines, and leaves its report alone" {
  var director = with_typical(12_000)
  before = director.report(1)
  director.lengthen_memory(6000, 12_000)
  expect director.report(1) == before
  expect director.next_slice(12_000) == (0, 10_000, 16_000)

  director = with_typical(12_000)
  expect director.next_slice(12_000) == (0, 10_000, 14_000)
}

// Returns the first order, and the first slice's fate, if nothing is asked until this time.
fn after_lengthening(now: Int) -> ((Int, Int, Int)?, Fate) {
  var director = with_typical(12_000)
  director.lengthen_memory(6000, 12_000)
  expect director.take_final_report(now) is none
  fate = director.report(1).ranges[0].fates[2]
  (director.next_slice(now), fate)
}

test after_lengthening {
  15_900 => (some((0, 10_000, 16_000)), :pending)
  15_901 => (some((0, 10_500, 16_500)), :pending)
  16_000 => (some((0, 10_500, 16_500)), :pending)
  16_001 => (some((0, 10_500, 16_500)), :lost_overwritten)
}

test "a longer memory holds for later captures too" {
  var director = Director.new(small_array)
  director.lengthen_memory(6000, 12_000)
  expect director.report(director.add_candidate(typical, 15_800)).is_all(:pending)
  expect director.next_slice(15_800) == (0, 10_000, 16_000)

  director = Director.new(small_array)
  expect director.report(director.add_candidate(typical, 15_800)).is_all(:lost_overwritten)
  expect director.next_slice(15_800) is none
}

test "the memory can be lengthened again, and what's saved isn't ordered again" {
  var director = with_typical(12_000)
  order = director.take_order(1, 12_000)
  expect director.finish_copy(order, :copied, 12_100) == :saved
  director.lengthen_memory(6000, 12_100)
  director.lengthen_memory(12_000, 13_000)
  expect director.next_slice(13_000) == (0, 10_500, 22_500)
}

test "a lengthening's time is checked before its length, and a refusal leaves the clock alone" {
  limits = Limits { ..small_array.limits, max_time_step: 1000 }
  var director = Director.new(Settings { ..small_array, limits })
  _ = director.add_candidate(typical, 12_000)
  for length in [3999, 0, -1, (1 << 48) + 1] {
    expect director.lengthen_memory(length, 13_000) fails :bad_length
  }

  for (length, now) in [(6000, 11_999), (6000, 13_001), (0, 11_999)] {
    expect director.lengthen_memory(length, now) fails :bad_time
  }

  expect director.next_slice(12_000) == (0, 10_000, 14_000)

  director.lengthen_memory(4000, 12_500)
  expect director.next_order(1, 12_499) fails :bad_time

  director.lengthen_memory(6000, 12_500)
  expect director.lengthen_memory(5000, 12_500) fails :bad_length
  director.lengthen_memory(1 << 48, 12_500)
  expect director.next_order(0, 12_500)?.deadline == 281_474_976_720_656
}

// --- What a longer memory can't bring back

test "a longer memory keeps a slice at its deadline, and doesn't bring back one that's past it" {
  var director = Director.new(small_array)
  (now, is_open_before) = (each(14_000, 14_001), each(false, true))
  if is_open_before { _ = director.add_candidate(typical, 12_000) }
  for length in each([6000, 6000], [6000, 12_000]) { director.lengthen_memory(length, now) }
  if not is_open_before { _ = director.add_candidate(typical, now) }

  is_kept = now == 14_000
  expect director.report(1).ranges[0].fates[2] == if is_kept { :pending } else { :lost_overwritten }
  expect director.run(now)[0] == (0, if is_kept { 10_000 } else { 10_500 })
}

// Returns the fate of a copy whose slice was overwritten just before the memory was lengthened.
fn after_late_lengthening(outcome: Outcome, ended_at: Int) -> Fate {
  var director = with_typical(12_000)
  order = director.take_order(1, 12_000)
  director.lengthen_memory(6000, 14_001)
  fate = director.finish_copy(order, outcome, ended_at)
  expect director.next_slice(14_001) == (0, 10_500, 16_500)
  fate
}

test after_late_lengthening {
  :copied, 14_000    => :saved
  :copied, 14_001    => :lost_copied_late
  :try_again, 14_000 => :lost_overwritten
}

// --- Final reports

test "a final report waits for the longer memory" {
  var director = with_typical(12_000)
  director.lengthen_memory(12_000, 12_000)
  expect director.take_final_report(23_500) is none
  expect director.take_final_report(23_501)?.capture == 1

  director = with_typical(12_000)
  expect director.take_final_report(20_050) is none
  expect director.take_final_report(20_051)?.capture == 1
}

test "a report that's final stays so when the memory is lengthened" {
  var director = with_typical(12_000)
  _ = director.next_order(1, 20_051)
  before = director.report(1)
  director.lengthen_memory(1 << 48, 20_051)
  expect director.take_final_report(20_051) == before
}
