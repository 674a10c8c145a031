test "a new capture's report has one pending range for each band" {
  var director = Director.new(small_array)
  report = director.report(director.add_candidate(typical, 10_100))
  expect report.lead == typical and report.ranges.all(range => range.fates.size == 3)
  expect report.of_antenna(each(0..3))
    == [(0, 10_000, 11_000, :pending), (1, 10_500, 12_000, :pending)]
  expect director.report(2) fails :unknown_capture
}

test "a report tells each kind of loss apart" {
  var director = Director.new(small_array)
  id = director.add_candidate(typical, 13_950)
  for (now, outcome, ended_at) in [
    (13_950, Outcome.failed, 14_000),
    (14_000, Outcome.copied, 14_501),
  ] {
    order = director.take_order(1, now)
    _ = director.finish_copy(order, outcome, ended_at)
  }

  expect director.run(14_501).size == 2
  expect director.report(id).of_antenna(2) == [
    (0, 10_000, 10_500, :lost_overwritten),
    (0, 10_500, 11_000, :lost_copy_failed),
    (1, 10_500, 11_000, :lost_copied_late),
    (1, 11_000, 12_000, :saved),
  ]
}

test "a slice isn't called lost while its copy may have ended in time" {
  var director = Director.new(small_array)
  id = director.add_candidate(typical, 11_000)
  _ = director.next_order(0, 11_000)
  _ = director.next_order(0, 20_000)
  expect director.report(id).of_antenna(0)[0] == (0, 10_000, 10_500, :pending)
  expect director.report(id).of_antenna(1)[..2]
    == [(0, 10_000, 10_500, :lost_overwritten), (0, 10_500, 11_000, :lost_overwritten)]
}

test "a slice that was saved for one capture is in a later one's report too" {
  var director = with_typical(12_000)
  _ = director.run(12_000)
  late = director.add_candidate(Candidate { ..typical, sample: 10_600, milli_dm: 0 }, 20_000)
  expect director.report(late).of_antenna(2)
    == [(0, 10_500, 11_000, :saved), (1, 10_500, 11_000, :saved)]
}
