import random
import ./request { Batch, Need }
import ./timing { Timing }

const quick = Timing { buffer_samples: 100, slice_samples: 10, copy_samples: 5 }

fn one_antenna() -> Disk { Disk.new(0, Memory { timing: quick }, 0, 1) }

const only_scope = Scope.of_batch(Need { milli_snr: 1, slice_number: 0 })

fn Disk.ask_for(edit self, capture: Int, strength: Int, cells: [Cell], scope: Scope = only_scope) {
  @set_requests(capture, Map.of_pairs([
    (scope, some(Request { strength, batch: Batch.new(cells) })),
  ]))
}

// Asks for the cells of band 0 that begin at these samples. The strength names the capture too.
fn Disk.ask(edit self, strength: Int, starts: [Int]) {
  cells = starts.map(first_sample => Cell { first_sample, band: 0 })
  @ask_for(strength, strength, cells)
}

// Copies until there's no order, and returns each slice's first sample and antenna.
fn Disk.run(edit self, from: Sample) -> List<(Int, Int)> {
  var now = from, slices = List<(Int, Int)>()
  while @next_order(now) is some(order) {
    now += quick.copy_samples
    expect @finish(order, :copied, now, now) == :saved
    slices.push((order.first_sample, order.antenna))
  }

  slices
}

test "a disk copies each of its antennas, oldest cell first" {
  var disk = Disk.new(0, Memory { timing: quick }, 4, 6)
  disk.ask(1, [0, 10])
  expect disk.run(20) == [(0, 4), (0, 5), (10, 4), (10, 5)]
}

test "a slice is ordered once it's recorded, and while there's time to copy it" {
  var disk = one_antenna()
  disk.ask(1, [20])
  now = each(29, 30, 115, 116)
  expect (disk.next_order(now) is not none) == (now is 30 | 115)
}

test "a disk does one copy at a time" {
  var disk = one_antenna()
  disk.ask(1, [0, 10])
  expect disk.next_order(20) is not none and disk.next_order(90) is none
}

test "overlapping requests share their copies" {
  var disk = one_antenna()
  disk.ask(2, [10, 20])
  disk.ask(1, [0, 10, 20, 30])
  expect disk.run(40) == [(10, 0), (20, 0), (0, 0), (30, 0)]

  disk.ask(3, [30, 40])
  expect disk.run(60) == [(40, 0)]
}

test "a stronger request goes first, even if a weaker slice is lost by it" {
  var disk = one_antenna()
  disk.ask(1, [0])
  disk.ask(2, [80])
  expect disk.run(95) == [(80, 0)]
}

test "of equal requests, the slice that would be overwritten first goes first" {
  var disk = one_antenna()
  disk.ask(1, [20])
  disk.ask_for(7, 1, [Cell { first_sample: 10, band: 1 }])
  expect disk.run(50) == [(10, 0), (20, 0)]
}

test "of equal slices of one age, the lowest band goes first, whichever capture wants it" {
  var disk = one_antenna()
  for capture, band in each([0, 1], [1, 0]) {
    disk.ask_for(capture, 1, [Cell { first_sample: 10, band }])
  }

  expect disk.next_order(50)?.band == 0
}

test "a weaker copy only begins if it will end before a stronger slice is recorded" {
  var disk = one_antenna()
  disk.ask(1, [0])
  disk.ask(2, [40])
  now = each(45, 46)
  expect disk.next_order(now)?.first_sample == if now == 45 { some(0) } else { none }
}

test "a capture's new requests replace its old ones" {
  var disk = one_antenna()
  disk.ask(1, [0])
  disk.ask(1, [10])
  expect disk.run(20) == [(10, 0)]
}

test "requests that are replaced don't pile up on the agenda" {
  var disk = one_antenna()
  for start in 0..1000 by 10 { disk.ask(1, [start]) }
  expect disk.agenda.size() <= 3 and disk.run(1000) == [(990, 0)]
}

test "some of a capture's requests are replaced or withdrawn at once, and the others stay" {
  var disk = one_antenna()
  scopes = [1, 2, 3].map(slice_number => Scope.of_batch(Need { milli_snr: 1, slice_number }))
  for at, scope in scopes {
    disk.ask_for(1, at, [Cell { first_sample: 10 * at, band: 0 }], scope)
  }

  disk.ask_for(2, 0, [Cell { first_sample: 30, band: 0 }], scopes[2])

  newer = Request { strength: 9, batch: Batch.new([Cell { first_sample: 40, band: 0 }]) }
  disk.set_requests(1, Map.of_pairs([(scopes[0], some(newer)), (scopes[2], none)]))
  expect disk.run(50) == [(40, 0), (10, 0), (30, 0)]
}

// Returns a slice's fate, and whether it's then ordered again.
fn after_copy(outcome: Outcome, ended_at: Sample) -> (Fate, Bool) {
  var disk = one_antenna()
  disk.ask(1, [0])
  order = disk.next_order(10) else panic("no order")
  fate = disk.finish(order, outcome, ended_at, ended_at)
  (fate, disk.next_order(ended_at) is not none)
}

test after_copy {
  :copied, 15     => (:saved, false)
  :copied, 100    => (:saved, false)
  :copied, 101    => (:lost_copied_late, false)
  :failed, 15     => (:lost_copy_failed, false)
  :try_again, 15  => (:pending, true)
  :try_again, 101 => (:lost_overwritten, false)
}

test "a disk forgets every band of the times that it's told to, and no others" {
  var disk = one_antenna()
  disk.ask(1, [0, 10, 20, 30, 40, 50])
  disk.ask_for(7, 1, [Cell { first_sample: 30, band: 1 }])
  _ = disk.run(60)

  disk.forget(Set.of([0, 30, 50, 60]), 500)
  expect disk.finished.keys().map(cell => cell.first_sample).sorted() == [10, 20, 40]
  expect disk.finished_by_start.keys().sorted() == [10, 20, 40]
}

test "a longer memory gives time to a slice that was passed over, unless it's overwritten" {
  var disk = one_antenna()
  disk.ask(1, [0])
  now = each(96, 100, 101)
  expect disk.next_order(now) is none

  disk.lengthen_memory(200, now)
  expect disk.next_order(now)?.deadline == if now <= 100 { some(200) } else { none }
}

test "a longer memory doesn't get a slice saved again" {
  var disk = one_antenna()
  disk.ask(1, [0])
  expect disk.run(10) == [(0, 0)]

  now = each(95..=101)
  if now > 100 { disk.forget(Set.of([0]), now) }
  disk.lengthen_memory(200, now)
  expect disk.run(now) == []
}

// The model tests' requests are too short to fill a run. These have hundreds of cells and mostly
// tie, and the disk can't keep up.
test "a disk that's behind always orders the strongest, oldest and lowest cell" (seed: u64) {
  set_time_limit(120s)
  var rng = random.new(seed), disk = one_antenna(), now = 0
  var asked = Map<Int, (Int, List<Cell>)>(), saved = Set<Cell>()
  for _ in 0..150 {
    if rng.below(8) == 0 {
      // A sweep that rises or falls through the bands, with some scatter.
      (start, slope, scatter) = (now - now % 10, rng.below(5) - 2, 1 + rng.below(40))
      cells = List.filled_by(rng.below(200), at => Cell {
        first_sample: max(start - 100 + at / 4 * 10, 0),
        band: 100 + slope * (at / 4) + rng.below(scatter),
      })

      (capture, strength) = (rng.below(6), rng.below(6) / 5)
      asked[capture] = (strength, cells)
      disk.ask_for(capture, strength, cells)
    }

    if rng.below(40) == 0 {
      disk.lengthen_memory(disk.memory.timing.buffer_samples + rng.below(30), now)
    }

    var waiting = List<(Int, Int, Int)>()
    for _, (strength, cells) in asked {
      for cell in cells {
        is_imminent = cell.first_sample + quick.slice_samples < now + quick.copy_samples
        if is_imminent and not saved.has(cell) and not disk.memory.is_too_late(cell, now) {
          waiting.push((-strength, cell.first_sample, cell.band))
        }
      }
    }

    best = waiting.min().map(((_, first_sample, band)) => Cell { first_sample, band })
    order = disk.next_order(now)
    if best is some(cell) and quick.recorded_at(cell) <= now {
      given = try order
      expect (given.first_sample, given.band) == (cell.first_sample, cell.band)
      _ = disk.finish(given, :copied, now, now)
      saved.add(cell)
    } else {
      expect order is none
    }

    now += rng.below(12)
  }
}
