// Plays the daemon for whole races, and looks only at what would hurt an astronomer.

import random { Rng }
import ../burst { Candidate, Director, Report, Settings }
import ../core/interference { Verdict }
import ../core/protocol { Order }
import ../core/source { Source }
import ../core/timing { Timing }
import ./arrays { near_ends, up_to }
import ./toy { Sighting, UpTo10 }

// A candidate, and when it's reported.
data Arrival { at: Int, candidate: Candidate }

// More memory for each antenna, and when it's given.
data Gift { at: Int, samples: Int }

type CopyTime = Int where 1 <= it <= 30
type Crowd = List<(UpTo10, Sighting)> where it.size <= 8

// The antenna, band and first sample of each slice that reached a disk.
type Archive = Set<(Int, Int, Int)>

// Runs until the last report, with copies that each take `copy_time`.
fn race(
  settings: Settings,
  arrivals: [Arrival],
  copy_time: Int,
  sources: [Source] = [],
  gifts: [Gift] = [],
) -> Archive {
  var director = Director.new(settings), saved = Archive(), reports = List<Report>()
  var orders: List<Order?> = List.filled(settings.antennas_per_disk.size, none)
  for terms in sources { _ = director.add_source(terms) }

  var now = arrivals.map(arrival => arrival.at).min() else panic("no arrivals")

  // The antennas have room for `length` samples, and hold the last `held`. New room starts empty.
  var length: Int = settings.timing.buffer_samples, held = length
  while arrivals.any(arrival => arrival.at >= now) or not director.open_captures().is_empty() {
    for gift in gifts {
      if gift.at == now {
        length += gift.samples
        director.lengthen_memory(length, now)
      }
    }

    for arrival in arrivals {
      if arrival.at == now {
        _ = director.add_candidate(arrival.candidate, now) catch :too_old { 0 }
      }
    }

    for number in 0..orders.size {
      if orders[number] is some(order) {
        if now == order.ordered_at + copy_time {
          // The slice was in memory throughout, and it's new to the disk.
          expect order.end_sample <= order.ordered_at
          expect order.first_sample >= now - held
          expect saved.add((order.antenna, order.band, order.first_sample))
          _ = director.finish_copy(order, :copied, now)
        } else if director.should_interrupt(number, now) {
          _ = director.finish_copy(order, :try_again, now)
        } else {
          continue
        }
      }

      orders[number] = director.next_order(number, now)
    }

    while director.take_final_report(now) is some(report) { reports.push(report) }
    now += 1
    held = min(held + 1, length)
  }

  // However early a report was handed over, it says what's on the disks at the end of the night.
  for range in reports.flat_map(report => report.ranges) {
    for start in range.first_sample..range.end_sample by settings.timing.slice_samples {
      for antenna, fate in range.fates {
        expect fate
          == if saved.has((antenna, range.band, start)) { :saved } else { :lost_overwritten }
      }
    }
  }

  saved
}

fn expect_no_harm(
  settings: Settings,
  strong: Arrival,
  weaker: List<Arrival>,
  copy_time: Int,
  sources: [Source] = [],
) {
  needed = arrays.slices_of(settings, strong.candidate, strong.at)
  among_others = race(settings, weaker + [strong], copy_time, sources)
  expect among_others.count(((_, band, start)) => needed.has((band, start)))
    >= race(settings, [strong], copy_time).size
}

test "a strong burst saves as many slices among weaker candidates as it does alone" (
  sighting: Sighting,
  crowd: Crowd,
  copy_time: CopyTime,
) {
  seen = sighting.at(1205)
  strong = Arrival {
    at: 1203,
    candidate: Candidate {
      ..seen,
      sample: max(seen.sample, 805),
      milli_dm: max(seen.milli_dm, toy.dm_step),
      milli_snr: 100,
    },
  }

  weaker = crowd.map(((time, other)) => Arrival {
    at: 1000 + 37 * time,
    candidate: other.at(1000 + 37 * time),
  })

  expect_no_harm(toy.settings, strong, weaker, copy_time)
}

test "weaker candidates cost a strong burst nothing on arrays of every shape" (seed: u64) {
  set_time_limit(120s)
  var rng = random.new(seed)
  settings = arrays.random_array(edit rng)
  start = arrays.random_start(edit rng)
  var arrivals = List<Arrival>()
  for _ in 0..8 {
    at = start + up_to(edit rng, settings.timing.buffer_samples)
    arrivals.push(Arrival { at, candidate: arrays.random_candidate(edit rng, settings, at) })
  }

  // The burst is only the stronger if it isn't taken for interference.
  var strong = arrivals.remove(0)
  strong.candidate.milli_snr = 100
  strong.candidate.milli_dm = max(strong.candidate.milli_dm, settings.screening.min_milli_dm)
  expect_no_harm(settings, strong, arrivals, near_ends(edit rng, 1, settings.timing.copy_samples))
}

test "close rivals cost a burst nothing, if they're weaker after their discount" (seed: u64) {
  set_time_limit(120s)
  var rng = random.new(seed), settings = arrays.random_array(edit rng)
  min_milli_dm = settings.limits.max_milli_dm / 3
  settings.screening.min_milli_dm = min_milli_dm
  settings.screening.min_strength = near_ends(edit rng, 0, 100)

  at = arrays.random_start(edit rng) + settings.timing.slice_samples
  var strong = Candidate {
    ..arrays.random_candidate(edit rng, settings, at),
    milli_snr: 100,
    beam: 0,
  }

  strong.milli_dm = max(strong.milli_dm, min_milli_dm)

  var rivals = List<Arrival>()
  for _ in 0..7 {
    gap = settings.grouping.max_sample_gap
    var rival = arrays.random_candidate(edit rng, settings, at)
    rival.sample = max(strong.sample + near_ends(edit rng, -gap, gap), 0)
    if rival.milli_dm < min_milli_dm {
      rival.milli_snr = near_ends(edit rng, 50, 9999 / max(settings.screening.local_percent, 1))
    } else {
      // In any more beams than this, they would show that the burst is interference itself.
      rival.beam = rng.below(settings.screening.max_beams)
      rival.milli_snr = near_ends(edit rng, 50, 99)
    }

    early_or_late = near_ends(edit rng, -1, 1) * settings.timing.slice_samples
    rivals.push(Arrival { at: max(at + early_or_late, rival.sample + 1), candidate: rival })
  }

  copy_time = near_ends(edit rng, 1, settings.timing.copy_samples)
  expect_no_harm(settings, Arrival { at, candidate: strong }, rivals, copy_time)
}

test "a held-back pulsar costs a fainter burst nothing, whatever its cap" (seed: u64) {
  set_time_limit(120s)
  var rng = random.new(seed)
  settings = arrays.random_array(edit rng)
  start = arrays.random_start(edit rng)
  var pulses = List<Arrival>()
  for _ in 0..8 {
    at = start + up_to(edit rng, settings.timing.buffer_samples)
    milli_snr = near_ends(edit rng, 101, 999)
    candidate = Candidate { ..arrays.random_candidate(edit rng, settings, at), milli_snr, beam: 0 }
    pulses.push(Arrival { at, candidate })
  }

  // The pulsar is in the burst's own beam, or it could show the burst to be in too many. So it's
  // told apart by its DM.
  var strong = pulses.remove(0)
  strong.candidate.milli_snr = 100
  strong.candidate.milli_dm = settings.limits.max_milli_dm
  highest_milli_dm = strong.candidate.milli_dm - 1
  for edit pulse in pulses {
    pulse.candidate.milli_dm = near_ends(edit rng, 0, highest_milli_dm)
  }

  pulsar = Source {
    lowest_milli_dm: 0,
    highest_milli_dm,
    beams: [0],
    percent: 10,
    cap: rng.below(4),
  }

  copy_time = near_ends(edit rng, 1, settings.timing.copy_samples)
  expect_no_harm(settings, strong, pulses, copy_time, [pulsar])
}

test "only what the antennas really hold is saved, and only once, as their memory grows" (
  seed: u64,
) {
  set_time_limit(120s)
  var rng = random.new(seed)
  settings = arrays.random_array(edit rng)
  (buffer, start) = (settings.timing.buffer_samples, arrays.random_start(edit rng))
  arrivals = List.filled_by(8, turn => {
    at = if turn == 0 { start } else { start + up_to(edit rng, 3 * buffer) }
    Arrival { at, candidate: arrays.random_candidate(edit rng, settings, at) }
  })

  gifts = List.filled_by(1 + rng.below(4), _ => {
    Gift { at: start + up_to(edit rng, 3 * buffer), samples: near_ends(edit rng, 0, buffer) }
  })

  _ = race(settings, arrivals, near_ends(edit rng, 1, settings.timing.copy_samples), gifts: gifts)
}

test "enough memory, given in time, saves the whole of a crowded moment" (seed: u64) {
  set_time_limit(120s)
  var rng = random.new(seed), settings = arrays.random_array(edit rng)
  settings.screening.min_strength = 0
  Timing { buffer_samples, slice_samples, copy_samples } = settings.timing
  at = arrays.random_start(edit rng)
  arrivals = List.filled_by(3, _ => {
    Arrival { at, candidate: arrays.random_candidate(edit rng, settings, at) }
  })

  // These are the slices that the antennas still hold when the candidates come.
  needed = Set.of(arrivals.flat_map(arrival => arrays.slices_of(settings, arrival.candidate, at)))
  starts = needed.map(((_, start)) => start).filter(start => start >= at - buffer_samples)
  oldest = starts.min() else return
  newest = starts.max() else return

  // It comes just as the oldest is about to be overwritten, and lasts for every copy.
  slices = starts.size * settings.antennas_per_disk.sum()
  samples = newest - oldest + slice_samples + (slices + 1) * copy_samples
  gift = Gift { at: oldest + buffer_samples, samples }
  expect race(settings, arrivals, 1, gifts: [gift]).size == slices
}

// Reports each candidate after a random delay, and takes final reports at random times. Returns the
// verdict on each candidate that ends as a capture's brightest.
fn verdicts(edit rng: Rng, settings: Settings, candidates: [Candidate]) -> Map<Candidate, Verdict> {
  var director = Director.new(settings), reports = List<Report>()
  var arrivals = candidates.map(candidate => {
    Arrival { at: candidate.sample + near_ends(edit rng, 1, settings.limits.max_age), candidate }
  })

  rng.shuffle(edit arrivals)
  for arrival in arrivals.sorted_by(arrival => arrival.at) {
    if rng.below(2) == 0 {
      while director.take_final_report(arrival.at) is some(report) { reports.push(report) }
    }

    _ = director.add_candidate(arrival.candidate, arrival.at)
  }

  for id in director.open_captures() { reports.push(director.report(id)) }
  Map.of(reports, report => (report.lead, report.verdict))
}

test "a verdict doesn't change with the order, or without the candidates outside the gaps" (
  seed: u64,
) {
  set_time_limit(120s)
  var rng = random.new(seed)
  settings = arrays.random_array(edit rng)
  (grouping, start) = (settings.grouping, arrays.random_start(edit rng))
  crowd = List.filled_by(40, _ => Candidate {
    ..arrays.random_candidate(edit rng, settings, start),
    sample: start + up_to(edit rng, 8 * grouping.max_sample_gap),
  })

  for lead, verdict in verdicts(edit rng, settings, crowd) {
    near = crowd.filter(other => {
      (other.sample - lead.sample).abs() <= grouping.max_sample_gap
        and (other.milli_dm - lead.milli_dm).abs() <= grouping.max_milli_dm_gap
    })

    if verdicts(edit rng, settings, near).get(lead) is some(again) { expect again == verdict }
  }
}
