// Plays the daemon for whole races, and looks only at what would hurt an astronomer.

import ../burst { Candidate, Director }
import ../core/protocol { Order }
import ./toy { Sighting, UpTo10 }

// A candidate, and when it's reported.
data Arrival { at: Int, candidate: Candidate }

type CopyTime = Int where 1 <= it <= 30
type Crowd = List<(UpTo10, Sighting)> where it.size <= 8

// Returns the antenna, band and first sample of each slice that reached a disk.
fn race(arrivals: [Arrival], copy_time: CopyTime) -> Set<(Int, Int, Int)> {
  var director = Director.new(toy.settings), orders: [Order?; 2] = [none, none]
  var saved = Set<(Int, Int, Int)>()
  for now in 1000..2300 {
    for arrival in arrivals {
      if arrival.at == now {
        _ = director.add_candidate(arrival.candidate, now) catch :too_old { 0 }
      }
    }

    for number in 0..2 {
      if orders[number] is some(order) {
        if now == order.ordered_at + copy_time {
          // The slice was in memory throughout, and it's new to the disk.
          expect order.end_sample <= order.ordered_at and order.first_sample >= now - 300
          expect saved.add((order.antenna, order.band, order.first_sample))
          _ = director.finish_copy(order, :copied, now)
        } else if director.should_interrupt(number, now) {
          _ = director.finish_copy(order, :try_again, now)
        } else {
          continue
        }
      }

      orders[number] = director.next_order(number, now)
    }

    while director.take_final_report(now) is not none {}
  }

  saved
}

fn is_needed(slice: (Int, Int, Int), arrival: Arrival) -> Bool {
  var director = Director.new(toy.settings)
  (_, band, start) = slice
  director.report(director.add_candidate(arrival.candidate, arrival.at)).ranges.any(range => {
    range.band == band and range.first_sample <= start < range.end_sample
  })
}

test "a strong burst saves as many slices among weaker candidates as it does alone" (
  sighting: Sighting,
  crowd: Crowd,
  copy_time: CopyTime,
) {
  seen = sighting.at(1205)
  strong = Arrival {
    at: 1203,
    candidate: Candidate {
      ..seen,
      sample: max(seen.sample, 805),
      milli_dm: max(seen.milli_dm, toy.dm_step),
      milli_snr: 100,
    },
  }

  weaker = crowd.map(((time, other)) => Arrival {
    at: 1000 + 37 * time,
    candidate: other.at(1000 + 37 * time),
  })

  among_others = race(weaker + [strong], copy_time).count(slice => is_needed(slice, strong))
  expect among_others >= race([strong], copy_time).size
}
