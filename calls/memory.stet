// Lengthening the memory.

part of burst

// Gives the memory a new length, which can't be shorter. Call it once every antenna really keeps
// that much in every band, and then ask about each disk, as you would after a candidate. What's
// been overwritten by `now` stays lost, and an order that's under way keeps its deadline.
export fn Director.lengthen_memory(edit self, buffer_samples: Int, now: Int) fails Refusal {
  claim if fails { identical(self, old self) }
  claim succeeds
    == ((old self).takes_now(now)
      and old @memory.timing.buffer_samples <= buffer_samples <= 1 << 48)
  claim if not (old self).takes_now(now) { never fails :bad_length }
  claim if (old self).takes_now(now) { never fails :bad_time }
  claim if succeeds {
    @now == now and @memory.timing.buffer_samples == buffer_samples
  }

  // A sample that's still in memory stays for the new length, and no other comes back.
  claim if succeeds {
    every sample in 0..=1 << 62 {
      every later: Int {
        if later >= now {
          @is_gone(sample, later)
            == ((old self).is_gone(sample, now) or later > sample + buffer_samples)
        }
      }
    }
  }

  // No other setting changes, and the present length only moves the clock.
  claim @memory.timing.slice_samples == old @memory.timing.slice_samples
  claim @memory.timing.copy_samples == old @memory.timing.copy_samples
  claim if buffer_samples == old @memory.timing.buffer_samples {
    identical(self, Director { ..old self, now: @now })
  }

  time = @checked_time(now, earliest: @now)
  length = PositiveLength.of(buffer_samples) else fail :bad_length
  if length < @memory.timing.buffer_samples { fail :bad_length }

  @now = time
  if length == @memory.timing.buffer_samples { return }

  @memory = @memory.lengthened(length, time)
  for edit each_disk in @disks { each_disk.lengthen_memory(length, time) }
}
