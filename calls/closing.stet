// Taking a capture's final report, and forgetting what no other needs.

part of burst

// Returns a report that can no longer change, if there is one, and forgets its capture. Call this
// regularly until it returns none, since it's what frees the director's memory.
export fn Director.take_final_report(edit self, now: Int) -> Report? fails Refusal {
  claim if fails { identical(self, old self) }
  claim succeeds == (old self).takes_now(now)
  claim if succeeds { @now == now }

  // It's the report of a capture that's over, which is the only one to be closed.
  claim if succeeds and result is some(report) {
    any at, ended in old @captures {
      @is_report_on(report, ended)
        and @is_over(ended)
        and identical(@captures, (old @captures).without(at))
    }
  }

  // It leaves no slice's fate open.
  claim if succeeds and result is some(report) {
    every range in report.ranges { not range.fates.has(:pending) }
  }

  // It frees the disks' memory too.
  claim if succeeds and result is not none { @has_forgotten_the_past() }

  // No report is held back.
  claim if succeeds and result is none {
    identical(@captures, old @captures) and every open in @captures { not @is_over(open) }
  }

  @now = @checked_time(now, earliest: @now)
  at = try @captures.find_where(open => @is_final(open))
  report = @report_on(@captures[at])
  proof none_is_pending(self, report, @captures[at])
  @close(at)
  report
}

// A capture is final once no candidate can join it, and none of its slices can still be saved.
fn Director.is_final(self, subject: Capture) -> Bool {
  proved require not subject.needs.is_empty()
  claim result == @is_over(subject)

  last_sample_to_join = subject.lead.pulse.sample + @setup.grouping.max_sample_gap
  @now - @setup.limits.max_age > last_sample_to_join
    and @memory.oldest_sample(@now) > subject.newest_start
    and not @disks.any(owner => owner.cell_being_copied() is some(cell) and subject.needs.has(cell))
}

// Forgets a capture, and the fates that no other can need.
fn Director.close(edit self, at: Size) {
  require at < @captures.size
  proved require @is_over(@captures[at])
  claim identical(@captures, (old @captures).without(at))
  claim @has_forgotten_the_past()

  ended = @captures.remove(at)
  withdrawals = ended.withdrawals()
  for edit each_disk in @disks { each_disk.set_requests(ended.id, withdrawals) }
  @closed_starts.add_all(ended.starts())

  // Whatever the disks remember is still needed, or else is listed to be forgotten.
  prove every cell: Cell {
    if (old self).needs(cell) { @needs(cell) or @closed_starts.has(cell.first_sample) }
  }

  @forget_the_past()
}

// Has the disks forget the fates from the closed captures' times, where no capture can need them.
fn Director.forget_the_past(edit self) {
  claim @now == old @now and @has_forgotten_the_past()

  // No candidate that's yet to come can need a sample before this.
  horizon = @now - @setup.limits.max_age - @setup.padding
  past = @closed_starts.filter(start => start <= horizon - @memory.timing.slice_samples)
  forgotten = capture.unspanned(past, @captures)
  for edit each_disk in @disks { each_disk.forget(forgotten, @now) }
  @closed_starts.remove_all(forgotten)
}
