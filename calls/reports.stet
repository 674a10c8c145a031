// Reporting on the open captures.

part of burst

// Returns a capture's report, as it stood at the latest time that the director was given.
export fn Director.report(self, capture_id: Int) -> Report fails Refusal {
  claim succeeds == @captures.any(open => open.id == capture_id)
  claim if succeeds {
    any open in @captures { open.id == capture_id and @is_report_on(result, open) }
  }

  @report_on(@captures.first_where(open => open.id == capture_id) else fail :unknown_capture)
}

// Returns the ids of the captures whose final reports haven't been taken, oldest first.
export fn Director.open_captures(self) -> List<Int> {
  claim result.size == @captures.size and every at, open in @captures { result[at] == open.id }

  @captures.map(open => open.id)
}

fn Director.report_on(self, subject: Capture) -> Report {
  proved require any open in @captures { identical(open, subject) }
  claim @is_report_on(result, subject)

  proof disks_know_the_truth(self, subject)
  Detection { pulse, milli_snr, beam } = subject.lead
  Pulse { sample, width, milli_dm } = pulse
  Report {
    capture: subject.id,
    source: subject.source else 0,
    lead: Candidate { sample, width, milli_dm, milli_snr, beam },
    candidate_count: subject.detections,
    verdict: subject.verdict,
    strength: subject.strength(@setup.screening),
    is_dismissed: subject.is_dismissed(@setup.screening),
    is_capped: subject.place == :capped,
    ranges: ranges.of_cells(subject.cells(), @disks, @memory.timing, @now),
  }
}
