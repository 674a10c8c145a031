const rules = Screening { min_milli_dm: 10_000, max_beams: 2, local_percent: 25, min_strength: 0 }

// Judges an event whose best beam saw 100, and whose second and third saw `others`.
fn verdict(milli_dm: MilliDm, others: MilliSnr) -> Verdict {
  var beams = Map<Int, MilliSnr>()
  for beam, seen in [100, others, others] { beams[beam] = seen }
  rules.judge(milli_dm, 100, beams)
}

test verdict {
  10_000, 49 => :sky
  10_000, 50 => :local_many_beams
  9999, 49   => :local_low_dm
  9999, 50   => :local_low_dm
}

test "only a local event is discounted" {
  expect Verdict.all.map(verdict => rules.strength(verdict, 1003)) == [1003, 250, 250]
}
