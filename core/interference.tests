const rules = Screening { min_milli_dm: 10_000, max_beams: 2, local_percent: 25, min_strength: 0 }

fn verdict(milli_dm: MilliDm, beams: Size) -> Verdict { rules.judge(milli_dm, beams) }

test verdict {
  10_000, 2 => :sky
  10_000, 3 => :local_many_beams
  9999, 2   => :local_low_dm
  9999, 3   => :local_low_dm
}

test "only a local event is discounted" {
  expect Verdict.all.map(verdict => rules.strength(verdict, 100, 1003)) == [1003, 250, 250]
}

test "a local event gets the lower of its source's percent and the local one" {
  expect Verdict.all.map(verdict => rules.strength(verdict, 150, 1003)) == [1504, 250, 250]
  expect Verdict.all.map(verdict => rules.strength(verdict, 10, 1003)) == [100, 100, 100]
}
