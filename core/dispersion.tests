const upper = Band { low_hertz: 600_000_000, high_hertz: 800_000_000 }
const lower = Band { low_hertz: 400_000_000, high_hertz: 600_000_000 }

// Each sample is a millisecond.
const two_bands = Receiver { bands: [lower, upper], sample_picoseconds: 1_000_000_000 }

fn starts_in(cells: [Cell], band: Int) -> List<Int> {
  cells.filter(cell => cell.band == band).map(cell => cell.first_sample)
}

test "a burst reaches lower bands later, and takes longer to cross them" {
  // At a DM of 100, 600 MHz lags 800 MHz by 504.2 ms, and 400 MHz lags it by 1944.8 ms.
  pulse = Pulse { sample: 10_000, width: 2, milli_dm: 100_000 }
  expect two_bands.span(pulse, two_bands.top(), upper, 0) == Span { first: 10_000, end: 10_507 }
  expect two_bands.span(pulse, two_bands.top(), lower, 0) == Span { first: 10_503, end: 11_948 }

  cells = two_bands.sweep(pulse, 0, 500)
  expect starts_in(cells, 1) == [10_000, 10_500]
  expect starts_in(cells, 0) == [10_500, 11_000, 11_500]
}

test "padding widens both ends, but not past the start of recording" {
  pulse = Pulse { sample: 150, width: 1, milli_dm: 0 }
  expect starts_in(two_bands.sweep(pulse, 0, 100), 0) == [100]
  expect starts_in(two_bands.sweep(pulse, 51, 100), 0) == [0, 100, 200]
  expect starts_in(two_bands.sweep(pulse, 200, 100), 0) == [0, 100, 200, 300]
}

// The textbook formula, in samples.
fn lag(milli_dm: Int, hertz: Int, top: Int, sample_picoseconds: Int) -> F64 {
  (megahertz, top_megahertz) = (F64(hertz) / 1e6, F64(top) / 1e6)
  seconds = 4148.808 * F64(milli_dm) / 1000.0 * (megahertz.powi(-2) - top_megahertz.powi(-2))
  seconds * 1e12 / F64(sample_picoseconds)
}

test "a span covers the textbook's, and is at most two samples wider at each end" (
  a: Hertz,
  b: Hertz,
  c: Hertz,
  milli_dm: MilliDm,
  sample_picoseconds: Picoseconds,
) {
  [low, high, top] = [a, b, c].sorted() else panic("sorting keeps the size")
  band = Band { low_hertz: low, high_hertz: high }
  receiver = Receiver { bands: [band], sample_picoseconds }
  span = receiver.span(Pulse { sample: 0, width: 1, milli_dm }, top, band, 0)

  enters = lag(milli_dm, high, top, sample_picoseconds)
  leaves = lag(milli_dm, low, top, sample_picoseconds) + 1.0
  float_error = 1e-14 * lag(milli_dm, low, Int.max_value(), sample_picoseconds)
  expect -float_error <= enters - F64(span.first) <= 2.0 + float_error
  expect -float_error <= F64(span.end) - leaves <= 2.0 + float_error
}
