// Works out when a burst crosses each band. Plasma along the way delays it by an amount that's
// proportional to its dispersion measure, and to one over the square of the frequency.

import ./units { Cell, Length, MilliDm, PositiveLength, Sample, covers }

pub type Hertz = Int where 1_000_000 <= it <= 1_000_000_000_000
pub type Picoseconds = Int where 1_000 <= it <= 1_000_000_000_000

pub data Band { low_hertz: Hertz, high_hertz: Hertz } where low_hertz <= high_hertz

pub data Receiver {
  // A band's number is its position here. They may be in any order, with gaps or overlaps.
  bands: List<Band>,
  // The time from one sample of a band to the next.
  sample_picoseconds: Picoseconds,
} where not bands.is_empty(), "a receiver needs a band"

// A burst as it would be seen at the receiver's highest frequency.
pub data Pulse { sample: Sample, width: PositiveLength, milli_dm: MilliDm }

// The samples from `first` up to `end`, which isn't included.
pub data Span { first: Int, end: Int } where 0 <= first < end <= 1 << 61

// The usual 4148.808 s MHz² for each pc/cm³, in ps Hz² for each thousandth of one.
const dispersion_constant: i128 = 4_148_808_000_000_000_000_000_000

type Delay = Int where 0 <= it <= 1 << 59

// Returns the whole samples by which a frequency lags an infinite one, rounded down.
fn Receiver.delay(self, milli_dm: MilliDm, frequency: Hertz) -> Delay {
  Int(dispersion_constant * milli_dm / (i128(frequency) * frequency * @sample_picoseconds))
}

fn Receiver.top(self) -> Hertz {
  claim every band in @bands { band.high_hertz <= result }
  claim any band in @bands { band.high_hertz == result }

  var top: Hertz = @bands[0].high_hertz
  for band in @bands { top = max(top, band.high_hertz) }
  top
}

// Returns the samples in which a band holds some of a pulse that passed the frequency `top` at
// `pulse.sample`, with `padding` more on each side.
fn Receiver.span(self, pulse: Pulse, top: Hertz, band: Band, padding: Length) -> Span {
  require band.high_hertz <= top

  proof delay_falls(self, pulse.milli_dm, band.low_hertz, band.high_hertz)
  proof delay_falls(self, pulse.milli_dm, band.high_hertz, top)

  // The difference of two rounded delays can be off by a sample, so each end allows for one.
  at_top = @delay(pulse.milli_dm, top)
  enters = max(@delay(pulse.milli_dm, band.high_hertz) - at_top - 1, 0)
  leaves = @delay(pulse.milli_dm, band.low_hertz) - at_top + 1
  Span {
    first: max(pulse.sample + enters - padding, 0),
    end: pulse.sample + pulse.width + leaves + padding,
  }
}

// Returns the cells that hold some of a pulse or its padding.
pub fn Receiver.sweep(self, pulse: Pulse, padding: Length, slice: PositiveLength) -> List<Cell> {
  claim every cell in result { cell.first_sample % slice == 0 and cell.band < @bands.size }
  claim not result.is_empty()
  claim @is_covered(pulse, padding, result, slice)
  claim every cell in result { @touches(pulse, padding, cell, slice) }

  top = @top()
  var cells = List<Cell>()
  for number, band in @bands {
    span = @span(pulse, top, band, padding)
    prove every hertz in band.low_hertz..=band.high_hertz {
      span.first <= max(@earliest(pulse, hertz) - padding, 0)
        and @latest(pulse, hertz) + padding <= span.end
    } by {
      delay_falls(self, pulse.milli_dm, band.low_hertz, hertz)
      delay_falls(self, pulse.milli_dm, hertz, band.high_hertz)
    }

    add_cells(edit cells, number, span, slice)
  }

  cells
}

fn add_cells(edit cells: List<Cell>, band: Size, span: Span, slice: PositiveLength) {
  claim (old cells).is_prefix_of(cells)
  claim every cell in cells[(old cells).size..] {
    cell.first_sample % slice == 0
      and cell.band == band
      and span.first - slice < cell.first_sample < span.end
  }

  claim covers(cells, band, span.first, span.end, slice)

  var first_sample = span.first - span.first % slice
  while first_sample < span.end {
    cells.push(Cell { first_sample, band })
    first_sample += slice
  }
}

// Whether the cells leave out no part of a pulse or its padding, at any frequency of any band.
pub spec fn Receiver.is_covered(
  self,
  pulse: Pulse,
  padding: Int,
  cells: [Cell],
  slice: Int,
) -> Bool {
  every number, band in @bands {
    every hertz in band.low_hertz..=band.high_hertz {
      covers(
        cells,
        number,
        @earliest(pulse, hertz) - padding,
        @latest(pulse, hertz) + padding,
        slice,
      )
    }
  }
}

// Whether a cell could hold some of a pulse or its padding.
pub spec fn Receiver.touches(self, pulse: Pulse, padding: Int, cell: Cell, slice: Int) -> Bool {
  @bands.get(cell.band) is some(band)
    and cell.first_sample + slice > @earliest(pulse, band.high_hertz) - padding
    and cell.first_sample < @latest(pulse, band.low_hertz) + padding
}

// The earliest that a pulse could begin at a frequency, and the latest that it could end. Delays
// are rounded, so each allows for a sample.
spec fn Receiver.earliest(self, pulse: Pulse, hertz: Hertz) -> Int {
  max(@crossing(pulse, hertz) - 1, pulse.sample)
}

spec fn Receiver.latest(self, pulse: Pulse, hertz: Hertz) -> Int {
  @crossing(pulse, hertz) + pulse.width + 1
}

// The sample at which a pulse reaches a frequency.
spec fn Receiver.crossing(self, pulse: Pulse, hertz: Hertz) -> Int {
  pulse.sample + @delay(pulse.milli_dm, hertz) - @delay(pulse.milli_dm, @top())
}

proof fn delay_falls(receiver: Receiver, milli_dm: MilliDm, low: Hertz, high: Hertz) {
  require low <= high
  claim receiver.delay(milli_dm, high) <= receiver.delay(milli_dm, low)
}
