// The quantities that the modules share. Their limits are far beyond any real array's, and are only
// there to keep the arithmetic inside 64 bits.

// A sample's number, counted from the start of recording. It's also the library's only clock: at
// time t, the samples before t have been recorded.
pub type Sample = Int where 0 <= it <= 1 << 60

// A length of time, in samples.
pub type Length = Int where 0 <= it <= 1 << 48
pub type PositiveLength = Int where 1 <= it <= 1 << 48

// A dispersion measure, in thousandths of a parsec per cubic centimeter.
pub type MilliDm = Int where 0 <= it <= 100_000_000

// One band, for one slice's time. A slice is what a single antenna recorded of a cell.
pub data Cell { first_sample: Int, band: Size } where 0 <= first_sample <= 1 << 62

pub type Antenna = Int where 0 <= it <= 1 << 32

// A signal-to-noise ratio, in thousandths.
pub type MilliSnr = Int where 0 <= it <= 1 << 48

// Whether each of a band's samples from `first` up to `end` is in one of the cells.
pub spec fn covers(cells: [Cell], band: Int, first: Int, end: Int, slice: Int) -> Bool {
  every sample in max(first, 0)..end {
    any cell in cells {
      cell.band == band and cell.first_sample <= sample < cell.first_sample + slice
    }
  }
}
