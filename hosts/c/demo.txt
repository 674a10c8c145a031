Capture 1: DM 0.4, S/N 55.0, candidates 1, local, by its low dispersion, dismissed
  antenna 0  band 0   8000..8250   lost: overwritten
  antenna 0  band 1   8000..8250   lost: overwritten
  antenna 1  band 0   8000..8250   lost: overwritten
  antenna 1  band 1   8000..8250   lost: overwritten
  antenna 2  band 0   8000..8250   lost: overwritten
  antenna 2  band 1   8000..8250   lost: overwritten
Capture 2: DM 90.0, S/N 9.0, candidates 1, from the sky
  antenna 0  band 0   9000..9250   saved
  antenna 0  band 0   9250..9750   lost: overwritten
  antenna 0  band 1   9500..10500  lost: overwritten
  antenna 0  band 1  10500..11000  saved
  antenna 1  band 0   9000..9250   saved
  antenna 1  band 0   9250..9750   lost: overwritten
  antenna 1  band 1   9500..10500  lost: overwritten
  antenna 1  band 1  10500..11000  saved
  antenna 2  band 0   9000..9750   saved
  antenna 2  band 1   9500..11000  saved
Capture 3: DM 120.0, S/N 31.0, candidates 2, from the sky
  antenna 0  band 0  10000..10750  saved
  antenna 0  band 1  10500..12500  saved
  antenna 1  band 0  10000..10750  saved
  antenna 1  band 1  10500..12500  saved
  antenna 2  band 0  10000..10750  saved
  antenna 2  band 1  10500..12500  saved
42 slices were copied.
