Capture 1: DM 0.4, S/N 55.0, candidates 1, local, by its low dispersion, dismissed
  band 0   8000..8250   0:overwritten  1:overwritten  2:overwritten
  band 1   8000..8250   0:overwritten  1:overwritten  2:overwritten
Capture 2: DM 90.0, S/N 9.0, candidates 1, from the sky
  band 0   9000..9250   0:saved  1:saved  2:saved
  band 0   9250..9750   0:overwritten  1:overwritten  2:saved
  band 1   9500..10500  0:overwritten  1:overwritten  2:saved
  band 1  10500..11000  0:saved  1:saved  2:saved
Capture 3: DM 120.0, S/N 31.0, candidates 2, from the sky
  band 0  10000..10750  0:saved  1:saved  2:saved
  band 1  10500..12500  0:saved  1:saved  2:saved
42 slices were copied.
