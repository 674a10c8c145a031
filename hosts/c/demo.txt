Capture 1: DM 0.4, S/N 55.0, candidates 1, local, by its low dispersion, dismissed
  band 0   8000..8250   0:overwritten  1:overwritten  2:overwritten
  band 1   8000..8250   0:overwritten  1:overwritten  2:overwritten
Capture 2: DM 90.0, S/N 9.0, candidates 1, from the sky
  band 0   9000..9250   0:saved  1:saved  2:saved
  band 0   9250..9750   0:overwritten  1:overwritten  2:saved
  band 1   9500..10500  0:overwritten  1:overwritten  2:saved
  band 1  10500..11000  0:saved  1:saved  2:saved
Capture 3: DM 120.0, S/N 31.0, candidates 2, from the sky
  band 0  10000..10750  0:saved  1:saved  2:saved
  band 1  10500..12500  0:saved  1:saved  2:saved
Capture 4: DM 26.8, S/N 80.0, candidates 1, from the sky, source 1, strength 8.0
  band 0  10750..11000  0:overwritten  1:overwritten  2:saved
  band 0  11000..11250  0:saved  1:overwritten  2:saved
  band 1  11000..11500  0:saved  1:saved  2:saved
Capture 5: DM 26.8, S/N 85.0, candidates 1, from the sky, source 1, strength 8.5, capped
  band 0  11500..12000  0:overwritten  1:overwritten  2:overwritten
  band 1  11500..12250  0:saved  1:saved  2:saved
45 slices were copied.
