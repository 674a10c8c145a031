// Decides which slices of a radio array's recording memory to save when a burst is detected.

import ./core/dispersion

pub type Receiver = dispersion.Receiver
