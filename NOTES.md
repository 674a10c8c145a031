# Notes

## Open questions
- **May a weaker candidate go first when a stronger one has time to spare?** We say no. That would save more of the weaker one, but a slow copy, a retry or a third burst would then cost the stronger one slices.
- **What if a stronger candidate turns up while a weaker slice is being copied?** The library can't stop a copy, so it tells the daemon to. A daemon that can't stop one delays the stronger candidate by that one copy.
- **What counts as local interference?** The spec doesn't say. We take an event with too little dispersion, or one that's about equally bright in too many beams. The observatory sets both limits.

## Rules that must always hold
1. No slice is saved twice.
2. No slice is requested before it's recorded, or too late for the copy to end before it's overwritten.
3. A weaker candidate never takes a disk that a stronger one needs.
4. A report lists each slice of its capture exactly once, and calls it saved only if it was copied whole before it was overwritten.
5. In every band, a capture covers the whole time that the burst takes to cross that band.
6. A disk never stands idle while it could save a slice without holding up a stronger candidate.
7. A bad message from the daemon is refused, and changes nothing.
