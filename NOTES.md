# Notes

## Open questions
- **Should a `max_milli_dm` of 0 be a bad setting too?** A daemon that forgets it has every dispersed candidate refused with `bad_dm`, much as one that forgot `max_age` would. We accept it, since the owner named only `max_age` and `max_beams`, and a candidate with no dispersion still gets in. We also accept a `min_milli_dm` above `max_milli_dm`, which discounts every candidate.

## Rules that must always hold
1. No slice is saved twice.
2. No slice is requested before it's recorded, or too late for the copy to end before it's overwritten.
3. A weaker candidate never takes a disk that a stronger one needs.
4. A report lists each slice of its capture exactly once, and calls it saved only if it was copied whole before it was overwritten.
5. In every band, a capture covers the whole time that the burst takes to cross that band.
6. A disk never stands idle while it could save a slice without holding up a stronger candidate.
7. A bad candidate, time, disk or order is refused, and changes nothing.
8. Given a capture's brightest candidate, its verdict depends only on the candidates within both gaps of that one: never on their order, or on when reports were taken.
9. A candidate outside the gaps of a capture's brightest never counts against that capture.
10. A time that's too far ahead is refused by every call that takes a time, and changes nothing.

## Other rules
- A candidate joins the capture whose brightest candidate is within both gaps of it, and on the same side of `min_milli_dm`. If there are several, it joins the nearest in time, and then the first. Captures never merge.
- So an event right at `min_milli_dm` gets two reports, and interference that's also detected above that limit is only discounted there by the rule about beams.
- Weaker candidates in too many beams may discount a real burst, and get it dismissed, if they're within its gaps and at least half as bright.
- A capture needs every antenna, for the slices of all its candidates. Spans are rounded outward, by up to two samples and then to whole slices.
- A slice's strength is the signal-to-noise ratio of the brightest candidate that needs it, after that capture's discount. A faint candidate doesn't take on the brightness of one that it joins, but it does share its verdict, and whether it's dismissed.
- Priority is strict, and goes by strength after the discount. A weaker candidate waits even when the stronger one has time to spare. A daemon that can't stop a copy delays the stronger one by that copy.
- Each antenna has one disk, which copies one slice at a time. A disk that can do several at once can be declared as several, each with some of its antennas.
- Among slices of equal strength, the oldest goes first, then the lowest band number, then the lowest antenna. An older slice of equal strength also interrupts a copy.
- A capture is judged again with each candidate that's within its gaps, even one that joins another, so it can be dismissed or revived partway. Its brightest candidate decides that. A dismissed capture still gets a report, where a slice is saved if it was copied earlier, or for another capture.
- After `try_again`, a slice keeps its place, and is ordered for as long as there's time. After `failed`, it's lost to every capture.
- A report is final when no candidate could still join (`max_age` and `max_sample_gap` after its brightest), all its slices are overwritten, and none is being copied. So an order that's never finished holds up its disk, and the reports that need that band and time, for good. The other disks and reports carry on.
- The clock never goes back, and an `ended_at` moves it on as a `now` does.
- Recording begins at sample 0, and nothing survives a restart of the daemon.
