# Notes

## Rules that must always hold
1. No slice is saved twice.
2. No slice is requested before it's recorded, or too late for the copy to end before it's overwritten. One that's been overwritten stays so, however the memory is lengthened.
3. A weaker candidate never takes a disk that a stronger one needs. If the daemon interrupts when it's told to, a weaker copy never holds up a stronger slice that the disk would otherwise be given. That goes by strength, and a dismissed or capped capture needs no disk.
4. A disk never stands idle while it could save a slice without holding up a stronger candidate. A copy that's within its deadline is only interrupted if an order for a more urgent slice follows at once.
5. A report lists each slice of its capture exactly once, and calls it saved only if it was copied whole before it was overwritten.
6. In every band, a capture covers the whole time that the burst takes to cross that band.
7. A bad candidate, time, disk, order, source or length is refused, and changes nothing, not even the clock. A time that's too far ahead is bad in every call that takes one.
8. Given a capture's brightest candidate, its verdict depends only on the candidates within both gaps of that one: never on any other, on their order, or on when reports were taken.
9. Adding, changing or removing a source leaves every open capture that isn't that source's as it was.
10. No capture takes a place beyond its source's cap, and no slice is ever ordered for a capped capture's sake.
11. Lengthening the memory changes no capture's candidates, verdict, strength or place, no order that's under way, and no other setting.

## Other rules
- A candidate joins the capture of its own source, or of none if it has none, whose brightest candidate is within both gaps of it, and on the same side of `min_milli_dm`. If there are several, it joins the nearest in time, and then the first. Captures never merge.
- So an event right at `min_milli_dm` gets two reports, and interference that's also detected above that limit is only discounted there by the rule about beams.
- Weaker candidates in too many beams may discount a real burst, and get it dismissed, if they're within its gaps and at least half as bright.
- A capture needs every antenna, for the slices of all its candidates. Spans are rounded outward, by up to two samples and then to whole slices.
- A slice's strength is the signal-to-noise ratio of the brightest candidate that needs it, after that capture's discount and its source's percent. A faint candidate doesn't take on the brightness of one that it joins, but it does share its verdict, and whether it's dismissed.
- Priority is strict, and goes by that strength. A weaker candidate waits even when the stronger one has time to spare. A daemon that can't stop a copy delays the stronger one by that copy.
- Each antenna has one disk, which copies one slice at a time. A disk that can do several at once can be declared as several, each with some of its antennas.
- Among slices of equal strength, the oldest goes first, then the lowest band number, then the lowest antenna. An older slice of equal strength also counts as more urgent, so it can interrupt a copy.
- A capture is judged again with each candidate that's within its gaps, even one that joins another, so it can be dismissed or revived partway. Its brightest candidate decides that. A dismissed capture still gets a report, where a slice is saved if it was copied earlier, or for another capture.
- After `try_again`, a slice keeps its place, and is ordered for as long as there's time. After `failed`, it's lost to every capture.
- A report is final when no candidate could still join (`max_age` and `max_sample_gap` after its brightest), all its slices are overwritten, and none is being copied. So an order that's never finished holds up its disk, and the reports that need that band and time, for good. The other disks and reports carry on.
- An unknown or removed id gets `unknown_source`, whatever the terms. A reversed range, no beams, a percent above 1,000 or any negative number but a beam gets `bad_source`. A source's range may go beyond `max_milli_dm`.
- A source at 0 percent is only dismissed if `min_strength` is above 0. Otherwise its captures take places, and are saved last.
- A capture that has a place keeps it while it's dismissed, and needs no new one if it's revived.
- A capture with nothing left to save still takes a place, as when its source's percent is raised after its slices are overwritten.
- A new percent still changes a report that's final but hasn't been taken.
- A slice whose deadline is the very `now` of a lengthening is still in memory, so it stays. One that was too late to copy, but not yet overwritten, can be ordered again, and can interrupt a copy.
- A report that was final before a lengthening is still final, and says the same.
- The clock never goes back, and an `ended_at` moves it on as a `now` does.
- Recording begins at sample 0, and nothing survives a restart of the daemon.
