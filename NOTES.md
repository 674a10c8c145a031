# Notes

## Rules that must always hold
1. No slice is saved twice.
2. No slice is requested before it's recorded, or too late for the copy to end before it's overwritten. One that's been overwritten stays so, however the memory is lengthened.
3. A weaker candidate never takes a disk that a stronger one needs. If the daemon interrupts when it's told to, a weaker copy never holds up a stronger slice that the disk would otherwise be given. That goes by strength, and a dismissed or capped capture needs no disk.
4. A disk never stands idle while it could save a slice without holding up a stronger candidate. A copy that's within its deadline is only interrupted if an order for a more urgent slice follows at once.
5. A report lists each slice of its capture exactly once, and calls it saved only if it was copied whole before it was overwritten.
6. In every band, a capture covers the whole time that the burst takes to cross that band.
7. A bad candidate, time, disk, order, source or length is refused, and changes nothing, not even the clock. A time that's too far ahead is bad in every call that takes one.
8. Given a capture's brightest candidate, its verdict depends only on the candidates within both gaps of that one: never on any other, on their order, or on when reports were taken.
9. Adding, changing or removing a source leaves every open capture that isn't that source's as it was.
10. No capture takes a place beyond its source's cap, and no slice is ever ordered for a capped capture's sake.
11. Lengthening the memory changes no capture's candidates, verdict, strength or place, no order that's under way, and no other setting.

## Other rules

### Captures
- Of two captures that are equally near, a candidate joins the first. Captures never merge or split, so the candidates' order can decide which there are. An outlier that comes before its event's peak may lead its own capture, and escape the discount.
- An event right at `min_milli_dm` gets two reports, and interference that's also detected above that limit is only discounted there by the rule about beams.
- A capture is judged again with each candidate that's within its gaps, even a weaker one, another source's, or one that joins another capture. A new brightest moves the gaps. So a real burst can be dismissed or revived partway.
- A capture is dismissed if its brightest candidate's strength is below `min_strength`, and its fainter candidates share that and its verdict. It still gets a full report, where a slice is saved if it was copied earlier, or for another capture.
- A strength is `milli_snr` times the source's percent, over 100, rounded down. With no source the percent is 100, and a local verdict uses the lower of that and `local_percent`.
- A capture needs every antenna. Spans are rounded outward, by up to two samples and then to whole slices.

### Disks
- Priority is strict, so a weaker candidate waits even when the stronger one has time to spare. A daemon that can't stop a copy delays the stronger one by that copy.
- Among equally urgent slices, the lowest band number goes first, and then the lowest antenna. Any wanted slice is more urgent than a copy that nothing wants any more.
- Each antenna has one disk, which copies one slice at a time. A disk that can do several at once can be declared as several, each with some of its antennas.
- An order's deadline is its first sample plus the memory's length at that time. A copy that ended by then is saved if it's finished as `copied` with its true time, however late the news, and even if `should_interrupt` has said yes.
- After `try_again`, a slice keeps its place, and is ordered for as long as there's time. After `failed`, or a copy that ended late, it's lost to every capture.
- An order that's never finished holds up its disk, and the reports that need that band and time, for good. The other disks and reports carry on. An order whose `finish_copy` was refused is still under way.

### Sources
- A candidate's source is decided once, when it's accepted. One that's brighter than a source's `milli_snr_ceiling` doesn't match it. A ceiling or a cap of 0 means none.
- A source's id counts from 1, and is never used again. After `remove_source`, its open captures keep their source, last percent and places.
- An unknown or removed id gets `unknown_source`, whatever the terms. A reversed range, no beams, a percent above 1,000 or any negative number but a beam gets `bad_source`. A source's range may go beyond `max_milli_dm`.
- A source's capture takes a place or is capped in the first call that leaves it at `min_strength` or above, even if it has nothing left to save. If one call brings several up, the highest id goes first. A new cap only decides those that are still undecided.
- Places are counted from when the source was added, even with no cap, and are never given back. So a capture keeps its place while it's dismissed.
- A source at 0 percent is only dismissed if `min_strength` is above 0. Otherwise its captures take places, and are saved last.
- A new percent still changes a report that's final but hasn't been taken.

### Time, memory and settings
- The clock starts at sample 0 and never goes back, and an `ended_at` moves it on as a `now` does. `max_time_step` is no limit if it's 0, or while the clock is 0.
- A report can't be final until `max_age` and `max_sample_gap` after its brightest candidate.
- `lengthen_memory` checks `now` first. Then a length below the present one, or above 2^48, gets `bad_length`. The present length only moves the clock.
- A slice whose deadline is the very `now` of a lengthening stays. One that was too late to copy, but not yet overwritten, can be ordered again, and can interrupt a copy. A report that was final stays final, and says the same.
- A `max_age`, a `max_beams` or a `max_milli_dm` of 0 is a bad setting, and so is a `max_milli_dm` below `min_milli_dm`.
