# Radio Burst Capture Director

A library for the C daemon of a radio telescope array. Each antenna remembers only its last few seconds of signal, and saving it is slow, so when a possible burst is detected, something has to choose what to save before it's overwritten.

The daemon keeps the buffers, the disks and the clock, and reports candidates and finished copies. The library groups the candidates of one event into a *capture*, discounts likely interference, works out when the burst crosses each band, and tells each disk which *slice* to copy next. A slice is a fixed run of samples, of one antenna in one band. Captures that overlap share their copies, and each ends with a report of what was saved or lost.

A capture's verdict goes by all the candidates that are within both gaps of its brightest, whichever capture they joined, and in whatever order they came. But captures never merge or split, so the order can still decide which captures there are, and so which candidates are their brightest. An event whose outliers come before its peak may get two captures, and the one that an outlier leads may escape the discount.

## Build it, and run the demo

    stet release burst.stet --lib c -o out
    cc -O2 -iquote out hosts/c/demo.c hosts/c/daemon.c out/burst_rt.c out/libburst.a -pthread -o out/demo
    out/demo

In the demo, radar, a faint burst, a bright one and a pulsar compete for two slow disks. The radar is dismissed, the bright burst is saved whole, and the faint one gets the time that's left. This is its report, with a fate for each of three antennas:

    Capture 2: DM 90.0, S/N 9.0, candidates 1, from the sky
      band 0   9000..9250   0:saved  1:saved  2:saved
      band 0   9250..9750   0:overwritten  1:overwritten  2:saved
      band 1   9500..10500  0:overwritten  1:overwritten  2:saved
      band 1  10500..11000  0:saved  1:saved  2:saved

The pulsar is brighter than either burst, but it's a known source at 10 percent with a cap of 1. So its first pulse waits for the faint burst, and its second is capped:

    Capture 4: DM 26.8, S/N 80.0, candidates 1, from the sky, source 1, strength 8.0
    Capture 5: DM 26.8, S/N 85.0, candidates 1, from the sky, source 1, strength 8.5, capped

## Call it

Start from [demo.c](hosts/c/demo.c), which fills in the settings, and [daemon.c](hosts/c/daemon.c), which has the loop. The generated out/burst.h describes every field. All times are sample numbers, and `now` is how many samples each band has recorded.

| `burst_Director_…` | Call it |
|-|-|
| `new` | Once, with the bands, the timing, each disk's antennas, and the rules for grouping and interference |
| `add_candidate` | For each detection. It returns the capture's id |
| `add_source`, `change_source`, `remove_source` | At any time, to hold back or favor a [known source](#known-sources) |
| `lengthen_memory` | Just after every antenna has been given [more memory](#lengthening-the-memory) |
| `next_order` | For a free disk: when it ends a copy, after a candidate, `change_source` or `lengthen_memory`, and as each slice is recorded. Begin the copy at once |
| `should_interrupt` | For a busy disk: after a candidate, `change_source` or `lengthen_memory`, as each slice is recorded, and just after its order's `deadline`. If it's true, stop the copy and finish it with `try_again` |
| `finish_copy` | Once for every order, with `copied`, `try_again` or `failed`. Discard a copy whose fate isn't `saved` |
| `take_final_report` | Regularly, until it returns none. This frees the director's memory |
| `report`, `open_captures` | To see how things stand, as before a shutdown |

- A bad candidate, time, disk, order, source or length gets a `burst_Refusal`. Bad settings, an outcome that's none of the three, or a lack of memory abort the process, unless the call is inside `burst_TRY`. A `max_age`, a `max_beams` or a `max_milli_dm` of 0 is a bad setting, and so is a `max_milli_dm` below `min_milli_dm`.
- The library can't stop a copy, so that's the daemon's job. `should_interrupt` says yes whenever `now` is later than the order's `deadline`, even if no slice is waiting. Asking finishes nothing, so if the copy had ended in time, finish it as `copied` with the time that it ended, and it's saved.
- Set `max_time_step`, or one wild time makes every unsaved slice count as overwritten, and true times are refused from then on. A `now` or an `ended_at` that's more than this after the director's clock gets `bad_time`. That clock is the latest time that it accepted, so call it at least that often. If the setting is 0, there's no limit.
- A daemon that really paused for longer catches up by calling `take_final_report`, with times that are at most `max_time_step` apart. Those calls may return reports. If a `finish_copy` was refused, its order is still under way, so finish it again with the true time.
- A wrong time that's within the limit is still believed. So is a wrong first time, since any is accepted while the clock is 0.
- Use a director from one thread at a time. If you lock it, read the clock inside the lock.
- Free results with `burst_drop_Report`, `burst_drop_IntList` and `burst_drop_Director`.

With 256 antennas, 1,024 bands and 32 disks, in a storm of 300 candidates a second from ten events, an order took under 1 µs, a candidate 0.4 ms, and a final report about 15 ms. Reports keep, so take them when the disks can spare that time. Nothing limits the number of open captures, and each takes about 250 KB there and slows the calls a little. With 100 separate bursts a second and a `max_age` of a minute, the director took 1.5 GB and about a whole core. After half a minute of that, the orders for a fainter burst took 5 µs each.

The director also keeps the candidates of the last `max_age` and `max_sample_gap`, at 40 bytes each, and looks through them whenever a capture gets a new brightest. In that storm, with a `max_age` of 20 seconds, a look takes under 20 µs, and with only two bands to save, the director held 2 MB after ten minutes and after four hours alike. At 10,000 candidates a second, a look takes 0.3 ms, so it couldn't keep up if most of them were a new brightest.

## Known sources

A bright pulsar can take every disk, and a faint repeater can be dismissed. So name them with `add_source`, which returns an id, counted from 1 and never reused. `change_source` replaces all the terms.

| Term | Meaning |
|-|-|
| `lowest_milli_dm`, `highest_milli_dm`, `beams` | A candidate matches if its DM is in this range, ends included, and its beam is listed |
| `milli_snr_ceiling` | A brighter candidate doesn't match, so a giant pulse counts as new. 0 means no ceiling |
| `percent` | From 0 to 1,000. A strength is `milli_snr` times this, over 100, rounded down. A local verdict uses the lower of this and `local_percent` |
| `cap` | How many of its captures may take a place. 0 means no cap |

- **A sidelobe in an unlisted beam counts as new.** It goes to a capture with no source, at its full strength, and the cap doesn't apply. So list every beam that can see the source.
- If several sources match, the highest percent wins, and then the lowest id. That's decided once, when the candidate is accepted. It only joins a capture of the same source, or of none if it has none, but its beam can count against any capture.
- The first time that a call leaves a source's capture at `min_strength` or above, it takes a place. If the cap is used up, it's *capped*, and stays dismissed for good. If one call brings several up, the highest id goes first. Places are counted from when the source was added, even with no cap, and are never given back.
- A new percent applies at once to the source's open captures. A new cap only decides those that are still undecided. After `remove_source`, they keep their source, last percent and places.
- A report gives its `source`, or 0, and `is_capped`. A capped capture still shows its strength, and has a full report.

The storm above took 2.0 s with 3,000 sources of ten beams each that no candidate matched, and 1.9 s with none. Each candidate looks through all the sources. An event that's split among sources gets a capture for each, at the usual cost. A new percent takes about 60 µs for each of that source's open captures, so 0.4 s for 6,000. A removed source's memory is freed at once.

## Lengthening the memory

If the recording gets more memory during the night, call `lengthen_memory` with the new `buffer_samples` and `now`. From then on, a slice stays until its first sample plus that length, for open captures and later ones. New orders, priority, interrupts, fates and final reports all go by that. You can call it any number of times.

- **Grow the buffers first, and then read the clock and call it.** Every antenna has to have the new length in every band, and keep what it already held. If you call too early, the director can order samples that are gone, and call them saved. Calling late is safe, but loses the slices whose old deadlines pass meanwhile.
- **Then ask about each disk,** as you would after a candidate. A slice that was too late to copy may now have time.
- **What's been overwritten by `now` stays lost,** even for a candidate that comes later. The new room starts empty, and fills as the antennas record.
- An order that's under way keeps its `deadline`, and is interrupted and finished by that. If it overruns, finish it with `try_again`, and the retry gets the new deadline. Finished as `copied`, it's `lost_copied_late` for good.
- `now` is checked first. Then a length below the present one, or above 2^48, gets `bad_length`, and the clock stays where it was. The present length only moves the clock.
- **Only a restart can shorten the memory,** so restart the director before you give memory back, or if you passed too great a length.
- No other setting changes. So if you want later candidates once the memory is longer, allow for them in `max_age` from the start.

A final report waits until its slices are overwritten, so captures may stay open for longer, at the cost given above. With 6,000 open captures and 32 disks, the call took 30 ms.

## What's proved

For any settings and any sequence of calls:

- **Orders.** No slice is saved twice, or ordered again once its copy has ended as `copied` or `failed`. A slice is only ordered when it's all recorded, and will stay in memory for `copy_samples` more. It's ordered from its antenna's disk, and only when that's free. Its deadline is its first sample plus the memory's length at that time.
- **Priority.** A slice is only ordered if a capture wants it, and none that's stronger, or as strong and older, could use that disk before the copy is due to end. A free disk leaves a wanted slice waiting only for such a stronger one.
- **Interrupts.** `should_interrupt` says yes exactly when the copy is past its order's deadline, or the disk could begin a slice now that's stronger than the one it's copying, or as strong and older. If nothing wants that one any more, any wanted slice will do.
- **Finishing.** `finish_copy` takes back any order that's under way, with any time from the order's own onward that isn't too far ahead, and no other order. It frees just that disk, and calls the slice `saved` exactly when it was copied by its order's deadline.
- **Lengthening.** After `lengthen_memory`, a sample stays for the new length exactly if it hadn't been overwritten by `now`. So nothing comes back, and nothing goes sooner than an order was told. Wherever this list speaks of memory, it goes by that. The call changes no capture, source or other setting, no finished copy's fate, and no order that's under way. No other call changes the memory's length.
- **Covering the burst.** After `add_candidate`, the capture needs the candidate's width and padding at every frequency of every band, with a sample to spare for rounding, and gains no slice outside that. This takes the delay for each frequency as given. The formula for that delay is only tested.
- **Grouping.** A candidate joins the nearest capture that's close enough and has the same source, or none if it has none. Otherwise it opens one. In any other capture, it can only change the verdict.
- **Verdicts.** A candidate is discounted for low dispersion exactly when its own DM is below the limit. Any other capture is discounted exactly when more than `max_beams` beams count against it. Those are the beams of all the candidates ever accepted that are within both gaps of its brightest, on the same side of `min_milli_dm`, and at least half as bright. So given the brightest, their order doesn't matter, nor when reports were taken, and a candidate outside the gaps never counts.
- **Strength.** A slice's strength is that of the brightest candidate that needs it, after its source's percent and the discount. A candidate can only cost a capture a slice that it already wants, or any strength, by counting against it, and showing it to be in too many beams. One whose own DM is low never can.
- **Sources.** A candidate goes to the matching source with the highest percent and then the lowest id, or to none if none matches. No id is used twice. A source's open captures always have its latest percent. Adding or removing a source changes no capture, and changing one changes only the percent and the places of its own. A capture with no source counts at 100 percent, and is never capped.
- **Caps.** A source's capture takes a place or is capped in the first call that leaves it at `min_strength`, and that never changes. It's only capped if the cap is used up, and never in a call that gives a lower id a place. No place is given beyond the cap, and none is given back. Every slice that's ordered is needed by a capture that has a place or has no source.
- **Reports.** A report lists each sample that its capture needs exactly once, and no others, with its true fate at every antenna. That's what `finish_copy` returned if its copy ended as `copied` or `failed`, however long ago. Otherwise it's `pending` while it's in memory or being copied, and then `lost_overwritten`.
- **Final reports.** `take_final_report` returns one exactly when there's a capture that no candidate could still join, whose slices are all overwritten and not being copied. Nothing in it is `pending`. The disks then forget every fate that they're done with, unless a future candidate could need it, or it's from a time that an open capture spans.
- **Refusals.** A call is refused exactly when its candidate, time, disk, order, capture, source or length is out of range or unknown, and a refused call changes nothing. Every call that takes a time refuses one that's more than `max_time_step` after the clock, unless either of those is 0.
- **Limits.** Whatever the settings, a candidate from the latest sample is never too old, and one beam is never too many.
- No index is out of range, and no arithmetic overflows, short of a counter passing 2^56.

The proofs are about the Stet source, and calls that return. They don't cover time, the amount of memory, or the C on either side. The settings, an outcome's value and those counters are checked at run time.

The header from `stet release` lists each `claim every method`, such as "Nothing that was saved is ever struck off", as not proved. They are proved, once for each method, as `stet prove --list-claims -v` shows, and the header just doesn't credit that form. They would miss a new function that edits a director without being its method, so keep such calls as methods. The header from `stet build`, which proves nothing, credits no claim at all.

## What's only tested

- The formula for the delay, against the textbook's ([core/dispersion.tests](core/dispersion.tests), [tests/arrays.tests](tests/arrays.tests)).
- Which band or antenna goes first among equal slices, which reason a refusal gives (except that `lengthen_memory` checks its time first), that a retry's serial is new, and that neighboring ranges with the same fates are merged.
- That the rules add up, so that a strong burst saves as many slices among weaker candidates as it does alone ([tests/harm.tests](tests/harm.tests)). The exceptions are when they show it to be in too many beams, or have used up its source's cap.
- That a held-back pulsar in one beam costs a fainter burst nothing, if it's the weaker after its percent.
- That the director's picture of a growing memory matches buffers that fill a sample at a time, and that enough memory saves all of a crowded moment that's still there.
- That old candidates and removed sources don't fill memory as the night goes on.
- Calls from C. [tests.c](hosts/c/tests.c) runs the storm above, as it is, with sources, and with the memory doubled partway. Each time it checks over 4 million copies against the reports.

Random runs also compare every order, interrupt and report with a plain model ([tests/model.tests](tests/model.tests)), with wild times among the calls, sources that come, change and go, and a memory that grows. Its arrays have bands in any order, copies and paddings of up to three slices, up to four antennas on a disk, and spans that end at a slice's edge.

The library has to trust the daemon's clock, within `max_time_step`, and its word on each copy and on the memory's length. [NOTES.md](NOTES.md) has the choices that the spec left open.
