# Radio Burst Capture Director

A library for the C daemon of a radio telescope array. Each antenna remembers only its last few seconds of signal, and saving it is slow, so when a possible burst is detected, something has to choose what to save before it's overwritten.

The daemon keeps the buffers, the disks and the clock, and reports candidates and finished copies. The library groups the candidates of one event into a *capture*, discounts likely interference, works out when the burst crosses each band, and tells each disk which *slice* to copy next. A slice is a fixed run of samples, of one antenna in one band. Captures that overlap share their copies, and each ends with a report of what was saved or lost.

A capture's verdict goes by all the candidates that are within both gaps of its brightest, whichever capture they joined, and in whatever order they came. But captures never merge or split, so the order can still decide which captures there are, and so which candidates are their brightest. An event whose outliers come before its peak may get two captures, and the one that an outlier leads may escape the discount.

## Build it, and run the demo

    stet release burst.stet --lib c -o out
    cc -O2 -iquote out hosts/c/demo.c hosts/c/daemon.c out/burst_rt.c out/libburst.a -pthread -o out/demo
    out/demo

In the demo, radar, a faint burst, a bright one and a pulsar compete for two slow disks. The radar is dismissed, the bright burst is saved whole, and the faint one gets the time that's left. This is its report, with a fate for each of three antennas:

    Capture 2: DM 90.0, S/N 9.0, candidates 1, from the sky
      band 0   9000..9250   0:saved  1:saved  2:saved
      band 0   9250..9750   0:overwritten  1:overwritten  2:saved
      band 1   9500..10500  0:overwritten  1:overwritten  2:saved
      band 1  10500..11000  0:saved  1:saved  2:saved

The pulsar is brighter than either burst, but it's a known source at 10 percent with a cap of 1. So its first pulse waits for the faint burst, and its second is capped:

    Capture 4: DM 26.8, S/N 80.0, candidates 1, from the sky, source 1, strength 8.0
    Capture 5: DM 26.8, S/N 85.0, candidates 1, from the sky, source 1, strength 8.5, capped

## Call it

Start from [demo.c](hosts/c/demo.c), which fills in the settings, and [daemon.c](hosts/c/daemon.c), which has the loop. The generated out/burst.h describes every field. All times are sample numbers, and `now` is how many samples each band has recorded.

| `burst_Director_…` | Call it |
|-|-|
| `new` | Once, with the bands, the timing, each disk's antennas, and the rules for grouping and interference |
| `add_candidate` | For each detection. It returns the capture's id |
| `add_source`, `change_source`, `remove_source` | At any time, to hold back or favor a [known source](#known-sources) |
| `lengthen_memory` | Just after every antenna has been given [more memory](#lengthening-the-memory) |
| `next_order` | For a free disk: when it ends a copy, after a candidate, `change_source` or `lengthen_memory`, and as each slice is recorded. Begin the copy at once |
| `should_interrupt` | For a busy disk: after a candidate, `change_source` or `lengthen_memory`, as each slice is recorded, and just after its order's `deadline`. If it's true, stop the copy and finish it with `try_again` |
| `finish_copy` | Once for every order, with `copied`, `try_again` or `failed`. Discard a copy whose fate isn't `saved` |
| `take_final_report` | Regularly, until it returns none. This frees the director's memory |
| `report`, `open_captures` | To see how things stand, as before a shutdown |

- A bad candidate, time, disk, order, source or length gets a `burst_Refusal`. Bad settings, an outcome that's none of the three, or a lack of memory abort the process, unless the call is inside `burst_TRY`. A `max_age`, a `max_beams` or a `max_milli_dm` of 0 is a bad setting, and so is a `max_milli_dm` below `min_milli_dm`.
- The library can't stop a copy, so that's the daemon's job. `should_interrupt` says yes whenever `now` is later than the order's `deadline`, even if no slice is waiting. Asking finishes nothing, so if the copy had ended in time, finish it as `copied` with the time that it ended, and it's saved.
- Set `max_time_step`, or one wild time makes every unsaved slice count as overwritten, and true times are refused from then on. A `now` or an `ended_at` that's more than this after the director's clock gets `bad_time`. That clock is the latest time that it accepted, so call it at least that often. If the setting is 0, there's no limit.
- A daemon that really paused for longer catches up by calling `take_final_report`, with times that are at most `max_time_step` apart. Those calls may return reports. If a `finish_copy` was refused, its order is still under way, so finish it again with the true time.
- A wrong time that's within the limit is still believed. So is a wrong first time, since any is accepted while the clock is 0.
- Use a director from one thread at a time. If you lock it, read the clock inside the lock.
- Free results with `burst_drop_Report`, `burst_drop_IntList` and `burst_drop_Director`.

### What it costs

No disk gets an order while a call runs. With 256 antennas, 1,024 bands and 32 disks, in a storm of 300 candidates a second from ten events, an order took under 1 µs, a candidate 0.1 ms, and a final report about 5 ms. Those hardly change if an event's candidates differ in brightness, or if captures tie. Hundreds of tied captures whose sweeps overlap made the disks' calls up to three times slower.

Reports keep, so take them when the disks can spare that time. One that's left for later costs about the same. The slowest are those that free a long sweep's fates, at about 60 ms for a sweep of 30 seconds. Nothing limits the number of open captures, and each takes about 250 KB there and slows the calls a little. 6,000 of them took 1.4 GB.

**Nothing limits a capture's length,** and `limits` only bounds one candidate. A capture grows for as long as each new candidate is its brightest, as when interference keeps getting brighter. On that array, each second of such a capture costs:

- About 80 ms in the call that returns its report, so 2.5 s after 30 seconds. **After 100 seconds, its report takes as long as an 8-second memory lasts,** and a burst that comes meanwhile can be lost. The same goes for `report`. A narrow `max_sample_gap` makes long captures less likely.
- About 5 MB, until its final report is taken.
- About 1 ms in the rare candidate that makes room for more, each time that the capture doubles in length.

Its other candidates cost the same however long it has lasted. One that changes its verdict takes up to 2 ms, once the capture fills the memory.

The director also keeps the candidates of the last `max_age` and `max_sample_gap`, at 40 bytes each, and looks through them whenever a capture gets a new brightest. In that storm, with a `max_age` of 20 seconds, a look takes under 20 µs, and with only two bands to save, the director held 4 MB after ten minutes and after an hour alike. At 10,000 candidates a second, a look takes 0.3 ms, so it couldn't keep up if most of them were a new brightest.

## Known sources

A bright pulsar can take every disk, and a faint repeater can be dismissed. So name them with `add_source`, which returns an id, counted from 1 and never reused. `change_source` replaces all the terms.

| Term | Meaning |
|-|-|
| `lowest_milli_dm`, `highest_milli_dm`, `beams` | A candidate matches if its DM is in this range, ends included, and its beam is listed |
| `milli_snr_ceiling` | A brighter candidate doesn't match, so a giant pulse counts as new. 0 means no ceiling |
| `percent` | From 0 to 1,000. A strength is `milli_snr` times this, over 100, rounded down. A local verdict uses the lower of this and `local_percent` |
| `cap` | How many of its captures may take a place. 0 means no cap |

- **A sidelobe in an unlisted beam counts as new.** It goes to a capture with no source, at its full strength, and the cap doesn't apply. So list every beam that can see the source.
- If several sources match, the highest percent wins, and then the lowest id. That's decided once, when the candidate is accepted. It only joins a capture of the same source, or of none if it has none, but its beam can count against any capture.
- The first time that a call leaves a source's capture at `min_strength` or above, it takes a place. If the cap is used up, it's *capped*, and stays dismissed for good. If one call brings several up, the highest id goes first. Places are counted from when the source was added, even with no cap, and are never given back.
- A new percent applies at once to the source's open captures. A new cap only decides those that are still undecided. After `remove_source`, they keep their source, last percent and places.
- A report gives its `source`, or 0, and `is_capped`. A capped capture still shows its strength, and has a full report.

Twenty seconds of the storm above took under 2 s, with no sources and with 3,000 of ten beams each that no candidate matched. Each candidate looks through all the sources. An event that's split among sources gets a capture for each, at the usual cost. A new percent took 30 ms for 6,000 of that source's open captures. A removed source's memory is freed at once.

## Lengthening the memory

If the recording gets more memory during the night, call `lengthen_memory` with the new `buffer_samples` and `now`. From then on, a slice stays until its first sample plus that length, for open captures and later ones. New orders, priority, interrupts, fates and final reports all go by that. You can call it any number of times.

- **Grow the buffers first, and then read the clock and call it.** Every antenna has to have the new length in every band, and keep what it already held. If you call too early, the director can order samples that are gone, and call them saved. Calling late is safe, but loses the slices whose old deadlines pass meanwhile.
- **Then ask about each disk,** as you would after a candidate. A slice that was too late to copy may now have time.
- **What's been overwritten by `now` stays lost,** even for a candidate that comes later. The new room starts empty, and fills as the antennas record.
- An order that's under way keeps its `deadline`, and is interrupted and finished by that. If it overruns, finish it with `try_again`, and the retry gets the new deadline. Finished as `copied`, it's `lost_copied_late` for good.
- `now` is checked first. Then a length below the present one, or above 2^48, gets `bad_length`, and the clock stays where it was. The present length only moves the clock.
- **Only a restart can shorten the memory,** so restart the director before you give memory back, or if you passed too great a length.
- No other setting changes. So if you want later candidates once the memory is longer, allow for them in `max_age` from the start.

A final report waits until its slices are overwritten, so captures may stay open for longer, at the cost given above. With 6,000 open captures and 32 disks, the call took 60 ms.

## What's proved

These hold for any settings, and any sequence of calls to one director. A capture *needs* the slices that its candidates cross, and *wants* them saved unless it's dismissed or capped.

- **Orders.** No slice is saved twice, or ordered again once its copy has ended as `copied` or `failed`. A slice is only ordered when it's all recorded, and will stay in memory for `copy_samples` more. The order goes to its antenna's disk, and only when that's free. Its deadline is its first sample plus the memory's length at that time.
- **Priority.** A slice is only ordered if a capture wants it, and no more urgent slice could use that disk before the copy is due to end. More urgent means stronger, or as strong and older. A free disk that could copy a wanted slice only waits if a stronger one is about to be recorded.
- **Interrupts.** `should_interrupt` says yes exactly when the copy is past its order's deadline, or when finishing it with `try_again` at that moment would have `next_order` give the disk a more urgent slice. If no capture wants the copy any more, every wanted slice is more urgent. So if the disk would be left waiting, the copy carries on.
- **Finishing.** `finish_copy` accepts exactly the orders that are under way, with any time from the order's own onward that isn't too far ahead. It frees just that disk, and calls the slice `saved` exactly when it was copied by its order's deadline.
- **Lengthening.** After `lengthen_memory`, the director counts a sample as staying for the new length, unless it was already overwritten at that call's `now`. So nothing comes back, and nothing goes before its order's deadline. The call changes no capture, source or other setting, no finished copy's fate, and no order that's under way. No other call changes the memory's length.
- **Covering the burst.** A candidate's capture needs its whole width and padding at every frequency of every band, with a sample to spare for rounding. The candidate adds no slice that's wholly outside that. The formula for each frequency's delay is only tested.
- **Grouping.** A candidate joins a capture whose brightest is within both gaps of it, and on the same side of `min_milli_dm`. The two must have the same source, or both have none. It picks the nearest in time, and opens a capture if none fits. In any other capture, it can only change the verdict.
- **Verdicts.** A capture is discounted for low dispersion exactly when its candidates' DMs are below `min_milli_dm`. Otherwise it's discounted exactly when more than `max_beams` beams count against it. A beam counts if it has had a candidate within both gaps of the capture's brightest, on the same side of `min_milli_dm`, and at least half as bright. For a given brightest, it doesn't matter what order they came in, or when reports were taken. A new brightest moves the gaps, so beams that didn't count before may count then.
- **Strength.** A capture wants each slice as strongly as the brightest of its candidates that needs it, after the capture's percent and discount. A new candidate can only weaken a capture, or get it dismissed, by showing it to be in too many beams. One with a low DM never does that. But any candidate that's stronger after its discount can take the disks, and cost the capture slices that way.
- **Sources.** A candidate goes to the matching source with the highest percent and then the lowest id, or to none if none matches. No id is used twice. A source's open captures always have its latest percent. Adding or removing a source changes no capture, and changing one changes only its own captures' percent and places. A capture with no source counts at 100 percent, and is never capped.
- **Caps.** A source's capture takes a place or is capped in the first call that leaves it at `min_strength` or above, and that never changes. It's only capped if the cap is used up, and never in a call that gives a lower id a place. No place is given beyond the cap, and none is given back. No slice is ordered just for capped captures.
- **Reports.** A report lists each sample that its capture needs exactly once, and no others, with a fate at every antenna. If a slice's copy ended as `copied` or `failed`, however long ago, that's the fate that `finish_copy` returned. Otherwise it's `pending` while it's in memory or being copied, and then `lost_overwritten`.
- **Final reports.** `take_final_report` returns one exactly when there's a capture that no candidate could still join, whose slices are all overwritten and not being copied. Nothing in it is `pending`. The director then forgets the fates of overwritten slices, unless they're being copied, a future candidate could need them, or they're from a time that an open capture spans.
- **Refusals.** A call is refused exactly when its candidate, time, disk, order, capture, source or length is out of range or unknown, and a refused call changes nothing. If `max_time_step` is set and the clock has left 0, every call that takes a time refuses one that's further ahead than that.
- **Limits.** A candidate from the latest sample is never too old, and one beam is never too many.
- No index is out of range, and no arithmetic overflows, short of a counter passing 2^56.

What these leave out:

- The library has to trust the daemon's clock, within `max_time_step`, and its word on each copy and on the memory's length. "In memory" and "saved" go by those.
- They're about each answer, and not about how many slices get saved in the end. That a weaker candidate never costs a stronger one slices is only tested, as described below.
- They're about the Stet source, and calls that return. They don't cover speed, the amount of memory, or the C on either side. The settings, an outcome's value and those counters are checked at run time.

The header from `stet release` lists each `claim every method` as not proved, and the one from `stet build` lists every claim that way. They are proved, as `stet prove --list-claims -v` shows. Those claims only cover the director's methods, so any new function that edits a director has to be one.

## What's only tested

- The formula for the delay, against the textbook's ([core/dispersion.tests](core/dispersion.tests), [tests/arrays.tests](tests/arrays.tests)).
- Which band or antenna goes first among equal slices, which reason a refusal gives (except that `lengthen_memory` checks its time first), that a retry's serial is new, and that neighboring ranges with the same fates are merged.
- That the rules add up, so that a strong burst saves as many slices among weaker candidates as it does alone ([tests/harm.tests](tests/harm.tests)). The exceptions are when they show it to be in too many beams, or have used up its source's cap. The tests have a daemon that interrupts at once, and a memory that isn't lengthened. [REVIEWS.md](REVIEWS.md) has rare cases where a weaker candidate does cost a stronger one a slice: after a lengthening, and among three bursts.
- That a held-back pulsar in one beam costs a fainter burst nothing, if it's the weaker after its percent.
- That the director's picture of a growing memory matches buffers that fill a sample at a time, and that enough memory saves all of a crowded moment that's still there.
- That old candidates and removed sources don't fill memory as the night goes on.
- What the calls cost. [loads.c](hosts/c/loads.c) times late reports, tied captures, candidates that differ in brightness and interference that gets brighter, each against a like load that's easy. [slow/loads.sh](slow/loads.sh) runs them at full length.
- Calls from C. [tests.c](hosts/c/tests.c) runs the storm above, as it is, with sources, and with the memory doubled partway. Each time it checks over 4 million copies against the reports.

Random runs also compare every order, interrupt and report with a plain model ([tests/model.tests](tests/model.tests)), with wild times among the calls, sources that come, change and go, and a memory that grows. Its arrays have bands in any order, copies and paddings of up to three slices, up to four antennas on a disk, and spans that end at a slice's edge.

[NOTES.md](NOTES.md) has the choices that the spec left open.
