# Radio Burst Capture Director

This is a library for the C daemon of a radio telescope array. Each antenna remembers only its last few seconds of signal, and saving it is slow. So when a possible burst is detected, something has to choose what to save before it's overwritten.

The daemon keeps the buffers, the disks and the clock, and reports each detection as a *candidate*. The library's *director* groups the candidates of one event into a *capture*, discounts likely interference, and tells each disk which *slice* to copy next. A slice is a fixed run of samples, of one antenna in one band. Captures that overlap share their copies, and each ends with a report of what was saved or lost.

## Run the demo

Run these commands in this folder:

    stet release burst.stet --lib c -o out
    cc -O2 -iquote out hosts/c/demo.c hosts/c/daemon.c out/burst_rt.c out/libburst.a -pthread -o out/demo
    out/demo | head -11

Radar, a faint burst, a bright one and a pulsar compete for two slow disks. Each line of a report gives some samples, and their fate at each of three antennas:

    Capture 1: DM 0.4, S/N 55.0, candidates 1, local, by its low dispersion, dismissed
      band 0   8000..8250   0:overwritten  1:overwritten  2:overwritten
      band 1   8000..8250   0:overwritten  1:overwritten  2:overwritten
    Capture 2: DM 90.0, S/N 9.0, candidates 1, from the sky
      band 0   9000..9250   0:saved  1:saved  2:saved
      band 0   9250..9750   0:overwritten  1:overwritten  2:saved
      band 1   9500..10500  0:overwritten  1:overwritten  2:saved
      band 1  10500..11000  0:saved  1:saved  2:saved
    Capture 3: DM 120.0, S/N 31.0, candidates 2, from the sky
      band 0  10000..10750  0:saved  1:saved  2:saved
      band 1  10500..12500  0:saved  1:saved  2:saved

The radar is dismissed, the bright burst is saved whole, and the faint one gets the time that's left. The rest of the output shows the pulsar, which is a known source and is held back.

## Call it from your daemon

Start from [demo.c](hosts/c/demo.c), which fills in the settings, and [daemon.c](hosts/c/daemon.c), which has the loop. The generated out/burst.h describes every call and field. All times are sample numbers, and `now` is how many samples each band has recorded.

| `burst_Director_…` | How to use it |
|-|-|
| `new` | Call it once, with the settings. |
| `add_candidate` | Call it for each detection. It returns the capture's id. |
| `next_order` | Ask for a disk that has ended a copy, and for each free disk when there's news. Begin the copy at once. |
| `should_interrupt` | Ask for each busy disk when there's news, and just after its order's `deadline`. If it's true, stop the copy and finish it with `try_again`. |
| `finish_copy` | Call it once for every order, with `copied`, `try_again` or `failed`. Discard a copy whose fate isn't `saved`. |
| `take_final_report` | Call it regularly, until it returns none. This frees the director's memory. |
| `report`, `open_captures` | These show how things stand, as before a shutdown. |
| `add_source`, `change_source`, `remove_source` | These hold back or favor a known source. |
| `lengthen_memory` | Call it just after the antennas have been given more memory. |

There's *news* whenever a slice has been recorded, and after `add_candidate`, `change_source` or `lengthen_memory`. Use a director from one thread at a time, and if you lock it, read the clock inside the lock. Free results with `burst_drop_Report`, `burst_drop_IntList` and `burst_drop_Director`.

### What to watch for

- **Set `copy_samples` to the longest that a copy really takes.** If it's less, a disk that's behind can save nothing. If it's a slice or more, a disk can wait for a stronger burst throughout, and save none of a weaker one.
- **Set `max_time_step`,** and call the director at least that often. Otherwise one wild time makes every unsaved slice count as overwritten. After a longer pause, catch up by calling `take_final_report` in steps of that size.
- **Say `failed` for an antenna that keeps failing,** since its retries starve its disk's other antennas.
- **Bad input gets a `burst_Refusal`, but bad settings abort the process.** So do an unknown outcome and a lack of memory, unless the call is inside `burst_TRY`. After a call stops there, the director mustn't be used again, with or without a heap.
- **A restarted director doesn't know what was saved,** and orders it again if it's given the same candidates.
- **How many slices a burst saves among weaker ones isn't promised.** Shared copies or a lengthening can change that.

### Known sources

A bright pulsar can take every disk, and a faint repeater can be dismissed. So name each as a source, by its range of dispersion measures (DMs) and its beams. Its `percent` scales its captures' strength. Its `cap` limits how many of them take a *place*, and the rest are *capped*, which dismisses them for good.

List every beam that can see the source, since a sidelobe in any other counts as a new event at full strength. Interference, or a burst's own outlier, can use up a source's cap.

### Lengthening the memory

Grow every antenna's buffers first, and then read the clock and call `lengthen_memory`. If you call too early, the director can order samples that are gone, and call them saved. Calling late only loses the slices whose old deadlines pass meanwhile. Only a restart can shorten the memory again.

## What it costs

No disk gets an order while a call runs. These figures are for 256 antennas, 1,024 bands, 32 disks and 8 seconds of memory.

| Load | Cost |
|-|-|
| A storm of 300 candidates a second | An order takes under 1 µs, a candidate 0.1 ms, and a final report about 5 ms, even if it's left for later. |
| A long sweep | The report that frees a sweep of 30 seconds takes about 60 ms. Hundreds of tied ones make the disks' calls up to three times slower. |
| Many open captures | Nothing limits their number, and each takes about 250 KB. With 6,000, a new percent took 30 ms, and a lengthening 60 ms. |
| Many sources | Each candidate looks through them all, but 3,000 hardly slowed the storm. |
| Many recent candidates | Those of the last `max_age` take 40 bytes each. A capture's new brightest looks through them, which takes 0.3 ms for 200,000. |
| A long capture | Each second of it adds about 80 ms to its report, and 5 MB. It also adds 1 ms to the one slow candidate that comes each time it doubles in length. |
| A long capture's verdict changing | That candidate usually takes up to 2 ms, but far longer if `local_percent` and `min_strength` are both 0. Then 30 seconds of rising interference, whose verdict flipped at each of 6,000 candidates, took 37 s to add. |

**Nothing limits a capture's length.** It grows for as long as each new candidate is its brightest, as when interference keeps getting brighter. After 100 seconds, its report takes as long as the memory lasts, and a burst that comes meanwhile can be lost. A narrow `max_sample_gap` makes that less likely.

## What's proved

These hold for any settings, and any sequence of calls to one director. A capture *needs* the slices that its candidates cross, and *wants* them unless it's dismissed or capped. A slice is more *urgent* than another if it's stronger, or as strong and older.

- **Orders.** No slice is saved twice. A slice is only ordered when it's all recorded, and will stay in memory for `copy_samples` more. The order goes to its antenna's disk, and only when that's free.
- **Priority.** A slice is only ordered if a capture wants it, and no more urgent slice could use that disk before the copy is due to end. A free disk that could copy a wanted slice only waits if a stronger one is about to be recorded.
- **Interrupts.** A copy is interrupted exactly when it's past its deadline, or when freeing its disk at that moment would bring an order for a more urgent slice.
- **Finishing.** A slice is called `saved` exactly when it was copied by its order's deadline.
- **Covering the burst.** A capture needs each candidate's whole width and padding at every frequency, and no slice that's wholly outside those, allowing a sample for rounding.
- **Grouping.** A candidate joins the nearest capture whose brightest is within both gaps of it, and on the same side of `min_milli_dm`. The two must have the same source, or both have none. It opens a capture if none fits.
- **Verdicts.** A capture is discounted exactly when its DM is below `min_milli_dm`, or more than `max_beams` beams count against it. A beam counts if it had a candidate that's as near as that to the capture's brightest, and at least half as bright.
- **Strength.** A capture wants each slice as strongly as the brightest of its candidates that needs it, after its percent and discount. A new candidate can only weaken a capture by showing it to be in too many beams.
- **Sources.** A candidate goes to the matching source with the highest percent, and then the lowest id. A source's open captures always have its latest percent. No place is given beyond its cap, and no slice is ordered just for capped captures.
- **Lengthening.** What's still in memory stays for the new length, and nothing that's overwritten comes back. No capture changes, and an order that's under way keeps its deadline.
- **Reports.** A report lists each sample that its capture needs exactly once, with its true fate at every antenna. It's final exactly when no candidate could still join, and its slices are all overwritten and not being copied.
- **Refusals.** A call is refused exactly when something that it's given is out of range or unknown, and it then changes nothing.
- **Safety.** No index is out of range, and no arithmetic overflows, short of a counter passing 2^56.

The proofs trust the daemon's clock, and its word on each copy and on the memory's length. They cover each answer of a call that returns, and not speed or the C on either side. The header lists some claims as not proved, but `stet prove --list-claims -v` shows that they are.

## What's only tested

- The formula for a burst's delay is tested against the textbook's.
- Random nights compare every order, interrupt and report with a plain model ([tests/model.tests](tests/model.tests)). That and the plain tests cover the order among equal slices, the reason that a refusal gives, a retry's new serial, and the merging of a report's ranges.
- Random races compare what one strong burst saves alone and among weaker candidates or a held-back pulsar. Others check a growing memory against buffers that fill a sample at a time ([tests/harm.tests](tests/harm.tests)).
- [tests.c](hosts/c/tests.c) calls the library from C, and checks over 4 million copies against the reports. Tests also check that old candidates and removed sources don't fill memory.
- [loads.c](hosts/c/loads.c) times hard loads against easy ones, and `sh slow/loads.sh` runs them at full length.

## Changing the library

Start at [burst.stet](burst.stet), which says where each call is. [core/request.stet](core/request.stet) tells how a wanted slice becomes an order, and [NOTES.md](NOTES.md) has the finer rules. To check a change, run `stet prove --thorough`, and then `stet test --thorough --scripts`.
