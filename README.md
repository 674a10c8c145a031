# Radio Burst Capture Director

A library for the C daemon of a radio telescope array. Each antenna remembers only its last few seconds of signal, and saving it is slow, so when a possible burst is detected, something has to choose what to save before it's overwritten.

The daemon keeps the buffers, the disks and the clock, and reports candidates and finished copies. The library groups the candidates of one event into a *capture*, discounts likely interference, works out when the burst crosses each band, and tells each disk which *slice* to copy next. A slice is a fixed run of samples, of one antenna in one band. Captures that overlap share their copies, and each ends with a report of what was saved or lost.

## Build it, and run the demo

    stet release burst.stet --lib c -o out
    cc -O2 -iquote out hosts/c/demo.c hosts/c/daemon.c out/burst_rt.c out/libburst.a -pthread -o out/demo
    out/demo

In the demo, radar, a faint burst and a bright one compete for two slow disks. The radar is dismissed, the bright burst is saved whole, and the faint one gets the time that's left. This is its report, with a fate for each of three antennas:

    Capture 2: DM 90.0, S/N 9.0, candidates 1, from the sky
      band 0   9000..9250   0:saved  1:saved  2:saved
      band 0   9250..9750   0:overwritten  1:overwritten  2:saved
      band 1   9500..10500  0:overwritten  1:overwritten  2:saved
      band 1  10500..11000  0:saved  1:saved  2:saved

## Call it

Start from [demo.c](hosts/c/demo.c), which fills in the settings, and [daemon.c](hosts/c/daemon.c), which has the loop. The generated out/burst.h describes every field. All times are sample numbers, and `now` is how many samples each band has recorded.

| `burst_Director_…` | Call it |
|-|-|
| `new` | Once, with the bands, the timing, each disk's antennas, and the rules for grouping and interference |
| `add_candidate` | For each detection. It returns the capture's id |
| `next_order` | For a free disk: when it ends a copy, after a candidate, and as each slice is recorded. Begin the copy at once |
| `should_interrupt` | For a busy disk, after a candidate and as each slice is recorded. If it's true, stop the copy and finish it with `try_again` |
| `finish_copy` | Once for every order, with `copied`, `try_again` or `failed`. Discard a copy whose fate isn't `saved` |
| `take_final_report` | Regularly, until it returns none. This frees the director's memory |
| `report`, `open_captures` | To see how things stand, as before a shutdown |

- A bad candidate, time, disk or order gets a `burst_Refusal`. Bad settings, an outcome that's none of the three, or a lack of memory abort the process, unless the call is inside `burst_TRY`.
- Use a director from one thread at a time. If you lock it, read the clock inside the lock.
- Free results with `burst_drop_Report`, `burst_drop_IntList` and `burst_drop_Director`.

With 256 antennas, 1,024 bands and 32 disks, in a storm of 300 candidates a second, an order took under 1 µs, a candidate 0.4 ms, and a final report about 15 ms. Reports keep, so take them when the disks can spare that time.

## What's proved

For any settings and any sequence of calls:

- No slice is saved twice, or ordered once it has been saved.
- A slice is only ordered when it's all recorded, and will stay in memory for `copy_samples` more.
- A slice is only ordered if a capture wants it, and no stronger slice could use that disk before the copy is due to end. A free disk leaves a wanted slice waiting only for such a stronger one. What strength each slice gets, and which slices have had their turn, are only tested.
- A report lists each sample that its capture needs exactly once, and no others. It only says `saved` of a slice that the daemon said it had copied before it was overwritten. That every such slice is listed as `saved`, and the reason for each loss, are only tested.
- The slices worked out for a candidate cover its width and padding at every frequency of every band, given the delay for each frequency. The formula for that delay is only tested, as is adding those slices to the capture.
- A candidate is refused exactly when it or the time is out of range, and a refused call changes nothing.
- No index is out of range, and no arithmetic overflows, short of a counter passing 2^56.

## What's only tested

Grouping, judging interference, interrupting a copy, when a report becomes final, and what's then forgotten. Random runs compare all of those, and every order and report, with a plain model ([tests/model.tests](tests/model.tests)). Others check that a strong burst saves as many slices among weaker candidates as it does alone ([tests/harm.tests](tests/harm.tests)). [tests.c](hosts/c/tests.c) runs the storm above from C, and checks 4 million copies against the reports.

The library has to trust the daemon's clock, and its word on each copy. [NOTES.md](NOTES.md) has the choices that the spec left open.
