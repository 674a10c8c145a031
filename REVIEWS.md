# Reviews

## 2027-01-09, at c420e67

I called the library from C, with callers that aren't committed, and found three bugs. None gave a wrong report, saved a slice twice, or ordered one that was overwritten.

**What I tried**
- 300,000 random races with slow, failed and retried copies, a changing source and a growing memory. Each order was checked against buffers that fill a sample at a time, and each final report against the copies made and the textbook delay. Nothing was wrong.
- 18 million races of a strong burst among weaker candidates, against that burst alone. Half had a lengthening, and only those ever saved fewer slices (bug 2).
- The large array of hosts/c/tests.c, changing one thing at a time: when reports are taken, the memory's length, and whether strengths tie (bugs 1 and 3).
- Gaps that README.md and NOTES.md name, listed last.

### Bugs, worst first

**1. Final reports that are left for a few minutes take minutes to collect, and seconds each.**
- Input: the large array and the storm of hosts/c/tests.c, with its ten events a second kept up for longer. Every order is finished as `copied`. `take_final_report` isn't called until 34 seconds after the storm, and is then called until it returns none.
- Right answer: about the same time as when each report is taken as soon as it's final. README.md says that one takes about 15 ms, and "Reports keep, so take them when the disks can spare that time", which is just what this daemon does.
- What it did is below. No disk can get an order during a call, and the memory lasts 8 seconds, so a burst that comes while the daemon catches up can be lost.

| Storm | Reports | Taken when final | Taken afterward | Slowest call afterward |
|-|-|-|-|-|
| 20 s | 200 | 1.0 s | 2.6 s | 0.03 s |
| 1 min | 600 | 3.4 s | 29 s | 0.15 s |
| 2 min | 1,200 | 6.9 s | 189 s | 0.5 s |
| 5 min | 3,000 | 20 s | 61 s for the first 26, when I stopped | 2.6 s |

**2. With a lengthening, a weaker candidate can cost a stronger one a slice.**
- Input: the ticket's small array, but with one disk of one antenna, and `copy_samples` 900. `min_milli_dm` is 20,000, `max_beams` 3 and `min_strength` 7,000. Every copy takes 900, and the daemon interrupts as soon as it's told to. Both candidates have width 2, `milli_dm` 200,000 and beam 0.
  - At 13,700, add the weak one: sample 8,500, `milli_snr` 10,000.
  - At 13,800, add the strong one: sample 10,000, `milli_snr` 20,000.
  - At 15,900, lengthen to 5,000.
- Right answer: at least 5 of the strong one's slices are saved, as they are with the same calls but no weak candidate. SPEC.md says that a weaker candidate never displaces a stronger one's slices. README.md says that it "saves as many slices among weaker candidates as it does alone", and neither of its exceptions applies.
- What it did: it saved 4, all in band 1, from 11,000, 11,500, 12,000 and 13,000. The copy of band 1 from 12,500 was interrupted at 15,900, and that slice was never ordered again. Alone, it saves band 0 from 11,000, and band 1 from 12,000, 12,500, 13,000 and 13,500.
- It's rare: 17 of 9 million random races, and one slice each time.

**3. Captures of equal strength make the orders 25 to 65 times slower.**
- Input: the large array, with `min_strength` 0, and a source at 0 percent, which NOTES.md says is "saved last". It pulses 30 times a second for a minute, with width 2,000, `milli_dm` 26,800 and a random `milli_snr` from 80,000 to 100,000. Every order is finished as `copied`, and reports are taken when final.
- Right answer: about the 1.2 s that the same pulses take with no source, for the same 8.4 million copies, leaving out the reports.
- What it did: it took 30 s. With the memory lengthened to 32 seconds, it took 92 s against 1.4 s, which is a whole core for as long as there's anything to copy. Pulses with no source that all have the same `milli_snr` are just as slow.

### For the owner to decide

These follow README.md or NOTES.md, but could hurt. They're on the ticket's small array, with its candidate A, `min_milli_dm` 20,000, `max_beams` 3, `local_percent` 10 and `min_strength` 7,000. The last is from the random races.

- **Should one antenna's retries cost its disk's other antennas everything?** Disk 0 has antennas 0 and 1. If each of antenna 0's copies ends with `try_again`, antenna 1 is never ordered, and loses all of A. The daemon has to know to say `failed`.
- **Should a held-back pulsar get a burst dismissed?** A source at 10 percent pulses in three other beams, at sample 10,010, DM 75 and S/N 80. A is then `local_many_beams` and dismissed, while the pulsar is `sky`, and is saved. Three detections of A at half its brightness, in other beams, dismiss it too.
- **Should interference outside a burst's gaps be able to reach it?** Interference in four other beams at sample 10,100 leaves A alone. One more candidate, at 10,050 with `milli_snr` 20,001, joins A and becomes its brightest. Then all four count, and A is dismissed.
- **Should interference use up a repeater's cap?** With a cap of 1, interference in four of the source's beams takes the place, and is then dismissed. A real burst from that source a second later is capped, and nothing of it is saved.
- **Should an outlier of interference be saved at full strength?** With interference in four beams at 10,020, a detection at 9,960 gets its own capture, which is `sky`.
- **Should a copy that was really whole be discarded?** In the ticket's case 4, the slice is in memory until 16,000, but a copy that ends at 14,001 is `lost_copied_late`, and is never ordered again.
- **Should there be a way out of these mistakes, short of a restart?** An order that's never finished, or a length of 2^48, holds up a final report for good. With that length, a slice from a day ago was ordered. A wild first time gets every true time refused.
- **Should README.md say that a stop inside `burst_TRY` can lose the director?** With a heap, one outcome of 7 makes later calls give `burst_HEAP_LOST`, so all the open captures are gone. With no heap, the director carried on.
- **Is it enough that a strong burst saves as many slices, if not the same ones?** Even with no lengthening, in up to 5 percent of the races a slice that it saves alone was lost among weaker candidates, and another of its slices was saved instead.
