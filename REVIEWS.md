# Reviews

## 2027-01-09, at c420e67

I called the library from C, with callers that aren't committed, and found three bugs. None gave a wrong report, saved a slice twice, or ordered one that was overwritten.

**What I tried**
- 300,000 random races with slow, failed and retried copies, a changing source and a growing memory. Each order was checked against buffers that fill a sample at a time, and each final report against the copies made and the textbook delay. Nothing was wrong.
- 18 million races of a strong burst among weaker candidates, against that burst alone. Half had a lengthening, and only those ever saved fewer slices (bug 2).
- The large array of hosts/c/tests.c, changing one thing at a time: when reports are taken, the memory's length, and whether strengths tie (bugs 1 and 3).
- Gaps that README.md and NOTES.md name, listed last.

### Bugs, worst first

**1. Final reports that are left for a few minutes take minutes to collect, and seconds each.**
- Input: the large array and the storm of hosts/c/tests.c, with its ten events a second kept up for longer. Every order is finished as `copied`. `take_final_report` isn't called until 34 seconds after the storm, and is then called until it returns none.
- Right answer: about the same time as when each report is taken as soon as it's final. README.md says that one takes about 15 ms, and "Reports keep, so take them when the disks can spare that time", which is just what this daemon does.
- What it did is below. No disk can get an order during a call, and the memory lasts 8 seconds, so a burst that comes while the daemon catches up can be lost.

| Storm | Reports | Taken when final | Taken afterward | Slowest call afterward |
|-|-|-|-|-|
| 20 s | 200 | 1.0 s | 2.6 s | 0.03 s |
| 1 min | 600 | 3.4 s | 29 s | 0.15 s |
| 2 min | 1,200 | 6.9 s | 189 s | 0.5 s |
| 5 min | 3,000 | 20 s | 61 s for the first 26, when I stopped | 2.6 s |

**2. With a lengthening, a weaker candidate can cost a stronger one a slice.**
- Input: the ticket's small array, but with one disk of one antenna, and `copy_samples` 900. `min_milli_dm` is 20,000, `max_beams` 3 and `min_strength` 7,000. Every copy takes 900, and the daemon interrupts as soon as it's told to. Both candidates have width 2, `milli_dm` 200,000 and beam 0.
  - At 13,700, add the weak one: sample 8,500, `milli_snr` 10,000.
  - At 13,800, add the strong one: sample 10,000, `milli_snr` 20,000.
  - At 15,900, lengthen to 5,000.
- Right answer: at least 5 of the strong one's slices are saved, as they are with the same calls but no weak candidate. SPEC.md says that a weaker candidate never displaces a stronger one's slices. README.md says that it "saves as many slices among weaker candidates as it does alone", and neither of its exceptions applies.
- What it did: it saved 4, all in band 1, from 11,000, 11,500, 12,000 and 13,000. The copy of band 1 from 12,500 was interrupted at 15,900, and that slice was never ordered again. Alone, it saves band 0 from 11,000, and band 1 from 12,000, 12,500, 13,000 and 13,500.
- It's rare: 17 of 9 million random races, and one slice each time.

**3. Captures of equal strength make the orders 25 to 65 times slower.**
- Input: the large array, with `min_strength` 0, and a source at 0 percent, which NOTES.md says is "saved last". It pulses 30 times a second for a minute, with width 2,000, `milli_dm` 26,800 and a random `milli_snr` from 80,000 to 100,000. Every order is finished as `copied`, and reports are taken when final.
- Right answer: about the 1.2 s that the same pulses take with no source, for the same 8.4 million copies, leaving out the reports.
- What it did: it took 30 s. With the memory lengthened to 32 seconds, it took 92 s against 1.4 s, which is a whole core for as long as there's anything to copy. Pulses with no source that all have the same `milli_snr` are just as slow.

### For the owner to decide

These follow README.md or NOTES.md, but could hurt. They're on the ticket's small array, with its candidate A, `min_milli_dm` 20,000, `max_beams` 3, `local_percent` 10 and `min_strength` 7,000. The last is from the random races.

- **Should one antenna's retries cost its disk's other antennas everything?** Disk 0 has antennas 0 and 1. If each of antenna 0's copies ends with `try_again`, antenna 1 is never ordered, and loses all of A. The daemon has to know to say `failed`.
- **Should a held-back pulsar get a burst dismissed?** A source at 10 percent pulses in three other beams, at sample 10,010, DM 75 and S/N 80. A is then `local_many_beams` and dismissed, while the pulsar is `sky`, and is saved. Three detections of A at half its brightness, in other beams, dismiss it too.
- **Should interference outside a burst's gaps be able to reach it?** Interference in four other beams at sample 10,100 leaves A alone. One more candidate, at 10,050 with `milli_snr` 20,001, joins A and becomes its brightest. Then all four count, and A is dismissed.
- **Should interference use up a repeater's cap?** With a cap of 1, interference in four of the source's beams takes the place, and is then dismissed. A real burst from that source a second later is capped, and nothing of it is saved.
- **Should an outlier of interference be saved at full strength?** With interference in four beams at 10,020, a detection at 9,960 gets its own capture, which is `sky`.
- **Should a copy that was really whole be discarded?** In the ticket's case 4, the slice is in memory until 16,000, but a copy that ends at 14,001 is `lost_copied_late`, and is never ordered again.
- **Should there be a way out of these mistakes, short of a restart?** An order that's never finished, or a length of 2^48, holds up a final report for good. With that length, a slice from a day ago was ordered. A wild first time gets every true time refused.
- **Should README.md say that a stop inside `burst_TRY` can lose the director?** With a heap, one outcome of 7 makes later calls give `burst_HEAP_LOST`, so all the open captures are gone. With no heap, the director carried on.
- **Is it enough that a strong burst saves as many slices, if not the same ones?** Even with no lengthening, in up to 5 percent of the races a slice that it saves alone was lost among weaker candidates, and another of its slices was saved instead.

## 2027-01-09, a second review, at 2a389b2

I looked where the review above didn't, again from C, and found four more bugs. None gave a wrong report, saved a slice twice, or ordered one that was overwritten.

The *large array* is that of hosts/c/tests.c. The *small array* is the ticket's, with its candidate A, `min_milli_dm` 20,000, `max_beams` 3, `local_percent` 10 and `min_strength` 7,000. There, a candidate has width 2 and beam 0. Unless I say otherwise, every copy takes `copy_samples`, the daemon interrupts as soon as it's told to, and reports are taken when final.

**What I tried**
- The large array with many candidates to an event, changing only their brightness or their order (bugs 1 and 2). One burst with 1,000 candidates, and one flash at 300 DMs in 30 beams, were fine.
- 4 million races of two to four bursts, each with and without its weakest, watching what follows each interrupt (bugs 3 and 4). In 80,000 of them I also asked about the disk every 10 samples. That saved no more than asking when README.md says to.
- The delay against the textbook's, on 300,000 receivers from 1 MHz to 1 THz, and each setting at its limits and just past them. Nothing was wrong.
- Four directors at once, moved between threads, and heaps too small for the night. Valgrind found no leak, bad access or race.
- A disk that's slower or faster than declared, a lack of memory, and a restart, which are listed last.

### Bugs, worst first

**1. A pulsar with many candidates to a pulse takes over three times as long to handle as it lasts.**
- Input: the large array, and 30 pulses a second for a minute, each reported a second later as 30 candidates. Those are within 400 samples of each other, in 4 beams, with widths from 100 to 4,000 and `milli_dm` from 52,700 to 60,700, all at random. Each pulse has a random peak `milli_snr` from 20,000 to 90,000. That falls evenly from the middle DM to half at either end, plus up to 500 of noise.
- Right answer: about the 9 s that `add_candidate` takes for the same candidates when each has its pulse's peak `milli_snr`. They make the same 1,800 captures and 8.5 million copies. At README.md's 0.4 ms a candidate, it would be 22 s.
- What it did: `add_candidate` took 162 s, and all the calls took 202 s against 35 s. So a real daemon would fall behind until bursts were overwritten. With each pulse's brightest first, `add_candidate` still took 141 s. With 10 candidates to a pulse, it took 19 s.

**2. Interference that keeps getting brighter takes minutes, and its final report takes seconds.**
- Input: the large array, and a candidate every 3,906 samples (100 a second), each reported a second later. All have width 400, `milli_dm` 1,000 and beam 0. `milli_snr` starts at 80,000, and rises by 10 each time.
- Right answer: about the same time as when `milli_snr` falls through the same values. The header says that the limits bound the director's memory "and the work of one call".
- What it did is below. The 30 seconds made one capture, and the call that returned its final report took 4.7 s, of the 8 that the memory lasts.
- Noise only hides this if the gap is narrow. With a rise of 100 each time and noise of about 1,000, the array's own gap of 10 ms was fine. With a `max_sample_gap` of half a second, I stopped a minute of it after 279 s, against 3.5 s when falling.

| Interference | `add_candidate`, falling | `add_candidate`, rising |
|-|-|-|
| 10 s | 0.2 s | 8 s |
| 30 s | 0.7 s | 74 s |
| 1 min | 1.6 s | 278 s for the first 5,485 of 6,000, when I stopped |

**3. A copy is interrupted for a slice that the disk then isn't given, so it stands idle and a slice is lost.**
- Input: the small array, and disk 1.
  - At 13,900, add A, and a candidate at sample 13,500 with `milli_dm` 20,000 and `milli_snr` 40,000.
  - Take the order, which is for A's band 0 from 10,000. It's due to end at 14,000, its deadline.
  - At 13,950, add a candidate at sample 13,000 with `milli_dm` 20,000 and `milli_snr` 30,000, and ask `should_interrupt`.
- Right answer: no, or else an order to follow. README.md says yes only if "the disk could begin a more urgent slice now". Rule 6 of NOTES.md says that a disk never stands idle while it could save a slice without holding up a stronger candidate.
- What it did: it said yes. After `try_again`, `next_order` returned none until 14,000, and A's slice was `lost_overwritten`. A daemon that ignores the answer saves that slice, and gets every later order at just the same time.
- Up to 1 in 1,000 races of three or four bursts had such an interrupt.

**4. Even with no lengthening, adding a weaker candidate can cost the strongest a slice.**
- Input: the small array, but with one disk of one antenna, and `copy_samples` 800. Every copy takes 470.
  - At 14,450, add the weakest: sample 11,700, `milli_dm` 320,000, `milli_snr` 30,000.
  - At 16,250, add sample 12,300, `milli_dm` 280,000, `milli_snr` 35,000.
  - At 16,760, add the strongest: sample 13,500, `milli_dm` 240,000, `milli_snr` 40,000.
- Right answer: all 11 of the strongest one's slices are saved, as they are with the same calls but without the weakest. SPEC.md says that a weaker candidate never displaces a stronger one's slices, and README.md that it "never costs a stronger one slices".
- What it did: it saved 10, and lost band 1 from 14,500. The strongest also saves 10 when it's alone, so comparing with that doesn't show this.
- The weakest of three cost a stronger one slices in 858 of a million races with `copy_samples` from 100 to 900. With copies of 100 and up to 8 antennas, that was 37 of a million. With only two bursts it never did.

### For the owner to decide

These are on the small array, and the orders are disk 1's.

- **Should a disk that's slower than declared save nothing at all?** Set `copy_samples` to 450, and let each copy take 550. At 13,500, add A with a `milli_dm` of 1,000,000. All 39 copies pass their deadlines and are interrupted. With `copy_samples` 550, the same disk saves 35.
- **Should a cautious `copy_samples` lose a whole burst?** Set it to 500, and let each copy take 100. Add sample 11,900 with `milli_dm` 1,000,000 and `milli_snr` 30,000 at 12,000, and A at 12,100. The disk is idle four fifths of the time, and saves none of A. With 400, it saves all of A. README.md doesn't say how to choose this setting, and it hurts either way.
- **Should a burst's own faint outlier use up its source's cap?** A source in beam 0, with `milli_dm` from 50,000 to 150,000, has 100 percent and a cap of 1. At 12,000, add sample 10,060 with `milli_dm` 70,000 and `milli_snr` 8,000, and then A. The outlier takes the place, A is capped, and the last slice of each of A's bands is lost with the disk idle.
- **Should README.md say that a lack of memory loses the director, even with no heap?** The review above saw it carry on after a bad outcome, but here it only seems to. I failed each of the 15 allocations in adding A, inside `burst_TRY`, and then added A again. That was always accepted, but in 8 of the 15 a disk got no order for it. Only burst_rt.h warns against using the director again.
- **Should a restart be able to save a slice twice?** README.md says to restart the director to shorten the memory. A daemon that then adds its open candidates again, so as not to lose them, is ordered to copy the slices that it has already saved.
