# Reviews

## 2027-01-09, after merges got a rate
**I found no bug.** Everything here was run from a separate program that adds the package, built with `stet build`.

### What I tried
- Two million random calls against a model written in Python: records, merges in both ways with rates and translations, trims, windows, reports and expansions. They had capacities from 0 to 6,000, small options, many ties, and times around 2^31 and 2^63. Every handle, map, row, refusal and saved byte agreed.
- 40,000 saved depots, most of them cut short, joined, nested or altered, and usually given a good checksum. Each was merged exactly, or was refused and changed nothing.
- Some 400 patterns of 640,000 frames under two seeds (shifted, packed, strided and bushy), times in awkward orders, and a stack 600,000 deep. None took a second to record, report, merge and trim.
- Full depots of 64 MiB, 1 GiB and 4 GiB, whose reports added up before and after a trim. One with 2^31 - 1 frames doesn't fit on this machine.
- README.md's three examples, a depot merged into itself, copies of reports kept across a window and a trim, and rates at and past their limits.

Trimming a full 64 MiB depot took 28 to 49 ms in bench/pauses.stet, where README.md has 15 to 30. A new window was slower by as much, so I put it down to the machine.

### For the owner to decide
The spec, a ticket or the notes allow each of these, but they could hurt a user. The worst is first.

1. **A rate can give one function the time of others.** A run records `[1000 + site, 1]`, `[1000 + site, 2]` and `[1000 + site, 3]` for each of 10,000 sites, with the default time of 1. Merge three such runs at 1 for 3, as README.md says to for an average. Each function's average is 10,000, but the report gives function 2 all 30,000, and functions 1 and 3 nothing. The total is right and each stack is within a unit, as the ticket asks, so nothing warns of it. At 1,000 for 3 they're within 0.2%. Likewise, three runs that each total 1 average to 0. Should a function's time stay near its exact value too?
2. **A handle that misses a trim's map stands for another stack.** Record `[1]`, `[2]` and `[3]` with the times 1, 1 and 9, and trim to 2, holding the handle of `[2]`. That handle then expands to `[3]` and has the time 9, with no warning. Should a stale handle be noticed?
3. **Stacks with no time can take a merge's room from those that have all of it.** A run records `[1, 2]`, starts a new window, and records `[3, 4]` with the time 100. An empty depot with room for 2 merges it, stores `[1, 2]` with no time, and has all 100 as unattributed. A collector of windows would meet this as it fills. Should stacks with time go first?
4. **With the default seed, crafted frames are slow.** 200,000 of them, which are 2.9 MB saved, took 106 s to record and report, against 0.06 s with another seed. Should the seed be required?
5. **A number that's out of its type's range stops the program.** I saw it with a time of -1, as from a clock that stepped back, with `depot.trim(depot.size() - 100_000)` in a smaller depot, and with a computed rate of 0. An allowance of 1 TiB, which the system refused, stops it too. Should any of these be a failure that a profiler can catch?

## 2027-01-09, a second look
**I found one small bug, in memory use, and no wrong answer.** I looked where the review above didn't: at other builds, and at how a larger program would hold and call its depots. Everything was run from programs that aren't committed.

### The bug
**Empty depots take gigabytes once a program has dozens of them,** as a profiler with a depot for each process would.

```stet
var depots = List<Depot>()
for _ in 0..100 { depots.push(Depot.new(64 << 20)) }
```

This should take about 20 MiB. README.md says that "a depot of more than a few MiB only touches the memory that it needs", and one such depot takes 0.2 MiB. It took 2,422 MiB of resident memory and 1.5 s, with nothing recorded, in a plain build and in a release.

Ten depots took 2 MiB, 40 took 193 MiB, and 200 took 6.7 GiB. A hundred of 16 MiB took 609 MiB, but a hundred of 1 GiB took only 15 MiB. They all stayed within their allowances. A thousand plain lists of 4 MiB of zeros do much the same, without the package.

### What I tried
- Random records, merges, reports, trims and windows, with a `translate` and a `function_of` that edit a symbol table, which the proofs leave out. Rows and maps agreed with separate sums and stacks. 10,000 such runs gave the same answers in a release, a plain build, a development build and one without AVX-512. The first 300 also did as JavaScript, as Wasm and with `--min`. I built for ARM, but couldn't run that.
- `stet prove`, `stet prove deps` and `stet release` in the program that has those callbacks. All passed.
- Four cores that record, expand, merge and report at once, through one locked depot that fills. No time was lost, and every handle expanded to its stack or a marked prefix.
- `reused_frames()` after each of three million samples, among trims, refused trims, windows and merges. It was never less than NOTES.md's rule 6 asks. Depots of 64 and 128 MiB remember 661 and 1,024 threads, as README.md says. Threads that are seen once push out lasting ones, as it warns: 32 lasting threads reused 95% of their frames with one newcomer between samples, 60% with ten, and none with a hundred.
- Resident memory at its worst, with every frame a branch that has a long and a shortened time, for allowances from 450 KiB to 256 MiB. A new depot that was filled was at most 31 KiB over. With 64 MiB, the process was about 4 MiB over after 200 trims, counting their maps, and also after making and dropping 30 depots.
- One caller, built against the package as it was before tuning (2c61245), before rates (eee15ec) and now. The saved bytes had the same checksum in all three, and merges without a rate are no slower than before rates, within this machine's noise.

### For the owner to decide
1. **Merging two depots of one list or map copies a whole allowance.** Make 100 depots of 1 GiB, record `[1, 2, 3]` in each, and run `for i in 1..depots.size { depots[0].merge(depots[i]) }`. That took 47 s and 1 GiB, against 0.02 s and 16 MiB if each is popped from the list first. Stet copies an argument whose owner is being edited, and a plain `stet check` doesn't mention it. The answer is right, but README.md says that a merge allocates only its map. Should it warn of this, or should a depot refuse to be copied?
2. **A new window doesn't help a report that has too many functions.** With `max_functions: 2`, record `[1, 2]`, start a new window, and record `[3]`. The report is refused, though just one function has time. It stays refused until a trim, whose limit counts frames and not functions. Should functions with no time count?
3. **One saved run can stop all recording.** A run whose empty stack has the time 2^63 - 1 is 19 bytes. Once an empty depot has merged it, each `record` with a time above 0 fails until a new window, which discards the times. A caller can't ask for saved bytes' total before it merges them, except by trying them on a spare depot. Should it be able to?
