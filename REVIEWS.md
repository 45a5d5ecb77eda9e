# Reviews

## 2027-01-09, after merges got a rate
**I found no bug.** Everything here was run from a separate program that adds the package, built with `stet build`.

### What I tried
- Two million random calls against a model written in Python: records, merges in both ways with rates and translations, trims, windows, reports and expansions. They had capacities from 0 to 6,000, small options, many ties, and times around 2^31 and 2^63. Every handle, map, row, refusal and saved byte agreed.
- 40,000 saved depots, most of them cut short, joined, nested or altered, and usually given a good checksum. Each was merged exactly, or was refused and changed nothing.
- Some 400 patterns of 640,000 frames under two seeds (shifted, packed, strided and bushy), times in awkward orders, and a stack 600,000 deep. None took a second to record, report, merge and trim.
- Full depots of 64 MiB, 1 GiB and 4 GiB, whose reports added up before and after a trim. One with 2^31 - 1 frames doesn't fit on this machine.
- README.md's three examples, a depot merged into itself, copies of reports kept across a window and a trim, and rates at and past their limits.

Trimming a full 64 MiB depot took 28 to 49 ms in bench/pauses.stet, where README.md has 15 to 30. A new window was slower by as much, so I put it down to the machine.

### For the owner to decide
The spec, a ticket or the notes allow each of these, but they could hurt a user. The worst is first.

1. **A rate can give one function the time of others.** A run records `[1000 + site, 1]`, `[1000 + site, 2]` and `[1000 + site, 3]` for each of 10,000 sites, with the default time of 1. Merge three such runs at 1 for 3, as README.md says to for an average. Each function's average is 10,000, but the report gives function 2 all 30,000, and functions 1 and 3 nothing. The total is right and each stack is within a unit, as the ticket asks, so nothing warns of it. At 1,000 for 3 they're within 0.2%. Likewise, three runs that each total 1 average to 0. Should a function's time stay near its exact value too?
2. **A handle that misses a trim's map stands for another stack.** Record `[1]`, `[2]` and `[3]` with the times 1, 1 and 9, and trim to 2, holding the handle of `[2]`. That handle then expands to `[3]` and has the time 9, with no warning. Should a stale handle be noticed?
3. **Stacks with no time can take a merge's room from those that have all of it.** A run records `[1, 2]`, starts a new window, and records `[3, 4]` with the time 100. An empty depot with room for 2 merges it, stores `[1, 2]` with no time, and has all 100 as unattributed. A collector of windows would meet this as it fills. Should stacks with time go first?
4. **With the default seed, crafted frames are slow.** 200,000 of them, which are 2.9 MB saved, took 106 s to record and report, against 0.06 s with another seed. Should the seed be required?
5. **A number that's out of its type's range stops the program.** I saw it with a time of -1, as from a clock that stepped back, with `depot.trim(depot.size() - 100_000)` in a smaller depot, and with a computed rate of 0. An allowance of 1 TiB, which the system refused, stops it too. Should any of these be a failure that a profiler can catch?
