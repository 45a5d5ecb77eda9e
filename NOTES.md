# Notes

## Rules that must always hold
1. Equal stacks get the same handle from a depot, whichever thread they come from and whatever happened in between. Only a trim moves or removes a stack, and for handles, a trimmed depot counts as a new depot.
2. A handle expands to its whole stack, or else it's marked as shortened and expands to the longest prefix that the depot had for it. `record` and a merge only shorten a stack if the depot is full. The map of a merge or a trim never takes a mark away.
3. No time is lost or counted twice, even when the depot is full, merged, saved or trimmed. A merge or a trim gives each handle just the time of the handles that its map turns into it. Only a new window discards time, and it sets every time to 0.
4. A rate converts only the other depot's times. Their total goes to the nearest whole unit, however many stacks share it. A time that converts exactly is added exactly, and any other becomes the number just below or just above.
5. A function counts once for each sample in its inclusive time, however often it's on the stack.
6. A depot never grows past its allowance, with any options. A merge, direct or from bytes, and a trim allocate only the map that they return.
7. A program that would copy a depot in its own code is refused when it's built, unless it says `copy`. Generic code that copies its items, as `List.filled` and `filter` do, still copies depots without a word.
8. The frames that a stack shares with its thread's previous one aren't looked up, within the options `threads` and `remembered_depth`. A shortened stack's first missing frame is looked up each time, and a thread's first sample after a trim is looked up in full.
9. A call that's refused changes nothing that was recorded.
10. A depot never trims itself or starts a new window by itself.
11. A trim keeps the stack of every held handle. No frame that it drops weighs more than a kept one that no held handle needs, and in a tie, the one stored first is kept.
12. A merge never stores a frame with no time while leaving out one that has time. A frame of the other depot has time if it weighs more than 0, as in a trim, before any rate is applied.
13. Merging a depot and merging its saved bytes give the same result. If a merge is accepted, its stored stacks, their handles and marks, and its map are the same at every rate. At equal rates, so are its times, whatever the seed.

## Other rules
- A stack that only partly fits takes the room that's left.
- A shortened sample doesn't share its prefix's handle, but all of the stacks that are cut at one prefix share one shortened handle. The mark is a bit of the handle, so a program that keeps only handles still knows which stacks were cut.
- An empty stack is a whole sample. Its time belongs to no function.
- A sample with a time of 0 is stored and gets a handle, and its functions have rows in a report.
- A merge calls `translate` with the other's frames in the order that they get the room.
- A merge with a rate rounds a total that ends in a half up, and the limit on total time applies to that rounded total. It takes the other's times in the order of their handles' numbers, and each draw comes from a fixed hash of how much of the run's time is left. So two equal times may come out 1 apart, and a change to one time can change how the others round.
- Saved bytes have stacks and times, and not the options or the remembered stacks.
- A trim that could be refused for both reasons is refused for the first held handle that's out of range.
- `reused_frames()` also counts what's saved for the threads that a large depot remembers beyond the option `threads`.
