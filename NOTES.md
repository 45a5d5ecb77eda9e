# Notes

## Open questions
There are none.

## Rules that must always hold
1. Equal stacks get the same handle from a depot, whichever thread they come from and whatever was recorded in between. For handles, a trimmed depot counts as a new depot. Nothing but a trim moves or removes a stack.
2. A handle from `record` expands to the stack that was recorded, unless it's marked as shortened. Then it expands to the longest prefix that the depot has, and the depot is full.
3. No time is lost or counted twice, even when the depot is full, merged, saved or trimmed. A merge with a rate adds the other's converted total to the nearest whole unit, however many stacks share it. After a trim, each new handle has exactly the time of the old handles that the map turns into it. Only a new window discards time, and it sets every time to 0.
4. A function counts once for each sample in its inclusive time, however often it's on the stack.
5. A depot never grows past its allowance. A trim works inside it too, with any options, apart from the map that it returns.
6. The frames that a stack shares with its thread's previous one aren't looked up, within the options `threads` and `remembered_depth`. A shortened stack's first missing frame is looked up each time, and a thread's first sample after a trim is looked up in full.
7. A call that's refused changes nothing that was recorded.
8. A handle that has gone through a trim's map expands to its old stack, or is marked and expands to the longest kept prefix. A held one always keeps its stack, and a marked one stays marked.
9. No frame that a trim drops weighs more than a kept one that no held handle needs. In a tie, the one stored first is kept.
10. A depot never trims itself or starts a new window by itself.
11. In a merge, a time that converts exactly is added exactly, and any other becomes the number just below or just above. The times that the depot already has aren't converted.
12. In a merge that's accepted, the stored stacks, their handles and marks, and the map are the same at every rate. The same run at equal rates always gives the same times, whatever the seed.
13. Merging a depot and merging its saved bytes give the same result.
14. A merge, direct or from bytes, allocates only its map. A call that would have to copy a depot is refused when it's built, unless it says `copy`.
15. A merge never stores a frame with no time while leaving out one that has time. A frame of the other depot has time if it weighs more than 0, as in a trim, before any rate is applied.

## Other rules
- A stack that only partly fits takes the room that's left, and recording evicts nothing to make more.
- A shortened sample doesn't share its prefix's handle. The mark is a bit of the handle, so a program that keeps only handles still knows which stacks were cut.
- Different stacks that are cut at the same prefix share one shortened handle.
- A shortened sample's time counts as the own time of its last stored function, and that row's `shortened` says how much.
- A shortened sample stays marked when it's merged into a depot that has room.
- If a merge's free room is less than the other's count of frames, the new stacks that have time are numbered first and then the rest, even if they all turn out to fit.
- A merge calls `translate` once for each of the other's frames, in the order that they get the room.
- A merge with a rate rounds the other's total to the nearest unit, with a half going up. It takes the other's times in the order of their handles' numbers, and each draw comes from a fixed hash of how much of the run's time is left. So two equal times may come out 1 apart, and a change to one time can change how the others round.
- The limit on total time applies to that rounded total.
- An empty stack is a whole sample. Its time belongs to no function.
- A sample with a time of 0 is stored and gets a handle. Its functions have rows in a report, but `each_stack` skips a stack with no time.
- Saved bytes have stacks and times, and not the options or the remembered stacks. Damaged bytes are refused whole.
- A handle from another depot, or from before a trim, is only noticed if it's out of range. Then `expand` and `time_of` panic, and a trim that holds it is refused.
- A trim that could be refused for both reasons is refused for the first held handle that's out of range.
- `reused_frames()` also counts what's saved for the threads that a large depot remembers beyond the option `threads`.
