# Notes

## Open questions
SPEC.md is a brief, so these were decided here. The owner may want them otherwise.
- **Does a shortened sample share its prefix's handle?** Here it doesn't. The mark is a bit of the handle, so a program that keeps only handles still knows which stacks were cut.
- **What does the allowance cover?** Here it covers all that the depot holds, including the space in which it builds a report. What a call hands to its caller (an expanded stack, saved bytes, a merge's map of handles) is the caller's.
- **Is a frame a function?** Not always. A frame is any 64-bit number, such as a return address, and a report can be told which function each one is in.
- **Should an allowance hold more frames?** A frame needs about 42 bytes at worst, but costs 48, since a new price would change which samples are shortened. The difference goes to remembering more threads than the option `threads` asks for, and `reused_frames()` counts what those save too.
- **Should a handle from another depot be refused?** Here it only panics if it's out of range. Otherwise `expand` and `time_of` answer for a different stack without warning, as when a caller forgets a merge's map. Telling them apart needs a handle of more than four bytes.
- **Should the seed be required?** Here it's 0 by default, so crafted frames or saved bytes take time that grows with the square of their number: 200,000 such frames take over a minute to record and report, against 0.1 s with a secret seed. A random default would make every user grant the package a port.
- **Should a depot be told when a thread ends?** Here it isn't. Once it has seen more ids than it remembers, each new one displaces a thread that may still be running, whose next stack is then looked up in full. With 32 lasting threads and a brief one after each round, that's 3% of their samples.
- **Should the allowance leave room for the allocator's rounding?** Here it doesn't, since that would change each allowance's capacity. At its worst, a full 1 MiB depot takes about 1% more than that of the process's memory.

## Rules that must always hold
1. Equal stacks get the same handle from a depot, whichever thread they come from and whatever was recorded in between.
2. A handle from `record` expands to the stack that was recorded, unless it's marked as shortened. Then it expands to the longest prefix that the depot has, and the depot is full.
3. No time is lost or counted twice, even when the depot is full, merged or saved.
4. A function counts once for each sample in its inclusive time, however often it's on the stack.
5. A depot never grows past its allowance.
6. The frames that a stack shares with its thread's previous one aren't looked up, within the options `threads` and `remembered_depth`. A shortened stack's first missing frame is looked up each time.
7. A call that's refused changes nothing that was recorded.

## Other rules
- A stack that only partly fits takes the room that's left, and nothing is ever evicted to make more.
- Different stacks that are cut at the same prefix share one shortened handle.
- A shortened sample's time counts as the own time of its last stored function, and that row's `shortened` says how much.
- A shortened sample stays marked when it's merged into a depot that has room.
- When a merge runs out of room, the stacks that the other depot stored first are the ones that are kept.
- An empty stack is a whole sample. Its time belongs to no function.
- A sample with a time of 0 is stored and gets a handle. Its functions have rows in a report, but `each_stack` skips a stack with no time.
- Saved bytes have stacks and times, and not the options or the remembered stacks. Damaged bytes are refused whole.
