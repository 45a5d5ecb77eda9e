# call_stack_depot
This is a Stet package for profilers. It turns millions of sampled call stacks into four-byte handles, and reports the time spent in and beneath each function, within a fixed memory allowance.

A depot stores each pair of caller and frame once. It remembers each thread's previous stack, so it only looks up the frames that differ. Once it's full, it charges a sample to the longest prefix that it has, and marks that sample's handle as shortened.

## Getting started
In your program's folder, run `stet add PATH/TO/THIS/FOLDER profiling/call_stack_depot`. Put this in src/main.stet, and run it with `stet run`.

```stet
import profiling/call_stack_depot { Depot }

// allow(lost-edit): its depots aren't copies
fn main() {
  var depot = Depot.new(64 << 20)  // 64 MiB, which is room for about 640,000 frames.

  // A sample has a thread's id, its frames with the outermost caller first, and a time.
  handle = depot.record(1, [10, 20, 20, 30], time: 5)
  _ = depot.record(2, [10, 20], time: 2)
  Console.print("{depot.expand(handle)}, shortened: {handle.is_shortened()}")

  // Another run can add these bytes to its own depot.
  var combined = Depot.new(64 << 20)
  combined.merge_bytes(depot.to_bytes())
  for row in combined.report() {
    Console.print("function {row.function}: {row.own} in it, {row.beneath()} beneath it")
  }
}
```
```text
[10, 20, 20, 30], shortened: false
function 20: 2 in it, 5 beneath it
function 10: 0 in it, 7 beneath it
function 30: 5 in it, 0 beneath it
```

**The `allow(lost-edit)` comment silences a false warning.** A copy of a depot takes a whole allowance of memory, so Stet refuses to make one in your code unless you write `copy depot`. The same rule has it warn about a change to a local depot that's never stored or returned, in case that depot is a copy. If you made it yourself, nothing is lost.

A frame is any u64, and a time is a whole number in a unit of your choice. If your unwinder gives the innermost frame first, reverse its frames. A depot has one owner, so one collector passes it the samples of every thread. demo/main.stet is a longer example.

A program that makes a depot gets Stet's full runtime, which keeps empty depots small, though the package starts no threads. That adds about 1 MB on Linux, so this example builds to 1.2 MB, and a release checks less of the program's machine code. **A build for another machine needs that machine's full runtime too,** and fails if your toolchain doesn't have it.

## Running for a long time
A full depot stays full until you trim it, and its times add up until you start a new window. This profiler reports each period separately, makes room for the next, and keeps the stacks of its live allocations.

```stet
import profiling/call_stack_depot { Depot, Handle }

// allow(lost-edit): its depots aren't copies
fn main() {
  var depot = Depot.new(64 << 20)
  var live: List<Handle> = [depot.record(1, [10, 99], time: 0)]  // Where an allocation was made.
  for period in 1..=3 {
    for n in 0..400_000 { _ = depot.record(1, [10, u64(period), u64(n)]) }
    for row in depot.report().first_items(1) {
      Console.print("period {period}: {row.inclusive} under function {row.function}")
    }

    map = depot.trim(depot.capacity() / 4, held: live)
    for edit handle in live {
      handle = map.get(handle) else panic("the map has each old handle")
    }

    depot.new_window()
  }

  Console.print("{depot.expand(live[0])}")
}
```
```text
period 1: 400000 under function 1
period 2: 400000 under function 2
period 3: 400000 under function 3
[10, 99]
```

A trim keeps the held handles' stacks, and gives the rest of its limit to the heaviest other frames. A frame weighs the time of the stack that ends in it, and of every stored stack that begins with that one. In a tie, the frame that was stored first wins.

- **Put every handle that you keep through each trim's map, once, even if it was held.** The kept frames are numbered afresh, so an old handle may stand for a different stack.
- Report before you trim. A dropped stack's time goes to its longest kept prefix, marked as shortened, and stays there even if the stack is stored again.
- Trim before you start a new window. Just after one, every frame weighs 0, so a trim keeps the oldest.
- A trim fails with `HeldOutOfRange` if a held handle is out of the depot's range, and with `HeldDontFit` if the held stacks need more frames than the limit. That failure says how many are `needed`, so you can try again.

## Calls and options
| Call | What it does |
|-|-|
| `Depot.new(bytes, options)` | It reserves all of the depot's memory. `allowance_for(frames, options)` says how much to ask for. |
| `record(thread, stack, time)` | It charges a sample, and returns its handle. |
| `expand(handle)`, `expand_into(handle, edit list)` | They give a handle's frames. |
| `time_of(handle)`, `each_stack(visit)` | They give each stack's time, as for a flame graph. `each_stack` skips the stacks that have none. |
| `report(function_of)` | It gives each function's times, with the longest `inclusive` time first. A shortened sample counts as the `own` time of its last stored function, and `shortened` says how much that is. If frames are addresses, `function_of` says which function each is in. |
| `trim(limit, held)` | It keeps at most `limit` frames, and returns a map from old handles to new ones. |
| `new_window()` | It sets every time to 0, including the totals. |
| `merge(other, translate, rate)` | It adds another depot, and returns a map from that one's handles to this one's. If the runs had different addresses, `translate` converts the other's. |
| `to_bytes()`, `merge_bytes(bytes, translate, rate)` | They do the same between processes. The format is at the top of saved.stet. |
| `handle(number)` | It turns a stored `handle.number` back into a handle. |
| `size()`, `capacity()`, `reused_frames()` | They say how many frames are stored, would fit, and needed no lookup. |
| `total_time()`, `shortened_time()`, `unattributed_time()` | They give the time of all samples, of the shortened ones, and of those with no stored frame. |

| Option | Default | What it sets |
|-|-|-|
| `threads` | 64 | This many threads' previous stacks are sure to be remembered. A large depot remembers more: about 660 with 64 MiB, and 1,024 with 128 MiB. Past that, new threads push others out, and recording is slower. A thread that has ended still counts. |
| `remembered_depth` | 512 | This many frames of each are remembered. Deeper ones are looked up every time. |
| `max_functions` | No limit | A report with more functions than this fails. A limit leaves more room for frames. Functions with no time count too, so a new window doesn't help, and only a trim removes any. |
| `seed` | 0 | This is the hash's seed, and it never changes a result. |

## What to watch out for
- **A handle doesn't say where it's from.** One from another depot, or one that missed a trim's map, is only noticed if it's out of range. Then `expand` and `time_of` panic.
- **A number that's out of range stops the program.** That goes for a negative time, as from a clock that stepped back, a negative limit for a trim, a rate with a 0 in it, and an allowance that the system refuses.
- **Choose the `seed` at random if someone you don't trust supplies frames or saved bytes.** With a seed that they know, a few MB of crafted frames can take over a minute.
- **One saved run can stop all recording.** A depot's total time can't pass 2^63 - 1, and 19 bytes can use all of that. Each later sample that has time then fails with `TimeOverflow`, until a new window. To learn the total of bytes that you don't trust, merge them into a spare depot first.
- **Generic code still copies depots without a word,** as `List.filled` and `filter` do. Make a list of depots with `List.filled_by`.
- **A depot that's made after another was dropped can take its whole allowance at once,** because Stet reuses that memory and has to clear it. If processes come and go, reuse their depots: `trim(0)` and then `new_window()` empties one.

## More about merging
### When the depot fills
If a merge has less room than the other depot has frames, the frames that have time are stored first, and then the rest, such as those of an earlier window. A frame has time if it weighs more than 0, before any rate is applied. Within each group, the other's order decides, however little time a frame has. To keep the heaviest instead, trim the other before you merge it.

### When the runs have different units
A depot doesn't know its unit, and nor do saved bytes. So give the merge a rate, which is so many of this depot's units for so many of the other's. The default is 1 for 1, and merging three runs at 1 for 3 averages them.

```stet
import profiling/call_stack_depot { Depot, Rate }

// allow(lost-edit): its depots aren't copies
fn main() {
  var micros = Depot.new(1 << 20), ticks = Depot.new(1 << 20)
  _ = micros.record(1, [10, 20], time: 3)
  _ = ticks.record(1, [10, 30], time: 2400)  // Of a 2.4 GHz clock.

  var nanos = Depot.new(1 << 20)
  nanos.merge(micros, rate: Rate { ours: 1000, theirs: 1 })
  nanos.merge_bytes(ticks.to_bytes(), rate: Rate { ours: 5, theirs: 12 })
  for row in nanos.report() { Console.print("function {row.function}: {row.inclusive} ns") }
}
```
```text
function 10: 4000 ns
function 20: 3000 ns
function 30: 1000 ns
```

Both numbers are from 1 to 2^32 - 1. Check one that comes from outside with `UnitCount.of(n)`, which returns none for any other.

A time that doesn't convert exactly goes up or down by a fair draw, so one that's 0.3 past a whole number goes up about 3 times in 10. The draws depend only on the run's times and their order.

- **A function's time is only near its exact value on average.** A sum of n inexact times is usually within √n units, and very seldom more than 2√n out. That isn't a bound, since a run that's crafted against the draws can be out by nearly n.
- **Small times can be lost.** A function with a few stacks of less than a unit each can get nothing, or several times its due. Each merge also rounds by itself, so three runs with a total of 1 average to 0. If your times are counts of samples, merge into a finer unit, as with 1,000 for 3.

### When the depots are in a list
`depots[0].merge(depots[i])` doesn't build, since Stet would have to copy `depots[i]`. Take one depot out with `depots.remove(0)` and merge the others into it, or leave them all in place and write `depots[..i][0].merge(depots[i])`. Neither copies anything.

## Memory and speed
A frame costs 48 bytes of the allowance, and space to report a function costs 56. Without `max_functions`, there's space for a function for each frame. The remembered stacks cost 0.4 MB by default, and the allocator can add some 50 KB. What a call returns is outside the allowance, such as a map, which has 4 bytes for each old frame.

A depot only touches the memory that it needs, which is usually 18 to 34 bytes for each stored frame. An empty one of 32 MiB or more takes at most about 1 MiB, and a smaller one up to 5 MiB.

In bench/main.stet, two runs of a server each record ten million samples of 40 to 200 frames, with 3.1 million distinct frames. The second is saved and merged into the first. These times are medians from one core of a shared Xeon, and vary by a third or more.

| | 1 GiB depots | 64 MiB depots, which fill |
|-|-|-|
| Record a sample, from 32 threads | 190 ns | 160 ns |
| Record a sample, from 256 threads | 220 ns | 180 ns |
| Save | 75 ms | 15 ms |
| Merge the bytes | 330 ms | 55 ms |
| Report | 410 ms | 50 ms |
| Expand a handle | 360 ns | 320 ns |
| The whole job | 5.3 s | 3.8 s |
| The process's peak memory | 155 MiB | 52 MiB |

- With no hot paths, a sample takes from 110 ns to over 500 ns as the depot grows to 21 million frames (bench/scattered.stet).
- The `record` that makes the index double takes about 5 ms for each million stored frames, or up to 30 in a very large and bushy depot.
- Trimming a full depot to half pauses for 15 to 35 ms with 64 MiB, and for 0.5 to 1 s with 1 GiB. A new window takes about a thirtieth as long (bench/pauses.stet).
- Merging a full 64 MiB depot into an empty one takes about 25 ms, or 40 ms from bytes. A rate adds about 7 ms, and having room for only half adds 5 to 20 ms (bench/merges.stet).

## What's proved
These hold for every depot that a caller can make, with any options. proved.stet states the rules that take several calls.

- **Equal stacks get the same handle,** from any threads, whatever comes in between except a trim. Different stacks only share a handle that's marked as shortened.
- **Until the next trim, a handle from `record` expands to its stack,** or is marked and expands to the longest prefix that the depot has. When a trim or a merge returns, the same goes for the handle that its map gives for an old handle's stack, which a merge translates. `record` and a merge only shorten a stack if the depot is full, and no map takes a mark away.
- **No time is lost or counted twice.** `record` adds exactly its sample's time to the total and to the handle that it returns. A trim, or a merge without a rate, moves exactly each old handle's time to the handle that the map gives for it.
- **A report is exact.** It has one row for each function on a stored stack, and a sample counts once in a function's inclusive time, however often it recurses. A report changes no stack and no time, even if it's refused.
- **A trim keeps exactly `limit` frames,** or all of them if there are fewer. It chooses them as described above, and numbers them in their old order with no gaps. Its map answers for each old handle and no other, and the capacity and `reused_frames()` stay.
- **A new window sets every time to 0,** and changes no stack, handle or remembered stack, nor `reused_frames()`.
- **A merge stores the other's new stacks while there's room,** and nothing else. They go in the other's order, apart from the rule above for a depot that fills, so no frame with time is left out for one with none. Merging a depot's saved bytes gives the same stacks, times and map.
- **A rate changes only the times that are added.** Each is exact if it converts exactly, and is otherwise the number just below or just above. Their total goes to the nearest unit. Equal rates, such as 5 for 12 and 10 for 24, give the same times.
- **A refused sample, merge or trim changes no stack, time or remembered stack.** A sample or a merge is refused just if the total would pass its limit, or if bytes have a wrong format or checksum, which those from `to_bytes` never do. A trim is refused just for the two reasons above.
- **A depot has room for as many frames as `allowance_for` says,** up to 2^31 - 1. In a native build, recording, adding up a report and starting a new window never allocate, apart from what your `function_of` does.
- **A lookup in the hash table, a trim and a new window always end without a panic,** as long as the system has memory for a trim's map. No bytes can make the check of their format panic.

Apart from that last point, the proofs don't rule out a panic or an endless loop, and most indexes are checked at run time. They suppose that arguments are in range, and those about reports and merges suppose that `function_of` and `translate` change nothing and use no ports. They rely on the claims of Stet's own varints, CRC and sorting. `stet prove` in a program that uses this package proves some of this again, which takes about 20 s on four cores the first time.

## What's only tested
The tests compare the package with two plain models on generated samples, one of them down to each handle's number and saved byte (tests/whole_job.tests). The scripts in test/ record, merge and trim millions of frames, and run this page's examples. `stet test --scripts` runs them all, and they're all that stands behind these:
- A depot's real memory stays within its allowance, and a merge or a trim allocates only its map. Empty depots take little resident memory, and your code can't copy one without saying so.
- Finding a thread's remembered stack, expanding, reporting, saving and merging come to an end, and don't panic.
- The frames that a thread's stack shares with its previous one aren't looked up.
- `record` numbers new stacks in the order that it stores them.
- A report is only refused if it has more than `max_functions` functions. Its rows are in order, and none is for a function that's on no stack.
- `function_of` and `translate` are called once for each frame, and frames are used as they are if you leave them out.
- `each_stack` visits each handle that has time, once.
- A rate's draws are fair, so that the errors in a function's time mostly cancel.
- A trim's pause doesn't grow with the stacks' depth, and a refusal has the right handle or count.
- Searches of the index are short, whichever seed you choose, and a seed spreads frames that were crafted to collide without it. The hash isn't a cryptographic one.
