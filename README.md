# call_stack_depot
Turns millions of sampled call stacks into four-byte handles, and reports the time spent in and beneath each function, within a fixed memory allowance. It's a Stet package for profilers.

Each pair of caller and frame is stored once, in a flat hash table. Each thread's previous stack is remembered, so only the frames that differ are looked up. Once the depot is full, a sample is charged to its longest stored prefix, and its handle is marked as shortened. A profiler that runs for long can trim cold stacks to make room, and start a new window for each period.

## Using it
Add the package with `stet add PATH/TO/THIS/FOLDER profiling/call_stack_depot`.

```stet
import profiling/call_stack_depot { Depot }

fn main() {
  var depot = Depot.new(64 << 20)  // 64 MiB, which is room for about 640,000 frames.

  // A sample has a thread's id, its frames with the outermost caller first, and a time.
  handle = depot.record(1, [10, 20, 20, 30], time: 5)
  _ = depot.record(2, [10, 20], time: 2)
  Console.print("{depot.expand(handle)}, shortened: {handle.is_shortened()}")

  // Another run can add these bytes to its own depot.
  var combined = Depot.new(64 << 20)
  combined.merge_bytes(depot.to_bytes())
  for row in combined.report() {
    Console.print("function {row.function}: {row.own} in it, {row.beneath()} beneath it")
  }
}
```
```text
[10, 20, 20, 30], shortened: false
function 20: 2 in it, 5 beneath it
function 10: 0 in it, 7 beneath it
function 30: 5 in it, 0 beneath it
```

A frame is any u64, and time is a whole number in a unit of your choice. If your unwinder gives the innermost frame first, reverse its frames. A depot has one owner, so a collector passes it the samples of every thread. For a longer example, build the demo with `stet build demo/main.stet -o tmp/demo`, and run `tmp/demo`.

| Call | What it does |
|-|-|
| `Depot.new(bytes, options)` | Reserves all of the depot's memory, and the program stops if the system refuses it. `allowance_for(frames, options)` says how much to ask for. |
| `record(thread, stack, time)` | Charges a sample, and returns its handle. |
| `expand(handle)`, `expand_into(handle, edit list)` | Gives a handle's frames. Use a handle only with the depot that it came from, and map it after each trim. |
| `time_of(handle)`, `each_stack(visit)` | Gives each stack's time, as for a flame graph. |
| `report(function_of)` | Gives each function's `own`, `inclusive` and `shortened` time, longest inclusive time first. If frames are addresses, `function_of` says which function each is in. |
| `merge(other, translate, rate)` | Adds another depot, and returns a map from its handles to this one's. If the runs had different addresses, `translate` converts the other's. If they had different units, `rate` converts its times. |
| `to_bytes()`, `merge_bytes(bytes, translate, rate)` | Does the same between processes. The format is at the top of saved.stet. |
| `trim(limit, held)` | Keeps at most `limit` frames, and returns a map from old handles to new ones. See below. |
| `new_window()` | Sets every time to 0, including the totals. Stacks, handles, remembered stacks and `reused_frames()` stay. |
| `handle(number)` | Turns a stored `handle.number` back into a handle. |
| `size()`, `capacity()`, `reused_frames()` | Says how many frames are stored, would fit, and needed no lookup. |
| `total_time()`, `shortened_time()`, `unattributed_time()` | Gives the time of all samples, the shortened ones, and those with no stored frame. |

| Option | Default | What it sets |
|-|-|-|
| `threads` | 64 | How many threads' previous stacks are sure to be remembered. A large depot remembers more: about 660 with 64 MiB, and 1,024 with 128 MiB. Past that, threads work more slowly. A thread that has ended still counts. |
| `remembered_depth` | 512 | How many frames of each are remembered. Deeper ones are looked up every time. |
| `max_functions` | No limit | The most functions in a report. A limit leaves more room for frames, but a report that passes it fails. Functions with no time count too, so a new window doesn't help, and only a trim removes any. |
| `seed` | 0 | The hash's seed. Choose it at random if someone you don't trust supplies frames or saved bytes. With a seed that they know, a few MB of crafted frames can take a minute. |

## Merging into a depot that fills
If the new stacks don't all fit, the room goes first to the frames that have time, and then to the rest, such as those of an earlier window. A frame has time if it weighs more than 0 in the other depot, as in a trim, before any rate is applied. In each group, the one that the other stored first wins, however little time it has. To keep the heaviest instead, trim the other before you merge it.

A merge that has some room, but less than the other's `size()`, reads the other three times. That takes about 1.7 times as long as one pass (bench/merges.stet), and no more memory.

## Merging a list of depots
Take one depot out of the list, and merge the others into it. With 20 nearly empty depots of 1 GiB, that takes about 1 ms.

```stet
import profiling/call_stack_depot { Depot }

fn main() {
  var depots = List.filled_by(20, _ => Depot.new(1 << 30))
  for edit depot in depots { _ = depot.record(1, [1, 2, 3]) }

  var all = depots.remove(0)
  for other in depots { all.merge(other) }
  Console.print("{all.total_time()}")
}
```
```text
20
```

`depots[0].merge(depots[i])` is refused when it's built, since Stet would have to copy `depots[i]`. To leave them all in the list, write `depots[..i][0].merge(depots[i])`, which copies nothing.

A copy takes a whole allowance of resident memory, so your code only makes one where it says `copy depot`. Generic code that copies its items, as `List.filled` and `filter` do, still copies depots.

The same rule has `stet check` warn, with `lost-edit`, of a change to a depot in a local variable that's never stored or returned, as in these examples. If you made that depot yourself, nothing is lost. To silence it, write `// allow(lost-edit): its depots aren't copies` above the function.

## Merging a run that was timed in another unit
A depot doesn't know its unit, and nor do saved bytes. So give the merge a rate: so many of this depot's units for so many of the other's.

```stet
import profiling/call_stack_depot { Depot, Rate }

fn main() {
  var micros = Depot.new(1 << 20), ticks = Depot.new(1 << 20)
  _ = micros.record(1, [10, 20], time: 3)
  _ = ticks.record(1, [10, 30], time: 2400)  // Of a 2.4 GHz clock.

  var nanos = Depot.new(1 << 20)
  nanos.merge(micros, rate: Rate { ours: 1000, theirs: 1 })
  nanos.merge_bytes(ticks.to_bytes(), rate: Rate { ours: 5, theirs: 12 })
  for row in nanos.report() { Console.print("function {row.function}: {row.inclusive} ns") }
}
```
```text
function 10: 4000 ns
function 20: 3000 ns
function 30: 1000 ns
```

- Without a rate, it's 1 for 1. To average three runs, merge each at 1 for 3.
- Both numbers have the type `UnitCount`, which is from 1 to 2^32 - 1. Building a `Rate` from any other number panics, so check one that comes from outside with `UnitCount.of(n)`, which returns none for it.
- A time that doesn't convert exactly becomes the number just below or just above, by a fair draw: one that's 0.3 past a whole number goes up about 3 times in 10, wherever it is in a pattern. Each draw makes up for those before it, so a run's total is only rounded once, to the nearest unit. The draws depend only on the run's times and their order, so the same run at the same rate always gives the same times, whatever the seed.
- **A function's time is only near its exact value on average.** If it adds up n inexact times, it's usually within √n units, and very seldom more than 2√n out. For 10,000 stacks those are 100 and 200. The same goes for any other sum, such as the shortened time. That isn't a bound: a run that's crafted against the draws can be out by nearly n.
- So a function with a few stacks of less than a unit each can get nothing, or several times its due, and `each_stack` skips the stacks that round to 0. Each merge also rounds by itself, so equal runs repeat one error, and three runs with a total of 1 average to 0. If your times are small, as counts of samples are, merge into a finer unit, as with 1,000 for 3.
- A merge fails with `TimeOverflow` if the converted total doesn't fit, and then changes nothing.

A rate adds about 5 ms to the merge of a full 64 MiB depot, which is 20 to 30% (bench/merges.stet).

## Running for a long time
A full depot stays full until you trim it, and its times add up until you start a new window. This profiler reports each period separately, makes room for the next, and keeps the stacks of its live allocations.

```stet
import profiling/call_stack_depot { Depot, Handle }

fn main() {
  var depot = Depot.new(64 << 20)
  var live: List<Handle> = [depot.record(1, [10, 99], time: 0)]  // Where an allocation was made.
  for period in 1..=3 {
    for n in 0..400_000 { _ = depot.record(1, [10, u64(period), u64(n)]) }
    for row in depot.report().first_items(1) {
      Console.print("period {period}: {row.inclusive} under function {row.function}")
    }

    map = depot.trim(depot.capacity() / 4, held: live)
    for edit handle in live {
      handle = map.get(handle) else panic("the map has each old handle")
    }

    depot.new_window()
  }

  Console.print("{depot.expand(live[0])}")
}
```
```text
period 1: 400000 under function 1
period 2: 400000 under function 2
period 3: 400000 under function 3
[10, 99]
```

**After a trim, an old handle is wrong without the map, even if it was held.** The kept frames are numbered afresh, so it may stand for a different stack, and the depot only notices if it's out of range. Put every handle that you keep through each trim's map, once.

- A trim keeps the held handles' stacks, and gives the rest of the limit to the heaviest other frames. A frame weighs the time of the stack that ends in it, and of every stored stack that begins with that. In a tie, the one stored first wins.
- A dropped stack's time goes to its longest kept prefix, marked as shortened, and the map gives that prefix's marked handle. So report before you trim. If the stack returns, it's stored anew, and its earlier time stays with the prefix.
- Trim before you start a new window. Just after one, every frame weighs 0, so a trim keeps the oldest.
- A trim fails with `HeldOutOfRange` if a held handle is out of the depot's range, and with `HeldDontFit` if the held stacks need more frames than the limit. Then nothing changes. `HeldDontFit` says how many are `needed`, so you can try again with that limit.

**Trimming a full 64 MiB depot to half pauses for about 23 ms** with a server's stacks, and for about 15 to 30 ms with very deep, bushy or wide ones. A new window takes about 1 ms. The pause grows with the stored frames and the held handles, and not with the stacks' depth. A full 1 GiB depot doesn't fit in the processor's cache, and takes 0.5 to 1 s. These are medians from bench/pauses.stet, on a shared Xeon where some runs took half as long again.

## Memory and speed
A frame costs 48 bytes of the allowance, and space to report a function costs 56. Without `max_functions` there's space for a function for each frame. The remembered stacks cost 12 bytes a frame, or 0.4 MB by default. What a call returns is yours, and is outside the allowance: an expanded stack, saved bytes, or a map, which has 4 bytes for each frame of the depot that was merged in or trimmed.

That's the worst case, and a large depot only touches the memory that it needs. A stored frame usually takes about 18 bytes, and 3 more once there's been a report, or 8 more after a trim. Shortened samples add up to 8. The allowance counts the bytes that a depot asks for, and the allocator's rounding can add some 50 KB.

An empty depot of 32 MiB or more takes at most about 1 MiB of resident memory, and a smaller one up to 5 MiB. A hundred of 64 MiB take 23 MiB in all (bench/many.stet). Two things come with that:
- **A depot that's made after another was dropped can take its whole allowance,** because Stet reuses that memory and has to clear it. If processes come and go, reuse their depots: `trim(0)` and then `new_window()` empties one.
- It takes Stet's full runtime, so a program that makes a depot gets that one, as it would by using tasks. That adds about 1.4 MB to a program on Linux, and its release checks less of its machine code. The package starts no threads.

bench/main.stet times a profiler's whole job. Two runs of a server record ten million samples each, of 40 to 200 frames, and have 3.1 million distinct frames each. The second is saved and merged into the first. These are medians from one core of a shared 2.7 GHz Xeon, and vary by about a quarter between runs.

| | 1 GiB depots | 64 MiB depots, which fill |
|-|-|-|
| Record a sample, from 32 threads | 175 ns | 145 ns |
| Record a sample, from 256 threads | 200 ns | 150 ns |
| Save | 70 ms | 15 ms |
| Merge the bytes | 310 ms | 45 ms |
| Report | 410 ms | 35 ms |
| Expand a handle | 350 ns | 220 ns |
| The whole job | 4.9 s | 3.2 s |
| The process's peak memory | 156 MiB | 52 to 57 MiB |

Recording mostly waits for memory, so it depends on how many samples leave the hot paths. bench/scattered.stet has none of those paths, and takes from 75 ns a sample with 57,000 frames stored to 580 ns with 21 million. bench/unusual.stet has tiny, very deep and very wide loads.

The hash table's index doubles as it fills, inside the allowance. The `record` that sets that off takes a few milliseconds for each million frames that are stored, or about 30 in a very large and bushy depot.

## What's proved
These hold for every depot that a caller can make, with any options, including one that has been trimmed or has started a new window. The rules that take several calls are in proved.stet, and the lemmas are in proofs/.

**Handles**
- Equal stacks get the same handle, whichever threads they come from, and whatever is recorded, merged or reported in between, even across windows. For handles, a trimmed depot counts as a new depot. Different stacks only share a handle that's marked as shortened.
- Until the next trim, a handle from `record` expands to its stack, or is marked and expands to the longest prefix that the depot has. It's only marked if the stack didn't fit and the depot is now full.
- Looking up a frame in the hash table always ends without a panic, however full the depot is.

**Time**
- `record` adds exactly its sample's time to the total and to the handle that it returns, and to no other handle. It's refused only if the total would pass 2^63 - 1, and then changes nothing.
- A report has exactly one row for each function on a stored stack, with exactly its own, inclusive and shortened time, and the time beneath it. A sample counts once in a function's inclusive time, however often it recurses. A report changes no stack and no time, even if it's refused.

**Merging and saving**
- Merging a depot and merging its saved bytes give the same stacks, times and map.
- Each handle keeps its own time, unconverted, and gains just the time of the other's handles that the map turns into it. Without a rate, those times and the other's total are added exactly.
- With a rate, each of the other's times is added exactly if it converts exactly, and otherwise as the number just below or just above. The total gains the other's converted total, to the nearest unit. Equal rates, such as 5 for 12 and 10 for 24, give the same times.
- A merge stores the other's new stacks while there's room, and stores nothing else. They go in the order that the other stored them, but those that have time go first if there's less room than the other has frames. So a merge never stores a frame with no time while leaving out one that has time. If it's accepted, the stored stacks, their handles and marks, and the map are the same at every rate.
- The map gives each of the other's handles its translated stack, or the longest stored prefix if the depot is full. A handle that was marked stays marked.
- A merge is refused just if the new total would pass 2^63 - 1, or if it's given bytes with a wrong format or checksum. A refused merge changes nothing.
- Bytes from `to_bytes` always have the right format and checksum. `merge_bytes` checks both first, and no bytes can make that check panic. If the bytes pass, it adds the times that they have, by the rules above.

**Trims and windows**
- A trim loses no time and counts none twice. Each new handle has exactly the time of the old handles that the map turns into it.
- The map answers for each old handle, and for no other. A mapped handle expands to its old stack, or is marked and expands to the longest kept prefix. A held one keeps its stack, and a marked one stays marked.
- A trim keeps exactly `limit` frames, or all of them if there are fewer, and numbers them in their old order with no gaps. It keeps the held stacks' frames, and then the heaviest of the rest. In a tie, it keeps the one stored first.
- A trim is refused just if a held handle is out of range or the held stacks don't fit, and its failure's type says which. Then it changes no stack, time or remembered stack. It never changes the capacity or the count of reused frames.
- A new window sets every time to 0, and changes no stack, handle or remembered stack, nor the count of reused frames.
- A trim and a new window always end without a panic, as long as the system has memory for a trim's map.

**Memory**
- A depot gets room for as many frames as `allowance_for` says will fit, up to 2^31 - 1. That its real memory stays within the allowance is only tested.
- Recording a sample, adding up a report and starting a new window never allocate, in a native build. What your `function_of` does is up to you.

### Where the proofs stop
- They're about calls that return or are refused. Except where it says so above, they don't rule out a panic or a loop that never ends, and most indexes are checked at run time. `expand` and `time_of` also check at run time that a handle is in the depot's range.
- They're about arguments that are in range. A negative time for `record`, or a negative limit for `trim`, panics at the call.
- With a rate, they keep each stack's time and the total near their exact values. A function's time adds up its stacks' rounding errors, and that those mostly cancel is only tested.
- What's said of a report's rows, of translated stacks and of a merge's times supposes that `function_of` and `translate` change nothing and use no ports.
- They rely on the claims of Stet's own libraries, for varints, the CRC and sorting.
- `stet prove` in a program that uses this package proves much of this again, which takes about a minute the first time.

## What's only tested
The package is compared with a plain model on generated samples, with a plain depot on a server's samples and generated ones, down to each handle's number and saved byte (tests/whole_job.tests), and with separate sums on two million samples (test/millions.stet). Trims, windows and rates are compared with both, and test/large_trims.stet and test/large_rates.stet trim and merge depots of up to three million frames. Those and the other tests are all that stands behind these:
- Finding a thread's remembered stack, expanding, reporting, saving and merging come to an end, and don't panic.
- The frames that a thread's stack shares with its previous one aren't looked up.
- A report is only refused if it has more than `max_functions` functions. Its rows are in order, none is for a function that's on no stack, and it calls `function_of` once for each stored frame.
- `each_stack` visits each handle that has time, once.
- Stacks in a regular pattern share a rate's rounding fairly (tests/fair_rounding.tests).
- Which number `record` gives a new stack's handle.
- Frames are used as they are if you leave out `function_of` or `translate`, and a merge calls `translate` once for each frame.
- The calculated size of a depot matches the heap, and a merge or a trim allocates only its map. Empty depots take little resident memory (test/resident.sh), and a program can't copy one without saying so (test/copies.sh).
- A trim's pause doesn't grow with the stacks' depth, and a refusal has the right handle or count.
- Searches of the index are short, whichever seed you choose.
- The option `seed` spreads frames that were crafted to collide without it, both in the index and in a report. The hash isn't a cryptographic one.
