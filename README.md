# call_stack_depot
Turns millions of sampled call stacks into four-byte handles, and reports the time spent in and beneath each function, within a fixed memory allowance. It's a Stet package for profilers.

Each pair of caller and frame is stored once, in a flat hash table. Each thread's previous stack is remembered, so only the frames that differ are looked up. Once the depot is full, a sample is charged to its longest stored prefix, and its handle is marked as shortened.

## Using it
Add the package with `stet add PATH/TO/THIS/FOLDER profiling/call_stack_depot`.

```stet
import profiling/call_stack_depot { Depot }

fn main() {
  var depot = Depot.new(64 << 20)  // 64 MiB, which is room for about 640,000 frames.

  // A sample has a thread's id, its frames with the outermost caller first, and a time.
  handle = depot.record(1, [10, 20, 20, 30], time: 5)
  _ = depot.record(2, [10, 20], time: 2)
  Console.print("{depot.expand(handle)}, shortened: {handle.is_shortened()}")

  // Another run can add these bytes to its own depot.
  var combined = Depot.new(64 << 20)
  combined.merge_bytes(depot.to_bytes())
  for row in combined.report() {
    Console.print("function {row.function}: {row.own} in it, {row.beneath()} beneath it")
  }
}
```
```text
[10, 20, 20, 30], shortened: false
function 20: 2 in it, 5 beneath it
function 10: 0 in it, 7 beneath it
function 30: 5 in it, 0 beneath it
```

A frame is any u64, and time is a whole number in a unit of your choice. If your unwinder gives the innermost frame first, reverse its frames. A depot has one owner, so a collector passes it the samples of every thread. For a longer example, build the demo with `stet build demo/main.stet -o tmp/demo`, and run `tmp/demo`.

| Call | What it does |
|-|-|
| `Depot.new(bytes, options)` | Reserves all of the depot's memory, and the program stops if the system refuses it. `allowance_for(frames, options)` says how much to ask for. |
| `record(thread, stack, time)` | Charges a sample, and returns its handle. |
| `expand(handle)`, `expand_into(handle, edit list)` | Gives a handle's frames. Use a handle only with the depot that it came from. |
| `time_of(handle)`, `each_stack(visit)` | Gives each stack's time, as for a flame graph. |
| `report(function_of)` | Gives each function's `own`, `inclusive` and `shortened` time, longest inclusive time first. If frames are addresses, `function_of` says which function each is in. |
| `merge(other, translate)` | Adds another depot, and returns a map from its handles to this one's. If the runs had different addresses, `translate` converts the other's. |
| `to_bytes()`, `merge_bytes(bytes, translate)` | Does the same between processes. The format is at the top of saved.stet. |
| `handle(number)` | Turns a stored `handle.number` back into a handle. |
| `size()`, `capacity()`, `reused_frames()` | Says how many frames are stored, would fit, and needed no lookup. |
| `total_time()`, `shortened_time()`, `unattributed_time()` | Gives the time of all samples, the shortened ones, and those with no stored frame. |

| Option | Default | What it sets |
|-|-|-|
| `threads` | 64 | How many threads' previous stacks are sure to be remembered. A large depot remembers more: about 660 with 64 MiB, and 1,024 with 128 MiB. Past that, threads work more slowly. A thread that has ended still counts. |
| `remembered_depth` | 512 | How many frames of each are remembered. Deeper ones are looked up every time. |
| `max_functions` | No limit | The most functions in a report. A limit leaves more room for frames, but a report that passes it fails. |
| `seed` | 0 | The hash's seed. Choose it at random if someone you don't trust supplies frames or saved bytes. With a seed that they know, a few MB of crafted frames can take a minute. |

## Memory and speed
A frame costs 48 bytes of the allowance, and space to report a function costs 56. Without `max_functions` there's space for a function for each frame. The remembered stacks cost 12 bytes a frame, or 0.4 MB by default. What a call returns is yours, and is outside the allowance: an expanded stack, saved bytes, or a merge's map, which has 4 bytes for each of the other depot's frames.

That's the worst case, and a depot of more than a few MiB only touches the memory that it needs. A stored frame usually takes about 18 bytes, and 3 more once there's been a report. Shortened samples add up to 8. The allowance counts the bytes that a depot asks for, and the allocator's rounding can add some 20 KB.

bench/main.stet times a profiler's whole job. Two runs of a server record ten million samples each, of 40 to 200 frames, and have 3.1 million distinct frames each. The second is saved and merged into the first. These are medians from one core of a shared 2.7 GHz Xeon, and vary by about a quarter between runs.

| | 1 GiB depots | 64 MiB depots, which fill |
|-|-|-|
| Record a sample, from 32 threads | 175 ns | 145 ns |
| Record a sample, from 256 threads | 200 ns | 150 ns |
| Save | 70 ms | 15 ms |
| Merge the bytes | 310 ms | 45 ms |
| Report | 410 ms | 35 ms |
| Expand a handle | 350 ns | 220 ns |
| The whole job | 4.9 s | 3.2 s |
| The process's peak memory | 151 MiB | 46 to 57 MiB |

Recording mostly waits for memory, so it depends on how many samples leave the hot paths. bench/scattered.stet has none of those paths, and takes from 75 ns a sample with 57,000 frames stored to 580 ns with 21 million. bench/unusual.stet has tiny, very deep and very wide loads.

The hash table's index doubles as it fills, inside the allowance. The `record` that sets that off takes a few milliseconds for each million frames that are stored, or about 30 in a very large and bushy depot.

## What's proved
These hold for every depot that a caller can make, with any options. The rules that take several calls are in proved.stet, and the lemmas are in proofs/.

**Handles**
- Equal stacks get the same handle, whichever threads they come from, and whatever is recorded, merged or reported in between. Different stacks only share a handle that's marked as shortened.
- A handle from `record` always expands to its stack, unless it's marked. Then it expands to the longest prefix that the depot has, the depot is full, and it had room for fewer frames than the stack has.
- A search of the index always ends without a panic, because the index has a bucket with room at every capacity.

**Time**
- `record` adds exactly its sample's time to the total and to the handle that it returns, and to no other handle. It's refused only if the total would pass 2^63 - 1, and then changes nothing.
- A report has exactly one row for each function on a stored stack, with exactly its own, inclusive and shortened time, and the time beneath it. A sample counts once in a function's inclusive time, however often it recurses. A report changes no stack and no time, even if it's refused.

**Merging and saving**
- A merge adds exactly the other depot's total, whether directly or through `to_bytes` and `merge_bytes`. Each handle gains just the time of the handles that the map turns into it.
- The map gives each of the other's handles its translated stack, or the longest stored prefix if the depot is full. A handle that was marked stays marked.
- `merge` is refused only if the total would overflow. `merge_bytes` is refused only for that, or if the bytes don't follow the format or their checksum, which a depot's own always do. It adds exactly the times that the bytes have. A refused merge changes nothing.
- No bytes can make the check that `merge_bytes` begins with panic.

**Memory**
- A depot gets the most frames whose calculated size fits its allowance, up to 2^31 - 1.
- Recording a sample and adding up a report never allocate, in a native build. What your `function_of` does is up to you.

### Where the proofs stop
- They're about calls that return or are refused. Except where it says so above, they don't rule out a panic or a loop that never ends, and most indexes are checked at run time. `expand` and `time_of` also check at run time that a handle is in the depot's range.
- What's said of a report's rows and of translated stacks supposes that `function_of` and `translate` change nothing and use no ports.
- They rely on the claims of Stet's own libraries, for varints, the CRC and sorting.
- `stet prove` in a program that uses this package proves much of this again, which takes under a minute the first time.

## What's only tested
The package is compared with a plain model on generated samples, with a plain depot on a server's samples and generated ones, down to each handle's number and saved byte (tests/whole_job.tests), and with separate sums on two million samples (test/millions.stet). Those and the other tests are all that stands behind these:
- Finding a thread's remembered stack, expanding, reporting, saving and merging come to an end, and don't panic.
- The frames that a thread's stack shares with its previous one aren't looked up.
- A report is only refused if it has more than `max_functions` functions. Its rows are in order, none is for a function that's on no stack, and it calls `function_of` once for each stored frame.
- `each_stack` visits each handle that has time, once.
- Which number a new stack's handle has, that a merge stores only the other depot's stacks, and which of those it keeps when it runs out of room.
- Frames are used as they are if you leave out `function_of` or `translate`.
- The calculated size of a depot matches the heap.
- Searches of the index are short, whichever seed you choose.
- The option `seed` spreads frames that were crafted to collide without it, both in the index and in a report. The hash isn't a cryptographic one.
