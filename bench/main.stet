// Times a profiler's whole job. It records two runs of a large server, saves the second and merges
// it into the first, reports, and expands a million handles. Its arguments are each depot's
// allowance in MiB, and by default it runs with 1024 and then with 64.
//
// Each line ends with a digest of that part's answers, for comparing two builds.
import call_stack_depot { Depot, Handle }
import crc
import ./measuring { Stopwatch, label_width, ms_column }
import ./server { Server, function_of }

const sample_count = 10_000_000
const batch_size = 100

// This keeps a million handles from the two runs.
const samples_per_kept_handle = 20

fn mix(digest: u64, number: u64) -> u64 {
  (digest.rotate_left(5) ^ number) *% 0x9e37_79b9_7f4a_7c15
}

data Sample { thread: u64 = 0, stack: List<u64> = [] }

fn profile(
  edit watch: Stopwatch,
  allowance: Size,
  thread_count: Size,
  edit kept: List<Handle>,
) -> Depot {
  var server = Server.new(thread_count, seed: thread_count)
  var batch = List.filled(batch_size, Sample {})
  created = Clock.monotonic()
  var depot = Depot.new(allowance), digest: u64 = 0
  var spent = Clock.monotonic() - created
  for _ in 0..sample_count by batch_size {
    // Stacks are made a batch at a time, outside the time that's measured.
    for edit sample in batch {
      thread = server.advance()
      sample.thread = u64(4000 + thread)
      sample.stack.clear()
      sample.stack.extend(server.stack(thread))
    }

    start = Clock.monotonic()
    for index, sample in batch {
      handle = depot.record(sample.thread, sample.stack, time: 1000 + index)
      digest = mix(digest, handle.number)
      if index % samples_per_kept_handle == 0 { kept.push(handle) }
    }

    spent += Clock.monotonic() - start
  }

  shortened = 100 * depot.shortened_time() / depot.total_time()
  watch.print(
    "record, {thread_count} threads",
    spent,
    "{depot.size()} frames, {shortened}% shortened, {digest.hex(16)}",
  )
  depot
}

fn save(edit watch: Stopwatch, take depot: Depot) -> List<u8> {
  start = Clock.monotonic()
  bytes = depot.to_bytes()
  spent = Clock.monotonic() - start
  watch.print("to_bytes", spent, "{bytes.size} bytes, {crc.crc32c(0, bytes).hex(8)}")
  bytes
}

// Merges a second run into the depot, and adds handles of its samples to those that are kept.
fn add_second_run(
  edit watch: Stopwatch,
  allowance: Size,
  edit depot: Depot,
  edit kept: List<Handle>,
) {
  first_count = kept.size
  bytes = save(edit watch, profile(edit watch, allowance, 256, edit kept))
  start = Clock.monotonic()
  map = depot.merge_bytes(bytes)
  for edit handle in kept[first_count..] {
    handle = map.get(handle) else panic("the map has each of the second run's handles")
  }

  watch.print("merge_bytes", Clock.monotonic() - start, "{depot.size()} frames")
}

fn report(edit depot: Depot) -> Text {
  rows = depot.report(function_of)
  var digest: u64 = 0
  for row in rows {
    for number in [row.function, u64(row.own), u64(row.inclusive), u64(row.shortened)] {
      digest = mix(digest, number)
    }
  }

  "{rows.size} functions, {digest.hex(16)}"
}

fn expand(depot: Depot, handles: [Handle]) -> Text {
  var digest: u64 = 0, frame_count = 0
  for handle in handles {
    frames = depot.expand(handle)
    var sum: u64 = 0
    for frame in frames { sum = sum +% frame }
    digest = mix(digest, sum)
    frame_count += frames.size
  }

  "{frame_count} frames, {digest.hex(16)}"
}

// allow(lost-edit): its depots aren't copies
fn whole_job(megabytes: Size) {
  Console.print("{megabytes} MiB for each depot")
  var watch = Stopwatch {}, kept = List<Handle>()
  var depot = profile(edit watch, megabytes << 20, 32, edit kept)
  add_second_run(edit watch, megabytes << 20, edit depot, edit kept)
  watch.time("report", () => report(edit depot))
  watch.time("expand", () => expand(depot, kept))
  Console.print("  {"total".pad_end(label_width)}{ms_column(watch.total)} ms")
}

fn main() {
  sizes = Env.args().map(arg => arg.to_int() else panic("an argument is a number of MiB"))
  usual: List<Int> = [1024, 64]
  for megabytes in if sizes.is_empty() { usual } else { sizes } { whole_job(megabytes) }
}
