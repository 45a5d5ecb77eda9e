// How the benchmarks measure time and memory.
import io

pub inline fn time_taken<E>(job: fn() fails E) -> Duration fails E {
  start = Clock.monotonic()
  job()
  Clock.monotonic() - start
}

// Prints a line for each step of a job, and adds up their times.
pub data Stopwatch { total: Duration = 0s }

pub fn Stopwatch.print(edit self, label: Str, spent: Duration, outcome: Str) {
  @total += spent
  Console.print("  {label.pad_end(label_width)}{ms_column(spent)} ms  {outcome}")
}

// The step returns something to print, so that its work can't be optimized away.
pub inline fn Stopwatch.time<E>(edit self, label: Str, step: fn() -> Text fails E) fails E {
  var outcome = ""
  spent = time_taken(() => { outcome = step() })
  @print(label, spent, outcome)
}

pub const label_width = 30

pub fn median(times: [Duration]) -> Duration { times.sorted()[times.size / 2] }

// A time in milliseconds, as a column of a table.
pub fn ms_column(time: Duration) -> Text { (F64(time.micros()) / 1000.0).to_fixed(1).pad_start(8) }

// The most that this process has had resident so far, as Linux reports it.
pub fn peak_mib() -> Int {
  status = io.read_text("/proc/self/status")
  line = status.lines().first_where(line => line.starts_with("VmHWM")) else panic("it has a peak")
  (line.words().get(1)?.to_int() else panic("the peak is in KiB")) / 1024
}
