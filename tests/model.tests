// A plain version of the depot, written from SPEC.md and NOTES.md. It keeps whole stacks in lists,
// and calls nothing of the package.

// A sample as it was charged.
pub data Sample { stack: List<u64>, is_shortened: Bool, time: Int }

pub data Model { capacity: Int, prefixes: List<List<u64>> = [], samples: List<Sample> = [] }

// Stores each new prefix of the stack while there's room, and charges the longest one that's
// stored.
pub fn Model.record(edit self, stack: [u64], time: Int, was_shortened: Bool = false) -> Sample {
  for size in 1..=stack.size {
    if @prefixes.size < @capacity { @prefixes.push_unique(copy stack[..size]) }
  }

  sample = @as_stored(Sample { stack: copy stack, is_shortened: was_shortened, time })
  @samples.push(sample)
  sample
}

// Cuts a sample to the longest prefix that's stored, and marks it if that loses frames.
pub fn Model.as_stored(self, sample: Sample) -> Sample {
  prefixes = @prefixes.filter(prefix => sample.stack.starts_with(prefix))
  stored = prefixes.max_by(prefix => prefix.size) else List<u64>()
  is_shortened = sample.is_shortened or stored.size < sample.stack.size
  Sample { stack: stored, is_shortened, time: sample.time }
}

// Merging is storing the other's prefixes, and then recording its samples again. If they might not
// all fit, those that have time before any rate go first.
pub fn Model.merge(edit self, other: Model, translate: fn(u64) -> u64, ours: Int, theirs: Int) {
  is_tight = @capacity - @prefixes.size < other.prefixes.size
  first = other.prefixes.filter(prefix => is_tight and other.weight(prefix) > 0)
  for prefix in first + other.prefixes {
    if @prefixes.size < @capacity { @prefixes.push_unique(prefix.map(frame => translate(frame))) }
  }

  for sample in other.converted(ours, theirs).samples {
    _ = @record(sample.stack.map(frame => translate(frame)), sample.time, sample.is_shortened)
  }
}

// The same samples in another unit. Each handle's first sample carries all of its time.
fn Model.converted(self, ours: Int, theirs: Int) -> Model {
  var model = Model { ..self, samples: @samples.map(sample => Sample { ..sample, time: 0 }) }
  var handles = List<(List<u64>, Bool)>()
  for stack in [List<u64>()] + @prefixes { handles.extend([(stack, false), (stack, true)]) }

  times = @stack_times()
  for index, time in convert(handles.map(handle => times.get(handle) else 0), ours, theirs) {
    (stack, is_shortened) = handles[index]
    at = model.samples.find(Sample { stack, is_shortened, time: 0 }) else continue
    model.samples[at].time = time
  }

  model
}

pub fn nearest(time: Int, ours: Int, theirs: Int) -> i128 {
  (2 * i128(time) * ours + theirs) / (2 * theirs)
}

// Converts times in the order of their handles. What's owed is carried from each to the next, in
// parts of a unit. It starts as the total's rounding, so it ends at 0.
pub fn convert(times: [Int], ours: Int, theirs: Int) -> List<Int> {
  var rest = times.sum(), converted = List<Int>()
  var owed = nearest(rest, ours, theirs) * theirs - i128(rest) * ours
  for time in times {
    exact = i128(time) * ours
    fraction = exact % theirs
    (chances, out_of) = if owed >= 0 {
      (fraction, theirs - owed)
    } else {
      (owed + fraction, theirs + owed)
    }

    goes_up = draw(rest) * out_of < chances * (1 << 32)
    converted.push(Int(exact / theirs) + Int(goes_up))
    owed += if goes_up { fraction - theirs } else { fraction }
    rest -= time
  }

  converted
}

// A number below 2^32, which depends only on how much of the run is left.
fn draw(rest: Int) -> i128 {
  first = u64(rest) *% 0x9e37_79b9_7f4a_7c15
  second = (first ^ (first >> 30)) *% 0xbf58_476d_1ce4_e5b9
  i128(((second ^ (second >> 27)) *% 0x94d0_49bb_1331_11eb) >> 32)
}

// Keeps the held stacks' prefixes and then the heaviest others, and charges each sample again. It
// returns false if the held ones don't fit.
pub fn Model.trim(edit self, limit: Int, held: [List<u64>]) -> Bool {
  needed = @prefixes.filter(prefix => held.any(stack => stack.starts_with(prefix)))
  if needed.size > limit { return false }

  // The sort is stable, so a tie goes to the one stored first.
  others = @prefixes.filter(prefix => not needed.has(prefix)).sorted_by(prefix => -@weight(prefix))
  heaviest = others.first_items(limit - needed.size)
  @prefixes.retain(prefix => needed.has(prefix) or heaviest.has(prefix))
  @samples = @samples.map(sample => @as_stored(sample))
  true
}

fn Model.weight(self, prefix: [u64]) -> Int {
  @samples.sum(sample => if sample.stack.starts_with(prefix) { sample.time } else { 0 })
}

pub fn Model.new_window(edit self) { @samples.clear() }

pub fn Model.total_time(self) -> Int { @samples.sum(sample => sample.time) }

pub fn Model.shortened_time(self) -> Int {
  @samples.sum(sample => if sample.is_shortened { sample.time } else { 0 })
}

// The time of each stack that has any, with its shortened samples counted apart.
pub fn Model.stack_times(self) -> Map<(List<u64>, Bool), Int> {
  var times = Map<(List<u64>, Bool), Int>()
  for sample in @samples {
    if sample.time > 0 {
      times.get_or_insert((sample.stack, sample.is_shortened), 0) += sample.time
    }
  }

  times
}

pub data Row { function: u64, own: Int, inclusive: Int, shortened: Int }

// Asks of each function and each sample whether the function is on top, and whether it's there at
// all.
pub fn Model.report(self, function_of: fn(u64) -> u64) -> List<Row> {
  functions = Set.of(@prefixes.flatten().map(frame => function_of(frame)))
  var rows = List<Row>()
  for function in functions {
    var row = Row { function, own: 0, inclusive: 0, shortened: 0 }
    for sample in @samples {
      called = sample.stack.map(frame => function_of(frame))
      if called.has(function) { row.inclusive += sample.time }
      if called.last() == function { row.own += sample.time }
      if called.last() == function and sample.is_shortened { row.shortened += sample.time }
    }

    rows.push(row)
  }

  rows.sorted_by(row => (-row.inclusive, -row.own, row.function))
}
