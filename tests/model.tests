// A plain version of the depot, written from SPEC.md. It keeps whole stacks in lists, and calls
// nothing of the package.

// A sample as it was charged.
pub data Sample { stack: List<u64>, is_shortened: Bool, time: Int }

pub data Model { capacity: Int, prefixes: List<List<u64>> = [], samples: List<Sample> = [] }

// Stores each new prefix of the stack while there's room, and charges the longest one that's
// stored.
pub fn Model.record(edit self, stack: [u64], time: Int, was_shortened: Bool = false) -> Sample {
  for size in 1..=stack.size {
    if @prefixes.size < @capacity { @prefixes.push_unique(copy stack[..size]) }
  }

  longest = @prefixes.filter(prefix => stack.starts_with(prefix)).max_by(prefix => prefix.size)
  stored = longest else List<u64>()
  sample = Sample { stack: stored, is_shortened: was_shortened or stored.size < stack.size, time }
  @samples.push(sample)
  sample
}

// Merging is recording the other's samples again.
pub fn Model.merge(edit self, other: Model, translate: fn(u64) -> u64) -> List<Sample> {
  other.samples.map(
    sample => @record(sample.stack.map(frame => translate(frame)), sample.time, sample.is_shortened)
  )
}

pub fn Model.new_window(edit self) { @samples.clear() }

pub fn Model.total_time(self) -> Int { @samples.sum(sample => sample.time) }

pub fn Model.shortened_time(self) -> Int {
  @samples.sum(sample => if sample.is_shortened { sample.time } else { 0 })
}

// The time of each stack that has any, with its shortened samples counted apart.
pub fn Model.stack_times(self) -> Map<(List<u64>, Bool), Int> {
  var times = Map<(List<u64>, Bool), Int>()
  for sample in @samples {
    if sample.time > 0 {
      times.get_or_insert((sample.stack, sample.is_shortened), 0) += sample.time
    }
  }

  times
}

pub data Row { function: u64, own: Int, inclusive: Int, shortened: Int }

// Asks of each function and each sample whether the function is on top, and whether it's there at
// all.
pub fn Model.report(self, function_of: fn(u64) -> u64) -> List<Row> {
  functions = Set.of(@prefixes.flatten().map(frame => function_of(frame)))
  var rows = List<Row>()
  for function in functions {
    var row = Row { function, own: 0, inclusive: 0, shortened: 0 }
    for sample in @samples {
      called = sample.stack.map(frame => function_of(frame))
      if called.has(function) { row.inclusive += sample.time }
      if called.last() == function { row.own += sample.time }
      if called.last() == function and sample.is_shortened { row.shortened += sample.time }
    }

    rows.push(row)
  }

  rows.sorted_by(row => (-row.inclusive, -row.own, row.function))
}
