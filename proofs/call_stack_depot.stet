// Facts about a whole depot, for the rules in proved.stet.

part of call_stack_depot

internal proof fn times_are_within_total(
  depot: Depot,
  function_of: fn(Frame) -> Function,
  function: Function,
) {
  spec samples = depot.samples(function_of)
  claim reports.shortened_time(samples, function) <= reports.own_time(samples, function)
  claim reports.own_time(samples, function) <= reports.inclusive_time(samples, function)
  claim reports.inclusive_time(samples, function) <= depot.total_time()

  prove samples.sum(sample => sample.times.whole + sample.times.shortened)
    == depot.ledger.charged[..samples.size].sum(times => times.whole + times.shortened)
}

internal proof fn charge_counts_once(
  earlier: Depot,
  depot: Depot,
  charged: Handle,
  time: Time,
  function_of: fn(Frame) -> Function,
  function: Function,
) {
  require depot.extends(earlier) and depot.has(charged)
  require every handle: Handle {
    depot.charged_to(handle)
      == earlier.charged_to(handle) + (if handle == charged { time } else { 0 })
  }

  spec samples = depot.samples(function_of)
  spec added = if samples[charged.node()].functions.has(function) { time } else { 0 }
  claim reports.inclusive_time(samples, function)
    == reports.inclusive_time(earlier.samples(function_of), function) + added

  prove every node in 0..=depot.size() {
    now = depot.ledger.charged[node]
    was = earlier.ledger.charged[node]
    now.whole + now.shortened
      == was.whole + was.shortened + (if node == charged.node() { time } else { 0 })
  } by {
    prove depot.charged_to(Handle.whole(u32(node))) == depot.ledger.charged[node].whole
    prove depot.charged_to(Handle.shortened(u32(node))) == depot.ledger.charged[node].shortened
  }

  time_counts_once(
    earlier.samples(function_of),
    samples,
    charged.node(),
    time,
    function,
    samples.size,
  )
}

internal proof fn stack_is_translated(
  other: Depot,
  merged: [NodeData],
  translate: fn(Frame) -> Frame,
  rate: Rate,
  node: handles.Node,
) {
  require node <= other.size() and are_translated(merged, at_rate(other.nodes(), rate), translate)
  claim node_list.stack_in(merged, node) == other.stacks()[node].map(frame => translate(frame))
  decreases node

  if node != handles.root {
    stack_is_translated(other, merged, translate, rate, merged[node].caller)
  }
}

internal proof fn weight_is_time(other: Depot, node: handles.Node) {
  require node <= other.size()
  claim node_list.has_time(other.nodes(), node) == (other.weight_of(Handle.whole(node)) > 0)

  ranking.weight_is_time(other.table, other.ledger, node)
}

internal proof fn time_is_near(other: Depot, rate: Rate, node: handles.Node) {
  require node <= other.size() and rate.nearest(other.total_time()) <= Int.max_value()

  spec times = other.nodes()[node].times
  spec converted = at_rate(other.nodes(), rate)[node].times
  claim rate.is_near(times.whole, converted.whole)
  claim rate.is_near(times.shortened, converted.shortened)

  node_list.nodes_have_total(other.table, other.ledger)
  merging.times_are_near(other.nodes(), rate, node)
}

spec fn time_at(samples: [reports.Sample], node: Int) -> Int {
  sample = samples.get(node) else return 0
  sample.times.whole + sample.times.shortened
}

proof fn time_counts_once(
  earlier: [reports.Sample],
  samples: [reports.Sample],
  charged: Int,
  time: Int,
  function: Function,
  count: Int,
) {
  require earlier.size <= samples.size
    and 0 <= charged < samples.size
    and 0 <= count <= samples.size
  require every node, sample in earlier { samples[node].functions == sample.functions }
  require every node in 0..samples.size {
    time_at(samples, node) == time_at(earlier, node) + (if node == charged { time } else { 0 })
  }

  spec added = if charged < count and samples[charged].functions.has(function) { time } else { 0 }
  claim reports.inclusive_time(samples[..count], function)
    == reports.inclusive_time(earlier[..min(count, earlier.size)], function) + added

  if count > 0 {
    time_counts_once(earlier, samples, charged, time, function, count - 1)
  }
}
