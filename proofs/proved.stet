// The steps from the claims of a depot's calls to the rules in proved.stet.

part of proved

proof fn rows_are_within_total(
  depot: Depot,
  function_of: fn(Frame) -> Function,
  rows: [FunctionTime],
) {
  require is_report_of(rows, depot.samples(function_of))
  claim every row in rows {
    row.shortened <= row.own <= row.inclusive <= depot.total_time()
  } by {
    call_stack_depot.times_are_within_total(depot, function_of, row.function)
  }
}

proof fn given_time_is_mapped(map: HandleMap, other: Depot) {
  require map.handles.size == map.nodes.size == other.size() + 1
  require every node, merged in map.nodes { merged.times == other.nodes()[node].times }
  claim every ours: Handle { map.time_given_to(ours) == time_mapped_to(ours, map, other) } by {
    sum_same(
      range_list(0, other.size() + 1),
      node => handle_map.time_given_by(map.handles, map.nodes, node, ours),
      node => node_time_mapped_to(ours, map, other, node),
    )
  }
}

// Whether a map has the other's nodes as a merge at this rate leaves them.
spec fn has_nodes_of(
  map: HandleMap,
  other: Depot,
  translate: fn(Frame) -> Frame,
  rate: Rate,
) -> Bool {
  are_translated(map.nodes, at_rate(other.nodes(), rate), translate)
}

proof fn stacks_are_translated(
  map: HandleMap,
  other: Depot,
  translate: fn(Frame) -> Frame,
  rate: Rate,
) {
  require has_nodes_of(map, other, translate, rate)
  claim every node in 0..=other.size() {
    stack_in(map.nodes, node) == other.stacks()[node].map(frame => translate(frame))
  } by {
    call_stack_depot.stack_is_translated(other, map.nodes, translate, rate, u32(node))
  }
}

proof fn merges_store_alike(
  earlier: Depot,
  other: Depot,
  translate: fn(Frame) -> Frame,
  rates: (Rate, Rate),
  first: Depot,
  first_map: HandleMap,
  second: Depot,
  second_map: HandleMap,
) {
  require first.is_merged(earlier, first_map) and has_nodes_of(first_map, other, translate, rates.0)
  require second.is_merged(earlier, second_map)
    and has_nodes_of(second_map, other, translate, rates.1)
  require first.extends(earlier) and second.extends(earlier)
  require first_map.order == second_map.order == storing_order(other.nodes(), earlier.room())
  claim first.stacks() == second.stacks() and first_map.handles == second_map.handles

  stacks_are_translated(first_map, other, translate, rates.0)
  stacks_are_translated(second_map, other, translate, rates.1)
  merging.same_stacks_are_stored(
    earlier.stacks(),
    earlier.capacity(),
    first_map.nodes,
    second_map.nodes,
    first_map.order,
  )
}

proof fn merges_give_time_alike(
  other: Depot,
  translate: fn(Frame) -> Frame,
  rates: (Rate, Rate),
  first: HandleMap,
  second: HandleMap,
) {
  require has_nodes_of(first, other, translate, rates.0)
  require has_nodes_of(second, other, translate, rates.1) and first.handles == second.handles
  claim if rates.0.ours * rates.1.theirs == rates.1.ours * rates.0.theirs {
    every ours: Handle { first.time_given_to(ours) == second.time_given_to(ours) }
  } by {
    merging.equal_rates_convert_alike(other.nodes(), rates.0, rates.1)
  }
}

// What merging.room_goes_to_time says of a list of nodes, in terms of the other depot's handles.
proof fn room_goes_to_weight(
  earlier: Depot,
  depot: Depot,
  other: Depot,
  theirs: Handle,
  translate: fn(Frame) -> Frame,
  rate: Rate,
  map: HandleMap,
) {
  require other.has(theirs) and not theirs.is_shortened()
  require depot.is_merged(earlier, map) and depot.extends(earlier)
  require has_nodes_of(map, other, translate, rate)
  require map.order == storing_order(other.nodes(), earlier.room())
  claim if other.weight_of(theirs) > 0 and map.get(theirs) is some(ours) and ours.is_shortened() {
    every added in depot.stacks()[earlier.stacks().size..] {
      any node in 0..=other.size() {
        other.weight_of(Handle.whole(u32(node))) > 0
          and added == other.stacks()[node].map(frame => translate(frame))
      }
    }
  }

  stacks_are_translated(map, other, translate, rate)
  prove every node in 0..=other.size() {
    node_list.has_time(other.nodes(), node) == (other.weight_of(Handle.whole(u32(node))) > 0)
  } by {
    call_stack_depot.weight_is_time(other, u32(node))
  }

  prove if map.get(theirs) is some(ours) and ours.is_shortened() {
    theirs.node() >= 1 and not depot.stacks().has(stack_in(map.nodes, theirs.node()))
  }

  merging.room_goes_to_time(
    earlier.stacks(),
    depot.capacity(),
    other.nodes(),
    map.nodes,
    theirs.node(),
  )
}
