// How refusals read when they're printed.

import call_stack_depot { Depot, Options }
import ./helpers { depot_with_room, full_depot }

fn refusal_of<E: Shown>(call: fn() fails E) -> Text {
  call() catch e { return "{e}" }
  "it wasn't refused"
}

test "an allowance that's too small says how much is needed" {
  expect refusal_of(() => { _ = Depot.new(1000) })
    == "an allowance of 1000 bytes is too small: these options need at least 396336"
}

test "a time that's too long names the limit" {
  var depot = full_depot()
  expect refusal_of(() => { _ = depot.record(0, [1], Int.max_value()) })
    == "the depot's total time would be over 2^63 - 1"
}

test "bytes of another kind aren't called damaged" {
  var depot = depot_with_room(9)
  expect refusal_of(() => { depot.merge_bytes("hello, world") })
    == "these bytes aren't a saved depot"
}

test "a report with too many functions names the option" {
  var depot = depot_with_room(9, Options { max_functions: 2 })
  _ = depot.record(0, [1, 2, 3])
  expect refusal_of(() => { _ = depot.report().size })
    == "the report has over 2 functions, which is the option max_functions"
}
