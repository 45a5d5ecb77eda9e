import call_stack_depot { Depot, Options, TooManyFunctions }
import ./helpers { depot_with_room, report_of, rows }
import ./model { Row }

test "a recursive function counts once for each sample" {
  var depot = depot_with_room(9)
  _ = depot.record(0, [1, 2, 2, 2], time: 10)
  _ = depot.record(0, [1, 2, 3, 2, 3], time: 5)
  _ = depot.record(0, [1, 3], time: 1)
  report = depot.report()
  expect report.map(row => row.beneath()) == [16, 5, 0]
  expect rows(report) == [
    Row { function: 1, own: 0, inclusive: 16, shortened: 0 },
    Row { function: 2, own: 10, inclusive: 15, shortened: 0 },
    Row { function: 3, own: 6, inclusive: 6, shortened: 0 },
  ]
}

test "recursion through two addresses of one function counts once" {
  var depot = depot_with_room(9)
  _ = depot.record(0, [0x110, 0x120, 0x130], time: 7)
  expect rows(depot.report(address => address >> 8))
    == [Row { function: 1, own: 7, inclusive: 7, shortened: 0 }]
}

test "shortened time shows on the last stored function, or as unattributed" {
  var depot = depot_with_room(1)
  _ = depot.record(0, [1], time: 1)
  _ = depot.record(0, [1, 2], time: 10)
  _ = depot.record(0, [2], time: 100)
  _ = depot.record(0, [], time: 1000)
  report = depot.report()
  expect rows(report) == [Row { function: 1, own: 11, inclusive: 11, shortened: 10 }]
  expect depot.unattributed_time() == 1100
}

test "function_of is called once for each stored frame" {
  var depot = depot_with_room(9), asked = [0; 4]
  _ = depot.record(0, [1, 2, 2])
  _ = depot.record(0, [1, 3])
  _ = depot.record(0, [1, 2, 2])
  _ = depot.report(frame => {
    asked[Int(frame)] += 1
    frame
  }).size

  expect asked == [0, 1, 2, 1]
}

// These are all in one of the walk's groups, and in the opposite order to the one that it needs.
test "a report is right when neighboring callers take turns to make thousands of calls" {
  var depot = depot_with_room(20_000)
  stack = List.filled_by(15, n => u64(n))
  for turn in u64(0)..1000 {
    for depth in reverse 0..=15 { _ = depot.record(0, stack[..depth] + [100 + turn]) }
  }

  report = depot.report(frame => min(frame, 100))
  expect report.map(row => row.inclusive) == List.filled_by(16, n => 1000 * (16 - n))
}

test "a report can be made at any time, and recording goes on" {
  var depot = depot_with_room(9)
  expect depot.report().is_empty()
  for count in 1..=3 {
    _ = depot.record(0, [1, u64(10 + count)])
    report = depot.report()
    expect report.size == count + 1 and report[0].inclusive == count
  }
}

test "the largest total doesn't overflow under recursion" {
  var depot = depot_with_room(9)
  _ = depot.record(0, [1, 1, 1], Int.max_value() - 1)
  _ = depot.record(0, [2, 1], 1)
  expect depot.report()[0].inclusive == Int.max_value()
}

test "a full depot can report a function for each frame, in one deep stack" {
  var depot = depot_with_room(100_000)
  _ = depot.record(0, List.filled_by(100_000, n => u64(n)))
  report = depot.report()
  expect report.size == 100_000 and report.all(row => row.inclusive == 1)
}

test "a report with more than max_functions is refused, and a later one is right" {
  var depot = depot_with_room(9, Options { max_functions: 2 })
  _ = depot.record(0, [2, 3, 4], time: 5)
  expect depot.report() fails TooManyFunctions { limit: 2 }
  expect rows(depot.report(frame => frame / 2)) == [
    Row { function: 2, own: 5, inclusive: 5, shortened: 0 },
    Row { function: 1, own: 0, inclusive: 5, shortened: 0 },
  ]
}

test "functions with no time count toward max_functions, until a trim drops them" {
  var depot = depot_with_room(9, Options { max_functions: 2 })
  _ = depot.record(0, [1, 2])
  depot.new_window()
  _ = depot.record(0, [3], time: 4)
  expect depot.report() fails TooManyFunctions { limit: 2 }
  _ = depot.trim(2)
  expect report_of(edit depot) == [(3, 4, 4), (1, 0, 0)]
}

test "max_functions leaves more room for frames" {
  usual = Depot.new(4 << 20).capacity()
  expect Depot.new(4 << 20, Options { max_functions: 1000 }).capacity() > 2 * usual
}
