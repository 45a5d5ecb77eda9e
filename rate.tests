import ./test/checks { error_of, most_units }

fn convert_all(rate: Rate, times: [Time]) -> List<Time> {
  var converter = Converter(rate, times.sum(time => Int(time))), converted = List<Time>()
  for whole in times {
    converted.push(converter.draw_times(NodeTimes { whole, shortened: 0 }).whole)
  }

  converted
}

test "a rate's numbers are from 1 to 2^32 - 1" {
  expect UnitCount.of(each(1, most_units)) is not none
  expect UnitCount.of(each(-1, 0, most_units + 1)) is none
}

test "a total goes to the nearest unit, and a half goes up" {
  quarter = Rate { ours: 1, theirs: 4 }
  expect [0, 1, 2, 3, 4, 5, 6].map(total => quarter.round_total(total)) == [0, 0, 1, 1, 1, 1, 2]
}

test "a total is only refused if its rounded value is too large" {
  largest = Int.max_value()
  expect Rate { ours: most_units, theirs: most_units }.round_total(largest) == largest
  expect Rate { ours: most_units, theirs: most_units - 1 }.round_total(
    largest
  ) fails TimeOverflow {}

  // The first comes to 1/3 more than the largest time, and the second to 1/2 more.
  expect Rate { ours: 11, theirs: 3 }.round_total(2_515_465_100_960_393_402) == largest
  expect Rate { ours: 3, theirs: 2 }.round_total(6_148_914_691_236_517_205) fails TimeOverflow {}
}

test "times that are each under a unit still add up" {
  converted = convert_all(Rate { ours: 1, theirs: 3 }, [1, 1, 1, 0, 1, 6, 1, 1])
  expect converted[..3].sum() == 1 and converted[3] == 0 and converted[5] == 2
  expect converted.sum() == 4
}

test "a node's whole time comes before its shortened time" {
  rate = Rate { ours: 1, theirs: 2 }
  rest = each(2..20)
  var together = Converter(rate, rest), apart = Converter(rate, rest)
  whole = apart.draw_times(NodeTimes { whole: 1, shortened: 0 }).whole
  shortened = apart.draw_times(NodeTimes { whole: 0, shortened: 1 }).shortened
  expect together.draw_times(NodeTimes { whole: 1, shortened: 1 }) == NodeTimes { whole, shortened }
}

type ShortTime = Int where 0 <= it < 1 << 24

test "each time is under a unit from its exact value, and the total is within a half" (
  rate: Rate,
  times: List<ShortTime>,
) {
  converted = convert_all(rate, times.map(time => Time(time)))
  for at, time in times { expect error_of(rate, time, converted[at]) < rate.theirs }

  expect 2 * error_of(rate, times.sum(time => Int(time)), converted.sum()) <= rate.theirs
}
