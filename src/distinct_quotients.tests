import ./width { max_limit }

fn listed(limit: Limit) -> List<Int> {
  List.filled_by(count(limit), index => Int(at(limit, index)))
}

expect listed(0) == []
expect listed(10) == [1, 2, 3, 5, 10]

test "they're what dividing by every number gives" {
  for limit in 0..=1200 {
    var divided = List.filled_by(limit, i => limit / (limit - i))
    divided.dedup()
    expect listed(limit) == divided
  }
}

test "the largest limit's meet at its root, and end with it" {
  expect count(max_limit) == 1_999_999_999
  expect at(max_limit, 999_999_999) == 1_000_000_000
  expect at(max_limit, 1_000_000_000) == 1_000_000_001
  expect at(max_limit, 1_999_999_998) == max_limit
}
