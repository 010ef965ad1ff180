fn second(n: Int) -> Moment { Moment.epoch() + n * 1s }

test "a key that was never reported may have been written just before the start" {
  expect LastWrites(2, second(5)).latest("a") == second(5)
}

test "a late report of an earlier write changes nothing" {
  var writes = LastWrites(2, second(0))
  writes.record("a", second(9))
  writes.record("a", second(4))
  expect writes.latest("a") == second(9)
}

test "a forgotten key is as recent as the latest write that was forgotten" {
  var writes = LastWrites(2, second(0))
  for at, key in ["a", "b", "c", "d"] { writes.record(key, second(at + 1)) }
  expect writes.latest("a") == second(1)

  writes.record("e", second(5))
  expect ["a", "b", "c", "d", "e"].map(key => writes.latest(key)) == [2, 2, 3, 4, 5].map(second)
}

test "only a key's own writes, while they're remembered, say how early its last one can be" {
  var writes = LastWrites(1, second(0))
  writes.record("a", second(5))
  writes.record("b", second(6))
  expect writes.bounds("a") == Bounds { earliest: second(5), latest: second(5) }

  writes.record("a", second(3))
  expect writes.bounds("a") == Bounds { earliest: second(3), latest: second(5) }
  expect writes.bounds("c") == Bounds { earliest: none, latest: second(5) }
}

type FewKeys = u8 where it < 8

test "the keys of the latest writes are known exactly" (keys: List<FewKeys>) {
  var writes = LastWrites(3, second(0))
  for at, key in keys { writes.record([key], second(at)) }
  for key in keys.last_items(3) {
    expect keys.find_last(key) is some(at) and writes.latest([key]) == second(at)
  }
}
