test "two replicas that are sometimes slow are slower together than apart" {
  var latencies = Latencies(2, 8)
  for replica in 0..2 {
    latencies.record(replica, 1ms)
    latencies.record(replica, 9ms)
  }

  expect latencies.expected_waits([[0], [1], [0, 1]]) == [5000, 5000, 7000]
}

test "a replica that was never timed adds no wait" {
  var latencies = Latencies(2, 8)
  latencies.record(0, 3ms)
  expect latencies.expected_waits([[1], [0, 1]]) == [0, 3000]
}

test "the longest Duration doesn't overflow" {
  var latencies = Latencies(1, 8)
  for _ in 0..3 { latencies.record(0, Duration.from_ms(Int.max_value())) }
  expect latencies.expected_waits([[0]])[0] > 1 << 59
}

type OneOfThree = Int where 0 <= it < 3

test "a wait is the mean over every way to draw recent reads" (reads: List<(OneOfThree, u8)>) {
  var latencies = Latencies(3, 4), history = List.filled(3, List<Int>())
  for (replica, ms) in reads {
    latencies.record(replica, Int(ms) * 1ms)
    history[replica].push(Int(ms) * 1000)
  }

  sets: List<List<Replica>> = [[0], [1], [2], [0, 1], [2, 0], [1, 2], [0, 1, 2]]
  for at, wait in latencies.expected_waits(sets) {
    var slowest: List<Int> = [0]
    for replica in sets[at] {
      recent = history[replica].last_items(4)
      if recent.is_empty() { continue }
      slowest = slowest.flat_map(so_far => recent.map(took => max(so_far, took)))
    }

    // The wait is rounded to the nearest microsecond.
    expect 2 * (wait * slowest.size - slowest.sum()).abs() <= slowest.size
  }
}
