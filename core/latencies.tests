import random

test "two replicas that are sometimes slow are slower together than apart" {
  var latencies = Latencies(2, 8)
  for replica in 0..2 {
    latencies.record(replica, 1ms)
    latencies.record(replica, 9ms)
  }

  expect latencies.expected_waits([[0], [1], [0, 1]]) == [5000, 5000, 7000]
}

test "a replica that was never timed adds no wait" {
  var latencies = Latencies(2, 8)
  latencies.record(0, 3ms)
  expect latencies.expected_waits([[1], [0, 1]]) == [0, 3000]
}

test "the longest Duration doesn't overflow" {
  var latencies = Latencies(1, 8)
  for _ in 0..3 { latencies.record(0, Duration.from_ms(Int.max_value())) }
  expect latencies.expected_waits([[0]])[0] > 1 << 59
}

// Checks every set of three replicas against the exact mean over every way to draw recent reads.
fn check_waits(window: Int, reads: [(Replica, Duration)]) {
  var latencies = Latencies(3, window), history = List.filled(3, List<Int>())
  for (replica, took) in reads {
    latencies.record(replica, took)
    history[replica].push(took.micros())
  }

  sets: List<List<Replica>> = [[0], [1], [2], [0, 1], [2, 0], [1, 2], [0, 1, 2]]
  for at, wait in latencies.expected_waits(sets) {
    var slowest: List<Int> = [0]
    for replica in sets[at] {
      recent = history[replica].last_items(window)
      if recent.is_empty() { continue }
      slowest = slowest.flat_map(so_far => recent.map(took => max(so_far, took)))
    }

    // A half always rounds up, or two sets with the same mean wouldn't tie.
    expect wait == (2 * slowest.sum() + slowest.size) / (2 * slowest.size)
  }
}

type OneOfThree = Int where 0 <= it < 3

test "a wait is the mean over every way to draw recent reads" (reads: List<(OneOfThree, u8)>) {
  check_waits(4, reads.map(((replica, ms)) => (replica, Int(ms) * 1ms)))
}

test "a wait is the exact mean when many reads tie, and many means end in half a microsecond" (
  seed: u32,
) {
  var rng = random.new(seed)
  for base in [0s, 1ms, 1s, 1m] {
    check_waits(12, List.filled_by(rng.below(40), _ => (rng.below(3), base + rng.below(4) * 1us)))
  }
}
