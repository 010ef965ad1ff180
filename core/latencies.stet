// Learns how long reads take, and works out the wait for a read that asks several replicas at once.

import ./cluster { Replica }

type Sample { took: Duration, replica: Replica }

pub type Latencies {
  pub readonly window: Int,
  // Each replica's latest reads, oldest first.
  recent: List<Deque<Duration>>,
  // The same reads, all together and quickest first.
  sorted: List<Sample>,
} where window >= 1

pub fn Latencies.new(replicas: Size, window: Int) -> Latencies {
  require window >= 1

  Latencies { window, recent: List.filled(replicas, Deque()), sorted: [] }
}

pub fn Latencies.record(edit self, replica: Replica, took: Duration) {
  edit recent = @recent[replica]
  if recent.size == @window and recent.pop_front() is some(oldest) {
    at = @sorted.find(Sample { took: oldest, replica }) else panic("each read is in both lists")
    _ = @sorted.remove(at)
  }

  recent.push_back(took)
  @sorted.insert(@sorted.partition_point(sample => sample.took <= took), Sample { took, replica })
}

// From here on, the replica counts as never timed.
pub fn Latencies.forget(edit self, replica: Replica) {
  @recent[replica].clear()
  @sorted.retain(sample => sample.replica != replica)
}

// For each set, returns the mean time in microseconds until its last member answers, if each member
// repeats one of its recent reads at random. A replica with no reads yet adds no wait, so that it
// gets asked and timed.
pub fn Latencies.expected_waits(self, sets: [List<Replica>]) -> List<Int> {
  claim result.size == sets.size

  var sets_with = List.filled(@recent.size, List<Int>())
  for set, replicas in sets {
    for replica in replicas { sets_with[replica].push(set) }
  }

  // From the slowest read down, `undecided` is the chance that a set drew none of those so far. If
  // so, this read is its slowest as often as its replica draws it from the reads that it has left.
  var waits = List.filled(sets.size, 0.0), undecided = List.filled(sets.size, 1.0)
  var reads_left = @recent.map(recent => Int(recent.size))
  for sample in reverse @sorted {
    share = 1.0 / F64(reads_left[sample.replica])
    reads_left[sample.replica] -= 1
    for set in sets_with[sample.replica] {
      chance = undecided[set] * share
      waits[set] += chance * F64(sample.took.micros())
      undecided[set] -= chance
    }
  }

  waits.map(round_half_up)
}

// A mean often ends in exactly a half, and the error in its sum can leave it just under. Two sets
// with the same mean would then round apart, and a pair could seem quicker than one of its members.
// So it's first raised by one part in a trillion, which is more than that error.
fn round_half_up(wait: F64) -> Int {
  (wait * (1.0 + 1e-12)).round().to_int() else panic("a mean of Durations fits in an Int")
}
