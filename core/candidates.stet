// Lists the sets of replicas that a read could ask, quickest first.

import ./cluster { Cluster, Replica }
import ./latencies { Latencies }

// The wait is in microseconds.
pub data Candidate { replicas: List<Replica>, wait: Int }

// Tries every combination of the `search_width` quickest replicas that are up. The combinations
// double with each replica, so a slower one is only tried together with all that are quicker. No
// set is larger than a read quorum, which can't be stale. Of two that tie, the smaller comes first.
pub fn ranked(cluster: Cluster, latencies: Latencies, search_width: Size) -> List<Candidate> {
  claim every candidate in result { is_allowed(cluster, candidate.replicas) }
  claim every size in 1..=most_useful(cluster) {
    any candidate in result { candidate.replicas.size == size }
  }

  claim every later in 0..result.size {
    every earlier in 0..later { result[earlier].wait <= result[later].wait }
  }

  sets = sets_of(quickest_first(cluster, latencies), cluster.read_quorum(), search_width)
  waits = latencies.expected_waits(sets)
  var candidates =
    List.filled_by(sets.size, at => Candidate { replicas: sets[at], wait: waits[at] })
  candidates.sort_by(candidate => (candidate.wait, candidate.replicas.size))
  candidates
}

pub spec fn is_allowed(cluster: Cluster, replicas: [Replica]) -> Bool {
  cluster.can_ask(replicas) and 1 <= replicas.size <= most_useful(cluster)
}

pub spec fn most_useful(cluster: Cluster) -> Int { min(cluster.up_count(), cluster.read_quorum()) }

fn quickest_first(cluster: Cluster, latencies: Latencies) -> List<Replica> {
  claim cluster.can_ask(result) and result.size == cluster.up_count()

  alone = latencies.expected_waits(List.filled_by(cluster.size(), replica => [replica]))
  cluster.up().sorted_by(replica => alone[replica])
}

// Returns the subsets of the first `width` replicas, and the longer prefixes, up to `largest`
// items.
fn sets_of(replicas: [Replica], largest: Int, width: Size) -> List<List<Replica>> {
  proved require replicas.all_distinct(replica => replica) and largest >= 1

  claim every set in result { is_drawn_from(set, replicas) }
  claim every set in result { 1 <= set.size <= min(replicas.size, largest) }
  claim every size in 1..=min(replicas.size, largest) {
    any set in result { set.size == size }
  }

  var sets = List<List<Replica>>()
  for at, replica in replicas {
    invariant every set in sets {
      is_drawn_from(set, replicas[..at]) and 1 <= set.size <= min(at, largest)
    }

    if at < width {
      sets.append(sets.filter(set => set.size < largest).map(set => set + [replica]))
      sets.push([replica])
    } else if at < largest {
      sets.push(replicas[..at + 1])
    }
  }

  sets
}

spec fn is_drawn_from(set: [Replica], replicas: [Replica]) -> Bool {
  set.all_distinct(replica => replica) and every replica in set { replicas.has(replica) }
}
