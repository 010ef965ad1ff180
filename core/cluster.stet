// The replicas that hold the data, and which of them are up.

// A replica's number, counted from 0.
pub type Replica = Int

pub type Cluster { pub readonly is_up: List<Bool>, pub readonly write_quorum: Int }
  where 1 <= write_quorum <= is_up.size

pub fn Cluster.new(size: Size, write_quorum: Int) -> Cluster {
  require 1 <= write_quorum <= size

  claim result.size() == size and result.write_quorum == write_quorum
  claim every is_up in result.is_up { is_up }

  Cluster { is_up: List.filled(size, true), write_quorum }
}

pub fn Cluster.size(self) -> Size { @is_up.size }

pub fn Cluster.has(self, replica: Replica) -> Bool { 0 <= replica < @is_up.size }

// The fewest replicas that are sure to include one that acknowledged any given write. Replicas that
// are down still count toward the whole, since a write may have gone to them.
pub fn Cluster.read_quorum(self) -> Int { @is_up.size - @write_quorum + 1 }

// Each replica counts once, whether it's up or down.
pub fn Cluster.has_read_quorum_among(self, replicas: [Replica]) -> Bool {
  claim result == (@count_outside(replicas) < @write_quorum)

  var count = 0
  for replica in 0..@size() {
    invariant count + range_list(0, replica).count(other => not replicas.has(other)) == replica

    if replicas.has(replica) { count += 1 }
  }

  count >= @read_quorum()
}

pub fn Cluster.up_count(self) -> Int { @is_up.count(is_up => is_up) }

pub fn Cluster.mark(edit self, replica: Replica, is_up: Bool) {
  require @has(replica)

  @is_up[replica] = is_up
}

pub fn Cluster.up(self) -> List<Replica> {
  claim @can_ask(result)
  claim result.size == @up_count()

  var up = List<Replica>()
  for replica, is_up in @is_up {
    if is_up { up.push(replica) }
  }

  up
}

// How many replicas, up or down, aren't in the list.
pub spec fn Cluster.count_outside(self, replicas: [Replica]) -> Int {
  range_list(0, @is_up.size).count(replica => not replicas.has(replica))
}

// True if the list has no repeats, and only has replicas that exist and are up.
pub spec fn Cluster.can_ask(self, replicas: [Replica]) -> Bool {
  replicas.all_distinct(replica => replica)
    and every replica in replicas { 0 <= replica < @is_up.size and @is_up[replica] }
}

// A read quorum has one of the replicas that acknowledged a write, whichever those were.
pub proof fn quorums_overlap(cluster: Cluster, asked: [Replica], acknowledged_by: [Replica]) {
  require cluster.can_ask(asked) and asked.size + acknowledged_by.size > cluster.is_up.size
  require acknowledged_by.all_distinct(replica => replica)
  require every replica in acknowledged_by { 0 <= replica < cluster.is_up.size }

  claim any replica in asked { acknowledged_by.has(replica) }

  all = range_list(0, cluster.is_up.size)
  prove every replica in 0..all.size { all[replica] == replica and all.has(replica) }
  subsets_overlap(asked, acknowledged_by, all)
}
