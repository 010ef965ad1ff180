// The terms that the Chooser's claims use. They stay apart from the code, so that one slip can't
// change both.

part of readquorum

spec fn were_all_stale(replicas: [Replica], stale: [Replica]) -> Bool {
  every replica in replicas { stale.has(replica) }
}

spec fn has_holder(replicas: [Replica], holders: [Replica]) -> Bool {
  any replica in replicas { holders.has(replica) }
}

// True if no other option of this one's size has a lower estimate, or ties with it and is better
// for having a holder, or else for its wait.
spec fn is_safest_of_its_size(
  option: ReadOption,
  options: [ReadOption],
  holders: [Replica],
) -> Bool {
  every other in options {
    if other.replicas.size == option.replicas.size {
      (option.estimate, not has_holder(option.replicas, holders), option.wait)
        <= (other.estimate, not has_holder(other.replicas, holders), other.wait)
    }
  }
}

// However many writes are held or lost, what's kept of them is bounded by the key window.
internal proof fn memory_is_bounded(chooser: Chooser) {
  spec held = chooser.holdings.writes
  spec lost = chooser.followed.lost

  claim held.key_of.size <= held.by_key.size <= 2 * chooser.last_writes.capacity
  claim lost.key_of.size <= lost.by_key.size <= 2 * chooser.last_writes.capacity

  writes_by_key.size_is_bounded(held, chooser.last_writes)
  writes_by_key.size_is_bounded(lost, chooser.last_writes)
}

// When the key is taken to have been last written.
internal spec fn Chooser.last_write(self, key: [u8]) -> Moment { @last_writes.latest(key) }

// A choice asks at least one replica, has no repeats and none that's down, and is only said to be
// free of risk if it overlaps every write.
internal spec fn Chooser.is_sound(self, choice: Choice) -> Bool {
  choice.replicas.size >= 1
    and @cluster.can_ask(choice.replicas)
    and (choice.risk == 0) == (choice.replicas.size + @cluster.write_quorum > @cluster.is_up.size)
}

spec fn Chooser.is_sound_option(self, option: ReadOption) -> Bool {
  candidates.is_allowed(@cluster, option.replicas)
    and @allows(option.replicas.size)
    and (option.risk == 0) == (option.replicas.size == @cluster.read_quorum())
    and option.risk >= option.estimate
}

// True unless the replicas that are down could have acknowledged a write among themselves.
internal spec fn Chooser.has_quorum_up(self) -> Bool {
  @cluster.is_up.count(is_up => is_up) + @cluster.write_quorum > @cluster.is_up.size
}

// True unless the replica limit rules out asking this many.
internal spec fn Chooser.allows(self, count: Int) -> Bool {
  limit = @replica_limit else return true
  count <= limit
}

internal spec fn Chooser.can_ask_quorum(self) -> Bool {
  @has_quorum_up() and @allows(@cluster.is_up.size - @cluster.write_quorum + 1)
}
