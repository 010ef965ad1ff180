// Remembers which replicas each key's latest audit found stale.

import ./cluster { Replica }

// `last_write` is the latest that the key can have been written when the audit was reported. It's
// kept here so that a later write is still known as one after the key has been forgotten.
type Finding { stale: List<Replica>, last_write: Moment, serial: Int }

pub type Findings {
  pub readonly replicas: Size,
  pub readonly capacity: Int,
  by_key: Map<List<u8>, Finding> = Map(),
  next_serial: Int = 0,
} where capacity >= 1
  claim @by_key.size <= @capacity
  claim every _, finding in @by_key {
    finding.stale.size <= @replicas and finding.serial < @next_serial
  }

pub fn Findings.new(replicas: Size, capacity: Int) -> Findings {
  require capacity >= 1

  Findings { replicas, capacity }
}

pub fn Findings.of(self, key: [u8]) -> [Replica] {
  finding = @by_key.get(key) else return []
  finding.stale
}

// Replaces the key's finding. A clean audit takes no room, and any other may push out the oldest.
pub fn Findings.record_audit(edit self, key: [u8], stale: [Replica], last_write: Moment) {
  claim every replica in 0..@replicas { @of(key).has(replica) == stale.has(replica) }
  claim @ends_after(key) == if stale.is_empty() { none } else { last_write }

  claim if @by_key.get(key) is some(newest) {
    every other, finding in @by_key { other == key or finding.serial < newest.serial }
  }

  // Another key's finding only goes to make room, and then none that's left is older.
  claim every other: List<u8> {
    other == key
      or identical(@by_key.get(other), (old @by_key).get(other))
      or (not @by_key.has(other) and not stale.is_empty() and (old self).is_pushed_out(other, key))
  }

  @by_key.swap_remove(key)
  if stale.is_empty() { return }
  if @by_key.size == @capacity { @remove_oldest() }

  // The caller's list may have any number of repeats.
  distinct = List.filled_by(@replicas, replica => replica).filter(replica => stale.has(replica))
  @by_key[key] = Finding { stale: distinct, last_write, serial: @next_serial }
  @next_serial += 1
}

pub fn Findings.record_write(edit self, key: [u8], acknowledged: Moment) {
  claim every other: List<u8> {
    if other == key and (old self).ends_after(key) is some(last) and last < acknowledged {
      not @by_key.has(other)
    } else {
      identical(@by_key.get(other), (old @by_key).get(other))
    }
  }

  if @by_key.get(key) is some(finding) and finding.last_write < acknowledged {
    @by_key.swap_remove(key)
  }
}

fn Findings.remove_oldest(edit self) {
  oldest = @by_key.map((_, finding) => finding.serial).find_min_by(serial => serial) else return
  @by_key.swap_remove(copy @by_key.key_at(oldest))
}

// A key's finding is ended by a write that's later than this. It's none if there's no finding.
pub spec fn Findings.ends_after(self, key: [u8]) -> Moment? { @by_key.get(key)?.last_write }

// True if a finding for `newcomer` would be one too many, and this key's is the oldest.
pub spec fn Findings.is_pushed_out(self, key: [u8], newcomer: [u8]) -> Bool {
  @by_key.size == @capacity
    and not @by_key.has(newcomer)
    and @by_key.get(key) is some(oldest)
    and every _, other in @by_key { oldest.serial <= other.serial }
}
