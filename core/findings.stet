// Remembers which replicas each key's latest audit found stale.

import ./cluster { Replica }

// `last_write` is the latest that the key can have been written when the audit was reported. It's
// kept here so that a later write is still known as one after the key has been forgotten.
type Finding { stale: List<Replica>, last_write: Moment, serial: Int }

pub type Findings {
  replicas: Size,
  pub readonly capacity: Int,
  by_key: Map<List<u8>, Finding> = Map(),
  next_serial: Int = 0,
} where capacity >= 1
  claim @by_key.size <= @capacity
  claim every _, finding in @by_key { finding.stale.size <= @replicas }

pub fn Findings.new(replicas: Size, capacity: Int) -> Findings {
  require capacity >= 1

  Findings { replicas, capacity }
}

pub fn Findings.of(self, key: [u8]) -> [Replica] {
  finding = @by_key.get(key) else return []
  finding.stale
}

// Replaces the key's finding. A clean audit takes no room, and any other may push out the oldest.
pub fn Findings.record_audit(edit self, key: [u8], stale: [Replica], last_write: Moment) {
  @by_key.swap_remove(key)
  if stale.is_empty() { return }
  if @by_key.size == @capacity { @remove_oldest() }

  // The caller's list may have any number of repeats.
  distinct = List.filled_by(@replicas, replica => replica).filter(replica => stale.has(replica))
  @by_key[key] = Finding { stale: distinct, last_write, serial: @next_serial }
  @next_serial += 1
}

pub fn Findings.record_write(edit self, key: [u8], acknowledged: Moment) {
  if @by_key.get(key) is some(finding) and finding.last_write < acknowledged {
    @by_key.swap_remove(key)
  }
}

fn Findings.remove_oldest(edit self) {
  oldest = @by_key.map((_, finding) => finding.serial).find_min_by(serial => serial) else return
  @by_key.swap_remove(copy @by_key.key_at(oldest))
}
