// Remembers which replicas still lack a key's last write, after it has left the write window.

import ./cluster { Replica }
import ./delays { Departed, WriteId }
import ./last_writes { LastWrites }

pub data Lost { write: WriteId, acknowledged: Moment, lacking: List<Replica> }

pub type LostWrites {
  by_key: Map<List<u8>, Lost> = Map(),
  // An arrival only names its write, so this finds the key.
  key_of: Map<WriteId, List<u8>> = Map(),
}
  claim every write, key in @key_of { @by_key.get(key)?.write == write }

pub fn LostWrites.new() -> LostWrites { LostWrites {} }

pub fn LostWrites.get(self, key: [u8]) -> read Lost? { @by_key.get(key) }

// Keeps a write that has left the window, if it's its key's last and some replica lacks it. Writes
// leave in the order that they were reported, so it replaces one from the same time.
pub fn LostWrites.record(edit self, take departed: Departed, last_writes: LastWrites) {
  Departed { key, write, acknowledged, lacking } = take departed
  if @by_key.get(key) is some(known) {
    if known.acknowledged > acknowledged { return }
    @remove(key)
  }

  if lacking.is_empty() { return }
  remembered = last_writes.bounds(key).earliest else return
  if remembered > acknowledged { return }
  @key_of[write] = key
  @by_key[key] = Lost { write, acknowledged, lacking }
}

pub fn LostWrites.record_arrival(edit self, write: WriteId, replica: Replica) {
  key = @key_of.get(write) else return
  edit lost = @by_key[key]
  lost.lacking.retain(other => other != replica)
  if lost.lacking.is_empty() { @remove(key) }
}

// A later write of the key replaces the one that was lost.
pub fn LostWrites.record_write(edit self, key: [u8], acknowledged: Moment) {
  if @by_key.get(key) is some(lost) and lost.acknowledged < acknowledged { @remove(key) }
}

pub fn LostWrites.drop_forgotten(edit self, last_writes: LastWrites) {
  claim @are_remembered_by(last_writes)

  @by_key.retain((key, _) => last_writes.remembers(key))
  @key_of.retain((_, key) => last_writes.remembers(key))
}

fn LostWrites.remove(edit self, key: [u8]) {
  if @by_key.swap_remove(key) is some(lost) { @key_of.swap_remove(lost.write) }
}

pub spec fn LostWrites.are_remembered_by(self, last_writes: LastWrites) -> Bool {
  every key, _ in @by_key { last_writes.remembers(key) }
}

// However many writes are lost, neither map outgrows the keys that are remembered.
pub proof fn memory_is_bounded(lost: LostWrites, last_writes: LastWrites) {
  require lost.are_remembered_by(last_writes)

  claim lost.key_of.size <= lost.by_key.size <= 2 * last_writes.capacity

  pigeonhole(lost.by_key.keys(), key => key, last_writes.keys())
  pigeonhole(lost.key_of.values(), key => key, lost.by_key.keys())
}
