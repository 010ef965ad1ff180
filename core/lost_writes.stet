// Remembers which replicas still lack a key's last write, after it has left the write window.

import ./cluster { Replica }
import ./delays { Departed, WriteId }
import ./last_writes { LastWrites }
import ./writes_by_key { Identified, WritesByKey }

pub data Lost { write: WriteId, acknowledged: Moment, lacking: List<Replica> }

pub Lost is Identified {
  fn id(self) -> WriteId? { @write }
}

pub type LostWrites { pub readonly writes: WritesByKey<Lost> = WritesByKey() }

pub fn LostWrites.new() -> LostWrites { LostWrites {} }

pub fn LostWrites.get(self, key: [u8]) -> read Lost? { @writes.get(key) }

// Keeps a write that has left the window, if it's its key's last and some replica lacks it. Writes
// leave in the order that they were reported, so it replaces one from the same time.
pub fn LostWrites.record(edit self, take departed: Departed, last_writes: LastWrites) {
  Departed { key, write, acknowledged, lacking } = take departed
  if @writes.get(key) is some(known) {
    if known.acknowledged > acknowledged { return }
    @writes.remove(key)
  }

  if lacking.is_empty() { return }
  remembered = last_writes.bounds(key).earliest else return
  if remembered > acknowledged { return }
  @writes.add(key, Lost { write, acknowledged, lacking })
}

pub fn LostWrites.record_arrival(edit self, write: WriteId, replica: Replica) {
  var is_everywhere = false
  @writes.edit_by_id(write, lost => {
    lost.lacking.retain(other => other != replica)
    is_everywhere = lost.lacking.is_empty()
  })

  if is_everywhere { @writes.remove(@writes.key_of[write]) }
}

// A later write of the key replaces the one that was lost.
pub fn LostWrites.record_write(edit self, key: [u8], acknowledged: Moment) {
  if @writes.get(key) is some(lost) and lost.acknowledged < acknowledged { @writes.remove(key) }
}

pub fn LostWrites.drop_forgotten(edit self, last_writes: LastWrites) {
  claim @are_remembered_by(last_writes)

  @writes.retain((key, _) => last_writes.remembers(key))
}

pub spec fn LostWrites.are_remembered_by(self, last_writes: LastWrites) -> Bool {
  every key, _ in @writes.by_key { last_writes.remembers(key) }
}
