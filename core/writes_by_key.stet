// Keeps one write for each key, which can also be found by its id, since that's all that an arrival
// names.

import ./delays { WriteId }
import ./last_writes { LastWrites }

// A write has no id if it isn't followed.
pub trait Identified { id(self) -> WriteId? }

pub type WritesByKey<W: Owned + Identified> {
  pub readonly by_key: Map<List<u8>, W> = Map(),
  pub readonly key_of: Map<WriteId, List<u8>> = Map(),
}
  claim every id, key in @key_of { @by_key.get(key) is some(write) and write.id() == id }

pub fn WritesByKey.new() -> WritesByKey<W> { WritesByKey {} }

pub fn WritesByKey.get(self, key: [u8]) -> read W? { @by_key.get(key) }

pub fn WritesByKey.add(edit self, take key: List<u8>, take write: W) {
  proved require not @by_key.has(key)

  if write.id() is some(id) { @key_of[id] = key }
  _ = @by_key.put(key, write)
}

pub fn WritesByKey.remove(edit self, key: [u8]) {
  if @by_key.swap_remove(key)?.id() is some(id) { @key_of.swap_remove(id) }
}

pub fn WritesByKey.retain(edit self, is_kept: fn([u8], W) -> Bool) {
  @by_key.retain((key, write) => is_kept(key, write))
  @key_of.retain((_, key) => @by_key.has(key))
}

// These three take a closure, so that it can be proved to leave the write's id alone.
pub fn WritesByKey.edit_by_key(edit self, key: [u8], change: fn(edit W)) {
  if edit @by_key.get(key) is some(write) { change(edit write) }
}

pub fn WritesByKey.edit_by_id(edit self, id: WriteId, change: fn(edit W)) {
  if @key_of.get(id) is some(key) { change(edit @by_key[key]) }
}

pub fn WritesByKey.edit_each(edit self, change: fn(edit W)) {
  for _, edit write in @by_key { change(edit write) }
}

// While only remembered keys are kept, neither map outgrows the key window.
pub proof fn size_is_bounded<W: Owned + Identified>(
  writes: WritesByKey<W>,
  last_writes: LastWrites,
) {
  require every key, _ in writes.by_key { last_writes.remembers(key) }

  claim writes.key_of.size <= writes.by_key.size <= 2 * last_writes.capacity

  pigeonhole(writes.by_key.keys(), key => key, last_writes.keys())
  pigeonhole(writes.key_of.values(), key => key, writes.by_key.keys())
}
