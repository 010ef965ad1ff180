// Says which replicas lack a key's last write, if it's followed.
//
// A followed write starts in the window that the delays are learned from. If it leaves before it
// has reached every replica, it's lost, and is kept here for as long as it's its key's last.

import ./cluster { Replica }
import ./delays { Delays, Spread, WriteId }
import ./last_writes { Bounds, LastWrites }
import ./writes_by_key { WritesByKey }

pub type FollowedWrites {
  pub readonly delays: Delays,
  pub readonly lost: WritesByKey<Spread> = WritesByKey(),
}

pub fn FollowedWrites.new(replicas: Size, window: Int) -> FollowedWrites {
  require window >= 1

  FollowedWrites { delays: Delays(replicas, window) }
}

// Returns the replicas that the key's last write isn't reported to have reached, if it's followed.
pub fn FollowedWrites.lacking(self, key: [u8], last_writes: LastWrites) -> List<Replica> {
  lost = @lost.get(key)

  // A lost write was reported before all that are in the window, so it loses a tie.
  if last_in_window(@delays, key, last_writes.bounds(key)) is some(recent)
      and not (lost is some(write) and write.acknowledged > recent.acknowledged) {
    return recent.lacking
  }

  lost?.lacking else []
}

// Finds the latest write in the window that could be the key's last. Of two at the same time, it's
// the one that was reported later.
fn last_in_window(delays: Delays, key: [u8], written: Bounds) -> Spread? {
  var last: Int? = none
  for at in reverse 0..delays.writes.size {
    write = delays.writes[at]
    if not written.has(write.acknowledged) or write.key != key { continue }
    if write.acknowledged == written.latest { return delays.spread(at) }
    if last is some(found) and delays.writes[found].acknowledged >= write.acknowledged { continue }
    last = at
  }

  delays.spread(try last)
}

// `last_writes` already has this write.
pub fn FollowedWrites.follow(
  edit self,
  key: [u8],
  acknowledged: Moment,
  last_writes: LastWrites,
) -> WriteId {
  (write, departed) = @delays.follow(key, acknowledged)
  if take departed is some((its_key, oldest)) { @keep_if_lost(its_key, oldest, last_writes) }
  write
}

// Keeps a write that has left the window, if it's its key's last and some replica lacks it. Writes
// leave in the order that they were reported, so it replaces one from the same time.
fn FollowedWrites.keep_if_lost(
  edit self,
  take key: List<u8>,
  take write: Spread,
  last_writes: LastWrites,
) {
  if @lost.get(key) is some(known) {
    if known.acknowledged > write.acknowledged { return }
    @lost.remove(key)
  }

  if write.lacking.is_empty() { return }
  remembered = last_writes.bounds(key).earliest else return
  if remembered > write.acknowledged { return }
  @lost.add(key, write)
}

pub fn FollowedWrites.record_arrival(edit self, write: WriteId, replica: Replica, at: Moment) {
  @delays.record_arrival(write, replica, at)

  var is_everywhere = false
  @lost.edit_by_id(write, lost => {
    lost.lacking.retain(other => other != replica)
    is_everywhere = lost.lacking.is_empty()
  })

  if is_everywhere { @lost.remove(@lost.key_of[write]) }
}

// A later write of the key, followed or not, replaces the one that was lost.
pub fn FollowedWrites.record_write(edit self, key: [u8], acknowledged: Moment) {
  if @lost.get(key) is some(lost) and lost.acknowledged < acknowledged { @lost.remove(key) }
}

pub fn FollowedWrites.drop_forgotten(edit self, last_writes: LastWrites) {
  claim @are_remembered_by(last_writes)

  @lost.retain((key, _) => last_writes.remembers(key))
}

// True if the key of every lost write is remembered.
pub spec fn FollowedWrites.are_remembered_by(self, last_writes: LastWrites) -> Bool {
  every key, _ in @lost.by_key { last_writes.remembers(key) }
}
