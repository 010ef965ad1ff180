// Remembers which replicas are known to have each key's last write.

import ./cluster { Replica }
import ./delays { Write }
import ./last_writes { LastWrites }

// A key's last write, and the time from which each replica has it, where that's known. There's no
// handle if it isn't followed.
type Held { write: Write?, acknowledged: Moment, since: List<Moment?> }

pub type Holders {
  replicas: Size,
  by_key: Map<List<u8>, Held> = Map(),
  // An arrival only names its write, so this finds the key.
  key_of: Map<Write, List<u8>> = Map(),
}

pub fn Holders.new(replicas: Size) -> Holders { Holders { replicas } }

// Returns a key's holders in order of number.
pub fn Holders.of(self, key: [u8], now: Moment) -> List<Replica> {
  claim every replica: Replica { result.has(replica) == @holds(key, replica, now) }
  claim every later in 1..result.size { result[later - 1] < result[later] }

  held = @by_key.get(key) else return []
  var holders = List<Replica>()
  for replica, since in held.since {
    if since is some(at) and at <= now { holders.push(replica) }
  }

  holders
}

// Any write but an earlier one ends the key's holdings. Of two at the same time, either could be
// the newer.
pub fn Holders.record_write(edit self, key: [u8], acknowledged: Moment) {
  held = @by_key.get(key) else return
  if held.acknowledged > acknowledged { return }
  if held.write is some(write) { @key_of.swap_remove(write) }
  @by_key.swap_remove(key)
}

// Keeps a write that's known to be its key's last, with any replicas that are named as having it.
pub fn Holders.keep(edit self, key: [u8], write: Write?, acknowledged: Moment, by: [Replica]) {
  var since = List<Moment?>.filled(@replicas, none)
  for replica in by { since[replica] = acknowledged }
  @by_key[key] = Held { write, acknowledged, since }
  if write is some(followed) { @key_of[followed] = key }
}

// If an arrival is reported twice, the earlier time counts.
pub fn Holders.record_arrival(edit self, write: Write, replica: Replica, at: Moment) {
  key = @key_of.get(write) else return
  edit since = @by_key[key].since[replica]
  since = min(since else at, at)
}

// Ends these replicas' holdings of one key. The write is kept, so that it can arrive again.
pub fn Holders.end(edit self, key: [u8], replicas: [Replica]) {
  edit held = @by_key.get(key) else return
  for replica in replicas { held.since[replica] = none }
}

pub fn Holders.end_all(edit self, replica: Replica) {
  for _, edit held in @by_key { held.since[replica] = none }
}

// A key that's forgotten takes the horizon up to its last write, so this drops those keys too.
pub fn Holders.drop_forgotten(edit self, last_writes: LastWrites) {
  @by_key.retain((_, held) => held.acknowledged > last_writes.horizon)
  @key_of.retain((_, key) => @by_key.has(key))
}

// The time from which a replica holds a key, if it does.
pub spec fn Holders.since(self, key: [u8], replica: Replica) -> Moment? {
  held = try @by_key.get(key)
  if 0 <= replica < held.since.size { held.since[replica] } else { none }
}

pub spec fn Holders.holds(self, key: [u8], replica: Replica, now: Moment) -> Bool {
  @since(key, replica) is some(at) and at <= now
}
