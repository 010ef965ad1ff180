// Remembers which replicas are known to have each key's last write.

import ./cluster { Replica }
import ./delays { WriteId }
import ./history { Arrival, Followed, History }
import ./last_writes { LastWrites }

// A key's last write, and the time from which each replica has it, where that's known. There's no
// handle if it isn't followed.
type Held { write: WriteId?, acknowledged: Moment, since: List<Moment?> }

pub type Holders {
  replicas: Size,
  by_key: Map<List<u8>, Held> = Map(),
  // An arrival only names its write, so this finds the key.
  key_of: Map<WriteId, List<u8>> = Map(),
}
  claim every write, key in @key_of { @by_key.get(key)?.write == write }

pub fn Holders.new(replicas: Size) -> Holders { Holders { replicas } }

// Returns a key's holders in order of number.
pub fn Holders.of(self, key: [u8], now: Moment) -> List<Replica> {
  claim every replica: Replica { result.has(replica) == @holds(key, replica, now) }
  claim every later in 1..result.size { result[later - 1] < result[later] }

  held = @by_key.get(key) else return []
  var holders = List<Replica>()
  for replica, since in held.since {
    if since is some(at) and at <= now { holders.push(replica) }
  }

  holders
}

// Any write but an earlier one ends the key's holdings. Of two at the same time, either could be
// the newer.
pub fn Holders.record_write(edit self, key: [u8], acknowledged: Moment) {
  held = @by_key.get(key) else return
  if held.acknowledged > acknowledged { return }
  if held.write is some(write) { @key_of.swap_remove(write) }
  @by_key.swap_remove(key)
}

// Keeps a write that's known to be its key's last, with any replicas that are named as having it.
pub fn Holders.keep(edit self, key: [u8], write: WriteId?, acknowledged: Moment, by: [Replica]) {
  proved require not @has(key)

  claim every other: List<u8> {
    other == key or identical(@by_key.get(other), (old @by_key).get(other))
  }

  claim @by_key.get(key) is some(held) and held.write == write and held.acknowledged == acknowledged
  claim every replica: Replica {
    @since(key, replica) == if by.has(replica) { acknowledged } else { none }
  }

  var since = List<Moment?>.filled(@replicas, none)
  for done, replica in by {
    invariant every other in by[..done] { 0 <= other < since.size }
    invariant every other, at in since {
      at == if by[..done].has(other) { acknowledged } else { none }
    }

    since[replica] = acknowledged
  }

  @by_key[key] = Held { write, acknowledged, since }
  if write is some(followed) { @key_of[followed] = key }
}

// If an arrival is reported twice, the earlier time counts.
pub fn Holders.record_arrival(edit self, write: WriteId, replica: Replica, at: Moment) {
  key = @key_of.get(write) else return
  edit since = @by_key[key].since[replica]
  since = min(since else at, at)
}

// Ends these replicas' holdings of one key. The write is kept, so that it can arrive again.
pub fn Holders.end(edit self, key: [u8], replicas: [Replica]) {
  claim every other: List<u8> {
    every replica: Replica {
      @since(other, replica)
        == if other == key and replicas.has(replica) {
          none
        } else {
          (old self).since(other, replica)
        }
    }
  }

  edit held = @by_key.get(key) else return
  for replica in replicas { held.since[replica] = none }
}

pub fn Holders.end_all(edit self, replica: Replica) {
  for _, edit held in @by_key { held.since[replica] = none }
}

// A key that's forgotten takes the horizon up to its last write, so this drops those keys too.
pub fn Holders.drop_forgotten(edit self, last_writes: LastWrites) {
  @by_key.retain((_, held) => held.acknowledged > last_writes.horizon)
  @key_of.retain((_, key) => @by_key.has(key))
}

// The time from which a replica holds a key, if it does.
pub spec fn Holders.since(self, key: [u8], replica: Replica) -> Moment? {
  held = try @by_key.get(key)
  if 0 <= replica < held.since.size { held.since[replica] } else { none }
}

pub spec fn Holders.holds(self, key: [u8], replica: Replica, now: Moment) -> Bool {
  @since(key, replica) is some(at) and at <= now
}

pub spec fn Holders.has(self, key: [u8]) -> Bool { @by_key.has(key) }

// Each write that's kept is its key's last, and later than all that have been forgotten.
pub spec fn Holders.agree_with(self, last_writes: LastWrites) -> Bool {
  every key, held in @by_key {
    held.acknowledged == last_writes.latest(key) and held.acknowledged > last_writes.horizon
  }
}

// Each write that's kept is the latest that was reported, and each holding comes from a report of
// it.
pub spec fn Holders.follow_from(self, history: History) -> Bool {
  every key, held in @by_key {
    history.is_last(key, held.acknowledged) and held.was_reported(key, history)
  }
}

spec fn Held.was_reported(self, key: List<u8>, history: History) -> Bool {
  if @write is some(write) {
    history.followed.has(Followed { write, key, acknowledged: @acknowledged })
      and every replica, since in @since {
        if since is some(at) { history.arrivals.has(Arrival { write, replica, at }) }
      }
  } else {
    any named in history.named {
      named.key == key and named.acknowledged == @acknowledged and every replica, since in @since {
        since is none or (since == @acknowledged and named.replicas.has(replica))
      }
    }
  }
}

// However many writes are reported, neither map outgrows the keys that are remembered.
pub proof fn memory_is_bounded(holders: Holders, last_writes: LastWrites) {
  require holders.agree_with(last_writes)

  claim holders.key_of.size <= holders.by_key.size <= 2 * last_writes.capacity

  pigeonhole(holders.by_key.keys(), key => key, last_writes.keys())
  pigeonhole(holders.key_of.values(), key => key, holders.by_key.keys())
}
