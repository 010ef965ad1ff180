// Remembers which replicas are known to have each key's last write.

import ./cluster { Replica }
import ./delays { WriteId }
import ./history { Arrival, Followed, History }
import ./last_writes { LastWrites }
import ./writes_by_key { Identified, WritesByKey }

// A key's last write, and the time from which each replica has it, where that's known. There's no
// handle if it isn't followed.
type Held { write: WriteId?, acknowledged: Moment, since: List<Moment?> }

pub Held is Identified {
  fn id(self) -> WriteId? { @write }
}

pub type Holders { replicas: Size, pub readonly writes: WritesByKey<Held> = WritesByKey() }

pub fn Holders.new(replicas: Size) -> Holders { Holders { replicas } }

// Returns a key's holders in order of number.
pub fn Holders.of(self, key: [u8], now: Moment) -> List<Replica> {
  claim every replica: Replica { result.has(replica) == @holds(key, replica, now) }
  claim every later in 1..result.size { result[later - 1] < result[later] }

  held = @writes.get(key) else return []
  var holders = List<Replica>()
  for replica, since in held.since {
    if since is some(at) and at <= now { holders.push(replica) }
  }

  holders
}

// Any write but an earlier one ends the key's holdings. Of two at the same time, either could be
// the newer.
pub fn Holders.record_write(edit self, key: [u8], acknowledged: Moment) {
  held = @writes.get(key) else return
  if held.acknowledged > acknowledged { return }
  @writes.remove(key)
}

// Keeps a write that's known to be its key's last, with any replicas that are named as having it.
pub fn Holders.keep(edit self, key: [u8], write: WriteId?, acknowledged: Moment, by: [Replica]) {
  proved require not @has(key)

  claim every other: List<u8> {
    other == key or identical(@writes.get(other), (old @writes).get(other))
  }

  claim @writes.get(key) is some(held) and held.write == write and held.acknowledged == acknowledged
  claim every replica: Replica {
    @since(key, replica) == if by.has(replica) { acknowledged } else { none }
  }

  var since = List<Moment?>.filled(@replicas, none)
  for done, replica in by {
    invariant every other in by[..done] { 0 <= other < since.size }
    invariant every other, at in since {
      at == if by[..done].has(other) { acknowledged } else { none }
    }

    since[replica] = acknowledged
  }

  @writes.add(key, Held { write, acknowledged, since })
}

// If an arrival is reported twice, the earlier time counts.
pub fn Holders.record_arrival(edit self, write: WriteId, replica: Replica, at: Moment) {
  @writes.edit_by_id(write, held => held.since[replica] = min(held.since[replica] else at, at))
}

// Ends these replicas' holdings of one key. The write is kept, so that it can arrive again.
pub fn Holders.end(edit self, key: [u8], replicas: [Replica]) {
  claim every other: List<u8> {
    every replica: Replica {
      @since(other, replica)
        == if other == key and replicas.has(replica) {
          none
        } else {
          (old self).since(other, replica)
        }
    }
  }

  @writes.edit_by_key(key, held => {
    for replica in replicas { held.since[replica] = none }
  })
}

pub fn Holders.end_all(edit self, replica: Replica) {
  @writes.edit_each(held => held.since[replica] = none)
}

// A key that's forgotten takes the horizon up to its last write, so this drops those keys too.
pub fn Holders.drop_forgotten(edit self, last_writes: LastWrites) {
  @writes.retain((_, held) => held.acknowledged > last_writes.horizon)
}

// The time from which a replica holds a key, if it does.
pub spec fn Holders.since(self, key: [u8], replica: Replica) -> Moment? {
  held = try @writes.get(key)
  if 0 <= replica < held.since.size { held.since[replica] } else { none }
}

pub spec fn Holders.holds(self, key: [u8], replica: Replica, now: Moment) -> Bool {
  @since(key, replica) is some(at) and at <= now
}

pub spec fn Holders.has(self, key: [u8]) -> Bool { @writes.by_key.has(key) }

// Each write that's kept is its key's last, and later than all that have been forgotten.
pub spec fn Holders.agree_with(self, last_writes: LastWrites) -> Bool {
  every key, held in @writes.by_key {
    held.acknowledged == last_writes.latest(key) and held.acknowledged > last_writes.horizon
  }
}

// Each write that's kept is the latest that was reported, and each holding comes from a report of
// it.
pub spec fn Holders.follow_from(self, history: History) -> Bool {
  every key, held in @writes.by_key {
    history.is_last(key, held.acknowledged) and held.was_reported(key, history)
  }
}

spec fn Held.was_reported(self, key: List<u8>, history: History) -> Bool {
  if @write is some(write) {
    history.followed.has(Followed { write, key, acknowledged: @acknowledged })
      and every replica, since in @since {
        if since is some(at) { history.arrivals.has(Arrival { write, replica, at }) }
      }
  } else {
    any named in history.named {
      named.key == key and named.acknowledged == @acknowledged and every replica, since in @since {
        since is none or (since == @acknowledged and named.replicas.has(replica))
      }
    }
  }
}
