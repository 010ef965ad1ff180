// Every write and arrival that was ever reported. Only proofs keep this, so it takes no memory.

import ./cluster { Replica }
import ./delays { WriteId }

pub data Written { key: List<u8>, acknowledged: Moment }
pub data Followed { write: WriteId, key: List<u8>, acknowledged: Moment }
pub data Named { key: List<u8>, acknowledged: Moment, replicas: List<Replica> }
pub data Arrival { write: WriteId, replica: Replica, at: Moment }

// `writes` has them all, and those that were followed or named replicas are listed again.
pub spec data History {
  writes: List<Written> = [],
  followed: List<Followed> = [],
  named: List<Named> = [],
  arrivals: List<Arrival> = [],
}

// True if just one write of the key is as late as this.
pub spec fn History.is_last(self, key: List<u8>, acknowledged: Moment) -> Bool {
  @writes.count(write => write.key == key and write.acknowledged >= acknowledged) == 1
}

// True if the replica was reported to have the latest of all the key's writes by `now`.
pub spec fn History.vouches_for(self, key: List<u8>, replica: Replica, now: Moment) -> Bool {
  (any named in @named {
    named.key == key
      and @is_last(key, named.acknowledged)
      and named.replicas.has(replica)
      and named.acknowledged <= now
  })
    or (any followed in @followed {
      followed.key == key and @is_last(key, followed.acknowledged) and any arrival in @arrivals {
        arrival.write == followed.write and arrival.replica == replica and arrival.at <= now
      }
    })
}

// True if a write of the key has been added that's later than all of those from before.
pub spec fn History.has_later_write(self, key: List<u8>, before: History) -> Bool {
  @writes.last() is some(added)
    and added.key == key
    and every write in before.writes { write.key != key or write.acknowledged < added.acknowledged }
}
