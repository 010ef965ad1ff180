// Learns how long writes take to reach the replicas, and from that how likely a read is to miss
// one.
//
// Each write's delays are kept together, so replicas that tend to lag at the same time, such as two
// behind one slow link, aren't mistaken for independent chances.

import bitset { BitSet }
import ./cluster { Replica }
import ./risk { Risk }
import ./write_set { WriteSet }
import ./writes_by_key { Identified }

// Names a followed write within one Chooser.
pub type WriteId { serial: Int }

// A delay is counted from the acknowledgment, and is none until the write arrives.
pub type TimedWrite {
  pub readonly key: List<u8>,
  pub readonly acknowledged: Moment,
  delays: List<Duration?>,
  longest: Duration = 0s,
}

// A followed write, and the replicas that it isn't reported to have reached.
pub data Spread { write: WriteId, acknowledged: Moment, lacking: List<Replica> }

pub Spread is Identified {
  fn id(self) -> WriteId? { @write }
}

pub type Delays {
  replicas: Size,
  pub readonly window: Int,
  pub readonly writes: Deque<TimedWrite>,
  first_serial: Int,
} where window >= 1

// How many writes were judged at one age, and which of them each replica still lacked by then.
pub type Lateness {
  pub readonly age: Duration,
  pub readonly judged: Size,
  lacked_by: List<WriteSet>,
}

pub fn Delays.new(replicas: Size, window: Int) -> Delays {
  require window >= 1

  Delays { replicas, window, writes: Deque(), first_serial: 0 }
}

// Also returns the write that this one pushed out of the window, if there is one, with its key.
pub fn Delays.follow(edit self, key: [u8], acknowledged: Moment) -> (WriteId, (List<u8>, Spread)?) {
  claim @has_issued(result.0) and not (old self).has_issued(result.0)
  claim every write: WriteId {
    if (old self).has_issued(write) { @has_issued(write) }
  }

  departed = if @writes.size == @window { @remove_oldest() } else { none }
  @writes.push_back(TimedWrite { key, acknowledged, delays: List.filled(@replicas, none) })
  (WriteId { serial: @first_serial + @writes.size - 1 }, departed)
}

pub spec fn Delays.has_issued(self, write: WriteId) -> Bool {
  write.serial < @first_serial + @writes.size
}

fn Delays.remove_oldest(edit self) -> (List<u8>, Spread)? {
  spread = @spread(0)
  oldest = try @writes.pop_front()
  @first_serial += 1
  (take oldest.key, spread)
}

// Says how far the write at this place in the window has got.
pub fn Delays.spread(self, at: Int) -> Spread {
  timed = @writes[at]
  var lacking = List<Replica>()
  for replica, delay in timed.delays {
    if delay is none { lacking.push(replica) }
  }

  Spread {
    write: WriteId { serial: @first_serial + at },
    acknowledged: timed.acknowledged,
    lacking,
  }
}

// If a write is delivered twice, the earlier time counts. A write that has left the window no
// longer affects any estimate, so there's nothing to record for it.
pub fn Delays.record_arrival(edit self, write: WriteId, replica: Replica, at: Moment) {
  edit timed = @writes.get(write.serial - @first_serial) else return
  delay = at - timed.acknowledged
  if timed.delays[replica] is some(known) and known <= delay { return }
  timed.delays[replica] = delay
  timed.longest = timed.delays.filter_map(each => each).max() else delay
}

// Finds the writes that a read would have missed, had it come `age` after their acknowledgment.
pub fn Delays.lateness(self, now: Moment, age: Duration) -> Lateness {
  // A write that's younger than `age`, and than the longest delay on record, may just be on its
  // way. It's left out whether or not it has arrived, since judging only the quick ones would
  // flatter the replicas. The older half always counts, so one very late arrival can't set all of
  // them aside.
  settled = now - min(age, @longest())

  var judged = 0, lacked_by = List.filled(@replicas, WriteSet())
  for at, timed in @writes {
    if timed.acknowledged > settled and 2 * at >= @writes.size { continue }
    for replica, delay in timed.delays {
      has_arrived = delay is some(known) and known <= age
      if not has_arrived { lacked_by[replica].add(judged) }
    }

    judged += 1
  }

  Lateness { age, judged, lacked_by }
}

fn Delays.longest(self) -> Duration {
  var longest = 0s
  for timed in @writes { longest = max(longest, timed.longest) }
  longest
}

// The risk of replicas that missed none of the judged writes.
pub fn Lateness.least_risk(self) -> Risk { risk.from_ratio(1, @judged + 1) }

// The chance that all of these replicas lack a write. It supposes one more miss than was seen, so
// it starts as certainty, and only gets as low as the number of writes can justify. Any that
// are `stale` do nothing to lower it.
pub fn Lateness.risk(self, replicas: [Replica], stale: BitSet = BitSet()) -> Risk {
  require replicas.size >= 1

  claim result >= @least_risk() > 0
  claim result.units * (@judged + 1) >= 1_000_000
  claim result == 1 or any replica in replicas { not stale.has(replica) }

  missed = @missed_by(replicas, stale) else return 1
  risk.from_ratio(missed.count() + 1, @judged + 1)
}

// Returns the writes that were lacked by all of the replicas that aren't stale, if there are any
// such replicas.
fn Lateness.missed_by(self, replicas: [Replica], stale: BitSet) -> WriteSet? {
  claim (result is none) == every replica in replicas { stale.has(replica) }
  claim if result is some(missed) {
    every write: Int {
      missed.has(write)
        == every replica in replicas { stale.has(replica) or @lacked(replica, write) }
    }
  }

  first = try replicas.find_where(replica => not stale.has(replica))
  var missed = copy @lacked_by[replicas[first]]
  for replica in replicas[first + 1..] {
    if not stale.has(replica) { missed.retain_all(@lacked_by[replica]) }
  }

  missed
}

spec fn Lateness.lacked(self, replica: Replica, write: Int) -> Bool {
  @lacked_by.get(replica) is some(writes) and writes.has(write)
}

pub proof fn more_stale_never_lowers_a_risk(
  lateness: Lateness,
  replicas: [Replica],
  fewer: BitSet,
  more: BitSet,
) {
  require replicas.size >= 1
  require every replica in replicas {
    if fewer.has(replica) { more.has(replica) }
  }

  claim if lateness.risk(replicas, fewer) returns low
      and lateness.risk(replicas, more) returns high {
    low <= high
  }

  if lateness.missed_by(replicas, fewer) returns some(before)
      and lateness.missed_by(replicas, more) returns some(after) {
    write_set.subset_is_no_larger(before, after)
  }
}
