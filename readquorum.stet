// Chooses which replicas each read should ask, so that stale answers stay under a target at the
// lowest expected wait. It learns from the writes, reads and audits that its caller reports, and
// uses no clock or network of its own.

pub module

part chooser/errors, chooser/estimates, chooser/offers, chooser/specs

import bitset { BitSet }
import ./core/audits { Audit, Audits }
import ./core/candidates
import ./core/cluster { Cluster }
import ./core/delays { Lateness }
import ./core/findings { Findings }
import ./core/followed_writes { FollowedWrites }
import ./core/history { Arrival, Followed, History, Named, Written }
import ./core/holders { Holders }
import ./core/ladder { ReadOption }
import ./core/last_writes { LastWrites }
import ./core/latencies { Latencies }
import ./core/risk
import ./core/trials { Trial }
import ./core/writes_by_key

// A replica's number, counted from 0.
pub type Replica = cluster.Replica

// A chance from 0 to 1, with six decimal places. Write one as a literal, such as 0.01.
pub type Risk = risk.Risk

// The number type of risks and margins. `Millionths.read(text)` parses one for `Risk.of`.
pub type Millionths = risk.Millionths

// The factor, at least 1, by which estimates are raised because of what audits have found.
pub type Margin = risk.Margin

// Names a write whose arrivals will be reported. Use it only with the Chooser that it came from.
pub type Write { chooser_start: Moment, id: delays.WriteId }

// How many of the latest reports are kept.
pub type Window = Size where it >= 1

pub data Settings {
  // How many replicas hold each key.
  replicas: Size,
  // How many of them have a write by the time that it's acknowledged.
  write_quorum: Int,
  // The followed writes that are kept. Short of a quorum, no risk is below 1 / (write_window + 1).
  write_window: Window = 2000,
  // The latest writes whose keys are sure to be remembered, each with its holders and the replicas
  // that never got its last write. Up to twice as many keys are kept.
  key_window: Window = 100_000,
  // The reads that are kept for each replica.
  read_window: Window = 64,
  // The audits that set the margins, and the keys whose stale replicas are remembered.
  audit_window: Window = 1000,
  // Every combination of this many of the quickest replicas is weighed, so each one more can double
  // the cost of a choice. A slower replica is only asked together with all that are quicker.
  search_width: Size = 8,
}

// The replicas are listed quickest first.
pub type Choice { pub readonly replicas: List<Replica>, pub readonly risk: Risk, kind: ChoiceKind }

type ChoiceKind = strict | chosen(OrdinaryRead) | offered(OrdinaryRead, Obstacle)

// What an audit needs to know of a read that isn't strict.
type OrdinaryRead { key: List<u8>, on_trial: Trial? }

// What kept an offer from asking more replicas.
type Obstacle = too_few_up | replica_limit

fn Choice.ordinary(self) -> read OrdinaryRead? {
  match @kind {
    :strict => none
    :chosen(ordinary) | :offered(ordinary, _) => ordinary
  }
}

type ReplicaLimit = Int where it >= 1

// Chooses replicas for the keys that share one set of them.
pub type Chooser {
  start: Moment,
  internal readonly cluster: Cluster,
  last_writes: LastWrites,
  followed: FollowedWrites,
  holdings: Holders,
  internal readonly findings: Findings,
  latencies: Latencies,
  audits: Audits,
  search_width: Size,
  internal readonly replica_limit: ReplicaLimit? = none,
  // Only proofs keep this.
  history: ProofOnly<History> = proof_only(History {}),
}
  // Lost and held writes go with their keys, which bounds the memory that they take.
  claim @followed.are_remembered_by(@last_writes)
  claim @holdings.agree_with(@last_writes)

  // There are no false holders: each comes from a report of its key's latest write.
  claim @holdings.follow_from(@history)

  // An id names just one write, so an arrival can't be credited to another.
  claim every followed in @history.followed { @followed.delays.has_issued(followed.write) }
  claim @history.followed.all_distinct(followed => followed.write)

  // A key never seems older than any reported write of it, or than it seemed before a call.
  claim every write in @history.writes { write.acknowledged <= @last_writes.latest(write.key) }
  claim every pub method {
    every key: List<u8> { @last_write(key) >= (old self).last_write(key) }
  }

  // The settings never change, and nor does the start, by which handles are told apart.
  claim @findings.replicas == @cluster.is_up.size
  claim every pub method { @cluster.write_quorum == old @cluster.write_quorum }
  claim every pub method { @last_writes.capacity == old @last_writes.capacity }
  claim every pub method { @findings.capacity == old @findings.capacity }
  claim every pub method { @start == old @start }

  // The marks, the replica limit and the margins are only changed by their own calls.
  claim every pub method except [mark_down, mark_up] { @cluster.is_up == old @cluster.is_up }
  claim every pub method except [set_replica_limit, lift_replica_limit] {
    @replica_limit == old @replica_limit
  }

  claim every pub method except [record_audit] { identical(@audits, old @audits) }

  // A write that's later than its key's last is always late enough to end that key's finding.
  claim every key: List<u8> {
    if @findings.ends_after(key) is some(last) { last <= @last_writes.latest(key) }
  }

  // A write that's no later than a reported one of its key never is, even if that was forgotten.
  claim every write in @history.writes {
    if @findings.ends_after(write.key) is some(last) { write.acknowledged <= last }
  }

  // Apart from audits, a finding only ends with a write that's later than all of its key's others.
  claim every pub method except [record_audit] {
    every key: List<u8> {
      @findings.of(key) == (old @findings).of(key)
        or (@findings.of(key).is_empty() and @history.has_later_write(key, old @history))
    }
  }

// Every replica starts as up, and any key may have been written just before `now`.
pub fn Chooser.new(settings: Settings, now: Moment) -> Chooser fails InvalidQuorum {
  claim succeeds == (1 <= settings.write_quorum <= settings.replicas)
  claim if succeeds {
    result.cluster.is_up.size == settings.replicas
      and result.cluster.write_quorum == settings.write_quorum
      and every is_up in result.cluster.is_up { is_up }
  }

  claim if succeeds {
    every key: List<u8> { result.last_write(key) == now }
  }

  claim if succeeds {
    result.start == now and result.audits.recent.is_empty() and result.replica_limit is none
  }

  claim if succeeds {
    result.last_writes.capacity == settings.key_window
      and result.followed.delays.window == settings.write_window
      and result.latencies.window == settings.read_window
      and result.audits.window == settings.audit_window
      and result.findings.capacity == settings.audit_window
      and result.search_width == settings.search_width
  }

  Settings { replicas, write_quorum, .. } = settings
  if not 1 <= write_quorum <= replicas { fail InvalidQuorum { replicas, write_quorum } }
  Chooser {
    start: now,
    cluster: Cluster(replicas, write_quorum),
    last_writes: LastWrites(settings.key_window, now),
    followed: FollowedWrites(replicas, settings.write_window),
    holdings: Holders(replicas),
    findings: Findings(replicas, settings.audit_window),
    latencies: Latencies(replicas, settings.read_window),
    audits: Audits(settings.audit_window),
    search_width: settings.search_width,
  }
}

// Leaves a replica out of every choice until it's marked up again. If it was up, this ends all of
// its holdings, since it may come back from a backup.
pub fn Chooser.mark_down(edit self, replica: Replica) fails UnknownReplica {
  claim succeeds == (0 <= replica < old @cluster.is_up.size)
  claim if succeeds {
    @cluster.is_up == (old @cluster.is_up).with_item_at(replica, false)
  }

  claim if fails { @cluster.is_up == old @cluster.is_up }
  claim every key: List<u8> {
    every other: Replica {
      @holdings.since(key, other)
        == if succeeds and other == replica and (old @cluster.is_up)[replica] {
          none
        } else {
          (old @holdings).since(key, other)
        }
    }
  }

  @check_exists(replica)
  if @cluster.is_up[replica] { @holdings.end_all(replica) }
  @cluster.mark(replica, false)
}

// Brings a replica back. If it was down, it counts as never timed, so that it gets asked again.
pub fn Chooser.mark_up(edit self, replica: Replica) fails UnknownReplica {
  claim succeeds == (0 <= replica < old @cluster.is_up.size)
  claim if succeeds {
    @cluster.is_up == (old @cluster.is_up).with_item_at(replica, true)
  }

  claim if fails { @cluster.is_up == old @cluster.is_up }
  claim if succeeds and (old @cluster.is_up)[replica] { identical(self, old self) }

  @check_exists(replica)
  if not @cluster.is_up[replica] { @latencies.forget(replica) }
  @cluster.mark(replica, true)
}

// From here on, `choose` asks at most this many replicas, even if that puts a target out of reach.
// A strict read isn't limited, since it couldn't overlap every write with fewer than it asks.
pub fn Chooser.set_replica_limit(edit self, limit: Int) fails InvalidLimit {
  claim succeeds == (limit >= 1)
  claim @replica_limit == if succeeds { limit } else { old @replica_limit }
  claim identical(self, Chooser { ..old self, replica_limit: @replica_limit })

  if limit < 1 { fail InvalidLimit { limit } }
  @replica_limit = limit
}

// Lets `choose` ask as many replicas as its target needs, as a new Chooser does.
pub fn Chooser.lift_replica_limit(edit self) {
  claim identical(self, Chooser { ..old self, replica_limit: none })

  @replica_limit = none
}

// Reports a write whose arrivals won't be reported. Every write has to go through this,
// `record_write_by` or `follow_write`, since a read can't be protected from a write that the
// Chooser doesn't know of.
pub fn Chooser.record_write(edit self, key: [u8], acknowledged: Moment) {
  claim @last_write(key) >= acknowledged

  claim if acknowledged > (old self).last_write(key) { @findings.of(key).is_empty() }

  // A key loses its holders to a write that's no earlier than its last, or to forgetting.
  claim every other: List<u8> {
    every replica: Replica {
      @holdings.since(other, replica)
        == if (other == key and acknowledged >= (old self).last_write(key))
            or @last_write(other) <= @last_writes.horizon {
              none
            } else {
              (old @holdings).since(other, replica)
            }
    }
  }

  has_forgotten = @last_writes.record(key, acknowledged)
  if has_forgotten {
    @followed.drop_forgotten(@last_writes)
    @holdings.drop_forgotten(@last_writes)
  }

  @followed.record_write(key, acknowledged)
  @holdings.record_write(key, acknowledged)
  @findings.record_write(key, acknowledged)
  @history =
    proof_only(History { ..@history, writes: @history.writes + [Written { key, acknowledged }] })
}

// Reports a write whose arrivals won't be reported, and the replicas that acknowledged it. If one
// of them is unknown, this fails, and the write has still been recorded, as if it had named nobody.
pub fn Chooser.record_write_by(edit self, key: [u8], acknowledged: Moment, replicas: [Replica])
    fails UnknownReplica {
  claim @last_write(key) >= acknowledged
  claim succeeds == every replica in replicas { 0 <= replica < @cluster.is_up.size }
  claim if acknowledged > max((old self).last_write(key), @last_writes.horizon) {
    every replica: Replica {
      @holdings.since(key, replica)
        == if succeeds and replicas.has(replica) { acknowledged } else { none }
    }
  }

  is_last = @record_write_and_check_if_last(key, acknowledged)
  for replica in replicas { @check_exists(replica) }
  if is_last { @holdings.keep(key, none, acknowledged, replicas) }
  @history = proof_only(
    History { ..@history, named: @history.named + [Named { key, acknowledged, replicas }] }
  )
}

// Records a write, and returns true if it's known to be later than all of its key's others. Making
// room for it may forget a write that's as late, so the horizon is looked at afterward.
fn Chooser.record_write_and_check_if_last(edit self, key: [u8], acknowledged: Moment) -> Bool {
  claim result == (acknowledged > max((old self).last_write(key), @last_writes.horizon))
  claim if result {
    @last_write(key) == acknowledged
      and not @holdings.has(key)
      and @history.is_last(key, acknowledged)
  }

  previous = @last_writes.latest(key)
  @record_write(key, acknowledged)
  acknowledged > max(previous, @last_writes.horizon)
}

// Reports a write, and starts to learn from it. A replica is taken to lack it until
// `record_arrival` says otherwise.
pub fn Chooser.follow_write(edit self, key: [u8], acknowledged: Moment) -> Write {
  claim @last_write(key) >= acknowledged
  claim result.chooser_start == @start

  is_last = @record_write_and_check_if_last(key, acknowledged)
  write = @followed.follow(key, acknowledged, @last_writes)
  if is_last { @holdings.keep(key, write, acknowledged, []) }
  @history = proof_only(
    History { ..@history, followed: @history.followed + [Followed { write, key, acknowledged }] }
  )
  Write { chooser_start: @start, id: write }
}

// Reports when a write reached a replica, including one that had it before the acknowledgment.
// Report a repair too, however late, or the replica goes on being taken as stale for that key.
// If this is the key's last write, the replica holds the key from `at` on.
pub fn Chooser.record_arrival(edit self, write: Write, replica: Replica, at: Moment)
    fails UnknownReplica | ForeignWrite {
  claim if not 0 <= replica < @cluster.is_up.size {
    fails UnknownReplica
  } else if write.chooser_start != @start {
    fails ForeignWrite
  } else {
    succeeds
  }

  claim if fails { identical(self, old self) }
  claim every key: List<u8> {
    if (old @followed.lost).get(key) is some(lost) and lost.write != write.id {
      identical(@followed.lost.get(key), lost)
    }
  }

  @check_exists(replica)
  Write { chooser_start, id } = write
  if chooser_start != @start { fail ForeignWrite { chooser_start } }
  @followed.record_arrival(id, replica, at)
  @holdings.record_arrival(id, replica, at)
  @history = proof_only(
    History { ..@history, arrivals: @history.arrivals + [Arrival { write: id, replica, at }] }
  )
}

// Reports how long one replica took to answer a read. If it timed out, report the time spent.
pub fn Chooser.record_read(edit self, replica: Replica, took: Duration)
    fails UnknownReplica | NegativeWait {
  @check_exists(replica)
  if took < 0s { fail NegativeWait { took } }
  @latencies.record(replica, took)
}

// Reports a full comparison, for which every replica that's up was asked at the time of the choice.
// `stale` lists those that lacked a write acknowledged before then. Unless the read was strict,
// they no longer hold its key, and are taken as stale for it until its next audit or a later write.
// If they make up a read quorum, this fails with QuorumWasStale, whatever the choice was, and the
// audit has still been counted.
pub fn Chooser.record_audit(edit self, choice: Choice, stale: [Replica])
    fails UnknownReplica | QuorumWasStale {
  spec are_known = every replica in stale { 0 <= replica < old @cluster.is_up.size }

  claim identical(self, Chooser {
    ..old self,
    audits: @audits,
    holdings: @holdings,
    findings: @findings,
  })

  claim @audits.window == old @audits.window
  claim every key: List<u8> {
    every replica: Replica {
      @holdings.since(key, replica)
        == if are_known and choice.ordinary()?.key == key and stale.has(replica) {
          none
        } else {
          (old @holdings).since(key, replica)
        }
    }
  }

  // The stale replicas become the key's finding. Another key's only goes if it's pushed out.
  claim every key: List<u8> {
    if are_known and choice.ordinary()?.key == key {
      every replica in 0..@cluster.is_up.size {
        @findings.of(key).has(replica) == stale.has(replica)
      }
    } else {
      @findings.of(key) == (old @findings).of(key)
        or (are_known
          and not stale.is_empty()
          and choice.ordinary()?.key is some(audited)
          and (old @findings).is_pushed_out(key, audited))
    }
  }

  claim if not are_known {
    fails UnknownReplica
  } else if @cluster.count_outside(stale) < @cluster.write_quorum {
    fails QuorumWasStale
  } else {
    succeeds
  }

  claim if are_known and choice.ordinary()?.on_trial is some(Trial { option, age }) {
    @audits.recent.last() is some(audit)
      and audit.age == age
      and audit.estimate == option.estimate
      and audit.was_stale == were_all_stale(option.replicas, stale)
      and @audits.recent == (old @audits.recent + [audit]).last_items(@audits.window)
  } else {
    identical(@audits, old @audits)
  }

  for replica in stale { @check_exists(replica) }
  if choice.ordinary() is some(OrdinaryRead { key, on_trial }) {
    @holdings.end(key, stale)
    @findings.record_audit(key, stale, @last_writes.latest(key))
    if on_trial is some(Trial { option, age }) {
      was_stale = are_all_in(option.replicas, stale)
      @audits.record(Audit { age, estimate: option.estimate, was_stale })
    }
  }

  if @cluster.has_read_quorum_among(stale) { fail QuorumWasStale {} }
}

// Lists the replicas that are known to have the key's last write at this time, in order of number,
// whether they're up or down.
pub fn Chooser.holders(self, key: [u8], now: Moment) -> List<Replica> {
  claim every replica in result { @history.vouches_for(key, replica, now) }
  claim result.is_empty() or @last_write(key) > @last_writes.horizon

  @holdings.of(key, now)
}

// The margin of all audits together, which is the least that any read takes. It's 1 unless they
// found more than was predicted.
pub fn Chooser.margin(self) -> Margin {
  claim audits.is_least_margin(result, @audits.recent)

  @audits.margin
}

// The factor that's applied to the estimates for a key whose last write is this old. It's above
// `margin()` if the audits of young keys found more than the rest.
pub fn Chooser.margin_at(self, age: Duration) -> Margin {
  claim audits.is_least_margin_at(result, @audits.recent, age)
  claim result >= @margin()

  @audits.margin_at(age)
}

// Chooses the quickest replicas whose risk of missing the key's last write is at most `target`,
// and which are within the replica limit.
pub fn Chooser.choose(self, key: [u8], now: Moment, target: Risk) -> Choice fails OutOfReach {
  spec weighed = @options(key, now)

  claim if @can_ask_quorum() { succeeds }
  claim if succeeds { result.risk <= target }
  claim if succeeds { @is_sound(result) and @allows(result.replicas.size) }
  claim if succeeds {
    result.risk == risk.with_margin(
      @estimate(@evidence(key, now), result.replicas),
      @margin_at(@age(key, now)),
    )
  }

  // The choice is the first rung that meets the target. `trials.of_choice` has the rules for its
  // audit, and `offer` has those for a target that no rung meets.
  claim if ladder.build(weighed).first_where(rung => rung.risk <= target) is some(first) {
    succeeds
      and result.replicas == first.replicas
      and result.ordinary()?.key == key
      and result.ordinary()?.on_trial == trials.of_choice(first, weighed, target, @age(key, now))
  } else {
    fails OutOfReach { safest } and safest == @offer(weighed, key, now, target)
  }

  options = @options(key, now)
  rungs = ladder.build(options)
  chosen = rungs.first_where(rung => rung.risk <= target)
    else fail OutOfReach { safest: @offer(options, key, now, target) }
  on_trial = trials.of_choice(chosen, options, target, @age(key, now))
  Choice {
    replicas: chosen.replicas,
    risk: chosen.risk,
    kind: :chosen(OrdinaryRead { key, on_trial }),
  }
}

// Chooses the quickest replicas that are enough to overlap every acknowledged write, whatever the
// replica limit is.
pub fn Chooser.choose_strict(self) -> Choice fails TooFewUp {
  claim succeeds == @has_quorum_up()
  claim if succeeds {
    @is_sound(result) and result.risk == 0 and result.kind is :strict
  }

  claim if succeeds {
    result.replicas.size + @cluster.write_quorum > @cluster.is_up.size
  }

  up = @cluster.up_count()
  needed = @cluster.read_quorum()
  ranked = candidates.ranked(@cluster, @latencies, @search_width)
  quorum = ranked.first_where(candidate => candidate.replicas.size == needed)
    else fail TooFewUp { up, needed }
  Choice { replicas: quorum.replicas, risk: 0, kind: :strict }
}

fn are_all_in(replicas: [Replica], others: [Replica]) -> Bool {
  replicas.all(replica => others.has(replica))
}

fn is_any_in(replicas: [Replica], others: [Replica]) -> Bool {
  replicas.any(replica => others.has(replica))
}

fn Chooser.check_exists(self, replica: Replica) fails UnknownReplica {
  if not @cluster.has(replica) { fail UnknownReplica { replica } }
}
