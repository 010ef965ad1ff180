// Laws that span several calls. This file is only here for its proofs, and users can't import it.

import ./core/cluster { quorums_overlap }
import ./core/delays
import ./core/ladder
import ./readquorum { Choice, Chooser, Evidence, Replica, Risk }

// Whichever replicas acknowledged a write, even ones that are down now, a strict read asks one.
pub fn strict_read_meets_write(chooser: Chooser, acknowledged_by: [Replica]) -> Bool {
  require acknowledged_by.size >= chooser.cluster.write_quorum
  proved require acknowledged_by.all_distinct(replica => replica)
  require every replica in acknowledged_by { 0 <= replica < chooser.cluster.is_up.size }

  claim if succeeds { result }

  asked = chooser.choose_strict().replicas
  proof quorums_overlap(chooser.cluster, asked, acknowledged_by)
  asked.any(replica => acknowledged_by.has(replica))
}

// An ordinary read that's called free of risk is as safe as a strict one.
pub fn riskless_read_meets_write(
  chooser: Chooser,
  key: [u8],
  now: Moment,
  target: Risk,
  acknowledged_by: [Replica],
) -> Bool {
  require acknowledged_by.size >= chooser.cluster.write_quorum
  proved require acknowledged_by.all_distinct(replica => replica)
  require every replica in acknowledged_by { 0 <= replica < chooser.cluster.is_up.size }

  claim result

  choice = choice_or_safest(chooser, key, now, target) else return true
  if choice.risk > 0 { return true }
  proof quorums_overlap(chooser.cluster, choice.replicas, acknowledged_by)
  choice.replicas.any(replica => acknowledged_by.has(replica))
}

// However many writes are reported afterward, and in whatever order, no read is judged as if the
// key's last write were older than this one.
pub fn write_never_seems_older(
  edit chooser: Chooser,
  key: [u8],
  acknowledged: Moment,
  later_reports: [(List<u8>, Moment)],
  now: Moment,
) -> Bool {
  claim result

  chooser.record_write(key, acknowledged)
  for (other, at) in later_reports { chooser.record_write(other, at) }

  chooser.evidence(key, now).lateness.age <= max(now - acknowledged, 0s)
}

pub fn holders_never_raise_an_estimate(
  chooser: Chooser,
  key: [u8],
  now: Moment,
  replicas: [Replica],
) -> Bool {
  require replicas.size >= 1

  claim result

  evidence = chooser.evidence(key, now)
  helped = chooser.estimate(evidence, replicas)
  unhelped = chooser.estimate(Evidence { ..evidence, holders: [] }, replicas)
  helped <= unhelped and (helped == 0) == (unhelped == 0)
}

// Short of a quorum, a choice or an offer is certain to be stale unless it has a replica that holds
// the key, or that neither lacks its followed last write nor is listed by its finding.
pub fn stale_replicas_are_never_trusted(
  chooser: Chooser,
  key: [u8],
  now: Moment,
  target: Risk,
) -> Bool {
  claim result

  choice = choice_or_safest(chooser, key, now, target) else return true
  if choice.replicas.size >= chooser.cluster.read_quorum() or choice.risk == 1 { return true }
  holders = chooser.holders(key, now)
  lacking = chooser.lacking(key)
  found = chooser.findings.of(key)
  choice.replicas.any(
    replica => holders.has(replica) or not (lacking.has(replica) or found.has(replica))
  )
}

// An audit never lowers an estimate unless it takes a replica out of the key's finding, so a first
// finding lowers none. If it adds none either, it only raises the estimate of a set with a holder
// that it found stale. `choice_or_safest` says that no risk is below its estimate.
pub fn audit_only_lowers_an_estimate_by_clearing_a_replica(
  edit chooser: Chooser,
  audited: Choice,
  stale: [Replica],
  key: [u8],
  now: Moment,
  replicas: [Replica],
) -> Bool {
  require replicas.size >= 1

  claim result

  earlier = chooser.evidence(key, now)
  found = copy chooser.findings.of(key)
  chooser.record_audit(audited, stale) catch _ {}
  if found.any(replica => not chooser.findings.of(key).has(replica)) { return true }

  later = chooser.evidence(key, now)
  prove identical(later.lateness, earlier.lateness)
  prove every replica in later.holders { earlier.holders.has(replica) }
  prove every replica in earlier.holders { later.holders.has(replica) or stale.has(replica) }
  proof delays.more_stale_never_lowers_a_risk(
    earlier.lateness, replicas, earlier.stale, later.stale,
  )

  // With the same finding, that holds both ways, so the holders are all that's left to move it.
  proof if chooser.findings.of(key) == found {
    delays.more_stale_never_lowers_a_risk(earlier.lateness, replicas, later.stale, earlier.stale)
  }

  before = chooser.estimate(earlier, replicas)
  after = chooser.estimate(later, replicas)
  has_lost_holder = replicas.any(replica => earlier.holders.has(replica) and stale.has(replica))
  after >= before and (after == before or has_lost_holder or chooser.findings.of(key) != found)
}

// If the lower target can be met, so can the higher one.
pub fn higher_target_is_never_refused_first(
  chooser: Chooser,
  key: [u8],
  now: Moment,
  low: Risk,
  high: Risk,
) -> Bool {
  require low <= high

  claim result

  _ = chooser.choose(key, now, low) catch _ { return true }
  _ = chooser.choose(key, now, high) catch _ { return false }
  true
}

// This covers a caller who goes on with the safest choice when a target is out of reach.
pub fn lower_target_never_asks_fewer(
  chooser: Chooser,
  key: [u8],
  now: Moment,
  low: Risk,
  high: Risk,
) -> Bool {
  require low <= high

  claim result

  careful = chooser.choose(key, now, low).replicas.size catch e { e.safest?.replicas.size else 0 }
  relaxed = chooser.choose(key, now, high).replicas.size catch e { e.safest?.replicas.size else 0 }
  careful >= relaxed
}

pub fn strict_read_never_asks_fewer(
  chooser: Chooser,
  key: [u8],
  now: Moment,
  target: Risk,
) -> Bool {
  claim if chooser.has_quorum_up() { succeeds and result }

  ordinary = choice_or_safest(chooser, key, now, target) else return false
  chooser.choose_strict().replicas.size >= ordinary.replicas.size
}

// Take any set that was weighed and meets the target. The read is only given a slower set if some
// higher target gets more replicas than this one has. That it isn't refused if no quorum can be
// asked depends on the counts behind the estimates, so tests/model.tests checks that.
pub fn read_never_waits_needlessly(
  chooser: Chooser,
  key: [u8],
  now: Moment,
  target: Risk,
  at: Size,
) -> Bool {
  claim if succeeds { result }

  options = chooser.options(key, now)
  other = options.get(at) else return true
  if other.risk > target { return true }
  rungs = ladder.build(options)
  asked = chooser.choose(key, now, target).replicas
  chosen = rungs.find_where(rung => rung.risk <= target) else return false
  if options.any(option => option.replicas == asked and option.wait <= other.wait) { return true }

  prove every later in chosen..rungs.size { rungs[later].wait > other.wait }
  larger = rungs.find_where(rung => rung.replicas.size > other.replicas.size) else return false
  higher = rungs[larger].risk
  higher > target and chooser.choose(key, now, higher).replicas.size > other.replicas.size
}

// A target that's met with no limit, by a choice that's within this one, gets the same choice.
pub fn limit_never_changes_a_choice_within_it(
  edit chooser: Chooser,
  limit: Int,
  key: [u8],
  now: Moment,
  target: Risk,
) -> ProofOnly<Bool> {
  require limit >= 1

  claim succeeds and result

  chooser.lift_replica_limit()
  free = chooser.choose(key, now, target) catch _ { return proof_only(true) }
  if free.replicas.size > limit { return proof_only(true) }
  spec all = chooser.options(key, now)
  spec rungs = ladder.build(all)
  spec at = rungs.find_where(rung => rung.risk <= target) else 0
  prove at < rungs.size and rungs[at].replicas == free.replicas

  impose(edit chooser, limit, key, now)
  proof ladder.limit_keeps_lower_rungs(all, limit)
  spec kept = ladder.build(chooser.options(key, now))
  prove every lower in 0..=at { lower < kept.size and kept[lower] == rungs[lower] }
  prove kept.find_where(rung => rung.risk <= target) == at
  prove kept[at].risk <= target
  limited = chooser.choose(key, now, target)
  prove limited.replicas == free.replicas

  // A quorum's audit judges another of the options, but a limit that allows a quorum drops none.
  prove if free.risk == 0 { chooser.options(key, now) == all }
  proof_only(identical(limited, free))
}

// So does a target that's out of reach, if the offer is within the limit.
pub fn limit_never_changes_an_offer_within_it(
  edit chooser: Chooser,
  limit: Int,
  key: [u8],
  now: Moment,
  target: Risk,
) -> ProofOnly<Bool> {
  require limit >= 1

  claim succeeds and result

  chooser.lift_replica_limit()
  _ = chooser.choose(key, now, target) catch free {
    if (free.safest?.replicas.size else 0) > limit { return proof_only(true) }
    spec all = chooser.options(key, now)
    impose(edit chooser, limit, key, now)
    prove chooser.cluster.up_count() <= limit
    prove chooser.options(key, now) == all
    _ = chooser.choose(key, now, target) catch limited {
      return proof_only(identical(limited, free))
    }

    return proof_only(false)
  }

  proof_only(true)
}

// Sets a limit where there was none, which only takes the larger sets out of the options.
fn impose(edit chooser: Chooser, limit: Int, key: [u8], now: Moment) {
  proved require limit >= 1 and chooser.replica_limit is none

  claim succeeds
  claim chooser.options(key, now) == ladder.within((old chooser).options(key, now), limit)

  spec before = chooser
  chooser.set_replica_limit(limit)
  prove chooser.unlimited_options(key, now) == before.unlimited_options(key, now)
}

// What's offered in place of a target that's out of reach is as sound as any other choice, and asks
// every replica that's up, or as many as the limit allows.
pub fn choice_or_safest(chooser: Chooser, key: [u8], now: Moment, target: Risk) -> Choice? {
  claim if result is some(choice) {
    chooser.is_sound(choice) and chooser.allows(choice.replicas.size)
  }

  claim if result is some(choice) {
    choice.risk >= chooser.estimate(chooser.evidence(key, now), choice.replicas)
  }

  claim (result is none) == (chooser.cluster.up_count() == 0)
  claim if result is some(choice) {
    choice.risk <= target
      or choice.replicas.size == chooser.cluster.up_count()
      or choice.replicas.size == chooser.replica_limit
  }

  chooser.choose(key, now, target) catch e { return e.safest }
}
