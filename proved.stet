// Laws that span several calls. This file is only here for its proofs, and users can't import it.

import ./readquorum { Chooser, Replica, Risk }

// Whichever replicas acknowledged a write, even ones that are down now, a strict read asks one.
pub fn strict_read_meets_write(chooser: Chooser, acknowledged_by: [Replica]) -> Bool {
  require acknowledged_by.size >= chooser.cluster.write_quorum
  proved require acknowledged_by.all_distinct(replica => replica)
  require every replica in acknowledged_by { 0 <= replica < chooser.cluster.is_up.size }

  claim if succeeds { result }

  asked = chooser.choose_strict().replicas
  spec all = range_list(0, chooser.cluster.is_up.size)
  prove every replica in 0..all.size { all[replica] == replica and all.has(replica) }
  proof subsets_overlap(asked, acknowledged_by, all)
  asked.any(replica => acknowledged_by.has(replica))
}

// If the lower target can be met, so can the higher one, and with no more replicas.
pub fn lower_risk_never_asks_fewer(
  chooser: Chooser,
  key: [u8],
  now: Moment,
  low: Risk,
  high: Risk,
) -> Bool {
  require low <= high

  claim result

  careful = chooser.choose(key, now, low) catch _ { return true }
  relaxed = chooser.choose(key, now, high) catch _ { return false }
  careful.replicas.size >= relaxed.replicas.size
}
