// Compares what audits found with what was predicted, and sets the margins from that.

import ./risk { Margin, Millionths, Risk }

// The age is that of the key's last write when the read was chosen. The estimate is the one from
// before any margin, so that a margin isn't judged by its own effect.
pub data Audit { age: Duration, estimate: Risk, was_stale: Bool } where estimate > 0

pub type Audits {
  pub readonly window: Int,
  pub readonly recent: List<Audit>,
  pub readonly margin: Margin,
  margin_by_cutoff: [Margin; 6],
} where window >= 1
  claim @recent.size <= @window
  claim is_least_margin(@margin, @recent)
  claim every at, cutoff in age_cutoffs {
    is_least_margin(@margin_by_cutoff[at], no_older_than(@recent, cutoff))
  }

// Reads that were expected to be risky could hide any number of surprises among those that were
// expected to be safe. So the audits at or under each of these estimates are also judged alone.
const ceilings: [Risk; 6] = [0.00001, 0.0001, 0.001, 0.01, 0.1, 1]

// Reads of old keys could hide stale reads of new ones in the same way. So the audits at or under
// each of these ages also set a margin of their own.
const age_cutoffs: [Duration; 6] = [1ms, 10ms, 100ms, 1s, 10s, 100s]

pub fn Audits.new(window: Int) -> Audits {
  require window >= 1

  claim result.margin == 1 and result.recent.is_empty()

  Audits { window, recent: [], margin: 1, margin_by_cutoff: [1; 6] }
}

pub fn Audits.record(edit self, audit: Audit) {
  claim @recent == (old @recent)[if old @recent.size == @window { 1 } else { 0 }..] + [audit]

  // An audit of a key that's over a cutoff only moves its margin by pushing another audit out.
  claim every at, cutoff in age_cutoffs {
    if audit.age > cutoff and (old @recent.size < @window or (old @recent)[0].age > cutoff) {
      @margin_by_cutoff[at] == (old @margin_by_cutoff)[at]
    }
  } by {
    least_margin_is_unique(
      @margin_by_cutoff[at],
      (old @margin_by_cutoff)[at],
      no_older_than(@recent, cutoff),
    )
  }

  if @recent.size == @window { _ = @recent.remove(0) }
  @recent.push(audit)
  @margin = margin_for(@recent)
  for at, cutoff in age_cutoffs {
    @margin_by_cutoff[at] = margin_for(@recent.filter(each => each.age <= cutoff))
  }

  prove every cutoff in age_cutoffs {
    if audit.age > cutoff and (old @recent.size < @window or (old @recent)[0].age > cutoff) {
      no_older_than(@recent, cutoff) == no_older_than(old @recent, cutoff)
    }
  }
}

// Returns the highest of the margin of all audits and those of the cutoffs that `age` is within.
pub fn Audits.margin_at(self, age: Duration) -> Margin {
  claim is_least_margin_at(result, @recent, age)
  claim result >= @margin

  var margin = @margin
  for at, cutoff in age_cutoffs {
    if age <= cutoff { margin = max(margin, @margin_by_cutoff[at]) }
  }

  margin
}

fn margin_for(audits: [Audit]) -> Margin {
  claim is_least_margin(result, audits)

  var margin: Margin = 1
  for at, ceiling in ceilings {
    invariant every done in 0..at { covers(margin.units, audits, ceilings[done]) }
    invariant margin == 1
      or any done in 0..at { not covers(margin.units - 1, audits, ceilings[done]) }

    needed = margin_under(audits, ceiling)
    proof higher_margin_covers(needed.units, margin.units, audits)
    margin = max(margin, needed)
  }

  margin
}

// Returns the least margin that would have predicted as many stale reads as were found.
fn margin_under(audits: [Audit], ceiling: Risk) -> Margin {
  claim covers(result.units, audits, ceiling)
  claim result == 1 or not covers(result.units - 1, audits, ceiling)

  var stale: Millionths = 0, expected: Millionths = 0
  for audit in audits {
    if audit.estimate > ceiling { continue }
    expected += audit.estimate
    if audit.was_stale { stale += 1 }
  }

  if stale <= expected { return 1 }
  units = stale.units.mul_div(1_000_000, expected.units, :ceiling)
    else panic("each estimate is at least one in a million")
  Millionths.units(units)
}

pub spec fn found(audits: [Audit], ceiling: Risk) -> Int {
  audits.count(audit => audit.was_stale and audit.estimate <= ceiling)
}

// This is in millionths of a read.
pub spec fn predicted(audits: [Audit], ceiling: Risk) -> Int {
  audits.sum(audit => if audit.estimate <= ceiling { audit.estimate.units } else { 0 })
}

// The margin is in millionths.
pub spec fn covers(margin: Int, audits: [Audit], ceiling: Risk) -> Bool {
  margin * predicted(audits, ceiling) >= found(audits, ceiling) * 1_000_000 * 1_000_000
}

// This spells the ceilings out, so that a slip in the code's list can't change the rule too.
pub spec fn covers_every_ceiling(margin: Int, audits: [Audit]) -> Bool {
  covers(margin, audits, 1)
    and covers(margin, audits, 0.1)
    and covers(margin, audits, 0.01)
    and covers(margin, audits, 0.001)
    and covers(margin, audits, 0.0001)
    and covers(margin, audits, 0.00001)
}

// A lower margin would let too many stale reads through, and a higher one would waste time.
pub spec fn is_least_margin(margin: Margin, audits: [Audit]) -> Bool {
  covers_every_ceiling(margin.units, audits)
    and (margin == 1 or not covers_every_ceiling(margin.units - 1, audits))
}

pub spec fn no_older_than(audits: [Audit], cutoff: Duration) -> [Audit] {
  audits.filter(audit => audit.age <= cutoff)
}

// This spells the cutoffs out, for the same reason as the ceilings.
pub spec fn covers_at(margin: Int, audits: [Audit], age: Duration) -> Bool {
  covers_every_ceiling(margin, audits)
    and (age > 100s or covers_every_ceiling(margin, no_older_than(audits, 100s)))
    and (age > 10s or covers_every_ceiling(margin, no_older_than(audits, 10s)))
    and (age > 1s or covers_every_ceiling(margin, no_older_than(audits, 1s)))
    and (age > 100ms or covers_every_ceiling(margin, no_older_than(audits, 100ms)))
    and (age > 10ms or covers_every_ceiling(margin, no_older_than(audits, 10ms)))
    and (age > 1ms or covers_every_ceiling(margin, no_older_than(audits, 1ms)))
}

pub spec fn is_least_margin_at(margin: Margin, audits: [Audit], age: Duration) -> Bool {
  covers_at(margin.units, audits, age)
    and (margin == 1 or not covers_at(margin.units - 1, audits, age))
}

proof fn higher_margin_covers(low: Int, high: Int, audits: [Audit]) {
  claim every ceiling in ceilings {
    if low <= high and covers(low, audits, ceiling) { covers(high, audits, ceiling) }
  }
}

proof fn least_margin_is_unique(a: Margin, b: Margin, audits: [Audit]) {
  claim if is_least_margin(a, audits) and is_least_margin(b, audits) { a == b }

  // If `a` were lower, the margin just under `b` would cover the audits too.
  higher_margin_covers(a.units, b.units - 1, audits)

  // The same goes the other way around.
  higher_margin_covers(b.units, a.units - 1, audits)
}
