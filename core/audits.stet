// Compares what audits found with what was predicted, and sets the margin from that.

import ./risk { Margin, Millionths, Risk }

// The estimate is the one from before any margin, so that a margin isn't judged by its own effect.
pub data Audit { estimate: Risk, was_stale: Bool } where estimate > 0

pub type Audits { window: Int, pub readonly recent: List<Audit>, pub readonly margin: Margin }
  where window >= 1
  claim covers(@margin, @recent, 1)
  claim (@margin > 1) == any ceiling in ceilings { is_surprising(@recent, ceiling) }

// Reads that were expected to be risky could hide any number of surprises among those that were
// expected to be safe. So the audits at or under each of these estimates are also judged alone.
const ceilings: [Risk; 6] = [0.00001, 0.0001, 0.001, 0.01, 0.1, 1]

pub fn Audits.new(window: Int) -> Audits {
  require window >= 1

  claim result.margin == 1 and result.recent.is_empty()

  Audits { window, recent: [], margin: 1 }
}

pub fn Audits.record(edit self, audit: Audit) {
  claim @recent == (old @recent)[if old @recent.size == @window { 1 } else { 0 }..] + [audit]

  if @recent.size == @window { _ = @recent.remove(0) }
  @recent.push(audit)
  @margin = 1
  for ceiling in ceilings { @margin = max(@margin, margin_under(@recent, ceiling)) }
}

// Returns the least margin that would have predicted as many stale reads as were found.
fn margin_under(audits: [Audit], ceiling: Risk) -> Margin {
  claim covers(result, audits, ceiling)
  claim (result > 1) == is_surprising(audits, ceiling)

  var stale: Millionths = 0, expected: Millionths = 0
  for audit in audits {
    if audit.estimate > ceiling { continue }
    expected += audit.estimate
    if audit.was_stale { stale += 1 }
  }

  if stale <= expected { return 1 }
  units = stale.units.mul_div(1_000_000, expected.units, :ceiling)
    else panic("each estimate is at least one in a million")
  Millionths.units(units)
}

pub spec fn found(audits: [Audit], ceiling: Risk) -> Int {
  audits.count(audit => audit.was_stale and audit.estimate <= ceiling)
}

// This is in millionths of a read.
pub spec fn predicted(audits: [Audit], ceiling: Risk) -> Int {
  audits.sum(audit => if audit.estimate <= ceiling { audit.estimate.units } else { 0 })
}

pub spec fn is_surprising(audits: [Audit], ceiling: Risk) -> Bool {
  found(audits, ceiling) * 1_000_000 > predicted(audits, ceiling)
}

pub spec fn covers(margin: Margin, audits: [Audit], ceiling: Risk) -> Bool {
  margin.units * predicted(audits, ceiling) >= found(audits, ceiling) * 1_000_000 * 1_000_000
}
