// Orders the choices for one read from quickest to safest.
//
// A ladder is built without knowing the target, and no rung is smaller than the one before it. So
// a lower target, which can only move a read further along, never gives it fewer replicas.

import ./cluster { Replica }
import ./risk { Risk }

// The wait is in microseconds. The estimate comes from the delays and the holders, and the risk
// includes the margin.
pub data Rung { replicas: List<Replica>, wait: Int, estimate: Risk, risk: Risk }

// Goes through the options, quickest first, and keeps each that's safer than the last one that was
// kept, and no smaller.
pub fn build(options: [Rung]) -> List<Rung> {
  proved require is_quickest_first(options)

  claim every rung in result { options.has(rung) }
  claim is_ladder(result) and is_quickest_first(result)
  claim every option in options {
    any rung in result { rung.wait <= option.wait and rules_out(rung, option) }
  }

  var rungs = List<Rung>()
  for option in options {
    if rungs.last() is some(last) {
      if option.risk >= last.risk or option.replicas.size < last.replicas.size { continue }
    }

    rungs.push(option)
  }

  rungs
}

pub spec fn is_quickest_first(rungs: [Rung]) -> Bool {
  every later in 0..rungs.size {
    every earlier in 0..later { rungs[earlier].wait <= rungs[later].wait }
  }
}

pub spec fn is_ladder(rungs: [Rung]) -> Bool {
  every later in 0..rungs.size {
    every earlier in 0..later {
      rungs[earlier].replicas.size <= rungs[later].replicas.size
        and rungs[earlier].risk > rungs[later].risk
    }
  }
}

// True if there's no need for the option, or it would break the rule of never fewer replicas.
pub spec fn rules_out(rung: Rung, option: Rung) -> Bool {
  rung.risk <= option.risk or rung.replicas.size > option.replicas.size
}
