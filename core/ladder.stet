// Orders the choices for one read from quickest to safest.
//
// A ladder is built without knowing the target, and no rung is smaller than the one before it. So
// a lower target, which can only move a read further along, never gives it fewer replicas.

import ./cluster { Replica }
import ./risk { Risk }

// The wait is in microseconds. The estimate comes from the delays and the holders, and the risk
// includes the margin.
pub data ReadOption { replicas: List<Replica>, wait: Int, estimate: Risk, risk: Risk }

// Goes through the options, quickest first, and keeps each that's safer than the last one that was
// kept, and no smaller.
pub fn build(options: [ReadOption]) -> List<ReadOption> {
  proved require is_quickest_first(options)

  claim result == ladder_of(options)
  claim every rung in result { options.has(rung) }
  claim is_ladder(result) and is_quickest_first(result)
  claim every option in options {
    any rung in result { rung.wait <= option.wait and rules_out(rung, option) }
  }

  var rungs = List<ReadOption>()
  for option in options {
    if rungs.last() is some(last) {
      if option.risk >= last.risk or option.replicas.size < last.replicas.size { continue }
    }

    rungs.push(option)
  }

  rungs
}

pub spec fn is_quickest_first(options: [ReadOption]) -> Bool {
  every later in 0..options.size {
    every earlier in 0..later { options[earlier].wait <= options[later].wait }
  }
}

pub spec fn is_ladder(rungs: [ReadOption]) -> Bool {
  every later in 0..rungs.size {
    every earlier in 0..later {
      rungs[earlier].replicas.size <= rungs[later].replicas.size
        and rungs[earlier].risk > rungs[later].risk
    }
  }
}

// True if there's no need for the option, or it would break the rule of never fewer replicas.
pub spec fn rules_out(rung: ReadOption, option: ReadOption) -> Bool {
  rung.risk <= option.risk or rung.replicas.size > option.replicas.size
}

pub spec fn ladder_of(options: [ReadOption]) -> [ReadOption] {
  option = options.last() else return []
  rungs = ladder_of(options[..options.size - 1])
  last = rungs.last() else return [option]
  if option.risk < last.risk and option.replicas.size >= last.replicas.size {
    rungs + [option]
  } else {
    rungs
  }
}

pub spec fn within(options: [ReadOption], limit: Int) -> [ReadOption] {
  options.filter(option => option.replicas.size <= limit)
}

// Leaving out the options that are over a limit leaves every rung that's within it in its place.
pub proof fn limit_keeps_lower_rungs(options: [ReadOption], limit: Int) {
  spec all = ladder_of(options)
  spec limited = ladder_of(within(options, limit))

  claim every at, rung in all {
    if rung.replicas.size <= limit { at < limited.size and limited[at] == rung }
  }

  claim if all.is_empty() or all[all.size - 1].replicas.size <= limit { limited == all }

  if options.last() is some(option) {
    earlier = options[..options.size - 1]
    limit_keeps_lower_rungs(earlier, limit)
  }
}
