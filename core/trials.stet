// Decides which set of replicas an audit of a read will judge.
//
// An audit of a quorum or an offer says little about the sets that the margin keeps reads from, so
// that margin would never ease, or would ease while they're still stale. It judges the set that
// reads would go back to if the margin eased.

import ./ladder { ReadOption, is_quickest_first }
import ./risk { Risk }

// The prediction that an audit puts to the test. The age is that of the key's last write when the
// choice was made.
pub data Trial { option: ReadOption, age: Duration }

// It's none for a quorum if no smaller set met the target before the margin.
pub fn of_choice(chosen: ReadOption, options: [ReadOption], target: Risk, age: Duration) -> Trial? {
  proved require is_quickest_first(options)

  claim if chosen.risk > 0 {
    result == Trial { option: chosen, age }
  } else if result is some(trial) {
    options.has(trial.option)
      and trial.age == age
      and 0 < trial.option.estimate <= target
      and is_first_to_meet(trial.option, options, target)
  } else {
    every option in options { option.estimate == 0 or option.estimate > target }
  }

  if chosen.risk > 0 { return Trial { option: chosen, age } }
  Trial { option: try but_for_margin(options, target), age }
}

// It's the offer itself if no set met the target before the margin.
pub fn of_offer(offer: ReadOption, options: [ReadOption], target: Risk, age: Duration) -> Trial {
  proved require is_quickest_first(options) and options.has(offer)

  claim options.has(result.option) and result.age == age
  claim is_first_to_meet(result.option, options, target)
  claim result.option.estimate <= target or result.option == offer

  Trial { option: but_for_margin(options, target) else offer, age }
}

// Returns the quickest option, short of a quorum, whose estimate meets the target.
fn but_for_margin(options: [ReadOption], target: Risk) -> read ReadOption? {
  options.first_where(option => 0 < option.estimate <= target)
}

// True if this option's estimate meets the target whenever any does, and none that does is quicker.
pub spec fn is_first_to_meet(option: ReadOption, options: [ReadOption], target: Risk) -> Bool {
  every other in options {
    if 0 < other.estimate <= target { 0 < option.estimate <= target and option.wait <= other.wait }
  }
}
