// Shows what a Chooser does with the handle of a write that another Chooser followed.

import readquorum { Chooser, Settings, UnknownReplica }

const start = Moment.epoch()
const restart = Moment.epoch() + 100s
const settings = Settings { replicas: 3, write_quorum: 1, write_window: 99 }

test "a handle from the Chooser that was replaced is refused, and makes no holder" {
  var first = Chooser(settings, start), second = Chooser(settings, restart)
  stray = first.follow_write("other", start + 1s)
  at = restart + 1s
  second.record_arrival(second.follow_write("cart", at), 2, at)

  expect second.record_arrival(stray, 0, at) fails _
  expect second.holders("cart", at) == [2]
  expect second.record_arrival(stray, 7, at) fails UnknownReplica { replica: 7 }

  first.record_arrival(stray, 0, at)
  expect first.holders("other", at) == [0]
}
