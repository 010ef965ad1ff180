// Shows how the learned delays decide how many replicas a read asks.

import readquorum { UnknownReplica }
import ./helpers { answer, lopsided, start, untrained, written }

test "just after a write, a lower target takes more replicas" {
  chooser = lopsided()
  expect answer(chooser, "k", written, 0.5) == :chosen([0], 0.5)
  expect answer(chooser, "k", written, 0.499999) == :chosen([0, 1], 0.1)
  expect answer(chooser, "k", written, each(0.099999, 0)) == :chosen([0, 1, 2], 0)
}

test "once a write has had time to spread, one replica will do" {
  chooser = lopsided()
  expect answer(chooser, "k", written + 9999us, 0.01) == :chosen([0, 1, 2], 0)
  expect answer(chooser, "k", written + 10ms, 0.01) == :chosen([0], 0.01)
  expect answer(chooser, each("key 7", "never written"), written, 0.01) == :chosen([0], 0.01)
}

test "before anything is learned, a read asks a quorum" {
  expect answer(untrained(3, 2), "k", written, 0.999999) == :chosen([0, 1], 0)
}

test "a replica that stops getting writes is soon passed over, even for an old key" {
  var chooser = lopsided()
  chooser.record_write("unfollowed", start + 7s)
  expect chooser.choose("unfollowed", written, 0.015).replicas == [0]
  write = chooser.follow_write("k", written)
  for replica in [1, 2] { chooser.record_arrival(write, replica, written) }
  expect chooser.choose("unfollowed", written + 10ms, 0.015).replicas == [1]

  // It's still asked for a key that it holds.
  expect chooser.choose("key 7", written + 10ms, 0.015).replicas == [0]
  expect chooser.record_arrival(write, 3, written) fails UnknownReplica { replica: 3 }
}
