// Shows what marking a replica down or up does. Its effect on holdings is in holders.tests.

import readquorum { OutOfReach, UnknownReplica }
import ./helpers { answer, lopsided, untrained, written }
import ./store { Store }

test "a replica that doesn't exist can't be marked" {
  var chooser = untrained(3, 2)
  expect chooser.mark_down(3) fails UnknownReplica { replica: 3 }
  expect chooser.mark_up(-1) fails UnknownReplica { replica: -1 }
}

test "a replica that's brought back is asked again, whatever it was marked down for" {
  var store = Store()
  store.chooser.record_read(0, 5s)
  expect answer(store.chooser, "never written", store.now + 1s, 0.01) == :chosen([1], 0.005)

  store.chooser.mark_up(0)
  expect answer(store.chooser, "never written", store.now + 1s, 0.01) == :chosen([1], 0.005)

  store.chooser.mark_down(0)
  store.chooser.mark_up(0)
  expect answer(store.chooser, "never written", store.now + 1s, 0.01) == :chosen([0], 0.005)

  store.chooser.record_read(0, 3ms)
  expect answer(store.chooser, "never written", store.now + 1s, 0.01) == :chosen([1], 0.005)
}

test "a target that's out of reach fails, and offers the safest choice" {
  var chooser = lopsided()
  chooser.mark_down(2)
  expect answer(chooser, "k", written, 0.1) == :chosen([0, 1], 0.1)
  expect answer(chooser, "k", written, 0.01) == :offered([0, 1], 0.1)
  expect chooser.choose("k", written, 0.01) fails OutOfReach { .. }

  for replica in 0..2 { chooser.mark_down(replica) }
  expect chooser.choose("k", written, 1) fails OutOfReach { safest: none }
}

test "the safest choice asks every replica that's up, even if the estimates can't tell them apart" {
  var chooser = untrained(3, 1)
  chooser.mark_down(0)
  expect answer(chooser, "k", written, 0.01) == :offered([1, 2], 1)
}
