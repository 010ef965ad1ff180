// Shows what happens when an audit finds a whole read quorum stale.

import readquorum { QuorumWasStale, UnknownReplica }
import ./helpers { answer, lopsided, trained, written }
import ./store { Store }

test "a stale quorum is reported, and still tightens the margin" {
  var chooser = lopsided()
  expect chooser.record_audit(chooser.choose_strict(), [0, 1, 2]) fails QuorumWasStale {}

  chooser.record_audit(chooser.choose("key 7", written, 0.1), [0])
  chooser.record_audit(chooser.choose("key 7", written, 0.1), [])
  expect chooser.margin() == 50
  expect chooser.record_audit(chooser.choose("key 7", written, 0.1), [
    0, 1, 2,
  ]) fails QuorumWasStale {}
  expect chooser.margin() == 66.666667
}

test "any audit that finds a read quorum stale says so, and is still counted" {
  var store = Store(2)
  expect answer(store.chooser, "never written", store.now + 1s, 0.01) == :chosen([0], 0.005)
  store.audit("never written", 1s, [1, 1])
  expect store.audit("never written", 1s, [1, 2]) fails QuorumWasStale {}
  expect store.chooser.margin() == 1
  expect store.audit("never written", 1s, [0, 1]) fails QuorumWasStale {}
  expect store.chooser.margin() == 66.666667

  strict = store.chooser.choose_strict()
  expect strict.replicas == [0, 1]
  expect store.chooser.record_audit(strict, [1, 2]) fails QuorumWasStale {}
}

test "a stale replica counts toward a quorum even if it's down, and an unknown one fails first" {
  var store = Store(2)
  store.chooser.mark_down(2)
  expect store.audit("never written", 1s, [0, 1, 3]) fails UnknownReplica { replica: 3 }
  expect store.chooser.margin() == 1
  expect store.audit("never written", 1s, [1, 2]) fails QuorumWasStale {}
}

test "a read quorum keeps its risk of 0 after an audit has found all of it stale" {
  var chooser = trained(write_quorum: 2)
  chooser.record_write("cart", written)
  expect answer(chooser, "cart", written + 50ms, 0.02) == :chosen([0], 0.01)

  choice = chooser.choose("cart", written + 50ms, 0.02)
  for _ in 0..99 { chooser.record_audit(choice, []) }
  expect chooser.record_audit(choice, [0, 1]) fails QuorumWasStale {}
  expect chooser.margin() == 1
  expect answer(chooser, "cart", written + 50ms, 0.02) == :chosen([0, 1], 0)

  chooser.set_replica_limit(1)
  expect answer(chooser, "cart", written + 50ms, 0.02) == :chosen([2], 0.01)
}
