// Shows how long a replica that an audit found stale for a key is taken to stay so.

import readquorum { Chooser, QuorumWasStale, Replica, UnknownReplica }
import ./helpers { answer, follow, trained, written }

fn Chooser.audit(edit self, key: Str, stale: [Replica]) {
  @record_audit(@choose(key, written + 50ms, 0.02), stale)
}

// Clean audits of "basket" come first, so that the one stale read leaves the margin at 1.
fn Chooser.find_cart_stale(edit self) {
  @record_write("basket", written)
  for _ in 0..99 { @audit("basket", []) }
  expect answer(self, "cart", written + 50ms, 0.02) == :chosen([0], 0.01)

  @audit("cart", [0])
  expect @margin() == 1
  expect answer(self, "cart", written + 50ms, 0.02) == :chosen([1], 0.01)
}

test "a replica that's found stale for a key is passed over until that key's next audit" {
  var chooser = trained()
  chooser.record_write("cart", written)
  chooser.find_cart_stale()
  expect answer(chooser, "cart", written + 1h, 0.02) == :chosen([1], 0.01)
  expect answer(chooser, "basket", written + 50ms, 0.02) == :chosen([0], 0.01)

  chooser.record_audit(chooser.choose_strict(), [])
  for at in [written - 1ms, written] { chooser.record_write("cart", at) }
  expect answer(chooser, "cart", written + 50ms, 0.02) == :chosen([1], 0.01)

  chooser.audit("cart", [])
  expect answer(chooser, "cart", written + 50ms, 0.02) == :chosen([0], 0.01)
}

test "a later write ends a finding" {
  var chooser = trained()
  chooser.record_write("cart", written)
  chooser.find_cart_stale()
  chooser.record_write("cart", written + 1s)
  expect answer(chooser, "cart", written + 1050ms, 0.02) == :chosen([0], 0.01)
}

test "a replica that was found stale is trusted while it holds the key" {
  var chooser = trained()
  write = chooser.follow_write("cart", written)
  for replica in 0..3 { chooser.record_arrival(write, replica, written) }
  chooser.find_cart_stale()
  chooser.record_arrival(write, 0, written + 50ms)
  expect answer(chooser, "cart", written + 50ms, 0.02) == :chosen([0], 0.01)

  chooser.mark_down(0)
  chooser.mark_up(0)
  expect answer(chooser, "cart", written + 50ms, 0.02) == :chosen([1], 0.01)
}

test "a replica can be found stale for a key that was never written" {
  var chooser = trained()
  chooser.find_cart_stale()
}

test "a finding outlasts its key, and a write that's later than that key's last still ends it" {
  var chooser = trained(key_window: 2)
  chooser.record_write("cart", written)
  chooser.find_cart_stale()
  for n in 0..10 { chooser.record_write("key {n}", written + 1s) }
  chooser.record_write("cart", written)
  expect answer(chooser, "cart", written + 2s, 0.02) == :chosen([1], 0.01)

  chooser.record_write("cart", written + 1us)
  expect answer(chooser, "cart", written + 2s, 0.02) == :chosen([0], 0.01)
}

test "a write doesn't end a finding if a later one may have been forgotten before the audit" {
  var chooser = trained(key_window: 2)
  chooser.record_write("cart", written)
  for n in 0..10 { chooser.record_write("key {n}", written - 1s) }
  chooser.find_cart_stale()
  chooser.record_write("cart", written - 1ms)
  expect answer(chooser, "cart", written + 50ms, 0.02) == :chosen([1], 0.01)
}

test "an audit that finds a quorum stale makes a finding, and one that's refused replaces none" {
  var chooser = trained()
  chooser.find_cart_stale()
  expect chooser.audit("cart", [1, 3]) fails UnknownReplica { replica: 3 }
  expect answer(chooser, "cart", written + 50ms, 0.02) == :chosen([1], 0.01)

  expect chooser.audit("cart", [0, 1, 2]) fails QuorumWasStale {}
  expect chooser.choose("cart", written + 50ms, 0.999999).replicas == [0, 1, 2]
}

test "a key's first finding raises the estimate of a set with that replica, and lowers none" {
  var chooser = trained()
  chooser.record_write("cart", written)
  choice = chooser.choose("cart", written + 5ms, 0.7)
  for _ in 0..99 { chooser.record_audit(choice, []) }
  chooser.mark_down(2)
  expect answer(chooser, "cart", written + 5ms, 0.7) == :chosen([0], 0.67)
  expect answer(chooser, "cart", written + 5ms, 0.5) == :chosen([0, 1], 0.34)

  chooser.record_audit(choice, [1])
  expect answer(chooser, "cart", written + 5ms, 0.7) == :chosen([0], 0.67)
  expect answer(chooser, "cart", written + 5ms, 0.5) == :offered([0, 1], 0.67)
}

test "one finding more than the audit window pushes out the oldest" {
  var chooser = trained(audit_window: 2)
  for key in ["a", "b", "c"] { chooser.record_write(key, written) }
  for key in ["a", "b", "c"] {
    expect answer(chooser, key, written + 50ms, 0.02) == :chosen([0], 0.01)
    chooser.audit(key, [1])
  }

  chooser.mark_down(0)
  expect answer(chooser, "a", written + 50ms, 0.02) == :chosen([1], 0.01)
  expect answer(chooser, each("b", "c"), written + 50ms, 0.02) == :chosen([2], 0.01)
}

test "a read goes around both a replica that lacks the write and one that was found stale" {
  var chooser = trained()
  write = follow(edit chooser, "cart", written, [1, 2])
  expect answer(chooser, "cart", written + 50ms, 0.02) == :chosen([1], 0.01)

  choice = chooser.choose("cart", written + 50ms, 0.02)
  for _ in 0..99 { chooser.record_audit(choice, []) }
  chooser.record_audit(choice, [1])
  expect answer(chooser, "cart", written + 50ms, 0.02) == :chosen([2], 0.01)
  expect chooser.holders("cart", written + 50ms) == [2]

  chooser.record_arrival(write, 0, written + 50ms)
  expect answer(chooser, "cart", written + 50ms, 0.02) == :chosen([0], 0.01)
  expect chooser.holders("cart", written + 50ms) == [0, 2]
}
