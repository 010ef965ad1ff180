// Shows which set an audit judges, and how its outcome moves the margins.

import random
import readquorum { Millionths, UnknownReplica }
import ./helpers { answer, choice_or_offer, lopsided, offer, start, untrained, written }
import ./store { Store, draw, write_window }

test "a read is only stale if every replica that it asked is" {
  var chooser = lopsided()
  pair = chooser.choose("k", written, 0.1)
  chooser.record_audit(pair, [0, 0, 2])
  expect chooser.margin() == 1

  chooser.record_audit(pair, [1, 0])
  expect chooser.margin() == 5

  chooser.record_write("unaudited", written)
  expect answer(chooser, "unaudited", written, 0.5) == :chosen([0, 1], 0.5)
  expect answer(chooser, "unaudited", written, 1) == :chosen([0], 1)
}

test "a margin that sends reads to a quorum eases as their audits come out clean" {
  var chooser = lopsided()
  chooser.record_audit(chooser.choose("key 7", written, 0.1), [0])
  for _ in 0..9 {
    choice = chooser.choose("key 7", written, 0.1)
    expect choice.replicas == [0, 1, 2] and choice.risk == 0
    chooser.record_audit(choice, [])
  }

  expect answer(chooser, "key 7", written, 0.1) == :chosen([0], 0.1)
}

test "a pair that the margin makes certain to be stale doesn't shut out a safer single replica" {
  var chooser = untrained(3, 1)
  for replica in 0..3 { chooser.record_read(replica, (replica + 1) * 1ms) }
  for n in 0..9 {
    write = chooser.follow_write("key {n}", start)
    chooser.record_arrival(write, 2, start)
    if n == 0 { chooser.record_arrival(write, 0, start) }
    if n == 1 { chooser.record_arrival(write, 1, start) }
  }

  pair = chooser.choose("k", written, 0.8)
  expect pair.replicas == [0, 1] and pair.risk == 0.8
  chooser.record_audit(pair, [0, 1])
  expect answer(chooser, "k", written, 0.8) == :chosen([2], 0.125)
}

test "an audit that names an unknown replica changes nothing" {
  var chooser = lopsided()
  choice = chooser.choose("key 7", written, 0.1)
  expect chooser.record_audit(choice, [0, 3]) fails UnknownReplica { replica: 3 }
  expect chooser.margin() == 1
}

test "an audit of a quorum judges the quickest set that met the target before the margin" {
  var chooser = lopsided()
  chooser.record_audit(chooser.choose("k", written, 0.1), [0, 1])
  expect chooser.margin() == 10

  // Replica 0 is quicker, but its estimate of 0.5 misses the target, so the pair is on trial.
  chooser.record_write("unaudited", written)
  quorum = chooser.choose("unaudited", written, 0.1)
  expect quorum.replicas == [0, 1, 2] and quorum.risk == 0
  chooser.record_audit(quorum, [0])
  expect chooser.margin() == 5

  chooser.record_audit(quorum, [0, 1])
  expect chooser.margin() == 6.666667
}

test "an audit of a quorum judges nothing if no smaller set met the target, or the read was strict" {
  var chooser = lopsided()
  quorum = if each(true, false) {
    chooser.choose_strict()
  } else {
    chooser.choose("k", written, 0.09)
  }

  chooser.record_audit(quorum, [0, 1])
  expect chooser.margin() == 1
}

test "an audit of the safest choice on offer counts too" {
  var chooser = lopsided()
  chooser.mark_down(2)
  offered = offer(chooser, "k", written, 0.01)
  chooser.record_audit(offered, [0, 1])
  expect chooser.margin() == 10
}

test "clean audits of an old key don't hide stale reads of a new one" {
  var store = Store()
  store.now += 1s
  store.chooser.record_write("old", store.now)
  store.now += 4950ms
  store.chooser.record_write("cart", store.now)
  for _ in 0..995 { store.audit("old", 50ms, []) }
  choice = store.chooser.choose("cart", store.now + 50ms, 0.01)
  for _ in 0..5 { store.chooser.record_audit(choice, [0]) }

  expect answer(store.chooser, "cart", store.now + 50ms, 0.01) == :chosen([0, 1, 2], 0)
  expect answer(store.chooser, "old", store.now + 50ms, 0.01) == :chosen([0], 0.005)
  expect store.chooser.margin() == 1
  expect [0s, 50ms, 1s, 1s + 1us].map(age => store.chooser.margin_at(age)) == [200, 200, 200, 1]
  expect answer(store.chooser, "cart", store.now + 1s, 0.01) == :chosen([0, 1, 2], 0)
  expect answer(store.chooser, "cart", store.now + 1s + 1us, 0.01) == :chosen([1], 0.005)
}

test "after a stale read, no clean audit of a key over an age cutoff eases a read under it" (
  seed: u32,
) {
  var rng = random.new(seed), store = Store()
  for _ in 0..write_window { _ = store.follow("cart", [0ms, 0ms, 0ms]) }
  cutoff = 1ms * Int(10).pow(rng.below(6))
  store.audit("cart", draw(0s, cutoff, edit rng), [0])
  for _ in 0..20 {
    store.audit("cart", draw(cutoff + 1us, 20 * cutoff, edit rng), [])
    expect answer(store.chooser, "cart", store.now + draw(0s, cutoff, edit rng), 0.999999)
      == :chosen([0, 1, 2], 0)
  }
}

test "a replica that every audit finds stale is never trusted again, whatever reads may ask" (
  seed: u32,
) {
  var rng = random.new(seed), store = Store(1 + rng.below(2))
  store.audit("first", 1s, [0])
  for n in 0..200 {
    store.chooser.set_replica_limit(1 + rng.below(3))
    other = 1 + rng.below(2)
    if rng.chance(0.3) { store.chooser.mark_down(other) }

    // Each key is new, so only the margin can tell that replica 0 is no good for it.
    target = Millionths.units(5000 + rng.below(995_000))
    choice = try choice_or_offer(store.chooser, "key {n}", store.now + 1s, target)
    expect choice.risk == 1 or choice.replicas != [0]
    store.chooser.record_audit(choice, [0])
    store.chooser.mark_up(other)
    store.chooser.record_read(other, [2ms, 9ms][other - 1])
  }
}
