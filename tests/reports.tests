// Checks that no answer goes against what the caller has reported.

import random
import readquorum { Millionths, QuorumWasStale, UnknownReplica }
import ./helpers { answer, choice_or_offer }
import ./store { Store, draw, write_window }

test "clean audits of an old key don't hide stale reads of a new one" {
  var store = Store()
  store.now += 1s
  store.chooser.record_write("old", store.now)
  store.now += 4950ms
  store.chooser.record_write("cart", store.now)
  for _ in 0..995 { store.audit("old", 50ms, []) }
  choice = store.chooser.choose("cart", store.now + 50ms, 0.01)
  for _ in 0..5 { store.chooser.record_audit(choice, [0]) }

  expect answer(store.chooser, "cart", store.now + 50ms, 0.01) == :chosen([0, 1, 2], 0)
  expect answer(store.chooser, "old", store.now + 50ms, 0.01) == :chosen([0], 0.005)
  expect store.chooser.margin() == 1
  expect [0s, 50ms, 1s, 1s + 1us].map(age => store.chooser.margin_at(age)) == [200, 200, 200, 1]
  expect answer(store.chooser, "cart", store.now + 1s, 0.01) == :chosen([0, 1, 2], 0)
  expect answer(store.chooser, "cart", store.now + 1s + 1us, 0.01) == :chosen([1], 0.005)
}

test "after a stale read, no clean audit of a key over a limit eases a read under it" (seed: u32) {
  var rng = random.new(seed), store = Store()
  for _ in 0..write_window { _ = store.follow("cart", [0ms, 0ms, 0ms]) }
  limit = 1ms * Int(10).pow(rng.below(6))
  store.audit("cart", draw(0s, limit, edit rng), [0])
  for _ in 0..20 {
    store.audit("cart", draw(limit + 1us, 20 * limit, edit rng), [])
    expect answer(store.chooser, "cart", store.now + draw(0s, limit, edit rng), 0.999999)
      == :chosen([0, 1, 2], 0)
  }
}

test "a replica that every audit finds stale is never trusted again, whatever reads may ask" (
  seed: u32,
) {
  var rng = random.new(seed), store = Store(1 + rng.below(2))
  store.audit("first", 1s, [0])
  for n in 0..200 {
    store.chooser.set_replica_limit(1 + rng.below(3))
    other = 1 + rng.below(2)
    if rng.chance(0.3) { store.chooser.mark_down(other) }

    // Each key is new, so only the margin can tell that replica 0 is no good for it.
    target = Millionths.units(5000 + rng.below(995_000))
    choice = try choice_or_offer(store.chooser, "key {n}", store.now + 1s, target)
    expect choice.risk == 1 or choice.replicas != [0]
    store.chooser.record_audit(choice, [0])
    store.chooser.mark_up(other)
    store.chooser.record_read(other, [2ms, 9ms][other - 1])
  }
}

test "a replica that's brought back is asked again, whatever it was marked down for" {
  var store = Store()
  store.chooser.record_read(0, 5s)
  expect answer(store.chooser, "never written", store.now + 1s, 0.01) == :chosen([1], 0.005)

  store.chooser.mark_up(0)
  expect answer(store.chooser, "never written", store.now + 1s, 0.01) == :chosen([1], 0.005)

  store.chooser.mark_down(0)
  store.chooser.mark_up(0)
  expect answer(store.chooser, "never written", store.now + 1s, 0.01) == :chosen([0], 0.005)

  store.chooser.record_read(0, 3ms)
  expect answer(store.chooser, "never written", store.now + 1s, 0.01) == :chosen([1], 0.005)
}

test "any audit that finds a read quorum stale says so, and is still counted" {
  var store = Store(2)
  expect answer(store.chooser, "never written", store.now + 1s, 0.01) == :chosen([0], 0.005)
  store.audit("never written", 1s, [1, 1])
  expect store.audit("never written", 1s, [1, 2]) fails QuorumWasStale {}
  expect store.chooser.margin() == 1
  expect store.audit("never written", 1s, [0, 1]) fails QuorumWasStale {}
  expect store.chooser.margin() == 66.666667

  strict = store.chooser.choose_strict()
  expect strict.replicas == [0, 1]
  expect store.chooser.record_audit(strict, [1, 2]) fails QuorumWasStale {}
}

test "a stale replica counts toward a quorum even if it's down, and an unknown one fails first" {
  var store = Store(2)
  store.chooser.mark_down(2)
  expect store.audit("never written", 1s, [0, 1, 3]) fails UnknownReplica { replica: 3 }
  expect store.chooser.margin() == 1
  expect store.audit("never written", 1s, [1, 2]) fails QuorumWasStale {}
}
