// Shows that a replica is taken to lack a key's followed last write until its arrival is reported,
// both in the write window and after it. true_lacking.tests checks that on drawn histories.

import random
import readquorum { Chooser, Settings }
import ./helpers {
  add_usual_writes, answer, follow, lopsided, start, taking_10ms, trained, written,
}
import ./store { Store, draw }

fn with_slow_write() -> Chooser {
  var chooser = trained()
  write = chooser.follow_write("cart", written)
  for replica, delay in [300ms, 300ms, 0ms] {
    chooser.record_arrival(write, replica, written + delay)
  }

  chooser
}

test "a slow key's read only goes to replicas that its followed write has reached" {
  var chooser = with_slow_write()
  write = chooser.follow_write("cart", written + 1s)
  chooser.record_arrival(write, 2, written + 1s)
  expect answer(chooser, "cart", written + 1100ms, 0.05) == :chosen([2], 0.01)

  chooser.record_arrival(write, 1, written + 1100ms)
  expect answer(chooser, "cart", written + 1100ms, 0.05) == :chosen([1], 0.01)
}

test "a slow key's read goes by the delays if its last write isn't followed" {
  var chooser = with_slow_write()
  chooser.record_write_by("cart", written + 1s, [2])
  expect answer(chooser, "cart", written + 1100ms, 0.05) == :chosen([0], 0.02)
}

test "no replica is trusted with a followed write before its arrival, however young it is" {
  var chooser = trained()
  write = chooser.follow_write("cart", written)
  expect answer(chooser, "cart", written + 5ms, 0.7) == :chosen([0, 1, 2], 0)
  expect answer(chooser, "cart", written + 5ms, 1) == :chosen([0], 1)

  chooser.record_arrival(write, 1, written)
  expect answer(chooser, "cart", written + 5ms, 0.7) == :chosen([1], 0.01)
}

test "a key isn't read from a replica that lacks its last write, however rare that is" {
  var chooser = lopsided()
  write = chooser.follow_write("k", written)
  for replica in [1, 2] { chooser.record_arrival(write, replica, written) }
  expect chooser.choose("k", written + 1m, 0.1).replicas == [1]
  expect chooser.choose("key 7", written + 1m, 0.1).replicas == [0]

  chooser.record_arrival(write, 0, written + 1m)
  expect chooser.choose("k", written + 1m, 0.1).replicas == [0]
}

test "a write that was late to one replica doesn't excuse another" {
  var store = Store()
  _ = store.follow("late", [20ms, 10m, 0ms])
  store.now += 10m
  _ = store.lose_write("cart")
  expect answer(store.chooser, "cart", store.now + each(20ms, 9m), 0.02) == :chosen([1], 0.005)
}

test "a replica isn't trusted with a write that it lacks, however long others took" (seed: u32) {
  var rng = random.new(seed), store = Store()
  longest = draw(21ms, 10m, edit rng)
  _ = store.follow("slow", [longest, 20ms, 0ms])
  _ = store.follow("late", [20ms, draw(0s, 1h, edit rng), draw(0s, 1h, edit rng)])
  store.now += 1h
  _ = store.lose_write("cart")
  expect answer(store.chooser, "cart", store.now + draw(20ms, longest - 1us, edit rng), 0.5)
    is :chosen([1], _)
  expect answer(store.chooser, "cart", store.now + draw(longest, 2h, edit rng), 0.5)
    is :chosen([1], _)
}

test "a replica still lacks a write when its key is forgotten" {
  var chooser = taking_10ms(Settings { replicas: 2, write_quorum: 1, key_window: 2 }, start)
  chooser.record_arrival(chooser.follow_write("k", written), 1, written)
  for n in 0..10 {
    chooser.record_write("other {n}", written + 1s)
    expect chooser.choose("k", written + 1m, 0.2).replicas == [1]
  }
}

test "a replica can lack a write that was acknowledged before the start" {
  var chooser = taking_10ms(Settings { replicas: 2, write_quorum: 1 }, written)
  chooser.record_arrival(chooser.follow_write("k", written - 1ms), 1, written - 1ms)
  expect chooser.choose("k", written + 1m, 0.2).replicas == [1]
}

test "a replica needn't have a write that's known to have been replaced" {
  var chooser = taking_10ms(Settings { replicas: 2, write_quorum: 1 }, start)
  chooser.record_arrival(chooser.follow_write("k", written), 1, written)
  chooser.record_write("k", written + 1s)
  expect chooser.choose("k", written + 1m, 0.2).replicas == [0]
}

test "a replica isn't trusted with a lost write that has left the window, until it arrives" {
  var store = Store()
  lost = store.lose_write("cart")
  store.fill_window()
  expect answer(store.chooser, "cart", store.now + 1s, 0.01) == :chosen([1], 0.005)
  expect answer(store.chooser, "never written", store.now + 1s, 0.01) == :chosen([0], 0.005)

  store.chooser.record_arrival(lost, 0, store.now)
  expect answer(store.chooser, "cart", store.now + 1s, 0.01) == :chosen([0], 0.005)
}

test "a later write makes up for a lost one, and the arrival of an earlier one doesn't" {
  var store = Store()
  first = store.lose_write("cart")
  store.fill_window()
  _ = store.lose_write("cart")
  store.fill_window()
  store.chooser.record_arrival(first, 0, store.now)
  expect answer(store.chooser, "cart", store.now + 1s, 0.01) == :chosen([1], 0.005)

  store.write_as_usual("cart")
  expect answer(store.chooser, "cart", store.now + 1s, 0.01) == :chosen([0], 0.005)
}

test "a repair that comes after the window changes nothing for other keys" {
  var store = Store()
  repaired = store.lose_write("cart")
  _ = store.lose_write("basket")
  store.fill_window()
  store.chooser.record_arrival(repaired, 0, store.now)
  expect answer(store.chooser, "basket", store.now + 1s, 0.01) == :chosen([1], 0.005)
  expect answer(store.chooser, "other", store.now + 20ms, 0.01) == :chosen([0], 0.005)
}

test "of writes at the same time, the followed one that was reported last says who lacks it" {
  var chooser = trained()
  follow(edit chooser, "cart", written, [0])
  follow(edit chooser, "cart", written, [1])
  expect answer(chooser, "cart", written + 50ms, 0.02) == :chosen([1], 0.02)
  expect chooser.holders("cart", written + 50ms) == []

  chooser.record_write("cart", written)
  expect answer(chooser, "cart", written + 50ms, 0.02) == :chosen([1], 0.02)
  expect chooser.holders("cart", written + 50ms) == []

  add_usual_writes(edit chooser, written + 1s)
  expect answer(chooser, "cart", written + 100s, 0.02) == :chosen([1], 0.01)
}

test "a lost write gives way to a followed one from the same time, but not to an earlier one" {
  var chooser = trained()
  follow(edit chooser, "cart", written, [1])
  add_usual_writes(edit chooser, written + 1s)
  now = written + 100s
  expect answer(chooser, "cart", now, 0.02) == :chosen([1], 0.01)
  expect chooser.holders("cart", now) == [1]

  follow(edit chooser, "cart", written - 1s, [0, 1, 2])
  expect answer(chooser, "cart", now, 0.02) == :chosen([1], 0.01)
  expect chooser.holders("cart", now) == [1]

  follow(edit chooser, "cart", written, [2])
  expect answer(chooser, "cart", now, 0.02) == :chosen([2], 0.01)
  expect chooser.holders("cart", now) == []
}

test "a replica whose arrival is reported for a later time goes by the delays until then" {
  var chooser = trained()
  write = follow(edit chooser, "cart", written, [2])
  chooser.record_arrival(write, 0, written + 10s)
  expect chooser.holders("cart", written + 1s) == [2]
  expect answer(chooser, "cart", written + 1s, 0.02) == :chosen([0], 0.02)
  expect answer(chooser, "cart", written + 1s, 0.01) == :chosen([2], 0.01)

  expect chooser.holders("cart", written + 10s) == [0, 2]
  expect answer(chooser, "cart", written + 10s, 0.02) == :chosen([0], 0.01)
}
