// Checks that no answer goes against what the caller has reported.

import random
import readquorum {
  Chooser, Millionths, QuorumWasStale, Replica, Risk, Settings, UnknownReplica, Write,
}
import ./helpers { answer, choice_or_offer, start, timed }

const write_window = 199

// `now` is the time of the latest write, unless a test has moved it on.
type Store { chooser: Chooser, write_quorum: Int, now: Moment }

// Three replicas that answer in 1, 2 and 9 ms, with a window full of usual writes. So one replica
// has an estimate of 0.005 for a key that's at least 20 ms old.
fn Store.new(write_quorum: Int = 1) -> Store {
  settings = Settings { replicas: 3, write_quorum, write_window }
  var store = Store { chooser: timed(settings, start), write_quorum, now: start }
  store.fill_window()
  store
}

// Follows a write that comes 1 s after the last, and reaches each replica after its delay, if ever.
fn Store.follow(edit self, key: Str, delays: [Duration?]) -> Write {
  @now += 1s
  write = @chooser.follow_write(key, @now)
  for replica, delay in delays {
    if delay is some(known) { @chooser.record_arrival(write, replica, @now + known) }
  }

  write
}

fn Store.write_as_usual(edit self, key: Str) {
  _ = @follow(key, [20ms, if @write_quorum == 2 { 0ms } else { 20ms }, 0ms])
}

fn Store.lose_write(edit self, key: Str) -> Write { @follow(key, [none, 20ms, 0ms]) }

fn Store.fill_window(edit self) {
  for _ in 0..write_window { @write_as_usual("other") }
}

fn Store.audit(edit self, key: Str, after: Duration, stale: [Replica]) {
  @chooser.record_audit(@chooser.choose(key, @now + after, 0.01), stale)
}

test "clean audits of an old key don't hide stale reads of a new one" {
  var store = Store()
  store.now += 1s
  store.chooser.record_write("old", store.now)
  store.now += 4950ms
  store.chooser.record_write("cart", store.now)
  for _ in 0..995 { store.audit("old", 50ms, []) }
  choice = store.chooser.choose("cart", store.now + 50ms, 0.01)
  for _ in 0..5 { store.chooser.record_audit(choice, [0]) }

  expect answer(store.chooser, "cart", store.now + 50ms, 0.01) == :chosen([0, 1, 2], 0)
  expect answer(store.chooser, "old", store.now + 50ms, 0.01) == :chosen([0], 0.005)
  expect store.chooser.margin() == 1
  expect [0s, 50ms, 1s, 1s + 1us].map(age => store.chooser.margin_at(age)) == [200, 200, 200, 1]
  expect answer(store.chooser, "cart", store.now + 1s, 0.01) == :chosen([0, 1, 2], 0)
  expect answer(store.chooser, "cart", store.now + 1s + 1us, 0.01) == :chosen([1], 0.005)
}

// Returns either end of the range, or anything between.
fn draw(least: Duration, most: Duration, edit rng: random.Rng) -> Duration {
  match rng.below(3) {
    0 => least
    1 => most
    else => least + rng.below((most - least).micros()) * 1us
  }
}

test "after a stale read, no clean audit of a key over a limit eases a read under it" (seed: u32) {
  var rng = random.new(seed), store = Store()
  for _ in 0..write_window { _ = store.follow("cart", [0ms, 0ms, 0ms]) }
  limit = 1ms * Int(10).pow(rng.below(6))
  store.audit("cart", draw(0s, limit, edit rng), [0])
  for _ in 0..20 {
    store.audit("cart", draw(limit + 1us, 20 * limit, edit rng), [])
    expect answer(store.chooser, "cart", store.now + draw(0s, limit, edit rng), 0.999999)
      == :chosen([0, 1, 2], 0)
  }
}

test "a replica that every audit finds stale is never trusted again, whatever reads may ask" (
  seed: u32,
) {
  var rng = random.new(seed), store = Store(1 + rng.below(2))
  store.audit("first", 1s, [0])
  for n in 0..200 {
    store.chooser.set_replica_limit(1 + rng.below(3))
    other = 1 + rng.below(2)
    if rng.chance(0.3) { store.chooser.mark_down(other) }

    // Each key is new, so only the margin can tell that replica 0 is no good for it.
    target = Millionths.units(5000 + rng.below(995_000))
    choice = try choice_or_offer(store.chooser, "key {n}", store.now + 1s, target)
    expect choice.risk == 1 or choice.replicas != [0]
    store.chooser.record_audit(choice, [0])
    store.chooser.mark_up(other)
    store.chooser.record_read(other, [2ms, 9ms][other - 1])
  }
}

test "a replica isn't trusted with a lost write that has left the window, until it arrives" {
  var store = Store()
  lost = store.lose_write("cart")
  store.fill_window()
  expect answer(store.chooser, "cart", store.now + 1s, 0.01) == :chosen([1], 0.005)
  expect answer(store.chooser, "never written", store.now + 1s, 0.01) == :chosen([0], 0.005)

  store.chooser.record_arrival(lost, 0, store.now)
  expect answer(store.chooser, "cart", store.now + 1s, 0.01) == :chosen([0], 0.005)
}

test "a later write makes up for a lost one, and the arrival of an earlier one doesn't" {
  var store = Store()
  first = store.lose_write("cart")
  store.fill_window()
  _ = store.lose_write("cart")
  store.fill_window()
  store.chooser.record_arrival(first, 0, store.now)
  expect answer(store.chooser, "cart", store.now + 1s, 0.01) == :chosen([1], 0.005)

  store.write_as_usual("cart")
  expect answer(store.chooser, "cart", store.now + 1s, 0.01) == :chosen([0], 0.005)
}

test "a repair that comes after the window changes nothing for other keys" {
  var store = Store()
  repaired = store.lose_write("cart")
  _ = store.lose_write("basket")
  store.fill_window()
  store.chooser.record_arrival(repaired, 0, store.now)
  expect answer(store.chooser, "basket", store.now + 1s, 0.01) == :chosen([1], 0.005)
  expect answer(store.chooser, "other", store.now + 20ms, 0.01) == :chosen([0], 0.005)
}

test "a write that was late to one replica doesn't excuse another" {
  var store = Store()
  _ = store.follow("late", [20ms, 10m, 0ms])
  store.now += 10m
  _ = store.lose_write("cart")
  expect answer(store.chooser, "cart", store.now + each(20ms, 9m), 0.02) == :chosen([1], 0.005)
}

test "a replica isn't trusted with a write that it lacks, however long others took" (seed: u32) {
  var rng = random.new(seed), store = Store()
  longest = draw(21ms, 10m, edit rng)
  _ = store.follow("slow", [longest, 20ms, 0ms])
  _ = store.follow("late", [20ms, draw(0s, 1h, edit rng), draw(0s, 1h, edit rng)])
  store.now += 1h
  _ = store.lose_write("cart")
  expect answer(store.chooser, "cart", store.now + draw(20ms, longest - 1us, edit rng), 0.5)
    is :chosen([1], _)
  expect answer(store.chooser, "cart", store.now + draw(longest, 2h, edit rng), 0.5)
    is :chosen([1], _)
}

test "a replica that's brought back is asked again, whatever it was marked down for" {
  var store = Store()
  store.chooser.record_read(0, 5s)
  expect answer(store.chooser, "never written", store.now + 1s, 0.01) == :chosen([1], 0.005)

  store.chooser.mark_up(0)
  expect answer(store.chooser, "never written", store.now + 1s, 0.01) == :chosen([1], 0.005)

  store.chooser.mark_down(0)
  store.chooser.mark_up(0)
  expect answer(store.chooser, "never written", store.now + 1s, 0.01) == :chosen([0], 0.005)

  store.chooser.record_read(0, 3ms)
  expect answer(store.chooser, "never written", store.now + 1s, 0.01) == :chosen([1], 0.005)
}

test "any audit that finds a read quorum stale says so, and is still counted" {
  var store = Store(2)
  expect answer(store.chooser, "never written", store.now + 1s, 0.01) == :chosen([0], 0.005)
  store.audit("never written", 1s, [1, 1])
  expect store.audit("never written", 1s, [1, 2]) fails QuorumWasStale {}
  expect store.chooser.margin() == 1
  expect store.audit("never written", 1s, [0, 1]) fails QuorumWasStale {}
  expect store.chooser.margin() == 66.666667

  strict = store.chooser.choose_strict()
  expect strict.replicas == [0, 1]
  expect store.chooser.record_audit(strict, [1, 2]) fails QuorumWasStale {}
}

test "a stale replica counts toward a quorum even if it's down, and an unknown one fails first" {
  var store = Store(2)
  store.chooser.mark_down(2)
  expect store.audit("never written", 1s, [0, 1, 3]) fails UnknownReplica { replica: 3 }
  expect store.chooser.margin() == 1
  expect store.audit("never written", 1s, [1, 2]) fails QuorumWasStale {}
}
