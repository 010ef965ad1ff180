// Shows what the public calls do.

import random
import readquorum { Chooser, InvalidQuorum, NegativeWait, Settings, TooFewUp, UnknownReplica }
import ./helpers { answer, lopsided, start, taking_10ms, untrained, written }

test "a write quorum has to be from 1 to the number of replicas" {
  expect untrained(3, each(-1, 0, 4)) fails InvalidQuorum { replicas: 3, .. }
  expect untrained(0, each(0, 1)) fails InvalidQuorum { replicas: 0, .. }
}

test "a strict read asks one more replica than a write can leave out" {
  (replicas, write_quorum, asked) = each((1, 1, 1), (3, 1, 3), (3, 2, 2), (3, 3, 1), (5, 2, 4))
  expect untrained(replicas, write_quorum).choose_strict().replicas.size == asked
}

test "a strict read goes around a replica that's down, and is refused when it can't" {
  var chooser = untrained(3, 2)
  chooser.mark_down(0)
  chooser.mark_down(0)
  expect chooser.choose_strict().replicas == [1, 2]

  chooser.mark_down(2)
  expect chooser.choose_strict() fails TooFewUp { up: 1, needed: 2 }

  chooser.mark_up(0)
  expect chooser.choose_strict().replicas == [0, 1]
}

test "a strict read prefers a steady replica to an erratic one with a lower mean" {
  var chooser = untrained(3, 2)
  for took in [0ms, 8ms] { chooser.record_read(0, took) }
  chooser.record_read(1, 5ms)
  chooser.record_read(2, 6ms)
  expect chooser.choose_strict().replicas == [1, 2]
}

test "a replica that slows down is passed over" {
  var chooser = Chooser(Settings { replicas: 2, write_quorum: 2, read_window: 2 }, start)
  for _ in 0..100 { chooser.record_read(0, 1ms) }
  chooser.record_read(1, 2ms)
  expect chooser.choose_strict().replicas == [0]

  for _ in 0..2 { chooser.record_read(0, 3ms) }
  expect chooser.choose_strict().replicas == [1]
}

test "an impossible read is refused" {
  var chooser = untrained(3, 2)
  expect chooser.record_read(3, 1ms) fails UnknownReplica { replica: 3 }
  expect chooser.record_read(0, -1ms) fails NegativeWait { took: -1ms }
}

test "just after a write, a lower target takes more replicas" {
  chooser = lopsided()
  expect answer(chooser, "k", written, 0.5) == :chosen([0], 0.5)
  expect answer(chooser, "k", written, 0.499999) == :chosen([0, 1], 0.1)
  expect answer(chooser, "k", written, each(0.099999, 0)) == :chosen([0, 1, 2], 0)
}

test "once a write has had time to spread, one replica will do" {
  chooser = lopsided()
  expect answer(chooser, "k", written + 9999us, 0.01) == :chosen([0, 1, 2], 0)
  expect answer(chooser, "k", written + 10ms, 0.01) == :chosen([0], 0.01)
  expect answer(chooser, each("key 7", "never written"), written, 0.01) == :chosen([0], 0.01)
}

test "a write in the future is taken to be brand new" {
  expect answer(lopsided(), "k", written - 1m, 0.1) == :chosen([0, 1], 0.1)
}

test "before anything is learned, a read asks a quorum" {
  expect answer(untrained(3, 2), "k", written, 0.999999) == :chosen([0, 1], 0)
}

test "a replica that stops getting writes is soon passed over, even for an old key" {
  var chooser = lopsided()
  chooser.record_write("unfollowed", start + 7s)
  expect chooser.choose("unfollowed", written, 0.015).replicas == [0]
  write = chooser.follow_write("k", written)
  for replica in [1, 2] { chooser.record_arrival(write, replica, written) }
  expect chooser.choose("unfollowed", written + 10ms, 0.015).replicas == [1]

  // It's still asked for a key that it holds.
  expect chooser.choose("key 7", written + 10ms, 0.015).replicas == [0]
  expect chooser.record_arrival(write, 3, written) fails UnknownReplica { replica: 3 }
}

test "a cluster far larger than the search width is served from its quickest replicas" {
  var chooser = untrained(200, 51)
  for replica in 0..200 { chooser.record_read(replica, (200 - replica) * 1ms) }
  chooser.mark_down(199)
  expect chooser.choose("k", written, 1).replicas == [198]
  quickest = List.filled_by(150, n => 198 - n)
  expect answer(chooser, "k", written, 0.5) == :chosen(quickest, 0)
  strict = chooser.choose_strict()
  expect strict.replicas == quickest and strict.risk == 0
}

test "times at the ends of their range are taken as they come" {
  times = [
    Moment.epoch() - Duration.from_ms(Int.max_value()),
    start,
    Moment.epoch() + Duration.from_ms(Int.max_value()),
  ]
  var chooser = untrained(3, 2)
  write = chooser.follow_write("", times[each(0..3)])
  chooser.record_arrival(write, 0, times[each(0..3)])
  expect answer(chooser, "", times[each(0..3)], 0.01) == :chosen([0, 1], 0)
}

test "a key that was never reported may have been written just before the start" {
  chooser = taking_10ms(Settings { replicas: 2, write_quorum: 1 }, written)
  expect answer(chooser, "k", written + 9ms, 0.1) == :chosen([0, 1], 0)
  expect answer(chooser, "k", written + 10ms, 0.1) == :chosen([0], 0.09091)
}

test "a key stays old while it's in the key window, and seems recent once it's forgotten" {
  settings = Settings { replicas: 2, write_quorum: 1, write_window: 10, key_window: 50 }
  var chooser = taking_10ms(settings, start)
  chooser.record_write("k", start)
  for n in 0..49 { chooser.record_write("other {n}", written) }
  expect chooser.choose("k", written, 0.1).replicas == [0]

  for n in 49..100 { chooser.record_write("other {n}", written) }
  expect chooser.choose("k", written, 0.1).replicas == [0, 1]
}

test "a key that has just been written isn't trusted to one replica for being forgotten" {
  var chooser = taking_10ms(Settings { replicas: 2, write_quorum: 1, key_window: 2 }, start)
  chooser.record_write("k", written)
  for n in 0..10 {
    chooser.record_write("reported late {n}", start)
    expect chooser.choose("k", written + 9ms, 0.1).replicas == [0, 1]
  }
}

test "a replica is only asked alone if it's within the search width" {
  (search_width, asked) = each((0, 6), (5, 6), (6, 1), (8, 1))
  var chooser = Chooser(Settings { replicas: 7, write_quorum: 1, search_width }, start)
  for replica in 0..7 { chooser.record_read(replica, (replica + 1) * 1ms) }
  for n in 0..9 {
    chooser.record_arrival(chooser.follow_write("key {n}", start), 5, start)
  }

  choice = chooser.choose("k", written, 0.1)
  expect choice.replicas.size == asked and choice.replicas.last() == 5
}

test "the settings have the defaults that README.md gives" {
  expect Settings { replicas: 3, write_quorum: 2 } == Settings {
    replicas: 3,
    write_quorum: 2,
    write_window: 2000,
    key_window: 100_000,
    read_window: 64,
    audit_window: 1000,
    search_width: 8,
  }
}

// Replica 1 takes 2437.5 µs on average, and replica 0 is never slower, so the pair takes the same.
test "a replica that adds nothing isn't asked when the wait ends in half a microsecond" {
  var chooser = untrained(3, 1)
  for _ in 0..7 { chooser.record_read(1, 3ms) }
  for _ in 0..7 { chooser.record_read(1, 2ms) }
  for took in [2ms, 2ms, 1ms] { chooser.record_read(0, took) }
  for _ in 0..2 { chooser.record_read(1, 2ms) }
  chooser.record_read(2, 9ms)
  chooser.record_arrival(chooser.follow_write("k", start), 1, start)
  expect chooser.choose("k", written, 0.5).replicas == [1]
}

test "the one replica that gets writes is asked alone, however the reads were timed" (seed: u32) {
  var rng = random.new(seed), chooser = untrained(3, 1)
  fresh = rng.below(3)
  chooser.record_arrival(chooser.follow_write("k", start), fresh, start)
  for _ in 0..200 {
    replica = rng.below(3)
    chooser.record_read(replica, (replica + rng.below(2)) * 1ms)
    expect chooser.choose("k", written, 0.5).replicas == [fresh]
  }
}
