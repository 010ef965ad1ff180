// Shows how read times, and the search width, decide which set is the quickest.

import random
import readquorum { Chooser, NegativeWait, Settings, UnknownReplica }
import ./helpers { answer, start, untrained, written }

test "an impossible read is refused" {
  var chooser = untrained(3, 2)
  expect chooser.record_read(3, 1ms) fails UnknownReplica { replica: 3 }
  expect chooser.record_read(0, -1ms) fails NegativeWait { took: -1ms }
}

test "a replica that slows down is passed over" {
  var chooser = Chooser(Settings { replicas: 2, write_quorum: 2, read_window: 2 }, start)
  for _ in 0..100 { chooser.record_read(0, 1ms) }
  chooser.record_read(1, 2ms)
  expect chooser.choose_strict().replicas == [0]

  for _ in 0..2 { chooser.record_read(0, 3ms) }
  expect chooser.choose_strict().replicas == [1]
}

// Replica 1 takes 2437.5 µs on average, and replica 0 is never slower, so the pair takes the same.
test "a replica that adds nothing isn't asked when the wait ends in half a microsecond" {
  var chooser = untrained(3, 1)
  for _ in 0..7 { chooser.record_read(1, 3ms) }
  for _ in 0..7 { chooser.record_read(1, 2ms) }
  for took in [2ms, 2ms, 1ms] { chooser.record_read(0, took) }
  for _ in 0..2 { chooser.record_read(1, 2ms) }
  chooser.record_read(2, 9ms)
  chooser.record_arrival(chooser.follow_write("k", start), 1, start)
  expect chooser.choose("k", written, 0.5).replicas == [1]
}

test "the one replica that gets writes is asked alone, however the reads were timed" (seed: u32) {
  var rng = random.new(seed), chooser = untrained(3, 1)
  fresh = rng.below(3)
  chooser.record_arrival(chooser.follow_write("k", start), fresh, start)
  for _ in 0..200 {
    replica = rng.below(3)
    chooser.record_read(replica, (replica + rng.below(2)) * 1ms)
    expect chooser.choose("k", written, 0.5).replicas == [fresh]
  }
}

test "a replica is only asked alone if it's within the search width" {
  (search_width, asked) = each((0, 6), (5, 6), (6, 1), (8, 1))
  var chooser = Chooser(Settings { replicas: 7, write_quorum: 1, search_width }, start)
  for replica in 0..7 { chooser.record_read(replica, (replica + 1) * 1ms) }
  for n in 0..9 {
    chooser.record_arrival(chooser.follow_write("key {n}", start), 5, start)
  }

  choice = chooser.choose("k", written, 0.1)
  expect choice.replicas.size == asked and choice.replicas.last() == 5
}

test "a cluster far larger than the search width is served from its quickest replicas" {
  var chooser = untrained(200, 51)
  for replica in 0..200 { chooser.record_read(replica, (200 - replica) * 1ms) }
  chooser.mark_down(199)
  expect chooser.choose("k", written, 1).replicas == [198]
  quickest = List.filled_by(150, n => 198 - n)
  expect answer(chooser, "k", written, 0.5) == :chosen(quickest, 0)
  strict = chooser.choose_strict()
  expect strict.replicas == quickest and strict.risk == 0
}
