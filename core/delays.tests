const start = Moment.epoch()
const much_later = Moment.epoch() + 1h

// Follows a write of "k" that reaches each replica after its delay, if ever.
pub fn add_write(edit delays: Delays, at: Moment, taken: [Duration?]) {
  (write, _) = delays.follow("k", at)
  for replica, delay in taken {
    if delay is some(known) { delays.record_arrival(write, replica, at + known) }
  }
}

test "with no writes to go by, a read is taken to be stale" {
  expect Delays(2, 9).lateness(start, 1h).risk([0, 1]) == 1
}

test "the risk falls as a write ages, and an arrival at that very age is in time" {
  var delays = Delays(1, 9)
  for ms in 1..=9 { add_write(edit delays, start, [ms * 1ms]) }
  risks = [0ms, 4999us, 5ms, 9ms, 1h].map(age => delays.lateness(much_later, age).risk([0]))
  expect risks == [1, 0.6, 0.5, 0.1, 0.1]
}

test "a second replica only helps if it lags at other times" {
  var delays = Delays(3, 9)
  for _ in 0..4 { add_write(edit delays, start, [9ms, 9ms, -1ms]) }
  for _ in 0..5 { add_write(edit delays, start, [0ms, 0ms, 9ms]) }
  lateness = delays.lateness(much_later, 1ms)
  expect lateness.risk([0]) == 0.5 and lateness.risk([0, 1]) == 0.5
  expect lateness.risk([0, 2]) == 0.1
}

test "a write that's on its way isn't judged, and one that never arrives is a miss at every age" {
  var delays = Delays(1, 9)
  for _ in 0..3 { add_write(edit delays, start, [10ms]) }
  add_write(edit delays, start + 1s, [none])
  expect delays.lateness(start + 1s + 9ms, 1h).risk([0]) == 0.25
  expect delays.lateness(start + 1s + 10ms, 1h).risk([0]) == 0.4
}

test "one very late arrival leaves half of the writes to judge by" {
  var delays = Delays(2, 9)
  add_write(edit delays, start, [0ms, 8s])
  for n in 1..8 { add_write(edit delays, start + n * 1s, [0ms, 0ms]) }
  expect delays.lateness(start + 8s, 1h).risk([0]) == 0.2
}

test "the earlier of two arrivals counts, in either order" {
  var delays = Delays(1, 9)
  (write, _) = delays.follow("k", start)
  for delay in each([1ms, 5ms], [5ms, 1ms]) { delays.record_arrival(write, 0, start + delay) }
  expect delays.lateness(much_later, 1ms).risk([0]) == 0.5
}

test "an arrival of a write that has left the window isn't credited to another" {
  var delays = Delays(1, 1)
  (first, _) = delays.follow("k", start)
  (second, _) = delays.follow("k", start)
  delays.record_arrival(first, 0, start)
  expect delays.lateness(much_later, 1s).risk([0]) == 1

  delays.record_arrival(second, 0, start)
  expect delays.lateness(much_later, 1s).risk([0]) == 0.5
}

type OneOfThree = Replica where 0 <= it < 3

test "taking more replicas as stale never lowers a risk" (
  writes: List<[Duration?; 3]>,
  age: Duration,
  stale: List<OneOfThree>,
  more: OneOfThree,
) {
  var delays = Delays(3, 9)
  for write in writes { add_write(edit delays, start, write) }
  lateness = delays.lateness(much_later, age)
  fewer = stale.map(replica => Size(replica))
  for mask in 1..8 {
    asked = [0, 1, 2].filter(replica => ((mask >> replica) & 1) == 1)
    expect lateness.risk(asked, BitSet.of(fewer + [more])) >= lateness.risk(asked, BitSet.of(fewer))
  }
}
