import ./delays { add_write }

const start = Moment.epoch()

fn second(n: Int) -> Moment { Moment.epoch() + n * 1s }

fn exactly(at: Moment) -> Bounds { Bounds { earliest: at, latest: at } }

test "a replica lacks a write until its arrival is reported, and only that write" {
  var delays = Delays(3, 9)
  add_write(edit delays, start - 1s, [20ms, 10ms, 0ms])
  add_write(edit delays, start, [10ms, none, 0ms])
  expect last_in_window(delays, "k", exactly(start))?.lacking == [1]
  expect last_in_window(delays, "other", exactly(start)) is none
  expect last_in_window(delays, "k", exactly(start + 1s)) is none
}

test "a replica lacks a write whatever its earlier delays were" {
  var delays = Delays(3, 9)
  add_write(edit delays, start - 1s, [10ms, each(none, -1ms, 0ms, 1h), 0ms])
  add_write(edit delays, start, [none, none, 0ms])
  expect last_in_window(delays, "k", exactly(start))?.lacking == [0, 1]
}

test "a forgotten key is judged by its latest followed write, and of two at once, the last reported" {
  var delays = Delays(3, 9)
  add_write(edit delays, start + 1s, [none, 0ms, 0ms])
  add_write(edit delays, start + 1s, [0ms, none, 0ms])
  add_write(edit delays, start, [0ms, 0ms, none])
  written = Bounds { earliest: each(none, start), latest: start + each(1s, 2s) }
  expect last_in_window(delays, "k", written)?.lacking == [1]
}

// Follows writes that reach neither of two replicas. Each leaves the window when the next comes.
type Outage {
  last_writes: LastWrites = LastWrites(4, second(0)),
  followed: FollowedWrites = FollowedWrites(2, 1),
}

fn Outage.follow(edit self, key: Str, at: Moment) -> ignorable WriteId {
  if @last_writes.record(key, at) { @followed.drop_forgotten(@last_writes) }
  @followed.record_write(key, at)
  @followed.follow(key, at, @last_writes)
}

test "a lost write is let go once it has reached every replica" {
  var outage = Outage {}
  write = outage.follow("a", second(1))
  outage.follow("b", second(2))
  for _ in 0..2 { outage.followed.record_arrival(write, 1, second(2)) }
  expect outage.followed.lost.get("a")?.lacking == [0]

  outage.followed.record_arrival(write, 0, second(2))
  expect outage.followed.lost.by_key.is_empty() and outage.followed.lost.key_of.is_empty()
}

test "lost writes are let go with their keys" {
  var outage = Outage {}
  for n in 0..100 { outage.follow("{n}", second(n)) }
  expect outage.followed.lost.by_key.keys().sorted()
    == List.filled_by(7, n => copy "{92 + n}".bytes)
  expect outage.followed.lost.key_of.size == 7
}

test "a late report of an earlier write keeps the key, and with it the lost write" {
  var outage = Outage {}
  write = outage.follow("a", second(100))
  for n in 0..100 {
    outage.follow(if n % 3 == 2 { "a" } else { "{n}" }, second(n))
  }

  expect outage.followed.lost.get("a")?.write == write
}
