import ./delays { Delays }

fn second(n: Int) -> Moment { Moment.epoch() + n * 1s }

// Follows writes that reach neither of two replicas. Each leaves the window when the next comes.
type Outage {
  last_writes: LastWrites = LastWrites(4, second(0)),
  delays: Delays = Delays(2, 1),
  lost: LostWrites = LostWrites(),
}

fn Outage.follow(edit self, key: Str, at: Moment) -> ignorable WriteId {
  if @last_writes.record(key, at) { @lost.drop_forgotten(@last_writes) }
  @lost.record_write(key, at)
  (write, departed) = @delays.follow(key, at)
  if departed is some(oldest) { @lost.record(oldest, @last_writes) }
  write
}

test "a lost write is let go once it has reached every replica" {
  var outage = Outage {}
  write = outage.follow("a", second(1))
  outage.follow("b", second(2))
  for _ in 0..2 { outage.lost.record_arrival(write, 1) }
  expect outage.lost.get("a")?.lacking == [0]

  outage.lost.record_arrival(write, 0)
  expect outage.lost.writes.by_key.is_empty() and outage.lost.writes.key_of.is_empty()
}

test "lost writes are let go with their keys" {
  var outage = Outage {}
  for n in 0..100 { outage.follow("{n}", second(n)) }
  expect outage.lost.writes.by_key.keys().sorted() == List.filled_by(7, n => copy "{92 + n}".bytes)
  expect outage.lost.writes.key_of.size == 7
}

test "a late report of an earlier write keeps the key, and with it the lost write" {
  var outage = Outage {}
  write = outage.follow("a", second(100))
  for n in 0..100 {
    outage.follow(if n % 3 == 2 { "a" } else { "{n}" }, second(n))
  }

  expect outage.lost.get("a")?.write == write
}
