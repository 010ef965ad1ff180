import ./delays { Delays }

fn second(n: Int) -> Moment { Moment.epoch() + n * 1s }

test "a key that's written again and again takes no more room" {
  var holders = Holders(3), delays = Delays(3, 1)
  for n in 1..100 {
    (write, _) = delays.follow("a", second(n))
    holders.record_write("a", second(n))
    holders.keep("a", write, second(n), [])
  }

  expect holders.writes.by_key.size == 1 and holders.writes.key_of.size == 1
}

test "a write is let go once one that's as late is forgotten" {
  var holders = Holders(3), delays = Delays(3, 1)
  for n in 1..=5 {
    holders.keep("{n}", delays.follow("{n}", second(n)).0, second(n), [])
  }

  holders.drop_forgotten(LastWrites(1, second(3)))
  expect holders.writes.by_key.size == 2 and holders.writes.key_of.size == 2
}
