// Shows what makes a replica the holder of a key, what ends that, and what it does for a read.

import readquorum { Chooser, QuorumWasStale, Replica, Risk, Settings, UnknownReplica }
import ./helpers { answer, choice_or_offer, trained, written }

fn Chooser.cart_holders(self, after: Duration = 5ms) -> List<Replica> {
  @holders("cart", written + after)
}

test "the replicas that acknowledged a write hold its key from then on, in order of number" {
  var chooser = trained()
  chooser.mark_down(2)
  chooser.record_write_by("cart", written, [2, 0, 2])
  expect chooser.cart_holders(-1us) == []
  expect chooser.cart_holders(each(0s, 1h)) == [0, 2]
  expect chooser.holders("never written", written) == []
}

test "a later write ends a key's holdings, and so does a tie, however it's reported" {
  var chooser = trained()
  chooser.record_write_by("cart", written, [0])
  chooser.record_write_by("basket", written, [1])
  after = each(-1us, 0s, 1us, 1h)
  match each(0..4) {
    0 => chooser.record_write("cart", written + after)
    1 => _ = chooser.follow_write("cart", written + after)
    2 => chooser.record_write_by("cart", written + after, [])
    else => expect chooser.record_write_by("cart", written + after, [1, -1]) fails UnknownReplica {
      replica: -1,
    }
  }

  expect chooser.cart_holders() == if after < 0s { [0] } else { [] }
  expect chooser.holders("basket", written) == [1]
}

test "nobody holds a key whose last write is no later than the start" {
  var chooser = Chooser(Settings { replicas: 3, write_quorum: 1 }, written)
  after = each(-1us, 0s, 1us)
  chooser.record_write_by("cart", written + after, [0])
  expect chooser.cart_holders() == if after > 0s { [0] } else { [] }
}

test "holders last as long as the key window, and go with their key" {
  var chooser = trained(key_window: 5)
  for n in 0..each(0..5) { chooser.record_write("before {n}", written - 1s) }
  chooser.record_write_by("cart", written, [1])
  for n in 0..4 { chooser.record_write("after {n}", written + 1s) }
  expect chooser.cart_holders() == [1]

  for n in 4..10 { chooser.record_write("after {n}", written + 1s) }
  expect chooser.cart_holders() == []
}

test "nobody holds a key once a write that's as late is forgotten, even to make room for it" {
  var chooser = trained(key_window: 2)
  ahead = each(-1us, 0s, 1h)
  chooser.record_write("basket", written + ahead)
  chooser.record_write("a", written - 1s)
  is_kept_first = each(true, false)
  if is_kept_first { chooser.record_write_by("cart", written, [1]) }
  chooser.record_write("b", written - 1s)
  if not is_kept_first { chooser.record_write_by("cart", written, [1]) }
  expect chooser.cart_holders() == if ahead < 0s { [1] } else { [] }
}

test "a replica holds a key from its earliest arrival on, even one before the acknowledgment" {
  var chooser = trained()
  write = chooser.follow_write("cart", written)
  expect chooser.cart_holders() == []

  chooser.record_arrival(write, 2, written - 1ms)
  for after in each([8ms, 9ms], [9ms, 8ms]) { chooser.record_arrival(write, 0, written + after) }
  expect chooser.cart_holders(-1001us) == []
  expect chooser.cart_holders(each(-1ms, 7999us)) == [2]
  expect chooser.cart_holders(8ms) == [0, 2]
}

test "an arrival only makes a holder if its write is later than all of the key's others" {
  var chooser = trained()
  after = each(-1us, 0s, 1us)
  is_reported_first = each(true, false)
  if not is_reported_first { chooser.record_write("cart", written) }
  write = chooser.follow_write("cart", written + after)
  if is_reported_first { chooser.record_write("cart", written) }
  chooser.record_arrival(write, 1, written)
  expect chooser.cart_holders() == if after > 0s { [1] } else { [] }
}

test "an arrival of a forgotten write isn't credited to its key's next one" {
  var chooser = trained(key_window: 2)
  forgotten = chooser.follow_write("cart", written)
  for n in 0..4 { chooser.record_write("key {n}", written - 1s) }
  chooser.record_arrival(forgotten, 0, written)
  expect chooser.cart_holders() == []

  _ = chooser.follow_write("cart", written + 1ms)
  chooser.record_arrival(forgotten, 0, written)
  expect chooser.cart_holders() == []
}

test "marking a replica down ends all of its holdings, but only if it was up" {
  var chooser = trained()
  write = chooser.follow_write("cart", written)
  for replica in [0, 1] { chooser.record_arrival(write, replica, written + 1ms) }
  chooser.record_write_by("basket", written + 1h, [0, 2])
  chooser.mark_down(0)
  expect chooser.cart_holders() == [1]
  expect chooser.holders("basket", written + 1h) == [2]

  chooser.record_arrival(write, 0, written + 4ms)
  chooser.mark_down(0)
  expect chooser.cart_holders(3ms) == [1]
  expect chooser.cart_holders(4ms) == [0, 1]
}

test "an audit of any ordinary choice ends the stale replicas' holdings of its key, however new" {
  var chooser = trained()
  if each(true, false) { chooser.mark_down(2) }
  choice = try choice_or_offer(chooser, "cart", written, each(0, 0.5))

  write = chooser.follow_write("cart", written + 1ms)
  for replica in 0..3 { chooser.record_arrival(write, replica, written + 1ms) }
  chooser.record_write_by("basket", written, [0, 2])
  chooser.record_audit(choice, [2, 0])
  expect chooser.cart_holders() == [1]
  expect chooser.holders("basket", written) == [0, 2]

  chooser.record_arrival(write, 0, written + 4ms)
  expect chooser.cart_holders(3ms) == [1]
  expect chooser.cart_holders(4ms) == [0, 1]

  expect chooser.record_audit(choice, [0, 1, 2]) fails QuorumWasStale {}
  expect chooser.cart_holders() == []
}

test "an audit of a strict read, or one that names an unknown replica, ends no holding" {
  var chooser = trained()
  key = each("cart", "")
  chooser.record_write_by(key, written, [0])
  chooser.record_audit(chooser.choose_strict(), [0])
  choice = chooser.choose(key, written, 0.02)
  expect chooser.record_audit(choice, [0, 3]) fails UnknownReplica { replica: 3 }
  expect chooser.holders(key, written) == [0]
}

test "a read goes to the quickest holder, unless it's strict or its target is too low" {
  var chooser = trained()
  write = chooser.follow_write("cart", written)
  chooser.record_arrival(write, 1, written)
  chooser.record_arrival(write, 0, written + 8ms)
  expect chooser.cart_holders() == [1]
  expect answer(chooser, "cart", written + 5ms, 0.02) == :chosen([1], 0.01)
  expect chooser.cart_holders(8ms) == [0, 1]
  expect answer(chooser, "cart", written + 8ms, 0.02) == :chosen([0], 0.01)
  expect answer(chooser, "cart", written + each(5ms, 8ms), 0.009) == :chosen([0, 1, 2], 0)

  strict = chooser.choose_strict()
  expect strict.replicas == [0, 1, 2] and strict.risk == 0
}

test "a slow holder isn't asked alone if a higher target gets two replicas" {
  var chooser = trained()
  chooser.record_write_by("cart", written, [2])
  expect answer(chooser, "cart", written + 5ms, 0.5) == :chosen([0, 1], 0.34)
  expect answer(chooser, "cart", written + 5ms, 0.02) == :chosen([0, 2], 0.01)
}

test "a read goes by the latest write, whatever is reported after it" {
  var chooser = trained()
  first = chooser.follow_write("cart", written)
  chooser.record_arrival(first, 1, written)
  chooser.record_write_by("cart", written + 2ms, [0])
  chooser.record_write_by("cart", written + 1ms, [1])
  chooser.record_arrival(first, 2, written + 3ms)
  expect chooser.cart_holders(7ms) == [0]
  expect answer(chooser, "cart", written + 7ms, 0.02) == :chosen([0], 0.01)

  chooser.record_write("cart", written + 8ms)
  expect chooser.cart_holders(13ms) == []
  expect answer(chooser, "cart", written + 13ms, 0.02) == :chosen([0, 1, 2], 0)
}

test "a read has no holder after a tie, or a write that names an unknown replica" {
  var chooser = trained()
  chooser.record_write_by("cart", written, [0])
  chooser.record_write_by("cart", written, [0, 1])
  expect chooser.cart_holders() == []
  expect answer(chooser, "cart", written + 5ms, 0.02) == :chosen([0, 1, 2], 0)

  chooser.record_write_by("cart", written + 1us, [1, 1])
  expect chooser.cart_holders(5001us) == [1]
  expect answer(chooser, "cart", written + 5001us, 0.02) == :chosen([1], 0.01)

  expect chooser.record_write_by("cart", written + 2us, [1, 7]) fails UnknownReplica { replica: 7 }
  expect chooser.cart_holders(5002us) == []
  expect answer(chooser, "cart", written + 5002us, 0.02) == :chosen([0, 1, 2], 0)
}

test "a write that has left the window keeps its holders, and can gain more" {
  var chooser = trained()
  first = chooser.follow_write("cart", written)
  chooser.record_arrival(first, 1, written)
  for n in 1..=99 {
    at = written + n * 1s
    chooser.record_arrival(chooser.follow_write("other", at), 2, at)
  }

  after = 99s + 5ms
  expect chooser.cart_holders(after) == [1]
  expect answer(chooser, "cart", written + after, 0.02) == :chosen([1], 0.01)

  chooser.record_arrival(first, 0, written + 99s)
  expect chooser.cart_holders(after) == [0, 1]
  expect answer(chooser, "cart", written + after, 0.02) == :chosen([0], 0.01)
}

test "a read goes around a replica that has been down, until the write arrives there again" {
  var chooser = trained()
  write = chooser.follow_write("cart", written)
  for replica in [0, 1] { chooser.record_arrival(write, replica, written) }
  chooser.mark_down(0)
  chooser.mark_up(0)
  chooser.record_read(0, 1ms)
  expect chooser.cart_holders() == [1]
  expect answer(chooser, "cart", written + 5ms, 0.02) == :chosen([1], 0.01)

  chooser.record_arrival(write, 0, written + 4ms)
  expect chooser.cart_holders() == [0, 1]
  expect answer(chooser, "cart", written + 5ms, 0.02) == :chosen([0], 0.01)
}

test "a read goes around a holder that was found stale, and takes the margin" {
  var chooser = trained()
  chooser.record_write_by("cart", written, [0, 1])
  first = chooser.choose("cart", written + 5ms, 0.02)
  expect first.replicas == [0] and first.risk == 0.01

  for _ in 0..99 { chooser.record_audit(first, []) }
  chooser.record_audit(first, [0])
  expect chooser.margin() == 1
  expect chooser.cart_holders() == [1]
  expect answer(chooser, "cart", written + 5ms, 0.02) == :chosen([1], 0.01)

  chooser.record_audit(first, [0])
  expect answer(chooser, "cart", written + 5ms, 0.02) == :chosen([1], 0.019802)
}

test "a read has no holder if a later write of its key may have been forgotten" {
  var chooser = trained(key_window: 2)
  chooser.record_write("cart", written)
  for n in 0..10 { chooser.record_write("key {n}", written) }
  chooser.record_write_by("cart", written - 1ms, [0])
  expect chooser.cart_holders() == []
  expect answer(chooser, "cart", written + 5ms, 0.02) == :chosen([0, 1, 2], 0)

  chooser.record_write_by("cart", written + 1ms, [0])
  expect chooser.cart_holders(6ms) == [0]
  expect answer(chooser, "cart", written + 6ms, 0.02) == :chosen([0], 0.01)
}
