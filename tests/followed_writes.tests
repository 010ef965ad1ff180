// Shows that a replica is taken to lack a key's followed last write until its arrival is reported.

import readquorum { Chooser, Replica, Risk }
import ./helpers { answer, trained, written }

fn with_slow_write() -> Chooser {
  var chooser = trained()
  write = chooser.follow_write("cart", written)
  for replica, delay in [300ms, 300ms, 0ms] {
    chooser.record_arrival(write, replica, written + delay)
  }

  chooser
}

test "a slow key's read only goes to replicas that its followed write has reached" {
  var chooser = with_slow_write()
  write = chooser.follow_write("cart", written + 1s)
  chooser.record_arrival(write, 2, written + 1s)
  expect answer(chooser, "cart", written + 1100ms, 0.05) == :chosen([2], 0.01)

  chooser.record_arrival(write, 1, written + 1100ms)
  expect answer(chooser, "cart", written + 1100ms, 0.05) == :chosen([1], 0.01)
}

test "a slow key's read goes by the delays if its last write isn't followed" {
  var chooser = with_slow_write()
  chooser.record_write_by("cart", written + 1s, [2])
  expect answer(chooser, "cart", written + 1100ms, 0.05) == :chosen([0], 0.02)
}

test "no replica is trusted with a followed write before its arrival, however young it is" {
  var chooser = trained()
  write = chooser.follow_write("cart", written)
  expect answer(chooser, "cart", written + 5ms, 0.7) == :chosen([0, 1, 2], 0)
  expect answer(chooser, "cart", written + 5ms, 1) == :chosen([0], 1)

  chooser.record_arrival(write, 1, written)
  expect answer(chooser, "cart", written + 5ms, 0.7) == :chosen([1], 0.01)
}
