// Shows how old a key's last write is taken to be, even if it's unknown or forgotten.

import readquorum { Settings }
import ./helpers { answer, lopsided, start, taking_10ms, untrained, written }

test "a write in the future is taken to be brand new" {
  expect answer(lopsided(), "k", written - 1m, 0.1) == :chosen([0, 1], 0.1)
}

test "a key that was never reported may have been written just before the start" {
  chooser = taking_10ms(Settings { replicas: 2, write_quorum: 1 }, written)
  expect answer(chooser, "k", written + 9ms, 0.1) == :chosen([0, 1], 0)
  expect answer(chooser, "k", written + 10ms, 0.1) == :chosen([0], 0.09091)
}

test "a key stays old while it's in the key window, and seems recent once it's forgotten" {
  settings = Settings { replicas: 2, write_quorum: 1, write_window: 10, key_window: 50 }
  var chooser = taking_10ms(settings, start)
  chooser.record_write("k", start)
  for n in 0..49 { chooser.record_write("other {n}", written) }
  expect chooser.choose("k", written, 0.1).replicas == [0]

  for n in 49..100 { chooser.record_write("other {n}", written) }
  expect chooser.choose("k", written, 0.1).replicas == [0, 1]
}

test "a key that has just been written isn't trusted to one replica for being forgotten" {
  var chooser = taking_10ms(Settings { replicas: 2, write_quorum: 1, key_window: 2 }, start)
  chooser.record_write("k", written)
  for n in 0..10 {
    chooser.record_write("reported late {n}", start)
    expect chooser.choose("k", written + 9ms, 0.1).replicas == [0, 1]
  }
}

test "times at the ends of their range are taken as they come" {
  times = [
    Moment.epoch() - Duration.from_ms(Int.max_value()),
    start,
    Moment.epoch() + Duration.from_ms(Int.max_value()),
  ]
  var chooser = untrained(3, 2)
  write = chooser.follow_write("", times[each(0..3)])
  chooser.record_arrival(write, 0, times[each(0..3)])
  expect answer(chooser, "", times[each(0..3)], 0.01) == :chosen([0, 1], 0)
}
