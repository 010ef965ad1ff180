fn chooser_of(replicas: Size, write_quorum: Int) -> Chooser {
  Chooser(Settings { replicas, write_quorum })
}

test "a write quorum has to be from 1 to the number of replicas" {
  expect chooser_of(3, each(-1, 0, 4)) fails InvalidQuorum { replicas: 3, .. }
  expect chooser_of(0, each(0, 1)) fails InvalidQuorum { replicas: 0, .. }
}

test "a strict read asks one more replica than a write can leave out" {
  (replicas, write_quorum, asked) = each((1, 1, 1), (3, 1, 3), (3, 2, 2), (3, 3, 1), (5, 2, 4))
  expect chooser_of(replicas, write_quorum).choose_strict().replicas.size == asked
}

test "a strict read goes around a replica that's down, and is refused when it can't" {
  var chooser = chooser_of(3, 2)
  chooser.mark_down(0)
  chooser.mark_down(0)
  expect chooser.choose_strict().replicas == [1, 2]

  chooser.mark_down(2)
  expect chooser.choose_strict() fails TooFewUp { up: 1, needed: 2 }

  chooser.mark_up(0)
  expect chooser.choose_strict().replicas == [0, 1]
}

test "a replica that doesn't exist can't be marked" {
  var chooser = chooser_of(3, 2)
  expect chooser.mark_down(3) fails UnknownReplica { replica: 3 }
  expect chooser.mark_up(-1) fails UnknownReplica { replica: -1 }
}

test "a strict read prefers a steady replica to an erratic one with a lower mean" {
  var chooser = chooser_of(3, 2)
  for took in [0ms, 8ms] { chooser.record_read(0, took) }
  chooser.record_read(1, 5ms)
  chooser.record_read(2, 6ms)
  expect chooser.choose_strict().replicas == [1, 2]
}

test "a replica that slows down is passed over" {
  var chooser = Chooser(Settings { replicas: 2, write_quorum: 2, read_window: 2 })
  for _ in 0..100 { chooser.record_read(0, 1ms) }
  chooser.record_read(1, 2ms)
  expect chooser.choose_strict().replicas == [0]

  for _ in 0..2 { chooser.record_read(0, 3ms) }
  expect chooser.choose_strict().replicas == [1]
}

test "an impossible read is refused" {
  var chooser = chooser_of(3, 2)
  expect chooser.record_read(3, 1ms) fails UnknownReplica { replica: 3 }
  expect chooser.record_read(0, -1ms) fails NegativeWait { took: -1ms }
}
