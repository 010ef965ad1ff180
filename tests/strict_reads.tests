// Shows which replicas a strict read asks, and when it's refused.

import readquorum { TooFewUp }
import ./helpers { untrained }

test "a strict read asks one more replica than a write can leave out" {
  (replicas, write_quorum, asked) = each((1, 1, 1), (3, 1, 3), (3, 2, 2), (3, 3, 1), (5, 2, 4))
  expect untrained(replicas, write_quorum).choose_strict().replicas.size == asked
}

test "a strict read goes around a replica that's down, and is refused when it can't" {
  var chooser = untrained(3, 2)
  chooser.mark_down(0)
  chooser.mark_down(0)
  expect chooser.choose_strict().replicas == [1, 2]

  chooser.mark_down(2)
  expect chooser.choose_strict() fails TooFewUp { up: 1, needed: 2 }

  chooser.mark_up(0)
  expect chooser.choose_strict().replicas == [0, 1]
}

test "a strict read prefers a steady replica to an erratic one with a lower mean" {
  var chooser = untrained(3, 2)
  for took in [0ms, 8ms] { chooser.record_read(0, took) }
  chooser.record_read(1, 5ms)
  chooser.record_read(2, 6ms)
  expect chooser.choose_strict().replicas == [1, 2]
}
