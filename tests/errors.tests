// Shows how each error reads. replica_limit.tests has the wording of a refusal that makes an offer.

import ./helpers { trained, untrained, written }

test "an error in a setting or a report says what was wrong" {
  var chooser = trained()
  expect untrained(3, 4) fails e and "{e}" == "a write quorum of 4 isn't from 1 to 3"
  expect chooser.set_replica_limit(0) fails e
    and "{e}" == "a limit of 0 would leave a read no replica to ask"
  expect chooser.mark_down(7) fails e and "{e}" == "there is no replica 7"
  expect chooser.record_read(0, -1ms) fails e and "{e}" == "a read can't take -1ms"
}

test "a foreign handle's error says when its Chooser started" {
  var chooser = trained(), other = untrained(3, 1)
  stray = other.follow_write("cart", written)
  expect chooser.record_arrival(stray, 0, written) fails e
    and "{e}" == "the write was followed by another Chooser, started at 1970-01-01T00:00:00.000Z"
}

test "a stale quorum's error blames the write quorum" {
  var chooser = trained()
  choice = chooser.choose("cart", written + 50ms, 0.02)
  expect chooser.record_audit(choice, [0, 1, 2]) fails e
    and "{e}" == "an acknowledged write is on fewer replicas than the write quorum"
}

test "a read that's refused says that the replicas are down" {
  var chooser = trained()
  for replica in 0..3 { chooser.mark_down(replica) }
  expect chooser.choose_strict() fails e
    and "{e}" == "the read needs 3 of the replicas up, and has 0"
  expect chooser.choose("cart", written + 50ms, 0.02) fails e and "{e}" == "every replica is down"
}
