// Shows what a replica limit does to a read, and what's offered when it puts a target out of reach.

import readquorum { Choice, Chooser, InvalidLimit, OutOfReach, Replica, Risk, Settings }
import ./helpers { answer, offer, timed, trained, written }

fn with_cart(by: [Replica] = []) -> Chooser {
  var chooser = trained()
  chooser.record_write_by("cart", written, by)
  chooser
}

test "a limit can be set, changed and lifted" {
  var chooser = with_cart()
  expect answer(chooser, "cart", written + 5ms, 0.02) == :chosen([0, 1, 2], 0)

  chooser.set_replica_limit(2)
  expect answer(chooser, "cart", written + 5ms, 0.02) == :offered([0, 1], 0.34)

  chooser.set_replica_limit(1)
  expect answer(chooser, "cart", written + 5ms, 0.02) == :offered([0], 0.67)

  chooser.lift_replica_limit()
  expect answer(chooser, "cart", written + 5ms, 0.02) == :chosen([0, 1, 2], 0)

  chooser.set_replica_limit(each(3, 7, Int.max_value()))
  expect answer(chooser, "cart", written + 5ms, 0.02) == :chosen([0, 1, 2], 0)
}

test "a target that can be met within the limit gets its usual choice" {
  var chooser = with_cart()
  chooser.set_replica_limit(2)
  expect answer(chooser, "cart", written + 5ms, 0.7) == :chosen([0], 0.67)
  expect answer(chooser, "cart", written + 5ms, 0.5) == :chosen([0, 1], 0.34)
  expect answer(chooser, "cart", written + 50ms, 0.02) == :chosen([0], 0.01)
}

test "a slow holder is asked alone once the limit rules out the pairs" {
  var chooser = with_cart(by: [2])
  expect answer(chooser, "cart", written + 5ms, 0.02) == :chosen([0, 2], 0.01)

  chooser.set_replica_limit(1)
  expect answer(chooser, "cart", written + 5ms, 0.02) == :chosen([2], 0.01)
  expect answer(chooser, "cart", written + 5ms, 0.009) == :offered([2], 0.01)
}

test "the offer has as many replicas as the limit allows, even if fewer are as safe" {
  var chooser = with_cart(by: [1])
  chooser.set_replica_limit(2)
  expect answer(chooser, "cart", written + 5ms, 0.02) == :chosen([1], 0.01)
  expect answer(chooser, "cart", written + 5ms, 0.009) == :offered([0, 1], 0.01)
}

test "the offer only has replicas that are up" {
  var chooser = with_cart()
  chooser.mark_down(0)
  chooser.set_replica_limit(1)
  expect answer(chooser, "cart", written + 5ms, 0.02) == :offered([1], 0.67)

  chooser.set_replica_limit(2)
  expect answer(chooser, "cart", written + 5ms, 0.02) == :offered([1, 2], 0.34)

  chooser.mark_down(1)
  expect answer(chooser, "cart", written + 5ms, 0.02) == :offered([2], 0.67)

  chooser.mark_down(2)
  expect answer(chooser, "cart", written + 5ms, 0.02) == :nothing
}

test "a limit under 1 is refused, and leaves things as they were" {
  var chooser = with_cart()
  limit = each(0, -1, Int.min_value())
  expect chooser.set_replica_limit(limit) fails InvalidLimit { .. }
  expect answer(chooser, "cart", written + 5ms, 0.02) == :chosen([0, 1, 2], 0)

  chooser.set_replica_limit(2)
  expect chooser.set_replica_limit(limit) fails InvalidLimit { .. }
  expect answer(chooser, "cart", written + 5ms, 0.02) == :offered([0, 1], 0.34)
}

test "an offer's audit judges it if no set met the target, and the margin outlasts the limit" {
  var chooser = with_cart()
  chooser.record_write("basket", written)
  chooser.set_replica_limit(1)
  expect answer(chooser, "cart", written + 5ms, 0.02) == :offered([0], 0.67)

  chooser.record_audit(offer(chooser, "cart", written + 5ms, 0.02), [0])
  expect chooser.margin() == 1.492538

  chooser.set_replica_limit(2)
  expect answer(chooser, "basket", written + 5ms, 0.02) == :offered([0, 1], 0.507463)
  expect answer(chooser, "cart", written + 5ms, 0.02) == :offered([1, 2], 0.507463)

  chooser.lift_replica_limit()
  expect chooser.margin() == 1.492538
  expect answer(chooser, "cart", written + 5ms, 0.02) == :chosen([0, 1, 2], 0)
}

test "audits of the offer keep up the margin while the replica that it holds back is stale" {
  var chooser = with_cart()
  chooser.record_write("basket", written)
  if each(true, false) { chooser.set_replica_limit(2) } else { chooser.mark_down(2) }
  expect answer(chooser, "basket", written + 50ms, 0.02) == :chosen([0], 0.01)

  chooser.record_audit(chooser.choose("basket", written + 50ms, 0.02), [0])
  expect chooser.margin() == 100
  expect answer(chooser, "cart", written + 50ms, 0.02) == :offered([0, 1], 1)

  offered = offer(chooser, "cart", written + 50ms, 0.02)
  for _ in 0..49 { chooser.record_audit(offered, [0]) }
  expect chooser.margin() == 100
  expect answer(chooser, "cart", written + 50ms, 0.02) == :offered([0, 1], 1)
}

test "the offer has the lowest estimate, even if the margin makes every risk 1" {
  var chooser = with_cart(by: [2])
  chooser.record_audit(chooser.choose("cart", written + 50ms, 0.02), [0])
  expect chooser.margin() == 100

  chooser.set_replica_limit(1)
  expect answer(chooser, "cart", written + 5ms, 0.02) == :offered([2], 1)
}

test "of the sets with the lowest estimate, the offer has a holder, though a choice needn't" {
  var chooser = with_cart(by: [2])
  chooser.set_replica_limit(1)
  expect answer(chooser, "cart", written + 50ms, 0.009) == :offered([2], 0.01)
  expect answer(chooser, "cart", written + 50ms, 0.02) == :chosen([0], 0.01)
}

test "before anything is learned, the offer is the quickest set that has a holder" {
  var chooser = timed(Settings { replicas: 3, write_quorum: 1, write_window: 99 }, written - 100s)
  chooser.record_write_by("cart", written, [2])
  chooser.set_replica_limit(1)
  expect answer(chooser, "cart", written + 50ms, 0.02) == :offered([2], 1)

  chooser.set_replica_limit(2)
  expect answer(chooser, "cart", written + 50ms, 0.02) == :offered([0, 2], 1)
}

test "beyond the search width, the offer is the quickest replicas" {
  var chooser = Chooser(Settings { replicas: 5, write_quorum: 1, search_width: 2 }, written - 1s)
  for replica in 0..5 { chooser.record_read(replica, (5 - replica) * 1ms) }
  chooser.record_arrival(chooser.follow_write("cart", written), 0, written)
  chooser.set_replica_limit(3)
  expect answer(chooser, "cart", written + 5ms, 0.02) == :offered([4, 3, 2], 1)
}

test "a strict read asks a quorum, whatever the limit is" {
  var chooser = with_cart()
  chooser.set_replica_limit(each(1, 2, 3))
  strict = chooser.choose_strict()
  expect strict.replicas == [0, 1, 2] and strict.risk == 0
}

fn Chooser.refusal(self) -> Text {
  _ = @choose("cart", written + 5ms, 0.02) catch e { return "{e}" }
  panic("the target is out of reach")
}

test "a refusal only blames the limit if more replicas are up than it allows" {
  var chooser = with_cart()
  chooser.set_replica_limit(2)
  expect chooser.refusal() == "with a replica limit of 2, the risk can't get below 0.340000"

  chooser.mark_down(2)
  if each(true, false) { chooser.lift_replica_limit() }
  expect chooser.refusal() == "the replicas that are up can't get the risk below 0.340000"
}
