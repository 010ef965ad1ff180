test "stale answers stay under the target, for much less than a quorum's wait" {
  set_time_limit(120s)
  quorum = run(0, 0s, 0.05)
  expect quorum.stale == 0

  for target in [Risk(0.1), 0.01] {
    totals = run(target, 0s, 0.05)
    expect totals.stale * 1_000_000 <= totals.reads * target.units
    expect totals.waited * 3 < quorum.waited * 2
  }
}

// Reads of a followed write go by its arrivals, so it takes unfollowed ones to test the delays.
test "the learned delays alone keep stale answers under the target, without a quorum's wait" {
  set_time_limit(120s)
  quorum = run(0, 0s, 0.0, follow_every: 10)
  totals = run(0.01, 0s, 0.0, follow_every: 10)
  expect totals.stale * 100 <= totals.reads
  expect totals.waited * 3 < quorum.waited * 2
}

test "audits bring a lag that isn't reported back under the target" {
  set_time_limit(120s)
  seed = each(1, 2, 3)
  unaudited = run(0.01, 30ms, 0.0, seed)
  expect unaudited.stale * 100 > unaudited.reads * 3

  audited = run(0.01, 30ms, 0.05, seed)
  expect audited.stale * 100 <= audited.reads
}
