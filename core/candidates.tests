test "every subset up to the largest size is tried once" {
  expect sets_of([7, 8, 9], 2, 8).sorted() == [[7], [7, 8], [7, 9], [8], [8, 9], [9]]
}

test "beyond the search width, only prefixes are tried" {
  expect sets_of([6, 7, 8, 9], 3, 2).sorted() == [[6], [6, 7], [6, 7, 8], [7]]
  expect sets_of([6, 7, 8], 3, 0) == [[6], [6, 7], [6, 7, 8]]
}

test "the search covers the quickest replicas that are up, and ranks by wait and then size" {
  var cluster = Cluster(4, 2), latencies = Latencies(4, 8)
  for replica, took in [9ms, 1ms, 5ms, 3ms] { latencies.record(replica, took) }
  cluster.mark(1, false)
  expect ranked(cluster, latencies, 2).map(candidate => (candidate.replicas, candidate.wait))
    == [([3], 3000), ([2], 5000), ([3, 2], 5000), ([3, 2, 0], 9000)]
}
