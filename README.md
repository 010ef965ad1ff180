# readquorum
A Stet package that chooses which replicas each read should ask, so that stale answers stay under a target at the lowest expected wait.
