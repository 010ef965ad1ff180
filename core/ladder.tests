fn option(take replicas: List<Replica>, chance: Risk) -> ReadOption {
  ReadOption { replicas, wait: 0, estimate: chance, risk: chance }
}

test "an option that's slower and no safer is left out" {
  options = [option([0], 0.5), option([1], 0.5), option([2], 0.1)]
  expect build(options) == [options[0], options[2]]
}

test "a safe single replica is left out once a quicker pair is on the ladder" {
  options = [option([0], 0.5), option([0, 1], 0.3), option([2], 0.1), option([0, 2], 0.1)]
  expect build(options) == [options[0], options[1], options[3]]
}
