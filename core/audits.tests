fn Audits.add(edit self, count: Int, estimate: Risk, was_stale: Bool, age: Duration = 1h) {
  for _ in 0..count { @record(Audit { age, estimate, was_stale }) }
}

test "the margin is 1 until more is found than was predicted, and then it's their ratio" {
  var audits = Audits(100)
  audits.add(18, 0.1, false)
  audits.add(2, 0.1, true)
  expect audits.margin == 1

  audits.add(1, 0.1, true)
  expect audits.margin == 1.428572
}

test "clean audits ease the margin, and a stale one is forgotten when it leaves the window" {
  var audits = Audits(10)
  audits.add(1, 0.01, true)
  expect audits.margin == 100

  audits.add(9, 0.01, false)
  expect audits.margin == 10

  audits.add(1, 0.01, false)
  expect audits.margin == 1
}

test "risky reads that came out well don't hide safe ones that didn't" {
  var audits = Audits(100)
  audits.add(50, 0.5, false)
  audits.add(9, 0.001, false)
  audits.add(1, 0.001, true)
  expect audits.margin == 100
}

test "the greatest surprise makes even the least estimate a certainty" {
  var audits = Audits(100)
  audits.add(100, 0.000001, true)
  expect audits.margin == 1_000_000
}

test "each ceiling is judged alone, and includes the estimates that are right on it" {
  (ceiling, margin) =
    each((Risk(0.1), 5), (0.01, 50), (0.001, 500), (0.0001, 5000), (0.00001, 50_000))
  var audits = Audits(100)
  audits.add(1, ceiling, true)
  audits.add(1, ceiling, false)
  audits.add(50, ceiling + 0.000001, false)
  expect audits.margin.units == margin * 1_000_000
}

test "each age cutoff is judged alone, and includes the ages that are right on it" {
  cutoff = each(1ms, 10ms, 100ms, 1s, 10s, 100s)
  var audits = Audits(100)
  audits.add(1, 0.01, true, cutoff)
  audits.add(1, 0.01, false, 0s)
  audits.add(48, 0.01, false, cutoff + 1us)
  expect [0s, cutoff, cutoff + 1us].map(age => audits.margin_at(age)) == [50, 50, 2]
  expect audits.margin == 2
}

test "a cutoff's margin forgets an audit that older keys have pushed out of the window" {
  var audits = Audits(10)
  audits.add(1, 0.01, true, 0s)
  audits.add(9, 0.01, false)
  expect audits.margin_at(0s) == 100

  audits.add(1, 0.01, false)
  expect audits.margin_at(0s) == 1
}
