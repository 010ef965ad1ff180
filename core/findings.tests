const start = Moment.epoch()

test "only the latest keys that were found stale are kept, each replica once" {
  var findings = Findings(3, 4)
  for n in 0..100 { findings.record_audit("{n}", [2, 0, 2, 2, 0], start) }
  expect findings.by_key.size == 4
  for n in 96..100 { expect findings.of("{n}") == [0, 2] }
}

test "a key that's found stale again becomes the latest" {
  var findings = Findings(3, 2)
  for key in ["a", "b", "a", "c"] { findings.record_audit(key, [0], start) }
  expect findings.of("a") == [0] and findings.of("b") == [] and findings.of("c") == [0]
}

test "a clean audit pushes nothing out, and a finding that has ended leaves room" {
  var findings = Findings(3, 2)
  for key in ["a", "b"] { findings.record_audit(key, [0], start) }
  findings.record_audit("clean", [], start)
  if each(true, false) {
    findings.record_audit("b", [], start)
  } else {
    findings.record_write("b", start + 1us)
  }

  findings.record_audit("c", [1], start)
  expect findings.of("a") == [0] and findings.of("b") == [] and findings.of("c") == [1]
}
