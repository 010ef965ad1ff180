fn write_set_of(writes: [u8]) -> WriteSet {
  var set = WriteSet()
  for write in writes { set.add(write) }
  set
}

test "each write is counted once, on either side of the end of a word" {
  expect write_set_of([]).count() == 0
  expect write_set_of([128, 0, 63, 64, 63, 127, 32]).count() == 6
}

test "two sets share as many writes as plain Sets do" (first: List<u8>, second: List<u8>) {
  var shared = write_set_of(first)
  shared.retain_all(write_set_of(second))
  expect shared.count() == Set.of(first).intersection(Set.of(second)).size
}
