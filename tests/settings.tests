// Shows which settings a new Chooser takes, and what it has by default.

import readquorum { InvalidQuorum, Settings }
import ./helpers { untrained }

test "a write quorum has to be from 1 to the number of replicas" {
  expect untrained(3, each(-1, 0, 4)) fails InvalidQuorum { replicas: 3, .. }
  expect untrained(0, each(0, 1)) fails InvalidQuorum { replicas: 0, .. }
}

test "the settings have the defaults that README.md gives" {
  expect Settings { replicas: 3, write_quorum: 2 } == Settings {
    replicas: 3,
    write_quorum: 2,
    write_window: 2000,
    key_window: 100_000,
    read_window: 64,
    audit_window: 1000,
    search_width: 8,
  }
}
