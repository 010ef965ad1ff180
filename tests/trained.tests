// The Chooser that the tests of holders and of the replica limit start from.

import readquorum { Chooser, Settings }

const start = Moment.epoch()
pub const written = Moment.epoch() + 100s

// Three replicas that answer in 1, 2 and 9 ms. They took turns to get 99 writes at once, and the
// other two got each after 20 ms. The last was 1 s before `written`.
pub fn trained(key_window: Size = 100_000) -> Chooser {
  settings = Settings { replicas: 3, write_quorum: 1, write_window: 99, key_window }
  var chooser = Chooser(settings, start)
  for replica, took in [1ms, 2ms, 9ms] { chooser.record_read(replica, took) }
  for n in 0..99 {
    at = start + (n + 1) * 1s
    write = chooser.follow_write("other", at)
    for replica in 0..3 {
      chooser.record_arrival(write, replica, if replica == n % 3 { at } else { at + 20ms })
    }
  }

  chooser
}
