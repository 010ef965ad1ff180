// A Chooser with a clock, for tests that go on writing after the write window is full.

import random
import readquorum { Chooser, Replica, Settings, Write }
import ./helpers { start, timed }

pub const write_window = 199

// `now` is the time of the latest write, unless a test has moved it on.
pub type Store { pub chooser: Chooser, write_quorum: Int, pub now: Moment }

// Three replicas that answer in 1, 2 and 9 ms, with a window full of usual writes. So one replica
// has an estimate of 0.005 for a key that's at least 20 ms old.
pub fn Store.new(write_quorum: Int = 1) -> Store {
  settings = Settings { replicas: 3, write_quorum, write_window }
  var store = Store { chooser: timed(settings, start), write_quorum, now: start }
  store.fill_window()
  store
}

// Follows a write that comes 1 s after the last, and reaches each replica after its delay, if ever.
pub fn Store.follow(edit self, key: Str, delays: [Duration?]) -> Write {
  @now += 1s
  write = @chooser.follow_write(key, @now)
  for replica, delay in delays {
    if delay is some(known) { @chooser.record_arrival(write, replica, @now + known) }
  }

  write
}

pub fn Store.write_as_usual(edit self, key: Str) {
  _ = @follow(key, [20ms, if @write_quorum == 2 { 0ms } else { 20ms }, 0ms])
}

pub fn Store.lose_write(edit self, key: Str) -> Write { @follow(key, [none, 20ms, 0ms]) }

pub fn Store.fill_window(edit self) {
  for _ in 0..write_window { @write_as_usual("other") }
}

pub fn Store.audit(edit self, key: Str, after: Duration, stale: [Replica]) {
  @chooser.record_audit(@chooser.choose(key, @now + after, 0.01), stale)
}

// Returns either end of the range, or anything between.
pub fn draw(least: Duration, most: Duration, edit rng: random.Rng) -> Duration {
  match rng.below(3) {
    0 => least
    1 => most
    else => least + rng.below((most - least).micros()) * 1us
  }
}
