// What the tests of the public calls share: two times, ways to ask for a choice, and Choosers that
// have already learned something.

import readquorum { Choice, Chooser, Replica, Risk, Settings, Write }

pub const start = Moment.epoch()

// When the key under test is written. It's after all that the Choosers below have learned from.
pub const written = Moment.epoch() + 1h

pub type Answer = chosen(List<Replica>, Risk) | offered(List<Replica>, Risk) | nothing

// Returns what `choose` says to the same arguments, as a value that can be compared.
pub fn answer(chooser: Chooser, key: Str, now: Moment, target: Risk) -> Answer {
  choice = chooser.choose(key, now, target) catch e {
    safest = e.safest else return :nothing
    return :offered(safest.replicas, safest.risk)
  }

  :chosen(choice.replicas, choice.risk)
}

// Goes on with the offer if the target is out of reach. It's none if every replica is down.
pub fn choice_or_offer(chooser: Chooser, key: [u8], now: Moment, target: Risk) -> Choice? {
  chooser.choose(key, now, target) catch e { return e.safest }
}

// Expects the target to be out of reach, and returns what's offered instead.
pub fn offer(chooser: Chooser, key: Str, now: Moment, target: Risk) -> Choice {
  expect answer(chooser, key, now, target) is :offered(_, _)
  choice_or_offer(chooser, key, now, target) else panic("there was an offer")
}

pub fn untrained(replicas: Size, write_quorum: Int) -> Chooser {
  Chooser(Settings { replicas, write_quorum }, start)
}

// Three replicas that answer in 1, 2 and 9 ms.
pub fn timed(settings: Settings, from: Moment) -> Chooser {
  var chooser = Chooser(settings, from)
  for replica, took in [1ms, 2ms, 9ms] { chooser.record_read(replica, took) }
  chooser
}

// Follows a write that reaches these replicas at once, and no others.
pub fn follow(edit chooser: Chooser, key: Str, at: Moment, reached: [Replica]) -> ignorable Write {
  write = chooser.follow_write(key, at)
  for replica in reached { chooser.record_arrival(write, replica, at) }
  write
}

// Follows 99 writes of "other", 1 s apart. They take turns to reach one of three replicas at once,
// and reach the other two after 20 ms.
pub fn add_usual_writes(edit chooser: Chooser, from: Moment) {
  for n in 0..99 {
    at = from + n * 1s
    write = chooser.follow_write("other", at)
    for replica in 0..3 {
      chooser.record_arrival(write, replica, if replica == n % 3 { at } else { at + 20ms })
    }
  }
}

// A `timed` Chooser that started 100 s before `written`, and whose window the usual writes fill. So
// one replica has an estimate of 0.67 for a key that's under 20 ms old, and 0.01 for any other.
pub fn trained(
  key_window: Size = 100_000,
  audit_window: Size = 1000,
  write_quorum: Int = 1,
) -> Chooser {
  settings = Settings { replicas: 3, write_quorum, write_window: 99, key_window, audit_window }
  var chooser = timed(settings, written - 100s)
  add_usual_writes(edit chooser, written - 99s)
  chooser
}

// Three replicas that answer in 1, 2 and 3 ms. Of 99 writes, 50 were acknowledged by replica 0, 40
// by replica 1 and 9 by replica 2, and reached the others 10 ms later. Then "k" was written.
pub fn lopsided() -> Chooser {
  var chooser = untrained(3, 1)
  for replica in 0..3 { chooser.record_read(replica, (replica + 1) * 1ms) }
  for n in 0..99 {
    at = start + n * 1s
    first = if n < 50 { 0 } else if n < 90 { 1 } else { 2 }
    write = chooser.follow_write("key {n}", at)
    for replica in 0..3 {
      chooser.record_arrival(write, replica, if replica == first { at } else { at + 10ms })
    }
  }

  chooser.record_write("k", written)
  chooser
}

// Starts at `from`, knowing of ten earlier writes that took 10 ms to reach both replicas. So one
// replica has a risk of 1 for a younger write, and 1 in 11 for any other. Replica 0 is quicker.
pub fn taking_10ms(settings: Settings, from: Moment) -> Chooser {
  var chooser = Chooser(settings, from)
  for replica in 0..2 { chooser.record_read(replica, (replica + 1) * 1ms) }
  for n in 0..10 {
    write = chooser.follow_write("key {n}", from - 1s)
    for replica in 0..2 { chooser.record_arrival(write, replica, from - 1s + 10ms) }
  }

  chooser
}
