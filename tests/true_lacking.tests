// Reports writes and arrivals in any order, and checks each key's read against what really
// happened, both in the write window and after it. Replica 2 is the slowest, and gets every write.

import random
import readquorum { Chooser, Millionths, Replica, Settings, Write }
import ./helpers { choice_or_offer, start, timed }

const keys = 4

// There's no handle if the write isn't followed.
type Written { key: Text, at: Moment, handle: Write?, lacking: List<Replica> = [] }
type History { chooser: Chooser, settings: Settings, writes: List<Written> = [] }

fn History.new(settings: Settings) -> History {
  History { chooser: timed(settings, start), settings }
}

fn History.follow(edit self, key: Str, at: Moment, take lacking: List<Replica>) {
  handle = @chooser.follow_write(key, at)
  for replica in 0..3 {
    if not lacking.has(replica) { @chooser.record_arrival(handle, replica, at) }
  }

  @writes.push(Written { key, at, handle, lacking })
}

// The times are close enough together to tie, and to come out of order.
fn History.step(edit self, edit rng: random.Rng) {
  key = "key {rng.below(keys)}"
  at = start + (@writes.size / 2 + rng.below(4)) * 1s
  match rng.below(6) {
    0..=2 => @follow(key, at, [0, 1].filter(_ => rng.chance(0.7)))
    3 => {
      @chooser.record_write(key, at)
      @writes.push(Written { key, at, handle: none })
    }
    else => {
      edit write = @writes.get(@writes.size - 1 - rng.below(8)) else return
      replica = rng.below(2)
      @chooser.record_arrival(write.handle else return, replica, start + 1h)
      write.lacking.retain(other => other != replica)
    }
  }
}

fn History.empty_window(edit self) {
  for _ in 0..@settings.write_window { @follow("other", start, []) }
}

// Of writes at the same time, the last is the followed one that was reported latest.
fn History.find_last_write(self, key: Str) -> Int? {
  List
    .filled_by(@writes.size, n => Int(n))
    .filter(n => @writes[n].key == key)
    .max_by(n => (@writes[n].at, @writes[n].handle is not none, n))
}

// True if the key has been among the latest `key_window` writes ever since this one.
fn History.is_promised(self, from: Int) -> Bool {
  for end in from + 1..=@writes.size {
    latest = @writes[..end].last_items(@settings.key_window)
    if not latest.any(write => write.key == @writes[from].key) { return false }
  }

  true
}

fn History.asked(self, key: Str) -> List<Replica> { @chooser.choose(key, start + 2h, 0.5).replicas }

type WriteWindow = Size where 1 <= it <= 3
type KeyWindow = Size where 2 <= it <= 5

test "a read goes to the quickest replica that has the key's last write" (
  write_window: WriteWindow,
  seed: u32,
) {
  var history = History(Settings { replicas: 3, write_quorum: 1, write_window })
  var rng = random.new(seed)
  for _ in 0..10 {
    for _ in 0..rng.below(12) { history.step(edit rng) }
    history.empty_window()
    for key in List.filled_by(keys, n => "key {n}") {
      lacking = history.find_last_write(key).map(n => history.writes[n].lacking) else []
      expect history.asked(key) == [0, 1, 2].filter(replica => not lacking.has(replica))[..1]
    }
  }
}

test "while the key window promises a key, no replica is trusted with a write that it lacks" (
  write_window: WriteWindow,
  key_window: KeyWindow,
  seed: u32,
) {
  var history = History(Settings { replicas: 3, write_quorum: 1, write_window, key_window })
  var rng = random.new(seed)
  for _ in 0..40 {
    for _ in 0..rng.below(4) { history.step(edit rng) }
    history.empty_window()
    for key in List.filled_by(keys, n => "key {n}") {
      last = history.find_last_write(key) else continue
      if not history.is_promised(last) { continue }
      expect history.asked(key).any(replica => not history.writes[last].lacking.has(replica))
    }
  }
}

type AnyWriteWindow = Size where 1 <= it <= 20

test "no time, target or replica limit has a replica trusted with a write that it lacks" (
  write_window: AnyWriteWindow,
  key_window: KeyWindow,
  seed: u32,
) {
  var history = History(Settings { replicas: 3, write_quorum: 1, write_window, key_window })
  var rng = random.new(seed)
  for _ in 0..60 {
    history.step(edit rng)
    history.chooser.set_replica_limit(1 + rng.below(3))
    for key in List.filled_by(keys, n => "key {n}") {
      last = history.find_last_write(key) else continue
      if not history.is_promised(last) { continue }
      write = history.writes[last]
      now = write.at + [-1s, 0s, 1ms, 10s, 2h][rng.below(5)]
      target = Millionths.units(rng.below(1_000_000))
      choice = try choice_or_offer(history.chooser, key, now, target)
      expect choice.risk == 1 or choice.replicas.any(replica => not write.lacking.has(replica))
    }
  }
}
