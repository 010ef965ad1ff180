// Makes reports in any order, and checks each key's holders against all that was reported. Unlike
// the model, it knows nothing of how keys are forgotten.

import random
import readquorum { Chooser, Replica, Settings, Write }
import ./helpers { start }

const keys = 6

// `reached` has the replicas that were said to have the write, and from when.
type Written { key: Text, at: Moment, handle: Write?, reached: List<(Replica, Moment)> = [] }
type History { chooser: Chooser, key_window: Size, writes: List<Written> = [] }

// The times are close enough together to tie and to come out of order, and a few are far off.
fn History.draw_time(self, edit rng: random.Rng) -> Moment {
  spread = if rng.chance(0.05) { 20 } else { 2 }
  start + (@writes.size + rng.below(2 * spread + 1) - spread) * 1s
}

fn History.step(edit self, edit rng: random.Rng) {
  key = "key {rng.below(keys)}"
  at = @draw_time(edit rng)
  replica = rng.below(3)
  match rng.below(8) {
    0 | 1 => @writes.push(Written { key, at, handle: @chooser.follow_write(key, at) })
    2 => {
      @chooser.record_write(key, at)
      @writes.push(Written { key, at, handle: none })
    }
    3 => {
      @chooser.record_write_by(key, at, [replica])
      @writes.push(Written { key, at, handle: none, reached: [(replica, at)] })
    }
    else => {
      edit write = @writes.get(@writes.size - 1 - rng.below(8)) else return
      @chooser.record_arrival(write.handle else return, replica, at)
      write.reached.push((replica, at))
    }
  }
}

// Returns the write that's later than all of its key's others, if there is one.
fn History.last_write(self, key: Str) -> Written? {
  own = @writes.filter(write => write.key == key)
  own.first_where(write => own.count(other => other.at >= write.at) == 1)
}

// True if this write, and all that are as late, are sure not to have been forgotten.
fn History.is_promised(self, write: Written) -> Bool {
  write.at > start and @writes[..max(@writes.size - @key_window, 0)].all(each => each.at < write.at)
}

type WriteWindow = Size where 1 <= it <= 3
type KeyWindow = Size where 1 <= it <= keys

test "a key's holders were reported to have its latest write, and all count while it's promised" (
  write_window: WriteWindow,
  key_window: KeyWindow,
  seed: u32,
) {
  settings = Settings { replicas: 3, write_quorum: 1, write_window, key_window }
  var history = History { chooser: Chooser(settings, start), key_window }, rng = random.new(seed)
  for _ in 0..100 {
    history.step(edit rng)
    now = history.draw_time(edit rng)
    for key in List.filled_by(keys, n => "key {n}") {
      holders = history.chooser.holders(key, now)
      last = history.last_write(key) else {
        expect holders == []
        continue
      }

      reported = [0, 1, 2].filter(n => last.reached.any(((by, at)) => by == n and at <= now))
      expect holders == reported or (holders == [] and not history.is_promised(last))
    }
  }
}
