// Shows what a Chooser does with a write's handle, or a choice, that came from another Chooser.

import random
import readquorum { Chooser, ForeignWrite, Replica, Risk, Settings, UnknownReplica, Write }
import ./helpers { add_usual_writes, answer, start, timed, trained, written }

const restart = Moment.epoch() + 100s
const settings = Settings { replicas: 3, write_quorum: 1, write_window: 99 }

test "a handle from the Chooser that was replaced is refused, and makes no holder" {
  var first = Chooser(settings, start), second = Chooser(settings, restart)
  stray = first.follow_write("other", start + 1s)
  at = restart + 1s
  second.record_arrival(second.follow_write("cart", at), 2, at)

  expect second.record_arrival(stray, 0, at) fails ForeignWrite { chooser_start: start }
  expect second.holders("cart", at) == [2]
  expect second.record_arrival(stray, 7, at) fails UnknownReplica { replica: 7 }

  first.record_arrival(stray, 0, at)
  expect first.holders("other", at) == [0]
}

const keys = 8

fn Chooser.snapshot(self, now: Moment) -> List<(List<Replica>, List<Replica>, Risk)> {
  List.filled_by(keys, n => {
    choice = @choose("key {n}", now, 0.9)
    (@holders("key {n}", now), choice.replicas, choice.risk)
  })
}

type WriteWindow = Size where 1 <= it <= 2 * keys

// The writes end up held, in the window or lost, so that a stray arrival has each of those to
// spoil.
test "no handle from a Chooser with another start changes an answer" (
  other_start: Moment,
  write_window: WriteWindow,
  seed: u32,
) {
  var rng = random.new(seed), strays = List<Write>()
  var chooser = Chooser(Settings { ..settings, write_window }, start)
  var other = Chooser(settings, if other_start == start { start + 1us } else { other_start })
  for n in 1..=3 * keys {
    now = start + n * 1s
    write = chooser.follow_write("key {rng.below(keys)}", now)
    chooser.record_arrival(write, 1 + rng.below(2), now)
    strays.push(other.follow_write("key {rng.below(keys)}", now))

    before = chooser.snapshot(now)
    for stray in strays {
      at = now - rng.below(30) * 1s
      expect chooser.record_arrival(stray, rng.below(3), at) fails ForeignWrite { .. }
    }

    expect chooser.snapshot(now) == before
  }
}

test "an audit of another Chooser's choice is accepted, and counts for that choice's key" {
  var first = trained(), second = timed(settings, written - 100s + 1us)
  add_usual_writes(edit second, written - 99s)
  first.record_write("cart", written)
  expect answer(first, "cart", written + 5ms, 0.7) == :chosen([0], 0.67)

  second.record_write_by("cart", written, [0, 1])
  second.record_audit(first.choose("cart", written + 5ms, 0.7), [0])
  expect second.margin() == 1.492538
  expect second.holders("cart", written + 50ms) == [1]
  expect answer(second, "cart", written + 50ms, 0.02) == :chosen([1], 0.014926)
  expect first.margin() == 1
}
