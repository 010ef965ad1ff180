// Times a choice with every window full, for clusters of several sizes.

import random
import readquorum { Chooser, Settings }

const start = Moment.epoch()
const writes = 250_000
const choices = 1000

fn filled(replicas: Size) -> Chooser {
  var chooser = Chooser(Settings { replicas, write_quorum: replicas / 3 + 1 }, start)
  var rng = random.new(1)
  for n in 0..writes {
    at = start + n * 1ms
    write = chooser.follow_write("key {n}", at)
    for replica in 0..replicas {
      chooser.record_arrival(write, replica, at + rng.below(20_000) * 1us)
    }

    chooser.record_read(n % replicas, rng.below(5000) * 1us)
  }

  chooser
}

fn main() {
  for replicas in [3, 5, 9, 25] {
    began = Clock.monotonic()
    var chooser = filled(replicas)
    per_write = (Clock.monotonic() - began).micros() * 1000 / writes
    Console.print("{replicas} replicas: {per_write} ns to report a write, its arrivals and a read")

    chooser.record_write("unheld", start + (writes - 1) * 1ms)
    for (key, age) in [("unheld", 5ms), ("unheld", 1s), ("key {writes - 1}", 5ms)] {
      now = start + (writes - 1) * 1ms + age
      var asked = 0
      began_choices = Clock.monotonic()
      for n in 0..choices {
        asked += chooser.choose(key, now + n * 1us, 0.01).replicas.size
      }

      per_choice = (Clock.monotonic() - began_choices).micros() / choices
      holders = chooser.holders(key, now).size.with_noun("holder", "holders")
      Console.print(
        "  {per_choice} µs to choose {asked / choices}, {age} after a write with {holders}"
      )
    }
  }
}
