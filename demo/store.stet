// A simulated store with three replicas, which acknowledges a write once one of them has it.

import random
import readquorum { Replica }

pub const replicas = 3

const mean_read_times = [1ms, 2ms, 12ms]
const mean_write_delays = [8ms, 8ms, 20ms]

pub type Store {
  rng: random.Rng,
  // For each key, when each replica can serve its last write.
  readable_at: Map<Text, List<Moment>> = Map(),
  // How much longer than it admits the quickest replica takes to serve a write.
  hidden_lag: Duration,
}

pub fn Store.new(seed: Int, hidden_lag: Duration) -> Store {
  Store { rng: random.new(seed), hidden_lag }
}

// Acknowledges a write at `now`, and returns when each replica will say that it arrived.
pub fn Store.write(edit self, key: Str, now: Moment) -> List<Moment> {
  first = @rng.below(replicas)
  var arrivals = List.filled(replicas, now)
  for replica, mean in mean_write_delays {
    if replica != first { arrivals[replica] += @draw(mean) }
  }

  var readable_at = copy arrivals
  if first != 0 { readable_at[0] += @hidden_lag }
  @readable_at[key] = readable_at
  arrivals
}

pub fn Store.read_time(edit self, replica: Replica) -> Duration { @draw(mean_read_times[replica]) }

pub fn Store.is_stale(self, key: Str, replica: Replica, now: Moment) -> Bool {
  @readable_at.get(key) is some(times) and now < times[replica]
}

// Draws from an exponential distribution.
fn Store.draw(edit self, mean: Duration) -> Duration {
  Duration.from_float_seconds(-(1.0 - @rng.float()).ln() * mean.float_seconds())
    else panic("the logarithm is of a number above 0")
}
