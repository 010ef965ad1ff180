// Makes calls in any order, with times, waits and replicas from the whole of their types. A call
// may be refused, but it mustn't panic.

import readquorum { Choice, Chooser, Millionths, Settings, Write }
import ./helpers { choice_or_offer }

type Small = Size where 1 <= it <= 4
type Key = u8 where it < 3
type Target = Int where 0 <= it <= 1_000_000

// Most of these exist, so that the calls get past their checks.
type AnyReplica = Int where -1 <= it <= 4

type Call =
  | mark(AnyReplica, Bool)
  | limit(Int?)
  | write(Key, Moment)
  | write_by(Key, Moment, List<AnyReplica>)
  | follow(Key, Moment, List<(AnyReplica, Moment)>)
  | arrive(u8, Int, Moment)
  | read(AnyReplica, Duration)
  | choose(Key, Moment, Target)
  | audit(u8, List<AnyReplica>)

type Caller { chooser: Chooser, writes: List<Write> = [], choices: List<Choice> = [] }

fn Caller.make(edit self, call: Call) {
  match call {
    :mark(replica, true) => @chooser.mark_up(replica)
    :mark(replica, false) => @chooser.mark_down(replica)
    :limit(some(limit)) => @chooser.set_replica_limit(limit)
    :limit(none) => @chooser.lift_replica_limit()
    :write(key, at) => @chooser.record_write([key], at)
    :write_by(key, at, replicas) => @chooser.record_write_by([key], at, replicas)
    :follow(key, at, arrivals) => {
      write = @chooser.follow_write([key], at)
      @writes.push(write)
      for (replica, arrived) in arrivals { @chooser.record_arrival(write, replica, arrived) }
    }
    :arrive(which, replica, at) => if not @writes.is_empty() {
      @chooser.record_arrival(@writes[which % @writes.size], replica, at)
    }
    :read(replica, took) => @chooser.record_read(replica, took)
    :choose(key, now, target) => {
      _ = @chooser.holders([key], now)
      @choices.push(choice_or_offer(@chooser, [key], now, Millionths.units(target)) else return)
      @choices.push(@chooser.choose_strict())
    }
    :audit(which, stale) => if not @choices.is_empty() {
      @chooser.record_audit(@choices[which % @choices.size], stale)
    }
  }
}

test "no call panics, whatever it's given" (
  sizes: (Small, Small),
  windows: (Small, Small, Small, Small),
  search_width: Size,
  start: Moment,
  calls: List<Call>,
  age: Duration,
) {
  (write_window, key_window, read_window, audit_window) = windows
  settings = Settings {
    replicas: max(sizes.0, sizes.1),
    write_quorum: min(sizes.0, sizes.1),
    write_window,
    key_window,
    read_window,
    audit_window,
    search_width,
  }

  var caller = Caller { chooser: Chooser(settings, start) }
  for call in calls {
    caller.make(call) catch _ {}
  }

  expect caller.chooser.margin() <= caller.chooser.margin_at(age) <= 1_000_000
}
