// Compares a Chooser with a slow model that keeps every report and tries every set of replicas.

import random
import readquorum {
  Choice, Chooser, InvalidLimit, Millionths, QuorumWasStale, Risk, Settings, UnknownReplica, Write,
}
import ./helpers { choice_or_offer }

const most_replicas = 6
const usual_write_window = 12
const read_window = 2
const usual_audit_window = 5
const keys = 5
const start = Moment.epoch() + 1h

// `reached` has the replicas that are said to have the write, unless that's been put in doubt
// since.
type Written {
  key: Text,
  at: Moment,
  is_followed: Bool,
  arrivals: List<(Int, Moment)> = [],
  reached: List<(Int, Moment)> = [],
}

type Audited { age: Duration, estimate: Int, was_stale: Bool }

// `last_write` is when the key was taken to have been last written at the time of the report.
type Finding { key: Text, stale: List<Int>, last_write: Moment }

// Risks and margins are in millionths.
type Model {
  replicas: Size,
  write_quorum: Int,
  write_window: Int,
  key_window: Int,
  audit_window: Int,
  search_width: Int,
  now: Moment = start,
  limit: Int? = none,
  down: Set<Int> = Set(),
  writes: List<Written> = [],
  // The places among `writes` of those that left the window and are still missed.
  lost: List<Int> = [],
  reads: List<(Int, Duration)> = [],
  audits: List<Audited> = [],
  // Those that stand, oldest first.
  findings: List<Finding> = [],
}

// Returns the sets that are weighed, each with its quickest replica first. A replica beyond the
// search width only comes with all that are quicker.
fn Model.askable_sets(self) -> List<List<Int>> {
  all = List.filled_by(@replicas, n => Int(n))
  up = all.filter(replica => not @down.has(replica)).sorted_by(replica => @wait([replica]))
  var sets = List<List<Int>>()
  for mask in 1..1 << up.size {
    places = all.filter(n => ((mask >> n) & 1) == 1)
    if places.all(n => n < @search_width) or places == all[..places.size] {
      sets.push(places.map(n => up[n]))
    }
  }

  sets
}

// An ordinary read doesn't weigh the sets that are over the limit.
fn Model.limited_sets(self) -> List<List<Int>> {
  @askable_sets().filter(set => set.size <= (@limit else @replicas))
}

fn Model.is_quorum(self, set: [Int]) -> Bool { set.size + @write_quorum > @replicas }

// The mean is exact, since each read takes a multiple of 64 microseconds.
fn Model.wait(self, set: [Int]) -> Int {
  var slowest: List<Int> = [0]
  for replica in set {
    all = @reads.filter(read => read.0 == replica).map(read => read.1.micros())
    if all.is_empty() { continue }
    slowest = slowest.flat_map(so_far => all.last_items(read_window).map(took => max(so_far, took)))
  }

  slowest.sum() / slowest.size
}

// The writes fall into runs of `key_window` different keys, and all but the last two are forgotten.
fn Model.forgotten_count(self) -> Int {
  var forgotten = 0, run_start = 0, run = Set<Text>()
  for at, write in @writes {
    if run.size == @key_window and not run.has(write.key) {
      forgotten = run_start
      run_start = at
      run = Set()
    }

    run.add(write.key)
  }

  forgotten
}

fn Model.remembered(self, key: Str) -> List<Moment> {
  @writes[@forgotten_count()..].filter(write => write.key == key).map(write => write.at)
}

fn Model.last_write(self, key: Str) -> Moment {
  forgotten = @writes[..@forgotten_count()].map(write => write.at)
  (forgotten + @remembered(key) + [start]).max() else start
}

fn Model.age(self, key: Str) -> Duration { max(@now - @last_write(key), 0s) }

fn Model.add_finding(edit self, key: Str, stale: [Int]) {
  @findings.retain(finding => finding.key != key)
  if not stale.is_empty() {
    @findings.push(Finding { key, stale, last_write: @last_write(key) })
  }

  @findings = @findings.last_items(@audit_window)
}

fn Model.holders(self, key: Str) -> List<Int> {
  own = @writes.filter(write => write.key == key)
  last = own.max_by(write => write.at) else return []
  if own.count(write => write.at == last.at) > 1 or last.at <= start { return [] }
  if @writes[..@forgotten_count()].any(write => last.at <= write.at) { return [] }
  Set.of(last.reached.filter(each => each.1 <= @now).map(each => each.0)).keys().sorted()
}

fn Model.add_write(edit self, take write: Written) {
  @findings.retain(finding => finding.key != write.key or write.at <= finding.last_write)
  is_followed = write.is_followed
  @writes.push(write)
  followed = List.filled_by(@writes.size, n => Int(n)).filter(n => @writes[n].is_followed)
  if is_followed and followed.size > @write_window {
    @lost.push(followed[followed.size - @write_window - 1])
  }

  @end_losses()
}

// A loss ends for good when the write is everywhere, or its key is forgotten or has a later write.
fn Model.end_losses(edit self) {
  @lost = @lost.filter(n => {
    write = @writes[n]
    @remembered(write.key).max() is some(latest)
      and latest <= write.at
      and Set.of(write.arrivals.map(arrival => arrival.0)).size < @replicas
      and @lost.all(
        other => @writes[other].key != write.key or (@writes[other].at, other) <= (write.at, n)
      )
  })
}

fn Model.estimate(self, key: Str, set: [Int]) -> Int {
  if @is_quorum(set) { return 0 }
  remembered = @remembered(key)
  age = @age(key)
  followed = @writes.filter(write => write.is_followed)
  recent = followed.last_items(@write_window)

  var longest = 0s
  for write in recent {
    for replica in 0..@replicas { longest = max(longest, write.delay(replica) else 0s) }
  }

  lost = @lost.map(n => @writes[n]).filter(write => write.key == key)
  known = remembered + lost.map(write => write.at)
  own = recent
    .filter(write => write.key == key and known.all(at => at <= write.at))
    .sorted_by(write => write.at)
  found_stale = @findings.filter(finding => finding.key == key).flat_map(finding => finding.stale)
  useful = set
    .filter(replica => not found_stale.has(replica))
    .filter(replica => if own.last() is some(last) {
      last.delay(replica) is not none
    } else {
      lost.all(write => write.delay(replica) is not none)
    })

  has_holder = @holders(key).any(replica => set.has(replica))
  var judged = 0, missed = 0
  for at, write in recent {
    if 2 * at < recent.size or @now - write.at >= age or @now - write.at >= longest {
      judged += 1
      if has_holder { continue }
      if not useful.any(replica => write.delay(replica) is some(delay) and delay <= age) {
        missed += 1
      }
    }
  }

  ((missed + 1) * 1_000_000).ceil_div(judged + 1)
}

fn Written.delay(self, replica: Int) -> Duration? {
  @arrivals.filter(arrival => arrival.0 == replica).map(arrival => arrival.1 - @at).min()
}

fn margin_of(all: [Audited]) -> Int {
  var margin = 1_000_000
  for ceiling in [10, 100, 1000, 10_000, 100_000, 1_000_000] {
    audits = all.filter(audit => audit.estimate <= ceiling)
    if audits.is_empty() { continue }
    found = audits.count(audit => audit.was_stale) * 1_000_000
    margin = max(margin, (found * 1_000_000).ceil_div(audits.sum(audit => audit.estimate)))
  }

  margin
}

fn Model.margin(self) -> Int { margin_of(@audits.last_items(@audit_window)) }

fn Model.margin_at(self, age: Duration) -> Int {
  var margin = @margin()
  for cutoff in [1ms, 10ms, 100ms, 1s, 10s, 100s] {
    if age > cutoff { continue }
    audits = @audits.last_items(@audit_window).filter(audit => audit.age <= cutoff)
    margin = max(margin, margin_of(audits))
  }

  margin
}

fn Model.risk(self, key: Str, set: [Int]) -> Int {
  min((@estimate(key, set) * @margin_at(@age(key))).ceil_div(1_000_000), 1_000_000)
}

// Returns the quickest and then smallest sets, short of a quorum, whose estimate meets the target.
fn Model.trials(self, key: Str, target: Int) -> List<List<Int>> {
  sets = @limited_sets().filter(set => not @is_quorum(set) and @estimate(key, set) <= target)
  best = sets.map(set => (@wait(set), set.size)).min()
  sets.filter(set => (@wait(set), set.size) == best)
}

// The offer has the lowest estimate, then a holder, and then the shortest wait.
fn Model.rank_as_offer(self, key: Str, set: [Int]) -> (Int, Int, Int) {
  has_holder = @holders(key).any(replica => set.has(replica))
  (@estimate(key, set), if has_holder { 0 } else { 1 }, @wait(set))
}

// Most writes are reported at once, but some come out of order, and some from a clock that's ahead.
fn write_time(now: Moment, edit rng: random.Rng) -> Moment {
  match rng.below(8) {
    0 | 1 => now - rng.below(8) * 1ms
    2 => now + rng.below(4) * 1ms
    else => now
  }
}

// A followed write, and its place among the model's writes.
type Handle { write: Write, at: Int }

// Takes one random step in both. Arrivals may be early, late, repeated or lost.
fn step(
  edit chooser: Chooser,
  edit model: Model,
  edit handles: List<Handle>,
  edit rng: random.Rng,
) {
  replica = rng.below(model.replicas)
  key = "key {rng.below(keys)}"
  match rng.below(24) {
    0..=2 => model.now += rng.below(4) * 1ms
    3..=5 => {
      at = write_time(model.now, edit rng)
      handles.push(Handle { write: chooser.follow_write(key, at), at: model.writes.size })
      model.add_write(Written { key, at, is_followed: true })
    }
    6..=14 => {
      if handles.is_empty() { return }
      back = rng.below(if rng.chance(0.9) { 3 } else { 2 * usual_write_window })
      handle = handles[max(handles.size - 1 - back, 0)]
      arrived = model.now - rng.below(3) * 1ms
      chooser.record_arrival(handle.write, replica, arrived)
      model.writes[handle.at].arrivals.push((replica, arrived))
      model.writes[handle.at].reached.push((replica, arrived))
      model.end_losses()
    }
    15..=17 => {
      took = rng.below(8) * 64us
      chooser.record_read(replica, took)
      model.reads.push((replica, took))
    }
    18 if rng.chance(0.4) => {
      chooser.mark_down(replica)
      if not model.down.has(replica) {
        for edit write in model.writes { write.reached.retain(each => each.0 != replica) }
      }

      model.down.add(replica)
    }
    18 => {
      chooser.mark_up(replica)
      if model.down.has(replica) { model.reads.retain(read => read.0 != replica) }
      _ = model.down.swap_remove(replica)
    }
    19 => {
      at = write_time(model.now, edit rng)
      chooser.record_write(key, at)
      model.add_write(Written { key, at, is_followed: false })
    }
    20 => {
      at = write_time(model.now, edit rng)
      named = List.filled_by(rng.below(4), _ => rng.below(model.replicas))
      if rng.chance(0.2) {
        expect chooser.record_write_by(key, at, named + [model.replicas]) fails UnknownReplica {
          ..,
        }

        model.add_write(Written { key, at, is_followed: false })
      } else {
        chooser.record_write_by(key, at, named)
        model.add_write(Written { key, at, is_followed: false, reached: named.map(n => (n, at)) })
      }
    }
    21 if rng.chance(0.3) => {
      chooser.lift_replica_limit()
      model.limit = none
    }
    21 => {
      limit = rng.below(model.replicas + 3) - 1
      if limit < 1 {
        expect chooser.set_replica_limit(limit) fails InvalidLimit { .. }
      } else {
        chooser.set_replica_limit(limit)
        model.limit = limit
      }
    }
    else => audit(edit chooser, edit model, key, edit rng)
  }
}

// Audits a strict read, an ordinary one, or the safest choice in place of a target that's out of
// reach.
fn audit(edit chooser: Chooser, edit model: Model, key: Str, edit rng: random.Rng) {
  is_strict = rng.chance(0.1)
  target = if rng.chance(0.5) { 900_000 } else { rng.below(11) * 100_000 }
  choice = if is_strict {
    chooser.choose_strict() catch _ { return }
  } else {
    choice_or_offer(chooser, key, model.now, Millionths.units(target)) else return
  }

  var stale = List<Int>()
  for replica in 0..model.replicas {
    if rng.chance(0.5) { stale.grow_by(1 + rng.below(2), replica) }
  }

  is_quorum = model.is_quorum(choice.replicas)
  is_offer = choice.risk.units > target
  trials = if is_strict {
    []
  } else if is_quorum or (is_offer and not model.trials(key, target).is_empty()) {
    model.trials(key, target)
  } else {
    [choice.replicas]
  }

  outcomes = trials.map(set => Audited {
    age: model.age(key),
    estimate: model.estimate(key, set),
    was_stale: set.all(replica => stale.has(replica)),
  })

  // Nothing says which of two sets of the same wait and size goes on trial.
  if outcomes.any(outcome => outcome != outcomes[0]) { return }
  model.audits.extend(outcomes.first_items(1))
  if not is_strict { model.add_finding(key, stale) }
  for edit write in model.writes {
    if write.key == key and not is_strict { write.reached.retain(each => not stale.has(each.0)) }
  }

  if model.is_quorum(Set.of(stale).keys()) {
    expect chooser.record_audit(choice, stale) fails QuorumWasStale {}
  } else {
    chooser.record_audit(choice, stale)
  }

  expect chooser.margin().units == model.margin()
  expect chooser.margin_at(model.age(key)).units == model.margin_at(model.age(key))
}

type Weighed { size: Int, wait: Int, risk: Int }

// Tries each target at which the answer could change, from the highest down.
fn check_choices(chooser: Chooser, model: Model, key: Str) {
  expect chooser.holders(key, model.now) == model.holders(key)

  sets = model.limited_sets()
  weighed =
    sets.map(set => Weighed { size: set.size, wait: model.wait(set), risk: model.risk(key, set) })

  targets = weighed.flat_map(set => [set.risk, max(set.risk - 1, 0)]) + [0, 1_000_000]
  var fewest = 1
  for target in reverse Set.of(targets).keys().sorted() {
    choice = chooser.choose(key, model.now, Millionths.units(target)) catch e {
      expect weighed.all(set => set.risk > target)
      expect e.safest.map(safest => safest.risk.units) == weighed.map(set => set.risk).min()
      if e.safest is some(safest) {
        size = min(model.replicas - model.down.size, model.limit else model.replicas)
        expect sets.has(safest.replicas) and safest.replicas.size == size
        expect safest.risk.units == model.risk(key, safest.replicas)
        expect model.rank_as_offer(key, safest.replicas)
          == sets.filter(set => set.size == size).map(set => model.rank_as_offer(key, set)).min()
      }

      continue
    }

    expect sets.has(choice.replicas) and choice.replicas.size >= fewest
    expect choice.risk.units == model.risk(key, choice.replicas) and choice.risk.units <= target

    // A set that's quicker, or as quick and smaller, may only be passed over if a higher target was
    // given more replicas than it has.
    cost = (model.wait(choice.replicas), choice.replicas.size)
    expect weighed.all(
      set => set.risk > target or (set.wait, set.size) >= cost or set.size < fewest
    )
    fewest = choice.replicas.size
  }
}

fn check_strict(chooser: Chooser, model: Model) {
  quorums = model.askable_sets().filter(set => model.is_quorum(set))
  choice = chooser.choose_strict() catch _ {
    expect quorums.is_empty()
    return
  }

  expect quorums.has(choice.replicas)
    and choice.replicas.size + model.write_quorum == model.replicas + 1
  expect model.wait(choice.replicas) == quorums.map(set => model.wait(set)).min()
}

// Whatever limits there have been, a Chooser that's rid of them has learned from every report.
fn check_lifted(take chooser: Chooser, take model: Model) {
  chooser.lift_replica_limit()
  model.limit = none
  for key in 0..keys { check_choices(chooser, model, "key {key}") }
}

// The largest key window never forgets a key, and the largest search width weighs every set.
type Shape {
  replicas: Size where 1 <= it <= most_replicas,
  write_quorum: Size where 1 <= it <= most_replicas,
  key_window: Size where 1 <= it <= keys,
  search_width: Size where it <= most_replicas,
} where write_quorum <= replicas

fn compare(
  shape: Shape,
  seed: u32,
  write_window: Int = usual_write_window,
  audit_window: Int = usual_audit_window,
) {
  Shape { replicas, write_quorum, key_window, search_width } = shape
  var chooser = Chooser(
    Settings {
      replicas,
      write_quorum,
      write_window,
      key_window,
      read_window,
      audit_window,
      search_width,
    },
    start,
  )
  var model = Model { replicas, write_quorum, write_window, key_window, audit_window, search_width }
  var handles = List<Handle>(), rng = random.new(seed)
  for _ in 0..6 {
    for key in 0..keys { check_choices(chooser, model, "key {key}") }
    check_strict(chooser, model)
    if model.limit is not none { check_lifted(chooser, model) }
    for _ in 0..44 { step(edit chooser, edit model, edit handles, edit rng) }
    expect chooser.margin().units == model.margin()
  }
}

type WriteQuorum = Size where 1 <= it <= 4
type KeyWindow = Size where 1 <= it <= keys

test "every choice agrees with the model" (
  write_quorum: WriteQuorum,
  key_window: KeyWindow,
  seed: u32,
) {
  set_time_limit(120s)
  compare(Shape { replicas: 4, write_quorum, key_window, search_width: 4 }, seed)
}

test "every choice agrees with the model in a cluster of any size, even beyond the search width" (
  shape: Shape,
  seed: u32,
) {
  set_time_limit(120s)
  compare(shape, seed)
}

type ShortWindow = Size where 1 <= it <= 4

test "every choice agrees with the model when a key's last write has often left the write window" (
  write_window: ShortWindow,
  key_window: KeyWindow,
  seed: u32,
) {
  set_time_limit(120s)
  compare(Shape { replicas: 3, write_quorum: 1, key_window, search_width: 3 }, seed, write_window)
}

test "every choice agrees with the model when findings are often pushed out" (
  audit_window: ShortWindow,
  key_window: KeyWindow,
  seed: u32,
) {
  set_time_limit(120s)
  compare(
    Shape { replicas: 3, write_quorum: 1, key_window, search_width: 3 },
    seed,
    audit_window: audit_window,
  )
}
