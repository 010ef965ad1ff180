// Makes reports and audits in any order, and checks that no read relies on what an audit found
// stale. Unlike the model, it knows nothing of estimates, or of how keys are forgotten.

import random
import readquorum { Choice, Chooser, Millionths, Replica, Settings, Write }
import ./helpers { choice_or_offer, start }

const keys = 6

type Finding { key: Text, stale: List<Replica>, has_ended: Bool = false }

type History {
  chooser: Chooser,
  audit_window: Size,
  steps: Int = 0,
  last_writes: Map<Text, Moment> = Map(),
  handles: List<Write> = [],
  choices: List<(Text, Choice)> = [],
  // Each key that was ever found stale is here once, and the latest is last.
  findings: List<Finding> = [],
}

// The times are close enough together to tie, and to come out of order.
fn History.draw_time(self, edit rng: random.Rng) -> Moment {
  start + (@steps / 8 + rng.below(4) - 1) * 1s
}

fn History.end_finding(edit self, key: Str) {
  if edit @findings.first_where(each => each.key == key) is some(finding) {
    finding.has_ended = true
  }
}

fn History.write(edit self, key: Str, at: Moment, edit rng: random.Rng) {
  if @last_writes.get(key) is none or at > @last_writes[key] {
    @last_writes[key] = at
    @end_finding(key)
  }

  match rng.below(3) {
    0 => @chooser.record_write(key, at)
    1 => @chooser.record_write_by(key, at, [rng.below(3)])
    else => {
      handle = @chooser.follow_write(key, at)
      @handles.push(handle)
      for replica in 0..3 { @chooser.record_arrival(handle, replica, at) }
    }
  }
}

fn History.audit(edit self, edit rng: random.Rng) {
  (key, choice) = @choices.get(@choices.size - 1 - rng.below(3 * keys)) else return
  stale = [0, 1, 2].filter(_ => rng.chance(0.3))
  @chooser.record_audit(choice, stale) catch _ { expect stale == [0, 1, 2] }
  if stale.is_empty() { return @end_finding(key) }
  @findings.retain(each => each.key != key)
  @findings.push(Finding { key, stale })
}

fn History.step(edit self, edit rng: random.Rng) {
  @steps += 1
  replica = rng.below(3)
  match rng.below(10) {
    0..=3 => @write("key {rng.below(keys)}", @draw_time(edit rng), edit rng)
    4 => @chooser.record_arrival(rng.choice(@handles) else return, replica, @draw_time(edit rng))
    5 => {
      @chooser.mark_down(replica)
      @chooser.mark_up(replica)
    }
    6 => @chooser.record_audit(@chooser.choose_strict(), [])
    else => @audit(edit rng)
  }
}

fn History.found_stale(self, key: Str) -> List<Replica> {
  finding = @findings.last_items(@audit_window).first_where(each => each.key == key) else return []
  if finding.has_ended { [] } else { finding.stale }
}

type Window = Size where 1 <= it <= keys

test "while a finding stands, its replicas are only trusted with that key if they hold it" (
  key_window: Window,
  audit_window: Window,
  seed: u32,
) {
  settings = Settings { replicas: 3, write_quorum: 1, write_window: 20, key_window, audit_window }
  var history = History { chooser: Chooser(settings, start), audit_window }, rng = random.new(seed)
  for _ in 0..100 {
    history.step(edit rng)
    history.chooser.set_replica_limit(1 + rng.below(3))
    for key in List.filled_by(keys, n => "key {n}") {
      now = history.draw_time(edit rng)
      target = Millionths.units(rng.below(1_000_000))
      choice = try choice_or_offer(history.chooser, key, now, target)
      stale = history.found_stale(key)
      holders = history.chooser.holders(key, now)
      expect choice.risk == 1
        or choice.replicas.size == 3
        or choice.replicas.any(replica => holders.has(replica) or not stale.has(replica))
      history.choices.push((key, choice))
    }
  }
}
