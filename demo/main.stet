// Runs a client against a simulated store, and prints what each target costs and what it gets.

import random
import readquorum { Chooser, Replica, Risk, Settings, Write }
import ./store { Store }

type Arrival { write: Write, replica: Replica, at: Moment }
type Totals { reads: Int = 0, asked: Int = 0, stale: Int = 0, waited: Duration = 0s }

type Client {
  chooser: Chooser,
  store: Store,
  on_their_way: List<Arrival> = [],
  totals: Totals = Totals {},
}

fn Client.write(edit self, key: Str, now: Moment, is_followed: Bool) {
  arrivals = @store.write(key, now)
  if not is_followed { return @chooser.record_write(key, now) }
  write = @chooser.follow_write(key, now)
  for replica, at in arrivals { @on_their_way.push(Arrival { write, replica, at }) }
}

fn Client.report_arrivals(edit self, now: Moment) {
  for arrival in @on_their_way {
    if arrival.at <= now {
      @chooser.record_arrival(arrival.write, arrival.replica, arrival.at)
    }
  }

  @on_their_way.retain(arrival => arrival.at > now)
}

fn Client.read(edit self, key: Str, now: Moment, target: Risk, is_audited: Bool) {
  choice = @chooser.choose(key, now, target)

  // An audit asks the other replicas at the same time, but the answer doesn't wait for them.
  var wait = 0s, stale = List<Replica>()
  for replica in 0..store.replicas {
    is_chosen = choice.replicas.has(replica)
    if not is_chosen and not is_audited { continue }
    took = @store.read_time(replica)
    @chooser.record_read(replica, took)
    if is_chosen { wait = max(wait, took) }
    if @store.is_stale(key, replica, now) { stale.push(replica) }
  }

  if is_audited { @chooser.record_audit(choice, stale) }

  @totals.reads += 1
  @totals.asked += choice.replicas.size
  @totals.waited += wait
  if choice.replicas.all(replica => stale.has(replica)) { @totals.stale += 1 }
}

// Each millisecond has one write and one read, among 40 keys. One write in `follow_every` is
// followed.
fn run(
  target: Risk,
  hidden_lag: Duration,
  audit_share: F64,
  seed: Int = 1,
  follow_every: Int = 1,
) -> Totals {
  start = Moment.epoch()
  chooser = Chooser(Settings { replicas: store.replicas, write_quorum: 1 }, start)
  var client = Client { chooser, store: Store(seed, hidden_lag) }, rng = random.stream(seed, 1)
  for ms in 0..20_000 {
    now = start + ms * 1ms
    client.write("key {rng.below(40)}", now, ms % follow_every == 0)
    client.report_arrivals(now)
    client.read("key {rng.below(40)}", now, target, rng.chance(audit_share))
  }

  client.totals
}

fn print_row(label: Str, totals: Totals) {
  reads = F64(totals.reads)
  stale = (100.0 * F64(totals.stale) / reads).to_fixed(2)
  asked = (F64(totals.asked) / reads).to_fixed(2)
  wait = (1000.0 * totals.waited.float_seconds() / reads).to_fixed(1)
  Console.print("  {label.pad_end(15)} {stale.pad_start(5)}% stale, {asked} asked, {wait} ms")
}

fn main() {
  Console.print("When the replicas report truly:")
  print_row("target 100%", run(1, 0s, 0.05))
  print_row("target 10%", run(0.1, 0s, 0.05))
  print_row("target 1%", run(0.01, 0s, 0.05))
  print_row("target 0%", run(0, 0s, 0.05))

  Console.print("When one serves writes 30 ms later than it says, at a target of 1%:")
  print_row("no audits", run(0.01, 30ms, 0.0))
  print_row("5% audited", run(0.01, 30ms, 0.05))
}
