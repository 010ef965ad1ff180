# readquorum
A Stet package that chooses which replicas each read should ask, so that stale answers stay under a target at the lowest expected wait. You report writes, read times and occasional audits, and it returns the replicas and the estimated risk. It uses no clock, network or files, so every call that needs the time is given it.

Add it with `stet add PATH/TO/readquorum local/readquorum`.

```stet
import local/readquorum { Chooser, Settings }

type SteadyClock { start: Moment, began: MonotonicTime }

fn SteadyClock.now(self) -> Moment { @start + (Clock.monotonic() - @began) }

fn main() {
  // The wall clock can step back, so it's only read once. This example then moves `now` on by hand,
  // where a real client would call `clock.now()` for each report and choice.
  clock = SteadyClock { start: Clock.now(), began: Clock.monotonic() }
  var now = clock.now()
  var chooser = Chooser(Settings { replicas: 3, write_quorum: 2 }, now)
  for replica, took in [1ms, 2ms, 9ms] { chooser.record_read(replica, took) }

  // Replicas 1 and 2 acknowledge each write, and it reaches replica 0 after 20 ms.
  for _ in 0..199 {
    now += 1s
    write = chooser.follow_write("cart", now)
    for replica, delay in [20ms, 0ms, 0ms] { chooser.record_arrival(write, replica, now + delay) }
  }

  // Nothing is known of where this write is, so its reads go by those delays.
  now += 1s
  chooser.record_write("cart", now)
  soon = chooser.choose("cart", now + 5ms, 0.01)
  later = chooser.choose("cart", now + 50ms, 0.01)
  Console.print("{soon.replicas} at {soon.risk}")    // [1] at 0.005000
  Console.print("{later.replicas} at {later.risk}")  // [0] at 0.005000
  Console.print("{chooser.choose_strict().replicas}")  // [0, 1]

  // Straight after a write, a read can go to one of the replicas that acknowledged it.
  chooser.record_write_by("basket", now, [0, 2])
  at_once = chooser.choose("basket", now, 0.01)
  Console.print("{chooser.holders("basket", now)}")  // [0, 2]
  Console.print("{at_once.replicas} at {at_once.risk}")  // [0] at 0.005000

  // A full comparison finds that replica 0 was stale after all.
  chooser.record_audit(later, [0])
  Console.print("{chooser.choose("cart", now + 50ms, 0.01).replicas}")  // [0, 1]

  // A limit spares a store that's in trouble. If it puts the target out of reach, go on with the
  // choice that's offered, whose risk is above the target.
  chooser.set_replica_limit(1)
  limited = chooser.choose("cart", now + 50ms, 0.01) catch e { e.safest else fail e }
  Console.print("{limited.replicas} at {limited.risk}")  // [1] at 1.000000
  chooser.lift_replica_limit()
}
```

Ask all the replicas in a choice at once, and use the newest answer. demo/main.stet is a whole client for a simulated store, which you can build with `stet build demo/main.stet -o tmp/demo`.

| Call | What it does |
|-|-|
| `Chooser(settings, now)` | Starts with every replica up. Replicas are numbered from 0. |
| `choose(key, now, target)` | Returns the `replicas` to ask and their `risk`. If too few are up to meet the target, or the replica limit allows too few, it fails with `OutOfReach`. That offers `safest` instead, with its own risk, unless every replica is down. |
| `choose_strict()` | Returns the quickest read quorum that's weighed, which is `replicas - write_quorum + 1` of them, or fails with `TooFewUp`. **It ignores the replica limit**, since fewer could miss a write. |
| `set_replica_limit(limit)`, `lift_replica_limit()` | Sets or changes the most replicas that `choose` may return or offer, or lifts that limit. A new Chooser has none. One under 1 fails with `InvalidLimit`, and changes nothing. One above the number of replicas is fine. |
| `follow_write(key, acknowledged)` | Reports a write, and returns a handle for its arrivals. |
| `record_arrival(write, replica, at)` | Reports when that write reached a replica. Report the ones that acknowledged it too. It fails with `UnknownReplica`, or else with `ForeignWrite` if the handle came from a Chooser with a different start time, and then changes nothing. |
| `record_write(key, acknowledged)` | Reports a write without following it. |
| `record_write_by(key, acknowledged, replicas)` | Does the same, and names the replicas that acknowledged it, which then hold the key. Repeats and an empty list are fine. If one is unknown, it fails with `UnknownReplica`, and the write is still recorded, as if it had named nobody. |
| `holders(key, now)` | Lists the replicas that hold the key at that time, in order of number, whether they're up or down. |
| `record_read(replica, took)` | Reports how long one replica took to answer, or to time out. |
| `record_audit(choice, stale)` | Reports which replicas were stale, when all that are up were asked at the time of a choice, whatever the replica limit is. It fails with `QuorumWasStale` if it lists a read quorum of different replicas, up or down, whatever the choice was. That means that the store broke its write quorum. The audit is still counted. Unless the read was strict, the stale replicas no longer hold its key, and are its new finding. |
| `mark_down(replica)`, `mark_up(replica)` | Leaves a replica out of all choices, or brings it back. Marking down one that's up ends all of its holdings. One that was down loses its read times, and counts as never timed. Marking up one that's already up changes nothing. |
| `margin()` | Returns the factor by which all the audits together have raised the estimates. |
| `margin_at(age)` | Returns the factor that a read takes when its key's last write is that old. It's at least `margin()`. |

## How it chooses
- **The estimate** for a set of replicas is the share of recent writes that none of them had at the age of the key's last write, counting one extra miss. So it starts at 1, and reads go to a quorum until enough is known. A quorum's risk is 0.
- **A holder** is a replica that you've reported to have a key's last write. It holds the key from the time of its earliest arrival, even if the write has left the window, or from the acknowledgment for `record_write_by`. A set short of a quorum that has one is estimated as if it had missed none of the writes that were judged, which is 1 / (judged + 1). That's never 0, since there may be a write that you haven't reported yet.
- **A holding ends** when the key has a write that was acknowledged later, or a second one at the same time, however it's reported. It also ends when the replica is marked down from being up, or an audit of an ordinary read of that key finds it stale. After those last two, a new report of the write's arrival makes it a holder again. Nobody holds a key whose last write is no later than the start, or than any write that's been forgotten.
- **A replica lacks a key's last write** if that write is followed, and no arrival there has been reported. It's then taken to be stale for that key, however young the write is, until the arrival is reported or the key has a later write.
- **A lost write** is a key's last write that leaves the window before it has reached every replica. Each that lacks it is taken to be stale for that key, until its arrival is reported, however late, or the key has a later write, followed or not. That's only sure to be remembered while the key is among the latest `key_window` writes.
- **A finding** is the replicas that a key's most recently reported audit listed, leaving out audits of strict reads and those that named an unknown replica. Each is taken to be stale for that key, except while it holds it. The key's next such audit replaces the finding, and a write acknowledged later than the key's last ends it. A key that's forgotten or was never written can have one too. Findings are only sure to be kept for the latest `audit_window` keys that were found stale.
- **The risk** is the estimate times the read's margin, which rises when audits find more stale reads than were estimated.
- **The margin** is worked out from all audits, and again for each age cutoff of 1 ms, 10 ms, 100 ms, 1 s, 10 s and 100 s, from the audits whose key was at most that old at the time of the choice. A read takes the highest of the first and those of the cutoffs that its own key's age is at or under. A few keys that are always stale can still hide among clean ones of their age. The audit of a forgotten or never-written key keeps the age that its read was judged by, which may be far under its real age. So its clean audits can lower the margin of a cutoff that it's really over. That matters soon after the start, or when `key_window` writes take less than 100 s.
- **The expected wait** is the mean time until the slowest of the set answers, from each replica's recent reads.
- **The choice** is the quickest set that meets the target and is no smaller than the choice for any higher target. With more than `search_width` replicas up, not every set is weighed. Nor is a set that's over the replica limit.
- **The offer**, `safest`, has as many replicas as the limit allows, or all that are up if they're fewer or there's no limit. Of the sets of that size that are weighed, it has the lowest estimate, then a holder if any of those does, and then the shortest expected wait.
- **An audit judges** the replicas that were asked. If those were a quorum or an offer, it instead judges the quickest weighed set, short of a quorum, whose estimate met the target before the margin. If there's none, it judges an offer's own replicas, and nothing for a quorum.

| Setting | Default | What it limits |
|-|-|-|
| `write_window` | 2,000 | The followed writes that are kept. A target below 1 / (write_window + 1) always takes a quorum. |
| `key_window` | 100,000 | The latest writes whose keys are sure to be remembered, along with their holders and lost writes. No key is taken to be older than the latest write that was forgotten, or than the start. |
| `read_window` | 64 | The reads that are kept for each replica. |
| `audit_window` | 1,000 | The audits that set the margins, and the keys that can have a finding. |
| `search_width` | 8 | The quickest replicas of which every combination is weighed. A slower one is only asked together with all that are quicker. |

With those defaults, bench/main.stet measured 10 to 20 µs for a choice among 3 or 5 replicas, and about 0.2 ms among 25, with or without a holder. A replica limit doesn't make it quicker. An audit takes 25 to 40 µs. Marking a replica down visits every key that can have holders, which takes about 1 ms.

Holders cost time and memory for each key whose last write was followed or came through `record_write_by`. This is where a Chooser levels off when every write has a new, short key. Once in every `key_window` writes, a call pauses to drop the oldest.

| How the writes are reported | Replicas | A write and its arrivals | Memory | Longest pause |
|-|-|-|-|-|
| `record_write`, so there are no holders | 3 | 0.05 µs | 17 MB | 1 ms |
| `record_write_by` | 3 | 0.2 µs | 55 MB | 5 ms |
| Followed | 3 | 0.6 µs | 62 MB | 15 ms |
| Followed | 25 | 1.8 µs | 110 MB | 20 ms |
| Followed, and all lost | 3 | 1.1 µs | 110 MB | 50 ms |
| Followed, and all lost | 25 | 2.3 µs | 155 MB | 50 ms |

## What it needs from you
- Use one Chooser for each group of replicas that holds the same keys. Give a write's handle or a choice only to the Chooser that it came from. Choosers with the same start time can't tell their handles apart, and none can tell another's choice, so they would learn the wrong thing.
- Report every write as soon as it's acknowledged, even one from another process. A write that the Chooser doesn't know of is only seen by strict reads for sure.
- Take all times from one clock that never steps back, or a later write can look like an earlier one, and leave false holders. `Clock.now()` can step back, so read it once, and add the time that has passed on `Clock.monotonic()`, as `SteadyClock` does above. A write that's dated far ahead can send every read to a quorum: once it's forgotten, every key counts as just written until that date.
- Report arrivals promptly. A replica is taken to lack a followed write until you do, so arrivals that are reported late make reads of that key ask more replicas.
- Holders rely on the write that's acknowledged last being the newest. If your store can order two writes of a key the other way, a holder may lack the one that wins. Report each write once, since a second report looks like a tie.
- Only say that a replica has a write once it can serve it. A holder is trusted at once, so one that serves writes later than it says gives stale reads until audits raise the margin, and that can send reads of other holders to a quorum too.
- If `write_window` writes take less than several times the slowest delay, follow a random sample and use `record_write_by` or `record_write` for the rest. Otherwise late writes look lost, and reads ask more replicas than they need. The smaller the sample, the longer it takes to notice a replica that has stopped getting writes.
- Repair a replica before you mark it up, and report the arrivals. A write that it missed may be forgotten once `key_window` writes of other keys have been reported, and one that wasn't followed is never known to be missing.
- Time every replica now and then, as by reporting an audit's reads too. Read times don't expire, so one that was slow once may otherwise never be chosen again, unless you mark it down and up.
- Under a replica limit, handle `OutOfReach` even while every replica is up, and look at the offer's risk, which can be as high as 1. Strict reads and audits aren't limited, so cut those down yourself if the store needs it.
- A strict read relies on each acknowledged write staying on at least `write_quorum` of these replicas. Sloppy quorums and wiped disks break that.

## Its limits
- A read quorum keeps its risk of 0 even when all of it is taken as stale, as after `QuorumWasStale`.
- The estimate takes all keys to spread alike, so only audits reveal a slow key whose writes aren't followed.
- A new Chooser knows nothing of lost writes, or of findings. Repair the replicas before you replace one, or it will come to trust them with the writes that they missed.
- A replica limit of 1 can keep reads on a replica whose lag is hidden. Audits raise the offer's risk, but a finding only moves reads of its own key, until that key's next write. A limit of 2 can still offer that replica together with one that lacks the write.
- Large windows and search widths are slow. A choice takes time in proportion to `write_window`, and an audit to `audit_window`. Each step of `search_width` can double a choice's time, even under a replica limit.

## What's proved
These hold for every call that returns, whatever has been reported.

Several of them speak of estimates, waits, or the sets that are weighed. They prove that the Chooser uses those rightly. **Working them out is only tested:** which sets are weighed, each set's expected wait, how many writes are judged, and the estimate of a set with no holder, unless all of it is taken as stale.

**What a read asks**
- **Strict reads.** A strict read shares a replica with any `write_quorum` replicas. It's refused exactly when fewer than a read quorum are up, whatever the replica limit is.
- **The list.** A choice or an offer has at least one replica, no repeats and none that's marked down. Only `mark_down` and `mark_up` change the marks, and marking up a replica that's already up changes nothing.
- **Never fewer.** With all else the same, a lower target never gets fewer replicas, even if it gets an offer. A strict read never gets fewer than any target does.
- **The risk** of a choice is at most the target. It's the estimate times `margin_at` the key's age, rounded up and at most 1, so it's never below the estimate. It's 0 exactly for a read quorum, which is as safe as a strict read.
- **Stale replicas aren't trusted.** Short of a quorum, a choice or an offer has a risk of 1 unless one of its replicas holds the key, or neither lacks the key's followed last write nor is in its finding. Working out which replicas lack that write is only tested.
- **The wait.** A quicker weighed set that meets the target is only passed over if some higher target gets more replicas than that set has.
- **Out of reach.** `choose` never fails while a read quorum is up and the replica limit allows one. When it does fail, it makes an offer unless every replica is down. That it only fails when no weighed set meets the target is only tested.
- **The offer** asks all the replicas that are up, or as many as the limit allows, and comes with its own risk. Of the weighed sets of its size, it has the lowest estimate, then a holder, and then the shortest wait. So it has a holder whenever any of them does.

**The replica limit**
- **It's kept to.** No choice or offer from `choose` has more replicas than the limit.
- **It only rules out larger sets.** The others keep their estimates, risks and waits. A choice or an offer that's already within the limit stays the same.
- **Setting it loses nothing.** Setting, changing or lifting the limit changes nothing else, and no other call changes it. A new Chooser has none. A limit is refused exactly when it's under 1, and then nothing changes.

**Writes and holders**
- **A key never seems older than it is.** Its age is never more than the time since the start, or since any reported write of it, even once it's forgotten. If that time is in the future, the age is 0.
- **No false holders.** A replica is only listed or used as a holder if it was reported to have, by that time, a write that's later than all of the key's other reported writes. That's so in any order of reports, whatever has been forgotten.
- **Holders only help.** A set short of a quorum that has a holder is estimated at 1 / (judged + 1), rounded up. Holders change no other estimate, and never raise one or make it 0.
- **Gaining and losing a holding.** `record_write_by` records the replicas that it names as holders, if its write is later than the key's others, the start and all that have been forgotten. Marking down a replica that's up ends its holdings and no others. An audit ends just those of the stale replicas, for one key at most. The rest is only tested: that this is the key that was read, that a strict read's audit ends none, that an arrival makes a holder, and that a holder goes on being listed and used until its holding ends.
- **Handles.** A handle carries its Chooser's start time. An arrival is refused exactly when the replica is unknown, which comes first, or that time isn't this Chooser's. Then nothing changes.
- **Memory.** Holders are kept for at most twice `key_window` keys, and so are lost writes. Findings are kept for at most `audit_window` keys, and none is longer than the number of replicas. That the latest `key_window` writes are remembered is only tested.
- **Lost writes.** The arrival of one write leaves every other lost write as it was. That the right ones are kept, and that their replicas count as lacking them, is only tested.

**Audits**
- **What's judged.** An audit judges a set by its estimate before the margin, and by the key's age at the time of the choice. Short of a quorum, that's the set that was chosen. For a quorum or an offer, it's a set short of a quorum whose estimate met the target, and no such set that was weighed is quicker. If there's none, an offer's audit judges the offer, and a quorum's judges no set. Nor does a strict read's.
- **The margins** are just high enough to have predicted the stale reads that were found, and at least 1. They come from the latest `audit_window` audits that judged a set. `margin()` covers all of those together, and also just those with an estimate of at most 0.1, 0.01 and so on down to 0.00001. `margin_at(age)` also covers the audits within each age cutoff that `age` is at or under, in the same way.
- **What moves a margin.** Only `record_audit` does. An audit of a key that's over an age cutoff leaves that cutoff's margin as it was, unless it pushes an audit within that cutoff out of the window.
- **Findings.** An audit that names a key makes its stale list that key's finding. It changes no other key's, except to push out the oldest when a new one would be more than `audit_window`. Apart from audits, a finding only ends with a write that's later than all of its key's reported writes. `record_write` always ends it if the write is also later than the start and all that have been forgotten. That the other two ways to report a write do so, that the key is the one that was read, and that a strict read names none, is only tested.
- **What an audit does to an estimate.** Unless it changes a key's finding, it never lowers an estimate for that key, and only raises that of a set with a holder that it found stale. That adding replicas to a finding never lowers one is only tested.
- **A broken write quorum.** An audit fails with `QuorumWasStale` exactly when fewer than `write_quorum` replicas are left off its stale list, and it's still counted. If it names an unknown replica, it fails for that instead, and changes nothing.

A new Chooser keeps each setting as it was given. What the settings then do is only tested, apart from what's said above of `audit_window` and `key_window`.

## What's only tested
- The parts named above, that arrivals and read times are accepted and learned from, that a replica that comes back loses its read times, which replicas lack a key's last write, and that a strict read gets the quickest quorum. tests/model.tests compares all of these with a slow model that keeps every report. It covers 1 to 6 replicas with every search width, small windows, forgotten keys, holders, findings, replica limits that come and go, writes that are unfollowed, out of order or in the future, and audits of every kind of choice.
- That no replica is trusted with a followed last write before its arrival is reported, whether or not that write has left the window. tests/lost_writes.tests checks reads against what really happened, with writes that tie or come out of order, for as long as `key_window` promises the key.
- That a finding stands for as long as it should, in whatever order the writes and audits come. tests/true_findings.tests checks reads against every key's real last write and latest audit.
- That every replica that was reported to have a key's last write holds it, for as long as no write that's as late can have been forgotten. tests/true_holders.tests checks that against all that was reported.
- That stale answers really stay under the target, with and without a lag that only audits can see. That's tested on the demo's store, with every replica up and no replica limit. The risk is an estimate from the recent past, so it takes some writes or audits to catch up with a sudden change. An offer doesn't meet the target, so reads that go on with offers can be stale more often than that.
- That the margin keeps reads off a replica that every audit finds stale, under any limits and marks. tests/reports.tests checks that with keys that are all new.
- That no call panics, which tests/extremes.tests tries with calls in any order and extreme times. Indexes and sums that aren't proved are checked at run time.
