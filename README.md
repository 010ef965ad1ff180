# readquorum
This Stet package chooses which copies of your data, called *replicas*, each read should ask. Asking one is quick but may give a *stale* answer, which misses a recent write, and asking them all is slow. The package learns how long writes take to spread, and picks the quickest replicas whose chance of a stale answer is within your *target*. It uses no clock, network or files, so you tell it what happened, and when.

## A short example
Add the package with `stet add PATH/TO/readquorum local/readquorum`.

```stet
import local/readquorum { Chooser, Settings }

fn main() {
  // There are three replicas, and a write is acknowledged once two of them have it.
  var now = Moment.epoch()
  var chooser = Chooser(Settings { replicas: 3, write_quorum: 2 }, now)

  // Replica 0 answers reads soonest, but it gets each write 20 ms after the others.
  for replica, took in [1ms, 2ms, 9ms] { chooser.record_read(replica, took) }
  for _ in 0..199 {
    now += 1s
    write = chooser.follow_write("other", now)
    for replica, delay in [20ms, 0ms, 0ms] { chooser.record_arrival(write, replica, now + delay) }
  }

  // With a target of 1%, reads of "cart" avoid replica 0 until the write has had time to reach it.
  now += 1s
  chooser.record_write("cart", now)
  soon = chooser.choose("cart", now + 5ms, 0.01)
  later = chooser.choose("cart", now + 50ms, 0.01)
  Console.print("{soon.replicas} at {soon.risk}")    // [1] at 0.005000
  Console.print("{later.replicas} at {later.risk}")  // [0] at 0.005000
}
```

Ask all the replicas in a choice at once, and use the newest answer. The choice's *risk* is the chance that this answer is stale. demo/main.stet is a whole client for a simulated store, which you can run with `stet run demo/main.stet`.

## How to use it
**Create a Chooser** with the number of replicas, which are numbered from 0, and the *write quorum*, which is how many of them have a write when it's acknowledged. Any `replicas - write_quorum + 1` replicas are a *read quorum*, which is sure to include one that has each write.

**Report each write** in one of three ways.
- `follow_write(key, acknowledged)` *follows* the write, and returns a handle. Give that to `record_arrival(write, replica, at)` as each replica gets the write, including those that acknowledged it. The Chooser learns its delays from these writes alone.
- `record_write_by(key, acknowledged, replicas)` only names the replicas that acknowledged the write.
- `record_write(key, acknowledged)` only gives its time.

**Report each read's time** with `record_read(replica, took)`, even if it timed out.

**Choose replicas** for an *ordinary* read with `choose(key, now, target)`. It gives a read quorum until it has learned enough to trust fewer. For a *strict* read, which mustn't be stale, `choose_strict()` gives a read quorum, or fails with `TooFewUp`.

**Audit a read now and then.** An *audit* asks every replica that's up at the time of a choice, and compares their answers. Report the stale ones with `record_audit(choice, stale)`. If they make up a read quorum, the store has broken its write quorum, so the call fails with `QuorumWasStale`, though the audit still counts.

**When the store is in trouble,** `mark_down(replica)` leaves a replica out of all choices until `mark_up(replica)`. To spare the store, `set_replica_limit(limit)` sets the most replicas that an ordinary read may ask, until `lift_replica_limit()`. Either can put a target out of reach. `choose` then fails with `OutOfReach`, which has an *offer* of a riskier choice unless every replica is down. This goes on with the offer:

```stet fragment
choice = chooser.choose("cart", now, 0.01) catch e { e.safest else fail e }
```

`stet doc readquorum.stet -v` lists every call, and what it can fail with.

## How it chooses
A key's *age* is the time since its last write. The *estimate* for a set of replicas is the share of recent followed writes that none of them had at that age, counting one extra miss. The risk is the estimate times a *margin*, which rises above 1 when audits find more stale reads than were estimated. A read quorum's risk is 0.

Three things that are known about a key override those delays.
- A *holder* is a replica that you've reported to have the key's last write, and `holders(key, now)` lists them. A set with a holder is estimated as if it had missed no write but the extra one. A holding ends when the key has another write that's no earlier, when the replica goes down, or when an audit of an ordinary read of that key finds it stale.
- A replica *lacks* the key's last write if that's followed, and you haven't reported its arrival there. It's taken as stale for that key until you do, or until the key has a later write. A write is *lost* if some replica still lacks it when it's no longer among the recent ones.
- A *finding* is the replicas that the latest audit of an ordinary read of the key found stale. Each is taken as stale for that key, except while it holds it, until the key's next such audit or a later write.

The Chooser *weighs* sets of the replicas that are up, by their risk and by the expected wait for their slowest answer. It chooses the quickest set that meets the target and is no smaller than the choice for any higher target. An offer has as many replicas as are up and allowed. Of the weighed sets of that size, it has the lowest estimate, then a holder, and then the shortest wait.

An audit *judges* one set, by comparing its estimate with whether it was stale. That's the set that was asked. For a read quorum or an offer, it's instead the quickest weighed set, short of a quorum, whose estimate met the target before the margin. If there's none, an offer is judged itself, and a read quorum judges nothing.

`margin()` comes from all recent audits. So that old keys can't hide stale reads of young ones, there's also a margin for the audits at or under each *age cutoff* of 1 ms, 10 ms, 100 ms, 1 s, 10 s and 100 s. A read takes the highest margin that covers its key's age, which `margin_at(age)` returns.

## Settings and costs
| Setting | Default | What it sets |
|-|-|-|
| `write_window` | 2,000 | How many followed writes are learned from. A target below 1 / (write_window + 1) always takes a read quorum. |
| `key_window` | 100,000 | How many of the latest writes are sure to have their keys remembered, with their holders and lost writes. Older keys may be *forgotten*. |
| `read_window` | 64 | How many read times are kept for each replica. |
| `audit_window` | 1,000 | How many audits set the margins, and how many keys can have a finding. |
| `search_width` | 8 | How many of the quickest replicas are weighed in every combination. A slower one is only asked together with all that are quicker. |

With those defaults, a choice in bench/main.stet took 20 to 25 µs among 3 replicas, 30 to 40 µs among 5, and 0.2 to 0.4 ms among 25. Those are medians of 30 runs on a noisy machine, where single runs were up to 40% quicker or 50% slower. Measured separately, an audit took about 40 µs, and marking a replica down about 1 ms.

This table shows where a Chooser levels off when every write has a new, short key. Once in every `key_window` writes, a call pauses to forget the oldest.

| How the writes are reported | Replicas | A write and its arrivals | Memory | Longest pause |
|-|-|-|-|-|
| `record_write` | 3 | 0.1 µs | 16 MB | 3 ms |
| `record_write_by` | 3 | 0.4 µs | 55 MB | 12 ms |
| Followed | 3 | 0.9 µs | 62 MB | 20 ms |
| Followed | 25 | 3.3 µs | 110 MB | 25 ms |
| Followed, and never reaching one replica | 3 | 1.4 µs | 100 MB | 55 ms |
| Followed, and never reaching one replica | 25 | 4.2 µs | 150 MB | 55 ms |

## What it needs from you
- **Use one Chooser for each group of replicas** that holds the same keys, and give a handle or a choice only to the Chooser that it came from. A handle from one with another start time fails with `ForeignWrite`, but any other mix-up goes unnoticed, and teaches it the wrong thing.
- **Report every write once, as soon as it's acknowledged,** even one from another process. Only a read quorum is sure to see a write that wasn't reported, and a second report looks like another write at the same time.
- **Take all times from one clock that never steps back,** or a later write can look like an earlier one, and leave false holders. `Clock.now()` can step back, so read it and `Clock.monotonic()` once, as `start` and `began`, and then use `start + (Clock.monotonic() - began)`.
- **Report arrivals promptly,** or reads of that key ask more replicas than they need.
- **Only say that a replica has a write once it can serve it.** Otherwise it gives stale reads until audits raise the margin, which can send reads of other holders to a read quorum too.
- **Follow only a random sample of writes** if `write_window` of them take less than several times the slowest delay. Otherwise late writes look lost, and reads ask more replicas than they need. The smaller the sample, the longer it takes to notice a replica that has stopped getting writes.
- **Repair a replica before you mark it up,** and report the arrivals. A write that it missed may be forgotten, and one that wasn't followed is never known to be missing.
- **Repair the replicas before you replace a Chooser,** since a new one knows nothing of lost writes or findings.
- **Time every replica now and then,** as by reporting an audit's reads. Read times don't expire, so one that was slow once may never be chosen again, unless you mark it down and up.
- **Under a replica limit, handle `OutOfReach`** even while every replica is up, and look at the offer's risk, which can be as high as 1. Strict reads and audits ignore the replica limit, so cut those down yourself if the store needs it.
- **Keep each acknowledged write on at least `write_quorum` of these replicas.** Strict reads rely on that, and sloppy quorums and wiped disks break it.
- **Have the write that's acknowledged last be the newest.** If your store can order two writes of a key the other way, a holder may lack the one that wins.

## What it can't do
- The risk is an estimate from the recent past, so it takes some writes or audits to catch up with a sudden change.
- The estimate takes all keys to spread alike, so only audits reveal a slow key whose writes aren't followed. A few keys that are always stale can hide from the margin among clean ones of their age.
- A read quorum keeps its risk of 0 even when all of it is taken as stale, as it is after `QuorumWasStale`.
- No key is taken to be older than the start, or than the latest write that was forgotten, and nobody holds a key whose last write is no later than those. So once a write that's dated far ahead is forgotten, every key counts as just written until that date, and every read may take a read quorum.
- The audit of a forgotten or never-written key goes by that assumed age, so it can lower the margin of a cutoff that the key is really over. That matters soon after the start, or when `key_window` writes take less than 100 s.
- A replica limit of 1 can keep reads on a replica that serves writes later than it says. Audits raise the offer's risk, but a finding only moves reads of its own key. A limit of 2 can still offer that replica together with one that lacks the write.
- Large windows and search widths are slow. A choice takes time in proportion to `write_window`, and an audit to `audit_window`. Each step of `search_width` can double a choice's time, and a replica limit doesn't make it quicker.

## What's proved
These hold for every call that returns, whatever has been reported. Where they speak of estimates, waits or weighed sets, they prove that those are used rightly. Working them out is only tested.

**Choices**
- A strict read shares a replica with any `write_quorum` replicas. It's refused exactly when fewer than a read quorum are up.
- A choice or an offer has at least one replica, no repeats and none that's marked down. Only `mark_down` and `mark_up` change the marks.
- A lower target never gets fewer replicas, even if it gets an offer, and a strict read never gets fewer than any target.
- A choice's risk is at most the target. It's the estimate times the margin, rounded up and at most 1, and it's 0 exactly for a read quorum.
- A quicker weighed set that meets the target is only passed over if some higher target gets more replicas than that set has.
- Short of a read quorum, the risk is 1 unless one of the replicas holds the key, or neither lacks its last write nor is in its finding.
- `choose` never fails while a read quorum is up and allowed. When it does fail, it makes the offer that's described above, with its own risk, unless every replica is down.
- No choice or offer from `choose` is over the replica limit, and one that was already within it stays the same. Setting or lifting the limit changes nothing else, and only a limit under 1 is refused.

**Writes and holders**
- A key's age is never more than the time since the start, or since any reported write of it, even once it's forgotten. If that time is in the future, the age is 0.
- There are no false holders. Each was reported to have, by that time, a write that's later than all of the key's other reported writes, whatever order the reports came in.
- Holders never raise an estimate or make it 0, and only change that of a set that has one.
- `record_write_by` records its replicas as holders if its write is later than the key's others, the start and all that were forgotten. Marking down a replica that's up ends just its own holdings. An audit of an ordinary read ends just the stale replicas' holdings of that key.
- An arrival is refused exactly when its replica is unknown or its handle has another start time, and then nothing changes. It leaves every other lost write as it was.
- Holders are kept for at most twice `key_window` keys, and so are lost writes. Findings are kept for at most `audit_window` keys.

**Audits**
- An audit judges the set that's described above, by its estimate before the margin and the key's age at the time of the choice. A strict read's audit judges no set, ends no holding and makes no finding.
- Each margin is at least 1, and just high enough to have predicted the stale reads in the latest `audit_window` audits that judged a set, both all together and among just those with an estimate of at most 0.1, 0.01 and so on down to 0.00001. Only audits move a margin, and one of a key that's over an age cutoff only moves that cutoff's by pushing another audit out.
- An audit of an ordinary read makes its stale list that key's finding, and changes no other key's, except to push out the oldest. Apart from audits, a finding only ends with a write that's later than all of its key's reported writes. `record_write` always ends it if the write is also later than the start and all that were forgotten.
- An audit never lowers a key's estimates unless it takes a replica out of that key's finding, so giving a key its first finding lowers none of them.
- An audit that names an unknown replica fails, and changes nothing. Any other fails with `QuorumWasStale` exactly when it lists a read quorum, and still counts.

## What's only tested
- **Working out the estimates and waits.** tests/model.tests compares a Chooser of 1 to 6 replicas with a slow model that keeps every report. That covers which sets are weighed, their estimates and waits, what the windows keep, and all three ways to report a write. It also checks that `choose` only fails when no weighed set meets the target, and that a strict read gets the quickest read quorum that's weighed.
- **Which replicas lack a key's last write,** whether or not it's lost. tests/true_lacking.tests checks reads against what really happened.
- **That an arrival makes a holder, and that holders and findings last as long as they should.** tests/true_holders.tests and tests/true_findings.tests check those against all that was reported.
- **That stale answers really stay under the target.** demo/main.tests checks that on a simulated store, with every write followed, with one in ten followed and no audits, and with a lag that only audits can see. Every replica is up there, and there's no replica limit. Reads that go on with offers can be stale more often.
- **That the margin keeps reads off a replica that every audit finds stale,** which tests/margins.tests checks.
- **That no call panics,** which tests/extremes.tests tries with calls in any order and extreme times.

NOTES.md has the finer rules, such as how ties are broken.
