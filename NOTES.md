# Notes

## Rules that must always hold
1. A strict read of mine meets every acknowledged write, or is refused. It's refused only when too few replicas are up.
2. If I ask for a lower risk, I'm never given fewer replicas.
3. I'm never told to ask a replica twice, or one that's marked down.
4. The risk that comes with a choice is never above the target that I set, unless I'm told that the target is out of reach.
5. A read is only called free of risk if it can't be stale, and forgetting a key never makes its last write seem older.
6. When audits find more stale reads than were predicted, the margin tightens. An audit may raise an estimate, but only lowers one by replacing a finding or pushing one out. No risk is below its estimate.
7. Among the sets that are weighed, I don't wait longer than my target and these rules need.
8. Clean audits of keys older than an age cutoff never lower that cutoff's margin, except by pushing audits out of the window.
9. While a key is remembered, no set short of a quorum trusts a replica with that key's followed last write before I've reported that write's arrival there, even once the write has left the window.
10. Memory stays bounded by the settings, however many writes are lost or held, and however many keys are found stale.
11. A replica is never taken to hold a key unless I reported that it has the latest of all that key's reported writes, in whatever order my reports came, and whatever has been forgotten.
12. Holders never raise an estimate, or make one 0.
13. While I've set a replica limit, an ordinary read never asks more replicas than that, and nor does the choice that's offered instead.
14. A replica limit never changes a choice that's already within it.
15. Setting, changing or lifting a replica limit loses nothing that's been learned.
16. While a key's finding stands, no set short of a quorum trusts a replica that it lists with that key, unless the replica holds it.

## Other rules
SPEC.md and README.md give the rest, and README.md explains the terms.

**Calls**
- A new Chooser has every replica up, and no replica limit. A limit under 1 fails with `InvalidLimit` and changes nothing, and one above the number of replicas is fine.
- `record_write_by` takes repeats and an empty list. If it names an unknown replica, it fails with `UnknownReplica`, and the write is still recorded, as if it had named nobody.
- An arrival with both an unknown replica and a foreign handle fails with `UnknownReplica`.
- `QuorumWasStale` counts each listed replica once, whether it's up or down, and whatever the choice was.
- Marking a replica the way that it's already marked changes nothing.

**Choices**
- "Never fewer" beats the lowest wait. If one slow, fresh replica meets a low target, and two quick ones meet a higher one, the low target gets two replicas.
- The target is for each read, and not for reads on average, so the share of stale answers is usually well under it.
- Of two sets with the same expected wait, to the microsecond, the smaller is chosen. Half a microsecond rounds up.
- A replica that has never been timed is taken to add no wait, so that it gets asked. Marking up one that's down drops all its read times, even those reported while it was down.
- Sets over the replica limit aren't weighed, and the others keep their estimates, risks and waits.

**Delays**
- An arrival at exactly the age in question is in time. If one is reported twice, the earlier time counts. One for a write that has left the window changes no delay, but still ends that replica's lacking it, and can make it a holder.
- A followed write is left out of an estimate while it's younger than both the key's last write and the longest delay to any replica in the window, unless it's in the window's older half.
- Writes that a replica missed while it was down count against it for every key until they arrive or leave the window.

**A key's last write**
- A later write is one that was acknowledged later, whenever it's reported. Of two followed writes at the same time, the one that was reported later is the last. One that isn't followed doesn't replace a followed one from the same time. Those ties only decide who lacks the write, since nobody holds such a key.
- The replicas that lack a key's last write are found from its latest followed write, unless a later write of that key is remembered. So a replica still lacks it when the key is forgotten, until the write leaves the window too.
- A replica lacks a followed write as soon as the write is reported, even if its time is in the future. It stops lacking it as soon as the arrival is reported, and for a choice at a time before that arrival, it's estimated by the delays.

**Holders**
- A replica holds a key from its earliest arrival, or from the acknowledgment for `record_write_by`. `holders` lists them in order of number, whether they're up or down.
- A set short of a quorum that has a holder is estimated at 1 / (n + 1), rounded up, where n writes count toward the estimate.
- After a mark or an audit has ended a holding, a new report of the write's arrival makes it a holder again. Until then it's estimated like any other replica, unless a finding lists it.
- A later write ends a key's holdings as soon as it's reported, even for a choice or a list at a time before it. An arrival from before its write's acknowledgment makes a holder from the arrival's own time.
- A late report of an earlier write doesn't keep a key's holders for longer. They go when their own write is forgotten.

**Audits**
- A key's latest audit is the one that was reported last. A key that's forgotten or was never written can have a finding too.
- A write ends a finding if it's later than the key's last write was taken to be when the audit was reported, even if the key has been forgotten since. So it also has to be later than the start, and than any write that was forgotten before the audit. Marks and arrivals end no finding.
- Up to `audit_window` findings stand at once, and one more pushes out the one whose audit was reported longest ago. A clean audit or an ended finding takes no room.
- An audit that judges no set still ends holdings and makes a finding, unless the read was strict.
- An audit of another Chooser's choice isn't refused. It counts for that choice's key, by the estimate that it was made with.
