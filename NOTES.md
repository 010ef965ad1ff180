# Notes

## Open questions
- **Should a read quorum still be free of risk when all of its replicas are taken as stale?** Rules 9 and 16 are read as being about sets short of a quorum. The ticket's case 2 gives a quorum at 0 with no arrival reported. So a quorum is also given at 0 after an audit has found all of it stale, even if a slower replica wasn't listed. That only happens if the store breaks its write quorum, and the audit then fails with `QuorumWasStale`.

## Rules that must always hold
1. A strict read of mine meets every acknowledged write, or is refused. It's refused only when too few replicas are up.
2. If I ask for a lower risk, I'm never given fewer replicas.
3. I'm never told to ask a replica twice, or one that's marked down.
4. The risk that comes with a choice is never above the target that I set, unless I'm told that the target is out of reach.
5. A read is only called free of risk if it can't be stale, and forgetting a key never makes its last write seem older.
6. When audits find more stale reads than were predicted, the margin tightens. An audit may raise an estimate, but only lowers one by replacing a finding or pushing one out. No risk is below its estimate.
7. Among the sets that are weighed, I don't wait longer than my target and these rules need.
8. Clean audits of keys older than a limit never lower that limit's margin, except by pushing audits out of the window.
9. While a key is remembered, no replica is trusted with its followed last write before I've reported that write's arrival there, even once the write has left the window.
10. Memory stays bounded by the settings, however many writes are lost or held, and however many keys are found stale.
11. A replica is never taken to hold a key unless I reported that it has the latest of all that key's reported writes, in whatever order my reports came, and whatever has been forgotten.
12. Holders never raise an estimate, or make one 0.
13. While I've set a replica limit, an ordinary read never asks more replicas than that, and nor does the choice that's offered instead.
14. A replica limit never changes a choice that's already within it.
15. Setting, changing or lifting a replica limit loses nothing that's been learned.
16. While an audit's finding stands, that replica is never trusted with that key unless it holds it.

## Other rules
The owner has decided these:
- If too few replicas are up to meet an ordinary read's target, or the replica limit allows too few, the call fails, and offers `safest`. That has as many replicas as the limit allows, or all that are up if they're fewer. Of the sets of that size that are weighed, it has the lowest estimate, then a holder if any of those does, and then the shortest expected wait. An audit of it judges the quickest weighed set whose estimate met the target before the margin, and only if there's none, the offer's own replicas.
- A strict read ignores the replica limit, and still asks a read quorum.
- A new Chooser has no replica limit. One under 1 is refused and changes nothing, and one above the number of replicas is fine. Sets over the limit aren't weighed, but an audit still compares every replica that's up.
- "Never fewer" beats the lowest wait. If one slow, fresh replica meets a low target, and two quick ones meet a higher one, the low target gets two replicas.
- The target is for each read, and not for reads on average, so the share of stale answers is usually well under it.
- The search keeps its width, even where a set beyond the `search_width` quickest replicas would wait less.
- An audit of a forgotten or never-written key keeps the age that its read was judged by.
- If a key's last write is followed, a replica is taken as stale for that key until its arrival there is reported, however young the write is.
- A replica holds a key from the time of its arrival of the key's last write, or from the acknowledgment of an unfollowed write that names it. A set short of a quorum that has a holder is estimated at 1 / (judged + 1).
- A later write of the key ends its holdings, and so does a second write at its latest time. Marking down a replica that's up ends all of its own. An audit of an ordinary read ends those of the stale replicas, for that key. After those last two, a new arrival makes a holder again.
- Each replica that a key's most recently reported audit lists is taken as stale for that key, except while it holds it. The audits that count are those that can end holdings. The key's next such audit replaces this finding, and a write acknowledged later than the key's last ends it. That covers keys that are forgotten or were never written. Findings need only be kept for the latest `audit_window` keys that were found stale.
- Nobody holds a key whose last write is no later than the start, or than any write that's been forgotten.
- An arrival whose handle came from a Chooser with a different start time fails, and changes nothing. An unknown replica fails first.
- A late report of an earlier write doesn't keep a key's holders for longer. They go when their own write is forgotten.

The rest follow from how it's built:
- Of two sets with the same expected wait, to the microsecond, the smaller is chosen. Half a microsecond rounds up.
- A replica that has never been timed is taken to add no wait, so that it gets asked. Marking up one that's down drops all its read times, even those reported while it was down.
- An arrival at exactly the age in question is in time. If one is reported twice, the earlier time counts. One for a write that has left the window changes no delay, but still ends that replica's being stale for the key, and makes it a holder.
- A followed write isn't judged while it's younger than both the key's last write and the longest delay to any replica in the window, unless it's in the window's older half.
- A key whose last write is in the future is treated as just written. Once such a key is forgotten, every key is, until that time comes, and only a write after that time can have holders.
- A later write ends a key's holdings as soon as it's reported, even for a choice or a list at a time before it. An arrival from before its write's acknowledgment makes a holder from the arrival's own time.
- A replica whose holding has been ended is estimated like any other, unless a finding lists it.
- A write ends a finding if it's later than the key's last write was taken to be when the audit was reported, even if the key has been forgotten since. So it also has to be later than the start, and than any write that was forgotten before the audit.
- Up to `audit_window` findings stand at once, and one more pushes out the one whose audit was reported longest ago. A clean audit or an ended finding takes no room. Marks and arrivals end no finding.
- The replicas that lack a key's last write are found from its latest followed write, unless a later write of that key is remembered. So a replica is still taken as stale when its key is forgotten, until the write leaves the window too.
- A later write is one that was acknowledged later, whenever it's reported. Of two followed writes at the same time, the one that was reported later is the last. One that isn't followed doesn't replace a followed one from the same time. Those ties only decide who's taken as stale, since nobody holds such a key.
- A replica lacks a followed write as soon as the write is reported, even if its time is in the future. It stops lacking it as soon as the arrival is reported, and for a choice at a time before that arrival, it's estimated by the delays.
- Writes that a replica missed while it was down count against it for every key until they arrive or leave the window.
- An audit of another Chooser's choice isn't refused. It counts for that choice's key, by the estimate that it was made with.
- A margin is the highest ratio of stale reads found to those predicted, among the audits with an estimate of at most 1, 0.1, and so on down to 0.00001. Clean audits lower it again, but never below 1.
- An audit of an ordinary read that went to a quorum judges the quickest smaller set whose estimate met the target before the margin. If there's none, it still ends holdings, and checks that no read quorum was stale. An audit of a strict read only makes that check.
