# Reviews

## 2027-01-09, of 1c3414f (the replica limit)
**No bug found.** Every answer that I saw follows SPEC.md, the ticket and NOTES.md. Some of those answers could hurt a user, and are listed below.

### What I tried
All of it was through a caller that added the package, and isn't committed.
- README.md's example, which prints what it says, and the demo and the benchmark.
- 295,000 answers against a brute force written from the ticket: 1 to 11 replicas, any write quorum, many tied waits and estimates, holders, replicas down, every limit, and targets at and just under each estimate. It also checked that a limit changes no answer that's within it, and that lifting it restores them all. They all agreed.
- The ticket's 20 s of hidden lag, and a lag that never ends, on the demo's store, under limits of 1, 2 and 3.
- One replica, a write quorum of all, an empty key, the longest read times, nothing learned yet, and large windows and search widths.
- Each gap that README.md and NOTES.md name about stale answers.

### For the owner to decide
Worst first. Unless it says otherwise, there are 3 replicas that answer in order of number, with a write quorum of 1. "Trained" is the ticket's 99 writes, and the target is 0.02.

1. **Clean audits of the offer send reads back to a replica that every audit finds stale.** With the default settings, follow a write every 10 ms, which all replicas report at once. Replica 0 never serves it in time. Read 5 ms after each at a target of 0.01, go on with any offer, and audit one read in 20, always with replica 0 stale. Of the second 100,000 reads, none is stale with no limit. With a limit of 2, 98,900 are offered a fresh pair. The other 1,100 succeed with [0] at 0.01 or less, and **all of those are stale**, which is over the target even as a share of all reads. Marking replica 2 down does the same as the limit. It follows from "an audit of it judges those replicas". Should that audit also count against the set that would be chosen but for the margin, as a quorum's does?
2. **A limit of 1 keeps reads on the replica that lags.** Trained, 50 ms after a write, five audits in a row find only replica 0 stale, and the offer is [0] each time, at a risk of 1. During the ticket's hidden lag, 28% of reads were stale under a limit of 1, where always asking replica 1 would have given 12%. The offer's risk does rise to match. Should audits count against a replica, and not only raise the margin?
3. **One late repair hides that replica's lost writes.** Trained, one write reaches replica 0 after an hour. A later write of "cart" reaches only replicas 1 and 2. Half an hour on, a target of 0.05 gets [0] at 0.03, since replica 0 isn't overdue for an hour while that repair is in the window.
4. **A read can go to a replica that the reports show, or showed, to lack the write.** Each of these is answered with [0] alone, as meeting the target:
   - Trained, after 900 clean audits of another key of the same age, nine audits find replica 0 stale for "cart". The margin stays 1, and the risk 0.01.
   - Replica 0 is down during `record_write_by("cart", …, [1])`, and is marked up unrepaired. With 2,000 prompt writes in the window, the risk is 0.0005.
   - Replica 0 never got a followed write, which has since left both windows. The risk is 0.01.
   - Replica 0's arrival is reported for 10 s after the write, and the choice is for 1 s after it. The risk is 0.02.
5. **The offer can pass over a known holder.** With no followed writes, a write by [2] and a limit of 1, the offer is [0] at 1, since every estimate is 1. With 9 replicas trained alike, a write by [8] and a limit of 2, it's [0, 1] at 0.78, and the message says that the risk "can't get below" that. With a `search_width` of 12, the choice is [0, 8] at 0.01.
6. **One write with a wrong date affects every key.** Once a write that's a year ahead has been forgotten, no key has holders, and every key counts as just written until then. Trained, a day-old key takes all three replicas. Only a new Chooser ends it.
7. **Strict reads ignore the limit,** and ask all three under a limit of 1. That's NOTES.md's open question. SPEC.md would also allow refusing them.
8. **Large settings are slow.** With 20 replicas and a `search_width` of 20, one choice takes 0.75 s even under a limit of 2, which leaves 210 sets. With an `audit_window` of 100,000, the first 50,000 audits take 64 s, since each costs time in proportion to those that are kept.
