# Reviews

## 2027-01-09, of 1c3414f (the replica limit)
**No bug found.** Every answer that I saw follows SPEC.md, the ticket and NOTES.md. Some of those answers could hurt a user, and are listed below.

### What I tried
All of it was through a caller that added the package, and isn't committed.
- README.md's example, which prints what it says, and the demo and the benchmark.
- 295,000 answers against a brute force written from the ticket: 1 to 11 replicas, any write quorum, many tied waits and estimates, holders, replicas down, every limit, and targets at and just under each estimate. It also checked that a limit changes no answer that's within it, and that lifting it restores them all. They all agreed.
- The ticket's 20 s of hidden lag, and a lag that never ends, on the demo's store, under limits of 1, 2 and 3.
- One replica, a write quorum of all, an empty key, the longest read times, nothing learned yet, and large windows and search widths.
- Each gap that README.md and NOTES.md name about stale answers.

### For the owner to decide
Worst first. Unless it says otherwise, there are 3 replicas that answer in order of number, with a write quorum of 1. "Trained" is the ticket's 99 writes, and the target is 0.02.

1. **Clean audits of the offer send reads back to a replica that every audit finds stale.** With the default settings, follow a write every 10 ms, which all replicas report at once. Replica 0 never serves it in time. Read 5 ms after each at a target of 0.01, go on with any offer, and audit one read in 20, always with replica 0 stale. Of the second 100,000 reads, none is stale with no limit. With a limit of 2, 98,900 are offered a fresh pair. The other 1,100 succeed with [0] at 0.01 or less, and **all of those are stale**, which is over the target even as a share of all reads. Marking replica 2 down does the same as the limit. It follows from "an audit of it judges those replicas". Should that audit also count against the set that would be chosen but for the margin, as a quorum's does?
2. **A limit of 1 keeps reads on the replica that lags.** Trained, 50 ms after a write, five audits in a row find only replica 0 stale, and the offer is [0] each time, at a risk of 1. During the ticket's hidden lag, 28% of reads were stale under a limit of 1, where always asking replica 1 would have given 12%. The offer's risk does rise to match. Should audits count against a replica, and not only raise the margin?
3. **One late repair hides that replica's lost writes.** Trained, one write reaches replica 0 after an hour. A later write of "cart" reaches only replicas 1 and 2. Half an hour on, a target of 0.05 gets [0] at 0.03, since replica 0 isn't overdue for an hour while that repair is in the window.
4. **A read can go to a replica that the reports show, or showed, to lack the write.** Each of these is answered with [0] alone, as meeting the target:
   - Trained, after 900 clean audits of another key of the same age, nine audits find replica 0 stale for "cart". The margin stays 1, and the risk 0.01.
   - Replica 0 is down during `record_write_by("cart", …, [1])`, and is marked up unrepaired. With 2,000 prompt writes in the window, the risk is 0.0005.
   - Replica 0 never got a followed write, which has since left both windows. The risk is 0.01.
   - Replica 0's arrival is reported for 10 s after the write, and the choice is for 1 s after it. The risk is 0.02.
5. **The offer can pass over a known holder.** With no followed writes, a write by [2] and a limit of 1, the offer is [0] at 1, since every estimate is 1. With 9 replicas trained alike, a write by [8] and a limit of 2, it's [0, 1] at 0.78, and the message says that the risk "can't get below" that. With a `search_width` of 12, the choice is [0, 8] at 0.01.
6. **One write with a wrong date affects every key.** Once a write that's a year ahead has been forgotten, no key has holders, and every key counts as just written until then. Trained, a day-old key takes all three replicas. Only a new Chooser ends it.
7. **Strict reads ignore the limit,** and ask all three under a limit of 1. That's NOTES.md's open question. SPEC.md would also allow refusing them.
8. **Large settings are slow.** With 20 replicas and a `search_width` of 20, one choice takes 0.75 s even under a limit of 2, which leaves 210 sets. With an `audit_window` of 100,000, the first 50,000 audits take 64 s, since each costs time in proportion to those that are kept.

## 2027-01-09, of 43997a2 (histories of reports, clocks, restarts and long runs)
**No bug found.** This looked where the review above didn't. Its eight points still stand, and there are seven more.

### What I tried
All of it was through callers that added the package, and isn't committed.
- 4,000 random histories on 1 to 7 replicas, with reports that are late, repeated, tied or in the future, marks, limits, and audits of old choices. A model in exact arithmetic agreed with all 207,000 choices and offers, and with the holders, margins and strict reads. A third of the histories had a `key_window` of 1 to 6. Those were only checked for false holders and trusted lost writes, and had none.
- 576 runs of 60,000 reads on simulated stores with heavy-tailed delays, stalls of one replica or several together, lost writes, or a partition. They had 3 or 5 replicas, three write rates, all writes followed or a sample, and audits or none. Stale reads stayed under the target in every run. Another 96 had one slow key, which is point 1.
- 10 million writes for each row of README.md's memory table. Memory stops growing in all of them. Also keys of 1 KB, and numbers of keys on each side of `key_window`.
- Eight tasks sharing one Chooser through a port, and the gaps that README.md and NOTES.md name about waits, ties and handles.

### For the owner to decide
Worst first. Unless it says otherwise, there are 3 replicas that answer in 1, 2 and 9 ms, with a write quorum of 1, the default settings and a target of 0.01. "Trained" is 2,000 followed writes, 1 s apart, that reach replica 2 at once and the others after 20 ms.

1. **Without audits, one slow, popular key is stale far more often than the target, though every report is true.** One key of 40 takes 300 ms longer to spread, as a large value might, and gets half the reads. With every write followed, 5.9% of all reads were stale. With one key of 2,000, faster writes and one in 20 followed, 25% were. Auditing one read in 20 brought both under 0.2%. To see it in one choice: trained, a write of "cart" takes 300 ms to reach replicas 0 and 1, and its next has only reached replica 2 after 100 ms. The choice is [0] at 0.0015, though the only holder is 2. README.md doesn't say that the estimate takes all keys to spread alike.
2. **A clock that steps back makes false holders.** Trained, a write of "cart" reaches every replica. The clock steps back 1 s, and 100 ms later a second write reaches only replica 2. A minute on, the holders are [0, 1, 2], and the choice is [0] at 0.0005, which is stale. Without the step, it's [2]. That follows from going by acknowledgment time, but README.md only asks for "one clock", and its example uses the wall clock.
3. **A restart forgets lost writes, and a Chooser can't be saved.** Trained, "cart" reaches only replica 2, and gets [2]. With a new Chooser, after 100 followed writes of another key, it gets [0] at 0.009901, which is stale. README.md doesn't list a restart among the ways that a lost write is forgotten.
4. **A handle from the last Chooser names another key's write.** After a Chooser is replaced, a late arrival at replica 0 was reported with the old one's 2,000th handle. It was accepted, and made replica 0 a holder of the new one's 2,000th write, which it lacked. That key went from [2] to [0] at 0.0005. README.md forbids this, but it's easy to do with repairs under way, and replacing the Chooser is the only cure for point 6 above. Should it be refused?
5. **Old keys that are always stale hide among young clean ones.** Trained, 991 audits of a key that's 50 ms old are clean, and 9 of an hour-old key all find replica 0 stale. The old key still gets [0] at 0.009. With the ages swapped, the stale key gets all three. It's the margin's rule as asked for, but README.md only warns of hiding among keys "of their age".
6. **Of two writes in one tick of the clock, the first can be lost unseen.** Trained, two followed writes of "cart" have the same time. The first reaches only replica 2, and the second only replica 0. A second later the choice is [0] at 0.001. Holders allow that either could be the newer, but overdue replicas go by the order of the reports, as NOTES.md says.
7. **Some costs are above what README.md would suggest.** A target of 0.00001 needs a `write_window` of about 100,000, and a choice then takes about 2 ms, which is longer than the quickest read. At a million it takes 40 ms. Where every write reaches only one of 25 replicas, memory levels off at 190 MB, and the table's "all lost" says 155. With 3 replicas and lost writes of 1 KB keys, it's 1.1 GB, with pauses of 0.45 s.
