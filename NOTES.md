# Notes

## Open questions
- **What if too few replicas are up to meet an ordinary read's target?** SPEC.md only speaks of refusing strict reads. An answer that silently misses its target seemed worse, so the call fails, and the failure holds the safest choice for a caller who would go on.
- **Which wins when the lowest wait needs fewer replicas?** One slow, fresh replica can be the quickest way to meet a low target, while two quick ones meet a higher one. "Never fewer" wins, so the low target gets two replicas.

## Rules that must always hold
1. A strict read of mine meets every acknowledged write, or is refused. It's refused only when too few replicas are up.
2. If I ask for a lower risk, I'm never given fewer replicas.
3. I'm never told to ask a replica twice, or one that's marked down.
4. The risk that comes with a choice is never above the target that I set.
5. What the package hasn't seen, or has forgotten, never makes a read look safer.
6. When audits find more stale reads than were predicted, the margin tightens. No audit makes a risk lower than the delays alone suggest.
7. I don't wait longer than my target and these rules need.
