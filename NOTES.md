# Notes

## Open questions about the spec
- **What does the overall estimate cover when some cases have no evidence?** Here, only the cases
  that have it, and the estimate is then marked as partial. Nothing is filled in for the others.
- **What if two rows match a case?** Here, the first one takes it.
- **How few are "a few cases"?** Here, fewer than 30 effective cases, which the caller can change.
  The warning is about weights. One huge reward widens the interval, but doesn't cause a warning.

## Rules that must always hold
1. Each case belongs to exactly one row or the default, and the counts add up.
2. A case in which the proposed action had no chance is reported as unsupported, and no estimate
   speaks for it. An estimate that leaves cases out says so.
3. A row that the logs have no evidence for is named, and gets no number.
4. The estimate is of what the table would have earned, whichever actions the old rules favored.
5. Thin evidence never looks certain: the interval is wide, and I'm warned if a few cases dominate.
6. No weight is capped unless I ask, and I'm told of every one that is.
