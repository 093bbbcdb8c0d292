# Notes

## Open questions about the spec
There are none.

## Rules that must always hold
1. Every case that I offer is either counted in exactly one row or the default, or listed as refused.
   The counts add up, and each position is that case's place among all that I offered.
2. A case in which the proposed action had no chance is reported as unsupported, and a row that the
   logs have no evidence for is named, and gets no number. No estimate or projection speaks for such
   cases, or for any others that the estimate leaves out. An estimate that leaves cases out says so,
   and the overall one is complete only if it speaks for every case that I offered.
3. The estimate is of what the table would have earned, whichever actions the old rules favored, and
   however finely the table is divided.
4. Thin evidence, or evidence from a few customers, never looks certain, however many cases and rows
   it's spread over: the interval is wide or unknown, and I'm warned if a few cases dominate.
5. No weight is capped unless I ask, and I'm told of every one that is.
6. A gain that has shrunk by over a twentieth because rows were left out never looks certain.
7. Coming back isn't fresh evidence. If actions are drawn once and every case names its customer,
   repeating the whole log changes only counts and lists of cases, rounding aside. It adds or removes
   no interval or warning, even at a tie.
8. If no two cases share a customer, every figure and warning is as it is with no names, however
   actions were drawn.
9. Asking for a projection changes no other figure, count or warning. Expecting twice as many cases
   doubles each projected gain and the ends of its interval, rounding aside.
10. A probability that counts as 0 gives the same report as 0.

## Other rules that a user would notice
Cases
- Only a probability near 0 is rounded. One that's over 1 by any amount is refused, even if another
  action's -1e-13 counts as 0. The rest are used as they're logged, and aren't rescaled to add up to
  1, so at 1 - 1e-13 the gain's interval allows for the old rules' other actions.
- Facts and actions are compared exactly, so "Gold" isn't "gold". A space is a customer's name.
- A case is refused if the table tests one of its facts as the wrong kind, or compares a NaN, even
  in a row that the case doesn't reach.
- So that nothing overflows, a reward has to be within 1e100 of 0.
- A case with several faults is refused for the first of these: its reward, its probabilities, its
  own action having had no chance, and its facts.
- `Replay.size` counts only the cases that were accepted, as a report's counts do.

Estimates and intervals
- The log's own range of rewards includes those of the unsupported cases.
- With the log's own range, an estimate has no intervals if 1 over its heaviest customer's uncapped
  share rounds to too few, which is fewer than 8 at 99%. A half rounds up.
- Where every row has plenty of evidence, the overall intervals are at most a tenth wider than those
  of the rows' average would be.
- An estimated or logged reward, and a reward's interval, stay inside the report's range of rewards.
  An interval is stretched to reach a capped estimate that falls outside it.
- The gain's interval is for what each side earns on average on such cases, so it counts the old
  rules' luck in this log as noise too. That's given that their rows had evidence.
- The whole customer that an interval allows for has the weight of their cases that agreed, and
  their other cases count only for themselves. Cases that "could easily have been missed together"
  go by each case's own chance if it had its own draw, so many visits make a customer harder to miss.
- A cap is compared with 1 over a case's chance, so it cuts the same cases overall as in the rows.
- Drawn for each case, naming customers changes no estimated reward, gain or shrinkage, nor the
  warning that the weights don't add up. Drawn once, it changes no row's own reward or gain.

Warnings
- A cap doesn't change the shrinkage, and it's warned of even if the estimate has no intervals anyway.
- Effective cases are worked out from each customer's capped weights.
- A figure that's just on a warning's limit isn't warned of. That goes for a shrinkage of a twentieth,
  a customer with half of the weighted rewards, and weights that are off by 5% or by three standard
  deviations.
- If customers tie for the largest share, a warning gives the one who comes first, going row by row.
  Rounding can break such a tie.
- The weights "don't add up" if they miss the number of cases by over 5%, counting only the rows that
  are off by more than three standard deviations. Rows with under a quarter of the cases count as one
  row, apart from any that's further off than its own chances could explain. The deviation goes by the
  cases that agreed, so if those were all certain to, any others can cause the warning. Drawn once, the
  deviations of a customer's cases add up, across the rows that count as one too.

Printing
- The note on a partial overall estimate counts the refused cases too, as in "Covers only 100 of 101
  cases".
- The rewards and gains have enough decimal places to show two digits of the narrowest interval. They
  have more, up to six, if the largest logged or estimated reward needs them to show two digits,
  ignoring signs. So 9.96 can print as 10. A figure that rounds to 0 has no minus sign.
- The projected columns' decimal places show two digits of their narrowest interval. A projected gain
  with no interval goes by what its line's other figures do, times its expected cases.
