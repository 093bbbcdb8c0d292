# Notes

## Open questions about the spec
- Should a probability that's 1 but for rounding count as 1? I took it that it doesn't, since only 0
  was asked for. So a case with a probability of 1 + 1e-13 is refused, even if the other action's
  -1e-13 counts as 0. And at 1 - 1e-13, the gain's interval allows for the old rules' other actions.

## Rules that must always hold
1. Every case that I offer is either counted in exactly one row or the default, or listed as refused.
   The counts add up, and each position is that case's place among all that I offered.
2. A case in which the proposed action had no chance is reported as unsupported, and no estimate
   speaks for it. An estimate that leaves cases out says so, and the overall one is complete only if
   it speaks for every case that I offered.
3. A row that the logs have no evidence for is named, and gets no number.
4. The estimate is of what the table would have earned, whichever actions the old rules favored, and
   however finely the table is divided.
5. Thin evidence never looks certain, however many rows it's spread over: the interval is wide or
   unknown, and I'm warned if a few cases dominate.
6. No weight is capped unless I ask, and I'm told of every one that is.
7. A gain that has shrunk by over a twentieth because rows were left out never looks certain.
8. Coming back isn't fresh evidence. If actions are drawn once and every case names its customer,
   repeating the whole log changes only counts and lists of cases, rounding aside.
9. If no two cases share a customer, every figure and warning is as it is with no names, however
   actions were drawn.
10. Evidence from a few customers never looks certain, however many cases and rows it's spread over.
11. Asking for a projection changes no other figure, count or warning.
12. Expecting twice as many cases doubles each projected gain and the ends of its interval, rounding
    aside.
13. No projection speaks for cases that its estimate leaves out, whatever the reason.
14. A probability that counts as 0 gives the same report as 0.
15. Drawn once, with every customer named, repeating a log adds or removes no interval or warning,
    even at a tie.

## Other rules that a user would notice
- `Replay.size` counts only the cases that were accepted, as a report's counts do. The printed note
  on a partial overall estimate counts the refused ones too, as in "Covers only 100 of 101 cases".
- Facts, actions and customers' names are compared exactly, so "Gold" isn't "gold", and a space is a
  name. A blank fact passes only `:is_blank`.
- A case is refused if the table tests one of its facts as the wrong kind, or compares a NaN, even
  in a row that the case doesn't reach.
- A case is refused if its own action had no chance, or its reward is outside a `reward_range` that
  was given.
- So that nothing overflows, a reward has to be within 1e100 of 0.
- Probabilities that don't count as 0 are used as they're logged, and aren't rescaled to add up to 1.
- With no `reward_range`, the range is the whole log's, with unsupported cases but not refused ones.
  There are then no intervals if all those rewards are equal. Nor has an estimate any if 1 over its
  heaviest customer's uncapped share rounds to too few (fewer than 6 at 95%, and 8 at 99%).
- Where every row has plenty of evidence, the overall intervals are at most a tenth wider than those
  of the rows' average would be.
- An estimated or logged reward, and a reward's interval, stay inside the report's range of rewards.
  An interval is stretched to reach a capped estimate that falls outside it.
- The gain's interval is for what each side earns on average on such cases, so it counts the old
  rules' luck in this log as noise too. That's given that their rows had evidence.
- The whole customer that an interval allows for has the weight of their cases that agreed, and
  their other cases count only for themselves. Cases that "could easily have been missed together"
  go by each case's own chance if it had its own draw, so many visits make a customer harder to miss.
- A cap doesn't change the shrinkage, and it's warned of even if the estimate has no intervals anyway.
- A figure that's within about 1e-9 of the limit for a warning or an interval is taken to be on it, so
  that rounding can't break a tie. A shrinkage of just a twentieth, a customer with just half of the
  weighted rewards, and weights that are off by just 5% or just three standard deviations aren't warned
  of. A half rounds up, both for the effective cases and for 1 over the heaviest customer's share.
- A cap is compared with 1 over a case's chance, so it cuts the same cases overall as in the rows.
- Effective cases are worked out from each customer's capped weights, and rounded before they're
  compared with `min_effective_cases`.
- A customer's part of the weighted rewards ignores each case's sign, so a refund doesn't cancel a
  sale.
- If customers tie for the largest share, a warning gives the one who comes first, going row by row.
  Rounding can break such a tie.
- Drawn for each case, naming customers changes no estimated reward, gain or shrinkage, nor the
  warning that the weights don't add up. Drawn once, it changes no row's own reward or gain.
- The weights "don't add up" if they miss the number of cases by over 5%, counting only the rows that
  are off by more than three standard deviations. Rows with under a quarter of the cases count as one
  row, apart from any that's further off than its own chances could explain. The deviation goes by the
  cases that agreed, so if those were all certain to, any others can cause the warning. Drawn once, the
  deviations of a customer's cases add up, across the rows that count as one too.
- If a row has a quarter of the cases that were offered and half of those are unsupported, its gain is
  multiplied by an eighth of the expected cases. The whole leaves out the rows with no evidence too.
- The printed rewards and gains have enough decimal places to show two digits of the narrowest
  interval. They have more, up to six, if the largest logged or estimated reward needs them to show
  two digits, ignoring signs. So 9.96 can print as 10. A figure that rounds to 0 has no minus sign.
- The projected columns' decimal places show two digits of their narrowest interval. A projected gain
  with no interval goes by what its line's other figures do, times its expected cases.
