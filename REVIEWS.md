# Reviews

## 2027-01-09, at 60d9370
One bug, of speed. I found no wrong figure beyond the limits that README.md names.

### Bug: a long `:one_of` list takes minutes
- **Input.** A table of one row, `:one_of("id", values)`, whose values are the 20,000 texts "1000000"
  to "1019999", like a list of postcodes or accounts. The row and the default propose "offer". Five
  million cases at chance 0.5 go through `Replay.add`, and case i has the id "{1000000 + i}".
- **Right answer.** The report in a few seconds. With one value in the list, that log takes 2.3 s.
  README.md gives about two seconds for five million cases, and warns only of many rows.
- **What it did.** It took 197 s, nearly all in `add`. A million cases took 2.5 s with 1,000 values,
  20 s with 10,000 and 111 s with 50,000. The row's count of cases was right each time.
- An earlier ticket settled that "large tables need no index". I took that to be about the number of
  rows, which is the limit that README.md kept. This table has one.

### For the owner to decide
Every row proposes "offer", and a chance is that of the offer. Unless it says otherwise, the range is
given as 0 to 10, and 1,000,000 cases are expected.
1. **Refused cases are projected as if they were like the rest** (the open question in NOTES.md).
   Offer the 400 cases of the ticket's case 1, and 400 that are refused for earning 11. Expect 800.
   The whole "Covers only 400 of 800 cases", but its projected gain is 1,800, which is 2.25 on all
   800. With 400 unsupported cases in their place, it would be 900. The only printed hint is "in the
   same mix as those counted".
2. **A diluted shrinkage now gives a sure-looking total.** It's settled as built, but that was before
   projections. A default has 20,000 cases at chance 0.5, of which half got the offer, and all earned
   0. There are 1,000 rows of one case at chance 0.5, of which half got it and earned 10, and the rest
   0. The projected gain is 0 (-1,427 to 2,853), with only the note that 500 cases are left out. The
   truth for the covered cases is 119,048, and a default alone gives 238,095 for the whole log.
3. **Naming customers but leaving `drawn` unset can hide a gain.** There are 200 customers of ten
   cases, with a row each, drawn once at chance 0.5. The offer earns 10, and nothing earns 0. The
   projected gain is 0 (-149,787 to 149,787), where the truth for the covered cases is 2,500,000. It
   warns that the weights are off. With `:per_customer`, it says that the gain is understated.
4. **With no `reward_range`, an untried kind of case is taken to earn like the rest.** Of 1,000 cases
   at chance 0.5, 500 got the offer and 300 of those earned 10, as did 200 of the others. Forty more,
   at chance 0.01, got nothing and earned 0. The projected gain is 1,192,308 (377,538 to 1,802,597),
   complete and with no warning. If the offer would lose 100 on those forty, the truth is about
   -2,900,000. A range of -100 to 10 allows for that. This too was settled before projections.
5. **Does rule 8's "rounding aside" cover losing the intervals?** Take 22 customers of one case, drawn
   once, with no range. In order, nine got the offer at chance 0.5 and one at 0.25, and nine didn't
   at 0.5 and three at 0.25. The first four of each nine earned 10, as did the first of the one and of
   the three. The heaviest share is just 2/11. Repeated 1 to 6, 9, 11 or 12 times, the log has
   intervals, and repeated 7, 8 or 10 times, it has none. Rounding also decides the warning about the
   weights when they're off by just 5%. I only saw this at exact ties.
6. **Printing.** A gain that rounds to 0 from below prints as "-0" or "-0.00". And a wide range can
   round a whole line away: with a range of 0 to 5,000, a logged reward of 0.3, an estimate of 0.4
   and a gain of 0.1 all print as 0, beside a projected gain of 3000 on 30,000 cases.

### What I tried
All of it was through callers that aren't committed.
- The ticket's seven cases, and README.md's examples from another package. All are as written.
- The least and most expected cases, an empty log, equal rewards, rewards of 1e100, chances down to
  5e-324, caps of 1 and infinity, and names that are empty, repeated, wide or have line breaks.
- 60,000 drawn logs, each also shuffled, rescaled with its sign flipped, repeated if drawn once, given
  unique names, given an empty row, and run with no projection. None gave a panic or a NaN, and none
  changed but for 34 at exact ties, as in 5.
- 2,000 drawn worlds with a known answer, of 200 logs each, with up to 150 rows, uneven customers,
  both ways of drawing and a given range. In none did an overall 95% interval miss 18 times or more.
- Two million cases with many ties took 1.3 s. A thousand rows of `:equals` and a million cases took
  16 s, where README.md has about seven.

## 2027-01-09, at 20a8fe7
A second look at the same code, so all of the above still stands. One small bug, in printing.

### Bug: rewards that are equal but for rounding are printed as whole numbers
- **Input.** A default alone proposes "offer", with no options. There are 1,000 cases at chance 0.5,
  and the first 500 got the offer. Each earned 0.35, but the last one's reward was worked out as
  `10.35 - 10.0`, which is 0.34999999999999964.
- **Right answer.** The logged reward and the estimate print as 0.35, as they do if the last case
  earned a plain 0.35. The report's fields have that figure.
- **What it did.** Both lines print a logged reward of 0 and an estimate of 0, with the interval
  "0 to 0", above a note that rewards are from 0.34999999999999964 to 0.35. Likewise 2.5 printed as
  "3 to 3". I saw it only with no `reward_range`, and every reward the same but for rounding.

### For the owner to decide
Every row proposes "offer", and a chance is that of the offer. Intervals are at 95%.
1. **An offer that drives customers away can be projected as a sure gain.** A default alone has 400
   customers, drawn once at chance 0.5, and a range of 0 to 10. The 200 who got the offer came eight
   times, and earned 9 in four of them. The others came ten times, and earned 10 in four. So the offer
   earns 36 a customer, and nothing earns 40. Over 1,000,000 cases, the projected gain is 277,778
   (188,446 to 384,969), with no warning. That's what the ticket defines, but README.md doesn't say
   that it assumes the action has no effect on how many cases there are.
2. **With three actions, one random number for each customer isn't enough.** There are 400 rows of ten
   customers with two cases each, drawn once, and a range of 0 to 1. A customer's number picks among
   "nothing", "offer" and "mail", in that order. The offer's chance is always 0.2. That of nothing is
   0.2, but 0.6 in the second case of an even row. Whatever the action, a case earns 1 with odds of
   0.2 in an even row and 0.8 in an odd one, so the true gain is 0. The gain averaged 0.017, and its
   interval shut out 0 in 70 of 300 logs, with no warning. With "offer" first in the order, it did in
   4. With five customers a row, the reward's interval missed in 197, though those logs had a warning.
   A ticket asked for a customer's highest chance, but README.md says that one number justifies that.
3. **A shrinkage under a twentieth can still be more than the interval allows for.** There are 500
   cases, dealt in turn to 40 rows, at chance 0.1, with a range of 0 to 1. The offer earns 0 and
   nothing earns 1, so the plan gains -0.9. The gain averaged -0.863, and its interval missed in 842
   of 2,000 logs, with no warning. The twentieth is settled, and NOTES.md has "given that their rows
   had evidence". But README.md's limits name only the case where a large row dilutes the shrinkage.
4. **With no `reward_range`, long-tailed rewards miss with far more than "ten or so cases".** A default
   alone has 2,000 cases at chance 0.5, whose rewards follow the 80/20 rule (Pareto, with shape 1.16).
   The reward's interval missed in 652 of 2,000 logs, with no warning. With 200 cases, where one in
   1,000 earns 2,000 and a tenth earn 20, it missed in 1,296. The gain's interval held in both.
5. **One order can decide the gain with no warning, if it didn't agree.** A default alone has 2,000
   cases at chance 0.5, and no range. Of the 1,000 that got the offer, 100 earned 20. One of the others
   earned 50,000, and the rest 0. The gain is -24 (-119 to 137), and would be 1 without that order.
   The ticket's warning looks only at the cases that agreed.
6. **A chance that's 0 but for rounding counts as support.** Forty of 1,040 cases have the chance
   `1.0 - 0.7 - 0.3`, which is 6e-17. The estimate is complete, with no warning, though its interval
   allows for them. With a chance of 0 it's partial, and lists them.
7. **Rounding can make a sure gain of rewards that share nine digits.** Five million cases at chance
   0.3 earn 1e9 plus 0.1 or 0.7, whatever the action. The gain is 0.0021 (0.0017 to 0.0025). With 1e7
   or less in place of 1e9, it's 0.00001, give or take 0.0004. I doubt that a real log is like that.

### What I tried
All of it was from another package, which isn't committed.
- A search that changed a world step by step to make its intervals miss, from about 70 starts. It
  scored a row's own intervals as well as the whole's, with both ways of drawing, and rows that propose
  different actions to one customer. The worst was 6% for a reward, and 5% for a row's gain. The whole's
  gain missed far more often, but only with thin rows, as in 3 above and in the last review's 2.
- One kind of case never tried and another seldom. The worst was 10%, as README.md says.
- Speed at other shapes: five million customers, one customer with every case, long names, 20,000
  rows, caps that cut millions, sorted and tied chances, and half of the cases refused. Each took
  under ten seconds, but for 17 s with chances of 1e-310. Five million customers took 1.3 GB.
- Reporting halfway and carrying on, copying a replay, and 200,000 cases in a caller's own test.
- The least and most `min_effective_cases`, and confidences next to 0 and 1.
- `stet prove deps` in a caller, which gets no saved proofs. It proved all 86 claims.
