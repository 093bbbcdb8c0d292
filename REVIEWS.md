# Reviews

## 2027-01-09, at 60d9370
One bug, of speed. I found no wrong figure beyond the limits that README.md names.

### Bug: a long `:one_of` list takes minutes
- **Input.** A table of one row, `:one_of("id", values)`, whose values are the 20,000 texts "1000000"
  to "1019999", like a list of postcodes or accounts. The row and the default propose "offer". Five
  million cases at chance 0.5 go through `Replay.add`, and case i has the id "{1000000 + i}".
- **Right answer.** The report in a few seconds. With one value in the list, that log takes 2.3 s.
  README.md gives about two seconds for five million cases, and warns only of many rows.
- **What it did.** It took 197 s, nearly all in `add`. A million cases took 2.5 s with 1,000 values,
  20 s with 10,000 and 111 s with 50,000. The row's count of cases was right each time.
- An earlier ticket settled that "large tables need no index". I took that to be about the number of
  rows, which is the limit that README.md kept. This table has one.

### For the owner to decide
Every row proposes "offer", and a chance is that of the offer. Unless it says otherwise, the range is
given as 0 to 10, and 1,000,000 cases are expected.
1. **Refused cases are projected as if they were like the rest** (the open question in NOTES.md).
   Offer the 400 cases of the ticket's case 1, and 400 that are refused for earning 11. Expect 800.
   The whole "Covers only 400 of 800 cases", but its projected gain is 1,800, which is 2.25 on all
   800. With 400 unsupported cases in their place, it would be 900. The only printed hint is "in the
   same mix as those counted".
2. **A diluted shrinkage now gives a sure-looking total.** It's settled as built, but that was before
   projections. A default has 20,000 cases at chance 0.5, of which half got the offer, and all earned
   0. There are 1,000 rows of one case at chance 0.5, of which half got it and earned 10, and the rest
   0. The projected gain is 0 (-1,427 to 2,853), with only the note that 500 cases are left out. The
   truth for the covered cases is 119,048, and a default alone gives 238,095 for the whole log.
3. **Naming customers but leaving `drawn` unset can hide a gain.** There are 200 customers of ten
   cases, with a row each, drawn once at chance 0.5. The offer earns 10, and nothing earns 0. The
   projected gain is 0 (-149,787 to 149,787), where the truth for the covered cases is 2,500,000. It
   warns that the weights are off. With `:per_customer`, it says that the gain is understated.
4. **With no `reward_range`, an untried kind of case is taken to earn like the rest.** Of 1,000 cases
   at chance 0.5, 500 got the offer and 300 of those earned 10, as did 200 of the others. Forty more,
   at chance 0.01, got nothing and earned 0. The projected gain is 1,192,308 (377,538 to 1,802,597),
   complete and with no warning. If the offer would lose 100 on those forty, the truth is about
   -2,900,000. A range of -100 to 10 allows for that. This too was settled before projections.
5. **Does rule 8's "rounding aside" cover losing the intervals?** Take 22 customers of one case, drawn
   once, with no range. In order, nine got the offer at chance 0.5 and one at 0.25, and nine didn't
   at 0.5 and three at 0.25. The first four of each nine earned 10, as did the first of the one and of
   the three. The heaviest share is just 2/11. Repeated 1 to 6, 9, 11 or 12 times, the log has
   intervals, and repeated 7, 8 or 10 times, it has none. Rounding also decides the warning about the
   weights when they're off by just 5%. I only saw this at exact ties.
6. **Printing.** A gain that rounds to 0 from below prints as "-0" or "-0.00". And a wide range can
   round a whole line away: with a range of 0 to 5,000, a logged reward of 0.3, an estimate of 0.4
   and a gain of 0.1 all print as 0, beside a projected gain of 3000 on 30,000 cases.

### What I tried
All of it was through callers that aren't committed.
- The ticket's seven cases, and README.md's examples from another package. All are as written.
- The least and most expected cases, an empty log, equal rewards, rewards of 1e100, chances down to
  5e-324, caps of 1 and infinity, and names that are empty, repeated, wide or have line breaks.
- 60,000 drawn logs, each also shuffled, rescaled with its sign flipped, repeated if drawn once, given
  unique names, given an empty row, and run with no projection. None gave a panic or a NaN, and none
  changed but for 34 at exact ties, as in 5.
- 2,000 drawn worlds with a known answer, of 200 logs each, with up to 150 rows, uneven customers,
  both ways of drawing and a given range. In none did an overall 95% interval miss 18 times or more.
- Two million cases with many ties took 1.3 s. A thousand rows of `:equals` and a million cases took
  16 s, where README.md has about seven.
