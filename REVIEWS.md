# Reviews

## 2027-01-07, at 5c80a10
Options are the defaults unless they're given.

### Bugs
1. **Adding the package as README.md says ends in failure.**
   - Input: `stet new app tool`, and in that folder `stet add PATH/TO/A/CLEAN/CLONE numerics/lostdigits`.
   - Right: `add: passed.` and exit code 0, since it's every user's first step. The same command gives that for 6fb06c5, just before known inputs were added.
   - Seen: `add: NOT READY`, after ten minutes on a busy machine. A second new project got the same from the cache, with exit code 3. It prints `search/known.stet:44: this claim is false. Fails when inputs = [2, 1]` (also lines 49 and 55, "for any types that meet its traits"), `search/several/phases.stet:181: not proved`, and that a build "may be rejected. Its author has to fix that."
   - The files are installed all the same. Three callers of `search` were released with them, `stet prove deps` passed, and I saw no search drop a known input that was in its domain.

2. **Cutting down a table can put a NaN in a better row, and make the worst error milder.**
   - Input: `1 - cos x` below 94.25, `2 sin²(x / 2)` above it, and NaN at 94.25 itself, which is a missed case at a switch. Search it against `2 sin²(x / 2)` in pairs, on 0 to 100, with `regions: 11`.
   - Right: 94.25 is in a "non-finite" row and is the worst input, as it is with a limit of 40 or 1,000. Rule 9 of NOTES.md says that cutting down never puts a bad input in a better row.
   - Seen: 94.25 is in a "15+ digits lost" row, and the worst error is 4,363,988,038,922,010,622 steps, at 1.0536712127723507e-8. The NaN is nowhere in the report.
   - NOTES.md does say that dropped borders aren't searched for, and the bound is still a true one. If the owner means rule 9 only for the inputs that this one search tried, it isn't a bug. README.md doesn't warn that the limit on rows changes what's found.

### For the owner to decide
README.md or NOTES.md names each of these, but they could hurt a user.
- **Should known inputs use up `Options.neighborhoods`? A list of old bugs can hide a worse new one.** Take `(ln x - ln 7.3) / (x - 7.3)`, but giving 0 at each whole number from 100 up. Search it against `ln(x / 7.3) / (x - 7.3)` in pairs, which is 1 / x at 7.3, on 1 to 1e6. With no list, all of seeds 0 to 9 find the NaN at 7.3. With the 100 known inputs 5,000, 10,000, … 500,000, none does, and seed 0 shows 7.3 in a "1+ digits lost" row, at 17,468 steps. The first 50 of them do no harm. Nothing in the report says that neighborhoods were skipped.
- **Should a few known inputs count as scattered along a stretch?** Take x + y, with both from 1 to 2, but giving NaN at the known inputs (1.1, 1.5), (1.2, 1.5), … (1.6, 1.5). The first table is one "non-finite" row from 1.0 to 2.0, for 6 bad inputs in 40,673, with none above 1.6. With only the first five listed, each has a row of one float, and the rest is accurate.
- **A reference that underflows passes without warning.** `sqrt(x * x)` against the same in pairs, on 1e-250 to 1e-200, reports 0 steps, though every result is 0 and should be x.

### Tried, with no fault found
- 174,000 pair operations against mpmath, at all magnitudes and near overflow, underflow and each change of method. None was misrounded away from a tie. Also 1,125 special cases, such as zeros, infinities and NaNs, against C's.
- The searches of the ticket's seven cases, and lists with repeats, NaNs, an infinity and -0.0.
- About 1,500 drawn searches each of one and two arguments, and 300 each of three and four. They had tiny and huge domains, options down to 0, striped and tied errors, and known inputs. None panicked. With one argument, the counts added up, no kept border moved and no table was cut too far, but 301 showed bug 2.
- The largest limits on zeros, neighborhoods and rows, and the lowest seed.
- Eight kinds of list of 100,000 known inputs, which added about 0.5 s at most, and six cheap formulas of four arguments, which each took under a second.

## 2027-01-08, at 275a0ed
The code is as it was for the review above, so this one looked elsewhere, and mostly at whether the tables for several arguments are true maps. Options are the defaults unless they're given. Bug 1 above is still there.

### Bugs
1. **With several arguments, a table condemns wide stretches that are fine, even with rows to spare.**
   - Input: `search2` of `a * (pi * x).sin()` against `a.mul(Pair.pi().mul(x).sin())`, with x from 0.5 to 7.5 and a from 1 to 2.
   - Right: narrow "15+ digits lost" rows at the whole numbers, and "under 10 steps" rows at 2.5, 3.5 and 4.5. Of 180,000 random inputs with x from 2.2 to 2.7 or from 3.3 to 3.7, none was over 9 steps off. In a `search` of sin(πx) alone, the "15+" rows add up to less than 0.01.
   - Seen: the table of x has 8 of its 40 rows, and the last is "15+ digits lost" from 1.816260858833759 to 7.5, which is four fifths of the domain. With a reference that's exactly 0 at whole numbers, seeds 0 to 9 all do that. Six of them still give it over 5.5 units when a is held at 1, and all ten do with `samples: 300_000`.
   - Second input: `a * (1 - cos x)` against `a * 2 sin²(x / 2)` in pairs, with x from 0 to 100 and a from 1 to 2. Of 800,000 random inputs within 2.5 of an odd multiple of π, none was over 3 steps off. With the defaults, 92 units are rightly "under 10 steps". With `samples: 3_000`, one row from 6.03 to 100 is "15+ digits lost". With `samples: 1_000_000`, the table has 16 rows, and none above 1e-161 is "under 10 steps". A `search` of 1 - cos x alone keeps 92 units at both settings.
   - Why it's wrong: the ticket at 7f25cad called such a table a fault, for one argument. README.md says that a bad row can take in a good stretch "that's narrow", and advises raising `samples`, which makes this worse. NOTES.md lets five like gaps join, but not where the bad inputs are too dense for it to be luck. They do thin out toward the edges of each bad stretch here, but in the first input over half of all inputs within 0.1 of 2, 3, … 7 are 10 steps off or more.

### For the owner to decide
README.md names each of these in part, but they could hurt a user.
- **Should one zero be able to use up `Options.zeros`? With several arguments, more samples can find fewer collapses.** The second input above loses every digit at 2π, 4π, … 30π. The defaults show 14 of those 15 in "15+ digits lost" rows. `samples: 1_000_000` shows two, and calls everything from 6.29 to 62.8 "1+ digits lost". The report does say that 20,713 possible zeros were left unexplored, though the reference is only zero at 16 values of x, and where it underflows near 0.
- **An overflow that both functions share passes without warning if the result is finite.** `x / sqrt(x * x + 1)` against the same in pairs, over all floats, reports 2 steps and one "under 10 steps" row, with no line about infinities. The known input 1e200 is listed as `got 0.0 for 0.0 (0 steps)`, where the answer is 1. README.md says that if both overflow, the report counts those inputs and prints a line, which is only so if the infinity reaches the result.

### Tried, with no fault found
- 96 reports of one to four arguments with no known inputs, before and after the last ticket. They're the same byte for byte, and took the same time within the noise.
- A released caller of the installed package, with all four searches, the named types and both failures. It prints what its development build does, and a pasted worst input gives its error again.
- A NaN planted at a random zero, for twelve shapes of zero. One argument found all 480, and two with one held found all 144. With other arguments varying, only the two narrowest dips, a hundredth and a thousandth as wide as their distance from 0, were ever missed.
- 90 planted peaks of error in one, two and four arguments, which were all climbed.
- 150 drawn searches of two arguments at two limits on rows, in which 37 tables were cut down. The limit changed no count of inputs or worst error, moved no border and put no input in a better row.
- About 35 everyday formulas, such as softplus, compound interest and complex division. None took over 0.8 seconds.
- Comparisons, `min` and `max` of pairs, with NaNs, both zeros and low halves.
