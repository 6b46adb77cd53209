# Reviews

## 2027-01-07, at 5c80a10
Options are the defaults unless they're given.

### Bugs
1. **Adding the package as README.md says ends in failure.**
   - Input: `stet new app tool`, and in that folder `stet add PATH/TO/A/CLEAN/CLONE numerics/lostdigits`.
   - Right: `add: passed.` and exit code 0, since it's every user's first step. The same command gives that for 6fb06c5, just before known inputs were added.
   - Seen: `add: NOT READY`, after ten minutes on a busy machine. A second new project got the same from the cache, with exit code 3. It prints `search/known.stet:44: this claim is false. Fails when inputs = [2, 1]` (also lines 49 and 55, "for any types that meet its traits"), `search/several/phases.stet:181: not proved`, and that a build "may be rejected. Its author has to fix that."
   - The files are installed all the same. Three callers of `search` were released with them, `stet prove deps` passed, and I saw no search drop a known input that was in its domain.

2. **Cutting down a table can put a NaN in a better row, and make the worst error milder.**
   - Input: `1 - cos x` below 94.25, `2 sin²(x / 2)` above it, and NaN at 94.25 itself, which is a missed case at a switch. Search it against `2 sin²(x / 2)` in pairs, on 0 to 100, with `regions: 11`.
   - Right: 94.25 is in a "non-finite" row and is the worst input, as it is with a limit of 40 or 1,000. Rule 9 of NOTES.md says that cutting down never puts a bad input in a better row.
   - Seen: 94.25 is in a "15+ digits lost" row, and the worst error is 4,363,988,038,922,010,622 steps, at 1.0536712127723507e-8. The NaN is nowhere in the report.
   - NOTES.md does say that dropped borders aren't searched for, and the bound is still a true one. If the owner means rule 9 only for the inputs that this one search tried, it isn't a bug. README.md doesn't warn that the limit on rows changes what's found.

### For the owner to decide
README.md or NOTES.md names each of these, but they could hurt a user.
- **Should known inputs use up `Options.neighborhoods`? A list of old bugs can hide a worse new one.** Take `(ln x - ln 7.3) / (x - 7.3)`, but giving 0 at each whole number from 100 up. Search it against `ln(x / 7.3) / (x - 7.3)` in pairs, which is 1 / x at 7.3, on 1 to 1e6. With no list, all of seeds 0 to 9 find the NaN at 7.3. With the 100 known inputs 5,000, 10,000, … 500,000, none does, and seed 0 shows 7.3 in a "1+ digits lost" row, at 17,468 steps. The first 50 of them do no harm. Nothing in the report says that neighborhoods were skipped.
- **Should a few known inputs count as scattered along a stretch?** Take x + y, with both from 1 to 2, but giving NaN at the known inputs (1.1, 1.5), (1.2, 1.5), … (1.6, 1.5). The first table is one "non-finite" row from 1.0 to 2.0, for 6 bad inputs in 40,673, with none above 1.6. With only the first five listed, each has a row of one float, and the rest is accurate.
- **A reference that underflows passes without warning.** `sqrt(x * x)` against the same in pairs, on 1e-250 to 1e-200, reports 0 steps, though every result is 0 and should be x.

### Tried, with no fault found
- 174,000 pair operations against mpmath, at all magnitudes and near overflow, underflow and each change of method. None was misrounded away from a tie. Also 1,125 special cases, such as zeros, infinities and NaNs, against C's.
- The searches of the ticket's seven cases, and lists with repeats, NaNs, an infinity and -0.0.
- About 1,500 drawn searches each of one and two arguments, and 300 each of three and four. They had tiny and huge domains, options down to 0, striped and tied errors, and known inputs. None panicked. With one argument, the counts added up, no kept border moved and no table was cut too far, but 301 showed bug 2.
- The largest limits on zeros, neighborhoods and rows, and the lowest seed.
- Eight kinds of list of 100,000 known inputs, which added about 0.5 s at most, and six cheap formulas of four arguments, which each took under a second.
