# Notes

## Open questions about the spec
None.

## Rules that must always hold
Every rule on this page holds for any number of arguments, unless it says otherwise.

1. An error is the exact number of steps from my result to the rounded reference, and it's 0 only if they're equal.
2. A NaN or an infinity where the answer is finite outranks every other error.
3. If I run a reported input again, I get the reported error. The same search gives the same report.
4. The report's worst error is never milder than that of any input that was tried, known ones included, and it's only ever called a lower bound.
5. My function is never called with an argument outside the domain that I gave for it.
6. Each table covers its argument's whole domain, with no gap or overlap, and its counts add up to the report's. Each row shows the worst that was seen in it, so no bad input is in a better row, even after cutting down.
7. The pair functions are right to the last digit of a float, at any magnitude, apart from the near ties that README.md describes.
8. A table never has more rows than I allowed, and if it had to be cut down, it's at most one short. Up to 200 rows, that limit never changes what a search finds.
9. If both functions gave the same infinity at an input that was tried, the report says so, and its count is exact.
10. Each known input that's inside the domain is tried, whatever the options are, and listed once, where I first gave it.
11. A list of known inputs never makes a search find less. It tries every input that it would without the list, so its worst error is never milder.
12. Adding the package as README.md says succeeds.

## Other rules
### Errors and printing
- As results, -0.0 and 0.0 are equal, and so 0 steps apart.
- A report prints a whole number with a point, as in `-0.0`.
- Known inputs print between the worst inputs and the tables. An empty list has no heading.

### Rows
- A row's grade is that of its worst error: under 10 steps, from 10, from 10^8, from 10^15 (which takes in a NaN for an infinity), or non-finite.
- A short stretch of better inputs between two bad ones is shown as part of the bad row. A short stretch of unjudged inputs joins the row around it, even an accurate one, and is counted in its `unjudged`.
- With one argument, a very bad input that's met while finding a border sets the grade of its whole row.
- With several arguments, a better stretch between two bad ones joins them if it's under a 64th of the table's width. Any better stretch, even at an end, joins if five or more such gaps are about as wide. Neither happens if README.md's rule on thickly bad sides keeps it.
- With several arguments, values between two rows that weren't tried go to the worse row.
- When a table is cut down, the first and last rows can give way like any other, and every grade is worse than "unjudged". Of equally wide rows, the one with the lowest inputs gives way first. A joined row is as wide as its parts together, and may give way again. The borders that are left don't move.

### Zeros
- Each end of a stretch where the reference is zero or NaN counts as a zero. So does a pole or a jump where its sign changes.
- Any dip of the reference toward zero is a possible zero, and counts toward `Options.zeros` and `zeros_skipped`. A zero that the first samples don't hint at counts toward neither.
- If there are more possible zeros than the limit, or than an argument's share of it, half of those followed are the nearest in size to 1. The rest are changes of sign, chosen at random, and then the deepest dips.
- With several arguments, the share of the limit that one doesn't need goes to the rest. Once no argument has a different zero left, zeros are followed again until the limit or the hints run out.
- With several arguments, one that has fewer than 32 floats has no zeros looked for along it.

### Known inputs
- A known input counts only once if the search meets it too. It's outside if any of its arguments is.
- Known inputs don't hint at zeros, and add nothing to a row's width.
- Each known input with an error of a step or more is a neighborhood of its own, unless it's non-finite and so can't get worse. If there are too many, half of those chosen have the largest errors, and the rest stand out most.
- If a list adds any input, the borders are found again from all of the samples. So a very bad input that set the grade of a whole row may then get a row of its own.
- A search that fails with `NothingJudged` has no report, so it lists and counts no known input.
