# Notes

## Open questions about the spec
None.

## Rules that must always hold
1. An error is the exact number of steps from my result to the rounded reference, and it's 0 only if they're equal.
2. A NaN or an infinity where the answer is finite outranks every other error.
3. If I run a reported input again, I get the reported error. The same search gives the same report.
4. The worst error that the search saw is never hidden, and it's only ever called a lower bound.
5. My function is never called with an argument outside the domain that I gave for it.
6. Each table covers its argument's whole domain, with no gap or overlap, and each row shows the worst that was seen in it.
7. The pair functions are right to the last digit of a float, at any magnitude, apart from the near ties that README.md describes.
8. A table never has more rows than I allowed, and if it had to be cut down, it's at most one short.
9. Cutting down never puts a bad input in a better row.
10. If both functions gave the same infinity at an input that was tried, the report says so, and its count is exact.
11. Every table accounts for every input that was tried. Its counts add up to the report's, and its worst row shows the report's worst error.
12. Each known input that's inside the domain is tried, whatever the options are, and listed once, where I first gave it.
13. The report's worst error is never milder than that of a known input that it lists, and neither is any row that holds that input.
14. Up to 200 rows, the limit on rows never changes what a search finds.
15. A list of known inputs never makes a search find less. It tries every input that it would without the list, so its worst error is never milder.
16. Adding the package as README.md says succeeds.

## Other rules
- A function has one to four F64 arguments, and F32 isn't supported. Every rule holds for any number of them, unless it says otherwise.
- Inputs are ordered by their first argument, then by the second, and so on, with -0.0 before 0.0.
- The limit on rows is for each table. The other limits are for the whole search.
- Among equal infinities, the nearest to zero is the input whose largest argument, ignoring signs, is smallest. Of several, it's the lowest input.
- With several arguments, borders needn't be exact, and bad inputs that are scattered among good ones all along a stretch make one bad row.
- With several arguments, a better stretch between two bad ones joins them if it's under a 64th of the table's width. Any better stretch, even at an end, joins if five or more such gaps are about as wide. Neither happens if it's more than 32 samples wide and the stretches beside it are thickly bad, by README.md's rule. Values between two rows that weren't tried go to the worse row.
- With the defaults, a search of a cheap formula takes two seconds at most.
- Equal floats are 0 steps apart, and neighbors are 1 apart. As results, the two zeros are the same.
- An input where both functions give the same infinity is still judged, at 0 steps. Counting it changes nothing else in a search.
- -0.0 and 0.0 are different inputs, so a domain that starts at 0.0 leaves out -0.0.
- A report prints a whole number with a point, as in `-0.0`, so that any input can be pasted into a program.
- A search calls each function once for each input that it tries.
- Of equal errors, the one with the lowest input comes first.
- `worst_inputs` leaves out unjudged inputs. Its entries are often neighboring floats, so the table is the place to see separate trouble spots.
- A row's grade is that of its worst error: under 10 steps, from 10, from 10^8, from 10^15 (which takes in a NaN for an infinity), or non-finite.
- With one argument, a very bad input that's met while finding a border sets the grade of its whole row.
- A short stretch of better inputs between two bad ones is shown as part of the bad row. A short stretch of unjudged inputs joins the row around it, even an accurate one, and is counted in its `unjudged`. A bad input is never shown in a better row.
- When a table is cut down, the first and last rows can give way like any other, and every grade is worse than "unjudged". Of equally wide rows, the one with the lowest inputs gives way first. A joined row is as wide as its parts together, and may give way again. The borders that are left don't move.
- Each end of a stretch where the reference is zero or NaN counts as a zero. So does a pole or a jump where its sign changes.
- Zeros are looked for once. One that the first samples don't hint at isn't counted in `zeros_skipped`.
- Any dip of the reference toward zero is a possible zero, and counts toward `Options.zeros` and `zeros_skipped`.
- With several arguments, the limit on zeros is divided evenly among them, and what one doesn't need goes to the rest. Only when no argument has a different zero left is one followed again, which goes on until the limit or the hints run out. An argument with fewer than 32 floats has no zeros looked for along it.
- If there are more possible zeros than the limit, or than an argument's share of it, half of those followed are the nearest in size to 1. The rest are changes of sign, chosen at random, and then the deepest dips.
- A known input counts like any other tried input, and only once if the search meets it too. Accurate and unjudged ones are listed, and `worst_count` doesn't shorten the list.
- A known input is outside if any argument is outside its domain, as a NaN or an infinity always is. One that's given twice counts once in `known_outside`. A search that fails with `NothingJudged` has no report, so it lists and counts nothing.
- Known inputs don't hint at zeros, and add nothing to a row's width. Each one with an error of a step or more is a neighborhood of its own, unless it's non-finite and so can't get worse. If there are too many, half of those chosen have the largest errors, and the rest stand out most.
- If a list adds any input, the borders are found again from all of the samples. So a very bad input that set the grade of a whole row may then get a row of its own.
- The list prints between the worst inputs and the tables, under `Known inputs:`, unless it's empty.
- 100,000 known inputs add two seconds at most to a search of a cheap formula.
