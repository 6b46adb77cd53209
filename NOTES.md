# Notes

## Open questions about the spec
- **Which functions?** The spec says "a floating-point function". We take one F64 in and one F64 out, over a closed interval. A function of several arguments is searched one argument at a time, and F32 isn't supported.
- **What does "between" count?** We count steps, so equal floats are 0 apart and neighbors are 1 apart. The two zeros are the same result.
- **What if the reference isn't finite?** The spec doesn't say. An infinity is one step past the largest float. A NaN result where the reference is infinite ranks above any number of steps, and below a non-finite result where the reference is finite. Where the reference is NaN, the input is counted as unjudged, and never as right or wrong.
- **Which zeros?** "Near zeros" could mean the input 0, or the inputs where the function is 0. We try both.
- **Should a report warn where both functions overflow?** Two equal infinities are 0 steps apart. So sqrt(x * x + 1), against the same formula in pairs, is "under 10 steps" over all floats, though it gives infinity from 1.4e154 on. A report could count such inputs, as it does the unjudged ones.
- **How hard should it look for zeros?** It follows those that the first samples hint at, once. With roots at 1.3 and 1.30001 it follows only one, and `zeros_skipped` is 0. A second pass would find the other, for more inputs.

## Rules that must always hold
1. An error is the exact number of steps from my result to the rounded reference, and it's 0 only if they're equal.
2. A NaN or an infinity where the answer is finite outranks every other error.
3. If I run a reported input again, I get the reported error. The same search gives the same report.
4. The worst error that the search saw is never hidden, and it's only ever called a lower bound.
5. My function is never called outside the domain that I gave.
6. The table covers my whole domain, with no gap or overlap, and each row shows the worst that was seen in it.
7. The pair functions are right to the last digit of a float, at any magnitude, apart from the near ties that README.md describes.
8. The table never has more rows than I allowed, and if it had to be cut down, it's at most one short.
9. Cutting down never puts a bad input in a better row.

## Other rules
- -0.0 and 0.0 are different inputs, so a domain that starts at 0.0 leaves out -0.0.
- A report prints a whole number with a point, as in `-0.0`, so that any input can be pasted into a program.
- A search calls each function once for each input that it tries.
- Of equal errors, the one with the lowest input comes first.
- `worst_inputs` leaves out unjudged inputs. Its entries are often neighboring floats, so the table is the place to see separate trouble spots.
- A row's grade is that of its worst error: under 10 steps, from 10, from 10^8, from 10^15 (which takes in a NaN for an infinity), or non-finite.
- A short stretch of better inputs between two bad ones is shown as part of the bad row. A short stretch of unjudged inputs joins the row around it, even an accurate one, and is counted in its `unjudged`. A bad input is never shown in a better row.
- When a table is cut down, the first and last rows can give way like any other, and every grade is worse than "unjudged". Of equally wide rows, the one with the lowest inputs gives way first. A joined row is as wide as its parts together, and may give way again. The borders that are left don't move.
- Each end of a stretch where the reference is zero or NaN counts as a zero. So does a pole or a jump where its sign changes.
- Any dip of the reference toward zero is a possible zero, and counts toward `Options.zeros` and `zeros_skipped`.
- If there are more possible zeros than the limit, half of those followed are the nearest in size to 1. The rest are changes of sign, chosen at random, and then the deepest dips.
