# lostdigits
A formula can be accurate almost everywhere and lose every digit near one value. This Stet package finds where. You give it a function of one to four F64 arguments, a domain, and a more precise version of the function, which is called the *reference*. It returns the worst inputs that it found, and a table of the regions where accuracy collapses.

A first search needs only the next three sections. [What's proved](#whats-proved) and the [fine points](#fine-points) come last.

## A first search
Add the package to your program with `stet add PATH/TO/THIS/FOLDER numerics/lostdigits`, which proves it again and takes a few minutes. Save this as first.stet in your program's folder, and run `stet run first.stet`.

```stet
import numerics/lostdigits { Domain, Pair }

fn formula(x: F64) -> F64 { (x + 1.0).sqrt() - x.sqrt() }

// The same function in pairs, and in a form that doesn't cancel.
fn reference(x: Pair) -> Pair { Pair(1.0).div(x.add(Pair(1.0)).sqrt().add(x.sqrt())) }

fn main() {
  report = lostdigits.search(formula, reference, Domain(0.0, 1e20))
  Console.print("{report}")

  // This runs the worst input again.
  Console.print("{lostdigits.measure(formula, reference, report.worst_found.input)}")
}
```

It prints:

```
Worst error: at least 4,485,585,228,861,014,016 steps
That's only a lower bound, from 95,610 of the inputs.

Worst inputs found:
  at 4503599627370496.0, got 0.0 for 7.450580596923828e-9 (4,485,585,228,861,014,016 steps)
  at 4503599627370498.0, got 0.0 for 7.4505805969238265e-9 (4,485,585,228,861,014,014 steps)
  at 4503599627370500.0, got 0.0 for 7.450580596923825e-9 (4,485,585,228,861,014,012 steps)
  at 4503599627370502.0, got 0.0 for 7.450580596923823e-9 (4,485,585,228,861,014,010 steps)
  at 4503599627370504.0, got 0.0 for 7.4505805969238215e-9 (4,485,585,228,861,014,008 steps)

from                to                       worst found                       error at least  at                   tried  unjudged
0.0                 3.9470140251290395       under 10 steps                           9 steps  3.8980328633427983  18,812         0
3.94701402512904    67108863.99999998        1+ digits lost                  67,108,863 steps  16777216.00000001   24,735         0
67108863.999999985  1095241474470519.4       8+ digits lost         997,852,292,575,059 steps  688881189439566.2    8,659         0
1095241474470519.5  100000000000000000000.0  15+ digits lost  4,485,585,228,861,014,016 steps  4503599627370496.0  43,404         0
at 4503599627370496.0, got 0.0 for 7.450580596923828e-9 (4,485,585,228,861,014,016 steps)
```

A domain is `Domain(low, high)`, with finite ends that it includes, or `Domain.all()`. Both functions have to be pure, which the compiler checks. If one panics, so does the search.

In this folder, `stet run demo/main.stet` finds the collapse in 1 - cos x and checks a fix.

## Writing a reference
A reference takes and returns a `Pair`, which is the sum of two floats and has about 32 digits. A pair has `add`, `sub`, `mul`, `div`, `neg`, `abs`, `sqrt`, `powi`, `pow`, `exp`, `expm1`, `ln`, `log1p`, `sin`, `cos`, `tan`, `atan`, `rounded` and comparisons, and `Pair.pi()` is π. To use a reference of another kind, pass `x => Pair(other(x.rounded()))`.

The search trusts the reference, so take care with these:
- **A pair can cancel too.** If the reference loses its 32 digits where the formula loses its 16, they agree and nothing is reported. Use a stable form if you know one.
- **A pair overflows and underflows where an F64 does,** and its extra digits fade below about 1e-292. If the formula and the reference both overflow, as they do in sqrt(x * x + 1) at 1e200, they agree and the error is 0 steps. The report counts those inputs in `same_infinity`, and prints a line about them, since it can't know whether the infinity is true. **It only counts an overflow in both functions if the infinity reaches the result.** x / sqrt(x * x + 1) is 0 in both at 1e200, where the answer is 1, and nothing is reported. Nor is anything if both underflow to zero, which can't be told from a true zero.
- **`Pair(0.1)` is the float 0.1.** A tenth is `Pair(1.0).div(Pair(10.0))`.
- **A true value that's within about 30 digits of halfway between two floats may be rounded the wrong way,** as e^(2^-53) is. That changes an error by one step. `pow` and `powi` can have as few as 28 right digits.

## Reading a report
An error is the number of steps, from one float to the next, between your function's result and the rounded reference. A NaN or an infinity where the reference is finite outranks every other error. An input whose reference is NaN is counted as *unjudged*, and if they all are, the search fails with `NothingJudged`.

**Every error in a report is a lower bound.** An input that wasn't tried may be worse, even in a row that looks good.

The worst inputs are often neighboring floats, so look at the table for separate trouble spots. A row is graded by its worst error. Search a row's domain again for a closer look.

A *sample* is an input that was tried, with what both functions gave there. A program can read these fields of a `Report`:
- `lower_bound` is the worst `Error` found: `:steps(n)`, `:nan_for_infinity` or `:non_finite`. Compare errors by their `rank()`.
- `worst_found` is the worst `Sample`, and `worst_inputs` has the worst few. Each has `input`, `actual`, `expected` and `error()`.
- `regions` is the table. Each `Region` has `domain`, `worst_found`, `grade()`, `tried` and `unjudged`.
- `tried`, `unjudged` and `zeros_skipped` say how much the search covered.
- `same_infinity` counts the samples where both functions gave the same infinity. `nearest_same_infinity` is the one of those that's nearest to zero, or the lowest input of a tie.
- `known_inputs` and `known_outside` are for [known inputs](#known-inputs).

## Options
A fourth argument, such as `Options { samples: 1_000_000 }`, sets the effort.

| Option | Default | Meaning |
|-|-|-|
| `samples` | 30,000 | The search begins by spreading this many inputs. If the domains have no more, it tries them all. |
| `zeros` | 200 | It follows at most this many zeros of the reference. |
| `neighborhoods` | 100 | It closes in on at most this many bad neighborhoods, and as many again around known inputs. |
| `worst_count` | 5 | It lists this many of the worst inputs. |
| `regions` | 40 | A table has at most this many rows. The limit can't be set below 11. |
| `seed` | 0 | The same seed gives the same report. |

With one argument, the defaults try about 100,000 inputs, in a fraction of a second. Ten million took 31 seconds and 1.3 GB, with a cosine as the reference. With several, the defaults try up to about 400,000, in under a second for a cheap formula. Seven million took 29 seconds and 1.9 GB, with four arguments.

## Several arguments
Holding all but one argument fixed misses the faults that need two at once. `search2`, `search3` and `search4` take a domain for each argument, and give the reference a pair for each. A domain of one float holds its argument fixed. `measure2`, `measure3` and `measure4` run one input again.

```stet
import numerics/lostdigits { Domain, Pair }

fn formula(x: F64, y: F64) -> F64 { (x + y) / 2.0 }

fn reference(x: Pair, y: Pair) -> Pair { x.div(Pair(2.0)).add(y.div(Pair(2.0))) }

fn main() {
  domain = Domain(0.0, F64.max_value())
  report = lostdigits.search2(formula, reference, [domain, domain])
  Console.print("{report.worst_found}")
  for row in report.tables[0] { Console.print("x from {row.domain.low()}: {row.grade().label}") }
}
```

It prints:

```
at (9.9792015476736e+291, 1.7976931348623157e+308), got Infinity for 8.98846567431158e+307 (non-finite)
x from 0: under 10 steps
x from 9.9792015476736e+291: non-finite
```

demo/several.stet has more examples, with three and four arguments.

The result is a `MultiReport<n>`, for n arguments. It has a `Report`'s fields, with `tables` in place of `regions`, and holds `MultiSample<n>` and `MultiRegion<n>`.
- An input is an array, so the one that prints as `(1.0, -0.0)` is `[1.0, -0.0]`. Inputs are ordered by their first argument, then by the second, and so on, with -0.0 before 0.0.
- `tables[0]` is the first argument's table. A row's `domain` is a range of that argument, and it stands for every tried input whose argument lies there, whatever the others are.
- `nearest_same_infinity` is the sample whose largest argument, ignoring signs, is smallest.
- `Options.regions` is for each table, and the other limits are for the whole search.

Keep these limits in mind:
- **A fault along a diagonal makes every row look bad.** x² - y² only cancels where x is near y, but any x has such a y, so each table is one bad row. The worst inputs show what they have in common. Search again with one argument fixed to see the fault's width.
- **A search in more dimensions is thinner.** 30,000 samples are about 170 each way for two arguments, and 13 for four, so it's likelier to miss a small fault. Borders needn't be exact either.
- **Samples can't always tell an accurate stretch from a gap between scattered bad inputs.** Scattered ones make one bad row. Bad stretches that got too few samples can be taken for a scatter, and joined with the accurate ones between them, as a·(1 - cos x) from 0 to 100 is with 3,000 samples. And if a scatter has only a few dozen bad samples, a good row may be left between two of them. For either, raise `samples`, or search a row's domain again.
- **As few as six bad known inputs can count as scattered.** Say that x + y, with both from 1 to 2, is NaN at just (1.1, 1.5), (1.2, 1.5), … (1.6, 1.5). If you list the first five, each gets a row of one float in the table of x. If you list all six, that table is one "non-finite" row from 1.0 to 2.0.

## Known inputs
A search won't meet one bad input by luck. If you have some from bug reports or earlier searches, pass them as `known`, which comes after the options:

```stet
import numerics/lostdigits { Domain }

fn formula(x: F64) -> F64 { if x == 0.7 { F64.nan() } else { x } }

fn main() {
  report = lostdigits.search(formula, x => x, Domain(0.0, 1.0), known: [0.7, 0.1, 2.0])
  for sample in report.known_inputs { Console.print("{sample}") }
  Console.print("Outside the domain: {report.known_outside}")
}
```

It prints:

```
at 0.7, got NaN for 0.7 (non-finite)
at 0.1, got 0.1 for 0.1 (0 steps)
Outside the domain: 1
```

A printed report shows the same list and count. With several arguments, each input is an array, as in `known: [[0.1, 10.0], [0.7, -0.0]]`.
- Known inputs are tried on top of what the options ask for, even if those are all 0, and count like any other tried input.
- The search closes in around the bad ones too, with an allowance of their own.
- `known_inputs` lists them in your order, even the accurate and unjudged ones, and `worst_count` doesn't shorten it. One that you give twice is listed where it first came. -0.0 and 0.0 are different inputs.
- **One that's outside the domain is neither tried nor listed,** since your function is never called there. That takes in a NaN, an infinity, and -0.0 if the domain starts at 0.0.

A list of 100,000 added about 0.1 seconds to a cheap formula's search, or 0.6 with four arguments.

## What's proved
These rules about errors are proved:
- An error is the exact number of steps, with an infinite reference as one step past the largest float. It's 0 just when the two are equal.
- A result counts as non-finite just when it's NaN or infinite and the reference is finite. That outranks every other error. A NaN for an infinity comes next, and then the most steps.
- An error's grade matches its size, and a worse error never gets a better grade.

These rules about `search` and `measure` are proved, with one to four arguments:
- A search only takes samples inside the domains, and never samples an input twice.
- Each sample in a report, or from `measure`, is what the two functions give at its input, bit for bit. `measure` keeps the input that it's given, even -0.0.
- No sample has an error above `lower_bound`, which is the error of `worst_found`. `worst_inputs` has the worst `worst_count` judged samples, from the worst down, with the lowest input of a tie first.
- `tried`, `unjudged`, `same_infinity` and `nearest_same_infinity` are exactly right for the samples that were taken.
- A table's rows cover its argument's domain in order, with no gap or overlap. Each shows its worst sample, or the lowest input of a tie, and counts its samples exactly.
- With several arguments, each table's counts add up to the report's, and its worst row shows the report's worst error.
- A table never has more rows than `Options.regions`. Cutting down drops no row if they all fit, and otherwise stops at the limit or one row short. That the report shows every row that's left is only tested.
- Each known input inside the domain is sampled, and listed once, where it was first given. None is worse than `lower_bound` or than a row that holds it. `known_outside` counts the others, once each.
- A search fails with `NothingJudged` just when the reference was NaN for every sample.

The proofs have these limits:
- The rules about `search` and `measure` are proved for the demos' functions, assuming that those return. Your functions go through the same code, but the proofs don't cover them.
- They're about samples. That the package calls your functions in no other way is only tested.
- They don't say that a search ends or has enough memory, or that it finds the worst error there is.
- They don't compare one search with another.

Every index and integer sum is proved to stay in range, apart from a sum in `spread` that's checked on every call. Seventeen assumptions are checked in the same way, and would panic if they were false. Ten are about a search's samples, borders and rows, such as that a table can always be cut down to fit. Seven are about the big integers that reduce an angle.

## What's only tested
The pair arithmetic is only tested. One `+`, `-`, `*`, `/` or square root rounds as the processor's does. Each function is compared, at all magnitudes, with an independent 320-bit model. It has to round correctly away from a tie, and be right to 101 bits, or 92 for `pow` and `powi`. Most are also compared with known values and with std's.

These are only tested too:
- A search looks where this page says, finds the faults that the tests plant, and counts the zeros that it skips. A seed repeats its report.
- It calls each function once for each input. A domain that starts at 0.0 leaves out -0.0.
- Known inputs only add to those tried. All limits of up to 200 rows try the same inputs.
- A row has the grade of its worst sample. Its borders fall, and it gives way, by the fine points below.
- A report prints what its fields hold, and a printed input is the same float when it's pasted into a program.
- With a cheap formula, the defaults take two seconds at most, and 100,000 known inputs add two at most. Cutting down 100,000 rows adds little time.
- A new program can add the package, and the examples above print just what's shown.

## Fine points
### How it searches
1. It spreads samples over every magnitude and over the domain's width, and tries the inputs near zero, the domain's ends and each power of two.
2. It finds where the reference crosses or touches zero, or starts or stops being zero or NaN, and tries the inputs around there. It looks only once, so of two zeros with no sample between them, it may find only one.
3. It closes in on the neighborhoods whose errors are largest, or stand out most.
4. It finds the inputs where the size of the errors changes, which are the borders in the table.

With several arguments, step 1 combines their magnitudes, and takes in every corner and side of the domains. It also runs *lines* along one argument while the others are held, and makes each two arguments equal, opposite or nearly so. Step 4 moves the bad input at each border into the better row, for as long as it stays bad.

### How a table is cut down
If a table would have more rows than `Options.regions`, the narrowest give way first. A row gives way by joining a worse neighbor, the milder one if both are worse. That stops as soon as the table fits, so it then has as many rows as the limit, or one fewer.

A row's width is counted in the samples of step 1, and not in units. With several arguments, it's counted in the values that the spread samples give its argument.

All limits up to 200 try the same inputs, so their reports differ only in the table. With one argument, a higher limit may try more, since it has more borders to find.

### How zeros are counted with several arguments
The arguments share `Options.zeros` evenly. A line hints at a zero somewhere between two values of its argument. Two hints are *the same zero* if those ranges overlap, whatever the other arguments are, and once a zero is found, it's the same as each hint whose range holds it. Every different zero is followed before any is followed again on another line, and each time uses one of `Options.zeros`. `zeros_skipped` counts the different ones that were left, once each. So it counts too few, or none, of zeros that move with another argument or lie closer together than a line's 64 samples.

### When a good stretch keeps its row
With several arguments, a good stretch that's more than 32 samples wide keeps its row if both sides are *thickly bad*. That means that out to some distance, no more than its own width, step 1 met bad inputs at a rate that would have put 20 in the stretch, not counting the first three. So 23 on each side are always enough, and three never are.
