# lostdigits
A formula can be accurate almost everywhere and lose every digit near one value. This Stet package finds where. You give it a function of one to four F64 arguments, a domain, and a more precise version of the function, which is called the *reference*. It returns the worst inputs that it found, and a table of the regions where accuracy collapses.

The first three sections are all that a first search needs. After them come [options](#options), [several arguments](#several-arguments), [known inputs](#known-inputs), [what's proved](#whats-proved), [what's only tested](#whats-only-tested) and the [fine points](#fine-points).

## A first search
Add the package to your program with `stet add PATH/TO/THIS/FOLDER numerics/lostdigits`, which proves it again and takes a few minutes. Save this as first.stet in your program's folder, and run `stet run first.stet`.

```stet
import numerics/lostdigits { Domain, Pair }

fn formula(x: F64) -> F64 { (x + 1.0).sqrt() - x.sqrt() }

// The same function in pairs, and in a form that doesn't cancel.
fn reference(x: Pair) -> Pair { Pair(1.0).div(x.add(Pair(1.0)).sqrt().add(x.sqrt())) }

fn main() {
  report = lostdigits.search(formula, reference, Domain(0.0, 1e20))
  Console.print("{report}")

  // This runs the worst input again.
  Console.print("{lostdigits.measure(formula, reference, report.worst_found.input)}")
}
```

It prints:

```
Worst error: at least 4,485,585,228,861,014,016 steps
That's only a lower bound, from 95,610 of the inputs.

Worst inputs found:
  at 4503599627370496.0, got 0.0 for 7.450580596923828e-9 (4,485,585,228,861,014,016 steps)
  at 4503599627370498.0, got 0.0 for 7.4505805969238265e-9 (4,485,585,228,861,014,014 steps)
  at 4503599627370500.0, got 0.0 for 7.450580596923825e-9 (4,485,585,228,861,014,012 steps)
  at 4503599627370502.0, got 0.0 for 7.450580596923823e-9 (4,485,585,228,861,014,010 steps)
  at 4503599627370504.0, got 0.0 for 7.4505805969238215e-9 (4,485,585,228,861,014,008 steps)

from                to                       worst found                       error at least  at                   tried  unjudged
0.0                 3.9470140251290395       under 10 steps                           9 steps  3.8980328633427983  18,812         0
3.94701402512904    67108863.99999998        1+ digits lost                  67,108,863 steps  16777216.00000001   24,735         0
67108863.999999985  1095241474470519.4       8+ digits lost         997,852,292,575,059 steps  688881189439566.2    8,659         0
1095241474470519.5  100000000000000000000.0  15+ digits lost  4,485,585,228,861,014,016 steps  4503599627370496.0  43,404         0
at 4503599627370496.0, got 0.0 for 7.450580596923828e-9 (4,485,585,228,861,014,016 steps)
```

So this formula looks accurate up to about 4, and can lose half of its digits from about 67 million on.

A domain is `Domain(low, high)`, with finite ends that it includes, or `Domain.all()`. Both functions have to be pure, which the compiler checks. If one panics, so does the search.

For a longer example, demo/main.stet finds the collapse in 1 - cos x and checks a fix. Run it from this folder with `stet run demo/main.stet`.

## Writing a reference
A reference takes and returns a `Pair`, which is the sum of two floats and has about 32 digits. A pair has `add`, `sub`, `mul`, `div`, `neg`, `abs`, `sqrt`, `powi`, `pow`, `exp`, `expm1`, `ln`, `log1p`, `sin`, `cos`, `tan`, `atan`, `rounded` and comparisons, and `Pair.pi()` is π. To use a reference of another kind, pass `x => Pair(other(x.rounded()))`.

The search trusts the reference, so take care with these:
- **A pair can cancel too.** If the reference loses its 32 digits where the formula loses its 16, they agree and nothing is reported. Use a stable form if you know one.
- **A pair overflows and underflows where an F64 does,** and its extra digits fade below about 1e-292. If the formula and the reference both overflow, as they do in sqrt(x * x + 1) at 1e200, they agree and the error is 0 steps. The report counts those inputs in `same_infinity`, and prints a line about them, since it can't know whether the infinity is true. **It only counts an overflow in both functions if the infinity reaches the result.** x / sqrt(x * x + 1) is 0 in both at 1e200, where the answer is 1, and nothing is reported. Nor is anything if both underflow to zero, which can't be told from a true zero.
- **`Pair(0.1)` is the float 0.1.** A tenth is `Pair(1.0).div(Pair(10.0))`.
- **A true value that's within about 30 digits of halfway between two floats may be rounded the wrong way,** as e^(2^-53) is. That changes an error by one step. `pow` and `powi` can have as few as 28 right digits.

## Reading a report
An error is the number of steps, from one float to the next, between your function's result and the rounded reference. A NaN or an infinity where the reference is finite outranks every other error. An input whose reference is NaN is counted as *unjudged*, and if they all are, the search fails with `NothingJudged`.

**Every error in a report is a lower bound.** An input that wasn't tried may be worse, even in a row that looks good.

The worst inputs are often neighboring floats, so look at the table for separate trouble spots. Each row is graded by the worst error that was found in it. Search a row's domain again for a closer look.

A program can read all that's printed. A *sample* is an input that was tried, with what both functions gave there.

| Field of a `Report` | Meaning |
|-|-|
| `lower_bound` | This is the worst `Error` found, which is `:steps(n)`, `:nan_for_infinity` or `:non_finite`. Compare errors by their `rank()`. |
| `worst_found`, `worst_inputs` | These are the worst `Sample` and the worst few. Each has `input`, `actual`, `expected` and `error()`. |
| `regions` | This is the table. Each `Region` has `domain`, `worst_found`, `grade()`, `tried` and `unjudged`. |
| `tried`, `unjudged` | These count the inputs that were tried, and those of them whose reference was NaN. |
| `zeros_skipped` | This counts the possible zeros of the reference that `Options.zeros` left unexplored. |
| `same_infinity`, `nearest_same_infinity` | The first counts the samples where both functions gave the same infinity. The second is the one of those that's nearest to zero, if there's any. Of two that are equally near, it's the negative one. |
| `known_inputs`, `known_outside` | The first has the `Sample` at each [known input](#known-inputs), and the second counts those that were outside the domain. |

## Options
A fourth argument, such as `Options { samples: 1_000_000 }`, sets the effort.

| Option | Default | Meaning |
|-|-|-|
| `samples` | 30,000 | The search begins by spreading this many inputs. A domain with no more is tried in full. |
| `zeros` | 200 | It follows at most this many zeros of the reference. |
| `neighborhoods` | 100 | It closes in on at most this many bad neighborhoods, and as many again around known inputs. |
| `worst_count` | 5 | It lists this many of the worst inputs. |
| `regions` | 40 | A table has at most this many rows. The limit can't be set below 11. |
| `seed` | 0 | The same seed gives the same report. |

With one argument, the defaults try about 100,000 inputs, in a fraction of a second. Ten million took 31 seconds and 1.3 GB, with a cosine as the reference. With several, the defaults try up to about 400,000, in under a second for a cheap formula. Seven million took 29 seconds and 1.9 GB, with four arguments.

## Several arguments
Holding all but one argument fixed misses the faults that need two at once. `search2`, `search3` and `search4` take a domain for each argument, and give the reference a pair for each. A domain of one float holds its argument fixed. `measure2`, `measure3` and `measure4` run one input again.

```stet
import numerics/lostdigits { Domain, Options, Pair }

fn formula(x: F64, y: F64) -> F64 { (x + y) / 2.0 }

fn reference(x: Pair, y: Pair) -> Pair { x.div(Pair(2.0)).add(y.div(Pair(2.0))) }

fn main() {
  domain = Domain(0.0, F64.max_value())
  report = lostdigits.search2(formula, reference, [domain, domain], Options { worst_count: 1 })
  Console.print("{report}")

  // This runs the worst input again.
  Console.print("{lostdigits.measure2(formula, reference, report.worst_found.input)}")
}
```

It prints:

```
Worst error: at least a non-finite result where the reference is finite
That's only a lower bound, from 80,422 of the inputs.

Worst inputs found:
  at (9.9792015476736e+291, 1.7976931348623157e+308), got Infinity for 8.98846567431158e+307 (non-finite)

By argument 1:
from                  to                       worst found     error at least  at                                                tried  unjudged
0.0                   9.979201547673598e+291   under 10 steps          1 step  (4.19651810556e-313, 8.093e-321)                 61,261         0
9.9792015476736e+291  1.7976931348623157e+308  non-finite          non-finite  (9.9792015476736e+291, 1.7976931348623157e+308)  19,161         0

By argument 2:
from                  to                       worst found     error at least  at                                                tried  unjudged
0.0                   9.979201547673598e+291   under 10 steps          1 step  (4.19651810556e-313, 8.093e-321)                 61,319         0
9.9792015476736e+291  1.7976931348623157e+308  non-finite          non-finite  (9.9792015476736e+291, 1.7976931348623157e+308)  19,103         0
at (9.9792015476736e+291, 1.7976931348623157e+308), got Infinity for 8.98846567431158e+307 (non-finite)
```

demo/several.stet has more examples, with three and four arguments.

The result is a `MultiReport<n>`, for n arguments. It has a `Report`'s fields, with `tables` in place of `regions`, and holds `MultiSample<n>` and `MultiRegion<n>`.
- An input is an array, so the one that prints as `(1.0, -0.0)` is `[1.0, -0.0]`. Inputs are ordered by their first argument, then by the second, and so on, with -0.0 before 0.0.
- `tables[0]` is the first argument's table. A row's `domain` is a range of that argument, and it stands for every tried input whose argument lies there, whatever the others are.
- `nearest_same_infinity` is the sample whose largest argument, ignoring signs, is smallest. Of several, it's the lowest input.
- `Options.regions` is for each table, and the other limits are for the whole search. If there are no more possible inputs than `samples`, all are tried.

Keep these limits in mind:
- **A fault along a diagonal makes every row look bad.** x² - y² only cancels where x is near y, but any x has such a y, so each table is one bad row. The worst inputs show what they have in common. Search again with one argument fixed to see the fault's width.
- **A search in more dimensions is thinner.** 30,000 samples are about 170 each way for two arguments, and 13 for four, so it's likelier to miss a small fault. Borders needn't be exact either.
- **Samples can't always tell an accurate stretch from a gap between scattered bad inputs.** Scattered ones make one bad row. Bad stretches that got too few samples can be taken for a scatter, and joined with the accurate ones between them, as a·(1 - cos x) from 0 to 100 is with 3,000 samples. And if a scatter has only a few dozen bad samples, a good row may be left between two of them. For either, raise `samples`, or search a row's domain again.
- **As few as six bad known inputs can count as scattered.** Say that x + y, with both from 1 to 2, is NaN at just (1.1, 1.5), (1.2, 1.5), … (1.6, 1.5). If you list the first five, each gets a row of one float in the table of x. If you list all six, that table is one "non-finite" row from 1.0 to 2.0. The table of y shows only 1.5 as bad either way.

## Known inputs
A search won't meet one bad input by luck. If you have some from bug reports or earlier searches, pass them as `known`, which comes after the options:

```stet
import numerics/lostdigits { Domain, Options }

fn formula(x: F64) -> F64 { if x == 0.7 { F64.nan() } else { x } }

fn main() {
  options = Options { worst_count: 1 }
  report = lostdigits.search(formula, x => x, Domain(0.0, 1.0), options, known: [0.7, 0.1, 2.0])
  Console.print("{report}")

  // A program can read the list too.
  for sample in report.known_inputs {
    if sample.error() != :steps(0) { Console.print("Not fixed: {sample.input}") }
  }
}
```

It prints:

```
Worst error: at least a non-finite result where the reference is finite
That's only a lower bound, from 31,721 of the inputs.
The search skipped 1 known input outside the domain.

Worst inputs found:
  at 0.7, got NaN for 0.7 (non-finite)

Known inputs:
  at 0.7, got NaN for 0.7 (non-finite)
  at 0.1, got 0.1 for 0.1 (0 steps)

from                to                  worst found     error at least  at                   tried  unjudged
0.0                 0.6999999999999998  under 10 steps         0 steps  0.0                 28,481         0
0.7                 0.7                 non-finite          non-finite  0.7                      1         0
0.7000000000000001  1.0                 under 10 steps         0 steps  0.7000000000000001   3,239         0
Not fixed: 0.7
```

With several arguments, each input is an array, as in `known: [[0.1, 10.0], [0.7, -0.0]]`.
- Known inputs are tried on top of what the options ask for, even if those are all 0, and count like any other tried input. A search with a list tries every input that it tries without one.
- The search closes in around the bad ones too. They have an allowance of their own, which is as large as `Options.neighborhoods`.
- `known_inputs` lists them in your order, even the accurate and unjudged ones, and `worst_count` doesn't shorten it. One that you give twice is listed where it first came. -0.0 and 0.0 are different inputs.
- **One that's outside the domain is neither tried nor listed,** since your function is never called there. That takes in a NaN, an infinity, and -0.0 if the domain starts at 0.0. The report says how many there were, and `known_outside` is 0 if none was skipped.

A list of 100,000 added about 0.1 seconds to a cheap formula's search, or 0.6 with four arguments.

## What's proved
These rules about errors are proved:
- An error is the exact number of steps, with an infinite reference as one step past the largest float. It's 0 just when the two are equal, and more steps rank higher.
- A result counts as non-finite just when it's NaN or infinite and the reference is finite, and that outranks every other error. A NaN for an infinity comes next.
- An error's grade matches its size, and a worse error never gets a better grade.

These rules about `search` and `measure` are proved, with one to four arguments:
- A search only takes samples with each argument inside its domain, and never samples an input twice.
- Each sample in a report, or from `measure`, is what the two functions give at its input, bit for bit. `measure` keeps the input that it's given, even -0.0.
- A report is built from every sample that was taken. None has an error above `lower_bound`, which is the error of `worst_found`, and `tried` and `unjudged` count them exactly.
- `worst_inputs` has the worst `worst_count` of the judged samples, from the worst down. Of equal errors, the lowest input comes first.
- A table's rows cover its argument's domain in order, with no gap or overlap. Each shows the worst sample that was taken in it, or the lowest input of a tie, and counts its samples exactly.
- With several arguments, each table's counts add up to the report's, and its worst row shows the report's worst error.
- A table never has more rows than `Options.regions`. That it can always be cut down that far is checked at run time.
- [Cutting down](#how-a-table-is-cut-down) drops no row if they all fit, and otherwise stops at the limit or one row short of it. That the report shows every row that's left is only tested.
- `same_infinity` is the exact count of the samples where both functions gave the same infinity. `nearest_same_infinity` is the one of those that's nearest to zero, or the lowest input of a tie, and is none just when the count is 0.
- Each known input that's inside the domain is among the samples. `known_inputs` has just those, once each and in the order in which they were first given, and `known_outside` counts the other ones, also once each.
- No listed known input has a worse error than `lower_bound`, or than any row that holds it.
- A search fails with `NothingJudged` just when the reference was NaN for every sample, so never if a known input in the domain can be judged.
- No index or integer sum in the package goes out of range, apart from one sum that's checked at run time.

The proofs have these limits:
- The rules about `search` and `measure` are proved for the demos' functions, assuming that those return. Your functions go through the same code, but the proofs don't cover them.
- They're about samples. That the package calls your functions in no other way is only tested.
- They don't say that a search ends or has enough memory, or that it finds the worst error there is.
- They don't compare one search with another.

Seventeen assumptions aren't proved. They're checked on every call, and would panic if they were false: that the borders rise, that each row and each neighborhood has a sample, that an overfull table has a row that can give way, six about the samples of a search of several arguments, and seven about the big integers that reduce an angle. The sum that gives a place in `spread` is checked in the same way.

## What's only tested
The pair arithmetic is only tested. One `+`, `-`, `*`, `/` or square root rounds as the processor's does. Each function is compared, at all magnitudes, with a 320-bit model that shares no code with it. It has to round correctly away from a tie, and be right to 101 bits or more, or 92 for `pow` and `powi`. Most are also compared with known values, and with std's by searching all floats.

These are only tested too:
- A search looks where this page says, and finds the faults that the tests plant. A seed repeats its report.
- A search calls each function once for each input, which test/calls.sh counts. A domain that starts at 0.0 leaves out -0.0.
- Limits of up to 200 rows all try the same inputs.
- A list of known inputs only adds to those tried, and the search closes in around a bad one.
- The borders between rows fall where the grade changes, and a row has the grade of its worst sample.
- Cutting down only joins rows, and the same rows give way as in a plain model.
- `zeros_skipped` counts what this page says.
- A report prints what its fields hold, including the line about infinities and the known inputs. A printed input is the same float when it's pasted into a program, which test/paste.sh checks.
- With several arguments, small domains are tried in full, scattered bad inputs make one row, a good stretch between thickly bad ones keeps its own, and no zero is followed again while another is left.
- With a cheap formula, the defaults take two seconds at most (test/two_seconds.sh), and 100,000 known inputs add two seconds at most (test/many_known.sh). Cutting down a table of over 100,000 rows adds little time (test/many_rows.sh).
- The examples on this page print just what's shown, which test/readme.sh checks.
- A new program can add the package, which slow/add.sh checks.

## Fine points
### How it searches one argument
1. It spreads samples over every magnitude and over the domain's width, and tries the inputs near zero, the domain's ends and each power of two.
2. It finds where the reference crosses or touches zero, or starts or stops being zero or NaN, and tries the inputs around there. It looks only once, so of two zeros with no sample between them, it may find only one.
3. It closes in on the neighborhoods whose errors are largest, or stand out most.
4. It finds the inputs where the size of the errors changes, which are the borders in the table.

### How it searches several arguments
1. It tries every corner of the domains, and spreads samples over all magnitudes in combination. Some hold arguments at zero or an end while the others vary, and some run along one argument while the others are held.
2. It makes each two arguments equal, opposite or nearly so, and takes each argument near zero, its ends and each power of two.
3. It follows the reference's zeros along each argument. The arguments share `Options.zeros` evenly.
4. It closes in on bad neighborhoods in all of the arguments.
5. It moves the bad input at each border into the better row, for as long as it stays bad.

### How a table is cut down
If a table would have more rows than `Options.regions`, the narrowest give way first. A row gives way by joining a worse neighbor, the milder one if both are worse. That stops as soon as the table fits, so it then has as many rows as the limit, or one fewer.

A row's width is counted in the samples of step 1, and not in units. With several arguments, it's counted in the values that the row's argument has in that step.

All limits up to 200 try the same inputs, so their reports differ only in the table. With one argument, a higher limit may try more, since it has more borders to find.

### How zeros are counted with several arguments
The samples of step 1 that run along one argument make a *line*. A line hints at a zero somewhere between two values of its argument. Two hints are *the same zero* if those ranges overlap, whatever the other arguments are, and once a zero is found, it's the same as each hint whose range holds it. Every different zero is followed before any is followed again on another line, and each time uses one of `Options.zeros`. `zeros_skipped` counts the different ones that were left, once each. So it counts too few, or none, of zeros that move with another argument or lie closer together than a line's 64 samples.

### When a good stretch keeps its row
With several arguments, a good stretch that's more than 32 samples wide keeps its row if both sides are *thickly bad*. That means that out to some distance, no more than its own width, step 1 met bad inputs at a rate that would have put 20 in the stretch, not counting the first three. So 23 on each side are always enough, and three never are.
