// Hunts for the lost digits in a textbook formula, and then checks a rewrite of it.

import lostdigits { Domain, Pair }

// The versine, which navigators used for distances. It cancels wherever the cosine is near 1.
fn textbook(x: F64) -> F64 { 1.0 - x.cos() }

fn rewritten(x: F64) -> F64 { 2.0 * (x / 2.0).sin().powi(2) }

// The reference uses the form that doesn't cancel, since even 32 digits can all be lost.
fn reference(x: Pair) -> Pair { x.div(Pair(2.0)).sin().powi(2).mul(Pair(2.0)) }

fn main() {
  domain = Domain(0.0, 10.0)
  report = lostdigits.search(textbook, reference, domain)
  Console.print("1 - cos x\n\n{report}\n")

  // Any input from a report can be run again, with the same function or with a fix for it.
  input = report.worst_found.input
  Console.print("Before the rewrite: {lostdigits.measure(textbook, reference, input)}")
  Console.print("After the rewrite: {lostdigits.measure(rewritten, reference, input)}\n")

  // As a known input, it's tried in the next search too, which shows that it stays mended.
  mended = lostdigits.search(rewritten, reference, domain, known: [input])
  Console.print("2 sin^2 (x / 2)\n\n{mended}")
}
