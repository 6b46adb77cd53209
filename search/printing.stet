// Writes the parts of a report as text.

import unicode
import ./findings { Findings }
import ./input { Input }
import ./regions { Region }
import ./steps { Error }

must only panic explicitly

// All that comes before the tables.
internal fn findings_text<In: Input>(findings: Findings<In>) -> Text {
  var text = "Worst error: at least {as_bound(findings.lower_bound)}\n"
  text.add("That's only a lower bound, from {findings.tried.with_commas()} of the inputs.\n")
  if findings.unjudged > 0 {
    count = findings.unjudged.with_commas()
    text.add("The reference was NaN for {count} of those, which are unjudged.\n")
  }

  if findings.nearest_same_infinity is some(sample) {
    text.add("Both gave the same infinity for {findings.same_infinity.with_commas()} of those, ")
    text.add("such as {sample.input.literal()}, so the reference may have overflowed too.\n")
  }

  if findings.zeros_skipped > 0 {
    zeros = findings.zeros_skipped.with_noun("possible zero")
    text.add("The limit on zeros left {zeros} unexplored.\n")
  }

  if findings.known_outside > 0 {
    inputs = findings.known_outside.with_noun("known input")
    text.add("The search skipped {inputs} outside the domain.\n")
  }

  text.add("\nWorst inputs found:\n")
  for sample in findings.worst_inputs { text.add("  {sample}\n") }

  if not findings.known_inputs.is_empty() { text.add("\nKnown inputs:\n") }
  for sample in findings.known_inputs { text.add("  {sample}\n") }
  text
}

fn as_bound(error: Error) -> Text {
  match error {
    :steps(_) => "{error}"
    :nan_for_infinity => "a NaN where the reference is infinite"
    :non_finite => "a non-finite result where the reference is finite"
  }
}

internal fn table_text<In: Input>(regions: [Region<In>]) -> Text {
  var rows: List<List<Text>> = [
    ["from", "to", "worst found", "error at least", "at", "tried", "unjudged"],
  ]
  for region in regions {
    error = region.worst_found.error()
    rows.push([
      region.domain.low().literal(),
      region.domain.high().literal(),
      region.grade().label,
      if error is some(found) { "{found}" } else { "-" },
      if error is none { "-" } else { region.worst_found.input.literal() },
      region.tried.with_commas(),
      region.unjudged.with_commas(),
    ])
  }

  unicode.format_table(rows, [:left, :left, :left, :right, :left, :right, :right]).trim_end()
}
