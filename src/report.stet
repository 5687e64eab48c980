// Writes a comparison or a shift out for a person.
import printf
import unicode
import ./compare { Comparison, Finding, Verdict }
import ./grids { Obstacle }
import ./shift { Shift }

pub data Options { left_file: Text, right_file: Text, shows_harmless_parts: Bool = false }

table heading(verdict: Verdict) -> Str {
  :different   => "different"
  :undecidable => "undecidable"
  :equivalent  => "harmless"
}

// This is the verdict, and then the parts behind it, worst first.
pub fn render(comparison: Comparison, options: Options) -> Text {
  var out = "{comparison.verdict.name}\n"
  for verdict in [Verdict.different, Verdict.undecidable] {
    for finding in comparison.findings {
      if finding.verdict == verdict { out.add(details(finding, options)) }
    }
  }

  // Files from two programs differ harmlessly in nearly every part, which would bury the rest.
  harmless = comparison.findings.filter(is_harmless_difference)
  if options.shows_harmless_parts {
    for finding in harmless { out.add(details(finding, options)) }
  } else if not harmless.is_empty() {
    titles = Set.of(harmless.map(finding => finding.title)).keys().join(", ")
    out.add("\nharmless: {titles} (--all shows these)\n")
  }

  out
}

fn is_harmless_difference(finding: Finding) -> Bool {
  finding.verdict == :equivalent and finding.left != finding.right
}

fn details(finding: Finding, options: Options) -> Text {
  width = max(unicode.display_width(options.left_file), unicode.display_width(options.right_file))
  "\n{heading(finding.verdict)}: {finding.title} ({finding.reason})\n"
    + excerpt_line(options.left_file, width, finding.left)
    + excerpt_line(options.right_file, width, finding.right)
}

// A name comes from someone else's file, so it mustn't be able to add a line or move the cursor.
fn excerpt_line(file: Str, width: Int, excerpt: Str) -> Text {
  printf.replace_control_chars("  {unicode.pad_end(file, width)}  {excerpt}") + "\n"
}

pub fn render_shift(outcome: Shift) -> Text {
  var out = "{outcome.answer.name}\n"
  worst = shift.worst(outcome.rows) else return out
  out.add("\n")
  for row in outcome.rows {
    name = printf.replace_control_chars(row.name)
    out.add("{name},{row.coordinates.0},{row.coordinates.1},{row.distance}\n")
  }

  out.add("\nworst: {printf.replace_control_chars(worst.name)}, {worst.distance} m\n")
  if not outcome.skipped.is_empty() { out.add("skipped: {outcome.skipped.size}\n") }
  out
}

// This says what stopped the measuring or rules out `within`, and whether a TOWGS84 was used.
pub fn explain_shift(outcome: Shift, options: Options) -> Text {
  var out = ""
  for obstacle in outcome.left_obstacles { out.add(obstacle_details(obstacle, options.left_file)) }
  for obstacle in outcome.right_obstacles {
    out.add(obstacle_details(obstacle, options.right_file))
  }

  for finding in outcome.objections { out.add(details(finding, options)) }
  if outcome.answer == :undecidable and outcome.rows.size > 0 and outcome.skipped.size > 0 {
    out.add("\nnote: skipped lines rule out within (mend them, or begin them with #)\n")
  }

  if outcome.has_used_towgs84 {
    out.add("\nnote: a TOWGS84 was used, which is only good to meters\n")
  }

  out
}

fn obstacle_details(obstacle: Obstacle, file: Str) -> Text {
  "\nnot measured: {obstacle.title} ({obstacle.reason})\n" + excerpt_line(file, 0, obstacle.source)
}
