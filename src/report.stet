// Writes a comparison out for a person: the verdict, and then the parts behind it, worst first.
import printf
import unicode
import ./compare { Comparison, Finding, Verdict }

const worst_first: List<Verdict> = [:different, :undecidable, :equivalent]

table heading(verdict: Verdict) -> Str {
  :different   => "different"
  :undecidable => "undecidable"
  :equivalent  => "harmless"
}

pub fn render(comparison: Comparison, left_file: Str, right_file: Str) -> Text {
  width = max(unicode.display_width(left_file), unicode.display_width(right_file))
  var out = "{comparison.verdict.name}\n"
  for verdict in worst_first {
    for finding in comparison.findings {
      if finding.verdict != verdict or is_unremarkable(finding) { continue }
      out.add("\n{heading(verdict)}: {finding.title} ({finding.reason})\n")
      out.add(excerpt_line(left_file, width, finding.left))
      out.add(excerpt_line(right_file, width, finding.right))
    }
  }

  out
}

fn is_unremarkable(finding: Finding) -> Bool {
  finding.verdict == :equivalent and finding.left == finding.right
}

// A name comes from someone else's file, so it mustn't be able to add a line or move the cursor.
fn excerpt_line(file: Str, width: Int, excerpt: Str) -> Text {
  printf.replace_control_chars("  {unicode.pad_end(file, width)}  {excerpt}") + "\n"
}
