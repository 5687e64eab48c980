// Writes a comparison out for a person: the verdict, and then the parts behind it, worst first.
import printf
import unicode
import ./compare { Comparison, Finding, Verdict }

pub data Options { left_file: Text, right_file: Text, shows_harmless_parts: Bool }

table heading(verdict: Verdict) -> Str {
  :different   => "different"
  :undecidable => "undecidable"
  :equivalent  => "harmless"
}

pub fn render(comparison: Comparison, options: Options) -> Text {
  var out = "{comparison.verdict.name}\n"
  for verdict in [Verdict.different, Verdict.undecidable] {
    for finding in comparison.findings {
      if finding.verdict == verdict { out.add(details(finding, options)) }
    }
  }

  // Files from two programs differ harmlessly in nearly every part, which would bury the rest.
  harmless = comparison.findings.filter(is_harmless_difference)
  if options.shows_harmless_parts {
    for finding in harmless { out.add(details(finding, options)) }
  } else if not harmless.is_empty() {
    titles = Set.of(harmless.map(finding => finding.title)).keys().join(", ")
    out.add("\nharmless: {titles} (--all shows these)\n")
  }

  out
}

fn is_harmless_difference(finding: Finding) -> Bool {
  finding.verdict == :equivalent and finding.left != finding.right
}

fn details(finding: Finding, options: Options) -> Text {
  width = max(unicode.display_width(options.left_file), unicode.display_width(options.right_file))
  "\n{heading(finding.verdict)}: {finding.title} ({finding.reason})\n"
    + excerpt_line(options.left_file, width, finding.left)
    + excerpt_line(options.right_file, width, finding.right)
}

// A name comes from someone else's file, so it mustn't be able to add a line or move the cursor.
fn excerpt_line(file: Str, width: Int, excerpt: Str) -> Text {
  printf.replace_control_chars("  {unicode.pad_end(file, width)}  {excerpt}") + "\n"
}
