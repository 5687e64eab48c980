// Reduces a name to a key, which is the same for all the spellings that count as that name.
import unicode

const separators = ascii_set(" _\t\r\n")

// Unicode's key keeps a dotless ı apart from i, though the capital of both is I.
pub fn without_case(name: Str) -> Text { unicode.name_key(name.replace("ı", "i")) }

// Returns what's left of a name when letter case is ignored, and a run of spaces or underscores
// counts as one separator.
pub fn name_key(name: Str) -> Text { join_words(without_case(name)) }

pub fn join_words(name: Str) -> Text {
  name.split_in(separators).filter(word => not word.is_empty()).join("_")
}
