// Finds the datums and projections whose names aren't in the alias list.
part of reader

// Looks at every depth, since a part that isn't interpreted may name one of its own.
fn find_unfamiliar_names(node: Node, known: Aliases) -> List<Mention> {
  claim result.is_empty() == readings.has_only_familiar_names(plain(node), known)

  var found = List<Mention>()
  if kind_named_by(node) is some(kind) {
    meaning = meaning_of_name(node, kind, known)
    if meaning is not :familiar(_) { found.push(Mention { kind, meaning, source: summary(node) }) }
  }

  for item in node.items {
    if item is :node(inner) { found += find_unfamiliar_names(inner, known) }
  }

  found
}

fn kind_named_by(node: Node) -> aliases.Kind? {
  word = keyword(node)
  if word.ends_with("DATUM") { return :datum }
  if word == "PROJECTION" { :projection } else { none }
}

fn meaning_of_name(node: Node, kind: aliases.Kind, known: Aliases) -> Meaning {
  claim (result is :familiar(_)) == readings.has_familiar_name(plain(node), kind, known)

  some(:quoted(name)) = elements.values(node).first() else return :nameless
  known.meaning(kind, name)
}
