// Reads the codes that authorities, such as EPSG, have given to a system.
part of reader

fn read_codes(system: Node) -> Codes {
  claim result.list == readings.codes_in(plain(system))

  nodes = elements.children(system, "AUTHORITY")
  var list = List<Code>()
  for node in nodes {
    if read_code(node) is some(code) { list.push(code) }
  }

  Codes { list, source: nodes.map(node => node.print(:one_line)).join(",") }
}

fn read_code(node: Node) -> Code? {
  claim result == readings.code_in(plain(node))

  [authority, value, ..] = elements.values(node) else return none
  Code { authority: name_keys.join_words(caseless_value(authority)), value: caseless_value(value) }
}

fn caseless_value(item: wkt.Item) -> Text {
  match item {
    :quoted(text) => name_keys.without_case(text)
    :word(text) | :number(text) => text.lower_ascii()
    :node(_) => panic("a node isn't a value")
  }
}
