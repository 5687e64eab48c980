// The terms in which the parser and the printer make their claims.
part of wkt

// This is a text without its white space and quotes, and with square brackets for round ones. Every
// digit, sign, letter, comma and bracket is still there, in its order.
pub spec fn marks(text: [u8]) -> [u8] { text.flat_map(byte => mark(byte)) }

spec fn mark(byte: u8) -> [u8] {
  match byte {
    ' ' | '\t' | '\n' | '\r' | 12 | '"' => []
    '(' => ['[']
    ')' => [']']
    else => [byte]
  }
}

// These are the marks that a tree stands for.
spec fn marks_of_item(item: Item) -> [u8] {
  match item {
    :quoted(text) | :number(text) | :word(text) => marks(text)
    :node(node) => marks_of_node(node)
  }
}

spec fn marks_of_node(node: Node) -> [u8] {
  marks(node.keyword) + ['['] + marks_of_items(node.items) + [']']
}

spec fn with_commas(pieces: [[u8]]) -> [u8] {
  last = pieces.last() else return []
  with_commas(pieces[..pieces.size - 1]) + (if pieces.size > 1 { [','] } else { [] }) + last
}

spec fn marks_of_items(items: [Item]) -> [u8] {
  with_commas(items.map(item => marks_of_item(item)))
}

pub spec fn marks_of_file(nodes: [Node]) -> [u8] {
  last = nodes.last() else return []
  marks_of_file(nodes[..nodes.size - 1])
    + (if nodes.size > 1 { [','] } else { [] })
    + marks_of_node(last)
}

// This says that the parser has moved past these marks, and no others.
spec fn has_read(before: scan.Scanner, after: scan.Scanner, read_marks: [u8]) -> Bool {
  marks(before.rest) == read_marks + marks(after.rest)
}

proof fn spaces_have_no_marks(text: [u8]) {
  require every byte in text { byte.is_space() }

  claim marks(text).size == 0
}

proof fn doubled_quotes_have_no_marks(text: [u8]) {
  decreases text.size
  claim marks(text.replace(['"'], ['"', '"'])) == marks(text)

  if text.find_bytes(['"']) is some(at) {
    doubled_quotes_have_no_marks(text[at + 1..])
    prove text == text[..at] + ['"'] + text[at + 1..]
  }
}
