// The bracketed notation itself: parsing it into a tree, and printing the tree again. This module
// knows nothing of what the keywords mean.
part marks

import scan

// A keyword and what's in its brackets, such as UNIT["metre",1].
pub data Node {
  keyword: Text,
  items: List<Item>,
  offset: Size,  // Where the keyword starts in the source, for messages.
}

pub type Item =
  | quoted(Text)
  | number(Text)  // This is the number as it was written, so that printing keeps its digits.
  | word(Text)
  | node(Node)

const digits = ascii_set("0123456789")
const word_bytes = ascii_set_where(c => c.is_letter() or c.is_digit() or c == '_')
const spaces = ascii_set_where(c => c.is_space())
const indent = "    "

// Parses a whole file. There's usually one node, but Esri puts a height system after a comma.
pub fn parse(text: Str) -> List<Node> {
  // The tree has all that the text has, and nothing else.
  claim if succeeds { result.size > 0 and marks_of_file(result) == marks(text) }

  var input = scan.new(text), nodes = List<Node>()
  loop {
    invariant marks(text)
      == marks_of_file(nodes) + (if nodes.size > 0 { [','] } else { [] }) + marks(input.rest)

    skip_spaces(edit input)
    start = input.offset()
    item = parse_item(edit input) catch TooDeep(_) {
      fail input.error("the brackets are nested too deeply")
    }

    :node(node) = take item else fail input.error_at(start, "expected a keyword and a bracket")
    nodes.push(node)
    if not eat_token(edit input, ",") { break }
  }

  skip_spaces(edit input)
  if not input.is_at_end() { fail input.error("expected the end") }
  nodes
}

fn skip_spaces(edit input: scan.Scanner) {
  claim has_read(old input, input, [])

  skipped = input.eat_while(spaces)
  prove (old input).rest == skipped + input.rest
}

fn eat_token(edit input: scan.Scanner, token: Str) -> Bool {
  claim has_read(old input, input, if result { marks(token) } else { [] })

  skip_spaces(edit input)
  input.eat(token)
}

fn parse_item(edit input: scan.Scanner) -> Item {
  max_depth 200  // This protects the stack. Real definitions are less than ten deep.
  claim if succeeds { has_read(old input, input, marks_of_item(result)) }

  skip_spaces(edit input)
  first = input.peek_byte() else fail input.error("the text ends too soon")
  if first == '"' { return :quoted(parse_quoted(edit input)) }
  if first.is_digit() or first is '+' | '-' | '.' { return :number(parse_number(edit input)) }
  if not first.is_letter() {
    fail input.error("expected a keyword, a number or a quoted name")
  }

  offset = input.offset()
  keyword = parse_word(edit input)
  closer = if eat_token(edit input, "[") {
    "]"
  } else if eat_token(edit input, "(") {
    ")"
  } else {
    return :word(keyword)
  }

  var items: List<Item> = [parse_item(edit input)]
  while not eat_token(edit input, closer) {
    invariant items.size > 0
      and has_read(old input, input, marks(keyword) + ['['] + marks_of_items(items))

    if not eat_token(edit input, ",") { fail input.error("expected , or {closer} in {keyword}") }
    items.push(parse_item(edit input))
  }

  :node(Node { keyword, items, offset })
}

fn parse_word(edit input: scan.Scanner) -> Text {
  claim has_read(old input, input, marks(result))

  input.eat_while(word_bytes)
}

// Inside quotes, a doubled quote stands for one.
fn parse_quoted(edit input: scan.Scanner) -> Text {
  claim if succeeds { has_read(old input, input, marks(result)) }

  start = input.offset()
  _ = eat_quote(edit input)
  var text = ""
  loop {
    invariant has_read(old input, input, marks(text))

    spec before = input.rest
    piece = input.eat_until('"')
    prove before == piece + input.rest
    text.add(piece)
    if not eat_quote(edit input) { fail input.error_at(start, "this quote is never closed") }
    if not eat_quote(edit input) { return text }
    text.push('"')
  }
}

fn eat_quote(edit input: scan.Scanner) -> Bool {
  claim has_read(old input, input, [])

  input.eat("\"")
}

fn parse_number(edit input: scan.Scanner) -> Text {
  // A number is a piece of the text, exactly as it was written.
  claim if succeeds { (old input).rest == result + input.rest }

  (start, text) = (input.offset(), input.rest)
  skip_sign(edit input)
  whole = input.eat_while(digits).size
  fraction = if input.eat(".") { input.eat_while(digits).size } else { 0 }
  if whole == 0 and fraction == 0 { fail input.error_at(start, "this number has no digits") }

  if input.eat("e") or input.eat("E") {
    skip_sign(edit input)
    if input.eat_while(digits).is_empty() {
      fail input.error_at(start, "this number's exponent has no digits")
    }
  }

  text[..text.size - input.rest.size]
}

fn skip_sign(edit input: scan.Scanner) { _ = input.eat("+") or input.eat("-") }

pub type Layout = one_line | indented

// Prints a whole file, with a line break at the end.
pub fn print(nodes: [Node], layout: Layout) -> Text {
  claim marks(result) == marks_of_file(nodes)

  var out = ""
  for index, node in nodes {
    invariant marks(out) == marks_of_file(nodes[..index])

    if index > 0 {
      out.add(if layout is :indented { ",\n" } else { "," })
    }

    add_node(edit out, node, layout, 0)
  }

  out + "\n"
}

pub fn Node.print(self, layout: Layout) -> Text {
  claim marks(result) == marks_of_node(self)

  var out = ""
  add_node(edit out, self, layout, 0)
  out
}

fn add_node(edit out: Text, node: Node, layout: Layout, depth: Size) {
  claim marks(out) == marks(old out) + marks_of_node(node)

  out.add("{node.keyword}[")
  for index, item in node.items {
    invariant marks(out)
      == marks(old out) + marks(node.keyword) + ['['] + marks_of_items(node.items[..index])

    if index > 0 { out.push(',') }
    match item {
      :quoted(text) => out.add(quote(text))
      :number(text) | :word(text) => out.add(text)
      :node(child) => {
        if layout is :indented { out.add(new_line(depth + 1)) }
        add_node(edit out, child, layout, depth + 1)
      }
    }
  }

  out.push(']')
}

fn new_line(depth: Int) -> Text {
  claim marks(result).size == 0

  line = "\n{indent.repeat(depth)}"
  proof spaces_have_no_marks(line)
  line
}

fn quote(text: Str) -> Text {
  claim marks(result) == marks(text)

  proof doubled_quotes_have_no_marks(text)
  "\"" + text.replace("\"", "\"\"") + "\""
}
