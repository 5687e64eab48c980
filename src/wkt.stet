// The bracketed notation itself: parsing it into a tree, and printing the tree again. This module
// knows nothing of what the keywords mean.
import scan

// A keyword and what's in its brackets, such as UNIT["metre",1].
pub data Node {
  keyword: Text,
  items: List<Item>,
  offset: Size,  // Where the keyword starts in the source, for messages.
}

pub type Item =
  | quoted(Text)
  | number(Text)  // This is the number as it was written, so that printing keeps its digits.
  | word(Text)
  | node(Node)

const digits = ascii_set("0123456789")
const word_bytes = ascii_set_where(c => c.is_letter() or c.is_digit() or c == '_')
const indent = "    "

// Parses a whole file. There's usually one node, but Esri puts a height system after a comma.
pub fn parse(text: Str) -> List<Node> {
  var input = scan.new(text), nodes = List<Node>()
  loop {
    _ = input.skip_to_token()
    start = input.offset()
    item = parse_item(edit input) catch TooDeep(_) {
      fail input.error("the brackets are nested too deeply")
    }

    :node(node) = take item else fail input.error_at(start, "expected a keyword and a bracket")
    nodes.push(node)
    if not input.eat_token(",") { break }
  }

  input.expect_end()
  nodes
}

fn parse_item(edit input: scan.Scanner) -> Item {
  max_depth 200  // This protects the stack. Real definitions are less than ten deep.

  first = input.skip_to_token() else fail input.error("the text ends too soon")
  if first == '"' { return :quoted(parse_quoted(edit input)) }
  if first.is_digit() or first is '+' | '-' | '.' { return :number(parse_number(edit input)) }
  if not first.is_letter() {
    fail input.error("expected a keyword, a number or a quoted name")
  }

  offset = input.offset()
  keyword: Text = input.eat_while(word_bytes)
  closer = if input.eat_token("[") {
    "]"
  } else if input.eat_token("(") {
    ")"
  } else {
    return :word(keyword)
  }

  var items: List<Item> = [parse_item(edit input)]
  while not input.eat_token(closer) {
    if not input.eat_token(",") { fail input.error("expected , or {closer} in {keyword}") }
    items.push(parse_item(edit input))
  }

  :node(Node { keyword, items, offset })
}

// Inside quotes, a doubled quote stands for one.
fn parse_quoted(edit input: scan.Scanner) -> Text {
  start = input.offset()
  _ = input.eat("\"")
  var text = ""
  loop {
    text.add(input.eat_until('"'))
    if not input.eat("\"") { fail input.error_at(start, "this quote is never closed") }
    if not input.eat("\"") { return text }
    text.push('"')
  }
}

fn parse_number(edit input: scan.Scanner) -> Text {
  start = input.offset()
  skip_sign(edit input)
  whole = input.eat_while(digits).size
  fraction = if input.eat(".") { input.eat_while(digits).size } else { 0 }
  if whole == 0 and fraction == 0 { fail input.error_at(start, "this number has no digits") }

  if input.eat("e") or input.eat("E") {
    skip_sign(edit input)
    if input.eat_while(digits).is_empty() {
      fail input.error_at(start, "this number's exponent has no digits")
    }
  }

  input.text_since(start)
}

fn skip_sign(edit input: scan.Scanner) { _ = input.eat("+") or input.eat("-") }

pub type Layout = one_line | indented

// Prints a whole file, with a line break at the end.
pub fn print(nodes: [Node], layout: Layout) -> Text {
  separator = match layout {
    :one_line => ","
    :indented => ",\n"
  }

  nodes.map(node => node.print(layout)).join(separator) + "\n"
}

pub fn Node.print(self, layout: Layout) -> Text {
  var out = ""
  add_node(edit out, self, layout, 0)
  out
}

fn add_node(edit out: Text, node: Node, layout: Layout, depth: Size) {
  out.add("{node.keyword}[")
  for index, item in node.items {
    if index > 0 { out.push(',') }
    match item {
      :quoted(text) => out.add(quote(text))
      :number(text) | :word(text) => out.add(text)
      :node(child) => {
        if layout is :indented { out.add("\n{indent.repeat(depth + 1)}") }
        add_node(edit out, child, layout, depth + 1)
      }
    }
  }

  out.push(']')
}

fn quote(text: Str) -> Text { "\"" + text.replace("\"", "\"\"") + "\"" }
