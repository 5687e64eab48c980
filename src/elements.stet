// Takes the nodes of a parsed definition apart, and rejects those of the wrong shape.
import ./ground { Micrometers, Quantity }
import ./readings { name_and_number_in, name_in, nodes_in, only, plain, plain_item, values_in }
import ./wkt { Item, Node }
import ./name_keys

// A definition that parses, but makes no sense.
pub data Invalid { offset: Size, message: Text }

pub fn invalid(node: Node, complaint: Str) -> Invalid {
  Invalid { offset: node.offset, message: "{keyword(node)} {complaint}" }
}

pub fn keyword(node: Node) -> Text { node.keyword.upper_ascii() }

// Returns the nodes that are directly inside a node, and have this keyword.
pub fn children(node: Node, wanted: Str) -> List<Node> {
  claim result.map(each => plain(each)) == nodes_in(plain(node), wanted)

  node.items.filter_map(item => {
    if item is :node(child) and keyword(child) == wanted { child } else { none }
  })
}

pub fn optional_child(node: Node, wanted: Str) -> Node? {
  claim if succeeds {
    if result is some(found) {
      only(plain(node), wanted) == plain(found)
    } else {
      nodes_in(plain(node), wanted).size == 0
    }
  }

  found = children(node, wanted)
  if found.size > 1 { fail invalid(found[1], "is given twice") }
  found.first()
}

pub fn child(node: Node, wanted: Str) -> Node {
  claim if succeeds { only(plain(node), wanted) == plain(result) }

  optional_child(node, wanted) else fail invalid(node, "has no {wanted}")
}

// Returns a node's names, numbers and words.
pub fn values(node: Node) -> List<Item> {
  claim result.map(item => plain_item(item)) == values_in(plain(node))

  node.items.filter(item => item is not :node(_))
}

pub fn name(node: Node) -> Text {
  claim if succeeds { name_in(plain(node)) == name_keys.without_case(result) }

  [:quoted(text)] = values(node) else fail invalid(node, "needs a quoted name, and no other value")
  text
}

pub fn name_and_number(node: Node) -> (Text, F64) {
  claim if succeeds {
    name_and_number_in(plain(node)) is some((name, value))
      and name == name_keys.without_case(result.0)
      and identical(value, result.1)
  }

  [:quoted(text), value] = values(node) else fail invalid(node, "needs a quoted name and a number")
  (text, number(node, value))
}

pub fn number(node: Node, value: Item) -> F64 {
  claim if succeeds {
    value is :number(digits) and identical(digits.to_float(), some(result))
  }

  :number(digits) = value else fail invalid(node, "has text where it needs a number")
  digits.to_float() else fail out_of_range(node)
}

pub fn distance(node: Node, quantity: Quantity, value: F64) -> Micrometers {
  ground.distance(quantity, value) else fail out_of_range(node)
}

pub fn out_of_range(node: Node) -> Invalid { invalid(node, "has a number that's out of range") }

// Prints a node with its values and its authority code, but no other nodes.
pub fn summary(node: Node) -> Text {
  items = node.items.filter(item => item is not :node(inner) or keyword(inner) == "AUTHORITY")
  Node { keyword: node.keyword, items, offset: node.offset }.print(:one_line)
}

pub fn summary_without_codes(node: Node) -> Text {
  Node { keyword: node.keyword, items: values(node), offset: node.offset }.print(:one_line)
}

// Returns a copy of a node without its letter case or its place in the file.
pub fn caseless(node: Node) -> Node {
  claim result == plain(node)

  var items = List<Item>()
  for item in node.items {
    items.push(match item {
      :quoted(text) => :quoted(name_keys.without_case(text))
      :word(word) => :word(word.lower_ascii())
      :number(digits) => :number(digits)
      :node(inner) => :node(caseless(inner))
    })
  }

  Node { keyword: keyword(node), items, offset: 0 }
}

// Prints a caseless node, with the spelling of its numbers and the order of its parameters evened
// out.
pub fn fingerprint(node: Node) -> Text { evened_out(node).print(:one_line) }

pub fn nameless_fingerprint(node: Node) -> Text {
  fingerprint(Node { ..node, items: node.items.filter(item => item is not :quoted(_)) })
}

pub fn spelling(value: F64) -> Text { "{value}" }

fn evened_out(node: Node) -> Node {
  items = node.items.map(item => match item {
    :quoted(_) | :word(_) => item
    :number(digits) =>
      :number(if digits.to_float() is some(value) { spelling(value) } else { digits.lower_ascii() })
    :node(inner) => :node(evened_out(inner))
  })

  others = items.filter(item => not is_parameter(item))
  parameters = items.filter(is_parameter).sorted_by(sort_key)
  Node { keyword: node.keyword, items: others + parameters, offset: node.offset }
}

fn is_parameter(item: Item) -> Bool { item is :node(node) and keyword(node) == "PARAMETER" }

fn sort_key(item: Item) -> Text {
  if item is :node(node) { node.print(:one_line) } else { "" }
}
