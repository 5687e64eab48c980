fn reprint(text: Str) -> Text { print(parse(text), :one_line) }

fn complaint(text: Str) -> Text {
  _ = parse(text) catch e { return "{e.line}:{e.column}: {e.message}" }
  "parsed"
}

test "numbers keep their digits, even those that no float could hold" {
  text = "A[500000.0,+007,-0.0,.50,5.,1.0E-05,0.017453292519943295769236907684886,1e999]\n"
  expect reprint(text) == text
}

test "names, words and keywords keep their spelling" {
  text = `Axis["Оюу ""Толгой"", [a]",north],b[""]` + "\n"
  expect reprint(text) == text
}

test "spaces are dropped, and round brackets become square" {
  expect reprint(" A ( \"x y\" ,\r\n\tB[ 1 ] ) ") == "A[\"x y\",B[1]]\n"
}

test "the indented layout puts each node on a line" {
  expect print(parse("A[1,B[2,C[3]],D[4]],E[5]"), :indented)
    == "A[1,\n    B[2,\n        C[3]],\n    D[4]],\nE[5]\n"
}

test "a mistake is reported with its place" {
  expect complaint("") == "1:1: the text ends too soon"
  expect complaint("EPSG:4326") == "1:1: expected a keyword and a bracket"
  expect complaint("A[1,\n  \"x]") == "2:3: this quote is never closed"
  expect complaint("A[1)") == "1:4: expected , or ] in A"
  expect complaint("A[1.2.3]") == "1:6: expected , or ] in A"
  expect complaint("A[1 2]") == "1:5: expected , or ] in A"
  expect complaint("A[1,]") == "1:5: expected a keyword, a number or a quoted name"
  expect complaint("A[-]") == "1:3: this number has no digits"
  expect complaint("A[1e+]") == "1:3: this number's exponent has no digits"
  expect complaint("A[1]]") == "1:5: expected the end"
  expect complaint("A[".repeat(1000)) == "1:401: the brackets are nested too deeply"
}

table Sign | text: Str {
  unsigned | ""
  plus     | "+"
  minus    | "-"
}

type Digit = Int where 0 <= it <= 9
type Digits = List<Digit> where it.size > 0
type Numeral { sign: Sign, whole: Digits, fraction: List<Digit>?, exponent: (Sign, Digits)? }

fn spell(some_digits: [Digit]) -> Text { some_digits.map(digit => "{digit}").join("") }

fn Numeral.spelling(self) -> Text {
  var text = "{@sign.text}{spell(@whole)}"
  if @fraction is some(fraction) { text.add(".{spell(fraction)}") }
  if @exponent is some((sign, exponent)) { text.add("E{sign.text}{spell(exponent)}") }
  text
}

test "any numbers and names come back from either layout" (
  entries: List<(Text, Numeral)>,
  layout: Layout,
) {
  var text = "LIST[0"
  for (name, numeral) in entries {
    escaped = name.replace("\"", "\"\"")
    text.add(",ENTRY[\"{escaped}\",{numeral.spelling()}]")
  }

  text.add("]\n")
  expect reprint(print(parse(text), layout)) == text
}
