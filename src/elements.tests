// The claims take fingerprints on trust, so these tests check what they keep and what they drop.
import ./wkt

fn fingerprint_of(text: Str) -> Text { fingerprint(caseless(wkt.parse(text)[0])) }

test "nodes that say different things have different fingerprints" {
  texts: List<Str> = [
    "A[1]",
    "B[1]",
    "A[2]",
    "A[-1]",
    "A[1.0000000001]",
    "A[1e999]",
    "A[2e999]",
    "A[1,1]",
    "A[11]",
    "A[1,2]",
    "A[2,1]",
    `A["1"]`,
    `A["1,2"]`,
    `A["1","2"]`,
    `A["1"",""2"]`,
    "A[x]",
    "A[y]",
    `A["x"]`,
    `A["x y"]`,
    `A["x_y"]`,
    "A[B[1]]",
    "A[B[2]]",
    "A[B[1],2]",
    "A[B[1,2]]",
    "A[B[1],C[1]]",
    "A[C[1],B[1]]",
    "A[B[1,C[1]]]",
    "A[PARAMETER[1]]",
    "A[PARAMETER[1],PARAMETER[1]]",
  ]

  expect Set.of(texts.map(fingerprint_of)).size == texts.size
}

type Value = Int where 0 <= it <= 3

fn with_parameters(values: [Value], keyword: Str, decimals: Str) -> Text {
  inner = values.map(value => ",{keyword}[{value}{decimals}]").join("")
  "A[B[0{inner}]]"
}

test "parameters have one fingerprint in any order, and only then" (
  left: List<Value>,
  right: List<Value>,
) {
  first = fingerprint_of(with_parameters(left, "PARAMETER", ""))
  expect first == fingerprint_of(with_parameters(left.reversed(), "parameter", ".0"))
  expect (first == fingerprint_of(with_parameters(right, "PARAMETER", "")))
    == (left.sorted() == right.sorted())
}
