// The codes on the cages' signs, and what makes two of them easy to mistake for each other.

pub type Code = Text where is_code(it)

pub table Likeness | reason: Str {
  swapped          | "Two characters trade places."
  same_shapes      | "Their characters have similar shapes."
  one_apart        | "Only one character differs."
}

// In a hurry, or in marker pen, each of these can pass for the others in its group.
const similar_shapes: List<Text> = [
  "0ODQ", "1IL", "17", "2Z", "38B", "4A", "5S", "6G", "69", "CG", "EF", "MN", "PR", "UV",
]

fn is_code(text: Str) -> Bool {
  2 <= text.size <= 4 and text.bytes.all(c => c is 'A'..='Z' | '0'..='9')
}

pub fn read(typed: Str) -> Code? { Code.of(typed.trim().upper_ascii()) }

// The room that a code needs in bold type, in ems. It allows for a broad face, since the phone
// chooses the font.
pub fn width(code: Code) -> F64 { F64(code.bytes.sum(hundredths_of_an_em)) / 100.0 }

table hundredths_of_an_em(character: u8) -> Int {
  'M' or 'W' => 115
  'I'        => 50
  '0'..='9'  => 70
  else       => 95
}

fn have_same_shape(a: u8, b: u8) -> Bool {
  similar_shapes.any(group => group.bytes.has(a) and group.bytes.has(b))
}

// Says why two codes look alike, or gives none if they don't.
pub fn likeness(a: Str, b: Str) -> Likeness? {
  claim result == likeness_as_defined(a.bytes, b.bytes)

  if a.size != b.size { return none }
  var differences = List<Int>()
  for i in 0..a.size {
    invariant every k in differences { 0 <= k < i and a[k] != b[k] }
    invariant every k in 0..i { a[k] == b[k] or differences.has(k) }
    invariant every n in 1..differences.size { differences[n - 1] < differences[n] }

    if a[i] != b[i] { differences.push(i) }
  }

  if differences is [i, j] and a[i] == b[j] and a[j] == b[i] { return :swapped }
  if differences.all(i => have_same_shape(a[i], b[i])) { return :same_shapes }

  // One character is half of a two-character code, which is difference enough.
  if differences.size == 1 and a.size > 2 { return :one_apart }
  none
}

// README.md's definition. Where several reasons apply, the first is given.
spec fn likeness_as_defined(a: [u8], b: [u8]) -> Likeness? {
  if a.size != b.size { return none }
  is_swap = any j in 0..a.size {
    any i in 0..j {
      a[i] != a[j]
        and a[i] == b[j]
        and a[j] == b[i]
        and every k in 0..a.size { k == i or k == j or a[k] == b[k] }
    }
  }

  is_one_apart = any i in 0..a.size {
    every k in 0..a.size { (a[k] != b[k]) == (k == i) }
  }

  if is_swap { return :swapped }
  if every i in 0..a.size { a[i] == b[i] or have_same_shape(a[i], b[i]) } { return :same_shapes }
  if is_one_apart and a.size >= 3 { return :one_apart }
  none
}
