test "codes look alike when two characters trade places" {
  expect likeness("K14", "K41") == :swapped
  expect likeness("1K4", "4K1") == :swapped
  expect likeness("K14", "14K") is none
}

test "codes look alike when all that differs has a similar shape" {
  expect likeness("S58", "5S3") == :same_shapes
  expect likeness("M6", "N9") == :same_shapes
  expect likeness("M60", "N20") is none
}

test "one different character is a likeness, except in the shortest codes" {
  expect likeness("W20", "W70") == :one_apart
  expect likeness("W2", "W7") is none
}

expect likeness("K14", "K141") is none

test "likeness is the same in both directions" {
  characters = ["B", "8", "K", "1"]
  all = characters.flat_map(a => characters.flat_map(b => characters.map(c => "{a}{b}{c}")))
  for a in all {
    for b in all { expect likeness(a, b) == likeness(b, a) }
  }
}

test "a typed code is tidied, or refused" {
  expect read(" k14 ") == "K14"
  for typed in ["", "K", "K1411", "K 1", "É1"] { expect read(typed) is none }
}

test "these characters have similar shapes, and no others do" {
  characters = "0123456789ABCDEFGHIJKLMNOPQRSTUVWXYZ".bytes
  var pairs = List<Text>()
  for i, a in characters {
    for b in characters[i + 1..] {
      if have_same_shape(a, b) { pairs.push("{Char(a)}{Char(b)}") }
    }
  }

  expect pairs.join(" ") == "0D 0O 0Q 17 1I 1L 2Z 38 3B 4A 5S 69 6G 8B CG DO DQ EF IL MN OQ PR UV"
}
