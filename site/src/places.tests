test "a typed place is trimmed, and is measured in characters" {
  expect read("\u{a0} St Ives ") == "St Ives"
  expect read(" {"É".repeat(20)} ") is not none
  for typed in ["", "  ", "W".repeat(21)] { expect read(typed) is none }
}

test "only the case of A to Z is ignored" {
  expect key("St Ives") == key("ST IVES") and key("Église") != key("église")
}
