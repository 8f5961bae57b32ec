import test_tabs { css }
import ../helpers {
  add_cage, change_on_floor, first_codes, open_phone, take_away, text_of, turn_to,
}

with test_tabs

test "the hint names every sign that a code looks like" {
  tab = open_phone()
  turn_to(tab, "Floor")
  tab.click("Change H7")
  tab.type("Code on its sign", "K11")
  expect text_of(tab, ".code-hint") == "That looks like K14 and K41."
  tab.type("Code on its sign", "HARB")
  expect text_of(tab, ".code-hint") == "That looks like no other sign."
}

test "choosing an empty bay replaces a trade, and a code that's put back leaves no job" {
  tab = open_phone()
  turn_to(tab, "Floor")
  tab.click("Change H7")
  for code in ["HARB", "H7"] { tab.type("Code on its sign", code) }
  tab.type("Trade places with", "M6 Millbrook")
  expect text_of(tab, "option:checked") == "No, trade places | M6 Millbrook"
  tab.type("Move to an empty bay", "To bay 6 by the van doors")
  expect text_of(tab, "option:checked") == "To bay 6 by the van doors | No other cage"
  tab.click("Save")
  expect text_of(tab, ".jobs li") == "Harbor: wheel H7 to bay 6 by the van doors."
}

test "a bad code is refused with its reason, and half a form changes nothing" {
  tab = open_phone()
  turn_to(tab, "Floor")
  tab.click("Change H7")
  tab.type("Code on its sign", "t92")
  expect text_of(tab, ".code-hint") == "That looks like T29."
  tab.type("Trade places with", "M6 Millbrook")
  for (typed, problem) in [
    ("", "Use 2 to 4 letters or digits."),
    ("k14", "Kiln Lane already has that code."),
  ] {
    tab.type("Code on its sign", typed)
    tab.click("Save")
    expect text_of(tab, ".code-hint") == problem
  }

  tab.click("Cancel")
  expect text_of(tab, ".floor-page .code") == first_codes
  tab.click("Change H7")
  expect tab.value("Code on its sign") == "H7"
}

test "a new cage is refused with its reason, and one that's added and taken away leaves no job" {
  tab = open_phone()
  add_cage(tab, "A1", "Alder", "6 by the van doors")
  add_cage(tab, "Z99", "Yew", "7 by the van doors")
  tab.click("Jobs done")
  saved = tab.stored(:unsent, "daybook")
  for (code, place, reason) in [
    ("a1", "Elm", "Alder already has that code."),
    ("E", "Elm", "Use 2 to 4 letters or digits."),
    ("E8", " yew ", "Z99 already has that place."),
    ("E8", " ", "Use 1 to 20 characters."),
    ("E8", "Abcdefghijklmnopqrstu", "Use 1 to 20 characters."),
  ] {
    add_cage(tab, code, place, "6 on the back wall")
    expect text_of(tab, "dialog .danger") == reason and tab.stored(:unsent, "daybook") == saved
    tab.click("Cancel")
  }

  add_cage(tab, "E8", "Église", "6 on the back wall")
  expect text_of(tab, ".jobs li") == "Église: set up E8 in bay 6 on the back wall."
  take_away(tab, "E8")
  expect tab.count(css(".jobs")) == 0
}

test "of two tabs that add a cage in one bay, the second is told why it can't" {
  (tab, other) = (open_phone(), open_phone())
  add_cage(tab, "X9", "", "6 on the back wall")
  add_cage(other, "P7", "Quarry", "6 on the back wall")
  tab.type("Place", "Foundry")
  tab.click("Save")
  expect text_of(tab, "dialog .danger") == "Quarry already has that bay."
  expect text_of(other, ".jobs li") == "Quarry: set up P7 in bay 6 on the back wall."
}

test "a place may change its own case, but can't take another's name" {
  tab = open_phone()
  change_on_floor(tab, "K41", "Place", "KINGSWAY")
  change_on_floor(tab, "K41", "Place", "harbor")
  expect text_of(tab, "dialog .danger") == "H7 already has that place."
  tab.click("Cancel")
  expect text_of(tab, ".jobs li") == "Kingsway: rename K41’s place as KINGSWAY."
}

test "a move is refused whole if another tab has filled its bay, or taken its partner away" {
  (field, choice, reason) = each(
    ("Move to an empty bay", "To bay 6 on the back wall", "Quarry already has that bay."),
    ("Trade places with", "H7 Harbor", "That cage has been taken away."),
  )
  (tab, other) = (open_phone(), open_phone())
  turn_to(tab, "Floor")
  tab.click("Change K14")
  tab.type("Code on its sign", "KILN")
  tab.type(field, choice)
  take_away(other, "H7")
  add_cage(other, "P7", "Quarry", "6 on the back wall")
  other.click("Jobs done")
  tab.click("Save")
  expect text_of(tab, "dialog .danger") == reason and text_of(other, ".jobs li") == ""
  tab.click("Save")
  expect text_of(other, ".jobs li") == "Kiln Lane: rewrite K14 as KILN."
}

test "moving a cage doesn't put back a sign that another tab has rewritten since" {
  tab = open_phone()
  turn_to(tab, "Floor")
  tab.click("Change K14")
  change_on_floor(open_phone(), "K14", "Code on its sign", "KILN")
  tab.type("Trade places with", "H7 Harbor")
  tab.click("Save")
  expect text_of(tab, ".by-doors .code") == "S52 | B30 | KILN | K41 | S25"
}

test "a form that was left open does just what a fresh one would" {
  set_time_limit(120s)
  theirs = each(("Code on its sign", "KILN"), ("Trade places with", "N6 Northgate"))
  mine = each(
    ("Code on its sign", "LANE"),
    ("Trade places with", "H7 Harbor"),
    ("Trade places with", "Leave it where it is"),
  )
  kiln_lane = css(".floor-page button", showing: "Kiln Lane")
  (left_open, fresh) = (open_phone(), open_phone(browser: "another"))
  turn_to(left_open, "Floor")
  left_open.click(kiln_lane)
  for tab in [open_phone(), fresh] { change_on_floor(tab, "K14", theirs.0, theirs.1) }
  fresh.click(kiln_lane)
  for tab in [left_open, fresh] {
    tab.type(mine.0, mine.1)
    tab.click("Save")
  }

  expect text_of(left_open, ".floor-page .code") == text_of(fresh, ".floor-page .code")
}
