import test_tabs { css }
import ../helpers {
  add_cage, change_on_floor, clear_floor, confuse, find_strays, forget_jobs, ledger, open_phone,
  take_away, text_of, turn_the_page, turn_to,
}

with test_tabs

test "a cleared floor can't be marked done, and forgetting brings back its cages and history" {
  tab = open_phone()
  confuse(tab, "K14", "K41", 2)
  turn_the_page(tab)
  turn_to(tab, "Floor")
  clear_floor(tab)
  expect tab.count(css(".wire, .aisle path")) == 0 and tab.count(css(".jobs li")) == 10
  expect tab.is_disabled("Jobs done")
  turn_to(tab, "Closing")
  expect text_of(tab, ".finding h4") == "K14 and K41 2" and text_of(tab, ".suggestion") == ""
  turn_to(tab, "Floor")
  forget_jobs(tab)
  expect tab.count(css(".wire")) == 10 and text_of(tab, ".aisle text") == "2"
  turn_to(tab, "Closing")
  expect text_of(tab, ".suggestion") == "Rewrite K14 as KILN"
}

type Question = cage_form | late_stray | send_on

test "a question about a cage goes when another tab takes that cage off the floor" {
  (tab, other) = (open_phone(), open_phone())
  for label in ["Belongs in S25", "Cage checked"] { tab.click(label) }
  (title, label) = match each(Question.all) {
    :cage_form => ("Floor", "Change S25")
    :late_stray => ("Count", "Belongs in S25")
    :send_on => ("Carry", "Send on parcel 1, for S25, found in K14")
  }

  turn_to(tab, title)
  tab.click(label)
  expect tab.count(css("dialog")) == 1
  take_away(other, "S25")
  other.click("Jobs done")
  turn_to(other, "Carry")
  other.click("Drop off parcel 1 at S25")
  turn_the_page(other)
  expect tab.count(css("dialog")) == 0
  turn_to(tab, "Count")
  expect tab.count(css(".wire")) == 9
}

test "a day that has begun keeps a cage that's taken away, and doesn't get a new one" {
  tab = open_phone()
  tab.click("Belongs in S25")
  take_away(tab, "S25")
  add_cage(tab, "X9", "Foundry", "6 on the back wall")
  tab.click("Jobs done")
  tab.reload()
  expect tab.is_visible("Belongs in S25") and not tab.is_visible("Belongs in X9")
  turn_to(tab, "Carry")
  tab.click("Send on parcel 1, for S25, found in K14")
  expect tab.is_visible("Send to B80") and not tab.is_visible("Send to X9")
  tab.click("Cancel")
  tab.click("Drop off parcel 1 at S25")
  turn_the_page(tab)
  expect tab.is_visible("Belongs in X9") and not tab.is_visible("Belongs in S25")
  find_strays(tab, "B80", ["X9"])
  turn_to(tab, "Closing")
  expect text_of(tab, ".neighbors h4") == "B80 and X9 1"
  tab.click("Earlier page")
  expect ledger(tab).keys()[9..] == ["S25"] and ledger(tab)["S25"] == "1 0 1 Open"
  expect tab.is_visible("Spinney") and not tab.is_visible("X9")
}

test "a new cage is refused with its reason, and one that's added and taken away leaves no job" {
  tab = open_phone()
  add_cage(tab, "A1", "Alder", "6 by the van doors")
  add_cage(tab, "Z99", "Yew", "7 by the van doors")
  tab.click("Jobs done")
  saved = tab.stored(:unsent, "daybook")
  for (code, place, reason) in [
    ("a1", "Elm", "Alder already has that code."),
    ("E", "Elm", "Use 2 to 4 letters or digits."),
    ("E8", " yew ", "Z99 already has that place."),
    ("E8", " ", "Use 1 to 20 characters."),
    ("E8", "Abcdefghijklmnopqrstu", "Use 1 to 20 characters."),
  ] {
    add_cage(tab, code, place, "6 on the back wall")
    expect text_of(tab, "dialog .danger") == reason and tab.stored(:unsent, "daybook") == saved
    tab.click("Cancel")
  }

  add_cage(tab, "E8", "Église", "6 on the back wall")
  expect text_of(tab, ".jobs li") == "Église: set up E8 in bay 6 on the back wall."
  take_away(tab, "E8")
  expect tab.count(css(".jobs")) == 0
}

test "of two tabs that add a cage in one bay, the second is told why it can't" {
  (tab, other) = (open_phone(), open_phone())
  add_cage(tab, "X9", "", "6 on the back wall")
  add_cage(other, "P7", "Quarry", "6 on the back wall")
  tab.type("Place", "Foundry")
  tab.click("Save")
  expect text_of(tab, "dialog .danger") == "Quarry already has that bay."
  expect text_of(other, ".jobs li") == "Quarry: set up P7 in bay 6 on the back wall."
}

test "a place may change its own case, but can't take another's name" {
  tab = open_phone()
  change_on_floor(tab, "K41", "Place", "KINGSWAY")
  change_on_floor(tab, "K41", "Place", "harbor")
  expect text_of(tab, "dialog .danger") == "H7 already has that place."
  tab.click("Cancel")
  expect text_of(tab, ".jobs li") == "Kingsway: rename K41’s place as KINGSWAY."
}

test "a move is refused whole if another tab has filled its bay, or taken its partner away" {
  (field, choice, reason) = each(
    ("Move to an empty bay", "To bay 6 on the back wall", "Quarry already has that bay."),
    ("Trade places with", "H7 Harbor", "That cage has been taken away."),
  )
  (tab, other) = (open_phone(), open_phone())
  turn_to(tab, "Floor")
  tab.click("Change K14")
  tab.type("Code on its sign", "KILN")
  tab.type(field, choice)
  take_away(other, "H7")
  add_cage(other, "P7", "Quarry", "6 on the back wall")
  other.click("Jobs done")
  tab.click("Save")
  expect text_of(tab, "dialog .danger") == reason and text_of(other, ".jobs li") == ""
  tab.click("Save")
  expect text_of(other, ".jobs li") == "Kiln Lane: rewrite K14 as KILN."
}
