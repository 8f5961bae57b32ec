// The walk round the cages: its order, and where it begins when the floor has changed.
import test_tabs { css }
import ../helpers {
  change_on_floor, check_and_close, go_to, ledger, open_phone, plan_oakfield_alone,
  set_up_four_more, take_away, take_step, text_of, turn_the_page, turn_to,
}

with test_tabs

test "the big button leads round the whole floor to the closing page" {
  tab = open_phone()
  for i, code in ["K14", "M6", "N6", "T29", "B80", "S25", "K41", "H7", "B30", "S52"] {
    if i > 0 { take_step(tab, "On to {code}") }
    tab.click("Belongs")
    check_and_close(tab, code)
  }

  take_step(tab, "Closing page")
  expect text_of(tab, ".figures dd") == "10 | 0 | 0 | 10/10"
  expect tab.is_visible("A clean sheet.") and tab.is_visible("Clear for the vans")
}

test "a floor of five cages is walked, closed and cleared for the vans" {
  tab = open_phone()
  plan_oakfield_alone(tab)
  expect tab.is_disabled("Jobs done")
  expect tab.is_visible("A floor needs at least two cages before its jobs can be done.")
  turn_to(tab, "Count")
  expect tab.count(css(".wire")) == 10 and text_of(tab, ".sign") == "K14"
  set_up_four_more(tab)
  for i, code in ["R12", "P7", "L30", "L03", "R21"] {
    if i > 0 { take_step(tab, "On to {code}") }
    check_and_close(tab, code)
  }

  take_step(tab, "Closing page")
  expect text_of(tab, ".figures dd") == "0 | 0 | 0 | 5/5" and tab.is_visible("Clear for the vans")
  tab.click("Turn the page")
  expect text_of(tab, "dialog").contains("Turn the page? You’ll be able to read")
}

test "the round begins at the walk's first cage, even if that has changed since the turn" {
  tab = open_phone()
  tab.click("Belongs")
  turn_the_page(tab)
  change_on_floor(tab, "K14", "Trade places with", "H7 Harbor")
  tab.click("Jobs done")
  turn_to(tab, "Count")
  expect text_of(tab, ".sign") == "H7"
}

test "a day that's wholly undone begins again at the first cage, unless she chose another" {
  (counted_in, begins_at) = each(("K14", "H7"), ("T29", "T29"))
  tab = open_phone()
  go_to(tab, counted_in)
  tab.click("Belongs")
  change_on_floor(tab, "K14", "Trade places with", "H7 Harbor")
  tab.click("Jobs done")
  turn_to(tab, "Count")
  expect text_of(tab, ".sign") == counted_in
  tab.click("Undo")
  expect text_of(tab, ".sign") == begins_at
}

test "undoing a day whose cage has been taken away puts her at the first of the walk" {
  tab = open_phone()
  go_to(tab, "S25")
  tab.click("Belongs")
  for code in ["S25", "K14"] { take_away(tab, code) }
  expect text_of(tab, ".jobs li") == "Kiln Lane: take K14 away. | Spinney: take S25 away."
  tab.click("Jobs done")
  turn_to(tab, "Count")
  expect tab.count(css(".wire")) == 10 and text_of(tab, ".sign") == "S25"
  tab.click("Undo")
  expect tab.count(css(".wire")) == 8 and text_of(tab, ".sign") == "M6"
  expect text_of(tab, ".undo-line del") == "1 counted in S25"
  tab.click("Belongs")
  tab.reload()
  turn_to(tab, "Closing")
  expect text_of(tab, ".figures dd") == "1 | 0 | 0 | 0/8"
  expect ledger(tab).keys()[0] == "M6" and ledger(tab)["M6"] == "1 0 0 Open"
  tab.click("Turn the page")
  expect text_of(tab, "dialog").contains("? 8 cages aren’t closed.")
}
