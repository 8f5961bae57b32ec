import test_tabs { css, wait }
import ../helpers {
  add_cage, change_on_floor, clear_floor, confuse, forget_jobs, open_phone, take_away, text_of,
  turn_the_page, turn_to,
}

with test_tabs

test "a mix-up shows its count on earlier pages, which can still be read" {
  tab = open_phone()
  for (other, times) in [("K41", 3), ("M6", 1)] {
    confuse(tab, "K14", other, times)
    turn_the_page(tab)
    wait(24h)
  }

  tab.reload()
  confuse(tab, "K41", "K14", 2)
  turn_to(tab, "Closing")
  expect text_of(tab, ".history li") == "Mar 1 3 | Mar 2 0"
  expect tab.is_visible("Rewrite K14 as KILN")
  for _ in 0..2 { tab.click("Earlier page") }
  expect not tab.is_visible("Rewrite K14 as KILN")
  expect text_of(tab, ".date") == "Monday, March 1, 2027"
  expect text_of(tab, ".finding h4") == "K14 and K41 3" and text_of(tab, ".history li") == ""
  expect tab.is_disabled("Earlier page") and not tab.is_visible("Turn the page")
}

test "a mix-up is set beside five earlier pages, and the arrows go one page at a time" {
  tab = open_phone()
  for times in [1, 3, 1, 2, 1, 2, 1] {
    confuse(tab, "K14", "K41", times)
    turn_the_page(tab)
  }

  turn_to(tab, "Closing")
  expect text_of(tab, ".history b") == "3 | 1 | 2 | 1 | 2"
  for label in ["Earlier page", "Earlier page", "Later page"] { tab.click(label) }
  expect text_of(tab, ".history b") == "1 | 3 | 1 | 2 | 1"
}

test "a cage that's renamed and moved keeps its history, and a filed page keeps its old name" {
  tab = open_phone()
  confuse(tab, "K14", "K41", 2)
  turn_the_page(tab)
  turn_to(tab, "Floor")
  clear_floor(tab)
  forget_jobs(tab)
  change_on_floor(tab, "K41", "Place", "King Street")
  change_on_floor(tab, "K41", "Move to an empty bay", "To bay 7 by the van doors")
  expect tab.texts(css(".jobs li")) == [
    "Kingsway: wheel K41 to bay 7 by the van doors.",
    "Kingsway: rename K41’s place as King Street.",
  ]
  tab.click("Jobs done")
  turn_to(tab, "Count")
  tab.click("Belongs in K41")
  turn_to(tab, "Carry")
  expect text_of(tab, ".address") == "K41 King Street"
  turn_to(tab, "Floor")
  expect text_of(tab, ".aisle text") == "3"
  turn_to(tab, "Closing")
  expect text_of(tab, ".history b") == "2"
  tab.click("Earlier page")
  expect tab.count(css(".by-doors")) == 5
  expect text_of(tab, ".by-doors .town") == "Saltmarsh | Bridge End | Harbor | Kingsway | Spinney"
}

test "a cage that's taken away and added again is a new route, with no history" {
  tab = open_phone()
  confuse(tab, "K14", "K41", 2)
  turn_the_page(tab)
  take_away(tab, "K41")
  for is_added in [false, true] {
    if is_added { add_cage(tab, "K41", "Kingsway", "4 by the van doors") }
    expect tab.name_of(css(".aisle")) == "No strays"
    turn_to(tab, "Closing")
    expect text_of(tab, ".finding h4") == "K14 and K41 2" and text_of(tab, ".suggestion") == ""
  }

  turn_to(tab, "Floor")
  expect text_of(tab, ".jobs li")
    == "Kingsway: take K41 away. | Kingsway: set up K41 in bay 4 by the van doors."
  tab.click("Jobs done")
  turn_to(tab, "Count")
  tab.click("Belongs in K41")
  turn_to(tab, "Floor")
  expect text_of(tab, ".aisle text") == "1"
  turn_to(tab, "Closing")
  expect text_of(tab, ".finding h4") == "K14 and K41 1" and text_of(tab, ".history b") == "–"
  tab.click("Earlier page")
  expect text_of(tab, ".finding h4") == "K14 and K41 2"
}
