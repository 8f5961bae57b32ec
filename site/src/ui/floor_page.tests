import test_tabs
import ../helpers {
  change_on_floor, confuse, find_strays, first_codes, open_phone, take_away, take_step, text_of,
  turn_the_page, turn_to,
}

with test_tabs

test "changes wait for the next page, and never change why a past stray happened" {
  tab = open_phone()
  confuse(tab, "M6", "N6", 2)
  turn_to(tab, "Floor")
  tab.click("Change M6")
  tab.type("Code on its sign", "mill")
  tab.type("Trade places with", "H7 Harbor")
  tab.click("Save")
  expect text_of(tab, ".jobs li")
    == "Millbrook: rewrite M6 as MILL. | Millbrook: wheel MILL to bay 3 by the van doors. | Harbor: wheel H7 to bay 2 on the back wall."
  expect text_of(tab, ".look-alikes b") == "K14 and K41. | B80 and B30. | S52 and S25."
  expect text_of(tab, ".floor-page .aisle .neither text") == "2"
  tab.click("Jobs done")
  turn_to(tab, "Count")
  expect text_of(tab, ".stray-plan .code") == first_codes
  turn_the_page(tab)
  expect text_of(tab, ".stray-plan .code")
    == "K14 | H7 | N6 | T29 | B80 | S52 | B30 | MILL | K41 | S25"
  turn_to(tab, "Closing")
  expect text_of(tab, ".both h4") == "M6 and N6 2"
}

test "the floor shows the strays of the last five pages" {
  tab = open_phone()
  for times in [3, 1, 1, 1, 1, 2] {
    confuse(tab, "K14", "K41", times)
    turn_the_page(tab)
  }

  turn_to(tab, "Floor")
  expect text_of(tab, ".aisle .look_alike text") == "6"
}

test "today's round goes by the signs and bays as they stand, whatever is planned" {
  tab = open_phone()
  tab.click("Belongs")
  change_on_floor(tab, "M6", "Code on its sign", "MILL")
  change_on_floor(tab, "MILL", "Trade places with", "H7 Harbor")
  expect tab.is_visible("Millbrook: wheel MILL to bay 3 by the van doors.")
  turn_to(tab, "Count")
  find_strays(tab, "K14", ["N6", "M6"])
  find_strays(tab, "M6", ["T29"])
  expect text_of(tab, ".sign") == "M6"
  for label in ["Cage checked", "Drop one off", "Close M6", "On to N6", "Belongs in M6"] {
    take_step(tab, label)
  }

  turn_to(tab, "Carry")
  expect text_of(tab, ".address b") == "M6 | N6 | T29"
  turn_to(tab, "Closing")
  expect text_of(tab, ".overview .code") == first_codes
}

test "Floor says when no signs look alike, and when its changes will begin" {
  tab = open_phone()
  for code in ["K41", "N6", "B30", "S25"] { take_away(tab, code) }
  expect text_of(tab, ".look-alikes li") == "None. Every sign is distinct."
  expect text_of(tab, ".floor-page h2 + p").ends_with("when you mark their jobs done.")
  turn_to(tab, "Count")
  tab.click("Belongs")
  turn_to(tab, "Floor")
  expect text_of(tab, ".floor-page h2 + p")
    .ends_with("when you mark their jobs done and turn the page.")
}
