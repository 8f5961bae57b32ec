import test_tabs { css }
import ./helpers { count_parcels, open_phone, text_of, turn_the_page, turn_to }

test "a blank closing page offers the sample, and looking at it saves nothing" with test_tabs {
  tab = open_phone()
  turn_to(tab, "Closing")
  tab.click("See a sample")
  expect text_of(tab, ".figures dd") == "318 | 19 | 4 | 7/10"
  expect text_of(tab, ".verdict p") == "K14 and K41 were confused most, 7 times."
  tab.click("Back to my book")
  expect tab.is_visible("See a sample") and tab.stored(:unsent, "daybook") is none
}

test "the sample can be played with, and leaves the real book alone" with test_tabs {
  tab = open_phone()
  count_parcels(tab, 2)
  turn_to(tab, "Floor")
  tab.click("Open the sample book")
  turn_to(tab, "Closing")
  expect text_of(tab, ".figures dd") == "318 | 19 | 4 | 7/10"
  expect text_of(tab, ".look_alike .history b") == "5 | 6 | 5 | 0 | 1 | 2"
  turn_to(tab, "Count")
  count_parcels(tab, 1)
  expect text_of(tab, ".figure") == "36"
  tab.click("Back to my book")
  expect text_of(tab, ".figure") == "2"
}

test "nothing that's done in the sample is saved" with test_tabs {
  tab = open_phone()
  count_parcels(tab, 2)
  saved = tab.stored(:unsent, "daybook")
  turn_to(tab, "Floor")
  tab.click("Open the sample book")
  turn_to(tab, "Carry")
  for tag in 1..=4 { tab.click(css(".tag:nth-child({tag}) button:not(.send-on)")) }
  turn_to(tab, "Closing")
  tab.click("Rewrite K14 as KILN")
  turn_to(tab, "Floor")
  tab.click("Jobs done")
  turn_the_page(tab)
  expect text_of(tab, ".sign") == "KILN"
  for label in ["Change cage", "Go to M6", "Belongs", "Undo", "Back to my book"] {
    tab.click(label)
  }

  expect saved is not none and tab.stored(:unsent, "daybook") == saved
  expect text_of(tab, ".undo-line p") == "No. 2 1 counted in K14"
}
