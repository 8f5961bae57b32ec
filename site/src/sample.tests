import test_tabs
import ./helpers { count_parcels, open_phone, text_of, turn_to }

test "the sample can be played with, and leaves the real book alone" with test_tabs {
  tab = open_phone()
  count_parcels(tab, 2)
  turn_to(tab, "Floor")
  tab.click("Open the sample book")
  turn_to(tab, "Closing")
  expect text_of(tab, ".figures dd") == "318 | 19 | 4 | 7/10"
  expect text_of(tab, ".look_alike .history b") == "5 | 6 | 5 | 0 | 1 | 2"
  turn_to(tab, "Count")
  count_parcels(tab, 1)
  expect text_of(tab, ".figure") == "36"
  tab.click("Back to my book")
  expect text_of(tab, ".figure") == "2"
}
