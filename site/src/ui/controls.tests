import test_tabs { css, open_blank_tab }
import ../helpers { check_and_close, count_parcels, go_to, open_phone, take_step, text_of }

with test_tabs

test "the big button says what its next press will do" {
  tab = open_phone()
  for label in ["Belongs in M6", "Undo"] { tab.click(label) }
  expect text_of(tab, ".big > *") == "Belongs | count one parcel in K14"
  take_step(tab, "Cage checked")
  expect text_of(tab, ".big > *") == "Close K14 | checked, and none on the pile"
  take_step(tab, "Close K14")
  expect text_of(tab, ".big > *") == "On to M6 | Millbrook is next"
}

test "a cage is checked, closed and left for the next, and keeps its own count" {
  tab = open_phone()
  count_parcels(tab, 2)
  expect not tab.is_visible("Close K14")
  tab.click("Cage checked")
  take_step(tab, "Close K14")
  expect text_of(tab, ".cage-card .stamp") == "Closed"
  take_step(tab, "On to M6")
  count_parcels(tab, 1)
  tab.click("Change cage")
  expect tab.texts(css(".choices small"))[..3]
    == ["Closed, 2 in cage", "Open, 1 in cage", "Open, 0 in cage"]
  tab.click("Cancel")
  go_to(tab, "K14")
  tab.click("Count more")
  count_parcels(tab, 1)
  expect text_of(tab, ".figure") == "3" and text_of(tab, ".cage-card .stamp") == ""
}

test "a cage can't close until its strays are dropped off, and their arcs stay" {
  tab = open_phone()
  for _ in 0..2 { tab.click("Belongs in M6") }
  go_to(tab, "M6")
  tab.click("Cage checked")
  take_step(tab, "Drop one off")
  expect text_of(tab, ".big .detail") == "1 on the pile before M6 can close"
  expect tab.count(css(".stray-plan .aisle path.carried")) == 1
  take_step(tab, "Drop one off")
  take_step(tab, "Close M6")
  expect text_of(tab, ".figure") == "2" and tab.count(css(".cage-card .strokes .red")) == 2
  expect tab.count(css(".stray-plan .aisle path")) == 2
}

test "quick taps of a finger each count once" {
  tab = open_blank_tab()
  tab.add_touch_screen()
  tab.visit("/")
  for _ in 0..3 { tab.tap("Belongs") }
  expect text_of(tab, ".figure") == "3"
}

test "a double tap on Cage checked leaves the cage checked" {
  tab = open_phone()
  tab.double_click("Cage checked")
  expect text_of(tab, ".undo-line .last") == "No. 1 K14 checked"
}

test "a double tap on the way to the next cage counts nothing there" {
  tab = open_phone()
  check_and_close(tab, "K14")
  tab.double_click("On to M6")
  expect text_of(tab, ".sign") == "M6" and text_of(tab, ".figure") == "0"
}
