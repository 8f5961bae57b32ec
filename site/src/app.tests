import test_tabs { css, open_blank_tab, open_tab }
import ./helpers { count_parcels, go_to, take_step, text_of }

with test_tabs

test "each press adds one to the figure and one stroke, and Undo takes one back" {
  tab = open_tab("/")
  expect tab.is_disabled("Undo")
  count_parcels(tab, 7)
  tab.click("Undo")
  expect text_of(tab, ".figure") == "6" and tab.count(css(".cage-card .strokes path")) == 6
  expect text_of(tab, ".undo-line del") == "1 counted in K14"
  expect text_of(tab, ".undo-line .last") == "No. 6 1 counted in K14"
}

test "a hundred strokes are brought forward" {
  tab = open_tab("/")
  count_parcels(tab, 100)
  expect tab.count(css(".cage-card .strokes path")) == 100 and text_of(tab, ".forward") == ""
  count_parcels(tab, 1)
  expect tab.count(css(".cage-card .strokes path")) == 1
  expect text_of(tab, ".forward") == "100 brought forward" and text_of(tab, ".figure") == "101"
}

test "the count and its Undo outlast a reload, and two tabs share them" {
  tab = open_tab("/")
  other = open_tab("/")
  for _ in 0..3 {
    tab.click("Belongs")
    other.click("Belongs")
  }

  tab.reload()
  tab.click("Undo")
  expect text_of(tab, ".figure") == "5" and text_of(other, ".figure") == "5"
}

test "a cage is checked, closed and left for the next, and keeps its own count" {
  tab = open_tab("/")
  count_parcels(tab, 2)
  expect not tab.is_visible("Close K14")
  tab.click("Cage checked")
  take_step(tab, "Close K14")
  expect text_of(tab, ".cage-card .stamp") == "Closed"
  take_step(tab, "On to M6")
  count_parcels(tab, 1)
  tab.click("Change cage")
  expect tab.texts(css(".choices small"))[..3]
    == ["Closed, 2 in cage", "Open, 1 in cage", "Open, 0 in cage"]
  tab.click("Cancel")
  go_to(tab, "K14")
  tab.click("Count more")
  count_parcels(tab, 1)
  expect text_of(tab, ".figure") == "3" and text_of(tab, ".cage-card .stamp") == ""
}

test "a double tap on the way to the next cage counts nothing there" {
  tab = open_tab("/")
  tab.click("Cage checked")
  take_step(tab, "Close K14")
  tab.double_click("On to M6")
  expect text_of(tab, ".sign") == "M6" and text_of(tab, ".figure") == "0"
}

test "quick taps of a finger each count once" {
  tab = open_blank_tab()
  tab.add_touch_screen()
  tab.visit("/")
  for _ in 0..3 { tab.tap("Belongs") }
  expect text_of(tab, ".figure") == "3"
}
