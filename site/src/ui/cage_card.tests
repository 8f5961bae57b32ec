import test_tabs { css }
import ../helpers { confuse, count_parcels, go_to, open_phone, text_of, turn_to }

with test_tabs

test "each press adds one to the figure and one stroke, and Undo takes one back" {
  tab = open_phone()
  expect tab.is_disabled("Undo")
  count_parcels(tab, 7)
  tab.click("Undo")
  expect text_of(tab, ".figure") == "6" and tab.count(css(".cage-card .strokes path")) == 6
  expect text_of(tab, ".undo-line del") == "1 counted in K14"
  expect text_of(tab, ".undo-line .last") == "No. 6 1 counted in K14"
}

test "a hundred strokes are brought forward" {
  tab = open_phone()
  count_parcels(tab, 100)
  expect tab.count(css(".cage-card .strokes path")) == 100 and text_of(tab, ".forward") == ""
  count_parcels(tab, 1)
  expect tab.count(css(".cage-card .strokes path")) == 1
  expect text_of(tab, ".forward") == "100 brought forward" and text_of(tab, ".figure") == "101"
}

test "a red stroke is brought forward with the rest" {
  tab = open_phone()
  confuse(tab, "M6", "K14", 1)
  turn_to(tab, "Count")
  go_to(tab, "K14")
  expect tab.count(css(".cage-card .strokes .red")) == 1
  count_parcels(tab, 100)
  expect tab.count(css(".cage-card .strokes .red")) == 0
}
