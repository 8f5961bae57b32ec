import test_tabs { css, open_tab }
import ./helpers { count_parcels, text_of }

with test_tabs

test "each press adds one to the figure and one stroke, and Undo takes one back" {
  tab = open_tab("/")
  expect tab.is_disabled("Undo")
  count_parcels(tab, 7)
  tab.click("Undo")
  expect text_of(tab, ".figure") == "6" and tab.count(css(".cage-card .strokes path")) == 6
  expect text_of(tab, ".undo-line del") == "1 counted in K14"
  expect text_of(tab, ".undo-line .last") == "No. 6 1 counted in K14"
}

test "a hundred strokes are brought forward" {
  tab = open_tab("/")
  count_parcels(tab, 100)
  expect tab.count(css(".cage-card .strokes path")) == 100 and text_of(tab, ".forward") == ""
  count_parcels(tab, 1)
  expect tab.count(css(".cage-card .strokes path")) == 1
  expect text_of(tab, ".forward") == "100 brought forward" and text_of(tab, ".figure") == "101"
}

test "the count and its Undo outlast a reload, and two tabs share them" {
  tab = open_tab("/")
  other = open_tab("/")
  for _ in 0..3 {
    tab.click("Belongs")
    other.click("Belongs")
  }

  tab.reload()
  tab.click("Undo")
  expect text_of(tab, ".figure") == "5" and text_of(other, ".figure") == "5"
}
