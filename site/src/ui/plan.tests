import test_tabs { css }
import ../helpers { change_on_floor, open_phone, text_of, turn_to }

with test_tabs

test "WWWW stays inside its cage, on Floor and on Count" {
  set_time_limit(120s)
  tab = open_phone()
  tab.resize(each(320, 390), 740)
  for (code, new_code) in [("M6", "MILL"), ("K14", "M6"), ("N6", "WWWW")] {
    change_on_floor(tab, code, "Code on its sign", new_code)
  }

  expect not tab.overflows_horizontally(css(".wire"))
  tab.click("Jobs done")
  turn_to(tab, "Count")
  expect text_of(tab, ".bay:not(.by-doors) .code") == "M6 | MILL | WWWW | T29 | B80"
  expect not tab.overflows_horizontally(css(".wire"))
}
