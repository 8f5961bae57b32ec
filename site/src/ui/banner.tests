import test_tabs { BrowserTab, open_blank_tab, wait }

with test_tabs

fn open_an_hour_before_midnight() -> BrowserTab {
  tab = open_blank_tab()
  tab.set_time_zone("Pacific/Honolulu")
  tab.visit("/")
  tab.resize(390, 740)
  tab
}

test "a screen that stays on overnight warns before the next day's first parcel" {
  tab = open_an_hour_before_midnight()
  tab.click("Belongs")
  wait(61m)
  expect tab.is_visible("Finish it")
}

test "a page that's kept open because it can't be saved still warns the next day" {
  tab = open_an_hour_before_midnight()
  wait(58m)
  tab.set_storage_full(true)
  tab.click("Belongs")
  tab.hide()
  wait(3m)
  tab.show()
  expect tab.is_visible("Finish it")
}
