import test_tabs
import ./helpers { count_parcels, open_phone, text_of }

with test_tabs

test "a tab that slept through another's entries catches up before Undo can be pressed" {
  tab = open_phone()
  tab.click("Belongs")
  tab.click("Belongs in M6")
  with_a_stray = tab.stored(:unsent, "daybook")
  tab.click("Undo")
  tab.hide()
  tab.store(:unsent, "daybook", with_a_stray, is_heard: false)
  tab.show()
  expect text_of(tab, ".undo-line p") == "No. 2 Stray in K14, for M6"
}

test "coming back to a tab keeps the entries that it couldn't save" {
  tab = open_phone()
  count_parcels(tab, 1)
  tab.set_storage_full(true)
  count_parcels(tab, 2)
  tab.hide()
  tab.show()
  expect text_of(tab, ".figure") == "3"
  expect text_of(tab, ".banner") == "This browser isn’t saving the book. Keep the page open."
}
