import test_tabs { BrowserTab, open_blank_tab, wait }
import ./helpers {
  change_on_floor, count_parcels, go_to, open_phone, text_of, turn_the_page, turn_to,
}

with test_tabs

test "the count and its Undo outlast a reload, and two tabs share them" {
  tab = open_phone()
  other = open_phone()
  for _ in 0..3 {
    tab.click("Belongs")
    other.click("Belongs")
  }

  tab.reload()
  tab.click("Undo")
  expect text_of(tab, ".figure") == "5" and text_of(other, ".figure") == "5"
}

test "a tab that slept through another's entries catches up before Undo can be pressed" {
  tab = open_phone()
  tab.click("Belongs")
  tab.click("Belongs in M6")
  with_a_stray = tab.stored(:unsent, "daybook")
  tab.click("Undo")
  tab.hide()
  tab.store(:unsent, "daybook", with_a_stray, is_heard: false)
  tab.show()
  expect text_of(tab, ".undo-line p") == "No. 2 Stray in K14, for M6"
}

test "when storage is full, the count goes on, and is saved once there's room" {
  tab = open_phone()
  count_parcels(tab, 1)
  tab.set_storage_full(true)
  count_parcels(tab, 2)
  expect text_of(tab, ".figure") == "3"
  expect text_of(tab, ".warnings p") == "This browser isn’t saving the book. Keep the page open."
  tab.set_storage_full(false)
  count_parcels(tab, 1)
  tab.reload()
  expect text_of(tab, ".figure") == "4" and text_of(tab, ".warnings p") == ""
}

test "coming back to a tab keeps the entries that it couldn't save" {
  tab = open_phone()
  count_parcels(tab, 1)
  tab.set_storage_full(true)
  count_parcels(tab, 2)
  tab.hide()
  tab.show()
  expect text_of(tab, ".figure") == "3"
  expect text_of(tab, ".warnings p") == "This browser isn’t saving the book. Keep the page open."
}

test "a day takes the depot's date, and keeps it overnight" {
  tab = open_blank_tab()
  tab.set_time_zone("Pacific/Honolulu")  // It's 23:00 there, and already March 1 in UTC.
  tab.visit("/")
  tab.click("Belongs")
  wait(2h)
  tab.click("Belongs")
  expect text_of(tab, "header .aside") == "Feb 28, 2027" and tab.is_visible("Finish it")
}

test "the browser asks before a reload throws away parcels that couldn't be saved" {
  tab = open_phone()
  count_parcels(tab, 1)
  tab.set_storage_full(true)
  count_parcels(tab, 5)
  tab.reload()
  expect tab.browser_messages() == ["Leave site?"]
}

type Change = entry | undo | walk | new_sign | turn

fn make(tab: BrowserTab, kind: Change) {
  match kind {
    :entry => tab.click("Belongs")
    :undo => tab.click("Undo")
    :walk => go_to(tab, "H7")
    :new_sign => change_on_floor(tab, "M6", "Code on its sign", "MILL")
    :turn => turn_the_page(tab)
  }
}

test "a change that can't be saved is guarded until there's room, and then saves itself" {
  set_time_limit(120s)
  kind = each(Change.all)
  (tab, with_room) = (open_phone(), open_phone(browser: "another"))
  for phone in [tab, with_room] { phone.click("Belongs") }
  tab.set_storage_full(true)
  for phone in [tab, with_room] { make(phone, kind) }

  is_room_made = each(true, false)
  tab.set_storage_full(not is_room_made)
  wait(10s)
  expect (tab.stored(:unsent, "daybook") == with_room.stored(:unsent, "daybook")) == is_room_made
  tab.reload()
  expect tab.browser_messages().join("") == if is_room_made { "" } else { "Leave site?" }
}

test "trying to save again erases neither tab's parcels" {
  (tab, other) = (open_phone(), open_phone())
  tab.set_storage_full(true)
  count_parcels(tab, 3)
  tab.set_storage_full(false)
  count_parcels(other, 1)
  wait(10s)
  other.reload()
  expect text_of(tab, ".figure") == "3" and text_of(other, ".figure") == "1"
  expect text_of(tab, ".warnings p") == "This browser isn’t saving the book. Keep the page open."
}

test "a damaged book is reported, and set aside when the new one is saved" {
  tab = open_phone()
  tab.store(:unsent, "daybook", "smudged")
  tab.reload()
  expect text_of(tab, ".warnings p") == "The saved book couldn’t be read, so this is a new one."
  count_parcels(tab, 1)
  expect tab.stored(:unsent, "daybook.unread") == "smudged"
}

test "a filed page whose figures are too large to add up is reported, and doesn't panic" {
  tab = open_phone()
  tab.click("Belongs")
  turn_the_page(tab)
  book = tab.stored(:unsent, "daybook") else panic("nothing was saved")
  tab.store(:unsent, "daybook", book.replace(`"in_cage":0`, `"in_cage":9223372036854775807`))
  tab.reload()
  turn_to(tab, "Closing")
  expect text_of(tab, ".warnings p") == "The saved book couldn’t be read, so this is a new one."
}
