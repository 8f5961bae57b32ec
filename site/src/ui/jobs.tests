import test_tabs
import ../helpers { change_on_floor, confuse, open_phone, text_of, turn_the_page, turn_to }

with test_tabs

test "a swap that nobody made doesn't hide why the next day's strays happened" {
  tab = open_phone()
  confuse(tab, "T29", "B80", 2)
  change_on_floor(tab, "T29", "Trade places with", "H7 Harbor")
  turn_the_page(tab)
  confuse(tab, "T29", "B80", 2)
  tab.reload()
  turn_to(tab, "Closing")
  expect text_of(tab, ".neighbors h4") == "T29 and B80 2"
  turn_to(tab, "Floor")
  expect text_of(tab, ".jobs li")
    == "Wheel T29 to bay 3 by the van doors. | Wheel H7 to bay 4 on the back wall."
}
