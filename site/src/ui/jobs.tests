import test_tabs { wait }
import ../helpers { change_on_floor, confuse, go_to, open_phone, text_of, turn_the_page, turn_to }

with test_tabs

test "a swap that nobody made doesn't hide why the next day's strays happened" {
  tab = open_phone()
  confuse(tab, "T29", "B80", 2)
  change_on_floor(tab, "T29", "Trade places with", "H7 Harbor")
  turn_the_page(tab)
  confuse(tab, "T29", "B80", 2)
  tab.reload()
  turn_to(tab, "Closing")
  expect text_of(tab, ".neighbors h4") == "T29 and B80 2"
  turn_to(tab, "Floor")
  expect text_of(tab, ".jobs li")
    == "Wheel T29 to bay 3 by the van doors. | Wheel H7 to bay 4 on the back wall."
}

test "jobs that are marked done during a day apply from the next" {
  tab = open_phone()
  confuse(tab, "T29", "B80", 2)
  change_on_floor(tab, "T29", "Trade places with", "H7 Harbor")
  turn_the_page(tab)
  expect text_of(tab, ".bay:not(.by-doors) .code") == "K14 | M6 | N6 | T29 | B80"
  confuse(tab, "T29", "B80", 2)
  turn_to(tab, "Floor")
  tab.click("Jobs done")
  expect text_of(tab, ".jobs li") == ""
  turn_to(tab, "Closing")
  expect text_of(tab, ".neighbors h4") == "T29 and B80 2"
  turn_the_page(tab)
  expect text_of(tab, ".by-doors .code") == "S52 | B30 | T29 | K41 | S25"
  confuse(tab, "T29", "B80", 1)
  turn_to(tab, "Closing")
  expect text_of(tab, ".neither h4") == "T29 and B80 1"
}

test "a job in a new book waits through days and reloads" {
  tab = open_phone()
  change_on_floor(tab, "M6", "Code on its sign", "MILL")
  for _ in 0..3 {
    tab.reload()
    tab.click("Belongs")
    expect tab.is_visible("Belongs in M6")
    turn_to(tab, "Floor")
    expect text_of(tab, ".jobs li") == "Rewrite M6 as MILL."
    turn_the_page(tab)
    wait(24h)
  }
}

test "Undo neither forgets a job nor does it, and forgetting puts the plan back" {
  tab = open_phone()
  tab.click("Belongs")
  change_on_floor(tab, "K14", "Code on its sign", "KILN")
  turn_to(tab, "Count")
  tab.click("Undo")
  expect text_of(tab, ".sign") == "K14"
  turn_to(tab, "Floor")
  expect text_of(tab, ".jobs li") == "Rewrite K14 as KILN."
  tab.click("Forget these jobs")
  expect tab.is_visible("Change K14") and text_of(tab, ".jobs li") == ""
}

test "forgetting goes back to the floor last marked done, and Undo reverses neither button" {
  tab = open_phone()
  for _ in 0..2 { tab.click("Belongs") }
  change_on_floor(tab, "K14", "Code on its sign", "KILN")
  tab.click("Jobs done")
  change_on_floor(tab, "KILN", "Code on its sign", "LANE")
  expect text_of(tab, ".jobs li") == "Rewrite KILN as LANE."
  tab.click("Forget these jobs")
  turn_to(tab, "Count")
  tab.click("Undo")
  expect text_of(tab, ".sign") == "K14" and text_of(tab, ".figure") == "1"
  turn_to(tab, "Floor")
  expect tab.is_visible("Change KILN") and text_of(tab, ".jobs li") == ""
}

test "a day that's wholly undone begins again at the first bay, unless she chose another cage" {
  (counted_in, begins_at) = each(("K14", "H7"), ("T29", "T29"))
  tab = open_phone()
  go_to(tab, counted_in)
  tab.click("Belongs")
  change_on_floor(tab, "K14", "Trade places with", "H7 Harbor")
  tab.click("Jobs done")
  turn_to(tab, "Count")
  expect text_of(tab, ".sign") == counted_in
  tab.click("Undo")
  expect text_of(tab, ".sign") == begins_at
}
