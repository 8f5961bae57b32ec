import test_tabs { css, wait }
import ../helpers {
  add_cage, change_on_floor, confuse, find_strays, forget_jobs, ledger, open_phone, take_away,
  text_of, turn_the_page, turn_to,
}

with test_tabs

test "a swap that nobody made doesn't hide why the next day's strays happened" {
  tab = open_phone()
  confuse(tab, "T29", "B80", 2)
  change_on_floor(tab, "T29", "Trade places with", "H7 Harbor")
  turn_the_page(tab)
  confuse(tab, "T29", "B80", 2)
  tab.reload()
  turn_to(tab, "Closing")
  expect text_of(tab, ".neighbors h4") == "T29 and B80 2"
  turn_to(tab, "Floor")
  expect text_of(tab, ".jobs li")
    == "Tannery: wheel T29 to bay 3 by the van doors. | Harbor: wheel H7 to bay 4 on the back wall."
}

test "jobs that are marked done during a day apply from the next" {
  tab = open_phone()
  confuse(tab, "T29", "B80", 2)
  change_on_floor(tab, "T29", "Trade places with", "H7 Harbor")
  turn_the_page(tab)
  expect text_of(tab, ".jobs-waiting") == "2 jobs are waiting. See the list"
  expect text_of(tab, ".bay:not(.by-doors) .code") == "K14 | M6 | N6 | T29 | B80"
  confuse(tab, "T29", "B80", 2)
  turn_to(tab, "Floor")
  tab.click("Jobs done")
  expect text_of(tab, ".jobs li") == ""
  turn_to(tab, "Closing")
  expect text_of(tab, ".neighbors h4") == "T29 and B80 2"
  turn_the_page(tab)
  expect text_of(tab, ".by-doors .code") == "S52 | B30 | T29 | K41 | S25"
  confuse(tab, "T29", "B80", 1)
  turn_to(tab, "Closing")
  expect text_of(tab, ".neither h4") == "T29 and B80 1"
}

test "a job in a new book waits through days and reloads" {
  tab = open_phone()
  change_on_floor(tab, "M6", "Code on its sign", "MILL")
  for _ in 0..3 {
    tab.reload()
    expect text_of(tab, ".jobs-waiting b") == "1 job is waiting."
    tab.click("Belongs")
    expect text_of(tab, ".figure") == "1" and text_of(tab, ".jobs-waiting") == ""
    expect tab.is_visible("Belongs in M6")
    turn_to(tab, "Floor")
    expect text_of(tab, ".jobs li") == "Millbrook: rewrite M6 as MILL."
    turn_the_page(tab)
    wait(24h)
  }
}

test "Undo neither forgets a job nor does it, and forgetting puts the floor back" {
  tab = open_phone()
  tab.click("Belongs")
  change_on_floor(tab, "K14", "Code on its sign", "KILN")
  turn_to(tab, "Count")
  tab.click("Undo")
  expect text_of(tab, ".sign") == "K14" and text_of(tab, ".jobs-waiting b") == "1 job is waiting."
  turn_to(tab, "Floor")
  expect text_of(tab, ".jobs li") == "Kiln Lane: rewrite K14 as KILN."
  forget_jobs(tab)
  expect tab.is_visible("Change K14") and text_of(tab, ".jobs li") == ""
  turn_to(tab, "Count")
  expect text_of(tab, ".jobs-waiting") == ""
}

test "forgetting goes back to the floor last marked done, and Undo reverses neither button" {
  tab = open_phone()
  for _ in 0..2 { tab.click("Belongs") }
  change_on_floor(tab, "K14", "Code on its sign", "KILN")
  tab.click("Jobs done")
  change_on_floor(tab, "KILN", "Code on its sign", "LANE")
  expect text_of(tab, ".jobs li") == "Kiln Lane: rewrite KILN as LANE."
  forget_jobs(tab)
  turn_to(tab, "Count")
  tab.click("Undo")
  expect text_of(tab, ".sign") == "K14" and text_of(tab, ".figure") == "1"
  turn_to(tab, "Floor")
  expect tab.is_visible("Change KILN") and text_of(tab, ".jobs li") == ""
}

test "the reminder brings the jobs into view, and goes when they're done" {
  set_time_limit(120s)
  (width, height) = each((320, 520), (1280, 800))
  tab = open_phone()
  confuse(tab, "T29", "B80", 1)
  change_on_floor(tab, "T29", "Trade places with", "H7 Harbor")
  turn_the_page(tab)
  tab.resize(width, height)
  tab.click(css(".jobs-waiting"))
  list = tab.bounding_box(css(".jobs"))
  expect list.y >= 0.0 and list.y + list.height <= tab.bounding_box(css(".index")).y
  tab.click("Jobs done")
  tab.reload()
  expect text_of(tab, ".stray-plan .by-doors .code") == "S52 | B30 | T29 | K41 | S25"
  expect text_of(tab, ".jobs-waiting") == ""
}

test "the reminder covers no button of the count, and none moves when it goes" {
  tab = open_phone()
  change_on_floor(tab, "M6", "Code on its sign", "MILL")
  turn_to(tab, "Count")
  tab.resize(320, 520)
  buttons = css(".cage-card .cage, .stray-plan button, .controls button")
  before = tab.bounding_boxes(buttons)
  reminder = tab.bounding_box(css(".jobs-waiting"))
  expect not before.any(it => it.overlaps(reminder))
  tab.click("Belongs")
  wait(1s)
  expect tab.bounding_boxes(buttons) == before
}

test "two tabs add to one list of jobs" {
  (tab, other) = (open_phone(), open_phone())
  change_on_floor(tab, "K14", "Code on its sign", "KILN")
  change_on_floor(other, "M6", "Code on its sign", "MILL")
  tab.click("Jobs done")
  turn_to(other, "Count")
  expect text_of(other, ".bay:not(.by-doors) .code") == "KILN | MILL | N6 | T29 | B80"
}

test "when one cage takes another's old code, each job says whose sign it means" {
  tab = open_phone()
  for (code, new_code) in [("M6", "MILL"), ("K14", "M6"), ("N6", "WWWW")] {
    change_on_floor(tab, code, "Code on its sign", new_code)
  }

  expect tab.texts(css(".jobs li")) == [
    "Kiln Lane: rewrite K14 as M6.",
    "Millbrook: rewrite M6 as MILL.",
    "Northgate: rewrite N6 as WWWW.",
  ]
}

test "a day that has begun keeps a cage that's taken away, and doesn't get a new one" {
  tab = open_phone()
  tab.click("Belongs in S25")
  take_away(tab, "S25")
  add_cage(tab, "X9", "Foundry", "6 on the back wall")
  tab.click("Jobs done")
  tab.reload()
  expect tab.is_visible("Belongs in S25") and not tab.is_visible("Belongs in X9")
  turn_to(tab, "Carry")
  tab.click("Send on parcel 1, for S25, found in K14")
  expect tab.is_visible("Send to B80") and not tab.is_visible("Send to X9")
  tab.click("Cancel")
  tab.click("Drop off parcel 1 at S25")
  turn_the_page(tab)
  expect tab.is_visible("Belongs in X9") and not tab.is_visible("Belongs in S25")
  find_strays(tab, "B80", ["X9"])
  turn_to(tab, "Closing")
  expect text_of(tab, ".neighbors h4") == "B80 and X9 1"
  tab.click("Earlier page")
  expect ledger(tab).keys()[9..] == ["S25"] and ledger(tab)["S25"] == "1 0 1 Open"
  expect tab.is_visible("Spinney") and not tab.is_visible("X9")
}
