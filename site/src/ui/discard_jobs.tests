import test_tabs { BrowserTab, css, wait }
import ../helpers {
  add_cage, change_on_floor, clear_floor, open_phone, screens, take_step, text_of, turn_to,
}

with test_tabs

table Discard | button: Str         | yes: Str           | no: Str {
  forget      | "Forget these jobs" | "Yes, forget them" | "Keep the jobs"
  clear       | "Clear the floor"   | "Yes, clear it"    | "Keep the floor"
}

fn question(tab: BrowserTab, discard: Discard) -> Text {
  take_step(tab, discard.button)
  words = text_of(tab, "dialog p")
  take_step(tab, discard.no)
  words
}

test "each question says what would be lost" {
  tab = open_phone()
  turn_to(tab, "Floor")
  expect question(tab, :clear) == "This takes 10 cages off the plan."
  change_on_floor(tab, "M6", "Code on its sign", "MILL")
  expect question(tab, :forget)
    == "This throws away 1 waiting job, and goes back to the floor last marked done."
  clear_floor(tab)
  add_cage(tab, "L30", "St Ives", "6 by the van doors")
  add_cage(tab, "P7", "Quarry", "2 on the back wall")
  expect question(tab, :forget)
    == "This throws away 12 waiting jobs, and goes back to the floor last marked done. You’d lose 2 new cages: P7, L30."
  expect question(tab, :clear)
    == "This takes 2 cages off the plan, with any new sign, name or bay that’s waiting. You’d lose 2 new cages: P7, L30."
}

test "a yes doesn't cover a job that another tab has added since the question" {
  discard = each(Discard.all)
  (tab, other) = (open_phone(), open_phone())
  add_cage(tab, "L30", "St Ives", "6 by the van doors")
  take_step(tab, discard.button)
  add_cage(other, "P7", "Quarry", "6 on the back wall")
  take_step(tab, discard.yes)
  expect tab.count(css(".wire")) == 12 and tab.count(css(".jobs li")) == 2
  expect tab.screen().contains("because another tab changed")
}

test "a double tap loses nothing" {
  discard = each(Discard.all)
  tab = open_phone()
  add_cage(tab, "L30", "St Ives", "6 by the van doors")
  tab.double_click(discard.button)
  wait(1s)
  expect tab.is_visible(discard.yes)
  expect tab.count(css(".wire")) == 11 and tab.count(css(".jobs li")) == 1
}

// A browser doesn't always know two quick taps for a double tap, as when the thumb drifts.
test "Yes never comes up where the button that asked could be, however the page is scrolled" {
  set_time_limit(120s)
  (title, button, yes) = each(
    ("Floor", "Forget these jobs", "Yes, forget them"),
    ("Floor", "Clear the floor", "Yes, clear it"),
    ("Closing", "Turn the page", "Turn it"),
  )
  tab = open_phone()
  tab.click("Belongs")
  add_cage(tab, "L30", "St Ives", "6 by the van doors")
  turn_to(tab, title)
  take_step(tab, button)
  for (width, height) in screens {
    tab.resize(width, height)
    answer = tab.bounding_box(yes)
    expect not answer.overlaps(tab.bounding_box(css("[role=tabpanel]")))
    expect answer.y + answer.height <= F64(height)
  }
}
