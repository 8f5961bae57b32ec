import test_tabs { BrowserTab, css, wait }
import ../helpers {
  add_cage, change_on_floor, clear_floor, confuse, first_codes, forget_jobs, open_phone, screens,
  take_step, text_of, turn_the_page, turn_to,
}

with test_tabs

table Discard | button: Str         | yes: Str           | no: Str {
  forget      | "Forget these jobs" | "Yes, forget them" | "Keep the jobs"
  clear       | "Clear the floor"   | "Yes, clear it"    | "Keep the floor"
}

fn question(tab: BrowserTab, discard: Discard) -> Text {
  take_step(tab, discard.button)
  words = text_of(tab, "dialog p")
  take_step(tab, discard.no)
  words
}

test "forgetting the jobs and clearing the floor ask first, and backing out changes nothing" {
  tab = open_phone()
  add_cage(tab, "L30", "St Ives", "6 by the van doors")
  saved = tab.stored(:unsent, "daybook")
  for (button, keep) in [
    ("Forget these jobs", "Keep the jobs"), ("Clear the floor", "Keep the floor"),
  ] {
    take_step(tab, button)
    expect text_of(tab, ".jobs li") == "St Ives: set up L30 in bay 6 by the van doors."
    take_step(tab, keep)
    take_step(tab, button)
    tab.press("escape")
    expect tab.count(css("dialog")) == 0 and tab.count(css(".wire")) == 11
    expect tab.stored(:unsent, "daybook") == saved
  }

  clear_floor(tab)
  expect tab.count(css(".wire")) == 0 and tab.count(css(".jobs li")) == 10
  forget_jobs(tab)
  expect text_of(tab, ".code") == first_codes
  expect tab.count(css(".jobs li")) == 0
}

test "each question says what would be lost" {
  tab = open_phone()
  turn_to(tab, "Floor")
  expect question(tab, :clear) == "This takes 10 cages off the plan."
  change_on_floor(tab, "M6", "Code on its sign", "MILL")
  expect question(tab, :forget)
    == "This throws away 1 waiting job, and goes back to the floor last marked done."
  clear_floor(tab)
  add_cage(tab, "L30", "St Ives", "6 by the van doors")
  add_cage(tab, "P7", "Quarry", "2 on the back wall")
  expect question(tab, :forget)
    == "This throws away 12 waiting jobs, and goes back to the floor last marked done. You’d lose 2 new cages: P7, L30."
  expect question(tab, :clear)
    == "This takes 2 cages off the plan, with any new sign, name or bay that’s waiting. You’d lose 2 new cages: P7, L30."
}

test "a yes doesn't cover a job that another tab has added since the question" {
  discard = each(Discard.all)
  (tab, other) = (open_phone(), open_phone())
  add_cage(tab, "L30", "St Ives", "6 by the van doors")
  take_step(tab, discard.button)
  add_cage(other, "P7", "Quarry", "6 on the back wall")
  take_step(tab, discard.yes)
  expect tab.count(css(".wire")) == 12 and tab.count(css(".jobs li")) == 2
  expect tab.screen().contains("because another tab changed")
}

test "the question about forgetting goes when another tab marks the jobs done, and stays gone" {
  (tab, other) = (open_phone(), open_phone())
  add_cage(tab, "L30", "St Ives", "6 by the van doors")
  take_step(tab, "Forget these jobs")
  expect tab.count(css("dialog")) == 1
  turn_to(other, "Floor")
  other.click("Jobs done")
  expect tab.count(css("dialog")) == 0 and tab.count(css(".wire")) == 11
  add_cage(other, "P7", "Quarry", "6 on the back wall")
  expect tab.count(css("dialog")) == 0 and tab.count(css(".jobs li")) == 1
}

test "a yes doesn't clear a floor whose jobs another tab has marked done since the question" {
  (tab, other) = (open_phone(), open_phone())
  add_cage(tab, "L30", "St Ives", "6 by the van doors")
  take_step(tab, "Clear the floor")
  turn_to(other, "Floor")
  other.click("Jobs done")
  take_step(tab, "Yes, clear it")
  expect tab.is_visible("The floor wasn’t cleared, because another tab changed its jobs.")
  expect tab.count(css(".wire")) == 11 and tab.count(css(".jobs li")) == 0
}

test "a double tap loses nothing" {
  discard = each(Discard.all)
  tab = open_phone()
  add_cage(tab, "L30", "St Ives", "6 by the van doors")
  tab.double_click(discard.button)
  wait(1s)
  expect tab.is_visible(discard.yes)
  expect tab.count(css(".wire")) == 11 and tab.count(css(".jobs li")) == 1
}

// A browser doesn't always know two quick taps for a double tap, as when the thumb drifts.
test "Yes never comes up where the button that asked could be, however the page is scrolled" {
  set_time_limit(120s)
  (title, button, yes) = each(
    ("Floor", "Forget these jobs", "Yes, forget them"),
    ("Floor", "Clear the floor", "Yes, clear it"),
    ("Closing", "Turn the page", "Turn it"),
  )
  tab = open_phone()
  tab.click("Belongs")
  add_cage(tab, "L30", "St Ives", "6 by the van doors")
  turn_to(tab, title)
  take_step(tab, button)
  for (width, height) in screens {
    tab.resize(width, height)
    answer = tab.bounding_box(yes)
    expect not answer.overlaps(tab.bounding_box(css("[role=tabpanel]")))
    expect answer.y + answer.height <= F64(height)
  }
}

test "a cleared floor can't be marked done, and forgetting brings back its cages and history" {
  tab = open_phone()
  confuse(tab, "K14", "K41", 2)
  turn_the_page(tab)
  turn_to(tab, "Floor")
  clear_floor(tab)
  expect tab.count(css(".wire, .aisle path")) == 0 and tab.count(css(".jobs li")) == 10
  expect tab.is_disabled("Jobs done")
  turn_to(tab, "Closing")
  expect text_of(tab, ".finding h4") == "K14 and K41 2" and text_of(tab, ".suggestion") == ""
  turn_to(tab, "Floor")
  forget_jobs(tab)
  expect tab.count(css(".wire")) == 10 and text_of(tab, ".aisle text") == "2"
  turn_to(tab, "Closing")
  expect text_of(tab, ".suggestion") == "Rewrite K14 as KILN"
}
