import test_tabs { css, wait }
import ../helpers { check_and_close, count_parcels, go_to, open_phone, take_step, text_of }

with test_tabs

test "strays build up as threads between their two cages, and count in neither" {
  tab = open_phone()
  for code in ["K41", "M6", "K41"] { tab.click("Belongs in {code}") }
  go_to(tab, "K41")
  tab.click("Belongs in K14")
  expect text_of(tab, ".stray-plan .aisle text") == "3 | 1"
  expect tab.count(css(".stray-plan .aisle path.carried")) == 4
  expect text_of(tab, ".waiting") == "1 | 1 | 2" and text_of(tab, ".figure") == "0"

  // K14 is first along the wall, and K41 is fourth along the doors.
  expect text_of(tab, ".by-doors .code") == "S52 | B30 | H7 | K41 | S25"
  thread = tab.attribute(css(".stray-plan .aisle g:first-of-type path:first-of-type"), "d") else ""
  expect thread.starts_with("M50.0 0.0 ") and thread.ends_with(" 350.0 150.0")
}

test "tapping the cage in hand records nothing, and says so" {
  tab = open_phone()
  tab.click("Belongs in K14")
  expect tab.is_disabled("Undo")
  expect text_of(tab, ".prompt") == "That’s the cage you’re at. Nothing was counted."
}

test "the prompt comes back after three seconds, or at once with a stray" {
  prompt = "A stray? Tap the cage it belongs in."
  tab = open_phone()
  tab.click("Belongs in K14")
  wait(2900ms)
  expect text_of(tab, ".prompt") != prompt
  wait(200ms)
  expect text_of(tab, ".prompt") == prompt
  for code in ["K14", "M6"] { tab.click("Belongs in {code}") }
  expect text_of(tab, ".prompt") == prompt
}

test "a later stray uncloses a closed cage, and one Undo reverses all of that" {
  tab = open_phone()
  check_and_close(tab, "K14")
  take_step(tab, "On to M6")
  tab.click("Belongs in K14")
  expect text_of(tab, ".stray-plan .closed .code") == ""
  tab.click("Undo")
  expect text_of(tab, ".stray-plan .closed .code") == "K14"
  expect tab.count(css(".stray-plan .aisle path")) == 0 and text_of(tab, ".waiting") == ""
}

test "at a checked cage, a tap on the plan asks what it means" {
  tab = open_phone()
  count_parcels(tab, 3)
  tab.click("Cage checked")
  for (answer, in_cage, waiting) in [
    ("Cancel", "3", ""),
    ("A stray I hadn’t counted", "3", "1"),
    ("A stray I’d counted as belonging", "2", "2"),
    ("Go to H7", "0", "2"),
  ] {
    tab.click("Belongs in H7")
    tab.click(answer)
    expect text_of(tab, ".figure") == in_cage and text_of(tab, ".waiting") == waiting
  }
}
