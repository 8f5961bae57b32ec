import test_tabs { css, open_blank_tab }
import ./helpers {
  check_and_close, confuse, count_parcels, go_to, on_every_screen, open_phone, take_step, text_of,
  turn_to,
}

with test_tabs

test "each press adds one to the figure and one stroke, and Undo takes one back" {
  tab = open_phone()
  expect tab.is_disabled("Undo")
  count_parcels(tab, 7)
  tab.click("Undo")
  expect text_of(tab, ".figure") == "6" and tab.count(css(".cage-card .strokes path")) == 6
  expect text_of(tab, ".undo-line del") == "1 counted in K14"
  expect text_of(tab, ".undo-line .last") == "No. 6 1 counted in K14"
}

test "a hundred strokes are brought forward" {
  tab = open_phone()
  count_parcels(tab, 100)
  expect tab.count(css(".cage-card .strokes path")) == 100 and text_of(tab, ".forward") == ""
  count_parcels(tab, 1)
  expect tab.count(css(".cage-card .strokes path")) == 1
  expect text_of(tab, ".forward") == "100 brought forward" and text_of(tab, ".figure") == "101"
}

test "a red stroke is brought forward with the rest" {
  tab = open_phone()
  confuse(tab, "M6", "K14", 1)
  turn_to(tab, "Count")
  go_to(tab, "K14")
  expect tab.count(css(".cage-card .strokes .red")) == 1
  count_parcels(tab, 100)
  expect tab.count(css(".cage-card .strokes .red")) == 0
}

test "the count and its Undo outlast a reload, and two tabs share them" {
  tab = open_phone()
  other = open_phone()
  for _ in 0..3 {
    tab.click("Belongs")
    other.click("Belongs")
  }

  tab.reload()
  tab.click("Undo")
  expect text_of(tab, ".figure") == "5" and text_of(other, ".figure") == "5"
}

test "a cage is checked, closed and left for the next, and keeps its own count" {
  tab = open_phone()
  count_parcels(tab, 2)
  expect not tab.is_visible("Close K14")
  tab.click("Cage checked")
  take_step(tab, "Close K14")
  expect text_of(tab, ".cage-card .stamp") == "Closed"
  take_step(tab, "On to M6")
  count_parcels(tab, 1)
  tab.click("Change cage")
  expect tab.texts(css(".choices small"))[..3]
    == ["Closed, 2 in cage", "Open, 1 in cage", "Open, 0 in cage"]
  tab.click("Cancel")
  go_to(tab, "K14")
  tab.click("Count more")
  count_parcels(tab, 1)
  expect text_of(tab, ".figure") == "3" and text_of(tab, ".cage-card .stamp") == ""
}

test "a double tap on the way to the next cage counts nothing there" {
  tab = open_phone()
  check_and_close(tab, "K14")
  tab.double_click("On to M6")
  expect text_of(tab, ".sign") == "M6" and text_of(tab, ".figure") == "0"
}

test "quick taps of a finger each count once" {
  tab = open_blank_tab()
  tab.add_touch_screen()
  tab.visit("/")
  for _ in 0..3 { tab.tap("Belongs") }
  expect text_of(tab, ".figure") == "3"
}

test "strays build up as threads between their two cages, and count in neither" {
  tab = open_phone()
  for code in ["K41", "M6", "K41"] { tab.click("Belongs in {code}") }
  go_to(tab, "K41")
  tab.click("Belongs in K14")
  expect text_of(tab, ".stray-plan .aisle text") == "3 | 1"
  expect tab.count(css(".stray-plan .aisle path.carried")) == 4
  expect text_of(tab, ".waiting") == "1 | 1 | 2" and text_of(tab, ".figure") == "0"

  // K14 is first along the wall, and K41 is fourth along the doors.
  expect text_of(tab, ".by-doors .code") == "S52 | B30 | H7 | K41 | S25"
  thread = tab.attribute(css(".stray-plan .aisle g:first-of-type path:first-of-type"), "d") else ""
  expect thread.starts_with("M50.0 0.0 ") and thread.ends_with(" 350.0 150.0")
}

test "tapping the cage in hand records nothing, and says so" {
  tab = open_phone()
  tab.click("Belongs in K14")
  expect tab.is_disabled("Undo")
  expect text_of(tab, ".prompt") == "That’s the cage you’re at. Nothing was counted."
}

test "a later stray reopens a closed cage, and one Undo reverses all of that" {
  tab = open_phone()
  check_and_close(tab, "K14")
  take_step(tab, "On to M6")
  tab.click("Belongs in K14")
  expect text_of(tab, ".stray-plan .closed .code") == ""
  tab.click("Undo")
  expect text_of(tab, ".stray-plan .closed .code") == "K14"
  expect tab.count(css(".stray-plan .aisle path")) == 0 and text_of(tab, ".waiting") == ""
}

test "a cage can't close until its strays are dropped off, and their arcs stay" {
  tab = open_phone()
  for _ in 0..2 { tab.click("Belongs in M6") }
  go_to(tab, "M6")
  tab.click("Cage checked")
  take_step(tab, "Drop one off")
  expect text_of(tab, ".big .detail") == "1 on the pile before M6 can close"
  expect tab.count(css(".stray-plan .aisle path.carried")) == 1
  take_step(tab, "Drop one off")
  take_step(tab, "Close M6")
  expect text_of(tab, ".figure") == "2" and tab.count(css(".cage-card .strokes .red")) == 2
  expect tab.count(css(".stray-plan .aisle path")) == 2
}

test "at a checked cage, a tap on the plan asks what it means" {
  tab = open_phone()
  count_parcels(tab, 3)
  tab.click("Cage checked")
  for (answer, in_cage, waiting) in [
    ("Cancel", "3", ""),
    ("A stray I hadn’t counted", "3", "1"),
    ("A stray I’d counted as belonging", "2", "2"),
    ("Go to H7", "0", "2"),
  ] {
    tab.click("Belongs in H7")
    tab.click(answer)
    expect text_of(tab, ".figure") == in_cage and text_of(tab, ".waiting") == waiting
  }
}

test "a wide screen shows the count beside the closing page, which follows it" {
  tab = open_phone()
  tab.resize(1280, 800)
  count_parcels(tab, 2)
  tab.click("Belongs in K41")
  expect text_of(tab, ".figures dd") == "3 | 1 | 1 | 0/10"
}

test "on a small phone, the big button is in reach and nothing runs off the side" {
  tab = open_phone()
  tab.resize(360, 640)
  tab.click("Try a sample")
  big = tab.bounding_box("Belongs")
  expect big.height >= 80.0 and big.y + big.height <= tab.bounding_box(css(".index")).y
  for title in ["Count", "Carry", "Closing", "Floor"] {
    turn_to(tab, title)
    expect not tab.overflows_horizontally(css(".leaf"))
  }
}

test "the big button fits in what a small phone's browser leaves of its screen" {
  tab = open_phone()
  tab.resize(375, 553)
  big = tab.bounding_box("Belongs")
  expect big.y + big.height <= tab.bounding_box(css(".index")).y
}

test "the big button is always in view, and on an upright phone so is every button of the count" {
  set_time_limit(120s)
  tab = open_phone()
  for has_banner in [false, true] {
    if has_banner { tab.click("Try a sample") }
    for (width, height) in [
      (667, 330), (932, 400), (320, 520), (375, 553), (412, 625), (430, 660),
    ] {
      tab.resize(width, height)
      (big, foot) = (tab.bounding_box("Belongs"), tab.bounding_box(css(".index")).y)
      expect big.height >= 56.0 and big.y + big.height <= foot
      if width > height { continue }
      for button in tab.bounding_boxes(css(".counter button:not(.controls *)")) {
        expect button.y >= 0.0 and button.y + button.height <= big.y
      }
    }
  }
}

type Note = reminder | undone | prompt

test "nothing that Count says as she goes along moves the plan or the big button" {
  set_time_limit(120s)
  note = each(Note.all)
  tab = open_phone()
  buttons = css(".stray-plan button, .controls button, .undo-line > button")
  at_first = on_every_screen(tab, () => tab.bounding_boxes(buttons))
  tab.resize(390, 740)
  match note {
    :reminder => {
      confuse(tab, "M6", "K14", 1)
      turn_to(tab, "Count")
      go_to(tab, "K14")
      count_parcels(tab, 100)
      expect text_of(tab, ".notes span")
        == "Skip the 1 dropped off: already counted. | 100 brought forward"
    }
    :undone => {
      tab.click("Belongs in S25")
      turn_to(tab, "Carry")
      for (from, to) in [("S25", "S52"), ("S52", "B80")] {
        take_step(tab, "Send on parcel 1, for {from}, found in K14")
        take_step(tab, "Send to {to}")
      }

      turn_to(tab, "Count")
      tab.click("Undo")
    }
    :prompt => tab.click("Belongs in K14")
  }

  expect on_every_screen(tab, () => tab.bounding_boxes(buttons)) == at_first
}

test "random use never breaks the page" {
  set_time_limit(120s)
  open_phone().run_random_steps(60)
}

test "a double tap on Cage checked leaves the cage checked" {
  tab = open_phone()
  tab.double_click("Cage checked")
  expect text_of(tab, ".undo-line .last") == "No. 1 K14 checked"
}

test "when storage is full, the count goes on, and is saved once there's room" {
  tab = open_phone()
  count_parcels(tab, 1)
  tab.set_storage_full(true)
  count_parcels(tab, 2)
  expect text_of(tab, ".figure") == "3"
  expect text_of(tab, ".banner") == "This browser isn’t saving the book. Keep the page open."
  tab.set_storage_full(false)
  count_parcels(tab, 1)
  tab.reload()
  expect text_of(tab, ".figure") == "4" and text_of(tab, ".banner") == ""
}

test "a damaged book is reported, and set aside when the new one is saved" {
  tab = open_phone()
  tab.store(:unsent, "daybook", "smudged")
  tab.reload()
  expect text_of(tab, ".banner") == "The saved book couldn’t be read, so this is a new one."
  count_parcels(tab, 1)
  expect tab.stored(:unsent, "daybook.unread") == "smudged"
}

test "after a first visit, the page opens with no network, and the count goes on" {
  tab = open_phone()
  count_parcels(tab, 2)
  tab.set_network(:offline)
  tab.reload()
  count_parcels(tab, 1)
  tab.click("Belongs in M6")
  tab.close()
  later = open_phone()
  turn_to(later, "Closing")
  expect text_of(later, ".figures dd") == "4 | 1 | 1 | 0/10"
}
