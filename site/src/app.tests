import test_tabs { css }
import ./helpers {
  confuse, count_parcels, go_to, on_every_screen, open_phone, take_step, text_of, turn_to,
}

with test_tabs

test "the count and its Undo outlast a reload, and two tabs share them" {
  tab = open_phone()
  other = open_phone()
  for _ in 0..3 {
    tab.click("Belongs")
    other.click("Belongs")
  }

  tab.reload()
  tab.click("Undo")
  expect text_of(tab, ".figure") == "5" and text_of(other, ".figure") == "5"
}

test "a wide screen shows the count beside the closing page, which follows it" {
  tab = open_phone()
  tab.resize(1280, 800)
  count_parcels(tab, 2)
  tab.click("Belongs in K41")
  expect text_of(tab, ".figures dd") == "3 | 1 | 1 | 0/10"
}

test "on a small phone, the big button is in reach and nothing runs off the side" {
  tab = open_phone()
  tab.resize(360, 640)
  tab.click("Try a sample")
  big = tab.bounding_box("Belongs")
  expect big.height >= 80.0 and big.y + big.height <= tab.bounding_box(css(".index")).y
  for title in ["Count", "Carry", "Closing", "Floor"] {
    turn_to(tab, title)
    expect not tab.overflows_horizontally(css(".leaf"))
  }
}

test "the big button fits in what a small phone's browser leaves of its screen" {
  tab = open_phone()
  tab.resize(375, 553)
  big = tab.bounding_box("Belongs")
  expect big.y + big.height <= tab.bounding_box(css(".index")).y
}

test "the big button is always in view, and on an upright phone so is every button of the count" {
  set_time_limit(120s)
  tab = open_phone()
  for has_banner in [false, true] {
    if has_banner { tab.click("Try a sample") }
    for (width, height) in [
      (667, 330), (932, 400), (320, 520), (375, 553), (412, 625), (430, 660),
    ] {
      tab.resize(width, height)
      (big, foot) = (tab.bounding_box("Belongs"), tab.bounding_box(css(".index")).y)
      expect big.height >= 56.0 and big.y + big.height <= foot
      if width > height { continue }
      for button in tab.bounding_boxes(css(".counter button:not(.controls *)")) {
        expect button.y >= 0.0 and button.y + button.height <= big.y
      }
    }
  }
}

type Note = reminder | undone | prompt

test "nothing that Count says as she goes along moves the plan or the big button" {
  set_time_limit(120s)
  note = each(Note.all)
  tab = open_phone()
  buttons = css(".stray-plan button, .controls button, .undo-line > button")
  at_first = on_every_screen(tab, () => tab.bounding_boxes(buttons))
  tab.resize(390, 740)
  match note {
    :reminder => {
      confuse(tab, "M6", "K14", 1)
      turn_to(tab, "Count")
      go_to(tab, "K14")
      count_parcels(tab, 100)
      expect text_of(tab, ".notes span")
        == "Skip the 1 dropped off: already counted. | 100 brought forward"
    }
    :undone => {
      tab.click("Belongs in S25")
      turn_to(tab, "Carry")
      for (from, to) in [("S25", "S52"), ("S52", "B80")] {
        take_step(tab, "Send on parcel 1, for {from}, found in K14")
        take_step(tab, "Send to {to}")
      }

      turn_to(tab, "Count")
      tab.click("Undo")
    }
    :prompt => tab.click("Belongs in K14")
  }

  expect on_every_screen(tab, () => tab.bounding_boxes(buttons)) == at_first
}

test "random use never breaks the page" {
  set_time_limit(120s)
  open_phone().run_random_steps(60)
}

test "when storage is full, the count goes on, and is saved once there's room" {
  tab = open_phone()
  count_parcels(tab, 1)
  tab.set_storage_full(true)
  count_parcels(tab, 2)
  expect text_of(tab, ".figure") == "3"
  expect text_of(tab, ".banner") == "This browser isn’t saving the book. Keep the page open."
  tab.set_storage_full(false)
  count_parcels(tab, 1)
  tab.reload()
  expect text_of(tab, ".figure") == "4" and text_of(tab, ".banner") == ""
}

test "a damaged book is reported, and set aside when the new one is saved" {
  tab = open_phone()
  tab.store(:unsent, "daybook", "smudged")
  tab.reload()
  expect text_of(tab, ".banner") == "The saved book couldn’t be read, so this is a new one."
  count_parcels(tab, 1)
  expect tab.stored(:unsent, "daybook.unread") == "smudged"
}

test "after a first visit, the page opens with no network, and the count goes on" {
  tab = open_phone()
  count_parcels(tab, 2)
  tab.set_network(:offline)
  tab.reload()
  count_parcels(tab, 1)
  tab.click("Belongs in M6")
  tab.close()
  later = open_phone()
  turn_to(later, "Closing")
  expect text_of(later, ".figures dd") == "4 | 1 | 1 | 0/10"
}
