// That the buttons for counting fit each screen, and stay under her thumb.
import test_tabs { css }
import ../helpers {
  confuse, count_parcels, go_to, on_every_screen, open_phone, take_step, text_of, turn_to,
}

with test_tabs

test "on a small phone, the big button is in reach and nothing runs off the side" {
  tab = open_phone()
  tab.resize(360, 640)
  tab.click("Try a sample")
  big = tab.bounding_box("Belongs")
  expect big.height >= 80.0 and big.y + big.height <= tab.bounding_box(css(".index")).y
  for title in ["Count", "Carry", "Closing", "Floor"] {
    turn_to(tab, title)
    expect not tab.overflows_horizontally(css(".leaf"))
  }
}

test "the big button is always in view, and on an upright phone so is every button of the count" {
  set_time_limit(120s)
  tab = open_phone()
  for has_warning in [false, true] {
    if has_warning { tab.click("Try a sample") }
    for (width, height) in [
      (667, 330), (932, 400), (320, 520), (375, 553), (412, 625), (430, 660),
    ] {
      tab.resize(width, height)
      (big, foot) = (tab.bounding_box("Belongs"), tab.bounding_box(css(".index")).y)
      expect big.height >= 56.0 and big.y + big.height <= foot
      if width > height { continue }
      for button in tab.bounding_boxes(css(".counter button:not(.controls *)")) {
        expect button.y >= 0.0 and button.y + button.height <= big.y
      }
    }
  }
}

type Note = reminder | undone | prompt

test "nothing that Count says as she goes along moves the plan or the big button" {
  set_time_limit(120s)
  note = each(Note.all)
  tab = open_phone()
  buttons = css(".stray-plan button, .controls button, .undo-line > button")
  at_first = on_every_screen(tab, () => tab.bounding_boxes(buttons))
  tab.resize(390, 740)
  match note {
    :reminder => {
      confuse(tab, "M6", "K14", 1)
      turn_to(tab, "Count")
      go_to(tab, "K14")
      count_parcels(tab, 100)
      expect text_of(tab, ".notes span")
        == "Skip the 1 dropped off: already counted. | 100 brought forward"
    }
    :undone => {
      tab.click("Belongs in S25")
      turn_to(tab, "Carry")
      for (from, to) in [("S25", "S52"), ("S52", "B80")] {
        take_step(tab, "Send on parcel 1, for {from}, found in K14")
        take_step(tab, "Send to {to}")
      }

      turn_to(tab, "Count")
      tab.click("Undo")
    }
    :prompt => tab.click("Belongs in K14")
  }

  expect on_every_screen(tab, () => tab.bounding_boxes(buttons)) == at_first
}
