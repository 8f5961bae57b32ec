import random
import test_tabs { css, wait }
import ../helpers {
  corners, count_parcels, find_strays, go_to, open_phone, take_step, tap_at, text_of, turn_to,
}

with test_tabs

test "the pile is in walking order, and a drop takes just that parcel off it" {
  tab = open_phone()
  find_strays(tab, "K14", ["S52", "S25", "M6"])
  turn_to(tab, "Carry")
  expect text_of(tab, ".address") == "M6 Millbrook | S25 Spinney | S52 Saltmarsh"
  tab.click("Drop off parcel 2 at S25")
  expect text_of(tab, ".pile-size") == "2" and text_of(tab, ".tag:nth-child(2) .stamp") == "Dropped"
  for title in ["Count", "Carry"] { turn_to(tab, title) }
  expect text_of(tab, ".address") == "M6 Millbrook | S52 Saltmarsh"
}

test "a stray that's dropped in an unchecked cage is flagged, so it isn't counted twice" {
  tab = open_phone()
  find_strays(tab, "K14", ["M6"])
  turn_to(tab, "Carry")
  expect text_of(tab, ".origin") == "Found in K14. Leave it on top, and skip it when you check M6."
  tab.click("Drop off parcel 1 at M6")
  turn_to(tab, "Count")
  go_to(tab, "M6")
  count_parcels(tab, 2)
  expect text_of(tab, ".reminder") == "Skip the 1 dropped off: already counted."
  expect text_of(tab, ".figure") == "3"
}

test "a checked cage can be closed from the pile once its last stray is in" {
  tab = open_phone()
  tab.click("Cage checked")
  find_strays(tab, "M6", ["K14"])
  turn_to(tab, "Carry")
  expect text_of(tab, ".origin") == "Found in M6." and not tab.is_visible("Close cage K14")
  tab.click("Drop off parcel 1 at K14")
  tab.click("Close cage K14")
  expect tab.is_visible("Nothing to carry. A stray waits here until you drop it off.")
  turn_to(tab, "Count")
  expect text_of(tab, ".stray-plan .closed .code") == "K14"
}

test "a double tap closes one cage, and not the next, whose button takes its place" {
  tab = open_phone()
  for code in ["K14", "M6"] {
    go_to(tab, code)
    take_step(tab, "Cage checked")
  }

  turn_to(tab, "Carry")
  tab.double_click("Close cage K14")
  expect text_of(tab, ".undo-line .last") == "No. 3 K14 closed" and tab.is_visible("Close cage M6")
}

test "a double tap drops one parcel, and Undo puts it back on the pile" {
  tab = open_phone()
  find_strays(tab, "K14", ["M6", "M6"])
  turn_to(tab, "Carry")
  tab.double_click("Drop off parcel 1 at M6")
  expect text_of(tab, ".pile-size") == "1"
  tab.click("Undo")
  expect text_of(tab, ".pile-size") == "2" and text_of(tab, ".undo-line del") == "Dropped off at M6"
  expect text_of(tab, ".undo-line .last") == "No. 2 Stray in K14, for M6"
}

test "after a drop-off, a tap where the next Drop off was drops that parcel" {
  set_time_limit(120s)
  (width, height) = each((390, 664), (1280, 800))
  pause = each(2100ms, 500ms, 1m)
  tab = open_phone()
  tab.resize(width, height)
  find_strays(tab, "K14", ["M6", "N6", "T29"])
  turn_to(tab, "Carry")
  spot = corners(tab.bounding_box("Drop off parcel 2 at N6"))[0]
  tab.click("Drop off parcel 1 at M6")
  wait(pause)
  tap_at(tab, spot)
  expect text_of(tab, ".undo-line .last") == "No. 5 Dropped off at N6"
  expect text_of(tab, ".pile-size") == "1" and text_of(tab, ".tag:has(button) b") == "T29"
  for title in ["Floor", "Carry"] { turn_to(tab, title) }
  expect text_of(tab, ".tag b") == "T29" and text_of(tab, ".dropped b") == "M6 | N6"
}

type Way = its_tag | big_button | other_tab | full_storage

test "no tag moves when a stray is dropped off, however that's done, then or later" {
  set_time_limit(5m)
  (way, width, height) = each(
    (Way.its_tag, 320, 568),
    (Way.its_tag, 667, 330),
    (Way.big_button, 1280, 800),
    (Way.other_tab, 390, 664),
    (Way.full_storage, 375, 553),
  )
  var codes: List<Text> = ["M6", "N6", "T29", "B80", "K41", "S52"], rng = random.new(u64(width))
  tab = open_phone()
  find_strays(tab, "K14", codes)
  other = open_phone()
  turn_to(other, "Carry")

  // One was dropped off before she came to Carry, and is put back on the pile while she's there.
  other.click("Drop off parcel 1 at M6")
  turn_to(tab, "Carry")
  take_step(tab, "Undo")
  tab.resize(width, height)
  tab.set_storage_full(way == :full_storage)

  labels =
    Map.of(codes, code => (code, "Drop off parcel {(codes.find(code) else 0) + 1} at {code}"))
  rng.shuffle(edit codes)
  for code in codes {
    if way == :big_button {
      go_to(tab, code)
      take_step(tab, "Cage checked")
    }

    // This scrolls to the tag, as she would.
    label = labels[code]
    tab.hover(label)
    before = tab.bounding_boxes(css(".tag"))
    match way {
      :its_tag | :full_storage => tab.click(label)
      :big_button => tab.click("Drop one off")
      :other_tab => other.click(label)
    }

    for pause in [100ms, 1m] {
      wait(pause)
      expect not tab.is_visible(label) and tab.bounding_boxes(css(".tag")) == before
    }
  }
}
