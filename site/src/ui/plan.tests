import json
import test_tabs { BoundingBox, BrowserTab, css }
import ../book { Book }
import ../codes
import ../helpers {
  add_cage, change_on_floor, count_parcels, find_strays, first_route, go_to, take_step, open_phone,
  start_again, text_of, turn_to,
}

with test_tabs

test "WWWW stays inside its cage, on Floor and on Count" {
  set_time_limit(120s)
  tab = open_phone()
  tab.resize(each(320, 390), 740)
  for (code, new_code) in [("M6", "MILL"), ("K14", "M6"), ("N6", "WWWW")] {
    change_on_floor(tab, code, "Code on its sign", new_code)
  }

  expect not tab.overflows_horizontally(css(".wire, .code"))
  tab.click("Jobs done")
  turn_to(tab, "Count")
  expect text_of(tab, ".bay:not(.by-doors) .code") == "M6 | MILL | WWWW | T29 | B80"
  expect not tab.overflows_horizontally(css(".wire, .code"))
}

fn open_with_signs(signs: [Text]) -> BrowserTab {
  var signed = Book()
  for i, sign in signs {
    (route, code) = (first_route(i), codes.read(sign) else panic("that isn't a code"))
    signed.change_cage(route, code, signed.planned_floor().place(route), :stay)
  }

  expect signed.mark_jobs_done()
  tab = open_phone()
  tab.store(:unsent, "daybook", json.encode(signed))
  expect tab.texts(css(".code"))[..signs.size] == signs
  tab
}

// A code of mixed characters is no wider than its widest one repeated.
test "every character fits its cage, in a code of any length" {
  set_time_limit(120s)
  characters = each("ABCDEFGHI", "JKLMNOPQR", "STUVWXYZ", "0123456789")
  for length in 2..=4 {
    tab = open_with_signs(characters.bytes.map(it => "{Char(it)}".repeat(length)))
    for width in [320, 390, 900] {
      tab.resize(width, 740)
      expect not tab.overflows_horizontally(css(".wire, .code"))
    }

    tab.close()
  }
}

test "the widest codes overrun nothing on any screen" {
  set_time_limit(120s)
  tab = open_with_signs(["WWWW", "MMMM"])
  tab.resize(each(320, 390, 899), 740)
  count_parcels(tab, 10)
  for _ in 0..2 { tab.click("Belongs in MMMM") }
  turn_to(tab, "Carry")
  tab.click("Drop off parcel 11 at MMMM")
  tab.click("Send on parcel 12, for MMMM, found in WWWW")
  expect not tab.overflows_horizontally(css("dialog, .wire, .code"))
  expect not tab.overflows_horizontally(css(".tag"))
  lines = tab.bounding_boxes(css("dialog .bay:first-child :is(.code, .town)"))
  expect lines[0].height + lines[1].height <= tab.bounding_box("Send to WWWW").height
  tab.click("Cancel")

  // This takes away the pile's red badge, which is meant to overhang its cage.
  tab.click("Drop off parcel 12 at MMMM")
  for title in ["Count", "Carry", "Closing", "Floor"] {
    turn_to(tab, title)
    expect not tab.overflows_horizontally(css(".leaf, .cage-card, .tag, .wire, .code"))
  }
}

test "only Floor shows the empty columns" {
  tab = open_phone()
  tab.click("Belongs")
  for (title, bays) in [("Count", 10), ("Closing", 10), ("Floor", 14)] {
    turn_to(tab, title)
    expect tab.count(css(".bay")) == bays
  }
}

const longest_place = "WWWWWWWWWWWWWWWWWWWW"

fn plan_fourteen_cages() -> BrowserTab {
  tab = open_phone()
  add_cage(tab, "WWWW", longest_place, "6 on the back wall")
  add_cage(tab, "X9", "Foundry", "7 on the back wall")
  add_cage(tab, "MMMM", "Upper Marsh Meadows", "6 by the van doors")
  add_cage(tab, "P7", "Quarry", "7 by the van doors")
  tab
}

fn expect_plan_to_fit(tab: BrowserTab, has_buttons: Bool = true) {
  expect not tab.overflows_horizontally(css("html, dialog, .leaf, .cage-card, .code"))
  (cages, towns) = (tab.bounding_boxes(css(".wire")), tab.bounding_boxes(css(".town")))
  for i, cage in cages {
    expect cage.x <= towns[i].x and towns[i].x + towns[i].width <= cage.x + cage.width
  }

  // The pile's red badge is meant to overhang its cage.
  expect not tab.overflows_horizontally(css("html, .wire:not(:has(.waiting))"))
  if has_buttons {
    expect tab.bounding_boxes(css(".bay button")).count(it => it.width >= 40.0) == 14
  }
}

test "fourteen cages fit a screen 320 wide, and each is 40 wide to tap" {
  set_time_limit(120s)
  tab = plan_fourteen_cages()
  tab.resize(320, 640)
  expect tab.count(css(".wire")) == 14 and tab.count(css(".vacant")) == 0
  expect_plan_to_fit(tab)
  tab.click("Jobs done")
  change_on_floor(tab, "X9", "Code on its sign", "WWWW")
  expect text_of(tab, ".code-hint") == "{longest_place} already has that code."
  for label in ["Cancel", "Change WWWW", "Cancel"] {
    expect_plan_to_fit(tab)
    take_step(tab, label)
  }

  turn_to(tab, "Count")
  find_strays(tab, "B80", ["WWWW", "WWWW", "X9"])
  for label in ["Cage checked", "Close B80", "On to WWWW", "Change cage", "Cancel"] {
    take_step(tab, label)
    expect_plan_to_fit(tab)
  }

  for title in ["Closing", "Floor"] {
    turn_to(tab, title)
    expect_plan_to_fit(tab, has_buttons: title == "Floor")
  }

  turn_to(tab, "Carry")
  expect tab.texts(css(".address"))[0] == "WWWW {longest_place}"
  take_step(tab, "Drop off parcel 1 at WWWW")
  expect not tab.overflows_horizontally(css("html, .leaf, .tag p, .dropped p"))
  take_step(tab, "Send on parcel 2, for WWWW, found in B80")
  expect_plan_to_fit(tab)
}

test "with the widest cage in hand, a small phone shows the whole count without scrolling" {
  set_time_limit(120s)
  tab = plan_fourteen_cages()
  tab.click("Jobs done")
  turn_to(tab, "Count")
  tab.resize(375, 553)
  go_to(tab, "WWWW")
  for label in ["Belongs", "Belongs in MMMM", "Belongs in MMMM", "Undo"] {
    tab.click(label)
    big = tab.bounding_box("Belongs")
    expect big.y + big.height <= tab.bounding_box(css(".index")).y
    parts = tab.bounding_boxes(css(".figure, .wire, .undo-line > button"))
    expect parts.size == 16
    for part in parts {
      expect part.y >= tab.bounding_box(css(".leaf")).y and part.y + part.height <= big.y
      expect part.x >= 0.0 and part.x + part.width <= 375.0
    }
  }
}

test "on a wide window, a sheet is about as wide as a phone, and in the middle" {
  tab = open_phone()
  tab.resize(1280, 800)
  take_step(tab, "Change cage")
  sheet = tab.bounding_box(css("dialog"))
  expect (sheet.x, sheet.width) == (416.0, 448.0)
}

// A mark has a rim of paper round it, which its box leaves out.
fn expect_every_code_clear(tab: BrowserTab, marks: Int) {
  rimmed = tab.bounding_boxes(css(".stray-plan .mark")).map(it => BoundingBox {
    x: it.x - 1.0,
    y: it.y - 1.0,
    width: it.width + 2.0,
    height: it.height + 2.0,
  })

  expect rimmed.size == marks
  for code in tab.bounding_boxes(css(".stray-plan .code")) {
    expect not rimmed.any(it => it.overlaps(code))
  }
}

test "with seven columns on a small phone, no mark covers a code, and a cage can start again" {
  set_time_limit(120s)
  tab = open_phone()
  add_cage(tab, "L30", "St Ives", "6 on the back wall")
  add_cage(tab, "X9", "Foundry", "7 on the back wall")
  add_cage(tab, "R21", "Wharf", "6 by the van doors")
  add_cage(tab, "P7", "Quarry", "7 by the van doors")
  tab.click("Jobs done")
  turn_to(tab, "Count")
  go_to(tab, "L30")
  for label in [
    "Belongs", "Cage checked", "Change cage", "Go to B80", "Cage checked", "Close B80",
  ] {
    take_step(tab, label)
  }

  find_strays(tab, "K14", List.filled(12, "L30") + ["R21"])
  count_parcels(tab, 1)
  (width, height) = each((320, 568), (375, 553))
  tab.resize(width, height)
  expect_every_code_clear(tab, 4)
  leaf = tab.bounding_box(css(".leaf"))
  parts = tab.bounding_boxes(css(".figure, .start-again, .wire, .undo-line > button, .big"))
  expect parts.size == 18 and tab.bounding_box(css(".counter")).height <= leaf.height
  for part in parts {
    expect part.y >= leaf.y and part.y + part.height <= leaf.y + leaf.height
  }

  start_again(tab)
  expect text_of(tab, ".figure, .undo-line .last") == "0 | No. 19 K14 started again"
}

test "no mark covers a code on any screen, with five columns or seven" {
  set_time_limit(120s)
  has_fourteen = each(false, true)
  tab = if has_fourteen { plan_fourteen_cages() } else { open_phone() }
  if has_fourteen { tab.click("Jobs done") }
  turn_to(tab, "Count")
  find_strays(tab, "K14", ["B80", "S25"] + List.filled(10, "M6"))
  for code in ["B80", "S25", "M6"] {
    go_to(tab, code)
    take_step(tab, "Cage checked")
  }

  for (width, height) in [
    (320, 520), (320, 740), (390, 740), (430, 660), (512, 681), (667, 330), (900, 700), (1280, 900),
  ] {
    tab.resize(width, height)
    expect_every_code_clear(tab, 6)
  }
}
