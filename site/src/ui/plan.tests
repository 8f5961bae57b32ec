import json
import test_tabs { BrowserTab, css }
import ../book { Book }
import ../codes
import ../helpers { change_on_floor, count_parcels, first_route, open_phone, text_of, turn_to }

with test_tabs

test "WWWW stays inside its cage, on Floor and on Count" {
  set_time_limit(120s)
  tab = open_phone()
  tab.resize(each(320, 390), 740)
  for (code, new_code) in [("M6", "MILL"), ("K14", "M6"), ("N6", "WWWW")] {
    change_on_floor(tab, code, "Code on its sign", new_code)
  }

  expect not tab.overflows_horizontally(css(".wire, .code"))
  tab.click("Jobs done")
  turn_to(tab, "Count")
  expect text_of(tab, ".bay:not(.by-doors) .code") == "M6 | MILL | WWWW | T29 | B80"
  expect not tab.overflows_horizontally(css(".wire, .code"))
}

fn open_with_signs(signs: [Text]) -> BrowserTab {
  var signed = Book()
  for i, sign in signs {
    (route, code) = (first_route(i), codes.read(sign) else panic("that isn't a code"))
    signed.change_cage(route, code, signed.plan().place(route), :stay)
  }

  expect signed.mark_jobs_done()
  tab = open_phone()
  tab.store(:unsent, "daybook", json.encode(signed))
  expect tab.texts(css(".code"))[..signs.size] == signs
  tab
}

// A code of mixed characters is no wider than its widest one repeated.
test "every character fits its cage, in a code of any length" {
  set_time_limit(120s)
  characters = each("ABCDEFGHI", "JKLMNOPQR", "STUVWXYZ", "0123456789")
  for length in 2..=4 {
    tab = open_with_signs(characters.bytes.map(it => "{Char(it)}".repeat(length)))
    for width in [320, 390, 900] {
      tab.resize(width, 740)
      expect not tab.overflows_horizontally(css(".wire, .code"))
    }

    tab.close()
  }
}

test "the widest codes overrun nothing on any screen" {
  set_time_limit(120s)
  tab = open_with_signs(["WWWW", "MMMM"])
  tab.resize(each(320, 390, 899), 740)
  count_parcels(tab, 10)
  for _ in 0..2 { tab.click("Belongs in MMMM") }
  turn_to(tab, "Carry")
  tab.click("Drop off parcel 11 at MMMM")
  tab.click("Send on parcel 12, for MMMM, found in WWWW")
  expect not tab.overflows_horizontally(css("dialog, .wire, .code"))
  expect not tab.overflows_horizontally(css(".tag"))
  lines = tab.bounding_boxes(css("dialog .bay:first-child :is(.code, .town)"))
  expect lines[0].height + lines[1].height <= tab.bounding_box("Send to WWWW").height
  tab.click("Cancel")

  // This takes away the pile's red badge, which is meant to overhang its cage.
  tab.click("Drop off parcel 12 at MMMM")
  for title in ["Count", "Carry", "Closing", "Floor"] {
    turn_to(tab, title)
    expect not tab.overflows_horizontally(css(".leaf, .cage-card, .tag, .wire, .code"))
  }
}

test "only Floor shows the empty columns" {
  tab = open_phone()
  tab.click("Belongs")
  for (title, bays) in [("Count", 10), ("Closing", 10), ("Floor", 14)] {
    turn_to(tab, title)
    expect tab.count(css(".bay")) == bays
  }
}
