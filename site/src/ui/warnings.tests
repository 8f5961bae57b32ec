import test_tabs { BoundingBox, BrowserTab, css, open_blank_tab, wait }
import ../helpers {
  corners, go_to, on_every_screen, open_phone, tap_at, text_of, turn_the_page, turn_to,
}

with test_tabs

fn open_an_hour_before_midnight() -> BrowserTab {
  tab = open_blank_tab()
  tab.set_time_zone("Pacific/Honolulu")
  tab.visit("/")
  tab.resize(390, 740)
  tab
}

test "a page that's left open overnight says so" {
  tab = open_phone()
  tab.click("Belongs")
  expect not tab.is_visible("Finish it")
  tab.hide()
  wait(24h)
  tab.show()
  tab.click("Finish it")
  expect tab.is_visible("Turn the page")
}

test "Finish it goes to the open page, even from an earlier one" {
  tab = open_phone()
  tab.click("Belongs")
  turn_the_page(tab)
  tab.click("Belongs")
  wait(24h)
  tab.reload()
  turn_to(tab, "Closing")
  tab.click("Earlier page")
  tab.click("Finish it")
  expect tab.is_visible("Turn the page")
}

test "a page that's kept open because it can't be saved still warns the next day" {
  tab = open_an_hour_before_midnight()
  wait(58m)
  tab.set_storage_full(true)
  tab.click("Belongs")
  tab.hide()
  wait(3m)
  tab.show()
  expect tab.is_visible("Finish it")
}

test "the warnings are just those that apply, in every combination" {
  set_time_limit(120s)
  (is_full, is_in_sample, is_next_day) = (each(false, true), each(false, true), each(false, true))
  tab = open_an_hour_before_midnight()
  wait(58m)
  tab.set_storage_full(is_full)
  tab.click("Belongs")
  if is_in_sample {
    turn_to(tab, "Floor")
    tab.click("Open the sample book")
  }

  wait(if is_next_day { 3m } else { 1m })
  warnings = [
    (is_full, "This browser isn’t saving the book. Keep the page open."),
    (is_in_sample, "A sample. Nothing here is saved. Back to my book"),
    (is_next_day and not is_in_sample, "An earlier day’s page is still open. Finish it"),
  ]
  expect tab.texts(css(".warnings p")).join(" ")
    == warnings.filter(it => it.0).map(it => it.1).join(" ")
}

test "a thumb that goes on counting past midnight loses nothing" {
  set_time_limit(120s)
  (width, height) = each((375, 553), (320, 568), (1024, 768))
  tab = open_an_hour_before_midnight()
  tab.resize(width, height)
  spots = corners(tab.bounding_box("Belongs"))
  for spot in spots { tap_at(tab, spot, times: 5) }
  wait(61m)
  tap_at(tab, spots[0], times: 10)
  expect text_of(tab, ".figure, .undo-line p") == "30 | No. 30 1 counted in K14"
  for spot in spots[1..] { tap_at(tab, spot, times: 2) }
  expect text_of(tab, ".figure, .undo-line p") == "36 | No. 36 1 counted in K14"
  tab.click("Finish it")
  expect text_of(tab, ".figures dd") == "36 | 0 | 0 | 0/10"
}

test "a thumb that goes on counting while two warnings come and one goes loses nothing" {
  set_time_limit(120s)
  tab = open_an_hour_before_midnight()
  tab.resize(320, 568)
  wait(58m)
  spot = corners(tab.bounding_box("Belongs"))[0]
  tap_at(tab, spot, times: 20)
  tab.set_storage_full(true)
  tap_at(tab, spot, times: 5)
  wait(3m)
  tap_at(tab, spot, times: 5)
  expect tab.count(css(".warnings p")) == 2
  tab.set_storage_full(false)
  wait(3s)
  expect text_of(tab, ".warnings p") == "An earlier day’s page is still open. Finish it"
  tap_at(tab, spot, times: 5)
  expect text_of(tab, ".figure") == "35" and text_of(tab, ".pile-size") == ""
  tab.reload()
  expect text_of(tab, ".figure") == "35"
}

// Each warning is whole and uppermost, and the buttons that count are clear of them all.
fn expect_legible_warnings(tab: BrowserTab) {
  if tab.count(css(".warnings p")) == 0 { return }
  expect not tab.overflows_horizontally(css("html, .warnings p"))
  buttons = tab.bounding_boxes(css(".start-again, .bay button, .controls button"))
  for i, warning in tab.bounding_boxes(css(".warnings p")) {
    expect warning.y >= 0.0 and not buttons.any(it => it.overlaps(warning))
    for y in [1.0, warning.height - 1.0] {
      tab.point_at(css(".warnings p:nth-of-type({i + 1})"), warning.width / 2.0, y)
    }
  }
}

fn places_of_buttons(tab: BrowserTab) -> List<List<BoundingBox>> {
  on_every_screen(tab, () => {
    expect_legible_warnings(tab)
    tab.bounding_boxes(css(".counter button:not(.link), .index"))
  })
}

test "no warning moves a button of the count, alone or with others, on any screen" {
  set_time_limit(5m)
  (is_full, is_damaged) = (each(false, true), each(false, true))
  tab = open_an_hour_before_midnight()
  unwarned = places_of_buttons(tab)
  if is_damaged {
    tab.store(:unsent, "daybook", "smudged")
    tab.reload()
    expect tab.count(css(".warnings p")) == 1 and places_of_buttons(tab) == unwarned
  }

  wait(55m)
  tab.set_storage_full(is_full)
  tab.click("Belongs")
  expect places_of_buttons(tab) == unwarned
  wait(6m)
  expect tab.count(css(".warnings p")) == 1 + Int(is_full) + Int(is_full and is_damaged)
  expect places_of_buttons(tab) == unwarned
  turn_to(tab, "Floor")
  tab.click("Open the sample book")
  tab.resize(390, 740)
  turn_to(tab, "Count")
  go_to(tab, "K14")
  expect tab.is_visible("Back to my book") and places_of_buttons(tab) == unwarned
}
