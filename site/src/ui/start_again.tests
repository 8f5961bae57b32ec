import test_tabs { BrowserTab, css, wait }
import ../helpers {
  check_and_close, confuse, corners, count_parcels, go_to, ledger, open_phone, start_again,
  take_step, tap_at, text_of, turn_the_page, turn_to,
}

with test_tabs

// Closing's parcels, strays, pile and closed cages, and then what K14 and M6 hold.
fn day_so_far(tab: BrowserTab) -> Text {
  turn_to(tab, "Closing")
  (figures, lines) = (text_of(tab, ".figures dd"), ledger(tab))
  turn_to(tab, "Count")
  "{figures}, K14 {lines["K14"].cut(' ').0}, M6 {lines["M6"].cut(' ').0}"
}

test "starting again takes two taps and is one entry, and backing out changes nothing" {
  tab = open_phone()
  expect tab.is_disabled("Start again") and tab.is_disabled("Undo")
  count_parcels(tab, 7)
  for way_out in ["Keep the count", "Cancel"] {
    tab.click("Start again")
    expect text_of(tab, "dialog :is(h2, p)")
      == "Start K14 again? | This wipes the 7 parcels that you counted here."
    tab.click(way_out)
    expect text_of(tab, ".figure") == "7"
    expect text_of(tab, ".undo-line .last") == "No. 7 1 counted in K14"
  }

  start_again(tab)
  expect text_of(tab, ".figure") == "0" and tab.count(css(".cage-card .strokes path")) == 0
  expect text_of(tab, ".undo-line .last") == "No. 8 K14 started again"
  expect tab.is_disabled("Start again")
  count_parcels(tab, 5)
  expect day_so_far(tab) == "5 | 0 | 0 | 0/10, K14 5, M6 0"
}

test "a cage that was counted since is left alone, and Undo works after a reload" {
  tab = open_phone()
  count_parcels(tab, 3)
  go_to(tab, "M6")
  count_parcels(tab, 4)
  check_and_close(tab, "M6")
  go_to(tab, "K14")
  start_again(tab)
  expect day_so_far(tab) == "4 | 0 | 0 | 1/10, K14 0, M6 4"
  tab.reload()
  tab.click("Undo")
  expect text_of(tab, ".undo-line del") == "K14 started again" and text_of(tab, ".figure") == "3"
  expect day_so_far(tab) == "7 | 0 | 0 | 1/10, K14 3, M6 4"
}

test "a closed cage is opened, and Undo closes it again" {
  tab = open_phone()
  count_parcels(tab, 4)
  check_and_close(tab, "K14")
  start_again(tab)
  expect tab.count(css(".cage-card .stamp, .stage")) == 0
  expect text_of(tab, ".sign, .figure, .big b") == "K14 | 0 | Belongs"
  expect day_so_far(tab) == "0 | 0 | 0 | 0/10, K14 0, M6 0"
  tab.click("Undo")
  expect text_of(tab, ".figure, .cage-card .stamp") == "4 | Closed"
  expect tab.count(css(".stage")) == 1
}

test "the carry pile stays as it was" {
  tab = open_phone()
  count_parcels(tab, 2)
  tab.click("Belongs in K41")
  count_parcels(tab, 1)
  start_again(tab)
  expect text_of(tab, ".figure") == "0" and day_so_far(tab) == "1 | 1 | 1 | 0/10, K14 0, M6 0"
  turn_to(tab, "Carry")
  expect text_of(tab, ".address") == "K41 Kingsway"
  expect tab.is_visible("Drop off parcel 3 at K41")
}

test "nothing is brought forward, only the last count is filed, and a filed page stays" {
  set_time_limit(120s)
  tab = open_phone()
  count_parcels(tab, 120)
  expect text_of(tab, ".forward") == "100 brought forward"
  start_again(tab)
  expect text_of(tab, ".forward") == ""
  count_parcels(tab, 6)
  start_again(tab)
  count_parcels(tab, 2)
  turn_the_page(tab)
  expect day_so_far(tab) == "2 | 0 | 0 | 0/10, K14 2, M6 0"
  count_parcels(tab, 1)
  start_again(tab)
  expect day_so_far(tab) == "0 | 0 | 0 | 0/10, K14 0, M6 0"
  turn_to(tab, "Closing")
  tab.click("Earlier page")
  expect day_so_far(tab) == "2 | 0 | 0 | 0/10, K14 2, M6 0"
}

test "a stray that was dropped off stays counted, stays a mistake, and can be sent on" {
  tab = open_phone()
  confuse(tab, "M6", "K14", 1)
  turn_to(tab, "Count")
  go_to(tab, "K14")
  warning = "The 1 dropped off here will stay counted, so skip that many."
  for (counted, words) in [(0, ""), (3, "This wipes the 3 parcels that you counted here. ")] {
    count_parcels(tab, counted)
    check_and_close(tab, "K14")
    tab.click("Start again")
    expect text_of(tab, "dialog p") == words + warning
    tab.click("Yes, start again")
    expect text_of(tab, ".figure, .reminder") == "1 | Skip the 1 dropped off: already counted."
    expect day_so_far(tab) == "1 | 1 | 0 | 0/10, K14 1, M6 0"
  }

  turn_to(tab, "Carry")
  tab.click("Send on parcel 1, for K14, found in M6")
  tab.click("Send to K41")
  expect day_so_far(tab) == "1 | 1 | 1 | 0/10, K14 0, M6 0"
}

test "the question follows another tab's count, and goes if that tab leaves or empties the cage" {
  (tab, other) = (open_phone(), open_phone())
  go_to(other, "M6")
  count_parcels(other, 1)
  go_to(other, "K14")
  count_parcels(other, 1)
  tab.click("Start again")
  count_parcels(other, 1)
  expect text_of(tab, "dialog p") == "This wipes the 2 parcels that you counted here."
  if each(true, false) { go_to(other, "M6") } else { start_again(other) }
  expect tab.count(css("dialog")) == 0
  go_to(other, "K14")
  count_parcels(other, 1)
  expect tab.count(css("dialog")) == 0
}

test "a slip of the thumb can't do it, and a double tap on Yes presses nothing else" {
  set_time_limit(120s)
  tab = open_phone()
  count_parcels(tab, 2)
  for (width, height) in [(320, 568), (375, 553), (430, 800)] {
    tab.resize(width, height)
    pressed_before = tab.bounding_boxes(css(".big, .start-again"))
    tab.double_click("Start again")
    wait(1s)
    expect not pressed_before.any(it => it.overlaps(tab.bounding_box("Yes, start again")))
    take_step(tab, "Keep the count")
  }

  take_step(tab, "Start again")
  tab.double_click("Yes, start again")
  wait(1s)
  expect text_of(tab, ".undo-line .last") == "No. 3 K14 started again"
}

test "a thumb that goes on counting after a slip on Start again keeps the count" {
  set_time_limit(5m)
  (width, height) = each((667, 330), (844, 390), (1024, 768), (1280, 800), (320, 568))
  tab = open_phone()
  tab.resize(width, height)
  var spots = corners(tab.bounding_box("Belongs"))
  if width == 667 { spots.insert(0, (202.0, 263.0)) }
  tap_at(tab, spots[0], times: 7)
  for spot in spots {
    take_step(tab, "Start again")
    tap_at(tab, spot, times: 4)

    // The first tap may only close the question, or land on its paper, but none is a wipe.
    if tab.is_visible("Keep the count") { take_step(tab, "Keep the count") }
    figure = text_of(tab, ".figure")
    expect text_of(tab, ".undo-line .last") == "No. {figure} 1 counted in K14"
    expect (figure.to_int() else 0) >= 7
  }

  start_again(tab)
  expect text_of(tab, ".figure") == "0"
}

test "the button is 44 square or more, covers nothing, and takes no room from the big button" {
  set_time_limit(120s)
  tab = open_phone()
  count_parcels(tab, 1)

  // These are the big button's sizes from before there was a Start again.
  for (width, height, big_width, big_height) in [
    (320, 520, 196.0, 83.9), (320, 568, 196.0, 131.9), (375, 553, 251.0, 94.1),
    (390, 740, 266.0, 160.0), (430, 681, 306.0, 126.5), (667, 330, 388.0, 56.0),
    (1280, 800, 340.0, 155.2),
  ] {
    tab.resize(width, height)
    (big, button) = (tab.bounding_box("Belongs"), tab.bounding_box("Start again"))
    expect big.width >= big_width and big.height >= big_height
    expect button.width >= 44.0 and button.height >= 44.0
    others = tab.bounding_boxes(css(".cage-card :is(.cage, .strokes), .stray-plan button"))
    expect not others.any(it => it.overlaps(button))
  }
}
