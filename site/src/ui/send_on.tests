import test_tabs { css, wait }
import ../helpers {
  check_and_close, confuse, count_parcels, find_strays, go_to, ledger, open_phone, text_of, turn_to,
}

with test_tabs

test "a stray that was dropped in the wrong cage is still one parcel and one mistake" {
  tab = open_phone()
  confuse(tab, "K14", "S25", 1)
  tab.click("Send on parcel 1, for S25, found in K14")
  tab.click("Send to S52")
  turn_to(tab, "Closing")
  expect text_of(tab, ".figures dd") == "1 | 1 | 1 | 0/10"
  expect text_of(tab, ".finding h4") == "K14 and S52 1"
}

test "sending on uncloses the cage that it leaves and the one that it's for, until one Undo" {
  tab = open_phone()
  count_parcels(tab, 2)
  tab.click("Belongs in S25")
  turn_to(tab, "Carry")
  tab.click("Drop off parcel 3 at S25")
  turn_to(tab, "Count")
  for code in ["S25", "S52"] {
    go_to(tab, code)
    check_and_close(tab, code)
  }

  turn_to(tab, "Carry")
  tab.click("Send on parcel 3, for S25, found in K14")
  tab.click("Send to S52")
  expect text_of(tab, ".undo-line .last") == "No. 9 Stray in K14, sent on to S52"

  is_undone = each(false, true)
  if is_undone {
    tab.reload()
    tab.click("Undo")
    expect text_of(tab, ".undo-line del") == "Stray in K14, sent on to S52"
    turn_to(tab, "Closing")
    expect text_of(tab, ".figures dd") == "3 | 1 | 0 | 2/10"
    expect ["K14", "S25", "S52"].map(it => ledger(tab)[it])
      == ["2 1 0 Open", "1 0 1 Closed", "0 0 0 Closed"]
    expect text_of(tab, ".finding h4") == "K14 and S25 1"
  } else {
    turn_to(tab, "Closing")
    expect text_of(tab, ".figures dd") == "3 | 1 | 1 | 0/10"
    expect ["K14", "S25", "S52"].map(it => ledger(tab)[it])
      == ["2 1 0 Open", "0 0 0 Checked", "0 0 1 Checked"]
    expect text_of(tab, ".finding h4") == "K14 and S52 1"
    expect tab.name_of(css(".aisle")) == "Strays between K14 and S52: 1"
    turn_to(tab, "Carry")
    expect text_of(tab, ".pile .row button") == "Close cage S25"
    tab.click("Drop off parcel 3 at S52")
    expect text_of(tab, ".pile .row button") == "Close cage S25 | Close cage S52"
  }
}

test "of two strays in one cage, only the one that's picked is sent on" {
  tab = open_phone()
  for found_in in ["K14", "M6"] { find_strays(tab, found_in, ["S25"]) }
  turn_to(tab, "Carry")
  for parcel in 1..=2 { tab.click("Drop off parcel {parcel} at S25") }
  expect text_of(tab, ".dropped p") == "S25 Spinney 1 found in K14. | S25 Spinney 1 found in M6."
  tab.click("Send on parcel 1, for S25, found in K14")
  expect text_of(tab, "dialog button:disabled .code") == "K14 | S25"
  tab.click("Send to K41")
  tab.click("Drop off parcel 1 at K41")
  turn_to(tab, "Closing")
  expect text_of(tab, ".figures dd") == "2 | 2 | 0 | 0/10"
  expect ["S25", "K41"].map(it => ledger(tab)[it]) == ["1 0 1 Open", "1 0 1 Open"]
  expect text_of(tab, ".look_alike h4") == "K14 and K41 1"
  expect text_of(tab, ".neither h4") == "M6 and S25 1"
}

test "a stray that's sent on from the pile uncloses only its new cage" {
  tab = open_phone()
  tab.click("Belongs in S25")
  for code in ["K14", "S52"] {
    go_to(tab, code)
    check_and_close(tab, code)
  }

  go_to(tab, "S25")
  tab.click("Cage checked")
  turn_to(tab, "Carry")
  expect text_of(tab, ".pile .row button") == ""
  tab.click("Send on parcel 1, for S25, found in K14")
  tab.click("Send to S52")
  expect text_of(tab, ".tag p") == "S52 Saltmarsh | Found in K14."
  expect text_of(tab, ".pile .row button") == "Close cage S25"
  turn_to(tab, "Closing")
  expect ["K14", "S52"].map(it => ledger(tab)[it]) == ["0 1 0 Closed", "0 0 1 Checked"]
}

test "the question goes if another tab takes its stray away, and isn't asked of the next one" {
  (tab, other) = (open_phone(), open_phone())
  tab.click("Belongs in S25")
  turn_to(tab, "Carry")
  tab.click("Send on parcel 1, for S25, found in K14")
  other.click("Belongs")
  expect tab.is_visible("Send to S52")
  for label in ["Undo", "Undo", "Belongs in S25"] { other.click(label) }
  expect not tab.is_visible("Send to S52")
}

test "a double tap picks no cage on the way in, and presses nothing on the way out" {
  set_time_limit(120s)
  tab = open_phone()
  for _ in 0..5 { tab.click("Belongs in M6") }
  turn_to(tab, "Carry")
  for parcel in reverse 1..=5 {
    tab.double_click("Send on parcel {parcel}, for M6, found in K14")
    wait(1s)
    code = if parcel % 2 == 0 { "B80" } else { "S25" }
    tab.double_click("Send to {code}")
    wait(1s)
    expect text_of(tab, ".pile .undo-line p") == "No. {11 - parcel} Stray in K14, sent on to {code}"
    expect tab.count(css("dialog")) == 0
  }
}

test "a checked cage's question has an answer for a stray that was dropped off there" {
  tab = open_phone()
  find_strays(tab, "K14", ["S25", "S25"])
  for found_in in ["M6", "S52", "N6"] { find_strays(tab, found_in, ["S25"]) }
  find_strays(tab, "T29", ["H7"])
  turn_to(tab, "Carry")
  for parcel in 1..=4 { tab.click("Drop off parcel {parcel} at S25") }
  tab.click("Drop off parcel 6 at H7")
  turn_to(tab, "Count")
  go_to(tab, "S25")
  tab.click("Cage checked")
  tab.click("Belongs in S52")
  expect tab.texts(css(".answers button"))[2..]
    == ["A stray I’d brought here from K14", "A stray I’d brought here from M6"]
  tab.click("A stray I’d brought here from M6")
  expect text_of(tab, ".undo-line .last") == "No. 13 Stray in M6, sent on to S52"
  turn_to(tab, "Closing")
  expect text_of(tab, ".figures dd") == "6 | 6 | 2 | 0/10"
}

test "dropped strays that are alike share a line, and are sent on one at a time" {
  tab = open_phone()
  confuse(tab, "K14", "S25", 2)
  for (parcel, left) in [(1, 2), (2, 1)] {
    expect text_of(tab, ".dropped p") == "S25 Spinney {left} found in K14."
    tab.click("Send on parcel {parcel}, for S25, found in K14")
    tab.click("Send to S52")
  }

  expect text_of(tab, ".dropped p") == "" and text_of(tab, ".address b") == "S52 | S52"
}
