import test_tabs { css }
import ../helpers {
  count_a_muddled_morning, count_parcels, find_strays, go_to, ledger, open_phone, take_step,
  text_of, turn_the_page, turn_to,
}

with test_tabs

test "the closing page separates neighbors from look-alikes" {
  tab = open_phone()
  count_a_muddled_morning(tab)
  turn_to(tab, "Closing")
  expect text_of(tab, ".verdict > *")
    == "Rewrite a sign. | K14 and K41 were confused most, 4 times."
  expect text_of(tab, ".legend li")
    == "3 Neighboring cages | 4 Look-alike codes | 2 Both at once | 1 No clear cause"
  expect (tab.attribute(css(".shares .neighbors"), "style") else "").contains("3")
  expect text_of(tab, ".neighbors h4") == "T29 and B80 2 | H7 and K41 1"
  expect text_of(tab, ".look_alike h4") == "K14 and K41 4"
  expect text_of(tab, ".both h4") == "M6 and N6 2"
  expect text_of(tab, ".neither h4") == "K14 and H7 1"
  expect text_of(tab, ".look_alike .evidence")
    == "1 for K14 went in K41. 3 for K41 went in K14. Two characters trade places."
  expect text_of(tab, ".both .evidence")
    == "2 for M6 went in N6. They stand side by side. Their characters have similar shapes."
  expect text_of(tab, ".neither .evidence") == "1 for H7 went in K14."
  expect text_of(tab, ".findings .heading p")
    == "Move a cage. | Rewrite a sign. | Change one thing, and watch. | Ask at the sorting bench."
  expect tab.count(css(".look_alike .strokes path")) == 4
  expect tab.count(css(".aisle .neighbors path")) == 3
    and text_of(tab, ".aisle .neighbors text") == "2 | 1"
}

test "a delivery moves a parcel between the figures, and leaves the mistake on the page" {
  tab = open_phone()
  count_a_muddled_morning(tab)
  turn_to(tab, "Closing")
  expect text_of(tab, ".figures dd") == "15 | 10 | 10 | 0/10"
  turn_to(tab, "Carry")
  tab.click("Drop off parcel 6 at K41")
  turn_to(tab, "Closing")
  expect text_of(tab, ".figures dd") == "15 | 10 | 9 | 0/10"
  expect text_of(tab, ".look_alike h4") == "K14 and K41 4"
  expect ledger(tab).keys().join(" ") == "K14 M6 N6 T29 B80 S52 B30 H7 K41 S25"
  expect ledger(tab)["K14"] == "5 4 1 Open" and ledger(tab)["K41"] == "1 2 3 Open"
}

test "the verdict owns up to single strays and to ties" {
  tab = open_phone()
  for verdict in [
    "No two cages were confused more than once.",
    "K14 and M6 were confused most, 2 times, level with 1 other pair.",
  ] {
    turn_to(tab, "Count")
    find_strays(tab, "K14", ["M6", "K41"])
    turn_to(tab, "Closing")
    expect text_of(tab, ".verdict p") == verdict and not tab.is_visible("Clear for the vans")
  }
}

test "a tie goes to the pair that was found first, even if the other's strays were counted first" {
  (is_miscount_first, verdict) = each(
    (false, "Move a cage. | T29 and B80 were confused most, 2 times, level with 1 other pair."),
    (true, "Rewrite a sign. | K14 and K41 were confused most, 2 times, level with 1 other pair."),
  )
  tab = open_phone()
  count_parcels(tab, 5)
  tab.click("Cage checked")
  if not is_miscount_first { find_strays(tab, "T29", ["B80", "B80"]) }
  go_to(tab, "K14")
  for _ in 0..2 {
    for label in ["Belongs in K41", "A stray I’d counted as belonging"] { tab.click(label) }
  }

  if is_miscount_first { find_strays(tab, "T29", ["B80", "B80"]) }
  for _ in 0..2 {
    turn_to(tab, "Closing")
    expect text_of(tab, ".figures dd") == "7 | 4 | 4 | 0/10"
    expect text_of(tab, ".verdict > *") == verdict
    tab.reload()
  }

  turn_to(tab, "Carry")
  for tag in 1..=4 { tab.click(css(".tag:nth-child({tag}) button:not(.send-on)")) }
  turn_the_page(tab)
  tab.reload()
  turn_to(tab, "Closing")
  expect text_of(tab, ".verdict > *") == verdict and not tab.is_visible("Turn the page")
}

test "in a tie, a stray that was sent on goes by when it was first entered" {
  tab = open_phone()
  find_strays(tab, "T29", ["H7", "H7"])
  find_strays(tab, "K14", ["K41", "K41"])
  turn_to(tab, "Carry")
  for parcel in 1..=2 {
    tab.click("Send on parcel {parcel}, for H7, found in T29")
    tab.click("Send to B80")
  }

  turn_to(tab, "Closing")
  expect text_of(tab, ".figures dd") == "4 | 4 | 4 | 0/10"
  expect text_of(tab, ".verdict > *")
    == "Move a cage. | T29 and B80 were confused most, 2 times, level with 1 other pair."
}

test "a cage that's only checked is ticked on the plan, and isn't counted as closed" {
  tab = open_phone()
  tab.click("Cage checked")
  expect text_of(tab, ".wire:has(.stage) .code") == "K14"
  turn_to(tab, "Closing")
  expect text_of(tab, ".figures dd") == "0 | 0 | 0 | 0/10"
  expect ledger(tab)["K14"] == "0 0 0 Checked" and ledger(tab)["M6"] == "0 0 0 Open"
}

test "with one cage still to close, the vans aren't cleared, and turning the page warns of it" {
  tab = open_phone()
  codes = ["K14", "M6", "N6", "T29", "B80", "S25", "K41", "H7", "B30", "S52"]
  for code in codes {
    go_to(tab, code)
    take_step(tab, "Cage checked")
  }

  turn_to(tab, "Carry")
  for code in codes[1..] { take_step(tab, "Close cage {code}") }
  turn_to(tab, "Closing")
  expect text_of(tab, ".figures dd") == "0 | 0 | 0 | 9/10"
    and not tab.is_visible("Clear for the vans")
  expect ledger(tab)["K14"] == "0 0 0 Checked" and ledger(tab)["M6"] == "0 0 0 Closed"
  tab.click("Turn the page")
  expect text_of(tab, "dialog").contains("? 1 cage isn’t closed.")
}
