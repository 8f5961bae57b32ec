import test_tabs { css }
import ../helpers {
  First, check_and_close, confuse, count_parcels, find_strays, go_to, ledger, open_phone, text_of,
  turn_the_page, turn_to,
}

with test_tabs

test "the page can't be turned on a parcel that's being carried" {
  tab = open_phone()
  find_strays(tab, "K14", ["M6"])
  turn_to(tab, "Closing")
  expect tab.is_disabled("Turn the page")
  expect text_of(tab, ".turn-page p") == "First drop off the 1 parcel on the carry pile."
}

test "a yes that was left waiting doesn't end a day that another tab has begun since" {
  tab = open_phone()
  other = open_phone()
  tab.click("Belongs")
  turn_to(tab, "Closing")
  tab.click("Turn the page")
  turn_the_page(other)
  count_parcels(other, 2)
  tab.click("Turn it")
  expect text_of(other, ".figure") == "2"
  turn_the_page(tab)
  expect text_of(other, ".figure") == "0"
}

test "turning asks first, and leaves a fresh page that Undo can't reach past" {
  tab = open_phone()
  confuse(tab, "K41", "K14", 1)
  turn_to(tab, "Closing")
  tab.click("Turn the page")
  expect text_of(tab, "dialog").contains("10 cages aren’t closed.")
  tab.click("Not yet")
  turn_the_page(tab)
  expect text_of(tab, ".sign") == "K14" and text_of(tab, ".figure") == "0"
  expect tab.is_disabled("Undo")
}

test "a filed page keeps its figures, through a reload and a later day" {
  tab = open_phone()
  confuse(tab, "K14", "M6", 2)
  turn_to(tab, "Count")
  count_parcels(tab, 3)
  check_and_close(tab, "K14")
  turn_the_page(tab)
  count_parcels(tab, 1)
  turn_the_page(tab)
  tab.reload()
  turn_to(tab, "Closing")
  expect text_of(tab, ".figures dd") == "1 | 0 | 0 | 0/10" and not tab.is_visible("Turn the page")
  tab.click("Earlier page")
  expect text_of(tab, ".figures dd") == "5 | 2 | 0 | 1/10"
  expect ledger(tab).keys()[..2] == ["K14", "M6"]
  expect ledger(tab)["K14"] == "3 2 0 Closed" and ledger(tab)["M6"] == "2 0 2 Open"
}

type Meanwhile = nothing | walk | parcel | stray | undo | new_day

test "a yes either files the page, or says that it didn't" {
  set_time_limit(120s)
  meanwhile = each(Meanwhile.all)
  (tab, other) = (open_phone(), open_phone())
  count_parcels(tab, 2)
  turn_to(tab, "Closing")
  tab.click("Turn the page")
  match meanwhile {
    :nothing => {}
    :walk => go_to(other, "H7")
    :parcel => other.click("Belongs")
    :stray => other.click("Belongs in M6")
    :undo => other.click("Undo")
    :new_day => {
      turn_the_page(other)
      other.click("Belongs")
    }
  }

  tab.click("Turn it")
  is_unchanged = meanwhile is :nothing | :walk
  expect (text_of(tab, "header .aside") == "A fresh page") == is_unchanged
  apology = "The page wasn’t turned, because another tab changed it."
  expect tab.has_text(css("body"), apology) != is_unchanged
  if meanwhile == :stray {
    expect text_of(tab, ".figures dd") == "3 | 1 | 1 | 0/10" and tab.is_disabled("Turn the page")
  }
}
