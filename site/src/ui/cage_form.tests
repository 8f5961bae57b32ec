import test_tabs { css }
import ../helpers { confuse, go_to, open_phone, take_away, text_of, turn_the_page, turn_to }

with test_tabs

test "undoing a day whose cage has been taken away puts her at the first of the walk" {
  tab = open_phone()
  go_to(tab, "S25")
  tab.click("Belongs")
  for code in ["S25", "K14"] { take_away(tab, code) }
  expect text_of(tab, ".jobs li") == "Kiln Lane: take K14 away. | Spinney: take S25 away."
  tab.click("Jobs done")
  turn_to(tab, "Count")
  expect tab.count(css(".wire")) == 10 and text_of(tab, ".sign") == "S25"
  tab.click("Undo")
  expect tab.count(css(".wire")) == 8 and text_of(tab, ".sign") == "M6"
  expect text_of(tab, ".undo-line del") == "1 counted in S25"
  tab.click("Belongs")
  tab.reload()
  turn_to(tab, "Closing")
  expect text_of(tab, ".figures dd") == "1 | 0 | 0 | 0/8"
  expect tab.texts(css(".ledger tbody td"))[..2] == ["M6", "1"]
  tab.click("Turn the page")
  expect text_of(tab, "dialog").contains("? 8 cages aren’t closed.")
}

test "a cleared floor can't be marked done, and forgetting brings back its cages and history" {
  tab = open_phone()
  confuse(tab, "K14", "K41", 2)
  turn_the_page(tab)
  turn_to(tab, "Floor")
  tab.click("Clear the floor")
  expect tab.count(css(".wire, .aisle path")) == 0 and tab.count(css(".jobs li")) == 10
  expect tab.is_disabled("Jobs done")
  turn_to(tab, "Closing")
  expect text_of(tab, ".finding h4") == "K14 and K41 2" and text_of(tab, ".suggestion") == ""
  turn_to(tab, "Floor")
  tab.click("Forget these jobs")
  expect tab.count(css(".wire")) == 10 and text_of(tab, ".aisle text") == "2"
  turn_to(tab, "Closing")
  expect text_of(tab, ".suggestion") == "Rewrite K14 as KILN"
}

type Question = cage_form | late_stray | send_on

test "a question about a cage goes when another tab takes that cage off the floor" {
  (tab, other) = (open_phone(), open_phone())
  for label in ["Belongs in S25", "Cage checked"] { tab.click(label) }
  (title, label) = match each(Question.all) {
    :cage_form => ("Floor", "Change S25")
    :late_stray => ("Count", "Belongs in S25")
    :send_on => ("Carry", "Send on parcel 1, for S25, found in K14")
  }

  turn_to(tab, title)
  tab.click(label)
  expect tab.count(css("dialog")) == 1
  take_away(other, "S25")
  other.click("Jobs done")
  turn_to(other, "Carry")
  other.click("Drop off parcel 1 at S25")
  turn_the_page(other)
  expect tab.count(css("dialog")) == 0
  turn_to(tab, "Count")
  expect tab.count(css(".wire")) == 9
}
