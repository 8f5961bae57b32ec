import test_tabs
import ../helpers { confuse, open_phone, text_of, turn_to }

with test_tabs

test "a stray that was dropped in the wrong cage is still one parcel and one mistake" {
  tab = open_phone()
  confuse(tab, "K14", "S25", 1)
  tab.click("Send on parcel 1, for S25, found in K14")
  tab.click("Send to S52")
  turn_to(tab, "Closing")
  expect text_of(tab, ".figures dd") == "1 | 1 | 1 | 0/10"
  expect text_of(tab, ".finding h4") == "K14 and S52 1"
}
