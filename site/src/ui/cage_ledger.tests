import test_tabs
import ../helpers { count_parcels, go_to, ledger, open_phone, turn_to }

with test_tabs

test "the heading Holds sorts the cages by their figures, first up and then down" {
  tab = open_phone()
  count_parcels(tab, 2)
  go_to(tab, "N6")
  count_parcels(tab, 5)
  turn_to(tab, "Closing")
  tab.click("Holds")
  expect ledger(tab).keys()[8..] == ["K14", "N6"]
  tab.click("Holds")
  expect ledger(tab).keys()[..2] == ["N6", "K14"]
}
