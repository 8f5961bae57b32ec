import test_tabs
import ./helpers { count_parcels, open_phone, text_of, turn_to }

with test_tabs

test "a wide screen shows the count beside the closing page, which follows it" {
  tab = open_phone()
  tab.resize(1280, 800)
  count_parcels(tab, 2)
  tab.click("Belongs in K41")
  expect text_of(tab, ".figures dd") == "3 | 1 | 1 | 0/10"
}

test "random use never breaks the page" {
  set_time_limit(120s)
  open_phone().run_random_steps(60)
}

test "after a first visit, the page opens with no network, and the count goes on" {
  tab = open_phone()
  count_parcels(tab, 2)
  tab.set_network(:offline)
  tab.reload()
  count_parcels(tab, 1)
  tab.click("Belongs in M6")
  tab.close()
  later = open_phone()
  turn_to(later, "Closing")
  expect text_of(later, ".figures dd") == "4 | 1 | 1 | 0/10"
}
