import test_tabs
import ../helpers { count_parcels, open_phone, take_step, text_of, turn_the_page, turn_to }

with test_tabs

test "Undo names each kind of entry as it takes it back" {
  tab = open_phone()
  tab.click("Belongs")
  for label in [
    "Cage checked",
    "Close K14",
    "Belongs in M6",
    "A stray I’d counted as belonging",
    "Count more",
  ] {
    take_step(tab, label)
  }

  for entry in [
    "K14 reopened",
    "Miscount in K14, for M6",
    "K14 closed",
    "K14 checked",
    "1 counted in K14",
  ] {
    tab.click("Undo")
    expect text_of(tab, ".undo-line del") == entry
  }
}

type Sequel = new_entry | other_tab | turn | sample

test "a struck-out entry goes when the book moves on" {
  sequel = each(Sequel.new_entry, :other_tab, :turn, :sample)
  tab = open_phone()
  count_parcels(tab, 2)
  tab.click("Undo")
  expect text_of(tab, ".undo-line del") == "1 counted in K14"
  match sequel {
    :new_entry => tab.click("Belongs")
    :other_tab => open_phone().click("Belongs")
    :turn => turn_the_page(tab)
    :sample => {
      turn_to(tab, "Floor")
      tab.click("Open the sample book")
      turn_to(tab, "Count")
    }
  }

  expect text_of(tab, ".undo-line del") == ""
}
