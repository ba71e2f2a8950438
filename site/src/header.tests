import test_tabs
import ./helpers { open_game, text_of }

with test_tabs

test "the arrows go between shifts, and the address follows" {
  tab = open_game()
  expect tab.is_disabled("Previous shift")
  tab.click("Next shift")
  expect text_of(tab, "#shift") == "Shift 2" and tab.address() == "/?shift=2"
  tab.click("Previous shift")
  expect text_of(tab, "#shift") == "Shift 1"
}
