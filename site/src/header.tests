import test_tabs { wait }
import ./helpers { canvas, drop_at, full_stock, open_game, order, stock, text_of, throw_away }

with test_tabs

test "the arrows go between shifts, and the address follows" {
  tab = open_game()
  expect tab.is_disabled("Previous shift")
  tab.click("Next shift")
  expect text_of(tab, "#shift") == "Shift 2" and tab.address() == "/?shift=2"
  tab.click("Previous shift")
  expect text_of(tab, "#shift") == "Shift 1"
}

test "starting over asks first, and leaves nothing of the customer who was going" {
  tab = open_game()
  drop_at(tab, :nickel, 40)
  tab.click("Start over")
  tab.click("Keep playing")
  expect text_of(tab, "#reserve") == "45¢"
  throw_away(tab)
  wait(3s)
  expect stock(tab) == full_stock and order(tab) == "Owed 25¢, Fallen 0¢, To go 25¢"
  expect text_of(tab, "#reserve") == "35¢" and tab.color_at(canvas, 300.0, 549.0).r < 60
}
