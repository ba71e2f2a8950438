import test_tabs { BrowserTab, wait }
import ./helpers { canvas, drop_at, open_game, order, par_line, save_of }

with test_tabs

// A single coin lies here, in the middle of the tray.
fn has_coin(tab: BrowserTab) -> Bool { tab.color_at(canvas, 300.0, 549.0).r > 150 }

fn has_coin_in_next_frame(tab: BrowserTab) -> Bool {
  wait(250ms)
  has_coin(tab)
}

test "the tray has this customer's change from the first frame, and nobody else's" {
  set_time_limit(2m)
  tab = open_game()
  drop_at(tab, :nickel, 220)
  tab.reload()
  expect has_coin(tab)
  tab.click("Next shift")
  expect not has_coin_in_next_frame(tab)
  tab.click("Previous shift")
  expect has_coin_in_next_frame(tab)
  tab.press("a")
  expect not has_coin_in_next_frame(tab)
}

// In both games a coin has been dropped for the customer, so only the arrival tells them apart.
test "the tray changes with the shift, even between two customers who each have a drop" {
  tab = open_game()
  drop_at(tab, :nickel, 220)
  tab.store(:local, "progress/2", save_of(2, [:drop_coin(:penny, 420)]))
  tab.click("Next shift")
  expect par_line(tab).ends_with("1 drop") and order(tab) == "Owed 11¢, Fallen 0¢, To go 11¢"
  expect not has_coin_in_next_frame(tab)
}
