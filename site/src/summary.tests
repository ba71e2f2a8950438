import test_tabs { BrowserTab, css, wait }
import ./helpers { drop_at, full_stock, open_game, order, resume_after, stock, text_of, throw_away }
import ./sample_games { every_coin, follow_dealer, whole_shift }
import ./shift { Shift }

with test_tabs

// Follows the dealer's own drops through the first shift.
fn play_perfectly(tab: BrowserTab) {
  var model = Shift(1)
  while model.game.phase == :aiming {
    for (coin, aim) in model.order.drops { drop_at(tab, coin, aim) }
    follow_dealer(edit model)
    model.call_next()
    wait(2500ms)
  }
}

fn cause_avalanches(tab: BrowserTab) {
  for _ in 0..24 {
    if tab.count(css(".summary")) == 1 { return }
    for key in ["4", "5", "down"] { tab.press(key) }
    wait(4500ms)
  }
}

test "a perfect shift earns eight stars, and stays the best after a bad one" {
  set_time_limit(5m)
  tab = open_game()
  play_perfectly(tab)
  expect text_of(tab, ".summary h2") == "A perfect shift!" and tab.count(css(".won")) == 8
  expect text_of(tab, ".summary p") == "8 of 8 paid exactly, with $1.15 in reserve., 8 paid in par."
  expect text_of(tab, ".total dd") == "$7.47" and tab.is_disabled("Drop")

  throw_away(tab, button: "Try it again")
  expect stock(tab) == full_stock and order(tab) == "Owed 25¢, Fallen 0¢, To go 25¢"
  tab.reload()
  cause_avalanches(tab)
  expect text_of(tab, ".summary h2") == "Your reserve is gone" and text_of(tab, "#reserve") == "0¢"
  expect tab.is_visible("Your best on this shift is 8.")

  tab.click("On to shift 2")
  expect text_of(tab, "#shift") == "Shift 2" and text_of(tab, "#reserve") == "35¢"
}

test "an order that was overpaid earns no star, even though the reserve covered it" {
  set_time_limit(2m)
  tab = open_game()
  drop_at(tab, :nickel, 80)
  cause_avalanches(tab)
  outcomes = tab.texts(css("#queue b"))
  exact = outcomes.count(outcome => outcome.ends_with("exactly") or outcome.ends_with("in par"))
  expect outcomes[0] == "1¢ over" and tab.count(css(".won")) == exact
  expect text_of(tab, ".summary p").starts_with("{exact} of 8 paid exactly")
}

test "the customer who gets the last coin's change is still shown, with their verdict" {
  tab = open_game()
  resume_after(tab, 1, every_coin()[..23])
  expect stock(tab) == "×0 ×0 ×0 ×0 ×1" and text_of(tab, "#reserve") == "39¢"

  drop_at(tab, :half, 100)
  expect text_of(tab, ".summary h2") == "You're out of coins"
  expect text_of(tab, ".summary p") == "3 of 8 paid exactly, with 34¢ in reserve."
  expect order(tab) == "Owed 35¢, Fallen 40¢, Over 5¢"
  expect text_of(tab, "#speech") == "Too much! 5¢ comes out of your reserve."
  expect text_of(tab, "#queue .current") == "Auntie Lin 5¢ over"
}

test "serving everyone with some overpaid isn't a perfect shift" {
  tab = open_game()
  resume_after(tab, 2, whole_shift(2, 5))
  expect text_of(tab, ".summary h2") == "Everyone is served" and tab.count(css(".won")) == 6
  expect text_of(tab, ".summary p") == "6 of 8 paid exactly, with 60¢ in reserve., 5 paid in par."
}

test "a broken reserve pays what it has, and leaving the ended shift needs no asking" {
  tab = open_game()
  resume_after(tab, 1, whole_shift(1, 2))
  expect order(tab) == "Owed 25¢, Fallen 76¢, Over 51¢"
  expect text_of(tab, "#speech") == "51¢ too much, and your reserve had only 49¢."
  expect text_of(tab, "#reserve") == "0¢" and text_of(tab, ".total dd") == "$7.47"

  tab.click("Next shift")
  expect text_of(tab, "#shift") == "Shift 2"
}

test "pressing Enter through the shifts doesn't throw away an ended game on the way" {
  tab = open_game()
  resume_after(tab, 2, whole_shift(2, 0))
  expect tab.is_focused("Try it again")
  tab.press_in("Previous shift", "enter")
  tab.press_in("Next shift", "enter")
  tab.press("enter")
  expect text_of(tab, "#shift") == "Shift 3"
  tab.click("Previous shift")
  expect text_of(tab, ".summary h2") == "Your reserve is gone"

  // A game that ends in front of the player still hands them the button.
  tab.click("Previous shift")
  cause_avalanches(tab)
  expect tab.is_focused("Try it again")
}

test "the last shift has no next one, in the header or in its summary" {
  tab = open_game("/?shift=9999")
  expect tab.is_disabled("Next shift")
  drop_at(tab, :half, 220)
  expect order(tab) == "Owed 10¢, Fallen 60¢, Over 50¢"
  expect text_of(tab, ".summary h2") == "Your reserve is gone"
  expect text_of(tab, ".summary button") == "Second chance, Try it again"
}
