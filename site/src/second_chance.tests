import test_tabs { css, wait }
import ./helpers {
  aim, audit, break_reserve, canvas, drop_at, expect_opening, open_game, order, resume_after, serve,
  stock, text_of, throw_away,
}
import ./sample_games { whole_shift }

with test_tabs

test "a second chance puts the coins back and ends a peek, which stays spent" {
  tab = open_game()
  expect tab.is_disabled("Again ×3")
  drop_at(tab, :nickel, 220)
  expect order(tab) == "Owed 25¢, Fallen 1¢, To go 24¢"
  expect tab.is_disabled("Show me")
  tab.click("Peek, 3 left")
  expect text_of(tab, "#forecast").starts_with("Exactly")
  expect tab.color_at(canvas, 300.0, 549.0).r > 150

  tab.click("Again ×3")
  wait(500ms)
  expect_opening(tab)
  expect tab.color_at(canvas, 300.0, 549.0).r < 60
  expect text_of(tab, "#forecast") == "Nothing is sure to fall, 2¢ on the brink"
  expect tab.is_enabled("Peek, 2 left")
    and tab.is_disabled("Again ×2")
    and tab.is_enabled("Show me")
  tab.press("a")
  expect tab.is_disabled("Again ×2")

  drop_at(tab, :nickel, 40)
  expect text_of(tab, "#speech") == "Exact change in par! You get a 5¢ tip and a 5¢ bonus."
  expect text_of(tab, "#queue .exact") == "25¢ in par"
}

test "a second chance brings a customer back, during their verdict or after it" {
  tab = open_game()
  drop_at(tab, :half, 20)
  expect order(tab) == "Owed 25¢, Fallen 35¢, Over 10¢"
  if each(false, true) {
    wait(3s)
    expect order(tab) == "Owed 51¢, Fallen 0¢, To go 51¢" and text_of(tab, "#reserve") == "25¢"
  }

  tab.press("a")
  expect_opening(tab)
  wait(3s)
  expect_opening(tab)
}

test "A does nothing in mid-push, even if it's held until the shelf stops" {
  tab = open_game()
  aim(tab, :half, 20)
  tab.press("down")
  wait(500ms)
  expect tab.is_disabled("Again ×3")
  tab.key_down("a")
  wait(1500ms)
  tab.key_repeat("a")
  expect order(tab) == "Owed 25¢, Fallen 35¢, Over 10¢" and tab.is_enabled("Again ×3")
}

test "the summary's second chance reopens the game, is saved, and leaves the best alone" {
  set_time_limit(2m)
  tab = open_game()
  serve(tab, :nickel, 40)
  serve(tab, :half, 220)
  expect text_of(tab, ".summary h2") == "Your reserve is gone"

  // The second click lands on the machine, and mustn't drop a coin.
  tab.double_click("Second chance")
  for _ in 0..2 {
    expect text_of(tab, ".counter hgroup") == "Pip 2 of 8 · Par 2 · 0 drops"
    expect order(tab) == "Owed 7¢, Fallen 0¢, To go 7¢" and stock(tab) == "×7 ×5 ×6 ×3 ×2"
    expect audit(tab) == "$3.80, $2.67, 0¢, 20¢, 35¢, 45¢, $7.47"
    expect text_of(tab, "#queue .exact") == "25¢ in par"
    expect tab.is_disabled("Again ×2") and tab.count(css(".summary")) == 0
    tab.reload()
  }

  throw_away(tab)
  break_reserve(tab)
  expect text_of(tab, ".summary p")
    == "0 of 8 paid exactly, with 0¢ in reserve., Your best on this shift is 1."
}

test "after three second chances the summary offers none, until the shift is tried again" {
  set_time_limit(2m)
  tab = open_game()
  for left in [3, 2, 1] {
    drop_at(tab, :nickel, 220)
    tab.click("Again ×{left}")
  }

  break_reserve(tab)
  for _ in 0..2 {
    tab.press("a")
    expect tab.is_visible("3 second chances used.") and tab.is_disabled("Again ×0")
    expect text_of(tab, ".summary button") == "Try it again, On to shift 2"
    tab.reload()
  }

  tab.click("Try it again")
  expect tab.is_disabled("Again ×3")
}

test "eight stars aren't a perfect shift after a second chance" {
  set_time_limit(2m)
  tab = open_game()
  resume_after(tab, 1, [:drop_coin(:nickel, 220), :second_chance] + whole_shift(1, 8))
  expect text_of(tab, ".summary h2") == "Everyone is served" and tab.count(css(".won")) == 8
  expect text_of(tab, ".summary p")
    == "8 of 8 paid exactly, with $1.15 in reserve., 8 paid in par., 1 second chance used."
}
