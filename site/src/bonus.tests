import test_tabs { BrowserTab, css, wait }
import ./helpers { audit, drop_at, open_game, order, par_line, reserve, serve, text_of }

with test_tabs

// The first customer is overpaid by 10¢, and Pip steps up.
fn open_at_pip() -> BrowserTab {
  tab = open_game()
  serve(tab, :half, 20)
  expect order(tab) == "Owed 51¢, Fallen 0¢, To go 51¢" and reserve(tab) == "25¢"
  expect par_line(tab) == "2 of 8 · Par 1 · 0 drops"
  tab
}

test "a star in par earns a bonus on top of the tip, though the page is reloaded between drops" {
  set_time_limit(2m)
  tab = open_at_pip()
  drop_at(tab, :nickel, 20)
  expect text_of(tab, "#speech") == "Exact change in par! You get a 5¢ tip and a 5¢ bonus."
  expect audit(tab).ends_with("0¢, 81¢, 45¢, 35¢, $7.47") and reserve(tab) == "35¢"
  expect text_of(tab, "#queue .exact") == "51¢ in par"

  wait(2500ms)
  expect text_of(tab, ".counter h2") == "Dr. Quill" and order(tab).starts_with("Owed 6¢")
  drop_at(tab, :penny, 80)
  expect par_line(tab) == "3 of 8 · Par 2 · 1 drop"
  tab.reload()
  expect par_line(tab) == "3 of 8 · Par 2 · 1 drop"
  drop_at(tab, :penny, 350)
  expect reserve(tab) == "45¢"
}

test "a drop that pushes nothing off still counts, and a star over par earns only the tip" {
  tab = open_at_pip()
  drop_at(tab, :penny, 420)
  expect order(tab) == "Owed 51¢, Fallen 0¢, To go 51¢"
  drop_at(tab, :nickel, 20)
  expect par_line(tab) == "2 of 8 · Par 1 · 2 drops" and reserve(tab) == "30¢"
  expect text_of(tab, "#speech") == "Exact change! You get a 5¢ tip."
  expect text_of(tab, "#queue .exact") == "51¢ exactly"
}

test "a second chance takes back the drops and the bonus, which can be earned again" {
  tab = open_at_pip()
  drop_at(tab, :penny, 420)
  for _ in 0..2 {
    tab.press("a")
    expect par_line(tab) == "2 of 8 · Par 1 · 0 drops"
    expect audit(tab).ends_with("50¢, 25¢, $7.47")
    drop_at(tab, :nickel, 20)
    expect audit(tab).ends_with("45¢, 35¢, $7.47")
  }
}

test "a customer who has been shown brings no bonus, whoever pays them" {
  tab = open_at_pip()
  tab.click("Show me")
  wait(3s)
  expect par_line(tab) == "2 of 8 · Par 1 · 1 drop · with help"
  expect text_of(tab, "#queue .helped") == "51¢ with help" and reserve(tab) == "25¢"
  tab.click("Again ×3")
  expect par_line(tab) == "2 of 8 · Par 1 · 0 drops · with help"
  drop_at(tab, :nickel, 20)
  expect order(tab) == "Owed 51¢, Fallen 51¢, To go 0¢" and reserve(tab) == "25¢"
}

test "an excess earns no bonus, even in one drop" {
  tab = open_at_pip()
  drop_at(tab, :nickel, 280)
  expect order(tab) == "Owed 51¢, Fallen 57¢, Over 6¢" and reserve(tab) == "19¢"
}

test "beating par earns the bonus too, which can save a shift, and the summary counts it" {
  set_time_limit(2m)
  tab = open_game("/?shift=2")
  serve(tab, :half, 360)
  expect text_of(tab, ".counter hgroup") == "Capt. Okoro 2 of 8 · Par 2 · 0 drops"
  expect order(tab).starts_with("Owed 16¢") and reserve(tab) == "5¢"
  serve(tab, :nickel, 220)
  expect text_of(tab, ".counter h2") == "Auntie Lin" and reserve(tab) == "15¢"

  if each(true, false) {
    serve(tab, :half, 220)
    expect text_of(tab, "#queue b") == "30¢ over, 16¢ in par, 13¢ over"
    expect reserve(tab) == "2¢" and tab.is_enabled("Drop") and tab.count(css(".summary")) == 0
  } else {
    serve(tab, :half, 400)
    expect order(tab) == "Owed 12¢, Fallen 50¢, Over 38¢"
    expect text_of(tab, ".summary h2") == "Your reserve is gone"
    expect text_of(tab, ".summary p") == "1 of 8 paid exactly, with 0¢ in reserve., 1 paid in par."
  }
}

test "an order of 2¢ in par brings a tip of just that, and the whole bonus" {
  tab = open_game("/?shift=6")
  expect text_of(tab, ".counter h2") == "Dot" and order(tab) == "Owed 2¢, Fallen 0¢, To go 2¢"
  expect text_of(tab, ".total dd") == "$7.86"
  drop_at(tab, :dime, 180)
  expect text_of(tab, "#speech") == "Exact change in par! You get a 2¢ tip and a 5¢ bonus."
  expect audit(tab).ends_with(", 0¢, 0¢, 35¢, 42¢, $7.86") and reserve(tab) == "42¢"
}
