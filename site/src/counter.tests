import test_tabs { becomes_true, role, wait }
import ./coins { Coin }
import ./helpers { aim, canvas, drop_at, open_game, order, par_line, resume_after, text_of }
import ./sample_games { drops_of }
import ./shelf { Aim }

with test_tabs

test "exact change pleases a customer, and the next one finds the tray empty" {
  tab = open_game()
  expect order(tab) == "Owed 25¢, Fallen 0¢, To go 25¢"
  drop_at(tab, :nickel, 40)
  expect order(tab) == "Owed 25¢, Fallen 25¢, To go 0¢"
  expect text_of(tab, "#speech") == "Exact change in par! You get a 5¢ tip and a 5¢ bonus."
  expect tab.is_visible(role(:img, "Mrs. Abara, pleased")) and tab.is_disabled("Drop")
  gold = tab.color_at(canvas, 300.0, 549.0)
  expect gold.r > 200 and gold.g > 160 and gold.b < 110

  wait(3s)
  expect text_of(tab, ".counter hgroup") == "Pip 2 of 8 · Par 2 · 0 drops"
  expect order(tab).contains("Fallen 0¢") and tab.color_at(canvas, 300.0, 549.0).r < 60
}

test "change adds up over drops, and the excess is charged" {
  tab = open_game()
  drop_at(tab, :nickel, 220)
  expect order(tab) == "Owed 25¢, Fallen 1¢, To go 24¢"
  drop_at(tab, :nickel, 20)
  expect order(tab) == "Owed 25¢, Fallen 26¢, Over 1¢"
  expect text_of(tab, "#speech") == "Too much! 1¢ comes out of your reserve."
  expect tab.is_visible(role(:img, "Mrs. Abara, startled"))
}

test "the count has this customer's drops, after a reload too, but none that were taken back" {
  tab = open_game()
  expect par_line(tab) == "1 of 8 · Par 1 · 0 drops"
  drop_at(tab, :nickel, 220)
  tab.reload()
  tab.press("p")
  expect par_line(tab) == "1 of 8 · Par 1 · 1 drop"
  drop_at(tab, :nickel, 20)
  expect par_line(tab) == "1 of 8 · Par 1 · 2 drops"
  tab.press("a")
  expect par_line(tab) == "1 of 8 · Par 1 · 0 drops"
}

test "the attendant's drops count, and the line says who has been shown, after going back too" {
  tab = open_game()
  tab.click("Show me")
  expect par_line(tab) == "1 of 8 · Par 1 · 0 drops · with help"
  wait(3s)
  expect par_line(tab) == "1 of 8 · Par 1 · 1 drop · with help"
  wait(3s)
  expect par_line(tab) == "2 of 8 · Par 1 · 0 drops"
  tab.press("a")
  expect par_line(tab) == "1 of 8 · Par 1 · 0 drops · with help"
}

test "the right amount isn't enough while the shelf is still moving" {
  tab = open_game()
  tab.set_frame_rate(30)
  aim(tab, :half, 20)
  tab.press("down")
  expect becomes_true(2s, () => order(tab) == "Owed 25¢, Fallen 25¢, To go 0¢")
  expect text_of(tab, "#speech") == "Wait for the shelf to stop…"
  wait(1s)
  expect order(tab) == "Owed 25¢, Fallen 35¢, Over 10¢"
}

test "an order is 1¢ and shows no par if the last coin can't push anything off" {
  coins: List<Coin> = [:penny, :nickel, :dime, :quarter, :penny, :penny, :dime, :penny]
    + [:dime, :penny, :nickel, :nickel, :dime, :nickel, :dime, :quarter]
    + [:penny, :dime, :penny, :half, :half, :nickel, :quarter]
  aims: List<Aim> = [275, 290, 25, 440, 30, 325, 155, 5, 220, 80, 265, 335]
    + [160, 335, 220, 385, 275, 15, 140, 190, 315, 195, 300]
  tab = open_game()
  resume_after(tab, 5049, drops_of(coins, aims))
  expect order(tab) == "Owed 1¢, Fallen 0¢, To go 1¢"
  expect par_line(tab) == "8 of 8 · 0 drops" and tab.is_disabled("Show me")
}
