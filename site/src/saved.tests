import test_tabs { wait }
import ./helpers { canvas, drop_at, full_stock, open_game, order, stock, text_of }

with test_tabs

test "reloading in the middle of a push doesn't take back the drop or the peek" {
  tab = open_game()
  tab.press("p")
  tab.click("Drop")
  tab.reload()
  wait(500ms)
  expect order(tab) == "Owed 25¢, Fallen 1¢, To go 24¢" and stock(tab) == "×7 ×5 ×6 ×3 ×2"
  expect tab.is_enabled("Peek, 2 left") and tab.color_at(canvas, 310.0, 563.0).r > 200
}

test "an address names a shift, and one that makes no sense is ignored" {
  tab = open_game("/?shift=2")
  expect text_of(tab, "#shift") == "Shift 2" and order(tab) == "Owed 11¢, Fallen 0¢, To go 11¢"
  for nonsense in ["0", "10000", "two"] {
    tab.visit("/?shift={nonsense}")
    expect text_of(tab, "#shift") == "Shift 1"
  }
}

test "a damaged save gives a fresh shift" {
  tab = open_game()
  tab.store(:local, "progress", `{"number":-4,"moves":[7]}`)
  tab.reload()
  expect text_of(tab, "#shift") == "Shift 1" and stock(tab) == full_stock
}

test "two tabs that play at once don't mix their moves, and the later one is kept" {
  (first, second) = (open_game(), open_game())
  first.click("Drop")
  drop_at(second, :quarter, 240)
  expect order(first) == "Owed 25¢, Fallen 1¢, To go 24¢"
  first.reload()
  expect order(first) == "Owed 25¢, Fallen 6¢, To go 19¢" and stock(first) == "×7 ×6 ×6 ×2 ×2"
}
