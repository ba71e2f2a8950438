// What's saved of a game: through a reload, with several tabs, and when storage is full.
import test_tabs { wait }
import ./coins { Coin }
import ./helpers {
  canvas, drop_at, expect_first_shift, expect_second_shift, full_stock, open_game, order,
  resume_after, save_of, stock, text_of, throw_away,
}
import ./sample_games { whole_shift }

with test_tabs

// The other tests build their saves with `save_of`, so this is what holds the spelling of a move.
test "a save spells out each kind of move and of coin as it always has" {
  drops = Coin.all.map(coin => Move.drop_coin(coin, 40))
  expect save_of(12, drops + [:peek, :second_chance, :show_me])
    == `{"number":12,"moves":[{"drop_coin":["penny",40]},{"drop_coin":["nickel",40]},`
      + `{"drop_coin":["dime",40]},{"drop_coin":["quarter",40]},{"drop_coin":["half",40]},`
      + `"peek","second_chance","show_me"],"older_moves":0}`
}

test "reloading in the middle of a push doesn't take back the drop or the peek" {
  tab = open_game()
  tab.press("p")
  tab.click("Drop")
  tab.reload()
  wait(500ms)
  expect order(tab) == "Owed 25¢, Fallen 1¢, To go 24¢" and stock(tab) == "×7 ×5 ×6 ×3 ×2"
  expect tab.is_enabled("Peek, 2 left") and tab.color_at(canvas, 310.0, 563.0).r > 200
}

test "a damaged save gives a fresh shift" {
  tab = open_game()
  tab.store(:local, each("progress", "progress/1", "latest"), `{"number":-4,"moves":[7]}`)
  tab.reload()
  expect text_of(tab, "#shift") == "Shift 1" and stock(tab) == full_stock
}

test "two tabs that play at once don't mix their moves, and the later one is kept" {
  (first, second) = (open_game(), open_game())
  first.click("Drop")
  drop_at(second, :quarter, 240)
  expect order(first) == "Owed 25¢, Fallen 1¢, To go 24¢"
  first.reload()
  expect order(first) == "Owed 25¢, Fallen 6¢, To go 19¢" and stock(first) == "×7 ×6 ×6 ×2 ×2"
}

// This tab shows the saved shift's number or a neighbor's, and some other game of it.
test "no button loses another tab's unfinished shift, and one that leads to it resumes it" {
  set_time_limit(3m)
  number: ShiftNumber = each(1, 2, 3)
  moves: List<Move> = each([], [:peek], whole_shift(number, 0))
  var buttons: List<Text> = ["Next shift", "Start over"]
  if number > 1 { buttons.push("Previous shift") }
  if moves.size > 1 { buttons.extend(["Try it again", "On to shift {number + 1}"]) }

  unfinished = save_of(2, [:drop_coin(:nickel, 220)])
  tab = open_game()
  for button in buttons {
    resume_after(tab, number, moves)
    tab.store(:local, "progress/2", unfinished)
    is_asked = not moves.is_empty() and button is "Start over" | "Try it again"
    if is_asked { throw_away(tab, button: button) } else { tab.click(button) }

    has_arrived = number != 2 and text_of(tab, "#shift") == "Shift 2"
    expect stock(tab) == if has_arrived { "×7 ×5 ×6 ×3 ×2" } else { full_stock }
    expect tab.stored(:local, "progress/2") == unfinished
  }
}

test "looking through the shifts in one tab leaves another's game to be reloaded" {
  (player, visitor) = (open_game(), open_game())
  player.click("Drop")
  visitor.click("Next shift")
  player.reload()
  expect text_of(player, "#shift") == "Shift 1" and stock(player) == "×7 ×5 ×6 ×3 ×2"
}

test "tabs on different shifts each keep their game, and a third opens that of the later drop" {
  (first, second) = (open_game(each("/", "/?shift=1")), open_game("/?shift=2"))
  first.click("Drop")
  drop_at(second, :half, 360)
  second.reload()
  first.reload()
  expect_first_shift(first)
  expect_second_shift(second)
  expect_second_shift(open_game())
}

test "if storage is full the page says so, and the arrows still lose nothing" {
  tab = open_game("/?shift=2")
  tab.click("Previous shift")
  tab.set_storage_full(true)
  tab.click("Drop")
  expect tab.is_visible("Your changes couldn't be saved on this device.")
  tab.click("Next shift")
  tab.click("Previous shift")
  expect_first_shift(tab)

  tab.set_storage_full(false)
  tab.press("p")
  tab.click("Next shift")
  tab.click("Previous shift")
  expect tab.is_disabled("Peek, 2 left")
  tab.reload()
  expect_first_shift(tab)
}
