import test_tabs { BrowserTab, wait }
import ./coins { Coin }
import ./helpers {
  canvas, drop_at, expect_first_shift, expect_second_shift, full_stock, open_game, order,
  play_two_shifts, resume_after, save_of, stock, text_of, throw_away,
}
import ./sample_games { two_halves, whole_shift }

with test_tabs

// The other tests build their saves with `save_of`, so this is what holds the spelling of a move.
test "a save spells out each kind of move and of coin as it always has" {
  drops = Coin.all.map(coin => Move.drop_coin(coin, 40))
  expect save_of(12, drops + [:peek, :second_chance, :show_me])
    == `{"number":12,"moves":[{"drop_coin":["penny",40]},{"drop_coin":["nickel",40]},`
      + `{"drop_coin":["dime",40]},{"drop_coin":["quarter",40]},{"drop_coin":["half",40]},`
      + `"peek","second_chance","show_me"],"older_moves":0}`
}

test "reloading in the middle of a push doesn't take back the drop or the peek" {
  tab = open_game()
  tab.press("p")
  tab.click("Drop")
  tab.reload()
  wait(500ms)
  expect order(tab) == "Owed 25¢, Fallen 1¢, To go 24¢" and stock(tab) == "×7 ×5 ×6 ×3 ×2"
  expect tab.is_enabled("Peek, 2 left") and tab.color_at(canvas, 310.0, 563.0).r > 200
}

test "an address names a shift, and one that makes no sense is ignored" {
  tab = open_game("/?shift=2")
  expect text_of(tab, "#shift") == "Shift 2" and order(tab) == "Owed 11¢, Fallen 0¢, To go 11¢"
  for nonsense in ["0", "10000", "two"] {
    tab.visit("/?shift={nonsense}")
    expect text_of(tab, "#shift") == "Shift 1"
  }
}

test "a damaged save gives a fresh shift" {
  tab = open_game()
  tab.store(:local, each("progress", "progress/1", "latest"), `{"number":-4,"moves":[7]}`)
  tab.reload()
  expect text_of(tab, "#shift") == "Shift 1" and stock(tab) == full_stock
}

test "two tabs that play at once don't mix their moves, and the later one is kept" {
  (first, second) = (open_game(), open_game())
  first.click("Drop")
  drop_at(second, :quarter, 240)
  expect order(first) == "Owed 25¢, Fallen 1¢, To go 24¢"
  first.reload()
  expect order(first) == "Owed 25¢, Fallen 6¢, To go 19¢" and stock(first) == "×7 ×6 ×6 ×2 ×2"
}

// Ends a shift, and returns what the summary says, such as "2" or "2, best 5".
fn finish(tab: BrowserTab, number: ShiftNumber, careful: Int) -> Text {
  resume_after(tab, number, whole_shift(number, careful))
  lines = text_of(tab, ".summary p")
  (exact, _) = lines.cut(' ')
  (_, some(shown)) = lines.cut_text("Your best on this shift is ") else return exact
  "{exact}, best {shown.replace(".", "")}"
}

test "each shift has its own best result, which only a better one replaces" {
  set_time_limit(2m)
  tab = open_game()
  expect finish(tab, 1, 8) == "8"
  expect finish(tab, 2, 2) == "2"
  expect finish(tab, 2, 0) == "0, best 2"
  expect finish(tab, 2, 5) == "6"
  expect finish(tab, 2, 2) == "2, best 6"
  expect finish(tab, 3, 0) == "0"
  expect finish(tab, 1, 0) == "0, best 8"
}

test "a shift that's given up sets no best" {
  tab = open_game()
  drop_at(tab, :nickel, 40)
  expect text_of(tab, "#queue b") == "25¢ in par"
  throw_away(tab)
  expect finish(tab, 1, 0) == "0"
}

test "two tabs that end different shifts at once both keep their results" {
  set_time_limit(2m)
  tabs = [open_game(), open_game()]
  var last_drops = List<Move>()
  for i, tab in tabs {
    var moves = whole_shift(i + 1, 8)
    last_drops.push(moves.pop() else panic("a shift has moves"))
    resume_after(tab, i + 1, moves)
  }

  for i, tab in tabs {
    :drop_coin(coin, at) = last_drops[i] else panic("a shift ends with a drop")
    helpers.aim(tab, coin, at)
    tab.press("down")
  }

  wait(3s)
  expect finish(tabs[0], 2, 0) == "0, best 8" and finish(tabs[1], 1, 0) == "0, best 8"
}

test "a link to another shift starts it afresh, and it's not the latest until a move is made" {
  tab = open_game()
  drop_at(tab, :nickel, 220)
  tab.visit("/?shift=2")
  expect text_of(tab, "#shift") == "Shift 2" and stock(tab) == full_stock
  tab.visit("/")
  expect text_of(tab, "#shift") == "Shift 1" and stock(tab) == "×7 ×5 ×6 ×3 ×2"

  tab.visit("/?shift=2")
  tab.click("Drop")
  tab.visit("/")
  expect text_of(tab, "#shift") == "Shift 2" and stock(tab) == "×7 ×5 ×6 ×3 ×2"
}

test "the arrow back from a friend's link finds the shift as it was left" {
  tab = open_game()
  drop_at(tab, :nickel, 220)
  tab.visit("/?shift=2")
  tab.click("Previous shift")
  expect stock(tab) == "×7 ×5 ×6 ×3 ×2" and order(tab) == "Owed 25¢, Fallen 1¢, To go 24¢"
  wait(500ms)
  expect tab.color_at(canvas, 310.0, 563.0).r > 200
}

// This tab shows the saved shift's number or a neighbor's, and some other game of it.
test "no button loses another tab's unfinished shift, and one that leads to it resumes it" {
  set_time_limit(3m)
  number: ShiftNumber = each(1, 2, 3)
  moves: List<Move> = each([], [:peek], whole_shift(number, 0))
  var buttons: List<Text> = ["Next shift", "Start over"]
  if number > 1 { buttons.push("Previous shift") }
  if moves.size > 1 { buttons.extend(["Try it again", "On to shift {number + 1}"]) }

  unfinished = save_of(2, [:drop_coin(:nickel, 220)])
  tab = open_game()
  for button in buttons {
    resume_after(tab, number, moves)
    tab.store(:local, "progress/2", unfinished)
    is_asked = not moves.is_empty() and button is "Start over" | "Try it again"
    if is_asked { throw_away(tab, button: button) } else { tab.click(button) }

    has_arrived = number != 2 and text_of(tab, "#shift") == "Shift 2"
    expect stock(tab) == if has_arrived { "×7 ×5 ×6 ×3 ×2" } else { full_stock }
    expect tab.stored(:local, "progress/2") == unfinished
  }
}

test "looking through the shifts in one tab leaves another's game to be reloaded" {
  (player, visitor) = (open_game(), open_game())
  player.click("Drop")
  visitor.click("Next shift")
  player.reload()
  expect text_of(player, "#shift") == "Shift 1" and stock(player) == "×7 ×5 ×6 ×3 ×2"
}

test "a shift that was left during its last push has its result recorded on the way back" {
  tab = open_game()
  resume_after(tab, 1, whole_shift(1, 0))
  tab.store(:local, "progress/2", save_of(2, whole_shift(2, 2)))
  tab.click("On to shift 2")
  expect text_of(tab, ".summary p").starts_with("2 of 8")
  expect finish(tab, 2, 0) == "0, best 2"
}

test "a shift that was only looked at is still the one that opens next time" {
  tab = open_game()
  for _ in 0..2 { tab.click("Next shift") }
  tab.visit("/")
  expect text_of(tab, "#shift") == "Shift 3"
}

test "a move in a friend's shift leaves mine as it was, and the arrow back doesn't ask" {
  tab = open_game()
  play_two_shifts(tab)
  tab.visit("/?shift=1")
  expect_first_shift(tab)
  tab.click("Next shift")
  expect_second_shift(tab)
}

test "tabs on different shifts each keep their game, and a third opens that of the later drop" {
  (first, second) = (open_game(each("/", "/?shift=1")), open_game("/?shift=2"))
  first.click("Drop")
  drop_at(second, :half, 360)
  second.reload()
  first.reload()
  expect_first_shift(first)
  expect_second_shift(second)
  expect_second_shift(open_game())
}

test "a drop that's left in mid-push still counts" {
  tab = open_game()
  tab.click("Drop")
  tab.click("Next shift")
  wait(3s)
  expect stock(tab) == full_stock and order(tab) == "Owed 11¢, Fallen 0¢, To go 11¢"
  tab.click("Previous shift")
  expect_first_shift(tab)
}

test "if storage is full the page says so, and the arrows still lose nothing" {
  tab = open_game("/?shift=2")
  tab.click("Previous shift")
  tab.set_storage_full(true)
  tab.click("Drop")
  expect tab.is_visible("Your changes couldn't be saved on this device.")
  tab.click("Next shift")
  tab.click("Previous shift")
  expect_first_shift(tab)

  tab.set_storage_full(false)
  tab.press("p")
  tab.click("Next shift")
  tab.click("Previous shift")
  expect tab.is_disabled("Peek, 2 left")
  tab.reload()
  expect_first_shift(tab)
}

// The browser may bring the earlier page back just as it was, without loading it again.
test "the browser's Back button finds the moves that were made since" {
  tab = open_game("/?shift=1")
  tab.visit("/?shift=2")
  tab.click("Previous shift")
  tab.click("Drop")
  tab.back()
  expect_first_shift(tab)
}

// This is what a tab writes if it ends shift 1 within a few milliseconds, and hasn't yet heard.
test "a best result outlasts another tab's that's saved at the same moment" {
  tab = open_game()
  expect finish(tab, 2, 2) == "2"
  tab.store(:local, "bests", `{"exact":[[1,8]]}`)
  wait(1s)
  expect finish(tab, 2, 0) == "0, best 2" and finish(tab, 1, 0) == "0, best 8"
}

test "Back gives back no help, and records an ending that was reached since the page was left" {
  set_time_limit(2m)
  tab = open_game()
  resume_after(tab, 1, two_halves)
  expect text_of(tab, ".summary p").starts_with("0 of 8")
  tab.visit("/?shift=2")

  // This is what's saved if the last of these drops is left in mid-push.
  moves: List<Move> = [:drop_coin(:half, 220), :second_chance, :peek] + whole_shift(1, 2)
  tab.store(:local, "progress/1", save_of(1, moves))
  tab.back()
  expect tab.is_enabled("Again ×2") and tab.is_disabled("Peek, 2 left")
  expect text_of(tab, ".summary p").starts_with("4 of 8")
  expect finish(tab, 1, 0) == "0, best 4"
}

test "every ending records its result, and a worse one after going back leaves the best" {
  set_time_limit(2m)
  tab = open_game()
  expect finish(tab, 1, 8) == "8"
  tab.click("Second chance")
  tab.click("Show me")
  wait(10s)
  expect text_of(tab, ".summary p").starts_with("7 of 8")
  expect tab.is_visible("Your best on this shift is 8.")

  resume_after(tab, 2, whole_shift(2, 0))
  tab.click("Second chance")
  expect tab.stored(:local, "bests") == `{"exact":[[1,8],[2,0]]}`
}
