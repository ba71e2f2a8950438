// When a shift's result is recorded, and which best is shown.
import test_tabs { BrowserTab, wait }
import ./helpers { drop_at, open_game, resume_after, save_of, text_of, throw_away }
import ./sample_games { two_halves, whole_shift }
import ./shift { Move, ShiftNumber }

with test_tabs

// Ends a shift, and returns what the summary says, such as "2" or "2, best 5".
fn finish(tab: BrowserTab, number: ShiftNumber, careful: Int) -> Text {
  resume_after(tab, number, whole_shift(number, careful))
  lines = text_of(tab, ".summary p")
  (exact, _) = lines.cut(' ')
  (_, some(shown)) = lines.cut_text("Your best on this shift is ") else return exact
  "{exact}, best {shown.replace(".", "")}"
}

test "each shift has its own best result, which only a better one replaces" {
  set_time_limit(2m)
  tab = open_game()
  expect finish(tab, 1, 8) == "8"
  expect finish(tab, 2, 2) == "2"
  expect finish(tab, 2, 0) == "0, best 2"
  expect finish(tab, 2, 5) == "6"
  expect finish(tab, 2, 2) == "2, best 6"
  expect finish(tab, 3, 0) == "0"
  expect finish(tab, 1, 0) == "0, best 8"
}

test "a shift that's given up sets no best" {
  tab = open_game()
  drop_at(tab, :nickel, 40)
  expect text_of(tab, "#queue b") == "25¢ in par"
  throw_away(tab)
  expect finish(tab, 1, 0) == "0"
}

test "every ending records its result, and a worse one after going back leaves the best" {
  set_time_limit(2m)
  tab = open_game()
  expect finish(tab, 1, 8) == "8"
  tab.click("Second chance")
  tab.click("Show me")
  wait(10s)
  expect text_of(tab, ".summary p").starts_with("7 of 8")
  expect tab.is_visible("Your best on this shift is 8.")

  resume_after(tab, 2, whole_shift(2, 0))
  tab.click("Second chance")
  expect tab.stored(:local, "bests") == `{"exact":[[1,8],[2,0]]}`
}

test "a shift that was left during its last push has its result recorded on the way back" {
  tab = open_game()
  resume_after(tab, 1, whole_shift(1, 0))
  tab.store(:local, "progress/2", save_of(2, whole_shift(2, 2)))
  tab.click("On to shift 2")
  expect text_of(tab, ".summary p").starts_with("2 of 8")
  expect finish(tab, 2, 0) == "0, best 2"
}

test "Back gives back no help, and records an ending that was reached since the page was left" {
  set_time_limit(2m)
  tab = open_game()
  resume_after(tab, 1, two_halves)
  expect text_of(tab, ".summary p").starts_with("0 of 8")
  tab.visit("/?shift=2")

  // This is what's saved if the last of these drops is left in mid-push.
  moves: List<Move> = [:drop_coin(:half, 220), :second_chance, :peek] + whole_shift(1, 2)
  tab.store(:local, "progress/1", save_of(1, moves))
  tab.back()
  expect tab.is_enabled("Again ×2") and tab.is_disabled("Peek, 2 left")
  expect text_of(tab, ".summary p").starts_with("4 of 8")
  expect finish(tab, 1, 0) == "0, best 4"
}

test "two tabs that end different shifts at once both keep their results" {
  set_time_limit(2m)
  tabs = [open_game(), open_game()]
  var last_drops = List<Move>()
  for i, tab in tabs {
    var moves = whole_shift(i + 1, 8)
    last_drops.push(moves.pop() else panic("a shift has moves"))
    resume_after(tab, i + 1, moves)
  }

  for i, tab in tabs {
    :drop_coin(coin, at) = last_drops[i] else panic("a shift ends with a drop")
    helpers.aim(tab, coin, at)
    tab.press("down")
  }

  wait(3s)
  expect finish(tabs[0], 2, 0) == "0, best 8" and finish(tabs[1], 1, 0) == "0, best 8"
}

// This is what a tab writes if it ends shift 1 within a few milliseconds, and hasn't yet heard.
test "a best result outlasts another tab's that's saved at the same moment" {
  tab = open_game()
  expect finish(tab, 2, 2) == "2"
  tab.store(:local, "bests", `{"exact":[[1,8]]}`)
  wait(1s)
  expect finish(tab, 2, 0) == "0, best 2" and finish(tab, 1, 0) == "0, best 8"
}
