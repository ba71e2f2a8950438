// Saves that earlier versions of the page wrote: how they open, play on and are thrown away.
import test_tabs
import ./coins { Coin }
import ./helpers {
  audit, drop_at, expect_fresh, expect_opening, full_stock, old_save_of, open_game, open_old_save,
  order, par_line, reserve, resume_after, save_of, stock, text_of, throw_away,
}
import ./sample_games { drops_of, whole_shift }
import ./shift { Move }

with test_tabs

test "the one game that the page used to save outlasts moves elsewhere, until it's given up" {
  tab = open_game()
  tab.store(:local, "progress", old_save_of(1, [:drop_coin(:nickel, 40)]))
  tab.visit("/?shift=3")
  expect stock(tab) == full_stock
  tab.click("Drop")
  tab.visit("/?shift=1")
  expect order(tab) == "Owed 7¢, Fallen 0¢, To go 7¢" and text_of(tab, "#reserve") == "40¢"

  throw_away(tab)
  tab.reload()
  expect stock(tab) == full_stock
}

test "the shift and the bests that the page used to save still open" {
  tab = open_game()
  tab.store(:local, "progress", old_save_of(2, whole_shift(2, 0)))
  tab.store(:local, "bests", `{"exact":[[2,5]]}`)
  tab.visit("/")
  expect text_of(tab, "#shift") == "Shift 2" and tab.is_visible("Your best on this shift is 5.")
}

test "a game that was saved before there were second chances has all three" {
  tab = open_old_save("progress/1", 1, [:peek, :drop_coin(:nickel, 40)])
  expect order(tab) == "Owed 7¢, Fallen 0¢, To go 7¢" and tab.is_enabled("Peek, 2 left")
  tab.click("Again ×3")
  expect_opening(tab, accounts: "$4.00, $2.72, 0¢, 0¢, 0¢, 35¢, $7.07")
}

test "a game from before bonuses stays ended, though one would have saved it, until a second chance" {
  set_time_limit(2m)
  moves: List<Move> = [:drop_coin(:half, 360), :drop_coin(:nickel, 220), :drop_coin(:half, 220)]
  tab = open_old_save(each("progress", "progress/2"), 2, moves)
  expect text_of(tab, "#speech") == "13¢ too much, and your reserve had only 10¢."
  expect text_of(tab, ".summary p") == "1 of 8 paid exactly, with 0¢ in reserve."

  tab.click("Second chance")
  tab.reload()
  expect reserve(tab) == "10¢" and text_of(tab, "#queue b") == "30¢ over, 16¢ exactly"
}

test "a game from before bonuses keeps its total, and earns them from now on" {
  tab = open_old_save("progress/1", 1, [:drop_coin(:half, 20)])
  expect audit(tab).ends_with("35¢, 10¢, 25¢, $7.07")
  drop_at(tab, :nickel, 20)
  for _ in 0..2 {
    expect audit(tab).ends_with("81¢, 5¢, 35¢, $7.07")
    expect text_of(tab, "#queue .exact") == "51¢ in par"
    tab.reload()
  }
}

// Both saves are spelled out here, to the letter.
test "a game from before bonuses gets what little its house has, and is stored with its count" {
  set_time_limit(2m)
  tab = open_game()
  tab.store(:local, "progress/1", `{"number":1,"moves":[{"drop_coin":["nickel",80]}]}`)
  tab.visit("/?shift=1")
  expect text_of(tab, ".counter h2") == "Pip" and order(tab).starts_with("Owed 16¢")
  expect par_line(tab) == "2 of 8 · Par 2 · 0 drops" and audit(tab).ends_with(", 1¢, 34¢, $7.07")

  drop_at(tab, :nickel, 320)
  tab.reload()
  drop_at(tab, :nickel, 405)
  expect text_of(tab, "#speech") == "Exact change in par! You get a 5¢ tip and a 1¢ bonus."
  expect audit(tab).ends_with(", 0¢, 40¢, $7.07")
  expect tab.stored(:local, "progress/1")
    == `{"number":1,"moves":[{"drop_coin":["nickel",80]},{"drop_coin":["nickel",320]},`
      + `{"drop_coin":["nickel",405]}],"older_moves":1}`
}

test "a game from before bonuses may have none in its house to pay, until it's started over" {
  set_time_limit(2m)
  tab = open_old_save("progress/1", 1, [:drop_coin(:nickel, 40)])
  expect reserve(tab) == "40¢" and text_of(tab, "#queue b") == "25¢ exactly"
  tab.press("a")
  drop_at(tab, :nickel, 40)
  expect text_of(tab, "#speech") == "Exact change in par! You get a 5¢ tip, but the house is empty."
  expect audit(tab) == "$3.80, $2.67, 0¢, 20¢, 0¢, 40¢, $7.07"

  throw_away(tab)
  tab.reload()
  drop_at(tab, :nickel, 40)
  expect audit(tab) == "$3.80, $2.67, 0¢, 20¢, 35¢, 45¢, $7.47"
}

test "the skipped moves of a game from before bonuses don't keep the next drop from its bonus" {
  tab = open_old_save("progress/1", 1, [:drop_coin(:half, 20), :peek, :peek])
  expect tab.is_disabled("Peek, 2 left")
  drop_at(tab, :nickel, 20)
  for _ in 0..2 {
    expect text_of(tab, "#queue .exact") == "51¢ in par"
    expect audit(tab).ends_with("81¢, 5¢, 35¢, $7.07")
    tab.reload()
  }
}

// No page wrote such a save, since a game's first move is always accepted.
test "a game from before bonuses with no accepted move keeps its empty house and its count" {
  tab = open_old_save("progress/1", 1, [:second_chance])
  drop_at(tab, :nickel, 40)
  expect text_of(tab, "#queue b") == "25¢ exactly" and audit(tab).ends_with(", 0¢, 40¢, $7.07")
  expect tab.stored(:local, "progress/1")
    == save_of(1, [:drop_coin(:nickel, 40)], pre_bonus_moves: 1)
}

test "giving up a game from before bonuses leaves another tab's new one that has the same moves" {
  tab = open_old_save("progress/1", 1, [:drop_coin(:nickel, 40)])
  resume_after(open_game(), 1, [:drop_coin(:nickel, 40)])
  throw_away(tab)
  tab.reload()
  expect reserve(tab) == "45¢"
}

test "an old game that today's orders end early stays thrown away" {
  set_time_limit(2m)

  // One of this game's orders is dealt differently today, so it ends before its last drop.
  coins: List<Coin> = [:nickel, :dime, :penny, :penny, :penny, :penny, :quarter, :quarter, :dime]
  tab = open_old_save("progress", 692, drops_of(coins, [340, 20, 360, 60, 360, 180, 380, 60, 300]))
  expect order(tab) == "Owed 25¢, Fallen 63¢, Over 38¢" and text_of(tab, ".total dd") == "$6.22"
  expect text_of(tab, ".summary h2") == "Your reserve is gone"

  throw_away(tab, button: "Try it again")
  expect_fresh(tab, "$6.62")
  tab.reload()
  expect_fresh(tab, "$6.62")
  tab.click("Next shift")
  tab.click("Previous shift")
  expect_fresh(tab, "$6.62")
}
