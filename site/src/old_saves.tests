// Saves that earlier versions of the page wrote.
import test_tabs
import ./helpers { audit, drop_at, open_game, open_old_save, order, par_line, save_of, text_of }

with test_tabs

// Both saves are spelled out here, to the letter.
test "a game from before bonuses gets what little its house has, and is stored with its count" {
  set_time_limit(2m)
  tab = open_game()
  tab.store(:local, "progress/1", `{"number":1,"moves":[{"drop_coin":["nickel",80]}]}`)
  tab.visit("/?shift=1")
  expect text_of(tab, ".counter h2") == "Pip" and order(tab).starts_with("Owed 16¢")
  expect par_line(tab) == "2 of 8 · Par 2 · 0 drops" and audit(tab).ends_with(", 1¢, 34¢, $7.07")

  drop_at(tab, :nickel, 320)
  tab.reload()
  drop_at(tab, :nickel, 405)
  expect text_of(tab, "#speech") == "Exact change in par! You get a 5¢ tip and a 1¢ bonus."
  expect audit(tab).ends_with(", 0¢, 40¢, $7.07")
  expect tab.stored(:local, "progress/1")
    == `{"number":1,"moves":[{"drop_coin":["nickel",80]},{"drop_coin":["nickel",320]},`
      + `{"drop_coin":["nickel",405]}],"older_moves":1}`
}

// No page wrote such a save, since a game's first move is always accepted.
test "a game from before bonuses with no accepted move keeps its empty house and its count" {
  tab = open_old_save("progress/1", 1, [:second_chance])
  drop_at(tab, :nickel, 40)
  expect text_of(tab, "#queue b") == "25¢ exactly" and audit(tab).ends_with(", 0¢, 40¢, $7.07")
  expect tab.stored(:local, "progress/1") == save_of(1, [:drop_coin(:nickel, 40)], older_moves: 1)
}
