import test_tabs { wait }
import ./helpers { drop_at, open_game, resume_after, serve, text_of }
import ./shift { Move }

with test_tabs

test "the accounts follow each cent through an overpaid order, and the total never moves" {
  tab = open_game()
  expect text_of(tab, "#audit dt")
    == "Shelf, Coins to drop, Fallen, not yet paid, Paid to customers, "
      + "The house, Reserve, Total"
  expect text_of(tab, "#audit dd") == "$4.00, $2.72, 0¢, 0¢, 40¢, 35¢, $7.47"
  drop_at(tab, :nickel, 220)
  expect text_of(tab, "#audit dd") == "$4.04, $2.67, 1¢, 0¢, 40¢, 35¢, $7.47"
  always(() => text_of(tab, ".total dd") == "$7.47", () => drop_at(tab, :nickel, 20))
  expect text_of(tab, "#audit dd") == "$3.84, $2.62, 0¢, 26¢, 41¢, 34¢, $7.47"
  expect text_of(tab, "#reserve") == "34¢"
  expect text_of(tab, "#queue .current") == "Mrs. Abara 1¢ over"
}

test "a tip moves from the customer to the reserve, and a bonus from the house" {
  tab = open_game()
  drop_at(tab, :nickel, 40)
  wait(3s)
  expect text_of(tab, "#audit dd") == "$3.80, $2.67, 0¢, 20¢, 35¢, 45¢, $7.47"
  expect text_of(tab, "#reserve") == "45¢"
  expect text_of(tab, "#queue b") == "25¢ in par" and text_of(tab, "#queue .current") == "Pip"
}

test "a low reserve has its own color, until it has been built up again" {
  tab = open_game("/?shift=2")
  serve(tab, :half, 360)
  expect text_of(tab, ".reserve.low #reserve") == "5¢"
  serve(tab, :nickel, 220)
  expect text_of(tab, ".reserve:not(.low) #reserve") == "15¢"
}

test "the queue colors an order by how it went" {
  set_time_limit(2m)
  nickel = Move.drop_coin(:nickel, 40)
  (moves, words, selector): (List<Move>, Str, Str) = each(
    ([nickel], "25¢ in par", ".exact:not(.helped)"),
    ([:drop_coin(:penny, 420), nickel], "25¢ exactly", ".exact:not(.helped)"),
    ([:show_me], "25¢ with help", ".helped:not(.exact)"),
    ([:drop_coin(:half, 20)], "10¢ over", ":not(.exact, .helped)"),
    (
      [:show_me, :second_chance, :drop_coin(:half, 20)],
      "10¢ over with help",
      ":not(.exact, .helped)",
    ),
  )

  tab = open_game()
  resume_after(tab, 1, moves)
  expect text_of(tab, "#queue b{selector}") == words
}
