import test_tabs
import ./helpers { canvas, open_game, text_of }

with test_tabs

test "the page shows the machine" {
  tab = open_game()
  expect text_of(tab, "h1") == "The Exact Change Pusher"
  felt = tab.color_at(canvas, 150.0, 185.0)
  expect felt.g > 2 * felt.r
  expect tab.name_of(canvas)
    == "A shelf of 45 coins. Over the edge, from the left: 25¢, 1¢, 50¢, 5¢, 1¢."
}

test "the page survives random use" {
  set_time_limit(180s)
  open_game().run_random_steps(40)
}
