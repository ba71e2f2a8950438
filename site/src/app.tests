import test_tabs { wait }
import ./helpers { canvas, open_game, order, reserve, text_of }

with test_tabs

test "the page shows the machine" {
  tab = open_game()
  expect text_of(tab, "h1") == "The Exact Change Pusher"
  felt = tab.color_at(canvas, 150.0, 185.0)
  expect felt.g > 2 * felt.r
  expect tab.name_of(canvas)
    == "A shelf of 45 coins. Over the edge, from the left: 25¢, 1¢, 50¢, 5¢, 1¢."
}

test "the first customer can be served just as README.md says, by the keys or by the mouse" {
  tab = open_game()
  expect text_of(tab, ".counter h2") == "Mrs. Abara" and order(tab).starts_with("Owed 25¢")
  tab.press("2")
  if each(true, false) {
    tab.key_down("left")
    for _ in 0..50 { tab.key_repeat("left") }
    tab.key_up("left")
    tab.press("down")
  } else {
    tab.point_at(canvas, 40.0, 300.0)
    tab.pointer_down()
    tab.pointer_up()
  }

  wait(2s)
  expect text_of(tab, "#speech") == "Exact change in par! You get a 5¢ tip and a 5¢ bonus."
  wait(2500ms)
  expect reserve(tab) == "45¢" and text_of(tab, ".counter h2") == "Pip"
}

test "the page survives random use" {
  set_time_limit(180s)
  open_game().run_random_steps(40)
}
