import test_tabs { wait }
import ./helpers { aim, canvas, drop_at, full_stock, open_game, stock }

with test_tabs

test "a click drops the chosen coin where it points, and a second click is ignored" {
  tab = open_game()
  tab.click("Quarter, 3 left")
  tab.point_at(canvas, 200.0, 300.0)
  tab.double_click(canvas)
  expect stock(tab) == "×7 ×6 ×6 ×2 ×2" and tab.is_disabled("Drop")

  // By now it has landed, and the pile hasn't yet shouldered it aside.
  tab.set_frame_rate(20)
  wait(350ms)
  gold = tab.color_at(canvas, 198.0, 172.0)
  expect gold.r > 200 and gold.g > 160 and gold.b < 110
}

test "letting go outside the machine, or a right click, drops nothing" {
  tab = open_game()
  tab.point_at(canvas, 200.0, 300.0)
  tab.pointer_down()
  tab.point_at(canvas, -40.0, 300.0)
  tab.pointer_up()
  tab.right_click(canvas)
  expect stock(tab) == full_stock
}

test "a finger aims, and the button drops" {
  tab = open_game()
  tab.finger_down(canvas, 300.0, 300.0)
  tab.finger_move(canvas, 450.0, 300.0)
  tab.finger_up()
  wait(500ms)
  expect tab.color_at(canvas, 450.0, 57.0).r > 200 and tab.color_at(canvas, 300.0, 57.0).r < 60
  expect stock(tab) == full_stock
  tab.tap("Drop")
  expect stock(tab) == "×7 ×5 ×6 ×3 ×2"
}

test "the keys choose, aim and drop, and a held key drops only once" {
  tab = open_game()
  tab.press("3")
  for _ in 0..10 { tab.press("left") }
  wait(500ms)
  expect tab.color_at(canvas, 249.0, 57.0).r > 200 and tab.color_at(canvas, 300.0, 57.0).r < 60
  tab.key_down("down")
  wait(5s)
  expect tab.is_enabled("Drop")
  tab.key_repeat("down")
  expect stock(tab) == "×7 ×6 ×5 ×3 ×2"
}

test "once a kind of coin runs out, the chute holds another" {
  tab = open_game()
  for _ in 0..2 { drop_at(tab, :half, 420) }
  wait(3s)
  expect tab.is_disabled("Half, 0 left")
  expect tab.attribute("Penny, 7 left", "aria-pressed") == "true"
  tab.click("Drop")
  expect stock(tab) == "×6 ×6 ×6 ×3 ×0"
}

test "the wall is drawn out over the felt, and then goes home" {
  tab = open_game()
  tab.click("Drop")
  wait(1s)
  expect tab.color_at(canvas, 150.0, 185.0).r > 100
  wait(1s)
  expect tab.color_at(canvas, 150.0, 185.0).r < 30
}

test "at a rail, the first press of an arrow already moves the coin" {
  tab = open_game()
  aim(tab, :half, 0)
  tab.press("right")
  tab.press("down")

  // A half's radius is 39, so 40 is the first notch that the rail doesn't hold it back from.
  expect tab.stored(:local, "progress") == `{"number":1,"moves":[{"drop_coin":["half",40]}]}`
}

test "a double click on Keep playing drops no coin" {
  tab = open_game()
  tab.press("p")
  tab.click("Start over")
  tab.double_click("Keep playing")
  expect stock(tab) == full_stock
}
