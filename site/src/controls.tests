import test_tabs { css, wait }
import ./helpers {
  aim, break_reserve, canvas, drop_at, full_stock, open_game, resume_after, save_of, stock,
}
import ./sample_games { spend_chances, whole_shift }
import ./shelf { Aim }

with test_tabs

test "a click drops the chosen coin where it points, and a second click is ignored" {
  tab = open_game()
  tab.click("Quarter, 3 left")
  tab.point_at(canvas, 200.0, 300.0)
  tab.double_click(canvas)
  expect stock(tab) == "×7 ×6 ×6 ×2 ×2" and tab.is_disabled("Drop")

  // By now it has landed, and the pile hasn't yet shouldered it aside.
  tab.set_frame_rate(20)
  wait(350ms)
  gold = tab.color_at(canvas, 198.0, 172.0)
  expect gold.r > 200 and gold.g > 160 and gold.b < 110
}

test "letting go outside the machine, or a right click, drops nothing" {
  tab = open_game()
  tab.point_at(canvas, 200.0, 300.0)
  tab.pointer_down()
  tab.point_at(canvas, -40.0, 300.0)
  tab.pointer_up()
  tab.right_click(canvas)
  expect stock(tab) == full_stock
}

test "a press that's dragged across the machine drops where it's let go, and a tap only aims" {
  tab = open_game()
  tab.tap(canvas)
  expect stock(tab) == full_stock

  aim(tab, :dime, 100)
  tab.pointer_down()
  wait(2s)
  aim(tab, :dime, 300)
  tab.pointer_up()
  expect tab.stored(:local, "progress/1") == save_of(1, [:drop_coin(:dime, 300)])
}

test "a finger aims, and the button drops" {
  tab = open_game()
  tab.finger_down(canvas, 300.0, 300.0)
  tab.finger_move(canvas, 450.0, 300.0)
  tab.finger_up()
  wait(500ms)
  expect tab.color_at(canvas, 450.0, 57.0).r > 200 and tab.color_at(canvas, 300.0, 57.0).r < 60
  expect stock(tab) == full_stock
  tab.tap("Drop")
  expect stock(tab) == "×7 ×5 ×6 ×3 ×2"
}

test "the keys choose, aim and drop, and a held key drops only once" {
  tab = open_game()
  tab.press("3")
  for _ in 0..10 { tab.press("left") }
  wait(500ms)
  expect tab.color_at(canvas, 249.0, 57.0).r > 200 and tab.color_at(canvas, 300.0, 57.0).r < 60
  tab.key_down("down")
  wait(5s)
  expect tab.is_enabled("Drop")
  tab.key_repeat("down")
  expect stock(tab) == "×7 ×6 ×5 ×3 ×2"
}

test "once a kind of coin runs out, the chute holds another" {
  tab = open_game()
  for _ in 0..2 { drop_at(tab, :half, 420) }
  wait(3s)
  expect tab.is_disabled("Half, 0 left")
  expect tab.attribute("Penny, 7 left", "aria-pressed") == "true"
  tab.click("Drop")
  expect stock(tab) == "×6 ×6 ×6 ×3 ×0"
}

test "the wall is drawn out over the felt, and then goes home" {
  tab = open_game()
  tab.click("Drop")
  wait(1s)
  expect tab.color_at(canvas, 150.0, 185.0).r > 100
  wait(1s)
  expect tab.color_at(canvas, 150.0, 185.0).r < 30
}

test "at a rail, the first press of an arrow already moves the coin" {
  set_time_limit(2m)

  // A half's radius is 39, so 40 is the first notch that the rail doesn't hold it back from. A
  // dime's is 19.
  (coin, rail, key, at): (Coin, Int, Str, Aim) =
    each((:half, 0, "right", 40), (:half, 440, "left", 400), (:dime, 0, "right", 20))

  tab = open_game()
  aim(tab, coin, rail)
  tab.press(key)
  tab.press("down")
  expect tab.stored(:local, "progress/1") == save_of(1, [:drop_coin(coin, at)])
}

test "a double click on Keep playing drops no coin" {
  tab = open_game()
  tab.press("p")
  tab.click("Start over")
  tab.double_click("Keep playing")
  expect stock(tab) == full_stock
}

test "a double click on Try it again doesn't answer its question" {
  set_time_limit(2m)
  (width, height) = each((1280, 800), (667, 375), (375, 553))
  tab = open_game()
  tab.resize(width, height)
  resume_after(tab, 1, whole_shift(1, 0))
  tab.double_click("Try it again")
  expect tab.is_focused("Keep playing")
}

test "a double click on a button that goes away makes no move on what was under it" {
  set_time_limit(2m)
  tab = open_game()
  for button in ["Try it again", "On to shift 2"] {
    // With no second chance left, "Try it again" goes away at the first click.
    resume_after(tab, 1, spend_chances() + whole_shift(1, 0))
    tab.double_click(button)
    expect stock(tab) == full_stock and tab.is_enabled("Peek, 3 left")
  }

  tab.click("How to play")
  tab.double_click("Got it")
  expect stock(tab) == full_stock and tab.is_enabled("Peek, 3 left")

  tab.press("down")
  wait(5s)
  before = stock(tab)
  for (button, after) in [("Keep playing", before), ("Give it up", full_stock)] {
    tab.click("Start over")
    tab.double_click(button)
    expect stock(tab) == after and tab.is_enabled("Peek, 3 left")
  }
}

// A dialog's own button can be over any of these too, depending on the window and its scrolling.
test "a double click that closes a dialog makes no move on any control behind it" {
  tab = open_game()
  behind = tab.bounding_box(css(each("canvas", ".peek", ".drop")))
  tab.click("How to play")
  help = css("dialog[open]")
  front = tab.bounding_box(help)
  tab.point_at(help, behind.x + 20.0 - front.x, behind.y + 20.0 - front.y)
  tab.double_click(help)
  expect tab.count(help) == 0
  expect stock(tab) == full_stock and tab.is_enabled("Peek, 3 left")
}

test "a coin that ran out is the chosen one again once a second chance has given it back" {
  tab = open_game()
  break_reserve(tab)
  expect tab.attribute("Penny, 7 left", "aria-pressed") == "true"
  tab.click("Second chance")
  expect tab.attribute("Half, 2 left", "aria-pressed") == "true"
  expect tab.attribute("Penny, 7 left", "aria-pressed") == "false"
}
