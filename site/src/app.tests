import test_tabs { BoundingBox, css, wait }
import ./helpers { aim, canvas, full_stock, open_game, order, stock, text_of }

with test_tabs

test "the page shows the machine" {
  tab = open_game()
  expect text_of(tab, "h1") == "The Exact Change Pusher"
  felt = tab.color_at(canvas, 150.0, 185.0)
  expect felt.g > 2 * felt.r
  expect tab.name_of(canvas)
    == "A shelf of 45 coins. Over the edge, from the left: 25¢, 1¢, 50¢, 5¢, 1¢."
}

test "no key drops a coin while the instructions are open" {
  tab = open_game()
  tab.click("How to play")
  tab.press("down")
  tab.click("Got it")
  expect stock(tab) == full_stock
  tab.press("down")
  expect stock(tab) != full_stock
}

test "on a phone, the reserve, the order and the Drop button are on one screen" {
  tab = open_game()
  tab.resize(360, 740)
  expect not tab.overflows_horizontally(css("html"))
  button = tab.bounding_box("Drop")
  expect button.y + button.height <= 740.0
  expect tab.is_visible("Reserve 35¢")
}

test "the page survives random use" {
  set_time_limit(180s)
  open_game().run_random_steps(40)
}

fn is_within(inner: BoundingBox, outer: BoundingBox) -> Bool {
  outer.x <= inner.x
    and inner.x + inner.width <= outer.x + outer.width
    and outer.y <= inner.y
    and inner.y + inner.height <= outer.y + outer.height
}

test "on a phone that's held sideways, a coin can be aimed and dropped without scrolling" {
  (width, height) = each((667, 375), (844, 390), (900, 650))
  tab = open_game()
  tab.resize(width, height)
  screen = BoundingBox { x: 0.0, y: 0.0, width: F64(width), height: F64(height) }
  expect is_within(tab.bounding_box(canvas), screen) and is_within(tab.bounding_box("Drop"), screen)

  aim(tab, :nickel, 40)
  tab.click("Drop")
  wait(2s)
  expect order(tab) == "Owed 25¢, Fallen 25¢, To go 0¢"
  expect tab.stored(:local, "progress/1") == `{"number":1,"moves":[{"drop_coin":["nickel",40]}]}`
}
