// Aiming on a touch screen that's too short to show Drop without scrolling.
import random
import test_tabs { BrowserTab, wait }
import ./helpers { canvas, full_stock, open_game, save_of, spot_of, stock, text_of }
import ./shift { Move }

with test_tabs

const short_phone = (390, 664)

fn touch(tab: BrowserTab, at: Int, finger: Int = 1) {
  (x, y) = spot_of(tab, at)
  tab.finger_down(canvas, x, y, finger: finger)
}

fn tap_at(tab: BrowserTab, at: Int) {
  touch(tab, at)
  tab.finger_up()
}

fn drag_sideways(tab: BrowserTab, from: Int, to: Int) {
  touch(tab, from)
  (x, y) = spot_of(tab, to)
  tab.finger_move(canvas, x, y)
  tab.finger_up()
}

fn expect_drop_to_pay_in_par(tab: BrowserTab) {
  tab.tap("Drop")
  wait(2s)
  expect text_of(tab, "#queue b") == "25¢ in par" and text_of(tab, "#reserve") == "45¢"
}

test "swiping over the machine to reach Drop keeps the aim" {
  set_time_limit(2m)
  tab = open_game(is_touch: true, size: each(short_phone, (375, 553)))
  tap_at(tab, 40)
  expect text_of(tab, "#forecast") == "At least 25¢ will fall, 2¢ on the brink"

  box = tab.bounding_box(canvas)
  tab.finger_down(canvas, box.width / 2.0, box.height / 2.0)
  tab.finger_move(canvas, box.width / 2.0, box.height / 2.0 - 200.0)
  tab.finger_up()
  expect tab.bounding_box(canvas).y < box.y - 100.0
  expect text_of(tab, "#forecast") == "At least 25¢ will fall, 2¢ on the brink"
  expect_drop_to_pay_in_par(tab)
}

test "a sideways drag aims where the finger is lifted, and drops nothing" {
  tab = open_game(is_touch: true, size: short_phone)
  tap_at(tab, 400)
  drag_sideways(tab, 220, 40)
  expect stock(tab) == full_stock
  expect_drop_to_pay_in_par(tab)
}

// One finger or two come down anywhere across the machine, and the last slides `by` pixels. After
// two, Chromium only scrolls if the first has been lifted and the slide is straight.
fn swipe(tab: BrowserTab, by: F64, fingers: Int, edit rng: random.Rng) {
  top = tab.bounding_box(canvas).y
  starts = List.filled_by(fingers, _ => F64(rng.between(30, 340)))
  for i, x in starts { tab.finger_down(canvas, x, 200.0, finger: i + 1) }
  for finger in 1..fingers { tab.finger_up(finger: finger) }
  slant = if fingers == 1 { F64(rng.between(-20, 20)) } else { 0.0 }
  tab.finger_move(canvas, starts[fingers - 1] + slant, 200.0 + by, finger: fingers)
  tab.finger_up(finger: fingers)
  expect tab.bounding_box(canvas).y != top
}

test "however the chute was aimed, the coin lands there after any scrolling" {
  set_time_limit(3m)
  var rng = random.new(each(1, 2)), at = 220, moves = List<Move>()
  tab = open_game(is_touch: true, size: short_phone)
  tab.press("1")
  for round in 0..6 {
    // The first coin is dropped where the chute starts.
    if round > 0 and round % 3 == 0 {
      tab.press("left")
      at -= 5
    } else if round > 0 {
      at = 5 * rng.between(8, 80)
      if round % 3 == 1 { tap_at(tab, at) } else { drag_sideways(tab, (at + 220) % 440, at) }
    }

    for _ in 0..rng.between(1, 2) {
      for by in [-100.0, 150.0] { swipe(tab, by, rng.between(1, 2), edit rng) }
    }

    tab.press("down")
    moves.push(:drop_coin(:penny, at))
    expect tab.stored(:local, "progress/1") == save_of(1, moves)
    wait(4500ms)
  }
}

test "a touch that scrolls keeps the player's own aim, whenever the attendant is called" {
  set_time_limit(2m)
  is_called_first = each(true, false)
  tab = open_game(is_touch: true, size: short_phone)
  tap_at(tab, 100)
  if is_called_first { tab.press("s") }
  touch(tab, 300)
  if not is_called_first { tab.press("s") }
  (x, y) = spot_of(tab, 300)
  tab.finger_move(canvas, x, y - 100.0)
  tab.finger_up()
  wait(11s)
  tab.tap("Drop")
  expect tab.stored(:local, "progress/1") == save_of(1, [:show_me, :drop_coin(:nickel, 100)])
}

test "the wheel leaves the aim alone, though the machine moves under the pointer" {
  tab = open_game(is_touch: true, size: short_phone)
  helpers.aim(tab, :nickel, 300)
  tab.press("left")
  tab.scroll_by(canvas, 0.0, 100.0)
  wait(1s)
  tab.press("down")
  expect tab.stored(:local, "progress/1") == save_of(1, [:drop_coin(:nickel, 295)])
}
