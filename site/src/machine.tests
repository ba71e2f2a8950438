// Aiming on a touch screen that's too short to show Drop without scrolling.
import test_tabs { BrowserTab, open_blank_tab, wait }
import ./helpers { canvas, full_stock, spot_of, stock, text_of }

with test_tabs

fn open_on_phone(width: Int, height: Int) -> BrowserTab {
  tab = open_blank_tab()
  tab.add_touch_screen()
  tab.resize(width, height)
  tab.visit("/")
  tab.set_frame_rate(4)
  tab
}

fn touch(tab: BrowserTab, at: Int, finger: Int = 1) {
  (x, y) = spot_of(tab, at)
  tab.finger_down(canvas, x, y, finger: finger)
}

fn tap_at(tab: BrowserTab, at: Int) {
  touch(tab, at)
  tab.finger_up()
}

fn drag_sideways(tab: BrowserTab, from: Int, to: Int) {
  touch(tab, from)
  (x, y) = spot_of(tab, to)
  tab.finger_move(canvas, x, y)
  tab.finger_up()
}

fn expect_drop_to_pay_in_par(tab: BrowserTab) {
  tab.tap("Drop")
  wait(2s)
  expect text_of(tab, "#queue b") == "25¢ in par" and text_of(tab, "#reserve") == "45¢"
}

test "swiping over the machine to reach Drop keeps the aim" {
  set_time_limit(2m)
  (width, height) = each((390, 664), (375, 553))
  tab = open_on_phone(width, height)
  tap_at(tab, 40)
  expect text_of(tab, "#forecast") == "At least 25¢ will fall, 2¢ on the brink"

  box = tab.bounding_box(canvas)
  tab.finger_down(canvas, box.width / 2.0, box.height / 2.0)
  tab.finger_move(canvas, box.width / 2.0, box.height / 2.0 - 200.0)
  tab.finger_up()
  expect tab.bounding_box(canvas).y < box.y - 100.0
  expect text_of(tab, "#forecast") == "At least 25¢ will fall, 2¢ on the brink"
  expect_drop_to_pay_in_par(tab)
}

test "a sideways drag aims where the finger is lifted, and drops nothing" {
  tab = open_on_phone(390, 664)
  tap_at(tab, 400)
  drag_sideways(tab, 220, 40)
  expect stock(tab) == full_stock
  expect_drop_to_pay_in_par(tab)
}
