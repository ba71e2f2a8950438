// Ways to open the page, play on it and read it.
import json
import test_tabs { BrowserTab, css, open_blank_tab, role, wait }
import ./coins { Coin }
import ./shift { Move }

pub const canvas = css("canvas")

// In a test's usual window the canvas is 600 pixels wide, so a pixel is one unit of the picture.
pub fn open_game(
  address: Str = "/",
  is_touch: Bool = false,
  size: (Int, Int)? = none,
) -> BrowserTab {
  tab = open_blank_tab()
  if is_touch { tab.add_touch_screen() }
  if size is some((width, height)) { tab.resize(width, height) }
  tab.visit(address)
  tab.set_frame_rate(4)
  tab
}

// A game as the page saves it today.
pub fn save_of(number: Int, moves: List<Move>, older_moves: Int = 0) -> Text {
  json.fill(`{"number":?,"moves":?,"older_moves":?}`, number, moves, older_moves)
}

// A game as the page saved it before there were bonuses.
pub fn old_save_of(number: Int, moves: List<Move>) -> Text {
  json.fill(`{"number":?,"moves":?}`, number, moves)
}

// Reloads the page as if the player had made these moves, which is quicker than making them.
pub fn resume_after(tab: BrowserTab, number: Int, moves: List<Move>) {
  tab.store(:local, "progress/{number}", save_of(number, moves))
  tab.visit("/?shift={number}")
}

// Opens an old save from under `key`. Before each shift had a key of its own, that was "progress".
pub fn open_old_save(key: Str, number: Int, moves: List<Move>) -> BrowserTab {
  tab = open_game()
  tab.store(:local, key, old_save_of(number, moves))
  tab.visit("/?shift={number}")
  tab
}

// How many coins of each kind the buttons offer, from the penny to the half.
pub fn stock(tab: BrowserTab) -> Text { tab.texts(css(".stock small")).join(" ") }

pub const full_stock = "×7 ×6 ×6 ×3 ×2"

pub fn aim(tab: BrowserTab, coin: Coin, at: Int) {
  tab.press("{Int(coin) + 1}")
  (x, y) = spot_of(tab, at)
  tab.point_at(canvas, x, y)
}

// A point of the canvas that aims the chute at `at`.
pub fn spot_of(tab: BrowserTab, at: Int) -> (F64, F64) {
  scale = tab.bounding_box(canvas).width / 600.0
  (scale * (300.0 + F64(at - 220) / 0.98), scale * 200.0)
}

// Drops a coin with the mouse, and waits for the stroke to end.
pub fn drop_at(tab: BrowserTab, coin: Coin, at: Int) {
  aim(tab, coin, at)
  tab.pointer_down()
  tab.pointer_up()
  wait(2s)
}

pub fn order(tab: BrowserTab) -> Text { tab.texts(css("#order div")).join(", ") }

pub fn par_line(tab: BrowserTab) -> Text { text_of(tab, ".counter hgroup p") }

pub fn text_of(tab: BrowserTab, selector: Str) -> Text { tab.texts(css(selector)).join(", ") }

// Waits for the verdict too, and for the next customer.
pub fn serve(tab: BrowserTab, coin: Coin, at: Int) {
  drop_at(tab, coin, at)
  wait(2500ms)
}

// Ends a fresh shift 1 by hand, with two halves down the middle.
pub fn break_reserve(tab: BrowserTab) {
  for _ in 0..2 { serve(tab, :half, 220) }
}

// Presses a button that starts over, and says yes. The test fails if no question is asked.
pub fn throw_away(tab: BrowserTab, button: Str = "Start over") {
  // By its name alone, a button in the header can't be told from its tooltip.
  tab.click(role(:button, button))
  tab.click("Give it up")
}

// The shelf, the coins to drop, the change, the customers', the house's, the reserve and the total.
pub fn audit(tab: BrowserTab) -> Text { text_of(tab, "#audit dd") }
