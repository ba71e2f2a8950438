// Ways to open the page, play on it and read it.
import json
import test_tabs { BrowserTab, css, open_blank_tab, role, wait }
import ./coins { Coin }
import ./shift { Move }

pub const canvas = css("canvas")
pub const question = css("dialog[open]")

// In a test's usual window the canvas is 600 pixels wide, so a pixel is one unit of the picture.
pub fn open_game(
  address: Str = "/",
  is_touch: Bool = false,
  size: (Int, Int)? = none,
) -> BrowserTab {
  tab = open_blank_tab()
  if is_touch { tab.add_touch_screen() }
  if size is some((width, height)) { tab.resize(width, height) }
  tab.visit(address)
  tab.set_frame_rate(4)
  tab
}

// A game as the page saves it today.
pub fn save_of(number: Int, moves: List<Move>, pre_bonus_moves: Int = 0) -> Text {
  json.fill(`{"number":?,"moves":?,"older_moves":?}`, number, moves, pre_bonus_moves)
}

// A game as the page saved it before there were bonuses.
pub fn old_save_of(number: Int, moves: List<Move>) -> Text {
  json.fill(`{"number":?,"moves":?}`, number, moves)
}

// Reloads the page as if the player had made these moves, which is quicker than making them.
pub fn resume_after(tab: BrowserTab, number: Int, moves: List<Move>) {
  tab.store(:local, "progress/{number}", save_of(number, moves))
  tab.visit("/?shift={number}")
}

// Opens an old save from under `key`. Before each shift had a key of its own, that was "progress".
pub fn open_old_save(key: Str, number: Int, moves: List<Move>) -> BrowserTab {
  tab = open_game()
  tab.store(:local, key, old_save_of(number, moves))
  tab.visit("/?shift={number}")
  tab
}

// How many coins of each kind the buttons offer, from the penny to the half.
pub fn stock(tab: BrowserTab) -> Text { tab.texts(css(".stock small")).join(" ") }

pub const full_stock = "×7 ×6 ×6 ×3 ×2"

pub fn aim(tab: BrowserTab, coin: Coin, at: Int) {
  tab.press("{Int(coin) + 1}")
  (x, y) = spot_of(tab, at)
  tab.point_at(canvas, x, y)
}

// A point of the canvas that aims the chute at `at`.
pub fn spot_of(tab: BrowserTab, at: Int) -> (F64, F64) {
  scale = tab.bounding_box(canvas).width / 600.0
  (scale * (300.0 + F64(at - 220) / 0.98), scale * 200.0)
}

// Drops a coin with the mouse, and waits for the stroke to end.
pub fn drop_at(tab: BrowserTab, coin: Coin, at: Int) {
  aim(tab, coin, at)
  tab.pointer_down()
  tab.pointer_up()
  wait(2s)
}

pub fn order(tab: BrowserTab) -> Text { tab.texts(css("#order div")).join(", ") }

pub fn reserve(tab: BrowserTab) -> Text { text_of(tab, "#reserve") }

pub fn par_line(tab: BrowserTab) -> Text { text_of(tab, ".counter hgroup p") }

pub fn text_of(tab: BrowserTab, selector: Str) -> Text { tab.texts(css(selector)).join(", ") }

// Waits for the verdict too, and for the next customer.
pub fn serve(tab: BrowserTab, coin: Coin, at: Int) {
  drop_at(tab, coin, at)
  wait(2500ms)
}

// Ends a fresh shift 1 by hand, with two halves down the middle.
pub fn break_reserve(tab: BrowserTab) {
  for _ in 0..2 { serve(tab, :half, 220) }
}

// Presses a button that starts over, and says yes. The test fails if no question is asked.
pub fn throw_away(tab: BrowserTab, button: Str = "Start over") {
  // By its name alone, a button in the header can't be told from its tooltip.
  tab.click(role(:button, button))
  tab.click("Give it up")
}

// The shelf, the coins to drop, the change, the customers', the house's, the reserve and the total.
pub fn audit(tab: BrowserTab) -> Text { text_of(tab, "#audit dd") }

// No move has been made, and nothing covers the machine.
pub fn expect_fresh(tab: BrowserTab, total: Str) {
  expect tab.count(question) == 0 and tab.count(css(".summary")) == 0
  expect stock(tab) == full_stock and text_of(tab, ".again") == "Again ×3"
  expect text_of(tab, ".total dd") == total
}

// Plays a little of shift 1, and then of a friend's shift 2.
pub fn play_two_shifts(tab: BrowserTab) {
  drop_at(tab, :nickel, 220)
  tab.visit("/?shift=2")
  drop_at(tab, :half, 360)
}

// These two find each shift as `play_two_shifts` leaves it.
pub fn expect_first_shift(tab: BrowserTab) {
  expect text_of(tab, "#shift") == "Shift 1" and stock(tab) == "×7 ×5 ×6 ×3 ×2"
  expect order(tab) == "Owed 25¢, Fallen 1¢, To go 24¢"
}

pub fn expect_second_shift(tab: BrowserTab) {
  expect text_of(tab, "#shift") == "Shift 2" and stock(tab) == "×7 ×6 ×6 ×3 ×1"
  expect order(tab) == "Owed 16¢, Fallen 0¢, To go 16¢" and text_of(tab, "#reserve") == "5¢"
  expect text_of(tab, ".counter hgroup p").starts_with("2 of 8")
}

// Shift 1 is as it was when its first customer stepped up.
pub fn expect_opening(tab: BrowserTab, accounts: Str = "$4.00, $2.72, 0¢, 0¢, 40¢, 35¢, $7.47") {
  expect text_of(tab, ".counter hgroup") == "Mrs. Abara 1 of 8 · Par 1 · 0 drops"
  expect order(tab) == "Owed 25¢, Fallen 0¢, To go 25¢" and stock(tab) == full_stock
  expect audit(tab) == accounts and text_of(tab, "#queue b") == ""
}
