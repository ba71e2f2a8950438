import json
import random
import test_tabs { BrowserTab, css, open_blank_tab, role, wait }
import ./coins { Coin }
import ./shelf { Aim }
import ./shift { Move, Shift, ShiftNumber }

pub const canvas = css("canvas")

// In a test's usual window the canvas is 600 pixels wide, so a pixel is one unit of the picture.
pub fn open_game(
  address: Str = "/",
  is_touch: Bool = false,
  size: (Int, Int)? = none,
) -> BrowserTab {
  tab = open_blank_tab()
  if is_touch { tab.add_touch_screen() }
  if size is some((width, height)) { tab.resize(width, height) }
  tab.visit(address)
  tab.set_frame_rate(4)
  tab
}

// A game as the page saves it today.
pub fn save_of(number: Int, moves: List<Move>, older_moves: Int = 0) -> Text {
  json.fill(`{"number":?,"moves":?,"older_moves":?}`, number, moves, older_moves)
}

// A game as the page saved it before there were bonuses.
pub fn old_save_of(number: Int, moves: List<Move>) -> Text {
  json.fill(`{"number":?,"moves":?}`, number, moves)
}

// Reloads the page as if the player had made these moves, which is quicker than making them.
pub fn resume_after(tab: BrowserTab, number: Int, moves: List<Move>) {
  tab.store(:local, "progress/{number}", save_of(number, moves))
  tab.visit("/?shift={number}")
}

// Opens an old save from under `key`. Before each shift had a key of its own, that was "progress".
pub fn open_old_save(key: Str, number: Int, moves: List<Move>) -> BrowserTab {
  tab = open_game()
  tab.store(:local, key, old_save_of(number, moves))
  tab.visit("/?shift={number}")
  tab
}

// How many coins of each kind the buttons offer, from the penny to the half.
pub fn stock(tab: BrowserTab) -> Text { tab.texts(css(".stock small")).join(" ") }

pub const full_stock = "×7 ×6 ×6 ×3 ×2"

pub fn aim(tab: BrowserTab, coin: Coin, at: Int) {
  tab.press("{Int(coin) + 1}")
  (x, y) = spot_of(tab, at)
  tab.point_at(canvas, x, y)
}

// A point of the canvas that aims the chute at `at`.
pub fn spot_of(tab: BrowserTab, at: Int) -> (F64, F64) {
  scale = tab.bounding_box(canvas).width / 600.0
  (scale * (300.0 + F64(at - 220) / 0.98), scale * 200.0)
}

// Drops a coin with the mouse, and waits for the stroke to end.
pub fn drop_at(tab: BrowserTab, coin: Coin, at: Int) {
  aim(tab, coin, at)
  tab.pointer_down()
  tab.pointer_up()
  wait(2s)
}

pub fn order(tab: BrowserTab) -> Text { tab.texts(css("#order div")).join(", ") }

pub fn par_line(tab: BrowserTab) -> Text { text_of(tab, ".counter hgroup p") }

pub fn text_of(tab: BrowserTab, selector: Str) -> Text { tab.texts(css(selector)).join(", ") }

// Waits for the verdict too, and for the next customer.
pub fn serve(tab: BrowserTab, coin: Coin, at: Int) {
  drop_at(tab, coin, at)
  wait(2500ms)
}

// These end a fresh shift 1, by breaking its reserve.
pub const two_halves: List<Move> = [:drop_coin(:half, 220), :drop_coin(:half, 220)]

// Drops those two halves by hand.
pub fn break_reserve(tab: BrowserTab) {
  for _ in 0..2 { serve(tab, :half, 220) }
}

// Presses a button that starts over, and says yes. The test fails if no question is asked.
pub fn throw_away(tab: BrowserTab, button: Str = "Start over") {
  // By its name alone, a button in the header can't be told from its tooltip.
  tab.click(role(:button, button))
  tab.click("Give it up")
}

// The shelf, the coins to drop, the change, the customers', the house's, the reserve and the total.
pub fn audit(tab: BrowserTab) -> Text { text_of(tab, "#audit dd") }

// Any coin that's in stock, and any aim. A player like this lasts about 14 drops.
pub fn random_drop(played: Shift, edit rng: random.Rng) -> (Coin, Aim) {
  coins = played.game.books.stock
  (coins[rng.below(coins.size)], rng.between(0, 440))
}

// The moves of a whole shift, in which the first `careful` customers are paid in par. Then the
// largest coins go down the middle, which may pay another exactly by luck.
pub fn whole_shift(number: ShiftNumber, careful: Int) -> List<Move> {
  var played = Shift(number)
  while played.game.phase == :aiming {
    customer = played.game.customer()
    largest = played.game.books.stock.last() else panic("nobody aims without a coin")
    drops = if customer < careful { copy played.order.drops } else { [(largest, 220)] }
    for (coin, aim) in drops {
      if played.game.customer() == customer and played.play(:drop_coin(coin, aim)) {
        played.skip_ahead()
      }
    }
  }

  played.moves
}

// These moves leave a shift as it began, but with no second chance.
pub fn spend_chances() -> List<Move> {
  List.filled_by(6, i => if i % 2 == 0 { Move.drop_coin(:penny, 220) } else { Move.second_chance })
}
