// Fills the shelf and makes up the orders. The same shift number always gives the same shelf.
import random
import ./coins { Coin }
import ./game { Owed }
import ./physics { width }
import ./shelf { Shelf, reach, value }

// These are enough rows to fill the shelf right up to its edge.
const rows = 8

// How often each coin is dealt, from the penny to the half.
const odds = [34.0, 26.0, 23.0, 15.0, 2.0]

// The shelf is loaded as an attendant would do it, a row at a time with a stroke after each.
// What spills meanwhile was never the player's, and isn't counted.
pub fn crowded_shelf(shift_number: Int) -> Shelf {
  var rng = random.new(shift_number), loaded = Shelf()
  for _ in 0..rows {
    lay_row(edit loaded, edit rng)
    _ = loaded.finish_stroke()
  }

  loaded
}

fn lay_row(edit loaded: Shelf, edit rng: random.Rng) {
  var left = 0.0
  loop {
    coin = Coin.all[rng.weighted(odds) else panic("the odds are all positive")]
    x = left + 12.0 * rng.float() + coin.radius
    left = x + coin.radius
    if left > width { return }
    loaded.place(coin, (x, coin.radius + (reach - 2.0 * coin.radius) * rng.float()))
  }
}

// An order is the sum of `picked` coins from among the `nearest` to the edge. Later customers want
// more coins, and leave more that mustn't fall.
table difficulty(customer: Int) -> (Size, Size) {
  0     => (1, 2)
  1..=2 => (2, 4)
  3..=5 => (3, 7)
  else  => (4, 10)
}

// Every order can be made exactly from coins that are on the shelf when its customer steps up.
pub fn order(current: Shelf, shift_number: Int, customer: Int) -> Owed {
  (picked, nearest) = difficulty(customer)
  var front = current.pieces.sorted_by(piece => (-piece.disk.y).ordered_bits())
  front.truncate(nearest)

  var rng = random.stream(shift_number, customer + 1)
  Owed.of(value(rng.sample(front, picked))) else panic("the wall never clears the whole shelf")
}
