// Moves that lead to known places, and ways to play a shift without the page.
import random
import ./coins { Coin }
import ./shelf { Aim }
import ./shift { Move, Shift, ShiftNumber }

pub fn finish_push(edit played: Shift) {
  while played.game.phase == :pushing { _ = played.tick() }
}

// Makes the drops that par counts. The test fails unless the last of them pays the order exactly.
pub fn follow_dealer(edit played: Shift) {
  for (coin, aim) in copy played.order.drops {
    expect played.play(:drop_coin(coin, aim))
    finish_push(edit played)
  }

  expect played.game.receipt()?.is_exact() == true
}

// Any coin that's in stock, and any aim. A player like this lasts about 14 drops.
pub fn random_drop(played: Shift, edit rng: random.Rng) -> (Coin, Aim) {
  coins = played.game.books.stock
  (coins[rng.below(coins.size)], rng.between(0, 440))
}

// The moves of a whole shift, in which the first `careful` customers are paid in par. Then the
// largest coins go down the middle, which may pay another exactly by luck.
pub fn whole_shift(number: ShiftNumber, careful: Int) -> List<Move> {
  var played = Shift(number)
  while played.game.phase == :aiming {
    if played.game.customer() < careful {
      follow_dealer(edit played)
    } else {
      largest = played.game.books.stock.last() else panic("nobody aims without a coin")
      expect played.play(:drop_coin(largest, 220))
    }

    played.skip_ahead()
  }

  played.moves
}

// Each coin goes at the aim that has the same place in its list.
pub fn drops_of(coins: [Coin], aims: [Aim]) -> List<Move> {
  List.filled_by(coins.size, i => Move.drop_coin(coins[i], aims[i]))
}

// These end shift 1 by running out of coins. The last is a half at 100, which settles an order.
pub fn every_coin() -> List<Move> {
  aims: List<Aim> = [140, 400, 380, 200, 20, 220, 140, 280, 200, 380, 380, 220]
    + [100, 300, 20, 240, 60, 300, 420, 20, 60, 400, 420, 100]
  drops_of(Shift(1).game.books.stock, aims)
}

// These end a fresh shift 1, by breaking its reserve.
pub const two_halves: List<Move> = [:drop_coin(:half, 220), :drop_coin(:half, 220)]

// These moves leave a shift as it began, but with no second chance.
pub fn spend_chances() -> List<Move> {
  List.filled_by(6, i => if i % 2 == 0 { Move.drop_coin(:penny, 220) } else { Move.second_chance })
}
