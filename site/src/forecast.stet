// What a drop would do. It's found by making the drop on a copy of the shelf.
import ./coins { Coin }
import ./physics { Disk }
import ./shelf { Piece, Shelf, landing, reach, value }

// The player always sees the first half of the coin's shove, and a peek shows all of it.
pub type Sight = half_way | all_the_way

// A coin that would move, and where it would get to.
pub data Shove { piece: Piece, to: Disk, falls: Bool }

pub data Forecast { shoves: List<Shove>, cents: Int }

pub fn foresee(take trial: Shelf, coin: Coin, aim: Int, sight: Sight) -> Forecast {
  before = Map.of(trial.pieces, piece => (piece.id, piece))
  trial.place(coin, landing(coin, aim))

  // A coin goes into the pile by its own width, so it's half way in with a radius left to go.
  var fallen = List<Piece>()
  while not trial.is_still() and (sight == :all_the_way or trial.wall() <= reach - coin.radius) {
    fallen.append(trial.tick())
  }

  shoves = (trial.pieces + fallen).filter_map(after => shove(try before.get(after.id), after))
  Forecast { shoves, cents: value(fallen) }
}

fn shove(before: Piece, after: Piece) -> Shove? {
  if (after.disk.x, after.disk.y) == (before.disk.x, before.disk.y) { return none }
  Shove { piece: before, to: after.disk, falls: after.is_past_edge() }
}
