// What a drop would do. It's found by making the drop on a copy of the shelf.
import ./coins { Coin }
import ./physics { Disk }
import ./shelf { Piece, Shelf, edge, landing, reach, value }

// The guide shows most of a push, and leaves the last nudge to the player's eye. A peek shows all.
pub type Sight = guide | peek

const last_nudge = 10.0

// A coin that would move, and where it would get to.
pub data Shove { piece: Piece, to: Disk, falls: Bool }

// A coin that's still advancing this near the edge may go over with the last nudge.
pub fn Shove.teeters(self) -> Bool { not @falls and @to.dy > 0.0 and @to.y + last_nudge > edge }

pub data Forecast { shoves: List<Shove>, cents: Int }

pub fn foresee(take trial: Shelf, coin: Coin, aim: Int, sight: Sight) -> Forecast {
  before = Map.of(trial.pieces, piece => (piece.id, piece))
  trial.place(coin, landing(coin, aim))

  var fallen = List<Piece>()
  while not trial.is_still() and (sight == :peek or trial.wall() <= reach - last_nudge) {
    fallen.append(trial.tick())
  }

  shoves = (trial.pieces + fallen).filter_map(after => shove(try before.get(after.id), after))
  Forecast { shoves, cents: value(fallen) }
}

fn shove(before: Piece, after: Piece) -> Shove? {
  if (after.disk.x, after.disk.y) == (before.disk.x, before.disk.y) { return none }
  Shove { piece: before, to: after.disk, falls: after.is_past_edge() }
}
