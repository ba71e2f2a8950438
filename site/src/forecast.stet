// What a drop would do. It's found by making the drop on a copy of the shelf.
import ./coins { Coin }
import ./physics { Disk }
import ./shelf { Aim, Piece, Shelf, edge, landing, reach, value }
import ./shift { Shift }

// The guide shows most of a push, and leaves the last nudge to the player's eye. A peek shows all.
pub type Sight = guide | peek

const last_nudge = 10.0

// A coin that would move, and where it would get to.
pub data Shove { piece: Piece, to: Disk, falls: Bool }

// A coin that's still advancing this near the edge may go over with the last nudge.
pub fn Shove.teeters(self) -> Bool { not @falls and @to.dy > 0.0 and @to.y + last_nudge > edge }

pub data Forecast { shoves: List<Shove>, cents: Int }

// What the coins with dotted rings are worth.
pub fn Forecast.on_brink(self) -> Int {
  claim result == @shoves.sum(it => if it.teeters() { it.piece.coin.cents } else { 0 })
  claim result >= 0 and (result > 0) == @shoves.any(it => it.teeters())

  @shoves.filter(it => it.teeters()).sum(it => it.piece.coin.cents)
}

pub fn foresee(take trial: Shelf, coin: Coin, aim: Int, sight: Sight) -> Forecast {
  spec dropped = (old trial).after_drop(coin, aim)

  // The guide never promises more than falls, and a peek promises just what does.
  claim if sight == :peek {
    result.cents == dropped.cents_to_fall()
  } else {
    0 <= result.cents <= dropped.cents_to_fall()
  }

  // The guide marks only coins that are on the shelf, and one with a solid ring does fall.
  claim every marked in result.shoves {
    any piece in (old trial).pieces { identical(piece, marked.piece) }
  }

  claim every ringed in result.shoves {
    if ringed.falls {
      any piece in dropped.will_fall() { piece.id == ringed.piece.id }
    }
  }

  // A peek leaves no coin in doubt.
  claim every marked in result.shoves { sight == :guide or not marked.teeters() }

  before = Map.of(trial.pieces, piece => (piece.id, piece))
  trial.place(coin, landing(coin, aim))

  var fallen = List<Piece>()
  while not trial.is_still() and (sight == :peek or trial.wall() <= reach - last_nudge) {
    invariant identical(fallen + trial.will_fall(), dropped.will_fall())
    invariant every piece in fallen { piece.is_past_edge() }

    fallen.append(trial.tick())
  }

  shoves = (trial.pieces + fallen).filter_map(after => shove(try before.get(after.id), after))
  Forecast { shoves, cents: value(fallen) }
}

fn shove(before: Piece, after: Piece) -> Shove? {
  if (after.disk.x, after.disk.y) == (before.disk.x, before.disk.y) { return none }
  Shove { piece: before, to: after.disk, falls: after.is_past_edge() }
}

// Nothing calls this. It makes a real drop as the page does, to prove that the forecasts come true.
pub fn forecasts_come_true(take played: Shift, coin: Coin, aim: Aim) -> Bool {
  claim result

  guide = foresee(played.game.shelf, coin, aim, :guide)
  peek = foresee(played.game.shelf, coin, aim, :peek)
  spec dropped = played.game.shelf.after_drop(coin, aim)
  prove peek.cents == dropped.cents_to_fall()
  if not played.play(:drop_coin(coin, aim)) { return true }
  prove identical(played.game.shelf, dropped)

  var fallen = List<Piece>()
  while played.game.phase == :pushing {
    invariant identical(fallen + played.game.shelf.will_fall(), dropped.will_fall())

    fallen.append(played.tick())
  }

  guide.cents <= value(fallen) and peek.cents == value(fallen)
}
