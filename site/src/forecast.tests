import random
import ./sample_games { random_drop }
import ./shift { ShiftNumber }

test "the guide stops short of a whole push, and leaves out the coins that stay put" {
  var column = Shelf()
  column.place(:nickel, (200.0, 327.0))
  column.place(:quarter, (200.0, 268.0))
  column.place(:half, (200.0, 197.0))
  column.place(:half, (200.0, 119.0))
  column.place(:dime, (400.0, 329.0))
  _ = column.finish_stroke()

  guide = foresee(column, :quarter, 200, :guide)
  expect guide.cents == 5
  expect guide.shoves.filter(it => it.teeters()).map(it => it.piece.coin) == [:quarter]
  expect guide.shoves.map(it => (it.piece.coin, it.falls))
    == [(:quarter, false), (:half, false), (:half, false), (:nickel, true)]

  // The wall's last place before 70 is 68.4, which is 11.6 short of its reach.
  expect guide.shoves[0].to.y.is_near(268.0 + 64.0 - 11.6, 0.2)
  expect foresee(column, :quarter, 200, :peek).cents == 30
}

// Makes a drop for real, and compares it with both forecasts, coin by coin.
fn drop_and_compare(edit played: Shift, coin: Coin, aim: Aim) {
  before = copy played.game.shelf.pieces
  guide = foresee(played.game.shelf, coin, aim, :guide)
  peek = foresee(played.game.shelf, coin, aim, :peek)
  var fallen = List<Piece>()
  expect played.play(:drop_coin(coin, aim))
  while played.game.phase == :pushing { fallen.append(played.tick()) }

  ids = fallen.map(piece => piece.id)
  expect guide.shoves.all(it => not it.falls or ids.has(it.piece.id))
  expect peek.shoves.filter(it => it.falls).map(it => it.piece.id) == ids
  expect guide.cents <= peek.cents and peek.cents == value(fallen)

  // The caption's amount is that of the ringed coins, and a peek leaves none in doubt.
  expect guide.cents == guide.shoves.filter(it => it.falls).sum(it => it.piece.coin.cents)
  expect not peek.shoves.any(it => it.teeters())

  // A peek's arrows run from where each coin was to where it ended, and the rest didn't move.
  after = Map.of(played.game.shelf.pieces + fallen, piece => (piece.id, piece.disk))
  for piece in before {
    shown = peek.shoves.first_where(it => it.piece == piece)?.to else piece.disk
    real = after.get(piece.id) else panic("a coin has vanished")
    expect (shown.x, shown.y) == (real.x, real.y)
  }
}

test "the guide never promises more than falls, and a peek promises just what does" (
  number: ShiftNumber,
  coin: Coin,
  aim: Aim,
) {
  set_time_limit(120s)
  var played = Shift(number)
  drop_and_compare(edit played, coin, aim)
}

test "the forecasts come true on every drop of a shift" (number: ShiftNumber, seed: Int) {
  set_time_limit(180s)
  var played = Shift(number), rng = random.new(seed)
  while played.game.phase == :aiming {
    (coin, aim) = random_drop(played, edit rng)
    drop_and_compare(edit played, coin, aim)
    played.call_next()
  }
}
