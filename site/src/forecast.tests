import ./shelf { Aim }
import ./shift { Shift, ShiftNumber }

test "the guide stops short of a whole push, and leaves out the coins that stay put" {
  var column = Shelf()
  column.place(:nickel, (200.0, 327.0))
  column.place(:quarter, (200.0, 268.0))
  column.place(:half, (200.0, 197.0))
  column.place(:half, (200.0, 119.0))
  column.place(:dime, (400.0, 329.0))
  _ = column.finish_stroke()

  guide = foresee(column, :quarter, 200, :guide)
  expect guide.cents == 5
  expect guide.shoves.filter(it => it.teeters()).map(it => it.piece.coin) == [:quarter]
  expect guide.shoves.map(it => (it.piece.coin, it.falls))
    == [(:quarter, false), (:half, false), (:half, false), (:nickel, true)]

  // The wall's last place before 70 is 68.4, which is 11.6 short of its reach.
  expect guide.shoves[0].to.y.is_near(268.0 + 64.0 - 11.6, 0.2)
  expect foresee(column, :quarter, 200, :peek).cents == 30
}

test "the guide never promises more than falls, and a peek promises just what does" (
  number: ShiftNumber,
  coin: Coin,
  aim: Aim,
) {
  set_time_limit(120s)
  var played = Shift(number), fallen = List<Piece>()
  guide = foresee(played.game.shelf, coin, aim, :guide)
  peek = foresee(played.game.shelf, coin, aim, :peek)
  expect played.play(:drop_coin(coin, aim))
  while played.game.phase == :pushing { fallen.append(played.tick()) }

  ids = fallen.map(piece => piece.id)
  expect guide.shoves.all(it => not it.falls or ids.has(it.piece.id))
  expect peek.shoves.filter(it => it.falls).map(it => it.piece.id) == ids
  expect guide.cents <= peek.cents and peek.cents == value(fallen)
}
