// One column stands at x = 200: two halves, a quarter, and a nickel whose center is at 327.
// A dime dropped behind it pushes off the nickel, and a half pushes off the quarter too.
fn column_game(owed: Owed, reserve: Size = 20, stock: [Coin] = [:dime, :half, :penny]) -> Game {
  var column = Shelf()
  column.place(:nickel, (200.0, 327.0))
  column.place(:quarter, (200.0, 268.0))
  column.place(:half, (200.0, 197.0))
  column.place(:half, (200.0, 119.0))
  _ = column.finish_stroke()
  Game(column, stock, reserve, 40, owed)
}

fn play(edit game: Game, coin: Coin, aim: Int = 200, par: Int = 0) {
  expect game.drop_coin(coin, aim)
  while game.phase == :pushing { _ = game.tick(par) }
}

test "an order that has been met isn't settled until the shelf stops" {
  var game = column_game(5, reserve: 40)
  expect game.drop_coin(:half, 200)
  while game.books.change.is_empty() { _ = game.tick(0) }
  expect game.books.change == [:nickel] and game.receipts.is_empty()

  while game.phase == :pushing { _ = game.tick(0) }
  expect game.receipt() == Receipt { owed: 5, paid: 30, charge: 25, tip: 0 }
  expect game.books.reserve == 15 and game.phase == :settled
}

test "change builds up over several drops" {
  var game = column_game(30)
  play(edit game, :dime)
  expect game.phase == :aiming and game.books.change == [:nickel]
  play(edit game, :penny)
  expect game.receipt() == Receipt { owed: 30, paid: 30, charge: 0, tip: 5 }
}

test "two drops earn a bonus if par is two or more, and not if it's one or there's none" {
  (par, bonus) = each((0, 0), (1, 0), (2, 5), (3, 5))
  var game = column_game(30)
  play(edit game, :dime, par: par)
  expect game.books.reserve == 20
  play(edit game, :penny, par: par)
  expect (game.books.reserve, game.books.house) == (25 + bonus, 40 - bonus)
}

test "no coin can be dropped while the wall moves, or before the next customer is called" {
  var game = column_game(5)
  expect game.drop_coin(:dime, 200) and not game.drop_coin(:penny, 200)
  while game.phase == :pushing { _ = game.tick(0) }
  expect not game.drop_coin(:penny, 200)
  expect game.customer() == 0
  game.call_next(25)
  game.call_next(99)
  expect game.customer() == 1 and game.owed == 25 and game.receipt() is none
}

test "an excess that the reserve can't cover ends the game" {
  reserve = each(24, 25)
  var game = column_game(5, reserve: reserve)
  play(edit game, :half)
  expect game.books.reserve == 0
  expect game.phase == (if reserve == 25 { :settled } else { :over(:reserve_broken) })
}

test "the game ends when the last coin has been dropped" {
  var game = column_game(30, stock: [:dime])
  play(edit game, :dime)
  expect game.phase == :over(:out_of_coins) and game.books.change == [:nickel]
}

test "serving the last customer with the last coin is a win" {
  var game = column_game(5, stock: [:dime])
  game.receipts = List.filled(7, Receipt { owed: 1, paid: 1, charge: 0, tip: 1 })
  play(edit game, :dime)
  expect game.phase == :over(:all_served) and game.customer() == 7
}

test "a customer who is paid with the last coin stays at the counter with their receipt" {
  var game = column_game(5, stock: [:dime])
  play(edit game, :dime)
  expect game.phase == :over(:out_of_coins)
  expect game.receipt() == Receipt { owed: 5, paid: 5, charge: 0, tip: 5 } and game.customer() == 0
}

test "a customer for whom the last coin pushes nothing off has no receipt" {
  var game = column_game(5, stock: [:dime, :penny])
  play(edit game, :dime)
  game.call_next(25)
  play(edit game, :penny, aim: 0)
  expect game.phase == :over(:out_of_coins) and game.books.change.is_empty()
  expect game.receipt() is none and game.customer() == 1
}

test "a broken reserve is the ending, even on the last customer and the last coin" {
  var game = column_game(5, reserve: 24, stock: [:half])
  game.receipts = List.filled(7, Receipt { owed: 1, paid: 1, charge: 0, tip: 1 })
  play(edit game, :half)
  expect game.phase == :over(:reserve_broken) and game.customer() == 7
}
