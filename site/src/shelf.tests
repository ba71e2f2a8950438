fn shelf_with(coin: Coin, y: F64) -> Shelf {
  var shelf = Shelf()
  shelf.place(coin, (200.0, y))
  shelf
}

test "a coin whose center is right on the edge stays" (coin: Coin) {
  var shelf = shelf_with(coin, 330.0)
  expect shelf.finish_stroke().is_empty()
  expect shelf.cents() == coin.cents
}

test "a coin whose center is a hair past the edge falls" (coin: Coin) {
  var shelf = shelf_with(coin, 330.001)
  expect shelf.finish_stroke().map(piece => piece.coin) == [coin]
  expect shelf.cents() == 0
}

test "the wall waits for the coin, goes all the way out, and is home before the shelf is still" {
  var shelf = shelf_with(:dime, 40.0), walls = List<F64>()
  while not shelf.is_still() {
    walls.push(shelf.wall())
    _ = shelf.tick()
  }

  expect walls[14] == 0.0 and walls[39] == 40.0 and walls[64] == 80.0 and walls.last() == 0.0
  expect shelf.pieces[0].disk.y.is_near(99.0, 0.5)
}

test "a large coin pushes a column off where a small one falls short" {
  for coin in Coin.all {
    // Three halves fill 80 to 314. A penny moves the last center from 275 to 321, a quarter to 339.
    var shelf = Shelf()
    for y in [275.0, 197.0, 119.0] { shelf.place(:half, (200.0, y)) }
    shelf.place(coin, landing(coin, 200))
    expect value(shelf.finish_stroke()) == (if coin is :quarter | :half { 50 } else { 0 })
  }
}

test "a shelf isn't still while a coin is gliding, though the wall is home" {
  var shelf = shelf_with(:dime, 320.0)
  shelf.stroke = home_tick
  shelf.pieces[0].disk.dy = 8.0
  expect shelf.tick().is_empty() and not shelf.is_still()
  expect value(shelf.finish_stroke()) == 10
}

test "a shelf isn't still while a coin is sliding sideways, or is squeezed by another" {
  var sliding = shelf_with(:dime, 200.0), squeezed = shelf_with(:dime, 200.0)
  sliding.pieces[0].disk.dx = 0.05
  squeezed.place(:dime, (237.0, 200.0))
  for moving in [sliding, squeezed] {
    var shelf = Shelf { ..moving, stroke: home_tick }
    _ = shelf.tick()
    expect not shelf.is_still() and shelf.pieces[0].disk.x != 200.0
  }
}

test "the brake takes away a coin's speed, so it doesn't glide on at the next drop" {
  var shelf = shelf_with(:dime, 329.0)
  shelf.stroke = brake_tick
  shelf.pieces[0].disk.dy = 8.0
  expect shelf.tick().is_empty() and shelf.is_still()
  shelf.place(:dime, landing(:dime, 0))
  expect shelf.finish_stroke().is_empty() and shelf.pieces[0].disk.y == 329.0
}

expect landing(:half, -5) == (39.0, 40.0)
expect landing(:dime, 440) == (421.0, 40.0)
