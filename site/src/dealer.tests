import ./shelf { brake_tick, edge }

test "a dealt shelf is still, crowded to its edge, and clear where the coins land" {
  dealt = crowded_shelf(each(1..=12))
  expect dealt.is_still() and dealt.pieces.size >= 30
  expect dealt.pieces.count(piece => piece.disk.y + piece.disk.radius > edge) >= 2
  expect dealt.pieces.all(piece => piece.disk.y - piece.disk.radius > reach - 0.5)
}

test "a shift's number decides its shelf" {
  expect crowded_shelf(7) == crowded_shelf(7)
  expect crowded_shelf(7) != crowded_shelf(8)
}

test "the last resort is a penny, if nothing can be pushed off" {
  expect order(Shelf(), [:dime], 1, 7) == Order { owed: 1, drops: [] }
}

// A search of random drops found this. It takes one more half than a player has.
test "a wedged dime that would tremble forever is stopped by the brake" {
  var pile = crowded_shelf(176)
  coins: List<Coin> = [:nickel, :half, :nickel, :nickel, :nickel, :half, :quarter, :penny, :half]
  for i, aim in [0, 185, 415, 5, 295, 340, 20, 275, 120] {
    _ = pile.finish_stroke()
    pile.place(coins[i], landing(coins[i], aim))
  }

  for _ in 0..brake_tick { _ = pile.tick() }
  expect pile.pieces.filter(piece => piece.disk.dx != 0.0).map(piece => piece.coin) == [:dime]
  expect pile.pieces.all(piece => piece.disk.dx.hypot(piece.disk.dy) < 0.05)

  expect pile.tick().is_empty() and pile.is_still()
  expect pile.pieces.all(piece => piece.disk.dx == 0.0 and piece.disk.dy == 0.0)
}
