import ./physics { Disk }

test "each coin lands once, and comes to rest inside the tray" (change: List<Coin>) {
  var filled = Tray {}, landed = List<Coin>()
  for id, coin in change {
    filled.add(Piece { id, coin, disk: Disk { x: 400.0, y: 331.0, radius: coin.radius } })
  }

  for _ in 0..90 { landed.append(filled.tick()) }
  expect landed == change
  expect filled.fallen.all(it => 26.0 < it.at.x < 574.0 and it.at.y.is_near(563.0, 0.1))
}
