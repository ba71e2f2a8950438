import ./shelf { edge }

test "a dealt shelf is still, crowded to its edge, and clear where the coins land" {
  dealt = crowded_shelf(each(1..=12))
  expect dealt.is_still() and dealt.pieces.size >= 30
  expect dealt.pieces.count(piece => piece.disk.y + piece.disk.radius > edge) >= 2
  expect dealt.pieces.all(piece => piece.disk.y - piece.disk.radius > reach - 0.5)
}

test "a shift's number decides its shelf" {
  expect crowded_shelf(7) == crowded_shelf(7)
  expect crowded_shelf(7) != crowded_shelf(8)
}

test "every order is the sum of some coins on the shelf" {
  number = each(1..=6)
  dealt = crowded_shelf(number)
  var sums = Set.of([0])
  for piece in dealt.pieces.filter(piece => piece.disk.y > edge - 100.0) {
    for sum in copy sums { sums.add(sum + piece.coin.cents) }
  }

  for customer in 0..8 { expect sums.has(order(dealt, number, customer)) }
}
