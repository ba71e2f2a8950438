import ./shelf { edge }

test "a dealt shelf is still, crowded to its edge, and clear where the coins land" {
  dealt = crowded_shelf(each(1..=12))
  expect dealt.is_still() and dealt.pieces.size >= 30
  expect dealt.pieces.count(piece => piece.disk.y + piece.disk.radius > edge) >= 2
  expect dealt.pieces.all(piece => piece.disk.y - piece.disk.radius > reach - 0.5)
}

test "a shift's number decides its shelf" {
  expect crowded_shelf(7) == crowded_shelf(7)
  expect crowded_shelf(7) != crowded_shelf(8)
}

test "the last resort is a penny, if nothing can be pushed off" {
  expect order(Shelf(), [:dime], 1, 7) == Order { owed: 1, drops: [] }
}
