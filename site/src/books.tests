fn books_with(change: [Coin]) -> Books {
  var books = Books([:dime, :penny, :dime], 20)
  books.add_change(change)
  books
}

test "only a coin that's in stock can be withdrawn" {
  var books = books_with([])
  expect books.withdraw(:dime) and books.withdraw(:dime)
  expect not books.withdraw(:dime)
  expect books.stock == [:penny]
}

test "exact change earns a tip" {
  var books = books_with([:quarter, :penny])
  expect books.settle(26) == Receipt { owed: 26, paid: 26, charge: 0, tip: 5 }
  expect (books.reserve, books.house, books.paid_out) == (25, 0, 21)
}

test "a customer who was helped keeps all that fell, and an excess is charged as usual" {
  owed = each(26, 20)
  var books = books_with([:quarter, :penny])
  expect not books.settle(owed, is_helped: true).has_star()
  expect (books.reserve, books.house, books.paid_out) == (owed - 6, 26 - owed, 26)
}

test "a tip is no more than the customer was given" {
  var books = books_with([:penny, :penny])
  expect books.settle(2).tip == 2
}

test "an excess moves from the reserve to the house" {
  var books = books_with([:quarter, :dime])
  expect books.settle(26) == Receipt { owed: 26, paid: 35, charge: 9, tip: 0 }
  expect (books.reserve, books.house, books.paid_out) == (11, 9, 35)
}

test "the reserve covers an excess of all that it has, and not a cent more" {
  owed = each(5, 4)
  var books = books_with([:quarter])
  expect books.settle(owed).is_covered() == (owed == 5)
  expect (books.reserve, books.house) == (0, 20)
}
