fn books_with(change: [Coin], house: Size = 0) -> Books {
  var books = Books([:dime, :penny, :dime], 20, house)
  books.add_change(change)
  books
}

test "only a coin that's in stock can be withdrawn" {
  var books = books_with([])
  expect books.withdraw(:dime) and books.withdraw(:dime)
  expect not books.withdraw(:dime)
  expect books.stock == [:penny]
}

test "exact change earns a tip" {
  var books = books_with([:quarter, :penny])
  expect books.settle(26) == Receipt { owed: 26, paid: 26, charge: 0, tip: 5 }
  expect (books.reserve, books.house, books.paid_out) == (25, 0, 21)
}

test "a customer who was helped keeps all that fell, and an excess is charged as usual" {
  owed = each(26, 20)
  var books = books_with([:quarter, :penny])
  expect not books.settle(owed, is_helped: true).has_star()
  expect (books.reserve, books.house, books.paid_out) == (owed - 6, 26 - owed, 26)
}

test "a star within par earns a bonus from the house, and the customer keeps as much as ever" {
  var books = books_with([:quarter, :penny], house: 12)
  expect books.settle(26, took_par_or_fewer: true)
    == Receipt { owed: 26, paid: 26, charge: 0, tip: 5, bonus: 5, is_star_in_par: true }
  expect (books.reserve, books.house, books.paid_out) == (30, 7, 21)
}

test "there's no bonus for an excess, for help or for going over par" {
  (owed, is_helped, took_par_or_fewer) =
    each((25, false, true), (26, true, true), (26, false, false))
  var books = books_with([:quarter, :penny], house: 12)
  receipt = books.settle(owed, is_helped: is_helped, took_par_or_fewer: took_par_or_fewer)
  expect receipt.bonus == 0 and not receipt.is_star_in_par and books.house == 12 + 26 - owed
}

test "the house pays a bonus only as far as it can" {
  house: Size = each(0, 3, 5)
  var books = books_with([:penny], house: house)
  expect books.settle(1, took_par_or_fewer: true).bonus == house
  expect (books.reserve, books.house, books.paid_out) == (21 + house, 0, 0)
}

test "a tip is no more than the customer was given" {
  var books = books_with([:penny, :penny])
  expect books.settle(2).tip == 2
}

test "an excess moves from the reserve to the house" {
  var books = books_with([:quarter, :dime])
  expect books.settle(26) == Receipt { owed: 26, paid: 35, charge: 9, tip: 0 }
  expect (books.reserve, books.house, books.paid_out) == (11, 9, 35)
}

test "the reserve covers an excess of all that it has, and not a cent more" {
  owed = each(5, 4)
  var books = books_with([:quarter])
  expect books.settle(owed).is_covered() == (owed == 5)
  expect (books.reserve, books.house) == (0, 20)
}

test "a receipt says how its order went" {
  (owed, is_helped, took_par_or_fewer, outcome) = each(
    (26, false, true, Outcome.star_in_par),
    (26, false, false, Outcome.star),
    (26, true, true, Outcome.exact_with_help),
    (25, false, true, Outcome.over),
    (25, true, true, Outcome.over_with_help),
  )

  var books = books_with([:quarter, :penny])
  receipt = books.settle(owed, is_helped: is_helped, took_par_or_fewer: took_par_or_fewer)
  expect receipt.outcome() == outcome
}
