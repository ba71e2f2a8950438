import ./sample_games { follow_dealer, random_drop }
import ./shelf { brake_tick, edge }
import ./shift { Shift, ShiftNumber }

test "a dealt shelf is still, crowded to its edge, and clear where the coins land" {
  dealt = crowded_shelf(each(1..=12))
  expect dealt.is_still() and dealt.pieces.size >= 30
  expect dealt.pieces.count(piece => piece.disk.y + piece.disk.radius > edge) >= 2
  expect dealt.pieces.all(piece => piece.disk.y - piece.disk.radius > reach - 0.5)
}

test "a shift's number decides its shelf" {
  expect crowded_shelf(7) == crowded_shelf(7)
  expect crowded_shelf(7) != crowded_shelf(8)
}

test "the dealer's own drops pay all eight customers exactly, and the house has a bonus for each" {
  set_time_limit(120s)
  var played = Shift(each(1..=20))
  while played.game.phase == :aiming {
    follow_dealer(edit played)
    played.call_next()
  }

  expect played.game.phase == :over(:all_served)
  expect played.game.receipts.all(receipt => receipt.bonus == 5) and played.game.books.house == 0
}

test "however the shift has gone so far, the next order can be paid in par" (
  number: ShiftNumber,
  seed: Int,
) {
  set_time_limit(120s)
  var played = Shift(number), rng = random.new(seed), checked = -1
  while played.game.phase == :aiming {
    if played.game.customer() > checked and not played.order.drops.is_empty() {
      checked = played.game.customer()
      expect played.order.drops.size <= 3
      var trial = copy played
      follow_dealer(edit trial)
    }

    (coin, aim) = random_drop(played, edit rng)
    expect played.play(:drop_coin(coin, aim))
    played.skip_ahead()
  }
}

// These are all the shifts in which the dealer's random plans miss for the first customer.
test "the first order can be paid though no random rehearsal pushed anything off" {
  number: ShiftNumber =
    each(692, 1373, 1805, 1928, 2340, 2847, 3027, 3320, 3592, 4842, 6244, 6476, 7698, 8009, 9003)
  var played = Shift(number)
  follow_dealer(edit played)
}

test "par leaves out the drops that would come after the order is paid" {
  var played = Shift(1), pars = List<Int>()
  while played.game.phase == :aiming {
    pars.push(played.order.drops.size)
    follow_dealer(edit played)
    played.call_next()
  }

  expect pars == [1, 1, 1, 1, 2, 3, 2, 3]
  expect played.game.receipts[..2].map(receipt => receipt.owed) == [25, 61]
}

test "the last resort is a penny, if nothing can be pushed off" {
  expect order(Shelf(), [:dime], 1, 7) == Order { owed: 1, drops: [] }
}

// A search of random drops found this. It takes one more half than a player has.
test "a wedged dime that would tremble forever is stopped by the brake" {
  var pile = crowded_shelf(176)
  coins: List<Coin> = [:nickel, :half, :nickel, :nickel, :nickel, :half, :quarter, :penny, :half]
  for i, aim in [0, 185, 415, 5, 295, 340, 20, 275, 120] {
    _ = pile.finish_stroke()
    pile.place(coins[i], landing(coins[i], aim))
  }

  for _ in 0..brake_tick { _ = pile.tick() }
  expect pile.pieces.filter(piece => piece.disk.dx != 0.0).map(piece => piece.coin) == [:dime]
  expect pile.pieces.all(piece => piece.disk.dx.hypot(piece.disk.dy) < 0.05)

  expect pile.tick().is_empty() and pile.is_still()
  expect pile.pieces.all(piece => piece.disk.dx == 0.0 and piece.disk.dy == 0.0)
}
