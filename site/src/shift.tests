import random
import ./books { Receipt }
import ./game { Ending }
import ./sample_games { every_coin, finish_push, random_drop, whole_shift }
import ./shelf { brake_tick }

// This is here because only this module's tests can build a Shift.
pub fn with_pre_bonus_moves(played: Shift, count: Size) -> Shift {
  Shift { ..played, pre_bonus_moves: count }
}

// Counts the money afresh, with none of the game's own sums or tables.
fn count_money(state: Game) -> Int {
  var total = state.books.paid_out + state.books.house + state.books.reserve
  for coin in state.shelf.pieces.map(piece => piece.coin) + state.books.stock + state.books.change {
    total += [1, 5, 10, 25, 50][Int(coin)]
  }

  total
}

fn deepest_overlap(pieces: [Piece]) -> F64 {
  var deepest = 0.0
  for i, a in pieces {
    for b in pieces[..i] {
      distance = (a.disk.x - b.disk.x).hypot(a.disk.y - b.disk.y)
      deepest = max(deepest, a.coin.radius + b.coin.radius - distance)
    }
  }

  deepest
}

fn play_and_check(edit played: Shift, move: Move) {
  total = count_money(played.game)
  _ = played.play(move)
  while played.game.phase == :pushing {
    _ = played.tick()
    expect count_money(played.game) == total
    expect played.game.shelf.stroke != brake_tick
  }

  pieces = played.game.shelf.pieces
  expect deepest_overlap(pieces) < 1.0
  expect pieces.all(piece => piece.coin.radius <= piece.disk.x <= 440.0 - piece.coin.radius)
  played.call_next()
}

test "after any moves the money adds up, and the coins stop by themselves without overlapping" (
  number: ShiftNumber,
  moves: [Move; 6],
) {
  set_time_limit(120s)
  var played = Shift(number)
  for move in moves { play_and_check(edit played, move) }
}

test "a shift comes to an end even if every coin goes down the same lane" {
  aim = each(0, 150, 440)
  var played = Shift(each(1, 2))
  while played.game.phase == :aiming {
    play_and_check(edit played, :drop_coin(played.game.books.stock[0], aim))
  }

  expect played.game.phase is :over(_)
  expect replay(played.number, played.moves) == played
}

test "there are three peeks, and each lasts for one drop" {
  var played = Shift(1)
  for left in [2, 1, 0] {
    expect played.play(:peek) and not played.play(:peek)
    expect played.is_peeking() and played.peeks_left() == left
    play_and_check(edit played, :drop_coin(:dime, 220))
    expect not played.is_peeking()
  }

  expect played.game.phase == :aiming and not played.play(:peek)
}

test "a replay gives the same shift, though moves were tried while the wall was out" (
  number: ShiftNumber,
  seed: Int,
) {
  set_time_limit(120s)
  var played = Shift(number), rng = random.new(seed)
  drops = rng.between(1, 24)
  for _ in 0..drops {
    if played.game.phase is :over(_) { break }
    if rng.below(3) == 0 { _ = played.play(:peek) }
    (coin, aim) = random_drop(played, edit rng)
    expect played.play(:drop_coin(coin, aim))
    while played.game.phase == :pushing {
      expect not played.play(:peek) and not played.play(:drop_coin(coin, aim))
      _ = played.tick()
    }

    played.call_next()
  }

  expect replay(number, played.moves) == played
}

test "a replay leaves out the moves that the rules refuse" {
  half = Move.drop_coin(:half, 420)
  replayed = replay(1, [:peek, :peek, half, half, half, :peek])
  expect replayed.moves == [:peek, half, half, :peek]
}

test "a second chance goes back to the customer of the latest drop, who may have left" {
  var played = replay(1, [:drop_coin(:nickel, 220)])
  expect played.play(:drop_coin(:nickel, 20)) and not played.play(:second_chance)
  finish_push(edit played)
  expect played.game.phase == :settled
  if each(false, true) { played.call_next() }

  expect played.play(:second_chance)
  expect played.game == Shift(1).game and played.order == Shift(1).order
}

test "a second chance reopens a game after each kind of ending" {
  set_time_limit(120s)
  (ending, moves) = each(
    (Ending.all_served, whole_shift(1, 8)),
    (Ending.reserve_broken, whole_shift(1, 2)),
    (Ending.out_of_coins, every_coin()),
  )

  var played = replay(1, moves)
  ended = copy played.game
  expect ended.phase == :over(ending) and played.play(:second_chance)
  expect played.game.phase == :aiming and played.game.receipts == ended.receipts[..ended.customer()]

  for move in moves[moves.size - ended.drops_made..] { play_and_check(edit played, move) }
  expect played.game == ended
}

test "there are three second chances, each needs a new drop, and none gives back a peek" {
  var played = Shift(1)
  for left in [2, 1, 0] {
    expect not played.play(:second_chance)
    play_and_check(edit played, :drop_coin(:nickel, 220))
    expect played.play(:peek) and played.play(:second_chance) and not played.is_peeking()
    expect (played.chances_left(), played.peeks_left()) == (left, left)
  }

  play_and_check(edit played, :drop_coin(:nickel, 220))
  expect not played.play(:second_chance) and not played.play(:peek)
}

// Watches the attendant, trying every move at every tick, and returns how many drops it took.
fn watch_attendant(edit played: Shift) -> Int {
  coins = played.game.books.stock.size
  expect played.play(:show_me)
  while played.game.receipt() is none {
    for move in [
      :drop_coin(played.game.books.stock.first() else :dime, 220),
      Move.peek,
      :second_chance,
      :show_me,
    ] {
      expect not played.play(move)
    }

    played.attend()
    expect played.game.phase == :pushing
    _ = played.tick()
  }

  coins - played.game.books.stock.size
}

test "however the shift has gone so far, the attendant pays exactly, in par, for no reward" (
  number: ShiftNumber,
  seed: Int,
) {
  set_time_limit(120s)
  var played = Shift(number), rng = random.new(seed)
  while played.game.phase == :aiming {
    if played.allows(:show_me) and rng.below(2) == 0 {
      before = copy played.game
      expect watch_attendant(edit played) == played.order.drops.size
      expect played.game.books.paid_out == before.books.paid_out + before.owed
      expect (played.game.stars(), played.game.books.reserve)
        == (before.stars(), before.books.reserve)
    } else {
      (coin, aim) = random_drop(played, edit rng)
      expect played.play(:drop_coin(coin, aim))
    }

    played.skip_ahead()
  }
}

test "a customer stays helped through second chances, and counts once even if never served" {
  var played = replay(1, [:show_me, :second_chance, :show_me, :second_chance])
  expect played.game.helped_count() == 1 and played.game.receipts.is_empty()
  play_and_check(edit played, :drop_coin(:nickel, 220))
  expect not played.play(:show_me) and played.play(:second_chance)

  play_and_check(edit played, :drop_coin(:nickel, 40))
  expect played.game.receipts
    == [Receipt { owed: 25, paid: 25, charge: 0, tip: 0, is_helped: true }]
  expect played.game.helped_count() == 1 and not played.game.is_helped
}
