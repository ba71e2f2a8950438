// A shift is one game, dealt from its number. Its list of moves is enough to play it again.
import json { Json }
import ./coins { Coin }
import ./dealer
import ./game { Game }
import ./shelf { Aim, Piece }

pub const opening_reserve = 35
pub const peeks_per_shift = 3

pub type ShiftNumber = Int where 1 <= it <= 9999

pub type Move = drop_coin(coin: Coin, aim: Aim) | peek
pub Move is Json

pub type Shift {
  pub readonly number: ShiftNumber,
  pub readonly game: Game,
  pub readonly order: dealer.Order,
  pub readonly moves: List<Move> = [],
}

table opening_count(coin: Coin) -> Size {
  :penny   => 7
  :nickel  => 6
  :dime    => 6
  :quarter => 3
  :half    => 2
}

pub fn Shift.new(number: ShiftNumber) -> Shift {
  dealt = dealer.crowded_shelf(number)
  stock = Coin.all.flat_map(coin => List.filled(opening_count(coin), coin))
  order = dealer.order(dealt, stock, number, 0)
  Shift { number, game: Game(dealt, stock, opening_reserve, order.owed), order }
}

// Returns false, and changes nothing, if the move isn't allowed now.
pub fn Shift.play(edit self, move: Move) -> Bool {
  claim @game.total() == old @game.total()
  claim result or identical(self, old self)

  is_allowed = match move {
    :drop_coin(coin, aim) => @game.drop_coin(coin, aim)
    :peek => @can_peek()
  }

  if is_allowed { @moves.push(move) }
  is_allowed
}

pub fn Shift.tick(edit self) -> List<Piece> {
  claim @game.total() == old @game.total()

  @game.tick()
}

pub fn Shift.call_next(edit self) {
  claim @game.total() == old @game.total()

  if @game.phase != :settled { return }
  @order = dealer.order(@game.shelf, @game.books.stock, @number, @game.receipts.size)
  @game.call_next(@order.owed)
}

// Runs on at once to where the player can move again, or to the end of the shift.
pub fn Shift.skip_ahead(edit self) {
  claim @game.total() == old @game.total()

  while @game.phase == :pushing { _ = @tick() }
  @call_next()
}

pub fn replay(number: ShiftNumber, moves: [Move]) -> Shift {
  var replayed = Shift(number)
  for move in moves {
    if replayed.play(move) { replayed.skip_ahead() }
  }

  replayed
}

pub fn Shift.peeks_left(self) -> Int { peeks_per_shift - @moves.count(move => move == :peek) }

// A peek lasts until the next coin is dropped.
pub fn Shift.is_peeking(self) -> Bool { @moves.last() == :peek }

pub fn Shift.can_peek(self) -> Bool {
  @game.phase == :aiming and @peeks_left() > 0 and not @is_peeking()
}
