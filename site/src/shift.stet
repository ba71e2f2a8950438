// A shift is one game, dealt from its number. Its list of moves is enough to play it again.
import json { Json }
import ./coins { Coin }
import ./dealer
import ./game { Game }
import ./shelf { Aim, Piece }

pub const opening_reserve = 35
pub const peeks_per_shift = 3
pub const chances_per_shift = 3

pub type ShiftNumber = Int where 1 <= it <= 9999

pub type Move = drop_coin(coin: Coin, aim: Aim) | peek | second_chance | show_me
pub Move is Json

// How things stood when a customer stepped up. It's taken just before their first drop, so it keeps
// the mark of any help that they've had.
data Checkpoint { game: Game, order: dealer.Order }

pub type Shift {
  pub readonly number: ShiftNumber,
  pub readonly game: Game,
  pub readonly order: dealer.Order,
  pub readonly moves: List<Move> = [],
  // This is for the customer of the latest drop. A second chance uses it up.
  checkpoint: Checkpoint? = none,
}
  // The par that's shown belongs to the order that's being paid.
  claim @game.owed == @order.owed
  // The reserve starts at 35¢, and nothing but tips and charges changes it.
  claim @game.books.reserve == 35 + @game.receipts.sum(receipt => receipt.tip - receipt.charge)
  // Every coin that has left the stock is in the list of moves, which is what gets saved.
  claim @game.books.stock.size >= 24 - @moves.count(move => move is :drop_coin(_, _))
  claim if not @moves.has(:second_chance) {
    @game.books.stock.size == 24 - @moves.count(move => move is :drop_coin(_, _))
  }
  claim @moves.count(move => move == :peek) <= 3
  claim @moves.count(move => move == :second_chance) <= 3
  claim every method {
    @number == old @number and @game.total() == old @game.total()
  }

table opening_count(coin: Coin) -> Size {
  :penny   => 7
  :nickel  => 6
  :dime    => 6
  :quarter => 3
  :half    => 2
}

pub fn Shift.new(number: ShiftNumber) -> Shift {
  claim result.number == number and result.moves.is_empty()
  claim result.game.phase == :aiming and result.game.receipts.is_empty()

  dealt = dealer.crowded_shelf(number)
  stock = Coin.all.flat_map(coin => List.filled(opening_count(coin), coin))
  order = dealer.order(dealt, stock, number, 0)
  Shift { number, game: Game(dealt, stock, opening_reserve, order.owed), order }
}

// Returns false, and changes nothing, if the move isn't allowed now.
pub fn Shift.play(edit self, move: Move) -> Bool {
  claim result or identical(self, old self)
  claim if result { @moves == old @moves + [move] }
  claim move == :second_chance or @order == old @order

  // A drop is the game's own, of that coin at that aim.
  claim if move is :drop_coin(coin, aim) {
    result == (old @game.phase == :aiming and old @game.books.stock.has(coin))
      and identical(@game, (old @game).after_drop(coin, aim))
  }

  claim if result and move is :drop_coin(coin, aim) {
    identical(@game.shelf, (old @game.shelf).after_drop(coin, aim))
  }

  // A peek changes nothing in the game, and isn't spent while another is still showing.
  spec has_peek = (old @moves).count(made => made == :peek) < 3 and (old @moves).last() != :peek
  claim if move == :peek {
    result == (old @game.phase == :aiming and has_peek) and identical(@game, old @game)
  }

  if not @allows(move) { return false }
  match move {
    :drop_coin(coin, aim) => @drop_coin(coin, aim)
    :peek => {}
    :second_chance => {
      start = @checkpoint.take() else panic("a second chance needs a drop to take back")
      @game = start.game
      @order = start.order
    }
    :show_me => @game.mark_helped()
  }

  @moves.push(move)
  true
}

pub fn Shift.allows(self, move: Move) -> Bool {
  if @is_attended() { return false }
  match move {
    :drop_coin(coin, _) => @game.phase == :aiming and @game.books.stock.has(coin)
    :peek => @game.phase == :aiming and @peeks_left() > 0 and not @is_peeking()
    :second_chance => @chances_left() > 0 and @game.shelf.is_still() and @checkpoint is not none
    :show_me => @game.drops_made == 0 and not @order.drops.is_empty()
  }
}

// The attendant is at work from "Show me" until the order is settled.
pub fn Shift.is_attended(self) -> Bool {
  @moves.last() == :show_me and @game.is_helped and not @game.is_served
}

// The drop that the attendant is about to make, or else the one that's being pushed.
pub fn Shift.attendants_drop(self) -> (Coin, Int)? {
  if not @is_attended() { return none }
  @order.drops[if @game.phase == :aiming { @game.drops_made } else { @game.drops_made - 1 }]
}

pub fn Shift.waiting_drop(self) -> (Coin, Int)? {
  if @game.phase == :aiming { @attendants_drop() } else { none }
}

// The attendant's drops aren't moves, since "Show me" stands for them all.
pub fn Shift.attend(edit self) {
  if @waiting_drop() is some((coin, aim)) { @drop_coin(coin, aim) }
}

fn Shift.drop_coin(edit self, coin: Coin, aim: Int) {
  if @game.drops_made == 0 { @checkpoint = Checkpoint { game: @game, order: @order } }
  if not @game.drop_coin(coin, aim) { panic("a drop is only made if it's allowed") }
}

pub fn Shift.tick(edit self) -> List<Piece> {
  claim identical((@game, result), (old @game).after_tick())
  claim identical(self, Shift { ..old self, game: @game })

  @game.tick()
}

pub fn Shift.call_next(edit self) {
  claim identical(@game, (old @game).after_call(@order.owed)) and @moves == old @moves

  // The order is made up for this customer, from the shelf and the coins as they now are.
  claim @order
    == if old @game.phase == :settled {
      dealer.order(@game.shelf, @game.books.stock, @number, @game.customer())
    } else {
      old @order
    }

  if @game.phase != :settled { return }
  @order = dealer.order(@game.shelf, @game.books.stock, @number, @game.receipts.size)
  @game.call_next(@order.owed)
}

// Runs on at once to where the player can move again, or to the end of the shift.
pub fn Shift.skip_ahead(edit self) {
  claim @game.phase is :aiming | :over(_)
  claim @moves == old @moves

  while @game.phase == :pushing or @waiting_drop() is not none {
    @attend()
    _ = @tick()
  }

  @call_next()
}

pub fn replay(number: ShiftNumber, moves: [Move]) -> Shift {
  claim result.number == number and result.game.phase is :aiming | :over(_)

  var replayed = Shift(number)
  for move in moves {
    if replayed.play(move) { replayed.skip_ahead() }
  }

  replayed
}

pub fn Shift.peeks_left(self) -> Int { peeks_per_shift - @moves.count(move => move == :peek) }

// A peek lasts until the next move.
pub fn Shift.is_peeking(self) -> Bool { @moves.last() == :peek }

pub fn Shift.chances_used(self) -> Size { @moves.count(move => move == :second_chance) }

pub fn Shift.chances_left(self) -> Int { chances_per_shift - @chances_used() }
