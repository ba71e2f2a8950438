// A shift is one game, dealt from its number. Its list of moves is enough to play it again.
import json { Json }
import ./books { usual_bonus }
import ./coins { Coin, worth }
import ./dealer
import ./game { Game, customer_count }
import ./shelf { Aim, Piece }

pub const opening_reserve = 35
const peeks_per_shift = 3
pub const chances_per_shift = 3

// No money is ever made, so the house brings enough to pay a bonus for every customer.
pub const opening_house = customer_count * usual_bonus

pub type ShiftNumber = Int where 1 <= it <= 9999

pub type Move = drop_coin(coin: Coin, aim: Aim) | peek | second_chance | show_me
pub Move is Json

// How things stood when a customer stepped up. It's taken just before their first drop, so it keeps
// the mark of any help that they've had.
data Checkpoint { game: Game, order: dealer.Order }

// What the reserve must hold, if it began at 35¢ and only tips, bonuses and charges have changed
// it.
spec fn earned_reserve(game: Game) -> Int {
  35 + game.receipts.sum(receipt => receipt.tip + receipt.bonus - receipt.charge)
}

// `start` is from before the first drop for the customer of `game`'s latest drop, and has all the
// same money.
spec fn leads_to(start: Checkpoint, game: Game) -> Bool {
  latest = if game.drops_made > 0 { game.customer() } else { game.customer() - 1 }
  start.game.drops_made == 0
    and start.game.customer() == latest
    and start.game.receipts == game.receipts[..latest]
    and start.game.is_helped == game.was_helped(latest)
    and start.game.total() == game.total()
    and start.game.opening_house == game.opening_house
    and start.game.owed == start.order.owed
    and start.game.books.reserve == earned_reserve(start.game)
    and (start.order.drops.is_empty() or is_on_course(start.game, start.order))
}

// Once the shelf has stopped, the rest of the order's drops will pay just what's still to go.
spec fn is_on_course(game: Game, order: dealer.Order) -> Bool {
  to_go = game.owed - worth(game.books.change) - game.shelf.cents_to_fall()
  0 <= order.drops.size - game.drops_made <= game.books.stock.size
    and dealer.pays_in_par(game.shelf.at_rest(), order.drops[game.drops_made..], to_go)
}

pub type Shift {
  pub readonly number: ShiftNumber,
  pub readonly game: Game,
  pub readonly order: dealer.Order,
  pub readonly moves: List<Move> = [],
  // How many of the first moves were made before there were bonuses, and so earn none.
  pub readonly pre_bonus_moves: Size,
  // This is for the customer of the latest drop. A second chance uses it up.
  checkpoint: Checkpoint? = none,
}
  // The par that's shown belongs to the order that's being paid.
  claim @game.owed == @order.owed
  // The reserve starts at 35¢, and nothing but tips, bonuses and charges changes it.
  claim @game.books.reserve == earned_reserve(@game)
  claim @game.opening_house == if @pre_bonus_moves == 0 { 40 } else { 0 }
  // Every coin that has left the stock is in the list of moves, which is what gets saved. With
  // help, the stock changes only by a move, or by the attendant whom the latest move called.
  claim if @moves.all(move => move is :drop_coin(_, _) | :peek) {
    @game.books.stock.size == 24 - @moves.count(move => move != :peek)
  }
  claim every method {
    @game.books.stock == old @game.books.stock
      or @moves.size > old @moves.size
      or old @moves.last() == :show_me
  }
  claim @game.drops_made == 0 or not @moves.is_empty()
  claim @moves.count(move => move == :peek) <= 3
  claim @moves.count(move => move == :second_chance) <= 3
  claim if @checkpoint is some(start) { leads_to(start, @game) } else { @game.drops_made == 0 }
  // An order can be paid in par when its customer steps up, and the attendant keeps to that course.
  claim if @is_attended() or (@game.drops_made == 0 and not @order.drops.is_empty()) {
    is_on_course(@game, @order)
  }
  // A customer who has just been shown and has no drop yet is about to get the attendant's.
  claim if @game.is_helped and @game.drops_made == 0 and @checkpoint is not none { @is_attended() }
  claim every method {
    @number == old @number
      and @pre_bonus_moves == old @pre_bonus_moves
      and @game.total() == old @game.total()
  }
  // Going back never makes a customer who was shown count as one who wasn't.
  claim every method {
    every place in 0..8 { @game.was_helped(place) or not (old @game).was_helped(place) }
  }

table opening_count(coin: Coin) -> Size {
  :penny   => 7
  :nickel  => 6
  :dime    => 6
  :quarter => 3
  :half    => 2
}

pub fn Shift.new(number: ShiftNumber, pre_bonus_moves: Size = 0) -> Shift {
  claim result.number == number
    and result.moves.is_empty()
    and result.pre_bonus_moves == pre_bonus_moves
  claim result.game.phase == :aiming and result.game.receipts.is_empty()

  dealt = dealer.crowded_shelf(number)
  stock = Coin.all.flat_map(coin => List.filled(opening_count(coin), coin))
  order = dealer.order(dealt, stock, number, 0)

  // A game from before there were bonuses has to keep the total that it began with.
  house: Size = if pre_bonus_moves == 0 { opening_house } else { 0 }
  Shift {
    number,
    game: Game(dealt, stock, opening_reserve, house, order.owed),
    order,
    pre_bonus_moves,
  }
}

// Returns false, and changes nothing, if the move isn't allowed now.
pub fn Shift.play(edit self, move: Move) -> Bool {
  claim result or identical(self, old self)
  claim if result { @moves == old @moves + [move] }
  claim move == :second_chance or @order == old @order

  // While the attendant is at work, the player can do nothing.
  spec is_free = not old @is_attended()
  claim is_free or not result

  // A drop is the game's own, of that coin at that aim.
  claim if is_free and move is :drop_coin(coin, aim) {
    result == (old @game.phase == :aiming and old @game.books.stock.has(coin))
      and identical(@game, (old @game).after_drop(coin, aim))
  }

  claim if result and move is :drop_coin(coin, aim) {
    identical(@game.shelf, (old @game.shelf).after_drop(coin, aim))
      and identical(@checkpoint, (old self).checkpoint_after_drop())
  }

  // A peek changes nothing in the game, and isn't spent while another is still showing.
  spec has_peek = (old @moves).count(made => made == :peek) < 3 and (old @moves).last() != :peek
  claim if move == :peek {
    result == (is_free and old @game.phase == :aiming and has_peek)
      and identical(self, Shift { ..old self, moves: @moves })
  }

  // A second chance puts back the whole game and its order, and the next one needs another drop.
  spec has_chance = (old @moves).count(made => made == :second_chance) < 3
  claim if move == :second_chance {
    result
      == (is_free and has_chance and old @game.shelf.is_still() and old @checkpoint is not none)
  }

  claim if result and move == :second_chance {
    old @checkpoint is some(start)
      and identical(@game, start.game)
      and @order == start.order
      and @checkpoint is none
  }

  // "Show me" only marks the customer, and sets the attendant to work.
  spec is_untouched = old @game.phase == :aiming and old @game.drops_made == 0
  claim if move == :show_me {
    result == (is_free and is_untouched and @order.drops.size > 0)
  }

  claim if result and move == :show_me {
    identical(@game, (old @game).after_mark())
      and identical(@checkpoint, old @checkpoint)
      and @is_attended()
  }

  if not @allows(move) { return false }
  match move {
    :drop_coin(coin, aim) => make_drop(edit @game, edit @checkpoint, @order, coin, aim)
    :peek => {}
    :second_chance => {
      start = @checkpoint.take() else panic("a second chance needs a drop to take back")
      @game = start.game
      @order = start.order
    }
    :show_me => @game.mark_helped()
  }

  @moves.push(move)
  true
}

pub fn Shift.allows(self, move: Move) -> Bool {
  if @is_attended() { return false }
  match move {
    :drop_coin(coin, _) => @game.phase == :aiming and @game.books.stock.has(coin)
    :peek => @game.phase == :aiming and @peeks_left() > 0 and not @is_peeking()
    :second_chance => @chances_left() > 0 and @game.shelf.is_still() and @checkpoint is not none
    :show_me => @game.drops_made == 0 and not @order.drops.is_empty()
  }
}

// Whether the game is under way, or has ended where a second chance could reopen it.
pub fn Shift.can_go_on(self) -> Bool {
  if @game.phase is :over(_) { @allows(:second_chance) } else { not @moves.is_empty() }
}

// The attendant is at work from "Show me" until the order is settled.
pub fn Shift.is_attended(self) -> Bool {
  @moves.last() == :show_me and @game.is_helped and not @game.is_served
}

// The drop that the attendant is about to make, or else the one that's being pushed.
pub fn Shift.attendants_drop(self) -> (Coin, Int)? {
  if not @is_attended() { return none }
  @order.drops[if @game.phase == :aiming { @game.drops_made } else { @game.drops_made - 1 }]
}

pub fn Shift.waiting_drop(self) -> (Coin, Int)? {
  if @game.phase == :aiming { @attendants_drop() } else { none }
}

// The attendant's drops aren't moves, since "Show me" stands for them all.
pub fn Shift.attend(edit self) {
  claim @moves == old @moves and @order == old @order
  claim if old @is_attended() and old @game.phase == :aiming {
    (old @order.drops).get(old @game.drops_made) is some((coin, aim))
      and identical(@game, (old @game).after_drop(coin, aim))
      and identical(@checkpoint, (old self).checkpoint_after_drop())
  } else {
    identical(self, old self)
  }

  (coin, aim) = @waiting_drop() else return
  make_drop(edit @game, edit @checkpoint, @order, coin, aim)
}

// A method has to leave a shift's claims true, and in `play` they aren't until the move has been
// listed too. So this takes just the fields that it needs.
fn make_drop(
  edit game: Game,
  edit checkpoint: Checkpoint?,
  order: dealer.Order,
  coin: Coin,
  aim: Int,
) {
  if game.drops_made == 0 { checkpoint = Checkpoint { game, order } }
  if not game.drop_coin(coin, aim) { panic("a drop is only made if it's allowed") }
}

// A customer's first drop keeps the game just as it stood, and their later drops leave that alone.
spec fn Shift.checkpoint_after_drop(self) -> Checkpoint? {
  if @game.drops_made == 0 { Checkpoint { game: @game, order: @order } } else { @checkpoint }
}

pub fn Shift.tick(edit self) -> List<Piece> {
  claim identical((@game, result), (old @game).after_tick(old @par_for_bonus()))
  claim identical(self, Shift { ..old self, game: @game })

  // A star in par or fewer drops earns the bonus, and nothing else does. Only in a game from before
  // there were bonuses can the house be short of it.
  claim if @game.receipts.size > old @game.receipts.size {
    @game.receipts.last() is some(receipt)
      and receipt.is_star_in_par
        == (receipt.paid == @order.owed
          and not @game.is_helped
          and 1 <= @game.drops_made <= @order.drops.size
          and @moves.size > @pre_bonus_moves)
      and receipt.bonus == (if receipt.is_star_in_par { min(5, old @game.books.house) } else { 0 })
      and if @pre_bonus_moves == 0 { old @game.books.house >= 5 and @moves.size > 0 }
  }

  // The attendant stops only by paying exactly, in par, for no star and no change in the reserve.
  claim if old @is_attended() {
    @game.stars() == old @game.stars() and @game.books.reserve == old @game.books.reserve
  }

  claim if old @is_attended() and not @is_attended() {
    @game.receipt()?.paid == @game.owed and @game.drops_made == @order.drops.size
  }

  // The attendant is never stranded by the end of the shift.
  claim if @is_attended() { @game.phase is :aiming | :pushing }

  @game.tick(@par_for_bonus())
}

// A move from before there were bonuses earns none. So while the latest move is one of those, this
// is 0 even if the order has a par, and no order can be paid in 0 drops.
fn Shift.par_for_bonus(self) -> Int {
  if @moves.size > @pre_bonus_moves { @order.drops.size } else { 0 }
}

pub fn Shift.call_next(edit self) {
  claim identical(@game, (old @game).after_call(@order.owed)) and @moves == old @moves
  claim identical(@checkpoint, old @checkpoint)

  // The order is made up for this customer, from the shelf and the coins as they now are.
  claim @order
    == if old @game.phase == :settled {
      dealer.order(@game.shelf, @game.books.stock, @number, @game.customer())
    } else {
      old @order
    }

  if @game.phase != :settled { return }
  @order = dealer.order(@game.shelf, @game.books.stock, @number, @game.receipts.size)
  @game.call_next(@order.owed)
}

// Runs on at once to where the player can move again, or to the end of the shift.
pub fn Shift.skip_ahead(edit self) {
  claim @game.phase is :aiming | :over(_)
  claim @moves == old @moves

  while @game.phase == :pushing or @waiting_drop() is not none {
    @attend()
    _ = @tick()
  }

  @call_next()
}

// Opens a saved game, by making its moves again. Any that the rules refuse are skipped.
pub fn replay(number: ShiftNumber, moves: [Move], pre_bonus_moves: Size = 0) -> Shift {
  claim result.number == number and result.game.phase is :aiming | :over(_)
  claim result.pre_bonus_moves
    == if result.moves.is_empty() {
      pre_bonus_moves
    } else {
      min(pre_bonus_moves, result.moves.size)
    }

  var replayed = Shift(number, pre_bonus_moves: pre_bonus_moves)
  for move in moves {
    if replayed.play(move) { replayed.skip_ahead() }
  }

  // Skipped moves leave the count too high, which would cost as many new moves their bonus. But if
  // no move was accepted it stays, since a count of 0 means a house that began with the bonuses.
  accepted = replayed.moves.size
  if 0 < accepted < pre_bonus_moves {
    Shift { ..replayed, pre_bonus_moves: accepted }
  } else {
    replayed
  }
}

pub fn Shift.peeks_left(self) -> Int { peeks_per_shift - @moves.count(move => move == :peek) }

// A peek lasts until the next move.
pub fn Shift.is_peeking(self) -> Bool { @moves.last() == :peek }

pub fn Shift.chances_used(self) -> Size { @moves.count(move => move == :second_chance) }

pub fn Shift.chances_left(self) -> Int { chances_per_shift - @chances_used() }
