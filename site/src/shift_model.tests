// A shift is compared with a model of the rules in README.md. The model shares the physics and the
// dealer, but keeps its own books, and goes back by undoing one drop at a time.
import random
import ./coins { Coin, worth }
import ./dealer
import ./shelf { Shelf, landing, value }
import ./shift { Move, Shift, ShiftNumber, replay, with_pre_bonus_moves }

// All that a second chance puts back. `stars` and `in_par` have an entry for each customer served.
data Floor {
  pile: Shelf,
  stock: List<Coin>,
  order: dealer.Order,
  change: Int = 0,
  kept: Int = 0,
  drops: Int = 0,
  house: Int,
  reserve: Int = 35,
  stars: List<Bool> = [],
  in_par: List<Bool> = [],
  is_over: Bool = false,
}

// `undo` has the floor as it was before each drop that still counts.
data Model {
  number: Int,
  floor: Floor,
  offers_bonus: Bool = true,
  undo: List<Floor> = [],
  shown: Set<Int> = Set(),
  chances: Int = 3,
  peeks: Int = 3,
  is_peeking: Bool = false,
  has_dropped: Bool = false,
}

fn Model.has_drop_for(self, customer: Int) -> Bool { @undo.last()?.stars.size == customer }

fn Model.drop_coin(edit self, coin: Coin, aim: Int) {
  @undo.push(@floor)
  @has_dropped = true
  edit floor = @floor
  _ = floor.stock.remove(floor.stock.find(coin) else panic("that coin has run out"))
  floor.pile.place(coin, landing(coin, aim))
  floor.change += value(floor.pile.finish_stroke())
  floor.drops += 1
  floor.is_over = floor.stock.is_empty()
  if floor.change < floor.order.owed { return }

  excess = floor.change - floor.order.owed
  has_star = excess == 0 and not @shown.has(floor.stars.size)
  tip = if has_star { min(5, floor.change) } else { 0 }
  floor.stars.push(has_star)
  if excess > floor.reserve or floor.stars.size == 8 { floor.is_over = true }
  floor.kept += floor.change - tip
  floor.house += min(excess, floor.reserve)
  floor.reserve = max(0, floor.reserve - excess) + tip
  floor.change = 0

  is_star_in_par = @offers_bonus
    and has_star
    and not floor.order.drops.is_empty()
    and floor.drops <= floor.order.drops.size
  floor.in_par.push(is_star_in_par)
  if is_star_in_par {
    bonus = min(5, floor.house)
    floor.house -= bonus
    floor.reserve += bonus
  }

  if not floor.is_over {
    floor.drops = 0
    floor.order = dealer.order(floor.pile, floor.stock, @number, floor.stars.size)
  }
}

fn Model.play(edit self, move: Move) -> Bool {
  customer = @floor.stars.size
  if @floor.is_over and move != :second_chance { return false }
  match move {
    :drop_coin(coin, aim) => {
      if not @floor.stock.has(coin) { return false }
      @drop_coin(coin, aim)
    }
    :peek => {
      if @peeks == 0 or @is_peeking { return false }
      @peeks -= 1
    }
    :second_chance => {
      if @chances == 0 or not @has_dropped { return false }
      latest = @undo.last()?.stars.size else panic("a coin has been dropped")
      while @has_drop_for(latest) { @floor = @undo.pop() else panic("it has a drop") }
      @chances -= 1
      @has_dropped = false
    }
    :show_me => {
      if @floor.order.drops.is_empty() or @has_drop_for(customer) { return false }
      _ = @shown.add(customer)
      for (coin, aim) in copy @floor.order.drops { @drop_coin(coin, aim) }
    }
  }

  @is_peeking = move == :peek
  true
}

fn expect_alike(played: Shift, model: Model) {
  (game, floor) = (played.game, model.floor)
  expect game.shelf == floor.pile and game.books.stock == floor.stock
  expect played.order == floor.order and (game.phase is :over(_)) == floor.is_over
  expect (worth(game.books.change), game.books.paid_out, game.books.house, game.books.reserve)
    == (floor.change, floor.kept, floor.house, floor.reserve)
  expect game.receipts.map(receipt => receipt.has_star()) == floor.stars
  expect game.receipts.map(receipt => receipt.is_star_in_par) == floor.in_par
  expect game.drops_made == floor.drops
  expect game.helped_count() == model.shown.size
  expect (played.chances_left(), played.peeks_left(), played.is_peeking())
    == (model.chances, model.peeks, model.is_peeking)
}

// Some drops are the dealer's, so that customers are paid exactly by hand too.
fn random_move(played: Shift, edit rng: random.Rng) -> Move {
  match rng.below(12) {
    0 => :peek
    1 => :second_chance
    2..=4 => :show_me
    5..=7 if played.order.drops.get(played.game.drops_made) is some((coin, aim)) =>
      :drop_coin(coin, aim)
    else => :drop_coin(Coin.all[rng.below(5)], rng.between(0, 440))
  }
}

test "any mix of drops, peeks and help goes as the model says, and so does its replay" (
  number: ShiftNumber,
  seed: Int,
) {
  set_time_limit(3m)
  var rng = random.new(seed)

  // One game in four began before there were bonuses, and so with nothing in the house.
  pre_bonus_moves: Size = if rng.below(4) == 0 { rng.between(1, 10) } else { 0 }
  house = if pre_bonus_moves == 0 { 40 } else { 0 }
  var played = Shift(number, pre_bonus_moves: pre_bonus_moves)
  floor = Floor {
    pile: played.game.shelf,
    stock: played.game.books.stock,
    order: played.order,
    house,
  }

  var model = Model { number, floor }
  for _ in 0..rng.between(1, 40) {
    move = random_move(played, edit rng)
    model.offers_bonus = played.moves.size >= pre_bonus_moves
    expect played.play(move) == model.play(move)
    played.skip_ahead()
    expect_alike(played, model)
  }

  // A replay of any moves counts no more of them as from before bonuses than there are.
  count = if played.moves.is_empty() {
    pre_bonus_moves
  } else {
    min(pre_bonus_moves, played.moves.size)
  }

  expect replay(number, played.moves, pre_bonus_moves: pre_bonus_moves)
    == with_pre_bonus_moves(played, count)
}
