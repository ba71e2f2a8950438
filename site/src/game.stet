// The rules of play, which join the shelf to the books.
import ./books { Books, Receipt }
import ./coins { Coin, worth }
import ./shelf { Piece, Shelf, landing, layout, value }

pub const customer_count = 8

pub type Owed = Int where it > 0

pub type Ending = all_served | reserve_broken | out_of_coins

// After an order is `settled`, its customer stays at the counter until the next one is called.
pub type Phase = aiming | pushing | settled | over(Ending)

pub type Game {
  pub readonly shelf: Shelf,
  pub readonly books: Books,
  pub readonly owed: Owed,
  pub readonly receipts: List<Receipt> = [],
  pub readonly phase: Phase = :aiming,
  // The phase can't say this once the coins have run out, since the last may have paid an order.
  pub readonly is_served: Bool = false,
  // How many coins have been dropped for the customer at the counter.
  pub readonly drops_made: Int = 0,
  // Whether the attendant has been asked to pay that customer.
  pub readonly is_helped: Bool = false,
  pub readonly opening_house: Int,
  opening_total: Int,
}
  // The total across the shelf, the trays and the reserve never changes.
  claim @total() == @opening_total
  // Nobody aims, and no order stands settled, while the shelf is moving.
  claim (@phase == :pushing) == not @shelf.is_still()
  // A customer who has their change is never kept waiting once it has stopped.
  claim @phase == :pushing or worth(@books.change) < @owed
  // Nobody gets change that fell for the customer before.
  claim if @is_served { @books.change.is_empty() }
  // A customer counts as served from when their order is settled until the next one is called.
  claim if @is_served { @phase != :pushing and @receipts.last()?.owed == @owed }
  claim if @phase is not :over(:out_of_coins) { @is_served == (@phase is :settled | :over(_)) }
  // Nothing moves or falls for a customer until a coin has been dropped for them.
  claim @drops_made > 0 or (@drops_made == 0 and @phase == :aiming and @books.change.is_empty())
  // The player is never left to aim with no coin to drop.
  claim if @phase is :aiming | :settled { not @books.stock.is_empty() }
  claim @receipts.size < customer_count or (@receipts.size == customer_count and @phase is :over(_))
  // The customers' tray and the house's hold just what the receipts say.
  claim @books.paid_out == @receipts.sum(receipt => receipt.paid - receipt.tip)
  claim @books.house == @opening_house + @receipts.sum(receipt => receipt.charge - receipt.bonus)
  // No customer is sent away with less than they were owed having fallen.
  claim every receipt in @receipts { receipt.paid >= receipt.owed }
  // A customer who was helped has that on their receipt, and never tips.
  claim if @is_served { @receipts.last()?.is_helped == @is_helped }
  claim every receipt in @receipts { not receipt.is_helped or receipt.tip == 0 }
  // A customer brings one bonus at most, and only with a star in par.
  claim every receipt in @receipts {
    0 <= receipt.bonus <= (if receipt.is_star_in_par { 5 } else { 0 })
      and if receipt.is_star_in_par { receipt.paid == receipt.owed and not receipt.is_helped }
  }
  claim @books.house >= @opening_house - 5 * @receipts.size
  // The game ends for these three reasons and no other, and the first that applies is the ending.
  claim (@phase == :over(:reserve_broken)) == has_shortfall(@receipts)
  claim (@phase == :over(:all_served)) == (@receipts.size == 8 and not has_shortfall(@receipts))
  claim (@phase == :over(:out_of_coins))
    == (@books.stock.is_empty()
      and @shelf.is_still()
      and @receipts.size < 8
      and not has_shortfall(@receipts))
  // Nobody is told that their reserve is gone while they have some.
  claim if @phase == :over(:reserve_broken) { @books.reserve == 0 }
  // No move changes the total or rewrites a receipt, and an ended game stays just as it was.
  claim every method {
    @total() == old @total()
      and @opening_house == old @opening_house
      and @receipts.size >= old @receipts.size
      and @receipts[..old @receipts.size] == old @receipts
      and if old @phase is :over(_) { identical(self, old self) }
  }

// Whether the reserve has ever paid less than the whole of an excess.
spec fn has_shortfall(receipts: [Receipt]) -> Bool {
  any receipt in receipts { receipt.charge < receipt.paid - receipt.owed }
}

pub spec fn Game.total(self) -> Int { value(@shelf.pieces) + @books.cents() }

pub fn Game.new(
  take shelf: Shelf,
  take stock: List<Coin>,
  reserve: Size,
  house: Size,
  owed: Owed,
) -> Game {
  require shelf.is_still() and not stock.is_empty()
  claim identical(result.shelf, shelf) and result.owed == owed and result.phase == :aiming
  claim result.books.stock == stock
    and result.books.reserve == reserve
    and result.books.house == house
  claim result.books.change.is_empty() and result.receipts.is_empty() and result.drops_made == 0
  claim not result.is_helped

  opening_total = shelf.cents() + worth(stock) + reserve + house
  Game { shelf, books: Books(stock, reserve, house), owed, opening_house: house, opening_total }
}

// Drops a coin from the stock, and starts the wall. Returns false if that isn't allowed now.
pub fn Game.drop_coin(edit self, coin: Coin, aim: Int) -> Bool {
  claim result == (old @phase == :aiming and old @books.stock.has(coin))
  claim if not result { identical(self, old self) }
  claim @receipts == old @receipts and @books.reserve == old @books.reserve
  claim @owed == old @owed and @books.change == old @books.change and @is_helped == old @is_helped
  claim if result { @drops_made == old @drops_made + 1 }

  // That very coin leaves the stock and lands below the chute, and no other coin is touched.
  claim if result {
    @shelf.stroke == 0 and is_permutation(@books.stock + [coin], old @books.stock)
  }

  spec at = landing(coin, aim)
  claim if result {
    identical(
      layout(@shelf.pieces),
      layout(old @shelf.pieces) + [(old @shelf.next_id, coin, at.0, at.1)],
    )
  }

  if @phase != :aiming or not @books.withdraw(coin) { return false }
  @shelf.place(coin, landing(coin, aim))
  @phase = :pushing
  @drops_made += 1
  true
}

// Moves the shelf on by one tick, and returns the coins that fell. A star earns a bonus if it took
// no more drops than `par`, which is 0 if none is on offer.
pub fn Game.tick(edit self, par: Int) -> List<Piece> {
  claim every piece in result { piece.disk.y > shelf.edge }
  claim identical((@shelf, result), (old @shelf).after_tick())
  claim @owed == old @owed and @books.stock == old @books.stock and @drops_made == old @drops_made
  claim @is_helped == old @is_helped

  // Whatever falls is added to this customer's change, and only a still shelf settles an order.
  spec change = worth(old @books.change) + value(result)
  claim if @shelf.is_still() and change >= @owed {
    @receipts.size == old @receipts.size + 1
      and @receipts.last() is some(receipt)
      and receipt.owed == old @owed
      and receipt.paid == change
      and receipt.charge == min(change - @owed, old @books.reserve)
      and receipt.tip == (if change == @owed and not @is_helped { min(5, change) } else { 0 })
      and receipt.is_star_in_par == (change == @owed and not @is_helped and @drops_made <= par)
      and receipt.bonus == (if receipt.is_star_in_par { min(5, old @books.house) } else { 0 })
      and @books.reserve
        == max(0, old @books.reserve - (change - @owed)) + receipt.tip + receipt.bonus
  } else {
    @receipts == old @receipts
      and worth(@books.change) == change
      and @books.change == old @books.change + result.map(piece => piece.coin)
      and @books.reserve == old @books.reserve
  }

  // The customer is given the receipt for their own order, whether or not the game goes on.
  claim if old @phase == :pushing {
    @receipt() == if @receipts.size > old @receipts.size { @receipts.last() } else { none }
  }

  if @phase != :pushing { return [] }
  fallen = @shelf.tick()
  @books.add_change(fallen.map(piece => piece.coin))
  if not @shelf.is_still() { return fallen }

  is_paid = worth(@books.change) >= @owed
  receipt = if is_paid {
    some(@books.settle(@owed, is_helped: @is_helped, took_par_or_fewer: @drops_made <= par))
  } else {
    none
  }

  if receipt is some(settled) { @receipts.push(settled) }
  @is_served = receipt is not none
  @phase = phase_at_rest(receipt, @receipts.size, @books.stock.size)
  fallen
}

fn phase_at_rest(receipt: Receipt?, served: Int, coins_left: Int) -> Phase {
  if receipt is some(settled) and not settled.is_covered() { return :over(:reserve_broken) }
  if served == customer_count { return :over(:all_served) }
  if coins_left == 0 { return :over(:out_of_coins) }
  if receipt is none { :aiming } else { :settled }
}

// Brings up the next customer. It does nothing unless the last one's order has been settled.
pub fn Game.call_next(edit self, owed: Owed) {
  claim if old @phase == :settled {
    identical(self, Game {
      ..old self,
      owed,
      phase: :aiming,
      is_served: false,
      drops_made: 0,
      is_helped: false,
    })
  } else {
    identical(self, old self)
  }

  if @phase != :settled { return }
  @owed = owed
  @is_served = false
  @drops_made = 0
  @is_helped = false
  @phase = :aiming
}

// From now on, the customer at the counter earns no star and no tip.
pub fn Game.mark_helped(edit self) {
  proved require @drops_made == 0
  claim identical(self, Game { ..old self, is_helped: true })

  @is_helped = true
}

// A claim can't call a method that edits, so it uses these to speak of each step.
pub fn Game.after_drop(take self, coin: Coin, aim: Int) -> Game {
  _ = @drop_coin(coin, aim)
  self
}

pub fn Game.after_tick(take self, par: Int) -> (Game, List<Piece>) {
  fallen = @tick(par)
  (self, fallen)
}

pub fn Game.after_call(take self, owed: Owed) -> Game {
  @call_next(owed)
  self
}

pub fn Game.after_mark(take self) -> Game {
  proved require @drops_made == 0

  @mark_helped()
  self
}

// The receipt of the customer at the counter, if their order has been settled.
pub fn Game.receipt(self) -> Receipt? {
  if @is_served { @receipts.last() } else { none }
}

// The place in the queue of the customer at the counter, from 0.
pub fn Game.customer(self) -> Int {
  claim 0 <= result < customer_count
  claim @receipts.get(result) == @receipt()

  if @receipt() is none { @receipts.size } else { @receipts.size - 1 }
}

pub fn Game.stars(self) -> Size {
  claim result == @receipts.count(receipt => receipt.paid == receipt.owed and not receipt.is_helped)

  @receipts.count(receipt => receipt.has_star())
}

pub fn Game.in_par_count(self) -> Size { @receipts.count(receipt => receipt.is_star_in_par) }

// Whether the customer at this place in the queue has been shown.
pub spec fn Game.was_helped(self, place: Int) -> Bool {
  @receipts.get(place)?.is_helped else (place == @receipts.size and @is_helped and not @is_served)
}

// After a second chance, a customer who was helped may be left without a receipt.
pub fn Game.helped_count(self) -> Int {
  @receipts.count(receipt => receipt.is_helped)
    + (if @is_helped and not @is_served { 1 } else { 0 })
}
