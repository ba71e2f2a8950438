// All the money that isn't on the shelf: the four trays, and the player's reserve.
import ./coins { Coin, worth }

// A customer who gets exact change hands this much back, if they were given that much.
pub const usual_tip = 5

// The house pays this much for a star that's earned in par or fewer drops.
pub const usual_bonus = 5

// What one order came to. `charge` came out of the reserve, and `tip` and `bonus` went into it.
pub data Receipt {
  owed: Int,
  paid: Int,
  charge: Int,
  tip: Int,
  bonus: Int = 0,
  is_helped: Bool = false,
  // Par or fewer drops aren't enough for this, since they may overpay, or be for a helped customer.
  is_star_in_par: Bool = false,
}

pub fn Receipt.excess(self) -> Int { @paid - @owed }
pub fn Receipt.is_exact(self) -> Bool { @paid == @owed }
pub fn Receipt.has_star(self) -> Bool { @is_exact() and not @is_helped }
pub fn Receipt.is_covered(self) -> Bool { @charge == @excess() }

// The five ways that an order can go, as the player is told of them.
pub type Outcome = star_in_par | star | exact_with_help | over | over_with_help

pub fn Receipt.outcome(self) -> Outcome {
  if @has_star() {
    return if @is_star_in_par { :star_in_par } else { :star }
  }

  if @is_exact() { return :exact_with_help }
  if @is_helped { :over_with_help } else { :over }
}

// `stock` has the coins left to drop, and `change` those that have fallen for this customer.
// `paid_out` is what earlier customers kept. `house` pays the bonuses, and is repaid for excesses.
pub type Books {
  pub readonly stock: List<Coin>,
  pub readonly change: List<Coin> = [],
  pub readonly paid_out: Int = 0,
  pub readonly house: Int,
  pub readonly reserve: Int,
}
  // The total is never kept up by a debt.
  claim @paid_out >= 0 and @house >= 0 and @reserve >= 0

pub fn Books.new(take stock: List<Coin>, reserve: Size, house: Size) -> Books {
  Books { stock, house, reserve }
}

pub spec fn Books.cents(self) -> Int {
  worth(@stock) + worth(@change) + @paid_out + @house + @reserve
}

// Takes a coin out of the stock. Returns false if there's none of that kind.
pub fn Books.withdraw(edit self, coin: Coin) -> Bool {
  claim result == old @stock.has(coin)
  claim if result { @cents() == old @cents() - coin.cents } else { identical(self, old self) }
  claim identical(self, Books { ..old self, stock: @stock })
  claim if result { is_permutation(@stock + [coin], old @stock) }

  at = @stock.find(coin) else return false
  _ = @stock.remove(at)
  true
}

pub fn Books.add_change(edit self, fallen: [Coin]) { @change.extend(fallen) }

// Gives the customer all that has fallen, and settles any excess or bonus with the house.
pub fn Books.settle(
  edit self,
  owed: Int,
  is_helped: Bool = false,
  took_par_or_fewer: Bool = false,
) -> Receipt {
  proved require 0 < owed <= worth(@change)
  claim @cents() == old @cents()
  claim result.owed == owed and result.paid == worth(old @change) and result.is_helped == is_helped
  claim @change.is_empty() and @stock == old @stock

  // The excess comes out of the reserve, as far as that goes.
  claim result.charge == min(result.paid - owed, old @reserve)
  claim @reserve == old @reserve - result.charge + result.tip + result.bonus
  claim result.tip == if result.paid == owed and not is_helped { min(5, owed) } else { 0 }

  // The bonus comes out of the house's tray, as far as that goes.
  claim result.is_star_in_par == (result.paid == owed and not is_helped and took_par_or_fewer)
  claim result.bonus == if result.is_star_in_par { min(5, old @house) } else { 0 }

  // The house deals only with the reserve, and the customer gets all that fell but the tip.
  claim @house == old @house + result.charge - result.bonus
  claim @paid_out == old @paid_out + result.paid - result.tip

  // These two follow from the rest today. They're here to catch a new rule that does harm, which
  // the claims above would be changed to match: no customer leaves more than a tip short, and exact
  // change never costs the player anything.
  claim @paid_out - old @paid_out >= owed - 5
  claim if result.paid == owed { @reserve >= old @reserve }

  paid = worth(@change)
  charge = min(paid - owed, @reserve)
  has_star = paid == owed and not is_helped
  is_star_in_par = has_star and took_par_or_fewer
  tip = if has_star { min(usual_tip, paid) } else { 0 }
  bonus = if is_star_in_par { min(usual_bonus, @house) } else { 0 }
  @change.clear()
  @paid_out += paid - tip
  @house += charge - bonus
  @reserve += tip + bonus - charge
  Receipt { owed, paid, charge, tip, bonus, is_helped, is_star_in_par }
}
