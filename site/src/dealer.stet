// Fills the shelf and makes up the orders. The same shift number always gives the same shelf.
import random
import ./coins { Coin }
import ./game { Owed }
import ./physics { width }
import ./shelf { Piece, Shelf, furthest_aim, landing, notch, reach, value }

// These are enough rows to fill the shelf right up to its edge.
const rows = 8

// How often each coin is dealt, from the penny to the half.
const odds = [34.0, 26.0, 23.0, 15.0, 2.0]

// The shelf is loaded as an attendant would do it, a row at a time with a stroke after each.
// What spills meanwhile was never the player's, and isn't counted.
pub fn crowded_shelf(shift_number: Int) -> Shelf {
  var rng = random.new(shift_number), loaded = Shelf()
  for _ in 0..rows {
    lay_row(edit loaded, edit rng)
    _ = loaded.finish_stroke()
  }

  loaded
}

fn lay_row(edit loaded: Shelf, edit rng: random.Rng) {
  var left = 0.0
  loop {
    coin = Coin.all[rng.weighted(odds) else panic("the odds are all positive")]
    x = left + 12.0 * rng.float() + coin.radius
    left = x + coin.radius
    if left > width { return }
    loaded.place(coin, (x, coin.radius + (reach - 2.0 * coin.radius) * rng.float()))
  }
}

// Each coin, with where it's aimed.
pub type Drops = List<(Coin, Int)>

// The dealer makes up an order by rehearsing a few drops on a copy of the shelf, and asking for
// what fell. So `drops` is one way to pay it exactly, and their number is its par.
pub data Order { owed: Owed, drops: Drops }

// Later customers' orders take more drops.
table drops_to_rehearse(customer: Int) -> Size {
  0     => 1
  1..=4 => 2
  else  => 3
}

const rehearsals = 24

// This is for when no single drop can push anything off.
const last_resort = Order { owed: 1, drops: [] }

// These drops push off just what's `wanted`, and it isn't reached before the last of them.
pub spec fn pays_in_par(current: Shelf, drops: [(Coin, Int)], wanted: Int) -> Bool {
  current.takings(drops) == wanted
    and (drops.is_empty() or current.takings(drops[..drops.size - 1]) < wanted)
}

pub fn order(current: Shelf, stock: [Coin], shift_number: Int, customer: Int) -> Order {
  // An order that has a par asks for just what those drops push off.
  claim result.drops.is_empty() or value(rehearse(current, result.drops)) == result.owed

  // None of those drops comes after the order is paid, and there are no more of them than coins.
  claim result.drops.is_empty() or pays_in_par(current, result.drops, result.owed)
  claim result.drops.size <= stock.size

  // It has none only if no coin that's left would push anything off, from any notch.
  claim if result.drops.is_empty() {
    every coin in stock {
      every place in 0..=furthest_aim / notch {
        value(rehearse(current, [(coin, notch * place)])) == 0
      }
    }
  }

  var rng = random.stream(shift_number, customer + 1), plans = List<Drops>()
  for _ in 0..rehearsals {
    invariant every plan in plans { plan.size <= stock.size }

    var drops = Drops()
    for coin in rng.sample(stock, drops_to_rehearse(customer)) {
      drops.push((coin, notch * rng.between(0, furthest_aim / notch)))
    }

    plans.push(drops)
  }

  // Now and then every random plan misses, even on a full shelf.
  made = pick_order(current, plans) else pick_order(current, single_drops(stock)) else last_resort
  without_idle_drops(current, made)
}

// A plan's last drops may push nothing off, and the order is settled before they could be made.
fn without_idle_drops(current: Shelf, take made: Order) -> Order {
  proved require made.drops.is_empty() or current.takings(made.drops) == made.owed
  claim result.owed == (old made).owed and result.drops.size <= (old made).drops.size
  claim result.drops.is_empty() == (old made).drops.is_empty()
  claim result.drops.is_empty() or pays_in_par(current, result.drops, result.owed)

  while made.drops.size > 1 {
    proof last_drop_takes_nothing_back(current, made.drops)
    if value(rehearse(current, made.drops[..made.drops.size - 1])) != made.owed { break }
    _ = made.drops.pop()
  }

  made
}

proof fn last_drop_takes_nothing_back(current: Shelf, drops: [(Coin, Int)]) {
  require not drops.is_empty()
  claim current.takings(drops[..drops.size - 1]) <= current.takings(drops)
}

// Each kind of coin that's left, at each notch.
fn single_drops(stock: [Coin]) -> List<Drops> {
  claim every coin in stock {
    every place in 0..=furthest_aim / notch { result.has([(coin, notch * place)]) }
  }

  claim every drops in result { drops.size <= stock.size }

  var plans = List<Drops>()
  for place in 0..=furthest_aim / notch {
    invariant every coin in stock {
      every earlier in 0..place { plans.has([(coin, notch * earlier)]) }
    }

    plans.append(Coin.all.filter(coin => stock.has(coin)).map(coin => [(coin, notch * place)]))
  }

  plans
}

// The first plan that makes a fair order, or else the last one that pushes anything off.
fn pick_order(current: Shelf, plans: [Drops]) -> Order? {
  claim if result is some(made) {
    not made.drops.is_empty()
      and value(rehearse(current, made.drops)) == made.owed
      and plans.has(made.drops)
  } else {
    every drops in plans { value(rehearse(current, drops)) == 0 }
  }

  var found: Order? = none
  for drops in plans {
    fallen = rehearse(current, drops)
    owed = Owed.of(value(fallen)) else continue
    made = Order { owed, drops }
    is_a_handful = drops.size <= fallen.size <= drops.size + 1
    if is_a_handful and is_forgiving(current, made) { return made }
    found = made
  }

  found
}

// An order is fairer if it doesn't hang on a perfect aim.
fn is_forgiving(current: Shelf, wanted: Order) -> Bool {
  [-notch, notch].all(nudge => value(rehearse(current, wanted.drops, nudge: nudge)) == wanted.owed)
}

fn rehearse(current: Shelf, drops: [(Coin, Int)], nudge: Int = 0) -> List<Piece> {
  claim if nudge == 0 { value(result) == current.takings(drops) }

  var trial = copy current, fallen = List<Piece>()
  for i, (coin, aim) in drops {
    invariant if nudge == 0 {
      value(fallen) + trial.takings(drops[i..]) == current.takings(drops)
    }

    trial.place(coin, landing(coin, aim + nudge))
    fallen.append(trial.finish_stroke())
  }

  fallen
}
