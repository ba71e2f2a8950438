// The chute: which coin the player has chosen, where it's aimed, and what dropping it would do.
import ./coins { Coin, worth }
import ./forecast { Forecast, Sight, foresee }
import ./play
import ./shelf { Aim, furthest_aim, notch }

pub var aim: Aim = furthest_aim / 2
var chosen = Coin.nickel

// The player's coin. Once the chosen kind has run out, it's the first that's left.
pub live coin = if play.current.game.books.stock.has(@chosen) {
  @chosen
} else {
  play.current.game.books.stock.first() else @chosen
}

// The coin in the chute, and where it's aimed.
pub live held: (Coin, Int) = play.current.attendants_drop() else (@coin, @aim)

pub live wanted = play.current.game.owed - worth(play.current.game.books.change)

pub live sight: Sight = if play.current.is_peeking() or play.current.is_attended() {
  :peek
} else {
  :guide
}

pub live outlook: Forecast? = if play.phase == :aiming {
  foresee(play.current.game.shelf, @held.0, @held.1, @sight)
} else {
  none
}

pub fn choose(kind: Coin) {
  if play.current.game.books.stock.has(kind) { @chosen = kind }
}

pub fn move_to(to: Aim) {
  if not play.current.is_attended() { @aim = to }
}

// This takes back aiming that wasn't meant, so it works even if the attendant has since been
// called.
pub fn restore_aim(earlier: Aim) { @aim = earlier }

// The rails stop a coin a radius short of each end, so notches beyond that are skipped.
pub fn nudge(notches: Int) {
  margin = notch * ((@coin.radius / F64(notch)).to_int() else panic("a radius is a small number"))
  move_to((@aim.clamp(margin, furthest_aim - margin) + notches * notch).clamp(0, furthest_aim))
}

pub fn drop_coin() { play.make_move(:drop_coin(@coin, @aim)) }
