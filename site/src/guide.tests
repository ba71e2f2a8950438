import test_tabs { BrowserTab, TestColor, wait }
import ./helpers { aim, canvas, drop_at, open_game, order, text_of }
import ./shelf { Piece }
import ./shift { Shift }

with test_tabs

test "the guide rings the coin that's sure to fall, in green if it's right and red if it's not" {
  tab = open_game()

  // This is the bottom of the ring round the quarter that hangs over the edge on the left.
  (x, y) = (88.0, 476.0)
  aim(tab, :nickel, 400)
  wait(500ms)
  expect text_of(tab, "#forecast") == "Nothing is sure to fall"
  expect tab.color_at(canvas, x, y).g < 120

  aim(tab, :quarter, 20)
  wait(500ms)
  expect text_of(tab, "#forecast") == "At least 25¢ will fall"
  expect tab.color_at(canvas, x, y).g == 255

  aim(tab, :half, 80)
  wait(500ms)
  expect text_of(tab, "#forecast") == "At least 26¢ will fall: too much"
  expect tab.color_at(canvas, x, y).r == 255
}

test "a peek tells just what will fall, is spent only once, and lasts for one drop" {
  tab = open_game()
  tab.click("Peek, 3 left")
  tab.press("p")
  expect tab.is_disabled("Peek, 2 left")
  aim(tab, :half, 360)
  expect text_of(tab, "#forecast") == "Nothing will fall"
  aim(tab, :half, 300)
  expect text_of(tab, "#forecast") == "Exactly 17¢ will fall"
  drop_at(tab, :half, 300)
  expect order(tab) == "Owed 25¢, Fallen 17¢, To go 8¢"

  // A quarter would now be too much, though it's just what the customer was owed at first.
  expect tab.is_enabled("Peek, 2 left")
  aim(tab, :nickel, 20)
  expect text_of(tab, "#forecast") == "At least 25¢ will fall: too much"
}

test "a coin on the brink has a dotted ring, which goes when the aim leaves it alone" {
  at = each(220, 400)
  tab = open_game()
  aim(tab, :nickel, at)
  wait(500ms)

  // This runs along the bottom of the penny that's second from the left on the edge.
  rim = List.filled_by(12, i => tab.color_at(canvas, 207.0 + F64(i), 469.0))
  expect rim.any(color => color.r > 240 and color.g > 190 and color.b < 90) == (at == 220)
}

test "later in a shift, the amount that a peek names is the amount that falls" {
  tab = open_game("/?shift=2")
  for _ in 0..2 { drop_at(tab, :penny, 300) }
  wait(3s)
  expect order(tab) == "Owed 31¢, Fallen 0¢, To go 31¢"

  tab.press("p")
  aim(tab, :quarter, 100)
  expect text_of(tab, "#forecast") == "Exactly 26¢ will fall"
  drop_at(tab, :quarter, 100)
  expect order(tab) == "Owed 31¢, Fallen 26¢, To go 5¢"

  tab.press("p")
  aim(tab, :half, 360)
  expect text_of(tab, "#forecast") == "Exactly 11¢ will fall: too much"
  drop_at(tab, :half, 360)
  expect order(tab) == "Owed 31¢, Fallen 37¢, Over 6¢"
}

test "once the chosen coin has run out, a peek is of the one that's in the chute" {
  tab = open_game()
  for _ in 0..2 { drop_at(tab, :half, 420) }
  tab.press("p")

  // A half would push off 31¢ here.
  aim(tab, :half, 100)
  expect text_of(tab, "#forecast") == "Exactly 25¢ will fall: too much"
  expect order(tab) == "Owed 25¢, Fallen 21¢, To go 4¢"
  drop_at(tab, :half, 100)
  expect order(tab) == "Owed 25¢, Fallen 46¢, Over 21¢"
}

// These are the bottom of the ring round the quarter on the left, and the caption's letters.
fn shows_green(tab: BrowserTab) -> (Bool, Bool) {
  wait(500ms)
  letters = List.filled_by(30, i => tab.color_at(canvas, 285.0 + F64(i), 507.0))
  (is_green(tab.color_at(canvas, 88.0, 476.0)), letters.any(is_green))
}

fn is_green(color: TestColor) -> Bool { color.g > 200 and color.r < 130 }

test "the guide owns up to the coins on the brink, and isn't green while there are any" {
  tab = open_game()
  aim(tab, :half, 20)
  expect text_of(tab, "#forecast") == "At least 25¢ will fall, 62¢ on the brink"
  expect shows_green(tab) == (false, false)
  aim(tab, :nickel, 220)
  expect text_of(tab, "#forecast") == "Nothing is sure to fall, 2¢ on the brink"

  tab.press("p")
  aim(tab, :nickel, 40)
  expect text_of(tab, "#forecast") == "Exactly 25¢ will fall"
  expect shows_green(tab) == (true, true)
  aim(tab, :half, 20)
  expect text_of(tab, "#forecast") == "Exactly 35¢ will fall: too much"
}

// The colors at these points while the guide is showing, and then without it. The pile doesn't move
// until the dropped coin has landed.
fn with_and_without_guide(tab: BrowserTab, points: [(F64, F64)]) -> List<(TestColor, TestColor)> {
  wait(500ms)
  guided = points.map(((x, y)) => tab.color_at(canvas, x, y))
  tab.set_frame_rate(20)
  wait(300ms)
  tab.press("down")
  wait(120ms)
  List.filled_by(points.size, i => (guided[i], tab.color_at(canvas, points[i].0, points[i].1)))
}

test "a penny's arrow shows below its number, and not across it" {
  tab = open_game()
  aim(tab, :nickel, 220)

  // This runs down from the middle of the penny that's second from the left on the edge.
  column = with_and_without_guide(tab, List.filled_by(22, i => (213.0, 440.0 + F64(i))))
  expect column[..9].all(((guided, bare)) => guided == bare)
  expect column[9..].any(((guided, bare)) => guided.b > 240 and bare.b < 160)
}

// Nine points of the picture that span a coin's number, however the coin is turned.
fn across_number(piece: Piece) -> List<(F64, F64)> {
  at = project(piece.disk.x, piece.disk.y)
  (sin, cos) = (piece.disk.turn.sin(), piece.disk.turn.cos())
  rise = 0.3 * piece.coin.radius
  run = if piece.coin.cents < 10 { 5.0 } else { 0.55 * piece.coin.radius }
  List.filled_by(9, i => {
    (x, y) = (F64(i % 3 - 1) * run, F64(i / 3 - 1) * rise)
    (at.x + (x * cos - y * sin) * at.scale, at.y + (x * sin + y * cos) * at.scale * at.squash)
  })
}

test "nothing that the guide or a peek draws covers any coin's number" {
  set_time_limit(2m)
  (number, kind, at) = each((1, Coin.half, 20), (2, Coin.half, 300), (3, Coin.penny, 180))
  tab = open_game("/?shift={number}")
  if number == 2 { tab.press("p") }
  aim(tab, kind, at)
  colors = with_and_without_guide(tab, Shift(number).game.shelf.pieces.flat_map(across_number))
  expect colors.count(((guided, bare)) => guided != bare) == 0
}
