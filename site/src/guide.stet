// Draws a forecast over the pile: where the coin will land, what it will move, and what will fall.
import browser
import ./camera { Spot, picture_height, picture_width, project }
import ./coin_art { number_reach, trace_number }
import ./coins { Coin, money }
import ./forecast { Forecast, Shove, Sight }
import ./paint { box, dashed_outline, fill, letter, outline, oval, path }
import ./physics { width }
import ./shelf { Piece, edge }

// An arrow for a shorter move than this would only be clutter.
const shortest_arrow = 8.0

// At least this much of an arrow shows beyond its coin's number.
const shortest_tip = 6.0

const green: Literal = "#6dffb8"

// Says what will fall, and how that compares with the `wanted` cents that are still owed.
pub fn caption(seen: Forecast, wanted: Int, sight: Sight) -> Text {
  // Unless it's too much already, the player is told of all that has a dotted ring.
  claim if seen.cents <= wanted and seen.on_brink() > 0 {
    result.ends_with(", {money(seen.on_brink())} on the brink")
  }

  amount = if seen.cents == 0 {
    if sight == :peek { "Nothing will fall" } else { "Nothing is sure to fall" }
  } else {
    "{if sight == :peek { "Exactly" } else { "At least" }} {money(seen.cents)} will fall"
  }

  if seen.cents > wanted { return "{amount}: too much" }
  if seen.on_brink() > 0 { "{amount}, {money(seen.on_brink())} on the brink" } else { amount }
}

fn tone(seen: Forecast, wanted: Int) -> Literal {
  // Green says that the change is right, and that no dotted coin could spoil it.
  claim (result == green) == (seen.cents == wanted and not seen.shoves.any(it => it.teeters()))

  if seen.cents > wanted { return "#ff7a66" }
  if seen.cents == wanted and seen.on_brink() == 0 { green } else { "#fff6df" }
}

pub fn draw_landing(pen: CanvasRenderingContext2D, coin: Coin, at: Spot) {
  oval(pen, at.x, at.y, coin.radius * at.scale, squash: at.squash)
  fill(pen, "#ffffff18")
  dashed_outline(pen, "#fff6dfb0", 1.5)
}

pub fn draw(
  pen: CanvasRenderingContext2D,
  pile: [Piece],
  seen: Forecast,
  wanted: Int,
  sight: Sight,
) {
  color = tone(seen, wanted)
  pen.save()
  spare_numbers(pen, pile)
  draw_edge(pen)
  for shove in seen.shoves {
    if shove.falls { draw_halo(pen, shove, color) }
    if shove.teeters() { draw_warning(pen, shove) }
  }

  for shove in seen.shoves { draw_arrow(pen, shove) }
  pen.restore()

  box(pen, 70.0, 493.0, 460.0, 25.0, 12.5)
  fill(pen, "#000000b0")
  letter(pen, caption(seen, wanted, sight), picture_width / 2.0, 505.0, 17.0, color)
}

// Whatever is drawn next seems to pass under the coins' numbers.
fn spare_numbers(pen: CanvasRenderingContext2D, pile: [Piece]) {
  box(pen, 0.0, 0.0, picture_width, picture_height, 0.0)
  for piece in pile {
    trace_number(pen, piece.coin, project(piece.disk.x, piece.disk.y), piece.disk.turn)
  }

  pen.clip(:evenodd)
}

// The edge is marked across the coins that hide it, to show how near their centers are.
fn draw_edge(pen: CanvasRenderingContext2D) {
  path(pen, [project(0.0, edge), project(width, edge)].map(end => (end.x, end.y)))
  dashed_outline(pen, "#2a151280", 1.0)
}

fn trace_rim(pen: CanvasRenderingContext2D, shove: Shove) {
  at = project(shove.piece.disk.x, shove.piece.disk.y)
  oval(pen, at.x, at.y, (shove.piece.coin.radius + 1.0) * at.scale, squash: at.squash)
}

fn draw_warning(pen: CanvasRenderingContext2D, shove: Shove) {
  trace_rim(pen, shove)
  outline(pen, "#1c0d08", 4.5)
  dashed_outline(pen, "#ffd23f", 3.0)
}

fn draw_halo(pen: CanvasRenderingContext2D, shove: Shove, color: Str) {
  trace_rim(pen, shove)
  outline(pen, "{color}55", 11.0)
  outline(pen, color, 4.0)
}

// An arrow runs from a coin's center to where that center will get to, or just far enough to clear
// the coin's own number.
fn draw_arrow(pen: CanvasRenderingContext2D, shove: Shove) {
  disk = shove.piece.disk
  from = project(disk.x, disk.y)
  to = project(shove.to.x, shove.to.y)
  length = (to.x - from.x).hypot(to.y - from.y)
  if length < shortest_arrow { return }
  (dx, dy) = (shove.to.x - disk.x, shove.to.y - disk.y)
  hidden = length * number_reach(shove.piece.coin, dy.atan2(dx) - disk.turn) / dx.hypot(dy)
  tip = max(length, hidden + shortest_tip)
  pen.save()
  pen.translate(from.x, from.y)
  pen.rotate((to.y - from.y).atan2(to.x - from.x))
  path(pen, [(0.0, 0.0), (tip, 0.0)])
  pen.move_to(tip - 4.0, -3.5)
  pen.line_to(tip, 0)
  pen.line_to(tip - 4.0, 3.5)
  outline(pen, "#1c0d0870", 3.6)
  outline(pen, "#ffffff", 1.8)
  pen.restore()
}
