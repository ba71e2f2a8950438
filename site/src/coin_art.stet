// Draws a coin. Each kind has a metal of its own, so that a pile can be read at a glance.
import browser
import ./camera { Spot }
import ./coins { Coin }
import ./paint { fill, letter, outline, oval, shade }

data Metal { shine: Str, body: Str, side: Str, ink: Str }

table metal_of(coin: Coin) -> Metal {
  :penny   => Metal { shine: "#f7b588", body: "#cd7440", side: "#7c3a19", ink: "#4f200a" }
  :nickel  => Metal { shine: "#eeeae0", body: "#aaa69c", side: "#5f5c55", ink: "#35332e" }
  :dime    => Metal { shine: "#dcf3ff", body: "#7db8e3", side: "#3b6a92", ink: "#143a5c" }
  :quarter => Metal { shine: "#ffec9e", body: "#deab33", side: "#8a6210", ink: "#573a02" }
  :half    => Metal { shine: "#f6d6f5", body: "#bd84c9", side: "#6d3f7c", ink: "#441c52" }
}

pub fn draw_shadow(pen: CanvasRenderingContext2D, coin: Coin, at: Spot) {
  oval(pen, at.x + 1.0, at.y + 7.0 * at.scale, coin.radius * at.scale + 1.0, squash: at.squash)
  fill(pen, "#00000050")
}

// The middle of the coin's face is at `at`, so its center looks to pass the edge just when it does.
pub fn draw_coin(pen: CanvasRenderingContext2D, coin: Coin, at: Spot, turn: F64 = 0.0) {
  metal = metal_of(coin)
  radius = coin.radius - 0.3
  pen.save()
  pen.translate(at.x, at.y)
  pen.scale(at.scale, at.scale * at.squash)
  oval(pen, 0.0, 5.0, radius)
  fill(pen, metal.side)
  oval(pen, 0.0, 0.0, radius)
  shade(pen, -radius, radius, [metal.shine, metal.body])
  oval(pen, 0.0, 0.0, radius - 3.5)
  shade(pen, -radius, radius, [metal.body, metal.shine])
  outline(pen, "{metal.side}88", 0.8)

  pen.rotate(turn)
  if coin is :quarter | :half {
    pen.set_line_dash([0.1, 4.4])
    oval(pen, 0.0, 0.0, radius - 7.5)
    outline(pen, "{metal.side}aa", 1.7)
  }

  size = number_size(coin)
  letter(pen, "{coin.cents}", 0.0, 1.0, size, "#ffffff90")
  letter(pen, "{coin.cents}", 0.0, 0.0, size, metal.ink)
  pen.restore()
}

fn number_size(coin: Coin) -> F64 { (coin.radius * 0.6 + 7.0).round() }

// Half the width and half the height of the patch that a coin's number needs, with a margin.
fn number_patch(coin: Coin) -> (F64, F64) {
  digits = if coin.cents < 10 { 1.0 } else { 2.0 }
  (0.35 * digits * number_size(coin) + 2.0, 0.38 * number_size(coin) + 2.0)
}

// Adds that patch to the current path.
pub fn trace_number(pen: CanvasRenderingContext2D, coin: Coin, at: Spot, turn: F64) {
  (across, down) = number_patch(coin)
  pen.save()
  pen.translate(at.x, at.y)
  pen.scale(at.scale, at.scale * at.squash)
  pen.rotate(turn)
  pen.round_rect(-across, -down, 2.0 * across, 2.0 * down, 4.0)
  pen.restore()
}

// How far the patch reaches from the coin's center, at this angle to the number.
pub fn number_reach(coin: Coin, angle: F64) -> F64 {
  (across, down) = number_patch(coin)
  1.0 / max(angle.cos().abs() / across, angle.sin().abs() / down)
}
