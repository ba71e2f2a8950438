// Draws a coin. Each kind has a metal of its own, so that a pile can be read at a glance.
import browser
import ./camera { Spot }
import ./coins { Coin }
import ./paint { fill, letter, outline, oval, shade }

data Metal { shine: Str, body: Str, side: Str, ink: Str }

table metal_of(coin: Coin) -> Metal {
  :penny   => Metal { shine: "#f7b588", body: "#cd7440", side: "#7c3a19", ink: "#4f200a" }
  :nickel  => Metal { shine: "#eeeae0", body: "#aaa69c", side: "#5f5c55", ink: "#35332e" }
  :dime    => Metal { shine: "#dcf3ff", body: "#7db8e3", side: "#3b6a92", ink: "#143a5c" }
  :quarter => Metal { shine: "#ffec9e", body: "#deab33", side: "#8a6210", ink: "#573a02" }
  :half    => Metal { shine: "#f6d6f5", body: "#bd84c9", side: "#6d3f7c", ink: "#441c52" }
}

pub fn draw_shadow(pen: CanvasRenderingContext2D, coin: Coin, at: Spot) {
  oval(pen, at.x + 1.0, at.y + 7.0 * at.scale, coin.radius * at.scale + 1.0, squash: at.squash)
  fill(pen, "#00000050")
}

// The middle of the coin's face is at `at`, so its center looks to pass the edge just when it does.
pub fn draw_coin(pen: CanvasRenderingContext2D, coin: Coin, at: Spot, turn: F64 = 0.0) {
  metal = metal_of(coin)
  radius = coin.radius - 0.3
  pen.save()
  pen.translate(at.x, at.y)
  pen.scale(at.scale, at.scale * at.squash)
  oval(pen, 0.0, 5.0, radius)
  fill(pen, metal.side)
  oval(pen, 0.0, 0.0, radius)
  shade(pen, -radius, radius, [metal.shine, metal.body])
  oval(pen, 0.0, 0.0, radius - 3.5)
  shade(pen, -radius, radius, [metal.body, metal.shine])
  outline(pen, "{metal.side}88", 0.8)

  pen.rotate(turn)
  if coin is :quarter | :half {
    pen.set_line_dash([0.1, 4.4])
    oval(pen, 0.0, 0.0, radius - 7.5)
    outline(pen, "{metal.side}aa", 1.7)
  }

  size = (coin.radius * 0.6 + 7.0).round()
  letter(pen, "{coin.cents}", 0.0, 1.0, size, "#ffffff90")
  letter(pen, "{coin.cents}", 0.0, 0.0, size, metal.ink)
  pen.restore()
}
