// Draws one frame of the game, from back to front.
import browser
import ./cabinet
import ./camera { Spot, project }
import ./change_tray
import ./chute
import ./coin_art { draw_coin, draw_shadow }
import ./guide
import ./play
import ./shelf { Shelf, landed_tick, landing }

// A coin looks this small while it's up in the chute.
const chute_scale = 0.76

pub fn draw(pen: CanvasRenderingContext2D, glow: F64) {
  cabinet.draw_case(pen, glow)
  cabinet.draw_shelf(pen)
  cabinet.draw_tray(pen, change_tray.contents.fallen.is_empty())
  cabinet.draw_wall(pen, play.current.game.shelf.wall())
  draw_chute(pen)
  draw_pile(pen, play.current.game.shelf)
  if chute.outlook is some(seen) {
    guide.draw(pen, play.current.game.shelf.pieces, seen, chute.wanted, chute.sight)
  }

  for fallen in change_tray.contents.fallen {
    draw_coin(pen, fallen.coin, fallen.at, turn: fallen.turn)
  }
}

fn in_chute(above: Spot) -> Spot { Spot { x: above.x, y: cabinet.chute_y, scale: chute_scale } }

fn draw_chute(pen: CanvasRenderingContext2D) {
  (coin, aim) = chute.held
  (x, y) = landing(coin, aim)
  held = in_chute(project(x, y))
  cabinet.draw_chute(pen, held.x, coin.radius * chute_scale)
  if play.phase == :aiming {
    draw_coin(pen, coin, held)
    guide.draw_landing(pen, coin, project(x, y))
  }
}

fn draw_pile(pen: CanvasRenderingContext2D, pile: Shelf) {
  for piece in pile.pieces {
    draw_shadow(pen, piece.coin, project(piece.disk.x, piece.disk.y))
  }

  for piece in pile.pieces.sorted_by(piece => piece.disk.y.ordered_bits()) {
    var at = project(piece.disk.x, piece.disk.y)

    // At the start of a stroke, the newest coin is still on its way down from the chute.
    if piece.id == pile.next_id - 1 and pile.stroke is some(tick) and tick < landed_tick {
      at = in_chute(at).toward(at, (F64(tick) / F64(landed_tick)).powi(2))
    }

    draw_coin(pen, piece.coin, at, turn: piece.disk.turn)
  }
}
