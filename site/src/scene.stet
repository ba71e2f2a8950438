// Draws one frame of the game, from back to front.
import browser
import ./cabinet
import ./camera { project }
import ./coin_art { draw_coin, draw_shadow }
import ./shelf { Piece, Shelf }

pub fn draw(pen: CanvasRenderingContext2D, current: Shelf) {
  cabinet.draw_case(pen, 0.0)
  cabinet.draw_shelf(pen)
  cabinet.draw_tray(pen)
  cabinet.draw_wall(pen, current.wall())
  draw_pile(pen, current.pieces)
}

fn draw_pile(pen: CanvasRenderingContext2D, pieces: [Piece]) {
  for piece in pieces {
    draw_shadow(pen, piece.coin, project(piece.disk.x, piece.disk.y))
  }

  for piece in pieces.sorted_by(piece => piece.disk.y.ordered_bits()) {
    draw_coin(pen, piece.coin, project(piece.disk.x, piece.disk.y), turn: piece.disk.turn)
  }
}
