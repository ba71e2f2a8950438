// The coins that are drawn in the change tray, for the shift that's being played.
import ./play
import ./shelf { Piece }
import ./sound
import ./tray { Tray }

pub var contents = Tray {}

// The tray starts again from the books whenever a game is put on the page, and whenever a customer
// steps up, from the queue or by a second chance. Until then it still shows what has been paid.
task refill {
  restart on play.arrivals, play.current.game.drops_made == 0

  @contents = Tray.holding(play.current.game.books.change)
}

pub fn add(piece: Piece) { @contents.add(piece) }

pub fn tick() {
  for landed in @contents.tick() { sound.clink(landed) }
}
