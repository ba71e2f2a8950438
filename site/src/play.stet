// The shift that's being played. Only this file can change it, so here is every way that it does.
import ./saved
import ./shelf { Piece }
import ./shift { Move, Shift }
import ./sound

pub var current = saved.resume()

// This counts the times that `current` has been replaced, even by the same game.
pub var arrivals = 0

// Whether the player has come to this shift by a button, and made no move since.
pub var is_browsing = false

pub live phase = @current.game.phase
pub live is_aiming = @phase == :aiming and not @current.is_attended()

pub fn show(take arrived: Shift) {
  @current = arrived
  @arrivals += 1
}

pub fn browse_to(take arrived: Shift) {
  show(arrived)
  @is_browsing = true
}

pub fn make_move(move: Move) {
  claim after Shift.play(_, _) returned true { saved.save_game called }

  if not @current.play(move) { return }
  @is_browsing = false
  saved.save_game(@current)
  saved.make_latest(@current.number)
  sound.accompany(move)
}

pub fn peek() { make_move(:peek) }

pub fn take_second_chance() { make_move(:second_chance) }

pub fn call_attendant() { make_move(:show_me) }

// These three aren't moves, and clock.stet says when they happen.
pub fn tick() -> List<Piece> { @current.tick() }

pub fn attend() { @current.attend() }

pub fn call_next() { @current.call_next() }
